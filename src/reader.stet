// The mind reader. It ends each round by sealing its guess for the next, so a guess already exists
// when the move that it's about arrives.
part batch, mind, proofs/reader

import random
import ./contexts { Context, History, lanes, rows }
import ./memory { Lookup, Memory }
import ./mixer { Chances, Mixer, Trust }
import ./round { Round, Side }
import ./slots { Table }

// These take 4 MiB, and hold about a million histories.
pub const usual_slot_count = 1 << 16

pub type Reader {
  pub readonly guess: Side,
  pub readonly history: History,
  seen: Memory,
  mixer: Mixer,
  trust: Trust,
  // What the guess was made from, which is kept to learn from once the move is known.
  chances: Chances,
  tie_breaker: random.Rng,
  // How the reader began, and every round since. Only claims can read them, and they take no
  // memory.
  start: ProofOnly<Mind>,
  pub readonly game: ProofOnly<List<Round>> = proof_only([]),
}
  claim @seen.is_sound() and @history.is_consistent()
  claim every method { identical(@start, old @start) }
  claim every pub method { @is_fair() }

// The seed only matters when the evidence is even, as it is in the first round.
pub fn Reader.new(seed: Int, slot_count: Size = usual_slot_count) -> Reader {
  require slot_count > 0
  claim result.game.is_empty() and result.is_fair()
  claim identical(result.start, first_mind(seed, Table.new(slot_count)))

  seen = Memory.new(slot_count)
  spec start = first_mind(seed, seen.uncached)
  var reader = Reader {
    guess: :heads,
    history: History {},
    seen,
    mixer: Mixer.new(),
    trust: Trust.new(),
    chances: [[0.5; lanes]; rows],
    tie_breaker: random.new(seed),
    start: proof_only(start),
  }

  reader.seal_guess()
  reader
}

// Reveals the sealed guess beside the move, learns from the move, and seals the next guess.
pub fn Reader.play(edit self, move: Side) -> Round {
  proved require @is_fair()
  claim result == Round { move, guess: old @guess }
  claim @game == old @game + [result]
  claim @seen.slot_count() == old @seen.slot_count()
  claim never allocates

  round = Round { move, guess: @guess }
  @learn(round)
  @seal_guess()
  round
}

// Returns the context that has had the most weight over the whole game, if it stands out with three
// times its even share. When many contexts can see a habit, the best of them only leads by chance.
pub fn Reader.most_trusted(self) -> Context? {
  best = @trust.totals.find_max_by(trust => trust) else panic("there are contexts")
  if @trust.totals[best] * F64(contexts.count) <= 3.0 * @trust.totals.sum() { return none }
  contexts.all[best]
}

fn Reader.learn(edit self, round: Round) {
  proved require @is_fair(), round.guess == @guess
  claim @is_between_rounds(@history, @mixer) and @game == old @game + [round]
  claim @seen.slot_count() == old @seen.slot_count()

  proof one_more_round(@start, @game, round)
  proof unfold @mind().after(round.move)
  @mixer.learn(@chances, round.move is :heads)
  @trust.add([@mixer])
  @seen.record(@history, round.move)
  @history = @history.after(round)
  @game = proof_only(@game + [round])
}

fn Reader.seal_guess(edit self) {
  proved require @is_between_rounds(@history, @mixer)
  claim @is_fair()

  found = @seen.counts(@history)
  proof memory.only_one_lookup(found, @seen.uncached, @history)
  @chances = chances_of_heads(found, @history)
  @guess = @choose(@mixer.lean(@chances))
}

fn Reader.choose(edit self, lean: F32) -> Side {
  is_heads = if lean == 0.0 { @tie_breaker.below(2) == 0 } else { lean > 0.0 }
  if is_heads { :heads } else { :tails }
}

// Whether each context counts heads as a yes, after tails and after heads.
const is_heads_a_yes = [
  contexts.in_rows(context => i32(context.yes_side(History { heads: 0 }) is :heads)),
  contexts.in_rows(context => i32(context.yes_side(History { heads: 1 }) is :heads)),
]

// This is Laplace's rule: it's even for a history that's new, and never certain.
inline fn chances_of_heads(found: Lookup, history: History) -> Chances {
  var chances = [[F32(0); lanes]; rows]
  for row in 0..rows {
    for lane in 0..lanes {
      both = i32(u16(found[row][lane]))
      (no, yes) = (F32(both & 0xff) + 1.0, F32(both >> 8) + 1.0)

      // The first row only looks at sides.
      heads = if row == 0 or is_heads_a_yes[Int(history.heads & 1)][row][lane] != 0 {
        yes
      } else {
        no
      }

      chances[row][lane] = heads / (yes + no)
    }
  }

  chances
}
