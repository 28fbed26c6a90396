// The mind reader. It ends each round by sealing its guess for the next, so a guess already exists
// when the move that it's about arrives.
import random
import ./contexts { Context, History }
import ./memory { Memory }
import ./mixer { Chances, Mixer }
import ./round { Round, Side }
import ./slots { Counts }

// These take 4 MiB, and hold about a million histories.
pub const usual_slot_count = 1 << 16

pub type Reader {
  pub readonly guess: Side,
  pub readonly history: History,
  seen: Memory,
  mixer: Mixer,
  // What the guess was made from, which is kept to learn from once the move is known.
  chances: Chances,
  tie_breaker: random.Rng,
}

// The seed only matters when the evidence is even, as it is in the first round.
pub fn Reader.new(seed: Int, slot_count: Size = usual_slot_count) -> Reader {
  require slot_count > 0

  var reader = Reader {
    guess: :heads,
    history: History {},
    seen: Memory.new(slot_count),
    mixer: Mixer.new(),
    chances: [0.5; contexts.count],
    tie_breaker: random.new(seed),
  }

  reader.seal_guess()
  reader
}

// Reveals the sealed guess beside the move, learns from the move, and seals the next guess.
pub fn Reader.play(edit self, move: Side) -> Round {
  claim result == Round { move, guess: old @guess }
  claim @seen.slot_count() == old @seen.slot_count()
  claim never allocates

  round = Round { move, guess: @guess }
  @learn(round)
  @seal_guess()
  round
}

// Returns the context that has had the most weight over the whole game, if it stands out with three
// times its even share. When many contexts can see a habit, the best of them only leads by chance.
pub fn Reader.most_trusted(self) -> Context? {
  best = @mixer.trust.find_max_by(trust => trust) else panic("there are contexts")
  if @mixer.trust[best] * F64(contexts.count) <= 3.0 * @mixer.trust.sum() { return none }
  contexts.all[best]
}

simd fn Reader.learn(edit self, round: Round) {
  @mixer.learn(@chances, round.move is :heads)
  @seen.record(@history, round.move)
  @history = @history.after(round)
}

simd fn Reader.seal_guess(edit self) {
  counts = @seen.counts(@history)
  for i, context in contexts.all {
    @chances[i] = chance_of_heads(counts[i], context.yes_side(@history))
  }

  lean = @mixer.lean(@chances)
  is_heads = if lean == 0.0 { @tie_breaker.below(2) == 0 } else { lean > 0.0 }
  @guess = if is_heads { :heads } else { :tails }
}

// This is Laplace's rule: it's even for a history that's new, and never certain.
inline fn chance_of_heads(counts: Counts, yes_side: Side) -> F32 {
  heads = if yes_side is :heads { counts.yes() } else { counts.no() }
  (F32(heads) + 1.0) / (F32(counts.yes()) + F32(counts.no()) + 2.0)
}
