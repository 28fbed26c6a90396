// Exact counts of how often the player copied their own move from some rounds before, or played its
// opposite. They show loops and rhythms that are too long for a window.
//
// The code calls either habit an echo, and how far back it looks its lag. README.md and NOTES.md
// call them a copy and a distance.
part proofs/echoes

import ./habit { Figures }
import ./recount { Figure }
import ./round { Round, Side }

// This is as far back as the reader looks.
pub const longest_lag = 32

pub type Lag = Int where 1 <= it <= longest_lag

// How a move compares with the earlier one that it echoes.
pub type Relation = same | opposite

pub data Echo { lag: Lag, relation: Relation }

// Item i of each array is for a lag of i + 1.
pub type Echoes {
  rounds: Size = 0,
  // The code of each earlier move, or 0 if the game hadn't begun.
  earlier: [u8; longest_lag] = [0; longest_lag],
  // The rounds that copied the earlier move, and those of them that the reader guessed.
  followed: [Int; longest_lag] = [0; longest_lag],
  caught: [Int; longest_lag] = [0; longest_lag],
  // Every other chance was the opposite, so only the guessed ones need counting.
  caught_opposite: [Int; longest_lag] = [0; longest_lag],
  pub readonly game: ProofOnly<List<Round>> = proof_only([]),
}
  claim @rounds == @game.size
  claim every i in 0..longest_lag {
    @earlier[i] == if i < @game.size { code_of(@game[@game.size - 1 - i].move) } else { 0 }
  }
  claim every i in 0..longest_lag {
    recount.of_echo(@game, i + 1, :same, :followed) == @followed[i]
      and recount.of_echo(@game, i + 1, :same, :caught) == @caught[i]
      and recount.of_echo(@game, i + 1, :opposite, :caught) == @caught_opposite[i]
  }

pub fn Echoes.new() -> Echoes {
  claim result.game.is_empty()

  Echoes {}
}

pub simd fn Echoes.add(edit self, round: Round) {
  claim @game == old @game + [round]

  move = code_of(round.move)
  opposite = code_of(round.move.opposite())
  is_caught = not round.is_win()

  // No count is above `rounds`, so these can't wrap, and without guards the loop is vectorized.
  for i in 0..longest_lag {
    is_echo = @earlier[i] == move
    @followed[i] +%= Int(is_echo)
    @caught[i] +%= Int(is_echo & is_caught)
    @caught_opposite[i] +%= Int((@earlier[i] == opposite) & is_caught)
  }

  @earlier.copy_items(0, 1, longest_lag - 1)
  @earlier[0] = move
  @rounds += 1
  @game = proof_only(@game + [round])
}

// As many rounds as a byte can count.
const longest_run = 255

// Does what `add` does for each round, but counts a run of them in bytes, so that one vector holds
// all the lags.
pub fn Echoes.add_all(edit self, played: [Round]) {
  claim @game == old @game + played

  for start in 0..played.size by longest_run {
    @add_run(played[start..min(start + longest_run, played.size)])
  }
}

simd fn Echoes.add_run(edit self, run: [Round]) {
  require run.size <= longest_run
  claim @game == old @game + run

  spec whole = @game + run

  // The codes of the run's moves with the latest first, and then the earlier ones.
  var codes = [u8(0); longest_run + longest_lag], caught_codes = [u8(0); longest_run]
  var caught_opposite_codes = [u8(0); longest_run]
  for ago in 0..run.size {
    round = run[run.size - 1 - ago]
    codes[ago] = code_of(round.move)
    caught_codes[ago] = if round.is_win() { no_code } else { code_of(round.move) }
    caught_opposite_codes[ago] = if round.is_win() {
      no_code
    } else {
      code_of(round.move.opposite())
    }
  }

  for i in 0..longest_lag { codes[run.size + i] = @earlier[i] }

  var followed = [u8(0); longest_lag], caught = [u8(0); longest_lag]
  var caught_opposite = [u8(0); longest_lag]
  for ago in reverse 0..run.size {
    invariant every i in 0..longest_lag {
      followed[i] <= run.size - ago
        and caught[i] <= run.size - ago
        and caught_opposite[i] <= run.size - ago
    }

    invariant every i in 0..longest_lag {
      @followed[i] + followed[i] == count_until(whole, ago, i + 1, :same, :followed)
        and @caught[i] + caught[i] == count_until(whole, ago, i + 1, :same, :caught)
        and @caught_opposite[i] + caught_opposite[i]
          == count_until(whole, ago, i + 1, :opposite, :caught)
    }

    // A round adds to a figure just when its code matches the one from that many rounds before.
    prove every i in 0..longest_lag { counts_one_more(whole, ago, i + 1) }

    count_matches(edit followed, codes, ago, codes[ago])
    count_matches(edit caught, codes, ago, caught_codes[ago])
    count_matches(edit caught_opposite, codes, ago, caught_opposite_codes[ago])
  }

  prove every i in 0..longest_lag {
    @followed[i] + followed[i] == recount.of_echo(whole, i + 1, :same, :followed)
      and @caught[i] + caught[i] == recount.of_echo(whole, i + 1, :same, :caught)
      and @caught_opposite[i] + caught_opposite[i]
        == recount.of_echo(whole, i + 1, :opposite, :caught)
  }

  for i in 0..longest_lag {
    @followed[i] +%= Int(followed[i])
    @caught[i] +%= Int(caught[i])
    @caught_opposite[i] +%= Int(caught_opposite[i])
    @earlier[i] = codes[i]
  }

  @rounds += run.size
  @game = proof_only(@game + run)
}

// Adds 1 for each lag at which the move before this one had the code.
inline fn count_matches(
  edit counts: [u8; longest_lag],
  codes: [u8; longest_run + longest_lag],
  ago: Int,
  code: u8,
) {
  require 0 <= ago < longest_run
  claim every i in 0..longest_lag {
    counts[i] == (old counts)[i] +% u8(codes[ago + 1 + i] == code)
  }

  for i in 0..longest_lag { counts[i] +%= u8(codes[ago + 1 + i] == code) }
}

// This matches no move, and no round from before the game.
const no_code = 3

fn code_of(side: Side) -> u8 {
  if side is :heads { 1 } else { 2 }
}

pub fn Echoes.figures(self, lag: Lag, relation: Relation) -> Figures {
  claim every figure: Figure {
    recount.quoted(result, figure) == recount.of_echo(@game, lag, relation, figure)
  }

  proof all_chances(@game, lag, relation)

  (chances, copied) = (max(@rounds - lag, 0), @followed[lag - 1])
  match relation {
    :same => Figures { chances, followed: copied, caught: @caught[lag - 1] }
    :opposite => Figures { chances, followed: chances - copied, caught: @caught_opposite[lag - 1] }
  }
}
