// Exact counts of how often the player copied their own move from some rounds before. They show
// loops and rhythms that are too long for a window.
import hint
import ./habit { Figures }
import ./recount { Figure }
import ./round { Round, Side }

// This is as far back as the reader looks.
pub const longest_lag = 32

pub type Lag = Int where 1 <= it <= longest_lag

// Item i of each array is for a lag of i + 1.
pub type Echoes {
  rounds: Size = 0,
  // The code of each earlier move, or 0 if the game hadn't begun.
  earlier: [u8; longest_lag] = [0; longest_lag],
  followed: [Int; longest_lag] = [0; longest_lag],
  caught: [Int; longest_lag] = [0; longest_lag],
  pub readonly game: ProofOnly<List<Round>> = proof_only([]),
}
  claim @rounds == @game.size
  claim every i in 0..longest_lag {
    @earlier[i] == if i < @game.size { code_of(@game[@game.size - 1 - i].move) } else { 0 }
  }
  claim every i in 0..longest_lag {
    recount.of_echo(@game, i + 1, :chances) == max(@rounds - i - 1, 0)
      and recount.of_echo(@game, i + 1, :followed) == @followed[i]
      and recount.of_echo(@game, i + 1, :caught) == @caught[i]
  }

pub fn Echoes.new() -> Echoes {
  claim result.game.is_empty()

  Echoes {}
}

pub simd fn Echoes.add(edit self, round: Round) {
  claim @game == old @game + [round]

  move = code_of(round.move)
  is_caught = not round.is_win()

  // No count is above `rounds`, so these can't wrap, and without guards the loop is vectorized.
  for i in 0..longest_lag {
    is_echo = @earlier[i] == move
    @followed[i] +%= Int(is_echo)
    @caught[i] +%= Int(is_echo & is_caught)
  }

  @earlier.copy_items(0, 1, longest_lag - 1)
  @earlier[0] = move
  @rounds += 1
  @game = proof_only(@game + [round])
}

// As many rounds as a byte can count.
const longest_run = 255

// Does what `add` does for each round, but counts a run of them in bytes, so that one vector holds
// all the lags.
pub fn Echoes.add_all(edit self, played: [Round]) {
  tested claim @game == old @game + played

  for start in 0..played.size by longest_run {
    @add_run(played[start..min(start + longest_run, played.size)])
  }
}

simd fn Echoes.add_run(edit self, run: [Round]) {
  require run.size <= longest_run
  tested claim @game == old @game + run

  // The codes of the run's moves with the latest first, and then the earlier ones.
  hint.no_inline()
  var codes = [u8(0); longest_run + longest_lag], caught_codes = [u8(0); longest_run]
  for ago in 0..run.size {
    round = run[run.size - 1 - ago]
    codes[ago] = code_of(round.move)
    caught_codes[ago] = if round.is_win() { no_code } else { code_of(round.move) }
  }

  for i in 0..longest_lag { codes[run.size + i] = @earlier[i] }
  var followed = [u8(0); longest_lag], caught = [u8(0); longest_lag]
  for ago in 0..run.size {
    for i in 0..longest_lag {
      followed[i] +%= u8(codes[ago + 1 + i] == codes[ago])
      caught[i] +%= u8(codes[ago + 1 + i] == caught_codes[ago])
    }
  }

  for i in 0..longest_lag {
    @followed[i] +%= Int(followed[i])
    @caught[i] +%= Int(caught[i])
    @earlier[i] = codes[i]
  }

  @rounds += run.size
  @game = proof_only(@game + run)
}

const no_code = 3

fn code_of(side: Side) -> u8 {
  if side is :heads { 1 } else { 2 }
}

pub fn Echoes.figures(self, lag: Lag) -> Figures {
  claim every figure: Figure {
    recount.quoted(result, figure) == recount.of_echo(@game, lag, figure)
  }

  Figures { chances: max(@rounds - lag, 0), followed: @followed[lag - 1], caught: @caught[lag - 1] }
}
