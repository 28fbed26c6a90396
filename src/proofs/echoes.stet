// Why comparing codes gives the same figures as going through the game.
part of echoes

spec fn code_back(game: [Round], ago: Int) -> u8 {
  if game.get(game.size - 1 - ago) is some(round) { code_of(round.move) } else { 0 }
}

spec fn caught_code_back(game: [Round], ago: Int) -> u8 {
  if game.get(game.size - 1 - ago) is some(round) and round.move == round.guess {
    code_of(round.move)
  } else {
    no_code
  }
}

// A figure of the game without its last few rounds.
spec fn count_until(game: [Round], left_out: Int, lag: Int, figure: Figure) -> Int {
  if 0 <= left_out <= game.size {
    recount.of_echo(game[..game.size - left_out], lag, figure)
  } else {
    0
  }
}

spec fn counts_one_more(game: [Round], ago: Int, lag: Int) -> Bool {
  count_until(game, ago, lag, :followed)
      == count_until(game, ago + 1, lag, :followed)
        + Int(code_back(game, ago + lag) == code_back(game, ago))
    and count_until(game, ago, lag, :caught)
      == count_until(game, ago + 1, lag, :caught)
        + Int(code_back(game, ago + lag) == caught_code_back(game, ago))
}

proof fn all_chances(game: [Round], lag: Int) {
  require lag >= 1
  claim recount.of_echo(game, lag, :chances) == max(game.size - lag, 0)
}
