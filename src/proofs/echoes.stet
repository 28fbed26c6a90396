// Why comparing codes gives the same figures as going through the game.
part of echoes

spec fn code_back(game: [Round], ago: Int) -> u8 {
  if game.get(game.size - 1 - ago) is some(round) { code_of(round.move) } else { 0 }
}

// The code that an earlier move must have had for this round to be an echo that was guessed.
spec fn caught_code_back(game: [Round], ago: Int, relation: Relation) -> u8 {
  if game.get(game.size - 1 - ago) is some(round) and round.move == round.guess {
    code_of(if relation is :same { round.move } else { round.move.opposite() })
  } else {
    no_code
  }
}

// A figure of the game without its last few rounds.
spec fn count_until(
  game: [Round],
  left_out: Int,
  lag: Int,
  relation: Relation,
  figure: Figure,
) -> Int {
  if 0 <= left_out <= game.size {
    recount.of_echo(game[..game.size - left_out], lag, relation, figure)
  } else {
    0
  }
}

spec fn counts_one_more(game: [Round], ago: Int, lag: Int) -> Bool {
  count_until(game, ago, lag, :same, :followed)
      == count_until(game, ago + 1, lag, :same, :followed)
        + Int(code_back(game, ago + lag) == code_back(game, ago))
    and count_until(game, ago, lag, :same, :caught)
      == count_until(game, ago + 1, lag, :same, :caught)
        + Int(code_back(game, ago + lag) == caught_code_back(game, ago, :same))
    and count_until(game, ago, lag, :opposite, :caught)
      == count_until(game, ago + 1, lag, :opposite, :caught)
        + Int(code_back(game, ago + lag) == caught_code_back(game, ago, :opposite))
}

proof fn all_chances(game: [Round], lag: Int, relation: Relation) {
  require lag >= 1
  claim recount.of_echo(game, lag, relation, :chances) == max(game.size - lag, 0)
}
