import ./game { Game }

test "every opponent is in one heat, in order, and each heat can fill the cores" {
  core_count = each(1..=12)
  expect heats(core_count).flatten() == Opponent.all
  expect heats(core_count).all(heat => min(core_count, 9) <= heat.size < 2 * core_count)
}

test "games that take turns get the scores that they'd get alone" {
  alone = Opponent.all.map(opponent => {
    var current = Game.new(7)
    current.play_opponent(opponent, 500, 7)
    (current.tally.caught, 500)
  })

  scores = play_heat(Opponent.all, 500, 7, turn: each(70, 500, usual_turn))
  expect scores.map(score => (score.caught, score.rounds)) == alone
}
