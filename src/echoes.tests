test "every figure matches a plain recount" (start: List<Round>, more: [Round; 40], lag: Lag) {
  (game, relation) = (each(start, start + more), each(Relation.all))
  var echoes = Echoes.new(), recount = Figures {}
  for at, round in game {
    echoes.add(round)
    if at < lag { continue }
    recount.chances += 1
    if (round.move == game[at - lag].move) != (relation is :same) { continue }
    recount.followed += 1
    if round.move == round.guess { recount.caught += 1 }
  }

  expect echoes.figures(lag, relation) == recount
}
