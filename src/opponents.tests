fn percent_caught(opponent: Opponent, rounds: Int, seed: Int) -> F64 {
  var current = Game.new(seed, 4096)
  opponent.play(edit current, rounds, seed)
  expect current.tally.rounds == rounds
  100.0 * F64(current.tally.caught) / F64(rounds)
}

// Luck alone moves the share of 6,000 rounds by about 0.65 points.
test "the reader comes close to each ceiling, and doesn't pass it" {
  opponent = each(Opponent.all)
  caught = percent_caught(opponent, 6000, 1)
  expect caught < opponent.ceiling + 2.0

  // The echo has 1,024 histories to learn, which takes longer. test/millions.sh gives it time.
  expect caught > if opponent is :echo { 65.0 } else { opponent.ceiling - 3.0 }
}

test "a simple habit pays within a game of human length" {
  opponent = each(Opponent.restless, Opponent.sulky, Opponent.shifty)
  expect List.filled_by(10, seed => percent_caught(opponent, 100, seed)).sum() / 10.0 > 60.0
}
