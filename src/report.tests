import ./games { game_of, tally_of }

fn played(tune: Str, rounds: Int) -> Game {
  var current = Game.new(1, 64)
  for i in 0..rounds {
    _ = current.play(if tune[i % tune.size] == 'H' { :heads } else { :tails })
  }

  current
}

// With this seed the reader misses the first two rounds, before it has seen the habit.
test "a whole report" {
  expect describe(played("HT", 40), "you") == """
    The reader guessed 38 of 40 rounds (95%).
    That's more than luck.
    It put most trust in the balance of switches and repeats.

    The most telling habit:

    1. Overall, you switched sides.
       ████████████████████ 39 of 39 times (100%)
       The reader saw 38 of those coming.
    """
}

test "a loop is told by its length" {
  expect describe(played("HHT", 60), "you").contains(
    "1. Overall, you played the same side as 3 rounds before.\n   ████████████████████ 57 of 57 times (100%)"
  )
}

test "a short game claims little" {
  expect describe(played("H", 0), "you") == "No rounds were played."
  expect describe(played("H", 1), "you").ends_with("same.\n\nNo habit stands out.")
  expect describe(played("H", 5), "you")
    .contains("but it could be luck:\n\n1. Overall, you played heads.")
}

test "a player who works out every guess is said to have outwitted the reader" {
  var current = Game.new(1, 64)
  for _ in 0..300 { _ = current.play(current.reader.guess.opposite()) }
  expect describe(current, "you")
    .starts_with("The reader guessed 0 of 300 rounds (0%).\nThat's worse than a coin would do")
}

test "of 100 rounds, 40 to 60 could be luck" {
  verdicts = [39, 40, 60, 61].map(
    caught => verdict(tally_of(game_of("h".repeat(caught) + "H".repeat(100 - caught))))
  )
  expect verdicts == [:escaped, :undecided, :undecided, :read]
}
