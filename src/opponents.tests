import ./game { Game }
import ./plain { PlainReader }

fn percent_caught(opponent: Opponent, rounds: Int, seed: Int) -> F64 {
  var current = Game.new(seed, 4096)
  current.play_opponent(opponent, rounds, seed)
  expect current.tally.rounds == rounds
  100.0 * F64(current.tally.caught) / F64(rounds)
}

// Luck alone moves the share of 6,000 rounds by about 0.65 points.
test "the reader comes close to each ceiling, and doesn't pass it" {
  opponent = each(Opponent.all)
  caught = percent_caught(opponent, 6000, 1)
  expect caught < opponent.ceiling + 2.0

  // The echo has 1,024 histories to learn, which takes longer. test/millions.sh gives it time.
  expect caught > if opponent is :echo { 65.0 } else { opponent.ceiling - 3.0 }
}

test "a simple habit pays within a game of human length" {
  opponent = each(Opponent.restless, Opponent.sulky, Opponent.shifty)
  expect List.filled_by(10, seed => percent_caught(opponent, 100, seed)).sum() / 10.0 > 60.0
}

// The plain version asks the opponent for one move at a time.
test "an opponent's batches are the game that it would play a round at a time" (seed: Int) {
  opponent = each(Opponent.all)
  var player = Player.new(opponent, seed), reader = Reader.new(seed, 256), game = List<Round>()
  for rounds in [1, 300, 250] {
    player.play(edit reader, rounds, played => game.extend(played))
  }

  var plain = PlainReader.new(seed, 256), dice = random.stream(seed, 1), history = History {}
  expect game.size == 551
  for at, round in game {
    (side, chance) = opponent.urge(history, at)
    expect round == plain.play(if dice.chance(chance) { side } else { side.opposite() })
    history = history.after(round)
  }
}
