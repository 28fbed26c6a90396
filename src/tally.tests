import ./echoes { Relation }
import ./games { game_of, tally_of }
import ./habit { Mark }

test "switching after two losses" {
  counted = tally_of(game_of("hhThttTHhh"))
  expect counted.rounds == 10 and counted.caught == 7
  expect counted.figures(Habit { cue: [:lost, :lost], action: :switch })
    == Figures { chances: 3, followed: 1, caught: 0 }
}

test "nothing is counted from before the game began" {
  counted = tally_of(game_of("hh"))
  expect counted.figures(Habit { cue: [], action: :play(:heads) })
    == Figures { chances: 2, followed: 2, caught: 2 }
  expect counted.figures(Habit { cue: [], action: :stay })
    == Figures { chances: 1, followed: 1, caught: 1 }
  expect counted.figures(Habit { cue: [:stayed], action: :stay }) == Figures {}
  expect counted.figures(Habit { cue: [:lost, :lost], action: :stay }) == Figures {}
}

// The plain version takes a mark's meaning from the words of its name.
fn plainly_fits(mark: Mark, game: [Round], at: Int) -> Bool {
  at >= 0 and mark.name.split('_').all(word => match word {
    "heads" | "tails" => game[at].move.name == word
    "won" => game[at].move != game[at].guess
    "lost" => game[at].move == game[at].guess
    "stayed" => at > 0 and game[at].move == game[at - 1].move
    "switched" => at > 0 and game[at].move != game[at - 1].move
    else => word is "and" | "with"
  })
}

fn plain_figures(habit: Habit, game: [Round]) -> Figures {
  var figures = Figures {}
  for at, round in game {
    var applies = at > 0 or habit.action is :play(_)
    for i, mark in habit.cue {
      if not plainly_fits(mark, game, at - habit.cue.size + i) { applies = false }
    }

    if not applies { continue }
    is_followed = match habit.action {
      :play(side) => round.move == side
      :stay => round.move == game[at - 1].move
      :switch => round.move != game[at - 1].move
    }

    figures.chances += 1
    figures.followed += Int(is_followed)
    figures.caught += Int(is_followed and round.move == round.guess)
  }

  figures
}

// The fixed part makes the game long enough for most cues to come up.
test "every figure matches a plain recount" (start: List<Round>, more: [Round; 60], habit: Habit) {
  game = start + more
  expect tally_of(game).figures(habit) == plain_figures(habit, game)
}

test "batches are counted as their rounds would be" (
  start: List<Round>,
  stretch: [Round; 37],
  repeats: u8,
) {
  middle = List.filled_by(3 * Int(repeats), i => stretch[i % 37])
  var batched = Tally.new()
  for batch in [start, middle, start] { batched.add_all(batch) }
  expect is_same_tally(batched, tally_of(start + middle + start))
}

test "a batch of one round over and over overflows no count" {
  game = game_of("h".repeat(1000))
  var batched = Tally.new()
  batched.add_all(game)
  expect is_same_tally(batched, tally_of(game))
}

fn is_same_tally(first: Tally, second: Tally) -> Bool {
  (first.rounds, first.caught, first.recent) == (second.rounds, second.caught, second.recent)
    and first.counts == second.counts
    and every lag in 1..=echoes.longest_lag {
      Relation.all.all(
        relation => first.echoes.figures(lag, relation) == second.echoes.figures(lag, relation)
      )
    }
}
