import ./game { Game }
import ./games { game_of, tally_of }
import ./opponents { Opponent }
import ./round { Round }

fn findings_for(opponent: Opponent, rounds: Int, seed: Int) -> List<Finding> {
  var current = Game.new(seed, 256)
  current.play_opponent(opponent, rounds, seed)
  find_habits(current.tally)
}

fn firm_habits(findings: [Finding]) -> List<Pattern> {
  findings.filter(finding => not finding.could_be_luck).map(finding => finding.pattern)
}

test "a planted habit is found, without its shadows" {
  (opponent, planted) = each(
    (Opponent.loyal, Habit { cue: [], action: :play(:heads) }),
    (Opponent.restless, Habit { cue: [], action: :switch }),
    (Opponent.sulky, Habit { cue: [:lost, :lost], action: :switch }),
    (Opponent.gambler, Habit { cue: [:stayed, :stayed], action: :switch }),
  )

  expect firm_habits(findings_for(opponent, 2000, 1)) == [:cued(planted)]
}

test "a long loop is found by its length" {
  expect firm_habits(findings_for(:echo, 2000, 1))[0] == :echo(10)
  expect firm_habits(findings_for(:drummer, 2000, 1))[0] == :echo(23)
}

test "two habits of one player are both found" {
  expect firm_habits(findings_for(:shifty, 2000, 1))
    == [:cued(Habit { cue: [:lost], action: :switch }), :cued(Habit { cue: [:won], action: :stay })]
}

test "a habit without exceptions is told once" {
  expect find_habits(tally_of(game_of("t".repeat(40)))).map(finding => finding.pattern)
    == [:cued(Habit { cue: [], action: :play(:tails) })]
}

test "a little evidence is only a hint, and less is nothing" {
  expect find_habits(tally_of(game_of("hhhhh"))).map(finding => finding.could_be_luck) == [true]
  expect find_habits(tally_of(game_of(each("", "h", "hT")))).is_empty()
}

test "a fair coin is seldom said to have a habit" {
  expect List
      .filled_by(40, seed => findings_for(:coin, 100, seed))
      .count(findings => not firm_habits(findings).is_empty())
    <= 4
}

// Repeating a short stretch makes a game that's full of habits.
test "each finding is new, was mostly followed, and has the tally's figures" (
  stretch: [Round; 7],
  rest: List<Round>,
) {
  counted = tally_of(List.filled_by(70, i => stretch[i % 7]) + rest)
  findings = find_habits(counted)
  for finding in findings {
    expect finding.figures == match finding.pattern {
      :cued(cued) => counted.figures(cued)
      :echo(lag) => counted.echoes.figures(lag)
    }

    expect 2 * finding.figures.followed > finding.figures.chances
    expect findings.count(other => other.pattern == finding.pattern) == 1
  }
}
