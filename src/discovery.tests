import random
import ./game { Game }
import ./games { game_of, tally_of }
import ./opponents { Opponent }
import ./round { Round, Side, unplayed }

fn findings_for(opponent: Opponent, rounds: Int, seed: Int) -> List<Finding> {
  var current = Game.new(seed, 256)
  current.play_opponent(opponent, rounds, seed)
  find_habits(current.tally)
}

fn firm_habits(findings: [Finding]) -> List<Pattern> {
  findings.filter(finding => not finding.could_be_luck).map(finding => finding.pattern)
}

// A habit multiplies the odds of the side that it calls for.
data Planted { pattern: Pattern, odds: F64 }

// A player who has these habits and no others, against a reader that tosses a coin.
fn game_with(habits: [Planted], rounds: Int, seed: Int) -> List<Round> {
  var dice = random.new(seed), played = List<Round>(), recent = window.empty
  for at in 0..rounds {
    var odds = 1.0
    for planted in habits {
      called = match planted.pattern {
        :cued(cued) => cued.calls_for(window.push(recent, unplayed))
        :echo(lag) => played.get(at - lag)?.move
      }

      if called is some(side) {
        odds *= if side is :heads { planted.odds } else { 1.0 / planted.odds }
      }
    }

    round = Round { move: toss(edit dice, odds / (1.0 + odds)), guess: toss(edit dice, 0.5) }
    played.push(round)
    recent = window.push(recent, round)
  }

  played
}

fn toss(edit dice: random.Rng, chance_of_heads: F64) -> Side {
  if dice.chance(chance_of_heads) { :heads } else { :tails }
}

// A player who loops a tune, and now and then plays the wrong side.
fn looping(tune: [Side], slips: F64, rounds: Int, seed: Int) -> List<Round> {
  var dice = random.new(seed)
  List.filled_by(rounds, at => {
    side = tune[at % tune.size]
    Round {
      move: if dice.chance(slips) { side.opposite() } else { side },
      guess: toss(edit dice, 0.5),
    }
  })
}

fn firm_habits_of(played: [Round]) -> List<Pattern> { firm_habits(find_habits(tally_of(played))) }

test "a planted habit is found, without its shadows" {
  (opponent, planted) = each(
    (Opponent.loyal, Habit { cue: [], action: :play(:heads) }),
    (Opponent.restless, Habit { cue: [], action: :switch }),
    (Opponent.sulky, Habit { cue: [:lost, :lost], action: :switch }),
    (Opponent.gambler, Habit { cue: [:stayed, :stayed], action: :switch }),
  )

  expect firm_habits(findings_for(opponent, 2000, 1)) == [:cued(planted)]
}

test "a long loop is found by its length" {
  expect firm_habits(findings_for(:echo, 2000, 1))[0] == :echo(10)
  expect firm_habits(findings_for(:drummer, 2000, 1))[0] == :echo(23)
}

test "a loop of seven with slips isn't told as one of 14, 21 or 28" {
  tune = game_of("hhthttt").map(round => round.move)
  expect firm_habits_of(looping(tune, 0.05, 2000, each(1..=4)))[0] == :echo(7)
}

fn shortest_period(tune: [Side]) -> Int {
  for shift in 1..tune.size {
    if tune[shift..] + tune[..shift] == tune { return shift }
  }

  tune.size
}

// A tune whose halves differ in one move mustn't be taken for a loop of half its length.
test "any loop is told by its own length, with slips or without" {
  (length, slips, has_twist) = (each(3..=16), each(0.0, 0.1), each(false, true))
  var dice = random.new(length), tune = List.filled_by(length, i => Side.all[i % 2])
  dice.shuffle(edit tune)
  while shortest_period(tune) == 2 { dice.shuffle(edit tune) }  // That's just switching.
  if has_twist { tune = tune + [tune[0].opposite()] + tune[1..] }
  expect firm_habits_of(looping(tune, slips, 3000, length))[0] == :echo(shortest_period(tune))
}

test "an opponent that only copies an earlier move is told of no other habit" {
  expect firm_habits(findings_for(:echo, 2000, each(1..=3))) == [:echo(10)]
}

test "a short echo isn't told again in other words" {
  habits = [Planted { pattern: :echo(2), odds: 5.0 }]
  expect firm_habits_of(game_with(habits, 2000, each(2..=5))) == [:echo(2)]

  // With this seed the dice themselves favor heads after a loss, by 3.3 standard deviations.
  expect firm_habits_of(game_with(habits, 2000, 1))
    == [:echo(2), :cued(Habit { cue: [:lost], action: :play(:heads) })]
}

test "an echo is found beside a stronger habit" {
  switching = Pattern.cued(Habit { cue: [], action: :switch })
  habits = [Planted { pattern: switching, odds: 4.0 }, Planted { pattern: :echo(10), odds: 3.0 }]
  expect firm_habits_of(game_with(habits, 2000, 1)) == [switching, :echo(10)]
}

const simple_habits: List<Habit> = [
  Habit { cue: [], action: :play(:heads) },
  Habit { cue: [], action: :stay },
  Habit { cue: [], action: :switch },
  Habit { cue: [:won], action: :stay },
  Habit { cue: [:lost, :lost], action: :switch },
]

// Luck adds a habit to about one game in 20, so two of these 12 may be wrong.
test "whatever the mix of a cue and an echo, the report has the player's habits and no others" {
  (cued_odds, echo_odds) = each((4.0, 1.0), (4.0, 2.0), (2.0, 4.0), (1.0, 4.0))
  var dice = random.new(1), wrong = List<(List<Planted>, List<Pattern>)>()
  for seed in 0..12 {
    habits = [
      Planted { pattern: :cued(simple_habits[dice.below(simple_habits.size)]), odds: cued_odds },
      Planted { pattern: :echo(2 + dice.below(31)), odds: echo_odds },
    ].filter(planted => planted.odds > 1.0)
    told = firm_habits_of(game_with(habits, 3000, seed))
    if told.size != habits.size or habits.any(planted => not told.has(planted.pattern)) {
      wrong.push((habits, told))
    }
  }

  expect wrong.size <= 2
}

test "two habits of one player are both found" {
  expect firm_habits(findings_for(:shifty, 2000, 1))
    == [:cued(Habit { cue: [:lost], action: :switch }), :cued(Habit { cue: [:won], action: :stay })]
}

test "a habit without exceptions is told once" {
  expect find_habits(tally_of(game_of("t".repeat(40)))).map(finding => finding.pattern)
    == [:cued(Habit { cue: [], action: :play(:tails) })]
}

test "a little evidence is only a hint, and less is nothing" {
  expect find_habits(tally_of(game_of("hhhhh"))).map(finding => finding.could_be_luck) == [true]
  expect find_habits(tally_of(game_of(each("", "h", "hT")))).is_empty()
}

test "a fair coin is seldom said to have a habit" {
  expect List
      .filled_by(40, seed => findings_for(:coin, 100, seed))
      .count(findings => not firm_habits(findings).is_empty())
    <= 4
}

// Repeating a short stretch makes a game that's full of habits.
test "each finding is new, was mostly followed, and has the tally's figures" (
  stretch: [Round; 7],
  rest: List<Round>,
) {
  counted = tally_of(List.filled_by(70, i => stretch[i % 7]) + rest)
  findings = find_habits(counted)
  for finding in findings {
    expect finding.figures == match finding.pattern {
      :cued(cued) => counted.figures(cued)
      :echo(lag) => counted.echoes.figures(lag, :same)
    }

    expect 2 * finding.figures.followed > finding.figures.chances
    expect findings.count(other => other.pattern == finding.pattern) == 1
  }
}
