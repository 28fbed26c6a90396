import random
import ./game { Game }
import ./games { game_of, moves_of, overlaps_of, tally_of }
import ./opponents { Opponent }
import ./round { Round, Side, unplayed }

fn findings_for(opponent: Opponent, rounds: Int, seed: Int) -> List<Finding> {
  var current = Game.new(seed, 256)
  current.play_opponent(opponent, rounds, seed)
  find_habits(current.tally, current.overlaps)
}

fn findings_of(played: [Round]) -> List<Finding> {
  find_habits(tally_of(played), overlaps_of(played))
}

fn firm_habits(findings: [Finding]) -> List<Pattern> {
  findings.filter(finding => not finding.could_be_luck).map(finding => finding.pattern)
}

fn echo_at(lag: Lag, relation: Relation) -> Pattern { :echo(Echo { lag, relation }) }

// A habit multiplies the odds of the side that it calls for.
data Planted { pattern: Pattern, odds: F64 }

// A player who has these habits and no others, against a reader that tosses a coin.
fn game_with(habits: [Planted], rounds: Int, seed: Int) -> List<Round> {
  var dice = random.new(seed), played = List<Round>(), recent = window.empty
  for at in 0..rounds {
    var odds = 1.0
    for planted in habits {
      called = match planted.pattern {
        :cued(cued) => cued.calls_for(window.push(recent, unplayed))
        :echo(Echo { lag, relation: :same }) => played.get(at - lag)?.move
        :echo(Echo { lag, relation: :opposite }) =>
          played.get(at - lag).map(round => round.move.opposite())
      }

      if called is some(side) {
        odds *= if side is :heads { planted.odds } else { 1.0 / planted.odds }
      }
    }

    round = Round { move: toss(edit dice, odds / (1.0 + odds)), guess: toss(edit dice, 0.5) }
    played.push(round)
    recent = window.push(recent, round)
  }

  played
}

fn toss(edit dice: random.Rng, chance_of_heads: F64) -> Side {
  if dice.chance(chance_of_heads) { :heads } else { :tails }
}

// A player who loops a tune, and now and then plays the wrong side.
fn looping(tune: [Side], slips: F64, rounds: Int, seed: Int) -> List<Round> {
  var dice = random.new(seed)
  List.filled_by(rounds, at => {
    side = tune[at % tune.size]
    Round {
      move: if dice.chance(slips) { side.opposite() } else { side },
      guess: toss(edit dice, 0.5),
    }
  })
}

fn firm_habits_of(played: [Round]) -> List<Pattern> { firm_habits(findings_of(played)) }

test "a planted habit is found, without its shadows" {
  (opponent, planted) = each(
    (Opponent.loyal, Habit { cue: [], action: :play(:heads) }),
    (Opponent.restless, Habit { cue: [], action: :switch }),
    (Opponent.sulky, Habit { cue: [:lost, :lost], action: :switch }),
    (Opponent.gambler, Habit { cue: [:stayed, :stayed], action: :switch }),
  )

  expect firm_habits(findings_for(opponent, 2000, 1)) == [:cued(planted)]
}

// These are the cues that NOTES.md lists, with the most rounds in one, and what may follow it. The
// games are long, since whoever plays heads after HTTT gives TTT few other chances.
test "each cue that's said to be looked for is found, whichever way the player goes" {
  set_time_limit(120s)
  (marks, longest, action): (List<Mark>, Int, Action) = each(
    ([:won, :lost], 4, :play(:heads)),
    ([:won, :lost], 4, :switch),
    ([:heads, :tails], 4, :play(:heads)),
    ([:stayed, :switched], 4, :switch),
    ([:won_with_heads, :won_with_tails, :lost_with_heads, :lost_with_tails], 2, :play(:heads)),
    ([:stayed_and_won, :stayed_and_lost, :switched_and_won, :switched_and_lost], 2, :switch),
  )
  (length, way) = (each(1..=longest), each(action, action.opposite()))
  var missed = List<Habit>()
  for number in 0..marks.size.pow(length) {
    cue = List.filled_by(length, at => marks[(number / marks.size.pow(at)) % marks.size])
    planted = Habit { cue, action: way }
    told = firm_habits_of(game_with([Planted { pattern: :cued(planted), odds: 9.0 }], 4000, number))
    if told.first() != :cued(planted) { missed.push(planted) }
  }

  expect missed == []
}

test "a long loop is found by its length" {
  expect firm_habits(findings_for(:echo, 2000, 1))[0] == echo_at(10, :same)
  expect firm_habits(findings_for(:drummer, 2000, 1))[0] == echo_at(23, :same)
}

test "a loop of seven with slips isn't told as one of 14, 21 or 28" {
  tune = moves_of("hhthttt")
  expect firm_habits_of(looping(tune, 0.05, 2000, each(1..=4)))[0] == echo_at(7, :same)
}

fn shortest_period(tune: [Side]) -> Int {
  for shift in 1..tune.size {
    if tune[shift..] + tune[..shift] == tune { return shift }
  }

  tune.size
}

fn flipped(tune: [Side]) -> List<Side> { tune.map(side => side.opposite()) }

// The habit that describes a loop by the shortest distance.
fn echo_of(tune: [Side]) -> Pattern {
  length = shortest_period(tune)
  half = length / 2
  if tune[half..length] == flipped(tune[..half]) {
    echo_at(half, :opposite)
  } else {
    echo_at(length, :same)
  }
}

// A tune whose halves differ in one move mustn't be taken for a loop of half its length.
test "any loop is told by its own length, with slips or without" {
  (length, slips, has_twist) = (each(3..=16), each(0.0, 0.1), each(false, true))
  var dice = random.new(length), tune = List.filled_by(length, i => Side.all[i % 2])
  dice.shuffle(edit tune)
  while shortest_period(tune) == 2 { dice.shuffle(edit tune) }  // That's just switching.
  if has_twist { tune = tune + [tune[0].opposite()] + tune[1..] }
  expect firm_habits_of(looping(tune, slips, 3000, length))[0] == echo_of(tune)
}

test "a loop is told by its half only if the other half is just the opposite, with slips or without" {
  (half, slips, has_twist) = (each(3..=16), each(0.0, 0.1), each(false, true))
  var dice = random.new(half)
  var tune = List.filled_by(half, i => Side.all[Int(i >= 2 and dice.chance(0.5))])
  tune += flipped(tune)
  if has_twist { tune[half] = tune[0] }
  expect firm_habits_of(looping(tune, slips, 3000, half))[0] == echo_of(tune)
}

fn share_missed(figures: Figures) -> F64 { 1.0 - F64(figures.followed) / F64(figures.chances) }

// In 200 rounds, a habit that's missed one time in three is certain, and another has to save over a
// quarter of its misses to be clearly better.
test "in a short game with many slips, a multiple isn't told where the loop's own distance will do" {
  letters = each("hhtt", "hhhttt", "hhhhtttt", "hht", "hhht", "hhhtt", "hhthttt")
  tune = moves_of(letters)
  :echo(Echo { lag, relation }) = echo_of(tune) else panic("a loop is an echo")
  var wrong_seeds = List<Int>()
  for seed in 0..200 {
    played = looping(tune, 0.15, 200, seed)
    counted = tally_of(played)
    missed = share_missed(counted.echoes.figures(lag, relation))
    for finding in find_habits(counted, overlaps_of(played)) {
      :echo(Echo { lag: told, .. }) = finding.pattern else continue
      will_do = missed <= 1.0 / 3.0 and share_missed(finding.figures) >= 0.75 * missed
      if told > lag and told % lag == 0 and will_do { wrong_seeds.push(seed) }
    }
  }

  expect wrong_seeds == []
}

// In these games, the opposite of 13 or 8 rounds before misses twice or once in each loop.
test "in a short game, an exact loop isn't told as an opposite that nearly fits" {
  (letters, length) = each(("hhthtttthhtht" + "hththhhhtthth", 26), ("hhhhhhhhh" + "tttttttt", 17))
  tune = moves_of(letters)
  expect firm_habits_of(looping(tune, 0.0, 60, 1)).filter(pattern => pattern is :echo(_))
    == [echo_at(length, :same)]
}

test "whoever only switches, or only stays, is told so and not of an echo" {
  (action, odds, seed) = (each(Action.switch, Action.stay), each(3.0, 20.0), each(1..=3))
  planted = Planted { pattern: :cued(Habit { cue: [], action }), odds }

  // In this game the dice themselves make an echo, as they do with two seeds in 1,000.
  by_luck: List<Pattern> = if (action, odds, seed) == (:switch, 3.0, 1) {
    [echo_at(16, :opposite)]
  } else {
    []
  }

  expect firm_habits_of(game_with([planted], 1000, seed)) == [planted.pattern] + by_luck
}

test "of copying and playing the opposite, only the stronger is told" {
  (stronger, weaker) = each((Relation.same, Relation.opposite), (Relation.opposite, Relation.same))
  habits = [
    Planted { pattern: echo_at(7, weaker), odds: 2.0 },
    Planted { pattern: echo_at(12, stronger), odds: 5.0 },
  ]
  expect firm_habits_of(game_with(habits, 2000, 1)).filter(pattern => pattern is :echo(_))
    == [echo_at(12, stronger)]
}

// The first game is one round too short for the habit to be certain.
test "playing the opposite is never a hint" {
  tune = moves_of("hhthtttt")
  told = [22, 23].map(rounds => findings_of(looping(tune + flipped(tune), 0.0, rounds, 1)))
  expect not told[0].any(finding => finding.pattern is :echo(_))
  expect firm_habits(told[1]) == [echo_at(8, :opposite)]
}

test "an opponent that only copies an earlier move is told of no other habit" {
  expect firm_habits(findings_for(:echo, 2000, each(1..=3))) == [echo_at(10, :same)]
}

test "a short echo isn't told again in other words" {
  habits = [Planted { pattern: echo_at(2, :same), odds: 5.0 }]
  expect firm_habits_of(game_with(habits, 2000, each(2..=5))) == [echo_at(2, :same)]

  // With this seed the dice themselves favor heads after a loss, by 3.3 standard deviations.
  expect firm_habits_of(game_with(habits, 2000, 1))
    == [echo_at(2, :same), :cued(Habit { cue: [:lost], action: :play(:heads) })]
}

test "an echo is found beside a stronger habit" {
  switching = Pattern.cued(Habit { cue: [], action: :switch })
  habits = [
    Planted { pattern: switching, odds: 4.0 },
    Planted { pattern: echo_at(10, :same), odds: 3.0 },
  ]
  expect firm_habits_of(game_with(habits, 2000, 1)) == [switching, echo_at(10, :same)]
}

const simple_habits: List<Habit> = [
  Habit { cue: [], action: :play(:heads) },
  Habit { cue: [], action: :stay },
  Habit { cue: [], action: :switch },
  Habit { cue: [:won], action: :stay },
  Habit { cue: [:lost, :lost], action: :switch },
]

// Luck adds a habit to about one game in 20, so two of these 12 may be wrong.
test "whatever the mix of a cue and an echo, the report has the player's habits and no others" {
  (cued_odds, echo_odds) = each((4.0, 1.0), (4.0, 2.0), (2.0, 4.0), (1.0, 4.0))
  relation = each(Relation.all)
  var dice = random.new(1), wrong = List<(List<Planted>, List<Pattern>)>()
  for seed in 0..12 {
    (cued, lag) = (simple_habits[dice.below(simple_habits.size)], 2 + dice.below(31))
    var habits = [
      Planted { pattern: :cued(cued), odds: cued_odds },
      Planted { pattern: echo_at(lag, relation), odds: echo_odds },
    ].filter(planted => planted.odds > 1.0)
    played = game_with(habits, 3000, seed)
    counted = tally_of(played)
    told = firm_habits(find_habits(counted, overlaps_of(played)))

    // Someone who mostly plays heads may lean to the opposite, and still not play it half the time.
    figures = counted.echoes.figures(lag, :opposite)
    if 2 * figures.followed <= figures.chances {
      habits.retain(planted => planted.pattern != echo_at(lag, :opposite))
    }

    if told.size != habits.size or habits.any(planted => not told.has(planted.pattern)) {
      wrong.push((habits, told))
    }
  }

  expect wrong.size <= 2
}

// A way to play for a while. None of them looks back past the last move.
type Spell = coin | heads | only_heads | tails | staying | switching | alternating

fn Spell.play(self, rounds: Int, seed: Int) -> List<Round> {
  (action, odds) = match self {
    :coin => (Action.stay, 1.0)
    :heads => (Action.play(:heads), 4.0)
    :only_heads => (Action.play(:heads), 1000.0)
    :tails => (Action.play(:tails), 3.0)
    :staying => (Action.stay, 6.0)
    :switching => (Action.switch, 4.0)
    :alternating => return looping([:heads, :tails], 0.2, rounds, seed)
  }

  game_with([Planted { pattern: :cued(Habit { cue: [], action }), odds }], rounds, seed)
}

fn echoes_of(played: [Round]) -> List<Pattern> {
  firm_habits_of(played).filter(pattern => pattern is :echo(_))
}

// Each game is drawn from one family of spells. A game that mixes the families is the next test's.
test "whoever never looks back is seldom told of a distance, however their habits change" {
  set_time_limit(120s)
  family: List<Spell> = each(
    [:coin, :heads],
    [:coin, :heads, :only_heads, :tails, :staying],
    [:alternating],
    [:coin, :switching, :alternating],
  )
  (spells, rounds) = each((2, 150), (2, 1000), (6, 300), (30, 100))
  var dice = random.new(1), told = List<Pattern>()
  for _ in 0..60 {
    var played = List<Round>()
    for _ in 0..spells {
      played += family[dice.below(family.size)].play(rounds, dice.below(1_000_000))
    }

    told += echoes_of(played)
  }

  expect told.size <= 6
}

// Keeping to a side and changing sides both lead back to the side of 2 rounds before, and the moves
// can't tell that from a copy.
test "whoever goes from keeping a side to changing it is seldom told of a distance but 2" {
  keeping = each(Spell.heads, Spell.staying)
  changing = each(Spell.switching, Spell.alternating)
  told = List
    .filled_by(60, seed => keeping.play(500, seed) + changing.play(500, 100 + seed))
    .flat_map(played => echoes_of(played))
  expect told.count(pattern => pattern != echo_at(2, :same)) <= 6
}

// Each of these is near the edge of what can be found, so a stricter rule would show. `found` is
// how often it was told by a rule that never compared one distance with another.
test "comparing distances seldom costs a real copy" {
  (action, cued_odds, echo_odds, rounds, found) = each(
    (Action.stay, 1.0, 3.0, 100, 92),
    (Action.stay, 1.0, 1.4, 1000, 116),
    (Action.play(:heads), 2.0, 2.0, 300, 72),
    (Action.stay, 2.0, 2.0, 300, 103),
    (Action.switch, 4.0, 5.0, 100, 94),
  )
  var told = 0
  for seed in 0..124 {
    echo = echo_at(2 + seed % 31, Relation.all[seed % 2])
    habits = [
      Planted { pattern: :cued(Habit { cue: [], action }), odds: cued_odds },
      Planted { pattern: echo, odds: echo_odds },
    ]
    told += Int(echoes_of(game_with(habits, rounds, seed)) == [echo])
  }

  expect 10 * told >= 9 * found
}

test "comparing distances seldom costs a loop with slips" {
  (slips, rounds, found) = each((0.1, 60, 82), (0.2, 200, 93))
  var dice = random.new(1), told = 0
  for seed in 0..120 {
    tune = List.filled_by(5 + seed % 20, _ => toss(edit dice, 0.5))
    told += Int(not echoes_of(looping(tune, slips, rounds, seed)).is_empty())
  }

  expect 10 * told >= 9 * found
}

test "two habits of one player are both found" {
  expect firm_habits(findings_for(:shifty, 2000, 1))
    == [:cued(Habit { cue: [:lost], action: :switch }), :cued(Habit { cue: [:won], action: :stay })]
}

test "a habit without exceptions is told once" {
  expect findings_of(game_of("t".repeat(40))).map(finding => finding.pattern)
    == [:cued(Habit { cue: [], action: :play(:tails) })]
}

test "a little evidence is only a hint, and less is nothing" {
  expect findings_of(game_of("hhhhh")).map(finding => finding.could_be_luck) == [true]
  expect findings_of(game_of(each("", "h", "hT"))).is_empty()
}

test "a fair coin is seldom said to have a habit" {
  expect List
      .filled_by(40, seed => findings_for(:coin, 100, seed))
      .count(findings => not firm_habits(findings).is_empty())
    <= 4
}

// Repeating a short stretch makes a game that's full of habits.
test "each finding is new, was mostly followed, and has the tally's figures" (
  stretch: [Round; 7],
  rest: List<Round>,
) {
  played = List.filled_by(70, i => stretch[i % 7]) + rest
  counted = tally_of(played)
  findings = find_habits(counted, overlaps_of(played))
  for finding in findings {
    expect finding.figures == match finding.pattern {
      :cued(cued) => counted.figures(cued)
      :echo(Echo { lag, relation }) => counted.echoes.figures(lag, relation)
    }

    expect 2 * finding.figures.followed > finding.figures.chances
    expect findings.count(other => other.pattern == finding.pattern) == 1
  }
}
