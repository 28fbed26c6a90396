// Picks out the habits that say the most about a game.
//
// One real habit makes many others look real: someone who switches after two losses also switches
// more than usual after one loss, and after three. So habits are chosen one at a time, each for
// being the biggest surprise to a model that already knows the earlier ones. The model only chooses
// habits. Their figures come from the tally.
part distances

import ./echoes { Echo, Lag, Relation }
import ./habit { Action, Figures, Habit, Mark }
import ./overlaps { Overlaps }
import ./recount { Figure }
import ./round { Round, Side }
import ./tally { Tally }
import ./window { Window }

const most_habits = 5

// The evidence that a habit needs to be mentioned, and to be more than luck. Fair coins pass the
// second in about one 100-round game in 30, and at worst, near 5,000 rounds, in one in 15.
const hint_evidence = 3.0
const firm_evidence = 8.0

// In millions of rounds even the model's own small errors are beyond luck, so a habit also has to
// move the player's chances by this much.
const smallest_effect = 0.02

pub type Pattern = cued(Habit) | echo(Echo)
pub data Finding { pattern: Pattern, figures: Figures, could_be_luck: Bool }

pub spec fn Pattern.recount(self, game: [Round], figure: Figure) -> Int {
  match self {
    :cued(cued) => recount.of_habit(game, cued, figure)
    :echo(echo) => recount.of_echo(game, echo.lag, echo.relation, figure)
  }
}

pub spec fn Finding.is_true_of(self, game: [Round]) -> Bool {
  every figure: Figure {
    recount.quoted(@figures, figure) == @pattern.recount(game, figure)
  }
}

// The rounds that ended with one window, and the model's log odds that such a round is heads. Once
// the groups are split by an echo, `earlier` is the move that it looks back to.
data Group {
  recent: Window,
  earlier: Side? = none,
  rounds: Int,
  is_heads: Bool,
  log_odds: F64 = 0.0,
}

fn Pattern.calls_for(self, group: Group) -> Side? {
  match self {
    :cued(cued) => cued.calls_for(group.recent)
    :echo(echo) if echo.relation is :same => group.earlier
    :echo(_) => (try group.earlier).opposite()
  }
}

// A habit to try. `cost` is the evidence that's discounted for being one of many such habits.
data Candidate { habit: Habit, cost: F64 }

// Each candidate stands for its opposite too: heads for tails, and a switch for a stay.
const candidates: List<Candidate> = family([], 0, :play(:heads))
  + family([], 0, :switch)
  + families([:won, :lost], 4, :switch)
  + families([:stayed, :switched], 4, :switch)
  + families([:heads, :tails], 4, :play(:heads))
  + families([:won, :lost], 4, :play(:heads))
  + families([:stayed_and_won, :stayed_and_lost, :switched_and_won, :switched_and_lost], 2, :switch)
  + families(
    [:won_with_heads, :won_with_tails, :lost_with_heads, :lost_with_tails],
    2,
    :play(:heads),
  )

fn families(marks: [Mark], longest: Int, action: Action) -> List<Candidate> {
  List.filled_by(longest, i => i + 1).flat_map(length => family(marks, length, action))
}

// Returns a candidate for every cue of this length.
fn family(marks: [Mark], length: Int, action: Action) -> List<Candidate> {
  var cues: List<List<Mark>> = [[]]
  for _ in 0..length { cues = cues.flat_map(cue => marks.map(mark => cue + [mark])) }
  cues.map(cue => Candidate { habit: Habit { cue, action }, cost: cost_among(cues.size) })
}

// The more habits that are tried, the more evidence the best of them has by luck alone.
fn cost_among(habits: Int) -> F64 { 2.0 * F64(habits).ln() }

// Returns the most telling habits, best first. If none is certain, it may return one hint.
pub fn find_habits(counted: Tally, overlaps: Overlaps) -> List<Finding> {
  claim every finding in result { finding.is_true_of(counted.game) }

  // Copying and playing the opposite are one kind of habit, which is told once and never as a hint.
  claim result.count(finding => finding.pattern is :echo(_)) <= 1
  claim every finding in result { not (finding.pattern is :echo(_) and finding.could_be_luck) }

  var groups = groups_of(counted), known = List<Pattern>(), findings = List<Finding>()
  while known.size < most_habits {
    invariant findings.count(finding => finding.pattern is :echo(_))
      <= Int(known.any(pattern => pattern is :echo(_)))

    (best, evidence) = best_pattern(counted, overlaps, groups, known) else break
    could_be_luck = evidence < firm_evidence
    if could_be_luck and not findings.is_empty() { break }
    findings.push(Finding { pattern: best, figures: best.figures(counted), could_be_luck })
    if could_be_luck { break }
    if best is :echo(echo) { groups = split_by_echo(overlaps, groups, echo.lag) }
    known.push(best)
    fit(edit groups, known)
  }

  findings
}

pub fn Pattern.figures(self, counted: Tally) -> Figures {
  claim every figure: Figure {
    recount.quoted(result, figure) == @recount(counted.game, figure)
  }

  match self {
    :cued(cued) => counted.figures(cued)
    :echo(echo) => counted.echoes.figures(echo.lag, echo.relation)
  }
}

fn groups_of(counted: Tally) -> List<Group> {
  var groups = List<Group>()
  for recent in 1..window.count {
    if counted.counts[recent] > 0 and window.round_at(recent, 0) is some(latest) {
      groups.push(Group { recent, rounds: counted.counts[recent], is_heads: latest.move is :heads })
    }
  }

  groups
}

// Divides each window's rounds by the move from `lag` rounds before.
fn split_by_echo(overlaps: Overlaps, groups: [Group], lag: Lag) -> List<Group> {
  var parts = List<Group>()
  for group in groups {
    heads = overlaps.count_after_heads(group.recent, lag)
    early = overlaps.count_too_early(group.recent, lag)
    tails = group.rounds - heads - early
    if heads > 0 {
      parts.push(Group { ..group, earlier: :heads, rounds: heads })
    }

    if tails > 0 {
      parts.push(Group { ..group, earlier: :tails, rounds: tails })
    }

    if early > 0 { parts.push(Group { ..group, rounds: early }) }
  }

  parts
}

// The tally doesn't say how two echoes overlap, so the model can know only one.
fn best_pattern(
  counted: Tally,
  overlaps: Overlaps,
  groups: [Group],
  known: [Pattern],
) -> (Pattern, F64)? {
  claim if result is some((:echo(_), evidence)) {
    evidence > firm_evidence and not known.any(pattern => pattern is :echo(_))
  }

  cued = best_cued(groups, known)
  if known.any(pattern => pattern is :echo(_)) { return cued }
  (echo, evidence) = best_echo(counted, overlaps, groups) else return cued
  if cued is some((_, to_beat)) and evidence <= to_beat { return cued }
  (:echo(echo), evidence)
}

// Returns the cued habit with the most evidence, facing the way that the player leans.
fn best_cued(groups: [Group], known: [Pattern]) -> (Pattern, F64)? {
  claim result is not some((:echo(_), _))

  var best: (Pattern, F64)? = none, to_beat = hint_evidence
  for candidate in candidates {
    trial = compare(groups, :cued(candidate.habit))
    action = candidate.habit.action
    leaning = Pattern.cued(Habit {
      ..candidate.habit,
      action: if trial.over_coin() > 0.0 { action } else { action.opposite() },
    })

    evidence = trial.surprise() - candidate.cost
    if evidence > to_beat and not known.has(leaning) {
      best = (leaning, evidence)
      to_beat = evidence
    }
  }

  best
}

// How often a habit was followed, beside what the model expects. The variance starts above 0 so
// that a model that's all but certain can still be divided by.
data Trial { chances: F64 = 0.0, followed: F64 = 0.0, expected: F64 = 0.0, variance: F64 = 0.01 }

fn Trial.over_coin(self) -> F64 { @followed - @chances / 2.0 }

// The square of how many standard deviations a habit is from the model. Its figures are quoted by
// themselves, so they have to stand out against a fair coin too.
fn Trial.surprise(self) -> F64 {
  (over_model, over_coin) = (@followed - @expected, @over_coin())
  if over_model * over_coin <= 0.0 { return 0.0 }
  if min(over_model.abs(), over_coin.abs()) < smallest_effect * @chances { return 0.0 }
  min(over_model.powi(2) / @variance, @surprise_to_coin())
}

fn Trial.surprise_to_coin(self) -> F64 { @over_coin().powi(2) / (@chances / 4.0) }

fn compare(groups: [Group], tried: Pattern) -> Trial {
  var trial = Trial {}
  for group in groups {
    side = tried.calls_for(group) else continue
    chance = 1.0 / (1.0 + (if side is :heads { -group.log_odds } else { group.log_odds }).exp())
    rounds = F64(group.rounds)
    trial.chances += rounds
    if group.is_heads == (side is :heads) { trial.followed += rounds }
    trial.expected += rounds * chance
    trial.variance += rounds * chance * (1.0 - chance)
  }

  trial
}

// Moves the model toward expecting each habit as often as it was followed. This is logistic
// regression by Newton's method, a habit at a time, with steps that are too short to overshoot.
fn fit(edit groups: [Group], known: [Pattern]) {
  for _ in 0..12 {
    for fitted in known {
      trial = compare(groups, fitted)
      step = ((trial.followed - trial.expected) / trial.variance).clamp(-1.0, 1.0)
      for edit group in groups {
        side = fitted.calls_for(group) else continue
        group.log_odds += if side is :heads { step } else { -step }
      }
    }
  }
}
