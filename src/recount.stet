// What a plain recount of a game is. This is only for claims, and shares no logic with the code
// that they check.
import ./echoes { Relation }
import ./habit { Action, Figures, Habit, Mark }
import ./round { Round, Side }

pub type Figure = chances | followed | caught

pub spec fn quoted(figures: Figures, figure: Figure) -> Int {
  match figure {
    :chances => figures.chances
    :followed => figures.followed
    :caught => figures.caught
  }
}

// Goes through the game a round at a time.
pub spec fn of_habit(game: [Round], habit: Habit, figure: Figure) -> Int {
  last = game.last() else return 0
  of_habit(game[..game.size - 1], habit, figure)
    + Int(adds_to(figure, last, called_for(game, habit)))
}

// The same, for the habit of copying the move from `lag` rounds before, or playing its opposite.
pub spec fn of_echo(game: [Round], lag: Int, relation: Relation, figure: Figure) -> Int {
  claim 0 <= result <= game.size

  last = game.last() else return 0
  of_echo(game[..game.size - 1], lag, relation, figure)
    + Int(adds_to(figure, last, echoed(game.get(game.size - 1 - lag), relation)))
}

// The side that an echo calls for, given the round that it looks back to.
pub spec fn echoed(earlier: Round?, relation: Relation) -> Side? {
  some(round) = earlier else return none
  match relation {
    :same => round.move
    :opposite => if round.move is :heads { :tails } else { :heads }
  }
}

// Whether a round adds to a figure, given the side that the habit called for.
pub spec fn adds_to(figure: Figure, round: Round, side: Side?) -> Bool {
  match figure {
    :chances => side is not none
    :followed => side == round.move
    :caught => side == round.move and side == round.guess
  }
}

// The side that a habit calls for in a game's last round.
pub spec fn called_for(game: [Round], habit: Habit) -> Side? {
  cue_start = game.size - 1 - habit.cue.size
  if not (every i, mark in habit.cue {
    happened(mark, game.get(cue_start + i), game.get(cue_start + i - 1))
  }) {
    return none
  }

  match (habit.action, game.get(game.size - 2)) {
    (:play(side), _) => side
    (_, none) => none
    (:stay, some(previous)) => previous.move
    (:switch, some(previous)) => if previous.move is :heads { :tails } else { :heads }
  }
}

pub spec fn happened(mark: Mark, round: Round?, previous: Round?) -> Bool {
  some(played) = round else return false
  heads = played.move is :heads
  won = played.move != played.guess
  stayed = previous is some(before) and before.move == played.move
  switched = previous is not none and not stayed
  match mark {
    :heads => heads
    :tails => not heads
    :won => won
    :lost => not won
    :stayed => stayed
    :switched => switched
    :won_with_heads => won and heads
    :won_with_tails => won and not heads
    :lost_with_heads => not won and heads
    :lost_with_tails => not won and not heads
    :stayed_and_won => stayed and won
    :stayed_and_lost => stayed and not won
    :switched_and_won => switched and won
    :switched_and_lost => switched and not won
  }
}

// As in "17 of 20 rounds (85%)".
pub spec fn share(part: Int, whole: Int, noun: [u8]) -> [u8] {
  nouns = if whole == 1 { noun } else { noun + "s" }
  decimal_with_commas(part)
    + " of "
    + decimal_with_commas(whole)
    + " "
    + nouns
    + " ("
    + percent(part, whole)
    + ")"
}

pub spec fn times(followed: Int, chances: Int) -> [u8] {
  if chances == 0 { "no chances" } else { share(followed, chances, "time") }
}

pub spec fn sittings(first: Int, last: Int) -> [u8] {
  if first == last { return "Sitting " + decimal_with_commas(first) }
  "Sittings " + decimal_with_commas(first) + " to " + decimal_with_commas(last)
}

// What's said of a habit that was followed a of m times earlier, and b of n in the latest sitting.
pub spec fn remark(a: Int, m: Int, b: Int, n: Int) -> [u8] {
  if not is_clear_change(a, m, b, n) { return "" }
  if b * m < a * n { ", so it's fading" } else { ", so it's growing" }
}

pub spec fn is_clear_change(a: Int, m: Int, b: Int, n: Int) -> Bool {
  m >= 10
    and n >= 10
    and (a * n - b * m) * (a * n - b * m) * (m + n) > 4 * m * n * (a + b) * (m + n - a - b)
}

pub spec fn percent(part: Int, whole: Int) -> [u8] {
  if whole < 1000 { return signed_decimal(nearest(100 * part, whole)) + "%" }
  tenths = nearest(1000 * part, whole)
  signed_decimal(tenths / 10) + "." + signed_decimal(tenths % 10) + "%"
}

// A quotient, rounded half up.
pub spec fn nearest(dividend: Int, divisor: Int) -> Int {
  if divisor <= 0 {
    0
  } else {
    dividend / divisor + Int(2 * (dividend % divisor) >= divisor)
  }
}
