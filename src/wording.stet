// Puts figures and habits into words.
import ./contexts { Context }
import ./echoes { Echo }
import ./habit { Action, Habit, Mark }
import ./recount

// Rounds to the nearest percent, or to the nearest tenth once there's enough play to support it.
pub fn percent(part: Int, whole: Int) -> Text {
  require 0 <= part <= whole, whole > 0
  claim result == recount.percent(part, whole)

  if whole < 1000 { return "{(200 * part + whole) / (2 * whole)}%" }
  tenths = (2000 * i128(part) + whole) / (2 * i128(whole))
  "{tenths / 10}.{tenths % 10}%"
}

// As in "17 of 20 rounds (85%)".
pub fn share(part: Int, whole: Int, noun: Str) -> Text {
  claim result == recount.share(part, whole, noun)

  "{part.with_commas()} of {whole.with_noun(noun, "{noun}s")} ({percent(part, whole)})"
}

// How often a habit was followed, as in "3 of 4 times (75%)".
pub fn times(followed: Int, chances: Int) -> Text {
  claim result == recount.times(followed, chances)

  if chances == 0 { "no chances" } else { share(followed, chances, "time") }
}

pub fn sittings(first: Int, last: Int) -> Text {
  claim result == recount.sittings(first, last)

  if first == last { return "Sitting {first.with_commas()}" }
  "Sittings {first.with_commas()} to {last.with_commas()}"
}

// As in "After two losses in a row, you switched sides."
pub fn sentence(told: Habit, player: Str) -> Text {
  opening = if told.cue.is_empty() { "Overall" } else { "After {cue_phrase(told.cue)}" }
  "{opening}, {player} {action_phrase(told.action)}."
}

pub fn echo_sentence(echo: Echo, player: Str) -> Text {
  side = match echo.relation {
    :same => "the same side as"
    :opposite => "the opposite side to"
  }

  "Overall, {player} played {side} {echo.lag} rounds before."
}

fn cue_phrase(cue: [Mark]) -> Text {
  require cue.size > 0

  if cue.all(mark => mark == cue[0]) {
    // Repeating a side twice is playing it three times.
    if cue[0] is :stayed {
      return "the same side {number_word(cue.size + 1)} times running"
    }

    if cue.size == 1 { return one(cue[0]) }
    if several(cue[0]) is some(plural) { return "{number_word(cue.size)} {plural} in a row" }
  }

  earlier = cue[..cue.size - 1].map(mark => one(mark))
  "{earlier.join(", ")} and then {one(cue[cue.size - 1])}"
}

table one(mark: Mark) -> Str {
  :heads             => "heads"
  :tails             => "tails"
  :won               => "a win"
  :lost              => "a loss"
  :stayed            => "a repeat"
  :switched          => "a switch"
  :won_with_heads    => "a win with heads"
  :won_with_tails    => "a win with tails"
  :lost_with_heads   => "a loss with heads"
  :lost_with_tails   => "a loss with tails"
  :stayed_and_won    => "a winning repeat"
  :stayed_and_lost   => "a losing repeat"
  :switched_and_won  => "a winning switch"
  :switched_and_lost => "a losing switch"
}

table several(mark: Mark) -> Str? {
  :heads    => "heads"
  :tails    => "tails"
  :won      => "wins"
  :lost     => "losses"
  :switched => "switches"
  else      => none
}

fn number_word(n: Int) -> Str {
  require 2 <= n <= 5

  ["two", "three", "four", "five"][n - 2]
}

fn action_phrase(action: Action) -> Text {
  match action {
    :play(side) => "played {side.name}"
    :stay => "kept the same side"
    :switch => "switched sides"
  }
}

// What a context looks at, as in "who won the last 2 rounds".
pub fn context_phrase(context: Context) -> Text {
  rounds = if context.length == 1 { "the last round" } else { "the last {context.length} rounds" }
  match context.view {
    :sides if context.length == 0 => "the balance of heads and tails"
    :results if context.length == 0 => "the balance of switches and repeats"
    :sides => "the heads and tails of {rounds}"
    :results => "the wins and losses of {rounds}"
    :switches_and_results => "the switches and wins of {rounds}"
  }
}
