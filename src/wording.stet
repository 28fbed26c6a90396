// Puts figures into words.

// Rounds to the nearest percent, or to the nearest tenth once there's enough play to support it.
pub fn percent(part: Int, whole: Int) -> Text {
  require 0 <= part <= whole, whole > 0

  if whole < 1000 { return "{(200 * part + whole) / (2 * whole)}%" }
  tenths = (2000 * i128(part) + whole) / (2 * i128(whole))
  "{tenths / 10}.{tenths % 10}%"
}

// As in "17 of 20 rounds (85%)".
pub fn share(part: Int, whole: Int, noun: Str) -> Text {
  "{part.with_commas()} of {whole.with_noun(noun, "{noun}s")} ({percent(part, whole)})"
}
