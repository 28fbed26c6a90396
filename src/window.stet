// The last few rounds, packed into a number that's small enough to index a list.
import ./round { Round }

pub const length = 6
const full = 1 << (2 * length)
pub const count = 2 * full

// Two bits for each round, with the latest lowest. A 1 above them marks how many there are, since
// the first windows of a game are short.
pub type Window = Int where 1 <= it < count

pub const empty: Window = 1

// Adds a round, and drops the oldest if there's no room.
pub fn push(window: Window, round: Round) -> Window {
  claim round_at(result, 0) == round
  claim every ago in 1..length { round_at(result, ago) == round_at(window, ago - 1) }

  longer = 4 * window + 2 * Int(round.move) + Int(round.guess)
  if longer < count { longer } else { full + longer % full }
}

// The latest round is 0 rounds ago. Returns none if the window doesn't reach that far.
pub fn round_at(window: Window, rounds_ago: Int) -> Round? {
  require 0 <= rounds_ago < length

  bits = window >> (2 * rounds_ago)
  if bits < 4 { return none }
  Round {
    move: if bits & 2 == 0 { :heads } else { :tails },
    guess: if bits & 1 == 0 { :heads } else { :tails },
  }
}

test "a window holds the last rounds of a game" (game: List<Round>) {
  var window = empty
  for round in game { window = push(window, round) }
  for ago in 0..length {
    expect round_at(window, ago) == game.get(game.size - 1 - ago)
  }
}
