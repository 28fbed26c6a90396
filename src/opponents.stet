// Invented players with planted habits. Where its habit doesn't apply, each tosses a fair coin.
import random
import ./contexts { History }
import ./game { Game }
import ./round { Side }

// `ceiling` is the percentage of a long game that someone who knew the habit would guess. If a
// habit has a cue, that counts how often the cue comes up: 5 in 8 rounds for sulky, and 10 in 61
// for the gambler.
pub table Opponent | planted: Str                                     | ceiling: F64 {
  coin             | "has no habit at all"                            | 50.0
  loyal            | "plays heads 60% of the time"                    | 60.0
  restless         | "switches 70% of the time"                       | 70.0
  sulky            | "switches 90% of the time after two losses"      | 75.0
  shifty           | "stays after a win and switches after a loss, 80% of the time" | 80.0
  gambler          | "switches 85% of the time after three of a kind" | 55.7
  moody            | "mostly stays for 500 rounds, then mostly switches (80%)" | 80.0
  echo             | "repeats the move of ten rounds ago, 85% of the time" | 85.0
  drummer          | "loops a rhythm of 23 moves, and slips 2% of the time" | 98.0
}

const rhythm = "HHTHTTTHHTHHHHTTHTHTTTT"
const mood_rounds = 500

// Plays some more rounds. An opponent is shown the earlier rounds, but not the sealed guess.
pub fn Opponent.play(self, edit current: Game, rounds: Int, seed: Int) {
  // The reader breaks its ties with stream 0 of the same seed.
  var dice = random.stream(seed, 1)
  for _ in 0..rounds {
    (side, chance) = @urge(current.reader.history, current.tally.rounds)
    _ = current.play(if dice.chance(chance) { side } else { side.opposite() })
  }
}

// Returns the side that the opponent leans to next, and the chance that it plays that side.
fn Opponent.urge(self, history: History, rounds_played: Int) -> (Side, F64) {
  stay = history.side(1)
  switch = stay.opposite()
  toss = (Side.heads, 0.5)
  match self {
    :coin => toss
    :loyal => (:heads, 0.6)
    :restless => (switch, 0.7)
    :sulky => if history.wins & 0b11 == 0 { (switch, 0.9) } else { toss }
    :shifty => (if history.wins & 1 == 1 { stay } else { switch }, 0.8)
    :gambler => if history.side(2) == stay and history.side(3) == stay {
      (switch, 0.85)
    } else {
      toss
    }
    :moody => (if (rounds_played / mood_rounds) % 2 == 0 { stay } else { switch }, 0.8)
    :echo => (history.side(10), 0.85)
    :drummer => (if rhythm[rounds_played % rhythm.size] == 'H' { :heads } else { :tails }, 0.98)
  }
}
