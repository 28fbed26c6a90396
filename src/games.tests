// Helpers for writing games in tests.
import ./overlaps { Overlaps }
import ./round { Round, Side }
import ./tally { Tally }

// A capital H or T is a round that the player won, and a small one is a round that they lost.
pub fn game_of(letters: Str) -> List<Round> {
  letters.bytes.map(letter => {
    move: Side = if letter is 'H' | 'h' { :heads } else { :tails }
    Round { move, guess: if letter is 'H' | 'T' { move.opposite() } else { move } }
  })
}

pub fn tally_of(game: [Round]) -> Tally {
  var counted = Tally.new()
  for round in game { counted.add(round) }
  counted
}

pub fn overlaps_of(game: [Round]) -> Overlaps {
  var overlaps = Overlaps.new()
  for round in game { overlaps.add_all([round]) }
  overlaps
}
