// Helpers for writing games in tests.
import ./round { Round, Side }
import ./tally { Tally }

// A capital H or T is a round that the player won, and a small one is a round that they lost.
pub fn game_of(letters: Str) -> List<Round> {
  letters.bytes.map(letter => {
    move: Side = if letter is 'H' | 'h' { :heads } else { :tails }
    Round { move, guess: if letter is 'H' | 'T' { move.opposite() } else { move } }
  })
}

pub fn tally_of(game: [Round]) -> Tally {
  var counted = Tally.new()
  for round in game { counted.add(round) }
  counted
}
