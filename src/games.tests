// Helpers for writing games in tests.
import ./overlaps { Overlaps }
import ./round { Round, Side }
import ./tally { Tally }

// The moves that these letters spell, in either case. Whitespace is skipped.
pub fn moves_of(letters: Str) -> List<Side> {
  letters.bytes.filter(letter => not letter.is_space()).map(letter => side_of(letter))
}

// The moves of a tune that's played over and over.
pub fn looped(tune: Str, rounds: Int) -> List<Side> {
  moves = moves_of(tune)
  List.filled_by(rounds, at => moves[at % moves.size])
}

fn side_of(letter: u8) -> Side {
  Side.from_letter(Char(letter)) else panic("a move is H or T")
}

// A capital H or T is a round that the player won, and a small one is a round that they lost.
pub fn game_of(letters: Str) -> List<Round> {
  letters.bytes.map(letter => {
    move = side_of(letter)
    Round { move, guess: if letter is 'H' | 'T' { move.opposite() } else { move } }
  })
}

pub fn tally_of(game: [Round]) -> Tally {
  var counted = Tally.new()
  for round in game { counted.add(round) }
  counted
}

pub fn overlaps_of(game: [Round]) -> Overlaps {
  var overlaps = Overlaps.new()
  for round in game { overlaps.add_all([round]) }
  overlaps
}
