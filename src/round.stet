// The words of the game.

pub table Side | letter: Str {
  heads        | "H"
  tails        | "T"
}

pub fn Side.from_letter(letter: Char) -> Side? {
  match letter {
    'h' | 'H' => :heads
    't' | 'T' => :tails
    else => none
  }
}

pub fn Side.opposite(self) -> Side {
  if self is :heads { :tails } else { :heads }
}

// The player's move, and the reader's guess at it.
pub data Round { move: Side, guess: Side }

// This fills a buffer until real rounds are played into it.
pub const unplayed = Round { move: :heads, guess: :heads }

// Wins and losses are always the player's, who wins by not being guessed.
pub fn Round.is_win(self) -> Bool { @move != @guess }
