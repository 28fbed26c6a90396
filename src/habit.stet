// What a habit is: a cue in the last few rounds, and what the player does next.
import ./recount
import ./round { Round, Side }
import ./window { Window }

// Something that the player did in one round. A column that's none may be anything.
pub table Mark      | side: Side? | is_switch: Bool? | is_win: Bool? {
  heads             | :heads      | none             | none
  tails             | :tails      | none             | none
  won               | none        | none             | true
  lost              | none        | none             | false
  stayed            | none        | false            | none
  switched          | none        | true             | none
  won_with_heads    | :heads      | none             | true
  won_with_tails    | :tails      | none             | true
  lost_with_heads   | :heads      | none             | false
  lost_with_tails   | :tails      | none             | false
  stayed_and_won    | none        | false            | true
  stayed_and_lost   | none        | false            | false
  switched_and_won  | none        | true             | true
  switched_and_lost | none        | true             | false
}

// A game's first round has no previous one, so it's neither a stay nor a switch.
pub fn Mark.fits(self, round: Round?, previous: Round?) -> Bool {
  claim result == recount.happened(self, round, previous)

  some(played) = round else return false
  if @side is some(side) and played.move != side { return false }
  if @is_win is some(is_win) and played.is_win() != is_win { return false }
  some(is_switch) = @is_switch else return true
  previous is some(before) and (played.move != before.move) == is_switch
}

pub type Action = play(Side) | stay | switch

pub fn Action.opposite(self) -> Action {
  match self {
    :play(side) => :play(side.opposite())
    :stay => :switch
    :switch => :stay
  }
}

pub fn Action.side(self, previous: Round?) -> Side? {
  match self {
    :play(side) => side
    :stay => (try previous).move
    :switch => (try previous).move.opposite()
  }
}

// A window also has to hold the action's round, and the round that the first mark switched from.
pub const longest_cue = window.length - 2

// One mark for each round, oldest first. An empty cue is always there.
pub type Cue = List<Mark> where it.size <= longest_cue

pub data Habit { cue: Cue, action: Action }

// The rounds in which a habit applied, those of them in which the player followed it, and those of
// them in which the reader guessed the move.
pub data Figures { chances: Int = 0, followed: Int = 0, caught: Int = 0 }

// Returns the side that the habit calls for in a window's latest round, or none if it doesn't
// apply to that round.
pub fn Habit.calls_for(self, recent: Window) -> Side? {
  for i, mark in @cue {
    ago = @cue.size - i
    if not mark.fits(window.round_at(recent, ago), window.round_at(recent, ago + 1)) { return none }
  }

  @action.side(window.round_at(recent, 1))
}
