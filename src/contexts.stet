// The ways in which the reader looks back at recent play, and their hashes.
import ./round { Round, Side }

// The last 64 rounds, with the latest in bit 0. Before the game, all were tails and were lost.
pub data History { heads: u64 = 0, wins: u64 = 0 }

pub fn History.after(self, round: Round) -> History {
  History {
    heads: (@heads <<% 1) | u64(round.move is :heads),
    wins: (@wins <<% 1) | u64(round.is_win()),
  }
}

// `side(1)` is the latest move.
pub fn History.side(self, rounds_ago: Int) -> Side {
  require 1 <= rounds_ago <= 64

  if (@heads >> (rounds_ago - 1)) & 1 == 1 { :heads } else { :tails }
}

// What a context sees of each round. `sides` predicts heads or tails. The others can't tell heads
// from tails and predict a switch, so they learn a habit that treats both alike twice as quickly.
pub type View = sides | results | switches_and_results

pub type Length = Int where 0 <= it <= 32
pub data Context { view: View, length: Length }

// The weights of 24 contexts fill three vectors.
pub const count = 24

pub const all: List<Context> = contexts_of(:sides, [0, 1, 2, 3, 4, 5, 6, 8, 12, 16, 24, 32])
  + contexts_of(:results, [0, 1, 2, 3, 4, 6])
  + contexts_of(:switches_and_results, [1, 2, 3, 4, 6, 8])

fn contexts_of(view: View, lengths: [Length]) -> List<Context> {
  lengths.map(length => Context { view, length })
}

// The side that a "yes" in the table stands for, which is heads or else a switch.
pub inline fn Context.yes_side(self, history: History) -> Side {
  if @view is :sides { :heads } else { history.side(1).opposite() }
}

pub inline fn Context.hash(self, history: History) -> u64 {
  mask = (u64(1) << @length) - 1
  switches = history.heads ^ (history.heads >> 1)
  seen = match @view {
    :sides => history.heads & mask
    :results => history.wins & mask
    :switches_and_results => ((switches & mask) << 32) | (history.wins & mask)
  }

  salt = scramble(u64(64 * Int(@view) + @length + 1))
  scramble(seen ^ salt)
}

// The table uses both ends of a hash, so each bit of the input has to reach both.
inline fn scramble(bits: u64) -> u64 {
  factor = u64(0x9e37_79b9_7f4a_7c15)  // This is 2^64 over the golden ratio.
  spread = (bits ^ (bits >> 32)) *% factor
  mixed = (spread ^ (spread >> 32)) *% factor
  mixed ^ (mixed >> 32)
}
