// The ways in which the reader looks back at recent play, and their hashes.
part proofs/contexts

import ./round { Round, Side }

// The last 64 rounds, with the latest in bit 0. Before the game, all were tails and were lost.
// `turns` has two bits for each of the last 32: whether it was a switch, and whether it was a win.
pub data History { heads: u64 = 0, wins: u64 = 0, turns: u64 = 0 }

pub inline fn History.after(self, round: Round) -> History {
  claim if @is_consistent() { result.is_consistent() }

  is_heads = u64(round.move is :heads)
  is_win = u64(round.is_win())
  History {
    heads: (@heads <<% 1) | is_heads,
    wins: (@wins <<% 1) | is_win,
    turns: (@turns <<% 2) | (((@heads ^ is_heads) & 1) << 1) | is_win,
  }
}

// Whether `turns` agrees with the other two fields, in the eight rounds that a key can have.
pub spec fn History.is_consistent(self) -> Bool {
  even_bits(@turns & 0xffff) == @wins & 0xff
    and even_bits((@turns & 0xffff) >> 1) == (@heads ^ (@heads >> 1)) & 0xff
}

// `side(1)` is the latest move.
pub fn History.side(self, rounds_ago: Int) -> Side {
  require 1 <= rounds_ago <= 64

  if (@heads >> (rounds_ago - 1)) & 1 == 1 { :heads } else { :tails }
}

pub fn History.round(self, rounds_ago: Int) -> Round {
  require 1 <= rounds_ago <= 64

  move = @side(rounds_ago)
  is_win = (@wins >> (rounds_ago - 1)) & 1 == 1
  Round { move, guess: if is_win { move.opposite() } else { move } }
}

// What a context sees of each round. `sides` predicts heads or tails. The others can't tell heads
// from tails and predict a switch, so they learn a habit that treats both alike twice as quickly.
pub type View = sides | results | switches_and_results

pub type Length = Int where 0 <= it <= 32
pub data Context { view: View, length: Length }

// The contexts are worked on as three vectors of eight.
pub const rows = 3
pub const lanes = 8
pub const count = rows * lanes

pub const all: List<Context> = contexts_of(:sides, [0, 1, 2, 3, 4, 5, 6, 8, 12, 16, 24, 32])
  + contexts_of(:results, [0, 1, 2, 3, 4, 6])
  + contexts_of(:switches_and_results, [1, 2, 3, 4, 6, 8])

fn contexts_of(view: View, lengths: [Length]) -> List<Context> {
  lengths.map(length => Context { view, length })
}

// The side that a "yes" in the table stands for, which is heads or else a switch.
pub inline fn Context.yes_side(self, history: History) -> Side {
  if @view is :sides { :heads } else { history.side(1).opposite() }
}

// Makes a table with a lane for each context.
pub fn in_rows<T: Plain>(value_for: fn(Context) -> T) -> [[T; lanes]; rows] {
  var values = [[value_for(all[0]); lanes]; rows]
  for i, context in all { values[i / lanes][i % lanes] = value_for(context) }
  values
}

// How many bits it takes to say what a context sees.
pub inline fn Context.key_bits(self) -> Int {
  if @view is :switches_and_results { 2 * @length } else { @length }
}

// What a context sees, as a number.
pub inline fn Context.key(self, history: History) -> u64 {
  require @key_bits() < 64

  seen = match @view {
    :sides => history.heads
    :results => history.wins
    :switches_and_results => history.turns
  }

  seen & ((u64(1) << @key_bits()) - 1)
}

pub inline fn Context.hash(self, history: History) -> u64 {
  mask = (u64(1) << @length) - 1
  switches = history.heads ^ (history.heads >> 1)
  @salted(match @view {
    :sides => history.heads & mask
    :results => history.wins & mask
    :switches_and_results => ((switches & mask) << 32) | (history.wins & mask)
  })
}

// The hash of any history that has this key.
pub fn Context.hash_of_key(self, key: u64) -> u64 {
  if @view is not :switches_and_results { return @salted(key) }
  @salted(unzipped(key, @length))
}

// Moves the switches of some turns to the high half of a number, and their wins to the low half.
fn unzipped(turns: u64, length: Length) -> u64 {
  spec mask = u64((1 << length) - 1)
  claim result == ((even_bits(turns >> 1) & mask) <<% 32) | (even_bits(turns) & mask)

  var switches: u64 = 0, wins: u64 = 0
  for ago in 0..length {
    invariant switches == even_bits(turns >> 1) & u64((1 << ago) - 1)
    invariant wins == even_bits(turns) & u64((1 << ago) - 1)

    switches |= ((turns >> (2 * ago + 1)) & 1) << ago
    wins |= ((turns >> (2 * ago)) & 1) << ago
  }

  (switches << 32) | wins
}

inline fn Context.salted(self, seen: u64) -> u64 {
  scramble(seen ^ scramble(u64(64 * Int(@view) + @length + 1)))
}

// The table uses both ends of a hash, so each bit of the input has to reach both.
inline fn scramble(bits: u64) -> u64 {
  factor = u64(0x9e37_79b9_7f4a_7c15)  // This is 2^64 over the golden ratio.
  spread = (bits ^ (bits >> 32)) *% factor
  mixed = (spread ^ (spread >> 32)) *% factor
  mixed ^ (mixed >> 32)
}
