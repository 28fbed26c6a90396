// Looking a history up and counting the next move, for all the contexts at once.
//
// `record` goes through the contexts in turn, since one can evict or collide with another. In most
// rounds none of them can: every short history is in its cell, and the two long ones are in
// different slots and leave the receipts alone. Then the order doesn't matter.
part of memory

// The two contexts that have no cells are side by side, from here.
const first_long = 10

pub type LongAddresses = [Address; 2]
pub type LongEntries = [Entry; 2]

// Works out where the long contexts keep a history, and starts loading their slots. They only look
// at the player's sides.
pub inline fn Memory.locate_long(self, heads: u64) -> LongAddresses {
  first = @table.address(contexts.all[first_long].hash(History { heads }))
  second = @table.address(contexts.all[first_long + 1].hash(History { heads }))
  @table.prefetch(first)
  @table.prefetch(second)
  [first, second]
}

pub inline fn Memory.find_long(self, long: LongAddresses) -> LongEntries {
  @table.find_two(long[0], long[1])
}

// Returns what's in the cells and the long entries. That's the same as `counts` if `is_usual`.
pub inline fn Memory.gather(self, history: History, long: LongEntries) -> Lookup {
  [@gather_row(0, history, long), @gather_row(8, history, long), @gather_row(16, history, long)]
}

// A loop would build the row in memory, and loading it from there stalls.
inline fn Memory.gather_row(
  self,
  first: Int,
  history: History,
  long: LongEntries,
) -> [Counts; lanes] {
  [
    @gather_one(first, history, long),
    @gather_one(first + 1, history, long),
    @gather_one(first + 2, history, long),
    @gather_one(first + 3, history, long),
    @gather_one(first + 4, history, long),
    @gather_one(first + 5, history, long),
    @gather_one(first + 6, history, long),
    @gather_one(first + 7, history, long),
  ]
}

inline fn Memory.gather_one(self, i: Int, history: History, long: LongEntries) -> Counts {
  if has_cells(contexts.all[i]) {
    @cells[cell_of(i, history)]
  } else {
    @table.counts(long[i - first_long])
  }
}

// The long contexts are often unseen, so this is added to their lanes.
const never_missing = contexts.in_rows(context => u16(not has_cells(context)))

pub inline fn Memory.is_usual(self, found: Lookup, long: LongEntries) -> Bool {
  if @may_interfere(long) { return false }
  var least = [u16(0); lanes], missing: u32 = 0
  for lane in 0..lanes {
    middle = u16(found[1][lane]) | never_missing[1][lane]
    least[lane] = min(min(u16(found[0][lane]), middle), u16(found[2][lane]))
  }

  for lane in 0..lanes {
    missing |= if least[lane] == 0 { u32(1) << lane } else { 0 }
  }

  missing == 0
}

inline fn Memory.may_interfere(self, long: LongEntries) -> Bool {
  @may_need_recall(long[0]) or @may_need_recall(long[1]) or share_slot(long[0], long[1])
}

inline fn share_slot(first: Entry, second: Entry) -> Bool {
  first.address.slot == second.address.slot
}

// Each context's answer, by the last two moves. A bit is set for heads, and the latest is lowest.
const answers = List.filled_by(
  4,
  moves => contexts.in_rows(
    context => answer(
      (context.yes_side(History { heads: u64(moves / 2) }) is :heads) == (moves % 2 == 1)
    )
  ),
)

// Counts a move in what `gather` found, and stores it. That's the same as `record` if `is_usual`.
pub inline fn Memory.scatter(
  edit self,
  history: History,
  long: LongEntries,
  found: Lookup,
  move: Side,
) {
  moves = Int(2 * (history.heads & 1)) + Int(move is :heads)
  var counted = [[unseen; lanes]; rows]
  for row in 0..rows {
    for lane in 0..lanes {
      counted[row][lane] = found[row][lane].after(answers[moves][row][lane])
    }
  }

  for row in 0..rows {
    for lane in 0..lanes {
      i = lanes * row + lane
      if has_cells(contexts.all[i]) { @cells[cell_of(i, history)] = counted[row][lane] }
    }
  }

  @table.put(long[0], counted[1][first_long - lanes])
  @table.put(long[1], counted[1][first_long - lanes + 1])
}

// Does `counts` and then `record`, in any round. Nearly all rounds that aren't usual just have one
// or two short histories that are too new to be in their cells, so this is quick for those.
pub simd fn Memory.exchange(edit self, history: History, move: Side) -> Lookup {
  long = @find_long(@locate_long(history.heads))
  var found = @gather(history, long)
  missing = missing_contexts(found)
  if missing.count_ones() is not 1..=2 or @may_interfere(long) {
    return @exchange_in_turn(history, move)
  }

  // These are the same if only one is missing.
  (first, last) = (missing.trailing_zeros(), 31 - missing.leading_zeros())
  short = @table.find_two(
    @table.address(contexts.all[first].hash(history)),
    @table.address(contexts.all[last].hash(history)),
  )

  if first != last and share_slot(short[0], short[1]) { return @exchange_in_turn(history, move) }
  for entry in short {
    if @may_need_recall(entry) or share_slot(entry, long[0]) or share_slot(entry, long[1]) {
      return @exchange_in_turn(history, move)
    }
  }

  before = [@table.counts(short[0]), @table.counts(short[1])]
  @scatter(history, long, found, move)
  for k, i in [first, last] {
    found[i / lanes][i % lanes] = before[k]
    counts = before[k].after(answer(move == contexts.all[i].yes_side(history)))
    @put_short(short[k], cell_of(i, history), counts)
  }

  found
}

// Returns a bit for each short context whose history isn't in its cell.
inline fn missing_contexts(found: Lookup) -> u32 {
  var missing: u32 = 0
  for row in 0..rows {
    var in_row: u32 = 0
    for lane in 0..lanes {
      in_row |= if found[row][lane] == unseen { u32(1) << lane } else { 0 }
    }

    missing |= in_row << (lanes * row)
  }

  missing & ~(u32(0b11) << first_long)
}

fn Memory.exchange_in_turn(edit self, history: History, move: Side) -> Lookup {
  found = @counts(history)
  @record(history, move)
  found
}
