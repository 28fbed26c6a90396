// Looking a history up and counting the next move, for all the contexts at once.
//
// `record` goes through the contexts in turn, since one can evict or collide with another. In most
// rounds none of them can: every short history is in its cell, and the two long ones are in
// different slots and leave the receipts alone. Then the order doesn't matter.
part of memory

// The two contexts that have no cells are side by side, from here.
const first_long = 10

pub type LongAddresses = [Address; 2]
pub type LongEntries = [Entry; 2]

// Works out where the long contexts keep a history, and starts loading their slots. They only look
// at the player's sides.
pub inline fn Memory.locate_long(self, heads: u64) -> LongAddresses {
  claim are_long_addresses(result, @slot_count(), heads)

  first = @table.address(contexts.all[first_long].hash(History { heads }))
  second = @table.address(contexts.all[first_long + 1].hash(History { heads }))
  @table.prefetch(first)
  @table.prefetch(second)
  [first, second]
}

pub inline fn Memory.find_long(self, long: LongAddresses) -> LongEntries {
  claim every history: History {
    if are_long_addresses(long, @slot_count(), history.heads) { @are_long_entries(result, history) }
  } by {
    long_contexts_see_sides(history)
  }

  @table.find_two(long[0], long[1])
}

// Returns what's in the cells and the long entries. That's the same as `counts` if `is_usual`.
pub inline fn Memory.gather(self, history: History, long: LongEntries) -> Lookup {
  proved require @are_long_entries(long, history)
  claim @is_gathered(result, history, long)

  [@gather_row(0, history, long), @gather_row(8, history, long), @gather_row(16, history, long)]
}

// A loop would build the row in memory, and loading it from there stalls.
inline fn Memory.gather_row(
  self,
  first: Int,
  history: History,
  long: LongEntries,
) -> [Counts; lanes] {
  proved require @are_long_entries(long, history), 0 <= first <= contexts.count - lanes
  claim every lane in 0..lanes { result[lane] == @gathered(history, long, first + lane) }

  [
    @gather_one(first, history, long),
    @gather_one(first + 1, history, long),
    @gather_one(first + 2, history, long),
    @gather_one(first + 3, history, long),
    @gather_one(first + 4, history, long),
    @gather_one(first + 5, history, long),
    @gather_one(first + 6, history, long),
    @gather_one(first + 7, history, long),
  ]
}

inline fn Memory.gather_one(self, i: Int, history: History, long: LongEntries) -> Counts {
  proved require @are_long_entries(long, history), 0 <= i < contexts.count
  claim result == @gathered(history, long, i)

  if has_cells(contexts.all[i]) {
    @cells[cell_of(i, history)]
  } else {
    @table.counts(long[i - first_long])
  }
}

// The long contexts are often unseen, so this is added to their lanes.
const never_missing = contexts.in_rows(context => u16(not has_cells(context)))

pub inline fn Memory.is_usual(self, found: Lookup, long: LongEntries) -> Bool {
  claim if result {
    not @may_interfere(long) and every i in 0..contexts.count { not is_missing(found, i) }
  }

  claim every history: History {
    if result and @is_sound() and history.is_consistent() and @is_gathered(found, history, long) {
      is_lookup(found, @uncached, history)
    }
  } by {
    usual_round_is_apart(self, history, long, found)
  }

  if @may_interfere(long) { return false }
  var least = [u16(0); lanes], missing: u32 = 0
  for lane in 0..lanes {
    middle = u16(found[1][lane]) | never_missing[1][lane]
    least[lane] = min(min(u16(found[0][lane]), middle), u16(found[2][lane]))
  }

  for lane in 0..lanes {
    missing |= if least[lane] == 0 { u32(1) << lane } else { 0 }
  }

  missing == 0
}

inline fn Memory.may_interfere(self, long: LongEntries) -> Bool {
  @may_need_recall(long[0]) or @may_need_recall(long[1]) or share_slot(long[0], long[1])
}

inline fn share_slot(first: Entry, second: Entry) -> Bool {
  first.address.slot == second.address.slot
}

// Each context's answer, by the last two moves. A bit is set for heads, and the latest is lowest.
const answers = List.filled_by(
  4,
  moves => contexts.in_rows(
    context => answer(
      (context.yes_side(History { heads: u64(moves / 2) }) is :heads) == (moves % 2 == 1)
    )
  ),
)

// Counts a move in what `gather` found, and stores it. That's the same as `record` if `is_usual`.
pub inline fn Memory.scatter(
  edit self,
  history: History,
  long: LongEntries,
  found: Lookup,
  move: Side,
) {
  proved require @is_sound(), history.is_consistent()
  proved require @is_gathered(found, history, long), @is_usual(found, long)
  claim @is_sound() and @uncached == recorded(old @uncached, history, move, contexts.count)

  // No context can disturb another, so storing them all at once is the same as doing so in turn.
  proof usual_round_is_apart(self, history, long, found)
  spec before = self
  @store(history, long, found, move)
  proof store_counts_the_rest(before, self, history, long, found, move)
  proof at_once_is_sound(before, self, history, move, contexts.count)
}

// Stores every short context's counts in its cell, even if it was missing.
inline fn Memory.store(edit self, history: History, long: LongEntries, found: Lookup, move: Side) {
  proved require @has_sizes(), @are_long_entries(long, history), not share_slot(long[0], long[1])
  claim is_stored(old self, self, history, long, found, move)

  moves = Int(2 * (history.heads & 1)) + Int(move is :heads)
  var counted = [[unseen; lanes]; rows]
  for row in 0..rows {
    for lane in 0..lanes {
      counted[row][lane] = found[row][lane].after(answers[moves][row][lane])
    }
  }

  prove every i in 0..contexts.count {
    counted[i / lanes][i % lanes] == with_move(found, history, move, i)
  }

  for row in 0..rows {
    invariant are_cells_stored(old @cells, @cells, history, found, move, lanes * row)

    for lane in 0..lanes {
      invariant are_cells_stored(old @cells, @cells, history, found, move, lanes * row + lane)

      i = lanes * row + lane
      proof unfold place_of(history, i)
      if has_cells(contexts.all[i]) { @cells[cell_of(i, history)] = counted[row][lane] }
    }
  }

  @table.put(long[0], counted[1][first_long - lanes])
  @table.put(long[1], counted[1][first_long - lanes + 1])
  @uncached = proof_only(recorded(@uncached, history, move, contexts.count))
}

// Does `counts` and then `record`, in any round. Nearly all rounds that aren't usual just have one
// or two short histories that are too new to be in their cells, so this is quick for those.
pub simd fn Memory.exchange(edit self, history: History, move: Side) -> Lookup {
  proved require @is_sound(), history.is_consistent()
  claim is_lookup(result, old @uncached, history)
  claim @is_sound() and @uncached == recorded(old @uncached, history, move, contexts.count)

  long = @find_long(@locate_long(history.heads))
  var found = @gather(history, long)
  missing = missing_contexts(found)
  if missing.count_ones() is not 1..=2 or @may_interfere(long) {
    return @exchange_in_turn(history, move)
  }

  // These are the same if only one is missing.
  (first, last) = (missing.trailing_zeros(), 31 - missing.leading_zeros())
  proof one_or_two_bits(missing)
  prove every i in 0..32 { is_missing(found, i) == (i == first or i == last) }
  short = @table.find_two(
    @table.address(contexts.all[first].hash(history)),
    @table.address(contexts.all[last].hash(history)),
  )

  prove @entry_for(history, first) == short[0] by {
    unfold @entry_for(history, first)
    unfold place_of(history, first)
  }

  prove @entry_for(history, last) == short[1] by { unfold @entry_for(history, last) }

  if first != last and share_slot(short[0], short[1]) { return @exchange_in_turn(history, move) }
  for entry in short {
    if @may_need_recall(entry) or share_slot(entry, long[0]) or share_slot(entry, long[1]) {
      return @exchange_in_turn(history, move)
    }
  }

  @scatter_with_missing(history, long, edit found, move, [first, last], short)
  found
}

// Does what `scatter` does, and fills in `found` for the missing contexts from their entries. If
// only one is missing, it's given twice.
inline fn Memory.scatter_with_missing(
  edit self,
  history: History,
  long: LongEntries,
  edit found: Lookup,
  move: Side,
  missing: [Int; 2],
  short: [Entry; 2],
) {
  proved require @is_sound(), history.is_consistent(), @is_gathered(found, history, long)
  proved require @is_nearly_usual(history, long, found, missing, short)
  claim is_lookup(found, old @uncached, history)
  claim @is_sound() and @uncached == recorded(old @uncached, history, move, contexts.count)

  spec start = self
  spec gathered = found
  proof nearly_usual_round_is_apart(start, history, long, found, missing, short)
  before = [@table.counts(short[0]), @table.counts(short[1])]
  @store(history, long, found, move)
  spec stored = self
  @record_missing(history, move, missing[0], short[0], before[0])
  spec halfway = self
  @record_missing(history, move, missing[1], short[1], before[1])
  proof nearly_usual_round_is_counted(
    start, stored, halfway, self, history, long, gathered, move, missing, short,
  )
  proof at_once_is_sound(start, self, history, move, contexts.count)
  for k, i in missing { found[i / lanes][i % lanes] = before[k] }
}

inline fn Memory.record_missing(
  edit self,
  history: History,
  move: Side,
  i: Int,
  entry: Entry,
  before: Counts,
) {
  proved require @has_sizes(),
    entry.address.slot < @loans.size,
    0 <= i < contexts.count,
    not is_long(i)
  claim is_put(
    old self,
    self,
    place_of(history, i),
    entry,
    before.after(answer(is_yes_for(history, move, i))),
  )

  counts = before.after(answer(move == contexts.all[i].yes_side(history)))
  @put_short(entry, cell_of(i, history), counts)
}

// Whether a context is a short one whose history isn't in its cell.
spec fn is_missing(found: Lookup, i: Int) -> Bool {
  0 <= i < contexts.count and not is_long(i) and found[i / lanes][i % lanes] == unseen
}

// Returns a bit for each context that's missing.
inline fn missing_contexts(found: Lookup) -> u32 {
  claim every i in 0..32 { ((result >> i) & 1 == 1) == is_missing(found, i) }

  var missing: u32 = 0
  for row in 0..rows {
    invariant every i in 0..32 {
      ((missing >> i) & 1 == 1) == (i < lanes * row and found[i / lanes][i % lanes] == unseen)
    }

    var in_row: u32 = 0
    for lane in 0..lanes {
      invariant every i in 0..32 {
        ((in_row >> i) & 1 == 1) == (i < lane and found[row][i] == unseen)
      }

      in_row |= if found[row][lane] == unseen { u32(1) << lane } else { 0 }
    }

    missing |= in_row << (lanes * row)
  }

  missing & ~(u32(0b11) << first_long)
}

fn Memory.exchange_in_turn(edit self, history: History, move: Side) -> Lookup {
  proved require @is_sound(), history.is_consistent()
  claim is_lookup(result, old @uncached, history)
  claim @is_sound() and @uncached == recorded(old @uncached, history, move, contexts.count)

  found = @counts(history)
  @record(history, move)
  found
}
