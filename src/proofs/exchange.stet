// Why counting all the contexts at once is the same as counting them in turn, if none of them can
// disturb another.
part of memory

spec fn is_long(i: Int) -> Bool { i == first_long or i == first_long + 1 }

// The entry that a context's update would write, or none if its counts are in its cell.
spec fn Memory.entry_for(self, history: History, i: Int) -> Entry? {
  opaque

  require 0 <= i < contexts.count
  claim (result is none) == (@in_cell(place_of(history, i)) != unseen)
  claim if result is some(entry) { entry.address.slot < @table.slot_count() }

  place = place_of(history, i)
  if @in_cell(place) != unseen { none } else { @table.find(@table.address(place.hash)) }
}

spec fn Memory.writes_slot(self, history: History, i: Int, slot: Int) -> Bool {
  require 0 <= i < contexts.count

  @entry_for(history, i) is some(entry) and entry.address.slot == slot
}

// Each context that goes to the table has a slot to itself, and needs no recall.
spec fn Memory.keeps_apart(self, history: History) -> Bool {
  every i in 0..contexts.count {
    if @entry_for(history, i) is some(entry) {
      entry.address.slot < @loans.size
        and not @may_need_recall(entry)
        and every earlier in 0..i { not @writes_slot(history, earlier, entry.address.slot) }
    }
  }
}

spec fn is_same_entry(before: Memory, after: Memory, slot: Size, way: Way) -> Bool {
  require before.has_sizes(), after.has_sizes(), slot < before.loans.size, slot < after.loans.size

  after.table.held_at(slot, way) == before.table.held_at(slot, way)
    and has_loan(after.loans[slot], way) == has_loan(before.loans[slot], way)
}

// Whether one context has counted the move, in its cell or else in its entry alone.
spec fn has_counted(before: Memory, after: Memory, history: History, move: Side, i: Int) -> Bool {
  opaque

  require before.has_sizes(), after.has_sizes(), after.loans.size == before.loans.size
  require 0 <= i < contexts.count

  place = place_of(history, i)
  given = answer(is_yes_for(history, move, i))
  some(entry) = before.entry_for(history, i)
    else return after.in_cell(place) == before.in_cell(place).after(given)

  after.has_stored(place, entry, before.table.counts(entry).after(given))
    and every way in 0..entries_per_slot {
      way == entry.way() or is_same_entry(before, after, entry.address.slot, way)
    }
}

// Whether the first `end` contexts have counted the move, and nothing else has changed.
spec fn have_counted(
  before: Memory,
  after: Memory,
  history: History,
  move: Side,
  end: Int,
) -> Bool {
  require before.has_sizes(), 0 <= end <= contexts.count

  after.has_sizes()
    and after.loans.size == before.loans.size
    and after.uncached == recorded(before.uncached, history, move, end)
    and (every i in 0..end { has_counted(before, after, history, move, i) })
    and (every cell in 0..cell_count {
      after.cells[cell] == before.cells[cell]
        or any i in 0..end { place_of(history, i).cell == cell }
    })
    and every slot in 0..before.loans.size {
      every way in 0..entries_per_slot {
        is_same_entry(before, after, slot, way)
          or any i in 0..end { before.writes_slot(history, i, slot) }
      }
    }
}

// Puts one context's cell and slot back as they were.
spec fn undone(before: Memory, after: Memory, history: History, move: Side, i: Int) -> Memory {
  require before.has_sizes(), after.has_sizes(), after.loans.size == before.loans.size
  require 0 <= i < contexts.count

  var earlier = Memory {
    ..after,
    uncached: proof_only(recorded(before.uncached, history, move, i)),
  }

  if place_of(history, i).cell is some(cell) { earlier.cells[cell] = before.cells[cell] }
  if before.entry_for(history, i) is some(entry) {
    earlier.table = after.table.with_slot_of(before.table, entry.address.slot)
    earlier.loans[entry.address.slot] = before.loans[entry.address.slot]
  }

  earlier
}

// By induction: without the last context's update it's sound, and that's an ordinary update.
proof fn at_once_is_sound(before: Memory, after: Memory, history: History, move: Side, end: Int) {
  require before.is_sound(), history.is_consistent(), before.keeps_apart(history)
  require 0 <= end <= contexts.count, have_counted(before, after, history, move, end)
  decreases end
  claim after.is_sound()

  if end == 0 {} else {
    earlier = undone(before, after, history, move, end - 1)
    undoing_keeps_the_rest(before, earlier, after, history, move, end - 1)
    at_once_is_sound(before, earlier, history, move, end - 1)
    redoing_is_sound(before, earlier, after, history, move, end - 1)
  }
}

proof fn undoing_keeps_the_rest(
  before: Memory,
  earlier: Memory,
  after: Memory,
  history: History,
  move: Side,
  last: Int,
) {
  require before.has_sizes(), before.keeps_apart(history)
  require 0 <= last < contexts.count, have_counted(before, after, history, move, last + 1)
  require earlier == undone(before, after, history, move, last)
  claim have_counted(before, earlier, history, move, last)

  prove every i in 0..last { has_counted(before, earlier, history, move, i) } by {
    prove has_counted(before, after, history, move, i)
    prove earlier.in_cell(place_of(history, i)) == after.in_cell(place_of(history, i))
    if before.entry_for(history, last) is some(entry) {
      prove not before.writes_slot(history, i, entry.address.slot)
    }
  }
}

proof fn redoing_is_sound(
  before: Memory,
  earlier: Memory,
  after: Memory,
  history: History,
  move: Side,
  last: Int,
) {
  require before.has_sizes(), after.has_sizes(), after.loans.size == before.loans.size
  require history.is_consistent(), before.keeps_apart(history)
  require 0 <= last < contexts.count, has_counted(before, after, history, move, last)
  require after.uncached == recorded(before.uncached, history, move, last + 1)
  require earlier == undone(before, after, history, move, last), earlier.is_sound()
  claim after.is_sound()

  (place, is_yes) = (place_of(history, last), is_yes_for(history, move, last))
  place_is_valid(history, last)
  prove after.uncached == earlier.uncached.after(place.hash, is_yes)
  if before.entry_for(history, last) is some(entry) {
    slots.finds_alike(before.table, earlier.table, entry.address, uses_to_lend)
    counts = before.table.counts(entry).after(answer(is_yes))
    table_update_is_sound(earlier, after, place, is_yes, entry, counts)
  } else {
    if place.cell is some(cell) { cell_update_is_sound(earlier, after, cell, is_yes) }
  }
}

// Whether these are the long contexts' entries for a history.
pub spec fn Memory.are_long_entries(self, long: LongEntries, history: History) -> Bool {
  @entry_for(history, first_long) == long[0] and @entry_for(history, first_long + 1) == long[1]
}

// Whether this is what's in a history's cells and its long entries.
pub spec fn Memory.is_gathered(self, found: Lookup, history: History, long: LongEntries) -> Bool {
  @are_long_entries(long, history)
    and every i in 0..contexts.count { found[i / lanes][i % lanes] == @gathered(history, long, i) }
}

spec fn Memory.gathered(self, history: History, long: LongEntries, i: Int) -> Counts {
  require @are_long_entries(long, history), 0 <= i < contexts.count

  if is_long(i) { @table.counts(long[i - first_long]) } else { @in_cell(place_of(history, i)) }
}

// A context's real counts are in its cell, or else in its entry if that needs no recall.
proof fn reads_real_counts(seen: Memory, history: History, i: Int) {
  require seen.is_sound(),
    history.is_consistent(),
    seen.keeps_apart(history),
    0 <= i < contexts.count

  spec place = place_of(history, i)
  claim seen.uncached.counts_for(place.hash)
    == if seen.entry_for(history, i) is some(entry) {
      seen.table.counts(entry)
    } else {
      seen.in_cell(place)
    }

  place_is_valid(history, i)
  cell_has_counts(seen, place_of(history, i))
  if seen.entry_for(history, i) is some(entry) {
    finds_as_uncached(seen, entry.address)
    prove seen.is_entry_sound(entry.address.slot, entry.way())
  }
}

// Whether these are the long contexts' addresses, for any history with these sides.
pub spec fn are_long_addresses(long: LongAddresses, slot_count: Int, heads: u64) -> Bool {
  long[0] == slots.address_among(slot_count, place_of(History { heads }, first_long).hash)
    and long[1] == slots.address_among(slot_count, place_of(History { heads }, first_long + 1).hash)
}

proof fn long_contexts_see_sides(history: History) {
  spec sides = History { heads: history.heads }
  claim place_of(history, first_long) == place_of(sides, first_long)
  claim place_of(history, first_long + 1) == place_of(sides, first_long + 1)
}

spec fn with_move(found: Lookup, history: History, move: Side, i: Int) -> Counts {
  require 0 <= i < contexts.count

  found[i / lanes][i % lanes].after(answer(is_yes_for(history, move, i)))
}

// Whether the first `end` contexts' cells have taken in the move, and no other cell has changed.
spec fn are_cells_stored(
  before: [Counts],
  after: [Counts],
  history: History,
  found: Lookup,
  move: Side,
  end: Int,
) -> Bool {
  require before.size == cell_count, 0 <= end <= contexts.count

  after.size == cell_count
    and (every i in 0..end {
      if place_of(history, i).cell is some(cell) {
        after[cell] == with_move(found, history, move, i)
      }
    })
    and every cell in 0..cell_count {
      after[cell] == before[cell] or any i in 0..end { place_of(history, i).cell == cell }
    }
}

// What `store` does.
spec fn is_stored(
  before: Memory,
  after: Memory,
  history: History,
  long: LongEntries,
  found: Lookup,
  move: Side,
) -> Bool {
  require before.has_sizes()

  after.has_sizes()
    and after.loans == before.loans
    and after.uncached == recorded(before.uncached, history, move, contexts.count)
    and are_cells_stored(before.cells, after.cells, history, found, move, contexts.count)
    and every slot in 0..before.loans.size {
      every way in 0..entries_per_slot {
        after.table.held_at(slot, way)
          == if slot == long[0].address.slot and way == long[0].way() {
            (long[0].address.check, with_move(found, history, move, first_long))
          } else if slot == long[1].address.slot and way == long[1].way() {
            (long[1].address.check, with_move(found, history, move, first_long + 1))
          } else {
            before.table.held_at(slot, way)
          }
      }
    }
}

// What `put_short` does. It may be done twice, so the entry may be lent already.
spec fn is_put(before: Memory, after: Memory, place: Place, entry: Entry, counts: Counts) -> Bool {
  require before.has_sizes(), entry.address.slot < before.loans.size

  after.has_sizes()
    and after.uncached == before.uncached
    and (if not before.is_lent(entry) or before.has_stored(place, entry, counts) {
      after.has_stored(place, entry, counts)
    })
    and keeps_other_entries(before, after, entry.address.slot, entry.way())
    and every cell in 0..cell_count {
      place.cell == cell or after.cells[cell] == before.cells[cell]
    }
}

proof fn one_or_two_bits(bits: u32) {
  require bits.count_ones() is 1..=2
  claim bits.trailing_zeros() < 32 and bits.leading_zeros() < 32
  claim every i in 0..32 {
    ((bits >> i) & 1 == 1) == (i == bits.trailing_zeros() or i == 31 - bits.leading_zeros())
  } by bits
}

proof fn usual_round_is_apart(seen: Memory, history: History, long: LongEntries, found: Lookup) {
  require seen.is_sound(), history.is_consistent(), seen.is_gathered(found, history, long)
  require not seen.may_interfere(long), every i in 0..contexts.count { not is_missing(found, i) }
  claim seen.keeps_apart(history) and is_lookup(found, seen.uncached, history)

  prove every i in 0..contexts.count { is_long(i) or seen.entry_for(history, i) is none }
  prove every i in 0..contexts.count {
    found[i / lanes][i % lanes] == seen.uncached.counts_for(place_of(history, i).hash)
  } by {
    reads_real_counts(seen, history, i)
  }
}

proof fn store_counts_the_rest(
  before: Memory,
  after: Memory,
  history: History,
  long: LongEntries,
  found: Lookup,
  move: Side,
) {
  require before.has_sizes(),
    before.is_gathered(found, history, long),
    not before.may_interfere(long)
  require is_stored(before, after, history, long, found, move)
  claim every i in 0..contexts.count {
    is_missing(found, i) or has_counted(before, after, history, move, i)
  } by {
    unfold has_counted(before, after, history, move, i)
  }

  claim if every i in 0..contexts.count { not is_missing(found, i) } {
    have_counted(before, after, history, move, contexts.count)
  }
}

// Whether just these contexts are missing, and their entries are clear of all the others.
spec fn Memory.is_nearly_usual(
  self,
  history: History,
  long: LongEntries,
  found: Lookup,
  missing: [Int; 2],
  short: [Entry; 2],
) -> Bool {
  require @has_sizes(), @are_long_entries(long, history)

  not @may_interfere(long)
    and (every i in 0..contexts.count {
      if is_missing(found, i) { i == missing[0] or i == missing[1] }
    })
    and (missing[0] == missing[1] or not share_slot(short[0], short[1]))
    and every k in 0..2 {
      is_missing(found, missing[k])
        and @entry_for(history, missing[k]) == short[k]
        and not (@may_need_recall(short[k])
          or share_slot(short[k], long[0])
          or share_slot(short[k], long[1]))
    }
}

proof fn nearly_usual_round_is_apart(
  seen: Memory,
  history: History,
  long: LongEntries,
  found: Lookup,
  missing: [Int; 2],
  short: [Entry; 2],
) {
  require seen.is_sound(), history.is_consistent(), seen.is_gathered(found, history, long)
  require seen.is_nearly_usual(history, long, found, missing, short)
  claim seen.keeps_apart(history)
  claim every i in 0..contexts.count {
    seen.uncached.counts_for(place_of(history, i).hash)
      == if i == missing[0] {
        seen.table.counts(short[0])
      } else if i == missing[1] {
        seen.table.counts(short[1])
      } else {
        found[i / lanes][i % lanes]
      }
  } by {
    reads_real_counts(seen, history, i)
  }

  prove every i in 0..contexts.count {
    is_long(i) or i == missing[0] or i == missing[1] or seen.entry_for(history, i) is none
  }

  prove seen.keeps_apart(history)
}

proof fn nearly_usual_round_is_counted(
  before: Memory,
  stored: Memory,
  halfway: Memory,
  after: Memory,
  history: History,
  long: LongEntries,
  found: Lookup,
  move: Side,
  missing: [Int; 2],
  short: [Entry; 2],
) {
  require before.has_sizes(), before.is_gathered(found, history, long)
  require before.is_nearly_usual(history, long, found, missing, short)
  require is_stored(before, stored, history, long, found, move)
  require is_put(
    stored,
    halfway,
    place_of(history, missing[0]),
    short[0],
    before.table.counts(short[0]).after(answer(is_yes_for(history, move, missing[0]))),
  )
  require is_put(
    halfway,
    after,
    place_of(history, missing[1]),
    short[1],
    before.table.counts(short[1]).after(answer(is_yes_for(history, move, missing[1]))),
  )
  claim have_counted(before, after, history, move, contexts.count)

  prove has_counted(before, after, history, move, missing[0]) by {
    unfold has_counted(before, after, history, move, missing[0])
    cases missing[0] == missing[1]
  }

  prove has_counted(before, after, history, move, missing[1]) by {
    unfold has_counted(before, after, history, move, missing[1])
    cases missing[0] == missing[1]
  }

  store_counts_the_rest(before, stored, history, long, found, move)
  prove every i in 0..contexts.count { has_counted(before, after, history, move, i) } by {
    if i != missing[0] and i != missing[1] {
      prove not is_missing(found, i) and (is_long(i) or before.entry_for(history, i) is none)
      put_keeps_count(before, stored, halfway, history, move, i, missing[0], short[0])
      put_keeps_count(before, halfway, after, history, move, i, missing[1], short[1])
    }
  }

  prove every k in 0..2 {
    before.writes_slot(history, first_long + k, long[k].address.slot)
      and before.writes_slot(history, missing[k], short[k].address.slot)
  }
}

proof fn put_keeps_count(
  before: Memory,
  stored: Memory,
  after: Memory,
  history: History,
  move: Side,
  i: Int,
  other: Int,
  entry: Entry,
) {
  require before.has_sizes(), stored.has_sizes(), stored.loans.size == before.loans.size
  require 0 <= i < contexts.count, 0 <= other < contexts.count, other != i
  require entry.address.slot < before.loans.size,
    not before.writes_slot(history, i, entry.address.slot)
  require has_counted(before, stored, history, move, i)
  require is_put(
    stored,
    after,
    place_of(history, other),
    entry,
    before.table.counts(entry).after(answer(is_yes_for(history, move, other))),
  )
  claim has_counted(before, after, history, move, i)

  unfold has_counted(before, stored, history, move, i)
}
