// Why the cache changes nothing: the table and the cells together always hold what `uncached` does.
part of memory

// This isn't a claim on Memory, since its helpers each make only a part of an update.
// Reader claims it instead.
pub spec fn Memory.is_sound(self) -> Bool {
  @has_sizes()
    and (every slot in 0..@loans.size {
      every way in 0..entries_per_slot { @is_entry_sound(slot, way) }
    })
    and (every cell in 0..cell_count { @cells[cell] == unseen or @is_cell_sound(cell) })
    and @has_one_cell_each()
}

spec fn Memory.has_sizes(self) -> Bool {
  @loans.size == @table.slot_count() and @loans.size == @uncached.slot_count()
}

// An entry is just as it would be without the cache, unless it holds a receipt. Then it's an
// address's own entry, and looks too well used to evict, as its real counts do.
spec fn Memory.is_entry_sound(self, slot: Size, way: Way) -> Bool {
  require @has_sizes(), slot < @loans.size

  (held, real) = (@table.held_at(slot, way), @uncached.held_at(slot, way))
  if not has_loan(@loans[slot], way) { return held == real }
  held.0 == real.0
    and min(held.1.uses(), real.1.uses()) >= uses_to_lend
    and @uncached.way_of(Address { slot, check: real.0 }) == way
}

// A cell that's in use has the real counts of its history, whose entry holds a receipt.
spec fn Memory.is_cell_sound(self, cell: Int) -> Bool {
  require @has_sizes(), 0 <= cell < cell_count

  address = home(@loans.size, cell)
  @uncached.way_of(address) is some(way)
    and has_loan(@loans[address.slot], way)
    and @cells[cell] == @uncached.held_at(address.slot, way).1
}

// Histories that collide never both have their counts in cells.
spec fn Memory.has_one_cell_each(self) -> Bool {
  every first in 0..cell_count {
    every second in 0..cell_count {
      first == second
        or @cells[first] == unseen
        or @cells[second] == unseen
        or home(@loans.size, first) != home(@loans.size, second)
    }
  }
}

// The address of a cell's history.
spec fn home(slot_count: Int, cell: Int) -> Address {
  opaque

  require 0 <= cell < cell_count

  slots.address_among(slot_count, hash_of_cell(cell))
}

spec fn has_loan(loans: u16, way: Way) -> Bool { (loans >> way) & 1 == 1 }

proof fn lowest_loan(loans: u16) {
  require loans != 0
  claim loans.trailing_zeros() < 16 and has_loan(loans, loans.trailing_zeros())
  claim every way in 0..16 {
    has_loan(loans & (loans - 1), way) == (has_loan(loans, way) and way != loans.trailing_zeros())
  }
}

proof fn one_more_loan(loans: u16, is_lent: Bool, added: Way) {
  claim every way in 0..16 {
    has_loan(loans | (u16(is_lent) << added), way)
      == (has_loan(loans, way) or (is_lent and way == added))
  }
}

proof fn finds_as_uncached(seen: Memory, address: Address) {
  require seen.is_sound(), address.slot < seen.loans.size

  spec entry = seen.table.find(address)
  claim entry.is_own() == seen.uncached.find(address).is_own()
  claim seen.uncached.way_of(address) == if entry.is_own() { entry.way() } else { none }
  claim if seen.loans[address.slot] == 0 or not entry.evicts_uses(uses_to_lend) {
    entry == seen.uncached.find(address)
  }

  slots.finds_alike(seen.table, seen.uncached, address, uses_to_lend)
}

spec fn keeps_other_entries(
  before: Memory,
  after: Memory,
  changed_slot: Int,
  changed_way: Int,
) -> Bool {
  require before.has_sizes(), after.has_sizes(), before.loans.size == after.loans.size

  every slot in 0..before.loans.size {
    every way in 0..entries_per_slot {
      (slot == changed_slot and way == changed_way)
        or (after.table.held_at(slot, way) == before.table.held_at(slot, way)
          and has_loan(after.loans[slot], way) == has_loan(before.loans[slot], way))
    }
  }
}

// Where one context keeps a history.
spec data Place { hash: u64, cell: Int? }

spec fn Place.is_valid(self) -> Bool {
  if @cell is some(at) { 0 <= at < cell_count and hash_of_cell(at) == @hash } else { true }
}

spec fn place_of(history: History, i: Int) -> Place {
  opaque

  require 0 <= i < contexts.count
  claim (result.cell is none) == is_long(i) by { cases i }
  claim if result.cell is some(at) { 0 <= at < cell_count and context_of_cell(at) == i } by {
    cell_tells_context(history, i)
  }

  context = contexts.all[i]
  Place {
    hash: context.hash(history),
    cell: if has_cells(context) { cell_of(i, history) } else { none },
  }
}

spec fn is_yes_for(history: History, move: Side, i: Int) -> Bool {
  opaque

  require 0 <= i < contexts.count

  move == contexts.all[i].yes_side(history)
}

spec fn Memory.in_cell(self, place: Place) -> Counts {
  if place.cell is some(at) and 0 <= at < cell_count { @cells[at] } else { unseen }
}

proof fn place_is_valid(history: History, i: Int) {
  require history.is_consistent(), 0 <= i < contexts.count
  claim place_of(history, i).is_valid()

  if has_cells(contexts.all[i]) { contexts.key_gives_hash(contexts.all[i], history) }
}

proof fn cell_tells_context(history: History, i: Int) {
  require 0 <= i < contexts.count, has_cells(contexts.all[i])
  claim 0 <= cell_of(i, history) < cell_count and context_of_cell(cell_of(i, history)) == i
}

proof fn cell_has_counts(seen: Memory, place: Place) {
  require seen.is_sound(), place.is_valid()
  claim seen.in_cell(place) == unseen or seen.in_cell(place) == seen.uncached.counts_for(place.hash)
}

proof fn stays_lendable(counts: Counts, is_yes: Bool) {
  claim counts.uses() < uses_to_lend or counts.after(answer(is_yes)).uses() >= uses_to_lend
}

proof fn receipt_looks_used(cell: Int) {
  require 0 <= cell < cell_count
  claim receipt_for(cell).uses() >= uses_to_lend
}

// An update is sound if it gets its own entry and cell right, and leaves the others alone.
proof fn update_is_sound(
  before: Memory,
  after: Memory,
  place: Place,
  is_yes: Bool,
  address: Address,
  way: Way,
) {
  require before.is_sound(), after.has_sizes(), place.is_valid()
  require after.uncached == before.uncached.after(place.hash, is_yes)
  require address == before.uncached.address(place.hash), way == before.uncached.find(address).way()
  require keeps_other_entries(before, after, address.slot, way),
    after.is_entry_sound(address.slot, way)
  require every cell in 0..cell_count {
    place.cell == cell or after.cells[cell] == before.cells[cell]
  }

  require before.in_cell(place) != unseen or not has_loan(before.loans[address.slot], way)
  require after.in_cell(place) == unseen
    or (has_loan(after.loans[address.slot], way)
      and after.in_cell(place) == after.uncached.held_at(address.slot, way).1)
  claim after.is_sound()

  size = before.loans.size
  slots.update_takes_its_way(before.uncached, place.hash, is_yes)
  slots.way_is_found(before.uncached, address)
  if place.cell is some(cell) { prove home(size, cell) == address }

  prove every slot in 0..size {
    every other in 0..entries_per_slot { after.is_entry_sound(slot, other) }
  } by {
    prove before.is_entry_sound(slot, other)
    if (slot != address.slot or other != way) and has_loan(before.loans[slot], other) {
      owner = Address { slot, check: before.uncached.held_at(slot, other).0 }
      slots.update_keeps_ways(before.uncached, place.hash, is_yes, owner, other)
    }
  }

  prove every cell in 0..cell_count {
    after.cells[cell] == unseen or after.is_cell_sound(cell)
  } by {
    if place.cell != cell {
      prove before.is_cell_sound(cell)
      if before.uncached.way_of(home(size, cell)) is some(other) {
        slots.update_keeps_ways(before.uncached, place.hash, is_yes, home(size, cell), other)
      }
    }
  }
}

proof fn cell_update_is_sound(before: Memory, after: Memory, cell: Int, is_yes: Bool) {
  require before.is_sound(), 0 <= cell < cell_count, before.cells[cell] != unseen
  require after.table == before.table, after.loans == before.loans
  require after.cells == before.cells.with_item_at(cell, before.cells[cell].after(answer(is_yes)))
  require after.uncached == before.uncached.after(hash_of_cell(cell), is_yes)
  claim after.is_sound()

  place = Place { hash: hash_of_cell(cell), cell }
  address = before.uncached.address(place.hash)
  way = before.uncached.find(address).way()
  prove home(before.loans.size, cell) == address
  slots.way_is_found(before.uncached, address)
  prove before.is_cell_sound(cell) and before.is_entry_sound(address.slot, way)
  stays_lendable(before.cells[cell], is_yes)
  slots.update_takes_its_way(before.uncached, place.hash, is_yes)
  update_is_sound(before, after, place, is_yes, address, way)
}

// Whether a history has this entry, with these counts either in it or on loan to its cell.
spec fn Memory.has_stored(self, place: Place, entry: Entry, counts: Counts) -> Bool {
  require @has_sizes(), entry.address.slot < @loans.size

  (check, held) = @table.held_at(entry.address.slot, entry.way())
  check == entry.address.check
    and if has_loan(@loans[entry.address.slot], entry.way()) {
      @in_cell(place) == counts and min(held.uses(), counts.uses()) >= uses_to_lend
    } else {
      @in_cell(place) == unseen and held == counts
    }
}

proof fn table_update_is_sound(
  before: Memory,
  after: Memory,
  place: Place,
  is_yes: Bool,
  entry: Entry,
  counts: Counts,
) {
  spec slot = entry.address.slot

  require before.is_sound(), place.is_valid(), before.in_cell(place) == unseen, after.has_sizes()
  require entry == before.table.find(before.table.address(place.hash))
  require counts == before.table.counts(entry).after(answer(is_yes))
  require before.loans[slot] == 0 or not before.may_need_recall(entry)
  require after.uncached == before.uncached.after(place.hash, is_yes)
  require keeps_other_entries(before, after, slot, entry.way())
  require every cell in 0..cell_count {
    place.cell == cell or after.cells[cell] == before.cells[cell]
  }

  require after.has_stored(place, entry, counts)

  claim after.is_sound()

  finds_as_uncached(before, entry.address)
  prove not has_loan(before.loans[entry.address.slot], entry.way())
  prove before.is_entry_sound(entry.address.slot, entry.way())
  slots.update_takes_its_way(before.uncached, place.hash, is_yes)
  update_is_sound(before, after, place, is_yes, entry.address, entry.way())
}

pub proof fn only_one_lookup(found: Lookup, counted: Table, history: History) {
  require is_lookup(found, counted, history)
  claim found == lookup(counted, history)

  other = lookup(counted, history)
  prove every row in 0..rows {
    every lane in 0..lanes { found[row][lane] == other[row][lane] }
  } by {
    i = lanes * row + lane
    prove found[i / lanes][i % lanes] == counted.counts_for(place_of(history, i).hash)
  }
}
