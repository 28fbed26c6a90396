// What followed each history: the table of slots, behind a write-back cache for short histories.
//
// All but two contexts are so short that every history they can see has a cell of its own here,
// which is reached with no hash, no search and seldom a cache miss. Once such a history has been
// used twice, its counts are lent to its cell. It keeps its entry in the table, which then holds a
// receipt in place of the counts.
//
// The cache changes no answer. If a colliding hash finds a receipt, or an eviction might depend on
// counts that are lent, the slot's counts are recalled first.
part exchange, proofs/memory, proofs/exchange

import ./contexts { Context, History, lanes, rows }
import ./round { Side }
import ./slots { Address, Counts, Entry, Table, Way, answer, entries_per_slot, unseen }

// Each context's counts for one history.
pub type Lookup = [[Counts; lanes]; rows]

// Nearly every eviction is of an entry that was used once. It can't then matter what's lent.
const uses_to_lend = 2

inline fn has_cells(context: Context) -> Bool { context.key_bits() <= 16 }

// Where each context's cells begin.
const first_cells = List.filled_by(contexts.count, i => cells_of(contexts.all[..i]))
const cell_count = cells_of(contexts.all)

fn cells_of(some_contexts: [Context]) -> Int {
  some_contexts.sum(context => if has_cells(context) { 1 << context.key_bits() } else { 0 })
}

inline fn cell_of(i: Int, history: History) -> Int {
  require 0 <= i < contexts.count
  claim never panics

  first_cells[i] + Int(contexts.all[i].key(history))
}

pub type Memory {
  table: Table,
  // A cell that has nothing on loan is `unseen`.
  cells: List<Counts>,
  // For each slot, a bit for each entry that holds a receipt.
  loans: List<u16>,
  // The table as it would be with no cache. Only claims can read it, and it takes no memory.
  pub readonly uncached: ProofOnly<Table>,
} where cells.size == cell_count

pub fn Memory.new(slot_count: Size) -> Memory {
  require slot_count > 0
  claim result.is_sound() and result.uncached == Table.new(slot_count)

  Memory {
    table: Table.new(slot_count),
    cells: List.filled(cell_count, unseen),
    loans: List.filled(slot_count, 0),
    uncached: proof_only(Table.new(slot_count)),
  }
}

pub spec fn Memory.slot_count(self) -> Int { @table.slot_count() }

// Whether these are the counts that a table has for a history.
pub spec fn is_lookup(found: Lookup, counted: Table, history: History) -> Bool {
  every i in 0..contexts.count {
    found[i / lanes][i % lanes] == counted.counts_for(place_of(history, i).hash)
  }
}

pub spec fn lookup(counted: Table, history: History) -> Lookup {
  opaque

  claim is_lookup(result, counted, history)

  var found = [[unseen; lanes]; rows]
  for i in 0..contexts.count {
    invariant every k in 0..i {
      found[k / lanes][k % lanes] == counted.counts_for(place_of(history, k).hash)
    }

    found[i / lanes][i % lanes] = counted.counts_for(place_of(history, i).hash)
  }

  found
}

// A table after the first `end` contexts have each counted a move, with one update apiece.
pub spec fn recorded(counted: Table, history: History, move: Side, end: Int) -> Table {
  claim result.slot_count() == counted.slot_count()

  // An entry only changes if it now belongs to this history.
  claim every slot in 0..counted.slot_count() {
    every way in 0..entries_per_slot {
      result.held_at(slot, way) == counted.held_at(slot, way) or any i in 0..contexts.count {
        counted.address(place_of(history, i).hash)
          == Address { slot, check: result.held_at(slot, way).0 }
      }
    }
  }

  if end <= 0 or end > contexts.count { return counted }
  recorded(counted, history, move, end - 1)
    .after(place_of(history, end - 1).hash, is_yes_for(history, move, end - 1))
}

pub fn Memory.counts(self, history: History) -> Lookup {
  proved require @is_sound(), history.is_consistent()
  claim is_lookup(result, @uncached, history)

  var found = [[unseen; lanes]; rows]
  for i, context in contexts.all {
    invariant every k in 0..contexts.count {
      found[k / lanes][k % lanes] == if k < i { @in_cell(place_of(history, k)) } else { unseen }
    }

    edit counts = found[i / lanes][i % lanes]
    if has_cells(context) { counts = @cells[cell_of(i, history)] }
    if counts == unseen { @table.prefetch(@table.address(context.hash(history))) }
  }

  // The slots have been loading side by side.
  for i, context in contexts.all {
    invariant every k in 0..contexts.count {
      found[k / lanes][k % lanes]
        == if k < i {
          @uncached.counts_for(place_of(history, k).hash)
        } else {
          @in_cell(place_of(history, k))
        }
    }

    proof {
      place_is_valid(history, i)
      cell_has_counts(self, place_of(history, i))
    }

    edit counts = found[i / lanes][i % lanes]
    if counts == unseen { counts = @counts_in_table(context.hash(history)) }
  }

  found
}

simd fn Memory.counts_in_table(self, hash: u64) -> Counts {
  proved require @is_sound()
  claim result == @uncached.counts_for(hash)

  proof finds_as_uncached(self, @table.address(hash))
  address = @table.address(hash)
  entry = @table.find(address)
  held = @table.counts(entry)
  if entry.is_own() and @is_lent(entry) { @cells[@borrower(address, held)] } else { held }
}

// Counts a move as what followed this history, in each context in turn.
pub fn Memory.record(edit self, history: History, move: Side) {
  proved require @is_sound(), history.is_consistent()
  claim @is_sound() and @uncached == recorded(old @uncached, history, move, contexts.count)
  claim @slot_count() == old @slot_count()

  for i, context in contexts.all {
    invariant @is_sound() and @uncached == recorded(old @uncached, history, move, i)

    is_yes = move == context.yes_side(history)
    cell: Int? = if has_cells(context) { cell_of(i, history) } else { none }
    proof place_is_valid(history, i)
    prove is_yes == is_yes_for(history, move, i)
    if cell is some(at) and @cells[at] != unseen {
      @record_in_cell(at, is_yes)
    } else {
      @record_in_table(context.hash(history), is_yes, cell)
    }
  }
}

inline fn Memory.record_in_cell(edit self, cell: Int, is_yes: Bool) {
  proved require @is_sound(), 0 <= cell < cell_count, @cells[cell] != unseen
  claim @is_sound() and @uncached == (old @uncached).after(hash_of_cell(cell), is_yes)

  spec before = self
  @cells[cell] = @cells[cell].after(answer(is_yes))
  @uncached = proof_only(@uncached.after(hash_of_cell(cell), is_yes))
  proof cell_update_is_sound(before, self, cell, is_yes)
}

simd fn Memory.record_in_table(edit self, hash: u64, is_yes: Bool, cell: Int?) {
  proved require @is_sound(),
    Place { hash, cell }.is_valid(),
    @in_cell(Place { hash, cell }) == unseen
  claim @is_sound() and @uncached == (old @uncached).after(hash, is_yes)

  address = @table.address(hash)
  var entry = @table.find(address)
  if @may_need_recall(entry) {
    @recall(address.slot)
    entry = @table.find(address)
  }

  spec before = self
  counts = @table.counts(entry).after(answer(is_yes))
  if cell is some(at) { @put_short(entry, at, counts) } else { @table.put(entry, counts) }
  @uncached = proof_only(@uncached.after(hash, is_yes))
  proof one_more_loan(before.loans[address.slot], counts.uses() >= uses_to_lend, entry.way())
  proof if cell is some(at) { receipt_looks_used(at) }
  proof table_update_is_sound(before, self, Place { hash, cell }, is_yes, entry, counts)
}

// Stores the counts of a history that has a cell, and lends them to it if they're used enough.
inline fn Memory.put_short(edit self, entry: Entry, cell: Int, counts: Counts) {
  is_lent = counts.uses() >= uses_to_lend
  @cells[cell] = if is_lent { counts } else { unseen }
  @table.put(entry, if is_lent { receipt_for(cell) } else { counts })
  @loans[entry.address.slot] |= u16(is_lent) << entry.way()
}

inline fn Memory.may_need_recall(self, entry: Entry) -> Bool {
  entry.evicts_uses(uses_to_lend) or @is_lent(entry)
}

inline fn Memory.is_lent(self, entry: Entry) -> Bool {
  (@loans[entry.address.slot] >> entry.way()) & 1 == 1
}

// Moves all of a slot's counts back into it. Each is lent again when its history next comes up.
simd fn Memory.recall(edit self, slot: Size) {
  proved require @is_sound(), slot < @loans.size
  claim @is_sound() and @uncached == old @uncached and @loans[slot] == 0
  claim every cell in 0..cell_count { @cells[cell] == unseen or @cells[cell] == old @cells[cell] }

  while @loans[slot] != 0 {
    invariant @is_sound() and @uncached == old @uncached

    proof lowest_loan(@loans[slot])
    (check, receipt) = @table.held_at(slot, @loans[slot].trailing_zeros())
    address = Address { slot, check }
    proof finds_as_uncached(self, address)
    prove @is_entry_sound(slot, @loans[slot].trailing_zeros())
    cell = @borrower(address, receipt)
    @table.put(@table.find(address), @cells[cell])
    @cells[cell] = unseen
    @loans[slot] &= @loans[slot] - 1
  }
}

// A receipt has its top bit set, so that the table takes it for a count of 128 or more and doesn't
// evict it. Its other bits are the last 15 of its cell's number.
const receipt_mark = 1 << 15

fn receipt_for(cell: Int) -> Counts { Counts(u16(receipt_mark + cell % receipt_mark)) }

// Returns the cell that an entry's counts are lent to.
fn Memory.borrower(self, address: Address, receipt: Counts) -> Int {
  claim 0 <= result < cell_count and @cells[result] != unseen
  claim home(@table.slot_count(), result) == address

  for cell in Int(u16(receipt)) - receipt_mark..cell_count by receipt_mark {
    if @cells[cell] != unseen and @table.address(hash_of_cell(cell)) == address { return cell }
  }

  panic("every receipt is for a cell")
}

fn hash_of_cell(cell: Int) -> u64 {
  require 0 <= cell < cell_count
  claim never panics

  i = context_of_cell(cell)
  contexts.all[i].hash_of_key(u64(cell - first_cells[i]))
}

fn context_of_cell(cell: Int) -> Int {
  first_cells.find_last_where(first => first <= cell) else panic("the first cell is 0")
}
