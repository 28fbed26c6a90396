// What followed each history: the table of slots, behind a write-back cache for short histories.
//
// All but two contexts are so short that every history they can see has a cell of its own here,
// which is reached with no hash, no search and seldom a cache miss. Once such a history has been
// used twice, its counts are lent to its cell. It keeps its entry in the table, which then holds a
// receipt in place of the counts.
//
// The cache changes no answer. If a colliding hash finds a receipt, or an eviction might depend on
// counts that are lent, the slot's counts are recalled first.
part exchange

import ./contexts { Context, History, lanes, rows }
import ./round { Side }
import ./slots { Address, Counts, Entry, Table, answer, unseen }

// Each context's counts for one history.
pub type Lookup = [[Counts; lanes]; rows]

// Nearly every eviction is of an entry that was used once. It can't then matter what's lent.
const uses_to_lend = 2

inline fn has_cells(context: Context) -> Bool { context.key_bits() <= 16 }

// Where each context's cells begin.
const first_cells = List.filled_by(contexts.count, i => cells_of(contexts.all[..i]))
const cell_count = cells_of(contexts.all)

fn cells_of(some_contexts: [Context]) -> Int {
  some_contexts.sum(context => if has_cells(context) { 1 << context.key_bits() } else { 0 })
}

inline fn cell_of(i: Int, history: History) -> Int {
  first_cells[i] + Int(contexts.all[i].key(history))
}

pub type Memory {
  table: Table,
  // A cell that has nothing on loan is `unseen`.
  cells: List<Counts>,
  // For each slot, a bit for each entry that holds a receipt.
  loans: List<u16>,
} where cells.size == cell_count

pub fn Memory.new(slot_count: Size) -> Memory {
  require slot_count > 0

  Memory {
    table: Table.new(slot_count),
    cells: List.filled(cell_count, unseen),
    loans: List.filled(slot_count, 0),
  }
}

pub spec fn Memory.slot_count(self) -> Int { @table.slot_count() }

pub fn Memory.counts(self, history: History) -> Lookup {
  var found = [[unseen; lanes]; rows]
  for i, context in contexts.all {
    edit counts = found[i / lanes][i % lanes]
    if has_cells(context) { counts = @cells[cell_of(i, history)] }
    if counts == unseen { @table.prefetch(@table.address(context.hash(history))) }
  }

  // The slots have been loading side by side.
  for i, context in contexts.all {
    edit counts = found[i / lanes][i % lanes]
    if counts == unseen { counts = @counts_in_table(context.hash(history)) }
  }

  found
}

simd fn Memory.counts_in_table(self, hash: u64) -> Counts {
  address = @table.address(hash)
  entry = @table.find(address)
  held = @table.counts(entry)
  if entry.is_own() and @is_lent(entry) { @cells[@borrower(address, held)] } else { held }
}

// Counts a move as what followed this history, in each context in turn.
pub fn Memory.record(edit self, history: History, move: Side) {
  claim @slot_count() == old @slot_count()

  for i, context in contexts.all {
    is_yes = move == context.yes_side(history)
    cell: Int? = if has_cells(context) { cell_of(i, history) } else { none }
    if cell is some(at) and @cells[at] != unseen {
      @cells[at] = @cells[at].after(answer(is_yes))
    } else {
      @record_in_table(context.hash(history), is_yes, cell)
    }
  }
}

simd fn Memory.record_in_table(edit self, hash: u64, is_yes: Bool, cell: Int?) {
  address = @table.address(hash)
  var entry = @table.find(address)
  if @may_need_recall(entry) {
    @recall(address.slot)
    entry = @table.find(address)
  }

  counts = @table.counts(entry).after(answer(is_yes))
  if cell is some(at) { @put_short(entry, at, counts) } else { @table.put(entry, counts) }
}

// Stores the counts of a history that has a cell, and lends them to it if they're used enough.
inline fn Memory.put_short(edit self, entry: Entry, cell: Int, counts: Counts) {
  is_lent = counts.uses() >= uses_to_lend
  @cells[cell] = if is_lent { counts } else { unseen }
  @table.put(entry, if is_lent { receipt_for(cell) } else { counts })
  @loans[entry.address.slot] |= u16(is_lent) << entry.way()
}

inline fn Memory.may_need_recall(self, entry: Entry) -> Bool {
  entry.evicts_uses(uses_to_lend) or @is_lent(entry)
}

inline fn Memory.is_lent(self, entry: Entry) -> Bool {
  (@loans[entry.address.slot] >> entry.way()) & 1 == 1
}

// Moves all of a slot's counts back into it. Each is lent again when its history next comes up.
simd fn Memory.recall(edit self, slot: Size) {
  while @loans[slot] != 0 {
    (check, receipt) = @table.held_at(slot, @loans[slot].trailing_zeros())
    address = Address { slot, check }
    cell = @borrower(address, receipt)
    @table.put(@table.find(address), @cells[cell])
    @cells[cell] = unseen
    @loans[slot] &= @loans[slot] - 1
  }
}

// A receipt has its top bit set, so that the table takes it for a count of 128 or more and doesn't
// evict it. Its other bits are the last 15 of its cell's number.
const receipt_mark = 1 << 15

fn receipt_for(cell: Int) -> Counts { Counts(u16(receipt_mark + cell % receipt_mark)) }

// Returns the cell that an entry's counts are lent to.
fn Memory.borrower(self, address: Address, receipt: Counts) -> Int {
  for cell in Int(u16(receipt)) - receipt_mark..cell_count by receipt_mark {
    if @cells[cell] != unseen and @table.address(hash_of_cell(cell)) == address { return cell }
  }

  panic("every receipt is for a cell")
}

fn hash_of_cell(cell: Int) -> u64 {
  i = first_cells.find_last_where(first => first <= cell) else panic("the first cell is 0")
  contexts.all[i].hash_of_key(u64(cell - first_cells[i]))
}
