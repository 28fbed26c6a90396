// What followed each history: the table of slots, behind a write-back cache for short histories.
//
// All but two contexts are so short that every history they can see has a cell of its own here,
// which is reached with no hash, no search and seldom a cache miss. Once such a history has been
// used twice, its counts are lent to its cell. It keeps its entry in the table, which then holds a
// receipt in place of the counts.
//
// The cache changes no answer. If a colliding hash finds a receipt, or an eviction might depend on
// counts that are lent, the slot's counts are recalled first.
import hint
import ./contexts { Context, History }
import ./round { Side }
import ./slots { Address, Counts, Entry, Table }

// Each context's counts for one history.
pub type Lookup = [Counts; contexts.count]

// Nearly every eviction is of an entry that was used once. It can't then matter what's lent.
const uses_to_lend = 2

inline fn has_cells(context: Context) -> Bool { context.key_bits() <= 16 }

// Where each context's cells begin.
const first_cells = List.filled_by(contexts.count, i => cells_of(contexts.all[..i]))
const cell_count = cells_of(contexts.all)

fn cells_of(some_contexts: [Context]) -> Int {
  some_contexts.sum(context => if has_cells(context) { 1 << context.key_bits() } else { 0 })
}

inline fn cell_of(i: Int, history: History) -> Int {
  first_cells[i] + Int(contexts.all[i].key(history))
}

// A cell that has nothing on loan is zero.
pub type Memory { table: Table, cells: List<Counts> } where cells.size == cell_count

pub fn Memory.new(slot_count: Size) -> Memory {
  require slot_count > 0

  Memory { table: Table.new(slot_count), cells: List.filled(cell_count, Counts {}) }
}

pub spec fn Memory.slot_count(self) -> Int { @table.slot_count() }

pub simd fn Memory.counts(self, history: History) -> Lookup {
  var found = [Counts {}; contexts.count]
  for i, context in contexts.all {
    if has_cells(context) { found[i] = @cells[cell_of(i, history)] }
    if found[i] == Counts {} { found[i] = @counts_in_table(context.hash(history)) }
  }

  found
}

simd fn Memory.counts_in_table(self, hash: u64) -> Counts {
  hint.no_inline()
  address = @table.address(hash)
  held = @table.counts(@table.find(address))
  if may_be_receipt(held) and @borrower(address, held) is some(cell) { @cells[cell] } else { held }
}

// Counts a move as what followed this history, in each context in turn.
pub simd fn Memory.record(edit self, history: History, move: Side) {
  tested claim @slot_count() == old @slot_count()

  for i, context in contexts.all {
    is_yes = move == context.yes_side(history)
    cell: Int? = if has_cells(context) { cell_of(i, history) } else { none }
    if cell is some(at) and @cells[at] != Counts {} {
      @cells[at] = @cells[at].after(is_yes)
    } else {
      @record_in_table(context.hash(history), is_yes, cell)
    }
  }
}

simd fn Memory.record_in_table(edit self, hash: u64, is_yes: Bool, cell: Int?) {
  hint.no_inline()
  address = @table.address(hash)
  var entry = @table.find(address)
  if @may_need_recall(entry) {
    @recall(address.slot)
    entry = @table.find(address)
  }

  counts = @table.counts(entry).after(is_yes)
  if cell is some(at) and counts.uses() >= uses_to_lend {
    @cells[at] = counts
    @table.put(entry, receipt_for(at))
  } else {
    @table.put(entry, counts)
  }
}

inline fn Memory.may_need_recall(self, entry: Entry) -> Bool {
  may_be_receipt(@table.counts(entry)) or entry.evicts_uses(uses_to_lend)
}

// Moves all of a slot's counts back into it. Each is lent again when its history next comes up.
simd fn Memory.recall(edit self, slot: Size) {
  hint.no_inline()
  for way in 0..slots.entries_per_slot {
    (check, held) = @table.held_at(slot, way)
    if may_be_receipt(held) and @borrower(Address { slot, check }, held) is some(cell) {
      @table.put(@table.find(Address { slot, check }), @cells[cell])
      @cells[cell] = Counts {}
    }
  }
}

// A receipt looks like two counts of 128 or more, which keeps the table from evicting it. Its other
// bits are the last 14 of its cell's number.
const receipt_mark = 0x8080
const receipt_numbers = 1 << 14

fn receipt_for(cell: Int) -> Counts {
  number = cell % receipt_numbers
  Counts.of(no: u8(128 + number % 128), yes: u8(128 + number / 128))
}

inline fn may_be_receipt(held: Counts) -> Bool { held.bits & receipt_mark == receipt_mark }

// Returns the cell that an entry's counts are lent to. It's none if they're real counts that only
// look like a receipt.
fn Memory.borrower(self, address: Address, held: Counts) -> Int? {
  require may_be_receipt(held)

  hint.no_inline()
  number = Int(held.no() - 128) + 128 * Int(held.yes() - 128)
  for cell in number..cell_count by receipt_numbers {
    if @cells[cell] != Counts {} and @table.address(hash_of_cell(cell)) == address { return cell }
  }

  none
}

fn hash_of_cell(cell: Int) -> u64 {
  i = first_cells.find_last_where(first => first <= cell) else panic("the first cell is 0")
  contexts.all[i].hash_of_key(u64(cell - first_cells[i]))
}
