import ./plain { TableSize, any_moves }
import ./round { Round }
import ./slots { counts_of }

fn in_order(found: Lookup) -> List<Counts> { found.flat_map(row => copy row[..]) }

// Runs a game through a memory and through a table with no cache, and returns the memory.
fn compare_with_table(moves: [Side], slot_count: Size) -> Memory {
  var cached = Memory.new(slot_count), bare = Table.new(slot_count), history = History {}
  for at, move in moves {
    addresses = contexts.all.map(context => bare.address(context.hash(history)))
    expect in_order(cached.counts(history))
      == addresses.map(address => bare.counts(bare.find(address)))
    cached.record(history, move)
    for i, context in contexts.all {
      entry = bare.find(addresses[i])
      bare.put(entry, bare.counts(entry).after(answer(move == context.yes_side(history))))
    }

    history = history.after(Round { move, guess: moves[at / 2] })
  }

  // Once everything is recalled, every entry has to be in the same place.
  var recalled = copy cached
  for slot in 0..slot_count { recalled.recall(slot) }
  expect recalled.table == bare
  cached
}

test "the cache changes no count and no eviction" (seed: Int, size: TableSize) {
  _ = compare_with_table(any_moves(seed, 400), size.slots)
}

test "counts are lent at their second use" {
  expect compare_with_table([:tails], 64).cells.all(cell => cell == unseen)
  expect compare_with_table([:tails, :tails], 64).cells.count(cell => cell != unseen) == 22
}

test "a hash that collides with a lent history shares its counts" {
  var memory = compare_with_table([:tails, :tails], 64)
  twin = contexts.all[0].hash(History {}) ^ (1 << 20)
  expect memory.counts_in_table(twin) == counts_of(no: 2, yes: 0)
  memory.record_in_table(twin, true, none)
  expect memory.counts(History {})[0][0] == counts_of(no: 2, yes: 1)
}

test "large counts aren't taken for a receipt" {
  var memory = compare_with_table([:tails, :tails], 1)
  for i in 0..300 {
    memory.record_in_table(7, i % 2 == 0, none)
    expect memory.counts_in_table(7) == counts_of(no: u8((i + 1) / 2), yes: u8(i / 2 + 1))
  }
}

test "a cell's number gives back its history's hash" (game: List<Round>) {
  var history = History {}
  for round in game { history = history.after(round) }
  for i, context in contexts.all {
    if has_cells(context) {
      expect hash_of_cell(cell_of(i, history)) == context.hash(history)
    }
  }
}

test "an exchange is a lookup and then a record" (seed: Int, size: TableSize) {
  var exchanged = Memory.new(size.slots), in_turn = Memory.new(size.slots), history = History {}
  moves = any_moves(seed, 600)
  for at, move in moves {
    expect exchanged.exchange(history, move) == in_turn.counts(history)
    in_turn.record(history, move)
    history = history.after(Round { move, guess: moves[at / 50] })
  }

  expect exchanged.table == in_turn.table
  expect exchanged.cells == in_turn.cells and exchanged.loans == in_turn.loans
}
