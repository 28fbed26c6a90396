import bytes

fn Table.counted_for(self, hash: u64) -> Counts { @counts(@find(@address(hash))) }

fn Table.record(edit self, hash: u64, is_yes: Bool) {
  entry = @find(@address(hash))
  @put(entry, @counts(entry).after(answer(is_yes)))
}

fn record_times(edit counted: Table, hash: u64, is_yes: Bool, times: Int) {
  for _ in 0..times { counted.record(hash, is_yes) }
}

fn table_bytes(slot_count: Size) -> Int {
  bytes.memory_size(Table.new(slot_count)) else panic("a table can be measured")
}

// A measure has a fixed overhead, so this compares two. test/cache_lines.py checks where slots
// start.
test "a slot is the size of a cache line" {
  expect table_bytes(2048) - table_bytes(1024) == 1024 * 64
}

test "hashes that share a slot are counted apart" {
  var counted = Table.new(1)
  record_times(edit counted, 0, true, 3)
  record_times(edit counted, 0x100, false, 2)
  counted.record(0, false)
  expect counted.counted_for(0) == counts_of(no: 1, yes: 3)
  expect counted.counted_for(0x100) == counts_of(no: 2, yes: 0)
  expect counted.counted_for(1) == unseen
}

test "a full count halves both" {
  var counted = Table.new(1)
  record_times(edit counted, 7, false, 10)
  record_times(edit counted, 7, true, 255)
  expect counted.counted_for(7) == counts_of(no: 10, yes: 255)
  counted.record(7, true)
  expect counted.counted_for(7) == counts_of(no: 5, yes: 128)
}

test "the least used entry gives way, and the newcomer inherits nothing" {
  rare = u64(each(1..17))
  var counted = Table.new(1)
  for hash in u64(1)..17 {
    record_times(edit counted, hash, true, if hash == rare { 2 } else { 3 })
  }

  counted.record(99, false)
  expect counted.counted_for(99) == counts_of(no: 1, yes: 0)
  for hash in u64(1)..17 {
    expect counted.counted_for(hash) == counts_of(no: 0, yes: if hash == rare { 0 } else { 3 })
  }
}

test "entries that were used once don't stay forever" {
  var counted = Table.new(1)
  for hash in u64(1)..=32 { counted.record(hash, true) }
  for hash in u64(1)..=16 { expect counted.counted_for(hash) == unseen }
}

// The plain version is a Map that forgets an entry whenever the table does.
test "a record changes its own entry, and evicts at most one other" (steps: List<(u8, Bool)>) {
  var counted = Table.new(2), model = Map<u64, Counts>()
  crowd = List.filled_by(28, i => (u8(i * 7), true))
  for (key, is_yes) in crowd + steps {
    hash = (u64(key % 2) << 63) | u64(key / 2)
    neighbours = model.filter((other, _) => other >> 63 == hash >> 63)
    before = model.get(hash) else unseen
    counted.record(hash, is_yes)

    evicted = model.keys().filter(other => counted.counted_for(other) == unseen)
    expect evicted.size == Int(neighbours.size == 16 and not model.has(hash))
    for other in evicted {
      lost = model.swap_remove(other) else panic("it's one of the model's keys")
      expect other >> 63 == hash >> 63
      expect neighbours.all((_, counts) => counts.uses() >= lost.uses())
    }

    model[hash] = before.after(answer(is_yes))
    expect model.all((other, counts) => counted.counted_for(other) == counts)
  }
}
