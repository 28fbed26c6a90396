// A fixed-size table that counts what followed each hashed history.
//
// A hash picks one slot, which is a 64-byte cache line of 16 entries. Two more bytes of the hash
// tell the entries of a slot apart. Histories that agree in both share an entry, so the counts are
// good for guessing, but must never be quoted.
part proofs/slots

pub const entries_per_slot = 16

// A position in a slot.
pub type Way = Int where 0 <= it < entries_per_slot

// How often a yes-or-no question came out each way. Both counts are in one number, with the yeses
// in its high byte, so that they make one lane of a vector.
pub type Counts = distinct u16

pub const unseen = Counts(0)

pub fn counts_of(no: u8, yes: u8) -> Counts { Counts((u16(yes) << 8) | u16(no)) }

spec fn Counts.times(self, is_yes: Bool) -> Int {
  if is_yes { Int(u16(self)) / 256 } else { Int(u16(self)) % 256 }
}

pub inline fn Counts.uses(self) -> u16 {
  claim result == @times(true) + @times(false)

  (u16(self) & 0xff) + (u16(self) >> 8)
}

// An answer is a mask of the byte that counts it.
pub inline fn answer(is_yes: Bool) -> u16 {
  if is_yes { 0xff00 } else { 0x00ff }
}

// A count that's full halves both, which keeps their ratio and lets old play fade. So neither can
// carry, and the sum needs no guard.
pub inline fn Counts.after(self, given: u16) -> Counts {
  claim every is_yes: Bool {
    if given == answer(is_yes) {
      divisor = if @times(is_yes) == 255 { 2 } else { 1 }
      result.times(is_yes) == @times(is_yes) / divisor + 1
        and result.times(not is_yes) == @times(not is_yes) / divisor
    }
  }

  bits = u16(self)
  Counts((if bits & given == given { (bits >> 1) & 0x7f7f } else { bits }) +% (given & 0x0101))
}

// The checks lie side by side, so that one vector comparison searches the slot. An unused entry
// needs no marker: it has no counts, so it predicts nothing and is the first to give way.
type Slot {
  checks: [u16; entries_per_slot] = [0; entries_per_slot],
  counts: [Counts; entries_per_slot] = [unseen; entries_per_slot],
}

// A check goes to the entry of lowest rank, which is its own or else one of the least used. So one
// search, with no branch, serves both to find and to evict.
//
// The low bits say which entry it is. They're shuffled by the check, because if ties always went to
// the first entry, newcomers would only evict each other, and the other entries that were used once
// would stay forever.
inline fn Slot.rank(self, way: Way, check: u16) -> u16 {
  claim result / 16 == if @checks[way] == check { 0 } else { @counts[way].uses() + 1 }
  claim (result ^ check) & 15 == way

  worth = if @checks[way] == check { 0 } else { (@counts[way].uses() + 1) << 4 }
  worth | ((u16(way) ^ check) & 15)
}

inline fn Slot.lowest_rank(self, check: u16) -> u16 {
  claim every way in 0..entries_per_slot { result <= @rank(way, check) }
  claim result == @rank(Int((result ^ check) & 15), check)

  var lowest = u16.max_value()
  for way in 0..entries_per_slot {
    invariant if way == 0 {
      lowest == u16.max_value()
    } else {
      lowest == @rank(Int((lowest ^ check) & 15), check)
    }

    lowest = min(lowest, @rank(way, check))
  }

  lowest
}

// What the table keeps of a hash. Two hashes with the same address share an entry.
pub data Address { slot: Size, check: u16 }

// The entry that an address would be counted in, until the table next changes.
pub type Entry { pub readonly address: Address, rank: u16 }

pub inline fn Entry.way(self) -> Way { Int((@rank ^ @address.check) & 15) }
pub inline fn Entry.is_own(self) -> Bool { @rank < 16 }

// Whether counting here would evict a history that has been used this many times or more.
pub inline fn Entry.evicts_uses(self, uses: u8) -> Bool { @rank >= (u16(uses) + 1) << 4 }

pub type Table { slots: List<Slot> } where slots.size > 0

pub fn Table.new(slot_count: Size) -> Table {
  require slot_count > 0

  Table { slots: List.filled(slot_count, Slot {}) }
}

pub spec fn Table.slot_count(self) -> Int { @slots.size }

// The slot comes from the top of the hash, and the check from the bottom.
pub inline fn Table.address(self, hash: u64) -> Address {
  claim result.slot < @slots.size and result == address_among(@slots.size, hash)

  Address { slot: Int(hash.mul_high(u64(@slots.size))), check: u16.wrap(hash) }
}

pub spec fn address_among(slot_count: Int, hash: u64) -> Address {
  opaque
  Address { slot: Int(hash.mul_high(u64(slot_count.clamp(0, 1 << 56)))), check: u16.wrap(hash) }
}

// Starts loading a slot, so that its cache miss overlaps other work.
pub inline fn Table.prefetch(self, address: Address) { @slots.prefetch(address.slot) }

// Returns the address's own entry, or else one of the least used in its slot.
pub inline fn Table.find(self, address: Address) -> Entry {
  claim result.address == address
  claim result.is_own() == @slots[address.slot].checks.has(address.check)
  claim if result.is_own() { @slots[address.slot].checks[result.way()] == address.check }

  claim if not result.is_own() {
    every counts in @slots[address.slot].counts {
      @slots[address.slot].counts[result.way()].uses() <= counts.uses()
    }
  }

  require address.slot < @slots.size

  Entry { address, rank: @slots[address.slot].lowest_rank(address.check) }
}

// Searches two slots at once, one in each half of a vector.
pub inline fn Table.find_two(self, first: Address, second: Address) -> [Entry; 2] {
  require first.slot < @slots.size, second.slot < @slots.size
  claim result == [@find(first), @find(second)]

  var left = [u16(0); 16], right = [u16(0); 16], lowest = [u16(0); 16], folded = [u16(0); 16]
  for way in 0..16 { left[way] = @slots[first.slot].rank(way, first.check) }
  for way in 0..16 { right[way] = @slots[second.slot].rank(way, second.check) }
  for k in 0..16 {
    lowest[k] =
      min(if k < 8 { left[k] } else { right[k] }, if k < 8 { left[k + 8] } else { right[k - 8] })
  }

  for k in 0..16 { folded[k] = min(lowest[k], lowest[k ^ 4]) }
  for k in 0..16 { lowest[k] = min(folded[k], folded[k ^ 2]) }
  for k in 0..16 { folded[k] = min(lowest[k], lowest[k ^ 1]) }
  [Entry { address: first, rank: folded[0] }, Entry { address: second, rank: folded[8] }]
}

// Returns zeros for a history that was never seen, or that has been evicted.
pub inline fn Table.counts(self, entry: Entry) -> Counts {
  require entry.address.slot < @slots.size

  held = @slots[entry.address.slot].counts[entry.way()]
  if entry.is_own() { held } else { unseen }
}

// Gives an entry to the address that it was found for.
pub inline fn Table.put(edit self, entry: Entry, counts: Counts) {
  require entry.address.slot < @slots.size
  claim @slots.size == old @slots.size
  claim @held_at(entry.address.slot, entry.way()) == (entry.address.check, counts)
  claim if entry == (old self).find(entry.address) { @counts(@find(entry.address)) == counts }

  // Every entry but one is untouched, in this slot and in all the others.
  claim every at in 0..@slots.size {
    every way in 0..entries_per_slot {
      (at == entry.address.slot and way == entry.way())
        or @held_at(at, way) == (old self).held_at(at, way)
    }
  }

  edit slot = @slots[entry.address.slot]
  slot.checks[entry.way()] = entry.address.check
  slot.counts[entry.way()] = counts
}

// Returns one entry's check and counts.
pub inline fn Table.held_at(self, slot: Size, way: Way) -> (u16, Counts) {
  require slot < @slots.size

  (@slots[slot].checks[way], @slots[slot].counts[way])
}

pub spec fn Table.counts_for(self, hash: u64) -> Counts { @counts(@find(@address(hash))) }

// Which entry of its slot belongs to an address, if any does.
pub spec fn Table.way_of(self, address: Address) -> Way? {
  opaque

  claim if result is some(way) {
    address.slot < @slots.size and @held_at(address.slot, way).0 == address.check
  }

  if address.slot < @slots.size and @find(address).is_own() { @find(address).way() } else { none }
}

// The table after a whole update, which counts one more answer for a hash. The reader's memory is
// proved to act as if it made these updates, one after another.
pub spec fn Table.after(self, hash: u64, is_yes: Bool) -> Table {
  opaque
  spec address = @address(hash)
  spec entry = @find(address)
  spec counted = @counts(entry).after(answer(is_yes))
  claim result.slots.size == @slots.size

  // The hash's own counts take in the answer.
  claim result.counts_for(hash) == counted
  claim result.held_at(address.slot, entry.way()) == (address.check, counted)

  // Every entry but one is untouched, in this slot and in all the others.
  claim every at in 0..@slots.size {
    every way in 0..entries_per_slot {
      (at == address.slot and way == entry.way()) or result.held_at(at, way) == @held_at(at, way)
    }
  }

  var next = self
  found = @find(@address(hash))
  next.put(found, @counts(found).after(answer(is_yes)))
  next
}
