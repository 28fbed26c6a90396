// A fixed-size table that counts what followed each hashed history.
//
// A hash picks one slot, which is a 64-byte cache line of 16 entries. Two more bytes of the hash
// tell the entries of a slot apart. Histories that agree in both share an entry, so the counts are
// good for guessing, but must never be quoted.

const entries_per_slot = 16

// A position in a slot.
type Way = Int where 0 <= it < entries_per_slot

// How often a yes-or-no question came out each way.
pub data Counts { no: u8 = 0, yes: u8 = 0 }

fn Counts.uses(self) -> Int { Int(@no) + Int(@yes) }

// A count that's full halves both, which keeps their ratio and lets old play fade.
inline fn Counts.after(self, is_yes: Bool) -> Counts {
  is_full = (if is_yes { @yes } else { @no }) == u8.max_value()
  kept = if is_full { Counts { no: @no / 2, yes: @yes / 2 } } else { self }
  Counts { no: kept.no + u8(not is_yes), yes: kept.yes + u8(is_yes) }
}

// The checks lie side by side, so that one vector comparison searches the slot. An unused entry
// needs no marker: it has no counts, so it predicts nothing and is the first to give way.
type Slot {
  checks: [u16; entries_per_slot] = [0; entries_per_slot],
  counts: [Counts; entries_per_slot] = [Counts {}; entries_per_slot],
}

inline fn Slot.find(self, check: u16) -> Way? {
  claim result == @checks.find(check)

  var matches: u32 = 0
  for way in 0..entries_per_slot {
    matches |= if @checks[way] == check { u32(1) << way } else { 0 }
  }

  Way.of(matches.trailing_zeros())
}

// The newcomer's check breaks ties. If they always went to the first entry, newcomers would only
// evict each other, and the other entries that were used once would stay forever.
inline fn Slot.least_used(self, check: u16) -> Way {
  claim every counts in @counts { @counts[result].uses() <= counts.uses() }

  shuffle = check % entries_per_slot
  var lowest = u16.max_value()
  for way in 0..entries_per_slot {
    invariant every earlier in 0..way { lowest / entries_per_slot <= @counts[earlier].uses() }
    invariant if way == 0 {
      lowest == u16.max_value()
    } else {
      lowest / entries_per_slot == @counts[(lowest % entries_per_slot) ^ shuffle].uses()
    }

    lowest = min(lowest, u16(@counts[way].uses()) * entries_per_slot + (u16(way) ^ shuffle))
  }

  Int((lowest % entries_per_slot) ^ shuffle)
}

// The entry that a record changes: the check's own, or else one of the least used.
spec fn Slot.target(self, check: u16) -> Int { @find(check) else @least_used(check) }

inline fn Slot.record(edit self, check: u16, is_yes: Bool) {
  if @find(check) is some(way) {
    @counts[way] = @counts[way].after(is_yes)
  } else {
    way = @least_used(check)
    @checks[way] = check
    @counts[way] = Counts {}.after(is_yes)
  }
}

pub type Table { slots: List<Slot> } where slots.size > 0

pub fn Table.new(slot_count: Size) -> Table {
  require slot_count > 0

  Table { slots: List.filled(slot_count, Slot {}) }
}

pub spec fn Table.slot_count(self) -> Int { @slots.size }

// Starts loading a hash's slot, so that the cache misses of many lookups overlap.
pub inline fn Table.prefetch(self, hash: u64) { @slots.prefetch(@slot_of(hash)) }

// Returns zeros for a hash that was never seen, or that has been evicted.
pub inline fn Table.counts(self, hash: u64) -> Counts {
  slot = @slots[@slot_of(hash)]
  if slot.find(check_of(hash)) is some(way) { slot.counts[way] } else { Counts {} }
}

// Counts one more answer for a hash. A new hash takes the place of its slot's least used entry.
pub inline fn Table.record(edit self, hash: u64, is_yes: Bool) {
  claim @slots.size == old @slots.size
  claim @counts(hash) == (old self).counts(hash).after(is_yes)

  // Every entry but one is untouched, in this slot and in all the others.
  claim every at, slot in old @slots {
    every way in 0..entries_per_slot {
      (at == @slot_of(hash) and way == slot.target(check_of(hash)))
        or (@slots[at].checks[way] == slot.checks[way]
          and @slots[at].counts[way] == slot.counts[way])
    }
  }

  at = @slot_of(hash)
  @slots[at].record(check_of(hash), is_yes)
}

// The slot comes from the top of the hash, and the check from the bottom.
inline fn Table.slot_of(self, hash: u64) -> Int { Int(hash.mul_high(u64(@slots.size))) }

inline fn check_of(hash: u64) -> u16 { u16.wrap(hash) }
