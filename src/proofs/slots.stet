// What a search finds, after an update or in a table that's nearly the same.
part of slots

pub proof fn way_is_found(counted: Table, address: Address) {
  require address.slot < counted.slot_count()

  spec entry = counted.find(address)
  claim counted.way_of(address) == if entry.is_own() { entry.way() } else { none }
}

// A search only tells counts apart if it has to evict one of them.
pub proof fn finds_alike(first: Table, second: Table, address: Address, uses: u8) {
  require address.slot < first.slot_count(), address.slot < second.slot_count()
  require every way in 0..entries_per_slot {
    are_alike(first.held_at(address.slot, way), second.held_at(address.slot, way), uses)
  }

  claim first.find(address).is_own() == second.find(address).is_own()
  claim first.find(address).evicts_uses(uses) or first.find(address) == second.find(address)
  claim if every way in 0..entries_per_slot {
    first.held_at(address.slot, way) == second.held_at(address.slot, way)
  } {
    first.find(address) == second.find(address)
  }

  (one, other) = (first.slots[address.slot], second.slots[address.slot])
  prove every way in 0..entries_per_slot {
    one.rank(way, address.check) == other.rank(way, address.check)
      or min(one.rank(way, address.check), other.rank(way, address.check)) >= 16 * (Int(uses) + 1)
  }
}

// Whether two entries are the same, or else differ only in counts that are both this high.
pub spec fn are_alike(first: (u16, Counts), second: (u16, Counts), uses: Int) -> Bool {
  first.0 == second.0 and (first.1 == second.1 or min(first.1.uses(), second.1.uses()) >= uses)
}

pub proof fn update_takes_its_way(before: Table, hash: u64, is_yes: Bool) {
  spec address = before.address(hash)
  claim before.after(hash, is_yes).way_of(address) == before.find(address).way()

  unfold before.after(hash, is_yes)
  way_is_found(before.after(hash, is_yes), before.address(hash))
}

// No address loses its entry, unless that's the very one that the update writes.
pub proof fn update_keeps_ways(before: Table, hash: u64, is_yes: Bool, other: Address, way: Way) {
  spec address = before.address(hash)

  require before.way_of(other) == way
  require other.slot != address.slot or way != before.find(address).way()

  claim before.after(hash, is_yes).way_of(other) == way

  way_is_found(before.after(hash, is_yes), other)
}

// This table with one slot as it is in another.
pub spec fn Table.with_slot_of(self, other: Table, changed: Size) -> Table {
  opaque

  require changed < @slot_count(), other.slot_count() == @slot_count()
  claim result.slot_count() == @slot_count()
  claim every slot in 0..@slot_count() {
    every way in 0..entries_per_slot {
      result.held_at(slot, way)
        == if slot == changed { other.held_at(slot, way) } else { @held_at(slot, way) }
    }
  }

  Table { slots: @slots.with_item_at(changed, other.slots[changed]) }
}
