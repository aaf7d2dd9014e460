// The terms in which the heap's claims are written. None of this is compiled.

part of cycles

// If this began inside a cleanup call, it has freed nothing and moved no object to another zone.
internal spec fn Heap.suits_cleanup(self, before: Heap<T>) -> Bool {
  if before.is_busy {
    @is_busy and @ledger.leaving == before.ledger.leaving and every slot: Slot {
      version_at(@cells, slot) == version_at(before.cells, slot)
        and @ledger.stays(before.ledger, slot)
    }
  }
}

// Any of the earlier objects may have been freed, but the rest are in their zones, and any new ones
// are young.
spec fn Heap.follows(self, before: Heap<T>) -> Bool {
  every slot: Slot {
    version_at(@cells, slot) >= version_at(before.cells, slot)
      and if version_at(@cells, slot) == version_at(before.cells, slot) {
        @ledger.stays(before.ledger, slot)
      } else {
        @ledger.zone(slot) is none or @ledger.zone(slot) == :young
      }
  }
}

spec fn version_at<T: Object>(cells: [Cell<T>], slot: Slot) -> Int {
  if slot < cells.size { cells[slot].version } else { 0 }
}

spec fn links_in<T: Object>(cells: [Cell<T>]) -> [List<Slot>] {
  cells.map(cell => if cell.value is some(value) { targets_of(value) } else { [] })
}

spec fn targets_of<T: Object>(value: T) -> [Slot] { value.refs().map(link => link.id.slot) }
