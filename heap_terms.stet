// The terms in which the heap's claims are written. None of this is compiled.

part of cycles

spec fn Heap.web(self) -> Web { @ledger.web(links_in(@cells)) }

// The slots of a generation and the younger ones.
spec fn Heap.group(self, generation: Generation) -> [Slot] {
  @ledger.slots(@ledger.start(zone_of(generation)), @size())
}

// The object is in the group, and nothing outside the group leads to it.
spec fn Heap.is_lost(self, id: Id, generation: Generation) -> Bool {
  group = @group(generation)
  @has(id) and group.has(id.slot) and not @web().reaches(group, id.slot)
}

spec fn Heap.is_condemned(self, id: Id) -> Bool { @has(id) and @ledger.zone(id.slot) == :condemned }
spec fn Heap.calls_for(self, id: Id) -> Int { @called.count_of(id) }

spec fn Heap.calls_only_grew(self, before: Heap<T>) -> Bool {
  every id: Id { @calls_for(id) >= before.calls_for(id) }
}

spec fn is_freed_or_marked<T: Object>(cells: [Cell<T>], ledger: Ledger, id: Id) -> Bool {
  version = version_at(cells, id.slot)
  id.version < version or (id.version == version and ledger.is_cleaned(id.slot))
}

// If this began inside a cleanup call, it has freed nothing, moved no object to another zone, and
// made no other cleanup call.
internal spec fn Heap.suits_cleanup(self, before: Heap<T>) -> Bool {
  if before.is_busy {
    @is_busy
      and @called == before.called
      and @ledger.leaving == before.ledger.leaving
      and every slot: Slot {
        version_at(@cells, slot) == version_at(before.cells, slot)
          and @ledger.stays(before.ledger, slot)
      }
  }
}

// Any of the earlier objects may have been freed, but the rest are in their zones, and any new ones
// are young.
spec fn Heap.follows(self, before: Heap<T>) -> Bool {
  every slot: Slot {
    version_at(@cells, slot) >= version_at(before.cells, slot)
      and if version_at(@cells, slot) == version_at(before.cells, slot) {
        @ledger.stays(before.ledger, slot)
      } else {
        @ledger.zone(slot) is none or @ledger.zone(slot) == :young
      }
  }
}

spec fn version_at<T: Object>(cells: [Cell<T>], slot: Slot) -> Int {
  if slot < cells.size { cells[slot].version } else { 0 }
}

spec fn links_in<T: Object>(cells: [Cell<T>]) -> [List<Slot>] {
  cells.map(cell => if cell.value is some(value) { targets_of(value) } else { [] })
}

spec fn targets_of<T: Object>(value: T) -> [Slot] { value.refs().map(link => link.id.slot) }
