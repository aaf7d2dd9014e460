// The terms in which the heap's claims are written. None of this is compiled.

part of cycles

spec fn Heap.web(self) -> Web { @ledger.web(links_in(@cells)) }

// The slots of a generation and the younger ones. Any holes among them have no count and no links.
spec fn Heap.group(self, generation: Generation) -> [Slot] {
  start = match generation {
    :young => @ledger.start(:young)
    :middle => @ledger.start(:middle)
    :oldest => 0
  }

  @ledger.slots(start, @ledger.size())
}

// The object is in the group, and nothing outside the group leads to it.
spec fn Heap.is_lost(self, id: Id, generation: Generation) -> Bool {
  group = @group(generation)
  @has(id) and group.has(id.slot) and not @web().reaches(group, id.slot)
}

spec fn Heap.is_object(self, slot: Slot) -> Bool { @ledger.zone(slot) is not none }
spec fn Heap.is_condemned(self, id: Id) -> Bool { @has(id) and @ledger.zone(id.slot) == :condemned }
spec fn Heap.calls_for(self, id: Id) -> Int { @called.count_of(id) }

spec fn Heap.is_found_garbage_or_freed(self, id: Id) -> Bool {
  zone = @ledger.zone(id.slot)
  version_at(@cells, id.slot) > id.version
    or (@has(id) and (zone == :cleaned or zone == :condemned))
}

// Nothing has been freed without its cleanup call, and no call has been forgotten.
spec fn Heap.owes_no_calls(self, before: Heap<T>) -> Bool {
  every id: Id {
    @calls_for(id) >= before.calls_for(id)
      and (@has(id) or not before.has(id) or @calls_for(id) == 1)
  }
}

// No cleanup call has changed the ledger or a link. One may have changed anything else.
spec fn Heap.is_quiet_since(self, before: Heap<T>) -> Bool { @effects.size == before.effects.size }

// If the cleanup calls were quiet, each object that an outside holder reached in `seen` is still
// there, with the same links, and hasn't had a call since.
spec fn Heap.spares(self, before: Heap<T>, seen: Web) -> Bool {
  if @is_quiet_since(before) and seen.counts_all_links() {
    every id: Id {
      if before.has(id) and seen.reaches(before.group(:oldest), id.slot) {
        @has(id)
          and @web().targets(id.slot) == seen.targets(id.slot)
          and @calls_for(id) == before.calls_for(id)
      }
    }
  }
}

// No cleanup call has been made that changed anything, and no object has been added or relinked.
spec fn Heap.keeps_links(self, before: Heap<T>) -> Bool {
  identical(@effects, before.effects) and every id: Id {
    if @has(id) {
      before.has(id) and @web().targets(id.slot) == before.web().targets(id.slot)
    }
  }
}

// If the cleanup calls were quiet, each object has been either freed or left alone.
spec fn Heap.has_only_freed(self, before: Heap<T>) -> Bool {
  @effects.size >= before.effects.size
    and if @is_quiet_since(before) {
      @keeps_links(before) and every id: Id {
        if @has(id) { @calls_for(id) == before.calls_for(id) }
      }
    }
}

// What each collection and step keeps to. A series of them does too, and it's enough for `spares`.
spec fn Heap.has_only_collected(self, before: Heap<T>) -> Bool {
  @has_only_freed(before) and @owes_no_calls(before) and @keeps_holders(before)
}

// If the cleanup calls were quiet, the same garbage is there, and only it has had them.
spec fn Heap.has_only_marked_garbage(self, before: Heap<T>) -> Bool {
  @effects.size >= before.effects.size
    and if @is_quiet_since(before) {
      identical(@effects, before.effects)
        and @same_objects(before)
        and @ledger.found_garbage() == before.ledger.found_garbage()
        and every id: Id {
          if @has(id) and not @ledger.found_garbage().has(id.slot) {
            @calls_for(id) == before.calls_for(id)
          }
        }
    }
}

// The same objects are there, with the same counts and links.
spec fn Heap.same_objects(self, before: Heap<T>) -> Bool {
  identical(@web(), before.web()) and every id: Id { @has(id) == before.has(id) }
}

// What one cleanup call did.
spec data Effect { before: Web, after: Web }

// A call is quiet if it leaves the ledger and every link alone, and then it has no Effect.
spec fn Heap.effect_since(self, before: Heap<T>) -> [Effect] {
  is_quiet = identical(@ledger, before.ledger) and links_in(@cells) == links_in(before.cells)
  if is_quiet { [] } else { [Effect { before: before.web(), after: @web() }] }
}

// The change in a slot's outside holders, apart from any that cleanup calls added or took away.
spec fn Heap.holders_gained(self, before: Heap<T>, slot: Slot) -> Int {
  own_holders(@web(), @effects, slot) - own_holders(before.web(), before.effects, slot)
}

spec fn own_holders(now: Web, effects: [Effect], slot: Slot) -> Int {
  opaque

  now.holders(slot)
    - effects.sum(effect => effect.after.holders(slot) - effect.before.holders(slot))
}

spec fn Heap.keeps_holders(self, before: Heap<T>) -> Bool {
  every slot: Slot { @holders_gained(before, slot) == 0 }
}

// The objects at positions start..end have been cleared, and no others have changed.
spec fn has_cleared<T: Object>(
  before: [Cell<T>],
  cells: [Cell<T>],
  ledger: Ledger,
  start: Int,
  end: Int,
) -> Bool {
  cells.size == before.size and ledger.capacity() == before.size and every slot, was in before {
    if start <= ledger.position(u32(slot)) < end {
      cells[slot].value is none and cells[slot].version == was.version + 1
    } else {
      identical(cells[slot], was)
    }
  }
}

spec fn is_freed_or_marked<T: Object>(cells: [Cell<T>], ledger: Ledger, id: Id) -> Bool {
  version = version_at(cells, id.slot)
  id.version < version or (id.version == version and ledger.is_cleaned(id.slot))
}

// If this began inside a cleanup call, it has freed nothing, moved no object to another zone, and
// made no other cleanup call. Users claim this of a cleanup call that the prover can't look inside.
pub spec fn Heap.suits_cleanup(self, before: Heap<T>) -> Bool {
  if before.is_busy {
    @is_busy
      and @called == before.called
      and identical(@effects, before.effects)
      and @ledger.leaving == before.ledger.leaving
      and every slot: Slot {
        version_at(@cells, slot) == version_at(before.cells, slot)
          and @ledger.stays(before.ledger, slot)
      }
  }
}

// Any of the earlier objects may have been freed, but the rest are in their zones, and any new ones
// are young.
spec fn Heap.follows(self, before: Heap<T>) -> Bool {
  @keeps_holders(before) and every slot: Slot {
    version_at(@cells, slot) >= version_at(before.cells, slot)
      and if version_at(@cells, slot) == version_at(before.cells, slot) {
        @ledger.stays(before.ledger, slot)
      } else {
        @ledger.zone(slot) is none or @ledger.zone(slot) == :young
      }
  }
}

spec fn version_at<T: Object>(cells: [Cell<T>], slot: Slot) -> Int {
  if slot < cells.size { cells[slot].version } else { 0 }
}

spec fn links_in<T: Object>(cells: [Cell<T>]) -> [List<Slot>] { cells.map(cell => cell.targets()) }

spec fn Cell.targets(self) -> [Slot] {
  if @value is some(value) { targets_of(value) } else { [] }
}

spec fn targets_of<T: Object>(value: T) -> [Slot] { value.refs().map(link => link.id.slot) }
