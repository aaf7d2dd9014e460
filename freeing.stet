// How a release, a collection or a step cleans up objects and frees them.

part of cycles

// Takes the objects at start..end as a group, and returns how many of them are reachable.
fn Heap.condemn_unreachable(edit self, start: Size, end: Size, survivors: Zone) -> Size {
  proved require @is_busy and @ledger.is_settled() and start <= end <= @ledger.size()
  spec group = (old @ledger).slots(start, end)

  claim @is_busy and @ledger.is_settled() and @ledger.cleaned_are_marked()
  claim @called == old @called and identical(@effects, old @effects) and @same_objects(old self)
  claim every slot: Slot {
    (@ledger.zone(slot) == :condemned) == (group.has(slot) and not @web().reaches(group, slot))
  }

  claim @web().is_garbage(@ledger.found_garbage())

  reachable = @promote_reachable(start, end, survivors)
  @ledger.condemn_rest(end)
  reachable
}

// Moves the reachable objects of a group to an older zone, and returns how many there were.
fn Heap.promote_reachable(edit self, start: Size, end: Size, zone: Zone) -> Size {
  proved require @is_busy and @ledger.is_settled()
  proved require start <= end <= @ledger.size()
  spec group = (old @ledger).slots(start, end)

  claim @is_busy and @ledger.is_settled() and @same_objects(old self)
  claim identical(self, Heap { ..old self, ledger: @ledger }) and start + result <= end
  claim @ledger.has_promoted(old @ledger, start, start + result, end)
  claim every slot in group {
    (@ledger.position(slot) < start + result) == @web().reaches(group, slot)
  }

  claim @web().is_garbage(@ledger.slots(start + result, end))

  boundary = @ledger.separate(Links { cells: @cells }, start, end)
  @ledger.promote(zone, boundary)
  boundary - start
}

fn Heap.clean_up_condemned(edit self) {
  proved require @is_busy and @ledger.is_settled() and @ledger.cleaned_are_marked()
  claim @is_busy and @ledger.is_settled() and @ledger.cleaned_are_marked()
  claim @owes_no_calls(old self) and @keeps_holders(old self)
  claim every id: Id {
    if (old self).is_condemned(id) { @calls_for(id) == 1 and @is_found_garbage_or_freed(id) }
  }

  claim @has_only_marked_garbage(old self) and @ledger.start(:condemned) == @ledger.end(:condemned)

  while @ledger.next_condemned() is some(slot) {
    invariant @is_busy and @ledger.is_settled() and @ledger.cleaned_are_marked()
    invariant @owes_no_calls(old self) and @keeps_holders(old self)
    invariant @has_only_marked_garbage(old self)
    invariant every id: Id {
      if (old self).is_condemned(id) {
        (@is_condemned(id) or @calls_for(id) == 1) and @is_found_garbage_or_freed(id)
      }
    }

    @clean_up_once(slot)
    @free_any_dying()
  }
}

// A cleanup call may have moved a reference anywhere, so the garbage is searched again, as a group
// of its own. Returns the number that were revived.
fn Heap.free_unless_revived(edit self, survivors: Zone) -> Size {
  proved require @is_busy and @ledger.is_settled() and @ledger.cleaned_are_marked()
  spec found = (old @ledger).cleaned_slots()

  claim @is_busy and @ledger.leaving is none and @ledger.has_no_garbage_zones()
  claim @called == old @called and @keeps_holders(old self) and @keeps_links(old self)
  claim if (old self).web().is_garbage(found) {
    every id: Id { not (found.has(id.slot) and @has(id)) }
  }

  // Whatever can be reached again is spared, and the rest of the garbage is freed.
  claim every id: Id {
    is_still_lost = found.has(id.slot) and not (old self).web().reaches(found, id.slot)
    @has(id) == ((old self).has(id) and not is_still_lost)
  }

  spec seen = @web()
  proof if seen.is_garbage(found) { web.garbage_is_unreached(seen, found) }
  revived = @promote_reachable(@ledger.start(:cleaned), @ledger.end(:cleaned), survivors)

  // Just the objects that are still lost are left in the zone that's about to be freed.
  prove every slot: Slot {
    (@ledger.zone(slot) == :cleaned) == (found.has(slot) and not seen.reaches(found, slot))
  }

  @free_cleaned()
  revived
}

fn Heap.free_cleaned(edit self) {
  spec seen = (old self).web()
  spec garbage = (old @ledger).cleaned_slots()

  proved require @is_busy and @ledger.is_settled() and @ledger.cleaned_are_marked()
  proved require seen.is_garbage(garbage)
  claim @is_busy and @ledger.leaving is none and @ledger.has_no_garbage_zones()
  claim @called == old @called and @keeps_holders(old self) and @keeps_links(old self)
  claim every id: Id {
    @has(id) == ((old self).has(id) and (old @ledger).zone(id.slot) != :cleaned)
  }

  start = @ledger.start(:cleaned)
  end = @ledger.end(:cleaned)
  for position in start..end {
    spec done = garbage[..position - start]

    invariant @ledger.has_released_outside_cleaned(old @ledger, seen, done, [])
    invariant has_cleared(old @cells, @cells, @ledger, start, position)
    invariant every slot: Slot {
      web.links_to(links_in(@cells), slot)
        == web.links_to(seen.links, slot) - seen.links_from(done, slot)
    }

    spec var visited: List<Slot> = []
    edit cell = @cells[@ledger.slot_at(position)]
    cell.each_target(target => {
      invariant @ledger.has_released_outside_cleaned(
        old @ledger,
        seen,
        garbage[..position - start],
        visited,
      )

      spec visited = visited + [target]
      if not start <= @ledger.position(target) < end { @ledger.decrement(target) }
    })

    prove visited == cell.targets()
    prove visited == seen.targets(garbage[position - start])
    cell.clear()
  }

  @ledger.remove_cleaned()
}

// Usually nothing is dying, and this saves a call.
inline fn Heap.free_any_dying(edit self) {
  if @ledger.has_dying() { @free_dying() }
}

fn Heap.free_dying(edit self) {
  proved require @is_busy and @ledger.leaving is none
  claim @is_busy and @ledger.is_settled() and @follows(old self) and @has_only_freed(old self)

  while @ledger.next_dying() is some(slot) {
    invariant @is_busy and @ledger.leaving is none and @follows(old self)
    invariant @has_only_freed(old self)

    // Another object's cleanup call may have retained this one by now, and so may its own.
    if @ledger.count(slot) == 0 { @clean_up_once(slot) }
    if @ledger.count(slot) > 0 { @ledger.revive(slot) } else { @free(slot) }
  }
}

inline fn Heap.free(edit self, slot: Slot) {
  proved require @is_busy and @ledger.leaving == slot and @ledger.count(slot) == 0
  proved require @ledger.is_cleaned(slot)
  claim @is_busy and @ledger.leaving is none and @follows(old self)
  claim @called == old @called and @keeps_links(old self) and @ledger.zone(slot) is none

  spec var visited: List<Slot> = []
  edit cell = @cells[slot]
  cell.each_target(target => {
    invariant @ledger.has_released(old @ledger, visited)

    spec visited = visited + [target]
    @ledger.decrement(target)
  })

  prove visited == cell.targets()
  cell.clear()
  @ledger.remove(slot)
  prove links_in(@cells) == links_in(old @cells).with_item_at(slot, [])
  prove every target: Slot { @web().holders(target) == (old self).web().holders(target) }
}

fn Heap.clean_up_once(edit self, slot: Slot) {
  proved require @is_busy and @ledger.zone(slot) is not none

  // Only an object that has been found unreachable gets a call.
  proved require @ledger.count(slot) == 0 or @ledger.zone(slot) == :cleaned
  claim @is_busy and @ledger.leaving == old @ledger.leaving and @follows(old self)
  claim @ledger.zone(slot) == (old @ledger).zone(slot) and @ledger.is_cleaned(slot)
  claim @effects.size >= old @effects.size
  claim if @is_quiet_since(old self) {
    identical(@effects, old @effects)
      and @same_objects(old self)
      and @ledger.has_only_marked(old @ledger, slot)
  }

  if not @ledger.mark_cleaned(slot) { return }
  id = Id { slot, version: @cells[slot].version }
  @called = proof_only(@called + [id])
  totals = @totals()
  spec before = self
  T.clean_up(edit self, id)
  @effects = proof_only(@effects + @effect_since(before))
  @scheduler.record_cleanup(totals, @totals())
}

// This includes any holes, which a cleanup call doesn't change.
fn Heap.totals(self) -> Sizes {
  Sizes { objects: @ledger.size(), references: @ledger.references }
}

fn Cell.each_target(self, visit: fn(Slot)) {
  value = @value else panic("a slot that's in use has a value")
  value.each_link(link => visit(link.id.slot))
}

fn Cell.clear(edit self) {
  @value = none
  @version += 1
}

type Links<T: Object> { cells: [Cell<T>] }

Links<T: Object> is Graph {
  fn each_target(self, slot: Slot, visit: fn(Slot)) { @cells[slot].each_target(visit) }

  spec fn links(self) -> [List<Slot>] { links_in(@cells) }
}
