part of cycles

// An object that was freed has no count. So if the holders are the same, it had none of those, and
// no survivor links to it.
proof fn freeing_spares<T: Object>(before: Heap<T>, after: Heap<T>, seen: Web) {
  require seen.links == before.web().links, after.has_only_freed(before)
  require every slot: Slot {
    own_holders(after.web(), after.effects, slot) == own_holders(seen, before.effects, slot)
  }

  claim after.spares(before, seen)

  if after.is_quiet_since(before) and seen.counts_all_links() {
    prove every slot: Slot {
      if after.web().count(slot) > 0 { after.web().targets(slot) == seen.targets(slot) }
    } by {
      prove after.has(Id { slot, version: after.cells[slot].version })
    }

    web.reached_keep_counts(seen, after.web(), before.group(:oldest))
    prove every id: Id {
      if before.has(id) and after.web().count(id.slot) > 0 { after.has(id) }
    } by {
      prove after.has(Id { slot: id.slot, version: after.cells[id.slot].version })
    }
  }
}

// A full collection drops the holes before it searches, which also changes the order.
proof fn holes_make_no_difference<T: Object>(
  before: Heap<T>,
  after: Heap<T>,
  generation: Generation,
) {
  spec whole = before.group(generation)
  spec objects = after.group(generation)

  require every slot: Slot {
    objects.has(slot) == (whole.has(slot) and before.is_object(slot))
  }

  claim objects.size == whole.count(slot => before.is_object(slot))
  claim every slot: Slot {
    if before.web().reaches(objects, slot) { before.web().reaches(whole, slot) }
  }

  web.part_reaches_no_more(before.web(), objects, whole)
  count_objects(before, objects, whole)
}

proof fn count_objects<T: Object>(heap: Heap<T>, objects: [Slot], whole: [Slot]) {
  require web.has_no_repeats(objects), web.has_no_repeats(whole)
  require every slot in objects { whole.has(slot) and heap.is_object(slot) }
  require every slot in whole { objects.has(slot) or not heap.is_object(slot) }
  decreases objects.size
  claim objects.size == whole.count(slot => heap.is_object(slot))

  if objects.last() is some(last) and whole.find(last) is some(at) {
    count_objects(heap, objects[..objects.size - 1], whole.without(at))
  }
}
