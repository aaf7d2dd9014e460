part of web

pub spec fn has_no_repeats(slots: [Slot]) -> Bool {
  every j in 0..slots.size {
    every i in 0..j { slots[i] != slots[j] }
  }
}

pub proof fn held_is_reached(web: Web, group: [Slot], slot: Slot) {
  require group.has(slot), web.remainder(group, slot) > 0
  claim web.reaches(group, slot)

  path_reaches(web, group, Path { slots: [slot] }, slot)
}

pub proof fn target_is_reached(web: Web, group: [Slot], source: Slot, target: Slot) {
  require web.reaches(group, source), web.targets(source).has(target), group.has(target)
  claim web.reaches(group, target)

  unfold web.reaches(group, source)
  prove every path: Path {
    if web.leads_to(group, path.slots, source) { web.reaches(group, target) }
  } by {
    path_reaches(web, group, Path { slots: path.slots + [target] }, target)
  }
}

proof fn path_reaches(web: Web, group: [Slot], path: Path, slot: Slot) {
  require web.leads_to(group, path.slots, slot)
  claim web.reaches(group, slot)

  unfold web.reaches(group, slot)
}

// No path can enter a set that has no outside holder, and no link from the rest of the group.
pub proof fn closed_off_is_unreached(web: Web, group: [Slot], lost: SpecSet<Slot>) {
  require every slot in group {
    if lost.has(slot) { web.remainder(group, slot) <= 0 }
  }

  require every source in group {
    lost.has(source) or every target in web.targets(source) { not lost.has(target) }
  }

  claim every slot: Slot {
    if web.reaches(group, slot) { group.has(slot) and not lost.has(slot) }
  } by {
    unfold web.reaches(group, slot)
    prove every path: Path {
      if web.leads_to(group, path.slots, slot) { group.has(slot) and not lost.has(slot) }
    } by {
      prove every i in 0..path.slots.size { not lost.has(path.slots[i]) }
    }
  }
}

// Sources that have no link to the target make no difference, and nor does their order.
pub proof fn links_from_part(web: Web, part: [Slot], whole: [Slot], target: Slot) {
  require has_no_repeats(part), has_no_repeats(whole), every slot in part { whole.has(slot) }
  require every slot in whole { part.has(slot) or not web.targets(slot).has(target) }
  decreases part.size
  claim web.links_from(part, target) == web.links_from(whole, target)

  if part.last() is some(last) and whole.find(last) is some(at) {
    links_from_part(web, part[..part.size - 1], whole.without(at), target)
  }
}
