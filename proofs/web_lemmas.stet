part of web

pub spec fn has_no_repeats(slots: [Slot]) -> Bool {
  every j in 0..slots.size {
    every i in 0..j { slots[i] != slots[j] }
  }
}

pub proof fn held_is_reached(web: Web, group: [Slot], slot: Slot) {
  require group.has(slot), web.remainder(group, slot) > 0
  claim web.reaches(group, slot)

  path_reaches(web, group, Path { slots: [slot] }, slot)
}

pub proof fn target_is_reached(web: Web, group: [Slot], source: Slot, target: Slot) {
  require web.reaches(group, source), web.targets(source).has(target), group.has(target)
  claim web.reaches(group, target)

  prove every path: Path {
    if web.leads_to(group, path.slots, source) { web.reaches(group, target) }
  } by {
    path_reaches(web, group, Path { slots: path.slots + [target] }, target)
  }
}

proof fn path_reaches(web: Web, group: [Slot], path: Path, slot: Slot) {
  require web.leads_to(group, path.slots, slot)
  claim web.reaches(group, slot)
}

// No path can enter a set that has no outside holder, and no link from the rest of the group.
pub proof fn closed_off_is_unreached(web: Web, group: [Slot], lost: SpecSet<Slot>) {
  require every slot in group {
    if lost.has(slot) { web.remainder(group, slot) <= 0 }
  }

  require every source in group {
    lost.has(source) or every target in web.targets(source) { not lost.has(target) }
  }

  claim every slot: Slot {
    if web.reaches(group, slot) { group.has(slot) and not lost.has(slot) }
  }
}

pub proof fn garbage_is_unreached(web: Web, slots: [Slot]) {
  require web.is_garbage(slots)
  claim every slot: Slot { not web.reaches(slots, slot) }
}

// Sources that have no link to the target make no difference, and nor does their order.
pub proof fn links_from_part(web: Web, part: [Slot], whole: [Slot], target: Slot) {
  require has_no_repeats(part), has_no_repeats(whole), every slot in part { whole.has(slot) }
  require every slot in whole { part.has(slot) or not web.targets(slot).has(target) }
  decreases part.size
  claim web.links_from(part, target) == web.links_from(whole, target)

  if part.last() is some(last) and whole.find(last) is some(at) {
    links_from_part(web, part[..part.size - 1], whole.without(at), target)
  }
}

// Adding slots that have no links to a group takes nothing out of reach.
pub proof fn part_reaches_no_more(web: Web, part: [Slot], whole: [Slot]) {
  require has_no_repeats(part), has_no_repeats(whole), every slot in part { whole.has(slot) }
  require every slot in whole { part.has(slot) or web.targets(slot).is_empty() }
  claim every slot: Slot {
    if web.reaches(part, slot) { web.reaches(whole, slot) }
  }

  prove every slot: Slot {
    every path: Path {
      if web.leads_to(part, path.slots, slot) { web.reaches(whole, slot) }
    }
  } by {
    if web.leads_to(part, path.slots, slot) {
      links_from_part(web, part, whole, path.slots[0])
      path_reaches(web, whole, path, slot)
    }
  }
}

pub proof fn reached_keep_counts(before: Web, after: Web, all: [Slot]) {
  require has_no_repeats(all), before.counts_all_links()
  require every slot, targets in before.links {
    targets.is_empty() or any each in all { each == slot }
  }

  require every slot: Slot { after.holders(slot) == before.holders(slot) }
  require every slot: Slot {
    if after.count(slot) > 0 { after.targets(slot) == before.targets(slot) }
  }

  claim every slot: Slot {
    if before.reaches(all, slot) { after.count(slot) > 0 }
  }

  prove every slot in all { before.remainder(all, slot) == before.holders(slot) } by {
    links_from_all(before, all, slot)
  }

  closed_off_is_unreached(before, all, SpecSet.of(all).filter(slot => after.count(slot) <= 0))
}

pub proof fn links_from_all(web: Web, all: [Slot], target: Slot) {
  require has_no_repeats(all)
  require every slot, targets in web.links {
    targets.is_empty() or any each in all { each == slot }
  }

  decreases all.size
  claim web.links_from(all, target) == links_to(web.links, target)

  if all.last() is some(last) {
    rest = all[..all.size - 1]
    without_last = if last < web.links.size {
      Web { ..web, links: web.links.with_item_at(last, []) }
    } else {
      web
    }

    links_from_all(without_last, rest, target)
  }
}
