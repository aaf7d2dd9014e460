// What it means for an object to be held, reached or garbage. The package's promises are stated in
// these terms, which know nothing of how the search works. None of this is compiled.

part proofs/web_lemmas

import ./ledger { Slot }

// Each slot's count, and the targets of its links. A vacant slot has 0, and no links.
pub spec data Web { counts: List<Int>, links: List<List<Slot>> }

pub spec fn Web.count(self, slot: Slot) -> Int { @counts.get(slot) else 0 }
pub spec fn Web.targets(self, slot: Slot) -> [Slot] { @links.get(slot) else [] }

// The number of links to the target from the objects in some slots.
pub spec fn Web.links_from(self, sources: [Slot], target: Slot) -> Int {
  claim result >= 0

  sources.sum(source => @targets(source).count_of(target))
}

// What's left of a count without the links from a group.
pub spec fn Web.remainder(self, group: [Slot], slot: Slot) -> Int {
  @count(slot) - @links_from(group, slot)
}

// The number of references to a slot that aren't links from any object.
pub spec fn Web.holders(self, slot: Slot) -> Int { @count(slot) - links_to(@links, slot) }

pub spec fn links_to(links: [List<Slot>], slot: Slot) -> Int {
  links.sum(targets => targets.count_of(slot))
}

// No object has more links to it than its count allows for. That's always so if each_link is right
// and each Ref is from this heap, since a Ref can't be copied.
pub spec fn Web.counts_all_links(self) -> Bool {
  every slot: Slot { @holders(slot) >= 0 }
}

pub spec fn Web.without_holder(self, slot: Slot) -> Web {
  if slot >= @counts.size { return self }
  Web { counts: @counts.with_item_at(slot, @counts[slot] - 1), links: @links }
}

pub spec data Path { slots: List<Slot> }

// The path starts at an object that's held from outside the group, and follows links inside it.
pub spec fn Web.leads_to(self, group: [Slot], path: [Slot], slot: Slot) -> Bool {
  path.size > 0
    and @remainder(group, path[0]) > 0
    and (every member in path { group.has(member) })
    and (every i in 1..path.size { @targets(path[i - 1]).has(path[i]) })
    and path[path.size - 1] == slot
}

pub spec fn Web.reaches(self, group: [Slot], slot: Slot) -> Bool {
  opaque

  any path: Path { @leads_to(group, path.slots, slot) }
}

// Every reference to these objects comes from one of them.
pub spec fn Web.is_garbage(self, slots: [Slot]) -> Bool {
  every slot in slots { @remainder(slots, slot) == 0 }
}
