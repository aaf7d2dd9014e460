// What's true partway through a pass that takes the links out of the counts, or puts them back.

part of ledger

// Only counts have changed, each by `change` for every link to it from the sources. None of those
// links leads to a vacant slot.
spec fn has_added_links(
  before: [Header],
  after: [Header],
  seen: Web,
  sources: [Slot],
  size: Int,
  change: Int,
) -> Bool {
  only_recounted(before, after) and every slot: Slot {
    has_changed_count(before, after, slot, seen.links_from(sources, slot), size, change)
  }
}

// The same, for links that are given by their targets.
spec fn has_added_to(
  before: [Header],
  after: [Header],
  targets: [Slot],
  size: Int,
  change: Int,
) -> Bool {
  only_recounted(before, after) and every slot: Slot {
    has_changed_count(before, after, slot, targets.count_of(slot), size, change)
  }
}

spec fn has_changed_count(
  before: [Header],
  after: [Header],
  slot: Slot,
  links: Int,
  size: Int,
  change: Int,
) -> Bool {
  if slot >= before.size or slot >= after.size { return links == 0 }
  after[slot].count == before[slot].count + links * change
    and (links == 0 or before[slot].position < size)
}

spec fn only_recounted(before: [Header], after: [Header]) -> Bool {
  after.size == before.size and every slot, header in before {
    after[slot] == Header { ..header, count: after[slot].count }
  }
}
