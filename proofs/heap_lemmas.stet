part of cycles

// An object that was freed has no count. So if the holders are the same, it had none of those, and
// no survivor links to it.
proof fn freeing_spares<T: Object>(before: Heap<T>, after: Heap<T>, seen: Web) {
  require seen.links == before.web().links, after.has_only_freed(before)
  require every slot: Slot {
    own_holders(after.web(), after.effects, slot) == own_holders(seen, before.effects, slot)
  }

  claim after.spares(before, seen)

  if after.is_quiet_since(before) and seen.counts_all_links() {
    prove every slot: Slot {
      if after.web().count(slot) > 0 { after.web().targets(slot) == seen.targets(slot) }
    } by {
      prove after.has(Id { slot, version: after.cells[slot].version })
    }

    web.reached_keep_counts(seen, after.web(), before.group(:oldest))
    prove every id: Id {
      if before.has(id) and after.web().count(id.slot) > 0 { after.has(id) }
    } by {
      prove after.has(Id { slot: id.slot, version: after.cells[id.slot].version })
    }
  }
}
