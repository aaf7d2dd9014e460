// Finds how many outside holders each object has.
//
// This can be asked for during a round or in a cleanup call, when the scratch words are in use. So
// it takes the links out of the counts themselves, reads what's left, and puts them back.

part of ledger

// Returns an entry for each object that has outside holders, given its slot and their number.
internal fn Ledger.list_held<Item: Owned>(
  edit self,
  graph: any Graph,
  entry_for: pure fn(Slot, u32) -> Item,
) -> List<Item> {
  spec seen = (old self).web(graph.links())
  spec held = (old self).held_slots(seen)

  proved require graph.links().size == @capacity()
  proved require every slot, targets in graph.links() {
    targets.is_empty() or @zone(slot) is not none
  }

  claim identical(self, old self) and seen.counts_all_links()
  claim result.size == held.size and every index, slot in held {
    identical(result[index], entry_for(slot, u32(seen.holders(slot))))
  }

  slots = @order[..@size()]
  add_links_to_counts(edit @headers, graph, slots, -1, proof_only(seen))
  prove every slot: Slot {
    seen.links_from(slots, slot) == web.links_to(seen.links, slot)
  } by {
    web.links_from_all(seen, slots, slot)
  }

  prove every slot in slots { @headers[slot].count == seen.holders(slot) }

  var entries = List<Item>()
  entries.reserve_exact(slots.count(slot => @headers[slot].count > 0))
  for done, slot in slots {
    spec listed = slots[..done].filter(each => seen.holders(each) > 0)

    invariant entries.size == listed.size and every index, each in listed {
      identical(entries[index], entry_for(each, u32(seen.holders(each))))
    }

    holders = @headers[slot].count
    if holders > 0 { entries.push(entry_for(slot, holders)) }
  }

  add_links_to_counts(edit @headers, graph, slots, 1, proof_only(seen))
  entries
}

// Changes each object's count by `change` for every link to it.
fn add_links_to_counts(
  edit headers: [Header],
  graph: any Graph,
  slots: [Slot],
  change: Int,
  seen: ProofOnly<Web>,
) {
  proved require seen.links == graph.links()
  proved require every slot in slots {
    slot < headers.size and (seen.targets(slot).is_empty() or not headers[slot].is_hole)
  }

  claim has_added_links(old headers, headers, seen, slots, slots.size, change)

  for done, slot in slots {
    invariant has_added_links(old headers, headers, seen, slots[..done], slots.size, change)

    if not headers[slot].is_hole {
      add_to_targets(edit headers, graph, slot, slots.size, change)
    }
  }
}

// Does that for one object's links. The slots whose positions are below `size` are in use.
fn add_to_targets(edit headers: [Header], graph: any Graph, source: Slot, size: Size, change: Int) {
  claim has_added_to(old headers, headers, graph.links()[source], size, change)

  spec var visited: List<Slot> = []
  graph.each_target(source, target => {
    invariant has_added_to(old headers, headers, visited, size, change)

    spec visited = visited + [target]
    edit header = headers[target]
    if header.position >= size { panic("each_link visited a Ref that names no object") }
    header.count = u32.of(header.count + change)
      else panic("each_link visited a Ref twice, or one from another heap")
  })

  prove visited == graph.links()[source]
}
