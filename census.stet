// Finds how many outside holders each object has.
//
// This can be asked for during a round or in a cleanup call, when the scratch words are in use. So
// it takes the links out of the counts themselves, reads what's left, and puts them back.

part of ledger

// Returns an entry for each object that has outside holders, given its slot and their number.
internal fn Ledger.list_held<Item: Owned>(
  edit self,
  graph: any Graph,
  entry_for: pure fn(Slot, u32) -> Item,
) -> List<Item> {
  slots = @order[..@size()]
  add_links_to_counts(edit @headers, graph, slots, -1)

  var entries = List<Item>()
  entries.reserve_exact(slots.count(slot => @headers[slot].count > 0))
  for slot in slots {
    holders = @headers[slot].count
    if holders > 0 { entries.push(entry_for(slot, holders)) }
  }

  add_links_to_counts(edit @headers, graph, slots, 1)
  entries
}

// Changes each object's count by `change` for every link to it.
fn add_links_to_counts(edit headers: [Header], graph: any Graph, slots: [Slot], change: Int) {
  for slot in slots {
    if headers[slot].is_hole { continue }
    graph.each_target(slot, target => {
      edit header = headers[target]
      if header.position >= slots.size { panic("each_link visited a Ref that names no object") }
      header.count = u32.of(header.count + change)
        else panic("each_link visited a Ref twice, or one from another heap")
    })
  }
}
