// Finds the objects in a group that no outside holder can reach.
//
// A group is a range of positions in the ledger's order. The search needs no memory beyond each
// header's scratch word, which first counts the links from inside the group, and then holds either
// a mark or a link in a stack. It never writes to a count, so there's nothing to restore.

part of ledger

// The mark of an object that the scan has gone past, and that nothing has reached so far.
const passed_over: u32 = max_slots

// Moves the objects that have an outside holder, and all that they reach, to the front of the group
// start..end. Returns the position where the rest begin. No object may be dying, since that uses
// its scratch word.
pub fn Ledger.separate(edit self, graph: any Graph, start: Size, end: Size) -> Size {
  require start <= end <= @size(), @dying_size == 0

  claim same_counts(old @headers, @headers) and stays_cleaned(old @headers, @headers)
  claim same_records(old @headers, @headers) and moved_within(old @headers, @headers, start, end)
  claim @ends == old @ends and result <= end

  group = @order[start..end]
  count_inside_links(edit @headers, graph, group, start)
  unreachable = mark_unreachable(edit @headers, graph, group, start)
  if unreachable > 0 { move_marked_to_back(edit @order, edit @headers, start, end) }
  end - unreachable
}

fn count_inside_links(edit headers: [Header], graph: any Graph, group: [Slot], start: Size) {
  claim only_scratched(old headers, headers)

  for slot in group {
    invariant only_scratched(old headers, headers)

    graph.each_target(slot, target => {
      invariant only_scratched(old headers, headers)

      edit header = headers[target]
      if start <= header.position < start + group.size { header.scratch += 1 }
    })
  }
}

// Leaves the scratch word of each unreachable object as `passed_over`, and the others as 0. Returns
// the number that are unreachable.
fn mark_unreachable(edit headers: [Header], graph: any Graph, group: [Slot], start: Size) -> Size {
  claim only_scratched(old headers, headers)

  var unreachable = 0
  for scan, first in group {
    invariant only_scratched(old headers, headers)

    if headers[first].remainder() == 0 {
      headers[first].scratch = passed_over
      unreachable += 1
      continue
    }

    // The stack has the objects whose links are still to be followed.
    var top = first, stack_size = 1
    while stack_size > 0 {
      invariant only_scratched(old headers, headers)

      slot = top
      top = replace(edit headers[slot].scratch, 0)
      stack_size -= 1
      graph.each_target(slot, target => {
        invariant only_scratched(old headers, headers)

        edit header = headers[target]
        if header.position > start + scan {
          header.scratch = 0  // It will look held from outside when the scan gets there.
        } else if header.scratch == passed_over {
          header.scratch = replace(edit top, target)
          stack_size += 1
          unreachable -= 1
        }
      })
    }
  }

  unreachable
}

// The survivors keep their order, which is mostly their order in memory. Sorting them by when they
// were reached would save this pass, but made later collections several times slower.
fn move_marked_to_back(edit order: [Slot], edit headers: [Header], start: Size, end: Size) {
  proved require positions_agree(order, headers) and order.size <= max_slots
  claim positions_agree(order, headers)
  claim same_records(old headers, headers) and moved_within(old headers, headers, start, end)

  var boundary = start
  for position in start..end {
    invariant positions_agree(order, headers) and start <= boundary <= position
    invariant same_records(old headers, headers) and moved_within(old headers, headers, start, end)

    if replace(edit headers[order[position]].scratch, 0) == passed_over { continue }
    swap_places(edit order, edit headers, boundary, position)
    boundary += 1
  }
}

// Returns what's left of the count without the links from inside the group.
fn Header.remainder(self) -> u32 {
  @count.checked_sub(@scratch) else panic("each_link visited a Ref twice, or one from another heap")
}

spec fn only_scratched(before: [Header], after: [Header]) -> Bool {
  after.size == before.size and every slot, header in before {
    after[slot] == Header { ..header, scratch: after[slot].scratch }
  }
}
