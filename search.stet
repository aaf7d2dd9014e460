// Finds the objects in a group that no outside holder can reach.
//
// A group is a range of positions in the ledger's order. The search needs no memory beyond each
// header's scratch word, which first counts the links from inside the group, and then holds either
// a mark or a link in a stack. It never writes to a count, so there's nothing to restore.

part of ledger

// The mark of an object that the scan has gone past, and that nothing has reached so far.
const passed_over: u32 = max_slots

// Moves the objects that have an outside holder, and all that they reach, to the front of the group
// start..end. Returns the position where the rest begin. No object may be dying, since that uses
// its scratch word.
internal fn Ledger.separate(edit self, graph: any Graph, start: Size, end: Size) -> Size {
  require @round_end <= start <= end <= @size(), @dying_size == 0
  proved require @leaving is none
  spec seen = (old self).web(graph.links())
  spec members = (old self).slots(start, end)

  claim same_counts(old @headers, @headers) and stays_cleaned(old @headers, @headers)
  claim same_records(old @headers, @headers) and moved_within(old @headers, @headers, start, end)
  claim @ends == old @ends and @round_end == old @round_end and start <= result <= end

  // It keeps all that an outside holder reaches, and nothing else.
  claim every slot in members { (@position(slot) < result) == seen.reaches(members, slot) }
  claim seen.is_garbage(@slots(result, end))

  group = @order[start..end]
  count_inside_links(edit @headers, graph, group, start, proof_only(seen))
  unreachable = mark_unreachable(edit @headers, graph, group, start, proof_only(seen))
  if unreachable == 0 { return end }
  boundary = move_marked_to_back(edit @order, edit @headers, start, end)
  prove every slot in @order[boundary..end] {
    seen.remainder(@order[boundary..end], slot) == 0
  } by {
    web.links_from_part(seen, @order[boundary..end], members, slot)
  }

  boundary
}

fn count_inside_links(
  edit headers: [Header],
  graph: any Graph,
  group: [Slot],
  start: Size,
  seen: ProofOnly<Web>,
) {
  proved require seen.links == graph.links()
  proved require every header in headers { header.position < start or header.scratch == 0 }
  claim has_counted(old headers, headers, seen, group, start, group, [])

  for done, slot in group {
    invariant has_counted(old headers, headers, seen, group, start, group[..done], [])

    spec var visited: List<Slot> = []
    graph.each_target(slot, target => {
      invariant has_counted(old headers, headers, seen, group, start, group[..done], visited)

      edit header = headers[target]
      if start <= header.position < start + group.size { header.scratch += 1 }
      spec visited = visited + [target]
    })

    prove visited == graph.links()[slot]
  }
}

// Leaves the scratch word of each unreachable object as `passed_over`, and the others as 0. Returns
// the number that are unreachable.
fn mark_unreachable(
  edit headers: [Header],
  graph: any Graph,
  group: [Slot],
  start: Size,
  seen: ProofOnly<Web>,
) -> Size {
  proved require seen.links == graph.links() and is_group(headers, seen, group, start)
  proved require has_counted(headers, headers, seen, group, start, group, [])
  claim only_scratched(old headers, headers, start) and has_marked(headers, seen, group, start)
  claim if result == 0 {
    every header in headers { header.position < start or header.scratch == 0 }
  }

  var unreachable = 0
  spec var progress = Progress { before: headers, seen, group, start }
  for scan, first in group {
    invariant progress.is_of(old headers, seen, group, start, scan) and progress.stack.is_empty()
    invariant progress.describes(headers, unreachable, [])

    spec progress.scanned += 1
    if headers[first].remainder() == 0 {
      headers[first].scratch = passed_over
      unreachable += 1
      spec progress.lost = progress.lost.with_key(first)
      continue
    }

    proof if seen.remainder(group, first) > 0 { web.held_is_reached(seen, group, first) }

    // The stack has the objects whose links are still to be followed.
    var top = first, stack_size = 1
    spec progress.stack = [first]
    while stack_size > 0 {
      invariant progress.is_of(old headers, seen, group, start, scan + 1)
      invariant progress.describes(headers, unreachable, [])
      invariant progress.has_stack(headers, top, stack_size)

      slot = top
      top = replace(edit headers[slot].scratch, 0)
      stack_size -= 1
      spec progress.stack = progress.stack[..stack_size]
      spec var visited: List<Slot> = []
      graph.each_target(slot, target => {
        invariant progress.is_of(old headers, seen, group, start, scan + 1)
        invariant progress.describes(headers, unreachable, [slot])
        invariant progress.has_stack(headers, top, stack_size) and progress.keeps(headers, visited)

        spec visited = visited + [target]
        proof if group.has(target) { web.target_is_reached(seen, group, slot, target) }
        edit header = headers[target]
        if header.position > start + scan {
          header.scratch = 0  // It will look held from outside when the scan gets there.
        } else if header.scratch == passed_over and header.position >= start {
          header.scratch = replace(edit top, target)
          stack_size += 1
          unreachable -= 1
          spec progress.lost = progress.lost.without(target)
          spec progress.stack = progress.stack + [target]
        }
      })

      prove visited == graph.links()[slot]
    }
  }

  proof web.closed_off_is_unreached(seen, group, progress.lost)
  unreachable
}

// Returns the position of the first marked object.
//
// The survivors keep their order, which is mostly their order in memory. Sorting them by when they
// were reached would save this pass, but made later collections several times slower.
fn move_marked_to_back(edit order: [Slot], edit headers: [Header], start: Size, end: Size) -> Size {
  proved require positions_agree(order, headers) and start <= end <= order.size <= max_slots
  claim positions_agree(order, headers) and start <= result <= end
  claim has_sorted(old headers, headers, start, result, end)

  var boundary = start
  for position in start..end {
    invariant positions_agree(order, headers) and start <= boundary <= position

    // The marked objects that the loop has passed are at boundary..position.
    invariant has_sorted(old headers, headers, start, boundary, position)

    if replace(edit headers[order[position]].scratch, 0) == passed_over { continue }
    swap_places(edit order, edit headers, boundary, position)
    boundary += 1
  }

  boundary
}

// Returns what's left of the count without the links from inside the group.
fn Header.remainder(self) -> u32 {
  @count.checked_sub(@scratch) else panic("each_link visited a Ref twice, or one from another heap")
}
