// Finds the objects in a group that no outside holder can reach.
//
// A group is a range of positions in the ledger's order. The search needs no memory beyond each
// header's scratch word, which first counts the links from inside the group, and then holds either
// a mark or a link in a stack. It never writes to a count, so there's nothing to restore.

part of ledger

// The mark of an object that the scan has gone past, and that nothing has reached so far.
const passed_over: u32 = max_slots

// Moves the objects that have an outside holder, and all that they reach, to the front of the group
// start..end. Returns the position where the rest begin. No object may be dying, since that uses
// its scratch word.
pub fn Ledger.separate(edit self, graph: any Graph, start: Size, end: Size) -> Size {
  require start <= end <= @size(), @dying_size == 0

  // These are only tested, since a proof would have to see through the user's each_link.
  tested claim same_counts(old @headers, @headers) and stays_cleaned(old @headers, @headers)

  @count_inside_links(graph, start, end)
  unreachable = @mark_unreachable(graph, start, end)
  if unreachable > 0 { @move_marked_to_back(start, end) }
  end - unreachable
}

fn Ledger.count_inside_links(edit self, graph: any Graph, start: Size, end: Size) {
  for slot in @order[start..end] {
    graph.each_target(slot, target => {
      edit header = @headers[target]
      if start <= header.position < end { header.scratch += 1 }
    })
  }
}

// Leaves the scratch word of each unreachable object as `passed_over`, and the others as 0. Returns
// the number that are unreachable.
fn Ledger.mark_unreachable(edit self, graph: any Graph, start: Size, end: Size) -> Size {
  var unreachable = 0
  for scan in start..end {
    var top = @order[scan]
    if @headers[top].remainder() == 0 {
      @headers[top].scratch = passed_over
      unreachable += 1
      continue
    }

    // The stack has the objects whose links are still to be followed.
    var stack_size = 1
    while stack_size > 0 {
      slot = top
      top = replace(edit @headers[slot].scratch, 0)
      stack_size -= 1
      graph.each_target(slot, target => {
        edit header = @headers[target]
        if header.position > scan {
          header.scratch = 0  // It will look held from outside when the scan gets there.
        } else if header.scratch == passed_over {
          header.scratch = replace(edit top, target)
          stack_size += 1
          unreachable -= 1
        }
      })
    }
  }

  unreachable
}

// The survivors keep their order, which is mostly their order in memory. Sorting them by when they
// were reached would save this pass, but made later collections several times slower.
fn Ledger.move_marked_to_back(edit self, start: Size, end: Size) {
  var boundary = start
  for position in start..end {
    if replace(edit @headers[@order[position]].scratch, 0) == passed_over { continue }
    @swap(boundary, position)
    boundary += 1
  }
}

// Returns what's left of the count without the links from inside the group.
fn Header.remainder(self) -> u32 {
  @count.checked_sub(@scratch) else panic("each_link visited a Ref twice, or one from another heap")
}
