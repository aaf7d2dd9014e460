// Finds the objects in a group that no outside holder can reach.
//
// A group is a range of positions in the ledger's order. The search sorts that range in place, and
// uses it as its queue too, so it needs no memory beyond each header's scratch word.

part of ledger

// Moves the objects that have an outside holder, and all that they reach, to the front of the group
// start..end. Returns the position where the rest begin. No object may be dying, since that uses
// its scratch word.
pub fn Ledger.separate(edit self, graph: any Graph, start: Size, end: Size) -> Size {
  require start <= end <= @size(), @dying_size == 0

  @count_inside_links(graph, start, end)
  @gather_reachable(graph, start, end)
}

fn Ledger.count_inside_links(edit self, graph: any Graph, start: Size, end: Size) {
  for slot in @order[start..end] {
    graph.each_target(slot, target => {
      edit header = @headers[target]
      if start <= header.position < end { header.scratch += 1 }
    })
  }
}

// Scans the group once, and leaves each scratch word at 0. The group is in four parts meanwhile:
//
//   start..traced    reachable, and their links have been followed
//   traced..reached  reachable, and waiting to have their links followed
//   reached..=scan   passed over, since nothing has reached them so far
//   after scan       not scanned yet
fn Ledger.gather_reachable(edit self, graph: any Graph, start: Size, end: Size) -> Size {
  var traced = start, reached = start
  for scan in start..end {
    if @headers[@order[scan]].take_remainder() == 0 { continue }
    @swap(reached, scan)
    reached += 1

    while traced < reached {
      slot = @order[traced]
      traced += 1
      graph.each_target(slot, target => {
        position = @headers[target].position
        if scan < position < end {
          // This makes it look held from outside when the scan gets there.
          @headers[target].scratch = 0
        } else if reached <= position <= scan {
          @swap(reached, position)
          reached += 1
        }
      })
    }
  }

  reached
}

// Returns what's left of the count without the links from inside the group, and forgets those.
fn Header.take_remainder(edit self) -> u32 {
  inside_links = replace(edit @scratch, 0)
  @count.checked_sub(inside_links)
    else panic("each_link visited a Ref twice, or one from another heap")
}
