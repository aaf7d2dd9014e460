// What's true partway through each pass of the search.

part of ledger

// The objects before `start` may be in a round, so their scratch words are left alone.
spec fn only_scratched(before: [Header], after: [Header], start: Int) -> Bool {
  after.size == before.size and every slot, header in before {
    after[slot] == Header { ..header, scratch: after[slot].scratch }
      and (header.position >= start or after[slot].scratch == header.scratch)
  }
}

// The group is the slots at the positions from `start` on, and none of their counts is zero.
spec fn is_group(headers: [Header], seen: Web, group: [Slot], start: Int) -> Bool {
  headers.size <= max_slots
    and (every i, slot in group {
      slot < headers.size
        and headers[slot].position == start + i
        and headers[slot].count == seen.count(slot)
        and headers[slot].count > 0
    })
    and every slot, header in headers {
      if start <= header.position < start + group.size { group[header.position - start] == slot }
    }
}

// Each member's scratch word counts its links from the sources that are done, and the ones that
// have been visited from the next.
spec fn has_counted(
  before: [Header],
  headers: [Header],
  seen: Web,
  group: [Slot],
  start: Int,
  done: [Slot],
  visited: [Slot],
) -> Bool {
  only_scratched(before, headers, start) and every slot: Slot {
    if slot < headers.size and headers[slot].position >= start {
      is_member = headers[slot].position < start + group.size
      headers[slot].scratch
        == if is_member { seen.links_from(done, slot) + visited.count_of(slot) } else { 0 }
    }
  }
}

// How far the marking pass has got.
spec data Progress {
  before: List<Header>,
  seen: Web,
  group: List<Slot>,
  start: Int,
  scanned: Int = 0,
  lost: SpecSet<Slot> = SpecSet<Slot>(),  // The objects that are marked as passed over.
  stack: List<Slot> = [],
}

spec fn Progress.is_of(
  self,
  before: [Header],
  seen: Web,
  group: [Slot],
  start: Int,
  scanned: Int,
) -> Bool {
  @before == before
    and identical(@seen, seen)
    and @group == group
    and @start == start
    and @scanned == scanned
}

spec fn Progress.has_scanned(self, header: Header) -> Bool {
  @start <= header.position < @start + @scanned
}

// Each object that has been scanned is lost, or is waiting for its links to be followed, or has had
// all of its targets kept. `following` has the one that's partway through that, if any.
spec fn Progress.describes(self, headers: [Header], unreachable: Int, following: [Slot]) -> Bool {
  only_scratched(@before, headers, @start)
    and unreachable == @lost.size()
    and (every slot: Slot {
      if slot < headers.size { @explains(slot, headers[slot]) } else { not @lost.has(slot) }
    })
    and every i, slot in @group {
      i >= @scanned
        or @lost.has(slot)
        or @stack.has(slot)
        or following.has(slot)
        or @keeps(headers, @seen.targets(slot))
    }
}

// What an object's scratch word means.
spec fn Progress.explains(self, slot: Slot, header: Header) -> Bool {
  scratch = header.scratch
  if @lost.has(slot) {
    return @has_scanned(header) and scratch == passed_over and @seen.remainder(@group, slot) == 0
  }

  if header.position < @start { return true }
  if header.position >= @start + @group.size { return scratch == 0 }
  is_reached = @seen.reaches(@group, slot)
  if @has_scanned(header) {
    is_reached and scratch != passed_over and (scratch == 0 or @stack.has(slot))
  } else {
    scratch == @seen.links_from(@group, slot) or (scratch == 0 and is_reached)
  }
}

spec fn Progress.has_stack(self, headers: [Header], top: Slot, size: Int) -> Bool {
  @stack.size == size
    and is_threaded(headers, top, @stack)
    and top != passed_over
    and every slot in @stack { @has_scanned(headers[slot]) and not @lost.has(slot) }
}

// None of these is lost, or will be when the scan gets to it.
spec fn Progress.keeps(self, headers: [Header], slots: [Slot]) -> Bool {
  every slot in slots {
    slot < headers.size
      and not @lost.has(slot)
      and (headers[slot].position < @start + @scanned or headers[slot].scratch == 0)
  }
}

// Just the unreachable members are marked. They have no outside holder, and no link from the rest.
spec fn has_marked(headers: [Header], seen: Web, group: [Slot], start: Int) -> Bool {
  (every header in headers { header.position < start + group.size or header.scratch == 0 })
    and every slot in group {
      slot < headers.size
        and if seen.reaches(group, slot) {
          headers[slot].scratch == 0 and every target in seen.targets(slot) {
            target < headers.size
              and (headers[target].position < start or headers[target].scratch == 0)
          }
        } else {
          headers[slot].scratch == passed_over and seen.remainder(group, slot) == 0
        }
    }
}

// The objects at start..end have lost their marks, and those that had one are now at boundary..end.
spec fn has_sorted(
  before: [Header],
  headers: [Header],
  start: Int,
  boundary: Int,
  end: Int,
) -> Bool {
  same_records(before, headers)
    and moved_within(before, headers, start, end)
    and every slot, was in before {
      if start <= was.position < end {
        headers[slot].scratch == 0
          and (headers[slot].position >= boundary) == (was.scratch == passed_over)
      } else {
        headers[slot].scratch == was.scratch
      }
    }
}
