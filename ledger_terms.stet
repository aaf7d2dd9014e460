// The terms in which the ledger's claims are written. None of this is compiled.

part of ledger

// What the ledger records about one object.
pub spec data Entry { zone: Zone, count: Int, is_cleaned: Bool }

// A vacant slot has no entry, and nor does a hole.
pub spec fn Ledger.entry(self, slot: Int) -> Entry? {
  zone = try @zone(slot)
  Entry { zone, count: @headers[slot].count, is_cleaned: @headers[slot].is_cleaned }
}

pub spec fn Ledger.zone(self, slot: Int) -> Zone? {
  is_object = 0 <= slot < @headers.size and not @headers[slot].is_hole
  if is_object { zone_at(@ends, @headers[slot].position) } else { none }
}

// The number of slots, whether or not they're in use.
pub spec fn Ledger.capacity(self) -> Int { @headers.size }

pub spec fn Ledger.slots(self, start: Int, end: Int) -> [Slot] {
  require 0 <= start <= end <= @size()

  @order[start..end]
}

pub spec fn Ledger.cleaned_slots(self) -> [Slot] { @slots(@start(:cleaned), @end(:cleaned)) }

pub spec fn Ledger.held_slots(self, seen: Web) -> [Slot] {
  @slots(0, @size()).filter(slot => seen.holders(slot) > 0)
}

// The garbage that a collection has found, whether or not it has been cleaned up yet.
pub spec fn Ledger.found_garbage(self) -> [Slot] { @slots(@start(:cleaned), @end(:condemned)) }

pub spec fn Ledger.has_only_marked(self, before: Ledger, slot: Slot) -> Bool {
  @order == before.order
    and @ends == before.ends
    and @dying_size == before.dying_size
    and @keeps_others(before, slot)
}

// The objects at start..end have only changed places, and the older zones now end at the boundary.
pub spec fn Ledger.has_promoted(self, before: Ledger, start: Int, boundary: Int, end: Int) -> Bool {
  same_records(before.headers, @headers)
    and moved_within(before.headers, @headers, start, end)
    and @end(:middle) == boundary
    and @round_end == before.round_end
    and @size() == before.size()
    and @end(:cleaned) == max(before.end(:cleaned), boundary)
    and @end(:condemned) == max(before.end(:condemned), boundary)
}

spec fn Ledger.live_count(self, slot: Slot) -> Int { @entry(slot)?.count else 0 }

pub spec fn Ledger.web(self, links: [List<Slot>]) -> Web { Web { counts: @counts(), links } }

spec fn Ledger.counts(self) -> [Int] {
  @headers.map(header => if header.position < @size() { Int(header.count) } else { 0 })
}

pub spec fn Ledger.keeps_others(self, before: Ledger, changed: Slot) -> Bool {
  every slot: Slot { slot == changed or @entry(slot) == before.entry(slot) }
}

// Each object has the same zone, count and record of its cleanup call, and none is dying.
pub spec fn Ledger.keeps_entries(self, before: Ledger) -> Bool {
  @keeps_objects(before) and every slot: Slot { @entry(slot) == before.entry(slot) }
}

// The same, except that objects may have changed zones.
pub spec fn Ledger.keeps_objects(self, before: Ledger) -> Bool {
  @is_settled()
    and @capacity() == before.capacity()
    and @counts() == before.counts()
    and every slot: Slot {
      (@zone(slot) is none) == (before.zone(slot) is none)
        and @is_cleaned(slot) == before.is_cleaned(slot)
    }
}

// Only the line between the oldest and middle generations has changed, and who's on each side of
// it.
pub spec fn Ledger.has_aged(self, before: Ledger) -> Bool {
  @found_garbage() == before.found_garbage()
    and @counts() == before.counts()
    and @capacity() == before.capacity()
    and @leaving == before.leaving
    and @dying_size == before.dying_size
    and every slot: Slot {
      @is_cleaned(slot) == before.is_cleaned(slot)
        and (@zone(slot) == before.zone(slot)
          or (@zone(slot) == :oldest and before.zone(slot) == :middle))
    }
}

pub spec fn Ledger.is_dying(self, slot: Slot) -> Bool {
  slot < @headers.size and @headers[slot].is_dying
}

pub spec fn Ledger.is_cleaned(self, slot: Slot) -> Bool {
  @entry(slot) is some(entry) and entry.is_cleaned
}

pub spec fn Ledger.cleaned_are_marked(self) -> Bool {
  every slot: Slot {
    if @zone(slot) == :cleaned { @is_cleaned(slot) }
  }
}

// Nothing is waiting to be freed.
pub spec fn Ledger.is_settled(self) -> Bool { @dying_size == 0 and @leaving is none }

// Each object is in one of the three generations.
pub spec fn Ledger.has_no_garbage_zones(self) -> Bool {
  every slot: Slot { @zone(slot) != :cleaned and @zone(slot) != :condemned }
}

// An object that was in this slot is still in its zone, and any new one is young.
pub spec fn Ledger.stays(self, before: Ledger, slot: Slot) -> Bool {
  if before.zone(slot) is none { return @zone(slot) is none or @zone(slot) == :young }
  @zone(slot) == before.zone(slot) and (@is_cleaned(slot) or not before.is_cleaned(slot))
}

// There's one more object, which is the newest, and has one reference.
pub spec fn Ledger.has_added(self, before: Ledger, slot: Slot) -> Bool {
  before.entry(slot) is none
    and @entry(slot) == Entry { zone: :young, count: 1, is_cleaned: false }
    and @keeps_others(before, slot)
    and @start(:young) < @size()
    and @slot_at(@size() - 1) == slot
    and not @is_dying(slot)
    and slot <= before.capacity()
    and @capacity() == max(before.capacity(), slot + 1)
    and @leaving == before.leaving
    and @dying_size == before.dying_size
}

// Only counts have changed, along with which objects are dying.
pub spec fn Ledger.has_only_recounted(self, before: Ledger) -> Bool {
  @order == before.order
    and @ends == before.ends
    and @leaving == before.leaving
    and @headers.size == before.headers.size
    and every slot, header in before.headers {
      @headers[slot].position == header.position
        and @headers[slot].is_cleaned == header.is_cleaned
        and @headers[slot].is_hole == header.is_hole
    }
}

// The same, and each count has gone down by one for each time that it's among the targets.
pub spec fn Ledger.has_released(self, before: Ledger, targets: [Slot]) -> Bool {
  @has_only_recounted(before) and every slot: Slot {
    @live_count(slot) == before.live_count(slot) - targets.count_of(slot)
  }
}

// The same for the links from some sources, and then some more targets, except that the objects in
// the cleaned zone haven't changed at all.
pub spec fn Ledger.has_released_outside_cleaned(
  self,
  before: Ledger,
  seen: Web,
  sources: [Slot],
  targets: [Slot],
) -> Bool {
  @has_only_recounted(before) and every slot: Slot {
    if before.zone(slot) == :cleaned {
      @headers[slot] == before.headers[slot]
    } else {
      @live_count(slot)
        == before.live_count(slot) - seen.links_from(sources, slot) - targets.count_of(slot)
    }
  }
}

// The scratch words lead from the top of a stack to its bottom, and pass no slot twice.
spec fn is_threaded(headers: [Header], top: Slot, stack: [Slot]) -> Bool {
  (every slot in stack { slot < headers.size })
    and (stack.size == 0 or stack[stack.size - 1] == top)
    and (every i in 1..stack.size { headers[stack[i]].scratch == stack[i - 1] })
    and every j in 0..stack.size {
      every i in 0..j { stack[i] != stack[j] }
    }
}

spec fn zone_at(ends: [Size; zone_count], position: Int) -> Zone? {
  if position < ends[Int(Zone.oldest)] { return :oldest }
  if position < ends[Int(Zone.middle)] { return :middle }
  if position < ends[Int(Zone.cleaned)] { return :cleaned }
  if position < ends[Int(Zone.condemned)] { return :condemned }
  if position < ends[Int(Zone.young)] { return :young }
  none
}

// Each slot that isn't retired is in the order once, where its header says.
spec fn positions_agree(order: [Slot], headers: [Header]) -> Bool {
  (every position, slot in order { slot < headers.size and headers[slot].position == position })
    and every slot, header in headers {
      header.position == retired
        or (header.position < order.size and order[header.position] == slot)
    }
}

spec fn only_moved(before: [Header], after: [Header]) -> Bool {
  after.size == before.size and every slot, header in before {
    after[slot] == Header { ..header, position: after[slot].position }
  }
}

// Only positions and scratch words differ.
spec fn same_records(before: [Header], after: [Header]) -> Bool {
  after.size == before.size and every slot, header in before {
    after[slot] == Header { ..header, position: after[slot].position, scratch: after[slot].scratch }
  }
}

// The slots at start..end have changed places among themselves, and no others have moved.
spec fn moved_within(before: [Header], after: [Header], start: Int, end: Int) -> Bool {
  after.size == before.size and every slot, header in before {
    position = after[slot].position
    if start <= header.position < end {
      start <= position < end
    } else {
      position == header.position
    }
  }
}

spec fn same_counts(before: [Header], after: [Header]) -> Bool {
  after.size == before.size and every slot, header in before { after[slot].count == header.count }
}

spec fn stays_cleaned(before: [Header], after: [Header]) -> Bool {
  after.size == before.size and every slot, header in before {
    if header.is_cleaned { after[slot].is_cleaned }
  }
}

spec fn others_are_unchanged(before: [Header], after: [Header], changed: Slot) -> Bool {
  after.size >= before.size
    and every slot, header in before { slot == changed or after[slot] == header }
}
