// What the heap knows about each object, apart from its value: its count, and its place in one list
// of all the slots.

part ledger_terms, ledger_round, search, census, proofs/search_invariants, proofs/census_invariants

import ./web { Web }

// The number of the place where an object is stored.
pub type Slot = u32

// This leaves one u32 that's no slot's number, for the search to use as a mark.
const max_slots = 0xffff_ffff

// The position of a slot that has left the order for good.
const retired: u32 = max_slots

// The parts of the ledger's order, from first to last. Older objects come first, so a generation
// and all the younger ones make one range, and moving a boundary promotes many objects at once.
//
// Two zones are empty except during a collection or a step. Its garbage is `condemned` at first,
// and becomes `cleaned` one object at a time, as the cleanup calls are made. Before that, a step
// borrows the empty `cleaned` zone for the suspects that it's about to search, since they have to
// be side by side. None of those is left there once the search has sorted them.
pub type Zone = oldest | middle | cleaned | condemned | young

const zone_count = Zone.all.size

// The links among the objects.
pub trait Graph {
  each_target(self, slot: Slot, visit: fn(Slot))

  // What each_target visits, for every slot.
  spec links(self) -> [List<Slot>]
}

type Header {
  count: u32,
  position: u32,  // Where this slot is in the ledger's order.

  // The one word of scratch space, which is 0 when it's not in use. In a search or a round, it
  // counts the links that come from inside the group. In a dying object, it's the slot of the next
  // one.
  scratch: u32 = 0,

  // A cleanup call can retain and release a dying object, which mustn't be stacked a second time.
  is_dying: Bool = false,
  is_cleaned: Bool = false,

  // The object was freed while it was in a round, and its slot is keeping its place there.
  is_hole: Bool = false,

  // The round has put this slot first in a structure. A hole has to keep this too.
  starts_structure: Bool = false,
}

pub type Ledger {
  headers: List<Header> = [],

  // The slots that are in use, zone by zone, followed by the vacant ones.
  order: List<Slot> = [],
  ends: [Size; zone_count] = [0; zone_count],

  // The sum of the objects' counts.
  pub readonly references: Size = 0,

  // A step charges for the objects that are freed as their counts reach zero, and learns their
  // number from how much this rises while it judges a structure. Each call of `remove` adds one.
  pub readonly removals: Size = 0,

  // Where the slots that are in a round end, and how many of them are holes. With no round, both
  // are 0.
  pub readonly round_end: Size = 0,
  pub readonly holes: Size = 0,

  // A stack of the objects whose counts have reached zero. It's threaded through their headers, so
  // that freeing a long chain needs neither recursion nor memory.
  dying_top: Slot = 0,
  dying_size: Size = 0,

  // What's on that stack, from the bottom up, and the dying object that was last taken off it.
  stacked: ProofOnly<List<Slot>> = proof_only([]),
  pub readonly leaving: ProofOnly<Slot?> = proof_only(none),
}
  // The zones follow each other.
  claim @end(:oldest) <= @end(:middle) <= @end(:cleaned) <= @end(:condemned) <= @end(:young)
  claim @end(:young) <= @order.size <= @headers.size <= max_slots
  claim positions_agree(@order, @headers)

  // A round is part of the oldest zone, and has all the holes.
  claim @round_end <= @end(:oldest)
  claim every header in @headers {
    if header.is_hole {
      header.position < @round_end and header.count == 0 and header.is_dying
    }
  }

  // The stack has each dying object once, apart from the one that's leaving.
  claim @stacked.size == @dying_size and is_threaded(@headers, @dying_top, @stacked)
  claim every slot in @stacked { @zone(slot) is not none and @headers[slot].is_dying }
  claim if @leaving is some(slot) {
    @zone(slot) is not none and @headers[slot].is_dying and not @stacked.has(slot)
  }

  claim every slot, header in @headers {
    if header.position < @size() and header.is_dying and not header.is_hole {
      @stacked.has(u32(slot)) or @leaving == u32(slot)
    }
  }

  // Only the objects on the stack or in a round use their scratch words between searches.
  claim every slot, header in @headers {
    header.scratch == 0 or @stacked.has(u32(slot)) or header.position < @round_end
  }

  // No object whose count has reached zero is forgotten.
  claim every header in @headers {
    if header.position < @size() and header.count == 0 { header.is_dying }
  }

  claim every pub method except [next_dying, remove, revive] { @leaving == old @leaving }
  claim every pub method except [add] { @capacity() == (old self).capacity() }
  claim every pub method except [decrement, next_dying] { @dying_size == old @dying_size }

  // Promoting and removing objects change no count.
  claim every pub method except [add, increment, decrement, separate] {
    same_counts(old @headers, @headers)
  }

  // Only these change which objects there are, or their counts.
  claim every pub method except [add, increment, decrement, remove, remove_cleaned, retire_newest] {
    @counts() == (old self).counts()
  }

  // Only reusing a slot forgets that its cleanup call was made.
  claim every pub method except [add, separate] { stays_cleaned(old @headers, @headers) }

pub fn Ledger.new() -> Ledger { Ledger {} }
pub fn Ledger.count(self, slot: Slot) -> u32 { @headers[slot].count }
pub fn Ledger.position(self, slot: Slot) -> Size { @headers[slot].position }
pub fn Ledger.slot_at(self, position: Int) -> Slot { @order[position] }

// This includes any holes.
pub fn Ledger.size(self) -> Size { @end(:young) }
pub fn Ledger.end(self, zone: Zone) -> Size { @ends[Int(zone)] }

pub fn Ledger.start(self, zone: Zone) -> Size {
  if zone is :oldest { 0 } else { @ends[Int(zone) - 1] }
}

// Makes a zone end where a collection's survivors do. If it's the oldest, none are left in the
// middle one.
pub fn Ledger.promote(edit self, zone: Zone, boundary: Size) {
  require zone is :oldest | :middle, @start(zone) <= boundary <= @size(), @round_end <= boundary

  @ends[Int(zone)] = boundary
  @ends[Int(Zone.middle)] = boundary
  @ends[Int(Zone.cleaned)] = max(@ends[Int(Zone.cleaned)], boundary)
  @ends[Int(Zone.condemned)] = max(@ends[Int(Zone.condemned)], boundary)
}

// Returns the slot for a new, young object, whose count is 1.
pub fn Ledger.add(edit self) -> Slot {
  claim @count(result) == 1 and not @headers[result].is_cleaned
  claim others_are_unchanged(old @headers, @headers, result)
  claim @has_added(old self, result)

  position = @size()
  header = Header { count: 1, position: u32(position) }
  if position == @order.size {
    if @headers.size == max_slots { panic("the heap has no slots left") }
    @order.push(u32(@headers.size))
    @headers.push(header)
  }

  slot = @order[position]
  @headers[slot] = header
  @ends[Int(Zone.young)] += 1
  @references += 1
  slot
}

// Makes a slot vacant, or a hole if it's in a round. A vacant one crosses each later zone by
// changing places with that zone's last object.
//
// A method that has a `proved require` is `internal`. If it were `pub`, each user's release would
// have to prove that, and with it most of the package's claims.
internal fn Ledger.remove(edit self, slot: Slot) {
  proved require @leaving == slot and @count(slot) == 0
  claim @entry(slot) is none and @keeps_others(old self, slot) and @leaving is none
  claim @round_end == old @round_end

  var position = @position(slot)
  is_young = position >= @start(:young)
  @removals += 1
  @leaving = proof_only(none)

  // Most objects die young, and this saves them the tests for the other zones.
  if is_young {
    @ends[Int(Zone.young)] -= 1
    swap_places(edit @order, edit @headers, position, @ends[Int(Zone.young)])
    return
  }

  if position < @round_end {
    @headers[slot].is_hole = true
    @holes += 1
    return
  }

  for zone in 0..zone_count {
    invariant @order.size == old @order.size and @headers[slot].position == position

    // The zones still follow each other.
    invariant @ends[0] <= @ends[1] <= @ends[2] <= @ends[3] <= @ends[4] <= @order.size
    invariant zone == 0 or position >= @ends[zone - 1]
    invariant @round_end <= position and @round_end <= @ends[0]
    invariant every other in 0..@headers.size {
      other == slot
        or zone_at(@ends, @headers[other].position)
          == zone_at(old @ends, (old @headers)[other].position)
    }

    if position >= @ends[zone] { continue }
    @ends[zone] -= 1
    swap_places(edit @order, edit @headers, position, @ends[zone])
    position = @ends[zone]
  }
}

// Condemns the objects between those that have just been promoted and the end of their group.
pub fn Ledger.condemn_rest(edit self, end: Size) {
  require @end(:middle) <= end <= @size()

  @ends[Int(Zone.cleaned)] = @end(:middle)
  @ends[Int(Zone.condemned)] = end
}

// Moves one condemned object to the cleaned zone. A loop over positions could miss one, since the
// order changes whenever an object is freed.
pub fn Ledger.next_condemned(edit self) -> Slot? {
  claim if result is some(slot) {
    (old self).zone(slot) == :condemned
      and @zone(slot) == :cleaned
      and @keeps_others(old self, slot)
  } else {
    identical(self, old self) and every slot: Slot { @zone(slot) != :condemned }
  }

  position = @start(:condemned)
  if position == @end(:condemned) { return none }
  @ends[Int(Zone.cleaned)] += 1
  @order[position]
}

// Records that an object's cleanup call is being made. Returns false if it already has been.
pub fn Ledger.mark_cleaned(edit self, slot: Slot) -> Bool {
  claim result != (old @headers)[slot].is_cleaned and @headers[slot].is_cleaned
  claim others_are_unchanged(old @headers, @headers, slot)
  claim @zone(slot) == (old self).zone(slot) and @keeps_others(old self, slot)

  not replace(edit @headers[slot].is_cleaned, true)
}

// Makes all the cleaned slots vacant. Any young objects, which cleanup calls made, fill the gap.
internal fn Ledger.remove_cleaned(edit self) {
  require @end(:cleaned) == @end(:condemned)
  proved require every slot: Slot {
    if @zone(slot) == :cleaned { not @is_dying(slot) }
  }

  claim every slot: Slot {
    @entry(slot) == if (old self).zone(slot) == :cleaned { none } else { (old self).entry(slot) }
  }

  start = @start(:cleaned)
  end = @end(:cleaned)
  size = @size()
  @references -= @order[start..end].sum(slot => Int(@count(slot)))
  for offset in 0..min(end - start, size - end) {
    // The first `offset` cleaned objects have changed places with as many of the last young ones.
    invariant positions_agree(@order, @headers) and only_moved(old @headers, @headers)
    invariant every slot, header in old @headers {
      was = header.position
      is_swapped = start <= was < start + offset or size - offset <= was < size
      @headers[slot].position == if is_swapped { start + size - 1 - was } else { was }
    }

    swap_places(edit @order, edit @headers, start + offset, size - 1 - offset)
  }

  @ends[Int(Zone.cleaned)] = start
  @ends[Int(Zone.condemned)] = start
  @ends[Int(Zone.young)] = start + size - end
}

// Takes back the slot that `add` has just returned, and never offers it again.
internal fn Ledger.retire_newest(edit self) {
  require @start(:young) < @size()
  proved require not @is_dying(@slot_at(@size() - 1))
  spec newest = (old self).slot_at((old self).size() - 1)

  claim @entry(newest) is none and @keeps_others(old self, newest)

  slot = @order[@size() - 1]
  @ends[Int(Zone.young)] -= 1
  swap_places(edit @order, edit @headers, @ends[Int(Zone.young)], @order.size - 1)
  _ = @order.pop()
  @headers[slot].position = retired
  @references -= @count(slot)
}

fn swap_places(edit order: [Slot], edit headers: [Header], first: Int, second: Int) {
  if first == second { return }
  order.swap(first, second)
  headers[order[first]].position = u32(first)
  headers[order[second]].position = u32(second)
}

internal fn Ledger.increment(edit self, slot: Slot) {
  proved require @zone(slot) is not none
  claim @count(slot) == (old self).count(slot) + 1
  claim others_are_unchanged(old @headers, @headers, slot)
  claim @zone(slot) == (old self).zone(slot) and @keeps_others(old self, slot)

  @headers[slot].count += 1
  @references += 1
}

// Lowers a count. If that leaves it at zero, `next_dying` will return the slot.
pub fn Ledger.decrement(edit self, slot: Slot) {
  require @position(slot) < @size()
  claim @count(slot) == (old self).count(slot) - 1
  claim others_are_unchanged(old @headers, @headers, slot)
  claim @zone(slot) == (old self).zone(slot) and @keeps_others(old self, slot)

  @references -= 1
  edit header = @headers[slot]
  header.count -= 1
  if header.count > 0 or header.is_dying { return }
  header.is_dying = true
  header.scratch = @dying_top
  @dying_top = slot
  @dying_size += 1
  @stacked = proof_only(@stacked + [slot])
}

pub fn Ledger.has_dying(self) -> Bool { @dying_size > 0 }

// The caller has to pass the slot on to either `remove` or `revive`.
internal fn Ledger.next_dying(edit self) -> Slot? {
  proved require @leaving is none
  claim @leaving == result and (result is none) == not (old self).has_dying()
  claim if result is none { not @has_dying() }
  claim every slot: Slot { @entry(slot) == (old self).entry(slot) }

  if @dying_size == 0 { return none }
  slot = @dying_top
  @dying_top = replace(edit @headers[slot].scratch, 0)
  @dying_size -= 1
  @stacked = proof_only(@stacked[..@stacked.size - 1])
  @leaving = proof_only(slot)
  slot
}

internal fn Ledger.revive(edit self, slot: Slot) {
  proved require @leaving == slot and @count(slot) > 0
  claim @leaving is none and every other: Slot { @entry(other) == (old self).entry(other) }

  @headers[slot].is_dying = false
  @leaving = proof_only(none)
}
