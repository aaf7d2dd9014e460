// The ledger's side of a round, which is a full collection that's done in steps.
//
// The objects that a round hasn't finished with are the first `round_end` in the order. Only steps
// move them, so a round can keep its place, and what it has learned, as positions. When one of them
// is freed, its slot stays where it is as a hole, until the round has finished with it.

part of ledger

// Puts every object in the oldest generation, and in the round.
pub fn Ledger.start_round(edit self) {
  claim if (old self).is_settled() { @keeps_objects(old self) and @has_no_garbage_zones() }

  @promote(:oldest, @size())
  @round_end = @size()
}

pub fn Ledger.has_round(self) -> Bool { @round_end > 0 }
pub fn Ledger.is_hole(self, slot: Slot) -> Bool { @headers[slot].is_hole }
pub fn Ledger.starts_structure(self, slot: Slot) -> Bool { @headers[slot].starts_structure }

pub fn Ledger.set_starts_structure(edit self, slot: Slot, is_first: Bool) {
  claim if (old self).is_settled() { @keeps_entries(old self) }

  @headers[slot].starts_structure = is_first
}

pub fn Ledger.swap_in_round(edit self, first: Size, second: Size) {
  require first < @round_end, second < @round_end
  claim if (old self).is_settled() { @keeps_entries(old self) }

  swap_places(edit @order, edit @headers, first, second)
}

// Counts one link to a slot, if that's in the round.
//
// This is called from a closure, where a user's proofs couldn't meet a `proved require`.
pub fn Ledger.add_to_tally(edit self, slot: Slot) {
  require not @has_dying()
  claim if (old self).is_settled() { @keeps_entries(old self) }

  // There's no limit to how often the host can move one Ref ahead of the count.
  edit header = @headers[slot]
  if header.position < @round_end { header.scratch = header.scratch.saturating_add(1) }
}

internal fn Ledger.take_tally(edit self, slot: Slot) -> u32 {
  proved require @is_settled()
  claim @keeps_entries(old self)

  replace(edit @headers[slot].scratch, 0)
}

// Takes the last slot out of the round. An object stays in the oldest generation, and a hole
// becomes vacant.
internal fn Ledger.shrink_round(edit self) {
  require @round_end > 0
  proved require @is_settled()
  claim @keeps_entries(old self) and @round_end == old @round_end - 1

  @round_end -= 1
  slot = @order[@round_end]
  @headers[slot].scratch = 0
  if not replace(edit @headers[slot].is_hole, false) { return }
  @holes -= 1
  @leaving = proof_only(slot)
  @remove(slot)
}

internal fn Ledger.abandon_round(edit self) {
  proved require @is_settled()
  claim @keeps_entries(old self) and @round_end == 0

  while @round_end > 0 { @shrink_round() }
}

// Takes the round's objects from `start` on, and moves them to the cleaned zone to be searched.
// They are only suspects, and are there just because that zone is empty.
internal fn Ledger.set_aside(edit self, start: Size) {
  proved require @is_settled()
  claim @keeps_objects(old self)

  while @round_end > start {
    is_object = not @is_hole(@order[@round_end - 1])
    @shrink_round()
    if is_object { @set_aside_one(@round_end) }
  }
}

fn Ledger.set_aside_one(edit self, position: Size) {
  require @round_end <= position < @end(:oldest)
  claim if (old self).is_settled() { @keeps_objects(old self) }

  @ends[Int(Zone.oldest)] -= 1
  @ends[Int(Zone.middle)] -= 1
  swap_places(edit @order, edit @headers, position, @ends[Int(Zone.oldest)])
  swap_places(edit @order, edit @headers, @ends[Int(Zone.oldest)], @ends[Int(Zone.middle)])
}

// Moves the last few objects of the middle generation to the oldest.
pub fn Ledger.make_oldest(edit self, count: Size) {
  require count <= @end(:middle) - @end(:oldest)
  claim @has_aged(old self)

  start = @end(:oldest)
  end = @end(:middle)
  for offset in 0..min(count, end - start - count) {
    invariant positions_agree(@order, @headers) and only_moved(old @headers, @headers)
    invariant @order.size == old @order.size and moved_within(old @headers, @headers, start, end)
    invariant every position in end..@order.size { @order[position] == (old @order)[position] }

    swap_places(edit @order, edit @headers, start + offset, end - 1 - offset)
  }

  @ends[Int(Zone.oldest)] += count
}
