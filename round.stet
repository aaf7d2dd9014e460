// Finds the objects that seem to be lost, one look at a time.
//
// The host can move references between two looks, so what this finds may be wrong, and it frees
// nothing. The heap judges each set of suspects by an ordinary search, all in one step. But no
// garbage is missed, since the links to an object that stays lost don't change.

import ./ledger { Graph, Ledger, Slot }

// Each phase has its own use for the positions in the round.
type Phase =
  // The links from the objects before `cursor` have been added to their targets' tallies.
  | counting
  // Those before `cursor` are still to be checked for a holder, and those from `frontier` on have
  // been reached. The ones between are suspects.
  | marking
  // Only suspects are left.
  | judging

pub type Round { phase: Phase = :counting, cursor: Size = 0, frontier: Size = 0 }

pub fn Round.new() -> Round { Round {} }

// Does one unit of work. If some suspects are now ready to be judged, it returns the position where
// they start. They end where the round does, and the caller has to take them out of it.
internal fn Round.advance(edit self, edit ledger: Ledger, graph: any Graph) -> Size? {
  proved require ledger.is_settled()

  match @phase {
    :counting => @count_links(edit ledger, graph)
    :marking => @mark(edit ledger, graph)
    :judging => return 0
  }

  none
}

fn Round.count_links(edit self, edit ledger: Ledger, graph: any Graph) {
  proved require ledger.is_settled()

  slot = ledger.slot_at(@cursor)
  if not ledger.is_hole(slot) {
    graph.each_target(slot, target => ledger.add_to_tally(target))
  }

  @cursor += 1
  if @cursor == ledger.round_end {
    @phase = :marking
    @frontier = @cursor
  }
}

fn Round.mark(edit self, edit ledger: Ledger, graph: any Graph) {
  proved require ledger.is_settled()

  if @frontier < ledger.round_end {
    slot = ledger.slot_at(ledger.round_end - 1)
    if not ledger.is_hole(slot) {
      graph.each_target(slot, target => @reach(edit ledger, target))
    }

    ledger.shrink_round()
  } else {
    @cursor -= 1
    slot = ledger.slot_at(@cursor)

    // A tally that's above the count means that the object has been in use during the round.
    if ledger.take_tally(slot) != ledger.count(slot) { @reach(edit ledger, slot) }
  }

  if @cursor == 0 and @frontier == ledger.round_end { @phase = :judging }
}

// Queues an object to have its links followed, unless it's been reached or isn't in the round.
fn Round.reach(edit self, edit ledger: Ledger, slot: Slot) {
  position = ledger.position(slot)
  if position >= @frontier { return }
  if position < @cursor {
    @cursor -= 1
    ledger.swap_in_round(position, @cursor)
  }

  @frontier -= 1
  ledger.swap_in_round(ledger.position(slot), @frontier)
}
