// Finds the objects that seem to be lost, one look at a time.
//
// The host can move references between two looks, so what this finds may be wrong, and it frees
// nothing. The heap judges each set of suspects by an ordinary search, all in one step. But no
// garbage is missed, since the links to an object that stays lost don't change.

import ./ledger { Graph, Ledger, Slot }

// One change by the host can make most of the heap seem lost, and judging that would be a long
// pause. So the suspects are counted and marked again, which clears them unless it happens twice.
const passes = 2

// Each phase has its own use for the positions in the round.
type Phase =
  // The links from the objects before `cursor` have been added to their targets' tallies.
  | counting
  // Those before `cursor` are still to be checked for a holder, and those from `frontier` on have
  // been reached. The ones between are suspects.
  | marking
  // Only suspects are left. Those before `frontier` have been put in structures, and those before
  // `cursor` have had their links followed. A structure is a suspect and all that it reaches, less
  // the earlier structures, so none has a link to a later one.
  | gathering
  // The structures are judged from last to first, so that garbage has lost its links from other
  // structures by its turn. The slots from `cursor` on are part of the last one.
  | judging

pub type Round { phase: Phase = :counting, pass: Int = 1, cursor: Size = 0, frontier: Size = 0 }

pub fn Round.new() -> Round { Round {} }

// Does one unit of work. If a structure is now ready to be judged, it returns the position where
// that starts. It ends where the round does, and the caller has to take it out of the round.
internal fn Round.advance(edit self, edit ledger: Ledger, graph: any Graph) -> Size? {
  proved require ledger.is_settled()
  claim ledger.keeps_entries(old ledger)

  match @phase {
    :counting => @count_links(edit ledger, graph)
    :marking => @mark(edit ledger, graph)
    :gathering => @gather(edit ledger, graph)
    :judging => return @find_last_structure(edit ledger)
  }

  none
}

fn Round.count_links(edit self, edit ledger: Ledger, graph: any Graph) {
  proved require ledger.is_settled()
  claim ledger.keeps_entries(old ledger)

  slot = ledger.slot_at(@cursor)
  if not ledger.is_hole(slot) {
    graph.each_target(slot, target => ledger.add_to_tally(target))
  }

  @cursor += 1
  if @cursor == ledger.round_end {
    @phase = :marking
    @frontier = @cursor
  }
}

fn Round.mark(edit self, edit ledger: Ledger, graph: any Graph) {
  proved require ledger.is_settled()
  claim ledger.keeps_entries(old ledger)

  if @frontier < ledger.round_end {
    slot = ledger.slot_at(ledger.round_end - 1)
    if not ledger.is_hole(slot) {
      graph.each_target(slot, target => @reach(edit ledger, target))
    }

    ledger.shrink_round()
  } else {
    @cursor -= 1
    slot = ledger.slot_at(@cursor)

    // A tally that's above the count means that the object has been in use during the round.
    if ledger.take_tally(slot) != ledger.count(slot) { @reach(edit ledger, slot) }
  }

  if @cursor == 0 and @frontier == ledger.round_end {
    self = if @pass < passes { Round { pass: @pass + 1 } } else { Round { phase: :gathering } }
  }
}

// Queues an object to have its links followed, unless it's been reached or isn't in the round.
fn Round.reach(edit self, edit ledger: Ledger, slot: Slot) {
  claim if (old ledger).is_settled() { ledger.keeps_entries(old ledger) }

  position = ledger.position(slot)
  if position >= @frontier { return }
  if position < @cursor {
    @cursor -= 1
    ledger.swap_in_round(position, @cursor)
  }

  @frontier -= 1
  ledger.swap_in_round(ledger.position(slot), @frontier)
}

fn Round.gather(edit self, edit ledger: Ledger, graph: any Graph) {
  proved require ledger.is_settled()
  claim ledger.keeps_entries(old ledger)

  slot = ledger.slot_at(@cursor)
  ledger.set_starts_structure(slot, @cursor == @frontier)
  @cursor += 1
  @frontier = max(@frontier, @cursor)
  if not ledger.is_hole(slot) {
    graph.each_target(slot, target => {
      position = ledger.position(target)
      if @frontier <= position < ledger.round_end {
        ledger.swap_in_round(position, @frontier)
        @frontier += 1
      }
    })
  }

  if @cursor == ledger.round_end { @phase = :judging }
}

fn Round.find_last_structure(edit self, edit ledger: Ledger) -> Size? {
  proved require ledger.is_settled()
  claim ledger.keeps_entries(old ledger)

  @cursor -= 1
  slot = ledger.slot_at(@cursor)
  is_first = ledger.starts_structure(slot)

  // Holes are dropped on the way, so that they don't add to the work that has to be done at once.
  if ledger.is_hole(slot) {
    ledger.swap_in_round(@cursor, ledger.round_end - 1)
    ledger.shrink_round()
  }

  if is_first and @cursor < ledger.round_end { @cursor } else { none }
}
