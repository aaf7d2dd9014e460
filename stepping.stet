// How a step spends its budget, and judges the structures that a round has found.

part of cycles

// A search counts an object's links, marks it and sorts it.
const units_to_search = 3

// Freeing an object makes its cleanup call and releases its links.
const units_to_free = 2

fn Heap.start_round(edit self) {
  @ledger.start_round()
  @round = Round.new()
  @scheduler.record_round_start()
}

// Collects the round's objects from `start` on, as a group of their own.
fn Heap.judge(edit self, start: Size, edit report: StepReport) {
  proved require @is_busy and @ledger.is_settled()
  claim @is_busy and @ledger.is_settled() and @ledger.has_no_garbage_zones()
  claim @has_only_collected(old self)

  suspects = @ledger.round_end - start
  @ledger.set_aside(start)
  first = @ledger.start(:cleaned)
  end = @ledger.end(:cleaned)
  removals = @ledger.removals

  // The middle generation is next to the group, so survivors go through it to get back.
  reachable = @condemn_unreachable(first, end, :middle)
  @ledger.make_oldest(reachable)
  @clean_up_condemned()
  revived = @free_unless_revived(:middle)
  @ledger.make_oldest(revived)
  prove @has_only_freed(old self)
  @free_any_dying()

  unreachable = end - first - reachable
  freed_by_count = @ledger.removals - removals
  report.unreachable += unreachable
  report.revived += revived
  report.work += (suspects + unreachable) * units_to_search
    + (unreachable + freed_by_count) * units_to_free
}
