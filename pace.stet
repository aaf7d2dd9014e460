// How fast inserts carry a round on, with `full_in_steps`.

// The usual budget of an insert's step. A round needs at most 20 units for an object, so the heap
// grows by less than a third during one. That's less than the half that starts the next.
const units_per_insert = 64

// An insert makes up for at most this many missed steps, which is little beside the young
// collection that it may also run.
const catch_up_per_insert = 20

const largest_budget = units_per_insert * (1 + catch_up_per_insert)

pub type Pace {
  // The budget of an insert's step, if it has none to make up for.
  budget: Int = units_per_insert,

  // The inserts during this round whose steps are still to be made up for.
  missed_steps: Size = 0,
}

pub fn Pace.new() -> Pace { Pace {} }

// Returns the pace for the next round, given the oldest generation's size after a full collection,
// and how many of those objects are its survivors. The others speed that round up in proportion.
pub fn Pace.after_full(survivors: Size, oldest: Size) -> Pace {
  // There may be no survivors to divide by. Adding 1 to both sizes avoids that, and still gives
  // just the usual budget when they're equal.
  budget = units_per_insert * (oldest + 1) / (survivors + 1)
  Pace { budget: min(budget, largest_budget) }
}

pub fn Pace.record_missed_step(edit self) { @missed_steps += 1 }

// Returns the budget for an insert's step, which makes up for some of those that were missed.
pub fn Pace.take_budget(edit self) -> Int {
  made_up = min(@missed_steps, catch_up_per_insert)
  @missed_steps -= made_up
  max(@budget, units_per_insert * (1 + made_up))
}
