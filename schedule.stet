// Decides when a heap collects by itself, and how much it checks.

// An object starts young. The survivors of a young collection move to the middle generation, and
// those of any other join the oldest. A collection of one generation includes the younger ones.
pub type Generation = young | middle | oldest

pub data Schedule {
  // An insert collects first if there are this many young objects.
  young_limit: Size = 1000,

  // How many collections of one generation come before one of the next.
  ratio: Size = 10,

  // Whether a full collection that falls due starts a round of steps, and inserts carry rounds on.
  full_in_steps: Bool = false,
} where young_limit >= 1 and ratio >= 1

// A full collection takes time for every object, so at a fixed rate they would make building a
// large heap quadratic. One also waits until the oldest generation has grown by half, or the
// younger collections have checked this many times as many objects as it has.
const work_per_oldest_object = 8

// It also takes time for every link, and a few objects can have any number of those. So it waits
// until the references have grown by half too, or the younger collections have checked one object
// for this many of them. Few heaps have enough links for that to be the longer wait.
const references_per_check = 8

// The budget of the step that an insert takes. A round needs at most 20 units for an object, so the
// heap grows by less than a third during one. That's less than the half that starts the next.
const units_per_insert = 64

// An insert in a cleanup call, or with no schedule, can't take its step. Each later one makes up
// for this many of those, which is little beside the young collection that it may also run.
const catch_up_per_insert = 20

// What a full collection's time depends on: the objects in the oldest generation, and the
// references to all objects, which are at least as many as the links. `in_round` is what's left of
// any round of steps.
pub data Sizes { oldest: Size = 0, references: Size = 0, in_round: Size = 0 }

// What has happened since the older generations were last collected.
pub type History {
  young_runs: Size = 0,
  middle_runs: Size = 0,
  checked_since_full: Size = 0,
  after_full: Sizes = Sizes {},

  // A collection that the user asked for has taken the turn of an older one. Such requests empty
  // the young generation, so the older one can't wait for that to fill.
  is_behind: Bool = false,

  // The objects that joined the oldest generation unchecked, and aren't yet in a round.
  skipped: Size = 0,

  // The inserts during this round whose steps are still to be made up for.
  missed_steps: Size = 0,

  // What cleanup calls have added since this round began.
  added_by_cleanup: Sizes = Sizes {},

  // The budget of an insert's step, if it has none to make up for.
  pace: Int = units_per_insert,
}

pub fn History.new() -> History { History {} }

// Says whether an insert has to collect first.
pub fn History.is_due(self, schedule: Schedule, young_size: Size) -> Bool {
  young_size >= schedule.young_limit or @is_behind
}

// Returns the generation that the next automatic collection should take.
pub fn History.next(self, schedule: Schedule, sizes: Sizes) -> Generation {
  claim (result is :young) == (@young_runs < schedule.ratio and not @is_behind)
  claim if result is :oldest { @middle_runs >= schedule.ratio }

  if @young_runs < schedule.ratio and not @is_behind { return :young }
  if @is_time_for_full(schedule, sizes) { :oldest } else { :middle }
}

fn History.is_time_for_full(self, schedule: Schedule, sizes: Sizes) -> Bool {
  if schedule.full_in_steps and sizes.in_round > 0 { return false }
  @middle_runs >= schedule.ratio and @can_afford_full(sizes)
}

pub fn History.can_afford_full(self, sizes: Sizes) -> Bool {
  can_afford_objects = has_grown(@after_full.oldest, sizes.oldest)
    or @checked_since_full >= sizes.oldest * work_per_oldest_object
  can_afford_links = has_grown(@after_full.references, sizes.references)
    or @checked_since_full * references_per_check >= sizes.references
  can_afford_objects and can_afford_links
}

fn has_grown(before: Size, now: Size) -> Bool { now >= before + before / 2 }

// Says whether an insert has to leave a young or middle group to a round. The schedule's own groups
// are at most twice the usual size, when a round's end has put off a middle collection. Larger ones
// come from cleanup calls that insert, or from a time with another schedule.
pub fn is_too_large(schedule: Schedule, group_size: Size) -> Bool {
  schedule.full_in_steps and group_size / schedule.young_limit > 2 * (schedule.ratio + 1)
}

// Notes that a group was too large, and has joined the oldest generation. It counts as a middle
// collection, which puts off the next full one's turn, so its round mustn't wait for that turn.
pub fn History.record_skip(edit self, group_size: Size, sizes: Sizes) {
  @record(:middle, group_size, sizes)
  @skipped += group_size
}

pub fn History.has_skipped(self) -> Bool { @skipped > 0 }

// While skipped objects wait for a round, each insert counts as a check. Otherwise they could wait
// for good, if all the later objects were freed young.
pub fn History.record_wait(edit self) { @checked_since_full += 1 }

pub fn History.record_round_start(edit self) {
  @skipped = 0
  @added_by_cleanup = Sizes {}
}

// Notes a cleanup call that inserted. An object that it released again has left no reference.
pub fn History.record_cleanup(edit self, inserts: Size, references_gained: Int) {
  if references_gained <= 0 { return }
  @added_by_cleanup.oldest += min(inserts, references_gained)
  @added_by_cleanup.references += references_gained
}

// What was skipped during a round, or added by cleanup calls, isn't among its survivors. So it
// counts as growth toward the next, and speeds that one up in proportion. Otherwise a longer round
// could free more objects whose calls insert, and those would make the next one longer still.
pub fn History.record_round_end(edit self, sizes: Sizes) {
  after_full = Sizes {
    oldest: max(sizes.oldest - max(@skipped, @added_by_cleanup.oldest), 0),
    references: max(sizes.references - @added_by_cleanup.references, 0),
  }

  pace = units_per_insert * (sizes.oldest + 1) / (after_full.oldest + 1)
  self = History {
    after_full,
    checked_since_full: @skipped,
    skipped: @skipped,
    pace: min(pace, units_per_insert * (1 + catch_up_per_insert)),
  }
}

pub fn History.record_missed_step(edit self) { @missed_steps += 1 }

// Returns the budget for an insert's step, which makes up for some of those that were missed.
pub fn History.take_budget(edit self) -> Int {
  made_up = min(@missed_steps, catch_up_per_insert)
  @missed_steps -= made_up
  max(@pace, units_per_insert * (1 + made_up))
}

// Notes that a collection is starting, and whether the schedule would have made it an older one.
pub fn History.take_turn(edit self, schedule: Schedule, generation: Generation, sizes: Sizes) {
  spec choice = (old self).next(schedule, sizes)

  claim if generation == choice { not @is_behind }
  claim if Int(generation) < Int(choice) { @next(schedule, sizes) == choice and @is_behind }

  @is_behind = match generation {
    :young => @next(schedule, sizes) is not :young
    :middle => @is_time_for_full(schedule, sizes)
    :oldest => false
  }
}

// Notes a collection, along with the sizes after it.
pub fn History.record(edit self, generation: Generation, checked: Size, sizes: Sizes) {
  // Older objects are never checked by two collections in a row, unless the user asks for that.
  claim if generation is not :young and not old @is_behind {
    every schedule: Schedule {
      every later: Sizes { @next(schedule, later) is :young }
    }
  }

  match generation {
    :young => {
      @young_runs += 1
      @checked_since_full += checked
    }
    :middle => {
      @young_runs = 0
      @middle_runs += 1
      @checked_since_full += checked
    }
    :oldest => self = History { after_full: sizes }
  }
}
