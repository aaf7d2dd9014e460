// Decides when a heap collects by itself, and how much it checks. `plan_insert` has all that an
// insert does about that.

import ./ledger { Ledger }
import ./pace { Pace }

// An object starts young. The survivors of a young collection move to the middle generation, and
// those of any other join the oldest. A collection of one generation includes the younger ones.
pub type Generation = young | middle | oldest

pub data Schedule {
  // An insert collects first if there are this many young objects.
  young_limit: Size = 1000,

  // How many collections of one generation come before one of the next.
  ratio: Size = 10,

  // Whether a full collection that falls due starts a round of steps, and inserts carry rounds on.
  full_in_steps: Bool = false,
} where young_limit >= 1 and ratio >= 1

// A full collection takes time for every object, so at a fixed rate they would make building a
// large heap quadratic. One also waits until the oldest generation has grown by half, or the
// younger collections have checked this many times as many objects as it has.
const work_per_oldest_object = 8

// It also takes time for every link, and a few objects can have any number of those. So it waits
// until the references have grown by half too, or the younger collections have checked one object
// for this many of them. Few heaps have enough links for that to be the longer wait.
const references_per_check = 8

// Some objects and references. A full collection's time depends on the objects in the oldest
// generation, and on the references to all objects, which are at least as many as the links.
pub data Sizes { objects: Size = 0, references: Size = 0 }

pub fn sizes_of(ledger: Ledger) -> Sizes {
  Sizes { objects: ledger.end(:oldest) - ledger.holes, references: ledger.references }
}

// What an insert does before it stores its object: first a duty, and then a step of a round.
pub data Plan { duty: Duty? = none, step: Step? = none }

// To skip is to move this many young or middle objects to the oldest generation, unchecked.
pub type Duty = collect(Generation) | skip(Size)

// A step starts a round if none is under way.
pub type Step = always | if_affordable

// What a heap remembers in order to follow a schedule.
pub type Scheduler {
  history: History = History {},
  pace: Pace = Pace.new(),
  latecomers: Latecomers = Latecomers {},
}

// What has happened since the last full collection, which says when the next of each kind is due.
type History {
  young_runs: Size = 0,
  middle_runs: Size = 0,
  checked_since_full: Size = 0,
  after_full: Sizes = Sizes {},

  // A collection that the user asked for has taken the turn of an older one. Such requests empty
  // the young generation, so the older one can't wait for that to fill.
  is_behind: Bool = false,
}

// What has come too late for the last full collection or round to cover it.
type Latecomers {
  // The objects that joined the oldest generation unchecked.
  skipped: Size = 0,
  added_by_cleanup: Sizes = Sizes {},
}

pub fn Scheduler.new() -> Scheduler { Scheduler {} }

// This is inline because every insert asks it, and the plan is usually empty.
pub inline fn Scheduler.plan_insert(
  edit self,
  schedule: Schedule?,
  ledger: Ledger,
  is_in_cleanup: Bool,
) -> Plan {
  // Nothing can be done in a cleanup call or with no schedule, so later inserts make up for the
  // step. With no schedule, that's in case one with steps is set afterward.
  if is_in_cleanup or schedule is none {
    if ledger.has_round() and (schedule?.full_in_steps else true) { @pace.record_missed_step() }
    return Plan {}
  }

  rules = schedule else never
  young_size = ledger.size() - ledger.start(:young)
  if young_size < rules.young_limit and not @history.is_behind {
    return Plan { step: @step_due(rules, ledger) }
  }

  // A collection is due. One that would be a long pause is left to a round.
  generation = @history.next(rules, sizes_of(ledger), ledger.has_round())
  if generation is :oldest and rules.full_in_steps { return Plan { step: :always } }

  step = @step_due(rules, ledger)
  group_size = if generation is :young { young_size } else { ledger.size() - ledger.start(:middle) }
  if is_too_large(rules, group_size) {
    return Plan { duty: :skip(group_size), step: step else :if_affordable }
  }

  Plan { duty: :collect(generation), step }
}

// Inserts carry on any round, and start one for the objects that have been skipped.
inline fn Scheduler.step_due(self, schedule: Schedule, ledger: Ledger) -> Step? {
  if not schedule.full_in_steps { return none }
  if ledger.has_round() { return :always }
  if @latecomers.skipped > 0 { return :if_affordable }
  none
}

// Returns the budget for a plan's step, or none if it has to wait. That depends on the sizes that
// the plan's duty has left.
pub fn Scheduler.take_budget(edit self, step: Step, ledger: Ledger) -> Int? {
  if step is :always or @history.can_afford_full(sizes_of(ledger)) { return @pace.take_budget() }

  // Each insert that waits counts as a check. Otherwise skipped objects could wait for good, if all
  // the later ones were freed young.
  @history.checked_since_full += 1
  none
}

// Says whether an insert has to leave a young or middle group to a round. The schedule's own groups
// are at most twice the usual size, when a round's end has put off a middle collection. Larger ones
// come from cleanup calls that insert, or from a time with another schedule.
fn is_too_large(schedule: Schedule, group_size: Size) -> Bool {
  schedule.full_in_steps and group_size / schedule.young_limit > 2 * (schedule.ratio + 1)
}

// Notes that a group was too large, and has joined the oldest generation. It counts as a middle
// collection, which puts off the next full one's turn, so its round mustn't wait for that turn.
pub fn Scheduler.record_skip(edit self, group_size: Size, sizes: Sizes) {
  @record_collection(:middle, group_size, sizes)
  @latecomers.skipped += group_size
}

// Notes what a cleanup call has added, given the whole heap's sizes before and after it. An object
// that the call released again is still there, but has left no reference, so it doesn't count.
pub inline fn Scheduler.record_cleanup(edit self, before: Sizes, after: Sizes) {
  if after.objects <= before.objects or after.references <= before.references { return }
  references = after.references - before.references
  @latecomers.added_by_cleanup.objects += min(after.objects - before.objects, references)
  @latecomers.added_by_cleanup.references += references
}

// Notes that a collection is starting, and whether the schedule would have made it an older one.
pub fn Scheduler.take_turn(edit self, schedule: Schedule?, generation: Generation, ledger: Ledger) {
  // Even with no schedule, this can take an older collection's turn from one that's set later.
  @history.take_turn(schedule else Schedule {}, generation, sizes_of(ledger), ledger.has_round())
}

// Notes a collection, along with the sizes after it.
pub fn Scheduler.record_collection(edit self, generation: Generation, checked: Size, sizes: Sizes) {
  // Older objects are never checked by two collections in a row, unless the user asks for that.
  claim if generation is not :young and not old @history.is_behind {
    every schedule: Schedule {
      every later: Sizes {
        every has_round: Bool { @history.next(schedule, later, has_round) is :young }
      }
    }
  }

  match generation {
    :young => {
      @history.young_runs += 1
      @history.checked_since_full += checked
    }
    :middle => {
      @history.young_runs = 0
      @history.middle_runs += 1
      @history.checked_since_full += checked
    }
    :oldest => {
      // This counts as a round that starts and ends at once, so nothing is too late for it.
      @record_round_start()
      @record_round_end(sizes)
    }
  }
}

pub fn Scheduler.record_round_start(edit self) { @latecomers = Latecomers {} }

// Starts the history and the pace afresh. Only the latecomers are remembered, since they still wait
// for a round, and any that were skipped still count as checked.
//
// They aren't among this round's survivors, so they count as growth toward the next, and speed that
// one up. Otherwise a longer round could free more objects whose calls insert, and those would make
// the next one longer still.
pub fn Scheduler.record_round_end(edit self, sizes: Sizes) {
  survivors = @latecomers.subtracted_from(sizes)
  @history = History { after_full: survivors, checked_since_full: @latecomers.skipped }
  @pace = Pace.after_full(survivors.objects, sizes.objects)
}

fn Latecomers.subtracted_from(self, sizes: Sizes) -> Sizes {
  // A skipped group may be made of the very objects that cleanup calls added, so a sum could count
  // them twice.
  objects = max(@skipped, @added_by_cleanup.objects)

  // Latecomers that are still young, or have been freed, could take these below zero.
  Sizes {
    objects: max(sizes.objects - objects, 0),
    references: max(sizes.references - @added_by_cleanup.references, 0),
  }
}

// Returns the generation that the next automatic collection should take.
fn History.next(self, schedule: Schedule, sizes: Sizes, has_round: Bool) -> Generation {
  claim (result is :young) == (@young_runs < schedule.ratio and not @is_behind)
  claim if result is :oldest { @middle_runs >= schedule.ratio }

  if @young_runs < schedule.ratio and not @is_behind { return :young }
  if @is_time_for_full(schedule, sizes, has_round) { :oldest } else { :middle }
}

fn History.take_turn(
  edit self,
  schedule: Schedule,
  generation: Generation,
  sizes: Sizes,
  has_round: Bool,
) {
  spec choice = (old self).next(schedule, sizes, has_round)

  claim if generation == choice { not @is_behind }
  claim if Int(generation) < Int(choice) {
    @next(schedule, sizes, has_round) == choice and @is_behind
  }

  @is_behind = match generation {
    :young => @next(schedule, sizes, has_round) is not :young
    :middle => @is_time_for_full(schedule, sizes, has_round)
    :oldest => false
  }
}

fn History.is_time_for_full(self, schedule: Schedule, sizes: Sizes, has_round: Bool) -> Bool {
  if schedule.full_in_steps and has_round { return false }
  @middle_runs >= schedule.ratio and @can_afford_full(sizes)
}

fn History.can_afford_full(self, sizes: Sizes) -> Bool {
  can_afford_objects = has_grown(@after_full.objects, sizes.objects)
    or @checked_since_full >= sizes.objects * work_per_oldest_object
  can_afford_links = has_grown(@after_full.references, sizes.references)
    or @checked_since_full * references_per_check >= sizes.references
  can_afford_objects and can_afford_links
}

fn has_grown(before: Size, now: Size) -> Bool { now >= before + before / 2 }
