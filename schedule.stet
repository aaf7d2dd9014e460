// Decides when a heap collects by itself, and how much it checks.

import ./pace { Pace }

// An object starts young. The survivors of a young collection move to the middle generation, and
// those of any other join the oldest. A collection of one generation includes the younger ones.
pub type Generation = young | middle | oldest

pub data Schedule {
  // An insert collects first if there are this many young objects.
  young_limit: Size = 1000,

  // How many collections of one generation come before one of the next.
  ratio: Size = 10,

  // Whether a full collection that falls due starts a round of steps, and inserts carry rounds on.
  full_in_steps: Bool = false,
} where young_limit >= 1 and ratio >= 1

// A full collection takes time for every object, so at a fixed rate they would make building a
// large heap quadratic. One also waits until the oldest generation has grown by half, or the
// younger collections have checked this many times as many objects as it has.
const work_per_oldest_object = 8

// It also takes time for every link, and a few objects can have any number of those. So it waits
// until the references have grown by half too, or the younger collections have checked one object
// for this many of them. Few heaps have enough links for that to be the longer wait.
const references_per_check = 8

// Some objects and references. A full collection's time depends on the objects in the oldest
// generation, and on the references to all objects, which are at least as many as the links.
pub data Sizes { objects: Size = 0, references: Size = 0 }

// What a heap remembers in order to follow a schedule.
pub type Scheduler {
  history: History = History {},
  pace: Pace = Pace.new(),
  latecomers: Latecomers = Latecomers {},
}

// What has happened since the last full collection, which says when the next of each kind is due.
type History {
  young_runs: Size = 0,
  middle_runs: Size = 0,
  checked_since_full: Size = 0,
  after_full: Sizes = Sizes {},

  // A collection that the user asked for has taken the turn of an older one. Such requests empty
  // the young generation, so the older one can't wait for that to fill.
  is_behind: Bool = false,
}

// What has come too late for the last full collection or round to cover it.
type Latecomers {
  // The objects that joined the oldest generation unchecked.
  skipped: Size = 0,
  added_by_cleanup: Sizes = Sizes {},
}

pub fn Scheduler.new() -> Scheduler { Scheduler {} }

// Says whether an insert has to collect first.
pub fn Scheduler.is_due(self, schedule: Schedule, young_size: Size) -> Bool {
  young_size >= schedule.young_limit or @history.is_behind
}

pub fn Scheduler.next(self, schedule: Schedule, sizes: Sizes, has_round: Bool) -> Generation {
  @history.next(schedule, sizes, has_round)
}

pub fn Scheduler.can_afford_full(self, sizes: Sizes) -> Bool { @history.can_afford_full(sizes) }

// Says whether an insert has to leave a young or middle group to a round. The schedule's own groups
// are at most twice the usual size, when a round's end has put off a middle collection. Larger ones
// come from cleanup calls that insert, or from a time with another schedule.
pub fn is_too_large(schedule: Schedule, group_size: Size) -> Bool {
  schedule.full_in_steps and group_size / schedule.young_limit > 2 * (schedule.ratio + 1)
}

pub fn Scheduler.has_skipped(self) -> Bool { @latecomers.skipped > 0 }

// While skipped objects wait for a round, each insert counts as a check. Otherwise they could wait
// for good, if all the later objects were freed young.
pub fn Scheduler.record_wait(edit self) { @history.checked_since_full += 1 }

pub fn Scheduler.record_missed_step(edit self) { @pace.record_missed_step() }
pub fn Scheduler.take_budget(edit self) -> Int { @pace.take_budget() }

// Notes that a group was too large, and has joined the oldest generation. It counts as a middle
// collection, which puts off the next full one's turn, so its round mustn't wait for that turn.
pub fn Scheduler.record_skip(edit self, group_size: Size, sizes: Sizes) {
  @record_collection(:middle, group_size, sizes)
  @latecomers.skipped += group_size
}

// Notes a cleanup call that inserted. An object that it released again has left no reference.
pub fn Scheduler.record_cleanup(edit self, inserts: Size, references_gained: Int) {
  if references_gained <= 0 { return }
  @latecomers.added_by_cleanup.objects += min(inserts, references_gained)
  @latecomers.added_by_cleanup.references += references_gained
}

// Notes that a collection is starting, and whether the schedule would have made it an older one.
pub fn Scheduler.take_turn(
  edit self,
  schedule: Schedule,
  generation: Generation,
  sizes: Sizes,
  has_round: Bool,
) {
  spec choice = (old @history).next(schedule, sizes, has_round)

  claim if generation == choice { not @history.is_behind }
  claim if Int(generation) < Int(choice) {
    @history.next(schedule, sizes, has_round) == choice and @history.is_behind
  }

  @history.is_behind = match generation {
    :young => @history.next(schedule, sizes, has_round) is not :young
    :middle => @history.is_time_for_full(schedule, sizes, has_round)
    :oldest => false
  }
}

// Notes a collection, along with the sizes after it.
pub fn Scheduler.record_collection(edit self, generation: Generation, checked: Size, sizes: Sizes) {
  // Older objects are never checked by two collections in a row, unless the user asks for that.
  claim if generation is not :young and not old @history.is_behind {
    every schedule: Schedule {
      every later: Sizes {
        every has_round: Bool { @history.next(schedule, later, has_round) is :young }
      }
    }
  }

  match generation {
    :young => {
      @history.young_runs += 1
      @history.checked_since_full += checked
    }
    :middle => {
      @history.young_runs = 0
      @history.middle_runs += 1
      @history.checked_since_full += checked
    }
    :oldest => {
      // This counts as a round that starts and ends at once, so nothing is too late for it.
      @record_round_start()
      @record_round_end(sizes)
    }
  }
}

pub fn Scheduler.record_round_start(edit self) { @latecomers = Latecomers {} }

// Starts the history and the pace afresh. Only the latecomers are remembered, since they still wait
// for a round, and any that were skipped still count as checked.
//
// They aren't among this round's survivors, so they count as growth toward the next, and speed that
// one up. Otherwise a longer round could free more objects whose calls insert, and those would make
// the next one longer still.
pub fn Scheduler.record_round_end(edit self, sizes: Sizes) {
  survivors = @latecomers.subtracted_from(sizes)
  @history = History { after_full: survivors, checked_since_full: @latecomers.skipped }
  @pace = Pace.after_full(survivors.objects, sizes.objects)
}

fn Latecomers.subtracted_from(self, sizes: Sizes) -> Sizes {
  // A skipped group may be made of the very objects that cleanup calls added, so a sum could count
  // them twice.
  objects = max(@skipped, @added_by_cleanup.objects)

  // Some of them may be young still, or have been freed.
  Sizes {
    objects: max(sizes.objects - objects, 0),
    references: max(sizes.references - @added_by_cleanup.references, 0),
  }
}

// Returns the generation that the next automatic collection should take.
fn History.next(self, schedule: Schedule, sizes: Sizes, has_round: Bool) -> Generation {
  claim (result is :young) == (@young_runs < schedule.ratio and not @is_behind)
  claim if result is :oldest { @middle_runs >= schedule.ratio }

  if @young_runs < schedule.ratio and not @is_behind { return :young }
  if @is_time_for_full(schedule, sizes, has_round) { :oldest } else { :middle }
}

fn History.is_time_for_full(self, schedule: Schedule, sizes: Sizes, has_round: Bool) -> Bool {
  if schedule.full_in_steps and has_round { return false }
  @middle_runs >= schedule.ratio and @can_afford_full(sizes)
}

fn History.can_afford_full(self, sizes: Sizes) -> Bool {
  can_afford_objects = has_grown(@after_full.objects, sizes.objects)
    or @checked_since_full >= sizes.objects * work_per_oldest_object
  can_afford_links = has_grown(@after_full.references, sizes.references)
    or @checked_since_full * references_per_check >= sizes.references
  can_afford_objects and can_afford_links
}

fn has_grown(before: Size, now: Size) -> Bool { now >= before + before / 2 }
