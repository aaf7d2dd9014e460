// Decides when a heap collects by itself, and how much it checks.

// An object starts young. The survivors of a young collection move to the middle generation, and
// those of any other join the oldest. A collection of one generation includes the younger ones.
pub type Generation = young | middle | oldest

pub data Schedule {
  // An insert collects first if there are this many young objects.
  young_limit: Size = 1000,

  // How many collections of one generation come before one of the next.
  ratio: Size = 10,
} where young_limit >= 1 and ratio >= 1

// A full collection takes time for every object, so at a fixed rate they would make building a
// large heap quadratic. One also waits until the oldest generation has grown by half, or the
// younger collections have checked this many times as many objects as it has.
const work_per_oldest_object = 8

// What has happened since the older generations were last collected.
pub type History {
  young_runs: Size = 0,
  middle_runs: Size = 0,
  checked_since_full: Size = 0,
  size_after_full: Size = 0,

  // A collection that the user asked for has taken the turn of an older one. Such requests empty
  // the young generation, so the older one can't wait for that to fill.
  is_behind: Bool = false,
}

pub fn History.new() -> History { History {} }

// Says whether an insert has to collect first.
pub fn History.is_due(self, schedule: Schedule, young_size: Size) -> Bool {
  young_size >= schedule.young_limit or @is_behind
}

// Returns the generation that the next automatic collection should take.
pub fn History.next(self, schedule: Schedule, oldest_size: Size) -> Generation {
  claim (result is :young) == (@young_runs < schedule.ratio and not @is_behind)
  claim if result is :oldest { @middle_runs >= schedule.ratio }

  if @young_runs < schedule.ratio and not @is_behind { return :young }
  if @is_time_for_full(schedule, oldest_size) { :oldest } else { :middle }
}

fn History.is_time_for_full(self, schedule: Schedule, oldest_size: Size) -> Bool {
  has_grown = oldest_size >= @size_after_full + @size_after_full / 2
  has_waited = @checked_since_full >= oldest_size * work_per_oldest_object
  @middle_runs >= schedule.ratio and (has_grown or has_waited)
}

// Notes that a collection is starting, and whether the schedule would have made it an older one.
pub fn History.take_turn(edit self, schedule: Schedule, generation: Generation, oldest_size: Size) {
  spec choice = (old self).next(schedule, oldest_size)

  claim if generation == choice { not @is_behind }
  claim if Int(generation) < Int(choice) { @next(schedule, oldest_size) == choice and @is_behind }

  @is_behind = match generation {
    :young => @next(schedule, oldest_size) is not :young
    :middle => @is_time_for_full(schedule, oldest_size)
    :oldest => false
  }
}

// Notes a collection, along with the size of the oldest generation after it.
pub fn History.record(edit self, generation: Generation, checked: Size, oldest_size: Size) {
  // Older objects are never checked by two collections in a row, unless the user asks for that.
  claim if generation is not :young and not old @is_behind {
    every schedule: Schedule {
      every size: Size { @next(schedule, size) is :young }
    }
  }

  match generation {
    :young => {
      @young_runs += 1
      @checked_since_full += checked
    }
    :middle => {
      @young_runs = 0
      @middle_runs += 1
      @checked_since_full += checked
    }
    :oldest => self = History { size_after_full: oldest_size }
  }
}
