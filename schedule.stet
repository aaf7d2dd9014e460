// Decides when a heap collects by itself, and how much it checks.

// An object starts young. The survivors of a young collection move to the middle generation, and
// those of any other join the oldest. A collection of one generation includes the younger ones.
pub type Generation = young | middle | oldest

pub data Schedule {
  // An insert collects first if there are this many young objects.
  young_limit: Size = 1000,

  // How many collections of one generation come before one of the next.
  ratio: Size = 10,
} where young_limit >= 1 and ratio >= 1

// A full collection takes time for every object, so at a fixed rate they would make building a
// large heap quadratic. One also waits until the oldest generation has grown by half, or the
// younger collections have checked this many times as many objects as it has.
const work_per_oldest_object = 8

// What has happened since the older generations were last collected.
pub type History {
  young_runs: Size = 0,
  middle_runs: Size = 0,
  checked_since_full: Size = 0,
  size_after_full: Size = 0,
}

pub fn History.new() -> History { History {} }

// Returns the generation that the next automatic collection should take.
pub fn History.next(self, schedule: Schedule, oldest_size: Size) -> Generation {
  claim (result is :young) == (@young_runs < schedule.ratio)
  claim if result is :oldest { @middle_runs >= schedule.ratio }

  if @young_runs < schedule.ratio { return :young }
  if @middle_runs < schedule.ratio { return :middle }
  has_grown = oldest_size >= @size_after_full + @size_after_full / 2
  has_waited = @checked_since_full >= oldest_size * work_per_oldest_object
  if has_grown or has_waited { :oldest } else { :middle }
}

// Notes a collection, along with the size of the oldest generation after it.
pub fn History.record(edit self, generation: Generation, checked: Size, oldest_size: Size) {
  // Older objects are never checked by two collections in a row, unless the user asks for that.
  claim if generation is not :young {
    every schedule: Schedule {
      every size: Size { @next(schedule, size) is :young }
    }
  }

  match generation {
    :young => {
      @young_runs += 1
      @checked_since_full += checked
    }
    :middle => {
      @young_runs = 0
      @middle_runs += 1
      @checked_since_full += checked
    }
    :oldest => self = History { size_after_full: oldest_size }
  }
}
