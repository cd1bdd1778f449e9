// A file's time in one folder, and the wait that the monitor can vouch for.
import ./readings { FileFacts }

// How the monitor came to know of a file.
pub type Arrival =
  | watched(absent_at: Duration)  // It wasn't in the reading that started then, shortly before.
  | at_start  // It was there when the folder was first read.
  | after_gap  // It appeared after a failed reading, a pause or a change of disk.

// One file's time in one folder. It was there at `first_seen` or before, and at `last_seen` or
// after.
pub data Stay { facts: FileFacts, arrival: Arrival, first_seen: Duration, last_seen: Duration }

// Only time that was observed counts, so a wait doesn't grow while its folder can't be read.
pub fn Stay.wait(self) -> Duration {
  claim result >= 0s and result >= @last_seen - @first_seen

  // It's never overstated, whenever the file really came.
  claim every came: Duration {
    every now: Duration {
      if came <= @first_seen and @last_seen <= now and came <= now { result <= now - came }
    }
  }

  max(@last_seen - @first_seen, 0s)
}

// `is_watched` is false if the file left during a gap in the readings.
pub data Departure { name: Text, stay: Stay, noticed: Duration, is_watched: Bool }

// Estimates the whole wait of a file that was seen both to arrive and to leave, as halfway between
// the least and the most that it could be. A slow disk spaces the readings further apart than was
// asked for, so this goes by their own times.
pub fn Departure.timed_wait(self) -> Duration? {
  claim (result is not none) == (@is_watched and @stay.arrival is :watched(_))

  // Whenever it really came and went, the error is at most half of the two times that weren't seen.
  claim if result is some(estimate) and @stay.arrival is :watched(absent_at) {
    every came: Duration {
      every went: Duration {
        if 0s <= absent_at <= came <= @stay.first_seen
            and 0s <= @stay.last_seen <= went <= @noticed {
          error = estimate.micros() - (went.micros() - came.micros())
          unseen = (@stay.first_seen - absent_at).micros() + (@noticed - @stay.last_seen).micros()
          -unseen - 2 <= 2 * error <= unseen + 2  // give or take a microsecond
        }
      }
    }
  }

  if not @is_watched { return none }
  :watched(absent_at) = @stay.arrival else return none
  (@stay.last_seen - @stay.first_seen) / 2 + (@noticed - absent_at) / 2
}
