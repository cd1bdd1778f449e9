// One folder, as repeated readings have shown it: which files are there, and since when.
import ./history { Flow, History }
import ./names
import ./readings { FileFacts, Listing, Reading }
import ./stuck { Norm, Verdict }

// How the monitor came to know of a file.
pub type Arrival =
  | watched    // It appeared between two readings that were close together.
  | at_start   // It was there when the folder was first read.
  | after_gap  // It appeared while the folder couldn't be read, or the monitor was held up.

// One file's time in one folder. It was there at `first_seen` or before, and at `last_seen` or
// after.
pub data Stay { facts: FileFacts, arrival: Arrival, first_seen: Duration, last_seen: Duration }

// Only time that was observed counts, so a wait doesn't grow while its folder can't be read.
pub fn Stay.wait(self) -> Duration { max(@last_seen - @first_seen, 0s) }

// `is_watched` is false if the file left during a gap in the readings.
pub data Departure { name: Text, stay: Stay, noticed: Duration, is_watched: Bool }

// Estimates the whole wait of a file that was seen both to arrive and to leave. On average it was
// there for half an interval before it was first seen, and half after it was last seen.
pub fn Departure.timed_wait(self, interval: Duration) -> Duration? {
  if @is_watched and @stay.arrival is :watched { @stay.wait() + interval } else { none }
}

// What one reading changed. `arrived` includes the files that the first reading finds.
pub data Changes { arrived: List<Text> = [], left: List<Departure> = [] }

pub type Stage {
  pub readonly interval: Duration,  // the time from one scan to the next
  pub readonly limit: Duration?,    // the operator's limit on a wait
  pub readonly norm: Norm = Norm.new(),
  pub readonly history: History,
  pub readonly files: Map<Text, Stay> = Map(),
  pub readonly skipped: Size = 0,
  pub readonly read_at: Duration? = none,  // when the last good reading started
  pub readonly problem: Text? = none,      // why the latest reading failed
  pub readonly found_at_start: Int = 0,
  pub readonly arrivals: Int = 0,
  pub readonly departures: Int = 0,
}
  // The counts add up.
  claim @files.size == @found_at_start + @arrivals - @departures
  claim if @read_at is none { @files.size == 0 }

pub fn Stage.new(interval: Duration, limit: Duration? = none) -> Stage {
  require interval > 0s

  Stage { interval, limit, history: History.new(interval) }
}

pub fn Stage.judge(self, stay: Stay) -> Verdict {
  // The operator's limit is passed only by time that was observed.
  claim if result.is_over_limit {
    @limit is some(limit) and (limit < 0s or stay.last_seen - stay.first_seen > limit)
  }

  stuck.judge(stay.wait(), @limit, @norm)
}

// True if a reading that ends at `now` would follow on from the last one without a gap.
pub fn Stage.is_watched(self, now: Duration) -> Bool {
  @problem is none and @read_at is some(before) and now - before <= @interval * 2 + 10s
}

pub data Rename { from: Text, to: Text }

// Workers often mark a file by its extension, as in a.csv.working. That's still one wait, so call
// this before `observe`, which would otherwise see one file leave and another arrive.
pub fn Stage.follow_renames(edit self, listing: Listing) -> List<Rename> {
  // Only names change. Every wait is one that was already under way.
  claim identical(self, Stage { ..old self, files: @files })
  claim every _, stay in @files { (old @files).values().has(stay) }

  var done = List<Rename>()
  for rename in possible_renames(@files, listing) {
    if not @files.has(rename.to) and @files.swap_remove(rename.from) is some(stay) {
      @files[rename.to] = stay
      done.push(rename)
    }
  }

  done
}

// Finds the listed files that have the inode and the stem of one that's no longer listed.
fn possible_renames(files: Map<Text, Stay>, listing: Listing) -> List<Rename> {
  var vanished = Map<Int, Text>()
  for name, stay in files {
    if not listing.files.has(name) { vanished[stay.facts.inode] = name }
  }

  listing.files.filter_map((to, facts) => {
    from = try vanished.get(facts.inode)
    if names.stem(from) == names.stem(to) { Rename { from, to } } else { none }
  })
}

pub fn Stage.observe(edit self, reading: Reading) -> Changes {
  // A folder that can't be read keeps its files, their waits and its counts.
  claim if reading is :unreadable(reason) {
    identical(self, Stage { ..old self, problem: reason })
      and result.left.is_empty()
      and result.arrived.is_empty()
  }

  // A file that was there before keeps its start. Any other starts now, and counts as having been
  // seen to arrive only if the folder was being watched.
  claim if reading is :listed(listing) {
    every name: Text { @files.has(name) == listing.files.has(name) }
  }

  claim if reading is :listed(listing) {
    every name, stay in @files {
      stay.last_seen == listing.started
        and if (old @files).get(name) is some(before) and is_still_there(name, before, listing) {
          stay.first_seen == before.first_seen and stay.arrival == before.arrival
        } else {
          stay.first_seen == listing.ended
            and (stay.arrival is :watched) == (old self).is_watched(listing.ended)
        }
    }
  }

  // No file from the first reading, or from the one after a failure, passes for a timed arrival.
  claim if (old @read_at) is none or (old @problem) is not none {
    every name, stay in @files { stay.arrival is not :watched or (old @files).has(name) }
  }

  match reading {
    :listed(listing) => @apply(listing)
    :unreadable(reason) => {
      @problem = reason
      Changes {}
    }
  }
}

fn Stage.apply(edit self, listing: Listing) -> Changes {
  is_watched = @is_watched(listing.ended)
  arrival: Arrival = if @read_at is none {
    :at_start
  } else if is_watched {
    :watched
  } else {
    :after_gap
  }

  left = remove_missing(edit @files, listing, is_watched)
  arrived = add_listed(edit @files, listing, arrival)

  // What piled up during a gap is counted in the totals, but would show as a false burst in the
  // rates.
  flow = if is_watched and @read_at is some(before) {
    Flow { time: listing.started - before, arrivals: arrived.size, departures: left.size }
  } else {
    Flow {}
  }

  @history.record(listing.ended, @files.size, flow)
  @norm.learn(left.filter_map(departure => departure.timed_wait(@interval)))
  @departures += left.size
  if arrival is :at_start { @found_at_start += arrived.size } else { @arrivals += arrived.size }
  @skipped = listing.skipped
  @read_at = listing.started
  @problem = none
  Changes { arrived, left }
}

fn is_still_there(name: Str, stay: Stay, listing: Listing) -> Bool {
  listing.files.get(name) is some(facts) and not stay.facts.is_replaced_by(facts)
}

fn remove_missing(
  edit files: Map<Text, Stay>,
  listing: Listing,
  is_watched: Bool,
) -> List<Departure> {
  claim files.size + result.size == (old files).size
  claim every name: Text {
    if (old files).get(name) is some(stay) and is_still_there(name, stay, listing) {
      files.get(name) == stay
    } else {
      not files.has(name)
    }
  }

  missing = files.filter((name, stay) => not is_still_there(name, stay, listing))
  files.retain((name, stay) => is_still_there(name, stay, listing))
  missing.map((name, stay) => Departure { name, stay, noticed: listing.ended, is_watched })
}

// A file's own timestamps may come from another machine, or from before it was moved here, so its
// wait starts when it's first seen.
fn add_listed(edit files: Map<Text, Stay>, listing: Listing, arrival: Arrival) -> List<Text> {
  claim files.size == (old files).size + result.size
  claim every name: Text {
    files.has(name) == ((old files).has(name) or listing.files.has(name))
  }

  claim every name, facts in listing.files {
    files.get(name)
      == if (old files).get(name) is some(before) {
        Stay { ..before, facts, last_seen: listing.started }
      } else {
        Stay { facts, arrival, first_seen: listing.ended, last_seen: listing.started }
      }
  }

  var arrived = List<Text>()
  for name, facts in listing.files {
    if edit files.get(name) is some(stay) {
      stay.facts = facts
      stay.last_seen = listing.started
    } else {
      files[name] = Stay { facts, arrival, first_seen: listing.ended, last_seen: listing.started }
      arrived.push(name)
    }
  }

  arrived
}
