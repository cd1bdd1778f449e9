// One folder, as repeated readings have shown it: which files are there, and since when.
import ./history { Flow, History }
import ./names
import ./pattern { WholePattern }
import ./readings { FileFacts, Identity, Listing, Reading }
import ./stuck { Norm, Verdict }

// How the monitor came to know of a file.
pub type Arrival =
  | watched(absent_at: Duration)  // It wasn't in the reading that started then, shortly before.
  | at_start  // It was there when the folder was first read.
  | after_gap  // It appeared after a failed reading, a pause or a change of disk.

// One file's time in one folder. It was there at `first_seen` or before, and at `last_seen` or
// after.
pub data Stay { facts: FileFacts, arrival: Arrival, first_seen: Duration, last_seen: Duration }

// Only time that was observed counts, so a wait doesn't grow while its folder can't be read.
pub fn Stay.wait(self) -> Duration {
  claim result >= 0s and result >= @last_seen - @first_seen

  // It's never overstated, whenever the file really came.
  claim every came: Duration {
    every now: Duration {
      if came <= @first_seen and @last_seen <= now and came <= now { result <= now - came }
    }
  }

  max(@last_seen - @first_seen, 0s)
}

// `is_watched` is false if the file left during a gap in the readings.
pub data Departure { name: Text, stay: Stay, noticed: Duration, is_watched: Bool }

// Estimates the whole wait of a file that was seen both to arrive and to leave, as halfway between
// the least and the most that it could be. A slow disk spaces the readings further apart than was
// asked for, so this goes by their own times.
pub fn Departure.timed_wait(self) -> Duration? {
  claim (result is not none) == (@is_watched and @stay.arrival is :watched(_))

  // Whenever it really came and went, the error is at most half of the two times that weren't seen.
  claim if result is some(estimate) and @stay.arrival is :watched(absent_at) {
    every came: Duration {
      every went: Duration {
        if 0s <= absent_at <= came <= @stay.first_seen
            and 0s <= @stay.last_seen <= went <= @noticed {
          error = estimate.micros() - (went.micros() - came.micros())
          unseen = (@stay.first_seen - absent_at).micros() + (@noticed - @stay.last_seen).micros()
          -unseen - 2 <= 2 * error <= unseen + 2  // give or take a microsecond
        }
      }
    }
  }

  if not @is_watched { return none }
  :watched(absent_at) = @stay.arrival else return none
  (@stay.last_seen - @stay.first_seen) / 2 + (@noticed - absent_at) / 2
}

// What one reading changed. `arrived` includes the files that the first reading finds, and
// `renamed` has each renamed file's old name under its new one.
pub data Changes {
  arrived: List<Text> = [],
  left: List<Departure> = [],
  renamed: Map<Text, Text> = Map(),
}

pub type Stage {
  pub readonly interval: Duration,  // the time from one scan to the next
  pub readonly limit: Duration?,    // the operator's limit on a wait
  pub readonly ignore: List<WholePattern>,
  pub readonly norm: Norm = Norm.new(),
  pub readonly history: History,
  pub readonly files: Map<Text, Stay> = Map(),
  pub readonly ignored: Set<Text> = Set(),  // the last good reading's other files
  pub readonly skipped: Size = 0,
  pub readonly read_at: Duration? = none,  // when the last good reading started
  pub readonly problem: Text? = none,      // why the latest reading failed
  pub readonly found_at_start: Int = 0,
  pub readonly arrivals: Int = 0,
  pub readonly departures: Int = 0,
}
  // The counts add up.
  claim @files.size == @found_at_start + @arrivals - @departures
  claim if @read_at is none { @files.size == 0 }
  // A name has to match to be ignored.
  claim every name in @ignored { pattern.any_matches(@ignore, name) }
  // No file is in the backlog under a matching name, however it came by it.
  claim every name, _ in @files { not pattern.any_matches(@ignore, name) }
  // Every wait runs up to the last good reading, and no further.
  claim every _, stay in @files { @read_at == stay.last_seen }
  // A file only counts as seen to arrive if a reading lacked it shortly before.
  claim every _, stay in @files {
    if stay.arrival is :watched(absent_at) { stay.first_seen - absent_at <= @interval * 2 + 10s }
  }

pub fn Stage.new(
  interval: Duration,
  limit: Duration? = none,
  take ignore: List<WholePattern> = [],
) -> Stage {
  require interval > 0s

  Stage { interval, limit, ignore, history: History.new(interval) }
}

pub fn Stage.judge(self, stay: Stay) -> Verdict {
  claim result.is_over_limit == (@limit is some(limit) and stay.wait() > limit)
  claim result.is_unusual == (@norm.upper_quartile is some(quartile) and stay.wait() > quartile * 3)

  // The operator's limit is passed only by time that was observed.
  claim if result.is_over_limit {
    @limit is some(limit) and (limit < 0s or stay.last_seen - stay.first_seen > limit)
  }

  stuck.judge(stay.wait(), @limit, @norm)
}

// True if a reading that ends at `now` would follow on from the last one without a gap.
pub fn Stage.is_watched(self, now: Duration) -> Bool {
  @problem is none and @read_at is some(before) and now - before <= @interval * 2 + 10s
}

pub fn Stage.observe(edit self, reading: Reading) -> Changes {
  // A folder that can't be read keeps its files, their waits and its counts.
  claim if reading is :unreadable(reason) {
    identical(self, Stage { ..old self, problem: reason })
      and result.left.is_empty()
      and result.arrived.is_empty()
      and result.renamed.is_empty()
  }

  claim if reading is :listed(listing) { accounts_for(self, listing) }

  // No matching name is counted at the start or as an arrival.
  claim every name in result.arrived { not pattern.any_matches(@ignore, name) }
  claim @found_at_start + @arrivals == old @found_at_start + old @arrivals + result.arrived.size

  // A file that was there before keeps its start, even under another name. Any other starts now,
  // and counts as having been seen to arrive only if the folder was being watched.
  claim if reading is :listed(listing) {
    every name, stay in @files {
      stay.last_seen == listing.started
        and if earlier_stay(name, old @files, listing, result.renamed) is some(before) {
          stay.first_seen == before.first_seen and stay.arrival == before.arrival
        } else {
          stay.first_seen == listing.ended
            and (stay.arrival is :watched(_)) == follows_on(listing, old self)
            and if stay.arrival is :watched(absent_at) { old @read_at == absent_at }
        }
    }
  }

  claim if reading is :listed(listing) {
    every to, from in result.renamed { may_be_renamed(from, to, old @files, listing) }
  }

  // No file from the first reading, or from the one after a failure, passes for a timed arrival.
  claim if (old @read_at) is none or (old @problem) is not none {
    every name, stay in @files {
      stay.arrival is not :watched(_) or (old @files).has(result.renamed.get(name) else name)
    }
  }

  // The files that leave are just those that didn't stay or get renamed, and each is counted.
  claim if reading is :listed(listing) {
    every name, stay in old @files {
      has_stayed = is_old_name(name, result.renamed)
        or (is_still_there(name, stay, listing) and not result.renamed.has(name))
      result.left.any(departure => departure.name == name) == not has_stayed
    }
  }

  claim @departures == old @departures + result.left.size

  // A file only counts as seen to leave if the folder was being watched.
  claim if reading is :listed(listing) {
    every departure in result.left {
      (old @files).get(departure.name) == departure.stay
        and departure.noticed == listing.ended
        and departure.is_watched == follows_on(listing, old self)
    }
  }

  // The norm learns from each file that was seen both to arrive and to leave, and from no other.
  claim @norm.recent
    == stuck.latest(old @norm.recent + result.left.filter_map(departure => departure.timed_wait()))

  claim @limit == old @limit and @interval == old @interval and @ignore == old @ignore

  match reading {
    :listed(listing) => @apply(listing)
    :unreadable(reason) => {
      @problem = reason
      Changes {}
    }
  }
}

fn Stage.apply(edit self, listing: Listing) -> Changes {
  is_watched = @is_watched(listing.ended) and not listing.is_on_new_disk
  arrival: Arrival = match @read_at {
    none => :at_start
    some(before) if is_watched => :watched(before)
    some(_) => :after_gap
  }

  // A renamed file is set aside first, since others may have had its new name or taken its old one.
  renamed = find_renames(@files, listing, @ignore)
  set_aside = remove_renamed(edit @files, renamed)
  left = remove_missing(edit @files, listing, renamed, is_watched)
  put_back(edit @files, set_aside)
  prove every name, _ in @files { listing.files.has(name) }
  (arrived, ignored) = add_listed(edit @files, listing, arrival, @ignore)
  prove every name, stay in @files {
    listing.files.has(name) and stay.last_seen == listing.started
  }

  // What piled up during a gap is counted in the totals, but would show as a false burst in the
  // rates.
  flow = if is_watched and @read_at is some(before) {
    Flow { time: listing.started - before, arrivals: arrived.size, departures: left.size }
  } else {
    Flow {}
  }

  @history.record(listing.ended, @files.size, flow)
  @norm.learn(left.filter_map(departure => departure.timed_wait()))
  @departures += left.size
  if arrival is :at_start { @found_at_start += arrived.size } else { @arrivals += arrived.size }
  @ignored = ignored
  @skipped = listing.skipped
  @read_at = listing.started
  @problem = none
  Changes { arrived, left, renamed }
}

// Each listed file is ignored if its name matches, and counted if it doesn't. There are no others.
pub spec fn accounts_for(stage: Stage, listing: Listing) -> Bool {
  every name: Text {
    is_match = pattern.any_matches(stage.ignore, name)
    stage.ignored.has(name) == (listing.files.has(name) and is_match)
      and stage.files.has(name) == (listing.files.has(name) and not is_match)
  }
}

// The reading before was a good one, of the same disk, and not long ago.
spec fn follows_on(listing: Listing, stage: Stage) -> Bool {
  stage.problem is none
    and not listing.is_on_new_disk
    and stage.read_at is some(before)
    and listing.ended - before <= stage.interval * 2 + 10s
}

// The file that's now listed under this name, as it was before the listing, unless it's new.
spec fn earlier_stay(
  name: Str,
  files: Map<Text, Stay>,
  listing: Listing,
  renamed: Map<Text, Text>,
) -> Stay? {
  if renamed.get(name) is some(from) { return files.get(from) }
  stay = try files.get(name)
  if is_still_there(name, stay, listing) and not is_old_name(name, renamed) { stay } else { none }
}

spec fn is_old_name(name: Str, renamed: Map<Text, Text>) -> Bool {
  any _, from in renamed { from == name }
}

// No file takes over the wait of one with another stem or inode, or of one that has kept its name.
// If the names may be those of two items, it needs the same modification time too.
spec fn may_be_renamed(from: Str, to: Str, files: Map<Text, Stay>, listing: Listing) -> Bool {
  files.get(from) is some(before)
    and listing.files.get(to) is some(facts)
    and before.facts.inode == facts.inode
    and names.share_a_stem(from, to)
    and (before.facts.modified == facts.modified or not names.have_rival_endings(from, to))
    and listing.files.get(from)?.inode != facts.inode
}

// Workers often mark a file by its extension, as in a.csv.working, and that's still one wait.
// Returns each such file's old name under its new one. One whose new name is ignored has left.
fn find_renames(
  files: Map<Text, Stay>,
  listing: Listing,
  ignore: [WholePattern],
) -> Map<Text, Text> {
  claim every to, from in result { may_be_renamed(from, to, files, listing) }
  claim every to, _ in result { not pattern.any_matches(ignore, to) }

  var vacated = Map<Identity, List<Text>>()  // Only hard links share an identity.
  for name, stay in files {
    invariant are_vacated(vacated, files, listing)

    if listing.files.get(name)?.inode != stay.facts.inode {
      vacated.get_or_insert(readings.identity(name, stay.facts.inode), []).push(name)
    }
  }

  var renamed = Map<Text, Text>()
  for to, facts in listing.files {
    invariant are_vacated(vacated, files, listing)
    invariant every name, from in renamed { may_be_renamed(from, name, files, listing) }

    if files.get(to)?.facts.inode == facts.inode or pattern.any_matches(ignore, to) { continue }
    edit old_names = vacated.get(readings.identity(to, facts.inode)) else continue
    at = old_names.find_where(name => {
      names.share_a_stem(name, to)
        and (files[name].facts.modified == facts.modified or not names.have_rival_endings(name, to))
    }) else continue

    from = old_names.remove(at)

    // Where names are used over and over, a new file often gets the inode of one that has left.
    is_name_reused = files.has(to) or listing.files.has(from)
    if not is_name_reused or files[from].facts.modified == facts.modified { renamed[to] = from }
  }

  renamed
}

spec fn are_vacated(
  vacated: Map<Identity, List<Text>>,
  files: Map<Text, Stay>,
  listing: Listing,
) -> Bool {
  every identity, old_names in vacated {
    every name in old_names {
      files.get(name) is some(stay)
        and readings.identity(name, stay.facts.inode) == identity
        and listing.files.get(name)?.inode != identity.inode
    }
  }
}

// Returns the files under their new names.
fn remove_renamed(edit files: Map<Text, Stay>, renamed: Map<Text, Text>) -> Map<Text, Stay> {
  claim files.size + result.size == (old files).size
  claim every name: Text { result.has(name) == renamed.has(name) }
  claim every to, from in renamed { result.get(to) == (old files).get(from) }
  claim every name: Text {
    files.get(name) == if is_old_name(name, renamed) { none } else { (old files).get(name) }
  }

  var removed = Map<Text, Stay>()
  for to, from in renamed {
    invariant files.size + removed.size == (old files).size
    invariant every name: Text {
      removed.has(name) == (renamed.has(name) and not _rest.has(name))
    }

    invariant every name, stay in removed { (old files).get(renamed[name]) == stay }
    invariant every name, stay in files { (old files).get(name) == stay }
    invariant every name, _ in removed { not files.has(renamed[name]) }
    invariant every name, _ in old files { files.has(name) or is_old_name(name, renamed) }

    removed[to] = files.swap_remove(from) else panic("a file has only one new name")
  }

  removed
}

fn put_back(edit files: Map<Text, Stay>, set_aside: Map<Text, Stay>) {
  proved require every name, _ in set_aside { not files.has(name) }
  claim files.size == (old files).size + set_aside.size
  claim every name: Text {
    files.get(name) == (set_aside.get(name) else (old files).get(name))
  }

  for name, stay in set_aside { files[name] = stay }
}

fn is_still_there(name: Str, stay: Stay, listing: Listing) -> Bool {
  // A file that has kept its name and inode goes on waiting, and a copy of it doesn't.
  claim if listing.files.get(name) is some(facts) {
    if facts.inode == stay.facts.inode {
      result
    } else if facts.changed != stay.facts.changed {
      not result
    }
  } else {
    not result
  }

  listing.files.get(name) is some(facts) and not stay.facts.is_replaced_by(facts)
}

// A file whose name has gone to a renamed one has left too.
fn remove_missing(
  edit files: Map<Text, Stay>,
  listing: Listing,
  renamed: Map<Text, Text>,
  is_watched: Bool,
) -> List<Departure> {
  claim files.size + result.size == (old files).size
  claim every name, _ in old files {
    result.any(departure => departure.name == name) == not files.has(name)
  }

  claim every departure in result {
    (old files).get(departure.name) == departure.stay
      and departure.noticed == listing.ended
      and departure.is_watched == is_watched
  }

  claim every name: Text {
    if (old files).get(name) is some(stay)
        and is_still_there(name, stay, listing)
        and not renamed.has(name) {
      files.get(name) == stay
    } else {
      not files.has(name)
    }
  }

  missing =
    files.filter((name, stay) => not is_still_there(name, stay, listing) or renamed.has(name))
  files.retain((name, stay) => is_still_there(name, stay, listing) and not renamed.has(name))
  missing.map((name, stay) => Departure { name, stay, noticed: listing.ended, is_watched })
}

// A file's own timestamps may come from another machine, or from before it was moved here, so its
// wait starts when it's first seen. Returns the names that arrived, and the files that are ignored.
fn add_listed(
  edit files: Map<Text, Stay>,
  listing: Listing,
  arrival: Arrival,
  ignore: [WholePattern],
) -> (List<Text>, Set<Text>) {
  claim files.size == (old files).size + result.0.size
  claim every name in result.0 { not pattern.any_matches(ignore, name) }
  claim every name: Text {
    result.1.has(name)
      == (listing.files.has(name)
        and not (old files).has(name)
        and pattern.any_matches(ignore, name))
  }

  claim every name: Text {
    files.has(name)
      == ((old files).has(name) or (listing.files.has(name) and not result.1.has(name)))
  }

  claim every name, facts in listing.files {
    files.get(name)
      == if (old files).get(name) is some(before) {
        Stay { ..before, facts, last_seen: listing.started }
      } else if result.1.has(name) {
        none
      } else {
        Stay { facts, arrival, first_seen: listing.ended, last_seen: listing.started }
      }
  }

  var arrived = List<Text>(), ignored = Set<Text>()
  for name, facts in listing.files {
    // Each new name so far is ignored if it matches.
    invariant every other: Text {
      is_done = listing.files.has(other) and not _rest.has(other)
      ignored.has(other)
        == (is_done and not (old files).has(other) and pattern.any_matches(ignore, other))
    }

    // Every other name so far has been brought up to date.
    invariant every other: Text {
      before = (old files).get(other)
      files.get(other)
        == if listing.files.get(other) is some(seen)
            and not _rest.has(other)
            and not ignored.has(other) {
              if before is some(stay) {
                some(Stay { ..stay, facts: seen, last_seen: listing.started })
              } else {
                some(Stay {
                  facts: seen,
                  arrival,
                  first_seen: listing.ended,
                  last_seen: listing.started,
                })
              }
            } else {
              before
            }
    }

    if edit files.get(name) is some(stay) {
      stay.facts = facts
      stay.last_seen = listing.started
    } else if pattern.any_matches(ignore, name) {
      ignored.add(name)
    } else {
      files[name] = Stay { facts, arrival, first_seen: listing.ended, last_seen: listing.started }
      arrived.push(name)
    }
  }

  (arrived, ignored)
}
