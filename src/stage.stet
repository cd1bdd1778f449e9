// One folder, as repeated readings have shown it: which files are there, and since when.
import ./history { Flow, History }
import ./pattern { WholePattern }
import ./readings { Listing, Reading }
import ./renames
import ./stays { Arrival, Departure, Stay }
import ./stuck { Norm, Verdict }

// What one reading changed. `arrived` includes the files that the first reading finds, and
// `renamed` has each renamed file's old name under its new one.
pub data Changes {
  arrived: List<Text> = [],
  left: List<Departure> = [],
  renamed: Map<Text, Text> = Map(),
}

pub type Stage {
  pub readonly interval: Duration,  // the time from one scan to the next
  pub readonly limit: Duration?,    // the operator's limit on a wait
  pub readonly ignore: List<WholePattern>,
  pub readonly norm: Norm = Norm.new(),
  pub readonly history: History,
  pub readonly files: Map<Text, Stay> = Map(),
  pub readonly ignored: Set<Text> = Set(),  // the last good reading's other files
  pub readonly skipped: Size = 0,
  pub readonly read_at: Duration? = none,  // when the last good reading started
  pub readonly problem: Text? = none,      // why the latest reading failed
  pub readonly found_at_start: Int = 0,
  pub readonly arrivals: Int = 0,
  pub readonly departures: Int = 0,
}
  // The counts add up.
  claim @files.size == @found_at_start + @arrivals - @departures
  claim if @read_at is none { @files.size == 0 }
  // A name has to match to be ignored.
  claim every name in @ignored { pattern.any_matches(@ignore, name) }
  // No file is in the backlog under a matching name, however it came by it.
  claim every name, _ in @files { not pattern.any_matches(@ignore, name) }
  // Every wait runs up to the last good reading, and no further.
  claim every _, stay in @files { @read_at == stay.last_seen }
  // A file only counts as seen to arrive if a reading lacked it shortly before.
  claim every _, stay in @files {
    if stay.arrival is :watched(absent_at) { stay.first_seen - absent_at <= @interval * 2 + 10s }
  }

pub fn Stage.new(
  interval: Duration,
  limit: Duration? = none,
  take ignore: List<WholePattern> = [],
) -> Stage {
  require interval > 0s

  Stage { interval, limit, ignore, history: History.new(interval) }
}

pub fn Stage.judge(self, stay: Stay) -> Verdict {
  claim result.is_over_limit == (@limit is some(limit) and stay.wait() > limit)
  claim result.is_unusual == (@norm.upper_quartile is some(quartile) and stay.wait() > quartile * 3)

  // The operator's limit is passed only by time that was observed.
  claim if result.is_over_limit {
    @limit is some(limit) and (limit < 0s or stay.last_seen - stay.first_seen > limit)
  }

  stuck.judge(stay.wait(), @limit, @norm)
}

// True if a reading that ends at `now` would follow on from the last one without a gap.
pub fn Stage.is_watched(self, now: Duration) -> Bool {
  @problem is none and @read_at is some(before) and now - before <= @interval * 2 + 10s
}

pub fn Stage.observe(edit self, reading: Reading) -> Changes {
  // A folder that can't be read keeps its files, their waits and its counts.
  claim if reading is :unreadable(reason) {
    identical(self, Stage { ..old self, problem: reason })
      and result.left.is_empty()
      and result.arrived.is_empty()
      and result.renamed.is_empty()
  }

  claim if reading is :listed(listing) { accounts_for(self, listing) }

  // No matching name is counted at the start or as an arrival.
  claim every name in result.arrived { not pattern.any_matches(@ignore, name) }
  claim @found_at_start + @arrivals == old @found_at_start + old @arrivals + result.arrived.size

  // A file that was there before keeps its start, even under another name. Any other starts now,
  // and counts as having been seen to arrive only if the folder was being watched.
  claim if reading is :listed(listing) {
    every name, stay in @files {
      stay.last_seen == listing.started
        and if earlier_stay(name, old @files, listing, result.renamed) is some(before) {
          stay.first_seen == before.first_seen and stay.arrival == before.arrival
        } else {
          stay.first_seen == listing.ended
            and (stay.arrival is :watched(_)) == follows_on(listing, old self)
            and if stay.arrival is :watched(absent_at) { old @read_at == absent_at }
        }
    }
  }

  claim if reading is :listed(listing) {
    every to, from in result.renamed { renames.may_be_renamed(from, to, old @files, listing) }
  }

  // The files that leave are just those that didn't stay or get renamed, and each is counted.
  claim if reading is :listed(listing) {
    every name, stay in old @files {
      has_stayed = is_old_name(name, result.renamed)
        or (is_still_there(name, stay, listing) and not result.renamed.has(name))
      result.left.any(departure => departure.name == name) == not has_stayed
    }
  }

  claim @departures == old @departures + result.left.size

  // A file only counts as seen to leave if the folder was being watched.
  claim if reading is :listed(listing) {
    every departure in result.left {
      (old @files).get(departure.name) == departure.stay
        and departure.noticed == listing.ended
        and departure.is_watched == follows_on(listing, old self)
    }
  }

  // The norm learns from each file that was seen both to arrive and to leave, and from no other.
  claim @norm.recent
    == stuck.latest(old @norm.recent + result.left.filter_map(departure => departure.timed_wait()))

  claim @limit == old @limit and @interval == old @interval and @ignore == old @ignore

  match reading {
    :listed(listing) => @apply(listing)
    :unreadable(reason) => {
      @problem = reason
      Changes {}
    }
  }
}

fn Stage.apply(edit self, listing: Listing) -> Changes {
  is_watched = @is_watched(listing.ended) and not listing.is_on_new_disk
  arrival: Arrival = match @read_at {
    none => :at_start
    some(before) if is_watched => :watched(before)
    some(_) => :after_gap
  }

  // A renamed file is set aside first, since others may have had its new name or taken its old one.
  renamed = renames.find(@files, listing, @ignore)
  set_aside = remove_renamed(edit @files, renamed)
  left = remove_missing(edit @files, listing, renamed, is_watched)
  put_back(edit @files, set_aside)
  prove every name, _ in @files { listing.files.has(name) }
  (arrived, ignored) = add_listed(edit @files, listing, arrival, @ignore)
  prove every name, stay in @files {
    listing.files.has(name) and stay.last_seen == listing.started
  }

  // What piled up during a gap is counted in the totals, but would show as a false burst in the
  // rates.
  flow = if is_watched and @read_at is some(before) {
    Flow { time: listing.started - before, arrivals: arrived.size, departures: left.size }
  } else {
    Flow {}
  }

  @history.record(listing.ended, @files.size, flow)
  @norm.learn(left.filter_map(departure => departure.timed_wait()))
  @departures += left.size
  if arrival is :at_start { @found_at_start += arrived.size } else { @arrivals += arrived.size }
  @ignored = ignored
  @skipped = listing.skipped
  @read_at = listing.started
  @problem = none
  Changes { arrived, left, renamed }
}

// Each listed file is ignored if its name matches, and counted if it doesn't. There are no others.
pub spec fn accounts_for(stage: Stage, listing: Listing) -> Bool {
  every name: Text {
    is_match = pattern.any_matches(stage.ignore, name)
    stage.ignored.has(name) == (listing.files.has(name) and is_match)
      and stage.files.has(name) == (listing.files.has(name) and not is_match)
  }
}

// The reading before was a good one, of the same disk, and not long ago.
spec fn follows_on(listing: Listing, stage: Stage) -> Bool {
  stage.problem is none
    and not listing.is_on_new_disk
    and stage.read_at is some(before)
    and listing.ended - before <= stage.interval * 2 + 10s
}

// The file that's now listed under this name, as it was before the listing, unless it's new.
spec fn earlier_stay(
  name: Str,
  files: Map<Text, Stay>,
  listing: Listing,
  renamed: Map<Text, Text>,
) -> Stay? {
  if renamed.get(name) is some(from) { return files.get(from) }
  stay = try files.get(name)
  if is_still_there(name, stay, listing) and not is_old_name(name, renamed) { stay } else { none }
}

spec fn is_old_name(name: Str, renamed: Map<Text, Text>) -> Bool {
  any _, from in renamed { from == name }
}

// Returns the files under their new names.
fn remove_renamed(edit files: Map<Text, Stay>, renamed: Map<Text, Text>) -> Map<Text, Stay> {
  claim files.size + result.size == (old files).size
  claim every name: Text { result.has(name) == renamed.has(name) }
  claim every to, from in renamed { result.get(to) == (old files).get(from) }
  claim every name: Text {
    files.get(name) == if is_old_name(name, renamed) { none } else { (old files).get(name) }
  }

  var removed = Map<Text, Stay>()
  for to, from in renamed {
    invariant files.size + removed.size == (old files).size
    invariant every name: Text {
      removed.has(name) == (renamed.has(name) and not _rest.has(name))
    }

    invariant every name, stay in removed { (old files).get(renamed[name]) == stay }
    invariant every name, stay in files { (old files).get(name) == stay }
    invariant every name, _ in removed { not files.has(renamed[name]) }
    invariant every name, _ in old files { files.has(name) or is_old_name(name, renamed) }

    removed[to] = files.swap_remove(from) else panic("a file has only one new name")
  }

  removed
}

fn put_back(edit files: Map<Text, Stay>, set_aside: Map<Text, Stay>) {
  proved require every name, _ in set_aside { not files.has(name) }
  claim files.size == (old files).size + set_aside.size
  claim every name: Text {
    files.get(name) == (set_aside.get(name) else (old files).get(name))
  }

  for name, stay in set_aside { files[name] = stay }
}

fn is_still_there(name: Str, stay: Stay, listing: Listing) -> Bool {
  // A file that has kept its name and inode goes on waiting, and a copy of it doesn't.
  claim if listing.files.get(name) is some(facts) {
    if facts.inode == stay.facts.inode {
      result
    } else if facts.changed != stay.facts.changed {
      not result
    }
  } else {
    not result
  }

  listing.files.get(name) is some(facts) and not stay.facts.is_replaced_by(facts)
}

// A file whose name has gone to a renamed one has left too.
fn remove_missing(
  edit files: Map<Text, Stay>,
  listing: Listing,
  renamed: Map<Text, Text>,
  is_watched: Bool,
) -> List<Departure> {
  claim files.size + result.size == (old files).size
  claim every name, _ in old files {
    result.any(departure => departure.name == name) == not files.has(name)
  }

  claim every departure in result {
    (old files).get(departure.name) == departure.stay
      and departure.noticed == listing.ended
      and departure.is_watched == is_watched
  }

  claim every name: Text {
    if (old files).get(name) is some(stay)
        and is_still_there(name, stay, listing)
        and not renamed.has(name) {
      files.get(name) == stay
    } else {
      not files.has(name)
    }
  }

  missing =
    files.filter((name, stay) => not is_still_there(name, stay, listing) or renamed.has(name))
  files.retain((name, stay) => is_still_there(name, stay, listing) and not renamed.has(name))
  missing.map((name, stay) => Departure { name, stay, noticed: listing.ended, is_watched })
}

// A file's own timestamps may come from another machine, or from before it was moved here, so its
// wait starts when it's first seen. Returns the names that arrived, and the files that are ignored.
fn add_listed(
  edit files: Map<Text, Stay>,
  listing: Listing,
  arrival: Arrival,
  ignore: [WholePattern],
) -> (List<Text>, Set<Text>) {
  proved require every name, _ in files {
    listing.files.has(name) and not pattern.any_matches(ignore, name)
  }

  claim files.size == (old files).size + result.0.size
  claim every name in result.0 { not pattern.any_matches(ignore, name) }
  claim every name: Text {
    is_match = pattern.any_matches(ignore, name)
    result.1.has(name) == (listing.files.has(name) and is_match)
      and files.has(name) == (listing.files.has(name) and not is_match)
  }

  claim every name, stay in files { stay == stay_now(name, old files, listing, arrival) }

  var arrived = List<Text>(), ignored = Set<Text>()
  for name, facts in listing.files {
    // Each name so far is ignored if it matches, and otherwise up to date.
    invariant every other: Text {
      is_done = listing.files.has(other) and not _rest.has(other)
      is_match = pattern.any_matches(ignore, other)
      ignored.has(other) == (is_done and is_match)
        and files.get(other)
          == if is_done and not is_match {
            stay_now(other, old files, listing, arrival)
          } else {
            (old files).get(other)
          }
    }

    if edit files.get(name) is some(stay) {
      stay.facts = facts
      stay.last_seen = listing.started
    } else if pattern.any_matches(ignore, name) {
      ignored.add(name)
    } else {
      files[name] = Stay { facts, arrival, first_seen: listing.ended, last_seen: listing.started }
      arrived.push(name)
    }
  }

  (arrived, ignored)
}

// A listed file's stay, which goes on if `files` has one for it, and otherwise starts.
spec fn stay_now(name: Str, files: Map<Text, Stay>, listing: Listing, arrival: Arrival) -> Stay? {
  facts = try listing.files.get(name)
  if files.get(name) is some(before) {
    Stay { ..before, facts, last_seen: listing.started }
  } else {
    Stay { facts, arrival, first_seen: listing.ended, last_seen: listing.started }
  }
}
