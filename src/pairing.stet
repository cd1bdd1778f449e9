// Decides which earlier file each new arrival is, among files that share a stem.

// A file from an earlier stage. One that hasn't left may still be the source, since a worker often
// writes its output before it removes its input.
pub data Candidate { name: Text, has_left: Bool }

// `sources` has the likeliest candidate for each arrival, if one is. An arrival without one may be
// any of the `doubtful` candidates.
pub data Pairing { sources: List<Size?>, doubtful: List<Size> }

// The `count` files that a journey may belong with. `names` has the first few of their names, each
// with the number of files that have it.
pub data Doubt { names: List<(Text, Int)>, count: Size }

const max_names_in_doubt = 3

// The arrivals' names must differ, as those in one folder do.
pub fn pair_up(arrivals: [Text], candidates: [Candidate]) -> Pairing {
  claim result.sources.size == arrivals.size

  // No file is the source of two.
  claim every at, source in result.sources {
    if source is some(taken) {
      taken < candidates.size and every other in 0..at {
        arrivals[other] == arrivals[at] or result.sources[other] != taken
      }
    }
  }

  var sources: List<Size?> = List.filled(arrivals.size, none)
  var departed = positions_where(candidates, has_left: true)
  var present = positions_where(candidates, has_left: false)

  // While a file that left is unaccounted for, it's as likely a source as one that's still there.
  pair_same_names(arrivals, candidates, edit departed, edit sources)
  if departed.is_empty() {
    pair_same_names(arrivals, candidates, edit present, edit sources)
  }

  var unpaired = Map<Text, Size>()
  for at, name in arrivals {
    if sources[at] is none { unpaired[name] = at }
  }

  if unpaired.is_empty() { return Pairing { sources, doubtful: [] } }
  possible =
    departed + present.filter(at => departed.is_empty() or unpaired.has(candidates[at].name))
  if unpaired.size == 1 and possible is [only] {
    sources[unpaired.value_at(0)] = only
    return Pairing { sources, doubtful: [] }
  }

  Pairing { sources, doubtful: possible }
}

fn positions_where(candidates: [Candidate], has_left: Bool) -> List<Size> {
  claim every at in result { at < candidates.size and candidates[at].has_left == has_left }

  var positions = List<Size>()
  for at, candidate in candidates {
    if candidate.has_left == has_left { positions.push(at) }
  }

  positions
}

spec fn is_namesake(at: Size, name: Str, candidates: [Candidate], free: [Size]) -> Bool {
  free.has(at) and at < candidates.size and candidates[at].name == name
}

// Pairs each arrival with the free candidate of exactly its name, if there's just one.
fn pair_same_names(
  arrivals: [Text],
  candidates: [Candidate],
  edit free: List<Size>,
  edit sources: List<Size?>,
) {
  require sources.size == arrivals.size
  claim sources.size == arrivals.size
  claim every at in free { (old free).has(at) }
  claim every at, source in sources {
    source == (old sources)[at]
      or (source is some(only)
        and is_namesake(only, arrivals[at], candidates, old free)
        and not free.has(only))
  }

  var by_name = Map<Text, List<Size>>(), taken = Set<Size>()
  for at in free {
    invariant every name, group in by_name {
      every member in group { is_namesake(member, name, candidates, free) }
    }

    by_name.get_or_insert(candidates[at].name, []).push(at)
  }

  for at, name in arrivals {
    invariant every done, source in sources {
      source == (old sources)[done]
        or (source is some(only)
          and is_namesake(only, arrivals[done], candidates, free)
          and taken.has(only))
    }

    if sources[at] is none and by_name.get(name) is some([only]) {
      sources[at] = only
      taken.add(only)
    }
  }

  free.retain(at => not taken.has(at))
}

// A pairing goes by what's likeliest. This returns the other files that each arrival may be, if
// there are any. `earlier` has the candidates' names, and then those of any more that it could be.
pub fn doubts(arrivals: [Text], earlier: [Text], sources: [Size?]) -> List<Doubt?> {
  require sources.size == arrivals.size
  claim result.size == arrivals.size

  // However the sources were chosen, an arrival is free of doubt just when it has an exact match,
  // or every earlier file but its source is the exact match of an arrival.
  claim every at in 0..arrivals.size {
    (result[at] is none)
      == ((sources[at] is some(from) and is_exact_match(from, arrivals, earlier, sources))
        or every other in 0..earlier.size {
          sources[at] == other or is_exact_match(other, arrivals, earlier, sources)
        })
  }

  matched = exact_matches(arrivals, earlier, sources)
  var rivals = List<Size>()
  for at in 0..earlier.size {
    invariant every rival in rivals { rival < at and not matched.has(rival) }
    invariant every other in 0..at { matched.has(other) or rivals.has(other) }

    if not matched.has(at) { rivals.push(at) }
  }

  by_name = rivals.group_by(at => copy earlier[at])
  var found = List<Doubt?>()
  for at, source in sources {
    invariant found.size == at

    // An arrival is free of doubt if it has an exact match, or no rival but its own source.
    invariant every done in 0..at {
      (found[done] is none)
        == ((sources[done] is some(from) and matched.has(from))
          or every rival in rivals { sources[done] == rival })
    }

    is_matched = source is some(from) and matched.has(from)
    found.push(if is_matched { none } else { doubt_among(rivals, source, by_name) })
  }

  found
}

fn exact_matches(arrivals: [Text], earlier: [Text], sources: [Size?]) -> Set<Size> {
  require sources.size == arrivals.size
  claim every from: Size {
    result.has(from) == is_exact_match(from, arrivals, earlier, sources)
  }

  var namesakes = Map<Text, Int>()
  for at, name in earlier {
    invariant every other: Text {
      (namesakes.get(other) else 0) == earlier[..at].count_of(other)
    }

    namesakes.increment(name)
  }

  var matched = Set<Size>()
  for at, source in sources {
    invariant every from: Size {
      matched.has(from) == is_exact_match(from, arrivals, earlier, sources[..at])
    }

    if source is some(from) and earlier[from] == arrivals[at] and namesakes[earlier[from]] == 1 {
      matched.add(from)
    }
  }

  matched
}

// The source, if there is one, is among the rivals, which `by_name` has in groups. Thousands of
// files may share a stem, so this only looks at the first few.
fn doubt_among(rivals: [Size], source: Size?, by_name: Map<Text, List<Size>>) -> Doubt? {
  claim (result is none) == every rival in rivals { source == rival }

  if rivals.all(at => source == at) { return none }
  Doubt {
    names: first_names(by_name, source),
    count: if source is none { rivals.size } else { rivals.size - 1 },
  }
}

// Leaves out the source, which may put its name later in the order, or drop it.
fn first_names(by_name: Map<Text, List<Size>>, source: Size?) -> List<(Text, Int)> {
  var named = List<(Size, Text, Int)>()
  for name, files in by_name {
    if named.size > max_names_in_doubt { break }
    first = files.first_where(at => source != at) else continue
    has_source = source is some(own) and files.get(files.partition_point(at => at < own)) == own
    named.push((first, name, if has_source { files.size - 1 } else { files.size }))
  }

  named.sorted().first_items(max_names_in_doubt).map(((_, name, count)) => (copy name, count))
}

// The files' names must differ, as those in one folder do.
pub fn doubt_about(files: [Text]) -> Doubt? {
  if files.is_empty() { return none }
  Doubt {
    names: files.first_items(max_names_in_doubt).map(name => (copy name, 1)),
    count: files.size,
  }
}

// The earlier file is the source of an arrival with exactly its name, which no other has.
spec fn is_exact_match(from: Int, arrivals: [Text], earlier: [Text], sources: [Size?]) -> Bool {
  earlier.get(from) is some(name) and earlier.count_of(name) == 1 and any at, source in sources {
    source is some(taken) and taken == from and arrivals.get(at) == name
  }
}
