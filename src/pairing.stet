// Decides which earlier file each new arrival is, among files that share a stem.
import ./names

// A file from an earlier stage, which only an arrival with this `stem` could be. One that hasn't
// left may still be the source, since a worker often writes its output before it removes its input.
pub data Candidate { name: Text, stem: Text, has_left: Bool }

// `sources` has the likeliest candidate for each arrival, if one is. An arrival without one may be
// any of the `doubtful` candidates.
pub data Pairing { sources: List<Size?>, doubtful: List<Size> }

// The `count` files that a journey may belong with. `names` has the first few of their names, each
// with the number of files that have it.
pub data Doubt { names: List<(Text, Int)>, count: Size }

const max_names_in_doubt = 3

// The arrivals' names must differ, as those in one folder do.
pub fn pair_up(arrivals: [Text], candidates: [Candidate]) -> Pairing {
  claim result.sources.size == arrivals.size

  // No file is the source of two.
  claim every at, source in result.sources {
    if source is some(taken) {
      taken < candidates.size and every other in 0..at {
        arrivals[other] == arrivals[at] or result.sources[other] != taken
      }
    }
  }

  // A source has the arrival's name, or one of its stems.
  claim every at, source in result.sources {
    if source is some(taken) {
      candidates[taken].name == arrivals[at]
        or names.stems(arrivals[at]).has(candidates[taken].stem)
    }
  }

  var sources: List<Size?> = List.filled(arrivals.size, none)
  var departed = positions_where(candidates, has_left: true)
  var present = positions_where(candidates, has_left: false)
  pair_same_names(arrivals, candidates, edit departed, edit sources, _ => true)

  // While a file that left is unaccounted for, it's as likely a source as one that's still there.
  missing = Set.of(departed.map(at => copy candidates[at].stem))
  pair_same_names(
    arrivals,
    candidates,
    edit present,
    edit sources,
    name => not has_stem_in(name, missing),
  )

  var unpaired = Map<Text, Size>()
  for at, name in arrivals {
    invariant every known, position in unpaired { arrivals.get(position) == known }

    if sources[at] is none { unpaired[name] = at }
  }

  if unpaired.is_empty() { return Pairing { sources, doubtful: [] } }
  wanted_by = by_stem(unpaired.keys())
  unexplained = by_stem(unpaired.keys().filter(name => not has_stem_in(name, missing)))
  possible = departed.filter(at => wanted_by.has(candidates[at].stem)) + present.filter(
    at => unexplained.has(candidates[at].stem) or unpaired.has(candidates[at].name)
  )

  // An arrival and a candidate are paired if neither has another choice.
  choices = possible.group_by(at => copy candidates[at].stem)
  var doubtful = List<Size>()
  spec by_name = sources
  prove every at in possible {
    at < candidates.size and every source in by_name { source != at }
  }

  for at in possible {
    invariant every done, source in sources {
      source == by_name[done]
        or (source is some(only)
          and possible.has(only)
          and wanted_by.get(candidates[only].stem) is some([name])
          and name == arrivals[done])
    }

    if wanted_by.get(candidates[at].stem) is some([name])
        and names.stems(name).sum(stem => choices.get(stem)?.size else 0) == 1 {
      sources[unpaired[name]] = at
    } else {
      doubtful.push(at)
    }
  }

  Pairing { sources, doubtful }
}

fn has_stem_in(name: Str, stems: Set<Text>) -> Bool {
  names.stems(name).any(stem => stems.has(stem))
}

// Lists each name under each of its stems.
pub fn by_stem(files: [Text]) -> Map<Text, List<Text>> {
  claim every stem, group in result {
    every name in group { names.stems(name).has(stem) }
  }

  var groups = Map<Text, List<Text>>()
  for name in files {
    for stem in names.stems(name) { groups.get_or_insert(stem, []).push(name) }
  }

  groups
}

fn positions_where(candidates: [Candidate], has_left: Bool) -> List<Size> {
  claim every at in result { at < candidates.size and candidates[at].has_left == has_left }

  var positions = List<Size>()
  for at, candidate in candidates {
    if candidate.has_left == has_left { positions.push(at) }
  }

  positions
}

spec fn is_namesake(at: Size, name: Str, candidates: [Candidate], free: [Size]) -> Bool {
  free.has(at) and at < candidates.size and candidates[at].name == name
}

// Pairs each eligible arrival with the free candidate of exactly its name, if there's just one.
fn pair_same_names(
  arrivals: [Text],
  candidates: [Candidate],
  edit free: List<Size>,
  edit sources: List<Size?>,
  is_eligible: fn(Str) -> Bool,
) {
  require sources.size == arrivals.size
  claim sources.size == arrivals.size
  claim every at in free { (old free).has(at) }
  claim every at, source in sources {
    source == (old sources)[at]
      or (source is some(only)
        and is_namesake(only, arrivals[at], candidates, old free)
        and not free.has(only))
  }

  var by_name = Map<Text, List<Size>>(), taken = Set<Size>()
  for at in free {
    invariant every name, group in by_name {
      every member in group { is_namesake(member, name, candidates, free) }
    }

    by_name.get_or_insert(candidates[at].name, []).push(at)
  }

  for at, name in arrivals {
    invariant every done, source in sources {
      source == (old sources)[done]
        or (source is some(only)
          and is_namesake(only, arrivals[done], candidates, free)
          and taken.has(only))
    }

    if sources[at] is none and by_name.get(name) is some([only]) and is_eligible(name) {
      sources[at] = only
      taken.add(only)
    }
  }

  free.retain(at => not taken.has(at))
}

// A pairing goes by what's likeliest. This returns the other files that each arrival may be, if
// there are any. `earlier` has the candidates, and then any more files that it could be.
pub fn doubts(arrivals: [Text], earlier: [Candidate], sources: [Size?]) -> List<Doubt?> {
  require sources.size == arrivals.size
  claim result.size == arrivals.size

  // However the sources were chosen, an arrival is free of doubt just when it has an exact match,
  // or every earlier file with one of its stems is its source or the exact match of an arrival.
  claim every at in 0..arrivals.size {
    (result[at] is none)
      == ((sources[at] is some(from) and is_exact_match(from, arrivals, names_of(earlier), sources))
        or every other in 0..earlier.size {
          not names.stems(arrivals[at]).has(earlier[other].stem)
            or sources[at] == other
            or is_exact_match(other, arrivals, names_of(earlier), sources)
        })
  }

  matched = exact_matches(arrivals, names_of(earlier), sources)
  var rivals = Map<Text, Rivals>()  // by stem
  for at, file in earlier {
    invariant every stem, group in rivals {
      every rival in group.all {
        rival < at and not matched.has(rival) and earlier[rival].stem == stem
      }
    }

    invariant every other in 0..at {
      matched.has(other)
        or (rivals.get(earlier[other].stem) is some(group) and group.all.has(other))
    }

    if matched.has(at) { continue }
    edit group = rivals.get_or_insert(file.stem, Rivals {})
    group.all.push(at)
    group.by_name.get_or_insert(file.name, []).push(at)
  }

  var found = List<Doubt?>()
  for at, source in sources {
    invariant found.size == at
    invariant every done in 0..at {
      (found[done] is none)
        == ((sources[done] is some(from) and matched.has(from))
          or has_no_rival(arrivals[done], sources[done], rivals))
    }

    is_matched = source is some(from) and matched.has(from)
    found.push(if is_matched { none } else { doubt_of(arrivals[at], source, rivals) })
  }

  found
}

fn names_of(files: [Candidate]) -> List<Text> { files.map(file => copy file.name) }

fn exact_matches(arrivals: [Text], earlier: [Text], sources: [Size?]) -> Set<Size> {
  require sources.size == arrivals.size
  claim every from: Size {
    result.has(from) == is_exact_match(from, arrivals, earlier, sources)
  }

  var namesakes = Map<Text, Int>()
  for at, name in earlier {
    invariant every other: Text {
      (namesakes.get(other) else 0) == earlier[..at].count_of(other)
    }

    namesakes.increment(name)
  }

  var matched = Set<Size>()
  for at, source in sources {
    invariant every from: Size {
      matched.has(from) == is_exact_match(from, arrivals, earlier, sources[..at])
    }

    if source is some(from) and earlier[from] == arrivals[at] and namesakes[earlier[from]] == 1 {
      matched.add(from)
    }
  }

  matched
}

// The earlier files of one stem that aren't an exact match, in order.
data Rivals { all: List<Size> = [], by_name: Map<Text, List<Size>> = Map() }

spec fn has_no_rival(arrival: Str, source: Size?, rivals: Map<Text, Rivals>) -> Bool {
  every stem in names.stems(arrival) {
    if rivals.get(stem) is some(group) {
      every rival in group.all { source == rival }
    }
  }
}

fn doubt_of(arrival: Str, source: Size?, rivals: Map<Text, Rivals>) -> Doubt? {
  claim (result is none) == has_no_rival(arrival, source, rivals)

  var doubt: Doubt? = none
  for stem in names.stems(arrival) {
    if rivals.get(stem) is some(group) { doubt = joined(doubt, doubt_among(group, source)) }
  }

  doubt
}

// Thousands of files may share a stem, so this only looks at the first few.
fn doubt_among(rivals: Rivals, source: Size?) -> Doubt? {
  claim (result is none) == every rival in rivals.all { source == rival }

  if rivals.all.all(at => source == at) { return none }
  Doubt { names: first_names(rivals.by_name, source), count: count_others(rivals.all, source) }
}

// Leaves out the source, which may put its name later in the order, or drop it.
fn first_names(by_name: Map<Text, List<Size>>, source: Size?) -> List<(Text, Int)> {
  var named = List<(Size, Text, Int)>()
  for name, files in by_name {
    if named.size > max_names_in_doubt { break }
    first = files.first_where(at => source != at) else continue
    named.push((first, name, count_others(files, source)))
  }

  named.sorted().first_items(max_names_in_doubt).map(((_, name, count)) => (copy name, count))
}

// The files are in order.
fn count_others(files: [Size], source: Size?) -> Size {
  has_source = source is some(own) and files.get(files.partition_point(at => at < own)) == own
  if has_source { files.size - 1 } else { files.size }
}

// One doubt for the files of two, which have no file in common.
pub fn joined(first: Doubt?, second: Doubt?) -> Doubt? {
  claim (result is none) == (first is none and second is none)

  var both = copy first else return second
  more = second else return both
  for (name, count) in more.names {
    if edit both.names.first_where(((known, _)) => known == name) is some(entry) {
      entry.1 += count
    } else if both.names.size < max_names_in_doubt {
      both.names.push((name, count))
    }
  }

  both.count += more.count
  both
}

// Puts a name first in a doubt that counts `known` files with it, and adds so many more.
pub fn led_by(doubt: Doubt?, name: Str, known: Size, added: Size) -> Doubt {
  var named: List<(Text, Int)> = [(name, known + added)]
  if doubt is some(before) {
    named.append(before.names.filter(((other, _)) => other != name))
  }

  named.truncate(max_names_in_doubt)
  Doubt { names: named, count: (doubt?.count else 0) + added }
}

// The files' names must differ, as those in one folder do.
pub fn doubt_about(files: [Text]) -> Doubt? {
  if files.is_empty() { return none }
  Doubt {
    names: files.first_items(max_names_in_doubt).map(name => (copy name, 1)),
    count: files.size,
  }
}

// The earlier file is the source of an arrival with exactly its name, which no other has.
spec fn is_exact_match(from: Int, arrivals: [Text], earlier: [Text], sources: [Size?]) -> Bool {
  earlier.get(from) is some(name) and earlier.count_of(name) == 1 and any at, source in sources {
    source is some(taken) and taken == from and arrivals.get(at) == name
  }
}
