// A pairing goes by what's likeliest. This finds the other earlier files that each arrival may be.
import ./doubts { Doubt }
import ./names
import ./pairing { Candidate }

// Returns a doubt for each arrival that has a rival to its source. `earlier` has the pairing's
// candidates, and then any more files that an arrival could be.
pub fn find(arrivals: [Text], earlier: [Candidate], sources: [Size?]) -> List<Doubt?> {
  require sources.size == arrivals.size
  claim result.size == arrivals.size

  // However the sources were chosen, an arrival is free of doubt just when it has an exact match,
  // or every earlier file with one of its stems is its source or the exact match of an arrival.
  claim every at in 0..arrivals.size {
    (result[at] is none)
      == ((sources[at] is some(from) and is_exact_match(from, arrivals, names_of(earlier), sources))
        or every other in 0..earlier.size {
          not names.stems(arrivals[at]).has(earlier[other].stem)
            or sources[at] == other
            or is_exact_match(other, arrivals, names_of(earlier), sources)
        })
  }

  matched = exact_matches(arrivals, names_of(earlier), sources)
  var rivals = Map<Text, Rivals>()  // by stem
  for at, file in earlier {
    invariant every stem, group in rivals {
      every rival in group.all {
        rival < at and not matched.has(rival) and earlier[rival].stem == stem
      }
    }

    invariant every other in 0..at {
      matched.has(other)
        or (rivals.get(earlier[other].stem) is some(group) and group.all.has(other))
    }

    if matched.has(at) { continue }
    edit group = rivals.get_or_insert(file.stem, Rivals {})
    group.all.push(at)
    group.by_name.get_or_insert(file.name, []).push(at)
  }

  var found = List<Doubt?>()
  for at, source in sources {
    invariant found.size == at
    invariant every done in 0..at {
      (found[done] is none)
        == ((sources[done] is some(from) and matched.has(from))
          or has_no_rival(arrivals[done], sources[done], rivals))
    }

    is_matched = source is some(from) and matched.has(from)
    found.push(if is_matched { none } else { doubt_of(arrivals[at], source, rivals) })
  }

  found
}

fn names_of(files: [Candidate]) -> List<Text> { files.map(file => copy file.name) }

fn exact_matches(arrivals: [Text], earlier: [Text], sources: [Size?]) -> Set<Size> {
  require sources.size == arrivals.size
  claim every from: Size {
    result.has(from) == is_exact_match(from, arrivals, earlier, sources)
  }

  var namesakes = Map<Text, Int>()
  for at, name in earlier {
    invariant every other: Text {
      (namesakes.get(other) else 0) == earlier[..at].count_of(other)
    }

    namesakes.increment(name)
  }

  var matched = Set<Size>()
  for at, source in sources {
    invariant every from: Size {
      matched.has(from) == is_exact_match(from, arrivals, earlier, sources[..at])
    }

    if source is some(from) and earlier[from] == arrivals[at] and namesakes[earlier[from]] == 1 {
      matched.add(from)
    }
  }

  matched
}

// The earlier files of one stem that aren't an exact match, in order.
data Rivals { all: List<Size> = [], by_name: Map<Text, List<Size>> = Map() }

spec fn has_no_rival(arrival: Str, source: Size?, rivals: Map<Text, Rivals>) -> Bool {
  every stem in names.stems(arrival) {
    if rivals.get(stem) is some(group) {
      every rival in group.all { source == rival }
    }
  }
}

fn doubt_of(arrival: Str, source: Size?, rivals: Map<Text, Rivals>) -> Doubt? {
  claim (result is none) == has_no_rival(arrival, source, rivals)

  var doubt: Doubt? = none
  for stem in names.stems(arrival) {
    if rivals.get(stem) is some(group) { doubt = doubts.joined(doubt, doubt_among(group, source)) }
  }

  doubt
}

fn doubt_among(rivals: Rivals, source: Size?) -> Doubt? {
  claim (result is none) == every rival in rivals.all { source == rival }

  if rivals.all.all(at => source == at) { return none }
  Doubt.new(first_names(rivals.by_name, source), count_others(rivals.all, source))
}

// Thousands of files may share a stem, so this stops at one name more than a doubt gives. That one
// is needed since leaving out the source may put its name later in the order.
fn first_names(by_name: Map<Text, List<Size>>, source: Size?) -> List<(Text, Int)> {
  var named = List<(Size, Text, Int)>()
  for name, files in by_name {
    if named.size > doubts.max_names { break }
    first = files.first_where(at => source != at) else continue
    named.push((first, name, count_others(files, source)))
  }

  named.sorted().map(((_, name, count)) => (copy name, count))
}

// The files are in order.
fn count_others(files: [Size], source: Size?) -> Size {
  has_source = source is some(own) and files.get(files.partition_point(at => at < own)) == own
  if has_source { files.size - 1 } else { files.size }
}

// The earlier file is the source of an arrival with exactly its name, which no other has.
spec fn is_exact_match(from: Int, arrivals: [Text], earlier: [Text], sources: [Size?]) -> Bool {
  earlier.get(from) is some(name) and earlier.count_of(name) == 1 and any at, source in sources {
    source is some(taken) and taken == from and arrivals.get(at) == name
  }
}
