// Decides which earlier file each new arrival is, among files that share a stem.
import ./names

// A file from an earlier stage, which only an arrival with this `stem` could be. One that hasn't
// left may still be the source, since a worker often writes its output before it removes its input.
pub data Candidate { name: Text, stem: Text, has_left: Bool }

// `sources` has the likeliest candidate for each arrival, if one is. An arrival without one may be
// any of the `doubtful` candidates.
pub data Pairing { sources: List<Size?>, doubtful: List<Size> }

// The arrivals' names must differ, as those in one folder do.
pub fn pair_up(arrivals: [Text], candidates: [Candidate]) -> Pairing {
  claim result.sources.size == arrivals.size

  // No file is the source of two.
  claim every at, source in result.sources {
    if source is some(taken) {
      taken < candidates.size and every other in 0..at {
        arrivals[other] == arrivals[at] or result.sources[other] != taken
      }
    }
  }

  // A source has the arrival's name, or one of its stems.
  claim every at, source in result.sources {
    if source is some(taken) {
      candidates[taken].name == arrivals[at]
        or names.stems(arrivals[at]).has(candidates[taken].stem)
    }
  }

  var sources: List<Size?> = List.filled(arrivals.size, none)
  var departed = positions_where(candidates, has_left: true)
  var present = positions_where(candidates, has_left: false)
  pair_same_names(arrivals, candidates, edit departed, edit sources, _ => true)

  // While a file that left is unaccounted for, it's as likely a source as one that's still there.
  missing = Set.of(departed.map(at => copy candidates[at].stem))
  pair_same_names(
    arrivals,
    candidates,
    edit present,
    edit sources,
    name => not has_stem_in(name, missing),
  )

  var unpaired = Map<Text, Size>()
  for at, name in arrivals {
    invariant every known, position in unpaired { arrivals.get(position) == known }

    if sources[at] is none { unpaired[name] = at }
  }

  if unpaired.is_empty() { return Pairing { sources, doubtful: [] } }
  wanted_by = by_stem(unpaired.keys())
  unexplained = by_stem(unpaired.keys().filter(name => not has_stem_in(name, missing)))
  possible = departed.filter(at => wanted_by.has(candidates[at].stem)) + present.filter(
    at => unexplained.has(candidates[at].stem) or unpaired.has(candidates[at].name)
  )

  // An arrival and a candidate are paired if neither has another choice.
  choices = possible.group_by(at => copy candidates[at].stem)
  var doubtful = List<Size>()
  spec by_name = sources
  prove every at in possible {
    at < candidates.size and every source in by_name { source != at }
  }

  for at in possible {
    invariant every done, source in sources {
      source == by_name[done]
        or (source is some(only)
          and possible.has(only)
          and wanted_by.get(candidates[only].stem) is some([name])
          and name == arrivals[done])
    }

    if wanted_by.get(candidates[at].stem) is some([name])
        and names.stems(name).sum(stem => choices.get(stem)?.size else 0) == 1 {
      sources[unpaired[name]] = at
    } else {
      doubtful.push(at)
    }
  }

  Pairing { sources, doubtful }
}

fn has_stem_in(name: Str, stems: Set<Text>) -> Bool {
  names.stems(name).any(stem => stems.has(stem))
}

// Lists each name under each of its stems.
pub fn by_stem(files: [Text]) -> Map<Text, List<Text>> {
  claim every stem, group in result {
    every name in group { names.stems(name).has(stem) }
  }

  var groups = Map<Text, List<Text>>()
  for name in files {
    for stem in names.stems(name) { groups.get_or_insert(stem, []).push(name) }
  }

  groups
}

fn positions_where(candidates: [Candidate], has_left: Bool) -> List<Size> {
  claim every at in result { at < candidates.size and candidates[at].has_left == has_left }

  var positions = List<Size>()
  for at, candidate in candidates {
    if candidate.has_left == has_left { positions.push(at) }
  }

  positions
}

spec fn is_namesake(at: Size, name: Str, candidates: [Candidate], free: [Size]) -> Bool {
  free.has(at) and at < candidates.size and candidates[at].name == name
}

// Pairs each eligible arrival with the free candidate of exactly its name, if there's just one.
fn pair_same_names(
  arrivals: [Text],
  candidates: [Candidate],
  edit free: List<Size>,
  edit sources: List<Size?>,
  is_eligible: fn(Str) -> Bool,
) {
  require sources.size == arrivals.size
  claim sources.size == arrivals.size
  claim every at in free { (old free).has(at) }
  claim every at, source in sources {
    source == (old sources)[at]
      or (source is some(only)
        and is_namesake(only, arrivals[at], candidates, old free)
        and not free.has(only))
  }

  var by_name = Map<Text, List<Size>>(), taken = Set<Size>()
  for at in free {
    invariant every name, group in by_name {
      every member in group { is_namesake(member, name, candidates, free) }
    }

    by_name.get_or_insert(candidates[at].name, []).push(at)
  }

  for at, name in arrivals {
    invariant every done, source in sources {
      source == (old sources)[done]
        or (source is some(only)
          and is_namesake(only, arrivals[done], candidates, free)
          and taken.has(only))
    }

    if sources[at] is none and by_name.get(name) is some([only]) and is_eligible(name) {
      sources[at] = only
      taken.add(only)
    }
  }

  free.retain(at => not taken.has(at))
}
