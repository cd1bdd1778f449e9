// Decides which earlier file each new arrival is, among files that share a stem.

// A file from an earlier stage. One that hasn't left may still be the source, since a worker often
// writes its output before it removes its input.
pub data Candidate { name: Text, has_left: Bool }

// `sources` has the candidate for each arrival, if that's clear. Any arrival without one may be any
// of the `doubtful` candidates.
pub data Pairing { sources: List<Size?>, doubtful: List<Size> }

// The arrivals' names must differ, as those in one folder do.
pub fn pair_up(arrivals: [Text], candidates: [Candidate]) -> Pairing {
  claim result.sources.size == arrivals.size

  // No file is the source of two.
  claim every at, source in result.sources {
    if source is some(taken) {
      taken < candidates.size and every other in 0..at {
        arrivals[other] == arrivals[at] or result.sources[other] != taken
      }
    }
  }

  var sources: List<Size?> = List.filled(arrivals.size, none)
  var departed = positions_where(candidates, has_left: true)
  var present = positions_where(candidates, has_left: false)

  // While a file that left is unaccounted for, it's as likely a source as one that's still there.
  pair_same_names(arrivals, candidates, edit departed, edit sources)
  if departed.is_empty() {
    pair_same_names(arrivals, candidates, edit present, edit sources)
  }

  var unpaired = Map<Text, Size>()
  for at, name in arrivals {
    if sources[at] is none { unpaired[name] = at }
  }

  if unpaired.is_empty() { return Pairing { sources, doubtful: [] } }
  possible =
    departed + present.filter(at => departed.is_empty() or unpaired.has(candidates[at].name))
  if unpaired.size == 1 and possible is [only] {
    sources[unpaired.value_at(0)] = only
    return Pairing { sources, doubtful: [] }
  }

  Pairing { sources, doubtful: possible }
}

fn positions_where(candidates: [Candidate], has_left: Bool) -> List<Size> {
  claim every at in result { at < candidates.size and candidates[at].has_left == has_left }

  var positions = List<Size>()
  for at, candidate in candidates {
    if candidate.has_left == has_left { positions.push(at) }
  }

  positions
}

spec fn is_namesake(at: Size, name: Str, candidates: [Candidate], free: [Size]) -> Bool {
  free.has(at) and at < candidates.size and candidates[at].name == name
}

// Pairs each arrival with the free candidate of exactly its name, if there's just one.
fn pair_same_names(
  arrivals: [Text],
  candidates: [Candidate],
  edit free: List<Size>,
  edit sources: List<Size?>,
) {
  require sources.size == arrivals.size
  claim sources.size == arrivals.size
  claim every at in free { (old free).has(at) }
  claim every at, source in sources {
    source == (old sources)[at]
      or (source is some(only)
        and is_namesake(only, arrivals[at], candidates, old free)
        and not free.has(only))
  }

  var by_name = Map<Text, List<Size>>(), taken = Set<Size>()
  for at in free {
    invariant every name, group in by_name {
      every member in group { is_namesake(member, name, candidates, free) }
    }

    by_name.get_or_insert(candidates[at].name, []).push(at)
  }

  for at, name in arrivals {
    invariant sources.size == arrivals.size
    invariant every done, source in sources {
      source == (old sources)[done]
        or (source is some(only)
          and is_namesake(only, arrivals[done], candidates, free)
          and taken.has(only))
    }

    if sources[at] is none and by_name.get(name) is some([only]) {
      sources[at] = only
      taken.add(only)
    }
  }

  free.retain(at => not taken.has(at))
}
