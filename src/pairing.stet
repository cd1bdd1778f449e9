// Decides which earlier file each new arrival is, among files that share a stem.

// A file from an earlier stage. One that hasn't left may still be the source, since a worker often
// writes its output before it removes its input.
pub data Candidate { name: Text, has_left: Bool }

// `sources` has the candidate for each arrival, if that's clear. Any arrival without one may be any
// of the `doubtful` candidates.
pub data Pairing { sources: List<Size?>, doubtful: List<Size> }

// The arrivals' names must differ, as those in one folder do.
pub fn pair_up(arrivals: [Text], candidates: [Candidate]) -> Pairing {
  var sources: List<Size?> = List.filled(arrivals.size, none)
  var departed = positions_where(candidates, has_left: true)
  var present = positions_where(candidates, has_left: false)

  // While a file that left is unaccounted for, it's as likely a source as one that's still there.
  pair_same_names(arrivals, candidates, edit departed, edit sources)
  if departed.is_empty() {
    pair_same_names(arrivals, candidates, edit present, edit sources)
  }

  var unpaired = Map<Text, Size>()
  for at, name in arrivals {
    if sources[at] is none { unpaired[name] = at }
  }

  if unpaired.is_empty() { return Pairing { sources, doubtful: [] } }
  possible =
    departed + present.filter(at => departed.is_empty() or unpaired.has(candidates[at].name))
  if unpaired.size == 1 and possible is [only] {
    sources[unpaired.value_at(0)] = only
    return Pairing { sources, doubtful: [] }
  }

  Pairing { sources, doubtful: possible }
}

fn positions_where(candidates: [Candidate], has_left: Bool) -> List<Size> {
  var positions = List<Size>()
  for at, candidate in candidates {
    if candidate.has_left == has_left { positions.push(at) }
  }

  positions
}

// Pairs each arrival with the free candidate of exactly its name, if there's just one.
fn pair_same_names(
  arrivals: [Text],
  candidates: [Candidate],
  edit free: List<Size>,
  edit sources: List<Size?>,
) {
  var by_name = Map<Text, List<Size>>(), taken = Set<Size>()
  for at in free { by_name.get_or_insert(candidates[at].name, []).push(at) }

  for at, name in arrivals {
    if sources[at] is none and by_name.get(name) is some([only]) {
      sources[at] = only
      taken.add(only)
    }
  }

  free.retain(at => not taken.has(at))
}
