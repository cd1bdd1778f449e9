fn gone(name: Str) -> Candidate {
  Candidate { name, stem: names.short_stem(name), has_left: true }
}

fn still(name: Str) -> Candidate { Candidate { ..gone(name), has_left: false } }
fn clear(take sources: List<Size?>) -> Pairing { Pairing { sources, doubtful: [] } }

test "a lone candidate is the source, whether or not it has left" {
  expect pair_up(["a.json"], [gone("a.csv")]) == clear([0])
  expect pair_up(["a.json"], [still("a.csv")]) == clear([0])
  expect pair_up(["a.json"], []) == clear([none])
}

test "a file that left is preferred to one that stayed" {
  expect pair_up(["a.json"], [still("a.xml"), gone("a.csv")]) == clear([1])
  expect pair_up(["a.csv"], [still("a.csv"), gone("a.csv")]) == clear([1])
}

test "exact names are paired first" {
  expect pair_up(["a.xml", "a.csv"], [gone("a.csv"), gone("a.xml")]) == clear([1, 0])
  expect pair_up(["a.xml"], [still("a.csv"), still("a.xml")]) == clear([1])
  expect pair_up(["a.json", "a.csv"], [gone("a.xml"), gone("a.csv")]) == clear([0, 1])
  expect pair_up(["a.log", "a.csv"], [gone("a.csv")]) == clear([none, 0])
}

test "several possible sources are left in doubt" {
  candidates = each(
    [gone("a.csv"), gone("a.xml")],
    [still("a.csv"), still("a.xml")],
    [gone("a.json"), gone("a.json")],
    [gone("a.csv"), still("a.json")],
  )
  expect pair_up(["a.json"], candidates) == Pairing { sources: [none], doubtful: [0, 1] }
}

test "one source with several possible successors is left in doubt" {
  expect pair_up(["a.json", "a.log"], [gone("a.csv")])
    == Pairing { sources: [none, none], doubtful: [0] }
}

test "a file with none of an arrival's stems is neither its source nor in its way" {
  arrivals: List<Text> = ["a.eu.zip", "a.us.zip"]
  expect pair_up(arrivals, [gone("a.eu.csv")]) == clear([0, none])
  expect pair_up(arrivals, [gone("a.eu.csv"), still("a.us.csv")]) == clear([0, 1])
  expect pair_up(arrivals, [gone("a.eu.csv"), still("a.us.zip")]) == clear([0, 1])
}

type Extension = csv | xml | json

// A guess would depend on which file happened to be listed first.
test "no file is paired twice, and the order of the files doesn't matter" (
  new: Set<Extension>,
  earlier: List<(Extension, Bool)>,
) {
  arrivals: List<Text> = new.map(extension => "a.{extension}")
  candidates =
    earlier.map(((extension, has_left)) => Candidate { ..gone("a.{extension}"), has_left })
  sources = pair_up(arrivals, candidates).sources
  taken = sources.filter_map(source => source)
  expect Set.of(taken).size == taken.size

  mirrored = pair_up(arrivals.reversed(), candidates.reversed()).sources.reversed()
  expect mirrored.map(source => source.map(at => candidates.size - 1 - at))
    == sources.map(source => source.map(at => Int(at)))
}
