import ./readings { FileFacts }
import ./samples { counts, denied, file_numbered, holding, listed, stage_after }

test "files that are there at the start aren't arrivals, and wait from when they're seen" {
  stage = stage_after([listed(0s, "a b"), listed(2s, "a c"), listed(4s, "a c")])
  expect counts(stage) == (2, 1, 1)
  expect stage.files["a"].arrival == :at_start and stage.files["a"].wait() == 4s
  expect stage.files["c"].arrival == :watched(0s) and stage.files["c"].wait() == 2s
}

test "a folder that's first read late starts then" {
  stage = stage_after([denied(), listed(60s, "a")])
  expect counts(stage) == (1, 0, 0)
  expect stage.files["a"].arrival == :at_start and stage.files["a"].wait() == 0s
}

test "an unreadable folder keeps its files, and what changed meanwhile is marked" {
  var stage = stage_after([listed(0s, "a b"), listed(2s, "a b"), denied()])
  expect counts(stage) == (2, 0, 0) and stage.files["a"].wait() == 2s

  changes = stage.observe(listed(6s, "a c"))
  expect stage.problem is none and stage.files["a"].wait() == 6s
  expect stage.files["c"].arrival == :after_gap
  expect changes.left.map(departure => (departure.name, departure.is_watched)) == [("b", false)]
}

test "a pause in the scans is a gap" {
  expect stage_after([listed(0s, ""), listed(14s, "a")]).files["a"].arrival == :watched(0s)
  expect stage_after([listed(0s, ""), listed(15s, "a")]).files["a"].arrival == :after_gap
}

test "the time that a slow reading takes isn't added to a wait" {
  files: Map<Text, FileFacts> = Map.of_pairs([("a", file_numbered(1))])
  stage = stage_after([
    :listed(Listing { files, started: 0s, ended: 3s }),
    :listed(Listing { files, started: 4s, ended: 9s }),
  ])
  expect stage.files["a"].wait() == 1s
}

test "a new file under an old name starts a new wait" {
  stage = stage_after([listed(0s, "daily.csv#1"), listed(2s, "daily.csv#2")])
  expect counts(stage) == (1, 1, 1) and stage.files["daily.csv"].wait() == 0s
}

test "a new file of another size starts a new wait, even with the old one's name and time" {
  later = FileFacts { ..file_numbered(1), inode: 2, size: 900 }
  stage = stage_after([listed(0s, "daily.csv#1"), holding(2s, [("daily.csv", later)])])
  expect counts(stage) == (1, 1, 1) and stage.files["daily.csv"].wait() == 0s
}

test "a file that's written to, or only renumbered, goes on waiting" {
  later = each(
    FileFacts { ..file_numbered(99), size: 900, inode: 1 },
    FileFacts { ..file_numbered(1), inode: 7 },
  )
  stage = stage_after([listed(0s, "a#1"), holding(2s, [("a", later)])])
  expect counts(stage) == (1, 0, 0) and stage.files["a"].wait() == 2s
}

test "only a file that was seen to arrive and to leave teaches the typical wait" {
  stage = stage_after([
    listed(0s, "old"),
    listed(2s, "old timed lost"),
    listed(4s, "timed lost"),
    listed(6s, "lost"),
    denied(),
    listed(10s, "late"),
    listed(12s, ""),
  ])
  expect stage.departures == 4 and stage.norm.recent == [4s]
}

// A reading takes 5s here, so they're 6s apart, though 2s was asked for.
test "slow readings don't shorten the timed waits, and so make an ordinary one look unusual" {
  var stage = Stage.new(2s)
  batch = "a b c d e f g h i j"
  for at, names in ["", batch, batch, "late", "late", "late", "late"] {
    :listed(listing) = listed(6s * at, names) else panic("it's a listing")
    _ = stage.observe(:listed(Listing { ..listing, ended: 6s * at + 5s }))
  }

  expect stage.norm.typical == 12s
  expect stage.judge(stage.files["late"]) == :fine
}

test "a file from the start is stuck only once it has been seen to pass the limit" {
  var stage = Stage.new(2s, limit: 5s)
  for reading in [listed(0s, "a"), listed(4s, "a"), denied()] { _ = stage.observe(reading) }
  expect stage.judge(stage.files["a"]) == :fine
  _ = stage.observe(listed(8s, "a"))
  expect stage.judge(stage.files["a"]) == :over_limit
}

test "the files found at the start, or after a gap, don't raise the rates" {
  stage = stage_after([listed(0s, "a b"), listed(6s, "a b c"), denied(), listed(30s, "x y z")])
  expect stage.history.rates(30s) == history.Rates { arrivals: 10.0, departures: 0.0 }
  expect stage.history.backlogs(30s, 10) == [3, none, none, 3]
}

// This one needs access to a Stage's fields. ignoring.tests has the rest.
test "ignored files are left out of the counts, the rates, the graph and the typical wait" {
  stage = stage_after(
    [listed(0s, "a a.md5"), listed(2s, "a b b.md5"), listed(4s, "b.md5"), listed(6s, "c c.md5")],
    ignore: "*.md5",
  )
  without = stage_after([listed(0s, "a"), listed(2s, "a b"), listed(4s, ""), listed(6s, "c")])
  expect stage.ignored.keys() == ["c.md5"]
  expect Stage { ..stage, ignore: [], ignored: Set() } == without
}

type Slot = Int where 0 <= it < 3
type Event = create(Slot) | remove(Slot) | scan | failed_scan | pause

// The model is the real folder, which knows when each file really came.
test "no wait is overstated, and a watched one is nearly exact" (events: List<Event>) {
  var stage = Stage.new(2s), born = Map<Text, Duration>(), now = 0s
  for event in events {
    now += 1s
    match event {
      :create(slot) => born["f{slot}"] = now
      :remove(slot) => { born.swap_remove("f{slot}") }
      :pause => now += 60s
      :failed_scan => { _ = stage.observe(denied()) }
      :scan => {
        files = born.map((name, at) => (copy name, file_numbered(at.seconds())))
        _ = stage.observe(holding(now, files))
        expect stage.files.keys().sorted() == born.keys().sorted()
        for name, stay in stage.files {
          expect stay.wait() <= now - born[name]
          if stay.arrival is :watched(_) { expect now - born[name] - stay.wait() <= 14s }
        }
      }
    }
  }
}
