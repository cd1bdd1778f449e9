// What `--ignore` does to a stage, and what the pages then show.
import ./pipeline { Pipeline }
import ./readings { FileFacts, Listing, Reading }
import ./rigs { Rig, escape }
import ./samples {
  counts, denied, file_numbered, holding, listed, patterns, stage_after, written_later,
}
import ./stage { Stage }
import ./world { World }

test "a file is only ignored if a pattern matches its whole name" {
  held = "A.MD5 readme.txt old-readme.txt readme_txt c.md5.csv md5"
  stage = stage_after([listed(0s, held)], ignore: "readme.txt *.md5")
  expect stage.ignored.keys() == ["A.MD5", "readme.txt"] and stage.files.size == 4
  expect stage_after([listed(0s, "a?.csv a1.csv")], ignore: "a?.csv").files.keys() == ["a1.csv"]
}

// It may be the same file renamed, or a checksum or a log that was given a deleted file's inode.
test "a counted file leaves once a matching name has its inode, whatever that file's size and time" {
  (unchanged, written) = (file_numbered(1), written_later(1))
  (ignore, name, facts) = each(
    ("*.working", "a.csv.working", unchanged),
    ("*.working", "a.working", unchanged),
    ("*.working", "a.csv.working", written),
    ("*.working", "a.csv.working", FileFacts { ..written, size: 900 }),
    ("*.md5", "a.md5", written),
    ("*.md5", "a.md5", FileFacts { ..written, size: 900 }),
    ("*.md5", "a.csv.md5", FileFacts { ..written, size: 32 }),
    ("*.md5", "a.csv.md5", FileFacts { ..unchanged, size: 32 }),
    ("*.log", "a.csv.log", FileFacts { ..written, size: 900 }),
  )
  held = each("a.csv#1", "a.csv#1 {name}#2")  // It may replace another ignored file.
  was_at_start = each(false, true)
  before: List<Reading> = if was_at_start {
    [listed(0s, held)]
  } else {
    [listed(0s, ""), listed(2s, held)]
  }

  var stage = stage_after(before, ignore)

  // Nothing more is counted as it's written to, or when another file turns up under that name.
  for at, later in [facts, written, file_numbered(2)] {
    _ = stage.observe(holding(2s * (before.size + at), [(name, later)]))
    expect stage.ignored.keys() == [name]
    if was_at_start {
      expect counts(stage) == (1, 0, 1)
    } else {
      expect counts(stage) == (0, 1, 1) and stage.norm.recent == [2s]
    }
  }
}

test "an ignored file that's renamed to a name that doesn't match arrives then" {
  stage = stage_after([listed(0s, "a.csv.part#1"), listed(2s, "a.csv#1")], ignore: "*.part")
  expect counts(stage) == (0, 1, 0) and stage.ignored.is_empty()
  expect stage.files["a.csv"].arrival == :watched(0s) and stage.files["a.csv"].wait() == 0s
}

test "an ignored hard link doesn't take over its file's wait" {
  var stage =
    stage_after([listed(0s, "a.csv#1"), listed(2s, "a.csv.bak#1 a.csv.working#1")], ignore: "*.bak")
  expect counts(stage) == (1, 0, 0) and stage.files["a.csv.working"].wait() == 2s

  if each(false, true) { _ = stage.observe(denied()) }
  _ = stage.observe(listed(4s, "a.csv.bak#1"))
  expect counts(stage) == (1, 0, 1) and stage.ignored.keys() == ["a.csv.bak"]
}

const two_stages: [(Str, Duration?); 2] = [("inbox", 1m), ("done", 1m)]
const readme_and_checksums = "readme.txt *.md5"

test "a README that never moves isn't waiting or stuck, and doesn't depart" {
  var rig = Rig.of(two_stages, ignore: readme_and_checksums)
  rig.scan(List.filled(61, "README.txt a.csv|"))
  overview = rig.press("")
  expect overview.contains("│backlog 1││backlog 0│") and overview.starts_with("spoolmon 1 stuck")

  page = rig.press("1")
  expect page.contains("1 waiting: 1 at the start, 0 arrived, 0 departed.")
  expect page.contains("a.csv ≥2m 100 B over limit") and not (overview + page).contains("README")
  expect page.contains("Ignored files, not counted: 1.")

  rig.scan(["a.csv|"])
  after = rig.press("")
  expect after.contains("0 arrived, 0 departed.") and not after.contains("Ignored")
}

test "an open stage gives its own ignored files, as of its last good reading" {
  var rig = Rig.of(two_stages, ignore: readme_and_checksums)
  rig.scan(["a.md5|?", "a.md5 b.md5 c.md5|?", "?|?"])
  page = rig.press("1")
  expect page.contains("CAN'T READ") and page.contains("Ignored files, not counted: 3.")
  expect not rig.press("2").contains("Ignored")
}

const batch_with_checksum = ["|", "b1.csv b1.md5|", "b1.csv b1.md5|", "b1.csv b1.md5|", "|b1.json"]

test "a checksum isn't an arrival, isn't found, and puts no journey in doubt" {
  var rig = Rig.of(two_stages, ignore: readme_and_checksums)
  rig.scan(batch_with_checksum)
  expect rig.press("1").contains("0 at the start, 1 arrived, 1 departed.")
  expect rig.known.stages[0].norm.recent == [6s]

  found = rig.press("/b1\r")
  expect found.contains("│ 1 row. │") and found.contains("│ b1.json 2 done 0s │")
  journey = rig.press("\r")
  expect journey.contains("● 1 inbox: b1.csv") and journey.contains("● 2 done: b1.json")
  expect not journey.contains("│ ? ") and not journey.contains("md5")

  missed = rig.press("/md5")
  expect missed.contains("No matching file seen.")
  expect missed.contains("Ignored files aren't searched.")
}

test "without --ignore a checksum is counted and brings a doubt, and no page speaks of ignoring" {
  var rig = Rig.of(two_stages)
  rig.scan(batch_with_checksum)
  expect rig.press("1").contains("0 at the start, 2 arrived, 2 departed.")
  expect rig.press("2\r").contains("? Ambiguous name. It may come from b1.csv or b1.md5.")
  for keys in ["", "/", "md5", escape, "1", "?"] {
    expect not rig.press(keys).lower_ascii().contains("ignore")
  }
}

test "Find says what it leaves out even before a scan, or if no file has matched" {
  var rig = Rig.of(two_stages, ignore: readme_and_checksums)
  if each(false, true) { rig.scan(["a.csv|"]) }
  expect rig.press("/").contains("Ignored files aren't searched.")
}

test "a batch that's renamed to a matching name leaves then, and arrives afresh if it's renamed back" {
  var rig = Rig.of(two_stages, ignore: "*.done")
  rig.scan(["|"])
  rig.scan(List.filled(5, "b1.csv#1|"))
  rig.scan(["b1.csv.done#1|"])
  rig.scan(List.filled(61, "b1.csv.done#1|b1.json"))
  page = rig.press("1")
  expect page.contains("0 waiting: 0 at the start, 1 arrived, 1 departed.")
  expect page.contains("Ignored files, not counted: 1.")
  expect rig.known.stages[0].norm.recent == [10s] and rig.app.report.summaries[0].stuck == 0

  journey = rig.press("2\r")
  expect journey.contains("● 1 inbox: b1.csv │") and not journey.contains("│ ? ")

  rig.scan(["b1.csv#1|b1.json"])
  again = rig.press("1")
  expect again.contains("2 arrived, 1 departed.") and again.contains("b1.csv 0s")
}

test "without --ignore, a batch that's renamed to .done and back is one file with one wait" {
  var rig = Rig.of(two_stages)
  rig.scan(["|"])
  for scan in ["b1.csv#1|", "b1.csv.done#1|", "b1.csv#1|"] { rig.scan(List.filled(5, scan)) }
  page = rig.press("1")
  expect page.contains("1 arrived, 0 departed.") and page.contains("b1.csv 28s")
}

test "a larger checksum that gets a deleted batch's inode doesn't get stuck" {
  var rig = Rig.of(two_stages, ignore: "*.md5")
  rig.scan(["|"])
  batch: (Text, FileFacts) = ("c.csv", FileFacts { ..file_numbered(1), size: 20 })
  checksum: (Text, FileFacts) = ("c.csv.md5", FileFacts { ..file_numbered(2), size: 33, inode: 1 })
  for file in [batch] + List.filled(61, checksum) {
    now = 2s * rig.known.scans
    rig.observe(now, [holding(now, [file]), listed(now, "")])
  }

  expect rig.press("1").contains("0 waiting: 0 at the start, 1 arrived, 1 departed.")
  expect rig.app.report.stuck_count() == 0
}

fn without_names(part: Str, reading: Reading) -> Reading {
  :listed(listing) = reading else return reading
  :listed(Listing { ..listing, files: listing.files.filter((name, _) => not name.contains(part)) })
}

// No rename within a folder adds or drops one of these parts.
test "every figure, journey and doubt is as if the ignored files had never been there" (seed: u64) {
  part = each(".txt", "b.")
  var real = World.new(is_orderly: true)
  var known = Pipeline.new(List.filled(3, Stage.new(2s, 9s, patterns("*{part}*"))))
  var unaware = Pipeline.new(List.filled(3, Stage.new(2s, 9s)))
  for round in world.busy_rounds(seed) {
    readings = real.play(round).readings
    known.observe(real.now, readings)
    unaware.observe(real.now, readings.map(answer => answer.map(seen => without_names(part, seen))))

    expect known.journeys == unaware.journeys
    for at, stage in known.stages {
      other = unaware.stages[at]
      expect (stage.files, stage.norm, stage.history) == (other.files, other.norm, other.history)
      expect (stage.found_at_start, stage.arrivals, stage.departures)
        == (other.found_at_start, other.arrivals, other.departures)
    }
  }
}
