// A file that's renamed within its folder is one file, and no other is taken for it. These renames
// come between two readings, and renames_while_reading.tests has those that come during one.
import ./pipeline { Pipeline }
import ./readings { FileFacts }
import ./rigs { Rig, rows_of }
import ./routes { after_scans, doubt_of, route_of }
import ./samples { counts, file_numbered, holding, listed, play, stage_after, written_later }
import ./stage { Stage }
import ./stuck { Verdict }

fn Pipeline.verdict(self, name: Str) -> Verdict { @stages[0].judge(@stages[0].files[name]) }

test "a file whose extension changes where it is goes on waiting" {
  var pipeline = after_scans(["||", "a.csv.part#1||", "a.csv#1||"])
  expect pipeline.stages[0].files["a.csv"].wait() == 2s
  expect counts(pipeline.stages[0]) == (0, 1, 0)
  play(edit pipeline, ["|a.json|"])
  expect route_of(pipeline, 1, "a.json") == "0:a.csv 1:a.json"
}

test "a file is followed whatever stands before the extension that changes" {
  (from, to) = each(
    ("orders.eu.csv", "orders.eu.zip"),
    ("orders.eu.tmp", "orders.eu.csv"),
    ("a.csv.gz", "a.csv.gz.claimed"),
    ("a.docx", "a.docx.pdf"),
  )
  expect route_of(after_scans(["{from}||", "|{to}|"]), 1, to) == "0:{from} 1:{to}"

  var pipeline = after_scans(["||", "{from}#1||", "{to}#1||"])
  expect counts(pipeline.stages[0]) == (0, 1, 0) and pipeline.stages[0].files[to].wait() == 2s
}

// Formats and marks that the monitor knows, and words that it doesn't.
type Ending = csv | pdf | gz | tmp | working | log | claimed | eu | mp4

fn name_of(middle: [Ending], last: Ending?) -> Text {
  "n" + middle.map(part => ".{part}").join("") + (last.map(part => ".{part}") else "")
}

test "whichever extension is changed, added or dropped, a file keeps its wait and its journey" (
  middle: List<Ending>,
  before: Ending?,
  after: Ending?,
  next: Ending?,
) {
  (first, renamed, output) =
    (name_of(middle, before), name_of(middle, after), name_of(middle, next))

  var pipeline = after_scans(["||", "{first}#1||", "{renamed}#1||"])
  expect counts(pipeline.stages[0]) == (0, 1, 0) and pipeline.stages[0].files[renamed].wait() == 2s

  play(edit pipeline, ["|{output}|"])
  expect route_of(pipeline, 1, output) == "0:{renamed} 1:{output}"
    and doubt_of(pipeline, 1, output) is none
}

fn has_unfamiliar_extra(endings: [Ending], others: [Ending]) -> Bool {
  [Ending.log, :claimed, :eu, :mp4].any(word => {
    endings.count(ending => ending == word) > others.count(ending => ending == word)
  })
}

test "names that each have an unfamiliar ending of their own are one file only with one time" (
  middle: List<Ending>,
  is_packed: (Bool, Bool),
  before: Ending?,
  after: Ending?,
  is_written: Bool,
) {
  var first = copy middle, second = copy middle
  if before is some(ending) { first.push(ending) }
  if after is some(ending) { second.push(ending) }
  if is_packed.0 { first.push(:gz) }
  if is_packed.1 { second.push(:gz) }
  (from, to) = (name_of(first, none), name_of(second, none))

  var pipeline = after_scans(["||", "{from}#1||"])
  facts = FileFacts { ..file_numbered(if is_written { 2 } else { 1 }), inode: 1 }
  pipeline.observe(4s, [holding(4s, [(to, facts)]), none, none])

  may_differ = has_unfamiliar_extra(first, second) and has_unfamiliar_extra(second, first)
  is_one_file = names.share_a_stem(from, to) and not (is_written and may_differ)
  expect counts(pipeline.stages[0]) == if is_one_file { (0, 1, 0) } else { (0, 2, 1) }
  expect pipeline.stages[0].files[to].wait() == if is_one_file { 2s } else { 0s }
}

test "files that differ before their format stay apart, even if they move on together" (
  ending: Ending,
) {
  (eu, us) = ("orders.eu.{ending}", "orders.us.{ending}")
  pipeline = after_scans(["orders.eu.csv orders.us.csv||", "|{eu} {us}|"])
  expect route_of(pipeline, 1, eu) == "0:orders.eu.csv 1:{eu}" and doubt_of(pipeline, 1, eu) is none
  expect route_of(pipeline, 1, us) == "0:orders.us.csv 1:{us}" and doubt_of(pipeline, 1, us) is none

  // Nor does one take over the other's wait with its inode.
  var reused = after_scans(["||", "orders.eu.csv#1||", "{us}#1||"])
  expect counts(reused.stages[0]) == (0, 2, 1)
}

test "another file with the same stem, or the same inode, isn't a rename" {
  var pipeline = after_scans(["||", "a.csv#1||", "a.xml#2||"])
  expect counts(pipeline.stages[0]) == (0, 2, 1) and pipeline.stages[0].files["a.xml"].wait() == 0s
  play(edit pipeline, ["b.xml#2||"])
  expect counts(pipeline.stages[0]) == (0, 3, 2)
}

test "a renamed file goes on waiting when a new one takes its old name" {
  var pipeline = after_scans(["||", "a.csv#1||"])
  journey = pipeline.journeys.id_at(0, "a.csv")
  play(edit pipeline, ["a.csv#2 a.csv.working#1||"])
  files = pipeline.stages[0].files
  expect files["a.csv.working"].wait() == 2s and files["a.csv"].wait() == 0s
  expect counts(pipeline.stages[0]) == (0, 2, 0)
    and pipeline.journeys.id_at(0, "a.csv.working") == journey
}

test "a renamed file goes on waiting when it takes the name of one that has left" {
  var pipeline = after_scans(["||", "a.csv.working#1||", "a.csv#2 a.csv.working#1||"])
  journey = pipeline.journeys.id_at(0, "a.csv")
  play(edit pipeline, ["a.csv.working#2||"])
  expect pipeline.stages[0].files["a.csv.working"].wait() == 2s
  expect counts(pipeline.stages[0]) == (0, 2, 1)
    and pipeline.journeys.id_at(0, "a.csv.working") == journey
  expect pipeline.stages[0].norm.recent == [4s]
}

test "a new file that gets a departed one's inode doesn't get its wait, if a name is reused" {
  var pipeline = after_scans(["||", "a.csv#2 a.csv.working#1||"])
  reused = FileFacts { ..file_numbered(3), inode: 1 }
  reading = holding(4s, [("a.csv", reused), ("a.csv.working", file_numbered(2))])
  pipeline.observe(4s, [reading, none, none])
  stage = pipeline.stages[0]
  expect stage.files["a.csv"].wait() == 0s and stage.files["a.csv.working"].wait() == 2s
  expect counts(stage) == (0, 3, 1)
}

test "a new file doesn't get the wait of one that was seen to leave, even with its inode" {
  var pipeline = after_scans(["||"])
  for _ in 0..10 { play(edit pipeline, ["a.csv#1||"]) }
  for _ in 0..each(1, 5) {
    play(edit pipeline, ["||"])
    expect pipeline.stages[0].files.is_empty() and counts(pipeline.stages[0]) == (0, 1, 1)
  }

  play(edit pipeline, ["a.csv.working#1||"])
  expect counts(pipeline.stages[0]) == (0, 2, 1)
    and pipeline.stages[0].files["a.csv.working"].wait() == 0s
  expect pipeline.stages[0].norm.recent == [20s]
}

test "a file that's renamed while its folder can't be read is stuck throughout" {
  var pipeline = Pipeline.new(List.filled(3, Stage.new(2s, limit: 3s)))
  play(edit pipeline, ["||"])
  for _ in 0..3 { play(edit pipeline, ["a.csv#1||"]) }
  expect pipeline.verdict("a.csv") == :over_limit
  play(edit pipeline, ["?||", "?||"])
  expect pipeline.verdict("a.csv") == :over_limit
  play(edit pipeline, ["a.csv.working#1||"])
  expect pipeline.verdict("a.csv.working") == :over_limit
    and counts(pipeline.stages[0]) == (0, 1, 0)
}

test "hard links are files of their own, and each may be renamed" {
  var pipeline = after_scans([
    "||",
    "a.csv#1||",
    "a.csv#1 a.xml#1 b.csv#1||",
    "a.csv.working#1 a.xml.working#1 b.csv.working#1||",
  ])
  expect counts(pipeline.stages[0]) == (0, 3, 0)
  expect pipeline.stages[0].files.map((_, stay) => stay.wait()) == [4s, 2s, 2s]
}

test "a new file with a deleted one's inode isn't stuck, if their unfamiliar endings differ" {
  (deleted, made) = each(("invoice.acme.zip", "invoice.bigco.zip"), ("report.mon", "report.tue"))
  var stage = Stage.new(2s, limit: 3s)
  _ = stage.observe(listed(0s, ""))
  for at in [2s, 4s, 6s] { _ = stage.observe(listed(at, "{deleted}#1")) }

  expect stage.judge(stage.files[deleted]) == :over_limit
  _ = stage.observe(holding(8s, [(made, written_later(1))]))
  expect counts(stage) == (0, 2, 1) and stage.judge(stage.files[made]) == :fine
}

test "a rename keeps the wait if the file isn't written to, or if its endings aren't rivals" {
  after: List<(Text, FileFacts)> = [
    ("a.cur", file_numbered(1)),
    ("b.csv", written_later(2)),
    ("c.log.claimed", written_later(3)),
  ]
  stage = stage_after([listed(0s, "a.new#1 b.csv.part#2 c.log#3"), holding(2s, after)])
  expect counts(stage) == (3, 0, 0) and stage.files.all((_, stay) => stay.wait() == 2s)
}

test "a rename that leaves no stem in common is a departure and an arrival, with a new wait" {
  var rig = Rig.of([("inbox", 3s), ("done", 3s)])
  rig.scan(["|", "f.csv#1|", "f.csv#1|", "f.csv#1|"])
  expect rig.press("").contains("1 over limit")

  rig.scan(["f.csv.1234#1|"])
  expect rig.press("1").contains("1 waiting: 0 at the start, 2 arrived, 1 departed.")
  expect rig.app.report.stuck_count() == 0
  expect rows_of(rig.press("/f.csv")) == ["f.csv.1234 1 inbox 0s", "f.csv 1 inbox left 0s ago"]
}
