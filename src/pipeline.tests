import ./names
import ./pairing { Doubt }
import ./readings { FileFacts }
import ./routes { after_scans, doubt_of, journey_of, route_of }
import ./samples { file_numbered, holding, play, play_at }
import ./stuck { Verdict }

test "a file is followed through changes of extension" {
  pipeline = after_scans(["||", "a.csv b.csv||", "b.csv|a.json|", "b.csv||a.json.gz"])
  expect route_of(pipeline, 2, "a.json.gz") == "0:a.csv 1:a.json 2:a.json.gz"
  expect route_of(pipeline, 0, "b.csv") == "0:b.csv"
}

test "it may skip a stage, or spend a while in no folder" {
  expect route_of(after_scans(["a.csv||", "||", "||", "||a.pdf"]), 2, "a.pdf") == "0:a.csv 2:a.pdf"
}

test "it may arrive before the original is removed" {
  var pipeline = after_scans(["a.csv||", "a.csv|a.json|"])
  expect route_of(pipeline, 0, "a.csv") == "0:a.csv 1:a.json"
  play(edit pipeline, ["|a.json|"])
  expect journey_of(pipeline, 1, "a.json").steps.map(step => step.departure is none)
    == [false, true]
}

test "it's followed out of a folder that can't be read, which still lists it" {
  pipeline = after_scans(["a.csv||", "?|a.json|"])
  expect route_of(pipeline, 1, "a.json") == "0:a.csv 1:a.json"
  expect pipeline.stages[0].files.has("a.csv")
}

test "namesakes that are there at the start aren't joined" {
  expect route_of(after_scans(["a.csv|a.csv|"]), 1, "a.csv") == "1:a.csv"
}

test "a name that's used again starts a new journey" {
  pipeline = after_scans(["a.csv||", "|a.csv|", "||a.csv", "a.csv||", "|a.csv|"])
  expect route_of(pipeline, 1, "a.csv") == "0:a.csv 1:a.csv"
}

test "an ambiguous name is reported on both sides, and doesn't spoil the next file" {
  var pipeline = after_scans(["a.csv a.xml||"])
  source = pipeline.journeys.id_at(0, "a.xml") else panic("it's there")
  play(edit pipeline, ["|a.json|"])
  expect route_of(pipeline, 1, "a.json") == "1:a.json"
  expect doubt_of(pipeline, 1, "a.json") == Doubt { names: [("a.csv", 1), ("a.xml", 1)], count: 2 }
  expect pipeline.journeys.get(source)?.maybe_to() == Doubt { names: [("a.json", 1)], count: 1 }

  play(edit pipeline, ["a.csv||", "|a.json|"])
  expect route_of(pipeline, 1, "a.json") == "0:a.csv 1:a.json"
}

test "a file that's followed by the likelier of two sources says so" {
  pipeline = after_scans(["a.csv a.xml||", "a.xml|a.json|"])
  expect route_of(pipeline, 1, "a.json") == "0:a.csv 1:a.json"
  expect doubt_of(pipeline, 1, "a.json") == Doubt { names: [("a.xml", 1)], count: 1 }
}

test "so does the next, since the first may have been taken for it" {
  pipeline = after_scans(["a.csv a.xml||", "a.xml|a.json|", "|a.json a.pdf|"])
  expect route_of(pipeline, 1, "a.pdf") == "0:a.xml 1:a.pdf"
  expect doubt_of(pipeline, 1, "a.pdf") == Doubt { names: [("a.csv", 1)], count: 1 }
}

test "files whose trails ended in doubt may turn up for ten minutes" {
  var pipeline = after_scans(["a.csv a.xml||", "|a.json|"] + List.filled(299, "||"))
  play(edit pipeline, ["|a.pdf|", "|a.pdf a.txt|"])
  expect doubt_of(pipeline, 1, "a.pdf") == Doubt { names: [("a.csv", 1), ("a.xml", 1)], count: 2 }
  expect doubt_of(pipeline, 1, "a.txt") is none
}

test "one lost file doesn't put every later run in doubt" {
  var pipeline = after_scans(["export.csv||"] + List.filled(29, "||"))
  for minute in 1..=14 {
    play(edit pipeline, ["export.csv||"])
    own = pipeline.journeys.id_at(0, "export.csv")
    play(edit pipeline, ["|export.json|"])
    expect (doubt_of(pipeline, 1, "export.json") is none) == (minute >= 12)
    expect (pipeline.journeys.id_at(1, "export.json") == own) == (minute > 1)
    play(edit pipeline, List.filled(28, "||"))
  }
}

// When a worker removes its input: before it writes its output, with it, after it, or only once the
// whole run is done.
type Removal = early | at_once | late | last
data Worker { removal: Removal, keeps_name: Bool }

// The scans that see one file go through all three stages, and its last name.
fn run_through(workers: [Worker; 2]) -> (List<Text>, Text) {
  var held: List<Text> = ["n.csv", "", ""], scans: List<Text> = ["n.csv||"]
  for stage, worker in workers {
    output: Text = if worker.keeps_name { held[stage] } else { ["n.json", "n.pdf"][stage] }
    if worker.removal is :early | :at_once { held[stage] = "" }
    if worker.removal is :early { scans.push(held.join("|")) }
    held[stage + 1] = output
    scans.push(held.join("|"))
    if worker.removal is :late { held[stage] = "" }
  }

  (scans, held[2])
}

test "however runs go through, they're in doubt for ten minutes after a loss, and then they aren't" (
  workers: [Worker; 2],
  is_lost_later: Bool,
) {
  period = each(20s, 1m, 299s, 10m, 1h)
  (scans, output) = run_through(workers)
  var pipeline = after_scans(["||", if is_lost_later { "|n.json|" } else { "n.csv||" }, "||"])
  var first_run_ended = 0s, was_in_doubt = false
  for run in 1..=(10m.seconds() / period.seconds() + 4) {
    began = period * run
    play_at(edit pipeline, began, scans[0])
    own = pipeline.journeys.id_at(0, "n.csv")
    for at in 1..scans.size { play_at(edit pipeline, began + 2s * at, scans[at]) }

    steps = journey_of(pipeline, 2, output).steps
    is_in_doubt = steps.any(step => step.maybe_from is not none)
    ended = began + 2s * scans.size
    if run == 1 {
      // The last worker's exact name may settle it.
      expect is_in_doubt or (is_lost_later and workers.all(worker => worker.keeps_name))
      (first_run_ended, was_in_doubt) = (ended, is_in_doubt)
    } else if ended - period <= 10m {
      expect is_in_doubt == was_in_doubt
    } else if began - first_run_ended > 10m {
      expect not is_in_doubt and steps.size == 3 and pipeline.journeys.id_at(2, output) == own
    }

    play_at(edit pipeline, ended, "||")
  }
}

test "a doubt ends even if each run has a second output" {
  var pipeline = after_scans(["a.csv||", "||"])
  for minute in 1..=14 {
    play_at(edit pipeline, 1m * minute, "a.csv||")
    play_at(edit pipeline, 1m * minute + 2s, "|a.csv a.ok|")
    expect (doubt_of(pipeline, 1, "a.csv") is none) == (minute >= 12)
  }
}

test "runs that share a folder stay in doubt, however long that goes on" {
  var pipeline = after_scans(["a.csv||"])
  for minute in 1..=30 {
    play_at(edit pipeline, 1m * minute, "a.csv a.xml||")
    play_at(edit pipeline, 1m * minute + 2s, "{["a.csv", "a.xml"][minute % 2]}|a.json|")
    expect doubt_of(pipeline, 1, "a.json") is not none
  }

  // The last of them may still turn up, so the next isn't sure, though it's alone.
  for at, scan in ["||", "a.txt||", "a.txt|a.json|"] { play_at(edit pipeline, 31m + 2s * at, scan) }
  expect doubt_of(pipeline, 1, "a.json") is not none
}

test "a file whose doubt is over is still the source, if it has the exact name or no rival" {
  var pipeline = after_scans(["a.csv a.xml||", "a.xml|a.json|", "||"])
  (waiting, output) = each(("a.txt", "a.xml"), ("", "a.pdf"))
  play_at(edit pipeline, 11m, "{waiting}||")
  play_at(edit pipeline, 11m + 2s, "{waiting}|{output}|")
  expect route_of(pipeline, 1, output) == "0:a.xml 1:{output}"
}

test "an exact name leaves no doubt, unless two files have it" {
  expect doubt_of(after_scans(["a.csv a.xml||", "a.xml|a.csv|"]), 1, "a.csv") is none
  expect doubt_of(after_scans(["a.csv|a.csv|", "a.csv||a.csv"]), 2, "a.csv")
    == Doubt { names: [("a.csv", 1)], count: 1 }
}

test "a doubt names the files that have left first, and counts the rest" {
  pipeline = after_scans(["a.aa a.ab a.ac a.ad a.ae a.af||", "a.aa a.ab a.ac a.ad|a.json|"])
  expect doubt_of(pipeline, 1, "a.json")
    == Doubt { names: [("a.ae", 1), ("a.af", 1), ("a.aa", 1)], count: 6 }
  followed = after_scans(["a.aa a.ab a.ac a.ad a.ae||", "a.aa a.ab a.ac a.ad|a.json|"])
  expect doubt_of(followed, 1, "a.json")
    == Doubt { names: [("a.aa", 1), ("a.ab", 1), ("a.ac", 1)], count: 4 }
}

fn Pipeline.verdict(self, name: Str) -> Verdict { @stages[0].judge(@stages[0].files[name]) }

fn Pipeline.counts(self) -> (Int, Int) { (@stages[0].arrivals, @stages[0].departures) }

test "a file whose extension changes where it is goes on waiting" {
  var pipeline = after_scans(["||", "a.csv.part#1||", "a.csv#1||"])
  expect pipeline.stages[0].files["a.csv"].wait() == 2s
  expect pipeline.counts() == (1, 0)
  play(edit pipeline, ["|a.json|"])
  expect route_of(pipeline, 1, "a.json") == "0:a.csv 1:a.json"
}

test "a file is followed whatever stands before the extension that changes" {
  (from, to) = each(
    ("orders.eu.csv", "orders.eu.zip"),
    ("orders.eu.tmp", "orders.eu.csv"),
    ("a.csv.gz", "a.csv.gz.claimed"),
    ("a.docx", "a.docx.pdf"),
  )
  expect route_of(after_scans(["{from}||", "|{to}|"]), 1, to) == "0:{from} 1:{to}"

  var pipeline = after_scans(["||", "{from}#1||", "{to}#1||"])
  expect pipeline.counts() == (1, 0) and pipeline.stages[0].files[to].wait() == 2s
}

// Formats and marks that the monitor knows, and words that it doesn't.
type Ending = csv | pdf | gz | tmp | working | log | claimed | eu | mp4

fn name_of(middle: [Ending], last: Ending?) -> Text {
  "n" + middle.map(part => ".{part}").join("") + (last.map(part => ".{part}") else "")
}

test "whichever extension is changed, added or dropped, a file keeps its wait and its journey" (
  middle: List<Ending>,
  before: Ending?,
  after: Ending?,
  next: Ending?,
) {
  (first, renamed, output) =
    (name_of(middle, before), name_of(middle, after), name_of(middle, next))

  var pipeline = after_scans(["||", "{first}#1||", "{renamed}#1||"])
  expect pipeline.counts() == (1, 0) and pipeline.stages[0].files[renamed].wait() == 2s

  play(edit pipeline, ["|{output}|"])
  expect route_of(pipeline, 1, output) == "0:{renamed} 1:{output}"
    and doubt_of(pipeline, 1, output) is none
}

fn has_unfamiliar_extra(endings: [Ending], others: [Ending]) -> Bool {
  [Ending.log, :claimed, :eu, :mp4].any(word => {
    endings.count(ending => ending == word) > others.count(ending => ending == word)
  })
}

test "names that each have an unfamiliar ending of their own are one file only with one time" (
  middle: List<Ending>,
  is_packed: (Bool, Bool),
  before: Ending?,
  after: Ending?,
  is_written: Bool,
) {
  var first = copy middle, second = copy middle
  if before is some(ending) { first.push(ending) }
  if after is some(ending) { second.push(ending) }
  if is_packed.0 { first.push(:gz) }
  if is_packed.1 { second.push(:gz) }
  (from, to) = (name_of(first, none), name_of(second, none))

  var pipeline = after_scans(["||", "{from}#1||"])
  facts = FileFacts { ..file_numbered(if is_written { 2 } else { 1 }), inode: 1 }
  pipeline.observe(4s, [holding(4s, [(to, facts)]), none, none])

  may_differ = has_unfamiliar_extra(first, second) and has_unfamiliar_extra(second, first)
  is_one_file = names.share_a_stem(from, to) and not (is_written and may_differ)
  expect pipeline.counts() == if is_one_file { (1, 0) } else { (2, 1) }
  expect pipeline.stages[0].files[to].wait() == if is_one_file { 2s } else { 0s }
}

test "files that differ before their format stay apart, even if they move on together" (
  ending: Ending,
) {
  (eu, us) = ("orders.eu.{ending}", "orders.us.{ending}")
  pipeline = after_scans(["orders.eu.csv orders.us.csv||", "|{eu} {us}|"])
  expect route_of(pipeline, 1, eu) == "0:orders.eu.csv 1:{eu}" and doubt_of(pipeline, 1, eu) is none
  expect route_of(pipeline, 1, us) == "0:orders.us.csv 1:{us}" and doubt_of(pipeline, 1, us) is none

  // Nor does one take over the other's wait with its inode.
  var reused = after_scans(["||", "orders.eu.csv#1||", "{us}#1||"])
  expect reused.counts() == (2, 1)
}

test "another file with the same stem, or the same inode, isn't a rename" {
  var pipeline = after_scans(["||", "a.csv#1||", "a.xml#2||"])
  expect pipeline.counts() == (2, 1) and pipeline.stages[0].files["a.xml"].wait() == 0s
  play(edit pipeline, ["b.xml#2||"])
  expect pipeline.counts() == (3, 2)
}

test "a renamed file goes on waiting when a new one takes its old name" {
  var pipeline = after_scans(["||", "a.csv#1||"])
  journey = pipeline.journeys.id_at(0, "a.csv")
  play(edit pipeline, ["a.csv#2 a.csv.working#1||"])
  files = pipeline.stages[0].files
  expect files["a.csv.working"].wait() == 2s and files["a.csv"].wait() == 0s
  expect pipeline.counts() == (2, 0) and pipeline.journeys.id_at(0, "a.csv.working") == journey
}

test "a renamed file goes on waiting when it takes the name of one that has left" {
  var pipeline = after_scans(["||", "a.csv.working#1||", "a.csv#2 a.csv.working#1||"])
  journey = pipeline.journeys.id_at(0, "a.csv")
  play(edit pipeline, ["a.csv.working#2||"])
  expect pipeline.stages[0].files["a.csv.working"].wait() == 2s
  expect pipeline.counts() == (2, 1) and pipeline.journeys.id_at(0, "a.csv.working") == journey
  expect pipeline.stages[0].norm.recent == [4s]
}

test "a new file that gets a departed one's inode doesn't get its wait, if a name is reused" {
  var pipeline = after_scans(["||", "a.csv#2 a.csv.working#1||"])
  reused = FileFacts { ..file_numbered(3), inode: 1 }
  reading = holding(4s, [("a.csv", reused), ("a.csv.working", file_numbered(2))])
  pipeline.observe(4s, [reading, none, none])
  stage = pipeline.stages[0]
  expect stage.files["a.csv"].wait() == 0s and stage.files["a.csv.working"].wait() == 2s
  expect pipeline.counts() == (3, 1)
}

test "a new file doesn't get the wait of one that was seen to leave, even with its inode" {
  var pipeline = after_scans(["||"])
  for _ in 0..10 { play(edit pipeline, ["a.csv#1||"]) }
  for _ in 0..each(1, 5) {
    play(edit pipeline, ["||"])
    expect pipeline.stages[0].files.is_empty() and pipeline.counts() == (1, 1)
  }

  play(edit pipeline, ["a.csv.working#1||"])
  expect pipeline.counts() == (2, 1) and pipeline.stages[0].files["a.csv.working"].wait() == 0s
  expect pipeline.stages[0].norm.recent == [20s]
}

test "a file that's renamed while its folder can't be read is stuck throughout" {
  var pipeline = Pipeline.new(List.filled(3, Stage.new(2s, limit: 3s)))
  play(edit pipeline, ["||"])
  for _ in 0..3 { play(edit pipeline, ["a.csv#1||"]) }
  expect pipeline.verdict("a.csv") == :over_limit
  play(edit pipeline, ["?||", "?||"])
  expect pipeline.verdict("a.csv") == :over_limit
  play(edit pipeline, ["a.csv.working#1||"])
  expect pipeline.verdict("a.csv.working") == :over_limit and pipeline.counts() == (1, 0)
}

test "hard links are files of their own, and each may be renamed" {
  var pipeline = after_scans([
    "||",
    "a.csv#1||",
    "a.csv#1 a.xml#1 b.csv#1||",
    "a.csv.working#1 a.xml.working#1 b.csv.working#1||",
  ])
  expect pipeline.counts() == (3, 0)
  expect pipeline.stages[0].files.map((_, stay) => stay.wait()) == [4s, 2s, 2s]
}

test "only old journeys of files that have gone are forgotten" {
  var pipeline = after_scans(["a b c||"])
  ids = ["a", "b", "c"].filter_map(name => pipeline.journeys.id_at(0, name))
  play(edit pipeline, ["b c||", "c||"])
  pipeline.journeys.forget_old(5m, keep: 1)
  expect ids.all(id => pipeline.journeys.get(id) is not none)
  pipeline.journeys.forget_old(1h, keep: 1)
  expect ids.map(id => pipeline.journeys.get(id) is not none) == [false, true, true]

  play(edit pipeline, ["c|a b|"])
  expect route_of(pipeline, 1, "a") == "1:a" and route_of(pipeline, 1, "b") == "0:b 1:b"
}

table Name | file: Str {
  a_csv    | "a.csv"
  a_xml    | "a.xml"
  a        | "a"
  b_csv    | "b.csv"
}

type Folder = Set<Name>?

fn written(folder: Folder) -> Text {
  if folder is some(files) { files.map(name => name.file).join(" ") } else { "?" }
}

test "every file has a journey that includes it, keeps one stem and goes forward" (
  scans: List<(Folder, Folder, Folder)>,
) {
  var pipeline = after_scans([])
  for (first, second, third) in scans {
    play(edit pipeline, ["{written(first)}|{written(second)}|{written(third)}"])
    pipeline.journeys.forget_old(24h, keep: 2)
    for at, stage in pipeline.stages {
      for name, _ in stage.files {
        steps = journey_of(pipeline, at, name).steps
        expect steps.any(step => step.stage == at and step.name == name and step.departure is none)
        for order, step in steps {
          expect names.stem(step.name) == names.stem(name)
          expect order == 0 or steps[order - 1].stage < step.stage
          expect step.departure is not none or pipeline.stages[step.stage].files.has(step.name)
        }
      }
    }
  }
}
