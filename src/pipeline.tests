import ./names
import ./pairing { Doubt }
import ./routes { after_scans, doubt_of, journey_of, route_of }
import ./samples { play, play_at }

test "a file is followed through changes of extension" {
  pipeline = after_scans(["||", "a.csv b.csv||", "b.csv|a.json|", "b.csv||a.json.gz"])
  expect route_of(pipeline, 2, "a.json.gz") == "0:a.csv 1:a.json 2:a.json.gz"
  expect route_of(pipeline, 0, "b.csv") == "0:b.csv"
}

test "it may skip a stage, or spend a while in no folder" {
  expect route_of(after_scans(["a.csv||", "||", "||", "||a.pdf"]), 2, "a.pdf") == "0:a.csv 2:a.pdf"
}

test "it may arrive before the original is removed" {
  var pipeline = after_scans(["a.csv||", "a.csv|a.json|"])
  expect route_of(pipeline, 0, "a.csv") == "0:a.csv 1:a.json"
  play(edit pipeline, ["|a.json|"])
  expect journey_of(pipeline, 1, "a.json").steps.map(step => step.departure is none)
    == [false, true]
}

test "it's followed out of a folder that can't be read, which still lists it" {
  pipeline = after_scans(["a.csv||", "?|a.json|"])
  expect route_of(pipeline, 1, "a.json") == "0:a.csv 1:a.json"
  expect pipeline.stages[0].files.has("a.csv")
}

test "namesakes that are there at the start aren't joined" {
  expect route_of(after_scans(["a.csv|a.csv|"]), 1, "a.csv") == "1:a.csv"
}

test "a name that's used again starts a new journey" {
  pipeline = after_scans(["a.csv||", "|a.csv|", "||a.csv", "a.csv||", "|a.csv|"])
  expect route_of(pipeline, 1, "a.csv") == "0:a.csv 1:a.csv"
}

test "an ambiguous name is reported on both sides, and doesn't spoil the next file" {
  var pipeline = after_scans(["a.csv a.xml||"])
  source = pipeline.journeys.id_at(0, "a.xml") else panic("it's there")
  play(edit pipeline, ["|a.json|"])
  expect route_of(pipeline, 1, "a.json") == "1:a.json"
  expect doubt_of(pipeline, 1, "a.json") == Doubt { names: [("a.csv", 1), ("a.xml", 1)], count: 2 }
  expect pipeline.journeys.get(source)?.maybe_to() == Doubt { names: [("a.json", 1)], count: 1 }

  play(edit pipeline, ["a.csv||", "|a.json|"])
  expect route_of(pipeline, 1, "a.json") == "0:a.csv 1:a.json"
}

test "a file that's followed by the likelier of two sources says so" {
  pipeline = after_scans(["a.csv a.xml||", "a.xml|a.json|"])
  expect route_of(pipeline, 1, "a.json") == "0:a.csv 1:a.json"
  expect doubt_of(pipeline, 1, "a.json") == Doubt { names: [("a.xml", 1)], count: 1 }
}

test "so does the next, since the first may have been taken for it" {
  pipeline = after_scans(["a.csv a.xml||", "a.xml|a.json|", "|a.json a.pdf|"])
  expect route_of(pipeline, 1, "a.pdf") == "0:a.xml 1:a.pdf"
  expect doubt_of(pipeline, 1, "a.pdf") == Doubt { names: [("a.csv", 1)], count: 1 }
}

test "files whose trails ended in doubt may turn up for ten minutes" {
  var pipeline = after_scans(["a.csv a.xml||", "|a.json|"] + List.filled(299, "||"))
  play(edit pipeline, ["|a.pdf|", "|a.pdf a.txt|"])
  expect doubt_of(pipeline, 1, "a.pdf") == Doubt { names: [("a.csv", 1), ("a.xml", 1)], count: 2 }
  expect doubt_of(pipeline, 1, "a.txt") is none
}

test "one lost file doesn't put every later run in doubt" {
  var pipeline = after_scans(["export.csv||"] + List.filled(29, "||"))
  for minute in 1..=14 {
    play(edit pipeline, ["export.csv||"])
    own = pipeline.journeys.id_at(0, "export.csv")
    play(edit pipeline, ["|export.json|"])
    expect (doubt_of(pipeline, 1, "export.json") is none) == (minute >= 12)
    expect (pipeline.journeys.id_at(1, "export.json") == own) == (minute > 1)
    play(edit pipeline, List.filled(28, "||"))
  }
}

// When a worker removes its input: before it writes its output, with it, after it, or only once the
// whole run is done.
type Removal = early | at_once | late | last
data Worker { removal: Removal, keeps_name: Bool }

// The scans that see one file go through all three stages, and its last name.
fn run_through(workers: [Worker; 2]) -> (List<Text>, Text) {
  var held: List<Text> = ["n.csv", "", ""], scans: List<Text> = ["n.csv||"]
  for stage, worker in workers {
    output: Text = if worker.keeps_name { held[stage] } else { ["n.json", "n.pdf"][stage] }
    if worker.removal is :early | :at_once { held[stage] = "" }
    if worker.removal is :early { scans.push(held.join("|")) }
    held[stage + 1] = output
    scans.push(held.join("|"))
    if worker.removal is :late { held[stage] = "" }
  }

  (scans, held[2])
}

test "however runs go through, they're in doubt for ten minutes after a loss, and then they aren't" (
  workers: [Worker; 2],
  is_lost_later: Bool,
) {
  period = each(20s, 1m, 299s, 10m, 1h)
  (scans, output) = run_through(workers)
  var pipeline = after_scans(["||", if is_lost_later { "|n.json|" } else { "n.csv||" }, "||"])
  var first_run_ended = 0s, was_in_doubt = false
  for run in 1..=(10m.seconds() / period.seconds() + 4) {
    began = period * run
    play_at(edit pipeline, began, scans[0])
    own = pipeline.journeys.id_at(0, "n.csv")
    for at in 1..scans.size { play_at(edit pipeline, began + 2s * at, scans[at]) }

    steps = journey_of(pipeline, 2, output).steps
    is_in_doubt = steps.any(step => step.maybe_from is not none)
    ended = began + 2s * scans.size
    if run == 1 {
      // The last worker's exact name may settle it.
      expect is_in_doubt or (is_lost_later and workers.all(worker => worker.keeps_name))
      (first_run_ended, was_in_doubt) = (ended, is_in_doubt)
    } else if ended - period <= 10m {
      expect is_in_doubt == was_in_doubt
    } else if began - first_run_ended > 10m {
      expect not is_in_doubt and steps.size == 3 and pipeline.journeys.id_at(2, output) == own
    }

    play_at(edit pipeline, ended, "||")
  }
}

test "a doubt ends even if each run has a second output" {
  var pipeline = after_scans(["a.csv||", "||"])
  for minute in 1..=14 {
    play_at(edit pipeline, 1m * minute, "a.csv||")
    play_at(edit pipeline, 1m * minute + 2s, "|a.csv a.ok|")
    expect (doubt_of(pipeline, 1, "a.csv") is none) == (minute >= 12)
  }
}

test "runs that share a folder stay in doubt, however long that goes on" {
  var pipeline = after_scans(["a.csv||"])
  for minute in 1..=30 {
    play_at(edit pipeline, 1m * minute, "a.csv a.xml||")
    play_at(edit pipeline, 1m * minute + 2s, "{["a.csv", "a.xml"][minute % 2]}|a.json|")
    expect doubt_of(pipeline, 1, "a.json") is not none
  }

  // The last of them may still turn up, so the next isn't sure, though it's alone.
  for at, scan in ["||", "a.txt||", "a.txt|a.json|"] { play_at(edit pipeline, 31m + 2s * at, scan) }
  expect doubt_of(pipeline, 1, "a.json") is not none
}

test "a file whose doubt is over is still the source, if it has the exact name or no rival" {
  var pipeline = after_scans(["a.csv a.xml||", "a.xml|a.json|", "||"])
  (waiting, output) = each(("a.txt", "a.xml"), ("", "a.pdf"))
  play_at(edit pipeline, 11m, "{waiting}||")
  play_at(edit pipeline, 11m + 2s, "{waiting}|{output}|")
  expect route_of(pipeline, 1, output) == "0:a.xml 1:{output}"
}

test "an exact name leaves no doubt, unless two files have it" {
  expect doubt_of(after_scans(["a.csv a.xml||", "a.xml|a.csv|"]), 1, "a.csv") is none
  expect doubt_of(after_scans(["a.csv|a.csv|", "a.csv||a.csv"]), 2, "a.csv")
    == Doubt { names: [("a.csv", 1)], count: 1 }
}

test "a doubt names the files that have left first, and counts the rest" {
  pipeline = after_scans(["a.aa a.ab a.ac a.ad a.ae a.af||", "a.aa a.ab a.ac a.ad|a.json|"])
  expect doubt_of(pipeline, 1, "a.json")
    == Doubt { names: [("a.ae", 1), ("a.af", 1), ("a.aa", 1)], count: 6 }
  followed = after_scans(["a.aa a.ab a.ac a.ad a.ae||", "a.aa a.ab a.ac a.ad|a.json|"])
  expect doubt_of(followed, 1, "a.json")
    == Doubt { names: [("a.aa", 1), ("a.ab", 1), ("a.ac", 1)], count: 4 }
}

test "only old journeys of files that have gone are forgotten" {
  var pipeline = after_scans(["a b c||"])
  ids = ["a", "b", "c"].filter_map(name => pipeline.journeys.id_at(0, name))
  play(edit pipeline, ["b c||", "c||"])
  pipeline.journeys.forget_old(5m, keep: 1)
  expect ids.all(id => pipeline.journeys.get(id) is not none)
  pipeline.journeys.forget_old(1h, keep: 1)
  expect ids.map(id => pipeline.journeys.get(id) is not none) == [false, true, true]

  play(edit pipeline, ["c|a b|"])
  expect route_of(pipeline, 1, "a") == "1:a" and route_of(pipeline, 1, "b") == "0:b 1:b"
}

table Name | file: Str {
  a_csv    | "a.csv"
  a_xml    | "a.xml"
  a        | "a"
  b_csv    | "b.csv"
}

type Folder = Set<Name>?

fn written(folder: Folder) -> Text {
  if folder is some(files) { files.map(name => name.file).join(" ") } else { "?" }
}

test "every file has a journey that includes it, keeps one stem and goes forward" (
  scans: List<(Folder, Folder, Folder)>,
) {
  var pipeline = after_scans([])
  for (first, second, third) in scans {
    play(edit pipeline, ["{written(first)}|{written(second)}|{written(third)}"])
    pipeline.journeys.forget_old(24h, keep: 2)
    for at, stage in pipeline.stages {
      for name, _ in stage.files {
        steps = journey_of(pipeline, at, name).steps
        expect steps.any(step => step.stage == at and step.name == name and step.departure is none)
        for order, step in steps {
          expect names.stem(step.name) == names.stem(name)
          expect order == 0 or steps[order - 1].stage < step.stage
          expect step.departure is not none or pipeline.stages[step.stage].files.has(step.name)
        }
      }
    }
  }
}
