// How long a doubt lasts, and how it ends without keeping itself alive.
import ./doubts { Doubt }
import ./rigs { inbox_and_done }
import ./routes { after_scans, doubt_of, journey_of, route_of }
import ./samples { play, play_at }

test "files whose journeys ended in doubt may turn up for ten minutes" {
  var pipeline = after_scans(["a.csv a.xml||", "|a.json|"] + List.filled(299, "||"))
  play(edit pipeline, ["|a.pdf|", "|a.pdf a.txt|"])
  expect doubt_of(pipeline, 1, "a.pdf") == Doubt.new([("a.csv", 1), ("a.xml", 1)], count: 2)
  expect doubt_of(pipeline, 1, "a.txt") is none
}

test "one lost file doesn't put every later run in doubt" {
  var pipeline = after_scans(["export.csv||"] + List.filled(29, "||"))
  for minute in 1..=14 {
    play(edit pipeline, ["export.csv||"])
    own = pipeline.journeys.id_at(0, "export.csv")
    play(edit pipeline, ["|export.json|"])
    expect (doubt_of(pipeline, 1, "export.json") is none) == (minute >= 12)
    expect (pipeline.journeys.id_at(1, "export.json") == own) == (minute > 1)
    play(edit pipeline, List.filled(28, "||"))
  }
}

// When a worker removes its input: before it writes its output, with it, after it, or only once the
// whole run is done.
type Removal = early | at_once | late | last
data Worker { removal: Removal, keeps_name: Bool }

// The scans that see one file go through all three stages, and its last name.
fn run_through(workers: [Worker; 2]) -> (List<Text>, Text) {
  var held: List<Text> = ["n.csv", "", ""], scans: List<Text> = ["n.csv||"]
  for stage, worker in workers {
    output: Text = if worker.keeps_name { held[stage] } else { ["n.json", "n.pdf"][stage] }
    if worker.removal is :early | :at_once { held[stage] = "" }
    if worker.removal is :early { scans.push(held.join("|")) }
    held[stage + 1] = output
    scans.push(held.join("|"))
    if worker.removal is :late { held[stage] = "" }
  }

  (scans, held[2])
}

test "however runs go through, they're in doubt for ten minutes after a loss, and then they aren't" (
  workers: [Worker; 2],
  is_lost_later: Bool,
) {
  period = each(20s, 1m, 299s, 10m, 1h)
  (scans, output) = run_through(workers)
  var pipeline = after_scans(["||", if is_lost_later { "|n.json|" } else { "n.csv||" }, "||"])
  var first_run_ended = 0s, was_in_doubt = false
  for run in 1..=(10m.seconds() / period.seconds() + 4) {
    began = period * run
    play_at(edit pipeline, began, scans[0])
    own = pipeline.journeys.id_at(0, "n.csv")
    for at in 1..scans.size { play_at(edit pipeline, began + 2s * at, scans[at]) }

    steps = journey_of(pipeline, 2, output).steps
    is_in_doubt = steps.any(step => step.maybe_from is not none)
    ended = began + 2s * scans.size
    if run == 1 {
      // The last worker's exact name may settle it.
      expect is_in_doubt or (is_lost_later and workers.all(worker => worker.keeps_name))
      (first_run_ended, was_in_doubt) = (ended, is_in_doubt)
    } else if ended - period <= 10m {
      expect is_in_doubt == was_in_doubt
    } else if began - first_run_ended > 10m {
      expect not is_in_doubt and steps.size == 3 and pipeline.journeys.id_at(2, output) == own
    }

    play_at(edit pipeline, ended, "||")
  }
}

test "a doubt ends even if each run has a second output" {
  var pipeline = after_scans(["a.csv||", "||"])
  for minute in 1..=14 {
    play_at(edit pipeline, 1m * minute, "a.csv||")
    play_at(edit pipeline, 1m * minute + 2s, "|a.csv a.ok|")
    expect (doubt_of(pipeline, 1, "a.csv") is none) == (minute >= 12)
  }
}

test "a doubt about orders.eu ends on time, though orders.us is in doubt in the same scans" {
  var pipeline = after_scans(["orders.eu.csv||", "||"])
  for minute in 1..=14 {
    play_at(edit pipeline, 1m * minute, "orders.eu.csv orders.us.csv orders.us.xml||")
    play_at(edit pipeline, 1m * minute + 2s, "|orders.eu.zip orders.us.zip|")
    expect doubt_of(pipeline, 1, "orders.us.zip") is not none
    expect (doubt_of(pipeline, 1, "orders.eu.zip") is none) == (minute >= 12)
  }
}

test "runs that share a folder stay in doubt, however long that goes on" {
  var pipeline = after_scans(["a.csv||"])
  for minute in 1..=30 {
    play_at(edit pipeline, 1m * minute, "a.csv a.xml||")
    play_at(edit pipeline, 1m * minute + 2s, "{["a.csv", "a.xml"][minute % 2]}|a.json|")
    expect doubt_of(pipeline, 1, "a.json") is not none
  }

  // The last of them may still turn up, so the next isn't sure, though it's alone.
  for at, scan in ["||", "a.txt||", "a.txt|a.json|"] { play_at(edit pipeline, 31m + 2s * at, scan) }
  expect doubt_of(pipeline, 1, "a.json") is not none
}

test "a file whose doubt is over is still the source, if it has the exact name or no rival" {
  var pipeline = after_scans(["a.csv a.xml||", "a.xml|a.json|", "||"])
  (waiting, output) = each(("a.txt", "a.xml"), ("", "a.pdf"))
  play_at(edit pipeline, 11m, "{waiting}||")
  play_at(edit pipeline, 11m + 2s, "{waiting}|{output}|")
  expect route_of(pipeline, 1, output) == "0:a.xml 1:{output}"
}

test "a run that's taken for a lost one doesn't look lost itself, and the doubt still ends" {
  run: List<Text> = ["export.csv|", "export.csv|export.csv", "|export.csv"]
  var rig = inbox_and_done(["export.csv|", "|"] + run)
  expect rig.found("export") == ["? export.csv 1 inbox", "? export.csv 2 done"]
  second = rig.journey("export")
  expect second.contains("It may have become export.csv.")
    and not second.contains("not seen here yet")

  for minute in 1..12 {
    for at, scan in ["|"] + run { rig.scan_at(1m * minute + 4s + 2s * at, scan) }
  }

  rig.scan_at(12m + 4s, "|")
  before = rig.found("export")
  for at, scan in run { rig.scan_at(12m + 6s + 2s * at, scan) }
  expect rig.found("export").sorted() == (before + ["export.csv 2 done"]).sorted()
}

test "a doubt about a namesake that went on as a log doesn't keep itself alive" {
  var rig = inbox_and_done(["a.csv|", "|a.log"])
  for minute in 1..=12 {
    rig.scan_at(1m * minute, "a.xml|")
    rig.scan_at(1m * minute + 2s, "|a.csv")
    expect rig.found("a.xml")[0] == if minute <= 10 { "? a.csv 2 done" } else { "a.csv 2 done" }
  }
}
