import ./report { Report }
import ./samples { play }
import ./world { Round, World }

fn empty_pipeline() -> Pipeline { Pipeline.new(List.filled(3, Stage.new(2s, limit: 9s))) }

// Each hit as its stage and name, with a - after one that has left.
fn found(known: Pipeline, text: Str) -> Text {
  matching(catalog(known), Pattern.new(text))
    .map(hit => "{hit.stage}:{step_of(hit, known).name}{if hit.has_left { "-" } else { "" }}")
    .join(" ")
}

test "a journey is found by any of its names, in each stage that holds it, or else in its last" {
  text = each("a.csv", "a.json")
  var known = empty_pipeline()
  play(edit known, ["||", "a.csv||", "a.csv|a.json|"])
  expect found(known, text) == "0:a.csv 1:a.json"
  play(edit known, ["|a.json|"])
  expect found(known, text) == "1:a.json"
  play(edit known, ["||"])
  expect found(known, text) == "1:a.json-"

  hits = matching(catalog(known), Pattern.new(text))
  expect totals_in(0, hits) == Totals { there: 0, stuck: 0, left: 0 }
  expect totals_in(1, hits) == Totals { there: 0, stuck: 0, left: 1 }
}

test "an input that outlasts its output is listed until it goes, and then the output is" {
  var known = empty_pipeline()
  play(edit known, ["a.csv||", "a.csv|a.json|", "a.csv||"])
  expect found(known, "json") == "0:a.csv"
  play(edit known, ["||"])
  expect found(known, "csv") == "1:a.json-"
    and matching(catalog(known), Pattern.new(""))[0].since == 4s
}

test "a name that only a doubt mentions isn't matched" {
  var known = empty_pipeline()
  play(edit known, ["||", "b1.csv b1.xml||", "|b1.json|"])
  expect found(known, "b1") == "0:b1.csv- 0:b1.xml- 1:b1.json"
  expect found(known, "b1.csv") == "0:b1.csv-" and found(known, "json") == "1:b1.json"
}

test "hits go by stage, then longest wait, then latest to leave, and ties by name" {
  var known = empty_pipeline()
  play(edit known, ["z y d c b|a|", "z y m d c|a|", "z y m|a|"])
  expect found(known, "") == "0:y 0:z 0:m 0:c- 0:d- 0:b- 1:a"
}

// Works the hits out the other way round, from what each stage lists.
fn expected_hits(report: Report, at: Size, text: Str) -> List<Hit> {
  stage = report.pipeline.stages[at]
  journeys = report.pipeline.journeys
  var there = List<Hit>(), gone = List<Hit>()
  for position in report.files_in_order(at, :wait, is_reversed: false) {
    (name, stay) = (stage.files.key_at(position), stage.files.value_at(position))
    journey = journeys.id_at(at, name) else panic("{name} has no journey")
    verdict = stage.judge(stay)
    order = journeys.by_id[journey].steps.find_where(step => step.stage == at and step.name == name)
      else panic("{name} has no step")
    there.push(Hit { journey, order, stage: at, has_left: false, since: stay.first_seen, verdict })
  }

  for id, journey in journeys.by_id {
    if journey.steps.any(step => step.departure is none or step.stage > at) { continue }
    order = journey.steps.find_where(step => step.stage == at) else continue
    since = journey.steps[order].departure?.noticed else continue
    gone.push(Hit { journey: id, order, stage: at, has_left: true, since, verdict: :fine })
  }

  gone.sort_with((a, b) => {
    if a.since != b.since { return a.since > b.since }
    step_of(a, report.pipeline).name < step_of(b, report.pipeline).name
  })

  (there + gone).filter(
    hit => journeys.by_id[hit.journey].steps.any(step => step.name.contains(text))
  )
}

fn compare_hits(rounds: [Round]) {
  var real = World.new(), known = empty_pipeline()
  for round in rounds {
    scan = real.play(round)
    known.observe(real.now, scan.readings)
    report = Report.new(known)
    for text in ["", "a.", "xml", ".working"] {
      expected = [0, 1, 2].flat_map(at => expected_hits(report, at, text))
      expect matching(catalog(known), Pattern.new(text)) == expected
    }

    for at, stage in known.stages {
      there = stage.files.size
      left = expected_hits(report, at, "").size - there
      expect totals_in(at, matching(catalog(known), Pattern.new("")))
        == Totals { there, stuck: report.summaries[at].stuck, left }
    }
  }
}

test "the hits and totals are those of the stages' own lists, and of journeys that have ended" (
  rounds: List<Round>,
) {
  compare_hits(rounds)
}

test "in a busy pipeline, the hits and totals are those of the stages and the ended journeys" (
  seed: u64,
) {
  compare_hits(world.busy_rounds(seed))
}
