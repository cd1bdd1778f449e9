// How a file is followed from stage to stage: first by example, and then compared with a world that
// knows where each file really went.
import ./journey_doubts
import ./pipeline { Pipeline }
import ./rigs { Rig, escape, inbox_and_done, rows_of }
import ./routes { after_scans, journey_of, may_include, route_of }
import ./samples { play }
import ./stage { Stage }
import ./world { File, Round, World }

test "a file is followed through changes of extension" {
  pipeline = after_scans(["||", "a.csv b.csv||", "b.csv|a.json|", "b.csv||a.json.gz"])
  expect route_of(pipeline, 2, "a.json.gz") == "0:a.csv 1:a.json 2:a.json.gz"
  expect route_of(pipeline, 0, "b.csv") == "0:b.csv"
}

test "a file may skip a stage, or spend a while in no folder" {
  expect route_of(after_scans(["a.csv||", "||", "||", "||a.pdf"]), 2, "a.pdf") == "0:a.csv 2:a.pdf"
}

test "a file may arrive before its original is removed" {
  var pipeline = after_scans(["a.csv||", "a.csv|a.json|"])
  expect route_of(pipeline, 0, "a.csv") == "0:a.csv 1:a.json"
  play(edit pipeline, ["|a.json|"])
  expect journey_of(pipeline, 1, "a.json").steps.map(step => step.departure is none)
    == [false, true]
}

test "a file is followed out of a folder that can't be read, which still lists it" {
  pipeline = after_scans(["a.csv||", "?|a.json|"])
  expect route_of(pipeline, 1, "a.json") == "0:a.csv 1:a.json"
  expect pipeline.stages[0].files.has("a.csv")
}

test "namesakes that are there at the start aren't joined" {
  expect route_of(after_scans(["a.csv|a.csv|"]), 1, "a.csv") == "1:a.csv"
}

test "a name that's used again starts a new journey" {
  pipeline = after_scans(["a.csv||", "|a.csv|", "||a.csv", "a.csv||", "|a.csv|"])
  expect route_of(pipeline, 1, "a.csv") == "0:a.csv 1:a.csv"
}

test "a file that's sent back starts a new journey, and each goes on from its own stay" {
  var rig = inbox_and_done(["a.csv|", "|a.csv", "a.csv|"])
  expect rig.found("a.csv") == ["a.csv 1 inbox", "a.csv 2 done"]
  expect rig.journey("a.csv", row: 1).contains("Left 0s ago")
  sent_back = rig.journey("a.csv")
  expect sent_back.count("●") == 1 and sent_back.contains("done: not seen here yet")

  rig.scan(["|a.csv"])
  expect rows_of(rig.press("/a.csv\r")) == ["a.csv 2 done 0s", "a.csv 2 done left 2s ago"]
  _ = rig.press(escape)
  expect rig.journey("a.csv").contains("● 1 inbox: a.csv │\n│ Arrived 2s ago.")
  expect rig.journey("a.csv", row: 1).contains("● 1 inbox: a.csv │\n│ Arrived 6s ago.")
}

test "a file that's there when its folder is first read, however late, has a journey of its own" {
  var rig = Rig.of([("inbox", none), ("done", none)])
  rig.scan(["|?", "d.csv|?", "|d.csv"])
  expect rig.press("2").contains("1 waiting: 1 at the start, 0 arrived, 0 departed.")
  expect rows_of(rig.press("/d.csv")) == ["d.csv 1 inbox left 0s ago", "d.csv 2 done ≥0s"]
}

test "a change to an unfamiliar last extension is followed, and one further in isn't" {
  var rig = inbox_and_done(["g.docx.asc#1 h.docx#2|", "|g.pdf.asc#1 h.pdf#2"])
  expect rig.journey("g.pdf.asc").contains("inbox: not seen here")
  expect rig.journey("h.pdf").contains("● 1 inbox: h.docx")
  expect rows_of(rig.press("/docx")) == ["g.docx.asc 1 inbox left 0s ago", "h.pdf 2 done 0s"]
}

// Where the monitor last saw a piece of work, and the journey that it's on there.
data Sighting { stage: Size, name: Text, file: File, journey: JourneyId }

fn compare_journeys(rounds: [Round]) {
  var real = World.new(is_orderly: true), known = Pipeline.new(List.filled(3, Stage.new(2s)))
  var sightings = Map<Int, Sighting>(), got_through = List<Sighting>()
  for round in [Round { actions: [], troubles: [], is_slow: false }] + rounds {
    scan = real.play(round)

    // README.md gives this limit on how long a file that's in doubt may be with a worker.
    if real.now > 10m { break }
    known.observe(real.now, scan.readings)
    for stage, answer in scan.looks {
      look = answer else continue
      for name, file in look.files {
        id = known.journeys.id_at(stage, name) else panic("{name} has no journey")
        source = copy sightings.get(file.item)
        if source is some(before) and before.stage > stage { continue }  // an input that lingers
        sightings[file.item] = Sighting { stage, name, file, journey: id }
        if source is some(before) and before.stage == stage {
          expect before.journey == id
          continue
        }

        steps = known.journeys.by_id[id].steps
        at = steps.find_where(step => step.stage == stage) else panic("{name} has no step")
        expect steps[at].name == name
        doubt = steps[at].maybe_from
        some(from) = source else {
          expect at == 0 and doubt is none
          continue
        }

        got_through.push(from)
        is_followed = from.journey == id and at > 0 and steps[at - 1].stage == from.stage
        expect is_followed or (doubt is some(told) and may_include(told, from.name))

        // Doubting everything won't do.
        has_namesake =
          sightings.any((item, other) => item != file.item and other.file.stem == file.stem)
        if not has_namesake { expect is_followed and doubt is none }
      }
    }

    // A file that really got through never looks simply lost.
    for source in got_through {
      journey = known.journeys.by_id[source.journey]
      last = journey.last_step()
      if last.stage == source.stage and last.departure is not none {
        expect journey.maybe_to() is not none
        expect not journey_doubts.of(journey, known.stages).is_empty()
      }
    }
  }
}

test "a journey is where its file really went, or says that it may not be" (rounds: List<Round>) {
  compare_journeys(rounds)
}

test "in a busy pipeline, a journey is where its file really went, or says that it may not be" (
  seed: u64,
) {
  compare_journeys(world.busy_rounds(seed))
}
