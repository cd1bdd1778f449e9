// Forgetting journeys. These tests are here because they make a pipeline forget early, which takes
// access to its fields.
import ./names
import ./routes { after_scans, journey_of, route_of }
import ./samples { play }

test "only old journeys of files that have gone are forgotten" {
  var pipeline = after_scans(["a b c||"])
  ids = ["a", "b", "c"].filter_map(name => pipeline.journeys.id_at(0, name))
  play(edit pipeline, ["b c||", "c||"])
  pipeline.journeys.forget_old(5m, keep: 1)
  expect ids.all(id => pipeline.journeys.get(id) is not none)
  pipeline.journeys.forget_old(1h, keep: 1)
  expect ids.map(id => pipeline.journeys.get(id) is not none) == [false, true, true]

  play(edit pipeline, ["c|a b|"])
  expect route_of(pipeline, 1, "a") == "1:a" and route_of(pipeline, 1, "b") == "0:b 1:b"
}

table Name | file: Str {
  a_csv    | "a.csv"
  a_xml    | "a.xml"
  a        | "a"
  b_csv    | "b.csv"
}

type Folder = Set<Name>?

fn written(folder: Folder) -> Text {
  if folder is some(files) { files.map(name => name.file).join(" ") } else { "?" }
}

test "every file has a journey that includes it, keeps one stem and goes forward" (
  scans: List<(Folder, Folder, Folder)>,
) {
  var pipeline = after_scans([])
  for (first, second, third) in scans {
    play(edit pipeline, ["{written(first)}|{written(second)}|{written(third)}"])
    pipeline.journeys.forget_old(24h, keep: 2)
    for at, stage in pipeline.stages {
      for name, _ in stage.files {
        steps = journey_of(pipeline, at, name).steps
        expect steps.any(step => step.stage == at and step.name == name and step.departure is none)
        for order, step in steps {
          expect names.short_stem(step.name) == names.short_stem(name)
          expect order == 0 or steps[order - 1].stage < step.stage
          expect step.departure is not none or pipeline.stages[step.stage].files.has(step.name)
        }
      }
    }
  }
}
