// Lets tests read where a pipeline's files have been, with no screen.
import ./doubts { Doubt }
import ./journeys { Journey }
import ./pipeline { Pipeline }
import ./samples { play }
import ./stage { Stage }

// Three stages, with no limit.
pub fn after_scans(scans: [Str]) -> Pipeline {
  var pipeline = Pipeline.new(List.filled(3, Stage.new(2s)))
  play(edit pipeline, scans)
  pipeline
}

pub fn journey_of(known: Pipeline, stage: Size, name: Str) -> Journey {
  id = known.journeys.id_at(stage, name) else panic("{name} isn't there")
  known.journeys.get(id) else panic("{name} has no journey")
}

// Each step of the journey, as in "0:a.csv 1:a.json".
pub fn route_of(known: Pipeline, stage: Size, name: Str) -> Text {
  journey_of(known, stage, name).steps.map(step => "{step.stage}:{step.name}").join(" ")
}

pub fn doubt_of(known: Pipeline, stage: Size, name: Str) -> Doubt? {
  journey_of(known, stage, name).last_step().maybe_from
}

// A doubt only gives the first few of its files' names.
pub fn may_include(doubt: Doubt, name: Str) -> Bool {
  doubt.names.any(((other, _)) => other == name)
    or doubt.count > doubt.names.sum(((_, count)) => count)
}
