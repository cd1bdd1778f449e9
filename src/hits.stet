// The files that Find lists, and their totals.
import ./journeys { Journey, JourneyId, Step }
import ./pattern { Pattern }
import ./pipeline { Pipeline }
import ./stage { Stage }
import ./stuck { Verdict }

// One row. `since` is when its file was first seen in the stage, or else when it was found gone.
pub data Hit {
  journey: JourneyId,
  stage: Size,
  name: Text,
  has_left: Bool,
  since: Duration,
  verdict: Verdict,
}

pub fn matching(pipeline: Pipeline, wanted: Pattern) -> List<Hit> {
  var hits = List<Hit>()
  for id, journey in pipeline.journeys.by_id {
    if journey.steps.any(step => wanted.is_in(step.name)) {
      hits.append(hits_of(id, journey, pipeline.stages))
    }
  }

  hits.sort_by(hit => (hit.stage, hit.has_left, hit.rank(), hit.name[..]))
  hits
}

// The longest wait comes first, and so does the latest departure.
fn Hit.rank(self) -> Int {
  if @has_left { -@since.micros() } else { @since.micros() }
}

// One for each stage that holds the journey's file, or else one for the furthest that it reached.
fn hits_of(id: JourneyId, journey: Journey, stages: [Stage]) -> List<Hit> {
  held = journey.steps.filter_map(step => {
    if step.departure is none { some(hit_at(id, step, stages)) } else { none }
  })

  if held.is_empty() { [hit_at(id, journey.last_step(), stages)] } else { held }
}

fn hit_at(journey: JourneyId, step: Step, stages: [Stage]) -> Hit {
  Step { stage, name, .. } = step
  if step.departure is some(departure) {
    return Hit { journey, stage, name, has_left: true, since: departure.noticed, verdict: :fine }
  }

  stay = stages[stage].files[name]
  verdict = stages[stage].judge(stay)
  Hit { journey, stage, name, has_left: false, since: stay.first_seen, verdict }
}

// `left` counts the files that left the stage and went no further.
pub data Totals { there: Int, stuck: Int, left: Int }

pub fn totals_in(stage: Size, hits: [Hit]) -> Totals {
  Totals {
    there: hits.count(hit => hit.stage == stage and not hit.has_left),
    stuck: hits.count(hit => hit.stage == stage and hit.verdict.is_stuck),
    left: hits.count(hit => hit.stage == stage and hit.has_left),
  }
}
