// The files that Find lists, and their totals.
import ./journeys { Journey, JourneyId, Step }
import ./pattern { Pattern }
import ./pipeline { Pipeline }
import ./stage { Stage }
import ./stuck { Verdict }

// One row. `since` is when its file was first seen in the stage, or else when it was found gone.
pub data Hit {
  journey: JourneyId,
  stage: Size,
  name: Text,
  has_left: Bool,
  since: Duration,
  verdict: Verdict,
}

pub fn matching(pipeline: Pipeline, wanted: Pattern) -> List<Hit> {
  // Each hit is one that a matching journey should have, and none is missing.
  claim every hit in result { is_due(hit, pipeline, wanted) }
  claim every id, journey in pipeline.journeys.by_id {
    if is_match(journey, wanted) { lists_whole(result, id, journey) }
  }

  var hits = List<Hit>()
  for id, journey in pipeline.journeys.by_id {
    invariant every hit in hits { is_due(hit, pipeline, wanted) }
    invariant every done, other in pipeline.journeys.by_id {
      if not _rest.has(done) and is_match(other, wanted) { lists_whole(hits, done, other) }
    }

    if journey.steps.any(step => wanted.is_in(step.name)) {
      hits.append(hits_of(id, journey, pipeline.stages))
    }
  }

  hits.sort_by(hit => (hit.stage, hit.has_left, hit.rank(), hit.name[..]))
  hits
}

spec fn is_match(journey: Journey, wanted: Pattern) -> Bool {
  any step in journey.steps { wanted.is_in(step.name) }
}

// The step's stage holds the file, or it's the last step and none does.
spec fn is_listed(journey: Journey, order: Int) -> Bool {
  journey.steps.get(order) is some(step)
    and (step.departure is none
      or (order == journey.steps.size - 1
        and every other in journey.steps { other.departure is not none }))
}

spec fn lists_whole(hits: [Hit], id: JourneyId, journey: Journey) -> Bool {
  every order, step in journey.steps {
    if is_listed(journey, order) {
      any hit in hits { hit.journey == id and hit.stage == step.stage }
    }
  }
}

spec fn is_due(hit: Hit, pipeline: Pipeline, wanted: Pattern) -> Bool {
  pipeline.journeys.by_id.get(hit.journey) is some(journey)
    and is_match(journey, wanted)
    and is_from(hit, journey, pipeline.stages)
}

spec fn is_from(hit: Hit, journey: Journey, stages: [Stage]) -> Bool {
  any order, step in journey.steps { is_listed(journey, order) and describes(hit, step, stages) }
}

// A file that has left is never stuck, and any other has its stage's own verdict.
spec fn describes(hit: Hit, step: Step, stages: [Stage]) -> Bool {
  hit.stage == step.stage
    and hit.name == step.name
    and hit.has_left == (step.departure is not none)
    and if hit.has_left {
      not hit.verdict.is_stuck
    } else {
      stages.get(hit.stage) is some(stage)
        and stage.files.get(hit.name) is some(stay)
        and hit.verdict == stage.judge(stay)
    }
}

// The longest wait comes first, and so does the latest departure.
fn Hit.rank(self) -> Int {
  if @has_left { -@since.micros() } else { @since.micros() }
}

// One for each stage that holds the journey's file, or else one for the furthest that it reached.
fn hits_of(id: JourneyId, journey: Journey, stages: [Stage]) -> List<Hit> {
  claim every hit in result { hit.journey == id and is_from(hit, journey, stages) }
  claim lists_whole(result, id, journey)
  claim result.size == max(journey.steps.count(step => step.departure is none), 1)

  held = journey.steps.filter_map(step => {
    if step.departure is none { some(hit_at(id, step, stages)) } else { none }
  })

  if held.is_empty() { [hit_at(id, journey.last_step(), stages)] } else { held }
}

fn hit_at(journey: JourneyId, step: Step, stages: [Stage]) -> Hit {
  claim result.journey == journey and describes(result, step, stages)

  Step { stage, name, .. } = step
  if step.departure is some(departure) {
    return Hit { journey, stage, name, has_left: true, since: departure.noticed, verdict: :fine }
  }

  stay = stages[stage].files[name]
  verdict = stages[stage].judge(stay)
  Hit { journey, stage, name, has_left: false, since: stay.first_seen, verdict }
}

// `left` counts the files that left the stage and went no further.
pub data Totals { there: Int, stuck: Int, left: Int }

pub spec fn adds_up(totals: Totals, stage: Int, hits: [Hit]) -> Bool {
  totals.there == hits.count(hit => hit.stage == stage and not hit.has_left)
    and totals.stuck == hits.count(hit => hit.stage == stage and hit.verdict.is_stuck)
    and totals.there + totals.left == hits.count(hit => hit.stage == stage)
}

pub fn totals_in(stage: Size, hits: [Hit]) -> Totals {
  claim adds_up(result, stage, hits)

  Totals {
    there: hits.count(hit => hit.stage == stage and not hit.has_left),
    stuck: hits.count(hit => hit.stage == stage and hit.verdict.is_stuck),
    left: hits.count(hit => hit.stage == stage and hit.has_left),
  }
}
