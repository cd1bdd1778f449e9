// The files that Find lists, and their totals.
import ./journeys { Journey, JourneyId, Step }
import ./pattern { Folded, Pattern }
import ./pipeline { Pipeline }
import ./stage { Stage }
import ./stuck { Verdict }

// One row, which stands for the journey's step at `order`. `since` is when its file was first seen
// in the stage, or else when it was found gone. It owns no memory, as each key copies every match.
pub data Hit {
  journey: JourneyId,
  order: Size,
  stage: Size,
  has_left: Bool,
  since: Duration,
  verdict: Verdict,
}

pub fn step_of(hit: Hit, pipeline: Pipeline) -> read Step {
  pipeline.journeys.by_id[hit.journey].steps[hit.order]
}

// A hit, with the names of all its journey's steps.
pub data Entry { hit: Hit, names: List<Folded> }

// Every row that a text could find, in order. It's made once for a scan, since sorting for each key
// would leave the scans no time.
pub fn catalog(pipeline: Pipeline) -> List<Entry> {
  claim result.map(entry => entry.hit) == all_hits(pipeline)
  claim every entry in result {
    pipeline.journeys.by_id.get(entry.hit.journey) is some(journey)
      and entry.names == journey.steps.map(step => Folded.new(step.name))
  }

  all_hits(pipeline).map(hit => {
    steps = pipeline.journeys.by_id[hit.journey].steps
    Entry { hit, names: steps.map(step => Folded.new(step.name)) }
  })
}

pub fn matching(entries: [Entry], wanted: Pattern) -> List<Hit> {
  claim result == entries.filter(entry => is_match(entry, wanted)).map(entry => entry.hit)

  entries.filter_map(entry => {
    if entry.names.any(name => wanted.is_in(name)) { some(entry.hit) } else { none }
  })
}

spec fn is_match(entry: Entry, wanted: Pattern) -> Bool {
  any name in entry.names { wanted.is_in(name) }
}

fn all_hits(pipeline: Pipeline) -> List<Hit> {
  // Each hit is one that a remembered journey should have, and none is missing or repeated.
  claim every hit in result { is_due(hit, pipeline) }
  claim every id, journey in pipeline.journeys.by_id { lists_whole(result, id, journey) }
  claim result.size == pipeline.journeys.by_id.values().sum(journey => row_count(journey))

  var hits = List<Hit>()
  for id, journey in pipeline.journeys.by_id { hits.append(hits_of(id, journey, pipeline.stages)) }

  hits.sort_by(hit => (hit.stage, hit.has_left, hit.rank(), step_of(hit, pipeline).name[..]))
  hits
}

// The longest wait comes first, and so does the latest departure.
fn Hit.rank(self) -> Int {
  if @has_left { -@since.micros() } else { @since.micros() }
}

// One for each stage that holds the journey's file, or else one for the furthest that it reached.
fn hits_of(id: JourneyId, journey: Journey, stages: [Stage]) -> List<Hit> {
  claim every hit in result { hit.journey == id and is_from(hit, journey, stages) }
  claim lists_whole(result, id, journey)
  claim result.size == row_count(journey)

  var held = List<Hit>()
  for order, step in journey.steps {
    invariant held.size == journey.steps[..order].count(earlier => earlier.departure is none)
    invariant every done in 0..order {
      journey.steps[done].departure is not none or any hit in held { hit.order == done }
    }

    if step.departure is none { held.push(hit_at(id, order, step, stages)) }
  }

  if not held.is_empty() { return held }
  [hit_at(id, journey.steps.size - 1, journey.last_step(), stages)]
}

fn hit_at(journey: JourneyId, order: Size, step: Step, stages: [Stage]) -> Hit {
  claim result.journey == journey and result.order == order and describes(result, step, stages)

  stage = step.stage
  if step.departure is some(departure) {
    return Hit { journey, order, stage, has_left: true, since: departure.noticed, verdict: :fine }
  }

  stay = stages[stage].files[step.name]
  verdict = stages[stage].judge(stay)
  Hit { journey, order, stage, has_left: false, since: stay.first_seen, verdict }
}

// The step's stage holds the file, or it's the last step and none does.
spec fn is_listed(journey: Journey, order: Int) -> Bool {
  journey.steps.get(order) is some(step)
    and (step.departure is none
      or (order == journey.steps.size - 1
        and every other in journey.steps { other.departure is not none }))
}

spec fn row_count(journey: Journey) -> Int {
  max(journey.steps.count(step => step.departure is none), 1)
}

spec fn lists_whole(hits: [Hit], id: JourneyId, journey: Journey) -> Bool {
  every order in 0..journey.steps.size {
    if is_listed(journey, order) {
      any hit in hits { hit.journey == id and hit.order == order }
    }
  }
}

spec fn is_due(hit: Hit, pipeline: Pipeline) -> Bool {
  pipeline.journeys.by_id.get(hit.journey) is some(journey)
    and is_from(hit, journey, pipeline.stages)
}

spec fn is_from(hit: Hit, journey: Journey, stages: [Stage]) -> Bool {
  is_listed(journey, hit.order) and describes(hit, journey.steps[hit.order], stages)
}

// A file that has left is never stuck, and any other has its stage's own verdict.
spec fn describes(hit: Hit, step: Step, stages: [Stage]) -> Bool {
  hit.stage == step.stage
    and hit.has_left == (step.departure is not none)
    and if hit.has_left {
      not hit.verdict.is_stuck
    } else {
      stages.get(hit.stage) is some(stage)
        and stage.files.get(step.name) is some(stay)
        and hit.verdict == stage.judge(stay)
    }
}

// `left` counts the files that left the stage and went no further.
pub data Totals { there: Int, stuck: Int, left: Int }

pub spec fn adds_up(totals: Totals, stage: Int, hits: [Hit]) -> Bool {
  totals.there == hits.count(hit => hit.stage == stage and not hit.has_left)
    and totals.stuck == hits.count(hit => hit.stage == stage and hit.verdict.is_stuck)
    and totals.there + totals.left == hits.count(hit => hit.stage == stage)
}

pub fn totals_in(stage: Size, hits: [Hit]) -> Totals {
  claim adds_up(result, stage, hits)

  Totals {
    there: hits.count(hit => hit.stage == stage and not hit.has_left),
    stuck: hits.count(hit => hit.stage == stage and hit.verdict.is_stuck),
    left: hits.count(hit => hit.stage == stage and hit.has_left),
  }
}
