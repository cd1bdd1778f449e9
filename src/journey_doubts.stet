// Decides which doubts a journey shows. Its page draws them, and Find marks a row if it has any.
import ./doubts { Doubt }
import ./journeys { Journey, Step }
import ./stage { Stage }

// A file that's out of sight for longer may be with a slow worker, or may have been deleted.
const max_sure_absence = 10m

pub type JourneyDoubt =
  | may_come_from(read Doubt)          // about its first step
  | may_instead_come_from(read Doubt)  // about a later one
  | out_of_sight(Duration)
  | may_have_become(read Doubt)

// Returns the doubts in order, each with the stage that it comes just before.
pub fn of(journey: Journey, stages: [Stage]) -> List<(Size, JourneyDoubt)> {
  var found = List<(Size, JourneyDoubt)>()
  if journey.steps[0].maybe_from is some(files) { found.push((0, :may_come_from(files))) }
  for order in 1..journey.steps.size {
    step = journey.steps[order]
    if step.maybe_from is some(files) { found.push((step.stage, :may_instead_come_from(files))) }
    if long_absence(journey.steps[order - 1], step, stages) is some(unseen) {
      found.push((step.stage, :out_of_sight(unseen)))
    }
  }

  if journey.maybe_to() is some(files) {
    found.push((journey.last_step().stage + 1, :may_have_become(files)))
  }

  found
}

// The time out of sight between two steps, if that's too long to be sure of the link.
fn long_absence(source: Step, next: Step, stages: [Stage]) -> Duration? {
  unseen = next.stay(stages[next.stage]).first_seen - in_sight_until(source, stages[source.stage])
  if unseen > max_sure_absence { unseen } else { none }
}

// A file that wasn't seen to leave may have gone at any time since it was last seen.
fn in_sight_until(step: Step, stage: Stage) -> Duration {
  if step.departure is some(departure) and departure.is_watched { return departure.noticed }
  step.stay(stage).last_seen
}
