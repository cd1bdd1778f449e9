// One file's journey so far, with what the monitor saw and what it missed.
import extra/term_ui as ui
import ./app { App }
import ./doubts { Doubt }
import ./journeys { Journey, JourneyId, Step }
import ./stage { Departure, Stage, Stay }
import ./styles
import ./wording

// A file that's out of sight for longer may be with a slow worker, or may have been deleted.
const max_sure_absence = 10m

pub fn show(app: App, id: JourneyId, now: Duration) {
  ui.panel("Journey", height: :fill, padding: (1, 0), () => ui.scroll("journey", () => {
    if app.report.pipeline.journeys.get(id) is some(journey) {
      story(app, journey, now)
    } else {
      ui.text("This file left a while ago, and its journey is no longer kept.")
    }
  }))
}

fn story(app: App, journey: Journey, now: Duration) {
  if journey.steps[0].maybe_from is some(doubt) {
    ui.text("? Ambiguous name. It may come from {listed(doubt)}.", style: styles.doubt)
  }

  stages = app.report.pipeline.stages
  for at, title in app.titles {
    heading = "{at + 1} {title}"
    if journey.steps.find_where(step => step.stage == at) is some(order) {
      step = journey.steps[order]
      if order > 0 { doubts_between(journey.steps[order - 1], step, stages) }
      visit(heading, stages[at], step, now)
    } else if at < journey.last_step().stage {
      ui.label("○ {heading}: not seen here", style: styles.muted)
    } else if journey.maybe_to() is some(doubt) {
      ui.text("? Ambiguous name. It may have become {listed(doubt)}.", style: styles.doubt)
      break
    } else {
      ui.label("○ {heading}: not seen here yet", style: styles.muted)
    }

    if at < app.titles.size - 1 { ui.label("│", style: styles.muted) }
  }
}

fn doubts_between(source: Step, next: Step, stages: [Stage]) {
  if next.maybe_from is some(doubt) {
    ui.text(
      "? Ambiguous name. This may instead come from another file: {listed(doubt)}.",
      style: styles.doubt,
    )
  }

  if long_absence(source, next, stages) is some(unseen) {
    ui.text(
      "? Out of sight for {wording.span(unseen)}, so this may be another file.",
      style: styles.doubt,
    )
  }
}

// True if the journey's page has a line that begins with a question mark.
pub fn shows_doubt(journey: Journey, stages: [Stage]) -> Bool {
  for order, step in journey.steps {
    if step.maybe_from is not none { return true }
    if order > 0 and long_absence(journey.steps[order - 1], step, stages) is not none {
      return true
    }
  }

  journey.maybe_to() is not none
}

// The time out of sight between two steps, if that's too long to be sure of the link.
fn long_absence(source: Step, next: Step, stages: [Stage]) -> Duration? {
  unseen =
    stay_of(next, stages[next.stage]).first_seen - in_sight_until(source, stages[source.stage])
  if unseen > max_sure_absence { unseen } else { none }
}

// A file that wasn't seen to leave may have gone at any time since it was last seen.
fn in_sight_until(step: Step, stage: Stage) -> Duration {
  if step.departure is some(departure) and departure.is_watched { return departure.noticed }
  stay_of(step, stage).last_seen
}

fn stay_of(step: Step, stage: Stage) -> Stay { step.departure?.stay else stage.files[step.name] }

fn listed(doubt: Doubt) -> Text {
  names = doubt.names.map(((name, count)) => {
    if count == 1 { copy name } else { "{name} ({count.with_commas()} files)" }
  })

  more = doubt.count - doubt.names.sum(((_, count)) => count)
  names.join(" or ") + if more > 0 { " or {more.with_commas()} more" } else { "" }
}

fn visit(heading: Str, stage: Stage, step: Step, now: Duration) {
  ui.text(
    "● {heading}: {step.name}",
    style: if step.departure is none { styles.strong } else { styles.plain },
  )
  ui.column(padding: (4, 0), () => {
    stay = stay_of(step, stage)
    ui.text(arrival(stay, now))
    if step.departure is some(departure) {
      ui.text(leaving(departure, now))
    } else {
      waiting(stay, stage, now)
    }
  })
}

fn arrival(stay: Stay, now: Duration) -> Text {
  ago = wording.ago(stay.first_seen, now)
  match stay.arrival {
    :watched(_) => "Arrived {ago}."
    :at_start => "Already here when the folder was first read, {ago}."
    :after_gap => "Arrived during a gap in the scans, which ended {ago}."
  }
}

fn leaving(departure: Departure, now: Duration) -> Text {
  waited = wording.whole_wait(departure)
  ago = wording.ago(departure.noticed, now)
  if departure.is_watched { return "Left {ago}, after {waited}." }
  "Left after {waited}, during a gap in the scans, which ended {ago}."
}

fn waiting(stay: Stay, stage: Stage, now: Duration) {
  waited = wording.wait_in_words(stay)
  if wording.trouble(stage, now) is some(trouble) {
    ui.text(
      "Last seen {wording.ago(stay.last_seen, now)}, after {waited}. Can't read the folder: {trouble}.",
      style: styles.doubt,
    )
  } else {
    ui.text(
      "Still here, after {waited}. Typical wait: {wording.typical(stage)}.",
      style: styles.accent,
    )
  }

  verdict = stage.judge(stay)
  if verdict.is_over_limit {
    ui.text("STUCK, over limit. {wording.limit_rule(stage)}", style: styles.alarm)
  }

  if verdict.is_unusual {
    ui.text("STUCK, unusual. {wording.unusual_rule(stage)}", style: styles.alarm)
  }
}
