// One file's journey so far, with what the monitor saw and what it missed.
import extra/term_ui as ui
import ./app { App }
import ./doubts { Doubt }
import ./journey_doubts { JourneyDoubt }
import ./journeys { Journey, JourneyId, Step }
import ./stage { Stage }
import ./stays { Departure, Stay }
import ./styles
import ./wording

pub fn show(app: App, id: JourneyId, now: Duration) {
  ui.panel("Journey", height: :fill, padding: (1, 0), () => ui.scroll("journey", () => {
    if app.report.pipeline.journeys.get(id) is some(journey) {
      story(app, journey, now)
    } else {
      ui.text("This file left a while ago, and its journey is no longer kept.")
    }
  }))
}

fn story(app: App, journey: Journey, now: Duration) {
  stages = app.report.pipeline.stages
  shown = journey_doubts.of(journey, stages)
  for at, stage in stages {
    for (above, doubt) in shown {
      if above != at { continue }
      ui.text("? {in_words(doubt)}", style: styles.doubt)
      if doubt is :may_have_become(_) { return }  // It stands in for the stages that are left.
    }

    heading = app.numbered_title(at)
    if journey.steps.first_where(step => step.stage == at) is some(step) {
      visit(heading, stage, step, now)
    } else if at < journey.last_step().stage {
      ui.label("○ {heading}: not seen here", style: styles.muted)
    } else {
      ui.label("○ {heading}: not seen here yet", style: styles.muted)
    }

    if at < stages.size - 1 { ui.label("│", style: styles.muted) }
  }
}

fn in_words(doubt: JourneyDoubt) -> Text {
  match doubt {
    :may_come_from(files) => "Ambiguous name. It may come from {listed(files)}."
    :may_instead_come_from(files) =>
      "Ambiguous name. This may instead come from another file: {listed(files)}."
    :out_of_sight(unseen) => "Out of sight for {wording.span(unseen)}, so this may be another file."
    :may_have_become(files) => "Ambiguous name. It may have become {listed(files)}."
  }
}

fn listed(doubt: Doubt) -> Text {
  names = doubt.names.map(((name, count)) => {
    if count == 1 { copy name } else { "{name} ({count.with_commas()} files)" }
  })

  more = doubt.count - doubt.names.sum(((_, count)) => count)
  names.join(" or ") + if more > 0 { " or {more.with_commas()} more" } else { "" }
}

fn visit(heading: Str, stage: Stage, step: Step, now: Duration) {
  ui.text(
    "● {heading}: {step.name}",
    style: if step.departure is none { styles.strong } else { styles.plain },
  )
  ui.column(padding: (4, 0), () => {
    stay = step.stay(stage)
    ui.text(arrival(stay, now))
    if step.departure is some(departure) {
      ui.text(leaving(departure, now))
    } else {
      waiting(stay, stage, now)
    }
  })
}

fn arrival(stay: Stay, now: Duration) -> Text {
  ago = wording.ago(stay.first_seen, now)
  match stay.arrival {
    :watched(_) => "Arrived {ago}."
    :at_start => "Already here when the folder was first read, {ago}."
    :after_gap => "Arrived during a gap in the scans, which ended {ago}."
  }
}

fn leaving(departure: Departure, now: Duration) -> Text {
  waited = wording.whole_wait(departure)
  ago = wording.ago(departure.noticed, now)
  if departure.is_watched { return "Left {ago}, after {waited}." }
  "Left after {waited}, during a gap in the scans, which ended {ago}."
}

fn waiting(stay: Stay, stage: Stage, now: Duration) {
  waited = wording.wait_in_words(stay)
  if wording.trouble(stage, now) is some(trouble) {
    ui.text(
      "Last seen {wording.ago(stay.last_seen, now)}, after {waited}. Can't read the folder: {trouble}.",
      style: styles.doubt,
    )
  } else {
    ui.text(
      "Still here, after {waited}. Typical wait: {wording.typical(stage)}.",
      style: styles.accent,
    )
  }

  verdict = stage.judge(stay)
  if verdict.is_over_limit {
    ui.text("STUCK, over limit. {wording.limit_rule(stage)}", style: styles.alarm)
  }

  if verdict.is_unusual {
    ui.text("STUCK, unusual. {wording.unusual_rule(stage)}", style: styles.alarm)
  }
}
