// The first screen, which has a column for each stage.
import extra/term_ui as ui
import extra/tui { Run, Style }
import ./app { App }
import ./graph
import ./report { Summary }
import ./stage { Stage }
import ./stuck
import ./styles
import ./wording

const min_column_width = 20

// If the columns don't all fit, it shows the page of them that has the selected one.
pub fn show(app: App, now: Duration) {
  ui.with_size((width, height) => {
    graph_rows = (height / 7).clamp(1, 6)
    status_rows = status_height(app, now)
    count = app.titles.size
    per_page = min(max(width / min_column_width, 1), count)
    first = min(app.stage / per_page * per_page, count - per_page)
    ui.row(
      height: :fill,
      () => for at in first..first + per_page {
        ui.component("stage {at}", () => stage_column(app, at, now, status_rows, graph_rows))
      },
    )
    if per_page < count {
      ui.label(
        "stages {first + 1} to {first + per_page} of {count}",
        style: styles.muted,
        align: :right,
      )
    }
  })
}

fn stage_column(app: App, at: Size, now: Duration, status_rows: Size, graph_rows: Size) {
  stage = app.report.pipeline.stages[at]
  summary = app.report.summaries[at]
  is_selected = at == app.stage
  title = "{if is_selected { "▶ " } else { "" }}{app.numbered_title(at)}"
  border_style = if is_selected { Style { ..styles.accent, bold: true } } else { styles.muted }
  ui.panel(title, width: :fill, height: :fill, border_style: border_style, () => {
    status(stage, summary, now, status_rows)
    if stage.read_at is some(read_at) {
      figures(stage, summary, now)
      graph.show(stage.history, app.report.pipeline.scanned_at, graph_rows)
      if wording.trouble(stage, now) is none {
        ui.label("longest waiting", style: styles.muted)
      } else {
        ui.label("as of {wording.ago(read_at, now)}", style: styles.doubt)
      }

      longest_waiting(stage, summary)
    }
  })
}

// Every column gets as many rows, so that their figures line up. It's seldom more than three.
fn status_height(app: App, now: Duration) -> Size {
  var rows: Size = 3
  for at, stage in app.report.pipeline.stages {
    rows = max(rows, status_lines(stage, app.report.summaries[at], now).size)
  }

  rows
}

fn status(stage: Stage, summary: Summary, now: Duration, rows: Size) {
  ui.column(
    height: :fixed(rows),
    () => for line in status_lines(stage, summary, now) { ui.label(line.text, style: line.style) },
  )
}

fn status_lines(stage: Stage, summary: Summary, now: Duration) -> List<Run> {
  claim 1 <= result.size <= 4

  // A folder that can't be read says so first, and still gives the reasons that its files are
  // stuck. Each has a line to itself, since a narrow column has no room for two.
  claim if stage.problem is not none or not stage.is_watched(now) {
    result[0].text == "CAN'T READ"
      and if summary.stuck > 0 {
        result.size >= 2 and result[2..].map(line => line.text) == stuck_reasons(summary)
      }
  } else if summary.stuck > 0 {
    result[0].text == "{summary.stuck.with_commas()} STUCK"
      and result[1..].map(line => line.text) == stuck_reasons(summary)
  } else {
    result.size == 1 and (result[0].text == "normal" or result[0].text.starts_with("learning"))
  }

  reasons = stuck_reasons(summary).map(reason => Run { text: reason, style: Style { color: :red } })
  if wording.trouble(stage, now) is some(trouble) {
    [Run { text: "CAN'T READ", style: styles.doubt }, Run { text: trouble, style: styles.doubt }]
      + reasons
  } else if summary.stuck > 0 {
    [Run { text: "{summary.stuck.with_commas()} STUCK", style: styles.alarm }] + reasons
  } else if stage.norm.unusual_above() is none {
    [Run { text: "learning {stage.norm.recent.size}/{stuck.min_samples}", style: styles.muted }]
  } else {
    [Run { text: "normal", style: styles.calm }]
  }
}

fn stuck_reasons(summary: Summary) -> List<Text> {
  // Each reason is given with its own count, if that isn't 0.
  claim result.size
    == (if summary.over_limit > 0 { 1 } else { 0 }) + (if summary.unusual > 0 { 1 } else { 0 })
  claim if summary.over_limit > 0 { result[0] == "{summary.over_limit.with_commas()} over limit" }
  claim if summary.unusual > 0 {
    result[result.size - 1] == "{summary.unusual.with_commas()} unusual"
  }

  var reasons = List<Text>()
  if summary.over_limit > 0 {
    reasons.push("{summary.over_limit.with_commas()} over limit")
  }

  if summary.unusual > 0 { reasons.push("{summary.unusual.with_commas()} unusual") }
  reasons
}

fn figures(stage: Stage, summary: Summary, now: Duration) {
  rates = stage.history.rates(now)
  backlog = stage.files.size.with_commas()
  if wording.trouble(stage, now) is none {
    figure("backlog", backlog, styles.strong)
  } else {
    figure("backlog", "was {backlog}", styles.doubt)
  }

  figure("arrived", stage.arrivals.with_commas())
  figure("  per min", rates.map(rate => rate.arrivals.to_fixed(1)) else "?", styles.muted)
  figure("departed", stage.departures.with_commas())
  figure("  per min", rates.map(rate => rate.departures.to_fixed(1)) else "?", styles.muted)
  figure("typical", wording.typical(stage))
  figure(
    "oldest",
    summary.by_wait.first().map(at => wording.wait(stage.files.value_at(at))) else "-",
  )
  figure("limit", stage.limit.map(wording.span) else "none")
}

fn longest_waiting(stage: Stage, summary: Summary) {
  ui.with_size(
    (_, rows) => for at in summary.by_wait.first_items(rows) {
      stay = stage.files.value_at(at)
      style = styles.of_verdict(stage.judge(stay))
      ui.row(gap: 1, () => {
        ui.label(stage.files.key_at(at), style: style, width: :fill)
        ui.label(wording.wait(stay), style: style, width: :fit)
      })
    }
  )
}

fn figure(name: Str, value: Str, style: Style = styles.plain) {
  ui.row(gap: 1, () => {
    ui.label(name, style: styles.muted, width: :fill)
    ui.label(value, style: style, width: :fit)
  })
}
