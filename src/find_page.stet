// The Find page: the text, each stage's totals, and a table of the files that match.
import extra/term_ui as ui
import extra/tui { Run }
import ./app { App }
import ./hits { Hit, Totals }
import ./journey_doubts
import ./pipeline { Pipeline }
import ./search { Search }
import ./stage { Stage }
import ./styles
import ./wording

const max_stage_width = 16

pub fn show(edit app: App, search: Search, now: Duration) {
  ui.panel("Find", height: :fill, padding: (1, 0), () => {
    text_line(edit app, search)
    summary(app, search, now)
    ui.separator()
    if search.rows.is_empty() {
      ui.text("No matching file seen.")
    } else {
      row = hit_table(app, search, now)
      if row != search.row { app.edit_search((edit open) => open.select_row(row)) }
    }
  })
}

// While the input is there, it takes every printable key before any shortcut can.
fn text_line(edit app: App, search: Search) {
  ui.row(gap: 1, () => {
    ui.label("Name:", style: styles.muted, width: :fit)
    if search.is_typing {
      var text = copy search.text
      is_entered = ui.text_input("text", edit text)
      if text != search.text { app.edit_search((edit open) => open.retype(text)) }
      if is_entered { app.edit_search((edit open) => open.end_typing()) }
    } else {
      ui.label(search.text, style: styles.strong, width: :fill)
    }
  })
}

fn stage_width(app: App) -> ui.Length {
  var widest = tui.display_width("stage")
  for at in 0..app.titles.size {
    widest = max(widest, tui.display_width(app.numbered_title(at)))
  }

  :fixed(min(widest, max_stage_width))
}

fn summary(app: App, search: Search, now: Duration) {
  count = search.rows.size
  pipeline = app.report.pipeline
  rows = "{count.with_commas()} {if count == 1 { "row" } else { "rows" }}."
  var runs: List<Run> = [Run { text: rows, style: styles.plain }]
  if pipeline.journeys.has_forgotten_any() {
    warning = " Some journeys are forgotten, so older files may be missing."
    runs.push(Run { text: warning, style: styles.doubt })
  }

  ui.styled_text(runs)
  if pipeline.stages.any(stage => not stage.ignore.is_empty()) {
    ui.text("Ignored files aren't searched.", style: styles.muted)
  }

  width = stage_width(app)
  for at, totals in search.totals {
    ui.row(gap: 2, () => {
      ui.label(app.numbered_title(at), width: width)
      ui.styled_text(stage_line(pipeline.stages[at], totals, now), wraps: false, width: :fill)
    })
  }
}

fn stage_line(stage: Stage, totals: Totals, now: Duration) -> List<Run> {
  var runs: List<Run> = if stage.read_at is none {
    [Run { text: "not read yet", style: styles.doubt }]
  } else {
    figures(totals)
  }

  if wording.trouble(stage, now) is some(trouble) {
    runs.push(Run { text: "  CAN'T READ: {trouble}", style: styles.doubt })
  }

  runs
}

fn figures(totals: Totals) -> List<Run> {
  [
    Run { text: "{totals.there.with_commas()} there, ", style: styles.plain },
    Run {
      text: "{totals.stuck.with_commas()} stuck",
      style: if totals.stuck > 0 { styles.alarm } else { styles.plain },
    },
    Run { text: ", {totals.left.with_commas()} left", style: styles.plain },
  ]
}

// Returns the selected row. The table never has the focus, so Tab can't take it from the input.
fn hit_table(app: App, search: Search, now: Duration) -> Size {
  pipeline = app.report.pipeline
  columns = [
    ui.TableColumn { title: "", width: :fixed(1) },
    ui.TableColumn { title: "name" },
    ui.TableColumn { title: "stage", width: stage_width(app) },
    ui.TableColumn { title: "wait", width: :fixed(8), align: :right },
    ui.TableColumn { title: "state", width: :fit },
  ]

  ui.table_list(
    "hits",
    columns,
    search.rows.size,
    search.row,
    takes_focus: false,
    (row, column) => {
      hit = search.rows[row]
      style = if hit.has_left { styles.muted } else { styles.of_verdict(hit.verdict) }
      match column {
        0 => ui.label(doubt_mark(hit, pipeline), style: styles.doubt)
        1 => ui.label(hits.step_of(hit, pipeline).name, style: style)
        2 => ui.label(app.numbered_title(hit.stage), style: style)
        3 => ui.label(wait(hit, pipeline), style: style, align: :right)
        else => ui.label(state(hit, pipeline, now), style: style)
      }
    },
  )
}

fn doubt_mark(hit: Hit, pipeline: Pipeline) -> Text {
  journey = pipeline.journeys.by_id[hit.journey]
  if journey_doubts.of(journey, pipeline.stages).is_empty() { "" } else { "?" }
}

fn wait(hit: Hit, pipeline: Pipeline) -> Text {
  if hit.has_left { return "" }
  wording.wait(pipeline.stages[hit.stage].files[hits.step_of(hit, pipeline).name])
}

fn state(hit: Hit, pipeline: Pipeline, now: Duration) -> Text {
  if hits.step_of(hit, pipeline).departure is some(left) { return wording.left_ago(left, now) }
  reason = wording.reason(hit.verdict)
  if wording.trouble(pipeline.stages[hit.stage], now) is none { return reason }
  if reason.is_empty() { "unread" } else { "unread, {reason}" }
}
