// The frame around each screen, and what each key does.
import extra/term_ui as ui
import extra/tui { Run }
import ./app { App }
import ./file_list
import ./find_page
import ./help
import ./journey_page
import ./overview
import ./styles
import ./wording

// This runs again after every key or timer, so it changes the state only inside a handler.
pub fn show(edit app: App, now: Duration) {
  // The timer's only job is to keep the ages on the screen fresh.
  _ = ui.every("clock", 1s)
  if app.report.pipeline.scans == 0 {
    ui.column(height: :fill, () => {
      ui.label("Reading the folders…", style: styles.muted)
      if app.screen is :find(search) { find_page.show(edit app, search, now) }
    })
  } else {
    header(app, now)
    match app.screen {
      :overview => overview.show(app, now)
      :files => file_list.show(edit app, now)
      :journey(id, _) => journey_page.show(app, id, now)
      :find(search) => find_page.show(edit app, search, now)
    }
  }

  keys(edit app)
  help.key_line(app)
  if app.is_showing_help { help.dialog(edit app) }
}

fn header(app: App, now: Duration) {
  pipeline = app.report.pipeline
  stuck = app.report.stuck_count()
  unread = pipeline.stages.count(stage => wording.trouble(stage, now) is not none)
  var runs: List<Run> = [Run { text: "spoolmon", style: styles.strong }]
  if stuck > 0 {
    runs.push(Run { text: "  {stuck.with_commas()} stuck", style: styles.alarm })
  }

  if unread > 0 {
    runs.push(Run { text: "  {unread} unreadable", style: styles.doubt })
  }

  pace = "  watched for {wording.span(now.round_down(1s))}"
    + " · scans every {wording.span(pipeline.stages[0].interval)}"
    + ", last {wording.ago(pipeline.scanned_at, now)}"
  runs.push(Run { text: pace, style: styles.muted })
  ui.styled_text(runs, wraps: false)
  if app.report.narration is some(story) { ui.label("demo: {story}", style: styles.accent) }
}

fn keys(edit app: App) {
  if app.screen is not :find(_) {
    if ui.is_pressed(:left) { app.select_stage(app.stage - 1) }
    if ui.is_pressed(:right) { app.select_stage(app.stage + 1) }
    if ui.is_pressed(:char('n')) { app.jump_to_stuck() }
    if ui.is_pressed(:char('/')) { app.open_find() }
  }

  for at, digit in "123456789".char_list() {
    if at < app.titles.size and ui.is_pressed(:char(digit)) {
      app.select_stage(at)
      app.open_stage()
    }
  }

  match app.screen {
    :overview => if ui.is_pressed(:enter) { app.open_stage() }
    :files => {
      if ui.is_pressed(:enter) { app.open_journey() }
      if ui.is_pressed(:char('s')) { app.sort_by_next() }
      if ui.is_pressed(:char('r')) { app.reverse_order() }
      if ui.is_pressed(:escape) { app.go_back() }
    }
    :journey(_, _) => if ui.is_pressed(:escape) { app.go_back() }
    :find(search) => {
      if ui.is_pressed(:enter) { app.open_found_journey(search) }
      if ui.is_pressed(:char('n')) { app.edit_search((edit open) => open.select_next_stuck()) }
      if ui.is_pressed(:char('/')) { app.edit_search((edit open) => open.resume_typing()) }
      if ui.is_pressed(:escape) { app.go_back() }
    }
  }

  if ui.is_pressed(:char('?')) { app.toggle_help() }
  if ui.is_pressed(:char('q')) { ui.quit() }
}
