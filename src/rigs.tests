// Runs the view with no terminal, for tests to scan, press keys and read the screen.
import extra/term_ui as ui
import ./app { App }
import ./pipeline { Pipeline }
import ./readings { Reading }
import ./report { Report }
import ./samples { patterns, readings_of }
import ./stage { Stage }
import ./view

pub data Rig { known: Pipeline, app: App, session: ui.Session, highlighted: Text = "" }

// Takes each stage's title and limit.
pub fn Rig.of(stages: [(Str, Duration?)], size: (Int, Int) = (80, 24), ignore: Str = "") -> Rig {
  known = Pipeline.new(stages.map(((_, limit)) => Stage.new(2s, limit, patterns(ignore))))
  app = App.new(stages.map(((title, _)) => copy title), Frozen.of(Report.new(known)))
  Rig { known, app, session: ui.Session.new(size) }
}

// Three stages, each with a limit of 9s.
pub fn Rig.new(scans: [Str], size: (Int, Int) = (80, 24)) -> Rig {
  var rig = Rig.of([("inbox", 9s), ("convert", 9s), ("outbox", 9s)], size)
  rig.scan(scans)
  rig
}

// Two stages, which were empty at the first scan, on a screen that's wide enough for any doubt.
pub fn inbox_and_done(scans: [Str]) -> Rig {
  var rig = Rig.of([("inbox", none), ("done", none)], size: (120, 30))
  rig.scan(["|"])
  rig.scan(scans)
  rig
}

// The scans are written as for `samples.readings_of`.
pub fn Rig.scan(edit self, scans: [Str]) {
  for each_scan in scans { @scan_at(2s * @known.scans, each_scan) }
}

pub fn Rig.scan_at(edit self, now: Duration, scan: Str) { @observe(now, readings_of(now, scan)) }

pub fn Rig.observe(edit self, now: Duration, scan: [Reading?]) {
  @known.observe(now, scan)
  @app.update(Frozen.of(Report.new(@known)))
}

// Returns the screen after these keys, with each run of spaces as one.
pub fn Rig.press(edit self, keys: Str) -> Text {
  @session.send_keys(keys, uses_alt: false)
  now = @known.scanned_at
  var app = copy @app
  frame =
    @session.render((edit provider) => with ui.View = edit provider { view.show(edit app, now) })
  @app = app
  @highlighted = ui.highlighted_text(frame)
  frame.text().lines().map(line => line.words().list().join(" ")).join("\n")
}

// The rows of Find's table, as they're drawn.
pub fn rows_of(screen: Str) -> List<Text> {
  (_, some(table)) = screen.cut_text("name stage wait state │\n") else return []
  table.lines()
    .filter(line => line.starts_with("│"))
    .map(line => copy line.trim_prefix("│").trim_suffix("│").trim())
    .filter(line => not line.is_empty())
}

// The rows that Find lists for the text, each with just its mark, its name and its stage.
pub fn Rig.found(edit self, text: Str) -> List<Text> {
  screen = @press("/{text}\r")
  _ = @press(escape)
  rows_of(screen)
    .map(row => row.words().list()[..if row.starts_with("? ") { 4 } else { 3 }].join(" "))
}

// The page of the journey in that row of Find's.
pub fn Rig.journey(edit self, text: Str, row: Size = 0) -> Text {
  page = @press("/{text}\r{down.repeat(row)}\r")
  for _ in 0..2 { _ = @press(escape) }
  page
}

pub const left = "\x1b[D"
pub const right = "\x1b[C"
pub const down = "\x1b[B"
pub const escape = "\x1b"
