// The line of keys at the bottom of the screen, and the page that explains its marks.
import extra/term_ui as ui
import extra/tui { Run }
import ./app { App }
import ./styles

const meanings: List<(Text, Text)> = [
  ("≥5m", "At least that long. The file's arrival wasn't seen."),
  ("~5m", "An estimate, from files seen both to arrive and to leave."),
  ("unusual", "Over 3 times as long as 3 in 4 recent files waited there."),
  ("over limit", "Longer than the --limit that you set."),
  ("learning", "Too few files have been timed to say what's unusual."),
  ("was 12", "The backlog when the folder could last be read."),
  ("▂▅█ . ?", "The backlog over time. A dot is empty, and ? is unread."),
  ("←→ 1-9", "Choose a stage, or open one by its number."),
  ("↑↓", "Choose a file. PgUp, PgDn, Home and End work too."),
  ("/", "Find files by part of any step's name. * matches anything."),
  ("left", "In Find, it left that stage and wasn't seen to go further."),
  ("? a.csv", "In Find, its journey has a doubt, which Enter shows."),
  ("unread", "In Find, it was there when its folder could last be read."),
]

pub fn key_line(app: App) {
  keys = keys_of(app)
  ui.with_size(height: :fixed(1), (width, _) => {
    roomy = spaced(keys, "  ")
    ui.styled_text(
      if tui.row_width(roomy) <= width { roomy } else { spaced(keys, " ") },
      wraps: false,
    )
  })
}

fn keys_of(app: App) -> List<(Str, Str)> {
  var keys: List<(Str, Str)> = match app.screen {
    :overview => [("/", "find"), ("←→", "stage"), ("enter", "open")]
    :files => [
      ("/", "find"),
      ("enter", "journey"),
      ("s", "sort"),
      ("r", "reverse"),
      ("esc", "back"),
    ]
    :journey(_, _) => [("/", "find"), ("esc", "back")]
    :find(search) if search.is_typing =>
      return [("*", "anything"), ("enter", "done"), ("esc", "close")]
    :find(_) => [("/", "type"), ("enter", "journey"), ("esc", "close")]
  }

  has_stuck = if app.screen is :find(search) {
    search.totals.any(totals => totals.stuck > 0)
  } else {
    app.report.stuck_count() > 0
  }

  keys.push(("n", if has_stuck { "next stuck" } else { "(none stuck)" }))
  keys.append([("?", "help"), ("q", "quit")])
  keys
}

fn spaced(keys: [(Str, Str)], gap: Str) -> List<Run> {
  var runs = List<Run>()
  for (key, action) in keys {
    if not runs.is_empty() { runs.push(Run { text: gap, style: styles.muted }) }
    runs.push(Run { text: key, style: styles.strong })
    runs.push(Run { text: " {action}", style: styles.muted })
  }

  runs
}

pub fn dialog(edit app: App) {
  ui.dialog("help", "Help (esc closes it)", width: :at_most(76), () => {
    for (mark, meaning) in meanings {
      ui.row(gap: 1, () => {
        ui.label(mark, style: styles.strong, width: :fixed(11))
        ui.text(meaning, width: :fill)
      })
    }

    if ui.is_pressed(:escape) or ui.is_pressed(:char('?')) { app.toggle_help() }
    if ui.is_pressed(:char('q')) { ui.quit() }
  })
}
