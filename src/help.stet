// The line of keys at the bottom of the screen, and the page that explains its marks.
import extra/term_ui as ui
import extra/tui { Run }
import ./app { App }
import ./styles

const meanings: List<(Text, Text)> = [
  ("≥5m", "At least that long. The file's arrival wasn't seen."),
  ("~5m", "An estimate, from files seen both to arrive and to leave."),
  ("unusual", "Over 3 times as long as 3 in 4 recent files waited there."),
  ("over limit", "Longer than the --limit that you set."),
  ("learning", "Too few files have been timed to say what's unusual."),
  ("was 12", "The backlog when the folder could last be read."),
  ("▂▅█ . ?", "The backlog over time. A dot is empty, and ? is unread."),
  ("←→ 1-9", "Choose a stage, or open one by its number."),
  ("↑↓", "Choose a file. PgUp, PgDn, Home and End work too."),
]

pub fn key_line(app: App) {
  var keys: List<(Str, Str)> = match app.screen {
    :overview => [("←→", "stage"), ("enter", "open")]
    :files => [("enter", "journey"), ("s", "sort"), ("r", "reverse"), ("esc", "back")]
    :journey(_, _) | :find(_) => [("esc", "back")]
  }

  keys.push(("n", if app.report.stuck_count() > 0 { "next stuck" } else { "(none stuck)" }))
  keys.append([("?", "help"), ("q", "quit")])
  runs = keys.flat_map(((key, action)) => [
    Run { text: key, style: styles.strong },
    Run { text: " {action}  ", style: styles.muted },
  ])
  ui.styled_text(runs, wraps: false)
}

pub fn dialog(edit app: App) {
  ui.dialog("help", "Help (esc closes it)", width: :at_most(76), () => {
    for (mark, meaning) in meanings {
      ui.row(gap: 1, () => {
        ui.label(mark, style: styles.strong, width: :fixed(11))
        ui.text(meaning, width: :fill)
      })
    }

    if ui.is_pressed(:escape) or ui.is_pressed(:char('?')) { app.toggle_help() }
    if ui.is_pressed(:char('q')) { ui.quit() }
  })
}
