// A stage's backlog over time, with the latest on the right.
import extra/term_ui as ui
import extra/tui { Frame }
import ./history { History }
import ./styles
import ./wording

const eighths: [Str; 9] = [" ", "▁", "▂", "▃", "▄", "▅", "▆", "▇", "█"]

// A backlog of one or two shouldn't fill the graph, and look like a jam.
const min_scale = 8

// Draws `rows` rows of bars, and one below them that gives their scale.
pub fn show(past: History, now: Duration, rows: Size) {
  ui.with_size(height: :fixed(rows + 1), (width, _) => {
    backlogs = past.backlogs(now, width)
    peak = backlogs.filter_map(backlog => backlog).max()
    ui.canvas((edit frame) => draw(edit frame, backlogs, max(peak else 0, min_scale)))
    ui.row(() => {
      ui.label("{wording.span(past.bar_time * width)} ago", style: styles.muted, width: :fill)
      ui.label(
        "peak {peak.map(size => size.with_commas()) else "?"}",
        style: styles.muted,
        width: :fit,
      )
    })
  })
}

// An empty folder is a dot, and a time without a reading is a question mark.
fn draw(edit frame: Frame, backlogs: [Size?], scale: Int) {
  bottom = frame.rows - 1
  for at, backlog in backlogs {
    column = frame.columns - backlogs.size + at
    match backlog {
      none => frame.put(column, bottom, "?", styles.doubt)
      some(0) => frame.put(column, bottom, ".", styles.muted)
      some(size) => {
        height = (size * frame.rows * 8).ceil_div(scale)
        for level in 0..height.ceil_div(8) {
          frame.put(column, bottom - level, eighths[min(height - level * 8, 8)], styles.accent)
        }
      }
    }
  }
}

test "empty and unknown look different, and the smallest backlog shows" {
  var frame = Frame.new((7, 2))
  draw(edit frame, [0, none, 1, 50, 75, 100], 100)
  expect frame.text().lines() == ["     ▄█", " .?▁███"]
}
