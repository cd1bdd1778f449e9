// An open stage: what counts as stuck there, and a table of its files.
import extra/term_ui as ui
import ./app { App }
import ./report { Order }
import ./stage { Stage }
import ./styles
import ./wording

pub fn show(edit app: App, now: Duration) {
  title = app.numbered_title(app.stage)
  ui.panel(title, height: :fill, padding: (1, 0), () => {
    summary(app.selected_stage(), now)
    ui.separator()
    row = file_table(app)
    app.select_row(row)
  })
}

fn summary(stage: Stage, now: Duration) {
  if wording.trouble(stage, now) is some(trouble) {
    age = stage.read_at.map(at => " This is how it was {wording.ago(at, now)}.") else ""
    ui.text("CAN'T READ: {trouble}.{age}", style: styles.doubt)
  }

  if stage.read_at is none { return }
  ui.text(
    "{stage.files.size.with_commas()} waiting: {stage.found_at_start.with_commas()} at the start, "
      + "{stage.arrivals.with_commas()} arrived, {stage.departures.with_commas()} departed. "
      + "Typical wait: {wording.typical(stage)}."
  )
  ui.text(wording.unusual_rule(stage), style: styles.muted)
  ui.text(wording.limit_rule(stage), style: styles.muted)
  if not stage.ignored.is_empty() {
    ui.text("Ignored files, not counted: {stage.ignored.size.with_commas()}.", style: styles.muted)
  }

  if stage.skipped > 0 {
    ui.text(
      "Hidden files and subfolders, not counted: {stage.skipped.with_commas()}.",
      style: styles.muted,
    )
  }
}

fn heading(app: App, order: Order) -> Text {
  if order != app.order { return order.name }
  "{order.name} {if order.is_descending != app.is_reversed { "▼" } else { "▲" }}"
}

// Returns the selected row.
fn file_table(app: App) -> Size {
  stage = app.selected_stage()
  (name, wait, size) = (heading(app, :name), heading(app, :wait), heading(app, :size))
  columns = [
    ui.TableColumn { title: name },
    ui.TableColumn { title: wait, width: :fixed(8), align: :right },
    ui.TableColumn { title: size, width: :fixed(8), align: :right },
    ui.TableColumn { title: "stuck", width: :fixed(19) },
  ]

  ui.table_list("files", columns, app.rows.size, app.row, (row, column) => {
    stay = stage.files.value_at(app.rows[row])
    verdict = stage.judge(stay)
    style = styles.of_verdict(verdict)
    match column {
      0 => ui.label(stage.files.key_at(app.rows[row]), style: style)
      1 => ui.label(wording.wait(stay), style: style, align: :right)
      2 => ui.label(wording.bytes(stay.facts.size), style: style, align: :right)
      else => ui.label(wording.reason(verdict), style: style)
    }
  })
}
