// The state of the interface, and what the operator can do to it.
import ./journeys { JourneyId }
import ./report { Order, Report }
import ./stage { Stage }

pub type Screen = overview | files | journey(JourneyId)

// The view is given a copy of this for each event, so whatever grows with the backlog is Frozen.
pub type App {
  pub readonly titles: List<Text>,
  pub readonly report: Frozen<Report>,
  pub readonly screen: Screen = :overview,
  pub readonly stage: Size = 0,  // the selected one
  pub readonly order: Order = :wait,
  pub readonly is_reversed: Bool = false,
  // The open stage's files as they're listed, by their positions in the stage, and the selected
  // row.
  pub readonly rows: Frozen<List<Size>> = Frozen.of([]),
  pub readonly row: Size = 0,
  pub readonly is_showing_help: Bool = false,
}

pub fn App.new(take titles: List<Text>, take first: Frozen<Report>) -> App {
  require 0 < titles.size == first.pipeline.stages.size

  App { titles, report: first }
}

pub fn App.selected_stage(self) -> read Stage { @report.pipeline.stages[@stage] }

pub fn App.selected_file(self) -> Text? {
  @rows.get(@row).map(at => copy @selected_stage().files.key_at(at))
}

pub fn App.update(edit self, take latest: Frozen<Report>) {
  selected = @selected_file()
  @report = latest
  if @screen is not :overview { @list_files(selected) }
}

// Lists the selected stage's files, and selects `wanted`. If that has gone, the selection stays
// put.
fn App.list_files(edit self, wanted: Text?) {
  @rows = Frozen.of(@report.files_in_order(@stage, @order, @is_reversed))
  files = @selected_stage().files
  found = @rows.find_where(at => files.key_at(at) == wanted)
  @row = found else min(@row, max(@rows.size - 1, 0))
}

// Does nothing if there's no such stage.
pub fn App.select_stage(edit self, at: Int) {
  if not 0 <= at < @titles.size { return }
  @stage = at
  if @screen is not :overview { @open_stage() }
}

pub fn App.open_stage(edit self) {
  @screen = :files
  @row = 0
  @list_files(none)
}

pub fn App.select_row(edit self, row: Size) { @row = row }

// After a sort the operator wants to see what came out on top.
pub fn App.sort_by_next(edit self) {
  @order = Order.all[(Int(@order) + 1) % Order.all.size]
  @is_reversed = false
  @open_stage()
}

pub fn App.reverse_order(edit self) {
  @is_reversed = not @is_reversed
  @open_stage()
}

// Opens the next stuck file below the selection, or in a later stage, and wraps around at the end.
pub fn App.jump_to_stuck(edit self) {
  count = @titles.size
  for offset in 0..=count {
    at = (@stage + offset) % count
    if @report.summaries[at].stuck == 0 { continue }

    stage = @report.pipeline.stages[at]
    rows = @report.files_in_order(at, @order, @is_reversed)
    from = if offset == 0 and @screen is not :overview { @row + 1 } else { 0 }
    found = rows[from..].find_where(file => stage.judge(stage.files.value_at(file)).is_stuck)
    if found is some(below) {
      (@screen, @stage, @rows, @row) = (:files, at, Frozen.of(rows), from + below)
      return
    }
  }
}

pub fn App.open_journey(edit self) {
  name = @selected_file() else return
  id = @report.pipeline.journeys.id_at(@stage, name) else panic("every file has a journey")
  @screen = :journey(id)
}

pub fn App.go_back(edit self) {
  if @screen is :journey(_) {
    @screen = :files
    return
  }

  @screen = :overview
  @rows = Frozen.of([])
}

pub fn App.toggle_help(edit self) { @is_showing_help = not @is_showing_help }
