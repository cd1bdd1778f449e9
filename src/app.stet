// The state of the interface, and what the operator can do to it.
import ./journeys { JourneyId }
import ./report { Order, Report }
import ./search { Search }
import ./stage { Stage }

// A journey that was opened from Find keeps the search to go back to.
pub type Screen = overview | files | journey(JourneyId, Search?) | find(Search)

// The view is given a copy of this for each event, so whatever grows with the backlog is Frozen.
pub type App {
  pub readonly titles: List<Text>,
  pub readonly report: Frozen<Report>,
  pub readonly screen: Screen = :overview,
  pub readonly stage: Size = 0,  // the selected one
  pub readonly order: Order = :wait,
  pub readonly is_reversed: Bool = false,
  // The open stage's files as they're listed, by their positions in the stage, and the selected
  // row.
  pub readonly rows: Frozen<List<Size>> = Frozen.of([]),
  pub readonly row: Size = 0,
  pub readonly is_showing_help: Bool = false,
}
  claim @stage < @titles.size == @report.pipeline.stages.size

pub fn App.new(take titles: List<Text>, take first: Frozen<Report>) -> App {
  require 0 < titles.size == first.pipeline.stages.size

  App { titles, report: first }
}

// What every page calls a stage, as in "1 inbox".
pub fn App.numbered_title(self, stage: Size) -> Text { "{stage + 1} {@titles[stage]}" }

pub fn App.selected_stage(self) -> read Stage { @report.pipeline.stages[@stage] }

pub fn App.selected_file(self) -> Text? {
  @rows.get(@row).map(at => copy @selected_stage().files.key_at(at))
}

pub fn App.update(edit self, take latest: Frozen<Report>) {
  require latest.pipeline.stages.size == @titles.size

  if edit @screen is :find(search) {
    search.update(latest.pipeline)
    @report = latest
    return
  }

  if edit @screen is :journey(_, some(search)) { search.update(latest.pipeline) }

  // The selected file may have been renamed, so it's found again by its journey.
  selected = @selected_journey()
  @report = latest
  if @screen is :overview { return }
  @list_files(
    if selected is some(id) { @report.pipeline.journeys.name_in(id, @stage) } else { none }
  )
}

fn App.selected_journey(self) -> JourneyId? {
  name = try @selected_file()
  @report.pipeline.journeys.id_at(@stage, name) else panic("every file has a journey")
}

// Lists the selected stage's files, and selects `wanted`. If that has gone, the selection stays
// put.
fn App.list_files(edit self, wanted: Text?) {
  @rows = Frozen.of(@report.files_in_order(@stage, @order, @is_reversed))
  files = @selected_stage().files
  found = @rows.find_where(at => files.key_at(at) == wanted)
  @row = found else min(@row, max(@rows.size - 1, 0))
}

// Does nothing if there's no such stage.
pub fn App.select_stage(edit self, at: Int) {
  if not 0 <= at < @titles.size { return }
  @stage = at
  if @screen is not :overview { @open_stage() }
}

pub fn App.open_stage(edit self) {
  @screen = :files
  @row = 0
  @list_files(none)
}

pub fn App.select_row(edit self, row: Size) { @row = row }

// After a sort the operator wants to see what came out on top.
pub fn App.sort_by_next(edit self) {
  @order = Order.all[(Int(@order) + 1) % Order.all.size]
  @is_reversed = false
  @open_stage()
}

pub fn App.reverse_order(edit self) {
  @is_reversed = not @is_reversed
  @open_stage()
}

// Opens the next stuck file below the selection, or in a later stage, and wraps around at the end.
pub fn App.jump_to_stuck(edit self) {
  // It opens a stuck file if there's one anywhere, and otherwise does nothing.
  claim if @report.pipeline.stages.all(stage => report.stuck_in(stage) == 0) {
    identical(self, old self)
  } else {
    @screen is :files
      and @rows == @report.files_in_order(@stage, @order, @is_reversed)
      and report.is_stuck_at(@selected_stage(), @rows, @row)
  }

  // It's the next one, counting from the row below the selection.
  claim if @report.next_stuck(old @stage, (old self).next_row(), @order, @is_reversed)
      is some(next) {
    @stage == next.stage and @row == next.row
  }

  claim identical(self, App { ..old self, screen: @screen, stage: @stage, rows: @rows, row: @row })

  found = @report.next_stuck(@stage, @next_row(), @order, @is_reversed) else return
  (@screen, @stage, @rows, @row) = (:files, found.stage, Frozen.of(found.rows), found.row)
}

fn App.next_row(self) -> Size {
  if @screen is :overview { 0 } else { @row + 1 }
}

pub fn App.open_journey(edit self) {
  if @selected_journey() is some(id) { @screen = :journey(id, none) }
}

// The file is selected in its stage too, so that the keys go on from it as from any journey. One
// that has left comes after the stage's files, as it does in Find.
pub fn App.open_found_journey(edit self, take search: Search) {
  require if search.selected() is some(chosen) { chosen.stage < @titles.size }

  hit = search.selected() else return
  @stage = hit.stage
  @row = @selected_stage().files.size
  @list_files(
    if hit.has_left { none } else { @report.pipeline.journeys.name_in(hit.journey, @stage) }
  )
  @screen = :journey(hit.journey, search)
}

pub fn App.open_find(edit self) {
  @screen = :find(Search.new("", @report.pipeline))
  @rows = Frozen.of([])
}

// Does nothing unless the Find page is showing.
pub fn App.edit_search(edit self, change: fn(edit Search)) {
  if edit @screen is :find(search) { change(edit search) }
}

pub fn App.go_back(edit self) {
  if @screen is :journey(_, from) {
    @screen = if from is some(search) { :find(search) } else { :files }
    return
  }

  @screen = :overview
  @rows = Frozen.of([])
}

pub fn App.toggle_help(edit self) { @is_showing_help = not @is_showing_help }
