// The state of the Find page: its text, its rows and their totals, and the selection.
import ./hits { Hit, Totals }
import ./pattern { Pattern }
import ./pipeline { Pipeline }

pub type Search {
  pub readonly text: Text,
  pub readonly is_typing: Bool = true,
  pub readonly rows: Frozen<List<Hit>>,
  pub readonly totals: List<Totals>,  // for each stage
  pub readonly row: Size = 0,         // the selected one
}

pub fn Search.new(take text: Text, pipeline: Pipeline) -> Search {
  rows = hits.matching(pipeline, Pattern.new(text))
  totals = List.filled_by(pipeline.stages.size, stage => hits.totals_in(stage, rows))
  Search { text, rows: Frozen.of(rows), totals }
}

pub fn Search.selected(self) -> read Hit? { @rows.get(@row) }

// The selection stays with its file. If that's no longer listed, it keeps its place.
pub fn Search.update(edit self, latest: Pipeline) {
  fresh = Search.new(@text, latest)
  found = if @selected() is some(hit) { row_now(hit, fresh.rows) } else { none }
  row = found else min(@row, max(fresh.rows.size - 1, 0))
  self = Search { ..fresh, is_typing: @is_typing, row }
}

// Of its journey's rows, the one in the same stage, or else the next along, or else the furthest.
fn row_now(before: Hit, rows: [Hit]) -> Size? {
  rows.find_where(hit => hit.journey == before.journey and hit.stage >= before.stage)
    else rows.find_last_where(hit => hit.journey == before.journey)
}

pub fn Search.select_row(edit self, row: Size) {
  if not @is_typing { @row = row }
}

// Wraps around at the end.
pub fn Search.select_next_stuck(edit self) {
  below = min(@row + 1, @rows.size)
  next = @rows[below..].find_where(hit => hit.verdict.is_stuck).map(later => below + later)
  @row = next else @rows.find_where(hit => hit.verdict.is_stuck) else return
}

pub fn Search.resume_typing(edit self) { @is_typing = true }

pub fn Search.end_typing(edit self) { (@is_typing, @row) = (false, 0) }
