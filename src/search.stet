// The state of the Find page: its text, its rows and their totals, and the selection.
import ./hits { Entry, Hit, Totals }
import ./pattern { Pattern }
import ./pipeline { Pipeline }

pub type Search {
  catalog: Frozen<List<Entry>>,
  pub readonly text: Text,
  pub readonly is_typing: Bool = true,
  pub readonly rows: Frozen<List<Hit>>,
  pub readonly totals: List<Totals>,  // for each stage
  pub readonly row: Size = 0,         // the selected one
}
  claim every stage, totals in @totals { hits.adds_up(totals, stage, @rows) }

pub fn Search.new(take text: Text, pipeline: Pipeline) -> Search {
  look_up(text, Frozen.of(hits.catalog(pipeline)), pipeline.stages.size)
}

pub fn Search.retype(edit self, take text: Text) { self = look_up(text, @catalog, @totals.size) }

fn look_up(take text: Text, take catalog: Frozen<List<Entry>>, stage_count: Size) -> Search {
  rows = hits.matching(catalog, Pattern.new(text))
  totals = List.filled_by(stage_count, stage => hits.totals_in(stage, rows))
  Search { catalog, text, rows: Frozen.of(rows), totals }
}

pub fn Search.selected(self) -> read Hit? { @rows.get(@row) }

// The selection stays with its file. If that's no longer listed, it keeps its place.
pub fn Search.update(edit self, latest: Pipeline) {
  claim @text == old @text and @is_typing == old @is_typing
  claim @row < @rows.size or @rows.is_empty()

  // It never jumps to another file while its own is listed.
  claim if (old self).selected() is some(before)
      and @rows.any(hit => hit.journey == before.journey) {
    @rows[@row].journey == before.journey
  }

  fresh = Search.new(@text, latest)
  found = if @selected() is some(hit) { row_now(hit, fresh.rows) } else { none }
  row = found else min(@row, max(fresh.rows.size - 1, 0))
  self = Search { ..fresh, is_typing: @is_typing, row }
}

// Of its journey's rows, the one in the same stage, or else the next along, or else the furthest.
fn row_now(before: Hit, rows: [Hit]) -> Size? {
  rows.find_where(hit => hit.journey == before.journey and hit.stage >= before.stage)
    else rows.find_last_where(hit => hit.journey == before.journey)
}

pub fn Search.select_row(edit self, row: Size) {
  if not @is_typing { @row = row }
}

// Wraps around at the end.
pub fn Search.select_next_stuck(edit self) {
  claim identical(self, Search { ..old self, row: @row })
  claim if @rows.any(hit => hit.verdict.is_stuck) {
    @row < @rows.size and @rows[@row].verdict.is_stuck
  } else {
    @row == old @row
  }

  // It passes over no stuck row on the way.
  claim every at, hit in @rows {
    is_passed = if old @row < @row { old @row < at < @row } else { at > old @row or at < @row }
    not (is_passed and hit.verdict.is_stuck)
  }

  below = min(@row + 1, @rows.size)
  next = @rows[below..].find_where(hit => hit.verdict.is_stuck).map(later => below + later)
  @row = next else @rows.find_where(hit => hit.verdict.is_stuck) else return
}

pub fn Search.resume_typing(edit self) { @is_typing = true }

pub fn Search.end_typing(edit self) { (@is_typing, @row) = (false, 0) }
