// The state of the Find page: its text, its rows and their totals, and the selection.
import ./hits { Hit, Totals }
import ./pattern { Pattern }
import ./pipeline { Pipeline }

pub type Search {
  pub readonly text: Text,
  pub readonly is_typing: Bool = true,
  pub readonly rows: Frozen<List<Hit>>,
  pub readonly totals: List<Totals>,  // for each stage
  pub readonly row: Size = 0,         // the selected one
}

pub fn Search.new(take text: Text, pipeline: Pipeline) -> Search {
  rows = hits.matching(pipeline, Pattern.new(text))
  totals = List.filled_by(pipeline.stages.size, stage => hits.totals_in(stage, rows))
  Search { text, rows: Frozen.of(rows), totals }
}

pub fn Search.update(edit self, latest: Pipeline) {
  self = Search { ..Search.new(@text, latest), is_typing: @is_typing }
}

pub fn Search.resume_typing(edit self) { @is_typing = true }

pub fn Search.end_typing(edit self) { (@is_typing, @row) = (false, 0) }
