// The state of the interface, and what the operator can do to it.
import ./report { Report }

pub type App {
  pub readonly titles: List<Text>,
  pub readonly report: Frozen<Report>,
  pub readonly stage: Size = 0,  // the selected one
}

pub fn App.new(take titles: List<Text>, take first: Frozen<Report>) -> App {
  require 0 < titles.size == first.pipeline.stages.size

  App { titles, report: first }
}

pub fn App.update(edit self, take latest: Frozen<Report>) { @report = latest }

// Does nothing if there's no such stage.
pub fn App.select_stage(edit self, at: Int) {
  if 0 <= at < @titles.size { @stage = at }
}
