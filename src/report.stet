// What the screen shows of one scan. It's worked out once, and not for each frame.
import ./pipeline { Pipeline }
import ./stage { Stage }

// A file that's both over the limit and unusual is in both of those counts, and once in `stuck`.
pub data Summary {
  by_wait: List<Size>,  // positions in the stage's files, with the longest wait first
  stuck: Int,
  over_limit: Int,
  unusual: Int,
}

pub type Report { pub readonly pipeline: Pipeline, pub readonly summaries: List<Summary> }

pub fn Report.new(take pipeline: Pipeline) -> Report {
  Report { summaries: pipeline.stages.map(summarize), pipeline }
}

pub fn Report.stuck_count(self) -> Int { @summaries.sum(summary => summary.stuck) }

fn summarize(stage: Stage) -> Summary {
  var by_wait: List<Size> = List.filled_by(stage.files.size, at => at)
  by_wait.sort_by(at => (stage.files.value_at(at).first_seen, stage.files.key_at(at)[..]))
  verdicts = stage.files.map((_, stay) => stage.judge(stay))
  Summary {
    by_wait,
    stuck: verdicts.count(verdict => verdict.is_stuck),
    over_limit: verdicts.count(verdict => verdict.is_over_limit),
    unusual: verdicts.count(verdict => verdict.is_unusual),
  }
}
