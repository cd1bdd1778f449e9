// What the screen shows of one scan. It's worked out once, and not for each frame.
import ./pipeline { Pipeline }
import ./stage { Stage }

// A file that's both over the limit and unusual is in both of those counts, and once in `stuck`.
pub data Summary {
  by_wait: List<Size>,  // positions in the stage's files, with the longest wait first
  stuck: Int,
  over_limit: Int,
  unusual: Int,
}

pub type Report {
  pub readonly pipeline: Pipeline,
  pub readonly summaries: List<Summary>,
  pub readonly narration: Text?,  // what the demo is really doing
}
  // Each stage's counts are those of its files' verdicts.
  claim @summaries.size == @pipeline.stages.size
  claim every at in 0..@summaries.size { sums_up(@summaries[at], @pipeline.stages[at]) }

pub spec fn sums_up(summary: Summary, stage: Stage) -> Bool {
  summary.stuck == stuck_in(stage)
    and summary.over_limit == stage.files.count((_, stay) => stage.judge(stay).is_over_limit)
    and summary.unusual == stage.files.count((_, stay) => stage.judge(stay).is_unusual)
    and lists_each_file_once(summary.by_wait, stage)
}

pub spec fn stuck_in(stage: Stage) -> Int {
  stage.files.count((_, stay) => stage.judge(stay).is_stuck)
}

pub spec fn lists_each_file_once(rows: [Size], stage: Stage) -> Bool {
  rows.size == stage.files.size
    and (every at in rows { at < stage.files.size })
    and every at in 0..stage.files.size { rows.has(at) }
}

pub fn Report.new(take pipeline: Pipeline, take narration: Text? = none) -> Report {
  Report { summaries: pipeline.stages.map(summarize), pipeline, narration }
}

pub fn Report.stuck_count(self) -> Int {
  claim result == @pipeline.stages.sum(stage => stuck_in(stage))

  @summaries.sum(summary => summary.stuck)
}

pub table Order | is_descending: Bool {
  wait          | true
  name          | false
  size          | true
}

// Returns positions in that stage's files. Ties go to the longer wait, and then by name.
pub fn Report.files_in_order(self, stage: Size, order: Order, is_reversed: Bool) -> List<Size> {
  require stage < @pipeline.stages.size
  claim lists_each_file_once(result, @pipeline.stages[stage])

  files = @pipeline.stages[stage].files
  var rows = copy @summaries[stage].by_wait
  match order {
    :wait => {}
    :name => rows.sort_by(at => files.key_at(at)[..])
    :size => rows.sort_by_int(at => -files.value_at(at).facts.size)
  }

  if is_reversed { rows.reverse() }
  rows
}

fn summarize(stage: Stage) -> Summary {
  claim sums_up(result, stage)

  // Nothing is stuck without a reason, and no reason is given for a file that isn't.
  claim max(result.over_limit, result.unusual) <= result.stuck <= result.over_limit + result.unusual

  var by_wait: List<Size> = List.filled_by(stage.files.size, at => at)
  by_wait.sort_by(at => (stage.files.value_at(at).first_seen, stage.files.key_at(at)[..]))
  verdicts = stage.files.map((_, stay) => stage.judge(stay))
  Summary {
    by_wait,
    stuck: verdicts.count(verdict => verdict.is_stuck),
    over_limit: verdicts.count(verdict => verdict.is_over_limit),
    unusual: verdicts.count(verdict => verdict.is_unusual),
  }
}
