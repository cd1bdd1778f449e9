// What the screen shows of one scan. It's worked out once, and not for each frame.
import ./pipeline { Pipeline }
import ./stage { Stage }

// A file that's both over the limit and unusual is in both of those counts, and once in `stuck`.
pub data Summary {
  by_wait: List<Size>,  // positions in the stage's files, with the longest wait first
  stuck: Int,
  over_limit: Int,
  unusual: Int,
}

pub type Report {
  pub readonly pipeline: Pipeline,
  pub readonly summaries: List<Summary>,
  pub readonly narration: Text?,  // what the demo is really doing
}
  // Each stage's counts are those of its files' verdicts.
  claim @summaries.size == @pipeline.stages.size
  claim every at in 0..@summaries.size { sums_up(@summaries[at], @pipeline.stages[at]) }

pub spec fn sums_up(summary: Summary, stage: Stage) -> Bool {
  summary.stuck == stuck_in(stage)
    and summary.over_limit == stage.files.count((_, stay) => stage.judge(stay).is_over_limit)
    and summary.unusual == stage.files.count((_, stay) => stage.judge(stay).is_unusual)
    and lists_each_file_once(summary.by_wait, stage)
}

pub spec fn stuck_in(stage: Stage) -> Int {
  stage.files.count((_, stay) => stage.judge(stay).is_stuck)
}

pub spec fn lists_each_file_once(rows: [Size], stage: Stage) -> Bool {
  rows.size == stage.files.size
    and (every at in rows { at < stage.files.size })
    and every at in 0..stage.files.size { rows.has(at) }
}

pub fn Report.new(take pipeline: Pipeline, take narration: Text? = none) -> Report {
  Report { summaries: pipeline.stages.map(summarize), pipeline, narration }
}

pub fn Report.stuck_count(self) -> Int {
  claim result == @pipeline.stages.sum(stage => stuck_in(stage))

  @summaries.sum(summary => summary.stuck)
}

pub table Order | is_descending: Bool {
  wait          | true
  name          | false
  size          | true
}

// Returns positions in that stage's files. Ties go to the longer wait, and then by name.
pub fn Report.files_in_order(self, stage: Size, order: Order, is_reversed: Bool) -> List<Size> {
  require stage < @pipeline.stages.size
  claim lists_each_file_once(result, @pipeline.stages[stage])

  files = @pipeline.stages[stage].files
  var rows = copy @summaries[stage].by_wait
  match order {
    :wait => {}
    :name => rows.sort_by(at => files.key_at(at)[..])
    :size => rows.sort_by_int(at => -files.value_at(at).facts.size)
  }

  if is_reversed { rows.reverse() }
  rows
}

// A file, by its row among a stage's files as they're listed.
pub data Found { stage: Size, rows: List<Size>, row: Size }

// Searches the stage from row `from`, then the later stages, the earlier ones, and its own top.
pub fn Report.next_stuck(self, stage: Size, from: Size, order: Order, is_reversed: Bool) -> Found? {
  require stage < @pipeline.stages.size
  claim (result is none) == @pipeline.stages.all(other => stuck_in(other) == 0)
  claim if result is some(found) {
    found.stage < @pipeline.stages.size
      and found.rows == @files_in_order(found.stage, order, is_reversed)
      and is_stuck_at(@pipeline.stages[found.stage], found.rows, found.row)
  }

  // It passes over no stuck file on the way.
  claim if result is some(found) {
    own_rows = @files_in_order(stage, order, is_reversed)
    if found.stage == stage and found.row >= from {
      is_clear(@pipeline.stages[stage], own_rows, from, found.row)
    } else {
      is_clear(@pipeline.stages[stage], own_rows, from, own_rows.size)
        and is_clear(@pipeline.stages[found.stage], found.rows, 0, found.row)
        and every at, other in @pipeline.stages {
          if is_on_the_way(at, stage, found.stage) { stuck_in(other) == 0 }
        }
    }
  }

  if @first_stuck(stage, from, order, is_reversed) is some(below) { return below }
  has_stuck = @summaries.map(summary => summary.stuck > 0)
  next =
    has_stuck[stage + 1..].find(true).map(later => stage + 1 + later) else try has_stuck.find(true)
  @first_stuck(next, 0, order, is_reversed)
}

fn Report.first_stuck(self, at: Size, from: Size, order: Order, is_reversed: Bool) -> Found? {
  require at < @pipeline.stages.size
  claim if result is some(found) {
    found.stage == at
      and found.rows == @files_in_order(at, order, is_reversed)
      and found.row >= from
      and stuck_in(@pipeline.stages[at]) > 0
      and is_stuck_at(@pipeline.stages[at], found.rows, found.row)
      and is_clear(@pipeline.stages[at], found.rows, from, found.row)
  } else {
    rows = @files_in_order(at, order, is_reversed)
    is_clear(@pipeline.stages[at], rows, from, rows.size)
      and (from > 0 or stuck_in(@pipeline.stages[at]) == 0)
  }

  if @summaries[at].stuck == 0 { return none }
  stage = @pipeline.stages[at]
  rows = @files_in_order(at, order, is_reversed)
  for row in from..rows.size {
    invariant is_clear(stage, rows, from, row)

    if stage.judge(stage.files.value_at(rows[row])).is_stuck {
      return Found { stage: at, rows, row }
    }
  }

  none
}

pub spec fn is_stuck_at(stage: Stage, rows: [Size], row: Int) -> Bool {
  rows.get(row) is some(at)
    and at < stage.files.size
    and stage.judge(stage.files.value_at(at)).is_stuck
}

spec fn is_clear(stage: Stage, rows: [Size], from: Int, to: Int) -> Bool {
  every row in from..to { not is_stuck_at(stage, rows, row) }
}

// From a stage back to itself is the whole way round.
spec fn is_on_the_way(at: Int, from: Int, to: Int) -> Bool {
  if from < to { from < at < to } else { at > from or at < to }
}

fn summarize(stage: Stage) -> Summary {
  claim sums_up(result, stage)

  // Nothing is stuck without a reason, and no reason is given for a file that isn't.
  claim max(result.over_limit, result.unusual) <= result.stuck <= result.over_limit + result.unusual

  var by_wait: List<Size> = List.filled_by(stage.files.size, at => at)
  by_wait.sort_by(at => (stage.files.value_at(at).first_seen, stage.files.key_at(at)[..]))
  verdicts = stage.files.map((_, stay) => stage.judge(stay))
  Summary {
    by_wait,
    stuck: verdicts.count(verdict => verdict.is_stuck),
    over_limit: verdicts.count(verdict => verdict.is_over_limit),
    unusual: verdicts.count(verdict => verdict.is_unusual),
  }
}
