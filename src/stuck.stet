// What waits are normal for a stage, and when a file counts as stuck.

// A stage has no norm until this many files have been timed through it.
pub const min_samples = 10
const max_samples = 200

// The waits of the files that left a stage most recently. Its figures are quantiles, so that one
// jam doesn't pull them up as it would a mean.
pub type Norm {
  pub readonly recent: List<Duration> = [],
  pub readonly typical: Duration? = none,         // the median
  pub readonly upper_quartile: Duration? = none,  // three in four waited this long or less
}
  claim @recent.size <= 200
  claim (@typical is none) == @recent.is_empty()
  claim if @typical is some(median) { is_quantile(median, @recent, quarters: 2) }
  claim (@upper_quartile is none) == (@recent.size < min_samples)
  claim if @upper_quartile is some(quartile) { is_quantile(quartile, @recent, quarters: 3) }

// It's long enough to cover this many quarters of the waits, and no shorter one is.
spec fn is_quantile(value: Duration, waits: [Duration], quarters: Int) -> Bool {
  4 * waits.count(wait => wait <= value) >= quarters * waits.size
    and 4 * waits.count(wait => wait < value) < quarters * waits.size
}

// The waits that a norm goes by.
pub spec fn latest(waits: [Duration]) -> [Duration] { waits[max(waits.size - 200, 0)..] }

pub fn Norm.new() -> Norm { Norm {} }

pub fn Norm.learn(edit self, waits: [Duration]) {
  claim @recent == latest(old @recent + waits)

  if waits.is_empty() { return }
  all = @recent + waits
  recent = copy all.last_items(max_samples)
  self = Norm {
    typical: quantile(recent, quarters: 2),
    upper_quartile: if recent.size >= min_samples { quantile(recent, quarters: 3) } else { none },
    recent,
  }
}

// Returns the shortest of the waits that this many quarters of them don't exceed.
fn quantile(waits: [Duration], quarters: Int) -> Duration {
  require waits.size > 0, 1 <= quarters <= 4
  claim is_quantile(result, waits, quarters)

  in_order = waits.sorted()
  in_order[(quarters * waits.size).ceil_div(4) - 1]
}

pub fn Norm.unusual_above(self) -> Duration? { @upper_quartile.map(quartile => quartile * 3) }

pub table Verdict | is_stuck: Bool | is_over_limit: Bool | is_unusual: Bool {
  fine            | false          | false               | false
  over_limit      | true           | true                | false
  unusual         | true           | false               | true
  both            | true           | true                | true
}

claim every verdict: Verdict {
  verdict.is_stuck == (verdict.is_over_limit or verdict.is_unusual)
}

// `limit` is the operator's own.
pub fn judge(wait: Duration, limit: Duration?, norm: Norm) -> Verdict {
  claim result.is_over_limit == (limit is some(longest) and wait > longest)
  claim result.is_unusual == (norm.upper_quartile is some(quartile) and wait > quartile * 3)

  // No false alarm: it has waited over three times as long as three in four of ten or more files.
  claim if result.is_unusual {
    norm.recent.size >= 10
      and 4 * norm.recent.count(other => other * 3 < wait) >= 3 * norm.recent.size
  }

  is_over_limit = limit is some(longest) and wait > longest
  is_unusual = norm.unusual_above() is some(usual) and wait > usual
  match (is_over_limit, is_unusual) {
    (false, false) => :fine
    (true, false) => :over_limit
    (false, true) => :unusual
    (true, true) => :both
  }
}
