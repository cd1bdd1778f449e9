// How times, sizes and verdicts are put to the operator.
import ./stage { Stage }
import ./stays { Departure, Stay }
import ./stuck { Verdict }

// Two units at most, and always rounded down, so that "at least" stays true.
pub fn span(time: Duration) -> Text {
  claim time < 0s or (result.size > 0 and result[0].is_digit())

  seconds = time.seconds()
  tenths = time.ms() % 1000 / 100
  if seconds < 10 and tenths > 0 { return "{seconds}.{tenths}s" }
  if seconds < 60 { return "{seconds}s" }
  if seconds < 3600 { return two_units(seconds / 60, "m", seconds % 60, "s") }
  if seconds < 86_400 {
    return two_units(seconds / 3600, "h", seconds / 60 % 60, "m")
  }

  two_units(seconds / 86_400, "d", seconds / 3600 % 24, "h")
}

fn two_units(large: Int, large_unit: Str, small: Int, small_unit: Str) -> Text {
  if small == 0 {
    "{large}{large_unit}"
  } else {
    "{large}{large_unit}{small.zero_pad(2)}{small_unit}"
  }
}

pub fn ago(then: Duration, now: Duration) -> Text { "{span((now - then).round_down(1s))} ago" }

pub fn bytes(size: Int) -> Text {
  var amount = size
  for unit in ["B", "kB", "MB", "GB", "TB"] {
    if amount < 10_000 { return "{amount} {unit}" }
    amount /= 1000
  }

  "{amount} PB"
}

// The wait of a file that's still in its stage. It's marked as a minimum if the file's arrival
// wasn't seen.
pub fn wait(stay: Stay) -> Text {
  claim result.starts_with("≥") == (stay.arrival is not :watched(_))
  claim result.ends_with(span(stay.wait()))

  if stay.arrival is :watched(_) { span(stay.wait()) } else { "≥{span(stay.wait())}" }
}

// The same, for a sentence.
pub fn wait_in_words(stay: Stay) -> Text {
  claim result.starts_with("at least ") == (stay.arrival is not :watched(_))
  claim result.ends_with(span(stay.wait()))

  if stay.arrival is :watched(_) { span(stay.wait()) } else { "at least {span(stay.wait())}" }
}

// The wait of a file that has left. It's a minimum unless both its ends were seen.
pub fn whole_wait(departure: Departure) -> Text {
  claim if departure.stay.arrival is not :watched(_) or not departure.is_watched {
    result == "at least {span(departure.stay.wait())}"
  } else {
    result.starts_with("about ")
  }

  if departure.timed_wait() is some(timed) {
    "about {span(timed)}"
  } else {
    "at least {span(departure.stay.wait())}"
  }
}

// A file that left during a gap may have gone well before that was noticed.
pub fn left_ago(departure: Departure, now: Duration) -> Text {
  claim departure.is_watched or result.starts_with("left ≥")

  "left {if departure.is_watched { "" } else { "≥" }}{ago(departure.noticed, now)}"
}

pub table reason(verdict: Verdict) -> Str {
  :fine       => ""
  :over_limit => "over limit"
  :unusual    => "unusual"
  :both       => "over limit, unusual"
}

claim every verdict: Verdict {
  reason(verdict).starts_with("over limit") == verdict.is_over_limit
    and reason(verdict).ends_with("unusual") == verdict.is_unusual
    and reason(verdict).is_empty() == not verdict.is_stuck
}

pub fn typical(stage: Stage) -> Text {
  if stage.norm.typical is some(median) { "~{span(median)}" } else { "unknown" }
}

pub fn unusual_rule(stage: Stage) -> Text {
  timed = stage.norm.recent.size
  (some(above), some(quartile)) = (stage.norm.unusual_above(), stage.norm.upper_quartile)
    else return "Nothing is unusual until {stuck.min_samples} files have been timed here ({timed} so far)."

  "Over {span(above)} is unusual: 3 in 4 of the last {timed} files left within ~{span(quartile)}."
}

pub fn limit_rule(stage: Stage) -> Text {
  if stage.limit is some(limit) { "Your limit is {span(limit)}." } else { "You've set no limit." }
}

// Why the stage's figures are out of date, if they are.
pub fn trouble(stage: Stage, now: Duration) -> Text? {
  if stage.problem is some(problem) { return problem }
  if stage.is_watched(now) { none } else { "no answer yet" }
}
