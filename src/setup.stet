// Turns what the operator typed into the stages' titles and limits.
import time

// A `--limit`: 10m for every stage, or inbox=10m or 2=none for one.
pub data Limit { stage: Text?, longest: Duration? }

pub Limit is Shown, FromText {
  misfit = "must be like 10m, inbox=90s or 3=none"

  fn text(self) -> Text {
    value = if @longest is some(longest) { time.format_duration(longest) } else { "none" }
    if @stage is some(stage) { "{stage}={value}" } else { value }
  }

  fn read(text: Str) -> Limit? {
    (before, after) = text.cut_last('=')
    stage: Text? = if after is none { none } else { before }
    value = after else before
    if value == "none" { return Limit { stage, longest: none } }
    longest = try time.parse_duration(value)
    if longest > 0s { Limit { stage, longest } } else { none }
  }
}

// A stage is called by its folder's own name, or by the whole path if that isn't enough.
pub fn titles_of(paths: [Text]) -> List<Text> {
  paths.map(path => {
    name = last_name(path)
    is_clear = not name.is_empty() and paths.count(other => last_name(other) == name) == 1
    if is_clear { copy name } else { copy path }
  })
}

fn last_name(path: Str) -> Str {
  var rest: Str = path
  while rest.strip_suffix("/") is some(shorter) { rest = shorter }
  rest.cut_last('/').1 else rest
}

pub data UnknownStage { name: Text }

// Returns each stage's limit. One that names a stage wins over one for them all, and otherwise the
// later one wins. A name that's both a title and a number means the title.
pub fn limits_of(titles: [Text], limits: [Limit]) -> List<Duration?> {
  general = limits.last_where(limit => limit.stage is none)?.longest
  var chosen = List.filled(titles.size, general)
  for limit in limits {
    name = limit.stage else continue
    at = titles.find(name) else position_numbered(name, titles.size) else fail UnknownStage { name }
    chosen[at] = limit.longest
  }

  chosen
}

fn position_numbered(name: Str, count: Size) -> Int? {
  number = try name.to_int()
  if 1 <= number <= count { number - 1 } else { none }
}
