import ./samples { denied, listed }

test "times are short, and rounded down" {
  expect [0s, 99ms, 2590ms, 59999ms].map(span) == ["0s", "0s", "2.5s", "59s"]
  expect [60s, 65s, 3599s, 3660s, 24h, 49h].map(span)
    == ["1m", "1m05s", "59m59s", "1h01m", "1d", "2d01h"]
}

// Reads a span back, as milliseconds.
fn read_span(text: Str) -> Int {
  unit_ms: Map<u8, Int> =
    Map.of_pairs([('s', 1000), ('m', 60_000), ('h', 3_600_000), ('d', 86_400_000)])
  var total = 0, number = 0, scale = 1
  for byte in text.bytes {
    if byte.to_digit(10) is some(digit) {
      number = number * 10 + digit
    } else if byte == '.' {
      scale = 10
    } else {
      total += number * unit_ms[byte] / scale
      number = 0
    }
  }

  total
}

test "a time is never shown as more than it is, nor as much less" (ms: u32, halvings: u8) {
  time = Int(ms) >> (halvings % 32)
  shown = read_span(span(Duration.from_ms(time)))
  expect shown <= time <= shown + max(shown / 10, 100)
}

test "sizes fit in eight columns" {
  sizes = [0, 9999, 10_000, 25_000_000, Int.max_value()]
  expect sizes.map(bytes) == ["0 B", "9999 B", "10 kB", "25 MB", "9223 PB"]
}

test "a wait whose start wasn't seen is a minimum" {
  var stage = Stage.new(2s)
  for reading in [listed(0s, "old"), listed(2s, "old new"), denied(), listed(6s, "old new late")] {
    _ = stage.observe(reading)
  }

  expect stage.files.map((_, stay) => wait(stay)) == ["≥6s", "4s", "≥0s"]
}

test "a stage is in trouble if it can't be read, or hasn't been lately" {
  var stage = Stage.new(2s)
  expect trouble(stage, 0s) == "no answer yet"
  _ = stage.observe(listed(0s, ""))
  expect trouble(stage, 2s) is none and trouble(stage, 15s) == "no answer yet"
  _ = stage.observe(denied())
  expect trouble(stage, 2s) == "permission denied"
}
