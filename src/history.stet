// A stage's recent past, for its graph and its rates. Only good readings are recorded, so a time
// when the folder couldn't be read is a gap, and not a zero.

const scans_per_bar = 5
const bars_in_rate = 30
const max_bars = 400  // enough for the widest column

// `number` counts bars since the monitor started. `flow` covers only the time that was watched.
data Bar { number: Int, peak_backlog: Size, flow: Flow }

pub data Flow { time: Duration = 0s, arrivals: Int = 0, departures: Int = 0 }

fn Flow.add(edit self, more: Flow) {
  @time += more.time
  @arrivals += more.arrivals
  @departures += more.departures
}

// Files per minute.
pub data Rates { arrivals: F64, departures: F64 }

pub type History { pub readonly bar_time: Duration, bars: Deque<Bar> = Deque() } where bar_time > 0s

pub fn History.new(interval: Duration) -> History {
  require interval > 0s

  History { bar_time: interval * scans_per_bar }
}

pub fn History.record(edit self, now: Duration, backlog: Size, flow: Flow) {
  number = now / @bar_time
  if edit @bars.last() is some(bar) and bar.number == number {
    bar.peak_backlog = max(bar.peak_backlog, backlog)
    bar.flow.add(flow)
    return
  }

  @bars.push_back(Bar { number, peak_backlog: backlog, flow })
  if @bars.size > max_bars { _ = @bars.pop_front() }
}

// Returns the peak backlog in each of the last `count` bars, or none for a bar with no reading. It
// returns fewer if the monitor hasn't run for that long.
pub fn History.backlogs(self, now: Duration, count: Size) -> List<Size?> {
  end = now / @bar_time + 1
  first = max(end - min(count, max_bars), 0)
  var peaks: List<Size?> = List.filled(end - first, none)
  for bar in @bars {
    if first <= bar.number < end { peaks[bar.number - first] = bar.peak_backlog }
  }

  peaks
}

// Returns none if the folder hasn't been watched lately.
pub fn History.rates(self, now: Duration) -> Rates? {
  var total = Flow {}
  for bar in @bars {
    if bar.number > now / @bar_time - bars_in_rate { total.add(bar.flow) }
  }

  if total.time <= 0s { return none }
  minutes = total.time.float_seconds() / 60.0
  Rates { arrivals: F64(total.arrivals) / minutes, departures: F64(total.departures) / minutes }
}
