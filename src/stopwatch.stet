// The time since the monitor started. Unlike Clock.monotonic, it goes on while the machine sleeps,
// as a pipeline on another machine does.
import unix { Process }

pub type Stopwatch { started_at: Duration }

pub fn Stopwatch.start() -> Stopwatch { Stopwatch { started_at: since_boot() } }

pub fn Stopwatch.elapsed(self) -> Duration { since_boot() - @started_at }

fn since_boot() -> Duration { 1us * (Process.read_clock(:since_boot) / 1000) }
