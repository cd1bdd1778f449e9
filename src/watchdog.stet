// Notices that a disk has stopped answering. A limit on each call would miss the waits that the
// code doesn't show, such as closing a folder that's dropped.
import tasks

// A whole reading has no limit, since a folder may be large.
const time_to_answer = 30s

pub type Pulse { last_answer: MonotonicTime }

pub locked port Progress = Pulse { note_answer, time_left }

pub fn Pulse.new() -> Pulse { Pulse { last_answer: Clock.monotonic() } }

fn Pulse.note_answer(edit self, now: MonotonicTime) { @last_answer = now }

fn Pulse.time_left(self, now: MonotonicTime) -> Duration { @last_answer + time_to_answer - now }

// Passes on the disk's answer, and gives the next call its full time.
pub fn answered<T>(take answer: T) -> T {
  Progress.note_answer(Clock.monotonic())
  answer
}

// Returns once the disk has given no answer for too long, or this task is canceled.
pub fn wait_for_silence() {
  loop {
    left = Progress.time_left(Clock.monotonic())
    if left <= 0s or tasks.sleep(left) is not :woke { return }
  }
}
