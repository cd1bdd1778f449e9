// Scans the folders on a timer. Each has a task of its own, so that one on a disk that has hung
// doesn't hold up the rest.
import tasks
import ./folder { Folder }
import ./readings { Reading }

type Request = idle | asked | answered(Reading)

type Desk { requests: List<Request>, changed: tasks.Notify }

shared port Requests = Desk { ask_all, is_asked, answer, has_answer, has_all_answers, take_answers }

// A folder that still owes an answer isn't asked twice.
fn Desk.ask_all(edit self) {
  for edit request in @requests {
    if request is :idle { request = :asked }
  }

  @changed.wake_all()
}

fn Desk.is_asked(self, stage: Size) -> Bool { @requests[stage] is :asked }

fn Desk.answer(edit self, stage: Size, take reading: Reading) {
  @requests[stage] = :answered(reading)
  @changed.wake_all()
}

fn Desk.has_answer(self) -> Bool { @requests.any(request => request is :answered(_)) }

fn Desk.has_all_answers(self) -> Bool { not @requests.any(request => request is :asked) }

fn Desk.take_answers(edit self) -> List<Reading?> {
  var scan = List<Reading?>()
  for edit request in @requests {
    if request is :asked {
      scan.push(none)
    } else {
      scan.push(if replace(edit request, :idle) is :answered(reading) { reading } else { none })
    }
  }

  scan
}

// Calls `deliver` with each scan until it's canceled. A folder that's slow has none in that scan,
// and its reading is delivered when it comes.
pub fn watch(
  folders: [Path],
  interval: Duration,
  look: concurrent fn(edit Folder) -> Reading,
  deliver: fn([Reading?]),
) {
  changed = tasks.Notify.new()
  with Requests = Desk { requests: List.filled(folders.size, :idle), changed } {
    tasks.cancel_when(
      () => scan_on_timer(interval, changed, deliver),
      () => {
        _ = tasks.map_index(folders.size, stage => {
          var watched = Folder.new(folders[stage])
          while changed.wait_until(() => Requests.is_asked(stage)) and not tasks.is_canceled() {
            Requests.answer(stage, look(edit watched))
          }
        })
      },
    )
  }
}

fn scan_on_timer(interval: Duration, changed: tasks.Notify, deliver: fn([Reading?])) {
  while not tasks.is_canceled() {
    began = Clock.monotonic()
    Requests.ask_all()

    // Names are paired best when a move's two ends are in one scan.
    _ = changed.wait_until(min(interval / 2, 1s), () => Requests.has_all_answers())
    deliver(Requests.take_answers())

    // However long a scan takes, the disks and the keyboard get a rest before the next.
    due = max(began + interval, Clock.monotonic() + interval / 2)
    while changed.wait_until(due - Clock.monotonic(), () => Requests.has_answer()) {
      deliver(Requests.take_answers())
    }
  }
}
