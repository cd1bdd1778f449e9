import io
import system { FakeDisk }
import unix { FakeProcess, Process }
import ./stopwatch { Stopwatch }

with Fs, Disk, FileInfo, FileControl = FakeDisk.new(), Process = FakeProcess.new()

fn backlog(answer: Reading?) -> Text {
  match answer {
    some(:listed(listing)) => "{listing.files.size}"
    some(:unreadable(_)) => "?"
    none => "-"
  }
}

// A folder with two files takes 3.5s to answer.
fn look_slowly(edit watched: Folder, stopwatch: Stopwatch) -> Reading {
  reading = watched.read(stopwatch)
  if backlog(reading) == "2" { _ = tasks.sleep(3500ms) }
  reading
}

// Scans two folders every 2s while `meanwhile` runs. Returns the second and the backlogs of each
// scan.
fn scans_during(meanwhile: concurrent fn()) -> List<Text> {
  var scans = List<Text>()
  stopwatch = Stopwatch.start()
  folders: List<Path> = ["in", "out"]
  tasks.cancel_when(
    () => watch(
      folders,
      2s,
      (edit watched) => look_slowly(edit watched, stopwatch),
      scan => {
        scans.push("{stopwatch.elapsed().seconds()}s {scan.map(backlog).join(" ")}")
      },
    ),
    meanwhile,
  )
  scans
}

test "the folders are scanned at once, and then on a timer" {
  run_as_written()
  Fs.files["in/a"] = []
  scans = scans_during(() => {
    _ = tasks.sleep(1s)
    Fs.files["out/b"] = []
    _ = tasks.sleep(4s)
  })

  expect scans == ["0s 1 ?", "2s 1 1", "4s 1 1"]
}

test "a folder that hangs doesn't hold up the others" {
  run_as_written()
  Fs.files["in/a"] = []
  Fs.files["in/b"] = []
  io.make_folders("out")
  scans = scans_during(() => {
    _ = tasks.sleep(1s)
    io.remove("in/b") catch e { panic("{e}") }
    _ = tasks.sleep(3500ms)
  })

  expect scans == ["1s - 0", "3s - 0", "3s 2 -", "4s 1 0"]
}
