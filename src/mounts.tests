// A folder's disk is unmounted and mounted at any moment, even while it's being read. Here `in` is
// a link, to a folder on that disk or to one on another, which stands for the mount point.
import file_details
import io
import system { At, FakeDisk }
import tasks
import unix { FakeProcess, Process }
import ./folder { Folder }
import ./samples { patterns }
import ./stage { Stage }
import ./stopwatch { Stopwatch }

with Fs, Disk, FileInfo, FileControl = FakeDisk.new(), Process = FakeProcess.new()

fn switch_disks() {
  if Fs.rename(:path("next"), :path("in")) is not :done { panic("can't switch disks") }
}

// How many more lookups there are before the disks are switched.
type Countdown { left: Int }

shared port Turns = Countdown { is_due, has_passed }

fn Countdown.is_due(edit self) -> Bool {
  @left -= 1
  @left == -1
}

fn Countdown.has_passed(self) -> Bool { @left < 0 }

type SwitchingLookups {}

SwitchingLookups is FileInfo {
  fn stat(self, at: At, follow: Bool) -> FileInfo.stat {
    if Turns.is_due() { switch_disks() }
    FileInfo.stat(at, follow)
  }

  forward stat_of, id_of, open_parent, read_folder, read_names, read_link_in, disk_space
  forward get_attribute, read_attributes, check_access, has_writer_in, real_path_of, take_cause
  forward forget_causes, are_new_files_private
}

// The folder `in`, and a stage that watches it.
type Mount {
  stopwatch: Stopwatch,
  is_mounted: Bool,
  folder: Folder = Folder.new("in"),
  stage: Stage = Stage.new(2s, limit: 3s),
  departed: List<Text> = [],
}

fn Mount.new(is_mounted: Bool) -> Mount {
  for path in ["disk", "/tmp/bare"] { Fs.folders[path] = true }
  for name in ["a", "b"] { Fs.files["disk/{name}"] = [] }
  var mount = Mount { stopwatch: Stopwatch.start(), is_mounted: not is_mounted }
  mount.switch()
  mount
}

fn Mount.prepare_switch(edit self) {
  @is_mounted = not @is_mounted
  target: Path = if @is_mounted { "disk" } else { "/tmp/bare" }
  file_details.make_symlink(target, "next")
}

fn Mount.switch(edit self) {
  @prepare_switch()
  switch_disks()
}

fn Mount.scan(edit self) {
  changes = @stage.observe(@folder.read(@stopwatch))
  for departure in changes.left { @departed.push(departure.name) }
  _ = tasks.sleep(2s)
}

fn Mount.switch_during_scan(edit self, turn: Int) {
  @prepare_switch()
  with Turns = Countdown { left: turn }, FileInfo = SwitchingLookups {} {
    @scan()
    if not Turns.has_passed() { switch_disks() }
  }
}

test "the files on a disk that's mounted late weren't seen to arrive" {
  var mount = Mount.new(is_mounted: false)
  mount.scan()
  mount.switch()
  mount.scan()
  expect mount.stage.files.map((_, stay) => stay.arrival) == [:after_gap, :after_gap]
}

test "a disk that's unmounted in the middle of a reading isn't emptied" {
  var mount = Mount.new(is_mounted: true)
  mount.scan()
  mount.switch_during_scan(turn: 1)
  mount.scan()
  expect mount.stage.files.size == 2 and mount.stage.problem == "its disk has gone"
}

fn Mount.stuck(self) -> Int { @stage.files.count((_, stay) => @stage.judge(stay).is_stuck) }

fn Mount.counts(self) -> (Int, Int) { (@stage.arrivals, @stage.departures) }

test "a disk isn't emptied by being unmounted, even if its mount point holds a file" {
  var mount = Mount.new(is_mounted: true)
  for path in ["disk/c", "/tmp/bare/NOT_MOUNTED"] { Fs.files[path] = [] }
  for _ in 0..3 { mount.scan() }
  starts = mount.stage.files.map((name, stay) => (copy name, stay.first_seen))

  mount.switch()
  for _ in 0..10 {
    mount.scan()
    expect mount.stage.problem is not none and mount.stuck() == 3 and mount.counts() == (0, 0)
  }

  // It may come back under another number.
  number = io.stat("disk")?.device
  is_renumbered = each(false, true)
  if is_renumbered { Fs.mount("disk") }
  expect (io.stat("disk")?.device != number) == is_renumbered

  mount.switch()
  mount.scan()
  expect mount.stage.problem is none and mount.stuck() == 3 and mount.counts() == (0, 0)
  expect mount.stage.files.map((name, stay) => (copy name, stay.first_seen)) == starts
}

test "a disk that's mounted over a file is believed once something moves there" {
  var mount = Mount.new(is_mounted: false)
  Fs.files["/tmp/bare/NOT_MOUNTED"] = []
  mount.scan()
  mount.switch()
  for _ in 0..2 {
    mount.scan()
    expect mount.stage.problem == "on another disk" and mount.stage.files.keys() == ["NOT_MOUNTED"]
  }

  Fs.files["disk/c"] = []
  mount.scan()
  expect mount.stage.problem is none and mount.counts() == (3, 1)
  expect mount.stage.files.map((_, stay) => stay.arrival) == [:after_gap, :after_gap, :after_gap]
}

test "ignored files still tell a folder's disk from its mount point" {
  var mount = Mount.new(is_mounted: true)
  ignore = each("a NOT_MOUNTED", "a b")
  mount.stage = Stage.new(2s, ignore: patterns(ignore))
  Fs.files["/tmp/bare/NOT_MOUNTED"] = []
  mount.scan()
  before = (mount.stage.files.keys(), mount.stage.ignored.keys())

  mount.switch()
  for _ in 0..3 { mount.scan() }
  expect mount.stage.problem == "on another disk" and mount.counts() == (0, 0)
  expect (mount.stage.files.keys(), mount.stage.ignored.keys()) == before

  Fs.mount("disk")  // It comes back under another number.
  mount.switch()
  mount.scan()
  expect mount.stage.problem is none and mount.counts() == (0, 0)
}

type Turn = Int where 0 <= it < 6
type Name = a | b | c
type Event = scan | switch | switch_during_scan(Turn) | add(Name) | remove(Name)

test "whenever its disk comes or goes, a folder shows no arrival or departure that didn't happen" (
  is_mounted: Bool,
  has_marker: Bool,
  events: List<Event>,
) {
  var mount = Mount.new(is_mounted), removed = 0
  if has_marker { Fs.files["/tmp/bare/NOT_MOUNTED"] = [] }
  var came: Map<Text, Duration> = Map.of_pairs([("a", -1h), ("b", -1h)])
  for event in events {
    match event {
      :scan => mount.scan()
      :switch => mount.switch()
      :switch_during_scan(turn) => mount.switch_during_scan(turn)
      :add(name) => if not came.has("{name}") {
        Fs.files["disk/{name}"] = []
        came["{name}"] = mount.stopwatch.elapsed()
      }
      :remove(name) => if came.swap_remove("{name}") is not none {
        io.remove("disk/{name}", durable: false)
        removed += 1
      }
    }

    expect mount.stage.departures - mount.departed.count(name => name == "NOT_MOUNTED") <= removed
    for name, stay in mount.stage.files {
      if stay.arrival is :watched(absent_at) and came.get(name) is some(at) {
        expect at >= absent_at
      }
    }
  }

  // Refusing every reading won't do. Once the disk is back, the folder is watched as before.
  if not mount.is_mounted { mount.switch() }
  if mount.stage.files.has("NOT_MOUNTED") { mount.scan() }  // so that d is seen to come
  for name in ["d", "e"] {
    Fs.files["disk/{name}"] = []
    mount.scan()
  }

  expect mount.stage.files.keys().sorted() == came.keys().sorted() + ["d", "e"]
  expect mount.stage.files["e"].arrival is :watched(_)
}

table Volume | path: Str {
  own        | "disk"
  bare       | "/tmp/bare"
  spare      | "spare"
}

// A name is added if the folder lacks it, and otherwise removed. Clutter isn't counted as a file.
type Change = mount(Volume) | add_or_remove(Name) | replace(Name) | write(Name) | clutter | nothing

test "a folder on another disk is believed just when README.md says" (changes: List<Change>) {
  var mount = Mount.new(is_mounted: true)
  for path in ["/tmp/bare/NOT_MOUNTED", "spare/c"] { Fs.files[path] = [] }
  Fs.mount("spare")
  mount.scan()

  var mounted = Volume.own, believed = Volume.own, has_moved = false
  for at, change in changes {
    match change {
      :mount(volume) => if volume != mounted {
        file_details.make_symlink(system.any_path(volume.path), "next")
        switch_disks()
        (mounted, has_moved) = (volume, false)
      }
      :add_or_remove(name) => {
        path: Path = "in/{name.name}"
        if io.exists(path) { io.remove(path) } else { io.save(path, "") }
        has_moved = true
      }
      :replace(name) => {
        io.save("in/{name.name}", "x".repeat(at + 1))
        has_moved = true
      }
      :write(name) => if io.exists("in/{name.name}") { io.open_to_write("in/{name.name}").add("x") }
      :clutter => for name in [".{at}", "{at}/a"] { Fs.files["{mounted.path}/{name}"] = [] }
      :nothing => {}
    }

    known = mount.stage.files.keys().sorted()
    held = io.list_names("in").filter(name => name[0].is_letter())
    has_evidence = known.is_empty() or held.any(name => known.has(name)) or has_moved
    if not held.is_empty() and has_evidence { believed = mounted }

    mount.scan()
    expect (mount.stage.problem is none) == (believed == mounted)
    expect mount.stage.files.keys().sorted() == if believed == mounted { held } else { known }
  }
}
