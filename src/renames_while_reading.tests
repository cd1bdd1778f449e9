// Workers change a folder at any moment, even while it's being read. These tests compare the
// monitor with a model that knows which file is which.
import file_details
import io
import system { At, FakeDisk, FileTime, FolderEntry }
import tasks
import unix { FakeProcess, Process }
import ./folder { Folder }
import ./journeys { JourneyId }
import ./pipeline { Pipeline }
import ./stage { Stage }
import ./stays { Arrival }
import ./stopwatch { Stopwatch }

with Fs, Disk, FileInfo, FileControl = FakeDisk.new(), Process = FakeProcess.new()

type Move { from: Path, to: Path }

fn Move.make(self) {
  if Fs.rename(:path(@from), :path(@to)) is not :done { panic("can't move {@from}") }
}

// What a worker does during each of the monitor's next calls on the disk, if anything.
type Plan { turns: List<Move?> }

shared port Worker = Plan { has_turn, take_turn }

fn Plan.has_turn(self) -> Bool { not @turns.is_empty() }

fn Plan.take_turn(edit self) -> Move? {
  if @has_turn() { @turns.remove(0) } else { none }
}

fn let_worker_act() {
  if Worker.take_turn() is some(move) { move.make() }
}

// A real disk gives out a folder's names a few at a time, so a list may or may not have a name that
// goes or comes meanwhile. Each name is looked up later still.
type BusyDisk { lists_old_names: Bool, lists_new_names: Bool }

BusyDisk is Fs {
  fn list(self, at: At) -> Fs.list {
    :ok(before) = Fs.list(at) else panic("the folder is there")
    let_worker_act()
    :ok(after) = Fs.list(at) else panic("the folder is there")
    kept = before.filter(name => after.has(name) or @lists_old_names)
    added = after.filter(name => not before.has(name) and @lists_new_names)
    :ok((kept + added).sorted())
  }

  fn stat_path(self, at: At) -> Fs.stat_path {
    let_worker_act()
    Fs.stat_path(at)
  }

  fn list_with_stat(self, at: At) -> Fs.list_with_stat {
    :ok(names) = @list(at) else panic("the folder is there")
    :ok(names.filter_map(name => {
      if @stat_path(:path("work/{name}")) is :ok(stat) { FolderEntry { name, stat } } else { none }
    }))
  }

  forward begin, read, write, prefetch, mkdir, mkdir_above, rename, remove
}

type BusyLookups {}

BusyLookups is FileInfo {
  fn stat(self, at: At, follow: Bool) -> FileInfo.stat {
    let_worker_act()
    FileInfo.stat(at, follow)
  }

  forward stat_of, id_of, open_parent, read_folder, read_names, read_link_in, disk_space
  forward get_attribute, read_attributes, check_access, has_writer_in, real_path_of, take_cause
  forward forget_causes, are_new_files_private
}

// The folder `work`, and a monitor on it. Files are numbered from 0, and a file's size is its
// number, so that it can be recognized under any name.
type WorkFolder {
  stopwatch: Stopwatch,
  folder: Folder = Folder.new("work"),
  known: Pipeline = Pipeline.new([Stage.new(2s)]),
  made: Int = 0,
  present: Map<Text, Int> = Map(),
}

fn WorkFolder.new() -> WorkFolder {
  for path in ["work", "elsewhere"] { Fs.folders[path] = true }
  WorkFolder { stopwatch: Stopwatch.start() }
}

// These three change the model at once, and return the move that does the same on the disk.
fn WorkFolder.add(edit self, name: Str) -> Move {
  from: Path = "elsewhere/{@made}"
  io.save(from, List.filled(@made, u8(0)), durable: false)
  time = FileTime.from_seconds(@made)
  file_details.set_times(from, modified: time, accessed: time)
  file_details.make_hard_link(from, "elsewhere/{@made}.kept")  // so that its inode is never reused
  @present[name] = @made
  @made += 1
  Move { from, to: "work/{name}" }
}

fn WorkFolder.remove(edit self, name: Str) -> Move {
  number = @present.swap_remove(name) else panic("{name} isn't there")
  Move { from: "work/{name}", to: "elsewhere/{number}" }
}

fn WorkFolder.rename(edit self, from: Str, to: Str) -> Move {
  @present[to] = @present.swap_remove(from) else panic("{from} isn't there")
  Move { from: "work/{from}", to: "work/{to}" }
}

// Any turns that the reading leaves are taken straight after it.
fn WorkFolder.scan(edit self, take turns: List<Move?>, disk: BusyDisk) {
  with Worker = Plan { turns }, Fs = disk, FileInfo = BusyLookups {} {
    reading = @folder.read(@stopwatch)
    @known.observe(@stopwatch.elapsed(), [reading])
    while Worker.has_turn() { let_worker_act() }
  }

  _ = tasks.sleep(2s)
}

// All that a file has to keep for as long as it's in the folder.
data Wait { first_seen: Duration, arrival: Arrival, journey: JourneyId? }

// What the monitor shows, by each file's number.
fn WorkFolder.waits(self) -> Map<Int, Wait> {
  var waits = Map<Int, Wait>()
  for name, stay in @known.stages[0].files {
    if waits.has(stay.facts.size) { panic("{name} is counted twice") }
    journey = @known.journeys.id_at(0, name)
    waits[stay.facts.size] = Wait { first_seen: stay.first_seen, arrival: stay.arrival, journey }
  }

  waits
}

test "a file that's claimed at any point of the first reading was there at the start" {
  var work = WorkFolder.new()
  for name in ["a.csv", "b.csv", "c.csv"] { work.add(name).make() }
  disk = BusyDisk { lists_old_names: each(false, true), lists_new_names: each(false, true) }
  delay = each(0..8)
  var turns: List<Move?> = List.filled(delay, none)
  turns.push(work.rename("b.csv", "b.csv.working"))
  work.scan(turns, disk)
  expect work.waits().size == 3

  // This shows that the worker has a turn at each lookup: b.csv's is the fourth call.
  if delay == 3 { expect work.known.stages[0].files.has("b.csv.working") }

  work.scan([], disk)
  stage = work.known.stages[0]
  expect (stage.found_at_start, stage.arrivals, stage.departures) == (3, 0, 0)
  expect stage.files["b.csv.working"].arrival == :at_start
}

test "files that share a stem may be claimed during the same reading" {
  var work = WorkFolder.new(), turns = List<Move?>()
  for name in ["x.aa", "x.ab"] {
    work.add(name).make()
    turns.grow_by(each(0..7), none)
    turns.push(work.rename(name, "{name}.working"))
  }

  disk = BusyDisk { lists_old_names: each(false, true), lists_new_names: each(false, true) }
  work.scan(turns, disk)
  expect work.waits().size == 2
}

test "a copy that replaces a file starts a new wait, even with the same size and time" {
  var work = WorkFolder.new()
  disk = BusyDisk { lists_old_names: true, lists_new_names: true }
  work.add("a.csv").make()
  work.scan([], disk)

  file_details.copy_with_times("work/a.csv", "elsewhere/copy", durable: false)
  Move { from: "elsewhere/copy", to: "work/a.csv" }.make()
  work.scan([], disk)
  stage = work.known.stages[0]
  expect (stage.arrivals, stage.departures) == (1, 1) and stage.files["a.csv"].wait() == 0s
}

// There are few names, so that files often take one that another has had.
type Stem = a | b | c

table Ending | text: Str {
  csv        | "csv"
  working    | "csv.working"
  json       | "json"
}

type Slot = Int where 0 <= it < 3
type Delay = Int where 0 <= it < 7
type Action = add(Ending) | remove(Slot) | rename(Slot, Ending)

// What happens before a reading, and then during it, each after a delay of so many calls.
data Round { before: List<(Stem, Action)>, during: List<(Delay, Stem, Action)>, disk: BusyDisk }

// A slot chooses among the stem's files. A rename replaces any file that's in its way.
fn WorkFolder.act(edit self, stem: Stem, action: Action) -> Move? {
  held = Ending.all.map(ending => "{stem}.{ending.text}").filter(name => @present.has(name))
  match action {
    :add(ending) => @add("{stem}.{ending.text}")
    :remove(slot) => @remove(try held.get(slot))
    :rename(slot, ending) => @rename(try held.get(slot), "{stem}.{ending.text}")
  }
}

test "whenever a file is renamed, it's one file with one wait" (rounds: List<Round>) {
  var work = WorkFolder.new(), seen = Map<Int, Wait>()
  for name in ["a.csv", "b.csv", "b.json", "c.csv"] { work.add(name).make() }
  quiet = Round {
    before: [],
    during: [],
    disk: BusyDisk { lists_old_names: true, lists_new_names: true },
  }

  for round in rounds + [quiet] {
    for (stem, action) in round.before {
      if work.act(stem, action) is some(move) { move.make() }
    }

    // A stem changes once at most during a reading, which is the limit that README.md gives.
    (at_start, made_before) = (Set.of(work.present.values()), work.made)
    var turns = List<Move?>(), changed = Set<Stem>()
    for (delay, stem, action) in round.during {
      if changed.has(stem) { continue }
      changed.add(stem)
      turns.grow_by(delay, none)
      turns.push(work.act(stem, action))
    }

    work.scan(turns, round.disk)

    // A file that was there all through the reading is shown, and one that had left isn't.
    shown = work.waits()
    expect work.present.all((_, number) => shown.has(number) or not at_start.has(number))
    expect shown.all((number, _) => at_start.has(number) or number >= made_before)

    // Each keeps what it had when it was first shown, and no other file has had that.
    for number, wait in shown { expect seen.get_or_insert(number, wait) == wait }
    expect Set.of(seen.filter_map((_, wait) => wait.journey)).size == seen.size

    // Each is counted once as it comes, and once as it goes.
    stage = work.known.stages[0]
    gone = seen.filter_map((number, wait) => if shown.has(number) { none } else { wait.arrival })
    expect stage.found_at_start + stage.arrivals == seen.size and stage.departures == gone.size
    expect stage.norm.recent.size == min(gone.count(arrival => arrival is :watched(_)), 200)
  }

  expect work.known.stages[0].files.keys().sorted() == work.present.keys().sorted()
}
