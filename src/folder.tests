import file_details
import sim
import system { At, FakeDisk }
import unix { FakeProcess, Process }

with Fs, Disk, FileInfo, FileControl = FakeDisk.new(), Process = FakeProcess.new()

fn Folder.summary(edit self) -> Text {
  match @read(Stopwatch.start()) {
    :listed(listing) => "{listing.files.keys().join(" ")}, {listing.skipped} skipped"
    :unreadable(reason) => reason
  }
}

test "files are listed, and hidden files and subfolders are only counted" {
  for name in ["b.csv", "a.csv", ".keep", "old/c.csv"] { Fs.files["in/{name}"] = [] }
  var folder = Folder.new("in")
  expect folder.summary() == "a.csv b.csv, 2 skipped"
}

test "a folder that can't be listed says why" {
  var folder = Folder.new("in")
  expect folder.summary() == "no such folder"

  Fs.files["in"] = []
  expect folder.summary() == "not a folder"

  Fs.files.clear()
  Fs.files["in/a.csv"] = []
  Fs.denied = ["in"]
  expect folder.summary() == "permission denied"

  Fs.denied = []
  Fs.list.answer_next(:failed(:too_many))
  expect folder.summary() == "error: too many"
}

test "a later look or a lookup that fails spoils the whole reading" {
  Fs.files["in/a.csv"] = []
  var folder = Folder.new("in")

  // The lookups are of the folder, its file, and the folder again.
  found = FileInfo.stat(:path("in"), true)
  for _ in 0..each(0..3) { FileInfo.stat.answer_next(found) }
  FileInfo.stat.answer_next(:failed(:denied))
  expect folder.summary() == "permission denied"

  Fs.list.answer_next(:ok(["a.csv"]))
  Fs.list.answer_next(:failed(:denied))
  expect folder.summary() == "permission denied"
}

test "a file that's renamed again during the second look is found by the third" {
  Fs.files["in/a.csv.done"] = []
  Fs.list.answer_next(:ok(["a.csv"]))
  Fs.list.answer_next(:ok(each(List<Text>(), ["a.csv.working"])))
  var folder = Folder.new("in")
  expect folder.summary() == "a.csv.done, 0 skipped"
}

test "links count as files, and aren't followed" {
  Fs.files["in/a.csv"] = []
  file_details.make_hard_link("in/a.csv", "in/a.csv.bak")
  file_details.make_symlink("nowhere", "in/b")
  file_details.make_symlink("/tmp", "in/c")
  file_details.make_symlink("in", "alias")
  var folder = Folder.new("alias")
  expect folder.summary() == "a.csv a.csv.bak b c, 0 skipped"
}

test "a folder that's removed while it's listed isn't empty" {
  Fs.list.answer_next(:ok([]))
  var folder = Folder.new("in")
  expect folder.summary() == "no such folder"
}

// A damaged disk does this, as may a network disk that answers a listing from its cache.
test "a folder whose names are listed, though none can be looked up, isn't empty" {
  io.make_folders("in")
  for _ in 0..3 { Fs.list.answer_next(:ok(["a.csv", "b.csv"])) }
  var folder = Folder.new("in")
  expect folder.summary() == "can't look up files"
}

test "a file that's still listed hasn't left, just because only something else can be looked up" {
  Fs.files["in/{each(".keep", "old/c.csv", "c.csv")}"] = []
  listed = io.list_names("in") + ["d.csv", "e.csv"]
  for _ in 0..3 { Fs.list.answer_next(:ok(listed)) }
  var folder = Folder.new("in")
  expect folder.summary() == "can't look up files"
}

test "a folder whose last file leaves before it's looked up is empty" {
  io.make_folders("in")
  Fs.list.answer_next(:ok(["a.csv"]))
  var folder = Folder.new("in")
  expect folder.summary() == ", 0 skipped"
}

test "a folder is empty if each look lists another file that leaves, but not if it's the same one" {
  io.make_folders("in")
  var folder = Folder.new("in")
  for number in 1..=3 { Fs.list.answer_next(:ok(["k{number}.csv"])) }
  expect folder.summary() == ", 0 skipped"

  for _ in 0..3 { Fs.list.answer_next(:ok(["k1.csv"])) }
  expect folder.summary() == "can't look up files"
}

// A name that's listed from one look to another, and that no lookup finds. If that's all three
// looks, the disk is damaged. Otherwise its file has just left.
type Look = Int where 0 <= it < 3
data Unfound { from: Look, to: Look, is_hidden: Bool }

test "files that leave never make a folder unreadable, and a name that stays unfound does" (
  unfound: List<Unfound>,
  has_file: Bool,
) {
  io.make_folders("in")
  if has_file { Fs.files["in/a.csv"] = [] }
  present = io.list_names("in")
  for look in 0..3 {
    var listed = copy present
    for number, name in unfound {
      if name.from <= look <= name.to {
        listed.push("{if name.is_hidden { "." } else { "k" }}{number}")
      }
    }

    Fs.list.answer_next(:ok(listed.sorted()))
  }

  damaged = unfound.filter(name => (name.from, name.to) == (0, 2))
  var folder = Folder.new("in")
  expect folder.summary()
    == if damaged.any(name => not name.is_hidden or not has_file) {
      "can't look up files"
    } else {
      "{present.join(" ")}, 0 skipped"
    }
}

test "an empty folder on another disk isn't the same folder emptied" {
  io.make_folders("in")
  var folder = Folder { path: "in", last_good: Sighting { device: -1, files: Map() } }
  expect folder.summary() == "its disk has gone"
  expect folder.summary() == "its disk has gone"

  Fs.files["in/a.csv"] = []
  expect folder.summary() == "a.csv, 0 skipped"
  io.remove("in/a.csv")
  expect folder.summary() == ", 0 skipped"
}

type SlowLookups {}

SlowLookups is FileInfo {
  fn stat(self, at: At, follow: Bool) -> FileInfo.stat {
    Sim.delay(20_000)
    FileInfo.stat(at, follow)
  }

  forward stat_of, id_of, open_parent, read_folder, read_names, read_link_in, disk_space
  forward get_attribute, read_attributes, check_access, has_writer_in, real_path_of, take_cause
  forward forget_causes, are_new_files_private
}

test "a reading may take any time, so long as each lookup answers, and says how long it took" {
  for name in ["a", "b", "c"] { Fs.files["in/{name}"] = [] }
  var folder = Folder.new("in")
  stopwatch = Stopwatch.start()
  _ = tasks.sleep(5s)
  reading = with FileInfo = SlowLookups {} { folder.read(stopwatch) }
  :listed(listing) = reading else panic("it can be read")
  expect listing.files.keys() == ["a", "b", "c"]

  // The folder itself is looked up too, before and after.
  expect (listing.started.seconds(), listing.ended.seconds()) == (5, 105)
}
