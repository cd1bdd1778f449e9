// Reads a watched folder. It only lists names and their details, and never opens a file.
import cores
import file_details
import io
import tasks
import unix { Metadata }
import ./names
import ./readings { FileFacts, Listing, Reading }
import ./stopwatch { Stopwatch }
import ./watchdog { Progress, Pulse }

// A busy folder may never hold still, so one reading lists it at most this often.
const max_looks = 3

// The disk that a folder was found on, and the files that it held there.
data Sighting { device: Int, files: Map<Text, FileFacts> }

// `unbelieved` is the latest reading since the last good one to find the folder on another disk.
pub type Folder { path: Path, last_good: Sighting? = none, unbelieved: Sighting? = none }

pub fn Folder.new(path: Path) -> Folder { Folder { path } }

pub fn Folder.read(edit self, stopwatch: Stopwatch) -> Reading {
  // No failure is passed off as a listing.
  claim if result is :listed(_) {
    io.list_names returned _
      and io.stat returned some(_)
      and io.list_names never failed
      and io.Folder.open_to_read never failed
      and file_details.metadata_in never failed
  }

  // It lists its own folder, and leaves out no file that was there at every look.
  claim before io.list_names(folder) { folder == (old self).path }
  claim before io.Folder.open_to_read(folder) { folder == (old self).path }
  claim if result is :listed(listing) {
    every name: Text {
      if was_always_there(name) and was_always_a_file(name) and not name.starts_with(".") {
        listing.files.has(name)
      }
    }
  }

  // No file is taken to have left while the disk lists it, just because it can't be looked up.
  claim if result is :listed(_) {
    every name: Text { was_found_if_always_listed(name) }
  }

  // Each of its files is one that a lookup found, with the details that it found.
  claim if result is :listed(listing) {
    every name, facts in listing.files {
      any file_details.metadata_in(_, asked) returned some(stat) {
        asked == name and is_file_with(name, stat, facts)
      }
    }
  }

  // It's only found to hold nothing at all if no name, even a hidden one, was listed at every look.
  claim if result is :listed(listing) and listing.files.is_empty() and listing.skipped == 0 {
    every name: Text { not was_always_listed(name) }
  }

  path = @path
  started = stopwatch.elapsed()

  // On a network disk that has hung, an ordinary call would freeze the screen too.
  (device_before, entries, device_after) = with Progress = Pulse.new() {
    tasks.cancel_when(
      () => cores.without_blocking(() => (device_of(path), entries_in(path), device_of(path))),
      watchdog.wait_for_silence,
    )
  } catch e {
    return :unreadable(match e {
      io.Error(error) => explain(error)
      ListedButMissing(_) => "can't look up files"
      cores.Interrupted(_) => "no answer"
    })
  }

  ended = stopwatch.elapsed()

  // A folder that's removed while it's listed looks empty, and so does the mount point of a disk
  // that has been unmounted.
  device = device_after else return :unreadable("no such folder")
  if device_before != device { return :unreadable("its disk changed") }
  files = files_among(entries)
  found = Sighting { device, files }
  is_on_new_disk = @last_good is some(known) and known.device != device
  if not @believes(found) {
    @unbelieved = found
    return :unreadable(if files.is_empty() { "its disk has gone" } else { "on another disk" })
  }

  (@last_good, @unbelieved) = (found, none)
  :listed(Listing { skipped: entries.size - files.size, files, started, ended, is_on_new_disk })
}

// A folder on another disk may be a bare mount point, even if it holds a file such as NOT_MOUNTED.
// But a mount point has none of the folder's files, and nothing moves there.
fn Folder.believes(self, found: Sighting) -> Bool {
  known = @last_good else return true
  if found.device == known.device { return true }
  if found.files.is_empty() { return false }
  known.files.is_empty()
    or found.files.any((name, _) => known.files.has(name))
    or (@unbelieved is some(before) and has_moved(before, found))
}

// True if a file came or went between two sightings on one disk.
fn has_moved(before: Sighting, after: Sighting) -> Bool {
  if before.device != after.device { return false }
  stayed = before.files.count((name, facts) => {
    after.files.get(name) is some(later) and not facts.is_replaced_by(later)
  })

  stayed < max(before.files.size, after.files.size)
}

spec fn was_always_listed(name: Str) -> Bool {
  every io.list_names(_) returned listed { listed.has(name) }
}

spec fn was_always_there(name: Str) -> Bool { was_always_listed(name) and was_never_missed(name) }

spec fn was_found(name: Str) -> Bool {
  any file_details.metadata_in(_, asked) returned found { asked == name and found is not none }
}

spec fn was_found_if_always_listed(name: Str) -> Bool {
  name.starts_with(".") or not was_always_listed(name) or was_found(name)
}

spec fn was_never_missed(name: Str) -> Bool {
  every file_details.metadata_in(_, asked) returned found { asked != name or found is not none }
}

spec fn was_always_a_file(name: Str) -> Bool {
  every file_details.metadata_in(_, asked) returned found {
    asked != name or found?.kind != :folder
  }
}

spec fn were_looked_up(entries: Map<Text, Metadata>) -> Bool {
  every name, stat in entries {
    any file_details.metadata_in(_, asked) returned found { asked == name and found == stat }
  }
}

spec fn is_file_with(name: Str, stat: Metadata, facts: FileFacts) -> Bool {
  stat.kind is not :folder
    and not name.starts_with(".")
    and (facts.size, facts.inode) == (stat.size, stat.inode)
    and (facts.modified, facts.changed) == (stat.modified, stat.changed)
}

// Returns the disk that the folder is on, or none if it's missing.
fn device_of(path: Path) -> Int? { watchdog.answered(io.stat(path))?.device }

// A damaged disk may go on listing names, and say of each that it's missing.
type ListedButMissing {}

// A file that's renamed while its folder is listed may be found under both names, or under neither.
// So this lists the names again, and takes another look at each family whose names have changed.
// `io.list` won't do, since it hides the names that have gone by the time that it looks them up.
fn entries_in(path: Path) -> Map<Text, Metadata> {
  claim if succeeds and result.is_empty() {
    every name: Text { not was_always_listed(name) }
  }

  claim if succeeds { were_looked_up(result) }
  claim if succeeds {
    every name: Text {
      if was_always_there(name) { result.has(name) }
    }
  }

  claim if succeeds {
    every name: Text { was_found_if_always_listed(name) }
  }

  // Files that leave don't spoil a reading. It takes a name that's listed at every look.
  claim if fails ListedButMissing(_) {
    any name: Text { was_always_listed(name) and not was_never_missed(name) }
  }

  var listed = watchdog.answered(io.list_names(path))
  var entries = look_up(path, listed)
  var never_found = listed.filter(name => not entries.has(name))
  for _ in 1..max_looks {
    invariant were_looked_up(entries)
    invariant every name: Text {
      if was_always_there(name) { entries.has(name) }
    }

    invariant every name in never_found {
      listed.has(name) and was_always_listed(name) and not was_never_missed(name)
    }

    invariant every name: Text {
      if was_always_listed(name) { was_found(name) or never_found.has(name) }
    }

    invariant every name: Text {
      if was_always_listed(name) and entries.is_empty() { never_found.has(name) }
    }

    latest = watchdog.answered(io.list_names(path))
    if latest == listed and latest.all(name => entries.has(name)) { break }

    still_listed = Set.of(latest)
    gone = listed.filter(name => not still_listed.has(name))
    unknown = latest.filter(name => not entries.has(name))
    unsettled = Set.of((gone + unknown).map(name => copy names.family(name)))
    later = look_up(path, latest.filter(name => unsettled.has(names.family(name))))

    // The merge can only drop a name of a family that was looked up again.
    prove every name, _ in later { unsettled.has(names.family(name)) }
    prove every name: Text {
      if was_always_there(name) and unsettled.has(names.family(name)) { later.has(name) }
    }

    merge(edit entries, later)
    prove every name, _ in entries { was_found(name) }
    never_found.retain(name => still_listed.has(name) and not entries.has(name))
    listed = latest
  }

  // A hidden name isn't counted, so it's only a sign of damage if nothing else was found either.
  if never_found.any(name => entries.is_empty() or not name.starts_with(".")) {
    fail ListedButMissing {}
  }

  entries
}

// Leaves out the names that are no longer there. A link isn't followed.
fn look_up(path: Path, listed: [Text]) -> Map<Text, Metadata> {
  claim if succeeds { were_looked_up(result) }
  claim if succeeds {
    every name, _ in result { listed.has(name) }
  }

  claim if succeeds {
    every name in listed {
      if was_never_missed(name) { result.has(name) }
    }
  }

  folder = watchdog.answered(io.Folder.open_to_read(path))
  var entries = Map<Text, Metadata>()
  for at, name in listed {
    invariant were_looked_up(entries)

    // Each name so far has been found, unless a lookup missed it.
    invariant every done in listed[..at] {
      if was_never_missed(done) { entries.has(done) }
    }

    found = watchdog.answered(file_details.metadata_in(folder, name))
    if found is some(stat) { entries[name] = stat }
  }

  entries
}

// A file that's found again goes by its later name. One that isn't stays in this reading, since it
// may be the later look that missed it. If it has really left, the next reading will show that.
fn merge(edit entries: Map<Text, Metadata>, later: Map<Text, Metadata>) {
  claim every name, stat in entries { later.get(name) == stat or (old entries).get(name) == stat }
  claim every name, _ in later { entries.has(name) }
  claim if entries.is_empty() { (old entries).is_empty() }
  claim every name, _ in old entries {
    entries.has(name) or any other, _ in later { names.family(other) == names.family(name) }
  }

  found_again = Set.of(later.map((name, stat) => readings.identity(name, stat.inode)))
  entries.retain((name, stat) => not found_again.has(readings.identity(name, stat.inode)))
  for name, stat in later { entries[name] = stat }
}

fn files_among(entries: Map<Text, Metadata>) -> Map<Text, FileFacts> {
  claim every name, stat in entries {
    result.has(name) or stat.kind is :folder or name.starts_with(".")
  }

  claim every name, facts in result {
    entries.get(name) is some(stat) and is_file_with(name, stat, facts)
  }

  var files = Map<Text, FileFacts>()
  for name, stat in entries {
    if stat.kind is :folder or name.starts_with(".") { continue }
    files[name] = FileFacts {
      size: stat.size,
      inode: stat.inode,
      modified: stat.modified,
      changed: stat.changed,
    }
  }

  files
}

fn explain(error: io.Error) -> Text {
  match error.reason {
    :missing => "no such folder"
    :not_folder => "not a folder"
    :denied => "permission denied"
    :busy => "no answer"
    else => "error: {error.reason.name.replace("_", " ")}"
  }
}
