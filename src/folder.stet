// Reads a watched folder. It only lists names and their details, and never opens a file.
import cores
import io
import ./readings { FileFacts, Listing, Reading }

// `device` is the disk that the folder was on at its last good reading.
pub type Folder { path: Path, device: Int? = none }

pub fn Folder.new(path: Path) -> Folder { Folder { path } }

// `start` is when the monitor started.
pub fn Folder.read(edit self, start: MonotonicTime) -> Reading {
  // No failure is passed off as a listing.
  claim if result is :listed(_) { io.list returned _ and io.stat returned some(_) }

  path = @path
  started = Clock.monotonic() - start

  // On a network disk that has hung, an ordinary call would freeze the screen too.
  (entries, found) = cores.without_blocking(() => (io.list(path), io.stat(path))) catch e {
    return :unreadable(match e {
      io.Error(error) => explain(error)
      cores.Interrupted(_) => "interrupted"
    })
  }

  ended = Clock.monotonic() - start

  // A folder that's removed while it's listed looks empty, and so does the mount point of a disk
  // that has been unmounted.
  device = found?.device else return :unreadable("no such folder")
  files = files_among(entries)
  if files.is_empty() and @device is some(before) and before != device {
    return :unreadable("its disk has gone")
  }

  @device = device
  :listed(Listing { skipped: entries.size - files.size, files, started, ended })
}

fn files_among(entries: [io.Entry]) -> Map<Text, FileFacts> {
  var files = Map<Text, FileFacts>()
  for entry in entries {
    if entry.stat.kind is :folder or entry.name.starts_with(".") { continue }
    files[entry.name] = FileFacts {
      size: entry.stat.size,
      inode: entry.stat.inode,
      modified: entry.stat.modified,
    }
  }

  files
}

fn explain(error: io.Error) -> Text {
  match error.reason {
    :missing => "no such folder"
    :not_folder => "not a folder"
    :denied => "permission denied"
    :busy => "no answer"
    else => "error: {error.reason.name.replace("_", " ")}"
  }
}
