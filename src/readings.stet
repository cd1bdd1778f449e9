// What one look at a folder finds. Here and everywhere else, a point in time is the Duration since
// the monitor started, on a clock that can't be set back.
import system { FileTime }
import ./names

// A folder isn't read in an instant, so each file was there at some time from `started` to `ended`.
// `skipped` counts the subfolders and hidden files.
pub data Listing {
  files: Map<Text, FileFacts>,
  skipped: Size = 0,
  started: Duration,
  ended: Duration,
  is_on_new_disk: Bool = false,  // It was on another at the last good reading.
}

pub type Reading = listed(Listing) | unreadable(reason: Text)

// `changed` is the status-change time. A copy can be given another file's `modified`, but not that.
pub data FileFacts { size: Int, inode: Int, modified: FileTime, changed: FileTime }

// What stays the same when a file's extension changes within its folder.
pub data Identity { family: Text, inode: Int }

pub fn identity(name: Str, inode: Int) -> Identity {
  Identity { family: names.family(name), inode }
}

// A file that's written in place keeps its inode, and some network disks renumber files that
// haven't changed. So another file has only taken the name if it has a new inode, and a new time or
// size.
pub fn FileFacts.is_replaced_by(self, later: FileFacts) -> Bool {
  claim result == not (@inode == later.inode or later == FileFacts { ..self, inode: later.inode })

  @inode != later.inode
    and (@modified, @changed, @size) != (later.modified, later.changed, later.size)
}
