// Readings for tests to feed to the monitor.
import system { FileTime }
import ./pattern { WholePattern }
import ./pipeline { Pipeline }
import ./readings { FileFacts, Listing, Reading }

pub fn file_numbered(number: Int) -> FileFacts {
  made = FileTime.from_seconds(number)
  FileFacts { size: 100, inode: number, modified: made, changed: made }
}

pub fn listing_of(at: Duration, take files: Map<Text, FileFacts>) -> Reading {
  :listed(Listing { files, started: at, ended: at })
}

// `names` has spaces between the names. Each name always stands for the same file.
pub fn listed(at: Duration, names: Str) -> Reading {
  listing_of(at, Map.of(names.words().list(), name => (copy name, file_numbered(hash(name)))))
}

fn hash(name: Str) -> Int {
  var total = 0
  for byte in name.bytes { total = (total * 257 + byte) % 1_000_000_007 }
  total
}

pub fn patterns(typed: Str) -> List<WholePattern> {
  typed.words().map(word => WholePattern.read(word) else panic("{word} isn't a pattern"))
}

pub fn denied() -> Reading { :unreadable("permission denied") }

// Plays scans that are 2s apart. Each is written as "a b | c | ?", where ? can't be read.
pub fn play(edit known: Pipeline, scans: [Str]) {
  for scan in scans { play_at(edit known, 2s * known.scans, scan) }
}

pub fn play_at(edit known: Pipeline, now: Duration, scan: Str) {
  known.observe(now, scan.split('|').map(names => {
    if names.trim() == "?" { some(denied()) } else { some(listed(now, names)) }
  }))
}
