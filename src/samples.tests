// Readings for tests to feed to a stage or a pipeline.
import system { FileTime }
import ./pattern { WholePattern }
import ./pipeline { Pipeline }
import ./readings { FileFacts, Listing, Reading }
import ./stage { Stage }

pub fn file_numbered(number: Int) -> FileFacts {
  made = FileTime.from_seconds(number)
  FileFacts { size: 100, inode: number, modified: made, changed: made }
}

// The file with this inode, or another that has been given it, as written to later.
pub fn written_later(inode: Int) -> FileFacts { FileFacts { ..file_numbered(inode + 100), inode } }

pub fn listing_of(at: Duration, take files: Map<Text, FileFacts>) -> Reading {
  :listed(Listing { files, started: at, ended: at })
}

pub fn holding(at: Duration, take files: List<(Text, FileFacts)>) -> Reading {
  listing_of(at, Map.of_pairs(files))
}

// `names` has spaces between the names. Each always stands for the same file, unless it's given a
// number: "a.csv#1" and then "a.csv.working#1" is a rename.
pub fn listed(at: Duration, names: Str) -> Reading {
  holding(at, names.words().map(word => {
    (name, some(digits)) = word.cut('#') else return (copy word, file_numbered(hash(word)))
    (copy name, file_numbered(digits.to_int() else panic("{word} has no number")))
  }))
}

fn hash(name: Str) -> Int {
  var total = 0
  for byte in name.bytes { total = (total * 257 + byte) % 1_000_000_007 }
  total
}

pub fn patterns(typed: Str) -> List<WholePattern> {
  typed.words().map(word => WholePattern.read(word) else panic("{word} isn't a pattern"))
}

pub fn denied() -> Reading { :unreadable("permission denied") }

// A scan is written as "a b | c#1 | ? | -", where ? can't be read, and - hasn't answered yet.
pub fn readings_of(now: Duration, scan: Str) -> List<Reading?> {
  scan.split('|').map(names => match names.trim() {
    "-" => none
    "?" => some(denied())
    else => some(listed(now, names))
  })
}

// Plays scans that are 2s apart.
pub fn play(edit known: Pipeline, scans: [Str]) {
  for scan in scans { play_at(edit known, 2s * known.scans, scan) }
}

pub fn play_at(edit known: Pipeline, now: Duration, scan: Str) {
  known.observe(now, readings_of(now, scan))
}

pub fn stage_after(seen: [Reading], ignore: Str = "") -> Stage {
  var stage = Stage.new(2s, ignore: patterns(ignore))
  for reading in seen { _ = stage.observe(reading) }
  stage
}

// The files that were there at the start, the arrivals and the departures.
pub fn counts(stage: Stage) -> (Int, Int, Int) {
  (stage.found_at_start, stage.arrivals, stage.departures)
}
