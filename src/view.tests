import ./readings { FileFacts }
import ./report { Order }
import ./rigs { Rig, down, escape, left, right }
import ./samples { file_numbered, listing_of }

test "each stage has a column with its figures" {
  var rig = Rig.new(["old.csv||", "old.csv a.csv||", "old.csv a.csv||", "old.csv|a.json|"])
  screen = rig.press("")
  expect screen.contains("▶ 1 inbox") and screen.contains("3 outbox")
  expect screen.contains("│backlog 1││backlog 1││backlog 0│")
  expect screen.contains("│arrived 1││arrived 1││arrived 0│\n│ per min 10.0││ per min 10.0││")
  expect screen.contains("│departed 1││departed 0││departed 0│")
  expect screen.contains("│typical ~4s││typical unknown││")
  expect screen.contains("│oldest ≥6s││oldest 0s││oldest -│")
  expect screen.contains("│old.csv ≥6s││a.json 0s││")
  expect screen.starts_with("spoolmon watched for 6s") and not screen.contains("STUCK")
}

test "a column says why its files are stuck" {
  var rig = Rig.new(["||", "a b c d e f g h i j||", "slow|old|"])
  rig.scan(List.filled(4, "slow|old|"))
  expect rig.press("").contains("│1 STUCK ││learning 0/10 ││learning 0/10 │\n│1 unusual ││")
  rig.scan(["slow|old|"])
  screen = rig.press("")
  expect screen.contains("2 stuck") and screen.contains("│1 over limit ││1 over limit ││")
}

test "a stage with no limit calls an old file unusual once ten others have come and gone" {
  var rig = Rig.of([("inbox", 1s), ("done", none)])
  rig.scan(["|old.csv"])
  for number in 0..9 { rig.scan(["|old.csv e{number}.csv", "|old.csv"]) }
  learning = rig.press("")
  expect learning.contains("││learning 9/10 │") and not learning.contains("STUCK")

  rig.scan(["|old.csv e9.csv", "|old.csv"])
  screen = rig.press("")
  expect screen.contains("││1 STUCK │") and screen.contains("││1 unusual │")
  expect not screen.contains("over limit")
}

test "an unreadable folder shows what it last had" {
  var rig = Rig.new(["a b||?", "a b||?", "?||?", "?||?"])
  screen = rig.press("")
  expect screen.contains("2 unreadable") and screen.contains("│permission denied ││")
  expect screen.contains("│backlog was 2││backlog 0││ │") and screen.contains("│departed 0││")
  expect screen.contains("│as of 4s ago │") and screen.contains("│a ≥2s│")
}

test "a narrow column that can't be read still gives both reasons that its files are stuck" {
  scans = ["||", "a b c d e f g h i j||"] + List.filled(6, "slow||") + ["?||"]
  var rig = Rig.new(scans.map(scan => scan[..]), size: (60, 24))
  screen = rig.press("")
  expect screen.contains("1 over limit") and screen.contains("1 unusual")
}

test "a column's graph shows its backlog, and a gap where it couldn't be read" {
  var rig = Rig.new(List.filled(5, "a||") + List.filled(5, "?||") + ["a b||"])
  expect rig.press("").contains("▃?▆││ ...││ ...│\n│4m ago peak 2││")
}

test "a narrow terminal shows the columns around the selected one" {
  var rig = Rig.new(["||"], size: (45, 24))
  expect rig.press("").contains("stages 1 to 2 of 3")
  screen = rig.press(right.repeat(5))
  expect screen.contains("stages 2 to 3 of 3") and screen.contains("▶ 3 outbox")
}

fn Rig.listed(self) -> Text {
  @app.rows.map(at => copy @app.selected_stage().files.key_at(at)).join(" ")
}

test "Enter or a number opens a stage, which lists its files and its rules" {
  var rig = Rig.new(["|old|"] + List.filled(5, "|old new|"))
  screen = rig.press(each("{right}\r", "2"))
  expect screen.contains("2 waiting: 1 at the start, 1 arrived, 0 departed")
  expect screen.contains("until 10 files have been timed here (0 so far)")
  expect screen.contains("Your limit is 9s")
  expect screen.contains("old ≥10s 100 B over limit") and screen.contains("new 8s 100 B │")
  expect rig.press(escape).contains("▶ 2 convert")
}

test "an open stage says that it can't be read" {
  var rig = Rig.new(["a||", "?||"])
  expect rig.press("1").contains("CAN'T READ: permission denied. This is how it was 2s ago.")
}

test "files are sorted by wait, name or size, either way round" {
  var rig = Rig.new(["c||", "c a||"])
  files = Map.of([("a", 5), ("b", 9), ("c", 1)], ((name, size)) => {
    (
      copy name,
      FileFacts { ..rig.known.stages[0].files.get(name)?.facts else file_numbered(1), size },
    )
  })

  rig.observe(4s, [listing_of(4s, files), none, none])

  expect rig.press("1").contains("wait ▼") and rig.listed() == "c a b"
  expect rig.press("r").contains("wait ▲") and rig.listed() == "b a c"
  expect rig.press("s").contains("name ▲") and rig.listed() == "a b c"
  expect rig.press("s").contains("size ▼") and rig.listed() == "b a c"
  expect rig.press("s").contains("wait ▼")
}

test "the selection stays on its file as others come and go" {
  var rig = Rig.new(["a b c||"])
  _ = rig.press("1{down}")
  rig.scan(["b c d||"])
  expect rig.app.selected_file() == "b"
  rig.scan(["d||"])
  expect rig.app.selected_file() == "d"
  rig.scan(["||"])
  expect rig.app.selected_file() is none
}

test "the selection stays on a file that a worker claims" {
  var rig = Rig.new(["a#1 b#2 c#3|-|-"])
  _ = rig.press("1{down}")
  rig.scan(["b.working#2 c#3 d#4|-|-"])
  expect rig.app.selected_file() == "b.working"
}

fn Rig.jumps(edit self, count: Int) -> Text {
  var visited = List<Text>()
  for _ in 0..count {
    _ = @press("n")
    visited.push(@app.selected_file() else "-")
  }

  visited.join(" ")
}

test "n visits each stuck file in turn, in the order that they're listed" {
  var rig = Rig.new(List.filled(6, "a c||e") + ["a b c|d|e f"])
  expect rig.jumps(4) == "a c e a"
  _ = rig.press("sr")
  expect rig.jumps(3) == "a e c"
  _ = rig.press("2")
  expect rig.jumps(1) == "e"
}

test "n comes back to a lone stuck file, and says so if there's none" {
  var rig = Rig.new(["a||"])
  expect rig.press("n").contains("none stuck") and rig.app.screen == :overview
  rig.scan(List.filled(5, "a||"))
  expect rig.jumps(2) == "a a"
}

test "a journey follows its file, and says what was missed" {
  var rig = Rig.new(["a.csv||", "a.csv||"])
  screen = rig.press("1\r")
  expect screen.contains("Already here when the folder was first read, 2s ago.")
  expect screen.contains("Still here, after at least 2s.")
  expect screen.contains("3 outbox: not seen here yet")

  rig.scan(["||a.json", "||a.json", "||"])
  expect rig.press("").lines()[2..11].map(line => line.trim_prefix("│").trim_suffix("│").trim())
    == [
      "● 1 inbox: a.csv",
      "Already here when the folder was first read, 8s ago.",
      "Left 4s ago, after at least 2s.",
      "│",
      "○ 2 convert: not seen here",
      "│",
      "● 3 outbox: a.json",
      "Arrived 4s ago.",
      "Left 0s ago, after about 4s.",
    ]
  _ = rig.press(escape)
  expect rig.app.screen == :files
}

test "a journey says when the folder couldn't be read" {
  var rig = Rig.new(["||", "?||", "a||", "a||", "?||"])
  screen = rig.press("1\r")
  expect screen.contains("Arrived during a gap in the scans, which ended 4s ago.")
  expect screen.contains("Last seen 2s ago, after at least 2s. Can't read the folder")
  rig.scan(["||"])
  expect rig.press("").contains("Left after at least 2s, during a gap in the scans")
}

test "a journey gives each reason that its file is stuck" {
  var rig = Rig.new(["||", "a b c d e f g h i j||"] + List.filled(5, "slow||"))
  screen = rig.press("n\r")
  expect screen.contains("STUCK, unusual. Over 6s is unusual") and not screen.contains("limit")
  rig.scan(["slow||"])
  expect rig.press("").contains("STUCK, over limit. Your limit is 9s.")
}

test "the keys for each screen are listed, and ? explains the marks" {
  var rig = Rig.new(["a||"])
  expect rig.press("").ends_with("←→ stage enter open n (none stuck) ? help q quit")
  expect rig.press("1").ends_with("s sort r reverse esc back n (none stuck) ? help q quit")
  expect rig.press("?").contains("≥5m At least that long. The file's arrival wasn't seen.")
  expect not rig.press(escape).contains("At least that long") and rig.app.screen == :files
}

table Scene  | scan: Str {
  empty      | "||"
  early      | "a.csv a.xml b||"
  middle     | "b|a.json c|"
  late       | "|c|a.json b"
  unreadable | "?|?|a.json"
}

type Move = key(u8) | scan(Scene) | resize(u8, u8)

test "no keys, scans or window sizes break the screen" (moves: List<Move>) {
  var rig = Rig.new([])
  _ = rig.press("")
  for move in moves {
    match move {
      :key(choice) => {
        events = rig.session.active_events()
        if not events.is_empty() { rig.session.send_event(events[choice % events.size]) }
      }
      :scan(scene) => rig.scan(List.filled(3, scene.scan))
      :resize(columns, rows) => rig.session.resize((columns / 2 + 1, rows / 8 + 1))
    }

    _ = rig.press("")
    if rig.app.screen is :files | :journey(_, _) {
      expect rig.app.rows.size == rig.app.selected_stage().files.size
      expect (rig.app.selected_file() is none) == rig.app.rows.is_empty()
    }
  }
}

type Letter = p | q | r | s
type Folder = Set<Letter>?
type Repeats = Int where 1 <= it <= 4

// What the folders hold for so many scans in a row.
data Spell { folders: [Folder; 3], repeats: Repeats }
type Spells = List<Spell> where it.size <= 6

fn Spell.scan(self) -> Text {
  @folders
    .map(folder => folder.map(files => files.map(file => "{file}").join(" ")) else "?")
    .join("|")
}

// The words in each stage's column.
fn columns_of(screen: Str) -> List<Text> {
  var columns: List<Text> = List.filled(3, "")
  for line in screen.lines().filter(line => line.starts_with("│")) {
    for at, cell in line.trim_prefix("│").trim_suffix("│").split_text("││") {
      columns[at].add(" {cell.trim()} ")
    }
  }

  columns
}

// The number that's written just before these words, or 0 if they aren't there.
fn number_before(text: Str, words: Str) -> Int {
  (before, some(_)) = text.cut_text(" {words}") else return 0
  before.words().last()?.to_int() else panic("no number before {words}")
}

test "each count, reason and mark on the screen agrees with the files, and n visits the stuck ones" (
  spells: Spells,
  order: Order,
) {
  // A wait of over 6s is unusual in the first stage, and the second learns as it goes. The columns
  // are as narrow as they get, or wide.
  size = (each(60, 100), 26)
  var rig = Rig.new(["||", "a b c d e f g h i j|a b c d e f g h i|", "||"], size)
  rig.scan(List.filled(each(0, 6), "p||"))  // so that it may be stuck for both reasons already
  for spell in spells { rig.scan(List.filled(spell.repeats, spell.scan()[..])) }
  overview = rig.press("")
  _ = rig.press("1" + "s".repeat(Int(order)))

  var stuck = List<(Int, Text)>()
  for at, stage in copy rig.known.stages {
    verdicts = stage.files.map((_, stay) => stage.judge(stay))
    column = columns_of(overview)[at]
    expect number_before(column, "over limit") == verdicts.count(verdict => verdict.is_over_limit)
    expect number_before(column, "unusual") == verdicts.count(verdict => verdict.is_unusual)
    if stage.problem is none {
      expect number_before(column, "STUCK") == verdicts.count(verdict => verdict.is_stuck)
    }

    table = rig.press("{at + 1}")
    for name in rig.listed().words() {
      stay = stage.files[name]
      verdict = stage.judge(stay)
      wait = "{if stay.arrival is :watched(_) { "" } else { "≥" }}{stay.wait().seconds()}s"
      expect column.contains(" {name} {wait} ")

      row = table.lines().first_where(line => line.contains(" {name} {wait} ")) else ""
      expect not row.is_empty()
      expect row.contains("over limit") == verdict.is_over_limit
      expect row.contains("unusual") == verdict.is_unusual
      if verdict.is_stuck { stuck.push((at, copy name)) }
    }
  }

  expect number_before(overview.lines()[0], "stuck") == stuck.size

  _ = rig.press(escape)
  _ = rig.press(left.repeat(2))
  for place in stuck + stuck {
    _ = rig.press("n")
    expect (Int(rig.app.stage), rig.app.selected_file() else "") == place
  }
}
