import ./rigs { Rig, down, escape, left, right, rows_of }
import ./world { World }

const backspace = "\x7f"
const up = "\x1b[A"
const home = "\x1b[H"
const end = "\x1b[F"
const page_up = "\x1b[5~"
const page_down = "\x1b[6~"

fn names_of(screen: Str) -> Text { rows_of(screen).map(row => copy row.cut(' ').0).join(" ") }

// A batch with a file that's waiting, one that's stuck, one that was deleted and one that's done.
fn late_batch() -> Rig {
  var rig = Rig.of([("inbox", none), ("work", 1m), ("done", none)])
  rig.scan(["||", "d-0412.csv||", "|b-0412.csv c-0412.csv d-0412.csv e-0413.csv|"])
  rig.scan(List.filled(44, "|b-0412.csv c-0412.csv e-0413.csv|d-0412.json"))
  rig.scan(List.filled(16, "a-0412.csv|b-0412.csv e-0413.csv|d-0412.json"))
  rig
}

test "a batch's files are listed wherever they are, under their totals" {
  var rig = late_batch()
  screen = rig.press("/0412\r")
  expect rows_of(screen) == [
    "a-0412.csv 1 inbox 30s",
    "b-0412.csv 2 work 2m over limit",
    "c-0412.csv 2 work left 30s ago",
    "d-0412.json 3 done 1m58s",
  ]
  expect screen.lines()[2..7] == [
    "│ Name: 0412 │",
    "│ 4 rows. │",
    "│ 1 inbox 1 there, 0 stuck, 0 left │",
    "│ 2 work 1 there, 1 stuck, 1 left │",
    "│ 3 done 1 there, 0 stuck, 0 left │",
  ]
}

test "/ opens Find with no text from any page, and Esc shows the overview, typing or not" {
  var rig = Rig.new(["a|b|"])
  _ = rig.press("/a{escape}" + each("", "1", "1\r"))
  expect names_of(rig.press("/")) == "a b"
  expect rig.press(each("", "b", "b\r", "zzz\r/") + escape).contains("▶ 1 inbox")
}

test "the rows follow each key that's typed" {
  var rig = Rig.new(["Q1-north.csv q1-south.csv q2-north.csv||"])
  expect names_of(rig.press("/q1")) == "Q1-north.csv q1-south.csv"
  expect names_of(rig.press(backspace)) == "Q1-north.csv q1-south.csv q2-north.csv"
  expect names_of(rig.press("\r/*north")) == "Q1-north.csv q2-north.csv"
  expect names_of(rig.press("{escape}/north*.csv")) == "Q1-north.csv q2-north.csv"

  screen = rig.press("{escape}/" + each("north*q", "q.-", "q?"))
  expect screen.contains("No matching file seen.") and screen.contains("0 rows.")
  expect not rig.app.is_showing_help and not rig.session.has_quit()
}

test "every printable key is text, and Backspace takes back a whole character" {
  var rig = Rig.new(["a||"])
  expect rig.press("/{backspace}\tqn?19/sr é日{backspace}").contains("Name: qn?19/sr é │")
  rig.session.send_event(:paste("q1\n"))
  expect rig.press("q").contains("Name: qn?19/sr éq1q │") and not rig.session.has_quit()
}

test "a file that has left is never stuck, and its time is a minimum if it left during a gap" {
  var rig = Rig.new(List.filled(6, "a|b|") + ["a|?|", "||", "||"])
  expect rows_of(rig.press("/")) == ["a 1 inbox left 2s ago", "b 2 convert left ≥2s ago"]
}

test "rows and totals follow each scan, typing or not" {
  var rig = Rig.new(["||"])
  _ = rig.press(each("/k", "/k\r"))
  rig.scan(["k1 x||"])
  screen = rig.press("")
  expect names_of(screen) == "k1" and screen.contains("1 row. │\n│ 1 inbox 1 there")
}

// The name in the row that's highlighted after these keys.
fn Rig.selects(edit self, keys: Str) -> Text {
  _ = @press(keys)
  @highlighted.words().first_where(word => word != "?") else ""
}

test "n selects the stuck file, Enter opens a journey, and Esc comes back to the same place" {
  var rig = late_batch()
  expect rig.selects("/0412\r") == "a-0412.csv"
  expect rig.selects("n") == "b-0412.csv" and rig.selects("n") == "b-0412.csv"
  screen = rig.press("{down}\r")
  expect screen.contains("● 2 work: c-0412.csv") and screen.contains("Left 30s ago")
  expect rig.selects(escape) == "c-0412.csv" and rig.press("").contains("Name: 0412 │")
  expect rig.press(escape).contains("backlog")
}

test "the keys that move through a list work once the typing has ended, from the first row" {
  var rig = Rig.new([List.filled_by(40, at => "f{at.zero_pad(2)}").join(" ") + "||"])
  expect rig.selects("/f{down}{page_down}\r") == "f00"
  expect rig.selects("{down}{down}{up}{right}{left}") == "f01"
  expect rig.selects(end) == "f39" and rig.selects(home) == "f00"
  expect rig.selects(page_down) > "f05" and rig.selects(page_up) == "f00"
  expect rig.selects("{end}/\r") == "f00"
  expect rig.selects("{end}/3\r{down}") == "f31"
}

test "n wraps around among the rows, and does nothing if none of them is stuck" {
  var rig = Rig.new(List.filled(6, "k1 k2 x||k5") + ["k1 k2 k3y x|k4y|k5"])
  _ = rig.press("/k\r")
  for name in ["k2", "k5", "k1", "k2"] { expect rig.selects("n") == name }
  expect rig.selects("/*y\r{down}n") == "k4y"
  expect rig.press("/z\rn\r{down}").contains("No matching file seen.")
}

test "after typing, a number, ? and q do as they do elsewhere" {
  var rig = Rig.new(["a b|c|"])
  expect rig.press("/\r?").contains("Help (esc closes it)")
  expect rig.selects("{escape}9{down}") == "b"
  expect rig.press("2").contains("1 waiting") and rig.press(escape).contains("▶ 2 convert")
  _ = rig.press("/\rq")
  expect rig.session.has_quit()
}

test "on a journey that Find opened, n goes on from its file, and / starts afresh" {
  var rig = Rig.new(["x|a gone k m|z"] + List.filled(6, "x|a k m|z"))
  expect rig.selects("/k\r\rn") == "m" and rig.app.screen is :files
  expect rig.selects("/gone\r\rn") == "z"
  expect rig.press("\r{escape}").contains("1 waiting")
  expect names_of(rig.press("/k\r\r/")) == "x a k m gone z"
}

test "the selection stays with a file that leaves and turns up again, even behind its journey" {
  (open, close) = each(("", ""), ("\r", escape))
  var rig = Rig.new(["||", "k1.csv||", "k1.csv k2.csv||"])
  expect rig.selects("/k\r") == "k1.csv"
  rig.scan(["k2.csv||"])
  expect rig.selects("") == "k1.csv" and names_of(rig.press("")) == "k2.csv k1.csv"
  _ = rig.press(open)
  rig.scan(["k2.csv||", "k2.csv k3.csv||k1.json"])
  expect rig.selects(close) == "k1.json" and names_of(rig.press("")) == "k2.csv k3.csv k1.json"
}

test "the selection keeps its row of a journey, or else takes the next along or the furthest" {
  var rig = Rig.new(["a.csv||z", "a.csv|a.json|z", "a.csv|a.json|a.gz z"])
  expect rig.selects("/\r{down}") == "a.json"
  for (scan, name) in [
    ("a.csv b|a.json|a.gz z", "a.json"),
    ("a.csv b||a.gz z", "a.gz"),
    ("a.csv b||z", "a.csv"),
  ] {
    rig.scan([scan])
    expect rig.selects("") == name
  }
}

test "the selection stays with a file that's renamed, unless that no longer matches" {
  (text, name) = each(("", "b.working"), ("csv", "d.csv"))
  var rig = Rig.new(["a.csv#1 b.csv#2 c.csv#3|-|-"])
  _ = rig.press("/{text}\r{down}")
  rig.scan(["b.working#2 c.csv#3 d.csv#4|-|-"])
  expect rig.selects("") == name
}

fn numbered_files(count: Size) -> Text { List.filled_by(count, at => "f{at}.csv").join(" ") }

test "the selection keeps its place in the list if its journey is forgotten" {
  (later, name) = each(("k3 k4", "k3"), ("", "k1"))
  var rig = Rig.new(["k1 k2|{later}|", "k1|{later}|"])
  expect rig.selects("/k\r{down}") == "k2"
  rig.scan(["k1|{later}|{numbered_files(10_000)}"])
  rig.scan_at(11m, "k1|{later}|")
  expect rig.selects("") == name
}

test "an unreadable folder's files keep their rows and waits, and it's named even with no rows" {
  var rig = Rig.of([("inbox", none), ("work", 9s), ("done", none)])
  rig.scan(List.filled(6, "|x.csv|"))
  _ = rig.press("/x.csv")
  for _ in 0..3 {
    rig.scan(["|?|"])
    screen = rig.press("")
    expect rows_of(screen) == ["x.csv 2 work ≥10s unread, over limit"]
    expect screen.contains("2 work 1 there, 1 stuck, 0 left CAN'T READ: permission denied")
  }

  screen = rig.press("{escape}/zzz")
  expect screen.contains("No matching file seen.") and screen.count("CAN'T READ") == 1
  expect screen.contains("2 work 0 there, 0 stuck, 0 left CAN'T READ: permission denied")
}

test "the rows of a folder that has stopped answering are marked as unread" {
  var rig = Rig.new(["a||"])
  _ = rig.press("/")
  rig.known.observe(15s, [none, none, none])  // Time passes, and the screen gets no report.
  screen = rig.press("")
  expect rows_of(screen) == ["a 1 inbox ≥0s unread"] and screen.count("no answer yet") == 3
}

test "Find takes keys before the first scan, and gives no totals for a stage that's not yet read" {
  var rig = Rig.new([])
  expect rig.press("/q").count("not read yet") == 3
  rig.scan(["qq1 q2||?"])
  screen = rig.press("q1")
  expect names_of(screen) == "qq1" and not rig.session.has_quit()
  expect screen.contains("3 outbox not read yet CAN'T READ") and screen.count("not read yet") == 1
}

test "once a journey has been forgotten, Find says that older files may be missing" {
  var rig = Rig.new(["old.csv||", "||"])
  _ = rig.press("/old.csv")
  rig.scan(["{numbered_files(10_000)}||", "||"])
  before = rig.press("")
  expect names_of(before) == "old.csv" and not before.contains("missing")
  rig.scan_at(2s + 11m, "||")
  after = rig.press("")
  expect after.contains("No matching file seen.") and after.contains("older files may be missing")
}

test "five stages and every mark fit in 80 by 24" {
  (ignore, room) = each(("", 11), ("*.md5", 10))
  titles = ["inbox", "validate", "convert", "compress", "outbox"]
  var rig = Rig.of(titles.map(title => (title, some(9s))), ignore: ignore)
  long = "orders-north-0412"
  rig.scan(["||||?", "{long}.csv {long}.xml|a b c d e f g h i j|||?", "|{long}.json.gz|||?"])
  rig.scan_at(59m + 59s, "|{long}.json.gz|||?")
  rig.scan_at(1h, "?|?|?|?|?")
  screen = rig.press("/\r")
  expect screen.count("CAN'T READ: permission denied") == 5 and rows_of(screen).size == room
  expect screen.contains("│ Ignored files aren't searched. │") == not ignore.is_empty()
  expect rows_of(screen)[1].starts_with("? {long}.xml 1 inbox left 59m56s ago")
  expect rows_of(screen)[2]
    .starts_with("? {long}.json.gz 2 validate 59m55s unread, over limit, unusual")
}

type Scans = Int where 1 <= it <= 20

test "no row is surer than its journey's page or its stage's, and searching changes nothing" (
  seed: u64,
  scans: Scans,
) {
  var real = World.new(), rig = Rig.new([], size: (100, 50))
  _ = rig.press("/\r")
  for round in world.busy_rounds(seed)[..scans] {
    scan = real.play(round)
    rig.observe(real.now, scan.readings)
  }

  rows = rows_of(rig.press(home))
  for row in rows {
    story = rig.press("\r")
    expect row.starts_with("? ") == story.contains("│ ? ")
    _ = rig.press("{escape}{down}")
  }

  for at, title in copy rig.app.titles {
    page = rig.press("{at + 1}")
    for row in rows {
      (name, some(rest)) = row.trim_prefix("? ").cut_text(" {at + 1} {title} ") else continue
      if rest.starts_with("left") { continue }
      (waited, after) = rest.cut(' ')
      reason = (after else "").trim_prefix("unread").trim_prefix(", ")
      expect page.contains(
        "│ "
          + "{name} {waited} {rig.known.stages[at].files[name].facts.size} B {reason}".trim()
          + " │"
      )
      expect row.contains("unread") == page.contains("CAN'T READ")
    }
  }

  expect rig.app.report.pipeline == rig.known
}

test "Find is in the help, and in each page's key line, which fits in 80 columns" {
  var rig = Rig.new(["a||"])
  for keys in ["", "1", "\r"] {
    line = copy rig.press(keys).lines()[23]
    expect line.starts_with("/ find ") and line.ends_with("n (none stuck) ? help q quit")
  }

  expect rig.press("?").contains("/ Find files by part of any step's name. * matches anything.")
}

test "Find's own key line goes by the typing, and by its rows" {
  var rig = Rig.new(List.filled(6, "a||"))
  expect rig.press("/").ends_with("\n* anything enter done esc close")
  expect rig.press("\r").ends_with("\n/ type enter journey esc close n next stuck ? help q quit")
  expect rig.press("/b\r").ends_with("n (none stuck) ? help q quit")
}
