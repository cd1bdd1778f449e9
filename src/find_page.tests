import ./rigs { Rig, escape }

const backspace = "\x7f"

// The table's rows, as they're drawn.
fn rows_of(screen: Str) -> List<Text> {
  (_, some(table)) = screen.cut_text("name stage wait state │\n") else return []
  table.lines()
    .filter(line => line.starts_with("│"))
    .map(line => copy line.trim_prefix("│").trim_suffix("│").trim())
    .filter(line => not line.is_empty())
}

fn names_of(screen: Str) -> Text { rows_of(screen).map(row => copy row.cut(' ').0).join(" ") }

// A batch with a file that's waiting, one that's stuck, one that was deleted and one that's done.
fn late_batch() -> Rig {
  var rig = Rig.of([("inbox", none), ("work", 1m), ("done", none)])
  rig.scan(["||", "d-0412.csv||", "|b-0412.csv c-0412.csv d-0412.csv e-0413.csv|"])
  rig.scan(List.filled(44, "|b-0412.csv c-0412.csv e-0413.csv|d-0412.json"))
  rig.scan(List.filled(16, "a-0412.csv|b-0412.csv e-0413.csv|d-0412.json"))
  rig
}

test "a batch's files are listed wherever they are, under their totals" {
  var rig = late_batch()
  screen = rig.press("/0412\r")
  expect rows_of(screen) == [
    "a-0412.csv 1 inbox 30s",
    "b-0412.csv 2 work 2m over limit",
    "c-0412.csv 2 work left 30s ago",
    "d-0412.json 3 done 1m58s",
  ]
  expect screen.lines()[2..7] == [
    "│ Name: 0412 │",
    "│ 4 rows. │",
    "│ 1 inbox 1 there, 0 stuck, 0 left │",
    "│ 2 work 1 there, 1 stuck, 1 left │",
    "│ 3 done 1 there, 0 stuck, 0 left │",
  ]
}

test "/ opens Find with no text from any page, and Esc shows the overview, typing or not" {
  var rig = Rig.new(["a|b|"])
  _ = rig.press("/a{escape}" + each("", "1", "1\r"))
  expect names_of(rig.press("/")) == "a b"
  expect rig.press(each("", "b", "b\r", "zzz\r/") + escape).contains("▶ 1 inbox")
}

test "the rows follow each key that's typed" {
  var rig = Rig.new(["Q1-north.csv q1-south.csv q2-north.csv||"])
  expect names_of(rig.press("/q1")) == "Q1-north.csv q1-south.csv"
  expect names_of(rig.press(backspace)) == "Q1-north.csv q1-south.csv q2-north.csv"
  expect names_of(rig.press("\r/*north")) == "Q1-north.csv q2-north.csv"
  expect names_of(rig.press("{escape}/north*.csv")) == "Q1-north.csv q2-north.csv"

  screen = rig.press("{escape}/" + each("north*q", "q.-", "q?"))
  expect screen.contains("No matching file seen.") and screen.contains("0 rows.")
  expect not rig.app.is_showing_help and not rig.session.has_quit()
}

test "every printable key is text, and Backspace takes back a whole character" {
  var rig = Rig.new(["a||"])
  expect rig.press("/{backspace}\tqn?19/sr é日{backspace}").contains("Name: qn?19/sr é │")
  rig.session.send_event(:paste("q1\n"))
  expect rig.press("q").contains("Name: qn?19/sr éq1q │") and not rig.session.has_quit()
}

test "a file that has left is never stuck, and its time is a minimum if it left during a gap" {
  var rig = Rig.new(List.filled(6, "a|b|") + ["a|?|", "||", "||"])
  expect rows_of(rig.press("/")) == ["a 1 inbox left 2s ago", "b 2 convert left ≥2s ago"]
}

test "rows and totals follow each scan, typing or not" {
  var rig = Rig.new(["||"])
  _ = rig.press(each("/k", "/k\r"))
  rig.scan(["k1 x||"])
  screen = rig.press("")
  expect names_of(screen) == "k1" and screen.contains("1 row. │\n│ 1 inbox 1 there")
}
