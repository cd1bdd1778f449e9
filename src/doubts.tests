// What Find and the journeys' pages show of files whose names are alike.
import ./rigs { Rig, inbox_and_done }

test "a waiting batch doesn't look delivered under a name with no stem in common" {
  var rig =
    inbox_and_done(["orders.eu.csv orders.eu.zip|", "orders.eu.csv|orders.eu.zip orders.us.zip"])
  expect rig.found("eu.csv") == ["orders.eu.csv 1 inbox"]
  expect rig.journey("eu.csv").contains("2 done: not seen here yet")

  expect rig.found(".zip") == ["orders.eu.zip 2 done", "orders.us.zip 2 done"]
  expect rig.journey("eu.zip").contains("1 inbox: orders.eu.zip")
  expect rig.journey("us.zip").contains("1 inbox: not seen here")
}

test "nor does a doubt name a file with no stem in common" {
  var rig =
    inbox_and_done(["sales.csv sales.eu.csv sales.us.csv|", "|sales.zip sales.eu.zip sales.us.zip"])
  expect rig.journey("sales.zip").contains("It may come from sales.csv.")
  expect rig.journey("sales.csv")
    .contains("It may have become sales.zip or sales.eu.zip or sales.us.zip.")
  for part in ["eu", "us"] {
    expect rig.journey("{part}.zip").contains("It may come from sales.{part}.csv or sales.csv.")
    expect rig.journey("{part}.csv").contains("It may have become sales.{part}.zip.")
  }
}

test "a journey's earlier names count, and its later ones don't" {
  var rig = Rig.new(["||", "a.eu.zip||", "|a.eu.csv|", "||a.zip"])
  expect rig.found("a.eu.zip") == ["a.zip 3 outbox"]

  // The step from b.eu.csv is in doubt, so it may be yet to come, but not as b.us.zip.
  rig.scan(["b.eu.csv b.eu.xml||", "b.eu.xml|b.eu.zip|", "b.eu.xml|b.eu.zip b.us.zip|"])
  expect rig.found("b.us") == ["b.us.zip 2 convert"]
}

test "a batch that may have got through says so, whether it's deleted before its output or after" {
  between = each("|", "b1.csv b1.xml|b1.json")
  var rig = inbox_and_done(["b1.csv b1.xml|", between, "|b1.json"])
  expect rig.found("b1") == ["? b1.csv 1 inbox", "? b1.xml 1 inbox", "? b1.json 2 done"]
  for name in ["b1.csv", "b1.xml"] {
    expect rig.journey(name).contains("It may have become b1.json.")
  }
}

test "it says nothing while it's still there, and is followed if it turns up later" {
  var rig = inbox_and_done(["b1.csv b1.xml|", "b1.csv b1.xml|b1.json"])
  expect rig.found("b1") == ["b1.csv 1 inbox", "b1.xml 1 inbox", "? b1.json 2 done"]

  rig.scan(["|b1.json", "|b1.csv b1.json", "|b1.json"])
  expect rig.found("b1") == ["? b1.xml 1 inbox", "? b1.json 2 done", "b1.csv 2 done"]
  expect rig.journey("b1.csv").contains("1 inbox: b1.csv")
}

test "a batch that's alone has no doubt, though it's deleted after its output is written" {
  var rig = inbox_and_done(["c.csv|", "c.csv|c.json", "|c.json"])
  expect rig.found("c.") == ["c.json 2 done"]
}

test "the less likely of two sources says what it may have become too, with each later output" {
  var rig = inbox_and_done(["a.csv a.xml|", "a.xml|a.json", "|a.json"])
  expect rig.found("a.xml") == ["? a.xml 1 inbox"]
  expect rig.journey("a.xml").contains("It may have become a.json.")

  rig.scan(["a.txt|a.json", "|a.json a.pdf"])
  expect rig.journey("a.xml").contains("It may have become a.json or a.pdf.")
}

test "a run that's taken for a lost one doesn't look lost itself, and the doubt still ends" {
  run: List<Text> = ["export.csv|", "export.csv|export.csv", "|export.csv"]
  var rig = inbox_and_done(["export.csv|", "|"] + run)
  expect rig.found("export") == ["? export.csv 1 inbox", "? export.csv 2 done"]
  second = rig.journey("export")
  expect second.contains("It may have become export.csv.")
    and not second.contains("not seen here yet")

  for minute in 1..12 {
    for at, scan in ["|"] + run { rig.scan_at(1m * minute + 4s + 2s * at, scan) }
  }

  rig.scan_at(12m + 4s, "|")
  before = rig.found("export")
  for at, scan in run { rig.scan_at(12m + 6s + 2s * at, scan) }
  expect rig.found("export").sorted() == (before + ["export.csv 2 done"]).sorted()
}

test "a batch whose log gets there first says where it may come from" {
  between = each("b1.csv|b1.log", "|b1.log")
  var rig = inbox_and_done(["b1.csv|", "b1.csv|b1.log", between, "|b1.csv b1.log"])
  expect rig.found("b1") == ["b1.log 2 done", "? b1.csv 2 done"]
  expect rig.journey("b1", row: 1).contains("It may come from b1.csv.")
}

test "it names that file even if it's taken for another, or there are many that it could be" {
  (others, words) = each(
    ("b1.xml", "may instead come from another file: b1.csv."),
    ("b1.dat b1.edi b1.txt b1.xml", "It may come from b1.csv or b1.dat or b1.edi or 2 more."),
  )
  var rig =
    inbox_and_done(["b1.csv|", "b1.csv|b1.log", "b1.csv {others}|b1.log", "{others}|b1.csv"])
  expect rig.found("b1.csv").has("? b1.csv 2 done")
  expect rig.press("2\r").contains(words)
}

test "that holds while the file is there, and for ten minutes after it left" {
  (time, mark) = each((10m, "? "), (10m + 1s, ""))
  var rig = inbox_and_done(["b1.csv|", "b1.csv|b1.log"])
  rig.scan_at(1h, "|")
  rig.scan_at(1h + time, "|b1.csv")
  expect rig.found("b1")[0] == "{mark}b1.csv 2 done"
}

test "runs that go back to their first name on the way have no doubt" {
  var rig = Rig.new(["||"])
  for _ in 0..3 { rig.scan(["c.csv||", "|c.json|", "||c.csv", "||"]) }
  expect rig.found("c.") == List.filled(3, "c.csv 3 outbox")
}

test "nor does such a doubt keep itself alive" {
  var rig = inbox_and_done(["a.csv|", "|a.log"])
  for minute in 1..=12 {
    rig.scan_at(1m * minute, "a.xml|")
    rig.scan_at(1m * minute + 2s, "|a.csv")
    expect rig.found("a.xml")[0] == if minute <= 10 { "? a.csv 2 done" } else { "a.csv 2 done" }
  }
}
