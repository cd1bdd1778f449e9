// Which files a doubt names, and what Find and the journeys' pages show of it.
import ./rigs { Rig, inbox_and_done, rows_of }
import ./routes { after_scans, doubt_of, route_of }
import ./samples { play }

test "an ambiguous name is reported on both sides, and doesn't spoil the next file" {
  var pipeline = after_scans(["a.csv a.xml||"])
  source = pipeline.journeys.id_at(0, "a.xml") else panic("it's there")
  play(edit pipeline, ["|a.json|"])
  expect route_of(pipeline, 1, "a.json") == "1:a.json"
  expect doubt_of(pipeline, 1, "a.json") == Doubt { names: [("a.csv", 1), ("a.xml", 1)], count: 2 }
  expect pipeline.journeys.get(source)?.maybe_to() == Doubt { names: [("a.json", 1)], count: 1 }

  play(edit pipeline, ["a.csv||", "|a.json|"])
  expect route_of(pipeline, 1, "a.json") == "0:a.csv 1:a.json"
}

test "a file that's followed by the likelier of two sources says so" {
  pipeline = after_scans(["a.csv a.xml||", "a.xml|a.json|"])
  expect route_of(pipeline, 1, "a.json") == "0:a.csv 1:a.json"
  expect doubt_of(pipeline, 1, "a.json") == Doubt { names: [("a.xml", 1)], count: 1 }
}

test "the arrival after a doubtful step names that step's source, which may have been its own" {
  pipeline = after_scans(["a.csv a.xml||", "a.xml|a.json|", "|a.json a.pdf|"])
  expect route_of(pipeline, 1, "a.pdf") == "0:a.xml 1:a.pdf"
  expect doubt_of(pipeline, 1, "a.pdf") == Doubt { names: [("a.csv", 1)], count: 1 }
}

test "an exact name leaves no doubt, unless two files have it" {
  expect doubt_of(after_scans(["a.csv a.xml||", "a.xml|a.csv|"]), 1, "a.csv") is none
  expect doubt_of(after_scans(["a.csv|a.csv|", "a.csv||a.csv"]), 2, "a.csv")
    == Doubt { names: [("a.csv", 1)], count: 1 }
}

test "a doubt names the files that have left first, and counts the rest" {
  pipeline = after_scans(["a.aa a.ab a.ac a.ad a.ae a.af||", "a.aa a.ab a.ac a.ad|a.json|"])
  expect doubt_of(pipeline, 1, "a.json")
    == Doubt { names: [("a.ae", 1), ("a.af", 1), ("a.aa", 1)], count: 6 }
  followed = after_scans(["a.aa a.ab a.ac a.ad a.ae||", "a.aa a.ab a.ac a.ad|a.json|"])
  expect doubt_of(followed, 1, "a.json")
    == Doubt { names: [("a.aa", 1), ("a.ab", 1), ("a.ac", 1)], count: 4 }
}

test "a waiting batch doesn't look delivered under a name with no stem in common" {
  var rig =
    inbox_and_done(["orders.eu.csv orders.eu.zip|", "orders.eu.csv|orders.eu.zip orders.us.zip"])
  expect rig.found("eu.csv") == ["orders.eu.csv 1 inbox"]
  expect rig.journey("eu.csv").contains("2 done: not seen here yet")

  expect rig.found(".zip") == ["orders.eu.zip 2 done", "orders.us.zip 2 done"]
  expect rig.journey("eu.zip").contains("1 inbox: orders.eu.zip")
  expect rig.journey("us.zip").contains("1 inbox: not seen here")
}

test "a doubt doesn't name a file with no stem in common" {
  var rig =
    inbox_and_done(["sales.csv sales.eu.csv sales.us.csv|", "|sales.zip sales.eu.zip sales.us.zip"])
  expect rig.journey("sales.zip").contains("It may come from sales.csv.")
  expect rig.journey("sales.csv")
    .contains("It may have become sales.zip or sales.eu.zip or sales.us.zip.")
  for part in ["eu", "us"] {
    expect rig.journey("{part}.zip").contains("It may come from sales.{part}.csv or sales.csv.")
    expect rig.journey("{part}.csv").contains("It may have become sales.{part}.zip.")
  }
}

test "a link goes by the stems of a journey's earlier names, and not of its later ones" {
  var rig = Rig.new(["||", "a.eu.zip||", "|a.eu.csv|", "||a.zip"])
  expect rig.found("a.eu.zip") == ["a.zip 3 outbox"]

  // The step from b.eu.csv is in doubt, so it may be yet to come, but not as b.us.zip.
  rig.scan(["b.eu.csv b.eu.xml||", "b.eu.xml|b.eu.zip|", "b.eu.xml|b.eu.zip b.us.zip|"])
  expect rig.found("b.us") == ["b.us.zip 2 convert"]
}

test "a batch that may have got through says so, whether it's deleted before its output or after" {
  between = each("|", "b1.csv b1.xml|b1.json")
  var rig = inbox_and_done(["b1.csv b1.xml|", between, "|b1.json"])
  expect rig.found("b1") == ["? b1.csv 1 inbox", "? b1.xml 1 inbox", "? b1.json 2 done"]
  for name in ["b1.csv", "b1.xml"] {
    expect rig.journey(name).contains("It may have become b1.json.")
  }
}

test "a batch that may have got through has no doubt while it's there, and is followed later" {
  var rig = inbox_and_done(["b1.csv b1.xml|", "b1.csv b1.xml|b1.json"])
  expect rig.found("b1") == ["b1.csv 1 inbox", "b1.xml 1 inbox", "? b1.json 2 done"]

  rig.scan(["|b1.json", "|b1.csv b1.json", "|b1.json"])
  expect rig.found("b1") == ["? b1.xml 1 inbox", "? b1.json 2 done", "b1.csv 2 done"]
  expect rig.journey("b1.csv").contains("1 inbox: b1.csv")
}

test "a batch that's alone has no doubt, though it's deleted after its output is written" {
  var rig = inbox_and_done(["c.csv|", "c.csv|c.json", "|c.json"])
  expect rig.found("c.") == ["c.json 2 done"]
}

test "the less likely of two sources says what it may have become too, with each later output" {
  var rig = inbox_and_done(["a.csv a.xml|", "a.xml|a.json", "|a.json"])
  expect rig.found("a.xml") == ["? a.xml 1 inbox"]
  expect rig.journey("a.xml").contains("It may have become a.json.")

  rig.scan(["a.txt|a.json", "|a.json a.pdf"])
  expect rig.journey("a.xml").contains("It may have become a.json or a.pdf.")
}

test "files that had left when an arrival named them take no next step, even to their own name" {
  var rig = inbox_and_done(["b1.csv b1.xml|", "|", "|b1.json", "|b1.json b1.csv"])
  expect rig.found("b1")
    == ["? b1.csv 1 inbox", "? b1.xml 1 inbox", "? b1.json 2 done", "? b1.csv 2 done"]
  for row in [0, 1] {
    expect rig.journey("b1", row).contains("It may have become b1.json or b1.csv.")
  }

  for row in [2, 3] {
    page = rig.journey("b1", row)
    expect page.contains("It may come from b1.csv or b1.xml.")
    expect page.contains("inbox: not seen here")
  }
}

test "a file that may have become one of many arrivals names the first three, and counts the rest" {
  var rig = inbox_and_done(["c.csv|", "|", "|c.dat c.json c.pdf c.txt c.xml"])
  rows = rig.found("c.")
  expect rows.size == 6 and rows.all(row => row.starts_with("? "))
  expect rig.journey("c.csv").contains("It may have become c.dat or c.json or c.pdf or 2 more.")
  expect rig.journey("c.pdf").contains("It may come from c.csv.")
}

test "a batch whose log gets there first says where it may come from" {
  between = each("b1.csv|b1.log", "|b1.log")
  var rig = inbox_and_done(["b1.csv|", "b1.csv|b1.log", between, "|b1.csv b1.log"])
  expect rig.found("b1") == ["b1.log 2 done", "? b1.csv 2 done"]
  expect rig.journey("b1", row: 1).contains("It may come from b1.csv.")
}

test "an arrival names the namesake that went on as a log, whatever else it could be" {
  (others, words) = each(
    ("b1.xml", "may instead come from another file: b1.csv."),
    ("b1.dat b1.edi b1.txt b1.xml", "It may come from b1.csv or b1.dat or b1.edi or 2 more."),
  )
  var rig =
    inbox_and_done(["b1.csv|", "b1.csv|b1.log", "b1.csv {others}|b1.log", "{others}|b1.csv"])
  expect rig.found("b1.csv").has("? b1.csv 2 done")
  expect rig.press("2\r").contains(words)
}

test "a namesake that went on as a log is named while it's there, and for ten minutes after" {
  (time, mark) = each((10m, "? "), (10m + 1s, ""))
  var rig = inbox_and_done(["b1.csv|", "b1.csv|b1.log"])
  rig.scan_at(1h, "|")
  rig.scan_at(1h + time, "|b1.csv")
  expect rig.found("b1")[0] == "{mark}b1.csv 2 done"
}

test "runs that go back to their first name on the way have no doubt" {
  var rig = Rig.new(["||"])
  for _ in 0..3 { rig.scan(["c.csv||", "|c.json|", "||c.csv", "||"]) }
  expect rig.found("c.") == List.filled(3, "c.csv 3 outbox")
}

test "a journey names the files that it may belong with" {
  var rig = Rig.new(["a.csv a.dat a.txt a.xml||"])
  _ = rig.press("1\r")
  rig.scan(["|a.json|"])
  expect rig.press("").contains("It may have become a.json.")
  expect rig.press("2\r").contains("It may come from a.csv or a.dat or a.txt or 1 more.")
}

test "a doubt gives a repeated name once, with its count" {
  var rig = Rig.new(["export.csv||", "||", "export.csv||", "|export.json|"])
  expect rig.press("2\r").contains("It may come from export.csv (2 files).")
}

type Format = csv | dat | txt | xml | tsv
type Lost = List<Format> where 2 <= it.size <= 12

test "a doubt gives its first three names once each, and accounts for every file" (
  lost: Lost,
  next: Format,
) {
  var rig = Rig.new([], size: (160, 24))
  for format in lost { rig.scan(["a.{format}||", "||"]) }
  named = copy Set.of(lost).keys().first_items(3)
  var parts = named.map(format => {
    count = lost.count(other => other == format)
    if count == 1 { "a.{format}" } else { "a.{format} ({count} files)" }
  })

  more = lost.count(format => not named.has(format))
  if more > 0 { parts.push("{more} more") }
  rig.scan(["|a.json|"])
  expect rig.press("2\r").contains("It may come from {parts.join(" or ")}.")

  // A step's own source isn't one of the others, even if they have its name.
  rig.scan(["a.{next}||", "|a.json|"])
  expect rig.press("2\r").contains("from another file: {parts.join(" or ")}.")
}

test "a journey says where it took the likelier of two files" {
  var rig = Rig.new(["a.csv a.xml||", "a.xml|a.json|"])
  screen = rig.press("2\r")
  expect screen.contains("1 inbox: a.csv") and screen.count("Ambiguous") == 1
  expect screen.contains("This may instead come from another file: a.xml. │\n│ ● 2 convert: a.json")
}

test "Find marks each row of an ambiguous name" {
  var rig = Rig.new(["b2||", "b1.csv b1.xml b2||", "b2|b1.json|"])
  doubtful: List<Text> = [
    "? b1.csv 1 inbox left 0s ago",
    "? b1.xml 1 inbox left 0s ago",
    "? b1.json 2 convert 0s",
  ]
  expect rows_of(rig.press("/b"))[0] == "b2 1 inbox ≥4s"
  expect rows_of(rig.press("1")) == doubtful
  expect rows_of(rig.press(".csv")) == doubtful[..1]
}
