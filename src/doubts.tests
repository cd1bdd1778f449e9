// What Find and the journeys' pages show of files whose names are alike.
import ./rigs { Rig, down, escape }

fn inbox_and_done(scans: [Str]) -> Rig {
  var rig = Rig.of([("inbox", none), ("done", none)], size: (120, 24))
  rig.scan(["|"])
  rig.scan(scans)
  rig
}

// The rows that Find lists for the text, each with its mark, its name and its stage.
fn Rig.found(edit self, text: Str) -> List<Text> {
  screen = @press("/{text}\r")
  _ = @press(escape)
  table_rows = screen.cut_text("name stage wait state │\n").1 else return []
  table_rows.lines().filter_map(line => {
    words = line.words().list()
    number = try words.find_where(word => word.to_int() is not none)
    words[1..number + 2].join(" ")
  })
}

// The page of the journey in that row of Find's.
fn Rig.journey(edit self, text: Str, row: Size = 0) -> Text {
  page = @press("/{text}\r{down.repeat(row)}\r")
  for _ in 0..2 { _ = @press(escape) }
  page
}

test "a waiting batch doesn't look delivered under a name with no stem in common" {
  var rig =
    inbox_and_done(["orders.eu.csv orders.eu.zip|", "orders.eu.csv|orders.eu.zip orders.us.zip"])
  expect rig.found("eu.csv") == ["orders.eu.csv 1 inbox"]
  expect rig.journey("eu.csv").contains("2 done: not seen here yet")

  expect rig.found(".zip") == ["orders.eu.zip 2 done", "orders.us.zip 2 done"]
  expect rig.journey("eu.zip").contains("1 inbox: orders.eu.zip")
  expect rig.journey("us.zip").contains("1 inbox: not seen here")
}

test "nor does a doubt name a file with no stem in common" {
  var rig =
    inbox_and_done(["sales.csv sales.eu.csv sales.us.csv|", "|sales.zip sales.eu.zip sales.us.zip"])
  expect rig.journey("sales.zip").contains("It may come from sales.csv.")
  expect rig.journey("sales.csv")
    .contains("It may have become sales.zip or sales.eu.zip or sales.us.zip.")
  for part in ["eu", "us"] {
    expect rig.journey("{part}.zip").contains("It may come from sales.{part}.csv or sales.csv.")
    expect rig.journey("{part}.csv").contains("It may have become sales.{part}.zip.")
  }
}

test "a journey's earlier names count, and its later ones don't" {
  var rig = Rig.new(["||", "a.eu.zip||", "|a.eu.csv|", "||a.zip"])
  expect rig.found("a.eu.zip") == ["a.zip 3 outbox"]

  // The step from b.eu.csv is in doubt, so it may be yet to come, but not as b.us.zip.
  rig.scan(["b.eu.csv b.eu.xml||", "b.eu.xml|b.eu.zip|", "b.eu.xml|b.eu.zip b.us.zip|"])
  expect rig.found("b.us") == ["b.us.zip 2 convert"]
}
