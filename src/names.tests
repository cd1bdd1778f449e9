test "an extension may be changed, added or dropped" {
  name = each("a", "a.csv", "a.JSON", "a.mp3", "a.csv.gz", "a.tar.gz", "a.odd.GZ", "a.csv.checked")
  expect short_stem(name) == "a"
}

test "numbers, ids and other dotted parts are kept" {
  expect short_stem("batch.0042") == "batch.0042"
  expect short_stem("batch.0042.csv") == "batch.0042"
  expect short_stem("job.9f3a77c1") == "job.9f3a77c1"
  expect short_stem("orders.eu.csv.gz") == "orders.eu"
  expect short_stem("report.2027-01-06.pdf") == "report.2027-01-06"
}

test "odd names are their own stems" {
  name = each("", ".", ".gz", "a.", "csv", "résumé.é")
  expect short_stem(name) == name
}

test "a short stem is the start of its name, and is empty only if that is" (name: Text) {
  expect name.starts_with(short_stem(name))
  expect short_stem(name).is_empty() == name.is_empty()
}

type Part = csv | gz | bz2 | processing | eu | mp4 | v2 | a0042x

test "names that share a stem are of one family" (one: List<Part>, other: List<Part>) {
  first = "n" + one.map(part => ".{part}").join("")
  second = "n" + other.map(part => ".{part}").join("")
  if share_a_stem(first, second) { expect family(first) == family(second) }
  expect known_endings.all(ending => is_extension(ending))
}
