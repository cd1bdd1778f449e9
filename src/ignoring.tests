// What the pages show of a pipeline that has files to ignore.
import ./rigs { Rig }

fn inbox_and_done(ignore: Str = "readme.txt *.md5") -> Rig {
  Rig.of([("inbox", 1m), ("done", 1m)], ignore: ignore)
}

test "a README that never moves isn't waiting or stuck, and doesn't depart" {
  var rig = inbox_and_done()
  rig.scan(List.filled(61, "README.txt a.csv|"))
  overview = rig.press("")
  expect overview.contains("│backlog 1││backlog 0│") and overview.starts_with("spoolmon 1 stuck")

  page = rig.press("1")
  expect page.contains("1 waiting: 1 at the start, 0 arrived, 0 departed.")
  expect page.contains("a.csv ≥2m 100 B over limit") and not (overview + page).contains("README")
  expect page.contains("Ignored files, not counted: 1.")

  rig.scan(["a.csv|"])
  after = rig.press("")
  expect after.contains("0 arrived, 0 departed.") and not after.contains("Ignored")
}

test "an open stage gives its own ignored files, as of its last good reading" {
  var rig = inbox_and_done()
  rig.scan(["a.md5|?", "a.md5 b.md5 c.md5|?", "?|?"])
  page = rig.press("1")
  expect page.contains("CAN'T READ") and page.contains("Ignored files, not counted: 3.")
  expect not rig.press("2").contains("Ignored")
}
