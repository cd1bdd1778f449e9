// A step across more than ten unseen minutes is never shown as sure.
import ./rigs { Rig, rows_of }

test "a journey says that its file was out of sight for eleven minutes, and that doesn't grow" {
  var rig = Rig.new(["report.csv||", "||"])
  for time in [11m, 16m] {
    rig.scan_at(2s + time, "|report.json|")
    screen = rig.press("2\r")
    expect screen.contains("● 1 inbox: report.csv")
    expect screen.contains(
      "? Out of sight for 11m, so this may be another file. │\n│ ● 2 convert: report.json"
    )
  }
}

test "a file isn't called out of sight after ten minutes or less, or if its source is still there" {
  (held, time) = each(("", 10m), ("", 2s), ("report.csv", 11m))
  var rig = Rig.new(["report.csv||", "{held}||"])
  rig.scan_at(2s + time, "{held}|report.json|")
  screen = rig.press("2\r")
  expect screen.contains("● 1 inbox: report.csv") and not screen.contains("Out of sight")
}

// What the monitor sees of a source in the time before its namesake arrives.
type Absence = seen_to_leave | still_there | unreadable | no_scans

test "a step across more than ten unseen minutes is never shown as sure, and no other gets the line" {
  (from, to) = each((0, 1), (0, 2), (1, 2))
  absence = each(Absence.all)
  (time, words) = each((10m, ""), (10m + 1s, "10m01s"), (50h, "2d02h"))
  var held: List<Text> = ["", "", ""]
  rival = each("", "a.xml")  // It stays, and so has a line of its own.
  held[from] = "a.csv {rival}"
  var rig = Rig.new([held.join("|")[..]])
  if absence is :seen_to_leave { held[from] = rival }
  rig.scan_at(2s, held.join("|"))

  if absence is :no_scans { held[from] = rival }
  if absence is :unreadable { held[from] = "?" }
  held[to] = if absence is :still_there | :unreadable { "a.csv" } else { "a.json" }

  // It reads the same once the source is known to have gone.
  for later in [0s, 1h] {
    rig.scan_at(2s + time + later, held.join("|"))
    screen = rig.press("{to + 1}\r")
    expect screen.count("●") == 2
    if absence is :still_there or time <= 10m {
      expect not screen.contains("Out of sight")
    } else {
      expect screen.contains(
        "? Out of sight for {words}, so this may be another file. │\n│ ● {to + 1}"
      )
    }

    held[from] = rival
  }
}

test "Find marks a file that was out of sight for over ten minutes, at any of its steps" {
  (time, mark) = each((10m, ""), (10m + 1s, "? "))
  var rig = Rig.new(["a.csv||", "||"])
  rig.scan_at(2s + time, "|a.json|")
  rig.scan_at(4s + time, "||a.json")
  expect rows_of(rig.press("/")) == ["{mark}a.json 3 outbox 0s"]
}
