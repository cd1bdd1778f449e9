// All that the monitor knows: the stages in order, and the journeys between them.
import ./journeys { Journeys }
import ./links
import ./readings { Reading }
import ./stage { Changes, Stage }

pub type Pipeline {
  pub readonly stages: List<Stage>,
  pub readonly journeys: Journeys = Journeys.new(),
  pub readonly scanned_at: Duration = 0s,
  pub readonly scans: Int = 0,
}

pub fn Pipeline.new(take stages: List<Stage>) -> Pipeline { Pipeline { stages } }

// Takes in one scan, which has a reading for each stage, or none if its folder hasn't answered yet.
pub fn Pipeline.observe(edit self, now: Duration, scan: [Reading?]) {
  require scan.size == @stages.size

  // Whatever the other folders show, one that wasn't read loses no file and counts no departure.
  claim @stages.size == (old @stages).size
  claim every at in 0..scan.size {
    scan[at] is some(:listed(_))
      or (identical(@stages[at].files, (old @stages)[at].files)
        and @stages[at].departures == (old @stages)[at].departures)
  }

  // Each stage accounts for the files of its own folder's reading, or why that failed.
  claim every at in 0..scan.size {
    match scan[at] {
      some(:listed(listing)) => stage.accounts_for(@stages[at], listing)
      some(:unreadable(reason)) => @stages[at].problem == reason
      none => identical(@stages[at], (old @stages)[at])
    }
  }

  // In pipeline order, a file's departure is known by the time that its arrival is paired.
  for at, answer in scan {
    if answer is some(reading) {
      is_first = @stages[at].read_at is none
      changes = @stages[at].observe(reading)
      follow(edit @journeys, at, changes, is_first, now)
    }
  }

  @journeys.forget_old(now)
  @scanned_at = now
  @scans += 1
}

fn follow(edit journeys: Journeys, stage: Size, changes: Changes, is_first: Bool, now: Duration) {
  for departure in changes.left { journeys.leave(stage, departure) }
  journeys.rename(stage, changes.renamed)

  // Nobody saw the first files move, so a namesake in an earlier stage says nothing about them.
  if is_first {
    for name in changes.arrived { journeys.begin(stage, name, now) }
  } else {
    links.link_arrivals(edit journeys, stage, changes.arrived, now)
  }
}
