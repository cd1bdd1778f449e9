// Draws files whose names are alike in every way, and which come and go for no reason, as a
// worker's logs do. Then it checks what the journeys may and must say about them.
import random
import ./journeys { Journey, JourneyId, Step }
import ./pipeline { Pipeline }
import ./readings { FileFacts }
import ./routes { may_include }
import ./samples { file_numbered, listing_of }
import ./stage { Stage }

// The stems are those that README.md gives.
table Name  | file: Str  | stems: Str {
  plain_csv | "n.csv"    | "n"
  plain_zip | "n.zip"    | "n"
  eu_csv    | "n.eu.csv" | "n.eu"
  eu_xml    | "n.eu.xml" | "n.eu"
  eu_zip    | "n.eu.zip" | "n n.eu"
  eu_bak    | "n.eu.bak" | "n n.eu"
  eu_log    | "n.eu.log" | "n.eu n.eu.log"
  us_csv    | "n.us.csv" | "n.us"
  us_zip    | "n.us.zip" | "n n.us"
}

fn stems_of(file: Str) -> List<Text> {
  name = Name.all.first_where(known => known.file == file) else panic("{file} isn't drawn")
  name.stems.words().map(stem => copy stem)
}

// `stems` has those of the names that each journey's file has had in each stage.
type Watch {
  dice: random.Rng,
  folders: List<Map<Text, FileFacts>> = List.filled(3, Map<Text, FileFacts>()),
  files_made: Int = 0,
  known: Pipeline = Pipeline.new(List.filled(3, Stage.new(2s))),
  stems: Map<(JourneyId, Size), Set<Text>> = Map(),
}

// A file that a scan found to be new.
data Arrival { id: JourneyId, order: Size, step: Step }

// Makes a file, removes one, or moves one to its own folder or a later one.
fn Watch.change(edit self) {
  (stage, name) = (@dice.below(3), Name.all[@dice.below(Name.all.size)].file)
  some(chosen) = copy @dice.choice(@folders[stage].keys()) else return @make(stage, name)
  kind = @dice.below(4)
  if kind == 0 { return @make(stage, name) }

  facts = @folders[stage].swap_remove(chosen) else panic("it was chosen")
  if kind > 1 {
    to = stage + @dice.below(3 - stage)
    @folders[to][if kind == 2 { name } else { chosen }] = facts
  }
}

fn Watch.make(edit self, stage: Size, name: Str) {
  @files_made += 1
  @folders[stage][name] = file_numbered(@files_made)
}

// Changes the folders and scans them. Returns the files that arrived.
fn Watch.scan(edit self) -> List<Arrival> {
  if @known.scans > 0 {
    for _ in 0..@dice.below(8) { @change() }
  }

  now = @known.scanned_at + if @dice.below(3) == 0 { 5m } else { 2s }
  @known.observe(now, @folders.map(files => some(listing_of(now, files))))

  var arrivals = List<Arrival>()
  for id, journey in @known.journeys.by_id {
    for order, step in journey.steps {
      @stems.get_or_insert((id, step.stage), Set()).extend(stems_of(step.name))
      if step.found_at == now { arrivals.push(Arrival { id, order, step }) }
    }
  }

  arrivals
}

// True if the name has a stem that the journey's file had in this stage, or in an earlier one.
fn Watch.is_alike(self, name: Str, id: JourneyId, stage: Size) -> Bool {
  for earlier in 0..=stage {
    had = @stems.get((id, earlier)) else continue
    if stems_of(name).any(stem => had.has(stem)) { return true }
  }

  false
}

// The files in earlier stages that have a stem in common with the arrival.
fn Watch.alike_files(self, arrival: Arrival) -> List<(JourneyId, Step)> {
  var found = List<(JourneyId, Step)>()
  for id, journey in @known.journeys.by_id {
    for step in journey.steps {
      if step.stage < arrival.step.stage and @is_alike(arrival.step.name, id, step.stage) {
        found.push((id, step))
      }
    }
  }

  found
}

test "a step or a doubt only links files with a stem in common" (seed: u64) {
  var watch = Watch { dice: random.new(seed) }
  for _ in 0..20 {
    for arrival in watch.scan() {
      Arrival { id, order, step } = arrival
      expect order == 0 or watch.is_alike(step.name, id, step.stage - 1)

      doubt = step.maybe_from else continue
      alike = watch.alike_files(arrival)
      expect doubt.count <= alike.size
      for (name, count) in doubt.names {
        expect count <= alike.count(((_, earlier)) => earlier.name == name)
      }
    }

    for id, journey in watch.known.journeys.by_id {
      doubt = journey.maybe_to() else continue
      expect doubt.names.all(((name, _)) => watch.is_alike(name, id, journey.last_step().stage))
    }
  }
}

// An arrival may come from `count` of these files, which its doubt doesn't tell apart.
data Suspects { arrival: Text, files: List<(JourneyId, Step)>, count: Int }

test "a file that an arrival may come from says so once it has left, until it has a next step" (
  seed: u64,
) {
  var watch = Watch { dice: random.new(seed) }, suspects = List<Suspects>()
  for _ in 0..20 {
    for arrival in watch.scan() {
      doubt = arrival.step.maybe_from else continue
      files = watch.alike_files(arrival)
      suspects.push(Suspects { arrival: arrival.step.name, files, count: doubt.count })
      for (name, count) in doubt.names {
        named = files.filter(((_, step)) => step.name == name)
        suspects.push(Suspects { arrival: arrival.step.name, files: named, count })
      }
    }

    by_id = watch.known.journeys.by_id
    for group in suspects {
      expect group.count <= group.files.count(((id, step)) => {
        last = by_id[id].last_step()
        last.stage > step.stage
          or last.departure is none
          or (by_id[id].maybe_to() is some(doubt) and may_include(doubt, group.arrival))
      })
    }

    // No other file does.
    for id, journey in by_id {
      doubt = journey.maybe_to() else continue
      last = journey.last_step()
      expect last.departure is not none
      for (name, _) in doubt.names {
        expect suspects.any(group => {
          group.arrival == name
            and group.files.any(((other, step)) => (other, step.stage) == (id, last.stage))
        })
      }
    }
  }
}

// The steps whose next step has another name.
fn Watch.name_changes(self) -> Set<(JourneyId, Size)> {
  var found = Set<(JourneyId, Size)>()
  for id, journey in @known.journeys.by_id {
    for order in 1..journey.steps.size {
      (step, next) = (journey.steps[order - 1], journey.steps[order])
      if next.name != step.name { found.add((id, step.stage)) }
    }
  }

  found
}

test "an arrival goes back to a file of its name, or names any that went on under another" (
  seed: u64,
) {
  var watch = Watch { dice: random.new(seed) }
  for _ in 0..20 {
    before = watch.name_changes()
    arrivals = watch.scan()
    went_on = before.intersection(watch.name_changes())
    for arrival in arrivals {
      Arrival { id, order, step } = arrival
      if watch.known.journeys.by_id[id].steps[..order].any(earlier => earlier.name == step.name) {
        continue
      }

      namesakes = watch.alike_files(arrival).count(((other, earlier)) => {
        left = earlier.departure?.noticed else step.found_at
        earlier.name == step.name
          and went_on.has((other, earlier.stage))
          and step.found_at - left <= 10m
      })

      expect namesakes == 0
        or (step.maybe_from is some(doubt)
          and doubt.names.any(((name, count)) => name == step.name and count >= namesakes))
    }
  }
}
