// Draws renames together with failed, slow and late readings, pauses, reused inodes and moves, and
// compares each stage with what really happened.
import ./journeys { JourneyId }
import ./pipeline { Pipeline }
import ./samples { patterns }
import ./stage { Stage }
import ./wording
import ./world { File, Look, Round, World }

// What the monitor should know of a file. It's mistaken if it has met one of README.md's limits on
// renamed files, and so has another file's wait, or has started its own again.
data Wait {
  file: File,
  came: Duration,  // when it really became work
  since: Duration,
  unseen: Duration?,  // how long it may have been there before that, if its arrival was seen
  is_mistaken: Bool,
  journey: JourneyId? = none,
}

// The real wait of a file that should teach the norm, and how far off its estimate may be.
data Lesson { real: Duration?, margin: Duration }

type Ledger {
  ignored_endings: List<Text>,
  waits: Map<Text, Wait> = Map(),
  last: Look? = none,
  has_failed: Bool = false,
  counts: (Int, Int, Int) = (0, 0, 0),
  lessons: List<Lesson> = [],
}

fn Ledger.matches(self, name: Str) -> Bool {
  @ignored_endings.any(ending => name.ends_with(ending))
}

// README.md's rule for when a file is taken for one in the last scan.
fn Ledger.wait_of(self, name: Str, file: File, look: Look) -> Wait? {
  for old_name, wait in @waits {
    if (wait.file.stem, wait.file.facts.inode) != (file.stem, file.facts.inode) { continue }
    was_held = @last is some(last) and last.files.has(name)
    is_name_reused = old_name != name and (was_held or look.files.has(old_name))
    has_other_day = [".mon", ".tue"].all(day => name.contains(day) != old_name.contains(day))
    is_unchanged = wait.file.facts.modified == file.facts.modified
    if is_unchanged or not (is_name_reused or has_other_day) { return wait }
  }

  none
}

fn Ledger.take_in(edit self, look: Look, real: World) {
  unseen = @last.map(last => look.ended - last.started)
  watched = if not @has_failed and unseen is some(time) and time <= 14s { unseen } else { none }
  var waits = Map<Text, Wait>(), stayed = Set<Int>()
  for name, file in look.files {
    if @matches(name) { continue }
    if @wait_of(name, file, look) is some(wait) {
      stayed.add(wait.file.number)
      is_mistaken = wait.is_mistaken or wait.file.number != file.number
      waits[name] = Wait { ..wait, file, is_mistaken }
    } else {
      is_mistaken = @waits.any((_, wait) => wait.file.number == file.number)

      // A file that was ignored arrives when it's renamed.
      was_there = @last is some(last) and last.files.any((_, other) => other.number == file.number)
      came = if was_there and file.renamed_at is some(time) { time } else { file.came }
      waits[name] = Wait { file, came, since: look.ended, unseen: watched, is_mistaken }
      if @last is none { @counts.0 += 1 } else { @counts.1 += 1 }
    }
  }

  for _, wait in @waits {
    if stayed.has(wait.file.number) { continue }
    @counts.2 += 1
    (some(before), some(after)) = (wait.unseen, watched) else continue

    // A file that's still there has only gone if it's now ignored.
    went = match look.files.keys()
        .first_where(name => look.files[name].number == wait.file.number) {
      some(name) => if @matches(name) { look.files[name].renamed_at } else { none }
      none => real.went[wait.file.number]
    }

    @lessons.push(Lesson {
      real: if wait.is_mistaken { none } else { went.map(time => time - wait.came) },
      margin: (before + after) / 2,
    })
  }

  (@waits, @last, @has_failed) = (waits, look, false)
}

fn compare_stages(rounds: [Round], ignored_endings: List<Text> = []) {
  ignore = patterns(ignored_endings.map(ending => "*{ending}").join(" "))
  var real = World.new(), known = Pipeline.new(List.filled(3, Stage.new(2s, 9s, ignore)))
  var ledgers = List.filled(3, Ledger { ignored_endings })
  for round in rounds {
    scan = real.play(round)
    known.observe(real.now, scan.readings)
    for at, stage in known.stages {
      edit ledger = ledgers[at]
      if scan.readings[at] is some(:unreadable(_)) { ledger.has_failed = true }
      if scan.looks[at] is some(look) { ledger.take_in(look, real) }

      expect stage.files.keys().sorted() == ledger.waits.keys().sorted()
      expect (stage.found_at_start, stage.arrivals, stage.departures) == ledger.counts
      last = ledger.last else continue
      expect stage.ignored.keys().sorted()
        == last.files.keys().filter(name => ledger.matches(name)).sorted()
      for name, stay in stage.files {
        edit wait = ledger.waits[name]
        expect stay.wait() == max(last.started - wait.since, 0s)
        expect wording.wait(stay).starts_with("≥") == (wait.unseen is none)

        journey = known.journeys.id_at(at, name)
        if wait.journey is none { wait.journey = journey }
        expect journey is not none and journey == wait.journey

        if wait.is_mistaken { continue }
        really = last.at - wait.came
        expect stay.wait() <= really
        if stage.judge(stay).is_over_limit { expect really > 9s }
        if wait.unseen is some(unseen) { expect last.started - wait.came <= stay.wait() + unseen }
      }

      learned = stage.norm.recent
      expect learned.size == min(ledger.lessons.size, 200)
      for lesson in ledger.lessons.last_items(100) {
        really = lesson.real else continue
        expect learned.any(wait => (wait - really).abs() <= lesson.margin)
      }
    }
  }
}

test "each stage's files, waits, counts and norm agree with what really happened" (
  rounds: List<Round>,
) {
  compare_stages(rounds)
}

test "in a busy pipeline, each stage agrees with what really happened" (seed: u64) {
  compare_stages(world.busy_rounds(seed))
}

type IgnoredEnding = csv | txt | mon | working

test "each stage agrees with what really happened if files are renamed to and from ignored names" (
  seed: u64,
  first: IgnoredEnding,
  second: IgnoredEnding,
) {
  compare_stages(world.busy_rounds(seed), [".{first}", ".{second}"])
}
