// A pipeline of three folders that knows what really happens to each file, for drawn tests to
// compare the monitor with. It shares no code with the monitor.
import random
import system { FileTime }
import ./readings { FileFacts, Listing, Reading }

// There are few names, so that files often take one that another has had.
pub type Stem = a | b
pub type Ending = csv | xml | txt | mon | tue  // The monitor doesn't know the last two.

// One file's time in one folder. Each has its own `number`, and `item` is the piece of work, which
// stays the same from stage to stage. A spent file's output has already been written.
pub data File {
  number: Int,
  item: Int,
  stem: Stem,
  facts: FileFacts,
  came: Duration,
  renamed_at: Duration? = none,
  is_spent: Bool = false,
}

// How a file goes on to a later stage.
pub type Way =
  | moved      // It's renamed into the other folder, and keeps its inode.
  | copied     // Its output is written, and it stays until it's removed.
  | taken_out  // It's with a worker, and in no folder, until it's delivered.

// A Pick chooses among the files that are there.
pub type Pick = Int where 0 <= it < 12

pub type Action =
  | create(Stem, Ending, has_old_time: Bool)
  | claim_or_release(Pick)  // adds or removes .working
  | write(Pick)
  | send_again(Pick)  // replaces it with a copy of the same size and time
  | remove(Pick)
  | pass_on(Pick, Way, Ending?, skips_a_stage: Bool)
  | deliver(Pick)
  | pause

// A late reading is taken now, and handed over with the next scan.
pub type Answer = good | failed | silent | late

// The folders that aren't in `troubles` are read well. A slow reading takes 4s.
pub type Place = Int where 0 <= it < 3
pub data Round { actions: List<Action>, troubles: List<(Place, Answer)>, is_slow: Bool }

// What a folder really held at `at`, which was during a reading.
pub data Look { files: Map<Text, File>, started: Duration, at: Duration, ended: Duration }

pub data Scan { readings: List<Reading?> = [], looks: List<Look?> = [] }

data Parcel { stage: Size, name: Text, file: File }

// An orderly world keeps within what README.md says that journeys rely on. Each file is seen before
// it's renamed or passed on, a new extension is one that no earlier stage has, and no file is
// written to or gets an inode that was used before.
pub type World {
  is_orderly: Bool,
  seen_as: Map<Int, Text> = Map(),
  pub readonly now: Duration = 0s,
  pub readonly went: Map<Int, Duration> = Map(),  // when each file left its folder, by its number
  folders: List<Map<Text, File>>,
  with_workers: List<Parcel> = [],
  late_looks: Map<Int, Look> = Map(),
  files_made: Int = 0,
}

pub fn World.new(is_orderly: Bool = false) -> World {
  World { is_orderly, folders: List.filled(3, Map<Text, File>()) }
}

pub fn World.play(edit self, round: Round) -> Scan {
  for action in round.actions {
    @now += 1s
    @act(action)
  }

  started = @now + 1s
  @now = started + if round.is_slow { 4s } else { 0s }
  var scan = Scan {}
  for stage, files in @folders {
    answer = round.troubles.first_where(((place, _)) => place == stage)?.1 else :good
    look = Look { files, started, at: started + (@now - started) / 2, ended: @now }
    given = @late_looks.swap_remove(stage) else if answer is :good { look } else { none }
    if given is none and answer is :late { @late_looks[stage] = look }
    failure: Reading? = if answer is :failed { :unreadable("permission denied") } else { none }
    scan.readings.push(given.map(reading_of) else failure)
    scan.looks.push(given)
    if given is some(shown) {
      for name, file in shown.files { @seen_as[file.number] = name }
    }
  }

  scan
}

fn reading_of(look: Look) -> Reading {
  files = Map.of_pairs(look.files.map((name, file) => (copy name, file.facts)))
  :listed(Listing { files, started: look.started, ended: look.ended })
}

fn World.act(edit self, action: Action) {
  match action {
    :create(stem, ending, has_old_time) => {
      // Files that are unpacked from one archive may all have the same time.
      modified = FileTime.from_seconds(if has_old_time { 0 } else { @now.seconds() })
      facts = FileFacts { size: @files_made, inode: @free_inode(), modified, changed: modified }
      @put(0, "{stem}.{ending}", File { number: 0, item: @files_made, stem, facts, came: @now })
    }
    :claim_or_release(pick) => if @choose_to_work_on(pick) is some(Parcel { stage, name, file }) {
      new_name: Text = if name.strip_suffix(".working") is some(base) {
        base
      } else {
        "{name}.working"
      }

      @remove(stage, new_name)
      @folders[stage].swap_remove(name)
      @folders[stage][new_name] = File { ..file, renamed_at: @now }
    }
    :write(pick) => if not @is_orderly and @choose(pick) is some(Parcel { stage, name, .. }) {
      @folders[stage][name].facts.modified = FileTime.from_seconds(@now.seconds())
    }
    :send_again(pick) => if not @is_orderly
        and @choose(pick) is some(Parcel { stage, name, file }) {
      @put(stage, name, File { ..file, facts: FileFacts { ..file.facts, inode: @free_inode() } })
    }
    :remove(pick) => if @choose(pick) is some(Parcel { stage, name, .. }) { @remove(stage, name) }
    :pass_on(pick, way, ending, skips_a_stage) => if @choose_to_work_on(pick) is some(source) {
      @pass_on(source, way, ending, if skips_a_stage { 2 } else { source.stage + 1 })
    }
    :deliver(pick) => if not @with_workers.is_empty() {
      @write_output(@with_workers.remove(pick % @with_workers.size))
    }
    :pause => @now += 20s
  }
}

fn World.choose(self, pick: Pick) -> Parcel? {
  var all = List<Parcel>()
  for stage, files in @folders {
    for name, file in files { all.push(Parcel { stage, name, file }) }
  }

  if all.is_empty() { none } else { all[pick % all.size] }
}

fn World.choose_to_work_on(self, pick: Pick) -> Parcel? {
  chosen = try @choose(pick)
  is_ready = @seen_as.get(chosen.file.number) == chosen.name and not chosen.file.is_spent
  if is_ready or not @is_orderly { chosen } else { none }
}

fn World.pass_on(edit self, source: Parcel, way: Way, ending: Ending?, stage: Size) {
  Parcel { name, file, .. } = source
  if file.is_spent or source.stage == 2 { return @remove(source.stage, name) }

  mark: Text = if @is_orderly { "{stage}" } else { "" }
  output = Parcel { stage, name: ending.map(new => "{file.stem}.{new}{mark}") else name, file }
  if way is :copied {
    @folders[source.stage][name].is_spent = true
  } else {
    @remove(source.stage, name)
  }

  match way {
    :moved => @put(stage, output.name, file)
    :copied => @write_output(output)
    :taken_out => @with_workers.push(output)
  }
}

fn World.write_output(edit self, output: Parcel) {
  modified = FileTime.from_seconds(@now.seconds())
  facts = FileFacts { ..output.file.facts, inode: @free_inode(), modified }
  @put(output.stage, output.name, File { ..output.file, facts })
}

// It replaces any file that's in its way.
fn World.put(edit self, stage: Size, name: Str, file: File) {
  @remove(stage, name)
  facts = FileFacts { ..file.facts, changed: FileTime.from_seconds(@now.seconds()) }
  @folders[stage][name] = File { ..file, number: @files_made, facts, came: @now, renamed_at: none }
  @files_made += 1
}

fn World.remove(edit self, stage: Size, name: Str) {
  if @folders[stage].swap_remove(name) is some(file) { @went[file.number] = @now }
}

// The lowest one, as on many real disks, so a new file often gets that of one that has just gone.
fn World.free_inode(self) -> Int {
  if @is_orderly { return @files_made }
  var inode = 1
  while @folders.any(files => files.any((_, file) => file.facts.inode == inode)) { inode += 1 }
  inode
}

// Drawn lists tend to be short, and most of their actions find no file to act on. These rounds keep
// a few files moving for longer.
pub fn busy_rounds(seed: u64) -> List<Round> {
  var dice = random.new(seed), rounds = List<Round>()
  for _ in 0..20 {
    var actions = List<Action>(), troubles = List<(Place, Answer)>()
    for _ in 0..dice.below(4) { actions.push(busy_action(edit dice)) }
    if dice.below(4) == 0 { troubles.push((dice.below(3), Answer.all[dice.below(4)])) }
    rounds.push(Round { actions, troubles, is_slow: dice.below(8) == 0 })
  }

  rounds
}

fn busy_action(edit dice: random.Rng) -> Action {
  (pick, ending, is_rare) = (dice.below(12), Ending.all[dice.below(5)], dice.below(4) == 0)
  match dice.below(21) {
    0..=3 => :create(if dice.below(4) == 0 { :b } else { :a }, ending, is_rare)
    4..=10 => :pass_on(
      pick,
      Way.all[dice.below(3)],
      if dice.below(2) == 0 { ending } else { none },
      is_rare,
    )
    11..=12 => :deliver(pick)
    13..=14 => :claim_or_release(pick)
    15..=17 => :remove(pick)
    18 => :write(pick)
    19 => :send_again(pick)
    else => :pause
  }
}
