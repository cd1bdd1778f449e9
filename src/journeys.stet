// Stores each file's journey, and forgets the old ones. links.stet decides which journey an arrival
// continues. A journey only goes forward, and may skip stages, since a file can pass through one
// between two scans.
import ./doubts { Doubt }
import ./names
import ./stage { Stage }
import ./stays { Departure, Stay }

// A file that's in no folder may be with a worker, and turn up later. Its journey is forgotten only
// when it's both older than `min_memory` and not among the latest `min_remembered`.
const min_remembered = 10_000
pub const min_memory = 10m

pub type JourneyId = distinct Int

// How a file came to be one of several that an arrival could be. An inherited doubt is only due to
// files that were in doubt already, and `since` is when the last of the first-hand ones left.
pub type Suspicion = first_hand | inherited(since: Duration)

// A file in a stage. While it's still there, the Stage has its wait. `maybe_from` has the files
// that it may have come from, other than the journey's step before.
pub data Step {
  stage: Size,
  name: Text,
  found_at: Duration,
  maybe_from: Doubt? = none,
  suspicion: Suspicion? = none,
  departure: Departure? = none,
}

// `held_in` is the step's stage.
pub fn Step.stay(self, held_in: Stage) -> Stay { @departure?.stay else held_in.files[@name] }

// `stems` has those of every name that its file has had, each with the earliest stage where it did.
pub type Journey {
  pub readonly steps: List<Step>,
  pub readonly is_closed: Bool = false,  // It takes no more steps.
  stems: List<(Text, Size)> = [],
  maybe_to: Doubt? = none,  // the arrivals that may come from its last step
}

pub fn Journey.last_step(self) -> read Step { @steps[@steps.size - 1] }

// What its file may have become, if that has left its last step.
pub fn Journey.maybe_to(self) -> read Doubt? {
  if @last_step().departure is none { none } else { @maybe_to }
}

// True if its file had a name with this stem in the stage, or in an earlier one.
pub fn Journey.had_stem(self, stem: Str, stage: Size) -> Bool {
  @stems.any(((had, since)) => had == stem and since <= stage)
}

// When the file was last noticed to leave, if it's now in no folder.
fn Journey.ended_at(self) -> Duration? {
  if @steps.any(step => step.departure is none) { return none }
  @steps.filter_map(step => step.departure?.noticed).max()
}

pub type Journeys {
  pub readonly by_id: Map<JourneyId, Journey> = Map(),
  pub readonly by_stem: Map<Text, List<JourneyId>> = Map(),
  by_place: Map<(Size, Text), JourneyId> = Map(),  // for each file that's in a stage now
  started: Int = 0,
}

pub fn Journeys.new() -> Journeys { Journeys {} }

pub fn Journeys.get(self, id: JourneyId) -> read Journey? { @by_id.get(id) }

pub fn Journeys.id_at(self, stage: Size, name: Str) -> JourneyId? {
  @by_place.get((stage, copy name))
}

// The name that the journey's file has in this stage, or last had.
pub fn Journeys.name_in(self, id: JourneyId, stage: Size) -> Text? {
  journey = try @by_id.get(id)
  journey.steps.first_where(step => step.stage == stage)?.name
}

// Starts a journey for a file that isn't known to have been anywhere else.
pub fn Journeys.begin(edit self, stage: Size, name: Str, now: Duration, maybe_from: Doubt? = none) {
  id = JourneyId(@started)
  @started += 1
  @by_id[id] = Journey { steps: [Step { stage, name, found_at: now, maybe_from }] }
  @place(id, stage, name)
}

// Adds a step, which settles what the journey's file has become.
pub fn Journeys.extend(
  edit self,
  id: JourneyId,
  stage: Size,
  name: Str,
  now: Duration,
  maybe_from: Doubt?,
) {
  edit journey = @by_id[id]
  journey.steps.push(Step { stage, name, found_at: now, maybe_from })
  journey.maybe_to = none
  @place(id, stage, name)
}

// Lets the journey be found by the name that its file now has.
fn Journeys.place(edit self, id: JourneyId, stage: Size, name: Str) {
  @by_place[(stage, copy name)] = id
  for stem in names.stems(name) {
    if edit @by_id[id].stems.first_where(((known, _)) => known == stem) is some(had) {
      had.1 = min(had.1, stage)
    } else {
      @by_id[id].stems.push((stem, stage))
      @by_stem.get_or_insert(stem, []).push(id)
    }
  }
}

pub fn Journeys.leave(edit self, stage: Size, departure: Departure) {
  id = @by_place.swap_remove((stage, departure.name)) else panic("every file has a journey")
  for edit step in @by_id[id].steps {
    if step.stage == stage { step.departure = departure }
  }
}

// `renamed` has each old name under its new one. One file's new name may be another's old one, so
// they're all given up before any is taken.
pub fn Journeys.rename(edit self, stage: Size, renamed: Map<Text, Text>) {
  var ids = Map<Text, JourneyId>()
  for to, from in renamed {
    ids[to] = @by_place.swap_remove((stage, from)) else panic("every file has a journey")
  }

  for to, id in ids {
    @place(id, stage, to)
    for edit step in @by_id[id].steps {
      if step.stage == stage { step.name = to }
    }
  }
}

pub fn Journeys.add_maybe_to(edit self, id: JourneyId, arrivals: Doubt) {
  edit journey = @by_id[id]
  journey.maybe_to = doubts.joined(journey.maybe_to, arrivals)
}

// A first-hand suspicion is never replaced.
pub fn Journeys.suspect(edit self, id: JourneyId, order: Size, suspicion: Suspicion) {
  edit step = @by_id[id].steps[order]
  if step.suspicion != :first_hand { step.suspicion = suspicion }
}

pub fn Journeys.close(edit self, id: JourneyId) { @by_id[id].is_closed = true }

pub fn Journeys.has_forgotten_any(self) -> Bool { @by_id.size < @started }

pub fn Journeys.forget_old(edit self, now: Duration, keep: Size = min_remembered) {
  var ended = @by_id.filter_map((id, journey) => journey.ended_at().map(at => (at, id)))
  if ended.size <= keep { return }
  ended.sort_by_int(((at, _)) => at.micros())

  var stems = Set<Text>()
  for (at, id) in ended[..ended.size - keep] {
    if now - at <= min_memory { break }
    for (stem, _) in @by_id[id].stems { stems.add(stem) }
    @by_id.swap_remove(id)
  }

  for stem in stems {
    @by_stem[stem].retain(id => @by_id.has(id))
    if @by_stem[stem].is_empty() { @by_stem.swap_remove(stem) }
  }
}
