// Follows files from stage to stage. A journey only goes forward, and may skip stages, since a file
// can pass through one between two scans.
import ./doubts { Doubt }
import ./names
import ./pairing { Candidate }
import ./rivals
import ./stage { Departure }

// A file that's in no folder may be with a worker, and turn up later. Its journey is forgotten only
// when it's both older than `min_memory` and not among the latest `min_remembered`.
const min_remembered = 10_000
const min_memory = 10m

pub type JourneyId = distinct Int

// How a file came to be one of several that an arrival could be. An inherited doubt is only due to
// files that were in doubt already, and `since` is when the last of the first-hand ones left.
pub type Suspicion = first_hand | inherited(since: Duration)

// A file in a stage. While it's still there, the Stage has its wait. `maybe_from` has the files
// that it may have come from, other than the journey's step before.
pub data Step {
  stage: Size,
  name: Text,
  found_at: Duration,
  maybe_from: Doubt? = none,
  suspicion: Suspicion? = none,
  departure: Departure? = none,
}

fn Step.present_until(self, now: Duration) -> Duration { @departure?.noticed else now }

// A doubt about where a file went lasts for `min_memory` from this time. An inherited one keeps the
// time that it came with, or a name that's used often would never get out of doubt.
fn Step.suspected_since(self, now: Duration) -> Duration? {
  left = @present_until(now)
  match try @suspicion {
    :first_hand => left
    :inherited(since) => min(since, left)
  }
}

// `stems` has those of every name that its file has had, each with the earliest stage where it did.
pub type Journey {
  pub readonly steps: List<Step>,
  stems: List<(Text, Size)> = [],
  maybe_to: Doubt? = none,  // the arrivals that may come from its last step
  is_closed: Bool = false,  // It takes no more steps.
}

pub fn Journey.last_step(self) -> read Step { @steps[@steps.size - 1] }

// What its file may have become, if that has left its last step.
pub fn Journey.maybe_to(self) -> read Doubt? {
  if @last_step().departure is none { none } else { @maybe_to }
}

// When the file was last noticed to leave, if it's now in no folder.
fn Journey.ended_at(self) -> Duration? {
  if @steps.any(step => step.departure is none) { return none }
  @steps.filter_map(step => step.departure?.noticed).max()
}

pub type Journeys {
  pub readonly by_id: Map<JourneyId, Journey> = Map(),
  by_stem: Map<Text, List<JourneyId>> = Map(),
  by_place: Map<(Size, Text), JourneyId> = Map(),  // for each file that's in a stage now
  started: Int = 0,
}

pub fn Journeys.new() -> Journeys { Journeys {} }

pub fn Journeys.get(self, id: JourneyId) -> read Journey? { @by_id.get(id) }

pub fn Journeys.id_at(self, stage: Size, name: Str) -> JourneyId? {
  @by_place.get((stage, copy name))
}

// The name that the journey's file has in this stage, or last had.
pub fn Journeys.name_in(self, id: JourneyId, stage: Size) -> Text? {
  journey = try @by_id.get(id)
  journey.steps.first_where(step => step.stage == stage)?.name
}

// Starts a journey for a file that isn't known to have been anywhere else.
pub fn Journeys.begin(edit self, stage: Size, name: Str, now: Duration, maybe_from: Doubt? = none) {
  id = JourneyId(@started)
  @started += 1
  @by_id[id] = Journey { steps: [Step { stage, name, found_at: now, maybe_from }] }
  @place(id, stage, name)
}

// Lets the journey be found by the name that its file now has.
fn Journeys.place(edit self, id: JourneyId, stage: Size, name: Str) {
  @by_place[(stage, copy name)] = id
  for stem in names.stems(name) {
    if edit @by_id[id].stems.first_where(((known, _)) => known == stem) is some(had) {
      had.1 = min(had.1, stage)
    } else {
      @by_id[id].stems.push((stem, stage))
      @by_stem.get_or_insert(stem, []).push(id)
    }
  }
}

pub fn Journeys.leave(edit self, stage: Size, departure: Departure) {
  id = @by_place.swap_remove((stage, departure.name)) else panic("every file has a journey")
  for edit step in @by_id[id].steps {
    if step.stage == stage { step.departure = departure }
  }
}

// `renamed` has each old name under its new one. One file's new name may be another's old one, so
// they're all given up before any is taken.
pub fn Journeys.rename(edit self, stage: Size, renamed: Map<Text, Text>) {
  var ids = Map<Text, JourneyId>()
  for to, from in renamed {
    ids[to] = @by_place.swap_remove((stage, from)) else panic("every file has a journey")
  }

  for to, id in ids {
    @place(id, stage, to)
    for edit step in @by_id[id].steps {
      if step.stage == stage { step.name = to }
    }
  }
}

// Continues or starts a journey for each file that one scan found to be new in the stage.
pub fn Journeys.arrive(edit self, stage: Size, arrived: [Text], now: Duration) {
  for stem, group in arrived.group_by(name => copy names.short_stem(name)) {
    by_long_stem = group.group_by(name => copy names.long_stem(name))

    // If no earlier file is plain orders, then orders.eu.zip and orders.us.zip have nothing in
    // common.
    plain = @leads_before(stage, [stem])
    if @open_among(plain).is_empty() and @unsettled_among(plain, now).is_empty() {
      for long_stem, part in by_long_stem {
        @pair_among(@leads_before(stage, [long_stem]), stage, part, now)
      }
    } else {
      @pair_among(@leads_before(stage, [stem] + by_long_stem.keys()), stage, group, now)
    }
  }
}

// A step whose file had this stem, under its name there or an earlier one.
data Lead { id: JourneyId, order: Size, stem: Text }

fn Journeys.step_of(self, lead: Lead) -> read Step { @by_id[lead.id].steps[lead.order] }

// Each step in an earlier stage that has any of the stems, with the first that it has.
fn Journeys.leads_before(self, stage: Size, stems: [Text]) -> List<Lead> {
  var leads = List<Lead>(), seen = Set<(JourneyId, Size)>()
  for stem in stems {
    ids = @by_stem.get(stem) else continue
    for id in ids {
      journey = @by_id[id]
      for order, step in journey.steps {
        has_stem = journey.stems.any(((had, since)) => had == stem and since <= step.stage)
        if step.stage >= stage or not has_stem or seen.has((id, order)) { continue }
        seen.add((id, order))
        leads.push(Lead { id, order, stem })
      }
    }
  }

  leads
}

fn Journeys.pair_among(edit self, leads: [Lead], stage: Size, arrived: [Text], now: Duration) {
  open = @open_among(leads)
  unsettled = @unsettled_among(leads, now)
  (current, leftovers) = @split_leftovers(open)
  old_doubts = (unsettled + leftovers).filter_map(lead => @step_of(lead).suspected_since(now))

  // Once a doubt is over, what's left of it doesn't get in the way of a run that's alone.
  is_over = old_doubts.max() is some(since)
    and now - since > min_memory
    and leftovers.all(lead => @step_of(lead).departure is not none)
    and @is_clear(arrived, current)
  offered = if is_over and not @is_clear(arrived, open) { current } else { open }

  candidates = @candidates(offered)
  paired = pairing.pair_up(arrived, candidates)
  sources = paired.sources.map(source => source.map(at => offered[at].id))
  named = offered + unsettled
  namesakes = @passed_over(leads, arrived, sources, now)
  var maybe_from = rivals.find(arrived, @candidates(named), paired.sources)
  @add_namesakes(edit maybe_from, arrived, named, namesakes)

  var doubted = List<Text>()
  for at, name in arrived {
    if maybe_from[at] is not none { doubted.push(name) }
    if sources[at] is some(id) {
      @by_id[id].steps.push(Step { stage, name, found_at: now, maybe_from: maybe_from[at] })
      @by_id[id].maybe_to = none
      @place(id, stage, name)
    } else {
      @begin(stage, name, now, maybe_from[at])
    }
  }

  if doubted.is_empty() { return }
  in_doubt = Map.of_pairs(pairing.by_stem(doubted).map((stem, group) => {
    (copy stem, Doubt.new(group.map(name => (copy name, 1)), group.size))
  }))

  @note_maybe_to(named, in_doubt)

  // A namesake that was passed over puts a run in doubt just as an old doubt does.
  latest = (old_doubts + namesakes.map(lead => @step_of(lead).present_until(now))).max()
  suspicion: Suspicion = if latest is some(since) and @is_clear(arrived, current) {
    :inherited(since)
  } else {
    :first_hand
  }

  @suspect(current.filter(lead => in_doubt.has(lead.stem)), suspicion)

  // A departed file's journey ends at the doubt. If it stayed open, no later file of that name
  // could be followed.
  for at in paired.doubtful {
    if candidates[at].has_left { @by_id[offered[at].id].is_closed = true }
  }
}

// The files that went on under another name, where an arrival has exactly theirs and its journey
// doesn't go back to that name. The step that each took may only have been to its log.
fn Journeys.passed_over(
  self,
  leads: [Lead],
  arrived: [Text],
  sources: [JourneyId?],
  now: Duration,
) -> List<Lead> {
  var untraced = Set<Text>()
  for at, name in arrived {
    is_traced = sources[at] is some(id) and @by_id[id].steps.any(step => step.name == name)
    if not is_traced { untraced.add(name) }
  }

  leads.filter(lead => {
    step = @step_of(lead)
    untraced.has(step.name)
      and @next_step(lead) is some(next)
      and next.name != step.name
      and now - step.present_until(now) <= min_memory
  })
}

// The doubts already count the rivals, which some of the namesakes may be.
fn Journeys.add_namesakes(
  self,
  edit maybe_from: List<Doubt?>,
  arrived: [Text],
  named: [Lead],
  namesakes: [Lead],
) {
  if namesakes.is_empty() { return }
  counted = named.group_by(lead => copy @step_of(lead).name)
  wanted = namesakes.group_by(lead => copy @step_of(lead).name)
  for at, name in arrived {
    own = wanted.get(name) else continue
    known = counted.get(name) else []
    added = Set.of(own).difference(Set.of(known))
    maybe_from[at] = doubts.led_by(maybe_from[at], name, known.size, added.size)
  }
}

// `in_doubt` has the arrivals that are in doubt, by stem.
fn Journeys.note_maybe_to(edit self, named: [Lead], in_doubt: Map<Text, Doubt>) {
  for lead in named {
    if in_doubt.get(lead.stem) is some(arrivals) and @next_step(lead) is none {
      edit journey = @by_id[lead.id]
      journey.maybe_to = doubts.joined(journey.maybe_to, arrivals)
    }
  }
}

fn Journeys.candidates(self, leads: [Lead]) -> List<Candidate> {
  leads.map(lead => {
    step = @step_of(lead)
    Candidate { name: step.name, stem: lead.stem, has_left: step.departure is not none }
  })
}

// True if no arrival would be in doubt, were these the only leads.
fn Journeys.is_clear(self, arrived: [Text], leads: [Lead]) -> Bool {
  candidates = @candidates(leads)
  sources = pairing.pair_up(arrived, candidates).sources
  rivals.find(arrived, candidates, sources).all(doubt => doubt is none)
}

// Returns the files that are going through now, and the leftovers. Those have been in doubt before,
// and never shared a folder with the fresh files that have come since.
fn Journeys.split_leftovers(self, open: [Lead]) -> (List<Lead>, List<Lead>) {
  var fresh_since = Map<Size, Duration>()  // by stage
  for lead in open {
    step = @step_of(lead)
    if step.suspicion is not none { continue }
    edit earliest = fresh_since.get_or_insert(step.stage, step.found_at)
    earliest = min(earliest, step.found_at)
  }

  var current = List<Lead>(), leftovers = List<Lead>()
  for lead in open {
    step = @step_of(lead)
    has_shared = fresh_since.get(step.stage) is some(came)
      and not (step.departure is some(departure) and departure.noticed <= came)
    if step.suspicion is none or fresh_since.is_empty() or has_shared {
      current.push(lead)
    } else {
      leftovers.push(lead)
    }
  }

  (current, leftovers)
}

fn Journeys.suspect(edit self, leads: [Lead], suspicion: Suspicion) {
  for lead in leads {
    edit step = @by_id[lead.id].steps[lead.order]
    if step.suspicion != :first_hand { step.suspicion = suspicion }
  }
}

fn Journeys.next_step(self, lead: Lead) -> read Step? { @by_id[lead.id].steps.get(lead.order + 1) }

// Those of the leads that an arrival could continue. Files that have left come first, since they're
// the likelier, and a doubt only names a few.
fn Journeys.open_among(self, leads: [Lead]) -> List<Lead> {
  var open = leads.filter(lead => @next_step(lead) is none and not @by_id[lead.id].is_closed)
  open.sort_by(lead => @step_of(lead).departure is none)
  open
}

// The files whose next step was in doubt, and so may be yet to come.
fn Journeys.unsettled_among(self, leads: [Lead], now: Duration) -> List<Lead> {
  leads.filter(lead => {
    is_in_doubt = if @next_step(lead) is some(next) {
      next.maybe_from is not none
    } else {
      @by_id[lead.id].is_closed
    }

    is_in_doubt and @step_of(lead).suspected_since(now) is some(since) and now - since <= min_memory
  })
}

pub fn Journeys.has_forgotten_any(self) -> Bool { @by_id.size < @started }

pub fn Journeys.forget_old(edit self, now: Duration, keep: Size = min_remembered) {
  var ended = @by_id.filter_map((id, journey) => journey.ended_at().map(at => (at, id)))
  if ended.size <= keep { return }
  ended.sort_by_int(((at, _)) => at.micros())

  var stems = Set<Text>()
  for (at, id) in ended[..ended.size - keep] {
    if now - at <= min_memory { break }
    for (stem, _) in @by_id[id].stems { stems.add(stem) }
    @by_id.swap_remove(id)
  }

  for stem in stems {
    @by_stem[stem].retain(id => @by_id.has(id))
    if @by_stem[stem].is_empty() { @by_stem.swap_remove(stem) }
  }
}
