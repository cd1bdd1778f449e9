// The files in earlier stages that an arrival is compared with, and how each of them stands.
import ./journeys { Journey, JourneyId, Journeys, Step }
import ./pairing { Candidate }

// A journey's step at `order`, whose file had this stem, under its name there or an earlier one.
pub data Lead { id: JourneyId, journey: read Journey, order: Size, stem: Str }

// Each step in an earlier stage that has any of the stems, with the first that it has.
pub fn before(stored: Journeys, stage: Size, stems: [Text]) -> List<Lead> {
  var found = List<Lead>(), seen = Set<(JourneyId, Size)>()
  for stem in stems {
    ids = stored.by_stem.get(stem) else continue
    for id in ids {
      journey = stored.by_id[id]
      for order, step in journey.steps {
        if step.stage < stage and journey.had_stem(stem, step.stage) and not seen.has((id, order)) {
          seen.add((id, order))
          found.push(Lead { id, journey, order, stem })
        }
      }
    }
  }

  found
}

pub fn Lead.step(self) -> read Step { @journey.steps[@order] }

pub fn Lead.next_step(self) -> read Step? { @journey.steps.get(@order + 1) }

pub fn Lead.has_left(self) -> Bool { @step().departure is not none }

pub fn Lead.present_until(self, now: Duration) -> Duration { @step().departure?.noticed else now }

// True if an arrival could be its next step.
pub fn Lead.is_open(self) -> Bool { @next_step() is none and not @journey.is_closed }

// True if its next step was in doubt, and so may be yet to come.
pub fn Lead.is_unsettled(self, now: Duration) -> Bool {
  was_in_doubt = if @next_step() is some(next) {
    next.maybe_from is not none
  } else {
    @journey.is_closed
  }

  was_in_doubt and @suspected_since(now) is some(since) and not has_lapsed(since, now)
}

// A doubt about where its file went lasts from this time. An inherited one keeps the time that it
// came with, or a name that's used often would never get out of doubt.
pub fn Lead.suspected_since(self, now: Duration) -> Duration? {
  left = @present_until(now)
  match try @step().suspicion {
    :first_hand => left
    :inherited(since) => min(since, left)
  }
}

// A doubt lasts for as long as its files are sure to be remembered.
pub fn has_lapsed(since: Duration, now: Duration) -> Bool { now - since > journeys.min_memory }

pub fn candidates(found: [Lead]) -> List<Candidate> {
  found.map(lead => Candidate {
    name: lead.step().name,
    stem: lead.stem,
    has_left: lead.has_left(),
  })
}
