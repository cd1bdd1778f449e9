// Links each file that arrives in a stage to the journeys before it. Arrivals with alike names are
// taken together, and each such group goes through these steps:
// 1. Find the earlier files that have one of its stems (leads.stet).
// 2. Choose those that are still in play, which ends old doubts (pool.stet).
// 3. Pair each arrival with its likeliest source (pairing.stet).
// 4. Give each a doubt that names the other files that it may be: its rivals (rivals.stet), and any
//    namesake that went on under another name.
// 5. If any is in doubt, mark the earlier files, for their own journeys and for later arrivals.
// Only `link` changes the journeys, once all that has been decided.
import ./doubts { Doubt }
import ./journeys { JourneyId, Journeys, Suspicion }
import ./leads { Lead }
import ./names
import ./pairing
import ./pool { Pool }
import ./rivals

// For each arrival, the journey that it continues, and the other files that it may come from.
data Decision { sources: List<JourneyId?>, maybe_from: List<Doubt?>, marks: List<Mark> }

// What a doubt does to an earlier file.
type Mark =
  | may_have_become(JourneyId, Doubt)
  | suspected(JourneyId, order: Size, Suspicion)
  | closed(JourneyId)

// Continues or starts a journey for each file that one scan found to be new in the stage.
pub fn link_arrivals(edit stored: Journeys, stage: Size, arrived: [Text], now: Duration) {
  for short_stem, group in arrived.group_by(name => copy names.short_stem(name)) {
    by_long_stem = group.group_by(name => copy names.long_stem(name))

    // The pairing keeps orders.eu.zip and orders.us.zip apart by itself, but a group's old doubts
    // only end together. So the two are one group only if both could be a file of the stem orders,
    // or else a doubt about one would keep a doubt about the other alive.
    has_common_lead = leads.before(stored, stage, [short_stem])
      .any(lead => lead.is_open() or lead.is_unsettled(now))
    if has_common_lead {
      link(edit stored, [short_stem] + by_long_stem.keys(), stage, group, now)
    } else {
      for long_stem, part in by_long_stem { link(edit stored, [long_stem], stage, part, now) }
    }
  }
}

fn link(edit stored: Journeys, stems: [Text], stage: Size, arrived: [Text], now: Duration) {
  decision = decide(leads.before(stored, stage, stems), arrived, now)

  // The marks come first, since a new step clears what its source may have become.
  for mark in decision.marks {
    match mark {
      :may_have_become(id, arrivals) => stored.add_maybe_to(id, arrivals)
      :suspected(id, order, suspicion) => stored.suspect(id, order, suspicion)
      :closed(id) => stored.close(id)
    }
  }

  for at, name in arrived {
    match decision.sources[at] {
      some(id) => stored.extend(id, stage, name, now, decision.maybe_from[at])
      none => stored.begin(stage, name, now, decision.maybe_from[at])
    }
  }
}

fn decide(found: [Lead], arrived: [Text], now: Duration) -> Decision {
  in_play = Pool.new(found, arrived, now)
  paired = pairing.pair_up(arrived, leads.candidates(in_play.offered))
  sources = paired.sources.map(source => source.map(at => in_play.offered[at]))

  namesakes = passed_over(found, arrived, sources, now)
  var maybe_from = rivals.find(arrived, leads.candidates(in_play.named), paired.sources)
  add_namesakes(edit maybe_from, arrived, in_play.named, namesakes)

  in_doubt = in_doubt_by_stem(arrived, maybe_from)
  marks: List<Mark> = if in_doubt.is_empty() {
    []
  } else {
    marks_on(in_play, paired.doubtful, in_doubt, in_play.suspicion(arrived, namesakes, now))
  }

  Decision { sources: sources.map(source => source?.id), maybe_from, marks }
}

// The files that went on under another name, where an arrival has exactly theirs and its journey
// doesn't go back to that name. The step that each took may only have been to its log.
fn passed_over(found: [Lead], arrived: [Text], sources: [Lead?], now: Duration) -> List<Lead> {
  from found

  var untraced = Set<Text>()
  for at, name in arrived {
    is_traced = sources[at] is some(source) and source.journey.steps.any(step => step.name == name)
    if not is_traced { untraced.add(name) }
  }

  found.filter(lead => {
    untraced.has(lead.step().name)
      and lead.next_step() is some(next)
      and next.name != lead.step().name
      and not leads.has_lapsed(lead.present_until(now), now)
  })
}

// The doubts already have the `counted` files, which some of the namesakes may be.
fn add_namesakes(
  edit maybe_from: List<Doubt?>,
  arrived: [Text],
  counted: [Lead],
  namesakes: [Lead],
) {
  if namesakes.is_empty() { return }
  (counted_steps, namesake_steps) = (steps_by_name(counted), steps_by_name(namesakes))
  for at, name in arrived {
    own = namesake_steps.get(name) else continue
    known = counted_steps.get(name) else []
    added = Set.of(own).difference(Set.of(known))
    maybe_from[at] = doubts.led_by(maybe_from[at], name, known.size, added.size)
  }
}

fn steps_by_name(found: [Lead]) -> Map<Text, List<(JourneyId, Size)>> {
  var steps = Map<Text, List<(JourneyId, Size)>>()
  for lead in found {
    steps.get_or_insert(lead.step().name, []).push((lead.id, lead.order))
  }

  steps
}

// The arrivals that are in doubt, under each of their stems.
fn in_doubt_by_stem(arrived: [Text], maybe_from: [Doubt?]) -> Map<Text, Doubt> {
  var doubted = List<Text>(), by_stem = Map<Text, Doubt>()
  for at, name in arrived {
    if maybe_from[at] is not none { doubted.push(name) }
  }

  for stem, group in pairing.by_stem(doubted) {
    by_stem[stem] = Doubt.new(group.map(name => (copy name, 1)), group.size)
  }

  by_stem
}

// `doubtful` has the positions of the offered files that an arrival with no source may be.
fn marks_on(
  in_play: Pool,
  doubtful: [Size],
  in_doubt: Map<Text, Doubt>,
  suspicion: Suspicion,
) -> List<Mark> {
  var marks = List<Mark>()
  for lead in in_play.named {
    if in_doubt.get(lead.stem) is some(arrivals) and lead.next_step() is none {
      marks.push(:may_have_become(lead.id, arrivals))
    }
  }

  for lead in in_play.current {
    if in_doubt.has(lead.stem) { marks.push(:suspected(lead.id, lead.order, suspicion)) }
  }

  // A departed file's journey ends at the doubt. If it stayed open, no later file of that name
  // could be followed.
  for at in doubtful {
    if in_play.offered[at].has_left() { marks.push(:closed(in_play.offered[at].id)) }
  }

  marks
}
