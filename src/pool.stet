// Chooses which leads some arrivals may be, given the doubts that those have been in. One lost file
// is a rival to each later run of its name, so this is where a doubt is made to end.
import ./journeys { Suspicion }
import ./leads { Lead }
import ./pairing
import ./rivals

pub type Pool {
  pub readonly offered: List<Lead>,  // An arrival may be the next step of one of these.
  pub readonly named: List<Lead>,    // A doubt may name these: the offered, and then the unsettled.
  pub readonly current: List<Lead>,  // These offered ones aren't left over from an old doubt.
  old_doubt_since: Duration?,
}

pub fn Pool.new(found: [Lead], arrived: [Text], now: Duration) -> Pool {
  from found

  // Files that have left come first, since they're the likelier, and a doubt only names a few.
  var open = found.filter(lead => lead.is_open())
  open.sort_by(lead => not lead.has_left())
  unsettled = found.filter(lead => lead.is_unsettled(now))
  (current, leftovers) = split_leftovers(open)
  old_doubt_since = (unsettled + leftovers).filter_map(lead => lead.suspected_since(now)).max()

  // Once a doubt is over, what's left of it doesn't get in the way of a run that's alone.
  is_over = old_doubt_since is some(since)
    and leads.has_lapsed(since, now)
    and leftovers.all(lead => lead.has_left())
    and is_clear(arrived, current)
  offered = if is_over and not is_clear(arrived, open) { current } else { open }
  Pool { named: offered + unsettled, offered, current, old_doubt_since }
}

// How the current files came into doubt, given that an arrival has. Namesakes that went on under
// another name put a run in doubt just as an old doubt does.
pub fn Pool.suspicion(self, arrived: [Text], namesakes: [Lead], now: Duration) -> Suspicion {
  var causes = namesakes.map(lead => lead.present_until(now))
  if @old_doubt_since is some(since) { causes.push(since) }
  if causes.max() is some(latest) and is_clear(arrived, @current) {
    :inherited(latest)
  } else {
    :first_hand
  }
}

// True if no arrival would be in doubt, were these the only leads.
fn is_clear(arrived: [Text], only: [Lead]) -> Bool {
  candidates = leads.candidates(only)
  sources = pairing.pair_up(arrived, candidates).sources
  rivals.find(arrived, candidates, sources).all(doubt => doubt is none)
}

// Returns the files that are going through now, and the leftovers. Those have been in doubt before,
// and never shared a folder with the fresh files that have come since.
fn split_leftovers(take open: List<Lead>) -> (List<Lead>, List<Lead>) {
  var fresh_since = Map<Size, Duration>()  // by stage
  for lead in open {
    step = lead.step()
    if step.suspicion is not none { continue }
    edit earliest = fresh_since.get_or_insert(step.stage, step.found_at)
    earliest = min(earliest, step.found_at)
  }

  var current = List<Lead>(), leftovers = List<Lead>()
  for lead in open {
    step = lead.step()
    has_shared = fresh_since.get(step.stage) is some(came)
      and not (step.departure is some(departure) and departure.noticed <= came)
    if step.suspicion is none or fresh_since.is_empty() or has_shared {
      current.push(lead)
    } else {
      leftovers.push(lead)
    }
  }

  (current, leftovers)
}
