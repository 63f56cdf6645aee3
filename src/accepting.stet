// Takes the breaks that a policy accepts out of the findings.
import ./chains
import ./findings { Break, Cause }
import ./policy { Entry }
import ./walk { Releases, Walk }

// The position of a root cause, and of a break under it.
pub data Place { cause: Size, at: Size }

// `places` goes by an entry's position in the policy, and has the one break that it accepted.
pub data Accepted { left: List<Cause>, places: Map<Size, Place> }

// A break as an `accept` entry has to give it.
pub fn quote(releases: Releases, walked: Walk, found: Break) -> Text {
  subject: Text = match found.site {
    :removed_function(name) => "function {name}"
    :pair(id) => chains.title(releases, walked.pairs[id])
  }

  "{subject}: {found.change()}"
}

pub fn accept(
  entries: [Entry],
  releases: Releases,
  walked: Walk,
  take causes: List<Cause>,
) -> Accepted {
  places = find_accepted(entries, releases, walked, causes)
  if places.is_empty() { return Accepted { left: causes, places } }
  Accepted { left: leave_out(causes, Set.of(places.values())), places }
}

// Entries that read the same take their breaks in the report's order.
fn find_accepted(
  entries: [Entry],
  releases: Releases,
  walked: Walk,
  causes: [Cause],
) -> Map<Size, Place> {
  var waiting = Map<Str, List<Size>>(), places = Map<Size, Place>()
  for position, entry in reverse entries {
    if entry.rule is :accept(quoted) { waiting.get_or_insert(quoted, []).push(position) }
  }

  if waiting.is_empty() { return places }
  for number, cause in causes {
    for at, found in cause.breaks {
      if edit waiting.get(quote(releases, walked, found)) is some(positions)
          and positions.pop() is some(position) {
        places[position] = Place { cause: number, at }
      }
    }
  }

  places
}

fn leave_out(causes: [Cause], hidden: Set<Place>) -> List<Cause> {
  var left = List<Cause>()
  for number, cause in causes {
    var breaks = List<Break>()
    for at, found in cause.breaks {
      if not hidden.has(Place { cause: number, at }) { breaks.push(found) }
    }

    if not breaks.is_empty() {
      left.push(Cause { summary: cause.summary, location: cause.location, breaks })
    }
  }

  left
}
