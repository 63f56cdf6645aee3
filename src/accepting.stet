// Takes the breaks that a policy accepts out of the findings.
import ./chains
import ./findings { Break, Cause }
import ./policy { Entry }
import ./walk { Releases, Walk }

// The position of a root cause, and of a break under it.
pub data Place { cause: Size, at: Size }

// `places` goes by an entry's position in the policy, and has the one break that it accepted.
pub data Accepted { left: List<Cause>, places: Map<Size, Place> }

// A break as an `accept` entry has to give it.
pub fn quote(releases: Releases, walked: Walk, found: Break) -> Text {
  subject: Text = match found.site {
    :removed_function(name) => "function {name}"
    :pair(id) => chains.title(releases, walked.pairs[id])
  }

  "{subject}: {found.change()}"
}

pub spec fn accepts(entries: [Entry], position: Int, quoted: Str) -> Bool {
  entries.get(position)?.rule is some(:accept(own)) and own == quoted
}

pub spec fn break_at(causes: [Cause], place: Place) -> Break? {
  (try causes.get(place.cause)).breaks.get(place.at)
}

// Whether a break is among these, under a root cause that reads as its own did.
pub spec fn lists(causes: [Cause], own: Cause, found: Break) -> Bool {
  any cause in causes {
    cause.summary == own.summary and cause.location == own.location and cause.breaks.has(found)
  }
}

pub fn accept(
  entries: [Entry],
  releases: Releases,
  walked: Walk,
  take causes: List<Cause>,
) -> Accepted {
  // An entry has one place at most, and the break that's there reads exactly as the entry does.
  claim every position, place in result.places {
    break_at(old causes, place) is some(found)
      and accepts(entries, position, quote(releases, walked, found))
  }

  // Every other break is left, and nothing else is.
  claim every number, cause in old causes {
    every at, found in cause.breaks {
      result.places.values().has(Place { cause: number, at }) or lists(result.left, cause, found)
    }
  }

  claim every cause in result.left {
    every found in cause.breaks { lists(old causes, cause, found) }
  }

  claim if result.places.is_empty() { result.left == old causes }
  claim if (old causes).is_empty() { result.left.is_empty() }

  places = find_accepted(entries, releases, walked, causes)
  if places.is_empty() { return Accepted { left: causes, places } }
  Accepted { left: leave_out(causes, Set.of(places.values())), places }
}

// Entries that read the same take their breaks in the report's order.
fn find_accepted(
  entries: [Entry],
  releases: Releases,
  walked: Walk,
  causes: [Cause],
) -> Map<Size, Place> {
  claim every position, place in result {
    break_at(causes, place) is some(found)
      and accepts(entries, position, quote(releases, walked, found))
  }

  var waiting = Map<Str, List<Size>>(), places = Map<Size, Place>()
  for position, entry in reverse entries {
    invariant are_filed(waiting, entries)

    if entry.rule is :accept(quoted) { waiting.get_or_insert(quoted, []).push(position) }
  }

  if waiting.is_empty() { return places }
  for number, cause in causes {
    invariant are_filed(waiting, entries)
    invariant every position, place in places {
      break_at(causes, place) is some(own)
        and accepts(entries, position, quote(releases, walked, own))
    }

    for at, found in cause.breaks {
      invariant are_filed(waiting, entries)
      invariant every position, place in places {
        break_at(causes, place) is some(own)
          and accepts(entries, position, quote(releases, walked, own))
      }

      if edit waiting.get(quote(releases, walked, found)) is some(positions)
          and positions.pop() is some(position) {
        places[position] = Place { cause: number, at }
      }
    }
  }

  places
}

// Each of these entries is under the text that it accepts.
spec fn are_filed(waiting: Map<Str, List<Size>>, entries: [Entry]) -> Bool {
  every quoted, positions in waiting {
    every position in positions { accepts(entries, position, quoted) }
  }
}

fn leave_out(causes: [Cause], hidden: Set<Place>) -> List<Cause> {
  claim every number, cause in causes {
    every at, found in cause.breaks {
      hidden.has(Place { cause: number, at }) or lists(result, cause, found)
    }
  }

  claim every cause in result {
    every found in cause.breaks { lists(causes, cause, found) }
  }

  var left = List<Cause>()
  for number, cause in causes {
    var breaks = List<Break>()
    for at, found in cause.breaks {
      if not hidden.has(Place { cause: number, at }) { breaks.push(found) }
    }

    if not breaks.is_empty() {
      left.push(Cause { summary: cause.summary, location: cause.location, breaks })
    }
  }

  left
}
