// Compares two releases, and takes out the breaks that were meant.
import ./accepting { Accepted }
import ./compare
import ./findings { Cause }
import ./policy { Entry }
import ./walk { Releases, Walk }

pub data Outcome { walked: Walk, accepted: Accepted }

// Whether no break is left.
pub fn Outcome.is_clean(self) -> Bool { @accepted.left.is_empty() }

// The outcome has what these entries left of the breaks that were found.
spec fn was_left(outcome: Outcome, entries: [Entry], releases: Releases, found: [Cause]) -> Bool {
  any accepting.accept(own, judged, walked, offered) returned accepted {
    own == entries
      and identical((judged, walked, accepted), (releases, outcome.walked, outcome.accepted))
      and identical(offered, found)
  }
}

pub fn assess(entries: [Entry], releases: Releases) -> Outcome {
  claim walk.has_real_chains(releases.older, result.walked.pairs)
  claim if releases.are_same() { result.is_clean() }

  // These releases were compared, and only these entries took any break out of what was found.
  claim any compare.compare(compared, walked) returned found {
    identical((compared, walked), (releases, result.walked))
      and was_left(result, entries, releases, found)
      and if entries.is_empty() { result.is_clean() == found.is_empty() }
  }

  // Each public function was followed into the new release. One that's gone can only be let off by
  // a break that was found, and so accepted.
  claim any compare.compare(compared, walked) returned found {
    identical((compared, walked), (releases, result.walked))
      and every name, function in releases.older.functions {
        if releases.newer.functions.has(name) {
          walk.has_function(walked.pairs, function.type_id)
        } else {
          not found.is_empty()
        }
      }
  }

  walked = walk.walk(releases)
  accepted = accepting.accept(entries, releases, walked, compare.compare(releases, walked))
  Outcome { walked, accepted }
}
