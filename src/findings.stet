// The breaks that were found, each under the edit that caused it.
import ./walk { PairId }

pub type CauseId = index of Findings.causes

pub type Location = old_line(Int) | new_line(Int)

// A function that was removed has no pair.
pub type Site = pair(PairId) | removed_function(name: Text)

// Something that old programs rely on, such as "offset of x", and its value in each release.
pub data Break { site: Site, aspect: Text, older: Text, newer: Text } where older != newer

pub fn Break.change(self) -> Text { "{@aspect}: {@older} -> {@newer}" }

// An edit to the declarations. It's harmless if it has no breaks.
pub data Cause { summary: Text, location: Location, breaks: List<Break> }

pub type Findings { causes: List<Cause> = [] }

pub fn Findings.new() -> Findings { Findings {} }

pub spec fn Findings.is_empty(self) -> Bool { @causes.is_empty() }

pub spec fn Findings.has_breaks(self) -> Bool {
  opaque

  any cause in @causes { not cause.breaks.is_empty() }
}

pub fn Findings.add_cause(edit self, take summary: Text, location: Location) -> CauseId {
  claim @has_breaks() == (old self).has_breaks()

  @causes.push(Cause { summary, location, breaks: [] })
  CauseId.at(@causes, @causes.size - 1)
}

// For an edit that several breaks may discover, and that `known` remembers.
pub fn Findings.add_cause_once(
  edit self,
  edit known: CauseId?,
  take summary: Text,
  location: Location,
) -> CauseId {
  cause = known else @add_cause(summary, location)
  known = cause
  cause
}

pub fn Findings.add_break(edit self, cause: CauseId, take found: Break) {
  claim @has_breaks()

  @causes[cause].breaks.push(found)
}

// Returns the edits that broke something, in the order of their lines.
pub fn Findings.into_root_causes(take self) -> List<Cause> {
  claim if (old self).has_breaks() { not result.is_empty() }

  var causes = take @causes
  causes.retain(cause => not cause.breaks.is_empty())
  causes.sort_by_int(cause => match cause.location {
    :old_line(line) | :new_line(line) => line
  })

  causes
}
