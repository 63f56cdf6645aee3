// The breaks that were found, each under the edit that caused it.
import ./walk { PairId }

pub type CauseId = index of Findings.causes

pub type Location = old_line(Int) | new_line(Int)

// A function that was removed has no pair.
pub type Site = pair(PairId) | removed_function(name: Text)

// Something that old programs rely on, such as "offset of x", and its value in each release.
pub data Break { site: Site, aspect: Text, older: Text, newer: Text } where older != newer

// An edit to the declarations. It's harmless if it has no breaks.
pub data Cause { summary: Text, location: Location, breaks: List<Break> }

pub type Findings { pub readonly causes: List<Cause> = [] }

pub fn Findings.new() -> Findings { Findings {} }

pub fn Findings.add_cause(edit self, take summary: Text, location: Location) -> CauseId {
  @causes.push(Cause { summary, location, breaks: [] })
  CauseId.at(@causes, @causes.size - 1)
}

pub fn Findings.add_break(edit self, cause: CauseId, take found: Break) {
  @causes[cause].breaks.push(found)
}

pub fn Findings.break_count(self) -> Int { @causes.sum(cause => cause.breaks.size) }
