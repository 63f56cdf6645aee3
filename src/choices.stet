// Finds a choice by its name, whichever of a release's enums has it.
import ./release { Choice, EnumerationId, Release }

// Where a release declares a choice, and with what value.
pub data IndexedChoice { owner: EnumerationId, value: i128, line: Int }

pub type ChoiceIndex { by_name: Map<Str, IndexedChoice> }

// The index has all of this release's choices, and no others.
pub spec fn ChoiceIndex.is_of(self, release: Release) -> Bool {
  opaque

  every name, declared in @by_name {
    release.enumerations.get(Int(declared.owner)) is some(owner)
      and any choice in owner.choices { choice.name == name and choice.value == declared.value }
  }
    and every enumeration in release.enumerations {
      every choice in enumeration.choices { @by_name.has(choice.name) }
    }
}

pub fn ChoiceIndex.new(release: Release) -> ChoiceIndex {
  claim result.is_of(release)

  var by_name = Map<Str, IndexedChoice>()
  for owner: EnumerationId, enumeration in release.enumerations {
    for choice in enumeration.choices {
      by_name[choice.name] = IndexedChoice { owner, value: choice.value, line: choice.line }
    }
  }

  ChoiceIndex { by_name }
}

pub fn ChoiceIndex.get(self, name: Str) -> IndexedChoice? { @by_name.get(name) }

// Finds another release's choice, if it has a different value here.
pub fn ChoiceIndex.find_renumbered(self, choice: Choice) -> IndexedChoice? {
  declared = try @get(choice.name)
  if declared.value == choice.value { none } else { declared }
}
