// Sends old programs to the functions that the new release has kept for them.
import ./policy { Entry }
import ./release { Function, Release }

// The function that old programs now call, and the position of the entry that says so.
pub data Redirect { position: Size, target: Function }

pub spec fn declares(release: Release, name: Str, function: Function) -> Bool {
  release.functions.get(name) == function
    or release.private_functions.get(name) == function
    or release.system_functions.by_symbol.get(name) == function
}

// Whether an entry is for this function, the new release declares its target, and it hasn't lapsed.
pub spec fn could_apply(entry: Entry, name: Str, older: Release, newer: Release) -> Bool {
  entry.rule is :redirect(own, other)
    and own == name
    and newer.declares_function(other)
    and not (older.declares_function(other) and newer.declares_function(name))
}

// The old function is public, its entry names it, and the target has the entry's other name.
pub spec fn Redirect.is_true(
  self,
  name: Str,
  entries: [Entry],
  older: Release,
  newer: Release,
) -> Bool {
  older.functions.has(name)
    and entries.get(@position)?.rule is some(:redirect(own, other))
    and own == name
    and declares(newer, other, @target)
}

// Goes by the old function's name. `older` is as the policy has it, since only a public function is
// redirected. Fails if a target's declarations disagree.
pub fn find(entries: [Entry], older: Release, newer: Release) -> Map<Str, Redirect> {
  from entries
  claim if succeeds {
    every name, redirect in result {
      redirect.is_true(name, entries, older, newer)
        and could_apply(entries[redirect.position], name, older, newer)
    }
  }

  // No entry that could apply is overlooked, unless a later one decides.
  claim if succeeds {
    every position, entry in entries {
      every name, _ in older.functions {
        if could_apply(entry, name, older, newer) {
          result.get(name) is some(redirect) and redirect.position >= position
        }
      }
    }
  }

  // Every entry lapses between releases that declare the same functions.
  claim if succeeds and older.has_functions_of(newer) { result.is_empty() }

  var found = Map<Str, Redirect>()
  for position, entry in reverse entries {
    invariant every _, redirect in found { redirect.position >= position }

    :redirect(name, other) = entry.rule else continue
    if found.has(name) or not older.functions.has(name) { continue }

    // If the old release had both versions, then its programs call the one that they name.
    if older.has_symbol(other) and newer.has_symbol(name) { continue }
    target = newer.find_function(other) else continue
    found[name] = Redirect { position, target }
  }

  found
}

// The new release as old programs see it. Each target stands under the old name, so whatever comes
// later compares it like any other function.
pub fn follow(redirected: Map<Str, Redirect>, take newer: Release) -> Release {
  claim result.has_types_of(old newer) and identical(result.records, (old newer).records)
  claim if redirected.is_empty() { identical(result, old newer) }
  claim every name: Str {
    result.functions.get(name)
      == (redirected.get(name)?.target else (old newer).functions.get(name))
  }

  for name, redirect in redirected { newer.functions[name] = redirect.target }
  newer
}
