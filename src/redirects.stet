// Sends old programs to the functions that the new release has kept for them.
import ./parser
import ./policy { Entry }
import ./release { Function, Release }

// The function that old programs now call, and the position of the entry that says so.
pub data Redirect { position: Size, target: Function }

pub spec fn declares(release: Release, name: Str, function: Function) -> Bool {
  release.functions.get(name) == function or release.system_declarations.has((name, function))
}

// Whether an entry is for this function, the new release declares its target, and it hasn't lapsed.
pub spec fn could_apply(entry: Entry, name: Str, old_names: Set<Str>, newer: Release) -> Bool {
  entry.rule is :redirect(own, other)
    and own == name
    and newer.declares_function(other)
    and not (old_names.has(other) and newer.declares_function(name))
}

// The old function is public, its entry names it, and the target has the entry's other name.
pub spec fn Redirect.is_true(
  self,
  name: Str,
  entries: [Entry],
  older: Release,
  newer: Release,
) -> Bool {
  older.functions.has(name)
    and entries.get(@position)?.rule is some(:redirect(own, other))
    and own == name
    and declares(newer, other, @target)
}

// Goes by the old function's name. `older` is as the policy has it, but `newer` is as it was read,
// since a target may be private. So are `old_names`, which are the old release's `function_names`.
// Fails if a target's declarations disagree.
pub fn find(
  entries: [Entry],
  older: Release,
  old_names: Set<Str>,
  newer: Release,
) -> Map<Str, Redirect> {
  from entries
  claim if succeeds {
    every name, redirect in result {
      redirect.is_true(name, entries, older, newer)
        and could_apply(entries[redirect.position], name, old_names, newer)
    }
  }

  // No entry that could apply is overlooked, unless a later one decides.
  claim if succeeds {
    every position, entry in entries {
      every name, _ in older.functions {
        if could_apply(entry, name, old_names, newer) {
          result.get(name) is some(redirect) and redirect.position >= position
        }
      }
    }
  }

  // Every entry lapses between releases that declare the same functions.
  claim if succeeds
      and older.has_only_functions_of(newer)
      and identical(old_names, newer.function_names()) {
    result.is_empty()
  }

  var found = Map<Str, Redirect>()
  in_system = newer.system_declarations.group_by(((name, _)) => name)
  for position, entry in reverse entries {
    invariant every _, redirect in found { redirect.position >= position }

    :redirect(name, other) = entry.rule else continue
    if found.has(name) or not older.functions.has(name) { continue }

    // If the old release had both versions, then its programs call the one that they name.
    if old_names.has(other) and (newer.functions.has(name) or in_system.has(name)) { continue }
    target =
      newer.functions.get(other) else agreed(newer, other, in_system.get(other) else continue)
    found[name] = Redirect { position, target }
  }

  found
}

// The first of a system function's declarations, which all have to agree.
fn agreed(release: Release, name: Str, declarations: [(Str, Function)]) -> Function {
  claim if succeeds {
    any (_, function) in declarations { function == result }
  }

  var first = Map<Str, Function>()
  for (_, function) in declarations { parser.declare_function(edit first, release, name, function) }
  first[name]
}

// The new release as old programs see it. Each target stands under the old name, so whatever comes
// later compares it like any other function.
pub fn follow(redirected: Map<Str, Redirect>, take newer: Release) -> Release {
  claim result.has_types_of(old newer) and identical(result.records, (old newer).records)
  claim if redirected.is_empty() { identical(result, old newer) }
  claim every name: Str {
    result.functions.get(name)
      == (redirected.get(name)?.target else (old newer).functions.get(name))
  }

  for name, redirect in redirected { newer.functions[name] = redirect.target }
  newer
}
