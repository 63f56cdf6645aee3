// Sends old programs to the functions that the new release has kept for them.
import ./parser
import ./policy { Entry }
import ./release { Function, Release }

// The function that old programs now call, and the position of the entry that says so.
pub data Redirect { position: Size, target: Function }

// Goes by the old function's name. `older` is as the policy has it, but `newer` is as it was read,
// since a target may be private. Fails if a target's declarations disagree.
pub fn find(entries: [Entry], older: Release, newer: Release) -> Map<Str, Redirect> {
  from entries

  var found = Map<Str, Redirect>()
  in_system = newer.system_declarations.group_by(((name, _)) => name)
  for position, entry in reverse entries {
    :redirect(name, other) = entry.rule else continue
    if found.has(name) or not older.functions.has(name) { continue }
    target =
      newer.functions.get(other) else agreed(newer, other, in_system.get(other) else continue)
    found[name] = Redirect { position, target }
  }

  found
}

// The first of a system function's declarations, which all have to agree.
fn agreed(release: Release, name: Str, declarations: [(Str, Function)]) -> Function {
  var first = Map<Str, Function>()
  for (_, function) in declarations { parser.declare_function(edit first, release, name, function) }
  first[name]
}

// The new release as old programs see it. Each target stands under the old name, so whatever comes
// later compares it like any other function.
pub fn follow(redirected: Map<Str, Redirect>, take newer: Release) -> Release {
  for name, redirect in redirected { newer.functions[name] = redirect.target }
  newer
}
