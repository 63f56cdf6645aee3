// Draws policies for the model's generated libraries.
import ./markers { own_header, system_header }
import ./model/generating { Generator }
import ./model/library { Library }

// A library's source, in which the declarations at these positions are in a system header.
pub fn with_system_lines(library: Library, positions: Set<Int>) -> Text {
  var text = ""
  for at, line in library.source().lines() {
    header = if positions.has(at - 1) { system_header } else { own_header }
    text.add("{header}{line}\n")
  }

  text
}

// The entries that a maintainer could have written, and the edits that they stand for.
pub data Drawn {
  entries: List<Text> = [],
  system: Set<Int> = Set(),  // These are the declarations that are in a system header.
  private_count: Int = 0,
  older: Library,
  newer: Library,
}

pub fn draw_policy(older: Library, newer: Library, edit generator: Generator) -> Drawn {
  var drawn = Drawn { older, newer }
  for n, declaration in older.declarations {
    if edit drawn.older.declarations[n].definition is :record(record) and generator.one_in(3) {
      drawn.entries.push("opaque {older.title(n)}")
      record.is_marked = true
    }

    if declaration.definition is not :function(_) { continue }
    is_system = generator.one_in(3)
    var is_public = not is_system
    for _ in 0..generator.below(3) {
      is_public = generator.one_in(2)
      pattern = "{["", "*"][generator.below(2)]}{declaration.name}"
      drawn.entries.push("{if is_public { "public" } else { "private" }} {pattern}")
    }

    if is_system { drawn.system.add(n) }
    if is_public { continue }
    if not is_system { drawn.private_count += 1 }
    drawn.older.declarations[n].definition = :nothing
    drawn.newer.declarations[n].definition = :nothing
  }

  drawn
}

fn has_function(library: Library, name: Str) -> Bool {
  library.declarations.any(each => each.name == name and each.definition is :function(_))
}

// Draws `redirect` entries among a library's functions. Also returns, for each old function that's
// redirected, the positions of the entry that decides and of its target.
pub fn draw_redirects(
  public: Library,
  older: Library,
  newer: Library,
  edit generator: Generator,
) -> (List<Text>, Map<Text, (Int, Int)>) {
  var entries = List<Text>(), targets = Map<Text, (Int, Int)>()
  for at in 0..generator.below(8) {
    // The last four declarations are functions, unless they're missing. The one before is a record.
    count = public.declarations.size
    (had, m) = (public.declarations[count - 1 - generator.below(5)], count - 1 - generator.below(5))
    entries.push("redirect {had.name} to {newer.declarations[m].name}")
    has_lapsed = has_function(older, newer.declarations[m].name) and has_function(newer, had.name)
    if had.definition is :function(_) and newer.definition(m) is :function(_) and not has_lapsed {
      targets[had.name] = (at, m)
    }
  }

  (entries, targets)
}
