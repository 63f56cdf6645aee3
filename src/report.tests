// The rules in NOTES.md, checked on the printed reports of generated libraries.
import random
import ./compare
import ./model { Library, Slot }
import ./parser

// Each test tries this many libraries for every seed.
const rounds = 10

data Printed { cause: Text, title: Text, chain: Text, change: Text }

fn printed_breaks(old_library: Library, new_library: Library) -> List<Printed> {
  old_source = old_library.source()
  new_source = new_library.source()
  older = parser.parse(old_source)
  newer = parser.parse(new_source)
  releases = Releases { older, newer }
  walked = walk.walk(releases)
  var output = List<u8>()
  Report { releases, walked, old_file: "old.h", new_file: "new.h" }.write(
    compare.compare(releases, walked),
    piece => output.extend(piece),
  )

  var breaks = List<Printed>(), current = Printed { cause: "", title: "", chain: "", change: "" }
  for line in output.utf8_lossy().lines() {
    if line.strip_prefix("     via ") is some(chain) {
      current.chain = chain
    } else if line.strip_prefix("     ") is some(change) {
      breaks.push(Printed { ..current, change })
    } else if line.strip_prefix("   ") is some(subject) {
      current.title = subject.cut(',').0
    } else {
      current.cause = line
    }
  }

  breaks
}

test "a release compared with itself has no findings" (seed: u64) {
  var rng = random.new(seed)
  for _ in 0..rounds {
    library = model.random_library(edit rng)
    expect printed_breaks(library, library).is_empty()
  }
}

test "every record that callers don't allocate or embed may grow" (seed: u64) {
  var rng = random.new(seed)
  for _ in 0..rounds {
    older = model.random_library(edit rng)
    exposed = older.exposed(older)
    var newer = copy older
    for n in 0..newer.records.size {
      if not exposed.has(older.title(n)) {
        newer.records[n].fields.insert(0, Slot { name: "extra", use: :number(:double) })
      }
    }

    expect printed_breaks(older, newer).is_empty()
  }
}

test "each number that changed is reported once, exactly, with a real chain" (seed: u64) {
  var rng = random.new(seed)
  for _ in 0..rounds {
    older = model.random_library(edit rng)
    var newer = copy older, edited = List<Text>(), numbers = List<Text>()
    for n in 0..=rng.below(6) { edited.push(newer.edit_randomly(edit rng, "x{n}")) }

    for found in printed_breaks(older, newer) {
      expect edited.any(title => found.cause.contains(". {title}: "))
      expect not found.cause.contains("padding") and not found.cause.contains("attribute")
      if found.title.strip_prefix("function ") is some(name) {
        expect found.chain == "{name}()"
      } else {
        expect older.follow(found.chain) == found.title
      }

      is_number = found.change.cut_text(" -> ").1?.to_int() is not none
        and not found.change.contains("absent")
      if is_number { numbers.push("{found.title}, {found.change}") }
    }

    expect numbers.sorted() == older.differences(newer).sorted()
  }
}

test "all that one edit breaks is under one root cause" (seed: u64) {
  var rng = random.new(seed)
  for _ in 0..rounds {
    older = model.random_library(edit rng)
    var newer = copy older
    title = newer.edit_randomly(edit rng, "x")
    expect printed_breaks(older, newer).all(found => found.cause.starts_with("1. {title}: "))
  }
}
