// The rules in NOTES.md, checked on the printed reports of generated libraries.
import ./checking { Output, print_report }
import ./model/compiling
import ./model/editing { edited }
import ./model/following
import ./model/generating { Generator }
import ./model/judging { judge }

// Each test tries this many libraries for every seed.
const rounds = 10

test "a release compared with itself has no findings" (seed: u64) {
  var generator = Generator.new(seed)
  for _ in 0..rounds {
    library = generator.library()
    expect print_report(library.source(), library.source()).breaks.is_empty()
  }
}

test "whatever callers don't allocate, embed or pass may change in any way" (seed: u64) {
  var generator = Generator.new(seed)
  for _ in 0..rounds {
    older = generator.library()
    exposed = following.exposed(compiling.compile(older) else panic("a generated library is valid"))
    var newer = copy older
    for _ in 0..20 {
      (candidate, places) = edited(newer, edit generator, 1)
      is_hidden = older.definition(places[0]) is :record(_) and not exposed.has(places[0])
      if is_hidden { newer = candidate }
    }

    expect print_report(older.source(), newer.source()).breaks == []
  }
}

test "each break is reported once, exactly, with a real and shortest chain" (seed: u64) {
  var generator = Generator.new(seed)
  for _ in 0..rounds {
    older = generator.library()
    newer = edited(older, edit generator, 1 + generator.below(12)).0
    judgment = judge(older, newer)
    var printed = List<Text>()
    for found in print_report(older.source(), newer.source()).breaks {
      printed.push("{found.title()}, {found.chain.count(" > ")} links, {found.change}")
      (n, holding) = following.follow(judgment.older, found.chain) else panic("{found} isn't real")
      expect judgment.breaks.any(
        ((site, _)) => site.older == n and judgment.title(site) == found.title()
      )
      if older.definition(n) is :record(record) {
        mark = if record.is_marked { "is marked opaque, but which " } else { "" }
        expect found.subject == "{found.title()}, which {mark}callers {holding}"
      }
    }

    expected = judgment.breaks.map(
      ((site, change)) => "{judgment.title(site)}, {site.depth} links, {change}"
    )
    expect printed.sorted() == expected.sorted()
  }
}

test "the order of the functions never decides which breaks are reported" (seed: u64) {
  var generator = Generator.new(seed)
  for _ in 0..rounds {
    older = generator.library()
    var newer = edited(older, edit generator, 24).0
    for edit declaration in newer.declarations {
      if declaration.definition is :record(_) { declaration.name.add("_v2") }
    }

    // The last four declarations are the functions.
    var reversed = copy older
    reversed.declarations[older.declarations.size - 4..].reverse()
    judgment = judge(older, newer)
    expected = judgment.breaks.map(((site, change)) => "{judgment.title(site)}: {change}").sorted()
    for library in [older, reversed] {
      breaks = print_report(library.source(), newer.source()).breaks
      expect breaks.map(found => "{found.title()}: {found.change}").sorted() == expected
    }
  }
}

// These share many names but little else, which tries the guards that aren't proved.
test "two unrelated libraries are compared without a panic, and by real chains" (seed: u64) {
  for round in 0..rounds {
    var first = Generator.new(seed +% u64(round)), second = Generator.new(~seed +% u64(round))
    older = first.library()
    compiled = compiling.compile(older) else panic("a generated library is valid")
    for found in print_report(older.source(), second.library().source()).breaks {
      expect following.follow(compiled, found.chain) is not none
    }
  }
}

fn counted(count: Int, noun: Str) -> Text { "{count} {noun}{if count == 1 { "" } else { "s" }}" }

test "the closing lines count what was found and compared, and name what's free" (seed: u64) {
  var generator = Generator.new(seed)
  for _ in 0..rounds {
    older = generator.library()
    newer = edited(older, edit generator, generator.below(12)).0
    judgment = judge(older, newer)
    Output { breaks, closing } = print_report(older.source(), newer.source())

    causes = breaks.chunks_by(found => found.cause[..]).list()
    expect every at, cause in causes { cause[0].cause.starts_with("{at + 1}. ") }
    expect closing[0]
      == if judgment.breaks.is_empty() {
        "No breaks."
      } else {
        "{counted(judgment.breaks.size, "break")} from {counted(causes.size, "root cause")}."
      }

    compared = Set.of(judgment.reached.map(site => site.older))
    functions =
      counted(older.declarations.count(each => each.definition is :function(_)), "function")
    records = counted(compared.count(n => older.definition(n) is :record(_)), "record")
    enums = counted(compared.count(n => older.definition(n) is :enum(_)), "enum")
    expect closing[1] == "Compared {functions}, {records} and {enums}."

    exposed = following.exposed(judgment.older).filter(n => judgment.older.shapes.has(n))
    free = judgment.handles.keys().filter(n => not exposed.has(n)).map(n => older.title(n))
    expect closing[2..]
      == if free.is_empty() {
        []
      } else {
        ["Held only by handle, and free to change: {free.join(", ")}."]
      }
  }
}

test "a record isn't called free if it was held by value in something that's gone" {
  rest = "opaque struct lock \{ int state; }; void take(struct lock *);"
  expect print_report("{rest} struct lock make(void);", rest).closing
    == ["1 break from 1 root cause.", "Compared 2 functions, 0 records and 0 enums."]

  older = "{rest} struct s \{ struct lock held; }; void f(struct s *);"
  expect print_report(older, "{rest} void f(struct s *);").closing
    == ["1 break from 1 root cause.", "Compared 2 functions, 1 record and 0 enums."]
}

test "the generated edits cause every kind of break" {
  var generator = Generator.new(1), changes = List<Text>()
  for _ in 0..600 {
    older = generator.library()
    changes.extend(judge(older, edited(older, edit generator, 12).0).breaks.map(found => found.1))
  }

  for kind in [
    "signature:", "parameters:", "type of result", "type of parameter", "type of field", "size:",
    "alignment:", "alignment of", "offset of", "value of", "register classes", " bit ", "absent ->",
  ] {
    expect changes.any(change => change.contains(kind))
  }
}
