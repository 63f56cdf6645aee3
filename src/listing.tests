import ./model/compiling { Compiled }
import ./model/generating { Generator }
import ./model/printing
import ./parser

// What the model expects to be listed for declaration n.
fn expected_entry(compiled: Compiled, n: Int) -> Text? {
  shape = try compiled.shapes.get(n)
  var entry = "{compiled.library.title(n)}: {printing.spell_bytes(shape.size)}"
  if compiled.library.definition(n) is :enum(enum) {
    for choice in enum.choices {
      entry.add("\n  {choice.name} = {compiled.values[choice.name]}")
    }

    return entry
  }

  entry.add(", aligned to {shape.alignment}\n  passed as {printing.spell_registers(compiled, n)}")
  for placed in (try compiled.layout(n)).fields {
    type = printing.spell_field(compiled, placed.field)
    entry.add("\n  {placed.field.name}: {type}, at {printing.spell_offset(placed.offset)}")
  }

  entry
}

// The listing's entries, other than those of anonymous members.
fn listed_entries(source: Str) -> List<Text> {
  var entries = List<Text>()
  for line in list_layouts(parser.parse(source)).lines() {
    if line.starts_with(" ") {
      entries[entries.size - 1].add("\n{line}")
    } else {
      entries.push(line)
    }
  }

  entries.filter(entry => not entry.starts_with("unnamed"))
}

test "every type is listed as a plain model lays it out" (seed: u64) {
  var generator = Generator.new(seed)
  for _ in 0..10 {
    library = generator.library()
    compiled = compiling.compile(library) else panic("a generated library is valid")
    expected = compiled.shapes.filter_map((n, _) => expected_entry(compiled, n))
    expect listed_entries(library.source()).sorted() == expected.sorted()
  }
}
