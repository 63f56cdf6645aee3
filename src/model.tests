// A plain model of a library, for checking root causes. It shares no code with the program.
import random { Rng }

pub type Number = char | short | float | double

pub type Use =
  | number(Number)
  | choice(Int)
  | pointer(Int)
  | value(Int)
  | pair(Int)  // This is an array of two records.

pub data Slot { name: Text, use: Use }
pub data Record { is_union: Bool, is_opaque: Bool, fields: List<Slot> }

// Record n is called rn, and enum n is en. Function n is fn, and has one parameter.
pub data Library { records: List<Record>, enums: List<List<Text>>, parameters: List<Slot> }

const record_count = 6
const enum_count = 2

fn random_number(edit rng: Rng) -> Use { :number(Number.all[rng.below(4)]) }

// Only the first `defined` records can be held by value. A pointer may lead anywhere.
fn random_use(edit rng: Rng, defined: Int) -> Use {
  match rng.below(8) {
    0 => :choice(rng.below(enum_count))
    1 | 2 => :pointer(rng.below(record_count))
    3 if defined > 0 => :value(rng.below(defined))
    4 if defined > 0 => :pair(rng.below(defined))
    else => random_number(edit rng)
  }
}

pub fn random_library(edit rng: Rng) -> Library {
  var library = Library { records: [], enums: [], parameters: [] }
  for n in 0..enum_count { library.enums.push(["A{n}", "B{n}", "C{n}"]) }
  for n in 0..record_count {
    var fields = List<Slot>()
    for at in 0..=rng.below(5) {
      fields.push(Slot { name: "m{at}", use: random_use(edit rng, n) })
    }

    library.records.push(Record {
      is_union: rng.below(5) == 0,
      is_opaque: rng.below(3) == 0,
      fields,
    })
  }

  for _ in 0..3 {
    use: Use = if rng.below(2) == 0 {
      :pointer(rng.below(record_count))
    } else {
      random_use(edit rng, record_count)
    }

    library.parameters.push(Slot { name: "p", use })
  }

  library
}

// Makes one edit, and returns the title of the type that it's in. `fresh` is an unused name.
pub fn Library.edit_randomly(edit self, edit rng: Rng, fresh: Str) -> Text {
  if rng.below(4) == 0 {
    n = rng.below(enum_count)
    edit choices = @enums[n]
    at = rng.below(choices.size)
    match rng.below(3) {
      0 if choices.size > 1 => _ = choices.remove(at)
      1 => choices.swap(0, at)
      else => choices.insert(at, fresh)
    }

    return "enum e{n}"
  }

  n = rng.below(record_count)
  edit fields = @records[n].fields
  at = rng.below(fields.size)
  match rng.below(4) {
    0 if fields.size > 1 => _ = fields.remove(at)
    1 => fields.swap(0, at)
    2 => fields[at].use = random_number(edit rng)
    else => fields.insert(at + rng.below(2), Slot { name: fresh, use: random_number(edit rng) })
  }

  @title(n)
}

pub fn Library.title(self, n: Int) -> Text {
  "{if @records[n].is_union { "union" } else { "struct" }} r{n}"
}

// Declares `name`, or just spells the type if that's empty.
pub fn Library.declare(self, use: Use, name: Str) -> Text {
  gap = if name.is_empty() { "" } else { " " }
  match use {
    :number(number) => "{number.name}{gap}{name}"
    :choice(n) => "enum e{n}{gap}{name}"
    :pointer(n) => "{@title(n)} *{name}"
    :value(n) => "{@title(n)}{gap}{name}"
    :pair(n) => "{@title(n)}{gap}{name}[2]"
  }
}

pub fn Library.source(self) -> Text {
  var text = ""
  for n, choices in @enums { text.add("enum e{n} \{ {choices.join(", ")} };\n") }
  for n, record in @records {
    fields = record.fields.map(field => "{@declare(field.use, field.name)};")
    text.add(
      "{if record.is_opaque { "opaque " } else { "" }}{@title(n)} \{ {fields.join(" ")} };\n"
    )
  }

  for n, parameter in @parameters {
    text.add("void f{n}({@declare(parameter.use, parameter.name)});\n")
  }

  text
}
