// A plain model of a library, for checking whole reports. It shares no code with the program.
import random { Rng }

pub type Number = char | short | float | double

pub type Use =
  | number(Number)
  | choice(Int)
  | pointer(Int)
  | value(Int)
  | pair(Int)  // This is an array of two records.

pub data Slot { name: Text, use: Use }
pub data Record { is_union: Bool, is_opaque: Bool, fields: List<Slot> }

// Record n is called rn, and enum n is en. Function n is fn, and has one parameter.
pub data Library { records: List<Record>, enums: List<List<Text>>, parameters: List<Slot> }

const record_count = 6
const enum_count = 2

fn random_number(edit rng: Rng) -> Use { :number(Number.all[rng.below(4)]) }

// Only the first `defined` records can be held by value. A pointer may lead anywhere.
fn random_use(edit rng: Rng, defined: Int) -> Use {
  match rng.below(8) {
    0 => :choice(rng.below(enum_count))
    1 | 2 => :pointer(rng.below(record_count))
    3 if defined > 0 => :value(rng.below(defined))
    4 if defined > 0 => :pair(rng.below(defined))
    else => random_number(edit rng)
  }
}

pub fn random_library(edit rng: Rng) -> Library {
  var library = Library { records: [], enums: [], parameters: [] }
  for n in 0..enum_count { library.enums.push(["A{n}", "B{n}", "C{n}"]) }
  for n in 0..record_count {
    var fields = List<Slot>()
    for at in 0..=rng.below(5) {
      fields.push(Slot { name: "m{at}", use: random_use(edit rng, n) })
    }

    library.records.push(Record {
      is_union: rng.below(5) == 0,
      is_opaque: rng.below(3) == 0,
      fields,
    })
  }

  for _ in 0..3 {
    use: Use = if rng.below(2) == 0 {
      :pointer(rng.below(record_count))
    } else {
      random_use(edit rng, record_count)
    }

    library.parameters.push(Slot { name: "p", use })
  }

  library
}

// Makes one edit, and returns the title of the type that it's in. `fresh` is an unused name.
pub fn Library.edit_randomly(edit self, edit rng: Rng, fresh: Str) -> Text {
  if rng.below(4) == 0 {
    n = rng.below(enum_count)
    edit choices = @enums[n]
    at = rng.below(choices.size)
    match rng.below(3) {
      0 if choices.size > 1 => _ = choices.remove(at)
      1 => choices.swap(0, at)
      else => choices.insert(at, fresh)
    }

    return "enum e{n}"
  }

  n = rng.below(record_count)
  edit fields = @records[n].fields
  at = rng.below(fields.size)
  match rng.below(4) {
    0 if fields.size > 1 => _ = fields.remove(at)
    1 => fields.swap(0, at)
    2 => fields[at].use = random_number(edit rng)
    else => fields.insert(at + rng.below(2), Slot { name: fresh, use: random_number(edit rng) })
  }

  @title(n)
}

pub fn Library.title(self, n: Int) -> Text {
  "{if @records[n].is_union { "union" } else { "struct" }} r{n}"
}

// The type that a use leads to, if it's a record or an enum.
pub fn Library.target(self, use: Use) -> Text? {
  match use {
    :number(_) => none
    :choice(n) => "enum e{n}"
    :pointer(n) | :value(n) | :pair(n) => @title(n)
  }
}

// Declares `name`, or just spells the type if that's empty.
pub fn Library.declare(self, use: Use, name: Str) -> Text {
  gap = if name.is_empty() { "" } else { " " }
  match use {
    :number(number) => "{number.name}{gap}{name}"
    :choice(n) => "enum e{n}{gap}{name}"
    :pointer(n) => "{@title(n)} *{name}"
    :value(n) => "{@title(n)}{gap}{name}"
    :pair(n) => "{@title(n)}{gap}{name}[2]"
  }
}

pub fn Library.source(self) -> Text {
  var text = ""
  for n, choices in @enums { text.add("enum e{n} \{ {choices.join(", ")} };\n") }
  for n, record in @records {
    fields = record.fields.map(field => "{@declare(field.use, field.name)};")
    text.add(
      "{if record.is_opaque { "opaque " } else { "" }}{@title(n)} \{ {fields.join(" ")} };\n"
    )
  }

  for n, parameter in @parameters {
    text.add("void f{n}({@declare(parameter.use, parameter.name)});\n")
  }

  text
}

// Returns a size and an alignment.
fn Library.measure(self, use: Use) -> (Int, Int) {
  match use {
    :number(:char) => (1, 1)
    :number(:short) => (2, 2)
    :number(:float) | :choice(_) => (4, 4)
    :number(:double) | :pointer(_) => (8, 8)
    :value(n) | :pair(n) => {
      facts = @record_facts(n)
      (facts["size"] * if use is :pair(_) { 2 } else { 1 }, facts["alignment"])
    }
  }
}

fn Library.record_facts(self, n: Int) -> Map<Text, Int> {
  var facts = Map<Text, Int>(), end = 0, strictest = 1
  for field in @records[n].fields {
    (size, alignment) = @measure(field.use)
    var offset = if @records[n].is_union { 0 } else { end }
    while offset % alignment != 0 { offset += 1 }
    facts["offset of {field.name}"] = offset
    end = max(end, offset + size)
    strictest = max(strictest, alignment)
  }

  while end % strictest != 0 { end += 1 }
  facts["size"] = end
  facts["alignment"] = strictest
  facts
}

// Whether a caller who has this use knows the layout of what it leads to.
pub fn Library.exposes(self, use: Use) -> Bool {
  not (use is :pointer(n) and @records[n].is_opaque)
}

// The titles of the types that old programs depend on, by way of fields that `newer` still has.
pub fn Library.exposed(self, newer: Library) -> Set<Text> {
  var slots = copy @parameters, titles = Set<Text>()
  while slots.pop() is some(slot) {
    title = @target(slot.use) else continue
    if not @exposes(slot.use) or not titles.add(title) { continue }
    if slot.use is :pointer(n) | :value(n) | :pair(n) {
      slots.extend(@records[n].fields.filter(field => newer.records[n].fields.has(field)))
    }
  }

  titles
}

// Every number that both releases have and disagree on, as "struct r1, size: 4 -> 8".
pub fn Library.differences(self, newer: Library) -> List<Text> {
  exposed = @exposed(newer)
  var found = List<Text>()
  for n in 0..record_count {
    if not exposed.has(@title(n)) { continue }
    new_facts = newer.record_facts(n)
    for aspect, had in @record_facts(n) {
      if new_facts.get(aspect) is some(has) and has != had {
        found.push("{@title(n)}, {aspect}: {had} -> {has}")
      }
    }
  }

  for n, choices in @enums {
    if not exposed.has("enum e{n}") { continue }
    for had, name in choices {
      if newer.enums[n].find(name) is some(has) and has != had {
        found.push("enum e{n}, value of {name}: {had} -> {has}")
      }
    }
  }

  found
}

// Follows a chain from a report, and returns the type that it ends at if every link is real.
pub fn Library.follow(self, chain: Str) -> Text? {
  links = chain.split_text(" > ")
  function = try (try (try links[0].strip_prefix("f")).strip_suffix("()")).to_int()
  var slots: List<Slot> = [try @parameters.get(function)], noun = "parameter", reached: Text? = none
  for link in links[1..] {
    use = (try slots.first_where(
      slot => link == "{noun} {slot.name}: {@declare(slot.use, "")}"
    )).use
    if not @exposes(use) { return none }
    reached = @target(use)
    slots = if use is :pointer(n) | :value(n) | :pair(n) { @records[n].fields } else { [] }
    noun = "field"
  }

  reached
}
