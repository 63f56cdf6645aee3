// How the program should print a modeled library's types, offsets and register classes.
import ./compiling { Compiled }
import ./library { Body, Field, Signature, Type }

// Spells a type with its typedefs expanded, except in parameter lists.
pub fn spell(compiled: Compiled, type: Type) -> Text { spell_around(compiled, type, "", true) }

pub fn spell_field(compiled: Compiled, field: Field) -> Text {
  spell(compiled, field.type) + (field.width.map(width => ":{width}") else "")
}

pub fn spell_signature(compiled: Compiled, signature: Signature) -> Text {
  spell_around(compiled, signature.result, spell_parameters(compiled, signature, false), true)
}

pub fn spell_parameters(compiled: Compiled, signature: Signature, with_names: Bool) -> Text {
  var parts = signature.parameters.map(
    each => spell_around(compiled, each.type, if with_names { each.name } else { "" }, false)
  )

  if signature.is_variadic { parts.push("...") }
  "({if parts.is_empty() { "void" } else { parts.join(", ") }})"
}

fn spell_around(compiled: Compiled, type: Type, inner: Str, expands: Bool) -> Text {
  gap = if inner.is_empty() or inner.starts_with("[") { "" } else { " " }
  grouped = if inner.starts_with("*") { "({inner})" } else { inner }
  match if expands { compiled.library.resolve(type) } else { type } {
    :void => "void{gap}{inner}"
    :number(number) => "{number.spelling}{gap}{inner}"
    :pointer(target) => spell_around(compiled, target, "*{inner}", expands)
    :array(element, length) => {
      count = if length is some(value) and compiled.value(value) is some(n) { "{n}" } else { "" }
      spell_around(compiled, element, "{grouped}[{count}]", expands)
    }
    :named(n) => if expands and compiled.library.definition(n) is :callback(signature) {
      parameters = spell_parameters(compiled, signature, false)
      spell_around(compiled, signature.result, "{grouped}{parameters}", expands)
    } else {
      "{compiled.library.title(n)}{gap}{inner}"
    }
  }
}

pub fn spell_offset(bits: Int) -> Text {
  "{bits / 8}{if bits % 8 > 0 { " bit {bits % 8}" } else { "" }}"
}

pub fn spell_bytes(count: Int) -> Text { "{count} byte{if count == 1 { "" } else { "s" }}" }

// When two classes share an 8-byte word, the later one here wins.
table Class | label: Str {
  padding   | "NO_CLASS"
  sse       | "SSE"
  integer   | "INTEGER"
}

// The classes of the registers that carry record n.
pub fn spell_registers(compiled: Compiled, n: Int) -> Text {
  var words = classify(compiled, :named(n), 0) else return "MEMORY"
  if words.size == 2 and words[1] is :padding { words.truncate(1) }
  if words.is_empty() { "NO_CLASS" } else { words.map(class => class.label).join(" ") }
}

// Returns a class for each word that a value touches, if it starts at byte `start`. Returns none if
// it has to go in memory. Like GCC, this only looks at an array's first element.
fn classify(compiled: Compiled, type: Type, start: Int) -> List<Class>? {
  size = (compiled.shape(type) else panic("a field has a size")).size
  match compiled.library.resolve(type) {
    :array(_, none) => []
    :array(element, _) => {
      count = (start % 8 + size).ceil_div(8)
      if count == 0 { return [] }
      if count > 2 { return none }
      first = try classify(compiled, element, start)
      List.filled_by(count, at => first[at % first.size])
    }
    :named(n) if compiled.library.definition(n) is :record(record) =>
      classify_body(compiled, record.body, start)
    :number(:float | :double) => if start % size == 0 { [:sse] } else { none }
    else => if start % size == 0 { [:integer] } else { none }
  }
}

fn classify_body(compiled: Compiled, body: Body, start: Int) -> List<Class>? {
  layout = compiled.lay_out(body) else panic("the library was compiled")
  var words = List.filled((start % 8 + layout.shape.size).ceil_div(8), Class.padding)
  if words.is_empty() { return words }
  if words.size > 2 { return none }
  for at, member in body.members {
    bit = 8 * start + layout.offsets[at]
    inner = try match member {
      :anonymous(group) => classify_body(compiled, group, bit / 8)
      :field(field) if field.width is some(width) => {
        // GCC takes some bit-fields for plain integers, which then have to be aligned.
        whole = [8, 16, 32].first_where(bits => bits >= width) else 64
        is_packed = body.attributes.is_packed or field.attributes.is_packed
        is_plain =
          body.is_union or (width == whole and layout.offsets[at] % width == 0 and not is_packed)
        if is_plain and bit % whole != 0 { return none }
        count = if width == 0 { Int(is_plain) } else { (bit % 64 + width).ceil_div(64) }
        List.filled(count, Class.integer)
      }
      :field(field) => classify(compiled, field.type, bit / 8)
    }

    for later, class in inner {
      if edit words.get(bit / 64 - start / 8 + later) is some(word) and Int(class) > Int(word) {
        word = class
      }
    }
  }

  words
}
