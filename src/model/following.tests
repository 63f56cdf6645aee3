// Checks a report's chains against the old release alone.
import ./compiling { Compiled }
import ./judging { is_opaque }
import ./library { Type }
import ./printing

// A parameter, a result or a field, with the link that a chain has for it.
data Slot { link: Text, type: Type, holding: Text }

fn slots(compiled: Compiled, n: Int) -> List<Slot> {
  var found = List<(Text, Type)>(), holding: Text = "embed"
  if compiled.layout(n) is some(layout) {
    found = layout.fields.map(placed => ("field {placed.field.name}", placed.field.type))
  } else if compiled.library.definition(n) is :function(signature) | :callback(signature) {
    holding = "pass or receive by value"
    found.push(("result", signature.result))
    for at, each in signature.parameters {
      found.push(
        ("parameter {if each.name.is_empty() { "{at + 1}" } else { each.name }}", each.type)
      )
    }
  }

  found.map(((label, type)) => Slot {
    link: "{label}: {printing.spell(compiled, type)}",
    type,
    holding,
  })
}

// The declaration that a slot shows to callers, and what they do with it. A handle shows nothing.
fn shown_by(compiled: Compiled, slot: Slot) -> (Int, Text)? {
  var type = slot.type, holding = slot.holding
  loop {
    match compiled.library.resolve(type) {
      :void | :number(_) => return none
      :named(n) => {
        is_spare = slot.link.starts_with("field _reserved")
          and compiled.library.definition(n) is :callback(_)
        return if is_spare { none } else { (n, holding) }
      }
      :pointer(target) => {
        if is_opaque(compiled.library, target) { return none }
        (type, holding) = (target, "allocate")
      }
      :array(element, _) => {
        type = element
        if slot.link.starts_with("parameter") { holding = "allocate" }
      }
    }
  }
}

// Follows a chain from a report. If every link is real, returns what the last one shows.
pub fn follow(compiled: Compiled, chain: Str) -> (Int, Text)? {
  links = chain.split_text(" > ")
  function = try compiled.library.declarations.find_where(
    declaration => declaration.definition is :function(_) and links[0] == "{declaration.name}()"
  )

  var shown: (Int, Text) = (function, "call")
  for link in links[1..] {
    shown =
      try shown_by(compiled, try slots(compiled, shown.0).first_where(slot => slot.link == link))
  }

  shown
}

// Every declaration that some chain leads to.
pub fn exposed(compiled: Compiled) -> List<Int> {
  var found = List<Int>(), next = 0
  for n, declaration in compiled.library.declarations {
    if declaration.definition is :function(_) { found.push(n) }
  }

  while found.get(next) is some(n) {
    for slot in slots(compiled, n) {
      if shown_by(compiled, slot) is some((shown, _)) { _ = found.push_unique(shown) }
    }

    next += 1
  }

  found
}
