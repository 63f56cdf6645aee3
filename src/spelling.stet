// Writes types and positions as a C programmer would.
import ./release { Field, Release, Signature, TypeId }

// Spells a type with its aliases expanded, so that it shows what a compiled program sees.
pub fn spell(release: Release, id: TypeId) -> Text { spell_type(release, id, "", expands: true) }

// Spells a parameter list, such as "(int, char *, ...)". Aliases keep their names here, since a few
// typedefs of callbacks could otherwise expand to an enormous text.
pub fn spell_parameters(release: Release, signature: Signature, with_names: Bool = false) -> Text {
  var parts = signature.parameters.map(parameter => {
    name = if with_names { parameter.name else "" } else { "" }
    spell_type(release, parameter.type_id, name, expands: false)
  })

  if signature.is_variadic { parts.push("...") }
  if parts.is_empty() { "(void)" } else { "({parts.join(", ")})" }
}

fn spell_type(release: Release, outermost: TypeId, name: Str, expands: Bool) -> Text {
  var declarator: Text = name, id = outermost
  loop {
    match if expands { release.form(id) } else { release.declared_form(id) } {
      :void => return join("void", declarator)
      :scalar(scalar) => return join(scalar.spelling, declarator)
      :record(record) => return join(release.records[record].title(), declarator)
      :enumeration(enumeration) =>
        return join(release.enumerations[enumeration].title(), declarator)
      :alias(alias) => return join(alias.name, declarator)
      :pointer(target) => {
        declarator.insert(0, "*")
        id = target
      }
      :array(array) => {
        add_suffix(edit declarator, if array.length is some(length) { "[{length}]" } else { "[]" })
        id = array.element
      }
      :function(signature) => {
        add_suffix(edit declarator, spell_parameters(release, signature))
        id = signature.result
      }
    }
  }
}

fn add_suffix(edit declarator: Text, suffix: Str) {
  if declarator.starts_with("*") { declarator = "({declarator})" }
  declarator.add(suffix)
}

fn join(base: Str, declarator: Str) -> Text {
  if declarator.is_empty() or declarator.starts_with("[") {
    "{base}{declarator}"
  } else {
    "{base} {declarator}"
  }
}

// Spells a field's type, with its width if it's a bit-field.
pub fn spell_field(release: Release, field: Field) -> Text {
  spelled = spell(release, field.type_id)
  if field.member.bit_width is some(width) { "{spelled}:{width}" } else { spelled }
}

// Spells an offset in bytes, followed by the bit if it's inside one.
pub fn spell_offset(bits: Int) -> Text {
  if bits % 8 == 0 { "{bits / 8}" } else { "{bits / 8} bit {bits % 8}" }
}

pub fn spell_bytes(count: Int) -> Text {
  if count == 1 { "1 byte" } else { "{count} bytes" }
}
