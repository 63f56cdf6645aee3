// Definitions of structs and unions.
part of parser

// A member as it's written. One without a name is padding, or an anonymous struct or union.
data DeclaredMember { declared: Declared, member: Member, width_mentions: List<Str> }

fn Parser.parse_record(edit self) -> TypeId {
  max_depth max_nesting

  opening = @lexer.advance()
  kind: layout.Kind = if opening.text == "union" { :union } else { :struct }
  var attributes = Attributes {}
  @parse_placement(edit attributes)
  tag = @eat_name()
  if tag is none and @lexer.token.text != "\{" { fail @lexer.expected("a name or '\{'") }

  (type_id, id) = @find_or_add_record(Record { kind, name: tag, line: opening.line })
  if not @lexer.eat("\{") { return type_id }

  var members = List<DeclaredMember>()
  was_among_parameters = replace(edit @is_among_parameters, false)
  while not @lexer.eat("}") { @parse_members(edit members) }
  @is_among_parameters = was_among_parameters
  @parse_placement(edit attributes)

  if @release.records[id].body is not none {
    fail Invalid { line: opening.line, message: "{@release.records[id].title()} is defined twice" }
  }

  @definition_count += 1
  @release.records[id].line = opening.line
  body = @lay_out_body(@release.records[id], members, attributes)
  if @early_alignments.get(id) is some(early) and early < body.shape.alignment {
    fail Invalid {
      line: opening.line,
      message: "a typedef can't lower this record's alignment before it's defined",
    }
  }

  @release.records[id].body = body
  type_id
}

// `opaque` is only a keyword before `struct` or `union`, since it's also a common name for a field.
fn Parser.is_at_opaque_mark(self) -> Bool {
  @lexer.token.text == "opaque" and @lexer.peek().text is "struct" | "union"
}

fn Parser.parse_opaque_record(edit self) -> TypeId {
  @lexer.demand("opaque")
  type_id = @parse_record()
  :record(id) = @release.form(type_id) else panic("that was a record")
  @release.records[id].mark = :in_release
  type_id
}

fn Parser.find_or_add_record(edit self, record: Record) -> (TypeId, RecordId) {
  from record

  known = if record.name is some(tag) { @release.tags.get(tag) } else { none }
  type_id = known else @release.add_record(copy record)
  if record.name is some(tag) { @release.tags[tag] = type_id }
  if @release.form(type_id) is :record(id) and @release.records[id].kind == record.kind {
    return (type_id, id)
  }

  fail Invalid {
    line: record.line,
    message: "the tag of {record.title()} is used for another kind of type",
  }
}

// Reads one declaration in a record, which may have several members.
fn Parser.parse_members(edit self, edit members: List<DeclaredMember>) {
  if @lexer.eat(";") or @skip_static_assertion() { return }
  specifiers = @parse_specifiers()
  if specifiers.is_typedef or specifiers.is_static {
    fail @lexer.error("a field can't be static or a typedef")
  }

  is_alone = @lexer.token.text == ";"
  loop {
    members.push(@parse_member(specifiers, is_alone))
    if not @lexer.eat(",") { break }
  }

  @lexer.demand(";")
}

// `is_alone` says that nothing follows the specifiers, as with an anonymous member.
fn Parser.parse_member(edit self, specifiers: Specifiers, is_alone: Bool) -> DeclaredMember {
  declared = @parse_declared(specifiers)
  is_named = declared.name is not none
  var attributes = copy declared.attributes, bit_width: BitWidth? = none
  first_mention = @mentions.size
  if @lexer.eat(":") {
    bit_width = @parse_bit_width(declared)
    @parse_placement(edit attributes)
    if attributes.alignment is not none or @release.alias_alignment(declared.type_id) is not none {
      fail @lexer.error("an aligned bit-field isn't supported")
    }
  } else if not is_named {
    if not (is_alone and @is_anonymous_record(declared.type_id)) {
      fail @lexer.expected("a field's name")
    }

    @refuse_layout(attributes)
  }

  shape = @release.shape(declared.type_id)
    else fail Invalid { line: declared.line, message: "this field's type has no known size" }

  min_alignment = attributes.alignment else 1
  DeclaredMember {
    declared,
    member: Member { shape, bit_width, is_named, is_packed: attributes.is_packed, min_alignment },
    width_mentions: @mentions.split_off(first_mention),
  }
}

fn Parser.parse_bit_width(edit self, declared: Declared) -> BitWidth {
  widest = match @release.scalar(declared.type_id) {
    some(:bool) => 1
    some(scalar) if scalar.is_integer() => 8 * scalar.size
    else => fail @lexer.error("a bit-field has to be an integer")
  }

  width = @parse_expression().value
  narrowest = if declared.name is none { 0 } else { 1 }
  if not narrowest <= width <= widest {
    fail @lexer.error("this bit-field can't be {width} bits wide")
  }

  BitWidth(width)
}

fn Parser.is_anonymous_record(self, type_id: TypeId) -> Bool {
  @release.declared_form(type_id) is :record(id) and @release.records[id].name is none
}

fn Parser.lay_out_body(
  self,
  record: Record,
  members: [DeclaredMember],
  attributes: Attributes,
) -> Body {
  min_alignment = attributes.alignment else 1
  with_packing = members.map(written => Member {
    ..written.member,
    is_packed: written.member.is_packed or attributes.is_packed,
  })

  placed = layout.lay_out(record.kind, with_packing, min_alignment)
    else fail Invalid { line: record.line, message: "{record.title()} is too large" }

  var fields = List<Field>(), placed_members = List<PlacedMember>()
  for at, written in members {
    Declared { name, type_id, line, .. } = written.declared
    offset = placed.offsets[at]
    if @is_open_array(type_id) and (record.kind is :union or at + 1 < members.size) {
      fail Invalid { line, message: "an array with no length has to be a struct's last field" }
    }

    placed_members.push(PlacedMember { type_id, offset, member: with_packing[at] })
    if name is some(field_name) {
      fields.push(Field {
        name: field_name,
        type_id,
        line,
        offset,
        member: with_packing[at],
        width_mentions: written.width_mentions,
        is_marked_packed: written.member.is_packed,
      })
    } else if @release.form(type_id) is :record(id) and @release.records[id].body is some(inner) {
      for field in inner.fields {
        fields.push(Field { ..field, offset: offset + field.offset, is_nested: true })
      }
    }
  }

  var names = Set<Str>()
  for field in fields {
    if not names.add(field.name) {
      fail Invalid { line: field.line, message: "there are two fields named {field.name}" }
    }
  }

  Body {
    shape: placed.shape,
    members: placed_members,
    fields,
    is_packed: attributes.is_packed,
    min_alignment,
    rank: @definition_count,
  }
}
