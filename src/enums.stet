// Definitions of enums.
part of parser

fn Parser.parse_enum(edit self) -> TypeId {
  max_depth max_nesting

  line = @lexer.advance().line
  var attributes = Attributes {}
  @parse_placement(edit attributes)
  tag = @eat_name()
  fixed = @parse_underlying_type()
  if not @lexer.eat("\{") {
    name = tag else fail @lexer.expected("a name or '\{'")
    if @release.tags.get(name) is some(known) and @release.form(known) is :enumeration(_) {
      return known
    }

    fail Invalid { line, message: "enum {name} isn't defined" }
  }

  var choices = List<Choice>()
  loop {
    invariant release.are_numbered(choices)

    previous = choices.last().map(last => Constant { ..@constants[last.name], value: last.value })
    choices.push(@parse_choice(previous, fixed))
    if not @lexer.eat(",") or @lexer.token.text == "}" { break }
  }

  @lexer.demand("}")
  @parse_placement(edit attributes)
  if attributes.alignment is not none { fail @lexer.error("an aligned enum isn't supported") }

  var candidates: List<Scalar> = [:uint, :int, :ulong, :long]
  if attributes.is_packed {
    candidates = [Scalar.uchar, :schar, :ushort, :short] + candidates
  }

  if fixed is some(written) { candidates = [written] }
  enumeration = Enumeration.of(tag, line, choices, candidates)
    else fail Invalid { line, message: "this enum's values don't fit in its type" }

  // From here on, a choice that's too large for an int has its enum's type.
  for choice in enumeration.choices {
    edit named = @constants[choice.name]
    if named.integer_type is not :int {
      named = named.cast(enumeration.scalar) else panic("an enum is an integer")
    }
  }

  type_id = @release.add_enumeration(enumeration)
  if tag is some(name) {
    if @release.tags.has(name) {
      fail Invalid { line, message: "the tag {name} is already in use" }
    }

    @release.tags[name] = type_id
  }

  type_id
}

// Reads the type in C23's `enum color : uint8_t`. Any other colon belongs to a bit-field.
fn Parser.parse_underlying_type(edit self) -> Scalar? {
  if @lexer.token.text != ":" or not @starts_type(@lexer.peek().text) { return none }
  @lexer.demand(":")
  base = @parse_specifiers().base
  if @release.form(base) is :scalar(scalar) and scalar.is_integer() and scalar.size <= 8 {
    return scalar
  }

  fail @lexer.error("an enum's type has to be an integer of up to 8 bytes")
}

fn Parser.parse_choice(edit self, previous: Constant?, fixed: Scalar?) -> Choice {
  claim if succeeds and not result.is_explicit { result.value == (previous?.value else -1) + 1 }

  line = @lexer.token.line
  name = @eat_name() else fail @lexer.expected("a choice's name")
  @skip_attributes()
  first_mention = @mentions.size
  is_explicit = @lexer.eat("=")
  written = if is_explicit {
    @parse_expression()
  } else {
    (previous else constant.of(-1, :int)).successor()
      else fail Invalid { line, message: "{name} is too large" }
  }

  if @constants.has(name) {
    fail Invalid { line, message: "there are two choices named {name}" }
  }

  @constants[name] = match fixed {
    some(scalar) => written.cast(scalar) else panic("an enum is an integer")
    none => if constant.fits(written.value, :int) {
      constant.of(written.value, :int)
    } else {
      written
    }
  }

  Choice {
    name,
    value: written.value,
    line,
    is_explicit,
    mentions: @mentions.split_off(first_mention),
  }
}
