// GCC's attributes, and _Alignas.
part of parser

data Attributes { is_packed: Bool = false, alignment: Alignment? = none, mode_size: Int? = none }

// These change neither a layout nor a calling convention. An attribute that isn't known is refused.
const harmless_attributes = Set<Text>.of([
  "access", "alloc_align", "alloc_size", "always_inline", "artificial", "cold", "const",
  "deprecated", "error", "format", "format_arg", "gnu_inline", "hot", "leaf", "malloc", "may_alias",
  "noinline", "nonnull", "nonstring", "noreturn", "nothrow", "pure", "returns_nonnull",
  "returns_twice", "sentinel", "unused", "used", "warn_unused_result", "warning", "weak",
])

// What a bare `aligned` asks for.
const largest_alignment = 16

// Reads any attributes that come next, adding them to those that were already found.
fn Parser.parse_attributes(edit self, edit attributes: Attributes) {
  max_depth max_nesting

  while keyword(@lexer.token.text) == :attribute {
    if @lexer.advance().text is "_Alignas" | "alignas" {
      @lexer.demand("(")
      @parse_alignment(edit attributes)
      continue
    }

    @parse_attribute_list(edit attributes)
  }
}

// Reads what follows `__attribute__`.
fn Parser.parse_attribute_list(edit self, edit attributes: Attributes) {
  max_depth max_nesting

  @lexer.demand("(")
  @lexer.demand("(")
  while not @lexer.eat(")") {
    if not @lexer.eat(",") { @parse_attribute(edit attributes) }
  }

  @lexer.demand(")")
}

fn Parser.parse_attribute(edit self, edit attributes: Attributes) {
  if @lexer.token.kind is not :word { fail @lexer.expected("an attribute") }
  name = @lexer.advance().text.trim_prefix("__").trim_suffix("__")
  match name {
    "packed" => attributes.is_packed = true
    "aligned" if @lexer.eat("(") => @parse_alignment(edit attributes)
    "aligned" => @set_alignment(edit attributes, largest_alignment)
    "mode" => {
      @lexer.demand("(")
      attributes.mode_size =
        mode_size(@lexer.token.text.trim_chars("_")) else fail @lexer.expected("an integer mode")
      _ = @lexer.advance()
      @lexer.demand(")")
    }
    "visibility" => for text in ["(", `"default"`, ")"] { @lexer.demand(text) }
    _ if harmless_attributes.has(name) => if @lexer.token.text == "(" { @lexer.skip_group() }
    else => fail @lexer.error("the attribute {name} isn't supported")
  }
}

table mode_size(mode: Str) -> Int? {
  "QI" or "byte"              => 1
  "HI"                        => 2
  "SI"                        => 4
  "DI" or "word" or "pointer" => 8
  "TI"                        => 16
  else                        => none
}

// Gives an integer the size that a `mode` attribute asks for, as glibc does to register_t.
fn Parser.apply_mode(self, type_id: TypeId, size: Int) -> TypeId {
  if @release.form(type_id) is :scalar(written) and written.is_integer() {
    for scalar in Scalar.all {
      if scalar.size == size and scalar.encoding == written.encoding {
        return @scalars[Int(scalar)]
      }
    }
  }

  fail @lexer.error("only an integer can have a mode")
}

// Reads the attributes of a record, an enum or a bit-field, none of which can have a mode here.
// An _Alignas after a closing brace isn't one of them, but belongs to the name that's declared.
fn Parser.parse_placement(edit self, edit attributes: Attributes) {
  while @lexer.eat("__attribute__") { @parse_attribute_list(edit attributes) }
  if attributes.mode_size is not none { fail @lexer.error("a mode isn't supported here") }
}

// Reads a number or a type, and the closing parenthesis.
fn Parser.parse_alignment(edit self, edit attributes: Attributes) {
  value: i128 = if @starts_type(@lexer.token.text) {
    @known_shape(@parse_type_name()).alignment
  } else {
    @parse_expression().value
  }

  @set_alignment(edit attributes, value)
  @lexer.demand(")")
}

fn Parser.set_alignment(self, edit attributes: Attributes, value: i128) {
  if Alignment.of(value) is some(alignment) and alignment.is_power_of_two() {
    if (attributes.alignment else alignment) != alignment {
      fail @lexer.error("this has two alignments")
    }

    attributes.alignment = alignment
  } else {
    fail @lexer.error("{value} isn't a power of two up to 2^28")
  }
}

// Reads attributes in a place where this checker can't apply one that affects layout.
fn Parser.skip_attributes(edit self) {
  var attributes = Attributes {}
  @parse_attributes(edit attributes)
  @refuse_layout(attributes)
}

fn Parser.refuse_layout(self, attributes: Attributes) {
  if attributes != Attributes {} { fail @lexer.error("a layout attribute isn't supported here") }
}
