// Declarators: the part of a declaration that has a name, such as `(*handlers[4])(int)`.
part of parser

// One step from a type to a pointer to it, an array of it or a function that returns it.
type Derivation =
  | pointer(is_qualified: Bool)
  | array(length: ByteCount?, mentions: List<Str>)
  | function(parameters: List<Parameter>, is_variadic: Bool)

// The derivations are in the order in which they apply to the base type.
data Declarator { name: Str?, derivations: List<Derivation> }

// An array is qualified if its elements are.
data Declared { name: Str?, type_id: TypeId, line: Int, is_qualified: Bool, attributes: Attributes }

fn Parser.parse_declared(edit self, specifiers: Specifiers) -> Declared {
  line = @lexer.token.line
  declarator = @parse_declarator()
  @check_qualified_typedef(specifiers, declarator)
  var type_id = specifiers.base
  var is_qualified = specifiers.is_qualified or @qualified_typedefs.has(type_id)
  for derivation in take declarator.derivations {
    if derivation is :pointer(is_own_qualified) { is_qualified = is_own_qualified }
    type_id = @derive(type_id, derivation, line)
  }

  var attributes = specifiers.attributes
  @parse_attributes(edit attributes)
  if attributes.mode_size.take() is some(size) {
    // GCC's answer would depend on the order of the two attributes.
    if attributes.alignment is not none { fail @lexer.error("an aligned mode isn't supported") }
    type_id = @apply_mode(type_id, size)
  }

  Declared { name: declarator.name, type_id, line, is_qualified, attributes }
}

// GCC rebuilds a qualified typedef without its alignment, to make an array of it or to qualify its
// elements again.
fn Parser.check_qualified_typedef(self, specifiers: Specifiers, declarator: Declarator) {
  base = specifiers.base
  if @release.alias_alignment(base) is none or not @qualified_typedefs.has(base) { return }
  if declarator.derivations.first() is some(:array(_, _))
      or (specifiers.is_qualified and @release.form(base) is :array(_)) {
    fail @lexer.error("GCC may drop this qualified typedef's alignment here")
  }
}

fn Parser.derive(edit self, base: TypeId, take derivation: Derivation, line: Int) -> TypeId {
  from derivation

  match take derivation {
    :pointer(_) => @release.add(:pointer(base))
    :array(length, mentions) => {
      element = @known_shape(base)
      if element.size % element.alignment != 0 {
        fail @lexer.error("this array's elements can't all be aligned")
      }

      @release.add_array(Array { element: base, length, mentions })
        else fail @lexer.error("this array is too large")
    }
    :function(parameters, is_variadic) => {
      if @release.form(base) is :array(_) | :function(_) {
        fail @lexer.error("a function can't return an array or a function")
      }

      @release.add(:function(Signature { result: base, parameters, is_variadic, line }))
    }
  }
}

fn Parser.known_shape(self, id: TypeId) -> layout.Shape {
  if @release.shape(id) is some(shape) and not @is_open_array(id) { return shape }
  fail @lexer.error("this type has no known size")
}

fn Parser.is_open_array(self, id: TypeId) -> Bool {
  @release.form(id) is :array(array) and array.length is none
}

fn Parser.parse_declarator(edit self) -> Declarator {
  max_depth max_nesting

  var derivations = List<Derivation>()
  while @lexer.eat("*") { derivations.push(:pointer(@eat_qualifiers())) }

  var inner = Declarator { name: @eat_name(), derivations: [] }
  if inner.name is none and @is_at_nested_declarator() {
    @lexer.demand("(")
    @skip_attributes()
    inner = @parse_declarator()
    @lexer.demand(")")
  }

  first_suffix = derivations.size
  loop {
    if @lexer.eat("[") {
      derivations.push(@parse_array_length())
    } else if @lexer.eat("(") {
      derivations.push(@parse_parameters())
    } else {
      break
    }
  }

  derivations[first_suffix..].reverse()
  derivations.extend(inner.derivations)
  Declarator { name: inner.name, derivations }
}

// Returns whether there were any.
fn Parser.eat_qualifiers(edit self) -> Bool {
  var has_any = false
  loop {
    @skip_attributes()
    if keyword(@lexer.token.text) != :qualifier { return has_any }
    _ = @lexer.advance()
    has_any = true
  }
}

// Tells the parenthesis in `int (*)` from the one that starts a parameter list, in `int (char)`.
fn Parser.is_at_nested_declarator(self) -> Bool {
  if @lexer.token.text != "(" { return false }
  var ahead = copy @lexer
  ahead.demand("(")
  while ahead.eat("__attribute__") { ahead.skip_group() }
  next = ahead.token.text
  next is not ")" | "..." and not @starts_type(next)
}

fn Parser.parse_array_length(edit self) -> Derivation {
  _ = @lexer.eat("static")
  _ = @eat_qualifiers()
  if @lexer.eat("]") { return :array(none, []) }

  if @is_among_parameters and @is_at_variable_length() {
    while not @lexer.eat("]") { @lexer.skip_group() }
    return :array(none, [])
  }

  first_mention = @mentions.size
  value = @parse_expression().value
  length = ByteCount.of(value) else fail @lexer.error("an array can't have {value} elements")
  @lexer.demand("]")
  :array(length, @mentions.split_off(first_mention))
}

// In `void f(int n, int items[2 * n])`, the length is only known when f is called.
fn Parser.is_at_variable_length(self) -> Bool {
  var ahead = copy @lexer, depth = 0
  if ahead.eat("*") and ahead.token.text == "]" { return true }
  while depth >= 0 and ahead.token.kind is not :end {
    match ahead.advance().text {
      "(" | "[" => depth += 1
      ")" | "]" => depth -= 1
      // Neither a tag nor what's only measured is a value.
      "struct" | "union" | "enum" | "sizeof" | "_Alignof" | "alignof" | "__alignof__" => {
        while ahead.eat("*") {}
        ahead.skip_group()
      }
      word => if @parameters_in_scope.has(word) or @globals.has(word) { return true }
    }
  }

  false
}

// An empty list means no parameters, as in C23.
fn Parser.parse_parameters(edit self) -> Derivation {
  var parameters = List<Parameter>(), names = Set<Str>(), is_variadic = false
  if @lexer.eat(")") { return :function(parameters, is_variadic) }

  outer_count = @parameters_in_scope.size
  was_among_parameters = replace(edit @is_among_parameters, true)
  loop {
    is_variadic = @lexer.eat("...")
    if is_variadic { break }

    declared = @parse_declared(@parse_specifiers())
    var type_id = declared.type_id
    if @release.form(type_id) is :void {
      if parameters.is_empty() and declared.name is none and @lexer.token.text == ")" { break }
      fail @lexer.error("a parameter can't be void")
    }

    if @release.form(type_id) is :function(_) { type_id = @release.add(:pointer(type_id)) }
    if declared.name is some(name) and not names.add(name) {
      fail Invalid { line: declared.line, message: "there are two parameters named {name}" }
    }

    if declared.name is some(name) { @parameters_in_scope.push(name) }
    parameters.push(Parameter { name: declared.name, type_id })
    if not @lexer.eat(",") { break }
  }

  @parameters_in_scope.truncate(outer_count)
  @is_among_parameters = was_among_parameters
  @lexer.demand(")")
  :function(parameters, is_variadic)
}

// Reads a type that has no name, as in a cast.
fn Parser.parse_type_name(edit self) -> TypeId {
  declared = @parse_declared(@parse_specifiers())
  if declared.name is some(name) {
    fail @lexer.error("expected a type alone, but found '{name}'")
  }

  @refuse_layout(declared.attributes)
  declared.type_id
}
