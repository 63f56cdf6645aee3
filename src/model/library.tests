// A plain model of a C library's declarations. Nothing in this folder uses the program's code.

pub type Sort = signed | unsigned | boolean | float

pub table Number | spelling: Str   | size: Int | sort: Sort {
  char           | "char"          | 1         | :signed
  uchar          | "unsigned char" | 1         | :unsigned
  bool           | "_Bool"         | 1         | :boolean
  short          | "short"         | 2         | :signed
  int            | "int"           | 4         | :signed
  uint           | "unsigned int"  | 4         | :unsigned
  long           | "long"          | 8         | :signed
  llong          | "long long"     | 8         | :signed
  float          | "float"         | 4         | :float
  double         | "double"        | 8         | :float
}

// A constant, which may be worked out from a choice.
pub type Value = literal(Int) | offset_from(choice: Text, Int)

// `named` has the position of a declaration.
pub type Type = void | number(Number) | named(Int) | pointer(Type) | array(Type, length: Value?)

pub data Attributes { is_packed: Bool = false, alignment: Int? = none }

// A bit-field's name may be empty.
pub data Field {
  name: Text,
  type: Type,
  width: Int? = none,
  attributes: Attributes = Attributes {},
}

pub type Member = field(Field) | anonymous(Body)
pub data Body { is_union: Bool, members: List<Member>, attributes: Attributes = Attributes {} }
pub data Record { body: Body, is_defined: Bool = true, is_marked: Bool = false }
pub data Choice { name: Text, value: Value? = none }
pub data Enum { choices: List<Choice>, is_packed: Bool = false }
pub data Alias { target: Type, alignment: Int? = none }
pub data Parameter { name: Text, type: Type }  // The name may be empty.
pub data Signature { result: Type, parameters: List<Parameter>, is_variadic: Bool = false }

pub type Definition =
  | record(Record)
  | enum(Enum)
  | alias(Alias)
  | callback(Signature)  // This is a typedef of a function type.
  | function(Signature)
  | nothing

pub data Declaration { name: Text, definition: Definition }
pub data Library { declarations: List<Declaration> }

pub fn Library.definition(self, n: Int) -> read Definition { @declarations[n].definition }

// What a type is called in C, or what a report calls a function.
pub fn Library.title(self, n: Int) -> Text {
  name = @declarations[n].name
  match @definition(n) {
    :record(record) => "{keyword(record.body)} {name}"
    :enum(_) => "enum {name}"
    :alias(_) | :callback(_) => name
    :function(_) | :nothing => "function {name}"
  }
}

// The type behind any typedefs.
pub fn Library.resolve(self, type: Type) -> Type {
  if type is :named(n) and @definition(n) is :alias(alias) { @resolve(alias.target) } else { type }
}

// The position of the record that a type is, if it's one.
pub fn Library.record_of(self, type: Type) -> Int? {
  if @resolve(type) is :named(n) and @definition(n) is :record(_) { n } else { none }
}

// The position of the enum that has a choice of this name.
pub fn Library.owner(self, name: Str) -> Int? {
  @declarations.find_where(
    each => each.definition is :enum(enum) and enum.choices.any(choice => choice.name == name)
  )
}

// The first line declares every record, and then each declaration has a line of its own.
pub const first_line = 2

pub fn Library.source(self) -> Text {
  var text = ""
  for n, declaration in @declarations {
    if declaration.definition is :record(record) {
      text.add("{if record.is_marked { "opaque " } else { "" }}{@title(n)}; ")
    }
  }

  for n in 0..@declarations.size { text.add("\n{@write_declaration(n)};") }
  text
}

fn Library.write_declaration(self, n: Int) -> Text {
  name = @declarations[n].name
  match @definition(n) {
    :record(record) => if record.is_defined { "{@title(n)} {@write_body(record.body)}" } else { "" }
    :enum(enum) => {
      choices = enum.choices.map(choice => match choice.value {
        some(value) => "{choice.name} = {write_value(value)}"
        none => choice.name
      })

      "enum {name} \{ {choices.join(", ")} }{write_attributes(Attributes { is_packed: enum.is_packed })}"
    }
    :alias(alias) => {
      attributes = write_attributes(Attributes { alignment: alias.alignment })
      "typedef {@write(alias.target, name)}{attributes}"
    }
    :callback(signature) => "typedef {@write_function(signature, name)}"
    :function(signature) => @write_function(signature, name)
    :nothing => ""
  }
}

fn Library.write_body(self, body: Body) -> Text {
  var text = "\{"
  for member in body.members {
    match member {
      :anonymous(inner) => text.add(" {keyword(inner)} {@write_body(inner)};")
      :field(field) => {
        text.add(" {@write(field.type, field.name)}")
        if field.width is some(width) { text.add(" : {width}") }
        text.add("{write_attributes(field.attributes)};")
      }
    }
  }

  "{text} }{write_attributes(body.attributes)}"
}

fn Library.write_function(self, signature: Signature, name: Str) -> Text {
  var parts = signature.parameters.map(parameter => @write(parameter.type, parameter.name))
  if signature.is_variadic { parts.push("...") }
  @write(signature.result, "{name}({parts.join(", ")})")
}

fn Library.write(self, type: Type, declarator: Str) -> Text {
  match type {
    :void => "void {declarator}"
    :number(number) => "{number.spelling} {declarator}"
    :named(n) => "{@title(n)} {declarator}"
    :pointer(target) => @write(target, "(*{declarator})")
    :array(element, length) => @write(element, "{declarator}[{length.map(write_value) else ""}]")
  }
}

fn keyword(body: Body) -> Str {
  if body.is_union { "union" } else { "struct" }
}

fn write_value(value: Value) -> Text {
  match value {
    :literal(number) => "{number}"
    :offset_from(choice, number) => "{choice} + {number}L"
  }
}

fn write_attributes(attributes: Attributes) -> Text {
  var text = if attributes.is_packed { " __attribute__((packed))" } else { "" }
  if attributes.alignment is some(bytes) { text.add(" __attribute__((aligned({bytes})))") }
  text
}
