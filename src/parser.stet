// Reads C declarations into a Release, laying out each record where its definition ends.
part attributes, declarators, enums, expressions, functions, records, typedefs

import ./constant { Constant, Operator }
import ./layout { Alignment, BitWidth, ByteCount, Member }
import ./lexer { Invalid, Lexer }
import ./release {
  Alias, Array, Body, Choice, Enumeration, Field, Function, Parameter, PlacedMember, Record,
  RecordId, Release, Scalar, Signature, SystemFunctions, TypeId, conflict, declare,
}

// C promises 63 levels of nested records, declarators and parentheses. This guards the stack.
const max_nesting = 256

const standard_types: Str = embed "standard_types.h"

type Parser {
  lexer: Lexer,
  release: Release,
  void: TypeId,
  scalars: List<TypeId>,  // These are in the order of Scalar's cases.
  definition_count: Int = 0,
  constants: Map<Str, Constant> = Map(),
  mentions: List<Str> = [],  // These are the choices that expressions have used, in order.
  parameters_in_scope: List<Str> = [],
  is_among_parameters: Bool = false,  // Only there may an array's length be variable.
  globals: Set<Str> = Set(),          // These are the variables and the functions.
  typedefs: Map<Str, TypeId> = Map(),
  qualified_typedefs: Set<TypeId> = Set(),
  // These all go by a function's name in C, since any of its declarations may set them.
  functions: Map<Str, Function> = Map(),
  system_declarations: List<(Str, Function)> = [],
  static_functions: Set<Str> = Set(),
  labels: Map<Str, Str> = Map(),
  // This is the least alignment that a typedef gave each record before it was defined.
  early_alignments: Map<RecordId, Alignment> = Map(),
  standard_typedefs: Map<Str, TypeId> = Map(),  // A release may define these names again.
}

pub fn parse(source: Str) -> Release {
  var release = Release.new(), scalars = List<TypeId>()
  void = release.add(:void)
  for scalar in Scalar.all { scalars.push(release.add(:scalar(scalar))) }

  var parser = Parser { lexer: Lexer.new(standard_types), release, void, scalars }
  parser.parse_file()
  parser.standard_typedefs = replace(edit parser.typedefs, Map())
  parser.release.tags.clear()
  for edit record in parser.release.records { record.is_built_in = true }

  parser.lexer = Lexer.new(source)
  parser.parse_file()
  parser.release.functions = parser.functions_by_symbol()
  parser.release.system_functions = parser.system_functions_by_symbol()
  parser.release
}

fn Parser.parse_file(edit self) {
  while @lexer.token.kind is not :end {
    @parse_declaration() catch TooDeep(_) { fail @lexer.error("this is nested too deeply") }
  }
}

fn Parser.parse_declaration(edit self) {
  if @lexer.eat(";") or @skip_static_assertion() { return }
  specifiers = @parse_specifiers()
  if @lexer.eat(";") { return }

  loop {
    declared = @parse_declared(specifiers)
    name = declared.name else fail @lexer.expected("a name")
    label = @parse_label()
    @skip_attributes()
    if specifiers.is_typedef {
      @define_typedef(name, declared)
    } else if @release.form(declared.type_id) is :function(_) {
      @declare_function(name, declared, label, specifiers.is_static)
      if @lexer.token.text == "\{" { return @lexer.skip_group() }  // No semicolon follows a body.
    } else {
      @globals.add(name)
      @skip_initializer()
    }

    if not @lexer.eat(",") { break }
  }

  @lexer.demand(";")
}

fn Parser.skip_initializer(edit self) {
  if not @lexer.eat("=") { return }
  while @lexer.token.text is not "," | ";" { @lexer.skip_group() }
}

fn Parser.skip_static_assertion(edit self) -> Bool {
  if not (@lexer.eat("_Static_assert") or @lexer.eat("static_assert")) { return false }
  @lexer.skip_group()
  @lexer.demand(";")
  true
}

type Keyword = qualifier | storage | sign | length | basic | tagged | attribute | unsupported

table keyword(word: Str) -> Keyword? {
  "const" or "volatile" or "restrict"        => :qualifier
  "typedef" or "static" or "extern" or "inline" or "register" or "_Noreturn" => :storage
  "__const" or "__volatile__" or "__restrict" or "__restrict__" => :qualifier
  "__inline" or "__inline__" or "__thread" or "_Thread_local" or "__extension__" => :storage
  "signed" or "__signed__" or "unsigned"     => :sign
  "short" or "long"                          => :length
  "void" or "_Bool" or "char" or "int" or "__int128" => :basic
  "float" or "double" or "__float128"        => :basic
  "struct" or "union" or "enum"              => :tagged
  "__attribute__" or "_Alignas" or "alignas" => :attribute
  "_Atomic" or "_Complex" or "_BitInt" or "typeof" or "__typeof__" => :unsupported
  else                                       => none
}

fn Parser.starts_type(self, word: Str) -> Bool {
  keyword(word) is not none or @find_typedef(word) is not none
}

// Returns the current token if it's a name, and moves past it.
fn Parser.eat_name(edit self) -> Str? {
  if @lexer.token.kind is not :word or keyword(@lexer.token.text) is not none { return none }
  @lexer.advance().text
}

// The part of a declaration that comes before its names, such as `static const unsigned long`.
data Specifiers {
  base: TypeId,
  is_typedef: Bool,
  is_static: Bool,
  is_qualified: Bool,
  attributes: Attributes,
}

fn Parser.parse_specifiers(edit self) -> Specifiers {
  var words = List<Str>(), named: TypeId? = none, is_typedef = false, is_static = false
  var is_qualified = false, attributes = Attributes {}
  loop {
    word = @lexer.token.text
    has_type = named is not none or not words.is_empty()
    match keyword(word) {
      some(:qualifier) => is_qualified = true
      some(:storage) => {
        is_typedef = is_typedef or word == "typedef"
        is_static = is_static or word == "static"
      }
      some(:sign | :length | :basic) => {
        if named is not none { break }
        words.push(if word == "__signed__" { "signed" } else { word })
      }
      some(:attribute) => {
        @parse_attributes(edit attributes)
        continue
      }
      some(:unsupported) => fail @lexer.error("{word} isn't supported")
      some(:tagged) => {
        if has_type { break }
        named = if word == "enum" { @parse_enum() } else { @parse_record() }
        continue
      }
      none => {
        if has_type { break }
        if @is_at_opaque_mark() {
          named = @parse_opaque_record()
          continue
        }

        named = @find_typedef(word) else fail @lexer.expected("a type")
      }
    }

    _ = @lexer.advance()
  }

  Specifiers {
    base: named else @basic_type(words),
    is_typedef,
    is_static,
    is_qualified,
    attributes,
  }
}

fn Parser.basic_type(self, words: [Str]) -> TypeId {
  if words is ["void"] { return @void }
  scalar = scalar_named(words_of(words, :sign), words_of(words, :length), words_of(words, :basic))
    else fail @lexer.error("{words.join(" ")} isn't a type")

  @scalars[Int(scalar)]
}

fn words_of(words: [Str], kind: Keyword) -> Text {
  words.filter(word => keyword(word) == kind).join(" ")
}

table scalar_named(sign: Str, length: Str, basic: Str) -> Scalar? {
  ""             | ""          | "_Bool"      => :bool
  ""             | ""          | "char"       => :char
  "signed"       | ""          | "char"       => :schar
  "unsigned"     | ""          | "char"       => :uchar
  "" or "signed" | "short"     | "" or "int"  => :short
  "unsigned"     | "short"     | "" or "int"  => :ushort
  "" or "signed" | ""          | "" or "int"  => :int
  "unsigned"     | ""          | "" or "int"  => :uint
  "" or "signed" | "long"      | "" or "int"  => :long
  "unsigned"     | "long"      | "" or "int"  => :ulong
  "" or "signed" | "long long" | "" or "int"  => :llong
  "unsigned"     | "long long" | "" or "int"  => :ullong
  "" or "signed" | ""          | "__int128"   => :int128
  "unsigned"     | ""          | "__int128"   => :uint128
  ""             | ""          | "float"      => :float
  ""             | ""          | "double"     => :double
  ""             | "long"      | "double"     => :ldouble
  ""             | ""          | "__float128" => :float128
  _              | _           | _            => none
}
