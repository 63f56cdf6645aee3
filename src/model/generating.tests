// Generates libraries. A declaration is drawn freely, and drawn again if it isn't valid C.
import random { Rng }
import ./compiling
import ./library {
  Alias, Attributes, Body, Choice, Declaration, Definition, Enum, Field, Library, Member, Number,
  Parameter, Record, Signature, Type, Value,
}

// Each letter stands for a declaration: an enum, a typedef, a record, a callback or a function.
const kinds = "eetrrctrrtcrrffff"
const type_count = 13

pub type Generator { rng: Rng, name_count: Int = 0, choices: List<Text> = [] }

pub fn Generator.new(seed: u64) -> Generator { Generator { rng: random.new(seed) } }

pub fn Generator.below(edit self, limit: Int) -> Int { @rng.below(limit) }
pub fn Generator.one_in(edit self, times: Int) -> Bool { @below(times) == 0 }

pub fn Generator.name(edit self, prefix: Str) -> Text {
  @name_count += 1
  "{prefix}{@name_count}"
}

pub fn Generator.library(edit self) -> Library {
  @choices.clear()
  undefined = Record { body: Body { is_union: false, members: [] }, is_defined: false }
  var library = Library { declarations: [] }
  for n, kind in kinds.bytes {
    definition: Definition = if kind == 'r' { :record(undefined) } else { :nothing }
    library.declarations.push(Declaration { name: "{Char(kind)}{n}", definition })
  }

  for n, kind in kinds.bytes {
    loop {
      library.declarations[n].definition = @definition(kind, n)
      if compiling.compile(library) is not none { break }
    }
  }

  library
}

fn Generator.definition(edit self, kind: u8, n: Int) -> Definition {
  match kind {
    'e' => {
      choices = List.filled_by(1 + @below(4), _ => @choice())
      :enum(Enum { choices, is_packed: @one_in(5) })
    }
    't' => :alias(Alias { target: @type(n), alignment: @alignment(4) })
    'r' => :record(Record { body: @body(n, 0), is_defined: not @one_in(16), is_marked: @one_in(4) })
    'c' => :callback(@signature(n))
    else => if @one_in(8) { :nothing } else { :function(@signature(n)) }
  }
}

pub fn Generator.choice(edit self) -> Choice {
  choice = Choice { name: @name("C"), value: if @one_in(3) { @value() } else { none } }
  @choices.push(choice.name)
  choice
}

pub fn Generator.value(edit self) -> Value {
  if @one_in(3) and @rng.choice(@choices) is some(name) { return :offset_from(name, @below(2)) }
  :literal(if @one_in(8) { [-1, 255, 1 << 32][@below(3)] } else { @below(4) })
}

// Returns an alignment one time in `times`.
pub fn Generator.alignment(edit self, times: Int) -> Int? {
  if @one_in(times) { 1 << @below(5) } else { none }
}

// Draws a type for use in declaration n.
pub fn Generator.type(edit self, n: Int) -> Type {
  match @below(16) {
    0..=3 if n > 0 => :named(@below(min(n, type_count)))
    4..=6 => :pointer(:named(@below(type_count)))
    7 => :pointer(if @one_in(2) { :void } else { @type(n) })
    8 | 9 => :array(@type(n), if @one_in(8) { none } else { @value() })
    else => :number(Number.all[@below(Number.all.size)])
  }
}

fn Generator.body(edit self, n: Int, depth: Int) -> Body {
  Body {
    is_union: @one_in(if depth == 0 { 5 } else { 2 }),
    members: List.filled_by(1 + @below(5 - 2 * depth), _ => @member(n, depth)),
    attributes: Attributes { is_packed: @one_in(10), alignment: @alignment(12) },
  }
}

pub fn Generator.member(edit self, n: Int, depth: Int) -> Member {
  attributes = Attributes { is_packed: @one_in(16), alignment: @alignment(16) }
  name = @name(if @one_in(12) { "_reserved" } else { "m" })
  match @below(16) {
    0 | 1 if depth < 2 => :anonymous(@body(n, depth + 1))
    2..=5 => {
      integer: Type = match @below(6) {
        0 => :named(@below(3))
        else => :number([Number.uchar, :short, :int, :uint, :long][@below(5)])
      }

      shown = if @one_in(5) { "" } else { name }
      :field(Field { name: shown, type: integer, width: @width(), attributes })
    }
    else => :field(Field { name, type: @type(n), attributes })
  }
}

pub fn Generator.width(edit self) -> Int { [0, 1, 3, 5, 7, 8, 12, 16, 30][@below(9)] }

fn Generator.signature(edit self, n: Int) -> Signature {
  Signature {
    result: @result(n),
    parameters: List.filled_by(@below(4), _ => @parameter(n)),
    is_variadic: @one_in(10),
  }
}

pub fn Generator.result(edit self, n: Int) -> Type {
  if @one_in(2) { :void } else { @type(n) }
}

pub fn Generator.parameter(edit self, n: Int) -> Parameter {
  type: Type = if @one_in(3) { :pointer(:named(@below(type_count))) } else { @type(n) }
  Parameter { name: if @one_in(4) { "" } else { @name("p") }, type }
}
