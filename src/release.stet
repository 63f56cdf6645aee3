// One release of a library: its types, with their layouts, and its functions. Names are
// borrowed from the source text.
part symbols

import ./constant
import ./layout { Alignment, BitCount, ByteCount, Member, Shape, Span }
import ./lexer { Invalid }

pub type TypeId = index of Release.types
pub type RecordId = index of Release.records
pub type EnumerationId = index of Release.enumerations

pub type Encoding = boolean | signed | unsigned | float | x87

// Two scalars with the same size and encoding are the same to a compiled program.
pub table Scalar | spelling: Str        | size: Alignment | encoding: Encoding {
  bool           | "_Bool"              | 1               | :boolean
  char           | "char"               | 1               | :signed
  schar          | "signed char"        | 1               | :signed
  uchar          | "unsigned char"      | 1               | :unsigned
  short          | "short"              | 2               | :signed
  ushort         | "unsigned short"     | 2               | :unsigned
  int            | "int"                | 4               | :signed
  uint           | "unsigned int"       | 4               | :unsigned
  long           | "long"               | 8               | :signed
  ulong          | "unsigned long"      | 8               | :unsigned
  llong          | "long long"          | 8               | :signed
  ullong         | "unsigned long long" | 8               | :unsigned
  int128         | "__int128"           | 16              | :signed
  uint128        | "unsigned __int128"  | 16              | :unsigned
  float          | "float"              | 4               | :float
  double         | "double"             | 8               | :float
  ldouble        | "long double"        | 16              | :x87
  float128       | "__float128"         | 16              | :float
}

pub fn Scalar.is_integer(self) -> Bool { @encoding is :signed | :unsigned }
pub fn Scalar.shape(self) -> Shape { Shape { size: @size, alignment: @size } }

pub const pointer_shape = Shape { size: 8, alignment: 8 }

pub type Form =
  | void
  | scalar(Scalar)
  | pointer(TypeId)
  | array(Array)
  | function(Signature)
  | record(RecordId)
  | enumeration(EnumerationId)
  | alias(Alias)

// `mentions` has the choices that the length is worked out from.
pub data Array { element: TypeId, length: ByteCount?, mentions: List<Str> = [] }

pub data Signature { result: TypeId, parameters: List<Parameter>, is_variadic: Bool, line: Int }

// An array parameter keeps its array type, which shows that callers allocate the elements.
pub data Parameter { name: Str?, type_id: TypeId }

// An alias's alignment replaces its target's, whether it's higher or lower.
pub data Alias { name: Str, target: TypeId, line: Int, alignment: Alignment? = none }

// Where a record is said to be opaque, if anywhere.
pub type Mark = unmarked | in_release | in_policy

pub data Record {
  kind: layout.Kind,
  name: Str?,  // This is the tag, or else the name of its first typedef.
  line: Int,
  // This is the name that a mark would have given it instead, from a typedef of a pointer to it.
  handle_name: Str? = none,
  body: Body? = none,
  mark: Mark = :unmarked,
  is_built_in: Bool = false,
}

pub data Body {
  shape: Shape,
  members: List<PlacedMember>,  // These are as they were written, with or without a name.
  fields: List<Field>,  // These are all that have a name, including those of anonymous members.
  is_packed: Bool,
  min_alignment: Alignment,  // This is what its `aligned` attribute asks for.
  rank: Int,  // This is higher than the rank of any record that's embedded in this one.
}

pub data PlacedMember { type_id: TypeId, offset: BitCount, member: Member }

// A nested field is one of an anonymous struct or union.
pub data Field {
  name: Str,
  type_id: TypeId,
  line: Int,
  offset: BitCount,
  member: Member,
  width_mentions: List<Str>,  // These are the choices that a bit-field's width is worked out from.
  is_marked_packed: Bool,     // It has the attribute itself, whether or not its record does.
  is_nested: Bool = false,
}

pub type Enumeration {
  pub name: Str?,
  pub line: Int,
  pub readonly scalar: Scalar,
  pub readonly choices: List<Choice>,
}
  claim are_numbered(@choices)
  claim every choice in @choices { constant.fits(choice.value, @scalar) }

// A choice with no value of its own is one more than the one before it, or else 0.
pub spec fn are_numbered(choices: [Choice]) -> Bool {
  every at, choice in choices {
    choice.is_explicit or choice.value == if at == 0 { 0 } else { choices[at - 1].value + 1 }
  }
}

// Gives an enum the first of these types that holds all its values, if any does.
pub fn Enumeration.of(
  name: Str?,
  line: Int,
  take choices: List<Choice>,
  types: [Scalar],
) -> Enumeration? {
  proved require are_numbered(choices)

  scalar = try types.first_where(
    candidate => choices.all(choice => constant.fits(choice.value, candidate))
  )

  Enumeration { name, line, scalar, choices }
}

pub data Choice {
  name: Str,
  value: i128,
  line: Int,
  is_explicit: Bool,    // Otherwise it's one more than the choice before it.
  mentions: List<Str>,  // These are the choices that its value is worked out from.
}

type StoredType {
  form: Form,
  resolved: TypeId?,  // For an alias, this is the type at the end of its chain of aliases.
  shape: Shape?,      // An alias or a record has none here, since a record may be defined later.
  alias_alignment: Alignment? = none,
}

pub type Release {
  types: List<StoredType> = [],
  pub records: List<Record> = [],
  pub enumerations: List<Enumeration> = [],
  pub tags: Map<Str, TypeId> = Map(),
  // This has the record or enum that a typedef is of, or is of pointers to or arrays of.
  pub typedef_names: Map<Str, TypeId> = Map(),
  // These three all go by symbol, and the first that has one decides what it is.
  pub functions: Map<Str, Function> = Map(),          // These are public, and so are compared.
  pub private_functions: Map<Str, Function> = Map(),  // A policy has left these out.
  pub system_functions: SystemFunctions = SystemFunctions {},
}
  claim every stored in @types { stored.is_resolved_in(@types) }

// An alias leads in one step to a type that isn't one.
spec fn StoredType.is_resolved_in(self, types: [StoredType]) -> Bool {
  id = @resolved else return @form is not :alias(_)
  types.get(Int(id)) is some(target) and target.resolved is none and target.form is not :alias(_)
}

pub fn Release.new() -> Release { Release {} }

// Returns none for an array whose elements have no size, or that's larger than `max_bytes`.
pub fn Release.add_array(edit self, take array: Array) -> TypeId? {
  element = try @shape(array.element)
  size = try ByteCount.of(try element.size.checked_mul(array.length else 0))
  @push(StoredType { form: :array(array), resolved: none, shape: Shape { ..element, size } })
}

pub fn Release.add(edit self, take form: Form) -> TypeId {
  require form is not :array(_)

  shape: Shape? = match form {
    :scalar(scalar) => scalar.shape()
    :enumeration(id) => @enumerations[id].scalar.shape()
    :pointer(_) => pointer_shape
    :void | :array(_) | :function(_) | :record(_) | :alias(_) => none
  }

  :alias(alias) = form else return @push(StoredType { form, resolved: none, shape })
  alias_alignment = alias.alignment else @alias_alignment(alias.target)
  @push(StoredType { form, resolved: @resolve(alias.target), shape, alias_alignment })
}

pub fn Release.add_record(edit self, take record: Record) -> TypeId {
  @records.push(record)
  @add(:record(RecordId.at(@records, @records.size - 1)))
}

pub fn Release.add_enumeration(edit self, take enumeration: Enumeration) -> TypeId {
  @enumerations.push(enumeration)
  @add(:enumeration(EnumerationId.at(@enumerations, @enumerations.size - 1)))
}

fn Release.push(edit self, take stored: StoredType) -> TypeId {
  proved require stored.is_resolved_in(@types)

  @types.push(stored)
  TypeId.at(@types, @types.size - 1)
}

pub fn Release.resolve(self, id: TypeId) -> TypeId { @types[id].resolved else id }

// The type as it was declared, which may be an alias.
pub fn Release.declared_form(self, id: TypeId) -> read Form { @types[id].form }

// The type behind any aliases.
pub fn Release.form(self, id: TypeId) -> read Form {
  claim result is not :alias(_)
  claim @find_form(id) is some(form) and identical(result, form)

  @types[@resolve(id)].form
}

// This is `form` for claims, which need an answer for any id.
pub spec fn Release.find_form(self, id: TypeId) -> Form? {
  stored = try @types.get(Int(id))
  (try @types.get(Int(stored.resolved else id))).form
}

// The type that's left when this many pointers and arrays are taken off.
pub spec fn Release.inside(self, id: TypeId, depth: Int) -> TypeId? {
  if depth <= 0 { return id }
  match try @find_form(try @inside(id, depth - 1)) {
    :pointer(target) => target
    :array(array) => array.element
    else => none
  }
}

pub spec fn Release.pointee_record(self, id: TypeId) -> Record? {
  :pointer(target) = try @find_form(id) else return none
  :record(held) = try @find_form(target) else return none
  @records.get(Int(held))
}

// Whether this is a pointer to a record that's marked opaque or isn't defined.
pub spec fn Release.is_handle(self, id: TypeId) -> Bool {
  @pointee_record(id) is some(record) and (record.is_marked_opaque() or record.body is none)
}

pub spec fn Release.find_alias_alignment(self, id: TypeId) -> Alignment? {
  (try @types.get(Int(id))).alias_alignment
}

pub spec fn Release.find_body(self, id: RecordId) -> Body? { (try @records.get(Int(id))).body }

// Returns none for void, a function and a record that isn't defined.
pub fn Release.shape(self, id: TypeId) -> Shape? {
  stored = @types[@resolve(id)]
  shape = try if stored.form is :record(record) {
    @records[record].body?.shape
  } else {
    stored.shape
  }

  Shape { size: shape.size, alignment: @alias_alignment(id) else shape.alignment }
}

// The alignment that a typedef has given this type, if any has.
pub fn Release.alias_alignment(self, id: TypeId) -> Alignment? { @types[id].alias_alignment }

// The scalar that holds a value of this type, if it's a number or an enum.
pub fn Release.scalar(self, id: TypeId) -> Scalar? {
  match @form(id) {
    :scalar(scalar) => scalar
    :enumeration(enumeration) => @enumerations[enumeration].scalar
    else => none
  }
}

pub fn Release.signature(self, id: TypeId) -> read Signature {
  :function(signature) = @form(id) else panic("only a function type has a signature")
  signature
}

// Whether a second declaration of a name agrees with its first.
pub fn Release.is_same_type(self, first: TypeId, second: TypeId) -> Bool {
  if first == second { return true }
  var pending: List<(TypeId, TypeId)> = [(first, second)], seen = Set<(TypeId, TypeId)>()
  while pending.pop() is some((a, b)) {
    if @resolve(a) == @resolve(b) or not seen.add((a, b)) { continue }
    if @form(a) is :function(x) and @form(b) is :function(y) {
      if x.parameters.size != y.parameters.size or x.is_variadic != y.is_variadic { return false }
      pending.push((x.result, y.result))
      for at, parameter in x.parameters {
        other = y.parameters[at].type_id
        pending.push(match (@pointee(parameter.type_id), @pointee(other)) {
          (some(p), some(q)) => (p, q)
          else => (parameter.type_id, other)
        })
      }
    } else if @form(a) is :array(x) and @form(b) is :array(y) and x.length == y.length {
      pending.push((x.element, y.element))
    } else if @form(a) is :pointer(x) and @form(b) is :pointer(y) {
      pending.push((x, y))
    } else {
      return false
    }
  }

  true
}

// What a parameter of this type points to, given that an array is passed as a pointer.
pub fn Release.pointee(self, id: TypeId) -> TypeId? {
  match @form(id) {
    :pointer(target) => target
    :array(array) => array.element
    else => none
  }
}

// The name that a report gives this type, if it's a record or an enum that has one.
pub fn Release.name(self, id: TypeId) -> Str? {
  match @form(id) {
    :record(record) => @records[record].name
    :enumeration(enumeration) => @enumerations[enumeration].name
    else => none
  }
}

// The names of all records and enums.
pub fn Release.type_names(self) -> Set<Str> {
  var names = Set<Str>.of(@records.filter_map(record => record.name))
  names.extend(@enumerations.filter_map(enumeration => enumeration.name))
  names
}

// Whether two releases have the same types and layouts, whatever their records' marks and names.
pub spec fn Release.has_types_of(self, other: Release) -> Bool {
  identical(@types, other.types)
    and identical(@enumerations, other.enumerations)
    and @records.size == other.records.size
    and every at, record in @records {
      identical(record, Record { ..other.records[at], mark: record.mark, name: record.name })
    }
}

// Whether any enum has a choice of this name.
pub spec fn Release.has_choice(self, name: Str) -> Bool {
  any enumeration in @enumerations {
    any choice in enumeration.choices { choice.name == name }
  }
}

pub spec fn Release.gives_choice(self, name: Str, value: i128) -> Bool {
  any enumeration in @enumerations {
    any choice in enumeration.choices { choice.name == name and choice.value == value }
  }
}

// Whether this release gives a name some other value than this, in whichever enum.
pub spec fn Release.renumbers(self, name: Str, value: i128) -> Bool {
  @has_choice(name) and not @gives_choice(name, value)
}

pub fn Record.is_marked_opaque(self) -> Bool { @mark is not :unmarked }

// Whether callers who only have a pointer to this record know nothing of its layout.
pub fn Record.is_opaque(self) -> Bool { @is_marked_opaque() or @body is none }

// The same, leaving out the policy, which only speaks for the old release.
pub fn Record.is_declared_opaque(self) -> Bool { @mark is :in_release or @body is none }

pub fn Record.title(self) -> Text {
  if @name is some(name) { "{@kind.name} {name}" } else { "unnamed {@kind.name}" }
}

pub fn Enumeration.title(self) -> Text {
  if @name is some(name) { "enum {name}" } else { "unnamed enum" }
}

pub fn Field.span(self) -> Span { Span { start: @offset, bits: @member.bits() } }

const numbering = ascii_set("_0123456789")

// Whether this is room that a library has set aside for later, with a name such as __reserved2.
pub fn Field.is_reserved(self) -> Bool { @name.trim_chars(numbering) == "reserved" }
