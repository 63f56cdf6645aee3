// The numbers that a C compiler would give a modeled library, and whether it would accept it.
import ./library { Body, Enum, Field, Library, Signature, Type, Value }

pub data Shape { size: Int, alignment: Int }

// A record around a field, which of its members has the field, and the bits that the record takes.
pub data Branch { is_union: Bool, member: Int, offset: Int = 0, bits: Int = 0 }

// The offset is in bits, and the path starts at the outermost record.
pub data Placed { field: Field, offset: Int, bits: Int, path: List<Branch> }

// `fields` has those with names, however deep they are in anonymous members. `offsets` has those of
// the members as they're written.
pub data Layout { shape: Shape, fields: List<Placed>, offsets: List<Int> }

pub data Compiled {
  library: Library,
  values: Map<Text, Int> = Map(),
  shapes: Map<Int, Shape> = Map(),  // These are of the records and enums that are defined.
}

// Returns none if the library isn't valid C, or has something that README.md says is refused.
pub fn compile(library: Library) -> Compiled? {
  var compiled = Compiled { library }
  for n, declaration in library.declarations {
    match declaration.definition {
      :record(record) => if record.is_defined {
        if not record.body.members.all(member => compiled.can_hold(n, member)) { return none }
        compiled.shapes[n] = (try compiled.lay_out(record.body)).shape
      }
      :enum(enum) => compiled.shapes[n] = try compiled.number_choices(enum)
      :alias(alias) => {
        if not compiled.can_write(n, alias.target) or compiled.is_open(alias.target) { return none }
        if alias.alignment is not none and compiled.shape(alias.target) is none { return none }
      }
      :callback(signature) | :function(signature) => if not compiled.can_declare(n, signature) {
        return none
      }
      :nothing => {}
    }
  }

  compiled
}

pub fn Compiled.value(self, value: Value) -> Int? {
  match value {
    :literal(number) => number
    :offset_from(choice, number) => (try @values.get(choice)) + number
  }
}

// An array with no length has no elements.
pub fn Compiled.count(self, length: Value?) -> Int? { @value(length else :literal(0)) }

fn Compiled.number_choices(edit self, enum: Enum) -> Shape? {
  var values = List<Int>()
  for choice in enum.choices {
    value = try @value(choice.value else :literal((values.last() else -1) + 1))
    @values[choice.name] = value
    values.push(value)
  }

  low = try values.min()
  high = try values.max()
  for size in [1, 2, 4] {
    limit = 1 << (8 * size - Int(low < 0))
    if -limit <= low and high < limit and (enum.is_packed or size == 4) {
      return Shape { size, alignment: size }
    }
  }

  Shape { size: 8, alignment: 8 }
}

pub fn Compiled.shape(self, type: Type) -> Shape? {
  match type {
    :void => none
    :number(number) => Shape { size: number.size, alignment: number.size }
    :pointer(_) => Shape { size: 8, alignment: 8 }
    :array(element, length) => {
      one = try @shape(element)
      Shape { ..one, size: one.size * try @count(length) }
    }
    :named(n) => {
      :alias(alias) = @library.definition(n) else return @shapes.get(n)
      target = try @shape(alias.target)
      Shape { ..target, alignment: alias.alignment else target.alignment }
    }
  }
}

// The alignment that the nearest aligned typedef gives a type.
pub fn Compiled.given_alignment(self, type: Type) -> Int? {
  :named(n) = type else return none
  :alias(alias) = @library.definition(n) else return none
  alias.alignment else @given_alignment(alias.target)
}

pub fn Compiled.lay_out(self, body: Body) -> Layout? {
  var fields = List<Placed>(), offsets = List<Int>()
  var end = 0, strictest = body.attributes.alignment else 1
  for at, member in body.members {
    var offset = if body.is_union { 0 } else { end }
    path: List<Branch> = [Branch { is_union: body.is_union, member: at }]
    match member {
      :anonymous(group) => {
        inner = try @lay_out(group)
        alignment = if body.attributes.is_packed { 1 } else { inner.shape.alignment }
        offset = offset.round_up(8 * alignment)
        fields.extend(inner.fields.map(each => Placed {
          ..each,
          offset: offset + each.offset,
          path: path + each.path.map(branch => Branch { ..branch, offset: offset + branch.offset }),
        }))

        end = max(end, offset + 8 * inner.shape.size)
        strictest = max(strictest, alignment)
      }
      :field(field) => {
        if @is_open(field.type) and (body.is_union or at + 1 < body.members.size) { return none }
        shape = try @shape(field.type)
        is_packed = body.attributes.is_packed or field.attributes.is_packed
        alignment =
          max(if is_packed { 1 } else { shape.alignment }, field.attributes.alignment else 1)
        bits = field.width else (8 * shape.size)
        unit = 8 * shape.size
        if field.width is none {
          offset = offset.round_up(8 * alignment)
        } else if bits == 0 or (not is_packed and offset / unit != (offset + bits - 1) / unit) {
          offset = offset.round_up(unit)
        }

        end = max(end, offset + bits)
        if not field.name.is_empty() {
          fields.push(Placed { field, offset, bits, path })
          strictest = max(strictest, alignment)
        }
      }
    }

    offsets.push(offset)
  }

  size = end.round_up(8 * strictest) / 8
  for edit placed in fields { placed.path[0].bits = 8 * size }
  Layout { shape: Shape { size, alignment: strictest }, fields, offsets }
}

// Returns none unless declaration n defines a record.
pub fn Compiled.layout(self, n: Int) -> Layout? {
  :record(record) = @library.definition(n) else return none
  if record.is_defined { @lay_out(record.body) } else { none }
}

fn Compiled.is_open(self, type: Type) -> Bool { @library.resolve(type) is :array(_, none) }

// Whether a type can be written in declaration n.
fn Compiled.can_write(self, n: Int, type: Type) -> Bool {
  match type {
    :void | :number(_) => true
    :named(other) => other < n or @library.definition(other) is :record(_)
    :pointer(target) => @can_write(n, target)
    :array(element, length) => @can_write(n, element)
      and not @is_open(element)
      and @shape(element) is some(shape)
      and shape.size % shape.alignment == 0
      and @count(length) is some(0..=9)
  }
}

fn Compiled.can_hold(self, n: Int, member: library.Member) -> Bool {
  match member {
    :anonymous(body) => body.members.all(inner => @can_hold(n, inner))
    :field(field) => {
      if not @can_write(n, field.type) { return false }
      width = field.width else return not field.name.is_empty()
      widest = match @library.resolve(field.type) {
        :number(:bool) => 1
        :number(number) if number.sort is not :float => 8 * number.size
        :named(other) if @library.definition(other) is :enum(_) => 8 * @shapes[other].size
        else => return false
      }

      Int(not field.name.is_empty()) <= width <= widest
        and field.attributes.alignment is none
        and @given_alignment(field.type) is none
    }
  }
}

fn Compiled.can_declare(self, n: Int, signature: Signature) -> Bool {
  is_passable = signature.parameters.all(parameter => {
    @can_write(n, parameter.type)
      and @library.resolve(parameter.type) is not :void
      and not @is_callback(parameter.type)
  })

  is_passable
    and @can_write(n, signature.result)
    and @library.resolve(signature.result) is not :array(_, _)
    and not @is_callback(signature.result)
}

fn Compiled.is_callback(self, type: Type) -> Bool {
  @library.resolve(type) is :named(n) and @library.definition(n) is :callback(_)
}
