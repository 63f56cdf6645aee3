// Works out which registers carry a record that's passed by value, as section 3.2.3 of the x86-64
// System V ABI does. They can change while every size and offset stays the same. Where the ABI is
// silent, as on bit-fields and empty arrays, this follows GCC.
import ./release { Encoding, PlacedMember, Record, Release, TypeId }

// Each 8-byte word of a record has a class. The labels are the ABI's.
table Class | label: Str {
  padding   | "NO_CLASS"
  integer   | "INTEGER"
  sse       | "SSE"
  sse_up    | "SSEUP"
  x87       | "X87"
  x87_up    | "X87UP"
  memory    | "MEMORY"
}

// The classes of the one or two words that a value touches.
type Words = [Class; 2]

const in_memory: Words = [:memory, :memory]

// A type, and the byte at which it starts in the outermost record.
type Placed = (TypeId, Int)

// This remembers each answer, and keeps its own stack, since records may be nested to any depth.
pub type Classifier {
  release: read Release,
  known: Map<Placed, Words> = Map(),
  pending: List<Placed> = [],
}

pub fn Classifier.new(release: Release) -> Classifier { Classifier { release } }

// Spells a record's classes, as in "INTEGER SSE" or "MEMORY".
pub fn Classifier.spell(edit self, record: Record, is_parameter: Bool = false) -> Text {
  loop {
    words = @classify_record(record, 0)
    if @pending.is_empty() {
      // Only a result goes in an x87 register.
      if is_parameter and words[0] is :x87 { return Class.memory.label }
      return if words[1] is :padding | :memory {
        words[0].label
      } else {
        "{words[0].label} {words[1].label}"
      }
    }

    @classify_pending()
  }
}

// An answer is thrown away and worked out again if it asked about a type that wasn't known yet.
fn Classifier.classify_pending(edit self) {
  while @pending.last() is some(placed) {
    depth = @pending.size
    words = @known.get(placed) else @classify(placed.0, placed.1)
    if @pending.size == depth {
      @known[placed] = words
      @pending.truncate(depth - 1)
    }
  }
}

fn Classifier.ask(edit self, id: TypeId, start: Int) -> Words {
  if @known.get((id, start)) is some(words) { return words }
  @pending.push((id, start))
  [:padding, :padding]
}

fn Classifier.classify(edit self, id: TypeId, start: Int) -> Words {
  release = @release
  match release.form(id) {
    :record(record) => @classify_record(release.records[record], start)
    :array(array) => {
      count = word_count(size_of(release, id), start)
      if count == 0 or array.length is none { return [:padding, :padding] }
      if count > 2 { return in_memory }
      first = @ask(array.element, start)
      is_repeated = word_count(size_of(release, array.element), start) < 2
      finish([first[0], if is_repeated { first[0] } else { first[1] }], count)
    }
    :pointer(_) => classify_scalar(8, :unsigned, start)
    else => {
      scalar = release.scalar(id) else panic("a field can't be void or a function")
      classify_scalar(scalar.size, scalar.encoding, start)
    }
  }
}

fn Classifier.classify_record(edit self, record: Record, start: Int) -> Words {
  body = record.body else panic("only a record that's defined is passed by value")
  count = word_count(body.shape.size, start)
  if count == 0 { return [:padding, :padding] }
  if count > 2 { return in_memory }

  var words: Words = [:padding, :padding]
  for written in body.members {
    first_bit = 8 * start + written.offset
    inner = if written.member.bit_width is some(width) {
      classify_bit_field(record, written, width, first_bit)
    } else {
      @ask(written.type_id, first_bit / 8)
    }

    if inner[0] is :memory { return in_memory }
    first_word = first_bit / 64 - start / 8
    for at in first_word..count { words[at] = merge(words[at], inner[at - first_word]) }
  }

  finish(words, count)
}

// GCC takes a bit-field for a plain integer in a union, or if it has the size and the place of one.
fn classify_bit_field(record: Record, written: PlacedMember, width: Int, first_bit: Int) -> Words {
  size = [1, 2, 4, 8, 16].first_where(bytes => 8 * bytes >= width)
    else panic("a bit-field is an integer")
  is_plain = width == 8 * size and written.offset % width == 0 and not written.member.is_packed
  if record.kind is :union or is_plain { return classify_scalar(size, :unsigned, first_bit / 8) }
  if width == 0 { return [:padding, :padding] }
  [:integer, if first_bit % 64 + width > 64 { :integer } else { :padding }]
}

fn classify_scalar(size: Int, encoding: Encoding, start: Int) -> Words {
  if start % size != 0 { return in_memory }
  words: Words = match encoding {
    :boolean | :signed | :unsigned => [:integer, :integer]
    :float => [:sse, :sse_up]
    :x87 => [:x87, :x87_up]
  }

  if size == 16 { words } else { [words[0], :padding] }
}

fn size_of(release: Release, id: TypeId) -> Int {
  (release.shape(id) else panic("a field has a size")).size
}

fn word_count(size: Int, start: Int) -> Int { (start % 8 + size).ceil_div(8) }

fn merge(a: Class, b: Class) -> Class {
  if a == b or b is :padding { return a }
  match (a, b) {
    (:padding, _) => b
    (:memory, _) | (_, :memory) => :memory
    (:integer, _) | (_, :integer) => :integer
    (:x87 | :x87_up, _) | (_, :x87 | :x87_up) => :memory
    else => :sse
  }
}

// The ABI's "post merger cleanup".
fn finish(words: Words, count: Int) -> Words {
  match (words[0], if count == 2 { words[1] } else { Class.padding }) {
    (:memory, _) | (_, :memory) => in_memory
    (low, :x87_up) if low is not :x87 => in_memory
    (low, :sse_up) if low is not :sse => [low, :sse]
    (low, high) => [low, high]
  }
}
