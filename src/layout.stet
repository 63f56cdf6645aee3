// Places the members of a struct or a union, as the x86-64 System V ABI does.
//
// Sizes and alignments are in bytes. Offsets are in bits, because of bit-fields.

// An x86-64 process can't address more than this.
pub const max_bytes = 1 << 56

pub type ByteCount = Int where 0 <= it <= max_bytes
pub type BitCount = Int where 0 <= it <= 8 * max_bytes
pub type Alignment = Int where 1 <= it <= 1 << 28  // The upper limit is GCC's.
pub type BitWidth = Int where 0 <= it <= 128
pub type Kind = struct | union

pub data Shape { size: ByteCount, alignment: Alignment }

// A run of bits in a record.
pub data Span { start: Int = 0, bits: Int = 0 }

pub fn Span.end(self) -> Int { @start + @bits }

pub data Member {
  shape: Shape,
  bit_width: BitWidth? = none,
  is_named: Bool = true,
  is_packed: Bool = false,
  min_alignment: Alignment = 1,  // This is what an `aligned` attribute asks for.
}

pub data Layout { shape: Shape, offsets: List<BitCount> }

pub fn Member.bits(self) -> BitCount {
  claim if @bit_width is none { result == 8 * @shape.size }
  claim if @bit_width is some(width) { result == width }

  if @bit_width is some(width) { width } else { 8 * @shape.size }
}

// The alignment that this member demands of the record around it.
pub fn Member.alignment(self) -> Alignment {
  // Only packing lets an ordinary member be less aligned than its type.
  claim if @bit_width is none and not @is_packed { result >= @shape.alignment }

  // An unnamed bit-field demands nothing. Any other member demands its attribute's alignment, and
  // its type's unless it's packed, and no more.
  claim if @bit_width is not none and not @is_named {
    result == 1
  } else if @is_packed or @min_alignment >= @shape.alignment {
    result == @min_alignment
  } else {
    result == @shape.alignment
  }

  if @bit_width is not none and not @is_named { return 1 }
  max(if @is_packed { 1 } else { @shape.alignment }, @min_alignment)
}

// The ABI's rule. A bit-field's unit is as large as its type's alignment.
pub spec fn Member.may_start_at(self, offset: Int) -> Bool {
  width = @bit_width else return offset % (8 * @alignment()) == 0
  unit = 8 * @shape.alignment
  offset % unit == 0 or (width > 0 and (@is_packed or offset % unit + width <= unit))
}

// Whether `offset` is the first one, at or after `from`, at which this member may start.
pub spec fn Member.is_first_start(self, offset: Int, from: Int) -> Bool {
  opaque

  from <= offset and @may_start_at(offset) and every bit in from..offset { not @may_start_at(bit) }
}

// The bit after the member that comes before the one at `at`.
pub spec fn end_before(members: [Member], offsets: [BitCount], at: Int) -> Int {
  if 0 < at <= min(members.size, offsets.size) {
    offsets[at - 1] + members[at - 1].bits()
  } else {
    0
  }
}

// At least as many bytes as a member takes, with the padding before it.
pub spec fn Member.padded_size(self) -> Int {
  @bits() / 8 + 1 + max(@shape.alignment, @min_alignment)
}

fn place(member: Member, from: BitCount) -> Int {
  claim result >= from and member.may_start_at(result) and member.is_first_start(result, from)
  claim result - from < 8 * max(member.shape.alignment, member.min_alignment)

  width = member.bit_width else return from.round_up(8 * member.alignment())
  unit = 8 * member.shape.alignment
  straddles_units = not member.is_packed and from % unit + width > unit
  if width == 0 or straddles_units { from.round_up(unit) } else { from }
}

// Returns none if the record would be larger than `max_bytes`.
pub fn lay_out(kind: Kind, members: [Member], min_alignment: Alignment = 1) -> Layout? {
  claim if result is some(layout) { layout.offsets.size == members.size }

  // Every member lies inside the record.
  claim if result is some(layout) {
    every i, member in members { layout.offsets[i] + member.bits() <= 8 * layout.shape.size }
  }

  // A struct's members are in order and never overlap, and a union's all start at 0.
  claim if result is some(layout) and kind is :struct {
    every j in 0..members.size {
      every i in 0..j { layout.offsets[i] + members[i].bits() <= layout.offsets[j] }
    }
  }

  claim if result is some(layout) and kind is :union {
    every offset in layout.offsets { offset == 0 }
  }

  // Every member but a bit-field starts at a multiple of its alignment.
  claim if result is some(layout) {
    every i, member in members {
      if member.bit_width is none { layout.offsets[i] % (8 * member.alignment()) == 0 }
    }
  }

  // The record is as aligned as any member, and stays so in an array.
  claim if result is some(layout) {
    layout.shape.size % layout.shape.alignment == 0
      and every member in members { member.alignment() <= layout.shape.alignment }
  }

  // A bit-field stays inside one unit of its type, unless it's packed.
  claim if result is some(layout) {
    every i, member in members {
      if member.bit_width is some(width) and not member.is_packed {
        unit = 8 * member.shape.alignment
        width > unit or layout.offsets[i] % unit + width <= unit
      }
    }
  }

  // There's no needless padding. Each member of a struct is at the first offset that it may have,
  claim if result is some(layout) and kind is :struct {
    every i, member in members {
      member.is_first_start(layout.offsets[i], end_before(members, layout.offsets, i))
    }
  }

  // the record's alignment is one that was asked for,
  claim if result is some(layout) {
    layout.shape.alignment >= min_alignment
      and (layout.shape.alignment == min_alignment
        or any member in members { member.alignment() == layout.shape.alignment })
  }

  // and the next smaller size wouldn't hold every member.
  claim if result is some(layout) and layout.shape.size > 0 {
    any i in 0..members.size {
      layout.offsets[i] + members[i].bits() > 8 * (layout.shape.size - layout.shape.alignment)
    }
  }

  // A record is never refused if it would fit with the most padding that it could need.
  claim if members.sum(member => member.padded_size()) + (1 << 28) <= max_bytes {
    result is not none
  }

  var offsets = List<BitCount>(), end: BitCount = 0, alignment = min_alignment
  for at, member in members {
    invariant offsets.size == at
    invariant every i in 0..at { offsets[i] + members[i].bits() <= end }

    // In a struct, the last member so far is the one that ends last.
    invariant if kind is :struct { end == end_before(members, offsets, at) }
    invariant end == 0 or any i in 0..at { offsets[i] + members[i].bits() == end }
    invariant end <= 8 * members[..at].sum(earlier => earlier.padded_size())

    offset = if kind is :union { 0 } else { place(member, end) }
    end = max(end, try BitCount.of(offset + member.bits()))
    alignment = max(alignment, member.alignment())
    offsets.push(offset)
  }

  size = try ByteCount.of(end.ceil_div(8).round_up(alignment))
  Layout { shape: Shape { size, alignment }, offsets }
}
