fn scalar(size: Alignment) -> Member { Member { shape: Shape { size, alignment: size } } }

fn bit_field(size: Alignment, width: BitWidth) -> Member {
  Member { ..scalar(size), bit_width: width }
}

fn describe(kind: Kind, members: [Member], min_alignment: Alignment = 1) -> Text {
  layout = lay_out(kind, members, min_alignment) else return "too large"
  "{layout.offsets} {layout.shape.size}/{layout.shape.alignment}"
}

test "a struct is padded between members and at its end" {
  expect describe(:struct, [scalar(1), scalar(8), scalar(2)]) == "[0, 64, 128] 24/8"
  expect describe(:struct, []) == "[] 0/1"
}

test "a union holds its largest member" {
  five_bytes = Member { shape: Shape { size: 5, alignment: 1 } }
  expect describe(:union, [five_bytes, scalar(4)]) == "[0, 0] 8/4"
}

test "attributes lower and raise alignment" {
  expect describe(:struct, [scalar(1), Member { ..scalar(4), is_packed: true }]) == "[0, 8] 5/1"
  expect describe(:struct, [scalar(1), Member { ..scalar(4), min_alignment: 16 }])
    == "[0, 128] 32/16"
  expect describe(:struct, [scalar(1)], 64) == "[0] 64/64"
}

test "bit-fields share a unit, and only a packed one straddles two" {
  expect describe(:struct, [bit_field(4, 3), bit_field(4, 29), bit_field(4, 1)]) == "[0, 3, 32] 8/4"
  expect describe(:struct, [scalar(1), bit_field(4, 30)]) == "[0, 32] 8/4"
  expect describe(:struct, [scalar(1), Member { ..bit_field(4, 30), is_packed: true }])
    == "[0, 8] 5/1"
}

test "an unnamed bit-field of no width ends the unit, without aligning the record" {
  gap = Member { ..bit_field(4, 0), is_named: false }
  expect describe(:struct, [scalar(1), gap, scalar(1)]) == "[0, 32, 32] 5/1"
}

test "a record may fill the address space, but no more" {
  whole = Member { shape: Shape { size: max_bytes, alignment: 1 } }
  expect describe(:struct, [whole]) == "[0] {max_bytes}/1"
  expect describe(:struct, [whole, scalar(1)]) == "too large"
}
