fn show(constant: Constant?) -> Text {
  known = constant else return "refused"
  "{known.integer_type.name} {known.value}"
}

fn literal(text: Str) -> Text {
  show(if text.starts_with("'") { parse_character(text) } else { parse_number(text) })
}

test literal {
  "0"                   => "int 0"
  "017"                 => "int 15"
  "0b101U"              => "uint 5"
  "2147483648"          => "long 2147483648"
  "0x80000000"          => "uint 2147483648"
  "1ll"                 => "long 1"
  "0xFFFFFFFFFFFFFFFF"  => "ulong 18446744073709551615"
  "0x10000000000000000" => "refused"
  "9223372036854775808" => "refused"
  "08"                  => "refused"
  "0x"                  => "refused"
  "1uu"                 => "refused"
  "'a'"                 => "int 97"
  `'\n'`                => "int 10"
  `'\0'`                => "int 0"
  `'\xff'`              => "int -1"
  `'\x100'`             => "refused"
  "'ab'"                => "refused"
}

test "operands are converted as in C" {
  one = of(1, :int)
  minus_one = of(-1, :int)
  expect show(Operator.less.apply(minus_one, of(1, :uint))) == "int 0"
  expect show(Operator.less.apply(of(-1, :long), of(1, :uint))) == "int 1"
  expect show(Operator.subtract.apply(of(0, :uint), one)) == "uint 4294967295"
  expect show(Operator.shift_left.apply(one, of(31, :long))) == "int -2147483648"
  expect show(Operator.shift_right.apply(minus_one, one)) == "int -1"
  expect show(Operator.divide.apply(of(-7, :int), of(2, :int))) == "int -3"
  expect show(of(511, :long).cast(:uchar)) == "int 255"
}

test "what C leaves without a value is refused" {
  expect Operator.remainder.apply(of(1, :int), of(0, :int)) is none
  expect Operator.shift_left.apply(of(1, :int), of(each(-1, 32), :int)) is none
}

test "a result always fits its type" (
  operator: Operator,
  a: Int,
  b: Int,
  types: (IntegerType, IntegerType),
) {
  if operator.apply(of(a, types.0), of(b, types.1)) is some(answer) {
    expect fits(answer.value, answer.integer_type.scalar)
  }
}
