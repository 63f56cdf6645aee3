// C's integer constants and their arithmetic. The type matters: ~0u is 4294967295, and ~0 is -1.
import ./release { Scalar }

// The types that are left after C's integer promotions, from the lowest rank to the highest.
pub table IntegerType | scalar: Scalar {
  int                 | :int
  uint                | :uint
  long                | :long
  ulong               | :ulong
}

pub data Constant { value: i128, integer_type: IntegerType }

pub table Operator | symbol: Str | precedence: Int {
  logical_or       | "||"        | 1
  logical_and      | "&&"        | 2
  bit_or           | "|"         | 3
  bit_xor          | "^"         | 4
  bit_and          | "&"         | 5
  equal            | "=="        | 6
  unequal          | "!="        | 6
  less             | "<"         | 7
  greater          | ">"         | 7
  at_most          | "<="        | 7
  at_least         | ">="        | 7
  shift_left       | "<<"        | 8
  shift_right      | ">>"        | 8
  add              | "+"         | 9
  subtract         | "-"         | 9
  multiply         | "*"         | 10
  divide           | "/"         | 10
  remainder        | "%"         | 10
}

// Converts a value to an integer type of up to 8 bytes, keeping its low bits as a cast does.
fn wrap(value: i128, scalar: Scalar) -> i128 {
  require scalar.size <= 8

  modulus = i128(1) << (8 * scalar.size)
  low_bits = value.floor_mod(modulus)
  if scalar.encoding is :signed and low_bits >= modulus / 2 { low_bits - modulus } else { low_bits }
}

pub fn fits(value: i128, scalar: Scalar) -> Bool { scalar.size > 8 or wrap(value, scalar) == value }

pub fn of(value: i128, integer_type: IntegerType) -> Constant {
  Constant { value: wrap(value, integer_type.scalar), integer_type }
}

// The value of the choice after this one. It has the same type, or else a wider one of that sign.
pub fn Constant.successor(self) -> Constant? {
  wider: IntegerType = if @integer_type.scalar.encoding is :signed { :long } else { :ulong }
  next = @value + 1
  of(next, try [@integer_type, wider].first_where(candidate => fits(next, candidate.scalar)))
}

pub fn of_bool(holds: Bool) -> Constant { of(Int(holds), :int) }

pub fn Constant.negated(self) -> Constant { of(-@value, @integer_type) }
pub fn Constant.inverted(self) -> Constant { of(-@value - 1, @integer_type) }

// Returns none unless the type is an integer of up to 8 bytes.
pub fn Constant.cast(self, scalar: Scalar) -> Constant? {
  if not scalar.is_integer() or scalar.size > 8 { return none }
  promoted = IntegerType.all.first_where(candidate => {
    candidate.scalar.size == scalar.size and candidate.scalar.encoding == scalar.encoding
  })

  of(wrap(@value, scalar), promoted else :int)
}

// The type that C converts two operands to.
pub fn common_type(a: Constant, b: Constant) -> IntegerType {
  if Int(a.integer_type) > Int(b.integer_type) { a.integer_type } else { b.integer_type }
}

// Returns none for a division by zero, or a shift by a count that's out of range. A signed result
// that overflows wraps, as it does in GCC, since headers rely on that for 1 << 31.
pub fn Operator.apply(self, left: Constant, right: Constant) -> Constant? {
  common = common_type(left, right)
  a = wrap(left.value, common.scalar)
  b = wrap(right.value, common.scalar)
  match self {
    :logical_or => of_bool(a != 0 or b != 0)
    :logical_and => of_bool(a != 0 and b != 0)
    :bit_or => of(u64.wrap(a) | u64.wrap(b), common)
    :bit_xor => of(u64.wrap(a) ^ u64.wrap(b), common)
    :bit_and => of(u64.wrap(a) & u64.wrap(b), common)
    :equal => of_bool(a == b)
    :unequal => of_bool(a != b)
    :less => of_bool(a < b)
    :greater => of_bool(a > b)
    :at_most => of_bool(a <= b)
    :at_least => of_bool(a >= b)
    :shift_left => of(u64.wrap(left.value) <<% try shift_count(left, right), left.integer_type)
    :shift_right => of(left.value >> try shift_count(left, right), left.integer_type)
    :add => of(a + b, common)
    :subtract => of(a - b, common)
    :multiply => of(u64.wrap(a) *% u64.wrap(b), common)
    :divide => if b == 0 { none } else { of(a / b, common) }
    :remainder => if b == 0 { none } else { of(a % b, common) }
  }
}

fn shift_count(shifted: Constant, count: Constant) -> Int? {
  if 0 <= count.value < 8 * shifted.integer_type.scalar.size { Int(count.value) } else { none }
}

const suffix_bytes = ascii_set("uUlL")

// Reads a literal such as 12, 0x1Fu, 017 or 0b11, which has the first type that can hold it.
pub fn parse_number(literal: Str) -> Constant? {
  number = literal.trim_end_chars(suffix_bytes).lower_ascii()
  (is_unsigned, is_long) = match literal[number.size..].lower_ascii() {
    "" => (false, false)
    "u" => (true, false)
    "l" | "ll" => (false, true)
    "ul" | "ull" | "lu" | "llu" => (true, true)
    else => return none
  }

  value = try if number.strip_prefix("0x") is some(digits) {
    parse_unsigned(digits, 16)
  } else if number.strip_prefix("0b") is some(digits) {
    parse_unsigned(digits, 2)
  } else {
    parse_unsigned(number, if number.starts_with("0") { 8 } else { 10 })
  }

  is_decimal = not number.starts_with("0")
  for candidate in IntegerType.all {
    scalar = candidate.scalar
    has_sign = if scalar.encoding is :signed {
      not is_unsigned
    } else {
      is_unsigned or not is_decimal
    }

    if has_sign and (scalar.size == 8 or not is_long) and fits(value, scalar) {
      return of(value, candidate)
    }
  }

  none
}

// This goes up to 2^64 - 1, where `parse_digits` stops at the largest Int.
fn parse_unsigned(digits: Str, radix: u8) -> u64? {
  if digits.is_empty() { return none }
  var value: u64 = 0
  for byte in digits.bytes {
    value = try (try value.checked_mul(radix)).checked_add(u64(try byte.to_digit(radix)))
  }

  value
}

// Reads a literal of one character, such as 'a', '\n' or '\x1b', with its quotes.
pub fn parse_character(literal: Str) -> Constant? {
  inside = try (try literal.strip_prefix("'")).strip_suffix("'")
  code: Int = match inside.bytes {
    [plain] => plain
    ['\\', 'x', ..] => try inside[2..].parse_digits(16)
    ['\\', '0'..='7', ..] if inside.size <= 4 => try inside[1..].parse_digits(8)
    ['\\', escaped] => "\u{7}\u{8}\u{c}\n\r\t\u{b}\\'\"?"[try "abfnrtv\\'\"?".find(escaped)]
    else => return none
  }

  if code > 255 { none } else { of(code, :int).cast(:char) }
}
