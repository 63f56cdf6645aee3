// A bit-field's sign.
import server/scenarios { CommandResult }
import ../checking { check, check_struct, is_compatible }
import ../main { compare_texts, with_tool }

test "a negative choice breaks a bit-field whose top bit was in use" {
  rest = "struct s \{ enum e kind : 2; }; void f(struct s *);"
  expect check("enum e \{ A, B, C }; {rest}", "enum e \{ A, B, C, BAD = -1 }; {rest}")
    == ["enum e: choice BAD was added | sign of field kind: unsigned -> signed"]
  expect check_struct("int kind : 2;", "enum e \{ A } kind : 2;")
    == ["struct s: field kind changed type | sign of field kind: signed -> unsigned"]
}

// A type for a bit-field, with the values that programs store in it. An integer may hold any.
table Stored   | spelling: Str                 | is_signed: Bool | low: Int | high: Int {
  int          | "int"                         | true            | -8       | 7
  unsigned     | "unsigned"                    | false           | 0        | 15
  two          | "enum e \{ A, B }"            | false           | 0        | 1
  three        | "enum e \{ A, B, C }"         | false           | 0        | 2
  signed_two   | "enum e \{ N = -1, A, B }"    | true            | -1       | 1
  signed_three | "enum e \{ N = -1, A, B, C }" | true            | -1       | 2
}

fn Stored.read_back(self, value: Int, width: Int) -> Int {
  bits = value.floor_mod(1 << width)
  if @is_signed and bits >= 1 << (width - 1) { bits - (1 << width) } else { bits }
}

test "a bit-field breaks just if an old value would be read as another" {
  (older, newer, width) = (each(Stored.all), each(Stored.all), each(1..=4))

  // The choices stay declared if the field becomes an integer.
  kept = if newer.spelling.starts_with("enum") { "" } else { "{older.spelling} other;" }
  found = check(
    "struct s \{ {older.spelling} x : {width}; }; void f(struct s *);",
    "{kept} struct s \{ {newer.spelling} x : {width}; }; void f(struct s *);",
  )

  is_misread = any value in older.low..=older.high {
    older.read_back(value, width) != newer.read_back(value, width)
  }

  expect found.any(cause => cause.contains(" of field x: ")) == is_misread
}
