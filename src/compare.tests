import ./checking { check, check_struct, is_compatible }

test "fields may be renamed, respelled, or given an alternative in a union" {
  newer =
    each("int32_t a; long long b;", "int x; long y;", "int a; union \{ char raw[8]; long b; };")
  expect check_struct("int a; long b;", newer).is_empty()
  expect check_struct("unsigned a : 3; int b;", "uint8_t a : 3; int b;").is_empty()
}

test "moved fields are listed under the edit that pushed them" {
  expect check_struct("int a, b, c;", "int a, x, y, b, c;") == [
    "struct s: fields x, y were added | offset of x: absent -> 4 | offset of y: absent -> 8"
      + " | offset of b: 4 -> 12 | offset of c: 8 -> 16 | size: 12 -> 20",
  ]
  expect check_struct("int a, b, c;", "int a, c;") == [
    "struct s: field b was removed | offset of b: 4 -> absent | offset of c: 8 -> 4 | size: 12 -> 8",
  ]
  expect check_struct("char a, b; int c;", "char a; int c; char b;")
    == ["struct s: its fields were reordered | offset of b: 1 -> 8 | size: 8 -> 12"]
  expect check_struct("int a : 2, b : 6;", "int a : 3, b : 6;") == [
    "struct s: field a changed type | type of field a: int:2 -> int:3 | offset of b: 0 bit 2 -> 0 bit 3",
  ]
  expect check_struct("char a, b;", "char a, : 8, b;")
    == ["struct s: the padding before field b changed | offset of b: 1 -> 2 | size: 2 -> 3"]
}

test "an edit that padding absorbs isn't blamed for what moves later" {
  expect check_struct("char a; int b, c;", "char a, x; int b; long c;") == [
    "struct s: field x was added | offset of x: absent -> 1",
    "struct s: field c changed type | type of field c: int (4 bytes) -> long (8 bytes) | size: 12 -> 16 | alignment: 4 -> 8",
  ]
}

test "an edit that takes back part of a move isn't blamed for the rest" {
  expect check_struct("char a, gone, b;", "char x[3], a, b;") == [
    "struct s: field x was added | offset of x: absent -> 0 | offset of a: 0 -> 3 | offset of b: 2 -> 4 | size: 3 -> 5",
    "struct s: field gone was removed | offset of gone: 1 -> absent",
  ]
}

test "attributes and kinds are causes too" {
  expect check_struct("char a, b;", "char a; _Alignas(2) char b;") == [
    "struct s: the attributes of field b changed | offset of b: 1 -> 2 | size: 2 -> 4 | alignment: 1 -> 2",
  ]

  older = "typedef struct \{ char a; int b; } s; void f(s *);"
  expect check(older, older.replace("struct", "struct __attribute__((packed))"))
    == ["struct s: its packing changed | offset of b: 4 -> 1 | size: 8 -> 5 | alignment: 4 -> 1"]
  expect check(older, older.replace("struct", "struct __attribute__((aligned(16)))"))
    == ["struct s: its alignment attribute changed | size: 8 -> 16 | alignment: 4 -> 16"]
  expect check(older, older.replace("struct", "union"))
    == ["struct s (now union s): it became a union | offset of b: 4 -> 0 | size: 8 -> 4"]
  expect check(older, "typedef struct s s; void f(s *);")
    == ["struct s: its definition was removed | size: 8 -> absent"]
}

test "a change behind a pointer moves nothing in the record that holds the pointer" {
  rest = "struct list \{ struct item *item; struct list *next; }; void f(struct list);"
  expect check("struct item \{ int a; }; {rest}", "struct item \{ int a, b; }; {rest}")
    == ["struct item: field b was added | offset of b: absent -> 4 | size: 4 -> 8"]
}

test "reordering is blamed for what it moves, and not for another field's growth" {
  expect check_struct("char a, b[1], c, d;", "char d, b[2], c, a;") == [
    "struct s: field b changed type | type of field b: char[1] (1 byte) -> char[2] (2 bytes)"
      + " | offset of c: 2 -> 3 | size: 4 -> 5",
    "struct s: its fields were reordered | offset of d: 3 -> 0 | offset of a: 0 -> 4",
  ]
  expect check(
    "struct s \{ double d; long n; }; void f(struct s);",
    "struct s \{ long n; double d; }; void f(struct s);",
  )
    == [
      "struct s: its fields were reordered | offset of n: 8 -> 0 | offset of d: 0 -> 8"
        + " | register classes of parameter 1: SSE INTEGER -> INTEGER SSE",
    ]
}

test "edits that take no room, or have no name, are still found" {
  expect check_struct("char a, b;", "char a; short none[0]; char b;") == [
    "struct s: field none was added | offset of none: absent -> 2 | offset of b: 1 -> 2 | size: 2 -> 4 | alignment: 1 -> 2",
  ]
  expect check_struct("union \{ int a, b; };", "struct \{ int a, b; };") == [
    "struct s: an unnamed member around or before field b changed | offset of b: 0 -> 4 | size: 4 -> 8",
  ]

  older = "struct s \{ char a; union \{ int b; }; }; void f(struct s *);"
  expect check(older, "struct __attribute__((packed)) {older.trim_prefix("struct ")}")
    == ["struct s: its packing changed | offset of b: 4 -> 1 | size: 8 -> 5 | alignment: 4 -> 1"]
}

test "unnamed records and flexible arrays are followed" {
  expect check_struct(
    "int n; struct \{ short a; } items[];",
    "int n; struct \{ short a, b; } items[0];",
  ) == ["unnamed struct: field b was added | offset of b: absent -> 2 | size: 2 -> 4"]
}

test "an array in a record isn't a pointer, even of the same size" {
  expect check_struct("long a[1];", "long *a;")
    == ["struct s: field a changed type | type of field a: long[1] -> long *"]
}

test "an edit to a field of an anonymous member is blamed for that member's padding" {
  rest = "struct s \{ struct \{ t a; }; int b; }; void f(struct s *);"
  expect check("typedef long t; {rest}", "typedef long t __attribute__((aligned(16))); {rest}") == [
    "typedef t changed | alignment of field a: 8 -> 16 | offset of b: 8 -> 16 | size: 16 -> 32 | alignment: 8 -> 16",
  ]

  older = "union \{ long n; struct \{ char a, b; }; };"
  expect check_struct(older, older.replace("char a,", "char a[2],")) == [
    "struct s: field a changed type | type of field a: char (1 byte) -> char[2] (2 bytes) | offset of b: 1 -> 2",
  ]
}

test "an anonymous member's attribute isn't taken for the record's" {
  expect check_struct(
    "struct \{ char a[4]; };",
    "struct \{ char a[4]; } __attribute__((aligned(4)));",
  ) == ["struct s: an unnamed member's alignment changed | alignment: 1 -> 4"]
}

test "new padding is blamed for what it moves, and not a harmless edit before it" {
  expect check_struct("union \{ int n; }; char b;", "union \{ int n; char a; }; char : 8, b;")
    == ["struct s: the padding before field b changed | offset of b: 4 -> 5"]
}

test "packing an anonymous member is one edit, and not one to each of its fields" {
  older = "struct \{ char a; int b; char c; long d; };"
  expect check_struct(older, older.replace("struct", "struct __attribute__((packed))")) == [
    "struct s: an unnamed member's packing changed | offset of b: 4 -> 1 | offset of c: 8 -> 5"
      + " | offset of d: 16 -> 6 | size: 24 -> 14 | alignment: 8 -> 1",
  ]
}

test "whatever an anonymous member holds, packing or unpacking it is one root cause" {
  types = ["char", "int", "long"]
  fields = "{each(types)} a; {each(types)} b{each("", " : 7")}; {each(types)} c;"
  members = each(
    "char first; struct PACKING \{ {fields} }; char last;",
    "char first; union PACKING \{ {fields} }; char last;",
    "union \{ short other; struct PACKING \{ {fields} }; };",
    "struct PACKING \{ {fields} struct \{ int inner; }; char last; };",
  )

  (plain, packed) =
    (members.replace("PACKING", ""), members.replace("PACKING", "__attribute__((packed))"))
  causes = if each(true, false) { check_struct(plain, packed) } else { check_struct(packed, plain) }
  expect causes.size <= 1 and causes.all(cause => cause.starts_with("struct s: an unnamed member"))
}

test "padding before a packed anonymous member isn't a change of its packing" {
  older = "struct __attribute__((packed)) \{ int a; };"
  expect check_struct(older, "char : 8; {older}") == [
    "struct s: an unnamed member around or before field a changed | offset of a: 0 -> 1 | size: 4 -> 5",
  ]
}
