// A record's fields, size and alignment, and the edit that each change to those is listed under.
import server/scenarios { CommandResult }
import ../checking { check, check_struct, is_compatible }
import ../main { compare_texts, with_tool }

test "fields may be renamed, respelled, or given an alternative in a union" {
  newer =
    each("int32_t a; long long b;", "int x; long y;", "int a; union \{ char raw[8]; long b; };")
  expect check_struct("int a; long b;", newer).is_empty()
  expect check_struct("unsigned a : 3; int b;", "uint8_t a : 3; int b;").is_empty()
}

test "an array in a record isn't a pointer, even of the same size" {
  expect check_struct("long a[1];", "long *a;")
    == ["struct s: field a changed type | type of field a: long[1] -> long *"]
}

test "unnamed records and flexible arrays are followed" {
  expect check_struct(
    "int n; struct \{ short a; } items[];",
    "int n; struct \{ short a, b; } items[0];",
  ) == ["unnamed struct: field b was added | offset of b: absent -> 2 | size: 2 -> 4"]
}

test "moved fields are listed under the edit that pushed them" {
  expect check_struct("int a, b, c;", "int a, x, y, b, c;") == [
    "struct s: fields x, y were added | offset of x: absent -> 4 | offset of y: absent -> 8"
      + " | offset of b: 4 -> 12 | offset of c: 8 -> 16 | size: 12 -> 20",
  ]
  expect check_struct("int a, b, c;", "int a, c;") == [
    "struct s: field b was removed | offset of b: 4 -> absent | offset of c: 8 -> 4 | size: 12 -> 8",
  ]
  expect check_struct("char a, b; int c;", "char a; int c; char b;")
    == ["struct s: its fields were reordered | offset of b: 1 -> 8 | size: 8 -> 12"]
  expect check_struct("int a : 2, b : 6;", "int a : 3, b : 6;") == [
    "struct s: field a changed type | type of field a: int:2 -> int:3 | offset of b: 0 bit 2 -> 0 bit 3",
  ]
  expect check_struct("char a, b;", "char a, : 8, b;")
    == ["struct s: the padding before field b changed | offset of b: 1 -> 2 | size: 2 -> 3"]
}

test "an edit that padding absorbs isn't blamed for what moves later" {
  expect check_struct("char a; int b, c;", "char a, x; int b; long c;") == [
    "struct s: field x was added | offset of x: absent -> 1",
    "struct s: field c changed type | type of field c: int (4 bytes) -> long (8 bytes) | size: 12 -> 16 | alignment: 4 -> 8",
  ]
}

test "an edit that takes back part of a move isn't blamed for the rest" {
  expect check_struct("char a, gone, b;", "char x[3], a, b;") == [
    "struct s: field x was added | offset of x: absent -> 0 | offset of a: 0 -> 3 | offset of b: 2 -> 4 | size: 3 -> 5",
    "struct s: field gone was removed | offset of gone: 1 -> absent",
  ]
}

test "reordering is blamed for what it moves, and not for another field's growth" {
  expect check_struct("char a, b[1], c, d;", "char d, b[2], c, a;") == [
    "struct s: field b changed type | type of field b: char[1] (1 byte) -> char[2] (2 bytes)"
      + " | offset of c: 2 -> 3 | size: 4 -> 5",
    "struct s: its fields were reordered | offset of d: 3 -> 0 | offset of a: 0 -> 4",
  ]
  expect check(
    "struct s \{ double d; long n; }; void f(struct s);",
    "struct s \{ long n; double d; }; void f(struct s);",
  )
    == [
      "struct s: its fields were reordered | offset of n: 8 -> 0 | offset of d: 0 -> 8"
        + " | register classes of parameter 1: SSE INTEGER -> INTEGER SSE",
    ]
}

test "attributes and kinds are causes too" {
  expect check_struct("char a, b;", "char a; _Alignas(2) char b;") == [
    "struct s: the attributes of field b changed | offset of b: 1 -> 2 | size: 2 -> 4 | alignment: 1 -> 2",
  ]

  older = "typedef struct \{ char a; int b; } s; void f(s *);"
  expect check(older, older.replace("struct", "struct __attribute__((packed))"))
    == ["struct s: its packing changed | offset of b: 4 -> 1 | size: 8 -> 5 | alignment: 4 -> 1"]
  expect check(older, older.replace("struct", "struct __attribute__((aligned(16)))"))
    == ["struct s: its alignment attribute changed | size: 8 -> 16 | alignment: 4 -> 16"]
  expect check(older, older.replace("struct", "union"))
    == ["struct s (now union s): it became a union | offset of b: 4 -> 0 | size: 8 -> 4"]
  expect check(older, "typedef struct s s; void f(s *);")
    == ["struct s: its definition was removed | size: 8 -> absent"]
}

test "a change of packing, of kind or of padding is the cause of its record's new size"
    with scenarios {
  with_tool(() => {
    older = """
      struct head \{ char kind; int size; };
      struct body \{ char kind; struct \{ char flag; int count; }; };
      struct cell \{ int row; int column; };
      struct gap \{ char first; char second; };
      void put(struct head *h, struct body *b, struct cell *c, struct gap *g);
      """
    newer = """
      struct __attribute__((packed)) head \{ char kind; int size; };
      struct body \{ char kind; struct __attribute__((packed)) \{ char flag; int count; }; };
      union cell \{ int row; int column; };
      struct gap \{ char first; char second; char : 8; };
      void put(struct head *h, struct body *b, union cell *c, struct gap *g);
      """
    expect compare_texts(older, newer) == CommandResult {
      exit_code: 1,
      stdout: """
        1. struct head: its packing changed (new.h:1)
           struct head, which callers allocate
             via put() > parameter h: struct head *
             offset of size: 4 -> 1
             size: 8 -> 5
             alignment: 4 -> 1

        2. struct body: an unnamed member's packing changed (new.h:2)
           struct body, which callers allocate
             via put() > parameter b: struct body *
             offset of flag: 4 -> 1
             offset of count: 8 -> 2
             size: 12 -> 6
             alignment: 4 -> 1

        3. struct cell (now union cell): it became a union (new.h:3)
           struct cell (now union cell), which callers allocate
             via put() > parameter c: struct cell *
             offset of column: 4 -> 0
             size: 8 -> 4

        4. struct gap: its padding changed (new.h:4)
           struct gap, which callers allocate
             via put() > parameter g: struct gap *
             size: 2 -> 3

        10 breaks from 4 root causes.
        Compared 1 function, 4 records and 0 enums.

        """,
    }
  })
}

test "edits that take no room, or have no name, are still found" {
  expect check_struct("char a, b;", "char a; short none[0]; char b;") == [
    "struct s: field none was added | offset of none: absent -> 2 | offset of b: 1 -> 2 | size: 2 -> 4 | alignment: 1 -> 2",
  ]
  expect check_struct("union \{ int a, b; };", "struct \{ int a, b; };") == [
    "struct s: an unnamed member around or before field b changed | offset of b: 0 -> 4 | size: 4 -> 8",
  ]

  older = "struct s \{ char a; union \{ int b; }; }; void f(struct s *);"
  expect check(older, "struct __attribute__((packed)) {older.trim_prefix("struct ")}")
    == ["struct s: its packing changed | offset of b: 4 -> 1 | size: 8 -> 5 | alignment: 4 -> 1"]
}

test "new padding is blamed for what it moves, and not a harmless edit before it" {
  expect check_struct("union \{ int n; }; char b;", "union \{ int n; char a; }; char : 8, b;")
    == ["struct s: the padding before field b changed | offset of b: 4 -> 5"]
}

test "what moves in outer records is listed under the edit to the inner one" with scenarios {
  with_tool(() => {
    rest = "struct line \{ struct point ends[2]; int color; }; void draw(struct line *line);"
    expect compare_texts(
      "struct point \{ int x, y; }; {rest}",
      "struct point \{ int x, y, z; }; {rest}",
    )
      == CommandResult {
        exit_code: 1,
        stdout: """
          1. struct point: field z was added (new.h:1)
             struct point, which callers embed
               via draw() > parameter line: struct line * > field ends: struct point[2]
               offset of z: absent -> 8
               size: 8 -> 12
             struct line, which callers allocate
               via draw() > parameter line: struct line *
               offset of color: 16 -> 24
               size: 20 -> 28

          4 breaks from 1 root cause.
          Compared 1 function, 2 records and 0 enums.

          """,
      }
  })
}

test "a change behind a pointer moves nothing in the record that holds the pointer" {
  rest = "struct list \{ struct item *item; struct list *next; }; void f(struct list);"
  expect check("struct item \{ int a; }; {rest}", "struct item \{ int a, b; }; {rest}")
    == ["struct item: field b was added | offset of b: absent -> 4 | size: 4 -> 8"]
}
