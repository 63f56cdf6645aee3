// Choices that move to another enum.
import server/scenarios { CommandResult }
import ../checking { check, check_struct, is_compatible }
import ../main { compare_texts, with_tool }

test "a choice that moves to another enum with another value was renumbered" with scenarios {
  with_tool(() => {
    rest = "\nvoid open_as(enum mode m);\n"
    expect compare_texts(
      "enum mode \{ READ, WRITE, APPEND };{rest}",
      "enum mode \{ READ, WRITE, TRUNCATE };\nenum extra \{ APPEND = 8 };{rest}",
    )
      == CommandResult {
        exit_code: 1,
        stdout: """
          1. enum mode: choice APPEND was moved to enum extra (new.h:2)
             enum mode
               via open_as() > parameter m: enum mode
               value of APPEND: 2 -> 8

          1 break from 1 root cause.
          Compared 1 function, 0 records and 1 enum.

          """,
      }
  })
}

test "a synonym that moves is reported at its own new line" with scenarios {
  with_tool(() => {
    rest = "\nvoid open_as(enum mode m);\n"
    expect compare_texts(
      "enum mode \{ READ, WRITE, APPEND, ADD = 2 };{rest}",
      "enum mode \{ READ, WRITE, APPEND };\nenum extra \{\n  SYNC = 4,\n  ADD\n};{rest}",
    )
      == CommandResult {
        exit_code: 1,
        stdout: """
          1. enum mode: choice ADD was moved to enum extra (new.h:4)
             enum mode
               via open_as() > parameter m: enum mode
               value of ADD: 2 -> 5

          1 break from 1 root cause.
          Compared 1 function, 0 records and 1 enum.

          """,
      }
  })
}

// The new release also has an enum named extra, which no function reaches.
fn check_move(older: Str, newer: Str, extra: Str) -> List<Text> {
  check(
    "enum mode \{ {older} }; void f(enum mode);",
    "enum extra \{ {extra} }; enum mode \{ {newer} }; void f(enum mode);",
  )
}

test "choices that count on from one that moved out are listed under its move" {
  expect check_move("READ, WRITE, APPEND, SYNC", "READ, WRITE, SYNC", "APPEND = 8") == [
    "enum mode: choice APPEND was moved to enum extra | value of APPEND: 2 -> 8 | value of SYNC: 3 -> 2",
  ]
}

test "a choice that moves and keeps its value is renamed, dropped or removed" {
  expect check_move("READ, WRITE, APPEND", "MODE_READ, WRITE, MODE_APPEND", "APPEND = 2") == []
  expect check_move("A, B, M = B", "A, B", "M = 1") == []
  expect check_move("A, M", "A", "M = 1")
    == ["enum mode: choice M was removed | value of M: 1 -> absent"]
}

type Home = mode | extra | nowhere

// Each of the old choices and one new one goes to either enum or to neither. The other enum may
// come first or last, and a function may reach it.
test "wherever a choice's name gets another value, both values are given once" {
  names: List<Text> = ["A", "B", "NEW", "C"]
  homes = List.filled_by(names.size, _ => each(Home.all))
  var mode: List<Text> = ["FIRST"], extra: List<Text> = ["OTHER"]
  for at, name in names {
    if homes[at] is :mode { mode.push(name) }
    if homes[at] is :extra { extra.push(name) }
  }

  functions = each("void f(enum mode);", "void f(enum mode); void g(enum extra);")
  order = each("MODE EXTRA", "EXTRA MODE")
  older = order
    .replace("MODE", "enum mode \{ FIRST, A, B, C };")
    .replace("EXTRA", "enum extra \{ OTHER };")
  newer = order
    .replace("MODE", "enum mode \{ {mode.join(", ")} };")
    .replace("EXTRA", "enum extra \{ {extra.join(", ")} };")
  causes = check("{older} {functions}", "{newer} {functions}")

  for (name, had) in [("A", 1), ("B", 2), ("C", 3)] {
    has = mode.find(name) else extra.find(name) else continue
    if has == had { continue }
    [cause] = causes.filter(each => each.contains("value of {name}:"))
      else panic("{name} isn't listed once in {causes}")
    expect cause.split_text(" | ").has("value of {name}: {had} -> {has}")
    expect cause.starts_with("enum mode: choice {name} was moved to enum extra |")
      == extra.has(name)
  }
}

test "a move is parted from the edits beside it" {
  expect check_move("A, X, M, Y, Z", "A", "M = 8") == [
    "enum mode: choice M was moved to enum extra | value of M: 2 -> 8",
    "enum mode: choice X was removed | value of X: 1 -> absent",
    "enum mode: choices Y, Z were removed | value of Y: 3 -> absent | value of Z: 4 -> absent",
  ]
  expect check_move("A, M, B", "A, X, Y, B", "M = 8") == [
    "enum mode: choice M was moved to enum extra | value of M: 1 -> 8",
    "enum mode: choices X, Y were added | value of B: 2 -> 3",
  ]
  expect check_move("A, M, SAME = M", "A, RENAMED", "M = 8")
    == ["enum mode: choice M was moved to enum extra | value of M: 1 -> 8"]
}

test "a new choice that takes back part of a move isn't blamed for the rest" {
  expect check_move("A, M, N, B", "A, X, B", "M = 8, N") == [
    "enum mode: choice M was moved to enum extra | value of M: 1 -> 8",
    "enum mode: choice N was moved to enum extra | value of N: 2 -> 9 | value of B: 3 -> 2",
  ]
}

test "values and sizes that follow from a choice are listed under its move" {
  expect check_move("A, M, B = M + 1", "B = M + 1, A = 0", "M = 8")
    == ["enum mode: choice M was moved to enum extra | value of B: 2 -> 9 | value of M: 1 -> 8"]
  expect check_move("A, M = 1L << 32", "A", "M = 8")
    == ["enum mode: choice M was moved to enum extra | value of M: 4294967296 -> 8 | size: 8 -> 4"]

  rest =
    "enum next \{ N = M + 1 }; struct s \{ int x : M; }; void f(enum mode, enum next, struct s *);"
  expect check("enum mode \{ A, M }; {rest}", "enum mode \{ A }; enum \{ M = 3 }; {rest}") == [
    "enum mode: choice M was moved to unnamed enum | value of M: 1 -> 3 | value of N: 2 -> 4"
      + " | type of field x: int:1 -> int:3",
  ]
}

test "an array that's sized by a choice is listed under its move" with scenarios {
  with_tool(() => {
    rest = "\nstruct stats \{ int calls[COUNT]; };\nvoid get(enum mode m, struct stats *out);\n"
    expect compare_texts(
      "enum mode \{ READ, WRITE, COUNT };{rest}",
      "enum mode \{ READ, WRITE, SYNC };\nenum limits \{ COUNT = 3 };{rest}",
    )
      == CommandResult {
        exit_code: 1,
        stdout: """
          1. enum mode: choice COUNT was moved to enum limits (new.h:2)
             enum mode
               via get() > parameter m: enum mode
               value of COUNT: 2 -> 3
             struct stats, which callers allocate
               via get() > parameter out: struct stats *
               type of field calls: int[2] (8 bytes) -> int[3] (12 bytes)
               size: 8 -> 12

          3 breaks from 1 root cause.
          Compared 1 function, 1 record and 1 enum.

          """,
      }
  })
}

test "choices that a move pushes along in its new enum are listed under it" {
  rest = "void f(enum mode, enum extra);"
  expect check(
    "enum extra \{ P, Q }; enum mode \{ A, B, M }; {rest}",
    "enum extra \{ P, M, Q }; enum mode \{ A, B }; {rest}",
  ) == ["enum mode: choice M was moved to enum extra | value of Q: 1 -> 2 | value of M: 2 -> 1"]
}

test "a move names its enums as the rest of the report does, and is one cause" {
  expect check(
    "typedef enum \{ A, M } mode_t; void f(mode_t);",
    "enum kind \{ A }; typedef enum \{ M = 8 } extra_t; void f(enum kind);",
  ) == ["enum mode_t (now enum kind): choice M was moved to enum extra_t | value of M: 1 -> 8"]
  expect check(
    "enum e \{ A, M }; void f(enum e); void g(enum e);",
    "enum e \{ A }; enum other \{ B }; enum extra \{ M = 8 }; void f(enum e); void g(enum other);",
  ) == ["enum e: choice M was moved to enum extra | value of M: 1 -> 8 | value of M: 1 -> 8"]
}
