// An enum's choices and its size, what's worked out from them, and enums that become integers.
import server/scenarios { CommandResult }
import ../checking { check, check_struct, is_compatible }
import ../main { compare_texts, with_tool }

fn check_enum(older: Str, newer: Str) -> List<Text> {
  check("enum e \{ {older} }; void f(enum e);", "enum e \{ {newer} }; void f(enum e);")
}

test "choices may be appended, renamed, or moved with their values" {
  expect check_enum("A, B, OLD_B = B", each("A, B, C", "A, X", "B = 1, A = 0", "N = -1, A, B"))
    .is_empty()
}

test "renumbered choices are listed under the edit that pushed them" {
  expect check_enum("A, B, C, D = 9, E", "A, X, Y, B, C, D = 9, E")
    == ["enum e: choices X, Y were added | value of B: 1 -> 3 | value of C: 2 -> 4"]
  expect check_enum("A, B, C", "A, C")
    == ["enum e: choice B was removed | value of B: 1 -> absent | value of C: 2 -> 1"]
  expect check_enum("A, B, C", "C, A, B") == [
    "enum e: its choices were reordered | value of C: 2 -> 0 | value of A: 0 -> 1 | value of B: 1 -> 2",
  ]
  expect check_enum("A = 1, B, C = 8, ALL = A | C", "A = 2, B, C = 8, ALL = A | C") == [
    "enum e: choice A was given another value | value of A: 1 -> 2 | value of B: 2 -> 3 | value of ALL: 9 -> 10",
  ]
}

test "an enum's size follows its values and its underlying type" {
  expect check_enum("A", "A, BIG = 1L << 32") == ["enum e: choice BIG was added | size: 4 -> 8"]
  expect check("enum e \{ A }; void f(enum e);", "enum e : char \{ A }; void f(enum e);")
    == ["enum e: its underlying type changed | size: 4 -> 1"]
}

test "an enum that no public function reaches may change" {
  expect is_compatible("enum e \{ A }; void f(int);", "enum e \{ X, A }; void f(int);")
}

test "an array that's sized by a choice is listed under the edit to the enum" {
  rest = "COUNT }; struct s \{ char seen[COUNT], last; }; void f(struct s *, enum e);"
  expect check("enum e \{ A, {rest}", "enum e \{ A, B, {rest}") == [
    "enum e: choice B was added | value of COUNT: 1 -> 2"
      + " | type of field seen: char[1] (1 byte) -> char[2] (2 bytes) | offset of last: 1 -> 2 | size: 2 -> 3",
  ]
}

test "a bit-field that's sized by a choice is listed under the edit to the enum" {
  rest = "COUNT }; struct s \{ int seen : COUNT, last : 3; }; void f(struct s *, enum e);"
  expect check("enum e \{ A, {rest}", "enum e \{ A, B, {rest}") == [
    "enum e: choice B was added | value of COUNT: 1 -> 2"
      + " | type of field seen: int:1 -> int:2 | offset of last: 0 bit 1 -> 0 bit 2",
  ]
}

test "one new choice is one root cause, whichever field's size is worked out from it" {
  uses = each(
    "char x[COUNT]",
    "char x[2][COUNT + 1]",
    "char (*x)[COUNT]",
    "struct \{ char x[COUNT]; }",
    "int x : COUNT",
    "int x : 2 * COUNT",
    "enum e x : COUNT",
    "struct \{ int x : COUNT, y : 1; }",
    "struct inner \{ int x : 30 * COUNT / 2, y : 9; } inner",
    "enum \{ NEXT = COUNT + 1 } x : NEXT",
  )

  rest = "COUNT }; struct s \{ {uses}; int last : 3; }; void f(struct s *, enum e);"
  causes = check("enum e \{ A, {rest}", "enum e \{ A, B, {rest}")
  expect causes.size == 1
  expect causes[0].starts_with("enum e: choice B was added")
    and causes[0].contains("type of field x")
}

test "choices are still compared when a parameter becomes an int" {
  expect check("enum e \{ A }; void f(enum e);", "enum \{ X, A }; void f(int);")
    == ["enum e (now unnamed enum): choice X was added | value of A: 0 -> 1"]
  expect not is_compatible("enum e \{ A }; void f(enum e);", "void f(int);")
}

type Fate = kept | renumbered | moved | moved_and_renumbered | removed

test "becoming an integer doesn't change what's said of an enum's choices, wherever they go" {
  fates = List.filled_by(3, _ => each(Fate.all))
  var own = "EXTRA = 20", other = "OTHER = 30"
  for at, fate in fates {
    choice = ", C{at} = {if fate is :renumbered | :moved_and_renumbered { at + 10 } else { at }}"
    if fate is :kept | :renumbered { own.add(choice) }
    if fate is :moved | :moved_and_renumbered { other.add(choice) }
  }

  // The enum goes by a tag or by a typedef, and may gain a tag.
  (old_tag, new_tag) = each(("mode", "mode"), ("", ""), ("", "mode_e"))
  older = "typedef enum {old_tag} \{ C0, C1, C2 } mode; void f(mode m);"
  newer = "enum other \{ {other} }; typedef enum {new_tag} \{ {own} } mode;"
  found = check(older, "{newer} void f(int m);")
  if own.contains("C") {
    expect found == check(older, "{newer} void f(mode m);")
  } else {
    // With none of its choices, the enum of its own name makes no difference.
    expect found == check(older, "enum other \{ {other} }; void f(int m);")
  }
}

test "an enum that becomes an integer is compared with the enum of its own name" with scenarios {
  with_tool(() => {
    older = """
      enum mode \{ READ, WRITE, APPEND };
      void f(enum mode m);
      """
    newer = """
      enum mode \{ WRITE = 1, APPEND };
      enum legacy \{ READ = 7 };
      void f(int m);
      """
    expect compare_texts(older, newer) == CommandResult {
      exit_code: 1,
      stdout: """
        1. enum mode: choice READ was moved to enum legacy (new.h:2)
           enum mode
             via f() > parameter m: enum mode
             value of READ: 0 -> 7

        1 break from 1 root cause.
        Compared 1 function, 0 records and 1 enum.

        """,
    }
  })
}
