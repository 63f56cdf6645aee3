// The registers that carry a record which is passed or returned by value.
import server/scenarios { CommandResult }
import ../checking { check, check_struct, is_compatible }
import ../main { compare_texts, with_tool }

test "a union's new member breaks a call if it changes the registers" {
  rest = "struct s \{ union u u; }; void by_pointer(struct s *); double by_value(struct s v);"
  older = "union u \{ double d; }; {rest}"
  expect is_compatible(older, "union u \{ double d; float f; }; {rest}")
  expect check(older, "union u \{ double d; long n; }; {rest}")
    == ["union u: field n was added | register classes of parameter v: SSE -> INTEGER"]
  expect check(
    "struct s \{ _Alignas(8) float f; }; struct s f(void);",
    "struct s \{ _Alignas(8) float f; int : 8; }; struct s f(void);",
  ) == ["struct s: its padding changed | register classes of result: SSE -> INTEGER"]
}

test "other registers are blamed on the inner type that was edited" {
  rest = "struct outer \{ struct inner i; }; void f(struct outer o);"
  expect check(
    "struct inner \{ _Alignas(8) float f; }; {rest}",
    "struct inner \{ _Alignas(8) float f; int : 8; }; {rest}",
  ) == ["struct inner: its padding changed | register classes of parameter o: SSE -> INTEGER"]

  holder = "struct __attribute__((packed)) s \{ char c; union \{ enum e e; char raw[4]; }; }; void f(struct s);"
  expect check("enum e \{ A }; {holder}", "enum e : char \{ A }; {holder}") == [
    "enum e: its underlying type changed | size: 4 -> 1 | register classes of parameter 1: MEMORY -> INTEGER",
  ]
}

test "a union with a long double is passed in memory either way" {
  older = "union u \{ long double x; }; void f(union u);"
  expect is_compatible(older, older.replace("x;", "x; double d;"))
}

// A union of 16 bytes, and where section 3.2.3 of the ABI puts it.
table Carried | members: Str                 | parameter: Str | result: Str {
  x87         | "long double a;"             | "stack"        | "st0"
  mixed       | "long double a; double b;"   | "stack"        | "stack"
  integers    | "long double a; __int128 b;" | "rdi rsi"      | "rax rdx"
  integer     | "__int128 a;"                | "rdi rsi"      | "rax rdx"
  vector      | "__float128 a;"              | "xmm0"         | "xmm0"
  halves      | "__float128 a; double b[2];" | "xmm0 xmm1"    | "xmm0 xmm1"
}

test "registers are reported just if a value is carried somewhere else" {
  (older, newer) = (each(Carried.all), each(Carried.all))
  uses = each("union u f(union u);", "void f(union u (*callback)(union u));")
  report =
    check("union u \{ {older.members} }; {uses}", "union u \{ {newer.members} }; {uses}").join("\n")
  expect report.contains("register classes of parameter") == (older.parameter != newer.parameter)
  expect report.contains("register classes of result") == (older.result != newer.result)
}
