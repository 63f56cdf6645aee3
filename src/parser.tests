import server/scenarios { CommandResult }
import ./main { compare_texts, with_tool }
import ./spelling { spell }

// The type of the public function f.
fn type_of_f(source: Str) -> Text {
  release = parse(source)
  function = release.functions.get("f") else return "not public"
  spell(release, function.type_id)
}

test type_of_f {
  "void f(int n, int items[restrict n + 1]);"             => "void (int, int[])"
  "void f(void);"                                         => "void (void)"
  "extern long unsigned int long g(), *const f();"        => "unsigned long long *(void)"
  "int f(const char *format, ...);"                       => "int (char *, ...)"
  "void (*f(int, void (*handler)(int)))(int);"            => "void (*(int, void (*)(int)))(int)"
  "void f(int callback(char), int rows[static 2][3]);"    => "void (int (*)(char), int[2][3])"
  "typedef uint8_t byte; typedef byte maker(size_t); maker f;" => "unsigned char (size_t)"
  "typedef struct \{ int x; } point; point f(int point);" => "struct point (int)"
  "typedef int t; typedef int t; int f(t a[]); t f(int *);" => "int (t[])"
  "typedef unsigned size_t; size_t f(void);"              => "unsigned int (void)"
  "static int f(void);"                                   => "not public"
  "extern int (*f)(void);"                                => "not public"
}

// The size of struct s, and the offset of each field in bits.
fn layout_of_s(source: Str) -> Text {
  release = parse(source)
  body = release.records.first_where(record => record.name == "s")?.body else return "not defined"
  "{body.shape.size}: {body.fields.map(field => "{field.name}@{field.offset}").join(" ")}"
}

test layout_of_s {
  "struct s \{ unsigned a : 3, : 0, b : 1; bool c : 1; };" => "8: a@0 b@32 c@33"
  "struct s \{ char c; int i; } __attribute__((packed, deprecated(\"x\")));" => "5: c@0 i@8"
  "struct __attribute__((__aligned__)) s \{ char c; _Alignas(long) char d; };" => "16: c@0 d@64"
  "typedef long t __attribute__((aligned(2))); struct s \{ char c; t n; };" => "10: c@0 n@16"
  "struct s \{ char c; struct \{ long x; } _Alignas(32) i; char d; };" => "64: c@0 i@256 d@320"
  "struct s \{ int x; } _Alignas(16) variable;" => "4: x@0"
  "typedef struct u t __attribute__((aligned(8))); struct u \{ int x; }; struct s \{ char c; t u; };" => "16: c@0 u@64"
  "struct s;"                                   => "not defined"
  "struct s \{ char c, *p; struct s *next; short tail[]; };" => "24: c@0 p@64 next@128 tail@192"
  "struct s \{ char c; union \{ int i; struct \{ char lo, hi; }; }; };" => "8: c@0 i@32 lo@32 hi@40"
  "typedef struct t t; struct t \{ long double x; }; struct s \{ bool b; t m[2]; };" => "48: b@0 m@128"
}

fn length(expression: Str) -> Text {
  layout_of_s("struct s \{ char c[{expression}]; };").cut(':').0
}

test length {
  "1 + 2 * 3 - 4 - 1"                  => "2"
  "(1 << 4 | 3) % 10"                  => "9"
  "~0u >> 28"                          => "15"
  "-1 < 0u ? 1 : !0 + 1"               => "2"
  "sizeof(int *[3]) / _Alignof(short)" => "12"
  "(uint8_t)-1 - 'a'"                  => "158"
}

// The type that holds the last enum, and its values.
fn last_enum(source: Str) -> Text {
  release = parse(source)
  enumeration = release.enumerations.last() else return "none"
  "{enumeration.scalar.spelling} {enumeration.choices.map(choice => choice.value)}"
}

test last_enum {
  "enum __attribute__((packed)) \{ A = -200 };"   => "short [-200]"
  "enum e \{ A, B, C = 10, D, };"                 => "unsigned int [0, 1, 10, 11]"
  "enum \{ A = -2, B, C = A * B };"               => "int [-2, -1, 2]"
  "enum \{ A = 1 << 31, B = 1u << 31 };"          => "long [-2147483648, 2147483648]"
  "enum \{ A = 1u, B = -A };"                     => "int [1, -1]"
  "enum \{ A = 1L << 40 }; enum \{ B = -A > 0 };" => "unsigned int [1]"
  "enum \{ A = 1L << 31, B, C = -B > 0 };"        => "unsigned int [2147483648, 2147483649, 0]"
  "enum \{ A = 1UL << 32, B, C = -B > 0 };"       => "unsigned long [4294967296, 4294967297, 1]"
  "enum \{ A = 0x7fffffff, B };"                  => "unsigned int [2147483647, 2147483648]"
  "enum e : uint8_t \{ A = 255 };"                => "unsigned char [255]"
}

fn refusal(source: Str) -> Text {
  _ = parse(source) catch e { return "{e.line}: {e.message}" }
  "accepted"
}

test refusal {
  "typedef int *t[2]; typedef int *t[2];"           => "accepted"
  "typedef int *t[2]; typedef int *t[3];"           => "1: t was already defined as another type"
  "int f(int); int f(int, ...);"                    => "1: f was already declared with another type"
  "int a[(float)1];"                                => "1: a constant can only be cast to an integer of up to 8 bytes"
  "void f(int n); int a[n];"                        => "1: expected a constant, but found 'n'"
  "double _Complex z;"                              => "1: _Complex isn't supported"
  "enum \{ A } __attribute__((mode(QI)));"          => "1: a mode isn't supported here"
  "typedef int v __attribute__((vector_size(16)));" => "1: the attribute vector_size isn't supported"
  "struct s \{ _Alignas(3) char c; };"              => "1: 3 isn't a power of two up to 2^28"
  "struct s \{ int *__attribute__((aligned(16))) p; };" => "1: a layout attribute isn't supported here"
  "struct s \{ char c : 9; };"                      => "1: this bit-field can't be 9 bits wide"
  "struct s \{ float f : 1; };"                     => "1: a bit-field has to be an integer"
  "typedef int t[] __attribute__((aligned(16)));"   => "1: an aligned array needs a length"
  "typedef int t __attribute__((aligned(16), mode(QI)));" => "1: an aligned mode isn't supported"
  "typedef struct s t __attribute__((aligned(2)));\nstruct s \{ int x; };" => "2: a typedef can't lower this record's alignment before it's defined"
  "enum e f(void);"                                 => "1: enum e isn't defined"
  "enum e : int8_t \{ A = 128 };"                   => "1: this enum's values don't fit in its type"
  "enum \{ A = ~0ul, B };"                          => "1: B is too large"
  "enum \{ A }; enum \{ A };"                       => "1: there are two choices named A"
  "struct e; enum e \{ A };"                        => "1: the tag e is already in use"
  "\nfoo f(void);"                                  => "2: expected a type, but found 'foo'"
  "int f(void)"                                     => "1: expected ';', but found the end of the file"
  "long float x;"                                   => "1: long float isn't a type"
  "struct s \{\n struct s inner; };"                => "2: this field's type has no known size"
  "struct s \{ int a; };\nstruct s \{ int a; };"    => "2: struct s is defined twice"
  "struct s; union s *u;"                           => "1: the tag of union s is used for another kind of type"
  "struct s \{ int a; union \{ int a; }; };"        => "1: there are two fields named a"
  "struct s \{ int a[]; int b; };"                  => "1: an array with no length has to be a struct's last field"
  "struct s; struct s a[2];"                        => "1: this type has no known size"
  "int a[-1];"                                      => "1: an array can't have -1 elements"
  "int a[1 / 0];"                                   => "1: 1 / 0 has no value"
  "int a[N];"                                       => "1: expected a constant, but found 'N'"
  "int a[1L << 40][1L << 40];"                      => "1: this array is too large"
  "struct s \{ char a[1L << 56], b; };"             => "1: struct s is too large"
  "int f(int); int f(long);"                        => "1: f was already declared with another type"
  "typedef int t; typedef int *t;"                  => "1: t was already defined as another type"
  "int f(int a, int a);"                            => "1: there are two parameters named a"
  "int f(int, void);"                               => "1: a parameter can't be void"
  "int f(void)[2];"                                 => "1: a function can't return an array or a function"
}

test "deep nesting is refused before it overflows the stack" {
  opening = each("int (", "struct \{", "void f(", "int a[sizeof(")
  expect refusal(opening.repeat(5000)).starts_with("1: ")
  expect refusal("int a[{each("(", "-", "1?1:").repeat(5000)}") == "1: this is nested too deeply"
}

// GCC drops the typedef's alignment in these, and puts x at byte 8.
test "an aligned typedef with a qualifier isn't guessed at" {
  source = each(
    "typedef volatile long t __attribute__((aligned(2))); struct s \{ char c; t x[2]; };",
    "typedef volatile long t[2] __attribute__((aligned(2))); struct s \{ char c; const t x; };",
  )

  expect refusal(source) == "1: GCC may drop this qualified typedef's alignment here"
}

test "a later declaration doesn't undo static, or a label" {
  expect type_of_f("static int f(void); int f(void) \{ return 1; }") == "not public"
  expect parse(`int f(void); int f(void) __asm__("f_v2");`).functions.keys() == ["f_v2"]
}

test "a function is one symbol, or none if it's static, however often it's declared" {
  storage = each("", "extern", "static")
  (first_label, later_label) = (each("", `__asm__("g")`), each("", `__asm__("g")`))
  last = each("", "extern int f(void);", "int f(void) \{ return 1; }")
  source = "{storage} int f(void) {first_label}; int other(void); int f(void) {later_label}; {last}"

  symbol = if first_label.is_empty() and later_label.is_empty() { "f" } else { "g" }
  expected: List<Str> = if storage == "static" { ["other"] } else { [symbol, "other"] }
  expect parse(source).functions.keys() == expected
}

test "a stray comma doesn't double an anonymous member" {
  expect refusal("struct s \{ struct \{ int : 8; },; };")
    == "1: expected a field's name, but found ','"
}

test "a member may only go without a name and a width if it's a record by itself" {
  base = each("int", "struct \{ int : 8; }", "union \{}")
  declarators = List.filled_by(each(1..=3), at => each("", "x{at}"))
  is_valid = not declarators.has("") or (declarators.size == 1 and base != "int")
  expect (refusal("struct s \{ {base} {declarators.join(",")}; };") == "accepted") == is_valid
}

test "an attribute that changes no layout changes no type, wherever it stands" {
  declaration = each(
    "@ int @ *@ f(@ char @ *c @) @;",
    "int (@ f)(void (@ *handler)(@ int) @);",
    "void (@ *f(int (@ *)(void), int (@ (@ *@))[2]))(int);",
    "void f(int (@ char), int (@ size_t), int (@ n));",
    "typedef void *(@ *alloc)(long) @; void f(alloc);",
    "struct @ s \{ int (@ *m)(void) @, n : 3 @; } @ f(enum @ e \{ A @ } @);",
  )

  attribute =
    "{each("__attribute__", "__attribute")}(({each("", "unused", "unused, nonnull(1)")})) "
  expect type_of_f(declaration.replace("@", attribute.repeat(each(1, 2))))
    == type_of_f(declaration.replace("@", ""))
}

test "a short spelling is laid out, linked or refused as the long one is" {
  source = each(
    "struct __attribute__((packed)) s \{ char c; int n; };",
    "struct s \{ char c; int n __attribute__((aligned(16))); } __attribute__((aligned(64)));",
    `struct s { char c; }; int f(void) __asm__("g"), h(void) __asm__("" "i");`,
  )

  short = source.replace("__(", "(")
  expect layout_of_s(short) == layout_of_s(source)
  expect parse(short).functions.keys() == parse(source).functions.keys()
  expect refusal("struct s \{ int ({each("__attribute__", "__attribute")}((aligned(16))) *p); };")
    == "1: a layout attribute isn't supported here"
}

// Each of these has the value of its X, and is constant if that is.
const wrappers: List<Text> = [
  "X", "(X)", "1 * X", "X + 0", "- -X", "(long)X", "(enum n)X", "1 ? X : 0", "sizeof(char) * X",
]

// What a parameter's length may be worked out from, and that length if it's constant.
table Operand | spelling: Str    | length: Str {
  number      | "3"              | "3"
  choice      | "THREE"          | "3"
  tag         | "sizeof(enum n)" | "4"
  parameter   | "n"              | ""
  pointee     | "*p"             | ""
  element     | "p[0]"           | ""
  call        | "count(p)"       | ""
  size        | "sizeof *p * n"  | ""
  hidden      | "HIDDEN"         | ""
  variable    | "limit"          | ""
}

test "an array parameter has a length just if that's constant, however it's written" {
  operand = each(Operand.all)
  written = each(wrappers).replace("X", each(wrappers).replace("X", operand.spelling))
  expect type_of_f(
    "enum n \{ THREE = 3, HIDDEN }; extern int limit; int count(int *);"
      + " void f(int n, int *p, int HIDDEN, char a[{written}]);"
  ) == "void (int, int *, int, char[{operand.length}])"
}

test "a variable length needs no other parameter, and may be left open or be in a callback" {
  expect type_of_f("int limit(void); void f(char a[limit()], char b[*]);")
    == "void (char[], char[])"
  expect type_of_f("void f(int n, void g(char a[2 * n]), char b[2 * n]);")
    == "void (int, void (*)(char[]), char[])"
}

test "a length that's unknown, or that would decide a layout, is still refused" {
  source = each(
    "void f(int n, char a[2 * N]);",
    "void f(int n, char a[sizeof(n)]);",
    "void f(int n, char a[sizeof *n]);",
    "void f(int n, char a[2 * n);",
    "void f(int n); void g(char a[2 * n]);",
    "int n; void f(int); struct s \{ int x; char a[2 * n]; };",
    "void f(int n, struct s \{ int x; char a[2 * n]; } *p);",
    "void f(int n, struct s \{ int x; char a[n]; } *p);",
  )

  expect refusal(source) != "accepted"
}

test "GCC's short spellings, nested attributes and variable lengths are read" with scenarios {
  with_tool(() => {
    older = """
      typedef void *(__attribute__((alloc_size(1))) *alloc_fn)(unsigned long size);
      void set_alloc(alloc_fn f);
      void on_error(void (*handler)(void) __attribute((noreturn)));
      void decode(int n, const char in[(n)], int *m, char out[(*m)]);
      void hex(int n, char out[2 * n]);
      int wide(int c) __asm("wide64");
      """

    newer = older.replace("[2 * n]", "[3 * n]").replace("wide(int", "wide(long")
    expect compare_texts(older, newer) == CommandResult {
      exit_code: 1,
      stdout: """
        1. function wide64: parameter c changed type (new.h:6)
           function wide64
             via wide64()
             type of parameter c: int (4 bytes) -> long (8 bytes)

        1 break from 1 root cause.
        Compared 5 functions, 0 records and 0 enums.

        """,
    }
  })
}
