// Functions, their parameters and their results.
import ../checking { check, check_struct, is_compatible }
import ../release { Scalar }

test "a function may be added, but not removed" {
  expect is_compatible("void f(void);", "void g(int); void f(void);")
  expect check("int f(char *); static void g(void);", "")
    == ["function f was removed | signature: int (char *) -> absent"]
}

test "an exported variable may change or go" {
  expect is_compatible(
    "extern int level; void f(void);",
    "{each("extern long level;", "")} void f(void);",
  )
}

test "parameters may be renamed, but not added, dropped or reordered" {
  expect is_compatible("void f(int a, int b);", "void f(int, int c);")
  expect check("void f(int a);", "void f(int a, char *b);")
    == ["function f: its parameters changed | parameters: (int a) -> (int a, char *b)"]
  expect check("void f(char *to, char *from);", "void f(char *from, char *to);") == [
    "function f: its parameters changed | parameters: (char *to, char *from) -> (char *from, char *to)",
  ]
  expect check("void f(int);", "void f(int, ...);")
    == ["function f: its parameters changed | parameters: (int) -> (int, ...)"]
}

test "a result may appear where old callers ignore it" {
  expect is_compatible("void f(void);", "{each("int", "double", "char *")} f(void);")
  expect not is_compatible(
    "void f(void);",
    "struct s \{ long a[4]; }; {each("long double", "struct s")} f(void);",
  )
  expect check("void f(void (*done)(void));", "void f(int (*done)(void));")
    == ["callback void (void): result changed type | type of result: void -> int"]
}

fn check_parameter(older: Str, newer: Str) -> List<Text> {
  types = "struct h; struct s \{ int x; }; enum e \{ A };"
  check("{types} void f({older});", "{types} void f({newer});")
}

fn accepts(older: Str, newer: Str) -> Bool { check_parameter(older, newer).is_empty() }

test accepts {
  "long", "long long"         => true
  "int", "unsigned"           => false
  "int", "float"              => false
  "long", "void *"            => false
  "const char *", "void *"    => true
  "char **", "void **"        => true
  "char", "unsigned char"     => false
  "int *", "void *"           => false
  "int *", "int **"           => false
  "int *", "int a[3]"         => true
  "int a[3]", "int a[4]"      => false
  "int (*a)[3]", "int a[][4]" => false
  "void *", "struct h *"      => true
  "struct h *", "void *"      => true
  "struct h *", "int *"       => false
  "int", "enum e"             => true
  "enum e", "int"             => true
  "enum e", "long"            => false
}

test "an array parameter is a pointer, to bytes or of 8 bytes" {
  expect accepts("uint8_t key[32]", "const void *key")
  expect check("void f(int a[]);", "void f(int a);") == [
    "function f: parameter a changed type | type of parameter a: int[] (8 bytes) -> int (4 bytes)",
  ]
}

// Handles are left out, since an array of them shows that callers allocate them.
test "a parameter gets the same report as an array as it does as a pointer" {
  element = each("char", "unsigned char", "int", "long", "struct s", "enum e")
  other =
    each("void *", "char *", "signed char *", "int *", "struct s *", "enum e *", "int", "long")
  (array, pointer) = ("{element} []", "{element} *")
  expect check_parameter(array, other).map(cause => cause.replace("[]", " *"))
    == check_parameter(pointer, other)
  expect check_parameter(other, array).map(cause => cause.replace("[]", " *"))
    == check_parameter(other, pointer)
}

test "a va_list can't be exchanged for a record" {
  expect check_parameter("va_list", "struct s *") == [
    "function f: parameter 1 changed type | type of parameter 1: struct __va_list_tag[1] -> struct s *",
  ]
}

test "a va_list isn't an array of numbers" {
  expect check("void f(va_list args);", "void f(const uint64_t *args);") == [
    "function f: parameter args changed type | type of parameter args: struct __va_list_tag[1] -> unsigned long *",
  ]
}

test "a va_list matches itself and nothing else" {
  va_list = each("va_list", "__builtin_va_list")
  expect accepts(va_list, "va_list") and check_struct("{va_list} x;", "va_list x;").is_empty()

  base = each(Scalar.all.map(scalar => scalar.spelling) + ["void *"])
  other = "{base} {each("x", "*x", "x[1]", "x[3]")}"
  expect not accepts(va_list, other) and not accepts(other, va_list)
  expect not check_struct("{va_list} x;", "{other};").is_empty()
}
