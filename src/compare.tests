import ./checking { check, is_compatible }

test "a function may be added, but not removed" {
  expect is_compatible("void f(void);", "void g(int); void f(void);")
  expect check("int f(char *); static void g(void);", "")
    == ["function f was removed | signature: int (char *) -> absent"]
}

test "parameters may be renamed, but not added, dropped or reordered" {
  expect is_compatible("void f(int a, int b);", "void f(int, int c);")
  expect check("void f(int a);", "void f(int a, char *b);")
    == ["function f: its parameters changed | parameters: (int a) -> (int a, char *b)"]
  expect check("void f(char *to, char *from);", "void f(char *from, char *to);") == [
    "function f: its parameters changed | parameters: (char *to, char *from) -> (char *from, char *to)",
  ]
  expect check("void f(int);", "void f(int, ...);")
    == ["function f: its parameters changed | parameters: (int) -> (int, ...)"]
}

fn accepts(old_parameter: Str, new_parameter: Str) -> Bool {
  is_compatible(
    "struct h; enum e \{ A }; void f({old_parameter});",
    "struct h; enum e \{ A }; void f({new_parameter});",
  )
}

test accepts {
  "long", "long long"         => true
  "int", "unsigned"           => false
  "int", "float"              => false
  "long", "void *"            => false
  "const char *", "void *"    => true
  "char **", "void **"        => true
  "char", "unsigned char"     => false
  "int *", "void *"           => false
  "int *", "int **"           => false
  "int *", "int a[3]"         => true
  "int a[3]", "int a[4]"      => false
  "int (*a)[3]", "int a[][4]" => false
  "void *", "struct h *"      => true
  "struct h *", "void *"      => true
  "struct h *", "int *"       => false
  "int", "enum e"             => true
  "enum e", "int"             => true
  "enum e", "long"            => false
}

test "a result may appear where old callers ignore it" {
  expect is_compatible("void f(void);", "{each("int", "double", "char *")} f(void);")
  expect not is_compatible(
    "void f(void);",
    "struct s \{ long a[4]; }; {each("long double", "struct s")} f(void);",
  )
  expect check("void f(void (*done)(void));", "void f(int (*done)(void));")
    == ["callback void (void): result changed type | type of result: void -> int"]
}

test "every use of a typedef that changed is listed under it" {
  uses = "typedef id_t key_t; key_t f(id_t *ids);"
  expect check("typedef int id_t; {uses}", "typedef long id_t; {uses}") == [
    "typedef id_t changed | type of parameter ids: int * -> long * | type of result: int (4 bytes) -> long (8 bytes)",
  ]

  expect check(
    "typedef int t; void f(t *p);",
    "typedef int t __attribute__((aligned(16))); void f(t *p);",
  ) == ["typedef t changed | alignment of parameter p: 4 -> 16"]
}

test "a handle may be renamed, but not exchanged or split" {
  older = "struct file *open(void); void close(struct file *f);"
  expect is_compatible(older, older.replace("file", "stream"))
  expect check(older, "struct file *open(void); void close(struct socket *f);") == [
    "function close: parameter f changed type | type of parameter f: struct file * -> struct socket *",
  ]
  expect not is_compatible(older, "struct a *open(void); void close(struct b *f);")
}

fn check_enum(older: Str, newer: Str) -> List<Text> {
  check("enum e \{ {older} }; void f(enum e);", "enum e \{ {newer} }; void f(enum e);")
}

test "choices may be appended, renamed, or moved with their values" {
  expect check_enum("A, B, OLD_B = B", each("A, B, C", "A, X", "B = 1, A = 0", "N = -1, A, B"))
    .is_empty()
}

test "renumbered choices are listed under the edit that pushed them" {
  expect check_enum("A, B, C, D = 9, E", "A, X, Y, B, C, D = 9, E")
    == ["enum e: choices X, Y were added | value of B: 1 -> 3 | value of C: 2 -> 4"]
  expect check_enum("A, B, C", "A, C")
    == ["enum e: choice B was removed | value of B: 1 -> absent | value of C: 2 -> 1"]
  expect check_enum("A, B, C", "C, A, B") == [
    "enum e: its choices were reordered | value of C: 2 -> 0 | value of A: 0 -> 1 | value of B: 1 -> 2",
  ]
  expect check_enum("A = 1, B, C = 8, ALL = A | C", "A = 2, B, C = 8, ALL = A | C") == [
    "enum e: choice A was given another value | value of A: 1 -> 2 | value of B: 2 -> 3 | value of ALL: 9 -> 10",
  ]
}

test "an enum's size follows its values and its underlying type" {
  expect check_enum("A", "A, BIG = 1L << 32") == ["enum e: choice BIG was added | size: 4 -> 8"]
  expect check("enum e \{ A }; void f(enum e);", "enum e : char \{ A }; void f(enum e);")
    == ["enum e: its underlying type changed | size: 4 -> 1"]
}

test "choices are still compared when a parameter becomes an int" {
  expect check("enum e \{ A }; void f(enum e);", "enum \{ X, A }; void f(int);")
    == ["enum e (now unnamed enum): choice X was added | value of A: 0 -> 1"]
  expect not is_compatible("enum e \{ A }; void f(enum e);", "void f(int);")
}

test "an enum that no public function reaches may change" {
  expect is_compatible("enum e \{ A }; void f(int);", "enum e \{ X, A }; void f(int);")
}
