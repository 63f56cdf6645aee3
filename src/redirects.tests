import ./parser

// The line that each function of the new release is at for old programs, and the entries used.
fn resolve(old_source: Str, new_source: Str, policy_source: Str) -> Text {
  (older, newer) = (parser.parse(old_source), parser.parse(new_source))
  found = find(policy.parse(policy_source).entries, older, older.function_names(), newer)
  lines = follow(found, newer).functions.map((name, function) => "{name}:{function.line}")
  "{lines.join(" ")}, used {found.map((_, redirect) => redirect.position + 1).sorted()}"
}

const three = "int a(void);\nint b(void);\nint c(void);"

test "entries don't chain, in either order" {
  chain = each("redirect a to b\nredirect b to c", "redirect b to c\nredirect a to b")
  expect resolve("int a(void), b(void);", "\nint b(void);\nint c(void);", chain)
    == "b:3 c:3 a:2, used [1, 2]"
  expect resolve(three, "int c(void);", chain).starts_with("c:1 b:1, used")
}

test "several functions may have one target" {
  expect resolve("int a(void), b(void);", three, "redirect a to c\nredirect b to c")
    == "a:3 b:3 c:3, used [1, 2]"
}

test "entries lapse among functions that both releases have, and an earlier one then decides" {
  stale = each("redirect a to b\nredirect b to a", "redirect a to c", "redirect a to a")
  expect resolve(three, three, stale) == "a:1 b:2 c:3, used []"
  expect resolve(three, "{three}\nint d(void);", "redirect a to d\n{stale}")
    == "a:4 b:2 c:3 d:4, used [1]"
}

test "both names are labels, where a function has one" {
  older = `int f(void) __asm__("x");`
  newer = `int g(void) __asm__("y");`
  expect resolve(older, newer, "redirect x to y\nredirect f to y\nredirect x to g")
    == "y:1 x:1, used [1]"
}

test "only a function is a target" {
  newer = each("int (*b)(void);", "typedef int b(void);", "static int b(void); int b(void);")
  expect resolve(three, newer, "redirect a to b") == ", used []"
}

const system = "# 1 \"sys.h\" 1 3\n"

test "a target may be in a system header, unless it's static" {
  newer =
    "{system}int x(void);\nint x(void), z(void);\nstatic int y(void);\n# 1 \"lib.h\"\nint z(void);"
  expect resolve(three, newer, "redirect a to x\nredirect b to y\nredirect c to z")
    == "z:6 c:6 a:2, used [1, 3]"
}
