import ./parser

// The entries of a policy with their lines, or else the line that's refused.
fn read(source: Str) -> Text {
  rules = parse(source) catch e { return "bad line {e.line}" }
  rules.entries.map(entry => "{entry.line}: {entry.text}").join("; ")
}

test read {
  ""                                         => ""
  "# private a\n\n \t\n  # b\nprivate a"     => "5: private a"
  "\u{feff}public a\r\n\tprivate \t b* \r\n" => "1: public a; 2: private \t b*"
  "private"                                  => "bad line 1"
  "public a\n\nprivate a b\nprivate"         => "bad line 3"
  "private a # why"                          => "bad line 1"
  "Private a"                                => "bad line 1"
  "opaque  struct a\nopaque union b"         => "1: opaque  struct a; 2: opaque union b"
  "opaque a"                                 => "bad line 1"
  "opaque struct"                            => "bad line 1"
  "opaque enum a"                            => "bad line 1"
  "opaque struct a b"                        => "bad line 1"
  "accept\tstruct a: size: 4 -> 8 "          => "1: accept\tstruct a: size: 4 -> 8"
  "accept"                                   => "bad line 1"
  "accept struct a"                          => "bad line 1"
  "accept struct a: "                        => "bad line 1"
  "accept : size: 4 -> 8"                    => "bad line 1"
  "redirect\ta  to\tb\nredirect to to to"    => "1: redirect\ta  to\tb; 2: redirect to to to"
  "redirect"                                 => "bad line 1"
  "redirect a b"                             => "bad line 1"
  "redirect a to"                            => "bad line 1"
  "redirect to b"                            => "bad line 1"
  "redirect a TO b"                          => "bad line 1"
  "redirect a to b c"                        => "bad line 1"
  "redirect a to b to c"                     => "bad line 1"
  "privatea"                                 => "bad line 1"
}

fn apply_to_old(source: Str, policy_source: Str) -> Applied {
  from source, policy_source

  release = parser.parse(source)
  parse(policy_source).apply(release, handle_names(release))
}

// The functions that are left, how many were left out, and the lines that were used.
fn select(source: Str, policy_source: Str) -> Text {
  applied = apply_to_old(source, policy_source)
  names = applied.release.functions.keys().join(" ")
  "{names}, {applied.private_count} private, used {applied.used_lines.keys().sorted()}"
}

test "the last entry that matches a function decides, and each that matches is used" {
  source = "int ab(void), ac(void), b(void);"
  expect select(source, "private a*\npublic ab") == "ab b, 1 private, used [1, 2]"
  expect select(source, "public ab\nprivate a*") == "b, 2 private, used [1, 2]"
  expect select(source, "private b\npublic b\nprivate c") == "ab ac b, 0 private, used [1, 2]"
}

test "a pattern is matched against a function's label" {
  source = `int f(void) __asm__("f_v2"); int g(void);`
  expect select(source, "private f") == "f_v2 g, 0 private, used []"
  expect select(source, "private *_v2") == "g, 1 private, used [1]"
}

test "no pattern matches a static function" {
  expect select("static int f(void); int g(void);", "public f\nprivate f*")
    == "g, 0 private, used []"
}

const system = "\n# 1 \"sys.h\" 1 3\n"
const own = "\n# 1 \"lib.h\"\n"

test "a system header's function is brought in at its place, and never counts as left out" {
  source = "int a(void);{system}int b(void), c(void), d(void) __asm__(\"e\");{own}int f(void);"
  expect select(source, "public *\nprivate c") == "a b e f, 0 private, used [1, 2]"
  expect select(source, "private *\npublic e\npublic d") == "e, 2 private, used [1, 2]"
}

test "public doesn't bring in a static function, however often it's declared" {
  source = "{system}static int f(void);{each(system, own)}int f(void) \{ return 1; }"
  expect select(source, "public f") == ", 0 private, used []"
}

test "a function that the library declares too keeps that declaration, and is counted once" {
  source = "{system}int f(int theirs), g(void);{own}int f(int ours);"
  release = apply_to_old(source, "public *").release
  expect release.signature(release.functions["f"].type_id).parameters[0].name == "ours"
  expect select(source, "private *") == ", 1 private, used [1]"
}

test "opaque marks each record of that kind and name, and is used even if it was a handle" {
  source = """
    struct a \{ int x; }; typedef struct \{ int y; } a;
    typedef struct b \{ int x; } b_t; union c \{ int x; };
    struct d; opaque struct e \{ int x; }; typedef struct \{ int x; } *f;
    """

  entries: List<Text> =
    ["a", "b_t", "c", "d", "e", "f", "*", "a"].map(name => "opaque struct {name}")
  rules = entries.join("\n")
  applied = apply_to_old(source, rules)
  marked = applied.release.records.filter(record => record.is_marked_opaque())
  expect marked.map(record => record.title())
    == ["struct a", "struct a", "struct d", "struct e", "struct f"]
  expect applied.used_lines == Set.of([1, 4, 5, 6, 8])
}

// The records that are marked, and the lines that were used.
fn mark(source: Str, policy_source: Str) -> Text {
  applied = apply_to_old(source, policy_source)
  marked = applied.release.records.filter(record => record.is_marked_opaque())
  "{marked.map(record => record.title()).join(", ")}, used {applied.used_lines.keys().sorted()}"
}

test "opaque marks a record just if a mark in the release would give it that name" {
  kind = each("struct", "union")
  tag = each("", "t")
  names = each("*a", "**a", "*a, *b", "*b, *a", "*a, b", "b, *a", "*a[2]", "*a(void)", "(*a)[2]")
  record = "{kind} {tag} \{ int x; } {names}; typedef a *c;"
  is_named_so = mark("typedef opaque {record}", "") == "{kind} a, used []"
  expect is_named_so == (tag == "" and names is "*a" | "**a" | "*a, *b" | "*a, b")
  expect mark("typedef {record}", "opaque {kind} a\nopaque {kind} c")
    == if is_named_so { "{kind} a, used [1]" } else { ", used []" }
}

test "a record with two names goes by its pointer's only if an entry has that one" {
  source = "typedef struct \{ int x; } *a, b;"
  expect mark(source, "opaque struct b\nopaque union a") == "struct b, used [1]"
  expect mark(source, "opaque struct b\nopaque struct a") == "struct a, used [1, 2]"
}
