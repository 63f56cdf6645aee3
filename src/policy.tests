import ./parser

// The entries of a policy with their lines, or else the line that's refused.
fn read(source: Str) -> Text {
  rules = parse(source) catch e { return "bad line {e.line}" }
  rules.entries.map(entry => "{entry.line}: {entry.text}").join("; ")
}

test read {
  ""                                         => ""
  "# private a\n\n \t\n  # b\nprivate a"     => "5: private a"
  "\u{feff}public a\r\n\tprivate \t b* \r\n" => "1: public a; 2: private \t b*"
  "private"                                  => "bad line 1"
  "public a\n\nprivate a b\nprivate"         => "bad line 3"
  "private a # why"                          => "bad line 1"
  "Private a"                                => "bad line 1"
  "privatea"                                 => "bad line 1"
}

// The functions that are left, how many were left out, and the lines that were used.
fn select(source: Str, policy_source: Str) -> Text {
  applied = parse(policy_source).apply(parser.parse(source))
  names = applied.release.functions.keys().join(" ")
  "{names}, {applied.private_count} private, used {applied.used_lines.keys().sorted()}"
}

test "the last entry that matches a function decides, and each that matches is used" {
  source = "int ab(void), ac(void), b(void);"
  expect select(source, "private a*\npublic ab") == "ab b, 1 private, used [1, 2]"
  expect select(source, "public ab\nprivate a*") == "b, 2 private, used [1, 2]"
  expect select(source, "private b\npublic b\nprivate c") == "ab ac b, 0 private, used [1, 2]"
}

test "a pattern is matched against a function's label" {
  source = `int f(void) __asm__("f_v2"); int g(void);`
  expect select(source, "private f") == "f_v2 g, 0 private, used []"
  expect select(source, "private *_v2") == "g, 1 private, used [1]"
}

test "no pattern matches a static function" {
  expect select("static int f(void); int g(void);", "public f\nprivate f*")
    == "g, 0 private, used []"
}
