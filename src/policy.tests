// Reading a policy, its `private` and `public` entries, its `opaque` ones, and then whole policies.
import server/scenarios { CommandResult }
import ./drawing { draw_policy, draw_redirects, with_system_lines }
import ./main { compare_texts, no_functions, run_with_policy, with_tool }
import ./markers { own_header, system_header }
import ./model/editing { edited }
import ./model/generating { Generator }
import ./parser

// The entries of a policy with their lines, or else the line that's refused.
fn read(source: Str) -> Text {
  rules = parse(source) catch e { return "bad line {e.line}" }
  rules.entries.map(entry => "{entry.line}: {entry.text}").join("; ")
}

test read {
  ""                                         => ""
  "# private a\n\n \t\n  # b\nprivate a"     => "5: private a"
  "\u{feff}public a\r\n\tprivate \t b* \r\n" => "1: public a; 2: private \t b*"
  "private"                                  => "bad line 1"
  "public a\n\nprivate a b\nprivate"         => "bad line 3"
  "private a # why"                          => "bad line 1"
  "Private a"                                => "bad line 1"
  "opaque  struct a\nopaque union b"         => "1: opaque  struct a; 2: opaque union b"
  "opaque a"                                 => "bad line 1"
  "opaque struct"                            => "bad line 1"
  "opaque enum a"                            => "bad line 1"
  "opaque struct a b"                        => "bad line 1"
  "accept\tstruct a: size: 4 -> 8 "          => "1: accept\tstruct a: size: 4 -> 8"
  "accept"                                   => "bad line 1"
  "accept struct a"                          => "bad line 1"
  "accept struct a: "                        => "bad line 1"
  "accept : size: 4 -> 8"                    => "bad line 1"
  "redirect\ta  to\tb\nredirect to to to"    => "1: redirect\ta  to\tb; 2: redirect to to to"
  "redirect"                                 => "bad line 1"
  "redirect a b"                             => "bad line 1"
  "redirect a to"                            => "bad line 1"
  "redirect to b"                            => "bad line 1"
  "redirect a TO b"                          => "bad line 1"
  "redirect a to b c"                        => "bad line 1"
  "redirect a to b to c"                     => "bad line 1"
  "privatea"                                 => "bad line 1"
}

test "an empty policy only adds a line that says what was left out" with scenarios {
  with_tool(() => {
    (older, newer) = ("int f(void);", each("int f(void);", "long f(void);"))
    plain = compare_texts(older, newer)
    stdout = "{plain.stdout}Left out: 0 private functions and 0 accepted breaks.\n"
    expect run_with_policy("compare", older, newer, "") == CommandResult { ..plain, stdout }
  })
}

fn apply_to_old(source: Str, policy_source: Str) -> Applied {
  from source, policy_source

  release = parser.parse(source)
  parse(policy_source).apply(release, handle_names(release))
}

// These tests' policies have an entry on every line.
fn used_lines(applied: Applied) -> List<Int> { applied.used.map(position => position + 1).sorted() }

// The functions that are left, how many were left out, and the lines that were used.
fn select(source: Str, policy_source: Str) -> Text {
  applied = apply_to_old(source, policy_source)
  names = applied.release.functions.keys().join(" ")
  "{names}, {applied.release.private_functions.size} private, used {used_lines(applied)}"
}

test "a private function isn't counted, and starts no chain" with scenarios {
  with_tool(() => {
    older = """
      struct cache \{ int hits; };
      struct item \{ int id; };
      struct box \{ struct item *first; };
      void _lib_flush(struct cache *c, struct item *i);
      void _lib_trace(int level);
      void _lib_free(int slot);
      void lib_open(struct box *b);
      """

    newer = """
      struct cache \{ int hits, misses; };
      struct item \{ int id, kind; };
      struct box \{ struct item *first; };
      void _lib_flush(struct cache *c, struct item *i);
      void lib_open(struct box *b);
      """

    rules = """
      # Internals

      public _lib_trace
        private _lib_*\r
      public *_free*
      private test_*
      """

    expect run_with_policy("compare", older, newer, rules) == CommandResult {
      exit_code: 1,
      stdout: """
        1. struct item: field kind was added (new.h:2)
           struct item, which callers allocate
             via lib_open() > parameter b: struct box * > field first: struct item *
             offset of kind: absent -> 4
             size: 4 -> 8

        2. function _lib_free was removed (old.h:6)
           function _lib_free
             via _lib_free()
             signature: void (int) -> absent

        3 breaks from 2 root causes.
        Compared 2 functions, 2 records and 0 enums.
        Left out: 2 private functions and 0 accepted breaks.
        Unused policy line 6: private test_*

        """,
    }
  })
}

test "the last entry that matches a function decides, and each that matches is used" {
  source = "int ab(void), ac(void), b(void);"
  expect select(source, "private a*\npublic ab") == "ab b, 1 private, used [1, 2]"
  expect select(source, "public ab\nprivate a*") == "b, 2 private, used [1, 2]"
  expect select(source, "private b\npublic b\nprivate c") == "ab ac b, 0 private, used [1, 2]"
}

test "a pattern is matched against a function's label" {
  source = `int f(void) __asm__("f_v2"); int g(void);`
  expect select(source, "private f") == "f_v2 g, 0 private, used []"
  expect select(source, "private *_v2") == "g, 1 private, used [1]"
}

test "no pattern matches a static function" {
  expect select("static int f(void); int g(void);", "public f\nprivate f*")
    == "g, 0 private, used []"
}

test "public brings in functions of system headers, but not static ones" with scenarios {
  with_tool(() => {
    older = """
      # 1 "stdio.h" 1 3 4
      int puts(const char *s);
      # 1 "zip.h" 1 3 4
      int zip_open(int mode);
      int zip_close(int fd);
      int zip_debug(void);
      static int zip_helper(void) \{ return 0; }
      """

    newer = """
      # 1 "zip.h" 1 3 4
      int zip_open(long mode);
      int zip_close(int fd);
      """

    rules = """
      public zip_*
      private zip_debug
      public zip_helper
      """

    expect run_with_policy("compare", older, newer, rules) == CommandResult {
      exit_code: 1,
      stdout: """
        1. function zip_open: parameter mode changed type (new.h:2)
           function zip_open
             via zip_open()
             type of parameter mode: int (4 bytes) -> long (8 bytes)

        1 break from 1 root cause.
        Compared 2 functions, 0 records and 0 enums.
        Left out: 0 private functions and 0 accepted breaks.
        Unused policy line 3: public zip_helper

        """,
    }
  })
}

test "a system header's function is brought in at its place, and never counts as left out" {
  theirs = `int b(void), c(void), d(void) __asm__("e");`
  source = "int a(void);\n{system_header}{theirs}\n{own_header}int f(void);"
  expect select(source, "public *\nprivate c") == "a b e f, 0 private, used [1, 2]"
  expect select(source, "private *\npublic e\npublic d") == "e, 2 private, used [1, 2]"
}

test "public doesn't bring in a static function, however often it's declared" {
  header = each(system_header, own_header)
  source = "{system_header}static int f(void);\n{header}int f(void) \{ return 1; }"
  expect select(source, "public f") == ", 0 private, used []"
}

test "a function that the library declares too keeps that declaration, and is counted once" {
  source = "{system_header}int f(int theirs), g(void);\n{own_header}int f(int ours);"
  release = apply_to_old(source, "public *").release
  expect release.signature(release.functions["f"].type_id).parameters[0].name == "ours"
  expect select(source, "private *") == ", 1 private, used [1]"
}

test "a system header's declarations only have to agree if they're brought in" with scenarios {
  with_tool(() => {
    older = "int f(void);\n{system_header}int g(int);\n"
    newer = "{older}int g(long);\n"
    expect compare_texts(older, newer).exit_code == 0
    expect run_with_policy("compare", older, newer, "public *\nprivate g").exit_code == 0
    expect run_with_policy("compare", older, newer, "public g") == CommandResult {
      exit_code: 2,
      stderr: "abicheck: new.h:4: g was already declared with another type\n",
    }
  })
}

test "the first declaration that disagrees is refused, in the old release too" with scenarios {
  with_tool(() => {
    older = "int own(void);\n{system_header}int probe(int n);\nint probe(long n);\n"
    expect run_with_policy("compare", older, "int own(void);\n", "public probe\n")
      == CommandResult {
        exit_code: 2,
        stderr: "abicheck: old.h:4: probe was already declared with another type\n",
      }

    // The file's order decides, and not that of the functions' first declarations.
    several = "{system_header}int a(int), b(int);\nint b(long), a(long);\nint b(char);\n"
    expect run_with_policy("compare", several, "", "public *").stderr
      == "abicheck: old.h:3: b was already declared with another type\n"
  })
}

test "a policy marks a handle, and only public functions overrule it" with scenarios {
  with_tool(() => {
    older = """
      typedef struct \{ int fd; } conn;
      struct token \{ int id; };
      void conn_copy(conn c);
      void conn_send(conn *c, struct token t);
      """

    newer = """
      typedef struct \{ int fd; long sent; } conn;
      struct token \{ int id, age; };
      void conn_copy(conn c);
      void conn_send(conn *c, struct token t);
      """

    rules = """
      opaque struct conn
      opaque struct token
      opaque union token
      private conn_copy
      """

    expect run_with_policy("compare", older, newer, rules) == CommandResult {
      exit_code: 1,
      stdout: """
        1. struct token: field age was added (new.h:2)
           struct token, which is marked opaque, but which callers pass or receive by value
             via conn_send() > parameter t: struct token
             offset of age: absent -> 4
             size: 4 -> 8

        2 breaks from 1 root cause.
        Compared 1 function, 1 record and 0 enums.
        Held only by handle, and free to change: struct conn.
        Left out: 1 private function and 0 accepted breaks.
        Unused policy line 3: opaque union token

        """,
    }
  })
}

test "a policy's mark doesn't let a void pointer become a pointer to that record" with scenarios {
  with_tool(() => {
    (record, mark) = ("struct conn \{ int fd; };", each("", "opaque "))
    older = "{record} void send(void *c);"
    ran = run_with_policy(
      "compare",
      older,
      "{mark}{record} void send(struct conn *c);",
      "opaque struct conn",
    )
    expect ran.exit_code == if mark.is_empty() { 1 } else { 0 }
  })
}

test "opaque marks each record of that kind and name, and is used even if it was a handle" {
  source = """
    struct a \{ int x; }; typedef struct \{ int y; } a;
    typedef struct b \{ int x; } b_t; union c \{ int x; };
    struct d; opaque struct e \{ int x; }; typedef struct \{ int x; } *f;
    """

  entries: List<Text> =
    ["a", "b_t", "c", "d", "e", "f", "*", "a"].map(name => "opaque struct {name}")
  rules = entries.join("\n")
  applied = apply_to_old(source, rules)
  marked = applied.release.records.filter(record => record.is_marked_opaque())
  expect marked.map(record => record.title())
    == ["struct a", "struct a", "struct d", "struct e", "struct f"]
  expect used_lines(applied) == [1, 4, 5, 6, 8]
}

// The records that are marked, and the lines that were used.
fn mark(source: Str, policy_source: Str) -> Text {
  applied = apply_to_old(source, policy_source)
  marked = applied.release.records.filter(record => record.is_marked_opaque())
  "{marked.map(record => record.title()).join(", ")}, used {used_lines(applied)}"
}

test "opaque marks a record just if a mark in the release would give it that name" {
  kind = each("struct", "union")
  tag = each("", "t")
  names = each("*a", "**a", "*a, *b", "*b, *a", "*a, b", "b, *a", "*a[2]", "*a(void)", "(*a)[2]")
  record = "{kind} {tag} \{ int x; } {names}; typedef a *c;"
  is_named_so = mark("typedef opaque {record}", "") == "{kind} a, used []"
  expect is_named_so == (tag == "" and names is "*a" | "**a" | "*a, *b" | "*a, b")
  expect mark("typedef {record}", "opaque {kind} a\nopaque {kind} c")
    == if is_named_so { "{kind} a, used [1]" } else { ", used []" }
}

test "a record with two names goes by its pointer's only if an entry has that one" {
  source = "typedef struct \{ int x; } *a, b;"
  expect mark(source, "opaque struct b\nopaque union a") == "struct b, used [1]"
  expect mark(source, "opaque struct b\nopaque struct a") == "struct a, used [1, 2]"
}

test "a policy marks a handle that's only named by a typedef of its pointer" with scenarios {
  with_tool(() => {
    kind = each("struct", "union")
    older = "typedef {kind} \{ int fd; } *session;\nvoid hang_up(session s);\n"
    newer = older.replace("int fd;", "long id; int fd;")
    expect run_with_policy("compare", older, newer, "opaque {kind} session\n") == CommandResult {
      stdout: """
        No breaks.
        Compared 1 function, 0 records and 0 enums.
        Held only by handle, and free to change: {kind} session.
        Left out: 0 private functions and 0 accepted breaks.

        """,
    }
  })
}

test "such a handle can't be swapped for another, or change if it's held by value" with scenarios {
  with_tool(() => {
    older = "typedef struct \{ int x; } *a, value; typedef struct \{ int x; } *b; void f(a, value);"
    newer = older.replace("f(a", "f(b").replace("int x", "float x")
    ran = run_with_policy("accept", older, newer, "opaque struct a\nopaque struct b")
    expect ran.stdout.lines().filter(line => not line.starts_with("#")) == [
      "accept struct a: type of field x: int -> float",
      "accept function f: register classes of parameter 2: INTEGER -> SSE",
      "accept function f: type of parameter 1: struct a * -> struct b *",
    ]
  })
}

test "an entry for such a handle does nothing if only the new release has it" with scenarios {
  with_tool(() => {
    (older, newer) =
      ("void f(void *s);", "typedef struct \{ int fd; } *session; void f(session s);")
    plain = run_with_policy("compare", older, newer, "")
    expect plain.stdout.contains("void * -> unnamed struct *")
    expect run_with_policy("compare", older, newer, "opaque struct session") == CommandResult {
      exit_code: 1,
      stdout: "{plain.stdout}Unused policy line 1: opaque struct session\n",
    }
  })
}

test "unused entries of every kind are listed by their lines" with scenarios {
  with_tool(() => {
    older = """
      struct conn \{ int fd; };
      int dial(struct conn *c, int port);
      int ping(int tries);
      void _trace(void);
      """
    newer = """
      struct conn \{ long id; int fd; };
      int dial(struct conn *c, int port, int flags);
      int ping(long tries);
      {system_header}int dial_v1(struct conn *c, int port);
      int dial_v1(struct conn *c, int port);
      int clash(int n);
      int clash(long n);
      """
    rules = """
      # Kept for old programs.

      redirect dial to clash
      redirect dial to dial_v1

      private test_*
      private _*
      # Handles.
      opaque union conn
      opaque struct conn
      accept function ping: type of parameter tries: int (4 bytes) -> long (8 bytes)
      accept function ping: type of parameter tries: int (4 bytes) -> long (8 bytes)
      """
    expect run_with_policy("compare", older, newer, rules) == CommandResult {
      stdout: """
        No breaks.
        Compared 2 functions, 0 records and 0 enums.
        Held only by handle, and free to change: struct conn.
        Left out: 1 private function and 1 accepted break.
        Unused policy line 3: redirect dial to clash
        Unused policy line 6: private test_*
        Unused policy line 9: opaque union conn
        Unused policy line 12: accept function ping: type of parameter tries: int (4 bytes) -> long (8 bytes)

        """,
    }
  })
}

test "a policy gives the report that editing the releases would" (seed: u64) with scenarios {
  with_tool(() => {
    var generator = Generator.new(seed)
    older = generator.library()
    newer = edited(older, edit generator, generator.below(16)).0
    drawn = draw_policy(older, newer, edit generator)
    ran = run_with_policy(
      "compare",
      with_system_lines(older, drawn.system),
      with_system_lines(newer, drawn.system),
      drawn.entries.join("\n"),
    )

    plain =
      compare_texts(with_system_lines(drawn.older, Set()), with_system_lines(drawn.newer, Set()))
    if plain.exit_code == 2 {
      expect (ran.exit_code, ran.stdout) == (2, "") and ran.stderr.starts_with(no_functions)
    } else {
      left_out = drawn.private_count.with_noun("private function", "private functions")
      stdout = "{plain.stdout}Left out: {left_out} and 0 accepted breaks.\n"
      expect ran == CommandResult { ..plain, stdout }
    }
  })
}

test "other comments and spacing give no findings, whatever the policy" (seed: u64) with scenarios {
  with_tool(() => {
    var generator = Generator.new(seed)
    library = generator.library()
    drawn = draw_policy(library, library, edit generator)
    rules =
      (draw_redirects(drawn.older, library, library, edit generator).0 + drawn.entries).join("\n")
    source = with_system_lines(library, drawn.system)
    respaced = source.replace(";", [" ;", ";\n\n", "; /* why */"][generator.below(3)])
    for (older, newer) in [(source, respaced), (respaced, source)] {
      ran = run_with_policy("compare", older, newer, rules)
      expect ran.stdout.starts_with("No breaks.") or ran.stderr.starts_with(no_functions)
    }
  })
}
