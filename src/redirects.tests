// What a redirect compares, what its target may be, which entry decides, and when one lapses.
import server/scenarios { CommandResult }
import ./checking { read_report }
import ./drawing { draw_policy, draw_redirects, with_system_lines }
import ./main { compare_texts, no_functions, run_with_policy, with_tool }
import ./markers { own_header, system_header }
import ./model/editing { edited }
import ./model/generating { Generator }
import ./model/library { Library }
import ./parser

// The line that each function of the new release is at for old programs, and the entries used.
fn resolve(old_source: Str, new_source: Str, policy_source: Str) -> Text {
  (older, newer) = (parser.parse(old_source), parser.parse(new_source))
  found = find(policy.parse(policy_source).entries, older, newer)
  lines = follow(found, newer).functions.map((name, function) => "{name}:{function.line}")
  "{lines.join(" ")}, used {found.map((_, redirect) => redirect.position + 1).sorted()}"
}

const three = "int a(void);\nint b(void);\nint c(void);"

test "a redirected function is compared with the version that was kept" with scenarios {
  with_tool(() => {
    older = """
      struct options \{ int mode; };
      int db_open(const char *path, struct options *how);
      """
    newer = """
      struct options \{ long limit; int mode; };
      struct options_v1 \{ int mode; };
      int db_open(const char *path, struct options *how, int flags);
      int db_open_v1(const char *path, struct options_v1 *how);
      """
    rules = "redirect db_open to db_open_v1"
    expect run_with_policy("compare", older, newer, rules) == CommandResult {
      stdout: """
        No breaks.
        Compared 1 function, 1 record and 0 enums.
        Left out: 0 private functions and 0 accepted breaks.

        """,
    }
  })
}

test "a redirected function's breaks have its old name and their real lines" with scenarios {
  with_tool(() => {
    older = """
      struct options \{ int mode; };
      int db_open(struct options *how, int flags);
      """
    newer = """
      struct options \{ int mode; int limit; };
      void db_start(void);
      int db_open_v1(struct options *how, long flags);
      """
    rules = "redirect db_open to db_open_v1"
    expect run_with_policy("compare", older, newer, rules) == CommandResult {
      exit_code: 1,
      stdout: """
        1. struct options: field limit was added (new.h:1)
           struct options, which callers allocate
             via db_open() > parameter how: struct options *
             offset of limit: absent -> 4
             size: 4 -> 8

        2. function db_open: parameter flags changed type (new.h:3)
           function db_open
             via db_open()
             type of parameter flags: int (4 bytes) -> long (8 bytes)

        3 breaks from 2 root causes.
        Compared 1 function, 1 record and 0 enums.
        Left out: 0 private functions and 0 accepted breaks.

        """,
    }

    expect run_with_policy("accept", older, newer, "{rules}\naccept struct options: size: 4 -> 8")
      == CommandResult {
        stdout: """
          # struct options: field limit was added
          accept struct options: offset of limit: absent -> 4
          # function db_open: parameter flags changed type
          accept function db_open: type of parameter flags: int (4 bytes) -> long (8 bytes)

          """,
      }
  })
}

test "a kept copy of an enum doesn't excuse giving its old names other values" with scenarios {
  with_tool(() => {
    older = "enum mode \{ READ, WRITE }; void f(enum mode);"
    kept = "enum mode_v1 \{ READ_V1, WRITE_V1 }; void f_v1(enum mode_v1);"
    rules = "redirect f to f_v1"
    expect run_with_policy(
      "compare",
      older,
      "enum mode \{ READ, WRITE, SYNC }; {kept}",
      rules,
    ).exit_code == 0
    ran = run_with_policy("compare", older, "enum mode \{ READ, SYNC, WRITE }; {kept}", rules)
    expect read_report(ran.stdout).breaks.map(found => found.change) == ["value of WRITE: 1 -> 2"]
  })
}

test "both names are labels, where a function has one" {
  older = `int f(void) __asm__("x");`
  newer = `int g(void) __asm__("y");`
  expect resolve(older, newer, "redirect x to y\nredirect f to y\nredirect x to g")
    == "y:1 x:1, used [1]"
}

test "several functions may have one target" {
  expect resolve("int a(void), b(void);", three, "redirect a to c\nredirect b to c")
    == "a:3 b:3 c:3, used [1, 2]"
}

test "a function may be redirected to a private one" with scenarios {
  with_tool(() => {
    older = """
      int f(int a);
      void _log(int level);
      """
    newer = """
      int f(int a, int b);
      int _f_v1(int a);
      """
    rules = """
      redirect f to _f_v1
      private _*
      """
    expect run_with_policy("compare", older, newer, rules) == CommandResult {
      stdout: """
        No breaks.
        Compared 1 function, 0 records and 0 enums.
        Left out: 1 private function and 0 accepted breaks.

        """,
    }
  })
}

test "a redirect needs an old public function and a new one that isn't static" with scenarios {
  with_tool(() => {
    older = """
      int f(int a);
      void _log(int level);
      """
    newer = """
      int f(int a, int b);
      static int f_v1(int a);
      int f_v2(int a);
      void log_v1(int level);
      """
    rules = """
      private _*
      redirect f to f_v0
      redirect f to f_v1
      redirect f* to f_v2
      redirect _log to log_v1
      """
    expect run_with_policy("compare", older, newer, rules) == CommandResult {
      exit_code: 1,
      stdout: """
        1. function f: its parameters changed (new.h:1)
           function f
             via f()
             parameters: (int a) -> (int a, int b)

        1 break from 1 root cause.
        Compared 1 function, 0 records and 0 enums.
        Left out: 1 private function and 0 accepted breaks.
        Unused policy line 2: redirect f to f_v0
        Unused policy line 3: redirect f to f_v1
        Unused policy line 4: redirect f* to f_v2
        Unused policy line 5: redirect _log to log_v1

        """,
    }
  })
}

test "only a function is a target" {
  newer = each("int (*b)(void);", "typedef int b(void);", "static int b(void); int b(void);")
  expect resolve(three, newer, "redirect a to b") == ", used []"
}

test "a target may be in a system header, unless it's static" {
  theirs = "int x(void);\nint x(void), z(void);\nstatic int y(void);"
  newer = "{system_header}{theirs}\n{own_header}int z(void);"
  expect resolve(three, newer, "redirect a to x\nredirect b to y\nredirect c to z")
    == "z:6 c:6 a:2, used [1, 3]"
}

test "a target's declarations only have to agree if its entry decides" with scenarios {
  with_tool(() => {
    (older, newer) = ("int f(int);", "int h(int);\n{system_header}int g(int);\nint g(long);\n")
    expect run_with_policy("compare", older, newer, "redirect f to g\nredirect f to h").exit_code
      == 0
    expect run_with_policy("compare", older, newer, "redirect f to h\nredirect f to g")
      == CommandResult {
        exit_code: 2,
        stderr: "abicheck: new.h:4: g was already declared with another type\n",
      }
  })
}

test "a target that disagrees is refused before a function that's brought in" with scenarios {
  with_tool(() => {
    newer = "{system_header}int brought(int), g(int);\nint brought(long);\nint g(long);\n"
    expect run_with_policy(
      "compare",
      "int f(int);",
      newer,
      "public brought\nredirect f to g",
    ).stderr == "abicheck: new.h:4: g was already declared with another type\n"
  })
}

test "a redirect of any other form is refused" with scenarios {
  with_tool(() => {
    rules = "# The word \"to\" is missing.\nredirect f f_v1\n"
    ran = run_with_policy("compare", "int f(int a);\n", "int f_v1(int a);\n", rules)
    expect (ran.exit_code, ran.stdout) == (2, "")
    expect ran.stderr.starts_with("abicheck: abi.policy:2: ")
    expect ran.stderr.contains("`redirect NAME to OTHER`")
  })
}

test "the last redirect that could apply decides" with scenarios {
  with_tool(() => {
    older = "int f(int a);"
    newer = """
      int f(int a);
      int f_v1(int a);
      long f_v2(int a);
      """
    rules = """
      redirect f to f_v1
      redirect f to f_v2
      redirect f to f_v3
      redirect f_v2 to f_v1
      """
    expect run_with_policy("compare", older, newer, rules) == CommandResult {
      exit_code: 1,
      stdout: """
        1. function f: result changed type (new.h:3)
           function f
             via f()
             type of result: int (4 bytes) -> long (8 bytes)

        1 break from 1 root cause.
        Compared 1 function, 0 records and 0 enums.
        Left out: 0 private functions and 0 accepted breaks.
        Unused policy line 1: redirect f to f_v1
        Unused policy line 3: redirect f to f_v3
        Unused policy line 4: redirect f_v2 to f_v1

        """,
    }
  })
}

test "entries don't chain, in either order" {
  chain = each("redirect a to b\nredirect b to c", "redirect b to c\nredirect a to b")
  expect resolve("int a(void), b(void);", "\nint b(void);\nint c(void);", chain)
    == "b:3 c:3 a:2, used [1, 2]"
  expect resolve(three, "int c(void);", chain).starts_with("c:1 b:1, used")
}

test "entries lapse among functions that both releases have, and an earlier one then decides" {
  stale = each("redirect a to b\nredirect b to a", "redirect a to c", "redirect a to a")
  expect resolve(three, three, stale) == "a:1 b:2 c:3, used []"
  expect resolve(three, "{three}\nint d(void);", "redirect a to d\n{stale}")
    == "a:4 b:2 c:3 d:4, used [1]"
}

test "a redirect lapses once the old release's programs call the function itself" with scenarios {
  with_tool(() => {
    older = """
      int db_open(const char *path);
      int db_open_v1(const char *path);
      """
    newer = """
      int db_open(const char *path, int flags);
      int db_open_v1(const char *path);
      """
    rules = "redirect db_open to db_open_v1\nprivate *_v1\n"
    expect run_with_policy("compare", older, newer, rules) == CommandResult {
      exit_code: 1,
      stdout: """
        1. function db_open: its parameters changed (new.h:1)
           function db_open
             via db_open()
             parameters: (char *path) -> (char *path, int flags)

        1 break from 1 root cause.
        Compared 1 function, 0 records and 0 enums.
        Left out: 1 private function and 0 accepted breaks.
        Unused policy line 1: redirect db_open to db_open_v1

        """,
    }
  })
}

test "a redirect to a function that both releases have only applies if its own is gone"
    with scenarios {
  with_tool(() => {
    older = """
      struct o \{ int a; long b; };
      struct o_v1 \{ int a; };
      int db_open(struct o *x);
      int db_open_v1(struct o_v1 *x);
      void db_close(int fd);
      void db_end(int fd);
      """
    newer = """
      struct o \{ int a; long b; };
      struct o_v1 \{ int a; };
      int db_open(struct o *x);
      int db_open_v1(struct o_v1 *x);
      void db_close(int fd);
      /* Old programs that call db_end now get db_close. */
      """
    rules = "redirect db_open to db_open_v1\nredirect db_end to db_close\n"
    expect run_with_policy("compare", older, newer, rules) == CommandResult {
      stdout: """
        No breaks.
        Compared 4 functions, 2 records and 0 enums.
        Left out: 0 private functions and 0 accepted breaks.
        Unused policy line 1: redirect db_open to db_open_v1

        """,
    }
  })
}

test "a redirect lapses whether or not it would give a break, or the texts are the same"
    with scenarios {
  with_tool(() => {
    source = "int f(int a, int b);\nint f_v1(int a);\nint f_v2(int a, int b);\n"
    passed = """
      No breaks.
      Compared 3 functions, 0 records and 0 enums.
      Left out: 0 private functions and 0 accepted breaks.

      """

    expect run_with_policy("compare", source, source, "redirect f to f_v1")
      == CommandResult { stdout: "{passed}Unused policy line 1: redirect f to f_v1\n" }
    expect run_with_policy("accept", source, source, "redirect f to f_v1") == CommandResult {}
    expect run_with_policy("compare", source, source, "redirect f to f_v2")
      == CommandResult { stdout: "{passed}Unused policy line 1: redirect f to f_v2\n" }
    expect run_with_policy("compare", source, "{source}void g(void);", "redirect f to f_v1")
      == CommandResult { stdout: "{passed}Unused policy line 1: redirect f to f_v1\n" }
  })
}

// The ways in which a release may have a function, and whether programs can then link to it.
table Presence  | source: Str                             | is_system: Bool | has_symbol: Bool {
  missing       | ""                                      | false           | false
  own           | "int NAME(TYPE);"                       | false           | true
  labeled       | `int other_NAME(TYPE) __asm__("NAME");` | false           | true
  system        | "int NAME(TYPE);"                       | true            | true
  static        | "static int NAME(TYPE);"                | false           | false
  system_static | "static int NAME(TYPE);"                | true            | false
}

fn Presence.declare(self, name: Str, type: Str) -> Text {
  declaration = @source.replace("NAME", name).replace("TYPE", type)
  if @is_system { "\n{system_header}{declaration}\n{own_header}" } else { declaration }
}

test "a function is compared with whichever one the old release's programs will call"
    with scenarios {
  with_tool(() => {
    (old_target, new_function) = (each(Presence.all), each(Presence.all))
    older = "int f(char); {old_target.declare("f_v1", "short")}"
    newer = "int f_v1(short); {new_function.declare("f", "long")}"
    rules = "redirect f to f_v1\npublic f\n{each("", "private f_v1")}"
    ran = run_with_policy("compare", older, newer, rules)

    is_stale = old_target.has_symbol and new_function.has_symbol
    called = if is_stale { "long (8 bytes)" } else { "short (2 bytes)" }
    expect read_report(ran.stdout).breaks.map(found => found.change)
      == ["type of parameter 1: char (1 byte) -> {called}"]
    expect ran.stdout.contains("Unused policy line 1:") == is_stale
  })
}

// A release in which each redirected function is declared as its target is, on the target's line.
fn with_targets(public: Library, whole: Library, targets: Map<Text, (Int, Int)>) -> Text {
  var others = copy public
  for edit declaration in others.declarations {
    if targets.has(declaration.name) { declaration.definition = :nothing }
  }

  var lines: List<Text> = others.source().lines().map(line => "{line}")
  for name, (_, m) in targets {
    var renamed = copy whole
    renamed.declarations[m].name = name
    lines[m + 1].add(renamed.source().lines()[m + 1])
  }

  lines.map(line => "{own_header}{line}\n").join("")
}

test "redirects give the report that declaring each target by the old name would" (seed: u64)
    with scenarios {
  with_tool(() => {
    var generator = Generator.new(seed)
    var older = generator.library()
    newer = edited(older, edit generator, generator.below(16)).0

    // Most entries would lapse, unless the new release has a function that the old one lacks.
    older.declarations[older.declarations.size - 1].definition = :nothing
    drawn = draw_policy(older, newer, edit generator)
    (entries, targets) = draw_redirects(drawn.older, older, newer, edit generator)
    old_source = with_system_lines(older, drawn.system)
    new_source = with_system_lines(newer, drawn.system)
    rules = (entries + drawn.entries).map(entry => "{entry}\n").join("")
    ran = run_with_policy("compare", old_source, new_source, rules)

    public_source = with_system_lines(drawn.older, Set())
    plain = compare_texts(public_source, with_targets(drawn.newer, newer, targets))
    if plain.exit_code == 2 {
      expect (ran.exit_code, ran.stdout) == (2, "") and ran.stderr.starts_with(no_functions)
      return
    }

    left_out = drawn.private_count.with_noun("private function", "private functions")
    var stdout = "{plain.stdout}Left out: {left_out} and 0 accepted breaks.\n"
    for at, entry in entries {
      if targets.any((_, target) => target.0 == at) { continue }
      stdout.add("Unused policy line {at + 1}: {entry}\n")
    }

    expect ran == CommandResult { ..plain, stdout }
    accepted = rules + run_with_policy("accept", old_source, new_source, rules).stdout
    expect run_with_policy("compare", old_source, new_source, accepted).exit_code == 0
    expect run_with_policy("accept", new_source, new_source, rules).stdout == ""
  })
}
