// These tests run the real main on a simulated machine.
import server/scenarios { CommandResult, run_command, write_file }
import ./checking { Printed, read_report }
import ./drawing { draw_policy, draw_redirects, with_system_lines }
import ./model/editing { edited }
import ./model/generating { Generator }
import ./model/library { Library }

pub fn with_tool(scene: fn()) { scenarios.run(main, autostart: false, files: [], scene) }

pub fn compare_texts(old_source: Str, new_source: Str) -> CommandResult {
  write_file("old.h", old_source)
  write_file("new.h", new_source)
  run_command("compare old.h new.h")
}

pub fn run_with_policy(
  command: Str,
  old_source: Str,
  new_source: Str,
  rules: Str,
) -> CommandResult {
  write_file("old.h", old_source)
  write_file("new.h", new_source)
  write_file("abi.policy", rules)
  run_command("{command} old.h new.h --policy abi.policy")
}

pub const no_functions = "abicheck: old.h: no public functions"

test "layout lists each type that's defined" with scenarios {
  with_tool(() => {
    write_file(
      "a.h",
      "struct hidden; typedef struct \{ char tag; struct hidden *items[2]; } box; enum e \{ A = 3 };",
    )
    expect run_command("layout a.h") == CommandResult {
      stdout: """
        struct box: 24 bytes, aligned to 8
          passed as MEMORY
          tag: char, at 0
          items: struct hidden *[2], at 8
        enum e: 4 bytes
          A = 3

        """,
    }
  })
}

test "input that can't be used exits with 2, and says where" with scenarios {
  with_tool(() => {
    write_file("a.h", "\nint f(thing);;\nthing g(void);")
    expect run_command("layout a.h") == CommandResult {
      exit_code: 2,
      stderr: "abicheck: a.h:2: expected a type, but found 'thing'\n",
    }

    expect run_command("layout b.h")
      == CommandResult { exit_code: 2, stderr: "abicheck: b.h: no such file or folder\n" }
    expect run_command("layout").exit_code == 2
  })
}

test "compare exits with 0 if nothing breaks, and says what it compared" with scenarios {
  with_tool(() => {
    source = "struct size \{ int w, h; }; struct window *open(struct size);"
    expect compare_texts(source, source) == CommandResult {
      stdout: """
        No breaks.
        Compared 1 function, 1 record and 0 enums.
        Held only by handle, and free to change: struct window.

        """,
    }
  })
}

test "compare exits with 1 if a signature breaks" with scenarios {
  with_tool(() => {
    older = "void on_key(void (*handler)(char key));\nvoid beep(void);"
    expect compare_texts(older, "\nvoid on_key(void (*handler)(int key));") == CommandResult {
      exit_code: 1,
      stdout: """
        1. callback void (char): parameter key changed type (new.h:2)
           callback void (char)
             via on_key() > parameter handler: void (*)(char)
             type of parameter key: char (1 byte) -> int (4 bytes)

        2. function beep was removed (old.h:2)
           function beep
             via beep()
             signature: void (void) -> absent

        2 breaks from 2 root causes.
        Compared 2 functions, 0 records and 0 enums.

        """,
    }
  })
}

test "an old release with no public function is refused" with scenarios {
  with_tool(() => {
    older = each("", "struct point \{ int x; };\nstatic inline int one(void) \{ return 1; }\n")
    newer = each(older, "struct point \{ long x; };\nint two(void);\n")
    expect compare_texts(older, newer)
      == CommandResult { exit_code: 2, stderr: "{no_functions}, so there's nothing to compare\n" }
  })
}

test "an old release that's all system headers is refused, with a way out" with scenarios {
  with_tool(() => {
    older = """
      # 1 "z.c"
      # 1 "include/z.h" 1 3 4
      struct stream \{ int avail; };
      int inflate(struct stream *s);
      # 2 "z.c" 2

      """

    expect compare_texts(older, "struct stream \{ long avail; };\nint inflate(struct stream *s);\n")
      == CommandResult {
        exit_code: 2,
        stderr: "{no_functions}, since those in system headers don't count. To count the library's"
          + " own, copy its headers to another folder, and name that with -I when you run `cc -E`\n",
      }
  })
}

test "a file that can't be used is reported before a lack of functions" with scenarios {
  with_tool(() => {
    expect compare_texts("", "thing g(void);") == CommandResult {
      exit_code: 2,
      stderr: "abicheck: new.h:1: expected a type, but found 'thing'\n",
    }

    expect run_command("compare old.h gone.h")
      == CommandResult { exit_code: 2, stderr: "abicheck: gone.h: no such file or folder\n" }
  })
}

test "a new release with no public function has removed each old one" with scenarios {
  with_tool(() => {
    expect compare_texts("int one(void);\n", "struct point \{ int x; };\n") == CommandResult {
      exit_code: 1,
      stdout: """
        1. function one was removed (old.h:1)
           function one
             via one()
             signature: int (void) -> absent

        1 break from 1 root cause.
        Compared 1 function, 0 records and 0 enums.

        """,
    }
  })
}

test "a release is refused just if none of its functions is public" with scenarios {
  with_tool(() => {
    no_function: List<Text> = ["", "extern int (*hook)(void);", "typedef int call(void);"]
    own = each(no_function + ["static int hidden(void);", "int shown(void);"])
    theirs = each(no_function + ["static int helper(void);", "int puts(const char *);"])
    source = "# 1 \"sys.h\" 1 3\n{theirs}\n# 2 \"lib.h\" 2\n{own}\n"
    ran = compare_texts(source, source)
    if own == "int shown(void);" {
      expect ran
        == CommandResult { stdout: "No breaks.\nCompared 1 function, 0 records and 0 enums.\n" }
    } else {
      expect (ran.exit_code, ran.stdout, ran.stderr.lines().size) == (2, "", 1)
      expect ran.stderr.starts_with(no_functions)
      expect ran.stderr.contains("system headers") == not no_function.has(theirs)
    }
  })
}

test "a private function isn't counted, and starts no chain" with scenarios {
  with_tool(() => {
    older = """
      struct cache \{ int hits; };
      struct item \{ int id; };
      struct box \{ struct item *first; };
      void _lib_flush(struct cache *c, struct item *i);
      void _lib_trace(int level);
      void _lib_free(int slot);
      void lib_open(struct box *b);
      """

    newer = """
      struct cache \{ int hits, misses; };
      struct item \{ int id, kind; };
      struct box \{ struct item *first; };
      void _lib_flush(struct cache *c, struct item *i);
      void lib_open(struct box *b);
      """

    rules = """
      # Internals

      public _lib_trace
        private _lib_*\r
      public *_free*
      private test_*
      """

    expect run_with_policy("compare", older, newer, rules) == CommandResult {
      exit_code: 1,
      stdout: """
        1. struct item: field kind was added (new.h:2)
           struct item, which callers allocate
             via lib_open() > parameter b: struct box * > field first: struct item *
             offset of kind: absent -> 4
             size: 4 -> 8

        2. function _lib_free was removed (old.h:6)
           function _lib_free
             via _lib_free()
             signature: void (int) -> absent

        3 breaks from 2 root causes.
        Compared 2 functions, 2 records and 0 enums.
        Left out: 2 private functions and 0 accepted breaks.
        Unused policy line 6: private test_*

        """,
    }
  })
}

test "an empty policy only adds a line that says what was left out" with scenarios {
  with_tool(() => {
    (older, newer) = ("int f(void);", each("int f(void);", "long f(void);"))
    plain = compare_texts(older, newer)
    stdout = "{plain.stdout}Left out: 0 private functions and 0 accepted breaks.\n"
    expect run_with_policy("compare", older, newer, "") == CommandResult { ..plain, stdout }
  })
}

test "a bad policy is reported after the releases, and before a lack of functions" with scenarios {
  with_tool(() => {
    command = each("compare", "accept")
    (source, bad_policy) = ("int lib_open(void);\n", "private *\nprivate lib_open lib_close\n")
    for older in [source, ""] {
      ran = run_with_policy(command, older, source, bad_policy)
      expect (ran.exit_code, ran.stdout) == (2, "")
      expect ran.stderr.starts_with("abicheck: abi.policy:2: expected `private PATTERN`")
      expect run_command("{command} old.h new.h --policy gone")
        == CommandResult { exit_code: 2, stderr: "abicheck: gone: no such file or folder\n" }
    }

    refused = CommandResult {
      exit_code: 2,
      stderr: "abicheck: new.h:1: expected a type, but found 'thing'\n",
    }

    expect run_with_policy(command, source, "thing g(void);", bad_policy) == refused
    expect run_command("{command} old.h new.h --policy gone") == refused
    expect run_with_policy(command, source, source, "private *\n")
      == CommandResult { exit_code: 2, stderr: "{no_functions}, so there's nothing to compare\n" }
  })
}

test "public brings in functions of system headers, but not static ones" with scenarios {
  with_tool(() => {
    older = """
      # 1 "stdio.h" 1 3 4
      int puts(const char *s);
      # 1 "zip.h" 1 3 4
      int zip_open(int mode);
      int zip_close(int fd);
      int zip_debug(void);
      static int zip_helper(void) \{ return 0; }
      """

    newer = """
      # 1 "zip.h" 1 3 4
      int zip_open(long mode);
      int zip_close(int fd);
      """

    rules = """
      public zip_*
      private zip_debug
      public zip_helper
      """

    expect run_with_policy("compare", older, newer, rules) == CommandResult {
      exit_code: 1,
      stdout: """
        1. function zip_open: parameter mode changed type (new.h:2)
           function zip_open
             via zip_open()
             type of parameter mode: int (4 bytes) -> long (8 bytes)

        1 break from 1 root cause.
        Compared 2 functions, 0 records and 0 enums.
        Left out: 0 private functions and 0 accepted breaks.
        Unused policy line 3: public zip_helper

        """,
    }
  })
}

test "a system header's declarations only have to agree if they're brought in" with scenarios {
  with_tool(() => {
    older = "int f(void);\n# 1 \"sys.h\" 1 3\nint g(int);\n"
    newer = "{older}int g(long);\n"
    expect compare_texts(older, newer).exit_code == 0
    expect run_with_policy("compare", older, newer, "public *\nprivate g").exit_code == 0
    expect run_with_policy("compare", older, newer, "public g") == CommandResult {
      exit_code: 2,
      stderr: "abicheck: new.h:4: g was already declared with another type\n",
    }
  })
}

test "a policy marks a handle, and only public functions overrule it" with scenarios {
  with_tool(() => {
    older = """
      typedef struct \{ int fd; } conn;
      struct token \{ int id; };
      void conn_copy(conn c);
      void conn_send(conn *c, struct token t);
      """

    newer = """
      typedef struct \{ int fd; long sent; } conn;
      struct token \{ int id, age; };
      void conn_copy(conn c);
      void conn_send(conn *c, struct token t);
      """

    rules = """
      opaque struct conn
      opaque struct token
      opaque union token
      private conn_copy
      """

    expect run_with_policy("compare", older, newer, rules) == CommandResult {
      exit_code: 1,
      stdout: """
        1. struct token: field age was added (new.h:2)
           struct token, which is marked opaque, but which callers pass or receive by value
             via conn_send() > parameter t: struct token
             offset of age: absent -> 4
             size: 4 -> 8

        2 breaks from 1 root cause.
        Compared 1 function, 1 record and 0 enums.
        Held only by handle, and free to change: struct conn.
        Left out: 1 private function and 0 accepted breaks.
        Unused policy line 3: opaque union token

        """,
    }
  })
}

test "a policy's mark doesn't let a void pointer become a pointer to that record" with scenarios {
  with_tool(() => {
    (record, mark) = ("struct conn \{ int fd; };", each("", "opaque "))
    older = "{record} void send(void *c);"
    ran = run_with_policy(
      "compare",
      older,
      "{mark}{record} void send(struct conn *c);",
      "opaque struct conn",
    )
    expect ran.exit_code == if mark.is_empty() { 1 } else { 0 }
  })
}

test "a policy marks a handle that's only named by a typedef of its pointer" with scenarios {
  with_tool(() => {
    kind = each("struct", "union")
    older = "typedef {kind} \{ int fd; } *session;\nvoid hang_up(session s);\n"
    newer = older.replace("int fd;", "long id; int fd;")
    expect run_with_policy("compare", older, newer, "opaque {kind} session\n") == CommandResult {
      stdout: """
        No breaks.
        Compared 1 function, 0 records and 0 enums.
        Held only by handle, and free to change: {kind} session.
        Left out: 0 private functions and 0 accepted breaks.

        """,
    }
  })
}

test "such a handle can't be swapped for another, or change if it's held by value" with scenarios {
  with_tool(() => {
    older = "typedef struct \{ int x; } *a, value; typedef struct \{ int x; } *b; void f(a, value);"
    newer = older.replace("f(a", "f(b").replace("int x", "float x")
    ran = run_with_policy("accept", older, newer, "opaque struct a\nopaque struct b")
    expect ran.stdout.lines().filter(line => not line.starts_with("#")) == [
      "accept struct a: type of field x: int -> float",
      "accept function f: register classes of parameter 2: INTEGER -> SSE",
      "accept function f: type of parameter 1: struct a * -> struct b *",
    ]
  })
}

test "an entry for such a handle does nothing if only the new release has it" with scenarios {
  with_tool(() => {
    (older, newer) =
      ("void f(void *s);", "typedef struct \{ int fd; } *session; void f(session s);")
    plain = run_with_policy("compare", older, newer, "")
    expect plain.stdout.contains("void * -> unnamed struct *")
    expect run_with_policy("compare", older, newer, "opaque struct session") == CommandResult {
      exit_code: 1,
      stdout: "{plain.stdout}Unused policy line 1: opaque struct session\n",
    }
  })
}

test "a policy gives the report that editing the releases would" (seed: u64) with scenarios {
  with_tool(() => {
    var generator = Generator.new(seed)
    older = generator.library()
    newer = edited(older, edit generator, generator.below(16)).0
    drawn = draw_policy(older, newer, edit generator)
    ran = run_with_policy(
      "compare",
      with_system_lines(older, drawn.system),
      with_system_lines(newer, drawn.system),
      drawn.entries.join("\n"),
    )

    plain =
      compare_texts(with_system_lines(drawn.older, Set()), with_system_lines(drawn.newer, Set()))
    if plain.exit_code == 2 {
      expect (ran.exit_code, ran.stdout) == (2, "") and ran.stderr.starts_with(no_functions)
    } else {
      left_out = drawn.private_count.with_noun("private function", "private functions")
      stdout = "{plain.stdout}Left out: {left_out} and 0 accepted breaks.\n"
      expect ran == CommandResult { ..plain, stdout }
    }
  })
}

test "a redirected function is compared with the version that was kept" with scenarios {
  with_tool(() => {
    older = """
      struct options \{ int mode; };
      int db_open(const char *path, struct options *how);
      """
    newer = """
      struct options \{ long limit; int mode; };
      struct options_v1 \{ int mode; };
      int db_open(const char *path, struct options *how, int flags);
      int db_open_v1(const char *path, struct options_v1 *how);
      """
    rules = "redirect db_open to db_open_v1"
    expect run_with_policy("compare", older, newer, rules) == CommandResult {
      stdout: """
        No breaks.
        Compared 1 function, 1 record and 0 enums.
        Left out: 0 private functions and 0 accepted breaks.

        """,
    }
  })
}

test "a redirected function's breaks have its old name and their real lines" with scenarios {
  with_tool(() => {
    older = """
      struct options \{ int mode; };
      int db_open(struct options *how, int flags);
      """
    newer = """
      struct options \{ int mode; int limit; };
      void db_start(void);
      int db_open_v1(struct options *how, long flags);
      """
    rules = "redirect db_open to db_open_v1"
    expect run_with_policy("compare", older, newer, rules) == CommandResult {
      exit_code: 1,
      stdout: """
        1. struct options: field limit was added (new.h:1)
           struct options, which callers allocate
             via db_open() > parameter how: struct options *
             offset of limit: absent -> 4
             size: 4 -> 8

        2. function db_open: parameter flags changed type (new.h:3)
           function db_open
             via db_open()
             type of parameter flags: int (4 bytes) -> long (8 bytes)

        3 breaks from 2 root causes.
        Compared 1 function, 1 record and 0 enums.
        Left out: 0 private functions and 0 accepted breaks.

        """,
    }

    expect run_with_policy("accept", older, newer, "{rules}\naccept struct options: size: 4 -> 8")
      == CommandResult {
        stdout: """
          # struct options: field limit was added
          accept struct options: offset of limit: absent -> 4
          # function db_open: parameter flags changed type
          accept function db_open: type of parameter flags: int (4 bytes) -> long (8 bytes)

          """,
      }
  })
}

test "a function may be redirected to a private one" with scenarios {
  with_tool(() => {
    older = """
      int f(int a);
      void _log(int level);
      """
    newer = """
      int f(int a, int b);
      int _f_v1(int a);
      """
    rules = """
      redirect f to _f_v1
      private _*
      """
    expect run_with_policy("compare", older, newer, rules) == CommandResult {
      stdout: """
        No breaks.
        Compared 1 function, 0 records and 0 enums.
        Left out: 1 private function and 0 accepted breaks.

        """,
    }
  })
}

test "a redirect needs an old public function and a new one that isn't static" with scenarios {
  with_tool(() => {
    older = """
      int f(int a);
      void _log(int level);
      """
    newer = """
      int f(int a, int b);
      static int f_v1(int a);
      int f_v2(int a);
      void log_v1(int level);
      """
    rules = """
      private _*
      redirect f to f_v0
      redirect f to f_v1
      redirect f* to f_v2
      redirect _log to log_v1
      """
    expect run_with_policy("compare", older, newer, rules) == CommandResult {
      exit_code: 1,
      stdout: """
        1. function f: its parameters changed (new.h:1)
           function f
             via f()
             parameters: (int a) -> (int a, int b)

        1 break from 1 root cause.
        Compared 1 function, 0 records and 0 enums.
        Left out: 1 private function and 0 accepted breaks.
        Unused policy line 2: redirect f to f_v0
        Unused policy line 3: redirect f to f_v1
        Unused policy line 4: redirect f* to f_v2
        Unused policy line 5: redirect _log to log_v1

        """,
    }
  })
}

test "the last redirect that could apply decides" with scenarios {
  with_tool(() => {
    older = "int f(int a);"
    newer = """
      int f(int a);
      int f_v1(int a);
      long f_v2(int a);
      """
    rules = """
      redirect f to f_v1
      redirect f to f_v2
      redirect f to f_v3
      redirect f_v2 to f_v1
      """
    expect run_with_policy("compare", older, newer, rules) == CommandResult {
      exit_code: 1,
      stdout: """
        1. function f: result changed type (new.h:3)
           function f
             via f()
             type of result: int (4 bytes) -> long (8 bytes)

        1 break from 1 root cause.
        Compared 1 function, 0 records and 0 enums.
        Left out: 0 private functions and 0 accepted breaks.
        Unused policy line 1: redirect f to f_v1
        Unused policy line 3: redirect f to f_v3
        Unused policy line 4: redirect f_v2 to f_v1

        """,
    }
  })
}

test "a redirect of any other form is refused" with scenarios {
  with_tool(() => {
    rules = "# The word \"to\" is missing.\nredirect f f_v1\n"
    ran = run_with_policy("compare", "int f(int a);\n", "int f_v1(int a);\n", rules)
    expect (ran.exit_code, ran.stdout) == (2, "")
    expect ran.stderr.starts_with("abicheck: abi.policy:2: ")
    expect ran.stderr.contains("`redirect NAME to OTHER`")
  })
}

test "a kept copy of an enum doesn't excuse giving its old names other values" with scenarios {
  with_tool(() => {
    older = "enum mode \{ READ, WRITE }; void f(enum mode);"
    kept = "enum mode_v1 \{ READ_V1, WRITE_V1 }; void f_v1(enum mode_v1);"
    rules = "redirect f to f_v1"
    expect run_with_policy(
      "compare",
      older,
      "enum mode \{ READ, WRITE, SYNC }; {kept}",
      rules,
    ).exit_code == 0
    ran = run_with_policy("compare", older, "enum mode \{ READ, SYNC, WRITE }; {kept}", rules)
    expect read_report(ran.stdout).breaks.map(found => found.change) == ["value of WRITE: 1 -> 2"]
  })
}

test "a redirect lapses whether or not it would give a break, or the texts are the same"
    with scenarios {
  with_tool(() => {
    source = "int f(int a, int b);\nint f_v1(int a);\nint f_v2(int a, int b);\n"
    passed = """
      No breaks.
      Compared 3 functions, 0 records and 0 enums.
      Left out: 0 private functions and 0 accepted breaks.

      """

    expect run_with_policy("compare", source, source, "redirect f to f_v1")
      == CommandResult { stdout: "{passed}Unused policy line 1: redirect f to f_v1\n" }
    expect run_with_policy("accept", source, source, "redirect f to f_v1") == CommandResult {}
    expect run_with_policy("compare", source, source, "redirect f to f_v2")
      == CommandResult { stdout: "{passed}Unused policy line 1: redirect f to f_v2\n" }
    expect run_with_policy("compare", source, "{source}void g(void);", "redirect f to f_v1")
      == CommandResult { stdout: "{passed}Unused policy line 1: redirect f to f_v1\n" }
  })
}

test "a target's declarations only have to agree if its entry decides" with scenarios {
  with_tool(() => {
    (older, newer) = ("int f(int);", "int h(int);\n# 1 \"sys.h\" 1 3\nint g(int);\nint g(long);\n")
    expect run_with_policy("compare", older, newer, "redirect f to g\nredirect f to h").exit_code
      == 0
    expect run_with_policy("compare", older, newer, "redirect f to h\nredirect f to g")
      == CommandResult {
        exit_code: 2,
        stderr: "abicheck: new.h:4: g was already declared with another type\n",
      }
  })
}

// A release in which each redirected function is declared as its target is, on the target's line.
fn with_targets(public: Library, whole: Library, targets: Map<Text, (Int, Int)>) -> Text {
  var others = copy public
  for edit declaration in others.declarations {
    if targets.has(declaration.name) { declaration.definition = :nothing }
  }

  var lines: List<Text> = others.source().lines().map(line => "{line}")
  for name, (_, m) in targets {
    var renamed = copy whole
    renamed.declarations[m].name = name
    lines[m + 1].add(renamed.source().lines()[m + 1])
  }

  lines.map(line => "# 1 \"lib.h\"\n{line}\n").join("")
}

test "redirects give the report that declaring each target by the old name would" (seed: u64)
    with scenarios {
  with_tool(() => {
    var generator = Generator.new(seed)
    var older = generator.library()
    newer = edited(older, edit generator, generator.below(16)).0

    // Most entries would lapse, unless the new release has a function that the old one lacks.
    older.declarations[older.declarations.size - 1].definition = :nothing
    drawn = draw_policy(older, newer, edit generator)
    (entries, targets) = draw_redirects(drawn.older, older, newer, edit generator)
    old_source = with_system_lines(older, drawn.system)
    new_source = with_system_lines(newer, drawn.system)
    rules = (entries + drawn.entries).map(entry => "{entry}\n").join("")
    ran = run_with_policy("compare", old_source, new_source, rules)

    public_source = with_system_lines(drawn.older, Set())
    plain = compare_texts(public_source, with_targets(drawn.newer, newer, targets))
    if plain.exit_code == 2 {
      expect (ran.exit_code, ran.stdout) == (2, "") and ran.stderr.starts_with(no_functions)
      return
    }

    left_out = drawn.private_count.with_noun("private function", "private functions")
    var stdout = "{plain.stdout}Left out: {left_out} and 0 accepted breaks.\n"
    for at, entry in entries {
      if targets.any((_, target) => target.0 == at) { continue }
      stdout.add("Unused policy line {at + 1}: {entry}\n")
    }

    expect ran == CommandResult { ..plain, stdout }
    accepted = rules + run_with_policy("accept", old_source, new_source, rules).stdout
    expect run_with_policy("compare", old_source, new_source, accepted).exit_code == 0
    expect run_with_policy("accept", new_source, new_source, rules).stdout == ""
  })
}

test "a redirect lapses once the old release's programs call the function itself" with scenarios {
  with_tool(() => {
    older = """
      int db_open(const char *path);
      int db_open_v1(const char *path);
      """
    newer = """
      int db_open(const char *path, int flags);
      int db_open_v1(const char *path);
      """
    rules = "redirect db_open to db_open_v1\nprivate *_v1\n"
    expect run_with_policy("compare", older, newer, rules) == CommandResult {
      exit_code: 1,
      stdout: """
        1. function db_open: its parameters changed (new.h:1)
           function db_open
             via db_open()
             parameters: (char *path) -> (char *path, int flags)

        1 break from 1 root cause.
        Compared 1 function, 0 records and 0 enums.
        Left out: 1 private function and 0 accepted breaks.
        Unused policy line 1: redirect db_open to db_open_v1

        """,
    }
  })
}

test "a redirect to a function that both releases have only applies if its own is gone"
    with scenarios {
  with_tool(() => {
    older = """
      struct o \{ int a; long b; };
      struct o_v1 \{ int a; };
      int db_open(struct o *x);
      int db_open_v1(struct o_v1 *x);
      void db_close(int fd);
      void db_end(int fd);
      """
    newer = """
      struct o \{ int a; long b; };
      struct o_v1 \{ int a; };
      int db_open(struct o *x);
      int db_open_v1(struct o_v1 *x);
      void db_close(int fd);
      /* Old programs that call db_end now get db_close. */
      """
    rules = "redirect db_open to db_open_v1\nredirect db_end to db_close\n"
    expect run_with_policy("compare", older, newer, rules) == CommandResult {
      stdout: """
        No breaks.
        Compared 4 functions, 2 records and 0 enums.
        Left out: 0 private functions and 0 accepted breaks.
        Unused policy line 1: redirect db_open to db_open_v1

        """,
    }
  })
}

test "other comments and spacing give no findings, whatever the policy" (seed: u64) with scenarios {
  with_tool(() => {
    var generator = Generator.new(seed)
    library = generator.library()
    drawn = draw_policy(library, library, edit generator)
    rules =
      (draw_redirects(drawn.older, library, library, edit generator).0 + drawn.entries).join("\n")
    source = with_system_lines(library, drawn.system)
    respaced = source.replace(";", [" ;", ";\n\n", "; /* why */"][generator.below(3)])
    for (older, newer) in [(source, respaced), (respaced, source)] {
      ran = run_with_policy("compare", older, newer, rules)
      expect ran.stdout.starts_with("No breaks.") or ran.stderr.starts_with(no_functions)
    }
  })
}

// The ways in which a release may have a function, and whether programs can then link to it.
table Presence  | source: Str                             | has_symbol: Bool {
  missing       | ""                                      | false
  own           | "int NAME(TYPE);"                       | true
  labeled       | `int other_NAME(TYPE) __asm__("NAME");` | true
  system        | "\n# 1 \"sys.h\" 1 3\nint NAME(TYPE);\n# 2 \"lib.h\" 2\n" | true
  static        | "static int NAME(TYPE);"                | false
  system_static | "\n# 1 \"sys.h\" 1 3\nstatic int NAME(TYPE);\n# 2 \"lib.h\" 2\n" | false
}

fn Presence.declare(self, name: Str, type: Str) -> Text {
  @source.replace("NAME", name).replace("TYPE", type)
}

test "a function is compared with whichever one the old release's programs will call"
    with scenarios {
  with_tool(() => {
    (old_target, new_function) = (each(Presence.all), each(Presence.all))
    older = "int f(char); {old_target.declare("f_v1", "short")}"
    newer = "int f_v1(short); {new_function.declare("f", "long")}"
    rules = "redirect f to f_v1\npublic f\n{each("", "private f_v1")}"
    ran = run_with_policy("compare", older, newer, rules)

    is_stale = old_target.has_symbol and new_function.has_symbol
    called = if is_stale { "long (8 bytes)" } else { "short (2 bytes)" }
    expect read_report(ran.stdout).breaks.map(found => found.change)
      == ["type of parameter 1: char (1 byte) -> {called}"]
    expect ran.stdout.contains("Unused policy line 1:") == is_stale
  })
}

test "a function is the library's even if a system header's macro declared it" with scenarios {
  with_tool(() => {
    older = """
      # 0 "lib.h"
      # 0 "<built-in>"
      # 0 "<command-line>"
      # 1 "lib.h"
      # 1 "sys/declare.h" 1 3 4


      # 2 "sys/declare.h" 3 4
      int system_call(int n);
      # 2 "lib.h" 2

      # 2 "lib.h"
      struct ticket \{ int id; };

      # 3 "lib.h" 3 4
      void free_ticket(struct
      # 3 "lib.h"
      ticket
      # 3 "lib.h" 3 4
      *p);

      # 4 "lib.h"
      int version(void);
      """
    newer = """
      # 0 "lib.h"
      # 0 "<built-in>"
      # 0 "<command-line>"
      # 1 "lib.h"
      # 1 "sys/declare.h" 1 3 4


      # 2 "sys/declare.h" 3 4
      int system_call(int n);
      # 2 "lib.h" 2

      # 2 "lib.h"
      struct ticket \{ int kind; int id; };

      # 3 "lib.h" 3 4
      void free_ticket(struct
      # 3 "lib.h"
      ticket
      # 3 "lib.h" 3 4
      *p);

      # 4 "lib.h"
      int version(void);
      """
    expect compare_texts(older, newer) == CommandResult {
      exit_code: 1,
      stdout: """
        1. struct ticket: field kind was added (new.h:13)
           struct ticket, which callers allocate
             via free_ticket() > parameter p: struct ticket *
             offset of kind: absent -> 0
             offset of id: 0 -> 4
             size: 4 -> 8

        3 breaks from 1 root cause.
        Compared 2 functions, 1 record and 0 enums.

        """,
    }
  })
}

test "GCC's short spellings, nested attributes and variable lengths are read" with scenarios {
  with_tool(() => {
    older = """
      typedef void *(__attribute__((alloc_size(1))) *alloc_fn)(unsigned long size);
      void set_alloc(alloc_fn f);
      void on_error(void (*handler)(void) __attribute((noreturn)));
      void decode(int n, const char in[(n)], int *m, char out[(*m)]);
      void hex(int n, char out[2 * n]);
      int wide(int c) __asm("wide64");
      """
    newer = """
      typedef void *(__attribute__((alloc_size(1))) *alloc_fn)(unsigned long size);
      void set_alloc(alloc_fn f);
      void on_error(void (*handler)(void) __attribute((noreturn)));
      void decode(int n, const char in[(n)], int *m, char out[(*m)]);
      void hex(int n, char out[3 * n]);
      int wide(long c) __asm("wide64");
      """
    expect compare_texts(older, newer) == CommandResult {
      exit_code: 1,
      stdout: """
        1. function wide64: parameter c changed type (new.h:6)
           function wide64
             via wide64()
             type of parameter c: int (4 bytes) -> long (8 bytes)

        1 break from 1 root cause.
        Compared 5 functions, 0 records and 0 enums.

        """,
    }
  })
}
