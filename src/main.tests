// These tests run the real main on a simulated machine.
import server/scenarios { CommandResult, run_command, write_file }
import ./drawing { draw_policy, draw_redirects, with_system_lines }
import ./model/editing { edited }
import ./model/generating { Generator }

pub fn with_tool(scene: fn()) { scenarios.run(main, autostart: false, files: [], scene) }

pub fn compare_texts(old_source: Str, new_source: Str) -> CommandResult {
  write_file("old.h", old_source)
  write_file("new.h", new_source)
  run_command("compare old.h new.h")
}

pub fn run_with_policy(
  command: Str,
  old_source: Str,
  new_source: Str,
  rules: Str,
) -> CommandResult {
  write_file("old.h", old_source)
  write_file("new.h", new_source)
  write_file("abi.policy", rules)
  run_command("{command} old.h new.h --policy abi.policy")
}

pub const no_functions = "abicheck: old.h: no public functions"

test "layout lists each type that's defined" with scenarios {
  with_tool(() => {
    write_file(
      "a.h",
      "struct hidden; typedef struct \{ char tag; struct hidden *items[2]; } box; enum e \{ A = 3 };",
    )
    expect run_command("layout a.h") == CommandResult {
      stdout: """
        struct box: 24 bytes, aligned to 8
          passed as MEMORY
          tag: char, at 0
          items: struct hidden *[2], at 8
        enum e: 4 bytes
          A = 3

        """,
    }
  })
}

test "input that can't be used exits with 2, and says where" with scenarios {
  with_tool(() => {
    write_file("a.h", "\nint f(thing);;\nthing g(void);")
    expect run_command("layout a.h") == CommandResult {
      exit_code: 2,
      stderr: "abicheck: a.h:2: expected a type, but found 'thing'\n",
    }

    expect run_command("layout b.h")
      == CommandResult { exit_code: 2, stderr: "abicheck: b.h: no such file or folder\n" }
    expect run_command("layout").exit_code == 2
  })
}

test "compare exits with 0 if nothing breaks, and says what it compared" with scenarios {
  with_tool(() => {
    source = "struct size \{ int w, h; }; struct window *open(struct size);"
    expect compare_texts(source, source) == CommandResult {
      stdout: """
        No breaks.
        Compared 1 function, 1 record and 0 enums.
        Held only by handle, and free to change: struct window.

        """,
    }
  })
}

test "compare exits with 1 if a signature breaks" with scenarios {
  with_tool(() => {
    older = "void on_key(void (*handler)(char key));\nvoid beep(void);"
    expect compare_texts(older, "\nvoid on_key(void (*handler)(int key));") == CommandResult {
      exit_code: 1,
      stdout: """
        1. callback void (char): parameter key changed type (new.h:2)
           callback void (char)
             via on_key() > parameter handler: void (*)(char)
             type of parameter key: char (1 byte) -> int (4 bytes)

        2. function beep was removed (old.h:2)
           function beep
             via beep()
             signature: void (void) -> absent

        2 breaks from 2 root causes.
        Compared 2 functions, 0 records and 0 enums.

        """,
    }
  })
}

test "an old release with no public function is refused" with scenarios {
  with_tool(() => {
    older = each("", "struct point \{ int x; };\nstatic inline int one(void) \{ return 1; }\n")
    newer = each(older, "struct point \{ long x; };\nint two(void);\n")
    expect compare_texts(older, newer)
      == CommandResult { exit_code: 2, stderr: "{no_functions}, so there's nothing to compare\n" }
  })
}

test "an old release that's all system headers is refused, with a way out" with scenarios {
  with_tool(() => {
    older = """
      # 1 "z.c"
      # 1 "include/z.h" 1 3 4
      struct stream \{ int avail; };
      int inflate(struct stream *s);
      # 2 "z.c" 2

      """

    expect compare_texts(older, "struct stream \{ long avail; };\nint inflate(struct stream *s);\n")
      == CommandResult {
        exit_code: 2,
        stderr: "{no_functions}, since those in system headers don't count. To count the library's"
          + " own, copy its headers to another folder, and name that with -I when you run `cc -E`\n",
      }
  })
}

test "a file that can't be used is reported before a lack of functions" with scenarios {
  with_tool(() => {
    expect compare_texts("", "thing g(void);") == CommandResult {
      exit_code: 2,
      stderr: "abicheck: new.h:1: expected a type, but found 'thing'\n",
    }

    expect run_command("compare old.h gone.h")
      == CommandResult { exit_code: 2, stderr: "abicheck: gone.h: no such file or folder\n" }
  })
}

test "a new release with no public function has removed each old one" with scenarios {
  with_tool(() => {
    expect compare_texts("int one(void);\n", "struct point \{ int x; };\n") == CommandResult {
      exit_code: 1,
      stdout: """
        1. function one was removed (old.h:1)
           function one
             via one()
             signature: int (void) -> absent

        1 break from 1 root cause.
        Compared 1 function, 0 records and 0 enums.

        """,
    }
  })
}

test "a release is refused just if none of its functions is public" with scenarios {
  with_tool(() => {
    no_function: List<Text> = ["", "extern int (*hook)(void);", "typedef int call(void);"]
    own = each(no_function + ["static int hidden(void);", "int shown(void);"])
    theirs = each(no_function + ["static int helper(void);", "int puts(const char *);"])
    source = "# 1 \"sys.h\" 1 3\n{theirs}\n# 2 \"lib.h\" 2\n{own}\n"
    ran = compare_texts(source, source)
    if own == "int shown(void);" {
      expect ran
        == CommandResult { stdout: "No breaks.\nCompared 1 function, 0 records and 0 enums.\n" }
    } else {
      expect (ran.exit_code, ran.stdout, ran.stderr.lines().size) == (2, "", 1)
      expect ran.stderr.starts_with(no_functions)
      expect ran.stderr.contains("system headers") == not no_function.has(theirs)
    }
  })
}

test "a private function isn't counted, and starts no chain" with scenarios {
  with_tool(() => {
    older = """
      struct cache \{ int hits; };
      struct item \{ int id; };
      struct box \{ struct item *first; };
      void _lib_flush(struct cache *c, struct item *i);
      void _lib_trace(int level);
      void _lib_free(int slot);
      void lib_open(struct box *b);
      """

    newer = """
      struct cache \{ int hits, misses; };
      struct item \{ int id, kind; };
      struct box \{ struct item *first; };
      void _lib_flush(struct cache *c, struct item *i);
      void lib_open(struct box *b);
      """

    rules = """
      # Internals

      public _lib_trace
        private _lib_*\r
      public *_free*
      private test_*
      """

    expect run_with_policy("compare", older, newer, rules) == CommandResult {
      exit_code: 1,
      stdout: """
        1. struct item: field kind was added (new.h:2)
           struct item, which callers allocate
             via lib_open() > parameter b: struct box * > field first: struct item *
             offset of kind: absent -> 4
             size: 4 -> 8

        2. function _lib_free was removed (old.h:6)
           function _lib_free
             via _lib_free()
             signature: void (int) -> absent

        3 breaks from 2 root causes.
        Compared 2 functions, 2 records and 0 enums.
        Left out: 2 private functions and 0 accepted breaks.
        Unused policy line 6: private test_*

        """,
    }
  })
}

test "an empty policy only adds a line that says what was left out" with scenarios {
  with_tool(() => {
    (older, newer) = ("int f(void);", each("int f(void);", "long f(void);"))
    plain = compare_texts(older, newer)
    stdout = "{plain.stdout}Left out: 0 private functions and 0 accepted breaks.\n"
    expect run_with_policy("compare", older, newer, "") == CommandResult { ..plain, stdout }
  })
}

test "a bad policy is reported after the releases, and before a lack of functions" with scenarios {
  with_tool(() => {
    command = each("compare", "accept")
    (source, bad_policy) = ("int lib_open(void);\n", "private *\nprivate lib_open lib_close\n")
    for older in [source, ""] {
      ran = run_with_policy(command, older, source, bad_policy)
      expect (ran.exit_code, ran.stdout) == (2, "")
      expect ran.stderr.starts_with("abicheck: abi.policy:2: expected `private PATTERN`")
      expect run_command("{command} old.h new.h --policy gone")
        == CommandResult { exit_code: 2, stderr: "abicheck: gone: no such file or folder\n" }
    }

    refused = CommandResult {
      exit_code: 2,
      stderr: "abicheck: new.h:1: expected a type, but found 'thing'\n",
    }

    expect run_with_policy(command, source, "thing g(void);", bad_policy) == refused
    expect run_command("{command} old.h new.h --policy gone") == refused
    expect run_with_policy(command, source, source, "private *\n")
      == CommandResult { exit_code: 2, stderr: "{no_functions}, so there's nothing to compare\n" }
  })
}

test "public brings in functions of system headers, but not static ones" with scenarios {
  with_tool(() => {
    older = """
      # 1 "stdio.h" 1 3 4
      int puts(const char *s);
      # 1 "zip.h" 1 3 4
      int zip_open(int mode);
      int zip_close(int fd);
      int zip_debug(void);
      static int zip_helper(void) \{ return 0; }
      """

    newer = """
      # 1 "zip.h" 1 3 4
      int zip_open(long mode);
      int zip_close(int fd);
      """

    rules = """
      public zip_*
      private zip_debug
      public zip_helper
      """

    expect run_with_policy("compare", older, newer, rules) == CommandResult {
      exit_code: 1,
      stdout: """
        1. function zip_open: parameter mode changed type (new.h:2)
           function zip_open
             via zip_open()
             type of parameter mode: int (4 bytes) -> long (8 bytes)

        1 break from 1 root cause.
        Compared 2 functions, 0 records and 0 enums.
        Left out: 0 private functions and 0 accepted breaks.
        Unused policy line 3: public zip_helper

        """,
    }
  })
}

test "a system header's declarations only have to agree if they're brought in" with scenarios {
  with_tool(() => {
    older = "int f(void);\n# 1 \"sys.h\" 1 3\nint g(int);\n"
    newer = "{older}int g(long);\n"
    expect compare_texts(older, newer).exit_code == 0
    expect run_with_policy("compare", older, newer, "public *\nprivate g").exit_code == 0
    expect run_with_policy("compare", older, newer, "public g") == CommandResult {
      exit_code: 2,
      stderr: "abicheck: new.h:4: g was already declared with another type\n",
    }
  })
}

test "a policy marks a handle, and only public functions overrule it" with scenarios {
  with_tool(() => {
    older = """
      typedef struct \{ int fd; } conn;
      struct token \{ int id; };
      void conn_copy(conn c);
      void conn_send(conn *c, struct token t);
      """

    newer = """
      typedef struct \{ int fd; long sent; } conn;
      struct token \{ int id, age; };
      void conn_copy(conn c);
      void conn_send(conn *c, struct token t);
      """

    rules = """
      opaque struct conn
      opaque struct token
      opaque union token
      private conn_copy
      """

    expect run_with_policy("compare", older, newer, rules) == CommandResult {
      exit_code: 1,
      stdout: """
        1. struct token: field age was added (new.h:2)
           struct token, which is marked opaque, but which callers pass or receive by value
             via conn_send() > parameter t: struct token
             offset of age: absent -> 4
             size: 4 -> 8

        2 breaks from 1 root cause.
        Compared 1 function, 1 record and 0 enums.
        Held only by handle, and free to change: struct conn.
        Left out: 1 private function and 0 accepted breaks.
        Unused policy line 3: opaque union token

        """,
    }
  })
}

test "a policy's mark doesn't let a void pointer become a pointer to that record" with scenarios {
  with_tool(() => {
    (record, mark) = ("struct conn \{ int fd; };", each("", "opaque "))
    older = "{record} void send(void *c);"
    ran = run_with_policy(
      "compare",
      older,
      "{mark}{record} void send(struct conn *c);",
      "opaque struct conn",
    )
    expect ran.exit_code == if mark.is_empty() { 1 } else { 0 }
  })
}

test "a policy marks a handle that's only named by a typedef of its pointer" with scenarios {
  with_tool(() => {
    kind = each("struct", "union")
    older = "typedef {kind} \{ int fd; } *session;\nvoid hang_up(session s);\n"
    newer = older.replace("int fd;", "long id; int fd;")
    expect run_with_policy("compare", older, newer, "opaque {kind} session\n") == CommandResult {
      stdout: """
        No breaks.
        Compared 1 function, 0 records and 0 enums.
        Held only by handle, and free to change: {kind} session.
        Left out: 0 private functions and 0 accepted breaks.

        """,
    }
  })
}

test "such a handle can't be swapped for another, or change if it's held by value" with scenarios {
  with_tool(() => {
    older = "typedef struct \{ int x; } *a, value; typedef struct \{ int x; } *b; void f(a, value);"
    newer = older.replace("f(a", "f(b").replace("int x", "float x")
    ran = run_with_policy("accept", older, newer, "opaque struct a\nopaque struct b")
    expect ran.stdout.lines().filter(line => not line.starts_with("#")) == [
      "accept struct a: type of field x: int -> float",
      "accept function f: register classes of parameter 2: INTEGER -> SSE",
      "accept function f: type of parameter 1: struct a * -> struct b *",
    ]
  })
}

test "an entry for such a handle does nothing if only the new release has it" with scenarios {
  with_tool(() => {
    (older, newer) =
      ("void f(void *s);", "typedef struct \{ int fd; } *session; void f(session s);")
    plain = run_with_policy("compare", older, newer, "")
    expect plain.stdout.contains("void * -> unnamed struct *")
    expect run_with_policy("compare", older, newer, "opaque struct session") == CommandResult {
      exit_code: 1,
      stdout: "{plain.stdout}Unused policy line 1: opaque struct session\n",
    }
  })
}

test "a policy gives the report that editing the releases would" (seed: u64) with scenarios {
  with_tool(() => {
    var generator = Generator.new(seed)
    older = generator.library()
    newer = edited(older, edit generator, generator.below(16)).0
    drawn = draw_policy(older, newer, edit generator)
    ran = run_with_policy(
      "compare",
      with_system_lines(older, drawn.system),
      with_system_lines(newer, drawn.system),
      drawn.entries.join("\n"),
    )

    plain =
      compare_texts(with_system_lines(drawn.older, Set()), with_system_lines(drawn.newer, Set()))
    if plain.exit_code == 2 {
      expect (ran.exit_code, ran.stdout) == (2, "") and ran.stderr.starts_with(no_functions)
    } else {
      left_out = drawn.private_count.with_noun("private function", "private functions")
      stdout = "{plain.stdout}Left out: {left_out} and 0 accepted breaks.\n"
      expect ran == CommandResult { ..plain, stdout }
    }
  })
}

test "other comments and spacing give no findings, whatever the policy" (seed: u64) with scenarios {
  with_tool(() => {
    var generator = Generator.new(seed)
    library = generator.library()
    drawn = draw_policy(library, library, edit generator)
    rules =
      (draw_redirects(drawn.older, library, library, edit generator).0 + drawn.entries).join("\n")
    source = with_system_lines(library, drawn.system)
    respaced = source.replace(";", [" ;", ";\n\n", "; /* why */"][generator.below(3)])
    for (older, newer) in [(source, respaced), (respaced, source)] {
      ran = run_with_policy("compare", older, newer, rules)
      expect ran.stdout.starts_with("No breaks.") or ran.stderr.starts_with(no_functions)
    }
  })
}

test "a function is the library's even if a system header's macro declared it" with scenarios {
  with_tool(() => {
    older = """
      # 0 "lib.h"
      # 0 "<built-in>"
      # 0 "<command-line>"
      # 1 "lib.h"
      # 1 "sys/declare.h" 1 3 4


      # 2 "sys/declare.h" 3 4
      int system_call(int n);
      # 2 "lib.h" 2

      # 2 "lib.h"
      struct ticket \{ int id; };

      # 3 "lib.h" 3 4
      void free_ticket(struct
      # 3 "lib.h"
      ticket
      # 3 "lib.h" 3 4
      *p);

      # 4 "lib.h"
      int version(void);
      """
    newer = """
      # 0 "lib.h"
      # 0 "<built-in>"
      # 0 "<command-line>"
      # 1 "lib.h"
      # 1 "sys/declare.h" 1 3 4


      # 2 "sys/declare.h" 3 4
      int system_call(int n);
      # 2 "lib.h" 2

      # 2 "lib.h"
      struct ticket \{ int kind; int id; };

      # 3 "lib.h" 3 4
      void free_ticket(struct
      # 3 "lib.h"
      ticket
      # 3 "lib.h" 3 4
      *p);

      # 4 "lib.h"
      int version(void);
      """
    expect compare_texts(older, newer) == CommandResult {
      exit_code: 1,
      stdout: """
        1. struct ticket: field kind was added (new.h:13)
           struct ticket, which callers allocate
             via free_ticket() > parameter p: struct ticket *
             offset of kind: absent -> 0
             offset of id: 0 -> 4
             size: 4 -> 8

        3 breaks from 1 root cause.
        Compared 2 functions, 1 record and 0 enums.

        """,
    }
  })
}

test "GCC's short spellings, nested attributes and variable lengths are read" with scenarios {
  with_tool(() => {
    older = """
      typedef void *(__attribute__((alloc_size(1))) *alloc_fn)(unsigned long size);
      void set_alloc(alloc_fn f);
      void on_error(void (*handler)(void) __attribute((noreturn)));
      void decode(int n, const char in[(n)], int *m, char out[(*m)]);
      void hex(int n, char out[2 * n]);
      int wide(int c) __asm("wide64");
      """
    newer = """
      typedef void *(__attribute__((alloc_size(1))) *alloc_fn)(unsigned long size);
      void set_alloc(alloc_fn f);
      void on_error(void (*handler)(void) __attribute((noreturn)));
      void decode(int n, const char in[(n)], int *m, char out[(*m)]);
      void hex(int n, char out[3 * n]);
      int wide(long c) __asm("wide64");
      """
    expect compare_texts(older, newer) == CommandResult {
      exit_code: 1,
      stdout: """
        1. function wide64: parameter c changed type (new.h:6)
           function wide64
             via wide64()
             type of parameter c: int (4 bytes) -> long (8 bytes)

        1 break from 1 root cause.
        Compared 5 functions, 0 records and 0 enums.

        """,
    }
  })
}
