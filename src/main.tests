// These tests run the real main on a simulated machine.
import server/scenarios { CommandResult, run_command, write_file }
import ./markers { own_header, system_header }

pub fn with_tool(scene: fn()) { scenarios.run(main, autostart: false, files: [], scene) }

pub fn compare_texts(old_source: Str, new_source: Str) -> CommandResult {
  write_file("old.h", old_source)
  write_file("new.h", new_source)
  run_command("compare old.h new.h")
}

pub fn run_with_policy(
  command: Str,
  old_source: Str,
  new_source: Str,
  rules: Str,
) -> CommandResult {
  write_file("old.h", old_source)
  write_file("new.h", new_source)
  write_file("abi.policy", rules)
  run_command("{command} old.h new.h --policy abi.policy")
}

pub const no_functions = "abicheck: old.h: no public functions"

test "layout lists each type that's defined" with scenarios {
  with_tool(() => {
    write_file(
      "a.h",
      "struct hidden; typedef struct \{ char tag; struct hidden *items[2]; } box; enum e \{ A = 3 };",
    )
    expect run_command("layout a.h") == CommandResult {
      stdout: """
        struct box: 24 bytes, aligned to 8
          passed as MEMORY
          tag: char, at 0
          items: struct hidden *[2], at 8
        enum e: 4 bytes
          A = 3

        """,
    }
  })
}

test "layout lists bit-fields, anonymous members and packed records" with scenarios {
  with_tool(() => {
    source = """
      struct packet \{ unsigned char kind : 3, last : 1; short size; union \{ int id; float ratio; }; char tail[]; };
      typedef struct __attribute__((packed)) \{ char tag; double value; } sample;
      enum level \{ LOW = -1, HIGH };
      """

    write_file("lib.h", source)
    expect run_command("layout lib.h") == CommandResult {
      stdout: """
        struct packet: 8 bytes, aligned to 4
          passed as INTEGER
          kind: unsigned char:3, at 0
          last: unsigned char:1, at 0 bit 3
          size: short, at 2
          id: int, at 4
          ratio: float, at 4
          tail: char[], at 8
        unnamed union: 4 bytes, aligned to 4
          passed as INTEGER
          id: int, at 0
          ratio: float, at 0
        struct sample: 9 bytes, aligned to 1
          passed as MEMORY
          tag: char, at 0
          value: double, at 1
        enum level: 4 bytes
          LOW = -1
          HIGH = 0

        """,
    }
  })
}

test "input that can't be used exits with 2, and says where" with scenarios {
  with_tool(() => {
    write_file("a.h", "\nint f(thing);;\nthing g(void);")
    expect run_command("layout a.h") == CommandResult {
      exit_code: 2,
      stderr: "abicheck: a.h:2: expected a type, but found 'thing'\n",
    }

    expect run_command("layout b.h")
      == CommandResult { exit_code: 2, stderr: "abicheck: b.h: no such file or folder\n" }
    expect run_command("layout").exit_code == 2
  })
}

test "compare exits with 0 if nothing breaks, and says what it compared" with scenarios {
  with_tool(() => {
    source = "struct size \{ int w, h; }; struct window *open(struct size);"
    expect compare_texts(source, source) == CommandResult {
      stdout: """
        No breaks.
        Compared 1 function, 1 record and 0 enums.
        Held only by handle, and free to change: struct window.

        """,
    }
  })
}

test "compare exits with 1 if a signature breaks" with scenarios {
  with_tool(() => {
    older = "void on_key(void (*handler)(char key));\nvoid beep(void);"
    expect compare_texts(older, "\nvoid on_key(void (*handler)(int key));") == CommandResult {
      exit_code: 1,
      stdout: """
        1. callback void (char): parameter key changed type (new.h:2)
           callback void (char)
             via on_key() > parameter handler: void (*)(char)
             type of parameter key: char (1 byte) -> int (4 bytes)

        2. function beep was removed (old.h:2)
           function beep
             via beep()
             signature: void (void) -> absent

        2 breaks from 2 root causes.
        Compared 2 functions, 0 records and 0 enums.

        """,
    }
  })
}

test "an old release with no public function is refused" with scenarios {
  with_tool(() => {
    older = each("", "struct point \{ int x; };\nstatic inline int one(void) \{ return 1; }\n")
    newer = each(older, "struct point \{ long x; };\nint two(void);\n")
    expect compare_texts(older, newer)
      == CommandResult { exit_code: 2, stderr: "{no_functions}, so there's nothing to compare\n" }
  })
}

test "an old release that's all system headers is refused, with a way out" with scenarios {
  with_tool(() => {
    older = """
      # 1 "z.c"
      # 1 "include/z.h" 1 3 4
      struct stream \{ int avail; };
      int inflate(struct stream *s);
      # 2 "z.c" 2

      """

    expect compare_texts(older, "struct stream \{ long avail; };\nint inflate(struct stream *s);\n")
      == CommandResult {
        exit_code: 2,
        stderr: "{no_functions}, since those in system headers don't count. To count the library's"
          + " own, copy its headers to another folder, and name that with -I when you run `cc -E`\n",
      }
  })
}

test "even a system header's static function gets that way out" with scenarios {
  with_tool(() => {
    helper = "static inline int helper(void) \{ return 0; }"
    older = "{system_header}{helper}\n{own_header}struct point \{ int x; };\n"
    ran = compare_texts(older, "int own(void);\n")
    expect (ran.exit_code, ran.stdout) == (2, "")
    expect ran.stderr.starts_with("{no_functions}, since those in system headers don't count.")
  })
}

test "a file that can't be used is reported before a lack of functions" with scenarios {
  with_tool(() => {
    expect compare_texts("", "thing g(void);") == CommandResult {
      exit_code: 2,
      stderr: "abicheck: new.h:1: expected a type, but found 'thing'\n",
    }

    expect run_command("compare old.h gone.h")
      == CommandResult { exit_code: 2, stderr: "abicheck: gone.h: no such file or folder\n" }
  })
}

test "a new release with no public function has removed each old one" with scenarios {
  with_tool(() => {
    expect compare_texts("int one(void);\n", "struct point \{ int x; };\n") == CommandResult {
      exit_code: 1,
      stdout: """
        1. function one was removed (old.h:1)
           function one
             via one()
             signature: int (void) -> absent

        1 break from 1 root cause.
        Compared 1 function, 0 records and 0 enums.

        """,
    }
  })
}

test "a release is refused just if none of its functions is public" with scenarios {
  with_tool(() => {
    no_function: List<Text> = ["", "extern int (*hook)(void);", "typedef int call(void);"]
    own = each(no_function + ["static int hidden(void);", "int shown(void);"])
    theirs = each(no_function + ["static int helper(void);", "int puts(const char *);"])
    source = "{system_header}{theirs}\n{own_header}{own}\n"
    ran = compare_texts(source, source)
    if own == "int shown(void);" {
      expect ran
        == CommandResult { stdout: "No breaks.\nCompared 1 function, 0 records and 0 enums.\n" }
    } else {
      expect (ran.exit_code, ran.stdout, ran.stderr.lines().size) == (2, "", 1)
      expect ran.stderr.starts_with(no_functions)
      expect ran.stderr.contains("system headers") == not no_function.has(theirs)
    }
  })
}

test "a bad policy is reported after the releases, and before a lack of functions" with scenarios {
  with_tool(() => {
    command = each("compare", "accept")
    (source, bad_policy) = ("int lib_open(void);\n", "private *\nprivate lib_open lib_close\n")
    for older in [source, ""] {
      ran = run_with_policy(command, older, source, bad_policy)
      expect (ran.exit_code, ran.stdout) == (2, "")
      expect ran.stderr.starts_with("abicheck: abi.policy:2: expected `private PATTERN`")
      expect run_command("{command} old.h new.h --policy gone")
        == CommandResult { exit_code: 2, stderr: "abicheck: gone: no such file or folder\n" }
    }

    refused = CommandResult {
      exit_code: 2,
      stderr: "abicheck: new.h:1: expected a type, but found 'thing'\n",
    }

    expect run_with_policy(command, source, "thing g(void);", bad_policy) == refused
    expect run_command("{command} old.h new.h --policy gone") == refused
    expect run_with_policy(command, source, source, "private *\n")
      == CommandResult { exit_code: 2, stderr: "{no_functions}, so there's nothing to compare\n" }
  })
}
