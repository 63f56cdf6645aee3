// Which functions stand in a system header, by the line markers that the preprocessor writes.
import server/scenarios { CommandResult }
import ./main { compare_texts, with_tool }
import ./parser { parse }
import ./spelling { spell }

// In other modules' tests, these start the lines of a system header, and of the library's own.
pub const system_header = "# 1 \"sys.h\" 1 3\n"
pub const own_header = "# 2 \"lib.h\" 2\n"

test "the preprocessor's output is read, and system headers' functions aren't the library's" {
  release = parse("""
    # 1 "lib.h"
    # 1 "stdio.h" 1 3 4
    __extension__ typedef __signed__ int reg_t __attribute__ ((__mode__ (__word__)));
    extern int vprintf (const char *__restrict, __builtin_va_list) __attribute__ ((__nothrow__));
    # 2 "lib.h" 2
    static const int limits[2] = \{ 1, (2) }, other = 3;
    static inline int twice(int n) \{ if (n) \{ return 2 * n; } return '}'; }
    _Static_assert(sizeof(int) == 4, "int");
    # 5 "lib.h" 3 4
    _Bool
    # 5 "lib.h"
    is_set(reg_t *r) __asm__ ("" "is_set_v2");
    """)

  expect release.functions.keys() == ["is_set_v2"]
  register = release.signature(release.functions["is_set_v2"].type_id).parameters[0].type_id
  expect spell(release, register) == "long *"
}

// Whether a function is public if it comes after these lines.
fn is_public_after(lines: Str) -> Bool {
  parse("# 1 \"lib.h\"\n{lines.replace("'", "\"")}\nint f(void);").functions.has("f")
}

test is_public_after {
  "\n# 1 'lib.h' 3 4"                                     => true
  "\n# 1 'lib.h' 3"                                       => true
  "int a;\n# 20 'lib.h' 3"                                => true
  "# 1 'sys.h' 1 3 4\n\n# 1 'sys.h'"                      => false
  "# 1 'sys.h' 3"                                         => false
  "# 1 'sys.h' 3\n# 1 'lib.h'"                            => true
  "# 1 'sys.h' 1 3\n# 1 'lib.h'"                          => true
  "# 1 'sys.h' 1 3 4\n# 2 'lib.h' 2"                      => true
  "# 1 'sys.h' 1 3 4\n# 1 'inner.h' 1 3 4\n# 2 'sys.h' 2 3 4" => false
  "# 1 'sys.h' 1 3 4\n# 18446744073709551615"             => false
  "# 1 'pragma.h' 1\nint a;\n  \n# 3 'pragma.h' 3"        => false
  "# 1 'pragma.h' 1\n# 20 'pragma.h' 3\n\n# 20 'pragma.h'" => false
  "# 1 'pragma.h' 1\n  \n# 2 'pragma.h' 3\n# 2 'lib.h' 2" => true
}

test "a function is the library's even if a system header's macro declared it" with scenarios {
  with_tool(() => {
    older = """
      # 0 "lib.h"
      # 0 "<built-in>"
      # 0 "<command-line>"
      # 1 "lib.h"
      # 1 "sys/declare.h" 1 3 4


      # 2 "sys/declare.h" 3 4
      int system_call(int n);
      # 2 "lib.h" 2

      # 2 "lib.h"
      struct ticket \{ int id; };

      # 3 "lib.h" 3 4
      void free_ticket(struct
      # 3 "lib.h"
      ticket
      # 3 "lib.h" 3 4
      *p);

      # 4 "lib.h"
      int version(void);
      """

    newer = older.replace("int id;", "int kind; int id;")
    expect compare_texts(older, newer) == CommandResult {
      exit_code: 1,
      stdout: """
        1. struct ticket: field kind was added (new.h:13)
           struct ticket, which callers allocate
             via free_ticket() > parameter p: struct ticket *
             offset of kind: absent -> 0
             offset of id: 0 -> 4
             size: 4 -> 8

        3 breaks from 1 root cause.
        Compared 2 functions, 1 record and 0 enums.

        """,
    }
  })
}
