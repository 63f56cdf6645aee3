// A typedef that changed is the root cause of what breaks at its uses.
import server/scenarios { CommandResult }
import ../checking { check }
import ../main { compare_texts, with_tool }

test "every use of a typedef that changed is listed under it" {
  uses = "typedef id_t key_t; key_t f(id_t *ids);"
  expect check("typedef int id_t; {uses}", "typedef long id_t; {uses}") == [
    "typedef id_t changed | type of parameter ids: int * -> long * | type of result: int (4 bytes) -> long (8 bytes)",
  ]

  expect check(
    "typedef int t; void f(t *p);",
    "typedef int t __attribute__((aligned(16))); void f(t *p);",
  ) == ["typedef t changed | alignment of parameter p: 4 -> 16"]
}

test "a new alignment is blamed on the typedef that has the attribute" {
  older = "typedef char byte; typedef byte cell; typedef cell item; void f(item *p);"
  expect check(older, older.replace("byte cell", "byte cell __attribute__((aligned(2)))"))
    == ["typedef cell changed | alignment of parameter p: 1 -> 2"]
}

test "a typedef of a pointer to a handle is blamed for the fields that it moves" {
  rest = "struct s \{ char c; ref r; }; void f(struct s *);"
  expect check(
    "typedef struct h *ref; {rest}",
    "typedef struct h *ref __attribute__((aligned(16))); {rest}",
  )
    == [
      "typedef ref changed | alignment of field r: 8 -> 16 | offset of r: 8 -> 16 | size: 16 -> 32 | alignment: 8 -> 16",
    ]
}

test "a typedef's breaks in a record and in a function are under one cause" with scenarios {
  with_tool(() => {
    older = """
      typedef int count_t;
      union number \{ double real; };
      struct tally \{ count_t seen; char done; };
      count_t add(struct tally *t, union number n);
      """
    newer = """
      typedef long count_t;
      union number \{ double real; long whole; };
      struct tally \{ count_t seen; char done; };
      count_t add(struct tally *t, union number n);
      """
    expect compare_texts(older, newer) == CommandResult {
      exit_code: 1,
      stdout: """
        1. typedef count_t changed (new.h:1)
           struct tally, which callers allocate
             via add() > parameter t: struct tally *
             type of field seen: int (4 bytes) -> long (8 bytes)
             offset of done: 4 -> 8
             size: 8 -> 16
             alignment: 4 -> 8
           function add
             via add()
             type of result: int (4 bytes) -> long (8 bytes)

        2. union number: field whole was added (new.h:2)
           function add
             via add()
             register classes of parameter n: SSE -> INTEGER

        6 breaks from 2 root causes.
        Compared 1 function, 2 records and 0 enums.

        """,
    }
  })
}
