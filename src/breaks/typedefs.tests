// A typedef that changed is the root cause of what breaks at its uses.
import ../checking { check }

test "every use of a typedef that changed is listed under it" {
  uses = "typedef id_t key_t; key_t f(id_t *ids);"
  expect check("typedef int id_t; {uses}", "typedef long id_t; {uses}") == [
    "typedef id_t changed | type of parameter ids: int * -> long * | type of result: int (4 bytes) -> long (8 bytes)",
  ]

  expect check(
    "typedef int t; void f(t *p);",
    "typedef int t __attribute__((aligned(16))); void f(t *p);",
  ) == ["typedef t changed | alignment of parameter p: 4 -> 16"]
}

test "a new alignment is blamed on the typedef that has the attribute" {
  older = "typedef char byte; typedef byte cell; typedef cell item; void f(item *p);"
  expect check(older, older.replace("byte cell", "byte cell __attribute__((aligned(2)))"))
    == ["typedef cell changed | alignment of parameter p: 1 -> 2"]
}

test "a typedef of a pointer to a handle is blamed for the fields that it moves" {
  rest = "struct s \{ char c; ref r; }; void f(struct s *);"
  expect check(
    "typedef struct h *ref; {rest}",
    "typedef struct h *ref __attribute__((aligned(16))); {rest}",
  )
    == [
      "typedef ref changed | alignment of field r: 8 -> 16 | offset of r: 8 -> 16 | size: 16 -> 32 | alignment: 8 -> 16",
    ]
}
