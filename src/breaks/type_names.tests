// A record or an enum may be renamed, but one may not be put in place of another.
import server/scenarios { CommandResult }
import ../checking { check, check_struct, is_compatible }
import ../main { compare_texts, with_tool }

test "a record may be renamed, and kept beside a new version" {
  older = "struct s \{ int a; }; void f(struct s *);"
  expect is_compatible(
    older,
    "struct s \{ long a; }; struct s_v1 \{ int a; }; void f(struct s_v1 *);",
  )
}

test "using another record is a change to the slot, and not to either record" {
  records = "struct a \{ int x; }; struct b \{ float y; };"
  expect check("{records} void f(struct a *p);", "{records} void f(struct b *p);")
    == ["function f: parameter p changed type | type of parameter p: struct a * -> struct b *"]
}

test "an enum can't be exchanged for another, or for an integer of another size" {
  enums = "enum a \{ A }; enum b \{ B };"
  expect check("{enums} void f(enum a);", "{enums} void f(enum b);")
    == ["function f: parameter 1 changed type | type of parameter 1: enum a -> enum b"]
  expect not is_compatible("{enums} void f(char);", "{enums} void f(enum a);")
  expect not is_compatible(
    "enum a \{ A }; void f(enum a);",
    "enum \{ A, BIG = 1L << 32 }; void f(int);",
  )
}

// Each of these declares a type that's passed as NAME, and that may have a TAG.
const tagged_typedefs: List<Text> = [
  "typedef enum TAG \{ NAME_first } NAME;",
  "typedef struct TAG \{ int x; } NAME;",
  "typedef union TAG \{ int x; } NAME_t; typedef NAME_t *NAME;",
  "typedef struct TAG \{ int x; } NAME_as_TAG; typedef NAME_as_TAG NAME;",
  "typedef opaque struct TAG \{ int x; } *NAME;",
  "typedef opaque struct TAG \{ int x; } NAME;",
  "typedef struct NAME_TAG \{ int x; } *NAME;",
  "typedef struct NAME_TAG \{ int x; } NAME[1];",
  "typedef struct NAME_TAG *NAME;",
]

fn with_tags(typedef: Str, tags: (Str, Str)) -> Text {
  typedef.replace("TAG", tags.0).replace("NAME", "a")
    + typedef.replace("TAG", tags.1).replace("NAME", "b")
}

test "whatever happens to their tags, a break is found just if one type takes another's place" {
  typedef = each(tagged_typedefs)
  older = with_tags(typedef, (each("", "a", "_a"), each("", "b", "_b")))
  newer = with_tags(typedef, (each("", "a", "_a"), each("", "b", "_b")))
  expect check("{older} void f(a p);", "{newer} void f(a p);") == []
  expect check("{older} void f(a p);", "{newer} void f(b p);").map(cause => cause.cut('|').0)
    == ["function f: parameter p changed type "]
}

test "a typedef that now names another type is a break, though both have new tags" {
  older =
    "typedef struct _a \{ int x; } a; typedef struct _b \{ int x; } b; typedef a t; void f(t *p);"
  expect check(older, older.replace("_", "").replace("a t;", "b t;"))
    == ["typedef t changed | type of parameter p: struct _a * -> struct b *"]
}

test "a new tag breaks nothing, even if it's spelled as another type's typedef" {
  older = "typedef struct \{ int x; } a; typedef union \{ long y; } b; void f(a *, b *);"
  expect is_compatible(older, older.replace("struct", "struct b"))
}

test "a new tag doesn't hide that one type was put in place of another" with scenarios {
  with_tool(() => {
    older = """
      typedef enum \{ RED, GREEN } color;
      typedef enum \{ SMALL, LARGE } size;
      typedef struct _Point \{ int x, y; } Point;
      typedef struct _Extent \{ int w, h; } Extent;
      void paint(color c);
      void resize(size s);
      void place(Point *p);
      void stretch(Extent *e);
      """
    newer = """
      typedef enum \{ RED, GREEN } color;
      typedef enum size_e \{ SMALL, LARGE } size;
      typedef struct Point \{ int x, y; } Point;
      typedef struct Extent \{ int w, h; } Extent;
      void paint(size c);
      void resize(size s);
      void place(Extent *p);
      void stretch(Extent *e);
      """
    expect compare_texts(older, newer) == CommandResult {
      exit_code: 1,
      stdout: """
        1. function paint: parameter c changed type (new.h:5)
           function paint
             via paint()
             type of parameter c: enum color -> enum size_e

        2. function place: parameter p changed type (new.h:7)
           function place
             via place()
             type of parameter p: struct _Point * -> struct Extent *

        2 breaks from 2 root causes.
        Compared 4 functions, 1 record and 1 enum.

        """,
    }
  })
}
