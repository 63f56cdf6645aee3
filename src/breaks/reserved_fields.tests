// Fields that only set room aside for later.
import server/scenarios { CommandResult }
import ../checking { check, check_struct, is_compatible }
import ../main { compare_texts, with_tool }

// The claims let reserved fields off, so this says which those are.
fn may_be_retyped(name: Str) -> Bool { check_struct("int {name};", "float {name};").is_empty() }

test may_be_retyped {
  "reserved"       => true
  "__reserved2__"  => true
  "reserved_1"     => true
  "reserved_seats" => false
  "unreserved"     => false
  "Reserved"       => false
  "_1"             => false
}

test "new fields may take reserved room, but no more" {
  older = "int a; char _reserved1[8]; int z;"
  expect check_struct(
    older,
    each("int a, x; char _reserved1[4]; int z;", "int a, x, y, z;", "int a, x[2], z;"),
  ).is_empty()
  expect check_struct(older, "int a, x[3], z;") == [
    "struct s: field x was added | offset of x: absent -> 4 | offset of z: 12 -> 16 | size: 16 -> 20",
  ]
  expect check_struct(older, "int a, x; char _reserved1[8]; int z;")
    == ["struct s: field x was added | offset of z: 12 -> 16 | size: 16 -> 20"]
  expect not check_struct("int reserved_seats;", "float reserved_seats;").is_empty()
}

test "padding that a reserved field lies over is reserved room" with scenarios {
  with_tool(() => {
    older = """
      struct covered \{ union \{ struct \{ char a; int b; }; char reserved[8]; }; };
      struct bare \{ union \{ struct \{ char a; int b; }; char raw[8]; }; };
      void put(struct covered *c, struct bare *b);
      """
    newer = """
      struct covered \{ union \{ struct \{ char a; char fresh; int b; }; char reserved[8]; }; };
      struct bare \{ union \{ struct \{ char a; char fresh; int b; }; char raw[8]; }; };
      void put(struct covered *c, struct bare *b);
      """
    expect compare_texts(older, newer) == CommandResult {
      exit_code: 1,
      stdout: """
        1. struct bare: field fresh was added (new.h:2)
           struct bare, which callers allocate
             via put() > parameter b: struct bare *
             offset of fresh: absent -> 1

        1 break from 1 root cause.
        Compared 1 function, 2 records and 0 enums.

        """,
    }
  })
}

test "a reserved callback may be put to use, and a reserved struct may shrink" {
  expect check_struct("void (*reserved1)(void);", "void (*on_close)(int code);").is_empty()
  expect check_struct("struct \{ int a[4]; } reserved;", "int x; struct \{ int a[3]; } reserved;")
    .is_empty()
}

// Each of these takes 8 bytes.
const word_fields: List<Text> = [
  "long NAME",
  "char NAME[8]",
  "void *NAME",
  "struct h *NAME",
  "void (*NAME)(void)",
  "int (*NAME)(int)",
  "void (*NAME)(struct \{ int a; })",
  "struct \{ int a[2]; } NAME",
  "struct \{ char b[8]; } NAME",
  "struct \{ int a; } *NAME",
  "struct pad \{ long a; } NAME",
  "union ext \{ double d; } NAME",
  "struct far \{ int b; } *NAME",
  "enum \{ A } NAME[2]",
  "enum \{ X, A } NAME[2]",
  "enum kind \{ Y } *NAME",
]

test "any reserved field may become any other field of its size" {
  older = each(word_fields).replace("NAME", "reserved")
  newer = each(word_fields).replace("NAME", each("reserved", "used"))
  expect check_struct("long first; {older};", "long first; {newer};") == []
}
