// A union's new members, and the padding that they may not take.
import server/scenarios { CommandResult }
import ../checking { check, check_struct, is_compatible }
import ../main { compare_texts, with_tool }

test "a union's new member is blamed if it grows or realigns the union" {
  expect check_struct(
    "int tag; union \{ int i; };",
    "int tag; union \{ int i; double d; char c; };",
  )
    == [
      "struct s: fields d, c were added | offset of i: 4 -> 8 | size: 8 -> 16 | alignment: 4 -> 8",
    ]
}

test "a union may gain an array of no elements" {
  expect check_struct("union \{ int a; };", "union \{ int a; char raw[0]; };").is_empty()
  expect check_struct("int a;", "int a; char tail[0];")
    == ["struct s: field tail was added | offset of tail: absent -> 4"]
}

test "a union may gain a struct, but a struct in it may not gain a field" {
  older = "union \{ struct \{ int key; }; struct \{ int x, y; }; };"
  expect check_struct(older, older.replace("key", "key, mods"))
    == ["struct s: field mods was added | offset of mods: absent -> 4"]

  members = "char a[5]; int b;"
  expect check_struct(
    "union \{ {members} };",
    "union \{ {members} struct \{ short x, y, z, w; }; };",
  ).is_empty()
}

test "a field that takes another's place outside its union is that field, moved out" {
  expect check_struct("union \{ long a; int b; };", "long x; union \{ int b; };") == [
    "struct s: an unnamed member around or before field b changed | offset of b: 0 -> 8 | size: 8 -> 16",
  ]
}

test "an anonymous union's new member is a new field if it takes the struct's padding"
    with scenarios {
  with_tool(() => {
    older = """
      struct req \{ long id; union \{ short port; char tag; }; };
      struct job \{ long id; int flags; };
      struct slot \{ int a; char reserved; };
      struct fine \{ long id; union \{ char name[3]; short code; }; int reserved; };
      void send(struct req *r, struct job *j, struct slot *s, struct fine *f);
      """
    newer = """
      struct req \{ long id; union \{ short port; char tag; int port32; }; };
      struct job \{ long id; union \{ int flags; long flags64; }; };
      struct slot \{ int a; union \{ char reserved; int mask; }; };
      struct fine \{ long id; union \{ char name[3]; short code; int whole; }; union \{ int reserved; int extra; }; };
      void send(struct req *r, struct job *j, struct slot *s, struct fine *f);
      """
    expect compare_texts(older, newer) == CommandResult {
      exit_code: 1,
      stdout: """
        1. struct req: field port32 was added (new.h:1)
           struct req, which callers allocate
             via send() > parameter r: struct req *
             offset of port32: absent -> 8

        2. struct job: field flags64 was added (new.h:2)
           struct job, which callers allocate
             via send() > parameter j: struct job *
             offset of flags64: absent -> 8

        3. struct slot: field mask was added (new.h:3)
           struct slot, which callers allocate
             via send() > parameter s: struct slot *
             offset of mask: absent -> 4

        3 breaks from 3 root causes.
        Compared 1 function, 4 records and 0 enums.

        """,
    }
  })
}

// Each of these puts anonymous members around IT.
const nestings: List<Text> = [
  "IT",
  "union \{ IT };",
  "struct \{ IT };",
  "union \{ struct \{ IT }; };",
  "struct \{ union \{ IT }; };",
  "union \{ union \{ IT }; };",
]

// In each of these, IT is in a struct, and is followed by padding if it takes 2 bytes.
const padded_places: List<Text> = [
  "long id; IT",
  "IT long last;",
  "IT int : 16; int last;",
  "struct \{ long id; IT }; long last;",
  "union \{ char raw[16]; struct \{ long id; IT }; };",
  "union \{ long whole; struct \{ IT } __attribute__((aligned(8))); };",
]

test "a field in old padding is reported, however many anonymous members are around it" {
  (place, inner) = (each(padded_places), each(nestings))
  (outer, wraps) = (each(nestings), each(true, false))
  kept = "short {each("port", "reserved")};"
  older = place.replace("IT", if wraps { kept } else { outer.replace("IT", "union \{ {kept} };") })
  for (type, is_too_wide) in [("int", true), ("short", false)] {
    grown = "union \{ {kept} {inner.replace("IT", "{type} fresh;")} };"
    found = check_struct(older, place.replace("IT", outer.replace("IT", grown)))
    expect found.size == Int(is_too_wide)
    expect found.all(cause => cause.contains("field fresh was added | offset of fresh: absent -> "))
  }
}

test "a new member may take any of the old union's room, but not that of a struct that it wraps" {
  members = "struct \{ char a; long b; };"
  place = each(nestings)
  newer = place.replace("IT", "union \{ {members} char raw[16]; };")
  expect check_struct(place.replace("IT", "union \{ {members} };"), newer) == []
  expect check_struct(members, newer)
    == ["struct s: field raw was added | offset of raw: absent -> 0"]
}

test "a member that fits in the old union isn't reported because the union was pushed along" {
  expect check_struct(
    "long id; union \{ short a; };",
    "long id; short x; union \{ short a; char b; };",
  ) == ["struct s: field x was added | offset of x: absent -> 8 | offset of a: 8 -> 10"]

  // Reserved fields move unreported, so here nothing else would show it.
  expect check_struct(
    "long id; char reserved;",
    "long id; char reserved2; union \{ char reserved, b; };",
  ) == ["struct s: field b was added | offset of b: absent -> 9"]
}
