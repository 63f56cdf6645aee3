// Which edit is blamed when an anonymous struct or union changes.
import server/scenarios { CommandResult }
import ../checking { check, check_struct, is_compatible }
import ../main { compare_texts, with_tool }

test "an edit to a field of an anonymous member is blamed for that member's padding" {
  rest = "struct s \{ struct \{ t a; }; int b; }; void f(struct s *);"
  expect check("typedef long t; {rest}", "typedef long t __attribute__((aligned(16))); {rest}") == [
    "typedef t changed | alignment of field a: 8 -> 16 | offset of b: 8 -> 16 | size: 16 -> 32 | alignment: 8 -> 16",
  ]

  older = "union \{ long n; struct \{ char a, b; }; };"
  expect check_struct(older, older.replace("char a,", "char a[2],")) == [
    "struct s: field a changed type | type of field a: char (1 byte) -> char[2] (2 bytes) | offset of b: 1 -> 2",
  ]
}

test "an anonymous member's attribute isn't taken for the record's" {
  expect check_struct(
    "struct \{ char a[4]; };",
    "struct \{ char a[4]; } __attribute__((aligned(4)));",
  ) == ["struct s: an unnamed member's alignment changed | alignment: 1 -> 4"]
}

test "packing an anonymous member is one edit, and not one to each of its fields" {
  older = "struct \{ char a; int b; char c; long d; };"
  expect check_struct(older, older.replace("struct", "struct __attribute__((packed))")) == [
    "struct s: an unnamed member's packing changed | offset of b: 4 -> 1 | offset of c: 8 -> 5"
      + " | offset of d: 16 -> 6 | size: 24 -> 14 | alignment: 8 -> 1",
  ]
}

test "whatever an anonymous member holds, packing or unpacking it is one root cause" {
  types = ["char", "int", "long"]
  fields = "{each(types)} a; {each(types)} b{each("", " : 7")}; {each(types)} c;"
  members = each(
    "char first; struct PACKING \{ {fields} }; char last;",
    "char first; union PACKING \{ {fields} }; char last;",
    "union \{ short other; struct PACKING \{ {fields} }; };",
    "struct PACKING \{ {fields} struct \{ int inner; }; char last; };",
  )

  (plain, packed) =
    (members.replace("PACKING", ""), members.replace("PACKING", "__attribute__((packed))"))
  causes = if each(true, false) { check_struct(plain, packed) } else { check_struct(packed, plain) }
  expect causes.size <= 1 and causes.all(cause => cause.starts_with("struct s: an unnamed member"))
}

test "padding before a packed anonymous member isn't a change of its packing" {
  older = "struct __attribute__((packed)) \{ int a; };"
  expect check_struct(older, "char : 8; {older}") == [
    "struct s: an unnamed member around or before field a changed | offset of a: 0 -> 1 | size: 4 -> 5",
  ]
}
