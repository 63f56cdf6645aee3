// What a handle is, what it may do, and when it may have another name.
import server/scenarios { CommandResult }
import ../checking { check, is_compatible }
import ../main { compare_texts, with_tool }

// Whether an opaque record may grow, if the release also has this declaration.
fn may_grow(use: Str) -> Bool {
  is_compatible(
    "typedef opaque struct h \{ int opaque; } h; {use}",
    "typedef opaque struct h \{ long x; int opaque; } h; {use}",
  )
}

test may_grow {
  "h *f(h *, h **);"                                 => true
  "void f(h *all[4], void (*each)(h *));"            => true
  "struct s \{ h *p[2]; }; void f(struct s);"        => true
  "opaque struct outer \{ h inner; }; void f(struct outer *);" => true
  "extern h shared; void f(h *);"                    => true
  "static inline void g(h v) \{} void f(h *);"       => true
  "struct unreached \{ h inner; }; void f(h *);"     => true
  "void f(h);"                                       => false
  "h f(void);"                                       => false
  "void f(h all[]);"                                 => false
  "void f(h (*all)[2]);"                             => false
  "typedef h boxed[1]; void f(boxed);"               => false
  "struct s \{ h inner; }; void f(h *, struct s *);" => false
  "void f(h *, void (*each)(h));"                    => false
}

test "what's only reached through a handle may change" {
  rest = "opaque struct h \{ struct s *p; enum e kind; }; void f(struct h *);"
  expect is_compatible(
    "struct s \{ int a; }; enum e \{ A }; {rest}",
    "struct s \{ long a; }; enum e \{ X, A }; {rest}",
  )
}

test "only the old release's mark counts, since old programs were compiled with it" {
  expect is_compatible(
    "opaque struct h; struct h \{ int a; }; void f(struct h *);",
    "struct h \{ long a; }; void f(struct h *);",
  )
  expect not is_compatible(
    "struct h \{ int a; }; void f(struct h *);",
    "opaque struct h \{ long a; }; void f(struct h *);",
  )
}

test "the report tells a handle from an opaque record that callers hold after all" with scenarios {
  with_tool(() => {
    older = """
      opaque struct session \{ int fd; };
      opaque struct lock \{ int state; };
      void send(struct session *s, struct lock *held);
      struct lock make_lock(void);
      """

    expect compare_texts(
      older,
      older.replace("int state;", "int state, owner;").replace("int fd", "long fd"),
    )
      == CommandResult {
        exit_code: 1,
        stdout: """
          1. struct lock: field owner was added (new.h:2)
             struct lock, which is marked opaque, but which callers pass or receive by value
               via make_lock() > result: struct lock
               offset of owner: absent -> 4
               size: 4 -> 8

          2 breaks from 1 root cause.
          Compared 2 functions, 1 record and 0 enums.
          Held only by handle, and free to change: struct session.

          """,
      }
  })
}

test "an opaque record that callers hold can't grow behind its pointers" {
  expect check(
    "opaque struct h \{ int a; }; struct h make(void); void use(struct h *);",
    "opaque struct h \{ long z, a; }; struct h_v1 \{ int a; }; struct h_v1 make(void); void use(struct h *);",
  ) == ["function make: result changed type | type of result: struct h -> struct h_v1"]
}

test "whatever callers hold by value, the library never takes it for a larger record" {
  holder = each(
    "struct HELD make(void);",
    "void fill(struct HELD all[]);",
    "struct s \{ struct HELD in; }; void f(struct s *);",
  )
  pointer = "void use(struct POINTEE *);"
  uses = each("{holder} {pointer}", "{pointer} {holder}")
  older = "opaque struct h \{ int a; }; {uses.replace("HELD", "h").replace("POINTEE", "h")}"

  // The old name goes to the record of the old size, to the larger one, or to neither.
  (same, larger) = each(("h", "larger"), ("same", "h"), ("same", "larger"))
  (held, pointee) = (each(same, larger), each(same, larger))
  records = "opaque struct {same} \{ int a; }; opaque struct {larger} \{ int a, b; };"
  newer = "{records} {uses.replace("HELD", held).replace("POINTEE", pointee)}"

  if held == larger or pointee == larger {
    expect not is_compatible(older, newer)
  } else if larger != "h" {
    expect is_compatible(older, newer)
  }
}

test "handles without tags can't be exchanged" {
  types = "typedef opaque struct \{ int fd; } *file; typedef opaque struct \{ long n; } *timer;"
  expect check("{types} void stop(file);", "{types} void stop(timer);") == [
    "function stop: parameter 1 changed type | type of parameter 1: struct file * -> struct timer *",
  ]
}

// Each of these declares NAME as a handle.
const handle_typedefs: List<Text> = [
  "typedef struct NAME_s *NAME;",
  "typedef opaque struct NAME_s \{ FIELDS } *NAME;",
  "typedef opaque struct \{ FIELDS } NAME_t; typedef NAME_t *NAME;",
  "typedef opaque struct \{ FIELDS } *NAME;",
  "typedef opaque union \{ FIELDS } *NAME, NAME_t;",
  "typedef opaque struct \{ FIELDS } **NAME;",
]

fn with_handles(typedef: Str, fields: Str, functions: Str) -> Text {
  (typedef.replace("NAME", "a") + typedef.replace("NAME", "b")).replace("FIELDS", fields)
    + functions
}

test "however a handle is declared, it may grow or be renamed, but not be exchanged" {
  typedef = each(handle_typedefs)
  functions = "a open(void); void close(a);"
  older = with_handles(typedef, "int x;", functions)
  expect is_compatible(older, with_handles(typedef, "int x; long y;", functions))
  renamed = typedef.replace("NAME", "c").replace("FIELDS", "int x;")
  expect is_compatible(older, "{renamed} c open(void); void close(c);")
  expect not is_compatible(older, with_handles(typedef, "int x;", "a open(void); void close(b);"))
}

test "a handle may be renamed, but not exchanged or split" {
  older = "struct file *open(void); void close(struct file *f);"
  expect is_compatible(older, older.replace("file", "stream"))
  expect check(older, "struct file *open(void); void close(struct socket *f);") == [
    "function close: parameter f changed type | type of parameter f: struct file * -> struct socket *",
  ]
  expect not is_compatible(older, "struct a *open(void); void close(struct b *f);")
}

// Each of these uses a HANDLE in a declaration that's called NAME.
const handle_uses: List<Text> = [
  "void NAME(HANDLE *);",
  "HANDLE **NAME(void);",
  "void NAME(HANDLE);",
  "struct NAME \{ HANDLE *h; }; void use_NAME(struct NAME *);",
]

test "each use of a renamed handle is reported just if the new names differ, in any order" {
  uses: List<Text> = [each(handle_uses), each(handle_uses), "void NAME(HANDLE *);"]
  names = List.filled_by(3, _ => each("xdb", "cur", "fresh"))
  var older = List<Text>(), newer = List<Text>()
  for at, use in uses {
    older.push(use.replace("NAME", "n{at}").replace("HANDLE", "struct db"))
    newer.push(use.replace("NAME", "n{at}").replace("HANDLE", "struct {names[at]}"))
  }

  handle = each("opaque struct NAME \{ int x; };", "struct NAME;")
  old_types = ["db", "cur"].map(name => handle.replace("NAME", name)).join("")
  new_types = ["xdb", "cur", "fresh"].map(name => handle.replace("NAME", name)).join("")
  for order in [[0, 1, 2], [1, 2, 0], [2, 1, 0]] {
    causes = check(old_types + order.map(at => older[at]).join(""), new_types + newer.join(""))
    reported = causes.map(cause => cause.cut(':').0.last_bytes(2)).sorted().join(" ")
    expect reported == if Set.of(names).size > 1 { "n0 n1 n2" } else { "" }
  }
}

test "a handle whose uses get different new names is reported at each of them" with scenarios {
  with_tool(() => {
    older = """
      struct db; struct cur;
      void db_sync(struct db *d);
      struct db *db_open(void);
      void db_close(struct db *d);
      struct cur *cur_new(void);
      """
    newer = """
      struct xdb; struct cur;
      void db_sync(struct cur *d);
      struct xdb *db_open(void);
      void db_close(struct xdb *d);
      struct cur *cur_new(void);
      """
    expect compare_texts(older, newer) == CommandResult {
      exit_code: 1,
      stdout: """
        1. function db_sync: parameter d changed type (new.h:2)
           function db_sync
             via db_sync()
             type of parameter d: struct db * -> struct cur *

        2. function db_open: result changed type (new.h:3)
           function db_open
             via db_open()
             type of result: struct db * -> struct xdb *

        3. function db_close: parameter d changed type (new.h:4)
           function db_close
             via db_close()
             type of parameter d: struct db * -> struct xdb *

        3 breaks from 3 root causes.
        Compared 4 functions, 0 records and 0 enums.
        Held only by handle, and free to change: struct db, struct cur.

        """,
    }
  })
}

test "a void pointer or a reserved field doesn't give a handle a second new name" {
  other = each("void f(HANDLE *);", "struct s \{ HANDLE *reserved; }; void f(struct s *);")
  successor = if other.contains("reserved") { "struct cur" } else { "void" }
  rest = "struct t \{ struct db *d; }; void g(struct t *);"
  expect check(
    other.replace("HANDLE", "struct db") + rest,
    other.replace("HANDLE", successor) + rest.replace("db", "xdb"),
  ) == []
}

test "a wrong handle is reported even inside the renamed record itself" {
  expect check(
    "opaque struct db \{ struct db *next; }; void f(struct db d);",
    "opaque struct xdb \{ struct cur *next; }; void f(struct xdb d);",
  )
    == [
      "struct db (now struct xdb): field next changed type | type of field next: struct db * -> struct cur *",
      "function f: parameter d changed type | type of parameter d: struct db -> struct xdb",
    ]
}

test "a handle that's split inside its own record is compared, beside one that's only renamed"
    with scenarios {
  with_tool(() => {
    older = """
      opaque struct node \{ struct node *next; };
      struct log;
      void visit(struct node n);
      void write_to(struct log *l);
      void flush(struct log *l);
      """
    newer = """
      opaque struct item \{ struct cursor *next; };
      struct journal;
      void visit(struct item n);
      void write_to(struct journal *l);
      void flush(void *l);
      """
    expect compare_texts(older, newer) == CommandResult {
      exit_code: 1,
      stdout: """
        1. struct node (now struct item): field next changed type (new.h:1)
           struct node (now struct item), which is marked opaque, but which callers pass or receive by value
             via visit() > parameter n: struct node
             type of field next: struct node * -> struct cursor *

        2. function visit: parameter n changed type (new.h:3)
           function visit
             via visit()
             type of parameter n: struct node -> struct item

        2 breaks from 2 root causes.
        Compared 3 functions, 1 record and 0 enums.
        Held only by handle, and free to change: struct log.

        """,
    }
  })
}

test "what's behind a handle's reported uses doesn't count against another handle" {
  expect check(
    "opaque struct h \{ struct db *d; }; void f(struct h a, struct h b, struct db *d);",
    "opaque struct x \{ struct xdb *d; }; opaque struct y \{ struct cur *d; };"
      + " void f(struct x a, struct y b, struct xdb *d);",
  )
    == [
      "function f: parameter a changed type | type of parameter a: struct h -> struct x",
      "function f: parameter b changed type | type of parameter b: struct h -> struct y",
    ]
}
