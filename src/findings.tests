// Root causes, checked on the printed reports of generated libraries.
import ./checking { Printed, print_report }
import ./model/blaming
import ./model/editing { edited }
import ./model/following
import ./model/generating { Generator }
import ./model/judging { Judgment, judge }
import ./model/library { first_line }

// Each test tries this many libraries for every seed.
const rounds = 20

// By NOTES.md, a report may name a declaration whose own text wasn't edited: one that uses a
// renamed type, one that's compared with another that took its place, or one that uses a choice of
// an enum that wasn't reached.
fn may_name_unedited(judgment: Judgment) -> Bool {
  older = judgment.older.library
  is_renamed = any n, declaration in older.declarations {
    declaration.name != judgment.newer.library.declarations[n].name
  }

  has_unreached_change = any n, declaration in older.declarations {
    declaration.definition is :enum(enum)
      and not judgment.reached.any(site => site.older == n)
      and enum.choices.any(
        each => judgment.older.values[each.name] != judgment.newer.values.get(each.name)
      )
  }

  is_renamed or has_unreached_change or judgment.reached.any(site => site.older != site.newer)
}

// Expects a break's cause to be true of the declaration at its line, and returns that declaration.
// For a choice's move, it returns the enum that the choice left.
fn check_cause(judgment: Judgment, found: Printed) -> Int {
  (older, newer) = (judgment.older.library, judgment.newer.library)
  (summary, some(place)) =
    found.cause.trim_suffix(")").cut_last('(') else panic("a cause has a place")
  (title, statement) = (summary.cut(' ').1 else "").trim().cut_text(": ")
  expect place.starts_with("old.h:") == summary.ends_with("removed ")
    or statement == "its definition was removed"

  site = following.follow(judgment.older, found.chain)?.0 else panic("a chain is real")
  if statement == "its definition was removed" {
    expect title.starts_with(older.title(site)) and not judgment.newer.shapes.has(site)
    return site
  }

  n = (place.cut(':').1?.to_int() else panic("a place has a line")) - first_line
  if statement?.words().list() is some(["choice", name, "was", "moved", ..]) {
    source = older.owner(name) else panic("a choice that moved was in the old release")
    expect (title, statement)
      == (older.title(source), "choice {name} was moved to {newer.title(n)}")
    expect n != source and newer.owner(name) == n
    expect judgment.older.values[name] != judgment.newer.values[name]
    expect blaming.can_affect(older, source, site) or blaming.can_affect(older, n, site)
    return source
  }

  expect blaming.can_affect(older, n, site)
  if title == "{older.title(n)} was removed" {
    expect newer.definition(n) is :nothing
  } else {
    own_title = judgment.title(judging.Reached { older: n, newer: n, depth: 0 })
    expect title
      == if older.definition(n) is :alias(_) { "typedef {own_title} changed" } else { own_title }
    expect blaming.is_true(statement else "", older.definition(n), judgment.with_old_names(n))
  }

  n
}

test "each root cause is an edit that was made, to a type that the break depends on" (seed: u64) {
  var generator = Generator.new(seed)
  for _ in 0..rounds {
    older = generator.library()
    newer = edited(older, edit generator, 1 + generator.below(12)).0
    judgment = judge(older, newer)
    if may_name_unedited(judgment) { continue }
    for found in print_report(older.source(), newer.source()).breaks {
      _ = check_cause(judgment, found)
    }
  }
}

// Some single edits can't be told from several: those to unnamed members, swaps of unnamed
// parameters, and the move of a choice that keeps its value.
fn may_look_like_several(judgment: Judgment, n: Int) -> Bool {
  has_moved_with_value = any name, value in judgment.older.values {
    judgment.newer.values.get(name) == value
      and judgment.newer.library.owner(name) != judgment.older.library.owner(name)
  }

  has_moved_with_value
    or match (judgment.older.library.definition(n), judgment.newer.library.definition(n)) {
      (:record(had), :record(has)) => blaming.has_other_unnamed(had.body, has.body)
      (:function(had) | :callback(had), :function(has) | :callback(has)) => had.parameters.size
          == has.parameters.size
        and had.parameters.count(each => each.name.is_empty()) > 1
      else => any _, declaration in judgment.older.library.declarations {
        declaration.definition is :record(record) and blaming.has_named_padding(record.body)
      }
    }
}

test "all that one edit breaks is under one root cause" (seed: u64) {
  var generator = Generator.new(seed)
  for _ in 0..rounds {
    older = generator.library()
    (newer, places) = edited(older, edit generator, 1)
    judgment = judge(older, newer)
    if may_name_unedited(judgment) or may_look_like_several(judgment, places[0]) { continue }
    for found in print_report(older.source(), newer.source()).breaks {
      expect check_cause(judgment, found) == places[0] and found.cause.starts_with("1. ")
    }
  }
}

// The model has each declaration on one line, so this has one item on each.
test "a root cause is at the line of its edit, and they're in the order of those lines" {
  older = """
    enum e \{
      A,
      GONE = 7,
      B = 1,
    };
    struct s \{
      char a;
      int b;
      short dropped;
    };
    void removed(void);
    struct u \{ _Alignas(8) float f; double d; };
    void f(struct s *, enum e, struct u);
    """

  newer = """
    // This moves every line.
    enum e \{
      A,
      B = 2,
    };
    struct s \{
      char a;
      char added;
      float b;
    };

    struct u \{ _Alignas(8) float f; int : 8; double d; };
    void f(struct s *, enum e, struct u, ...);
    """

  expect Set.of(print_report(older, newer).breaks.map(found => found.cause)).keys() == [
    "1. enum e: choice GONE was removed (old.h:3)",
    "2. enum e: choice B was given another value (new.h:4)",
    "3. struct s: field added was added (new.h:8)",
    "4. struct s: field dropped was removed (old.h:9)",
    "5. struct s: field b changed type (new.h:9)",
    "6. function removed was removed (old.h:11)",
    "7. struct u: its padding changed (new.h:12)",
    "8. function f: its parameters changed (new.h:13)",
  ]
}

test "padding that moved to another register is at its record's new line" {
  rest = "\nvoid f(struct s);"
  breaks = print_report(
    "struct s \{ long : 7; double d; }; {rest}",
    "\n\nstruct s \{ double d; long : 7; }; {rest}",
  ).breaks
  expect breaks.any(found => found.cause.ends_with("struct s: its padding changed (new.h:3)"))
}
