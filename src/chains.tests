import ./parser { parse }

// Walks a release beside itself, and returns the chain of everything that was reached.
fn chains(source: Str) -> List<Text> {
  release = parse(source)
  releases = Releases { older: release, newer: release }
  walked = walk.walk(releases)
  List.filled_by(
    walked.pairs.size,
    at => spell_chain(releases, walked, PairId.at(walked.pairs, at)),
  )
}

test "types are followed through results, parameters, fields, arrays and callbacks" {
  source = """
    enum kind \{ A };
    struct event \{ enum kind kinds[2]; };
    struct table \{ void (*notify)(struct event *); };
    struct unused \{ int x; };
    struct table **open(void);
    """

  table_link = "open() > result: struct table **"
  notify_link = "{table_link} > field notify: void (*)(struct event *)"
  expect chains(source) == [
    "open()",
    table_link,
    notify_link,
    "{notify_link} > parameter 1: struct event *",
    "{notify_link} > parameter 1: struct event * > field kinds: enum kind[2]",
  ]
}

test "recursive types are visited once, by a shortest chain" {
  source = """
    struct a \{ struct b *b; struct a *next; };
    struct b \{ struct a *a; };
    void f(struct a *first);
    void g(struct b *second);
    """

  expect chains(source)
    == ["f()", "g()", "f() > parameter first: struct a *", "g() > parameter second: struct b *"]
}

test "nothing is reached through a record that isn't defined, or a static function" {
  expect chains("struct s \{ int x; }; static void f(struct s); void g(struct h *);") == ["g()"]
}
