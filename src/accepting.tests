// `accept` entries, and the command that writes them.
import server/scenarios { CommandResult, run_command }
import ./checking { Printed, read_report }
import ./drawing { draw_policy, with_system_lines }
import ./main { compare_texts, no_functions, run_with_policy, with_tool }
import ./model/editing { edited }
import ./model/generating { Generator }

const old_shapes = """
  enum blend \{ NONE, ALPHA };
  struct point \{ int x, y; };
  struct shape \{ struct point origin; enum blend blend; };
  struct hooks \{ void (*begin)(int); void (*end)(int); };
  void draw(struct shape *s, struct hooks *h);

  """

const new_shapes = """
  enum blend \{ NONE, MASK, ALPHA };
  struct point \{ int x, y, z, w; };
  struct shape \{ struct point origin; enum blend blend; };
  struct hooks \{ void (*begin)(long); void (*end)(long); };
  void draw(struct shape *s, struct hooks *h);

  """

const shapes_policy = """
  accept enum blend: value of ALPHA: 1 -> 2
  accept struct point: offset of z: absent -> 8
  accept struct point: size: 8 -> 12
  accept struct shape: offset of blend: 8 -> 16
  accept struct shape: size: 12 -> 20
  accept callback void (int): type of parameter 1: int (4 bytes) -> long (8 bytes)

  """

test "accepted breaks aren't printed, numbered or counted" with scenarios {
  with_tool(() => {
    expect run_with_policy("compare", old_shapes, new_shapes, shapes_policy) == CommandResult {
      exit_code: 1,
      stdout: """
        1. struct point: fields z, w were added (new.h:2)
           struct point, which callers embed
             via draw() > parameter s: struct shape * > field origin: struct point
             offset of w: absent -> 12
             size: 8 -> 16

        2. callback void (int): parameter 1 changed type (new.h:4)
           callback void (int)
             via draw() > parameter h: struct hooks * > field end: void (*)(int)
             type of parameter 1: int (4 bytes) -> long (8 bytes)

        3 breaks from 2 root causes.
        Compared 1 function, 3 records and 1 enum.
        Left out: 0 private functions and 5 accepted breaks.
        Unused policy line 3: accept struct point: size: 8 -> 12

        """,
    }
  })
}

test "an entry accepts nothing unless it reads exactly as the break does" with scenarios {
  with_tool(() => {
    older = "struct a \{ int x; }; void f(struct a *);"
    newer = "struct b \{ int x[10]; }; void f(struct b *);"
    exact = "accept struct a (now struct b): size: 4 -> 40"
    entry = each(
      exact,
      exact.replace("40", "4"),
      exact.replace("40", "400"),
      exact.replace("40", "*"),
      exact.replace(" -> ", "->"),
      exact.replace("size: ", "size:  "),
      exact.replace(": 4 -> 40", ""),
      exact.replace(" (now struct b)", ""),
      exact.replace("b)", "b), which callers allocate"),
    )

    ran = run_with_policy("compare", older, newer, entry)
    expect ran.exit_code == 1
    expect ran.stdout.contains("     size: 4 -> 40\n") == (entry != exact)
    expect ran.stdout.ends_with("Unused policy line 1: {entry}\n") == (entry != exact)
  })
}

test "what lies behind an accepted break stays uncompared" with scenarios {
  with_tool(() => {
    older = "struct a \{ int x; }; void f(struct a *);"
    entry = "accept function f: signature: void (struct a *) -> absent"
    expect run_with_policy("compare", older, "struct a \{ long x; };", "{entry}\n{entry}")
      == CommandResult {
        stdout: """
          No breaks.
          Compared 1 function, 0 records and 0 enums.
          Left out: 0 private functions and 1 accepted break.
          Unused policy line 2: {entry}

          """,
      }
  })
}

fn entry_for(found: Printed) -> Text { "accept {found.title()}: {found.change}" }

fn unnumbered(found: Printed) -> Printed {
  Printed { ..found, cause: found.cause.cut(' ').1 else panic("a cause has a number") }
}

test "each entry hides the first break left that reads as it does" (seed: u64) with scenarios {
  with_tool(() => {
    var generator = Generator.new(seed)
    older = generator.library()
    newer = edited(older, edit generator, 1 + generator.below(24)).0
    plain = compare_texts(older.source(), newer.source())
    if plain.exit_code == 2 { return }
    all = read_report(plain.stdout)

    var entries = List<Text>()
    for found in all.breaks {
      for _ in 0..generator.below(3) {
        entry = entry_for(found) + if generator.one_in(4) { "0" } else { "" }
        entries.insert(generator.below(entries.size + 1), entry)
      }
    }

    var left = all.breaks.map(unnumbered), unused = List<Text>()
    for at, entry in entries {
      match left.find_where(found => entry_for(found) == entry) {
        some(first) => _ = left.remove(first)
        none => unused.push("Unused policy line {at + 1}: {entry}")
      }
    }

    ran = run_with_policy("compare", older.source(), newer.source(), entries.join("\n"))
    expect ran.exit_code == if left.is_empty() { 0 } else { 1 }
    expect ran.stdout.ends_with(unused.map(line => "{line}\n").join(""))
    printed = read_report(ran.stdout.cut_text("Unused policy line").0)
    expect printed.breaks.map(unnumbered) == left

    causes = printed.breaks.chunks_by(found => found.cause[..]).list()
    expect every at, cause in causes { cause[0].cause.starts_with("{at + 1}. ") }
    verdict: Text = if left.is_empty() {
      "No breaks."
    } else {
      "{left.size.with_noun("break", "breaks")} from {causes.size.with_noun("root cause", "root causes")}."
    }

    hidden = (all.breaks.size - left.size).with_noun("accepted break", "accepted breaks")
    expect printed.closing
      == [verdict] + all.closing[1..] + ["Left out: 0 private functions and {hidden}."]
  })
}

test "accept writes the entries that the policy lacks" with scenarios {
  with_tool(() => {
    entries = """
      # struct point: fields z, w were added
      accept struct point: offset of w: absent -> 12
      accept struct point: size: 8 -> 16
      # callback void (int): parameter 1 changed type
      accept callback void (int): type of parameter 1: int (4 bytes) -> long (8 bytes)

      """

    expect run_with_policy("accept", old_shapes, new_shapes, shapes_policy)
      == CommandResult { stdout: entries }
    expect run_with_policy("compare", old_shapes, new_shapes, shapes_policy + entries)
      == CommandResult {
        stdout: """
          No breaks.
          Compared 1 function, 3 records and 1 enum.
          Left out: 0 private functions and 8 accepted breaks.
          Unused policy line 3: accept struct point: size: 8 -> 12

          """,
      }

    expect run_with_policy("accept", old_shapes, new_shapes, shapes_policy + entries)
      == CommandResult {}
  })
}

test "accept needs no policy, and its entries work whatever a label has in it" with scenarios {
  with_tool(() => {
    label = each("f", " a: b ", "a, which b", "#", "a\rb", "é*")
    (older, newer) = ("int f(void) __asm__(\"{label}\");", "int g(void);")
    expect compare_texts(older, newer).exit_code == 1
    entries =
      "# function {label} was removed\naccept function {label}: signature: int (void) -> absent\n"
    expect run_command("accept old.h new.h") == CommandResult { stdout: entries }
    expect run_with_policy("compare", older, newer, entries).exit_code == 0
  })
}

test "with what accept prints appended, any policy lets compare pass" (seed: u64) with scenarios {
  with_tool(() => {
    var generator = Generator.new(seed)
    older = generator.library()
    newer = edited(older, edit generator, 1 + generator.below(24)).0
    drawn = draw_policy(older, newer, edit generator)
    old_source = with_system_lines(older, drawn.system)
    new_source = with_system_lines(newer, drawn.system)
    var rules = drawn.entries.map(entry => "{entry}\n").join("")
    for line in run_with_policy("accept", old_source, new_source, rules).stdout.lines() {
      if generator.one_in(3) { rules.add("{line}\n") }
    }

    compared = run_with_policy("compare", old_source, new_source, rules)
    written = run_with_policy("accept", old_source, new_source, rules)
    if compared.exit_code == 2 {
      expect written == compared
      return
    }

    var expected = ""
    for cause in read_report(compared.stdout.cut_text("Unused policy").0).breaks
        .chunks_by(found => found.cause[..]) {
      expected.add("# {unnumbered(cause[0]).cause.cut_last('(').0.trim_end()}\n")
      for found in cause { expected.add("{entry_for(found)}\n") }
    }

    expect written == CommandResult { stdout: expected }
    rules.add(written.stdout)
    expect run_with_policy("compare", old_source, new_source, rules).exit_code == 0
    for source in [old_source, new_source] {
      itself = run_with_policy("compare", source, source, rules)
      expect itself.stdout.starts_with("No breaks.") or itself.stderr.starts_with(no_functions)
    }
  })
}
