// What a library's maintainer says once, in a file, about every comparison.
import ./layout { Kind }
import ./lexer { Invalid }
import ./patterns
import ./release { Function, Record, Release }

pub type Rule =
  | private(pattern: Str)
  | public(pattern: Str)
  | opaque(kind: Kind, name: Str)
  | redirect(name: Str, other: Str)
  | accept(quoted: Str)  // This is the subject and the break together.

// `text` is the whole line, without the blanks around it. `line` is only for the report, and all
// else goes by an entry's position in its policy.
pub data Entry { line: Int, text: Str, rule: Rule }

pub data Policy { entries: List<Entry> }

pub fn parse(source: Str) -> Policy {
  var entries = List<Entry>()
  for at, written in source.lines() {
    text = written.trim()
    if text.is_empty() or text.starts_with("#") { continue }
    rule = parse_rule(text) else fail Invalid { line: at + 1, message: "expected {forms}" }
    entries.push(Entry { line: at + 1, text, rule })
  }

  Policy { entries }
}

const forms = "`private PATTERN`, `public PATTERN`, `opaque struct NAME`, `opaque union NAME`,"
  + " `redirect NAME to OTHER` or `accept SUBJECT: BREAK`"

fn parse_rule(text: Str) -> Rule? {
  match text.words().list() {
    ["private", pattern] => :private(pattern)
    ["public", pattern] => :public(pattern)
    ["opaque", "struct", name] => :opaque(:struct, name)
    ["opaque", "union", name] => :opaque(:union, name)
    ["redirect", name, "to", other] => :redirect(name, other)
    ["accept", ..] => {
      quoted = text.trim_prefix("accept").trim_start()
      (subject, change) = quoted.cut_text(": ")
      if subject.is_empty() or change is none { none } else { :accept(quoted) }
    }
    else => none
  }
}

// A release as the policy has it. `used` has the position of each entry that's about something
// in it.
pub data Applied { release: Release, used: Set<Size> = Set() }

pub spec fn calls_private(entries: [Entry], name: Str) -> Bool {
  any entry in entries {
    entry.rule is :private(pattern) and patterns.matches(pattern, name)
  }
}

pub spec fn calls_opaque(entries: [Entry], kind: Kind, name: Str?) -> Bool {
  any entry in entries {
    entry.rule is :opaque(own_kind, own_name) and own_kind == kind and name == own_name
  }
}

// A record is as it was, unless an entry has its name, or the name that it's now been given.
pub spec fn is_marked_by(entries: [Entry], record: Record, had: Record) -> Bool {
  (record.mark == had.mark and record.name == had.name)
    or (calls_opaque(entries, had.kind, record.name)
      and (record.name == had.name or record.name == had.handle_name))
}

// The names that a release's records would only go by once they're marked.
pub fn handle_names(release: Release) -> Set<(Kind, Str)> {
  Set.of(release.records.filter_map(record => record.handle_name.map(name => (record.kind, name))))
}

// `old_handles` has the old release's `handle_names`, whichever release this is, since `opaque`
// only speaks for that one. Fails if it brings in a function whose declarations disagree.
pub fn Policy.apply(self, take release: Release, old_handles: Set<(Kind, Str)>) -> Applied {
  claim if @entries.is_empty() { succeeds and identical(result.release, old release) }
  claim if succeeds { result.release.has_types_of(old release) }
  claim if succeeds { result.release.has_functions_of(old release) }

  // A function is only left out, and a record is only marked, if an entry says so.
  claim if succeeds {
    every name, function in (old release).functions {
      result.release.functions.get(name) == function or calls_private(@entries, name)
    }
  }

  claim if succeeds {
    every at, record in (old release).records {
      is_marked_by(@entries, result.release.records[at], record)
    }
  }

  var applied = Applied { release }
  if @entries.is_empty() { return applied }
  index = PatternIndex.new(@entries)
  applied.drop_private_functions(index)
  applied.bring_in_system_functions(index)
  applied.mark_handles(@entries, old_handles)
  applied
}

fn Applied.drop_private_functions(edit self, index: PatternIndex) {
  claim every name, function in (old @release).functions {
    @release.functions.get(name) == function or calls_private(index.entries, name)
  }

  claim every name, _ in @release.functions { (old @release).functions.has(name) }
  claim @release.has_functions_of(old @release)

  var dropped = Set<Str>()
  for name, function in @release.functions {
    invariant every gone in dropped { calls_private(index.entries, gone) }

    if index.decide(name, edit @used) is some(:private(_)) {
      dropped.add(name)
      @release.private_functions[name] = function
    }
  }

  @release.functions.retain((name, _) => not dropped.has(name))
}

fn Applied.bring_in_system_functions(edit self, index: PatternIndex) {
  claim every name, function in (old @release).functions {
    @release.functions.get(name) == function
  }

  claim @release.has_functions_of(old @release)

  var brought = Map<Str, Function>()
  for name, function in @release.system_functions.by_symbol {
    invariant every added, _ in brought {
      not @release.functions.has(added) and @release.declares_function(added)
    }

    if @release.functions.has(name) { continue }
    if index.decide(name, edit @used) is some(:public(_)) { brought[name] = function }
  }

  @release.system_functions.check(brought)
  if brought.is_empty() { return }
  for name, function in brought { @release.functions[name] = function }

  // The order of the functions decides between chains of one length.
  var all = @release.functions.map((name, function) => (name, function))
  all.sort_by_int(((_, function)) => function.line)
  @release.functions = Map.of_pairs(all)
}

// Two records have one name if it's the tag of one, and the typedef of another that has no tag.
fn Applied.mark_handles(edit self, entries: [Entry], old_handles: Set<(Kind, Str)>) {
  claim @release.has_types_of(old @release)
  claim every at, record in (old @release).records {
    is_marked_by(entries, @release.records[at], record)
  }

  var named = Set<(Kind, Str)>(), found = Set<(Kind, Str)>()
  for entry in entries {
    invariant every key in named {
      any own in entries { own.rule is :opaque(kind, name) and (kind, name) == key }
    }

    if entry.rule is :opaque(kind, name) { named.add((kind, name)) }
  }

  for edit record in @release.records {
    if record.name is some(name) and named.has((record.kind, name)) {
      found.add((record.kind, name))
      if record.mark is :unmarked { record.mark = :in_policy }
    }

    key = (record.kind, record.handle_name else continue)
    if named.has(key) and old_handles.has(key) {
      found.add(key)
      record.name = record.handle_name
      record.mark = :in_policy
    }
  }

  for position, entry in entries {
    if entry.rule is :opaque(kind, name) and found.has((kind, name)) { @used.add(position) }
  }
}

// A policy may list every function by name, so only the patterns with a star are tried on each.
type PatternIndex { entries: [Entry], by_name: Map<Str, List<Size>>, starred: List<Size> }
  claim every name, positions in @by_name {
    every at in positions { @entries.get(at) is some(entry) and entry.rule.matches(name) }
  }

fn PatternIndex.new(entries: [Entry]) -> PatternIndex {
  claim result.entries == entries

  var by_name = Map<Str, List<Size>>(), starred = List<Size>()
  for at, entry in entries {
    invariant every name, positions in by_name {
      every earlier in positions { entries.get(earlier) is some(own) and own.rule.matches(name) }
    }

    pattern = entry.rule.pattern() else continue
    if pattern.has('*') { starred.push(at) } else { by_name.get_or_insert(pattern, []).push(at) }
  }

  PatternIndex { entries, by_name, starred }
}

// Returns the rule of the last entry that matches a name, and notes each one that does as used.
fn PatternIndex.decide(self, name: Str, edit used: Set<Size>) -> Rule? {
  claim if result is some(:private(_)) { calls_private(@entries, name) }

  var matching = @starred.filter(at => @entries[at].rule.matches(name))
  if @by_name.get(name) is some(exact) { matching.extend(exact) }
  used.extend(matching)
  @entries[try matching.max()].rule
}

fn Rule.pattern(self) -> Str? {
  match self {
    :private(pattern) | :public(pattern) => pattern
    :opaque(_, _) | :redirect(_, _) | :accept(_) => none
  }
}

fn Rule.matches(self, name: Str) -> Bool {
  @pattern() is some(pattern) and patterns.matches(pattern, name)
}
