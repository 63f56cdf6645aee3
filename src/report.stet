// Writes the findings for the library's maintainer.
import ./accepting { Accepted }
import ./chains
import ./findings { Cause, Site }
import ./policy { Policy }
import ./preparing { Prepared }
import ./walk { Exposure, Pair, Releases, Walk }
import ./release { EnumerationId, RecordId }

pub data Report { releases: Releases, walked: read Walk, old_file: Str, new_file: Str }

// Passes the report on a piece at a time, since long chains can make it far larger than its input.
pub fn Report.write<E>(self, causes: [Cause], add: fn([u8]) fails E) {
  proved require walk.has_real_chains(@releases.older, @walked.pairs)

  for position, cause in causes {
    add("{position + 1}. {@heading(cause)}\n")
    for at, found in cause.breaks {
      if at == 0 or cause.breaks[at - 1].site != found.site { add(@introduce(found.site)) }
      add("     {found.change()}\n")
    }

    add("\n")
  }

  if causes.is_empty() {
    add("No breaks.\n")
  } else {
    break_count = causes.sum(cause => cause.breaks.size)
    add("{count(break_count, "break")} from {count(causes.size, "root cause")}.\n")
  }

  add(@coverage())
}

// Writes the policy entries that would accept every one of these breaks.
pub fn Report.write_entries<E>(self, causes: [Cause], add: fn([u8]) fails E) {
  for cause in causes {
    add("# {cause.summary}\n")
    for found in cause.breaks { add("accept {accepting.quote(@releases, @walked, found)}\n") }
  }
}

fn Report.heading(self, cause: Cause) -> Text {
  match cause.location {
    :old_line(line) => "{cause.summary} ({@old_file}:{line})"
    :new_line(line) => "{cause.summary} ({@new_file}:{line})"
  }
}

fn Report.introduce(self, site: Site) -> Text {
  proved require walk.has_real_chains(@releases.older, @walked.pairs)

  match site {
    :removed_function(name) => "   function {name}\n     via {name}()\n"
    :pair(id) => {
      chain = chains.spell_chain(@releases, @walked, id)
      "   {@describe(@walked.pairs[id])}\n     via {chain}\n"
    }
  }
}

// Names a pair. For a record, this also says why callers depend on its layout.
fn Report.describe(self, pair: Pair) -> Text {
  title = chains.title(@releases, pair)
  :record(id, _) = pair.subject else return title
  if @releases.older.records[id].is_marked_opaque() {
    "{title}, which is marked opaque, but which callers {verb(pair.exposure)}"
  } else {
    "{title}, which callers {verb(pair.exposure)}"
  }
}

table verb(exposure: Exposure) -> Str {
  :passed    => "pass or receive by value"
  :embedded  => "embed"
  :allocated => "allocate"
}

// Says what was compared, so that "No breaks" can't be mistaken for more than it is.
fn Report.coverage(self) -> Text {
  var enums = Set<EnumerationId>()
  for pair in @walked.pairs {
    if pair.subject is :enumeration(id, _) { enums.add(id) }
  }

  older = @releases.older
  records = @walked.records()
  var text = "Compared {count(older.functions.size, "function")}, {count(records.size, "record")}"
  text.add(" and {count(enums.size, "enum")}.\n")
  handles = @free_handles(@walked.handles.difference(records)).map(id => older.records[id].title())
  if not handles.is_empty() {
    text.add("Held only by handle, and free to change: {handles.join(", ")}.\n")
  }

  text
}

// Callers may have held a record by value in a place where the walk stopped. If that's possible,
// this walks the old release beside itself.
fn Report.free_handles(self, take handles: Set<RecordId>) -> Set<RecordId> {
  older = @releases.older
  is_any_defined = handles.any(id => older.records[id].body is not none)
  if not (is_any_defined and @walked.stopped_early(@releases)) { return handles }
  handles.difference(walk.walk(Releases { older, newer: older }).records())
}

// Says what a policy left out, and which of its entries did nothing.
pub fn policy_summary(rules: Policy, prepared: Prepared, accepted: Accepted) -> Text {
  var text = "Left out: {count(prepared.older.private_functions.size, "private function")}"
  text.add(" and {count(accepted.places.size, "accepted break")}.\n")

  var used = copy prepared.used
  used.extend(accepted.places.keys())
  for position, entry in rules.entries {
    if used.has(position) { continue }
    text.add("Unused policy line {entry.line}: {entry.text}\n")
  }

  text
}

fn count(number: Int, noun: Str) -> Text { number.with_noun(noun, "{noun}s") }
