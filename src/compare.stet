// Compares each pair of types that the walk reached, and traces every break to an edit.
part compare_enums, compare_moves, compare_records, compare_signatures

import ./alternatives { Outline }
import ./chains
import ./choices { ChoiceIndex }
import ./constant
import ./drift { Drift }
import ./layout { Member, Span }
import ./measures { Change, Measure, absent }
import ./registers { Classifier }
import ./room { Room }
import ./matching { Kept, Step }
import ./findings { Break, Cause, CauseId, Findings, Location }
import ./release { Body, Enumeration, Field, Record, Release, Signature, TypeId }
import ./spelling { spell, spell_bytes, spell_field }
import ./unreachable { ruled_out }
import ./walk { Mismatch, Pair, PairId, Relation, Releases, Subject, Walk }

// The edits that changed a record's or an enum's size and alignment. Whatever moves because it
// holds that type is listed under them too.
data Blame {
  size: CauseId? = none,
  alignment: CauseId? = none,
  sign: CauseId? = none,  // Only an enum has one, and it only matters to a bit-field.
  // This is the first edit to any of its fields, however deeply embedded.
  contents: CauseId? = none,
}

type Comparison {
  older: read Release,
  newer: read Release,
  pairs: [Pair],
  new_choices: read ChoiceIndex,
  old_classifier: Classifier,
  new_classifier: Classifier,
  findings: Findings,
  blames: SideTable<PairId, Blame>,
  renumbered: Map<Str, CauseId> = Map(),
  typedef_causes: Map<TypeId, CauseId> = Map(),
}

// A release is being compared with itself, and nothing has been found so far.
spec fn Comparison.is_quiet(self) -> Bool {
  identical(@older, @newer)
    and identical(@old_classifier, @new_classifier)
    and every pair in @pairs { pair.is_unchanged() }
    and @findings.is_empty()
}

pub spec fn is_intact(releases: Releases, pairs: [Pair], subject: Subject) -> Bool {
  measures.keeps_numbers(releases, subject) and walk.is_closed(releases.older, pairs, subject)
}

pub fn compare(releases: Releases, walked: Walk) -> List<Cause> {
  proved require walk.has_real_chains(releases.older, walked.pairs)
  proved require walk.are_matched(releases, walked.pairs)
  proved require walk.is_complete(releases, walked.pairs)
  proved require walked.new_choices.is_of(releases.newer)
  claim if releases.are_same() and walked.is_unchanged() { result.is_empty() }

  // If nothing is found, then the pairs have every public function and all that those expose,
  // however deep, and no number has changed in any of them.
  claim if result.is_empty() {
    every name, function in releases.older.functions {
      releases.newer.functions.has(name) and walk.has_function(walked.pairs, function.type_id)
    } and every pair in walked.pairs { is_intact(releases, walked.pairs, pair.subject) }
  }

  Releases { older, newer } = releases
  blames = SideTable<PairId, Blame>.filled(walked.pairs, Blame {})
  var comparison = Comparison {
    older,
    newer,
    pairs: walked.pairs,
    new_choices: walked.new_choices,
    old_classifier: Classifier.new(older),
    new_classifier: Classifier.new(newer),
    findings: Findings.new(),
    blames,
  }

  moved = comparison.blame_moved_choices()
  order = dependency_order(older, walked)
  for done, id in order {
    invariant comparison.findings.has_breaks() or every earlier in order[..done] {
      walked.pairs.get(Int(earlier)) is some(own) and is_intact(releases, walked.pairs, own.subject)
    }

    invariant if releases.are_same() and walked.is_unchanged() { comparison.is_quiet() }

    pair = walked.pairs[id]
    blame = match pair.subject {
      :enumeration(a, b) =>
        comparison.compare_enums(id, pair, older.enumerations[a], newer.enumerations[b], moved)
      :record(a, b) => comparison.compare_records(id, pair, older.records[a], newer.records[b])
      :signature(a, b) => {
        comparison.compare_signatures(id, pair, older.signature(a), newer.signature(b))
        continue
      }
    }

    comparison.blames[id] = blame
  }

  comparison.find_removed_functions()
  comparison.findings.into_root_causes()
}

// Puts each pair after those that it can pass blame to. C defines a choice before it's used,
// and a record before it's embedded.
fn dependency_order(older: Release, walked: Walk) -> List<PairId> {
  proved require walk.has_real_chains(older, walked.pairs)
  claim every at in 0..walked.pairs.size {
    any id in result { Int(id) == at }
  }

  var order = List.filled_by(walked.pairs.size, at => PairId.at(walked.pairs, at))
  order.sort_by(id => match walked.pairs[id].subject {
    :enumeration(defined, _) => (0, Int(defined))
    :record(defined, _) =>
      (1, older.records[defined].body?.rank else ruled_out("a pair is defined"))
    :signature(_, _) => (2, 0)
  })

  order
}

fn Comparison.releases(self) -> Releases { Releases { older: @older, newer: @newer } }
fn Comparison.title(self, pair: Pair) -> Text { chains.title(@releases(), pair) }

// No break has been forgotten since then.
spec fn Comparison.has_more_than(self, earlier: Comparison) -> Bool {
  @findings.has_breaks() or not earlier.findings.has_breaks()
}

// The pair at `site` is this one, and its steps are true.
spec fn Comparison.is_at(self, site: PairId, pair: Pair) -> Bool {
  @pairs.get(Int(site)) is some(own)
    and identical(own, pair)
    and pair.is_matched(@releases())
    and pair.is_expanded(@releases(), @pairs)
}

// Returns a cause for each step that adds or removes an item. Neighbors that were added or removed
// together are one edit, apart from those with a `known_cause`. The other two functions give an
// item's name and line.
fn Comparison.blame_runs(
  edit self,
  pair: Pair,
  noun: Str,
  old_item: fn(Size) -> (Str, Int),
  new_item: fn(Size) -> (Str, Int),
  known_cause: fn(Step) -> CauseId?,
) -> List<CauseId?> {
  claim @has_more_than(old self)
  claim result.size == pair.steps.size
  claim every at, step in pair.steps { (result[at] is none) == (step is :kept(_)) }
  claim if pair.is_unchanged() {
    identical(self, old self) and every cause in result { cause is none }
  }

  var causes = List<CauseId?>()
  runs = pair.steps.chunks_by(step => (step is :added(_), step is :removed(_), known_cause(step)))
  for done, run in runs {
    invariant causes.size + runs[done..].flat_map(rest => rest).size == pair.steps.size
    invariant pair.steps[causes.size..] == runs[done..].flat_map(rest => rest)
    invariant every at, cause in causes { (cause is none) == (pair.steps[at] is :kept(_)) }

    prove every at, step in run { step == pair.steps[causes.size + at] }
    prove every step in run { (step is :kept(_)) == (run[0] is :kept(_)) }
    cause: CauseId? = match run[0] {
      :kept(_) => none
      _ if known_cause(run[0]) is some(known) => known
      :removed(first) => {
        names = List.filled_by(run.size, at => old_item(first + at).0)
        @findings.add_cause(
          "{@title(pair)}: {were(noun, names)} removed",
          :old_line(old_item(first).1),
        )
      }
      :added(first) => {
        names = List.filled_by(run.size, at => new_item(first + at).0)
        @findings.add_cause(
          "{@title(pair)}: {were(noun, names)} added",
          :new_line(new_item(first).1),
        )
      }
    }

    causes.grow_by(run.size, cause)
  }

  causes
}

fn were(noun: Str, names: [Str]) -> Text {
  if names is [name] { "{noun} {name} was" } else { "{noun}s {names.join(", ")} were" }
}

fn Comparison.add_break(
  edit self,
  cause: CauseId,
  site: PairId,
  aspect: Str,
  older: Str,
  newer: Str,
) {
  @findings.add_break(cause, Break { site: :pair(site), aspect, older, newer })
}

// Every size, alignment, offset and choice's value that's reported goes through here.
fn Comparison.add_change(
  edit self,
  cause: CauseId,
  site: PairId,
  measure: Measure,
  older: i128?,
  newer: i128?,
) {
  proved require @pairs.get(Int(site)) is some(pair)
    and Change { measure, older, newer }.is_exact(@releases(), pair.subject)

  @add_break(cause, site, measure.aspect(), measure.spell(older), measure.spell(newer))
}

// A field, a parameter or a result whose two types don't match.
data Retyped {
  owner: Text,
  label: Text,
  line: Int,
  older: TypeId,
  newer: TypeId,
  is_parameter: Bool = false,
}

// An array parameter is passed as a pointer.
fn Retyped.size(self, side: Release, id: TypeId) -> Int? {
  if @is_parameter and side.form(id) is :array(_) { return release.pointer_shape.size }
  (try side.shape(id)).size
}

// Records the break, and returns its cause. Every use of a typedef that changed shares one cause.
fn Comparison.report_mismatch(
  edit self,
  site: PairId,
  slot: Retyped,
  mismatch: Mismatch,
) -> CauseId {
  cause = @blame_mismatch(slot, mismatch)
  match mismatch.kind {
    :realigned(had, has) => @add_break(cause, site, "alignment of {slot.label}", "{had}", "{has}")
    :type_changed | :resized(_, _) => {
      var had = spell(@older, slot.older), has = spell(@newer, slot.newer)
      if slot.size(@older, slot.older) is some(a)
          and slot.size(@newer, slot.newer) is some(b)
          and a != b {
        had.add(" ({spell_bytes(a)})")
        has.add(" ({spell_bytes(b)})")
      }

      @add_break(cause, site, "type of {slot.label}", had, has)
    }
  }

  cause
}

fn Comparison.blame_mismatch(edit self, slot: Retyped, mismatch: Mismatch) -> CauseId {
  if mismatch.kind is :resized(a, b)
      and @older.form(a) is :array(had)
      and @newer.form(b) is :array(has) {
    if @blame_constants(had.mentions, has.mentions) is some(cause) { return cause }
  }

  alias = mismatch.alias
    else return @findings.add_cause("{slot.owner}: {slot.label} changed type", :new_line(slot.line))

  if @typedef_causes.get(alias.older) is some(known) { return known }
  cause = @findings.add_cause("typedef {alias.name} changed", :new_line(alias.line))
  @typedef_causes[alias.older] = cause
  cause
}
