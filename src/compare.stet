// Compares each pair of types that the walk reached, and traces every break to an edit.
part compare_signatures

import ./chains
import ./findings { Break, CauseId, Findings, Location }
import ./release { Release, Signature, TypeId }
import ./spelling { spell, spell_bytes }
import ./walk { Mismatch, Pair, PairId, Relation, Releases, Walk }

// The value of something that only one release has.
const absent = "absent"

type Comparison {
  older: read Release,
  newer: read Release,
  findings: Findings,
  typedef_causes: Map<TypeId, CauseId> = Map(),
}

pub fn compare(releases: Releases, walked: Walk) -> Findings {
  var comparison = Comparison {
    older: releases.older,
    newer: releases.newer,
    findings: Findings.new(),
  }

  for id: PairId, pair in walked.pairs {
    if pair.subject is :signature(a, b) {
      comparison.compare_signatures(
        id,
        pair,
        releases.older.signature(a),
        releases.newer.signature(b),
      )
    }
  }

  comparison.find_removed_functions()
  comparison.findings
}

fn Comparison.add_break(
  edit self,
  cause: CauseId,
  site: PairId,
  aspect: Str,
  older: Str,
  newer: Str,
) {
  @findings.add_break(cause, Break { site: :pair(site), aspect, older, newer })
}

// A field, a parameter or a result whose two types don't match.
data Retyped { owner: Text, label: Text, line: Int, older: TypeId, newer: TypeId }

// Records the break, and returns its cause. Every use of a typedef that changed shares one cause.
fn Comparison.report_mismatch(
  edit self,
  site: PairId,
  slot: Retyped,
  mismatch: Mismatch,
) -> CauseId {
  cause = @blame_mismatch(slot, mismatch)
  match mismatch.kind {
    :realigned(had, has) => @add_break(cause, site, "alignment of {slot.label}", "{had}", "{has}")
    :type_changed => {
      var had = spell(@older, slot.older), has = spell(@newer, slot.newer)
      if @older.shape(slot.older) is some(a)
          and @newer.shape(slot.newer) is some(b)
          and a.size != b.size {
        had.add(" ({spell_bytes(a.size)})")
        has.add(" ({spell_bytes(b.size)})")
      }

      @add_break(cause, site, "type of {slot.label}", had, has)
    }
  }

  cause
}

fn Comparison.blame_mismatch(edit self, slot: Retyped, mismatch: Mismatch) -> CauseId {
  (old_alias, new_alias) = mismatch.alias
    else return @findings.add_cause("{slot.owner}: {slot.label} changed type", :new_line(slot.line))

  if @typedef_causes.get(old_alias) is some(known) { return known }
  :alias(alias) = @newer.declared_form(new_alias) else panic("a mismatch's alias is a typedef")
  cause = @findings.add_cause("typedef {alias.name} changed", :new_line(alias.line))
  @typedef_causes[old_alias] = cause
  cause
}
