// Follows the types of two releases side by side, from the public functions.
//
// Two types are paired if they're used in the same place, unless their names show that one was put
// in place of the other. The walk is breadth first and visits each pair once, so it ends on
// recursive types, and each pair's chain is a shortest one.
part walk_handles, walk_layers, walk_rules, walk_slots

import ./choices { ChoiceIndex }
import ./matching { Item, Step }
import ./namesakes { Namesakes }
import ./release { Body, Enumeration, EnumerationId, RecordId, Release, Signature, TypeId }

pub type PairId = index of Walk.pairs

// Each case has the old release's type, and then the new one's.
pub type Subject =
  | signature(TypeId, TypeId)
  | record(RecordId, RecordId)
  | enumeration(EnumerationId, EnumerationId)

// A place in an old type that has a type of its own.
pub type Slot = result | parameter(Size) | field(Size)

pub type Origin = function(name: Str) | slot(owner: PairId, slot: Slot)

// How callers come to depend on a type's layout.
pub type Exposure = passed | embedded | allocated

// A difference between two types that matters to a compiled program. `alias` is the innermost
// typedef that both releases use around the difference, if there is one.
pub data Mismatch { kind: MismatchKind, alias: SharedAlias? }

// A typedef that both releases have, with its line in the new one.
pub data SharedAlias { older: TypeId, name: Str, line: Int }

pub type MismatchKind =
  | type_changed
  | resized(older: TypeId, newer: TypeId)
  | realigned(older: Int, newer: Int)

// How a slot's two types relate. `held` is the record or enum whose bytes are in the slot itself.
pub data Relation { mismatch: Mismatch? = none, held: PairId? = none }

pub data Pair {
  subject: Subject,
  origin: Origin,
  exposure: Exposure,
  steps: List<Step> = [],          // These match up the parameters, the fields or the choices.
  relations: List<Relation> = [],  // There's one for each step, and then one for a result.
}

pub type Walk {
  pub readonly pairs: List<Pair> = [],
  pub readonly handles: Set<RecordId> = Set(),
  pub readonly new_choices: ChoiceIndex,
  seen: Map<Subject, PairId> = Map(),
  namesakes: Namesakes,
  heirs: Map<EnumerationId, EnumerationId?> = Map(),  // This remembers what `find_heir` gave.
  renamings: Renamings,
}
  claim every pair in @pairs { matching.all_count_on(pair.steps) }
  claim every subject, id in @seen { @pairs.get(Int(id))?.subject == subject }

pub data Releases { older: read Release, newer: read Release }

pub fn walk(releases: Releases) -> Walk {
  claim if releases.are_same() { result.is_unchanged() }
  claim has_real_chains(releases.older, result.pairs)
  claim are_matched(releases, result.pairs)
  claim is_complete(releases, result.pairs)
  claim result.new_choices.is_of(releases.newer)

  // No use of a renamed handle can be judged until all of them have been seen. So this takes every
  // renaming on trust, and only starts again if one turns out to be split.
  trusting = walk_once(releases, Splits {})
  if trusting.renamings.split.is_empty() { return trusting }
  suspected = take trusting.renamings.split  // This frees the rest of that walk.
  walk_once(releases, settle_splits(releases, suspected))
}

fn walk_once(releases: Releases, take known: Splits) -> Walk {
  claim if releases.are_same() { result.is_unchanged() }
  claim has_real_chains(releases.older, result.pairs)
  claim are_matched(releases, result.pairs)
  claim is_complete(releases, result.pairs)
  claim result.new_choices.is_of(releases.newer)

  var walked = Walk {
    renamings: Renamings { known },
    namesakes: Namesakes.new(releases.older, releases.newer),
    new_choices: ChoiceIndex.new(releases.newer),
  }

  for name, function in releases.older.functions {
    invariant if releases.are_same() { walked.is_unchanged() }

    invariant every done, own in releases.older.functions {
      _rest.has(done)
        or not releases.newer.functions.has(done)
        or has_function(walked.pairs, own.type_id)
    }

    successor = releases.newer.functions.get(name) else continue
    subject: Subject = :signature(function.type_id, successor.type_id)
    walked.pairs.push(Pair { subject, origin: :function(name), exposure: :passed })
  }

  var next = 0
  while next < walked.pairs.size {
    invariant has_real_chains(releases.older, walked.pairs)

    // Each pair before `next` has had its items matched up, and its slots followed.
    invariant every at, pair in walked.pairs { at >= next or pair.is_matched(releases) }

    invariant every at, pair in walked.pairs {
      at >= next or pair.is_expanded(releases, walked.pairs)
    }

    walked.expand(releases, PairId.at(walked.pairs, next))
    next += 1
  }

  walked
}

// The old records whose layouts callers depend on.
pub fn Walk.records(self) -> Set<RecordId> {
  Set.of(@pairs.filter_map(pair => if pair.subject is :record(id, _) { id } else { none }))
}

// Whether anything was removed or retyped, and so wasn't followed.
pub fn Walk.stopped_early(self, releases: Releases) -> Bool {
  @pairs.count(pair => pair.origin is :function(_)) < releases.older.functions.size
    or @pairs.any(pair => {
      pair.steps.any(step => step is :removed(_))
        or pair.relations.any(relation => relation.mismatch is not none)
        or (pair.subject is :record(_, id) and releases.newer.records[id].body is none)
    })
}

fn Walk.expand(edit self, releases: Releases, id: PairId) {
  from releases
  proved require has_real_chains(releases.older, @pairs)
  proved require @new_choices.is_of(releases.newer)
  claim has_real_chains(releases.older, @pairs) and expands_only(@pairs, old @pairs, id)
  claim @pairs[id].is_matched(releases) and @pairs[id].is_expanded(releases, @pairs)
  claim if releases.are_same() and (old self).is_unchanged() { @is_unchanged() }

  Releases { older, newer } = releases
  match @pairs[id].subject {
    :signature(a, b) => @expand_signatures(releases, id, older.signature(a), newer.signature(b))
    :record(a, b) => if older.records[a].body is some(old_body)
        and newer.records[b].body is some(new_body) {
      @expand_bodies(releases, id, old_body, new_body)
    }
    :enumeration(a, b) => @pairs[id].steps = @match_choices(older.enumerations[a], newer, b)
  }
}

// A choice that has another value in some other enum wasn't renamed, whatever took its place.
fn Walk.match_choices(self, had: Enumeration, newer: Release, id: EnumerationId) -> List<Step> {
  proved require @new_choices.is_of(newer)
  claim matching.all_count_on(result)
  claim newer.enumerations.get(Int(id)) is some(has)
    and matches(result, named_choices(had), named_choices(has))
    and every step in result { not hides_move(step, had, has, newer) }
  claim if identical(had, newer.enumerations[id]) {
    every step in result { step is :kept(kept) and kept.older == kept.newer }
  }

  has = newer.enumerations[id]
  var moved = Set<Str>()
  for done, choice in had.choices {
    invariant every earlier in had.choices[..done] {
      moved.has(earlier.name)
        or matching.has_name(named_choices(has), earlier.name)
        or not newer.renumbers(earlier.name, earlier.value)
    }

    if @new_choices.find_renumbered(choice) is some(found) and found.owner != id {
      moved.add(choice.name)
    }
  }

  matching.match_up(choice_items(had), choice_items(has), moved)
}

fn choice_items(enumeration: Enumeration) -> List<Item> {
  claim identical(result, named_choices(enumeration))

  enumeration.choices.map(choice => Item { name: choice.name, place: (choice.value, 0) })
}

// A position only identifies a parameter while the count stays the same.
fn parameter_items(signature: Signature) -> List<Item> {
  count = signature.parameters.size
  List.filled_by(count, at => Item { name: signature.parameters[at].name, place: (at, count) })
}

fn Walk.expand_signatures(
  edit self,
  releases: Releases,
  id: PairId,
  older: Signature,
  newer: Signature,
) {
  from releases
  proved require has_real_chains(releases.older, @pairs)
  proved require @pairs.get(Int(id))?.subject is some(:signature(own, _))
    and releases.older.find_form(own) is some(:function(signature))
    and identical(signature, older)
  claim @pairs[id].is_expanded(releases, @pairs)
  claim has_real_chains(releases.older, @pairs) and expands_only(@pairs, old @pairs, id)
  claim if releases.are_same() and identical(older, newer) and (old self).is_unchanged() {
    @is_unchanged()
  }

  steps = matching.match_up(parameter_items(older), parameter_items(newer))
  var relations = List<Relation>.filled(steps.size, Relation {})
  for at, step in steps {
    invariant every i in 0..at {
      if steps[i] is :kept(done) and relations[i].mismatch is none {
        older.parameters.get(done.older) is some(own)
          and is_followed(releases.older, @pairs, own.type_id)
      }
    }

    :kept(kept) = step else continue
    types = (older.parameters[kept.older].type_id, newer.parameters[kept.newer].type_id)
    relations[at] = @relate(releases, types, id, :parameter(kept.older))
  }

  relations.push(@relate(releases, (older.result, newer.result), id, :result))
  @pairs[id].steps = steps
  @pairs[id].relations = relations
}

fn field_items(body: Body) -> List<Item> {
  claim identical(result, named_fields(body))

  body.fields.map(field => Item { name: field.name, place: (field.offset, field.member.bits()) })
}

fn Walk.expand_bodies(edit self, releases: Releases, id: PairId, older: Body, newer: Body) {
  from releases
  proved require has_real_chains(releases.older, @pairs)
  proved require @pairs.get(Int(id))?.subject is some(:record(own, _))
    and releases.older.find_body(own) is some(body)
    and identical(body, older)
  claim @pairs[id].is_expanded(releases, @pairs)
  claim matches(@pairs[id].steps, named_fields(older), named_fields(newer))
  claim has_real_chains(releases.older, @pairs) and expands_only(@pairs, old @pairs, id)
  claim if releases.are_same() and identical(older, newer) and (old self).is_unchanged() {
    @is_unchanged()
  }

  steps = matching.match_up(field_items(older), field_items(newer))
  var relations = List<Relation>.filled(steps.size, Relation {})
  for at, step in steps {
    invariant every i in 0..at {
      if steps[i] is :kept(done) and relations[i].mismatch is none {
        older.fields.get(done.older) is some(own)
          and (own.is_reserved() or is_followed(releases.older, @pairs, own.type_id))
      }
    }

    :kept(kept) = step else continue
    had = older.fields[kept.older]
    types = (had.type_id, newer.fields[kept.newer].type_id)
    relations[at] = @relate(releases, types, id, :field(kept.older), had.is_reserved())
  }

  @pairs[id].steps = steps
  @pairs[id].relations = relations
}

fn Walk.visit(edit self, subject: Subject, origin: Origin, exposure: Exposure) -> PairId {
  from origin
  claim @pairs.get(Int(result))?.subject == subject

  if @seen.get(subject) is some(known) { return known }
  @pairs.push(Pair { subject, origin, exposure })
  id = PairId.at(@pairs, @pairs.size - 1)
  @seen[subject] = id
  id
}
