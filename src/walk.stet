// Follows the types of two releases side by side, from the public functions.
//
// Types are paired by where they're used, and not by name. The walk is breadth first and visits
// each pair once, so it ends on recursive types, and each pair's chain is a shortest one.
part walk_rules

import ./choices { ChoiceIndex }
import ./matching { Item, Step }
import ./namesakes { Namesakes }
import ./release { Body, Enumeration, EnumerationId, RecordId, Release, Signature, TypeId }

pub type PairId = index of Walk.pairs

// Each case has the old release's type, and then the new one's.
pub type Subject =
  | signature(TypeId, TypeId)
  | record(RecordId, RecordId)
  | enumeration(EnumerationId, EnumerationId)

// A place in an old type that has a type of its own.
pub type Slot = result | parameter(Size) | field(Size)

pub type Origin = function(name: Str) | slot(owner: PairId, slot: Slot)

// How callers come to depend on a type's layout.
pub type Exposure = passed | embedded | allocated

// A difference between two types that matters to a compiled program. `alias` is the innermost
// typedef that both releases use around the difference, if there is one.
pub data Mismatch { kind: MismatchKind, alias: SharedAlias? }

// A typedef that both releases have, with its line in the new one.
pub data SharedAlias { older: TypeId, name: Str, line: Int }

pub type MismatchKind =
  | type_changed
  | resized(older: TypeId, newer: TypeId)
  | realigned(older: Int, newer: Int)

// How a slot's two types relate. `held` is the record or enum whose bytes are in the slot itself.
pub data Relation { mismatch: Mismatch? = none, held: PairId? = none }

pub data Pair {
  subject: Subject,
  origin: Origin,
  exposure: Exposure,
  steps: List<Step> = [],          // These match up the parameters, the fields or the choices.
  relations: List<Relation> = [],  // There's one for each step, and then one for a result.
}

// The handles that earlier passes found to be split.
data KnownSplits {
  reported: Set<RecordId> = Set(),    // Each use of these is a mismatch.
  unfollowed: Set<RecordId> = Set(),  // These aren't compared, even if callers hold them by value.
}

pub type Walk {
  pub readonly pairs: List<Pair> = [],
  pub readonly handles: Set<RecordId> = Set(),
  pub readonly new_choices: ChoiceIndex,
  seen: Map<Subject, PairId> = Map(),
  namesakes: Namesakes,
  new_names: Set<Str>,
  heirs: Map<EnumerationId, EnumerationId?> = Map(),  // This remembers what `find_heir` gave.
  renamed_handles: Map<RecordId, RecordId> = Map(),
  split_handles: Set<RecordId> = Set(),  // The uses of these got more than one new name.
  known_splits: KnownSplits,
}
  claim every pair in @pairs { matching.all_count_on(pair.steps) }
  claim every subject, id in @seen { @pairs.get(Int(id))?.subject == subject }

pub data Releases { older: read Release, newer: read Release }

pub fn walk(releases: Releases) -> Walk {
  claim if releases.are_same() { result.is_unchanged() }
  claim has_real_chains(releases.older, result.pairs)
  claim are_matched(releases, result.pairs)
  claim is_complete(releases, result.pairs)
  claim result.new_choices.is_of(releases.newer)

  // No use of a renamed handle can be judged until all of them have been seen.
  trusting = walk_once(releases, KnownSplits {})
  if trusting.split_handles.is_empty() { return trusting }

  // A handle's other name may only turn up inside the record of a split one. So the walk only stops
  // at the handles that are split without looking there, and reports all that it then finds.
  unfollowed = walk_once(releases, KnownSplits { unfollowed: trusting.split_handles }).split_handles
  reported = walk_once(releases, KnownSplits { unfollowed }).split_handles
  walk_once(releases, KnownSplits { reported, unfollowed })
}

fn walk_once(releases: Releases, take known_splits: KnownSplits) -> Walk {
  claim if releases.are_same() { result.is_unchanged() }
  claim has_real_chains(releases.older, result.pairs)
  claim are_matched(releases, result.pairs)
  claim is_complete(releases, result.pairs)
  claim result.new_choices.is_of(releases.newer)

  var walked = Walk {
    known_splits,
    namesakes: Namesakes.new(releases.older, releases.newer),
    new_names: releases.newer.type_names(),
    new_choices: ChoiceIndex.new(releases.newer),
  }

  for name, function in releases.older.functions {
    invariant if releases.are_same() { walked.is_unchanged() }

    invariant every done, own in releases.older.functions {
      _rest.has(done)
        or not releases.newer.functions.has(done)
        or has_function(walked.pairs, own.type_id)
    }

    successor = releases.newer.functions.get(name) else continue
    subject: Subject = :signature(function.type_id, successor.type_id)
    walked.pairs.push(Pair { subject, origin: :function(name), exposure: :passed })
  }

  var next = 0
  while next < walked.pairs.size {
    invariant has_real_chains(releases.older, walked.pairs)

    // Each pair before `next` has had its items matched up, and its slots followed.
    invariant every at, pair in walked.pairs { at >= next or pair.is_matched(releases) }

    invariant every at, pair in walked.pairs {
      at >= next or pair.is_expanded(releases, walked.pairs)
    }

    walked.expand(releases, PairId.at(walked.pairs, next))
    next += 1
  }

  walked
}

// The old records whose layouts callers depend on.
pub fn Walk.records(self) -> Set<RecordId> {
  Set.of(@pairs.filter_map(pair => if pair.subject is :record(id, _) { id } else { none }))
}

// Whether anything was removed or retyped, and so wasn't followed.
pub fn Walk.stopped_early(self, releases: Releases) -> Bool {
  @pairs.count(pair => pair.origin is :function(_)) < releases.older.functions.size
    or @pairs.any(pair => {
      pair.steps.any(step => step is :removed(_))
        or pair.relations.any(relation => relation.mismatch is not none)
        or (pair.subject is :record(_, id) and releases.newer.records[id].body is none)
    })
}

fn Walk.expand(edit self, releases: Releases, id: PairId) {
  from releases
  proved require has_real_chains(releases.older, @pairs)
  proved require @new_choices.is_of(releases.newer)
  claim has_real_chains(releases.older, @pairs) and expands_only(@pairs, old @pairs, id)
  claim @pairs[id].is_matched(releases) and @pairs[id].is_expanded(releases, @pairs)
  claim if releases.are_same() and (old self).is_unchanged() { @is_unchanged() }

  Releases { older, newer } = releases
  match @pairs[id].subject {
    :signature(a, b) => @expand_signatures(releases, id, older.signature(a), newer.signature(b))
    :record(a, b) => if older.records[a].body is some(old_body)
        and newer.records[b].body is some(new_body) {
      @expand_bodies(releases, id, old_body, new_body)
    }
    :enumeration(a, b) => @pairs[id].steps = @match_choices(older.enumerations[a], newer, b)
  }
}

// A choice that has another value in some other enum wasn't renamed, whatever took its place.
fn Walk.match_choices(self, had: Enumeration, newer: Release, id: EnumerationId) -> List<Step> {
  proved require @new_choices.is_of(newer)
  claim matching.all_count_on(result)
  claim newer.enumerations.get(Int(id)) is some(has)
    and matches(result, named_choices(had), named_choices(has))
    and every step in result { not hides_move(step, had, has, newer) }
  claim if identical(had, newer.enumerations[id]) {
    every step in result { step is :kept(kept) and kept.older == kept.newer }
  }

  has = newer.enumerations[id]
  var moved = Set<Str>()
  for done, choice in had.choices {
    invariant every earlier in had.choices[..done] {
      moved.has(earlier.name)
        or matching.has_name(named_choices(has), earlier.name)
        or not newer.renumbers(earlier.name, earlier.value)
    }

    if @new_choices.find_renumbered(choice) is some(found) and found.owner != id {
      moved.add(choice.name)
    }
  }

  matching.match_up(choice_items(had), choice_items(has), moved)
}

fn choice_items(enumeration: Enumeration) -> List<Item> {
  claim identical(result, named_choices(enumeration))

  enumeration.choices.map(choice => Item { name: choice.name, place: (choice.value, 0) })
}

// A position only identifies a parameter while the count stays the same.
fn parameter_items(signature: Signature) -> List<Item> {
  count = signature.parameters.size
  List.filled_by(count, at => Item { name: signature.parameters[at].name, place: (at, count) })
}

fn Walk.expand_signatures(
  edit self,
  releases: Releases,
  id: PairId,
  older: Signature,
  newer: Signature,
) {
  from releases
  proved require has_real_chains(releases.older, @pairs)
  proved require @pairs.get(Int(id))?.subject is some(:signature(own, _))
    and releases.older.find_form(own) is some(:function(signature))
    and identical(signature, older)
  claim @pairs[id].is_expanded(releases, @pairs)
  claim has_real_chains(releases.older, @pairs) and expands_only(@pairs, old @pairs, id)
  claim if releases.are_same() and identical(older, newer) and (old self).is_unchanged() {
    @is_unchanged()
  }

  steps = matching.match_up(parameter_items(older), parameter_items(newer))
  var relations = List<Relation>.filled(steps.size, Relation {})
  for at, step in steps {
    invariant every i in 0..at {
      if steps[i] is :kept(done) and relations[i].mismatch is none {
        older.parameters.get(done.older) is some(own)
          and is_followed(releases.older, @pairs, own.type_id)
      }
    }

    :kept(kept) = step else continue
    types = (older.parameters[kept.older].type_id, newer.parameters[kept.newer].type_id)
    relations[at] = @relate(releases, types, id, :parameter(kept.older))
  }

  relations.push(@relate(releases, (older.result, newer.result), id, :result))
  @pairs[id].steps = steps
  @pairs[id].relations = relations
}

fn field_items(body: Body) -> List<Item> {
  claim identical(result, named_fields(body))

  body.fields.map(field => Item { name: field.name, place: (field.offset, field.member.bits()) })
}

fn Walk.expand_bodies(edit self, releases: Releases, id: PairId, older: Body, newer: Body) {
  from releases
  proved require has_real_chains(releases.older, @pairs)
  proved require @pairs.get(Int(id))?.subject is some(:record(own, _))
    and releases.older.find_body(own) is some(body)
    and identical(body, older)
  claim @pairs[id].is_expanded(releases, @pairs)
  claim matches(@pairs[id].steps, named_fields(older), named_fields(newer))
  claim has_real_chains(releases.older, @pairs) and expands_only(@pairs, old @pairs, id)
  claim if releases.are_same() and identical(older, newer) and (old self).is_unchanged() {
    @is_unchanged()
  }

  steps = matching.match_up(field_items(older), field_items(newer))
  var relations = List<Relation>.filled(steps.size, Relation {})
  for at, step in steps {
    invariant every i in 0..at {
      if steps[i] is :kept(done) and relations[i].mismatch is none {
        older.fields.get(done.older) is some(own)
          and (own.is_reserved() or is_followed(releases.older, @pairs, own.type_id))
      }
    }

    :kept(kept) = step else continue
    had = older.fields[kept.older]
    types = (had.type_id, newer.fields[kept.newer].type_id)
    relations[at] = @relate(releases, types, id, :field(kept.older), had.is_reserved())
  }

  @pairs[id].steps = steps
  @pairs[id].relations = relations
}

fn Walk.visit(edit self, subject: Subject, origin: Origin, exposure: Exposure) -> PairId {
  from origin
  claim @pairs.get(Int(result))?.subject == subject

  if @seen.get(subject) is some(known) { return known }
  @pairs.push(Pair { subject, origin, exposure })
  id = PairId.at(@pairs, @pairs.size - 1)
  @seen[subject] = id
  id
}

// Peels pointers and arrays off a slot's two types together, and visits what's inside them.
fn Walk.relate(
  edit self,
  releases: Releases,
  types: (TypeId, TypeId),
  owner: PairId,
  slot: Slot,
  is_reserved: Bool = false,
) -> Relation {
  proved require has_real_chains(releases.older, @pairs)
  proved require @pairs.get(Int(owner)) is some(pair)
    and slot_type(releases.older, pair.subject, slot) == types.0
  claim has_real_chains(releases.older, @pairs) and extends(@pairs, old @pairs)
  claim if result.mismatch is none and not is_reserved {
    is_followed(releases.older, @pairs, types.0)
  }

  // A handle that keeps its name isn't a mismatch, whatever has happened to its record.
  claim if releases.is_kept_handle(types.0, types.1) {
    result.mismatch is none and result.held is none
  }

  claim if releases.are_same() and types.0 == types.1 {
    result.mismatch is none and if (old self).is_unchanged() { @is_unchanged() }
  }

  var a = types.0, b = types.1, alias: SharedAlias? = none, mismatch: Mismatch? = none
  var exposure: Exposure = if slot is :field(_) { :embedded } else { :passed }
  var realignment: Mismatch? = none, is_in_slot = true, is_pointee = false
  var is_indirect = false  // Unlike is_pointee, this is also true inside an array parameter.
  spec var depth = 0
  loop {
    invariant if releases.is_kept_handle(types.0, types.1) {
      mismatch is none
        and realignment is none
        and depth <= 1
        and releases.newer.inside(types.1, depth) == b
    }

    invariant depth >= 0 and releases.older.inside(types.0, depth) == a
    invariant is_pointee
      == (depth > 0
        and releases.older.inside(types.0, depth - 1) is some(holder)
        and releases.older.find_form(holder) is some(:pointer(_)))
    invariant if releases.are_same() and types.0 == types.1 {
      a == b and mismatch is none and realignment is none
    }

    alias = releases.shared_alias(a, b) else alias
    is_parameter = is_in_slot and slot is :parameter(_)
    layer = releases.peel(a, b, is_parameter) else break
    if layer.is_resized {
      mismatch = mismatch else Mismatch { kind: :resized(a, b), alias }
    }

    if layer.is_indirect {
      is_in_slot = false
      exposure = :allocated
    }

    is_pointee = releases.older.form(a) is :pointer(_)
    is_indirect = layer.is_indirect
    realignment = realignment else releases.realignment(a, b, alias)
    (a, b) = (layer.older, layer.newer)
    spec depth += 1
  }

  if not is_reserved and @find_renaming(releases, a, b) is some((handle, successor)) {
    if @renamed_handles.get_or_insert(handle, successor) != successor { @split_handles.add(handle) }
    if @known_splits.reported.has(handle) {
      mismatch = mismatch else Mismatch { kind: :type_changed, alias }
    }
  }

  proof has_one_core(releases.older, types.0, depth)
  origin: Origin = :slot(owner, slot)
  var held: PairId? = none
  verdict = @pair_cores(releases, a, b, is_pointee, is_indirect)
  prove if verdict is :same | :handle {
    is_core(releases.older, types.0, depth) and exposed_at(releases.older, types.0, depth) is none
  }

  match verdict {
    :same => {}
    :different => mismatch = mismatch else Mismatch { kind: :type_changed, alias }
    // A reserved field may be given another type, which isn't a version of the one that it had.
    :depends_on(subject) if is_reserved and not releases.keeps_name(subject) => {
      if releases.names(subject) != (none, none)
          or releases.older.shape(a) != releases.newer.shape(b) {
        mismatch = mismatch else Mismatch { kind: :type_changed, alias }
      }
    }
    :depends_on(subject) => {
      prove shows_at(releases.older, types.0, Depth { layers: depth }, subject)
      id = @visit(subject, origin, exposure)
      if is_in_slot { held = id }
    }
    :handle => return Relation { mismatch: mismatch else realignment }
  }

  Relation { mismatch: mismatch else realignment else releases.realignment(a, b, alias), held }
}

fn Releases.names(self, subject: Subject) -> (Str?, Str?) {
  match subject {
    :signature(_, _) => (none, none)
    :record(a, b) => (@older.records[a].name, @newer.records[b].name)
    :enumeration(a, b) => (@older.enumerations[a].name, @newer.enumerations[b].name)
  }
}

fn Releases.keeps_name(self, subject: Subject) -> Bool {
  @names(subject) is (some(had), some(has)) and had == has
}

// What's inside a pointer or an array in each release.
data Layer { older: TypeId, newer: TypeId, is_indirect: Bool, is_resized: Bool = false }

fn Releases.peel(self, a: TypeId, b: TypeId, is_parameter: Bool) -> Layer? {
  layer = Layer { older: try @older.pointee(a), newer: try @newer.pointee(b), is_indirect: true }
  match (@older.form(a), @newer.form(b)) {
    (:array(x), :array(y)) if is_parameter => {
      // The library may now use more elements than an old caller passes.
      is_resized = x.length is some(had) and y.length is some(has) and had != has
      Layer { ..layer, is_resized }
    }
    (:array(x), :array(y)) => Layer {
      ..layer,
      is_indirect: false,
      is_resized: (x.length else 0) != (y.length else 0),
    }
    (:pointer(_), :pointer(_)) => layer
    else => if is_parameter { layer } else { none }
  }
}

// Returns the innermost typedef that both types are declared through, or else the first whose
// attribute changed, if `stops_at_attribute`.
pub fn Releases.shared_alias(
  self,
  outer_a: TypeId,
  outer_b: TypeId,
  stops_at_attribute: Bool = false,
) -> SharedAlias? {
  var a = outer_a, b = outer_b, found: SharedAlias? = none
  while @older.declared_form(a) is :alias(x)
      and @newer.declared_form(b) is :alias(y)
      and x.name == y.name {
    found = SharedAlias { older: a, name: y.name, line: y.line }
    if stops_at_attribute and x.alignment != y.alignment { break }
    (a, b) = (x.target, y.target)
  }

  found
}

// Finds a change of alignment that comes from an attribute on a typedef.
fn Releases.realignment(self, a: TypeId, b: TypeId, alias: SharedAlias?) -> Mismatch? {
  if @older.alias_alignment(a) == @newer.alias_alignment(b) { return none }
  had = (try @older.shape(a)).alignment
  has = (try @newer.shape(b)).alignment
  if had == has { return none }
  Mismatch {
    kind: :realigned(had, has),
    alias: @shared_alias(a, b, stops_at_attribute: true) else alias,
  }
}

type Verdict = same | different | handle | depends_on(Subject)

// Judges the two types that are left when no more can be peeled off.
fn Walk.pair_cores(
  edit self,
  releases: Releases,
  a: TypeId,
  b: TypeId,
  is_pointee: Bool,
  is_indirect: Bool,
) -> Verdict {
  claim identical(@pairs, old @pairs) and identical(@seen, old @seen)
  claim if result is :depends_on(subject) { is_old_type(releases.older, subject, a) }
  claim if result is :same | :handle {
    match releases.older.find_form(a) {
      some(:void | :scalar(_)) => true
      some(:record(id)) => releases.older.records.get(Int(id)) is some(record)
        and (record.body is none or (is_pointee and record.is_marked_opaque()))
      else => false
    }
  }

  Releases { older, newer } = releases
  if is_pointee and older.form(a) is :record(x) and older.records[x].is_opaque() {
    @handles.add(x)
    return if @is_same_handle(releases, a, b) { :handle } else { :different }
  }

  if is_indirect and is_raw_memory(older, a) and is_raw_memory(newer, b) { return :same }
  match (older.form(a), newer.form(b)) {
    (:void, :void) => :same
    (:void, :record(y)) if is_pointee and newer.records[y].is_declared_opaque() => :handle
    (:function(_), :function(_)) => :depends_on(:signature(older.resolve(a), newer.resolve(b)))
    (:record(x), :record(y)) => if @is_swap(releases, a, b) {
      :different
    } else if older.records[x].is_marked_opaque() and not @is_same_handle(releases, a, b) {
      :different  // Its pointers aren't followed, so they have to lead to this same record.
    } else if older.records[x].body is none {
      :handle  // This is a parameter or a result that no old program could have used.
    } else {
      :depends_on(:record(x, y))
    }
    (:enumeration(x), :enumeration(y)) => if @is_swap(releases, a, b) {
      :different
    } else {
      :depends_on(:enumeration(x, y))
    }
    (:enumeration(x), :scalar(y)) => @pair_enum_with_integer(releases, a, x, y)
    (:scalar(x), :enumeration(y)) => if x.is_integer()
        and x.size == newer.enumerations[y].scalar.size {
      :same
    } else {
      :different
    }
    (:scalar(x), :scalar(y)) if x.size == y.size and x.encoding == y.encoding => :same
    else => :different
  }
}

// A pointer to void or to any kind of char is a pointer to plain bytes.
fn is_raw_memory(release: Release, id: TypeId) -> Bool {
  release.form(id) is :void | :scalar(:char | :schar | :uchar)
}

// Whether one type was put in place of another, given that both releases declare both. Any other
// change of name is a renaming.
fn Walk.is_swap(self, releases: Releases, a: TypeId, b: TypeId) -> Bool {
  Releases { older, newer } = releases
  older.name(a) != newer.name(b) and @namesakes.are_distinct(older.resolve(a), newer.resolve(b))
}

// A handle may be renamed, or become a `void *`. But old programs pass it from one function to
// another, so it can't be split into two types.
fn Walk.is_same_handle(self, releases: Releases, a: TypeId, b: TypeId) -> Bool {
  if releases.newer.form(b) is not :record(_) { return releases.newer.form(b) is :void }
  if releases.older.name(a) == releases.newer.name(b) { return true }
  (handle, _) = @find_renaming(releases, a, b) else return false
  not @known_splits.unfollowed.has(handle) and not @is_swap(releases, a, b)
}

// Returns the two records, if the old one is a handle whose name is gone.
fn Walk.find_renaming(self, releases: Releases, a: TypeId, b: TypeId) -> (RecordId, RecordId)? {
  (:record(handle), :record(id)) = (releases.older.form(a), releases.newer.form(b)) else return none
  had = releases.older.records[handle]
  if not had.is_opaque() or had.name == releases.newer.records[id].name { return none }
  if had.name is some(name) and @new_names.has(name) { return none }
  (handle, id)
}

// An enum may become an integer of its size, as long as its choices are still there to be compared.
fn Walk.pair_enum_with_integer(
  edit self,
  releases: Releases,
  a: TypeId,
  id: EnumerationId,
  integer: release.Scalar,
) -> Verdict {
  Releases { older, newer } = releases
  if not integer.is_integer() or integer.size != older.enumerations[id].scalar.size {
    return :different
  }

  if not @heirs.has(id) { @heirs[id] = @find_heir(releases, a, older.enumerations[id]) }
  heir = @heirs[id] else return :different
  if newer.enumerations[heir].scalar.size != integer.size { return :different }
  :depends_on(:enumeration(id, heir))
}

// Of the new enums that have any of an old one's choices, returns the one of its own name, or else
// the one with the first of them.
fn Walk.find_heir(self, releases: Releases, a: TypeId, had: Enumeration) -> EnumerationId? {
  owners = had.choices.filter_map(choice => @new_choices.get(choice.name)?.owner)
  if @namesakes.in_newer(releases.older.resolve(a)) is some(namesake)
      and releases.newer.form(namesake) is :enumeration(own)
      and owners.has(own) {
    return own
  }

  owners.first()
}
