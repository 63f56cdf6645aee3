// The terms that the claims about a walk are stated in.
part of walk

pub spec fn Releases.are_same(self) -> Bool { identical(@older, @newer) }

pub spec fn Subject.is_same(self) -> Bool {
  match self {
    :signature(a, b) => a == b
    :record(a, b) => a == b
    :enumeration(a, b) => a == b
  }
}

// A type is paired with itself, and each of its items is too.
pub spec fn Pair.is_unchanged(self) -> Bool {
  @subject.is_same()
    and every step in @steps { step is :kept(kept) and kept.older == kept.newer }
    and every relation in @relations { relation.mismatch is none }
}

pub spec fn Walk.is_unchanged(self) -> Bool {
  every pair in @pairs { pair.is_unchanged() }
}

// The type that a slot has in the old release, if its owner has such a slot.
pub spec fn slot_type(older: Release, owner: Subject, slot: Slot) -> TypeId? {
  match owner {
    :signature(id, _) => {
      :function(signature) = try older.find_form(id) else return none
      match slot {
        :result => signature.result
        :parameter(at) => (try signature.parameters.get(at)).type_id
        :field(_) => none
      }
    }
    :record(id, _) => if slot is :field(at) {
      (try (try older.find_body(id)).fields.get(at)).type_id
    } else {
      none
    }
    :enumeration(_, _) => none
  }
}

// Whether a subject is this type of the old release's.
pub spec fn is_old_type(older: Release, subject: Subject, id: TypeId) -> Bool {
  form = older.find_form(id) else return false
  match subject {
    :signature(own, _) =>
      form is :function(_) and identical(older.find_form(own), older.find_form(id))
    :record(own, _) =>
      form is :record(record) and record == own and older.find_body(own) is not none
    :enumeration(own, _) => form is :enumeration(enumeration) and enumeration == own
  }
}

pub spec data Depth { layers: Int }

// Whether a slot of this type has the subject inside that many pointers and arrays, and not behind
// a handle.
pub spec fn shows_at(older: Release, id: TypeId, depth: Depth, subject: Subject) -> Bool {
  older.inside(id, depth.layers) is some(core)
    and is_old_type(older, subject, core)
    and not is_behind_handle(older, id, depth.layers)
}

spec fn is_behind_pointer(older: Release, id: TypeId, depth: Int) -> Bool {
  depth > 0
    and older.inside(id, depth - 1) is some(holder)
    and older.find_form(holder) is some(:pointer(_))
}

spec fn Cores.has_same_layers(self) -> Bool { @resizing is none and @realignment is none }

pub spec fn is_behind_handle(older: Release, id: TypeId, depth: Int) -> Bool {
  depth > 0 and older.inside(id, depth - 1) is some(holder) and older.is_handle(holder)
}

pub spec fn shows(older: Release, id: TypeId, subject: Subject) -> Bool {
  opaque

  any depth: Depth { shows_at(older, id, depth, subject) }
}

// The pair at `at` is a public function, or else a slot of an earlier pair shows it.
pub spec fn is_real_link(older: Release, pairs: [Pair], at: Int) -> Bool {
  pair = pairs.get(at) else return false
  match pair.origin {
    :function(name) =>
      pair.subject is :signature(id, _) and older.functions.get(name)?.type_id == id
    :slot(owner, slot) => Int(owner) < at
      and slot_type(older, pairs[Int(owner)].subject, slot) is some(id)
      and shows(older, id, pair.subject)
  }
}

// So every pair has a chain of real links from a public function, and none goes through a handle.
pub spec fn has_real_chains(older: Release, pairs: [Pair]) -> Bool {
  every at in 0..pairs.size { is_real_link(older, pairs, at) }
}

// Pairs were only added.
spec fn extends(pairs: [Pair], earlier: [Pair]) -> Bool {
  earlier.size <= pairs.size and every at, pair in earlier { identical(pairs[at], pair) }
}

// Only the pair at `id` was given steps and relations, and others may have been added.
spec fn expands_only(pairs: [Pair], earlier: [Pair], id: PairId) -> Bool {
  earlier.size <= pairs.size and every at, pair in earlier {
    if at == Int(id) { pairs[at].subject == pair.subject } else { identical(pairs[at], pair) }
  }
}

// A handle in the old release, and a pointer to a record of that name in the new one. No typedef
// has given either pointer another alignment.
spec fn Releases.is_kept_handle(self, a: TypeId, b: TypeId) -> Bool {
  @older.is_handle(a)
    and @older.pointee_record(a) is some(had)
    and @newer.pointee_record(b) is some(has)
    and had.name == has.name
    and @older.find_alias_alignment(a) == @newer.find_alias_alignment(b)
}

pub spec fn named_fields(body: Body) -> [Item] {
  body.fields.map(field => Item { name: field.name, place: (field.offset, field.member.bits()) })
}

pub spec fn named_choices(enumeration: Enumeration) -> [Item] {
  enumeration.choices.map(choice => Item { name: choice.name, place: (choice.value, 0) })
}

pub spec fn matches(steps: [Step], older: [Item], newer: [Item]) -> Bool {
  matching.is_matching(steps, older, newer) and matching.covers(steps, older.size)
}

// Whether a step takes a choice for renamed, though the new release gives its name another value.
pub spec fn hides_move(step: Step, had: Enumeration, has: Enumeration, newer: Release) -> Bool {
  step is :kept(kept)
    and had.choices.get(kept.older) is some(choice)
    and not matching.has_name(named_choices(has), choice.name)
    and newer.renumbers(choice.name, choice.value)
}

// The pair's steps truly match up its fields or its choices.
pub spec fn Pair.is_matched(self, releases: Releases) -> Bool {
  match @subject {
    :signature(_, _) => true
    :record(a, b) => match (releases.older.find_body(a), releases.newer.find_body(b)) {
      (some(had), some(has)) => matches(@steps, named_fields(had), named_fields(has))
      else => true
    }
    :enumeration(a, b) => match (
      releases.older.enumerations.get(Int(a)),
      releases.newer.enumerations.get(Int(b)),
    ) {
      (some(had), some(has)) => matches(@steps, named_choices(had), named_choices(has))
        and every step in @steps { not hides_move(step, had, has, releases.newer) }
      else => true
    }
  }
}

pub spec fn are_matched(releases: Releases, pairs: [Pair]) -> Bool {
  every pair in pairs { pair.is_matched(releases) }
}

// The function type, enum or defined record that's this deep inside a type, unless it's behind a
// handle.
pub spec fn exposed_at(older: Release, id: TypeId, depth: Int) -> TypeId? {
  if depth < 0 or is_behind_handle(older, id, depth) { return none }
  core = try older.inside(id, depth)
  match try older.find_form(core) {
    :function(_) | :enumeration(_) => core
    :record(record) if older.find_body(record) is not none => core
    else => none
  }
}

pub spec fn is_reached(older: Release, pairs: [Pair], id: TypeId) -> Bool {
  any pair in pairs { is_old_type(older, pair.subject, id) }
}

// Whatever a slot of this type exposes has a pair.
pub spec fn is_followed(older: Release, pairs: [Pair], id: TypeId) -> Bool {
  opaque

  every depth: Depth {
    if exposed_at(older, id, depth.layers) is some(core) { is_reached(older, pairs, core) }
  }
}

// The slot that relation `at` is about was followed, unless its two types don't match.
pub spec fn Pair.follows(self, older: Release, pairs: [Pair], at: Int, slot: Slot) -> Bool {
  relation = @relations.get(at) else return false
  relation.mismatch is not none
    or (slot_type(older, @subject, slot) is some(id) and is_followed(older, pairs, id))
}

pub spec fn is_reserved_field(older: Release, id: RecordId, at: Int) -> Bool {
  older.find_body(id) is some(body) and body.fields.get(at) is some(field) and field.is_reserved()
}

pub spec fn Pair.is_expanded(self, releases: Releases, pairs: [Pair]) -> Bool {
  older = releases.older
  match @subject {
    :enumeration(_, _) => true
    :record(a, b) => older.find_body(a) is none
      or releases.newer.find_body(b) is none
      or every at, step in @steps {
        if step is :kept(kept) {
          is_reserved_field(older, a, kept.older) or @follows(older, pairs, at, :field(kept.older))
        }
      }
    :signature(a, _) => older.find_form(a) is some(:function(signature))
      and matching.covers(@steps, signature.parameters.size)
      and @follows(older, pairs, @steps.size, :result)
      and every at, step in @steps {
        if step is :kept(kept) { @follows(older, pairs, at, :parameter(kept.older)) }
      }
  }
}

// Every function that's in both releases has a pair, and every pair was expanded.
pub spec fn is_complete(releases: Releases, pairs: [Pair]) -> Bool {
  every name, function in releases.older.functions {
    not releases.newer.functions.has(name) or has_function(pairs, function.type_id)
  } and every pair in pairs { pair.is_expanded(releases, pairs) }
}

pub spec fn has_function(pairs: [Pair], id: TypeId) -> Bool {
  any pair in pairs { pair.subject is :signature(own, _) and own == id }
}

// Whatever this type exposes has a pair too, unless that's through a reserved field.
pub spec fn is_closed(older: Release, pairs: [Pair], subject: Subject) -> Bool {
  opaque

  match subject {
    :enumeration(_, _) => true
    :record(id, _) => older.find_body(id) is some(body) and every field in body.fields {
      field.is_reserved() or is_followed(older, pairs, field.type_id)
    }
    :signature(id, _) => older.find_form(id) is some(:function(signature))
      and is_followed(older, pairs, signature.result)
      and every parameter in signature.parameters { is_followed(older, pairs, parameter.type_id) }
  }
}

// Void and the numbers expose nothing.
pub proof fn follows_plain_type(older: Release, pairs: [Pair], id: TypeId) {
  claim if older.find_form(id) is some(:void | :scalar(_)) { is_followed(older, pairs, id) }

  has_one_core(older, id, 0)
}

pub spec fn is_core(older: Release, id: TypeId, depth: Int) -> Bool {
  depth >= 0
    and older.inside(id, depth) is some(core)
    and older.find_form(core) is not some(:pointer(_) | :array(_))
}

proof fn nothing_is_deeper(older: Release, id: TypeId, depth: Int, deeper: Int) {
  require depth < deeper
  claim if is_core(older, id, depth) { older.inside(id, deeper) is none }
  decreases deeper - depth

  if depth < deeper - 1 { nothing_is_deeper(older, id, depth, deeper - 1) }
}

// A type exposes nothing but what's inside all its pointers and arrays.
pub proof fn has_one_core(older: Release, id: TypeId, depth: Int) {
  claim every other: Depth {
    if is_core(older, id, depth) and exposed_at(older, id, other.layers) is not none {
      other.layers == depth
    }
  } by {
    // Whichever of the two is deeper has nothing there.
    if other.layers > depth { nothing_is_deeper(older, id, depth, other.layers) }
    if other.layers < depth { nothing_is_deeper(older, id, other.layers, depth) }
  }
}

proof fn stays_followed(older: Release, pairs: [Pair], earlier: [Pair], id: TypeId) {
  about is_followed(older, earlier, id), is_followed(older, pairs, id)
  claim if is_followed(older, earlier, id) and keeps_subjects(pairs, earlier) {
    is_followed(older, pairs, id)
  }
}

spec fn keeps_subjects(pairs: [Pair], earlier: [Pair]) -> Bool {
  earlier.size <= pairs.size and every at, pair in earlier { pairs[at].subject == pair.subject }
}
