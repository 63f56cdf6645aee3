// The terms that the claims about a walk are stated in.
part of walk

pub spec fn Releases.are_same(self) -> Bool { identical(@older, @newer) }

pub spec fn Subject.is_same(self) -> Bool {
  match self {
    :signature(a, b) => a == b
    :record(a, b) => a == b
    :enumeration(a, b) => a == b
  }
}

// A type is paired with itself, and each of its items is too.
pub spec fn Pair.is_unchanged(self) -> Bool {
  @subject.is_same()
    and every step in @steps { step is :kept(kept) and kept.older == kept.newer }
    and every relation in @relations { relation.mismatch is none }
}

pub spec fn Walk.is_unchanged(self) -> Bool {
  every pair in @pairs { pair.is_unchanged() }
}

// The type that a slot has in the old release, if its owner has such a slot.
pub spec fn slot_type(older: Release, owner: Subject, slot: Slot) -> TypeId? {
  match owner {
    :signature(id, _) => {
      :function(signature) = try older.find_form(id) else return none
      match slot {
        :result => signature.result
        :parameter(at) => (try signature.parameters.get(at)).type_id
        :field(_) => none
      }
    }
    :record(id, _) => if slot is :field(at) {
      (try (try older.find_body(id)).fields.get(at)).type_id
    } else {
      none
    }
    :enumeration(_, _) => none
  }
}

// Whether a subject is this type of the old release's.
pub spec fn is_old_type(older: Release, subject: Subject, id: TypeId) -> Bool {
  form = older.find_form(id) else return false
  match subject {
    :signature(own, _) =>
      form is :function(_) and identical(older.find_form(own), older.find_form(id))
    :record(own, _) =>
      form is :record(record) and record == own and older.find_body(own) is not none
    :enumeration(own, _) => form is :enumeration(enumeration) and enumeration == own
  }
}

pub spec data Depth { layers: Int }

// Whether a slot of this type has the subject inside that many pointers and arrays, and not behind
// a handle.
pub spec fn shows_at(older: Release, id: TypeId, depth: Depth, subject: Subject) -> Bool {
  older.inside(id, depth.layers) is some(core)
    and is_old_type(older, subject, core)
    and not (depth.layers > 0
      and older.inside(id, depth.layers - 1) is some(holder)
      and older.is_handle(holder))
}

pub spec fn shows(older: Release, id: TypeId, subject: Subject) -> Bool {
  opaque

  any depth: Depth { shows_at(older, id, depth, subject) }
}

// The pair at `at` is a public function, or else a slot of an earlier pair shows it.
pub spec fn is_real_link(older: Release, pairs: [Pair], at: Int) -> Bool {
  pair = pairs.get(at) else return false
  match pair.origin {
    :function(name) =>
      pair.subject is :signature(id, _) and older.functions.get(name)?.type_id == id
    :slot(owner, slot) => Int(owner) < at
      and slot_type(older, pairs[Int(owner)].subject, slot) is some(id)
      and shows(older, id, pair.subject)
  }
}

// So every pair has a chain of real links from a public function, and none goes through a handle.
pub spec fn has_real_chains(older: Release, pairs: [Pair]) -> Bool {
  every at in 0..pairs.size { is_real_link(older, pairs, at) }
}

// Pairs were only added.
spec fn extends(pairs: [Pair], earlier: [Pair]) -> Bool {
  earlier.size <= pairs.size and every at, pair in earlier { identical(pairs[at], pair) }
}

// Only the pair at `id` was given steps and relations, and others may have been added.
spec fn expands_only(pairs: [Pair], earlier: [Pair], id: PairId) -> Bool {
  earlier.size <= pairs.size and every at, pair in earlier {
    if at == Int(id) { pairs[at].subject == pair.subject } else { identical(pairs[at], pair) }
  }
}

// A handle in the old release, and a pointer to a record of that name in the new one. No typedef
// has given either pointer another alignment.
spec fn Releases.is_kept_handle(self, a: TypeId, b: TypeId) -> Bool {
  @older.is_handle(a)
    and @older.pointee_record(a) is some(had)
    and @newer.pointee_record(b) is some(has)
    and had.name == has.name
    and @older.find_alias_alignment(a) == @newer.find_alias_alignment(b)
}

pub spec fn named_fields(body: Body) -> [Item] {
  body.fields.map(field => Item { name: field.name, place: (field.offset, field.member.bits()) })
}

pub spec fn named_choices(enumeration: Enumeration) -> [Item] {
  enumeration.choices.map(choice => Item { name: choice.name, place: (choice.value, 0) })
}

pub spec fn matches(steps: [Step], older: [Item], newer: [Item]) -> Bool {
  matching.is_matching(steps, older, newer) and matching.covers(steps, older.size)
}

// The pair's steps truly match up its fields or its choices.
pub spec fn Pair.is_matched(self, releases: Releases) -> Bool {
  match @subject {
    :signature(_, _) => true
    :record(a, b) => match (releases.older.find_body(a), releases.newer.find_body(b)) {
      (some(had), some(has)) => matches(@steps, named_fields(had), named_fields(has))
      else => true
    }
    :enumeration(a, b) => match (
      releases.older.enumerations.get(Int(a)),
      releases.newer.enumerations.get(Int(b)),
    ) {
      (some(had), some(has)) => matches(@steps, named_choices(had), named_choices(has))
      else => true
    }
  }
}

pub spec fn are_matched(releases: Releases, pairs: [Pair]) -> Bool {
  every pair in pairs { pair.is_matched(releases) }
}
