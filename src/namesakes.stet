// Says what became of the names of a release's records and enums.
//
// A type may be declared by a tag and by several typedefs. Any of those shows that the other
// release still has the type, so its namesake goes by all of them. But a report only gives it one
// name, and that alone tells whether a handle was renamed: one whose tag changes is, even if it
// keeps a typedef.
import ./release { Release, TypeId }

pub type Namesakes {
  // Each map leads from a type to the one that has any of its names in the other release.
  of_older: Map<TypeId, TypeId>,
  of_newer: Map<TypeId, TypeId>,
  reported_names: Set<Str>,  // These are what a report would call the new release's types.
}

pub fn Namesakes.new(older: Release, newer: Release) -> Namesakes {
  Namesakes {
    of_older: match_names(older, newer),
    of_newer: match_names(newer, older),
    reported_names: newer.type_names(),
  }
}

// Whether no new type has the name that a report gives an old one, if it gives it any.
pub fn Namesakes.is_gone(self, name: Str?) -> Bool {
  not (name is some(known) and @reported_names.has(known))
}

pub fn Namesakes.in_newer(self, older: TypeId) -> TypeId? { @of_older.get(older) }

// Whether the other release declares each of these types too, and not as the other one.
pub fn Namesakes.are_distinct(self, older: TypeId, newer: TypeId) -> Bool {
  (some(now), some(before)) = (@of_older.get(older), @of_newer.get(newer)) else return false
  now != newer and before != older
}

// A type's names may lead to several types, so its tag comes first, and then its typedefs in order.
// A name that's a tag in one release and a typedef in the other comes last.
fn match_names(own: Release, other: Release) -> Map<TypeId, TypeId> {
  var found = Map<TypeId, TypeId>()
  add_matches(edit found, own.tags, other.tags)
  add_matches(edit found, own.typedef_names, other.typedef_names)
  add_matches(edit found, own.tags, other.typedef_names)
  add_matches(edit found, own.typedef_names, other.tags)
  found
}

fn add_matches(edit found: Map<TypeId, TypeId>, own: Map<Str, TypeId>, other: Map<Str, TypeId>) {
  for name, id in own {
    if other.get(name) is some(namesake) { _ = found.get_or_insert(id, namesake) }
  }
}
