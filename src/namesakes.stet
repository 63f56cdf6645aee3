// Finds the records and enums that both releases declare, by a tag or by a typedef.
import ./release { Release, TypeId }

// Each map leads from a type to the one that has its name in the other release.
pub type Namesakes { of_older: Map<TypeId, TypeId>, of_newer: Map<TypeId, TypeId> }

pub fn Namesakes.new(older: Release, newer: Release) -> Namesakes {
  Namesakes { of_older: match_names(older, newer), of_newer: match_names(newer, older) }
}

pub fn Namesakes.in_newer(self, older: TypeId) -> TypeId? { @of_older.get(older) }

// Whether the other release declares each of these types too, and not as the other one.
pub fn Namesakes.are_distinct(self, older: TypeId, newer: TypeId) -> Bool {
  (some(now), some(before)) = (@of_older.get(older), @of_newer.get(newer)) else return false
  now != newer and before != older
}

// A type's names may lead to several types, so its tag comes first, and then its typedefs in order.
// A name that's a tag in one release and a typedef in the other comes last.
fn match_names(own: Release, other: Release) -> Map<TypeId, TypeId> {
  var found = Map<TypeId, TypeId>()
  add_matches(edit found, own.tags, other.tags)
  add_matches(edit found, own.typedef_names, other.typedef_names)
  add_matches(edit found, own.tags, other.typedef_names)
  add_matches(edit found, own.typedef_names, other.tags)
  found
}

fn add_matches(edit found: Map<TypeId, TypeId>, own: Map<Str, TypeId>, other: Map<Str, TypeId>) {
  for name, id in own {
    if other.get(name) is some(namesake) { _ = found.get_or_insert(id, namesake) }
  }
}
