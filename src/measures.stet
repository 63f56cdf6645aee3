// The numbers that old programs rely on, and what it means to report one exactly.
import ./matching { Item }
import ./release { Enumeration, Release }
import ./spelling
import ./walk { Releases, Subject }

pub type Measure = size | alignment | offset(field: Str) | value(choice: Str)

// A number in each release. It's none in one that doesn't have it. An offset is in bits.
pub data Change { measure: Measure, older: i128?, newer: i128? }

// Whether these are the numbers that the two releases give a type, and they differ.
pub spec fn Change.is_exact(self, releases: Releases, subject: Subject) -> Bool {
  if @older == @newer { return false }
  match subject {
    :signature(_, _) => false
    :record(a, b) => {
      had = releases.older.find_body(a) else return false
      has = releases.newer.find_body(b)
      match @measure {
        :size => @older == had.shape.size
          and if has is some(body) { @newer == body.shape.size } else { @newer is none }
        :alignment =>
          @older == had.shape.alignment and has is some(body) and @newer == body.shape.alignment
        :offset(name) =>
          has is some(body) and @is_of_item(name, walk.named_fields(had), walk.named_fields(body))
        :value(_) => false
      }
    }
    :enumeration(a, b) => {
      had = releases.older.enumerations.get(Int(a)) else return false
      has = releases.newer.enumerations.get(Int(b)) else return false
      match @measure {
        :size => @older == had.scalar.size and @newer == has.scalar.size
        :value(name) =>
          @is_of_choice(name, walk.named_choices(had), walk.named_choices(has), releases.newer)
        :alignment | :offset(_) => false
      }
    }
  }
}

// This goes by the name alone, and not by how the items were matched.
pub spec fn Change.is_of_item(self, name: Str, older: [Item], newer: [Item]) -> Bool {
  not matching.has_distinct_names(older)
    or (gives(older, name, @older) and gives(newer, name, @newer))
}

// A choice that has left its enum has the value that another one gives it. It's only absent if the
// new release hasn't renumbered it.
pub spec fn Change.is_of_choice(
  self,
  name: Str,
  older: [Item],
  newer: [Item],
  new_release: Release,
) -> Bool {
  if not matching.has_distinct_names(older) { return true }
  had = @older else return false
  gives(older, name, had) and match @newer {
    some(has) => gives(newer, name, has)
      or (not matching.has_name(newer, name) and new_release.gives_choice(name, has))
    none => not matching.has_name(newer, name) and not new_release.renumbers(name, had)
  }
}

pub spec fn gives(items: [Item], name: Str, number: i128?) -> Bool {
  place = number else return not matching.has_name(items, name)
  any item in items { item.name == name and item.place.0 == place }
}

// Whether a type has the same size and alignment in both releases, and each of its old choices and
// fields is where it was. Reserved fields are let off.
pub spec fn keeps_numbers(releases: Releases, subject: Subject) -> Bool {
  opaque

  match subject {
    :signature(_, _) => true
    :record(a, b) => releases.older.find_body(a) is some(had)
      and releases.newer.find_body(b) is some(has)
      and had.shape == has.shape
      and every at, field in had.fields {
        field.is_reserved() or stays(at, walk.named_fields(had), walk.named_fields(has))
      }
    :enumeration(a, b) => releases.older.enumerations.get(Int(a)) is some(had)
      and releases.newer.enumerations.get(Int(b)) is some(has)
      and had.scalar.size == has.scalar.size
      and every at in 0..had.choices.size { keeps_choice(at, had, has, releases.newer) }
  }
}

// An old choice stays in its enum's successor, and no enum at all gives its name another value.
pub spec fn keeps_choice(at: Int, had: Enumeration, has: Enumeration, newer: Release) -> Bool {
  choice = had.choices.get(at) else return false
  stays(at, walk.named_choices(had), walk.named_choices(has))
    and not (matching.has_distinct_names(walk.named_choices(had))
      and newer.renumbers(choice.name, choice.value))
}

// The new item of this old one's name has its number. If the name is gone, another item has it.
pub spec fn stays(at: Int, older: [Item], newer: [Item]) -> Bool {
  had = older.get(at) else return false
  not matching.has_distinct_names(older) or any has in newer {
    has.place.0 == had.place.0 and (has.name == had.name or not matching.has_name(newer, had.name))
  }
}

pub fn Measure.aspect(self) -> Text {
  match self {
    :size => "size"
    :alignment => "alignment"
    :offset(field) => "offset of {field}"
    :value(choice) => "value of {choice}"
  }
}

// The value of something that only one release has.
pub const absent = "absent"

pub fn Measure.spell(self, number: i128?) -> Text {
  known = number else return absent
  if self is :offset(_) { spelling.spell_offset(Int(known)) } else { "{known}" }
}
