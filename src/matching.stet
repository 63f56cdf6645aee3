// Decides which of a type's old fields, choices or parameters is which of its new ones.

// `place` is where a compiled program finds the item, such as a field's offset and width.
pub data Item { name: Str?, place: (i128, Int) }

pub fn Item.is_among(self, names: Set<Str>) -> Bool { @name is some(name) and names.has(name) }

// `is_in_order` says that it follows the same kept item in both releases.
pub data Kept { older: Size, newer: Size, is_in_order: Bool }

pub type Step = removed(Size) | added(Size) | kept(Kept)

pub fn Step.older(self) -> Size? {
  match self {
    :removed(at) => at
    :added(_) => none
    :kept(kept) => kept.older
  }
}

pub fn Step.newer(self) -> Size? {
  match self {
    :removed(_) => none
    :added(at) => at
    :kept(kept) => kept.newer
  }
}

// A step that's in order, and that doesn't follow an added or a removed item, is the next item in
// both lists.
pub spec fn counts_on(steps: [Step], at: Int) -> Bool {
  some(:kept(kept)) = steps.get(at) else return true
  if not kept.is_in_order { return true }
  if at == 0 { return kept.older == 0 and kept.newer == 0 }
  :kept(before) = steps[at - 1] else return true
  kept.older == before.older + 1 and kept.newer == before.newer + 1
}

pub spec fn all_count_on(steps: [Step]) -> Bool {
  every at in 0..steps.size { counts_on(steps, at) }
}

pub spec fn has_name(items: [Item], name: Str?) -> Bool {
  name is not none and any item in items { item.name == name }
}

pub spec fn has_distinct_names(items: [Item]) -> Bool {
  every j in 0..items.size {
    every i in 0..j { items[i].name is none or items[i].name != items[j].name }
  }
}

// Only a name that's gone is removed or renamed, only a new one is added, and what's renamed stays
// in its place.
pub spec fn Step.is_true(self, older: [Item], newer: [Item]) -> Bool {
  match self {
    :removed(at) => older.get(at) is some(had) and not has_name(newer, had.name)
    :added(at) => newer.get(at) is some(has) and not has_name(older, has.name)
    :kept(kept) => older.get(kept.older) is some(had)
      and newer.get(kept.newer) is some(has)
      and (had.name == has.name or (had.place == has.place and not has_name(newer, had.name)))
  }
}

// Whether this step gives a new name to an old item that has one of these names.
pub spec fn Step.renames_any(self, older: [Item], newer: [Item], names: Set<Str>) -> Bool {
  self is :kept(kept)
    and older.get(kept.older) is some(had)
    and newer.get(kept.newer) is some(has)
    and had.name != has.name
    and had.is_among(names)
}

// The parser refuses two items of one name, so nothing is claimed of those.
pub spec fn is_matching(steps: [Step], older: [Item], newer: [Item]) -> Bool {
  not has_distinct_names(older) or every step in steps { step.is_true(older, newer) }
}

pub spec fn has_step_for(steps: [Step], old_at: Int) -> Bool {
  any step in steps { step.older() is some(at) and at == old_at }
}

// No old item is overlooked.
pub spec fn covers(steps: [Step], old_count: Int) -> Bool {
  every at in 0..old_count { has_step_for(steps, at) }
}

// Matches items by name. Of those that are left, two in the same place are one that was renamed,
// since a compiled program has no names, unless the old one is known to have `moved` to another
// list. The steps are in the new order, with each removal right after the item that it used to
// follow.
pub fn match_up(older: [Item], newer: [Item], moved: Set<Str> = Set()) -> List<Step> {
  // A list that hasn't changed has nothing added, removed or out of order.
  claim if older == newer {
    result.size == older.size and every at, step in result {
      step is :kept(kept) and kept.older == at and kept.newer == at and kept.is_in_order
    }
  }

  claim all_count_on(result)
  claim is_matching(result, older, newer)
  claim covers(result, older.size)
  claim every step in result { not step.renames_any(older, newer, moved) }

  if older.size == newer.size and every at, item in older { item.name == newer[at].name } {
    steps =
      List.filled_by(older.size, at => Step.kept(Kept { older: at, newer: at, is_in_order: true }))

    return steps
  }

  partners = find_partners(older, newer, moved)
  var is_kept = List.filled(older.size, false), steps = List<Step>()
  for done, partner in partners {
    invariant every i in 0..older.size {
      not is_kept[i] or any j in 0..done { partners[j] == i }
    }

    invariant every j in 0..done {
      if partners[j] is some(i) { is_kept[i] }
    }

    if partner is some(at) { is_kept[at] = true }
  }

  var expected = add_removals(edit steps, is_kept, 0)
  for at, partner in partners {
    invariant every j in 0..at {
      if partners[j] is some(i) { has_step_for(steps, i) }
    }

    // A run of removals goes on to its end, which is why none is overlooked.
    invariant follows_on(steps, is_kept)
    invariant match steps.last() {
      none => expected == 0 and at == 0
      some(:kept(last)) => expected == last.older + 1 and at == last.newer + 1
      else => true
    }

    if partner is some(earlier) {
      steps.push(:kept(Kept { older: earlier, newer: at, is_in_order: earlier == expected }))
      expected = add_removals(edit steps, is_kept, earlier + 1)
    } else {
      steps.push(:added(at))
    }
  }

  proof covers_all(steps, is_kept, older.size)
  steps
}

// Each removed item has a step if the item before it does.
spec fn follows_on(steps: [Step], is_kept: [Bool]) -> Bool {
  every at, was_kept in is_kept {
    was_kept or (at > 0 and not has_step_for(steps, at - 1)) or has_step_for(steps, at)
  }
}

proof fn covers_all(steps: [Step], is_kept: [Bool], count: Size) {
  require count <= is_kept.size, follows_on(steps, is_kept)
  require every at, was_kept in is_kept { not was_kept or has_step_for(steps, at) }
  claim covers(steps, count)

  if count > 0 { covers_all(steps, is_kept, count - 1) }
}

spec fn is_namesake(older: [Item], item: Item, partner: Size?) -> Bool {
  partner is some(at) and at < older.size and older[at].name == item.name
}

// Returns the position among the old items of each new one that was kept.
fn find_partners(older: [Item], newer: [Item], moved: Set<Str>) -> List<Size?> {
  claim result.size == newer.size
  claim every j, item in newer {
    if has_name(older, item.name) { is_namesake(older, item, result[j]) }
  }

  claim every j, item in newer {
    if result[j] is some(i) {
      i < older.size
        and (older[i].name == item.name
          or (older[i].place == item.place
            and not older[i].is_among(moved)
            and (not has_distinct_names(older) or not has_name(newer, older[i].name))))
    }
  }

  var by_name = Map<Str, Size>(), is_taken = List.filled(older.size, false)
  for at, item in older {
    invariant every name, i in by_name { i < at and older[i].name == name }
    invariant every i in 0..at {
      if older[i].name is some(name) { by_name.has(name) }
    }

    if item.name is some(name) { by_name[name] = at }
  }

  var partners = List<Size?>.filled(newer.size, none)
  for at, item in newer {
    invariant partners.size == newer.size and is_taken.size == older.size
    invariant every j in 0..newer.size {
      if j < at and has_name(older, newer[j].name) {
        is_namesake(older, newer[j], partners[j])
      } else {
        partners[j] is none
      }
    }

    invariant every j in 0..at {
      if partners[j] is some(i) { is_taken[i] }
    }

    if item.name is some(name) and by_name.get(name) is some(partner) {
      partners[at] = partner
      is_taken[partner] = true
    }
  }

  prove if has_distinct_names(older) {
    every i, item in older { is_taken[i] or not has_name(newer, item.name) }
  }

  var by_place = Map<(i128, Int), List<Size>>()
  for at, item in reverse older {
    invariant every place, left in by_place {
      every i in left {
        i < older.size
          and older[i].place == place
          and not is_taken[i]
          and not older[i].is_among(moved)
      }
    }

    if is_taken[at] or item.is_among(moved) { continue }
    by_place.get_or_insert(item.place, []).push(at)
  }

  for at, item in newer {
    invariant partners.size == newer.size
    invariant every place, left in by_place {
      every i in left {
        i < older.size
          and older[i].place == place
          and not is_taken[i]
          and not older[i].is_among(moved)
      }
    }

    invariant every j in 0..newer.size {
      if has_name(older, newer[j].name) {
        is_namesake(older, newer[j], partners[j])
      } else if partners[j] is some(i) {
        i < older.size
          and older[i].place == newer[j].place
          and not is_taken[i]
          and not older[i].is_among(moved)
      }
    }

    if partners[at] is none and edit by_place.get(item.place) is some(left) {
      partners[at] = left.pop()
    }
  }

  partners
}

// Adds the run of removed items that starts at `from`, and returns the position after it.
fn add_removals(edit steps: List<Step>, is_kept: [Bool], from: Size) -> Size {
  claim result >= is_kept.size or is_kept[result]
  claim every at: Size {
    has_step_for(steps, at) == (has_step_for(old steps, at) or from <= at < result)
  }

  claim (old steps).is_prefix_of(steps) and steps.size - (old steps).size == result - from
  claim every at in (old steps).size..steps.size {
    steps[at] is :removed(gone) and gone < is_kept.size and not is_kept[gone]
  }

  var at = from
  while at < is_kept.size and not is_kept[at] {
    steps.push(:removed(at))
    at += 1
  }

  at
}
