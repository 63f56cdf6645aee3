// Decides which of a type's old fields, choices or parameters is which of its new ones.

// `place` is where a compiled program finds the item, such as a field's offset and width.
pub data Item { name: Str?, place: (i128, Int) }

// `is_in_order` says that it follows the same kept item in both releases.
pub data Kept { older: Size, newer: Size, is_in_order: Bool }

pub type Step = removed(Size) | added(Size) | kept(Kept)

pub fn Step.older(self) -> Size? {
  match self {
    :removed(at) => at
    :added(_) => none
    :kept(kept) => kept.older
  }
}

pub fn Step.newer(self) -> Size? {
  match self {
    :removed(_) => none
    :added(at) => at
    :kept(kept) => kept.newer
  }
}

// A step that's in order, and that doesn't follow an added or a removed item, is the next item in
// both lists.
pub spec fn counts_on(steps: [Step], at: Int) -> Bool {
  some(:kept(kept)) = steps.get(at) else return true
  if not kept.is_in_order { return true }
  if at == 0 { return kept.older == 0 and kept.newer == 0 }
  :kept(before) = steps[at - 1] else return true
  kept.older == before.older + 1 and kept.newer == before.newer + 1
}

pub spec fn all_count_on(steps: [Step]) -> Bool {
  every at in 0..steps.size { counts_on(steps, at) }
}

// Matches items by name. Of those that are left, two in the same place are one that was renamed,
// since a compiled program has no names. The steps are in the new order, with each removal right
// after the item that it used to follow.
pub fn match_up(older: [Item], newer: [Item]) -> List<Step> {
  // A list that hasn't changed has nothing added, removed or out of order.
  claim if older == newer {
    result.size == older.size and every at, step in result {
      step is :kept(kept) and kept.older == at and kept.newer == at and kept.is_in_order
    }
  }

  claim all_count_on(result)

  if older.size == newer.size and every at, item in older { item.name == newer[at].name } {
    return List.filled_by(older.size, at => Step.kept(Kept {
      older: at,
      newer: at,
      is_in_order: true,
    }))
  }

  partners = find_partners(older, newer)
  var is_kept = List.filled(older.size, false), steps = List<Step>()
  for partner in partners {
    if partner is some(at) { is_kept[at] = true }
  }

  var expected = add_removals(edit steps, is_kept, 0)
  for at, partner in partners {
    invariant all_count_on(steps)
    invariant match steps.last() {
      none => expected == 0 and at == 0
      some(:kept(last)) => expected == last.older + 1 and at == last.newer + 1
      else => true
    }

    if partner is some(earlier) {
      steps.push(:kept(Kept { older: earlier, newer: at, is_in_order: earlier == expected }))
      expected = add_removals(edit steps, is_kept, earlier + 1)
    } else {
      steps.push(:added(at))
    }
  }

  steps
}

// Returns the position among the old items of each new one that was kept.
fn find_partners(older: [Item], newer: [Item]) -> List<Size?> {
  var by_name = Map<Str, Size>(), is_taken = List.filled(older.size, false)
  for at, item in older {
    if item.name is some(name) { by_name[name] = at }
  }

  var partners = List<Size?>.filled(newer.size, none)
  for at, item in newer {
    if item.name is some(name) and by_name.get(name) is some(partner) {
      partners[at] = partner
      is_taken[partner] = true
    }
  }

  var by_place = Map<(i128, Int), List<Size>>()
  for at, item in reverse older {
    if not is_taken[at] { by_place.get_or_insert(item.place, []).push(at) }
  }

  for at, item in newer {
    if partners[at] is none and edit by_place.get(item.place) is some(left) {
      partners[at] = left.pop()
    }
  }

  partners
}

// Adds the run of removed items that starts at `from`, and returns the position after it.
fn add_removals(edit steps: List<Step>, is_kept: [Bool], from: Size) -> Size {
  claim (old steps).is_prefix_of(steps) and steps.size - (old steps).size == result - from
  claim every at in (old steps).size..steps.size { steps[at] is :removed(_) }

  var at = from
  while at < is_kept.size and not is_kept[at] {
    steps.push(:removed(at))
    at += 1
  }

  at
}
