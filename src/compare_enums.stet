// Renumbered choices, and enums that changed size.
part of compare

// Returns a cause for each choice that left a compared enum, and has another value in its new one.
// This comes before any enum is compared, since a move can renumber others in both.
fn Comparison.blame_moved_choices(edit self) -> Map<Str, CauseId> {
  claim if (old self).is_quiet() { @is_quiet() }

  var moved = Map<Str, CauseId>()
  for pair in @pairs {
    :enumeration(id, _) = pair.subject else continue
    for step in pair.steps {
      :removed(at) = step else continue
      choice = @older.enumerations[id].choices[at]
      found = @new_choices.find_renumbered(choice) else continue
      if moved.has(choice.name) { continue }  // An old enum may be in several pairs.

      target = @newer.enumerations[found.owner].title()
      cause = @findings.add_cause(
        "{@title(pair)}: choice {choice.name} was moved to {target}",
        :new_line(found.line),
      )

      moved[choice.name] = cause
      @renumbered[choice.name] = cause
    }
  }

  moved
}

fn Comparison.compare_enums(
  edit self,
  site: PairId,
  pair: Pair,
  older: Enumeration,
  newer: Enumeration,
  moved: Map<Str, CauseId>,
) -> Blame {
  from older, newer
  proved require @is_at(site, pair)
    and pair.subject is :enumeration(a, b)
    and @older.enumerations.get(Int(a)) is some(had)
    and identical(had, older)
    and @newer.enumerations.get(Int(b)) is some(has)
    and identical(has, newer)
  proved require matching.all_count_on(pair.steps) and @new_choices.is_of(@newer)
  claim @has_more_than(old self)
  claim @findings.has_breaks() or is_intact(@releases(), @pairs, pair.subject)
  claim if (old self).is_quiet() and pair.is_unchanged() and identical(older, newer) { @is_quiet() }

  title = @title(pair)
  var causes = @blame_runs(
    pair,
    "choice",
    at => (older.choices[at].name, older.choices[at].line),
    at => (newer.choices[at].name, newer.choices[at].line),
    step => match step {
      :removed(at) => moved.get(older.choices[at].name)
      :added(at) => moved.get(newer.choices[at].name)
      :kept(_) => none
    },
  )
  var reordering: CauseId? = none
  kept_values = unchanged_values(pair, older, newer)
  for at, step in pair.steps {
    invariant @findings.has_breaks() or every i in 0..at {
      if pair.steps[i].older() is some(own) { measures.keeps_choice(own, older, newer, @newer) }
    }

    invariant every i, other in pair.steps {
      if other is :kept(kept) {
        i >= at or causes[i] is not none or keeps_value(kept, older, newer)
      } else {
        causes[i] is not none
      }
    }

    if step is :removed(gone) and causes[at] is some(cause) {
      choice = older.choices[gone]
      if @new_choices.find_renumbered(choice) is some(found) {
        @add_change(cause, site, :value(choice.name), choice.value, found.value)
      } else if not kept_values.has(choice.value) {
        @add_change(cause, site, :value(choice.name), choice.value, none)
      }
    }

    :kept(kept) = step else continue
    had = older.choices[kept.older]
    has = newer.choices[kept.newer]
    if had.value == has.value { continue }

    cause = if had.is_explicit or has.is_explicit {
      @blame_constants(had.mentions, has.mentions) else @findings.add_cause(
        "{title}: choice {had.name} was given another value",
        :new_line(has.line),
      )
    } else if kept.is_in_order {
      departure = if has.value < had.value {
        find_departure(pair.steps[..at], older, moved)
      } else {
        none
      }

      causes[departure else (at - 1)]
        else ruled_out("a choice that counts on from an unchanged one is unchanged")
    } else {
      @findings.add_cause_once(
        edit reordering,
        "{title}: its choices were reordered",
        :new_line(has.line),
      )
    }

    @add_change(cause, site, :value(had.name), had.value, has.value)
    @renumbered[had.name] = cause
    causes[at] = cause
  }

  if older.scalar == newer.scalar { return Blame {} }
  outgrown = pair.steps.find_where(step => needs_other_type(step, older, newer))
  cause = outgrown.map(
    at => causes[at] else ruled_out("a value that's in both releases fits both types")
  ) else @findings.add_cause("{title}: its underlying type changed", :new_line(newer.line))

  if older.scalar.size == newer.scalar.size { return Blame { sign: cause } }
  @add_change(cause, site, :size, older.scalar.size, newer.scalar.size)
  Blame { size: cause, alignment: cause, sign: cause, contents: cause }
}

// New choices that only fill some of the room which a move has left aren't why the next one's value
// fell. So if a choice has moved out since the last kept step, this finds the last one that left.
fn find_departure(steps: [Step], older: Enumeration, moved: Map<Str, CauseId>) -> Size? {
  claim if result is some(at) { at < steps.size and steps[at] is :removed(_) }

  var last: Size? = none
  for at, step in reverse steps {
    invariant if last is some(i) { i < steps.size and steps[i] is :removed(_) }

    if step is :kept(_) { break }
    :removed(gone) = step else continue
    last = last else at
    if moved.has(older.choices[gone].name) { return last }
  }

  none
}

spec fn keeps_value(kept: Kept, older: Enumeration, newer: Enumeration) -> Bool {
  older.choices.get(kept.older) is some(had) and newer.choices.get(kept.newer)?.value == had.value
}

// A choice may be dropped if it was a synonym for one of these.
fn unchanged_values(pair: Pair, older: Enumeration, newer: Enumeration) -> Set<i128> {
  claim every value in result {
    any choice in newer.choices { choice.value == value }
  }

  var values = Set<i128>()
  for step in pair.steps {
    :kept(kept) = step else continue
    value = older.choices[kept.older].value
    if value == newer.choices[kept.newer].value { values.add(value) }
  }

  values
}

// Whether a choice has a value in one release that the other release's type can't hold.
fn needs_other_type(step: Step, older: Enumeration, newer: Enumeration) -> Bool {
  (step.older() is some(at) and not constant.fits(older.choices[at].value, newer.scalar))
    or (step.newer() is some(at) and not constant.fits(newer.choices[at].value, older.scalar))
}

// Finds the edit that renumbered a choice which an expression uses in both releases.
fn Comparison.blame_constants(self, old_mentions: [Str], new_mentions: [Str]) -> CauseId? {
  for name in new_mentions {
    if @renumbered.get(name) is some(cause) and old_mentions.has(name) { return cause }
  }

  none
}
