// Finds the new fields that are safe as a union's new members, since old programs go on using the
// members that it kept.
import ./drift { Span }
import ./layout { Kind }
import ./matching { Kept }
import ./release { Body, Field, Release }
import ./room { Room }

// A record, or one of its anonymous members.
data Group {
  kind: Kind,
  span: Span,
  parent: Size? = none,
  union_depth: Int = 0,        // This many unions are around it.
  filled: Room = Room.of([]),  // This is what its fields take, and the whole of each union in it.
}

fn Group.has_padding_in(self, span: Span) -> Bool {
  start = max(span.start, @span.start)
  end = min(span.end(), @span.end())
  start < end and not @filled.contains(Span { start, bits: end - start })
}

// How a record's fields are nested. `homes` has the innermost group of each.
pub type Outline { fields: [Field], groups: List<Group> = [], homes: List<Size> = [] }

pub fn Outline.new(release: Release, kind: Kind, body: Body) -> Outline {
  from body

  var outline = Outline { fields: body.fields }
  _ = outline.add(release, body, Group { kind, span: Span { bits: 8 * body.shape.size } })
  outline
}

// Adds a group and those inside it. Returns what it fills of the group around it.
fn Outline.add(edit self, release: Release, body: Body, group: Group) -> List<Span> {
  own = @groups.size
  @groups.push(group)
  union_depth = group.union_depth + Int(group.kind is :union)
  var filled = List<Span>()
  for written in body.members {
    span = Span { start: group.span.start + written.offset, bits: written.member.bits() }
    if written.member.is_named {
      @homes.push(own)
      filled.push(span)
    } else if release.form(written.type_id) is :record(id)
        and release.records[id].body is some(inner)
        and not inner.fields.is_empty() {
      kind = release.records[id].kind
      filled.append(@add(release, inner, Group { kind, span, parent: own, union_depth }))
    }
  }

  @groups[own].filled = Room.of(filled)
  if group.kind is :union { [group.span] } else { filled }
}

// The groups around a field, from the inside out.
fn Outline.around(self, field: Size) -> List<Size> {
  var found: List<Size> = [@homes[field]]
  while @groups[found[found.size - 1]].parent is some(parent) { found.push(parent) }
  found
}

// How many of these fields each group has, if it has any.
fn Outline.tally(self, fields: [Size]) -> Map<Size, Int> {
  var counts = Map<Size, Int>()
  for field in fields {
    for group in @around(field) { counts.increment(group) }
  }

  counts
}

// Returns the position of each new field that's in a new member of a union which has a kept one
// too, and that takes none of a struct's old padding.
pub fn find(older: Outline, newer: Outline, kept: [Kept], added: [Size]) -> Set<Size> {
  if newer.groups.all(group => group.kind is :struct) { return Set() }
  var kept_in = Map<Size, List<Kept>>()
  for each in kept {
    for group in newer.around(each.newer) { kept_in.get_or_insert(group, []).push(each) }
  }

  old_counts = older.tally(kept.map(each => each.older))
  var found = Set<Size>()
  for home, fields in added.group_by(
    at => newer.around(at).first_where(group => kept_in.has(group))
  ) {
    group = home else continue
    if newer.groups[group].kind is :struct { continue }
    place = old_place(older, newer, newer.groups[group], kept_in[group], old_counts)
    found.extend(fields.filter(at => place.allows(drift.span(newer.fields[at]))))
  }

  found
}

// What the old release had where a union is now.
data OldPlace {
  room: Room,  // This is the old union, or else the fields that the new one wraps.
  structs: List<read Group>,  // These were around it.
  shift: Int,  // It has since moved by this many bits, which is reported as the move of a field.
}

// Anonymous members have no names to match, so this goes by the kept fields that the union has.
// `old_counts` is the old release's tally of all the kept fields.
fn old_place(
  older: Outline,
  newer: Outline,
  union: Group,
  members: [Kept],
  old_counts: Map<Size, Int>,
) -> OldPlace {
  from older

  var spans = members.map(kept => drift.span(older.fields[kept.older]))
  var structs = List<read Group>()
  for at, count in older.tally(members.map(kept => kept.older)) {
    group = older.groups[at]
    has_others = count < old_counts[at]
    if group.kind is :union {
      if not has_others { spans.push(group.span) }
    } else if has_others or (count == members.size and group.union_depth <= union.union_depth) {
      // Any other struct was a member of the union, so the other members may overlap its padding.
      structs.push(group)
    }
  }

  anchor = members.first_where(kept => not older.fields[kept.older].is_reserved())
  shift = anchor.map(kept => newer.fields[kept.newer].offset - older.fields[kept.older].offset)
  OldPlace { room: Room.of(spans), structs, shift: shift else 0 }
}

fn OldPlace.allows(self, span: Span) -> Bool {
  unmoved = Span { ..span, start: span.start - @shift }
  not @has_padding_in(span) or (@room.contains(unmoved) and not @has_padding_in(unmoved))
}

fn OldPlace.has_padding_in(self, span: Span) -> Bool {
  @structs.any(group => group.has_padding_in(span))
}
