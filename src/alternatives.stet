// Finds the new fields that are safe as a union's new members, since old programs go on using the
// members that it kept.
import ./layout { Kind, Span }
import ./matching { Kept }
import ./release { Body, Field, Release }
import ./room { Room }

// A record, or one of its anonymous members.
data Group {
  kind: Kind,
  span: Span,
  parent: Size? = none,
  union_depth: Int = 0,        // This many unions are around it.
  filled: Room = Room.of([]),  // This is what its fields take, and the whole of each union in it.
}

fn Group.has_padding_in(self, span: Span) -> Bool {
  start = max(span.start, @span.start)
  end = min(span.end(), @span.end())
  start < end and not @filled.contains(Span { start, bits: end - start })
}

// How a record's fields are nested. `homes` has the innermost group of each.
pub type Outline { fields: [Field], groups: List<Group> = [], homes: List<Size> = [] }

pub fn Outline.new(release: Release, kind: Kind, body: Body) -> Outline {
  from body

  var outline = Outline { fields: body.fields }
  _ = outline.add(release, body, Group { kind, span: Span { bits: 8 * body.shape.size } })
  outline
}

// Adds a group and those inside it. Returns what it fills of the group around it.
fn Outline.add(edit self, release: Release, body: Body, group: Group) -> List<Span> {
  own = @groups.size
  @groups.push(group)
  union_depth = group.union_depth + Int(group.kind is :union)
  var filled = List<Span>()
  for written in body.members {
    span = Span { start: group.span.start + written.offset, bits: written.member.bits() }
    if written.member.is_named {
      @homes.push(own)
      filled.push(span)
    } else if release.form(written.type_id) is :record(id)
        and release.records[id].body is some(inner)
        and not inner.fields.is_empty() {
      kind = release.records[id].kind
      filled.append(@add(release, inner, Group { kind, span, parent: own, union_depth }))
    }
  }

  @groups[own].filled = Room.of(filled)
  if group.kind is :union { [group.span] } else { filled }
}

// The groups around a field, from the inside out.
fn Outline.around(self, field: Size) -> List<Size> {
  var found: List<Size> = [@homes[field]]
  while @groups[found[found.size - 1]].parent is some(parent) { found.push(parent) }
  found
}

// How many of these fields each group has, if it has any.
fn Outline.tally(self, fields: [Size]) -> Map<Size, Int> {
  var counts = Map<Size, Int>()
  for field in fields {
    for group in @around(field) { counts.increment(group) }
  }

  counts
}

// Returns the position of each new field that's in a new member of a union which has a kept one
// too, and that takes none of a struct's old padding.
pub fn find(older: Outline, newer: Outline, kept: [Kept], added: [Size]) -> Set<Size> {
  if newer.groups.all(group => group.kind is :struct) { return Set() }
  var kept_in = Map<Size, List<Kept>>()
  for each in kept {
    for group in newer.around(each.newer) { kept_in.get_or_insert(group, []).push(each) }
  }

  old_counts = older.tally(kept.map(each => each.older))
  var found = Set<Size>()
  for home, fields in added.group_by(
    at => newer.around(at).first_where(group => kept_in.has(group))
  ) {
    group = home else continue
    if newer.groups[group].kind is :struct { continue }
    place = old_place(older, newer, newer.groups[group], kept_in[group], old_counts)
    found.extend(fields.filter(at => place.allows(newer.fields[at].span())))
  }

  found
}

// What the old release had where a union is now.
data OldPlace {
  room: Room,  // This is the old union, or else the fields that the new one wraps.
  structs: List<read Group>,  // These were around it.
  shift: Int,  // It has since moved by this many bits, which is reported as the move of a field.
}

// Anonymous members have no names to match, so this goes by the kept fields that the union has.
// `old_counts` is the old release's tally of all the kept fields.
fn old_place(
  older: Outline,
  newer: Outline,
  union: Group,
  members: [Kept],
  old_counts: Map<Size, Int>,
) -> OldPlace {
  from older

  var spans = members.map(kept => older.fields[kept.older].span())
  var structs = List<read Group>()
  for at, count in older.tally(members.map(kept => kept.older)) {
    group = older.groups[at]
    has_outsiders = count < old_counts[at]
    is_deeper = group.union_depth > union.union_depth
    match role(group.kind, has_outsiders, has_every_member: count == members.size, is_deeper) {
      :old_union => spans.push(group.span)
      :outer_struct => structs.push(group)
      :outer_union | :member => {}
    }
  }

  anchor = members.first_where(kept => not older.fields[kept.older].is_reserved())
  shift = anchor.map(kept => newer.fields[kept.newer].offset - older.fields[kept.older].offset)
  OldPlace { room: Room.of(spans), structs, shift: shift else 0 }
}

// What an old group was to a union, given that it had some of the union's kept fields.
type Role =
  | old_union  // It was the union itself, or a union among its members.
  | outer_union
  | outer_struct  // Its padding isn't the union's to take.
  | member        // It was a struct in the union, so the other members may overlap its padding.

// An outsider is a kept field that isn't in the union. Without one, a struct was only around the
// union if it had every member, and wasn't inside more unions than this one is.
table role(kind: Kind, has_outsiders: Bool, has_every_member: Bool, is_deeper: Bool) -> Role {
  :union  | true  | _    | _     => :outer_union
  :union  | false | _    | _     => :old_union
  :struct | true  | _    | _     => :outer_struct
  :struct | false | true | false => :outer_struct
  :struct | false | _    | _     => :member
}

fn OldPlace.allows(self, span: Span) -> Bool {
  unmoved = Span { ..span, start: span.start - @shift }
  not @has_padding_in(span) or (@room.contains(unmoved) and not @has_padding_in(unmoved))
}

fn OldPlace.has_padding_in(self, span: Span) -> Bool {
  @structs.any(group => group.has_padding_in(span))
}
