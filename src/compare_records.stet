// Records, and the edits that were made to their fields.
part of compare

// A record in both releases.
data Bodies {
  site: PairId,
  pair: read Pair,
  older: read Body,
  newer: read Body,
  old_kind: layout.Kind,
  new_kind: layout.Kind,
  line: Int,  // This is where the new one is defined.
  record_edits: RecordEdits,
}

// The edits to a record that aren't to any of its fields. Each is none if it wasn't made.
data RecordEdits {
  repacked: CauseId? = none,         // It was packed or unpacked.
  repadded: CauseId? = none,         // Its unnamed members changed, apart from their fields.
  nested_repacked: CauseId? = none,  // One of its anonymous members was packed or unpacked.
  rearranged: CauseId? = none,       // A struct became a union, or the reverse.
}

spec fn Bodies.is_unchanged(self) -> Bool { @pair.is_unchanged() and identical(@older, @newer) }

spec fn Comparison.is_comparing(self, bodies: Bodies) -> Bool {
  @is_at(bodies.site, bodies.pair)
    and bodies.pair.subject is :record(a, b)
    and @older.find_body(a) is some(had)
    and identical(had, bodies.older)
    and @newer.find_body(b) is some(has)
    and identical(has, bodies.newer)
}

spec fn Bodies.drops_field(self, step: Step) -> Bool {
  step is :removed(at) and @older.fields.get(at) is some(had) and not had.is_reserved()
}

spec fn Bodies.moves_field(self, step: Step) -> Bool {
  step is :kept(kept)
    and @older.fields.get(kept.older) is some(had)
    and @newer.fields.get(kept.newer) is some(has)
    and had.offset != has.offset
    and not had.is_reserved()
}

spec fn Comparison.follows_field(self, bodies: Bodies, at: Int) -> Bool {
  some(:kept(kept)) = bodies.pair.steps.get(at) else return true
  had = bodies.older.fields.get(kept.older) else return false
  had.is_reserved() or walk.is_followed(@older, @pairs, had.type_id)
}

fn Bodies.old_field(self, step: Step) -> Field? { @older.fields[try step.older()] }
fn Bodies.new_field(self, step: Step) -> Field? { @newer.fields[try step.newer()] }

// Where a step's field is in each release. It's empty in one that doesn't have it.
fn Bodies.spans(self, step: Step) -> (Span, Span) {
  (@old_field(step)?.span() else Span {}, @new_field(step)?.span() else Span {})
}

fn Comparison.compare_records(
  edit self,
  site: PairId,
  pair: Pair,
  older: Record,
  newer: Record,
) -> Blame {
  from pair, older, newer
  proved require older.body is not none
  proved require @is_at(site, pair)
    and pair.subject is :record(a, b)
    and identical(@older.find_body(a), older.body)
    and identical(@newer.find_body(b), newer.body)
  claim @has_more_than(old self)
  claim @findings.has_breaks() or is_intact(@releases(), @pairs, pair.subject)
  claim if (old self).is_quiet() and pair.is_unchanged() and identical(older, newer) { @is_quiet() }

  old_body = older.body else ruled_out("the walk only pairs a record that the old release defines")
  new_body = newer.body else {
    cause = @blame_record(pair, newer.line, "its definition was removed")
    @add_change(cause, site, :size, old_body.shape.size, none)
    return Blame {}
  }

  bodies = Bodies {
    site,
    pair,
    older: old_body,
    newer: new_body,
    old_kind: older.kind,
    new_kind: newer.kind,
    line: newer.line,
    record_edits: @find_record_edits(pair, older.kind, old_body, newer, new_body),
  }

  edits = @compare_fields(bodies)
  @find_changed_signs(bodies)
  moves = @find_moved_fields(bodies, edits)

  (had, has) = (old_body.shape, new_body.shape)
  var blame = Blame {}
  if had.alignment != has.alignment { blame.alignment = @blame_alignment(bodies, edits) }
  if had.size != has.size {
    cause = @blame_size(bodies, edits, moves, blame.alignment)
    @add_change(cause, site, :size, had.size, has.size)
    blame.size = cause
  }

  if blame.alignment is some(cause) {
    @add_change(cause, site, :alignment, had.alignment, has.alignment)
  }

  // An edit that may have moved any field comes before one to a single field.
  blame.contents = bodies.record_edits.rearranged
    else moves.reordering
    else edits.first_where(edited => edited.contents is not none)?.contents
    else bodies.record_edits.repadded
    else blame.size
  blame
}

// These causes share a line, so the report lists them in this order.
fn Comparison.find_record_edits(
  edit self,
  pair: Pair,
  old_kind: layout.Kind,
  old_body: Body,
  newer: Record,
  new_body: Body,
) -> RecordEdits {
  (had, has) = (unnamed_members(@older, old_body), unnamed_members(@newer, new_body))
  line = newer.line
  var found = RecordEdits {}
  if old_body.is_packed != new_body.is_packed {
    found.repacked = @blame_record(pair, line, "its packing changed")
  }

  if had != has { found.repadded = @blame_padding(pair, line) }
  if has_other_packing(had, has) {
    found.nested_repacked = @blame_record(pair, line, "an unnamed member's packing changed")
  }

  if old_kind != newer.kind {
    found.rearranged = @blame_record(pair, line, "it became a {newer.kind.name}")
  }

  found
}

// `line` is where the new record is defined.
fn Comparison.blame_record(edit self, pair: Pair, line: Int, what: Str) -> CauseId {
  @findings.add_cause("{@title(pair)}: {what}", :new_line(line))
}

// This is also the last resort for a record's size or registers. If no edit to anything with a name
// explains those, then the edit was to its padding.
fn Comparison.blame_padding(edit self, pair: Pair, line: Int) -> CauseId {
  @blame_record(pair, line, "its padding changed")
}

// Reports the fields that were added, removed or given another type. Returns, for each step, the
// edits that changed the room and the alignment that its field needs.
fn Comparison.compare_fields(edit self, bodies: Bodies) -> List<Blame> {
  from bodies
  proved require @is_comparing(bodies)
  claim @has_more_than(old self)
  claim @findings.has_breaks() or every step in bodies.pair.steps { not bodies.drops_field(step) }
  claim @findings.has_breaks()
    or every at in 0..bodies.pair.steps.size { @follows_field(bodies, at) }
  claim if bodies.is_unchanged() { identical(self, old self) }

  Bodies { pair, older, newer, .. } = bodies
  runs = @blame_runs(
    pair,
    "field",
    at => (older.fields[at].name, older.fields[at].line),
    at => (newer.fields[at].name, newer.fields[at].line),
    _ => none,
  )

  if runs.any(run => run is not none) { @report_added_and_removed(bodies, runs) }

  var edits = List<Blame>()
  for at, step in pair.steps {
    invariant @findings.has_breaks() or every i in 0..at { @follows_field(bodies, i) }

    edits.push(
      if step is :kept(kept) {
        had = older.fields[kept.older]
        @compare_field(bodies, had, newer.fields[kept.newer], pair.relations[at])
      } else {
        Blame { size: runs[at], alignment: runs[at], contents: runs[at] }
      }
    )
  }

  edits
}

// Old programs don't fill in a new field, even one that fits in what was padding. So it's only safe
// as another member of a union that takes none of that, or in room that was reserved for it.
fn Comparison.report_added_and_removed(edit self, bodies: Bodies, runs: [CauseId?]) {
  proved require @is_comparing(bodies)
  proved require every at, step in bodies.pair.steps {
    step is not :kept(_) or runs.get(at) is some(none)
  }

  claim @has_more_than(old self)
  claim @findings.has_breaks() or every at, step in bodies.pair.steps {
    runs.get(at) is not some(some(_)) or not bodies.drops_field(step)
  }

  kept = bodies.pair.steps.filter_map(step => if step is :kept(both) { both } else { none })
  safe_members = alternatives.find(
    Outline.new(@older, bodies.old_kind, bodies.older),
    Outline.new(@newer, bodies.new_kind, bodies.newer),
    kept,
    bodies.pair.steps.filter_map(step => if step is :added(at) { at } else { none }),
  )

  kept_room = Room.of(kept.map(both => bodies.newer.fields[both.newer].span()))
  reserved = bodies.older.fields.filter(field => field.is_reserved())
  reserved_room = Room.of(reserved.map(field => field.span()))
  for at, step in bodies.pair.steps {
    cause = runs[at] else continue
    if bodies.old_field(step) is some(gone) and not gone.is_reserved() {
      @add_change(cause, bodies.site, :offset(gone.name), gone.offset, none)
    }

    if step is :added(new_at) and not safe_members.has(new_at) {
      fresh = bodies.newer.fields[new_at]
      room = fresh.span()
      is_between_kept = room.bits == 0 and kept_room.overlaps(room)
      if fresh.is_reserved() or reserved_room.contains(room) or is_between_kept { continue }
      @add_change(cause, bodies.site, :offset(fresh.name), none, fresh.offset)
    }
  }
}

fn Comparison.compare_field(
  edit self,
  bodies: Bodies,
  had: Field,
  has: Field,
  relation: Relation,
) -> Blame {
  claim @has_more_than(old self)
  claim @findings.has_breaks()
    or relation.mismatch is none
    or had.is_reserved()
    or walk.is_followed(@older, @pairs, had.type_id)
  claim if identical(had, has) and relation.mismatch is none { identical(self, old self) }

  proof walk.follows_plain_type(@older, @pairs, had.type_id)
  retyped = @compare_field_types(bodies, had, has, relation.mismatch)
  inner = if relation.held is some(id) { @blames[id] } else { Blame {} }
  var blame = Blame { contents: retyped else inner.contents }
  if had.member.bits() != has.member.bits() { blame.size = retyped else inner.size }

  is_bit_field = had.member.bit_width is not none or has.member.bit_width is not none
  if had.member.alignment() == has.member.alignment() and not is_bit_field { return blame }

  is_repacked = had.member.is_packed != has.member.is_packed
  RecordEdits { repacked, nested_repacked, .. } = bodies.record_edits
  blame.alignment = if is_repacked and repacked is not none {
    repacked
  } else if is_repacked
      and had.is_marked_packed == has.is_marked_packed
      and nested_repacked is not none {
    nested_repacked
  } else if is_repacked or had.member.min_alignment != has.member.min_alignment {
    @findings.add_cause(
      "{@title(bodies.pair)}: the attributes of field {had.name} changed",
      :new_line(has.line),
    )
  } else {
    retyped else inner.alignment
  }

  blame.contents = blame.contents else blame.alignment
  blame
}

// Returns the edit that gave a field another type, if there was one.
fn Comparison.compare_field_types(
  edit self,
  bodies: Bodies,
  had: Field,
  has: Field,
  mismatch: Mismatch?,
) -> CauseId? {
  has_same_width = had.member.bit_width == has.member.bit_width
  if mismatch is none and has_same_width { return none }

  slot = @describe_field(bodies, had, has)
  if mismatch is some(found)
      and has_same_width
      and had.member.bit_width is none
      and not had.is_reserved() {
    return @report_mismatch(bodies.site, slot, found)
  }

  // A bit-field's value only depends on its width and its sign, but its type may still move it.
  resized_by = if has_same_width {
    none
  } else {
    @blame_constants(had.width_mentions, has.width_mentions)
  }

  cause = resized_by
    else @blame_mismatch(slot, mismatch else Mismatch { kind: :type_changed, alias: none })
  has_same_sign = @older.form(had.type_id) is :scalar(a)
    and @newer.form(has.type_id) is :scalar(b)
    and a.encoding == b.encoding
  if not (has_same_width and has_same_sign) and not had.is_reserved() {
    @add_break(
      cause,
      bodies.site,
      "type of {slot.label}",
      spell_field(@older, had),
      spell_field(@newer, has),
    )
  }

  cause
}

fn Comparison.describe_field(self, bodies: Bodies, had: Field, has: Field) -> Retyped {
  Retyped {
    owner: @title(bodies.pair),
    label: "field {had.name}",
    line: has.line,
    older: had.type_id,
    newer: has.type_id,
  }
}

// An enum matches another enum or an integer whatever its sign. But a bit-field's top bit is
// extended as it's read, so there the sign matters if old programs may set that bit.
fn Comparison.find_changed_signs(edit self, bodies: Bodies) {
  claim @has_more_than(old self)
  claim if (old self).is_quiet() and bodies.is_unchanged() { identical(self, old self) }

  for at, step in bodies.pair.steps {
    :kept(kept) = step else continue
    had = bodies.older.fields[kept.older]
    has = bodies.newer.fields[kept.newer]
    relation = bodies.pair.relations[at]
    width = had.member.bit_width else continue
    if has.member.bit_width != width or relation.mismatch is not none or had.is_reserved() {
      continue
    }

    old_sign = @older.scalar(had.type_id)?.encoding else panic("a bit-field is an integer")
    new_sign = @newer.scalar(has.type_id)?.encoding else panic("a bit-field is an integer")
    if old_sign == new_sign or not may_set_bit(@older, had.type_id, width - 1) { continue }

    cause = if @newer.form(has.type_id) is :enumeration(_) and relation.held is some(id) {
      @blames[id].sign else panic("an enum with another sign has a cause")
    } else {
      alias = Releases { older: @older, newer: @newer }.shared_alias(had.type_id, has.type_id)
      slot = @describe_field(bodies, had, has)
      @blame_mismatch(slot, Mismatch { kind: :type_changed, alias })
    }

    @add_break(cause, bodies.site, "sign of field {had.name}", old_sign.name, new_sign.name)
  }
}

fn may_set_bit(release: Release, integer: TypeId, bit: Int) -> Bool {
  :enumeration(id) = release.form(integer) else return true
  release.enumerations[id].choices.any(choice => (choice.value >> bit) & 1 == 1)
}
