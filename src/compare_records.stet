// Moved fields, and records that changed size.
part of compare

// A record in both releases. `line` is where the new one is defined.
data Bodies { site: PairId, pair: read Pair, older: read Body, newer: read Body, line: Int }

fn Comparison.compare_records(
  edit self,
  site: PairId,
  pair: Pair,
  older: Record,
  newer: Record,
) -> Blame {
  from pair, older, newer

  old_body = older.body else panic("the walk only pairs a record that the old release defines")
  new_body = newer.body else {
    cause = @findings.add_cause("{@title(pair)}: its definition was removed", :new_line(newer.line))
    @add_break(cause, site, "size", "{old_body.shape.size}", absent)
    return Blame {}
  }

  bodies = Bodies { site, pair, older: old_body, newer: new_body, line: newer.line }
  rearranged = @blame_if(older.kind != newer.kind, bodies, "it became a {newer.kind.name}")
  edits = @compare_fields(bodies)
  moves = @find_moved_fields(bodies, edits, rearranged)

  had = old_body.shape
  has = new_body.shape
  var blame = Blame {
    contents: rearranged
      else moves.reordering
      else edits.first_where(edited => edited.contents is not none)?.contents,
  }

  if had.alignment != has.alignment { blame.alignment = @blame_alignment(bodies, edits) }
  if had.size != has.size {
    cause = rearranged
      else bodies.explain_size(edits, moves, blame.alignment)
      else @blame_record(bodies, "its padding changed")

    @add_break(cause, site, "size", "{had.size}", "{has.size}")
    blame.size = cause
  }

  if blame.alignment is some(cause) {
    @add_break(cause, site, "alignment", "{had.alignment}", "{has.alignment}")
  }

  blame
}

fn Comparison.blame_record(edit self, bodies: Bodies, what: Str) -> CauseId {
  @findings.add_cause("{@title(bodies.pair)}: {what}", :new_line(bodies.line))
}

fn Comparison.blame_if(edit self, happened: Bool, bodies: Bodies, what: Str) -> CauseId? {
  if happened { @blame_record(bodies, what) } else { none }
}

// Reports the fields that were added, removed or given another type. Returns, for each step, the
// edits that changed the room and the alignment that its field needs.
fn Comparison.compare_fields(edit self, bodies: Bodies) -> List<Blame> {
  from bodies

  Bodies { pair, older, newer, .. } = bodies
  repacked = @blame_if(older.is_packed != newer.is_packed, bodies, "its packing changed")
  runs = @blame_runs(
    pair,
    "field",
    at => (older.fields[at].name, older.fields[at].line),
    at => (newer.fields[at].name, newer.fields[at].line),
  )

  if runs.any(run => run is not none) { @report_added_and_removed(bodies, runs) }

  var edits = List<Blame>()
  for at, step in pair.steps {
    edits.push(
      if step is :kept(kept) {
        had = older.fields[kept.older]
        @compare_field(bodies, had, newer.fields[kept.newer], pair.relations[at], repacked)
      } else {
        Blame { size: runs[at], alignment: runs[at], contents: runs[at] }
      }
    )
  }

  edits
}

// Old programs don't fill in a new field, even one that fits in what was padding. So it's only safe
// as another member of a union, or in room that was reserved for it.
fn Comparison.report_added_and_removed(edit self, bodies: Bodies, runs: [CauseId?]) {
  kept_room = Room.of(bodies.kept_spans())
  reserved_room = Room.of(bodies.older.fields.filter(field => field.is_reserved()).map(span))
  for at, step in bodies.pair.steps {
    cause = runs[at] else continue
    if bodies.old_field(step) is some(gone) and not gone.is_reserved() {
      @add_break(cause, bodies.site, "offset of {gone.name}", spell_offset(gone.offset), absent)
    }

    if bodies.new_field(step) is some(fresh) and not fresh.is_reserved() {
      if kept_room.overlaps(span(fresh)) or reserved_room.contains(span(fresh)) { continue }
      @add_break(cause, bodies.site, "offset of {fresh.name}", absent, spell_offset(fresh.offset))
    }
  }
}

fn span(field: Field) -> Span { Span { start: field.offset, bits: field.member.bits() } }

// Where the new release has the fields that the old one had too.
fn Bodies.kept_spans(self) -> List<Span> {
  @pair.steps.filter_map(step => if step is :kept(kept) {
    span(@newer.fields[kept.newer])
  } else {
    none
  })
}

fn Comparison.compare_field(
  edit self,
  bodies: Bodies,
  had: Field,
  has: Field,
  relation: Relation,
  repacked: CauseId?,
) -> Blame {
  retyped = @compare_field_types(bodies, had, has, relation.mismatch)
  inner = if relation.held is some(id) { @blames[id] } else { Blame {} }
  var blame = Blame { contents: retyped else inner.contents }
  if had.member.bits() != has.member.bits() { blame.size = retyped else inner.size }

  is_bit_field = had.member.bit_width is not none or has.member.bit_width is not none
  if had.member.alignment() == has.member.alignment() and not is_bit_field { return blame }

  is_repacked = had.member.is_packed != has.member.is_packed
  blame.alignment = if is_repacked and repacked is not none {
    repacked
  } else if is_repacked or had.member.min_alignment != has.member.min_alignment {
    @findings.add_cause(
      "{@title(bodies.pair)}: the attributes of field {had.name} changed",
      :new_line(has.line),
    )
  } else {
    retyped else inner.alignment
  }

  blame.contents = blame.contents else blame.alignment
  blame
}

// Returns the edit that gave a field another type, if there was one.
fn Comparison.compare_field_types(
  edit self,
  bodies: Bodies,
  had: Field,
  has: Field,
  mismatch: Mismatch?,
) -> CauseId? {
  has_same_width = had.member.bit_width == has.member.bit_width
  if mismatch is none and has_same_width { return none }

  label = "field {had.name}"
  slot = Retyped {
    owner: @title(bodies.pair),
    label,
    line: has.line,
    older: had.type_id,
    newer: has.type_id,
  }

  if mismatch is some(found)
      and has_same_width
      and had.member.bit_width is none
      and not had.is_reserved() {
    return @report_mismatch(bodies.site, slot, found)
  }

  // A bit-field's value only depends on its width and its sign, but its type may still move it.
  cause = @blame_mismatch(slot, mismatch else Mismatch { kind: :type_changed, alias: none })
  has_same_sign = @older.form(had.type_id) is :scalar(a)
    and @newer.form(has.type_id) is :scalar(b)
    and a.encoding == b.encoding
  if not (has_same_width and has_same_sign) and not had.is_reserved() {
    @add_break(
      cause,
      bodies.site,
      "type of {label}",
      spell_field(@older, had),
      spell_field(@newer, has),
    )
  }

  cause
}

data Moves { drift: Drift, reordering: CauseId? }

// `rearranged` is an edit that moved everything, such as making a union of a struct.
fn Comparison.find_moved_fields(
  edit self,
  bodies: Bodies,
  edits: [Blame],
  rearranged: CauseId?,
) -> Moves {
  var drift = Drift.new(), last_move: (Int, CauseId)? = none, reordering: CauseId? = none
  realignments = bodies.realignments(edits)
  for at, step in bodies.pair.steps {
    var moved_by: CauseId? = none
    if step is :kept(kept) {
      had = bodies.older.fields[kept.older]
      has = bodies.newer.fields[kept.newer]
      shift = has.offset - had.offset
      if shift == 0 {
        last_move = none
      } else {
        cause = if rearranged is some(whole) {
          whole
        } else if last_move is some((last_shift, last_cause)) and last_shift == shift {
          last_cause
        } else if not kept.is_in_order {
          @findings.add_cause_once(
            edit reordering,
            "{@title(bodies.pair)}: its fields were reordered",
            :new_line(has.line),
          )
        } else {
          drift.explain(unit(had), unit(has), realignments[at]) else @findings.add_cause(
            "{@title(bodies.pair)}: the padding before field {had.name} changed",
            :new_line(has.line),
          )
        }

        if not had.is_reserved() {
          @add_break(
            cause,
            bodies.site,
            "offset of {had.name}",
            spell_offset(had.offset),
            spell_offset(has.offset),
          )
        }

        last_move = (shift, cause)
        moved_by = cause
      }
    }

    old_span = bodies.old_field(step).map(span) else Span {}
    new_span = bodies.new_field(step).map(span) else Span {}
    if step is :kept(kept) and not kept.is_in_order { drift.jump_to(old_span, new_span) }
    drift.advance(old_span, new_span, moved_by, edits[at].size)
  }

  Moves { drift, reordering }
}

// Says why a record's size changed.
fn Bodies.explain_size(self, edits: [Blame], moves: Moves, realigned_by: CauseId?) -> CauseId? {
  had = @older.shape
  has = @newer.shape
  if @pair.steps.all(step => step is not :kept(Kept { is_in_order: false, .. })) {
    return moves.drift.explain(8 * had.alignment, 8 * has.alignment, realigned_by)
  }

  // With fields out of order, the drift says nothing about the record's end. So this blames the
  // last field that changed size as the record did, and the order only if there's none.
  var cause: CauseId? = none, furthest = 0
  for at, step in @pair.steps {
    old_span = @old_field(step).map(span) else Span {}
    new_span = @new_field(step).map(span) else Span {}
    end = if has.size > had.size { new_span.end() } else { old_span.end() }
    if (new_span.bits - old_span.bits).sign() == (has.size - had.size).sign() and end >= furthest {
      (cause, furthest) = (edits[at].size, end)
    }
  }

  cause else moves.reordering else realigned_by
}

// A field starts at a multiple of this many bits.
fn unit(field: Field) -> Int {
  if field.member.bit_width is none { 8 * field.member.alignment() } else { 1 }
}

fn Bodies.old_field(self, step: Step) -> Field? { @older.fields[try step.older()] }
fn Bodies.new_field(self, step: Step) -> Field? { @newer.fields[try step.newer()] }

// The alignment that a step's field needs in the old release and in the new one.
fn Bodies.alignments(self, step: Step) -> (Int, Int) {
  (@old_field(step)?.member.alignment() else 1, @new_field(step)?.member.alignment() else 1)
}

// Returns, for each step, the edit that changed where its field may start. An anonymous member is
// as aligned as its strictest field, so in one of those the edit may be to a later field.
fn Bodies.realignments(self, edits: [Blame]) -> List<CauseId?> {
  var found = List<CauseId?>.filled(edits.size, none), ahead: CauseId? = none, strictest = 0
  for at, step in reverse @pair.steps {
    is_nested = (@new_field(step) else @old_field(step))?.is_nested == true
    if not is_nested { (ahead, strictest) = (none, 0) }
    found[at] = edits[at].alignment else ahead

    (had, has) = @alignments(step)
    if is_nested and had != has and max(had, has) >= strictest {
      (ahead, strictest) = (edits[at].alignment, max(had, has))
    }
  }

  found
}

// A record's alignment changes when whatever sets the stricter of its two alignments does.
fn Comparison.blame_alignment(edit self, bodies: Bodies, edits: [Blame]) -> CauseId {
  stricter = max(bodies.older.shape.alignment, bodies.newer.shape.alignment)
  for at, step in bodies.pair.steps {
    (had, has) = bodies.alignments(step)
    if had != has and max(had, has) == stricter and edits[at].alignment is some(cause) {
      return cause
    }
  }

  @blame_record(bodies, "its alignment attribute changed")
}
