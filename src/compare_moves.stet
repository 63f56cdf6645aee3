// Traces a field's new offset, and a record's new size and alignment, to an edit.
//
// A move and a new size are both blamed on the first of these that applies:
// 1. A change between struct and union, since that lays every field out afresh.
// 2. The order of the fields, or an edit that the drift shows to have pushed this far.
// 3. An edit that changes padding in a way that the drift doesn't see. That's only a guess, so it
//    comes after what can be traced.
// 4. The unnamed members, since nothing else is left.
part of compare

// What's known about the fields of a record that have been compared so far.
data Moves {
  drift: Drift,
  reordering: CauseId? = none,
  // This is the last edit to a field of an anonymous member, if the unnamed members are otherwise
  // the same. It can change that member's padding, which the drift doesn't see.
  nested_edit: CauseId? = none,
  last_shift: Int = 0,          // The last field that was kept moved by this many bits,
  last_cause: CauseId? = none,  // because of this edit.
}

fn Comparison.find_moved_fields(edit self, bodies: Bodies, edits: [Blame]) -> Moves {
  proved require @is_comparing(bodies)
  claim @has_more_than(old self)
  claim @findings.has_breaks() or every step in bodies.pair.steps { not bodies.moves_field(step) }
  claim if bodies.is_unchanged() { identical(self, old self) }

  var moves = Moves { drift: Drift.new() }
  realignments = bodies.realignments(edits)
  for at, step in bodies.pair.steps {
    if bodies.record_edits.repadded is none and bodies.is_nested(step) {
      moves.nested_edit = edits[at].alignment else edits[at].size else moves.nested_edit
    }

    (old_span, new_span) = bodies.spans(step)
    :kept(kept) = step else {
      moves.drift.advance(old_span, new_span, none, edits[at].size)
      continue
    }

    shift = new_span.start - old_span.start
    if shift == 0 {
      moves.last_cause = none
    } else {
      // Fields that move together do so for the same reason.
      inherited = if shift == moves.last_shift { moves.last_cause } else { none }
      cause = inherited else @blame_move(edit moves, bodies, kept, realignments[at])
      moves.last_cause = cause
      field = bodies.older.fields[kept.older]
      if not field.is_reserved() {
        @add_change(cause, bodies.site, :offset(field.name), field.offset, new_span.start)
      }
    }

    moves.last_shift = shift
    if not kept.is_in_order { moves.drift.jump_to(old_span, new_span) }
    moves.drift.advance(old_span, new_span, moves.last_cause, edits[at].size)
  }

  moves
}

type Unnamed =
  | padding(Member)
  | opening(kind: layout.Kind, is_packed: Bool, min_alignment: Int)
  | closing

// What's left of a record if all its fields are taken out.
fn unnamed_members(release: Release, body: Body) -> List<Unnamed> {
  var found = List<Unnamed>()
  for written in body.members {
    if written.member.is_named { continue }
    if release.form(written.type_id) is :record(id) and release.records[id].body is some(inner) {
      found.push(:opening(release.records[id].kind, inner.is_packed, inner.min_alignment))
      found.append(unnamed_members(release, inner))
      found.push(:closing)
    } else {
      found.push(:padding(written.member))
    }
  }

  found
}

// Whether there are as many anonymous members as before, and one was packed or unpacked.
fn has_other_packing(older: [Unnamed], newer: [Unnamed]) -> Bool {
  (had, has) = (packings(older), packings(newer))
  had.size == has.size and had != has
}

fn packings(unnamed: [Unnamed]) -> List<Bool> {
  unnamed.filter_map(member => if member is :opening(_, is_packed, _) { is_packed } else { none })
}

fn Bodies.is_nested(self, step: Step) -> Bool {
  (@new_field(step) else @old_field(step))?.is_nested == true
}

fn Comparison.blame_move(
  edit self,
  edit moves: Moves,
  bodies: Bodies,
  kept: Kept,
  realigned_by: CauseId?,
) -> CauseId {
  if bodies.record_edits.rearranged is some(cause) { return cause }
  had = bodies.older.fields[kept.older]
  has = bodies.newer.fields[kept.newer]
  title = @title(bodies.pair)
  if not kept.is_in_order {
    summary = "{title}: its fields were reordered"
    return @findings.add_cause_once(edit moves.reordering, summary, :new_line(has.line))
  }

  explained =
    moves.drift.explain(unit(had), unit(has), realigned_by) else bodies.untraced_edit(moves)
  if explained is some(cause) { return cause }

  // All that's left is an edit to a member that has no name.
  unnamed = if had.is_nested or has.is_nested {
    "an unnamed member around or"
  } else {
    "the padding"
  }

  @findings.add_cause("{title}: {unnamed} before field {had.name} changed", :new_line(has.line))
}

fn Comparison.blame_size(
  edit self,
  bodies: Bodies,
  edits: [Blame],
  moves: Moves,
  realigned_by: CauseId?,
) -> CauseId {
  bodies.record_edits.rearranged
    else bodies.trace_size(edits, moves, realigned_by)
    else bodies.untraced_edit(moves)
    else bodies.record_edits.repadded
    else @blame_padding(bodies.pair, bodies.line)
}

// Of the edits whose padding the drift doesn't see, returns the one that reaches the most fields.
fn Bodies.untraced_edit(self, moves: Moves) -> CauseId? {
  @record_edits.repacked else @record_edits.nested_repacked else moves.nested_edit
}

// Finds the edit that moved the record's end, by following its fields.
fn Bodies.trace_size(self, edits: [Blame], moves: Moves, realigned_by: CauseId?) -> CauseId? {
  had = @older.shape
  has = @newer.shape
  if @pair.steps.all(step => step is not :kept(Kept { is_in_order: false, .. })) {
    return moves.drift.explain(8 * had.alignment, 8 * has.alignment, realigned_by)
  }

  // With fields out of order, the drift says nothing about the record's end. So this blames the
  // last field that changed size as the record did, and the order only if there's none.
  var cause: CauseId? = none, furthest = 0
  for at, step in @pair.steps {
    (old_span, new_span) = @spans(step)
    end = if has.size > had.size { new_span.end() } else { old_span.end() }
    if (new_span.bits - old_span.bits).sign() == (has.size - had.size).sign() and end >= furthest {
      (cause, furthest) = (edits[at].size, end)
    }
  }

  cause else moves.reordering else realigned_by
}

// A field starts at a multiple of this many bits.
fn unit(field: Field) -> Int {
  if field.member.bit_width is none { 8 * field.member.alignment() } else { 1 }
}

// The alignment that a step's field needs in the old release and in the new one.
fn Bodies.alignments(self, step: Step) -> (Int, Int) {
  (@old_field(step)?.member.alignment() else 1, @new_field(step)?.member.alignment() else 1)
}

// Returns, for each step, the edit that changed where its field may start. An anonymous member is
// as aligned as its strictest field, so in one of those the edit may be to a later field.
fn Bodies.realignments(self, edits: [Blame]) -> List<CauseId?> {
  var found = List<CauseId?>.filled(edits.size, none), ahead: CauseId? = none, strictest = 0
  for at, step in reverse @pair.steps {
    is_nested = @is_nested(step)
    if not is_nested { (ahead, strictest) = (none, 0) }
    found[at] = edits[at].alignment else ahead

    (had, has) = @alignments(step)
    if is_nested and had != has and max(had, has) >= strictest {
      (ahead, strictest) = (edits[at].alignment, max(had, has))
    }
  }

  found
}

// A record's alignment changes when whatever sets the stricter of its two alignments does.
fn Comparison.blame_alignment(edit self, bodies: Bodies, edits: [Blame]) -> CauseId {
  stricter = max(bodies.older.shape.alignment, bodies.newer.shape.alignment)
  for at, step in bodies.pair.steps {
    (had, has) = bodies.alignments(step)
    if had != has and max(had, has) == stricter and edits[at].alignment is some(cause) {
      return cause
    }
  }

  // No field asks for it, so the edit was to an attribute: the record's own, or else a member's.
  Bodies { pair, line, record_edits, .. } = bodies
  if record_edits.repacked is some(cause) { return cause }
  if bodies.older.min_alignment != bodies.newer.min_alignment {
    return @blame_record(pair, line, "its alignment attribute changed")
  }

  record_edits.nested_repacked
    else @blame_record(pair, line, "an unnamed member's alignment changed")
}
