// While a record's fields are compared in order, tracks which edit has pushed the rest of them
// along.
import ./findings { CauseId }
import ./layout { Span }

pub type Drift {
  old_end: Int = 0,  // This is the bit at which the old release's fields so far end.
  new_end: Int = 0,
  cause: CauseId? = none,
}

pub fn Drift.new() -> Drift { Drift {} }

// Takes in a field, with the edits that moved it and that changed its size.
pub fn Drift.advance(
  edit self,
  older: Span,
  newer: Span,
  moved_by: CauseId?,
  resized_by: CauseId?,
) {
  // A union's later members start before the end, and so push nothing by moving.
  if newer.start >= @new_end { @cause = moved_by else @cause }

  growth = (newer.bits - older.bits).sign()
  sets_end = (growth >= 0 and newer.end() > @new_end) or (growth <= 0 and older.end() > @old_end)
  @old_end = max(@old_end, older.end())
  @new_end = max(@new_end, newer.end())

  // An edit that only takes back part of the drift isn't the reason for what's left of it.
  direction = (@new_end - @old_end).sign()
  if direction == 0 {
    @cause = none
  } else if sets_end and (growth == direction or @cause is none) {
    @cause = resized_by else @cause
  }
}

// Call this before a field that's out of order, so that what follows is measured from its old
// place.
pub fn Drift.jump_to(edit self, older: Span, newer: Span) {
  if newer.start < @new_end { return }
  @old_end = older.start
  @new_end = newer.start
  @cause = none
}

// Says why the next field, or the record's end, is somewhere else. It starts at a multiple of
// `old_unit` bits in one release and of `new_unit` in the other, and `realigned_by` is the edit, if
// any, that changed how it's aligned.
pub fn Drift.explain(self, old_unit: Int, new_unit: Int, realigned_by: CauseId?) -> CauseId? {
  require old_unit > 0, new_unit > 0

  as_before = @new_end.round_up(old_unit)
  is_pushed = as_before != @old_end.round_up(old_unit)
  is_realigned = as_before != @new_end.round_up(new_unit)
  if is_pushed and not is_realigned { @cause else realigned_by } else { realigned_by else @cause }
}
