// Decides how the two types of a field, a parameter or a result relate.
part of walk

type Verdict =
  | same
  | different
  | handle               // Callers only hold a pointer, so what it leads to is free to change.
  | depends_on(Subject)  // These two are compared in turn.
  | split(Subject)       // This is a change of type, but the two are compared even so.

// Judges a slot's two types, and visits the pair that's inside them, if there is one.
fn Walk.relate(
  edit self,
  releases: Releases,
  types: (TypeId, TypeId),
  owner: PairId,
  slot: Slot,
  is_reserved: Bool = false,
) -> Relation {
  proved require has_real_chains(releases.older, @pairs)
  proved require @pairs.get(Int(owner)) is some(pair)
    and slot_type(releases.older, pair.subject, slot) == types.0
  claim has_real_chains(releases.older, @pairs) and extends(@pairs, old @pairs)
  claim if result.mismatch is none and not is_reserved {
    is_followed(releases.older, @pairs, types.0)
  }

  // A handle that keeps its name isn't a mismatch, whatever has happened to its record.
  claim if releases.is_kept_handle(types.0, types.1) {
    result.mismatch is none and result.held is none
  }

  claim if releases.are_same() and types.0 == types.1 {
    result.mismatch is none and if (old self).is_unchanged() { @is_unchanged() }
  }

  cores = releases.find_cores(types, slot)
  var verdict = @pair_cores(releases, cores, is_reserved)
  if is_reserved { verdict = releases.judge_reserved(cores, verdict) }

  proof has_one_core(releases.older, types.0, cores.depth.layers)
  mismatch = releases.find_mismatch(cores, verdict)
  (:depends_on(subject) | :split(subject)) = verdict else return Relation { mismatch }
  prove shows_at(releases.older, types.0, cores.depth, subject)
  id = @visit(subject, :slot(owner, slot), exposure(cores.position, slot))
  Relation { mismatch, held: if cores.position is :in_slot { id } else { none } }
}

fn exposure(position: Position, slot: Slot) -> Exposure {
  if position is not :in_slot { return :allocated }
  if slot is :field(_) { :embedded } else { :passed }
}

// A slot gets one mismatch at most. Another length or type says more than another alignment does.
fn Releases.find_mismatch(self, cores: Cores, verdict: Verdict) -> Mismatch? {
  cores.resizing else match verdict {
    :different | :split(_) => some(Mismatch { kind: :type_changed, alias: cores.alias })
    :handle => cores.realignment  // Callers know nothing of the record's own alignment.
    :same | :depends_on(_) =>
      cores.realignment else @realignment(cores.older, cores.newer, cores.alias)
  }
}

// Anywhere else, a type with a new name is taken to be renamed. But a reserved field may be given
// any type, so there the two are only compared if a report would give them the same name. Two that
// have no name are the same if they take the same room.
fn Releases.judge_reserved(self, cores: Cores, verdict: Verdict) -> Verdict {
  :depends_on(subject) = verdict else return verdict
  match @names(subject) {
    (some(had), some(has)) if had == has => verdict
    (none, none) if @older.shape(cores.older) == @newer.shape(cores.newer) => :same
    else => :different
  }
}

fn Releases.names(self, subject: Subject) -> (Str?, Str?) {
  match subject {
    :signature(_, _) => (none, none)
    :record(a, b) => (@older.records[a].name, @newer.records[b].name)
    :enumeration(a, b) => (@older.enumerations[a].name, @newer.enumerations[b].name)
  }
}

fn Walk.pair_cores(edit self, releases: Releases, cores: Cores, is_reserved: Bool) -> Verdict {
  claim identical(@pairs, old @pairs) and identical(@seen, old @seen)
  claim if result is :depends_on(subject) | :split(subject) {
    is_old_type(releases.older, subject, cores.older)
  }

  claim if result is :same | :handle {
    match releases.older.find_form(cores.older) {
      some(:void | :scalar(_)) => true
      some(:record(id)) => releases.older.records.get(Int(id)) is some(record)
        and (record.body is none or (cores.position is :pointee and record.is_marked_opaque()))
      else => false
    }
  }

  Releases { older, newer } = releases
  (a, b) = (cores.older, cores.newer)
  is_indirect = cores.position is :pointee | :parameter_element
  if is_indirect and is_raw_memory(older, a) and is_raw_memory(newer, b) { return :same }
  match (older.form(a), newer.form(b)) {
    (:record(x), _) if older.records[x].is_opaque() => @pair_opaque(releases, cores, x, is_reserved)
    (:void, :void) => :same
    (:void, :record(y)) if cores.position is :pointee and newer.records[y].is_declared_opaque() =>
      :handle
    (:function(_), :function(_)) => :depends_on(:signature(older.resolve(a), newer.resolve(b)))
    (:record(x), :record(y)) if not @is_swap(releases, cores) => :depends_on(:record(x, y))
    (:enumeration(x), :enumeration(y)) if not @is_swap(releases, cores) =>
      :depends_on(:enumeration(x, y))
    (:enumeration(x), :scalar(y)) => @pair_enum_with_integer(releases, a, x, y)
    (:scalar(x), :enumeration(y)) => if x.is_integer()
        and x.size == newer.enumerations[y].scalar.size {
      :same
    } else {
      :different
    }
    (:scalar(x), :scalar(y)) if x.size == y.size and x.encoding == y.encoding => :same
    else => :different
  }
}

// A pointer to void or to any kind of char is a pointer to plain bytes.
fn is_raw_memory(release: Release, id: TypeId) -> Bool {
  release.form(id) is :void | :scalar(:char | :schar | :uchar)
}

// Whether one type was put in place of another, given that both releases declare both. Any other
// change of name is a renaming.
fn Walk.is_swap(self, releases: Releases, cores: Cores) -> Bool {
  Releases { older, newer } = releases
  older.name(cores.older) != newer.name(cores.newer)
    and @namesakes.are_distinct(older.resolve(cores.older), newer.resolve(cores.newer))
}

// An enum may become an integer of its size, as long as its choices are still there to be compared.
fn Walk.pair_enum_with_integer(
  edit self,
  releases: Releases,
  a: TypeId,
  id: EnumerationId,
  integer: release.Scalar,
) -> Verdict {
  Releases { older, newer } = releases
  if not integer.is_integer() or integer.size != older.enumerations[id].scalar.size {
    return :different
  }

  if not @heirs.has(id) { @heirs[id] = @find_heir(releases, a, older.enumerations[id]) }
  heir = @heirs[id] else return :different
  if newer.enumerations[heir].scalar.size != integer.size { return :different }
  :depends_on(:enumeration(id, heir))
}

// Of the new enums that have any of an old one's choices, returns the one of its own name, or else
// the one with the first of them.
fn Walk.find_heir(self, releases: Releases, a: TypeId, had: Enumeration) -> EnumerationId? {
  owners = had.choices.filter_map(choice => @new_choices.get(choice.name)?.owner)
  if @namesakes.in_newer(releases.older.resolve(a)) is some(namesake)
      and releases.newer.form(namesake) is :enumeration(own)
      and owners.has(own) {
    return own
  }

  owners.first()
}
