// Decides how the two types of a field, a parameter or a result relate.
part of walk

// Judges a slot's two types, and visits the pair that's inside them, if there is one.
fn Walk.relate(
  edit self,
  releases: Releases,
  types: (TypeId, TypeId),
  owner: PairId,
  slot: Slot,
  is_reserved: Bool = false,
) -> Relation {
  proved require has_real_chains(releases.older, @pairs)
  proved require @pairs.get(Int(owner)) is some(pair)
    and slot_type(releases.older, pair.subject, slot) == types.0
  claim has_real_chains(releases.older, @pairs) and extends(@pairs, old @pairs)
  claim if result.mismatch is none and not is_reserved {
    is_followed(releases.older, @pairs, types.0)
  }

  // A handle that keeps its name isn't a mismatch, whatever has happened to its record.
  claim if releases.is_kept_handle(types.0, types.1) {
    result.mismatch is none and result.held is none
  }

  claim if releases.are_same() and types.0 == types.1 {
    result.mismatch is none and if (old self).is_unchanged() { @is_unchanged() }
  }

  cores = releases.find_cores(types, slot)
  var is_split = false
  if not is_reserved
      and @find_renaming(releases, cores.older, cores.newer) is some((handle, successor)) {
    if @renamed_handles.get_or_insert(handle, successor) != successor { @split_handles.add(handle) }
    is_split = @known_splits.reported.has(handle)
  }

  var verdict = @pair_cores(releases, cores)
  if is_reserved { verdict = releases.judge_reserved(cores, verdict) }

  proof has_one_core(releases.older, types.0, cores.depth.layers)
  prove if verdict is :same | :handle and not is_reserved {
    is_core(releases.older, types.0, cores.depth.layers)
      and exposed_at(releases.older, types.0, cores.depth.layers) is none
  }

  mismatch = releases.find_mismatch(cores, if is_split { :different } else { verdict })
  :depends_on(subject) = verdict else return Relation { mismatch }
  prove shows_at(releases.older, types.0, cores.depth, subject)
  id = @visit(subject, :slot(owner, slot), exposure(cores.position, slot))
  Relation { mismatch, held: if cores.position is :in_slot { id } else { none } }
}

fn exposure(position: Position, slot: Slot) -> Exposure {
  if position is not :in_slot { return :allocated }
  if slot is :field(_) { :embedded } else { :passed }
}

// A slot gets one mismatch at most. Another length or type says more than another alignment does.
fn Releases.find_mismatch(self, cores: Cores, verdict: Verdict) -> Mismatch? {
  cores.resizing else match verdict {
    :different => some(Mismatch { kind: :type_changed, alias: cores.alias })
    :handle => cores.realignment  // Callers know nothing of the record's own alignment.
    :same | :depends_on(_) =>
      cores.realignment else @realignment(cores.older, cores.newer, cores.alias)
  }
}

// A reserved field may be given any other type, so the new one is only taken for a version of the
// old one if they have the same name. Two without a name are the same if they take the same room.
fn Releases.judge_reserved(self, cores: Cores, verdict: Verdict) -> Verdict {
  :depends_on(subject) = verdict else return verdict
  match @names(subject) {
    (some(had), some(has)) if had == has => verdict
    (none, none) if @older.shape(cores.older) == @newer.shape(cores.newer) => :same
    else => :different
  }
}

fn Releases.names(self, subject: Subject) -> (Str?, Str?) {
  match subject {
    :signature(_, _) => (none, none)
    :record(a, b) => (@older.records[a].name, @newer.records[b].name)
    :enumeration(a, b) => (@older.enumerations[a].name, @newer.enumerations[b].name)
  }
}

type Verdict = same | different | handle | depends_on(Subject)

// Judges the two types that are left when no more can be peeled off.
fn Walk.pair_cores(edit self, releases: Releases, cores: Cores) -> Verdict {
  claim identical(@pairs, old @pairs) and identical(@seen, old @seen)
  claim if result is :depends_on(subject) { is_old_type(releases.older, subject, cores.older) }
  claim if result is :same | :handle {
    match releases.older.find_form(cores.older) {
      some(:void | :scalar(_)) => true
      some(:record(id)) => releases.older.records.get(Int(id)) is some(record)
        and (record.body is none or (cores.position is :pointee and record.is_marked_opaque()))
      else => false
    }
  }

  Releases { older, newer } = releases
  (a, b, is_pointee) = (cores.older, cores.newer, cores.position is :pointee)
  if is_pointee and older.form(a) is :record(x) and older.records[x].is_opaque() {
    @handles.add(x)
    return if @is_same_handle(releases, a, b) { :handle } else { :different }
  }

  is_indirect = cores.position is :pointee | :parameter_element
  if is_indirect and is_raw_memory(older, a) and is_raw_memory(newer, b) { return :same }
  match (older.form(a), newer.form(b)) {
    (:void, :void) => :same
    (:void, :record(y)) if is_pointee and newer.records[y].is_declared_opaque() => :handle
    (:function(_), :function(_)) => :depends_on(:signature(older.resolve(a), newer.resolve(b)))
    (:record(x), :record(y)) => if @is_swap(releases, a, b) {
      :different
    } else if older.records[x].is_marked_opaque() and not @is_same_handle(releases, a, b) {
      :different  // Its pointers aren't followed, so they have to lead to this same record.
    } else if older.records[x].body is none {
      :handle  // This is a parameter or a result that no old program could have used.
    } else {
      :depends_on(:record(x, y))
    }
    (:enumeration(x), :enumeration(y)) => if @is_swap(releases, a, b) {
      :different
    } else {
      :depends_on(:enumeration(x, y))
    }
    (:enumeration(x), :scalar(y)) => @pair_enum_with_integer(releases, a, x, y)
    (:scalar(x), :enumeration(y)) => if x.is_integer()
        and x.size == newer.enumerations[y].scalar.size {
      :same
    } else {
      :different
    }
    (:scalar(x), :scalar(y)) if x.size == y.size and x.encoding == y.encoding => :same
    else => :different
  }
}

// A pointer to void or to any kind of char is a pointer to plain bytes.
fn is_raw_memory(release: Release, id: TypeId) -> Bool {
  release.form(id) is :void | :scalar(:char | :schar | :uchar)
}

// Whether one type was put in place of another, given that both releases declare both. Any other
// change of name is a renaming.
fn Walk.is_swap(self, releases: Releases, a: TypeId, b: TypeId) -> Bool {
  Releases { older, newer } = releases
  older.name(a) != newer.name(b) and @namesakes.are_distinct(older.resolve(a), newer.resolve(b))
}

// A handle may be renamed, or become a `void *`. But old programs pass it from one function to
// another, so it can't be split into two types.
fn Walk.is_same_handle(self, releases: Releases, a: TypeId, b: TypeId) -> Bool {
  if releases.newer.form(b) is not :record(_) { return releases.newer.form(b) is :void }
  if releases.older.name(a) == releases.newer.name(b) { return true }
  (handle, _) = @find_renaming(releases, a, b) else return false
  not @known_splits.unfollowed.has(handle) and not @is_swap(releases, a, b)
}

// Returns the two records, if the old one is a handle whose name is gone.
fn Walk.find_renaming(self, releases: Releases, a: TypeId, b: TypeId) -> (RecordId, RecordId)? {
  (:record(handle), :record(id)) = (releases.older.form(a), releases.newer.form(b)) else return none
  had = releases.older.records[handle]
  if not had.is_opaque() or had.name == releases.newer.records[id].name { return none }
  if had.name is some(name) and @new_names.has(name) { return none }
  (handle, id)
}

// An enum may become an integer of its size, as long as its choices are still there to be compared.
fn Walk.pair_enum_with_integer(
  edit self,
  releases: Releases,
  a: TypeId,
  id: EnumerationId,
  integer: release.Scalar,
) -> Verdict {
  Releases { older, newer } = releases
  if not integer.is_integer() or integer.size != older.enumerations[id].scalar.size {
    return :different
  }

  if not @heirs.has(id) { @heirs[id] = @find_heir(releases, a, older.enumerations[id]) }
  heir = @heirs[id] else return :different
  if newer.enumerations[heir].scalar.size != integer.size { return :different }
  :depends_on(:enumeration(id, heir))
}

// Of the new enums that have any of an old one's choices, returns the one of its own name, or else
// the one with the first of them.
fn Walk.find_heir(self, releases: Releases, a: TypeId, had: Enumeration) -> EnumerationId? {
  owners = had.choices.filter_map(choice => @new_choices.get(choice.name)?.owner)
  if @namesakes.in_newer(releases.older.resolve(a)) is some(namesake)
      and releases.newer.form(namesake) is :enumeration(own)
      and owners.has(own) {
    return own
  }

  owners.first()
}
