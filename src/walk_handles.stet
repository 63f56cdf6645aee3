// The rule for a handle, or any other opaque record, and the name that it has in the new release.
//
// Old programs pass a handle from one function to another. So it may only be renamed if its old
// name is gone, and all its uses get the same new one. If they don't, it's split, and each of them
// is a change of type.
part of walk

// The split handles. An evident one is left like any other type that changed, with nothing behind
// it compared. The rest only get their other name inside the record of a split handle, as when
// `struct db { struct db *next; }` becomes `struct xdb { struct cur *next; }`. Those records are
// still compared, or that wrong use would never be reported.
data Splits { all: Set<RecordId> = Set(), evident: Set<RecordId> = Set() }

// What one walk knows of renamed handles when it starts, and what it finds.
data Renamings {
  known: Splits,
  successors: Map<RecordId, RecordId> = Map(),  // This has what each one's first use became.
  split: Set<RecordId> = Set(),
}

// A walk that takes every renaming on trust suspects too many, since it compares a split handle's
// record with each of the records that took its place, and those needn't agree on other handles.
fn settle_splits(releases: Releases, suspected: Set<RecordId>) -> Splits {
  evident = find_splits(releases, without_entering: suspected)
  Splits { all: find_splits(releases, without_entering: evident), evident }
}

fn find_splits(releases: Releases, without_entering: Set<RecordId>) -> Set<RecordId> {
  walk_once(releases, Splits { evident: without_entering }).renamings.split
}

// What became of an opaque record's name at one of its uses.
type Naming =
  | kept
  | renamed
  | split(is_evident: Bool)
  | replaced  // The use has another name, though the old one isn't gone.

// Judges a use of the old record `id`, which is marked opaque or isn't defined.
fn Walk.pair_opaque(
  edit self,
  releases: Releases,
  cores: Cores,
  id: RecordId,
  is_reserved: Bool,
) -> Verdict {
  had = releases.older.records[id]
  form = releases.newer.form(cores.newer)
  is_handle = cores.position is :pointee
  if is_handle { @handles.add(id) }
  if is_handle and form is :void { return :handle }
  :record(successor) = form else return :different

  // Even a use that's a swap gives the handle a new name, so this comes first.
  naming = @note_naming(releases, id, successor, is_reserved)
  if @is_swap(releases, cores) { return :different }

  // The pointers to a record that's held by value aren't followed, so it's renamed as a handle is,
  // to be sure that they lead to the record that's compared.
  is_held = not is_handle and had.body is not none
  match naming {
    :kept | :renamed => if is_held { :depends_on(:record(id, successor)) } else { :handle }
    :split(is_evident) => if is_held and not is_evident {
      :split(:record(id, successor))
    } else {
      :different
    }
    // An undefined record that's passed by value is in a function that no old program could call.
    :replaced => if is_handle or had.is_marked_opaque() { :different } else { :handle }
  }
}

// A reserved field may be given any type, so it never makes a handle split.
fn Walk.note_naming(
  edit self,
  releases: Releases,
  id: RecordId,
  successor: RecordId,
  is_reserved: Bool,
) -> Naming {
  name = releases.older.records[id].name
  if name == releases.newer.records[successor].name { return :kept }
  if not @namesakes.is_gone(name) { return :replaced }

  edit renamings = @renamings
  if not is_reserved and renamings.successors.get_or_insert(id, successor) != successor {
    renamings.split.add(id)
  }

  if renamings.known.evident.has(id) { return :split(is_evident: true) }
  if renamings.known.all.has(id) and not is_reserved { :split(is_evident: false) } else { :renamed }
}
