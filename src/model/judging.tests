// Works out what a report should say, from the rules in README.md and NOTES.md.
import ./compiling { Branch, Compiled, Placed }
import ./library { Body, Definition, Enum, Library, Signature, Type }
import ./printing { spell, spell_bytes, spell_field, spell_offset, spell_parameters }

// An old declaration and the new one that's used in its place. `depth` is the length of the
// shortest chain to them.
pub data Reached { older: Int, newer: Int, depth: Int }

pub data Judgment {
  older: Compiled,
  newer: Compiled,
  reached: List<Reached> = [],
  breaks: List<(Reached, Text)> = [],
  handles: Set<Int> = Set(),
  renamings: Set<(Int, Int)> = Set(),  // This has each new record that a renamed handle's uses got.
  reported: Set<Int>,                  // Each use of these handles is a break,
  unfollowed: Set<Int>,                // and nothing is compared behind the uses of these.
}

// Nothing is compared behind a split handle's uses, unless its other name is only found behind
// such.
pub fn judge(older: Library, newer: Library) -> Judgment {
  trusting = judge_with(older, newer, Set(), Set())
  suspected = trusting.split_handles()
  if suspected.is_empty() { return trusting }
  evident = judge_with(older, newer, Set(), suspected).split_handles()
  judge_with(older, newer, judge_with(older, newer, Set(), evident).split_handles(), evident)
}

fn Judgment.split_handles(self) -> Set<Int> {
  handles = @renamings.keys().map(((handle, _)) => handle)
  Set.of(handles.filter(handle => handles.count(other => other == handle) > 1))
}

fn judge_with(
  old_library: Library,
  new_library: Library,
  reported: Set<Int>,
  unfollowed: Set<Int>,
) -> Judgment {
  var judgment = Judgment {
    reported,
    unfollowed,
    older: compiling.compile(old_library) else panic("a generated library is valid"),
    newer: compiling.compile(new_library) else panic("an edited library is valid"),
  }

  for n, declaration in old_library.declarations {
    :function(signature) = declaration.definition else continue
    site = Reached { older: n, newer: n, depth: 0 }
    successor = new_library.declarations[n]
    if successor.name == declaration.name and successor.definition is :function(_) {
      judgment.reached.push(site)
    } else {
      judgment.expect_change(
        site,
        "signature",
        printing.spell_signature(judgment.older, signature),
        absent,
      )
    }
  }

  var next = 0
  while judgment.reached.get(next) is some(site) {
    match (old_library.definition(site.older), new_library.definition(site.newer)) {
      (:record(_), :record(_)) => judgment.judge_records(site)
      (:enum(had), :enum(has)) => judgment.judge_enums(site, had, has)
      (:function(had) | :callback(had), :function(has) | :callback(has)) =>
        judgment.judge_signatures(site, had, has)
      else => panic("only declarations of one kind are paired")
    }

    next += 1
  }

  judgment
}

pub fn Judgment.title(self, site: Reached) -> Text {
  had = @older.library.title(site.older)
  has = @newer.library.title(site.newer)
  match @older.library.definition(site.older) {
    :callback(signature) => "callback {printing.spell_signature(@older, signature)}"
    :function(_) => had
    else => if had == has { had } else { "{had} (now {has})" }
  }
}

const absent = "absent"

fn Judgment.expect_change(edit self, site: Reached, aspect: Str, had: Str, has: Str) {
  if had != has { @breaks.push((site, "{aspect}: {had} -> {has}")) }
}

// Each item has a name, which may be empty, and a place. Returns the old position of each new item.
fn partners(older: [(Text, Text)], newer: [(Text, Text)]) -> List<Int?> {
  var found: List<Int?> =
    newer.map(item => older.find_where(other => not item.0.is_empty() and other.0 == item.0))
  for at, item in newer {
    for earlier, other in older {
      if found[at] is none and other.1 == item.1 and not found.has(earlier) { found[at] = earlier }
    }
  }

  found
}

fn Judgment.judge_enums(edit self, site: Reached, had: Enum, has: Enum) {
  older = had.choices.map(choice => (choice.name, "{@older.values[choice.name]}"))
  newer = has.choices.map(choice => (choice.name, "{@newer.values[choice.name]}"))

  // A name that any enum gives another value was renumbered, so no other choice is its new name.
  renumbered: List<Text?> = had.choices.map(choice => match @newer.values.get(choice.name) {
    some(value) if value != @older.values[choice.name] => some("{value}")
    else => none
  })

  places: List<(Text, Text)> = List.filled_by(older.size, at => if renumbered[at] is none {
    older[at]
  } else {
    (older[at].0, "nowhere")
  })

  matched = partners(places, newer)
  successors: List<Text> = List.filled_by(
    older.size,
    at => renumbered[at] else matched.find(at).map(later => newer[later].1) else absent,
  )
  for at, (name, value) in older {
    has_synonym = any other, choice in older { choice.1 == value and successors[other] == value }
    if successors[at] == absent and has_synonym { continue }
    @expect_change(site, "value of {name}", value, successors[at])
  }

  @expect_change(
    site,
    "size",
    "{@older.shapes[site.older].size}",
    "{@newer.shapes[site.newer].size}",
  )
}

fn is_reserved(placed: Placed) -> Bool { placed.field.name.starts_with("_reserved") }
fn covers(placed: Placed, bit: Int) -> Bool { placed.offset <= bit < placed.offset + placed.bits }
fn item(placed: Placed) -> (Text, Text) { (placed.field.name, "{placed.offset} {placed.bits}") }

// The new definition of declaration n, in which each field that was renamed has its old name.
pub fn Judgment.with_old_names(self, n: Int) -> Definition {
  var definition = copy @newer.library.definition(n)
  (some(had), some(has)) = (@older.layout(n), @newer.layout(n)) else return definition
  var old_names = Map<Text, Text>()
  for at, partner in partners(had.fields.map(item), has.fields.map(item)) {
    if partner is some(earlier) {
      old_names[has.fields[at].field.name] = had.fields[earlier].field.name
    }
  }

  if edit definition is :record(record) { rename_fields(edit record.body, old_names) }
  definition
}

fn rename_fields(edit body: Body, names: Map<Text, Text>) {
  for edit member in body.members {
    match edit member {
      :anonymous(inner) => rename_fields(edit inner, names)
      :field(field) => if names.get(field.name) is some(name) { field.name = name }
    }
  }
}

fn Judgment.judge_records(edit self, site: Reached) {
  had = @older.layout(site.older) else panic("only a record that's defined is reached")
  has = @newer.layout(site.newer)
    else return @expect_change(site, "size", "{had.shape.size}", absent)
  @expect_change(site, "size", "{had.shape.size}", "{has.shape.size}")
  @expect_change(site, "alignment", "{had.shape.alignment}", "{has.shape.alignment}")

  matched = partners(had.fields.map(item), has.fields.map(item))
  for at, gone in had.fields {
    if not matched.has(at) and not is_reserved(gone) {
      @expect_change(site, "offset of {gone.field.name}", spell_offset(gone.offset), absent)
    }
  }

  var kept = List<Kept>()
  for at, partner in matched {
    if partner is some(earlier) {
      kept.push(Kept { had: had.fields[earlier], has: has.fields[at] })
    }
  }

  for at, placed in has.fields {
    if matched[at] is some(earlier) {
      @judge_fields(site, had.fields[earlier], placed)
    } else if not is_reserved(placed) and not may_add(placed, kept, had.fields) {
      @expect_change(site, "offset of {placed.field.name}", absent, spell_offset(placed.offset))
    }
  }
}

data Kept { had: Placed, has: Placed }

// A new field is safe if all its bits were reserved, or if a union parts it from the kept field
// that's its nearest relative, and it takes no padding.
fn may_add(fresh: Placed, kept: [Kept], older: [Placed]) -> Bool {
  bits = List.filled_by(max(fresh.bits, 1), at => fresh.offset + at)
  if bits.all(bit => older.any(placed => is_reserved(placed) and covers(placed, bit))) {
    return true
  }

  if kept.map(each => fork(fresh, each.has)).max() is some(depth) and fresh.path[depth].is_union {
    return not takes_padding(fresh, depth, kept, older)
  }

  fresh.bits == 0
    and [fresh.offset - 1, fresh.offset].all(bit => kept.any(each => covers(each.has, bit)))
}

// Whether a new member of the union at this depth has a bit that was padding in a struct around
// that union, and wouldn't have fitted in the union as it was.
fn takes_padding(fresh: Placed, depth: Int, kept: [Kept], older: [Placed]) -> Bool {
  relatives = kept.filter(each => fork(fresh, each.has) == depth)
  var padding = Set<Int>(), room = Set<Int>()
  for relative in relatives {
    path = relative.had.path
    room.extend(bits_from(relative.had.offset, relative.had.bits))
    for level, branch in path {
      members = kept.filter(each => is_under(each.had, path[..level]))
      has_others = members.any(each => not relatives.has(each))
      is_outer = members == relatives and unions(path[..level]) <= unions(fresh.path[..depth])
      if branch.is_union and not has_others { room.extend(bits_from(branch.offset, branch.bits)) }
      if not branch.is_union and (has_others or is_outer) {
        padding.add_all(padding_at(path, level, older))
      }
    }
  }

  anchor = relatives.first_where(each => not is_reserved(each.had))
  shift = anchor.map(each => each.has.offset - each.had.offset) else 0
  bits = bits_from(fresh.offset, fresh.bits)
  bits.any(bit => padding.has(bit))
    and bits.any(bit => padding.has(bit - shift) or not room.has(bit - shift))
}

// The bits of the struct at this level of a path that none of its fields or unions takes.
fn padding_at(path: [Branch], level: Int, fields: [Placed]) -> Set<Int> {
  var taken = Set<Int>()
  for placed in fields.filter(each => is_under(each, path[..level])) {
    taken.extend(match placed.path[level..].first_where(branch => branch.is_union) {
      some(branch) => bits_from(branch.offset, branch.bits)
      none => bits_from(placed.offset, placed.bits)
    })
  }

  Set.of(bits_from(path[level].offset, path[level].bits)).difference(taken)
}

fn bits_from(offset: Int, count: Int) -> List<Int> { List.filled_by(count, at => offset + at) }
fn is_under(placed: Placed, path: [Branch]) -> Bool { placed.path.first_items(path.size) == path }
fn unions(path: [Branch]) -> Int { path.count(branch => branch.is_union) }

// The depth at which the paths to two fields part.
fn fork(a: Placed, b: Placed) -> Int {
  var depth = 0
  while a.path[depth] == b.path[depth] { depth += 1 }
  depth
}

fn Judgment.judge_fields(edit self, site: Reached, had: Placed, has: Placed) {
  (a, b) = (had.field, has.field)
  (known, renamings) = (@reached.size, copy @renamings)
  change = @judge_types(site, a.type, b.type, :value)
  if is_reserved(had) {
    if @reached.get(known) is some(behind) and not @keeps_name(behind) { @reached.truncate(known) }
    @renamings = renamings
    return
  }

  @expect_change(site, "offset of {a.name}", spell_offset(had.offset), spell_offset(has.offset))
  if a.width is none and b.width is none {
    return @expect_retyping(site, "field {a.name}", a.type, b.type, change)
  }

  has_same_sign = @older.library.resolve(a.type) is :number(x)
    and @newer.library.resolve(b.type) is :number(y)
    and x.sort == y.sort
  if a.width != b.width or (change is not :same and not has_same_sign) {
    @expect_change(site, "type of field {a.name}", spell_field(@older, a), spell_field(@newer, b))
  } else if change is :same and a.width is some(width) and uses_top_bit(@older, a.type, width) {
    @expect_change(site, "sign of field {a.name}", sign(@older, a.type), sign(@newer, b.type))
  }
}

// Whether this is a record or an enum with the same name in both releases.
fn Judgment.keeps_name(self, site: Reached) -> Bool {
  had = @older.library.declarations[site.older]
  had.definition is not :callback(_) and had.name == @newer.library.declarations[site.newer].name
}

fn enum_values(compiled: Compiled, type: Type) -> List<Int>? {
  :named(n) = compiled.library.resolve(type) else return none
  :enum(enum) = compiled.library.definition(n) else return none
  enum.choices.map(choice => compiled.values[choice.name])
}

fn uses_top_bit(compiled: Compiled, type: Type, width: Int) -> Bool {
  values = enum_values(compiled, type) else return true
  values.any(value => 2 * value.floor_mod(1 << width) >= 1 << width)
}

fn sign(compiled: Compiled, type: Type) -> Text {
  if compiled.library.resolve(type) is :number(number) { return number.sort.name }
  values = enum_values(compiled, type) else panic("a bit-field is a number or an enum")
  if values.any(value => value < 0) { "signed" } else { "unsigned" }
}

fn parameter_items(signature: Signature) -> List<(Text, Text)> {
  count = signature.parameters.size
  List.filled_by(count, at => (signature.parameters[at].name, "{at} of {count}"))
}

fn Judgment.judge_signatures(edit self, site: Reached, had: Signature, has: Signature) {
  matched = partners(parameter_items(had), parameter_items(has))
  in_place: List<Int?> = List.filled_by(had.parameters.size, at => some(at))
  if matched != in_place or had.is_variadic != has.is_variadic {
    older = spell_parameters(@older, had, true)
    @expect_change(site, "parameters", older, spell_parameters(@newer, has, true))
  }

  for at, parameter in has.parameters {
    earlier = matched[at] else continue
    name = had.parameters[earlier].name
    label = "parameter {if name.is_empty() { "{earlier + 1}" } else { name }}"
    @judge_passed(site, label, had.parameters[earlier].type, parameter.type, :parameter)
  }

  is_ignored = @older.library.definition(site.older) is :function(_)
    and @older.library.resolve(had.result) is :void
    and @newer.library.record_of(has.result) is none
  if not is_ignored {
    @judge_passed(site, "result", had.result, has.result, :value)
  }
}

fn Judgment.judge_passed(edit self, site: Reached, label: Str, had: Type, has: Type, use: Use) {
  change = @judge_types(site, had, has, use)
  @expect_retyping(site, label, had, has, change)
  (some(x), some(y)) = (@older.library.record_of(had), @newer.library.record_of(has)) else return
  if change is :same
      and @older.shapes.get(x) is some(shape)
      and @newer.shapes.get(y)?.size == shape.size {
    older = printing.spell_registers(@older, x)
    @expect_change(site, "register classes of {label}", older, printing.spell_registers(@newer, y))
  }
}

fn Judgment.expect_retyping(
  edit self,
  site: Reached,
  label: Str,
  had: Type,
  has: Type,
  change: Change,
) {
  match change {
    :same => {}
    :realigned(from, to) => @expect_change(site, "alignment of {label}", "{from}", "{to}")
    :different => {
      var older = spell(@older, had), newer = spell(@newer, has)
      if @older.shape(as_passed(@older, label, had)) is some(a)
          and @newer.shape(as_passed(@newer, label, has)) is some(b)
          and a.size != b.size {
        older.add(" ({spell_bytes(a.size)})")
        newer.add(" ({spell_bytes(b.size)})")
      }

      @breaks.push((site, "type of {label}: {older} -> {newer}"))
    }
  }
}

fn as_passed(compiled: Compiled, label: Str, type: Type) -> Type {
  if label.starts_with("parameter") and compiled.library.resolve(type) is :array(element, _) {
    return :pointer(element)
  }

  type
}

// An element is that of an array parameter.
type Use = value | parameter | pointee | element
type Change = same | realigned(Int, Int) | different

// Compares two types, and reaches whatever declarations they lead to.
fn Judgment.judge_types(edit self, site: Reached, had: Type, has: Type, use: Use) -> Change {
  a = @older.library.resolve(had)
  b = @newer.library.resolve(has)
  is_split = @note_renaming(a, b)
  if use is :pointee and is_opaque(@older.library, a) and a is :named(handle) {
    return if @is_same_handle(handle, b) and not is_split { :same } else { :different }
  }

  if use is :pointee and a is :void and is_opaque(@newer.library, b) { return :same }
  change: Change = match (a, b) {
    (:pointer(x), :pointer(y)) => @judge_types(site, x, y, :pointee)
    (:pointer(x), :array(y, _)) if use is :parameter => @judge_types(site, x, y, :pointee)
    (:array(x, _), :pointer(y)) if use is :parameter => @judge_types(site, x, y, :element)
    (:array(x, m), :array(y, n)) => {
      inner = @judge_types(site, x, y, if use is :parameter { :element } else { :value })
      is_unbounded = use is :parameter and (m is none or n is none)
      if is_unbounded or @older.count(m) == @newer.count(n) { inner } else { :different }
    }
    else => if @is_same_core(site, a, b, use) and not is_split { :same } else { :different }
  }

  if change is not :different
      and @older.given_alignment(had) != @newer.given_alignment(has)
      and @older.shape(had) is some(x)
      and @newer.shape(has) is some(y)
      and x.alignment != y.alignment {
    return :realigned(x.alignment, y.alignment)
  }

  change
}

pub fn is_opaque(library: Library, type: Type) -> Bool {
  library.record_of(type) is some(n)
    and library.definition(n) is :record(record)
    and (record.is_marked or not record.is_defined)
}

fn declares(library: Library, name: Str) -> Bool {
  library.declarations.any(declaration => declaration.name == name)
}

// The record or enum that another library declares by this one's tag, or else by one of its
// typedefs.
fn namesake(library: Library, n: Int, other: Library) -> Int? {
  if declares(other, library.declarations[n].name) { return n }
  for at, declaration in library.declarations {
    if named_by(library, at) == n
        and declares(other, declaration.name)
        and named_by(other, at) is some(found) {
      return found
    }
  }

  none
}

// The record or enum that declaration n is a typedef of, or of pointers to it or arrays of it.
fn named_by(library: Library, n: Int) -> Int? {
  :alias(alias) = library.definition(n) else return none
  var type = alias.target
  while type is :pointer(inner) | :array(inner, _) { type = inner }
  :named(found) = library.resolve(type) else return none
  if library.definition(found) is :callback(_) { none } else { found }
}

fn Judgment.is_same_handle(edit self, handle: Int, successor: Type) -> Bool {
  @handles.add(handle)
  n = @newer.library.record_of(successor) else return successor is :void
  @follows_renaming(handle, n)
}

fn Judgment.follows_renaming(self, handle: Int, n: Int) -> Bool {
  name = @older.library.declarations[handle].name
  if declares(@newer.library, name) { return @newer.library.declarations[n].name == name }
  not @unfollowed.has(handle)
}

// Returns whether this is a use of a renamed handle that has to be reported.
fn Judgment.note_renaming(edit self, had: Type, has: Type) -> Bool {
  (some(handle), some(n)) =
    (@older.library.record_of(had), @newer.library.record_of(has)) else return false
  name = @older.library.declarations[handle].name
  if not is_opaque(@older.library, had) or declares(@newer.library, name) { return false }
  @renamings.add((handle, n))
  @reported.has(handle)
}

// Compares two types that aren't both pointers or both arrays.
fn Judgment.is_same_core(edit self, site: Reached, had: Type, has: Type, use: Use) -> Bool {
  is_bytes = [had, has].all(type => type is :void | :number(:char | :uchar))
  match (had, has) {
    _ if is_bytes and use is :pointee | :element => true
    (:void, :void) => true
    (:number(x), :number(y)) => x.size == y.size and x.sort == y.sort
    (:number(x), :named(y)) => is_integer_like(@newer, y, x)
    (:named(x), :number(y)) => {
      :enum(enum) = @older.library.definition(x) else return false
      owners = enum.choices.filter_map(choice => @newer.library.owner(choice.name))
      own = namesake(@older.library, x, @newer.library)
      (owners.first_where(owner => owner == own) else owners.first()) is some(successor)
        and is_integer_like(@older, x, y)
        and is_integer_like(@newer, successor, y)
        and @reach(site, x, successor)
    }
    (:named(x), :named(y)) => {
      is_exchanged = (namesake(@older.library, x, @newer.library) else y) != y
        and (namesake(@newer.library, y, @older.library) else x) != x
      match (@older.library.definition(x), @newer.library.definition(y)) {
        (:callback(_), :callback(_)) => @reach(site, x, y)
        (:enum(_), :enum(_)) => not is_exchanged and @reach(site, x, y)
        (:record(record), :record(_)) => {
          (is_marked, is_defined) = (record.is_marked, record.is_defined)
          not is_exchanged
            and (not is_marked or @follows_renaming(x, y))
            and (not is_defined or @reach(site, x, y))
        }
        else => false
      }
    }
    else => false
  }
}

// Whether declaration n is an enum that this number could stand for.
fn is_integer_like(compiled: Compiled, n: Int, number: library.Number) -> Bool {
  compiled.library.definition(n) is :enum(_)
    and number.sort is :signed | :unsigned
    and number.size == compiled.shapes[n].size
}

// Always returns true, since what differs inside a declaration is its own break and not its user's.
fn Judgment.reach(edit self, from: Reached, older: Int, newer: Int) -> Bool {
  if not @reached.any(site => site.older == older and site.newer == newer) {
    @reached.push(Reached { older, newer, depth: from.depth + 1 })
  }

  true
}
