// Typedefs, and the names that they give to records and enums.
part of parser

fn Parser.find_typedef(self, name: Str) -> TypeId? {
  @typedefs.get(name) else @standard_typedefs.get(name)
}

fn Parser.define_typedef(edit self, name: Str, declared: Declared) {
  from name

  alignment = declared.attributes.alignment
  alias = Alias { name, target: declared.type_id, line: declared.line, alignment }
  if @typedefs.get(name) is some(earlier) {
    @check_repeated_typedef(alias, earlier)
  } else {
    if alignment is some(given) { @check_aligned_typedef(alias.target, given) }
    @name_core(name, alias.target)
    @typedefs[name] = @release.add(:alias(alias))
  }

  if declared.is_qualified { @qualified_typedefs.add(@typedefs[name]) }
}

fn Parser.check_repeated_typedef(self, alias: Alias, earlier: TypeId) {
  alignment = alias.alignment else @release.alias_alignment(alias.target)
  if @release.is_same_type(earlier, alias.target)
      and alignment == @release.alias_alignment(earlier) {
    return
  }

  fail Invalid { line: alias.line, message: "{alias.name} was already defined as another type" }
}

// GCC doesn't always keep the alignment that a typedef gives to a type whose size isn't known yet.
fn Parser.check_aligned_typedef(edit self, target: TypeId, alignment: Alignment) {
  if @is_open_array(target) { fail @lexer.error("an aligned array needs a length") }
  if @release.form(target) is :record(id) and @release.records[id].body is none {
    edit least = @early_alignments.get_or_insert(id, alignment)
    least = min(least, alignment)
  }
}

// What a typedef's declarator puts around a type. With any array among them, it's `arrays`.
type Wrapping = nothing | pointers | arrays

// The type that's left when one declarator's pointers and arrays are taken off.
fn Parser.written_core(self, outermost: TypeId) -> (TypeId, Wrapping) {
  var id = outermost, wrapping: Wrapping = :nothing
  loop {
    match @release.declared_form(id) {
      :pointer(target) => {
        id = target
        if wrapping is :nothing { wrapping = :pointers }
      }
      :array(array) => (id, wrapping) = (array.element, :arrays)
      else => return (@release.resolve(id), wrapping)
    }
  }
}

// Any typedef of a record or an enum helps to find it in another release, however it's wrapped. But
// a report only calls it by a typedef of the type itself, and only if it has no name yet.
fn Parser.name_core(edit self, name: Str, target: TypeId) {
  from name

  (core, wrapping) = @written_core(target)
  if @release.form(core) is :record(id) {
    name_record(edit @release.records[id], name, wrapping)
  } else if @release.form(core) is :enumeration(id) {
    edit enumeration = @release.enumerations[id]
    if wrapping is :nothing { enumeration.name = enumeration.name else name }
  } else {
    return
  }

  @release.typedef_names[name] = core
}

// Handles are told apart by name, and a typedef of a pointer may be the only one that a handle
// gets. So that names it too, or else is kept in case a policy marks it.
fn name_record(edit record: Record, name: Str, wrapping: Wrapping) {
  from name

  if record.name is not none { return }
  match wrapping {
    :nothing => record.name = name
    :pointers if record.is_marked_opaque() => record.name = name
    :pointers => record.handle_name = record.handle_name else name
    :arrays => {}
  }
}
