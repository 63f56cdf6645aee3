// Judges a root cause by the two versions of the declaration that it names.
import ./library { Body, Choice, Definition, Field, Library, Type, Value }

// `statement` is what a summary says after its title, as in "field x was added".
pub fn is_true(statement: Str, had: Definition, has: Definition) -> Bool {
  match (had, has) {
    (:record(a), :record(b)) => if b.is_defined {
      is_true_of_record(statement, a.body, b.body)
    } else {
      statement == "its definition was removed"
    }
    (:enum(a), :enum(b)) => match statement.words().list() {
      ["its", "underlying", "type", "changed"] => a.is_packed != b.is_packed
      ["choice", name, "was", "given", "another", "value"] => a.choices.first_where(
        choice => choice.name == name
      ) != b.choices.first_where(choice => choice.name == name)
      else => is_true_of_list(
        statement,
        a.choices.map(each => each.name),
        b.choices.map(each => each.name),
      )
    }
    (:function(a) | :callback(a), :function(b) | :callback(b)) => match statement {
      "result changed type" => a.result != b.result
      else => a.parameters != b.parameters or a.is_variadic != b.is_variadic
    }
    (:alias(a), :alias(b)) => a != b
    else => false
  }
}

fn is_true_of_record(statement: Str, had: Body, has: Body) -> Bool {
  match statement.words().list() {
    ["its", "packing", "changed"] => had.attributes.is_packed != has.attributes.is_packed
    ["its", "alignment", "attribute", "changed"] =>
      had.attributes.alignment != has.attributes.alignment
    ["it", "became", "a", kind] =>
      had.is_union != has.is_union and has.is_union == (kind == "union")
    ["its" | "the", "padding", ..] | ["an", "unnamed", ..] =>
      has_other_unnamed(had, has) or has_named_padding(had)
    ["field", name, "changed", "type"] => field(had, name).map(each => (each.type, each.width))
      != field(has, name).map(each => (each.type, each.width))
    ["the", "attributes", "of", "field", name, "changed"] =>
      field(had, name)?.attributes != field(has, name)?.attributes or has_other_unnamed(had, has)
    else => is_true_of_list(
      statement,
      fields(had).map(each => each.name),
      fields(has).map(each => each.name),
    )
  }
}

fn is_true_of_list(statement: Str, had: [Text], has: [Text]) -> Bool {
  words = statement.replace(",", "").words().map(word => "{word}")
  names = words[1..words.size - 2]
  match words[words.size - 1] {
    "added" => names.all(name => has.has(name) and not had.has(name))
    "removed" => names.all(name => had.has(name) and not has.has(name))
    "reordered" => {
      // One that was renamed may be the one that moved.
      may_be_renamed = had.any(name => not has.has(name)) and has.any(name => not had.has(name))
      may_be_renamed or had.filter(name => has.has(name)) != has.filter(name => had.has(name))
    }
    else => false
  }
}

fn fields(body: Body) -> List<Field> {
  body.members.flat_map(member => match member {
    :anonymous(inner) => fields(inner)
    :field(each) => if each.name.is_empty() { [] } else { [each] }
  })
}

fn field(body: Body, name: Str) -> Field? { fields(body).first_where(each => each.name == name) }

// Whether two versions of a record differ in their unnamed members, or in which of the fields that
// both have are in and around those.
pub fn has_other_unnamed(had: Body, has: Body) -> Bool {
  shared = fields(had).map(each => each.name).filter(name => field(has, name) is not none)
  outlines = [had, has].map(body => outline(body, shared))
  outlines[0] != outlines[1] and outlines.any(text => text.contains("("))
}

fn outline(body: Body, shared: [Text]) -> Text {
  parts = body.members.map(member => match member {
    :anonymous(inner) => "({inner.is_union} {inner.attributes} {outline(inner, shared)})"
    :field(each) if each.name.is_empty() => "({each})"
    :field(each) => if shared.has(each.name) { "{each.name};" } else { "" }
  })

  parts.join("")
}

// An unnamed bit-field of a typedef or an enum changes along with that type.
pub fn has_named_padding(body: Body) -> Bool {
  body.members.any(member => match member {
    :anonymous(inner) => has_named_padding(inner)
    :field(each) => each.name.is_empty() and each.type is :named(_)
  })
}

// Whether an edit to declaration `cause` could break anything in declaration n.
pub fn can_affect(library: Library, cause: Int, n: Int) -> Bool {
  cause == n or match library.definition(n) {
    :record(record) =>
      fields(record.body).any(each => affects_type(library, cause, each.type, false))
    :enum(enum) => enum.choices.any(choice => affects_value(library, cause, choice.value))
    :callback(signature) | :function(signature) => affects_type(
      library, cause, signature.result, false,
    ) or signature.parameters.any(each => affects_type(library, cause, each.type, false))
    :alias(_) | :nothing => false
  }
}

fn affects_type(library: Library, cause: Int, type: Type, is_indirect: Bool) -> Bool {
  match type {
    :void | :number(_) => false
    :pointer(target) => affects_type(library, cause, target, true)
    :array(element, length) =>
      affects_value(library, cause, length) or affects_type(library, cause, element, is_indirect)
    :named(n) => if library.definition(n) is :alias(alias) {
      cause == n or affects_type(library, cause, alias.target, is_indirect)
    } else {
      not is_indirect and can_affect(library, cause, n)
    }
  }
}

fn affects_value(library: Library, cause: Int, value: Value?) -> Bool {
  some(:offset_from(name, _)) = value else return false
  any n, declaration in library.declarations {
    n >= cause
      and declaration.definition is :enum(enum)
      and enum.choices.any(each => each.name == name)
  } and library.definition(cause) is :enum(_)
}
