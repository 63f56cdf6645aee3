// Makes random edits to a modeled library, of every kind that a maintainer might.
import ./compiling
import ./generating { Generator }
import ./library { Body, Choice, Declaration, Enum, Field, Library, Signature }

// Returns a library after some edits, and the declaration that each was in. A choice's move is in
// the enum that it left.
pub fn edited(older: Library, edit generator: Generator, count: Int) -> (Library, List<Int>) {
  var newer = copy older, places = List<Int>()
  for _ in 0..count { places.push(edit_library(edit newer, edit generator)) }
  (newer, places)
}

// Makes one edit that leaves the library valid.
fn edit_library(edit library: Library, edit generator: Generator) -> Int {
  loop {
    var candidate = copy library
    n = generator.below(library.declarations.size)
    if library.definition(n) is :enum(_) and generator.one_in(4) {
      move_choice(edit candidate, edit generator, n)
    } else {
      edit_declaration(edit candidate.declarations[n], edit generator, n)
    }

    if candidate != library and compiling.compile(candidate) is not none {
      library = candidate
      return n
    }
  }
}

fn edit_declaration(edit declaration: Declaration, edit generator: Generator, n: Int) {
  if generator.one_in(16) {
    declaration.name = generator.name("renamed")
    return
  }

  if declaration.definition is :function(_) and generator.one_in(8) {
    declaration.definition = :nothing
  }

  match edit declaration.definition {
    :record(record) => match generator.below(24) {
      0 => record.is_defined = not record.is_defined
      1 => record.is_marked = not record.is_marked
      else => edit_body(edit record.body, edit generator, n)
    }
    :enum(enum) => edit_enum(edit enum, edit generator)
    :alias(alias) => if generator.one_in(2) {
      alias.target = generator.type(n)
    } else {
      alias.alignment = generator.alignment(1)
    }
    :callback(signature) | :function(signature) => edit_signature(edit signature, edit generator, n)
    :nothing => {}
  }
}

fn edit_body(edit body: Body, edit generator: Generator, n: Int) {
  at = generator.below(body.members.size)
  match generator.below(16) {
    0..=3 => body.members.insert(at + generator.below(2), generator.member(n, 1))
    4 | 5 if body.members.size > 1 => _ = body.members.remove(at)
    6 | 7 => body.members.swap(generator.below(body.members.size), at)
    8 => match generator.below(3) {
      0 => body.is_union = not body.is_union
      1 => body.attributes.is_packed = not body.attributes.is_packed
      else => body.attributes.alignment = generator.alignment(2)
    }
    9 => {
      gained = List.filled_by(generator.below(3), _ => generator.member(n, 1))
      body.members[at] = :anonymous(Body { is_union: true, members: [body.members[at]] + gained })
    }
    else => match edit body.members[at] {
      :anonymous(inner) => edit_body(edit inner, edit generator, n)
      :field(field) => edit_field(edit field, edit generator, n)
    }
  }
}

fn edit_field(edit field: Field, edit generator: Generator, n: Int) {
  match generator.below(8) {
    0 => field.name = generator.name("m")
    1 => field.attributes.is_packed = not field.attributes.is_packed
    2 => field.attributes.alignment = generator.alignment(2)
    3 | 4 => if field.type is :array(element, _) {
      field.type = :array(element, generator.value())
    } else {
      field.width = if generator.one_in(4) { none } else { generator.width() }
    }
    else => field.type = generator.type(n)
  }
}

fn edit_enum(edit enum: Enum, edit generator: Generator) {
  at = generator.below(enum.choices.size)
  match generator.below(8) {
    0 => _ = enum.choices.remove(at)
    1 => enum.choices.swap(0, at)
    2 => enum.choices[at].name = generator.name("C")
    3 => enum.choices[at].value = if generator.one_in(3) { none } else { generator.value() }
    4 => enum.is_packed = not enum.is_packed
    else => enum.choices.insert(at + generator.below(2), generator.choice())
  }
}

// Moves one of enum n's choices to the other enum. A new choice may take its place.
fn move_choice(edit library: Library, edit generator: Generator, n: Int) {
  other = 1 - n
  (:enum(from), :enum(to)) = (library.definition(n), library.definition(other))
    else panic("a library begins with its two enums")
  var source = copy from, target = copy to
  at = generator.below(source.choices.size)
  var choice = source.choices.remove(at)
  if generator.one_in(2) {
    source.choices.insert(at, Choice { ..choice, name: generator.name("C") })
  }

  if generator.one_in(2) { choice.value = generator.value() }
  target.choices.insert(generator.below(target.choices.size + 1), choice)
  library.declarations[n].definition = :enum(source)
  library.declarations[other].definition = :enum(target)
}

fn edit_signature(edit signature: Signature, edit generator: Generator, n: Int) {
  edit parameters = signature.parameters
  at = generator.below(parameters.size + 1)
  match generator.below(8) {
    0 => parameters.insert(at, generator.parameter(n))
    1 => signature.is_variadic = not signature.is_variadic
    _ if at == parameters.size => signature.result = generator.result(n)
    2 => _ = parameters.remove(at)
    3 => parameters.swap(0, at)
    4 => parameters[at].name = generator.name("p")
    else => parameters[at].type = generator.type(n)
  }
}
