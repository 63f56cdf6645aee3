// Peels pointers and arrays off a slot's two types together, and notes how those layers differ.
part of walk

// Where an old type is, seen from the slot that it was peeled out of.
type Position =
  | in_slot            // Its bytes are in the slot, alone or in an array.
  | pointee            // A pointer leads straight to it.
  | parameter_element  // It's an element of an array parameter, which is passed as a pointer.
  | remote_element     // It's an element of any other array that's outside the slot.

// The two types that are left when no more can be peeled off.
data Cores {
  older: TypeId,
  newer: TypeId,
  position: Position,
  depth: ProofOnly<Depth>,
  alias: SharedAlias?,
  resizing: Mismatch?,     // This is the first array around them that has another length,
  realignment: Mismatch?,  // and this is the first layer that a typedef aligns differently.
}

fn Releases.find_cores(self, types: (TypeId, TypeId), slot: Slot) -> Cores {
  claim result.depth.layers >= 0 and @older.inside(types.0, result.depth.layers) == result.older
  claim (result.position is :pointee) == is_behind_pointer(@older, types.0, result.depth.layers)
  claim if @is_kept_handle(types.0, types.1) {
    result.has_same_layers()
      and result.depth.layers == 1
      and @newer.inside(types.1, 1) == result.newer
  }

  claim if @are_same() and types.0 == types.1 {
    result.older == result.newer and result.has_same_layers()
  }

  var a = types.0, b = types.1, position: Position = :in_slot, alias: SharedAlias? = none
  var resizing: Mismatch? = none, realignment: Mismatch? = none
  spec var depth = 0
  loop {
    invariant depth >= 0 and @older.inside(types.0, depth) == a
    invariant (position is :pointee) == is_behind_pointer(@older, types.0, depth)
    invariant if @is_kept_handle(types.0, types.1) {
      resizing is none and realignment is none and depth <= 1 and @newer.inside(types.1, depth) == b
    }

    invariant if @are_same() and types.0 == types.1 {
      a == b and resizing is none and realignment is none
    }

    alias = @shared_alias(a, b) else alias
    is_parameter = position is :in_slot and slot is :parameter(_)
    layer = @peel(a, b, is_parameter) else break
    if layer.is_resized {
      resizing = resizing else Mismatch { kind: :resized(a, b), alias }
    }

    realignment = realignment else @realignment(a, b, alias)
    position = position_inside(@older.form(a) is :pointer(_), is_parameter, position)
    (a, b) = (layer.older, layer.newer)
    spec depth += 1
  }

  Cores {
    older: a,
    newer: b,
    position,
    depth: proof_only(Depth { layers: depth }),
    alias,
    resizing,
    realignment,
  }
}

// The position of what's inside a pointer or an array.
table position_inside(is_pointer: Bool, is_parameter: Bool, outer: Position) -> Position {
  true  | _     | _        => :pointee
  false | true  | _        => :parameter_element
  false | false | :in_slot => :in_slot
  false | false | _        => :remote_element
}

// What's inside a pointer or an array in each release.
data Layer { older: TypeId, newer: TypeId, is_resized: Bool = false }

fn Releases.peel(self, a: TypeId, b: TypeId, is_parameter: Bool) -> Layer? {
  layer = Layer { older: try @older.pointee(a), newer: try @newer.pointee(b) }
  match (@older.form(a), @newer.form(b)) {
    (:array(x), :array(y)) if is_parameter => {
      // The library may now use more elements than an old caller passes.
      is_resized = x.length is some(had) and y.length is some(has) and had != has
      Layer { ..layer, is_resized }
    }
    (:array(x), :array(y)) => Layer { ..layer, is_resized: (x.length else 0) != (y.length else 0) }
    (:pointer(_), :pointer(_)) => layer
    else => if is_parameter { layer } else { none }
  }
}

// Returns the innermost typedef that both types are declared through, or else the first whose
// attribute changed, if `stops_at_attribute`.
pub fn Releases.shared_alias(
  self,
  outer_a: TypeId,
  outer_b: TypeId,
  stops_at_attribute: Bool = false,
) -> SharedAlias? {
  var a = outer_a, b = outer_b, found: SharedAlias? = none
  while @older.declared_form(a) is :alias(x)
      and @newer.declared_form(b) is :alias(y)
      and x.name == y.name {
    found = SharedAlias { older: a, name: y.name, line: y.line }
    if stops_at_attribute and x.alignment != y.alignment { break }
    (a, b) = (x.target, y.target)
  }

  found
}

// Finds a change of alignment that comes from an attribute on a typedef.
fn Releases.realignment(self, a: TypeId, b: TypeId, alias: SharedAlias?) -> Mismatch? {
  if @older.alias_alignment(a) == @newer.alias_alignment(b) { return none }
  had = (try @older.shape(a)).alignment
  has = (try @newer.shape(b)).alignment
  if had == has { return none }
  Mismatch {
    kind: :realigned(had, has),
    alias: @shared_alias(a, b, stops_at_attribute: true) else alias,
  }
}
