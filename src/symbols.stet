// Functions, by the symbols that programs are linked to, and whether their declarations agree.
part of release

// A function goes by its first declaration.
pub data Function { type_id: TypeId, line: Int }

// Adds a declaration, unless it isn't the function's first. Returns whether it agrees with the
// first.
pub fn declare(
  edit functions: Map<Str, Function>,
  release: Release,
  name: Str,
  function: Function,
) -> Bool {
  from name

  release.is_same_type(functions.get_or_insert(name, function).type_id, function.type_id)
}

// The refusal of a declaration that doesn't.
pub fn conflict(name: Str, line: Int) -> Invalid {
  Invalid { line, message: "{name} was already declared with another type" }
}

// The functions in a release's system headers. The C library may declare one symbol with two types,
// so a conflict is only refused if a policy asks for that function.
pub type SystemFunctions {
  pub readonly by_symbol: Map<Str, Function> = Map(),
  conflicts: Map<Str, Int> = Map(),  // This has the line of each one's first, in order.
  has_static: Bool = false,          // Those have no symbol.
}

pub fn SystemFunctions.new() -> SystemFunctions { SystemFunctions {} }

pub fn SystemFunctions.add(edit self, release: Release, symbol: Str, function: Function) {
  from symbol

  if not declare(edit @by_symbol, release, symbol, function) {
    _ = @conflicts.get_or_insert(symbol, function.line)
  }
}

pub fn SystemFunctions.add_static(edit self) { @has_static = true }

// Whether there are none at all, not even static ones.
pub fn SystemFunctions.is_empty(self) -> Bool { @by_symbol.is_empty() and not @has_static }

// Fails if its declarations disagree.
pub fn SystemFunctions.get(self, symbol: Str) -> Function? {
  if @conflicts.get(symbol) is some(line) { fail conflict(symbol, line) }
  @by_symbol.get(symbol)
}

// Fails at the first declaration that disagrees, of those that are for any of these functions.
pub fn SystemFunctions.check(self, wanted: Map<Str, Function>) {
  for symbol, line in @conflicts {
    if wanted.has(symbol) { fail conflict(symbol, line) }
  }
}

// Whether programs could link to a function of this name, in the library or in the system.
pub spec fn Release.declares_function(self, name: Str) -> Bool {
  @functions.has(name) or @private_functions.has(name) or @system_functions.by_symbol.has(name)
}

// Whether two releases declare the same functions, whichever of them are public.
pub spec fn Release.has_functions_of(self, other: Release) -> Bool {
  every name: Str { @declares_function(name) == other.declares_function(name) }
}

pub fn Release.has_symbol(self, symbol: Str) -> Bool {
  claim result == @declares_function(symbol)

  @functions.has(symbol)
    or @private_functions.has(symbol)
    or @system_functions.by_symbol.has(symbol)
}

// Finds a function whether or not it's public. Fails if its declarations disagree.
pub fn Release.find_function(self, symbol: Str) -> Function? {
  @functions.get(symbol) else @private_functions.get(symbol) else @system_functions.get(symbol)
}
