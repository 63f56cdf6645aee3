// Declarations of functions. Any of a function's declarations may make it static or give it a
// label, so its symbol is only known at the end of the file.
part of parser

// Reads a label such as `__asm__("open64")`, which is the name that programs are linked to.
fn Parser.parse_label(edit self) -> Str? {
  if not @lexer.eat("__asm__") { return none }
  @lexer.demand("(")
  _ = @lexer.eat(`""`)  // This is the platform's prefix for symbols.
  if @lexer.token.kind is not :string { fail @lexer.expected("a symbol in quotes") }
  quoted = @lexer.advance().text
  @lexer.demand(")")
  quoted[1..quoted.size - 1]
}

fn Parser.declare_function(edit self, name: Str, declared: Declared, label: Str?, is_static: Bool) {
  from name, label

  @globals.add(name)
  if is_static { @static_functions.add(name) }
  if label is some(symbol) { _ = @labels.get_or_insert(name, symbol) }
  function = Function { type_id: declared.type_id, line: declared.line }
  if @lexer.header.is_system {
    @system_declarations.push((name, function))
  } else if not @static_functions.has(name) {
    keep_first(edit @functions, @release, name, function)
  }
}

fn Parser.functions_by_symbol(self) -> Map<Str, Function> {
  var by_symbol = Map<Str, Function>()
  for name, function in @functions {
    keep_first(edit by_symbol, @release, @labels.get(name) else name, function)
  }

  by_symbol
}

fn Parser.system_functions_by_symbol(self) -> SystemFunctions {
  var found = SystemFunctions.new()
  for (name, function) in @system_declarations {
    if @static_functions.has(name) {
      found.add_static()
    } else {
      found.add(@release, @labels.get(name) else name, function)
    }
  }

  found
}

// Keeps a function's first declaration, and refuses a later one that disagrees with it.
fn keep_first(edit functions: Map<Str, Function>, release: Release, name: Str, function: Function) {
  from name

  if not declare(edit functions, release, name, function) { fail conflict(name, function.line) }
}
