import ./release { Alias, Array, Parameter, Record }

test "pointers, arrays and functions nest as in C" {
  var release = Release.new()
  int = release.add(:scalar(:int))
  pointer = release.add(:pointer(int))
  pointers = try release.add_array(Array { element: pointer, length: 3 })
  row = try release.add_array(Array { element: int, length: 3 })
  row_pointer = release.add(:pointer(row))
  expect spell(release, pointers) == "int *[3]" and release.shape(pointers)?.size == 24
  expect spell(release, row) == "int[3]" and spell(release, row_pointer) == "int (*)[3]"

  parameters: List<Parameter> = [Parameter { name: "rows", type_id: row_pointer }]
  function =
    release.add(:function(Signature { result: pointer, parameters, is_variadic: true, line: 1 }))
  callback = release.add(:pointer(function))
  expect spell(release, callback) == "int *(*)(int (*)[3], ...)"
}

test "an alias is expanded, except in a parameter list" {
  var release = Release.new()
  node = release.add_record(Record { kind: :struct, name: "node", line: 1 })
  alias = release.add(:alias(Alias { name: "node_t", target: node, line: 1 }))
  pointer = release.add(:pointer(alias))
  parameters: List<Parameter> = [Parameter { name: none, type_id: pointer }]
  function =
    release.add(:function(Signature { result: pointer, parameters, is_variadic: false, line: 1 }))
  expect spell(release, function) == "struct node *(node_t *)"
  expect release.shape(alias) is none
}

test spell_offset {
  64 => "8"
  67 => "8 bit 3"
}
