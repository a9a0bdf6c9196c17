test "the format, worked by hand" {
  fields = [Field { name: "tx", kind: :counter, unit: "B" }, Field { name: "n", kind: :gauge }]
  expect encode("web", fields) == "web\0ctx\0B\0gn\0\0\0\0".bytes
  expect encode("1234567", []) == "1234567\0".bytes
  expect encode("web", fields, is_clearable: true) == "web\0zctx\0B\0gn\0\0\0".bytes
  expect encode("1234567", [], is_clearable: true) == "1234567\0z\0\0\0\0\0\0\0".bytes
}

test "decoding undoes encoding" (name: Text, fields: List<Field>) {
  if find_unwritable(name, fields) is not none { return }
  expect decode(encode(name, fields), fields.size) == Description { name, fields }
  expect decode(encode(name, fields, is_clearable: true), 2 * fields.size)
    == Description { name, fields, is_clearable: true }
}

test "a zero byte is found wherever it is" {
  expect find_unwritable("a\0", []) == "a\0"
  expect find_unwritable("a", [Field { name: "b\0", kind: :gauge }]) == "b\0"
  expect find_unwritable("a", [Field { name: "b", kind: :gauge, unit: "\0" }]) == "\0"
  expect find_unwritable("café", [Field { name: "", kind: :float, unit: "°C" }]) is none
}

test "bytes that aren't a description are refused" {
  expect decode("web\0ctx\0B\0", 1) is not none
  expect decode("web\0ctx\0B\0", each(0, 2)) is none
  expect decode("web\0xtx\0B\0", 1) is none
  expect decode("web\0ctx\0B", 1) is none
  expect decode([0xff, 0], 0) is none
}

test "a group that can be cleared needs exactly one base for each field" {
  expect decode("web\0zctx\0B\0", 2) is not none
  expect decode("web\0zctx\0B\0", each(0, 1, 3, 4)) is none
  expect decode("web\0zzctx\0B\0", each(2, 4)) is none
}
