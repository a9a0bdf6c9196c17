// What a group says about itself: its name, and each field's name, kind and unit.
//
// In the block, that's the group's name, and then for each field a letter for its kind, its name
// and its unit. Each text is UTF-8 and ends with a zero byte, and more zeros fill the last word. A
// group that can be cleared has one more letter, just after its name.

// A monitor decodes bytes that it didn't write.
must not panic

import ./layout

// How a field's 64 bits are read.
pub table Kind | letter: u8 {
  counter      | 'c'  // An unsigned total that only grows, and starts again at 2^64.
  gauge        | 'g'  // A signed level.
  float        | 'f'  // A level in IEEE 754 floating point.
}

pub data Field { name: Text, kind: Kind, unit: Text = "" }
pub data Description { name: Text, fields: List<Field>, is_clearable: Bool = false }

// It's no kind's letter, so a monitor that doesn't know of clearing won't misread such a group.
const clearable_letter: u8 = 'z'

pub fn Description.cell_count(self) -> Int { layout.cells_for(@fields.size, @is_clearable) }

// Returns the first text that can't be encoded, because a zero byte would end it early.
pub fn find_unwritable(name: Str, fields: [Field]) -> Str? {
  claim (result is none) == is_writable(name, fields)

  if name.has(0) { return name }
  for field in fields {
    if field.name.has(0) { return field.name }
    if field.unit.has(0) { return field.unit }
  }

  none
}

pub fn encode(name: Str, fields: [Field], is_clearable: Bool = false) -> List<u8> {
  claim result.size > 0 and result.size % 8 == 0
  claim if is_writable(name, fields) { spells(result, name, fields, is_clearable) }

  var bytes = List<u8>()
  put_text(edit bytes, name)
  if is_clearable { bytes.push(clearable_letter) }
  for done, field in fields {
    invariant bytes == heading_bytes(name, is_clearable) + fields_bytes(fields[..done])

    bytes.push(field.kind.letter)
    put_text(edit bytes, field.name)
    put_text(edit bytes, field.unit)
  }

  bytes.grow_to(bytes.size.round_up(8), 0)
  bytes
}

// Returns none if the bytes aren't the description of a record with exactly that many cells.
pub fn decode(bytes: [u8], cell_count: Size) -> Description? {
  claim if result is some(found) {
    layout.cells_for(found.fields.size, found.is_clearable) == cell_count
  }

  claim if result is some(found) { spells(bytes, found.name, found.fields, found.is_clearable) }

  (name, after_name) = try cut_text(bytes)
  is_clearable = after_name.first() == clearable_letter
  field_count = layout.fields_in(cell_count, is_clearable)
  if layout.cells_for(field_count, is_clearable) != cell_count { return none }

  var rest = if is_clearable { after_name[1..] } else { after_name }, fields = List<Field>()
  for _ in 0..field_count {
    invariant bytes == heading_bytes(name, is_clearable) + fields_bytes(fields) + rest

    letter = try rest.first()
    kind = try Kind.all.first_where(kind => kind.letter == letter)
    (field_name, after_field_name) = try cut_text(rest[1..])
    (unit, after_unit) = try cut_text(after_field_name)
    fields.push(Field { name: field_name, kind, unit })
    rest = after_unit
  }

  if rest.any(byte => byte != 0) { return none }
  Description { name, fields, is_clearable }
}

fn put_text(edit bytes: List<u8>, text: Str) {
  bytes.extend(text)
  bytes.push(0)
}

// Returns the first text, and what follows its zero byte.
fn cut_text(bytes: [u8]) -> (Str, [u8])? {
  claim if result is some((text, rest)) { bytes == text_bytes(text) + rest and not text.has(0) }

  (text, rest) = bytes.cut(0)
  (try text.utf8(), try rest)
}

// Whether some bytes start with this description.
pub spec fn spells(bytes: [u8], name: [u8], fields: [Field], is_clearable: Bool) -> Bool {
  opaque

  is_writable(name, fields)
    and (heading_bytes(name, is_clearable) + fields_bytes(fields)).is_prefix_of(bytes)
}

pub spec fn is_writable(name: [u8], fields: [Field]) -> Bool {
  not name.has(0) and every field in fields { not field.name.has(0) and not field.unit.has(0) }
}

spec fn heading_bytes(name: [u8], is_clearable: Bool) -> [u8] {
  if is_clearable { text_bytes(name) + ['z'] } else { text_bytes(name) }
}

spec fn text_bytes(text: [u8]) -> [u8] { text + [0] }
spec fn fields_bytes(fields: [Field]) -> [u8] { fields.flat_map(field => field_bytes(field)) }

spec fn field_bytes(field: Field) -> [u8] {
  [field.kind.letter] + text_bytes(field.name) + text_bytes(field.unit)
}

// So what a monitor decodes can only be what the publisher encoded.
pub proof fn bytes_spell_one_description(
  bytes: [u8],
  name: [u8],
  fields: [Field],
  is_clearable: Bool,
  other_name: [u8],
  other_fields: [Field],
  is_other_clearable: Bool,
) {
  require spells(bytes, name, fields, is_clearable),
    spells(bytes, other_name, other_fields, is_other_clearable)
  require fields.size * (if is_clearable { 2 } else { 1 })
    == other_fields.size * (if is_other_clearable { 2 } else { 1 })
  claim name == other_name and fields == other_fields
  claim is_clearable == is_other_clearable or fields.size == 0

  same_text(bytes, name, other_name)
  if fields.size > 0 {
    // No kind has the letter z, so the byte after the name says whether the group can be cleared.
    prove fields_bytes(fields) == field_bytes(fields[0]) + fields_bytes(fields[1..])
    prove fields_bytes(other_fields)
      == field_bytes(other_fields[0]) + fields_bytes(other_fields[1..])
    prove is_clearable == (bytes[name.size + 1] == 'z')
    same_fields(bytes[heading_bytes(name, is_clearable).size..], fields, other_fields)
  }
}

proof fn same_text(bytes: [u8], a: [u8], b: [u8]) {
  require not a.has(0),
    not b.has(0),
    text_bytes(a).is_prefix_of(bytes),
    text_bytes(b).is_prefix_of(bytes)
  claim a == b
}

proof fn same_fields(bytes: [u8], a: [Field], b: [Field]) {
  require a.size == b.size, is_writable([], a), is_writable([], b)
  require fields_bytes(a).is_prefix_of(bytes), fields_bytes(b).is_prefix_of(bytes)
  decreases a.size
  claim a == b

  if a.size > 0 {
    prove fields_bytes(a) == field_bytes(a[0]) + fields_bytes(a[1..])
    prove fields_bytes(b) == field_bytes(b[0]) + fields_bytes(b[1..])
    same_field(bytes, a[0], b[0])
    same_fields(bytes[field_bytes(a[0]).size..], a[1..], b[1..])
  }
}

proof fn same_field(bytes: [u8], a: Field, b: Field) {
  require is_writable([], [a, b]),
    field_bytes(a).is_prefix_of(bytes),
    field_bytes(b).is_prefix_of(bytes)
  claim a == b

  // Both names start just after the kind's letter.
  same_text(bytes[1..], a.name, b.name)

  // Once the names are the same, the units start at the same place.
  same_text(bytes[a.name.size + 2..], a.unit, b.unit)
}
