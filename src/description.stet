// What a group says about itself: its name, and each field's name, kind and unit.
//
// In the block, that's the group's name, and then for each field a letter for its kind, its name
// and its unit. Each text is UTF-8 and ends with a zero byte, and more zeros fill the last word.

// A monitor decodes bytes that it didn't write.
must not panic

// How a field's 64 bits are read.
pub table Kind | letter: u8 {
  counter      | 'c'  // An unsigned total that only grows, and starts again at 2^64.
  gauge        | 'g'  // A signed level.
  float        | 'f'  // A level in IEEE 754 floating point.
}

pub data Field { name: Text, kind: Kind, unit: Text = "" }
pub data Description { name: Text, fields: List<Field> }

// Returns the first text that can't be encoded, because a zero byte would end it early.
pub fn find_unwritable(name: Str, fields: [Field]) -> Str? {
  if name.has(0) { return name }
  for field in fields {
    if field.name.has(0) { return field.name }
    if field.unit.has(0) { return field.unit }
  }

  none
}

pub fn encode(name: Str, fields: [Field]) -> List<u8> {
  claim result.size > 0 and result.size % 8 == 0

  var bytes = List<u8>()
  put_text(edit bytes, name)
  for field in fields {
    bytes.push(field.kind.letter)
    put_text(edit bytes, field.name)
    put_text(edit bytes, field.unit)
  }

  bytes.grow_to(bytes.size.round_up(8), 0)
  bytes
}

// Returns none if the bytes aren't a description of exactly that many fields.
pub fn decode(bytes: [u8], field_count: Size) -> Description? {
  claim if result is some(found) { found.fields.size == field_count }

  (name, after_name) = try cut_text(bytes)
  var rest = after_name, fields = List<Field>()
  for _ in 0..field_count {
    letter = try rest.first()
    kind = try Kind.all.first_where(kind => kind.letter == letter)
    (field_name, after_field_name) = try cut_text(rest[1..])
    (unit, after_unit) = try cut_text(after_field_name)
    fields.push(Field { name: field_name, kind, unit })
    rest = after_unit
  }

  if rest.any(byte => byte != 0) { return none }
  Description { name, fields }
}

fn put_text(edit bytes: List<u8>, text: Str) {
  bytes.extend(text)
  bytes.push(0)
}

// Returns the first text, and what follows its zero byte.
fn cut_text(bytes: [u8]) -> (Str, [u8])? {
  (text, rest) = bytes.cut(0)
  (try text.utf8(), try rest)
}
