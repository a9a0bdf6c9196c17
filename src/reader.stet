// Reads a block a word at a time, while the server may be changing it.
//
// Anything that's loaded may be left over from one group or half written for the next. So each read
// ends by checking that the numbers which guard it haven't moved, and only then is it believed.
// Until then it's treated as hostile, and so is checked before it's used as an offset.
import ./description { Description }
import ./layout { GroupId, word_size }

// Why nothing in a block can be read.
pub type Unreadable = not_a_block | truncated | bad_slot_count

Unreadable is Shown {
  fn text(self) -> Text {
    match self {
      :not_a_block => "this isn't a statistics block, or its server hasn't started it yet"
      :truncated => "the statistics block is shorter than its header says"
      :bad_slot_count => "the statistics block's directory is longer than the block"
    }
  }
}

pub data Header { run: u64, slot_count: Size }

// The room that a group takes in the block.
pub data Record { start: Size, size: Size, field_count: Size }
  where layout.description_at(field_count) < size, start % word_size == 0, size % word_size == 0

pub fn Record.fits_in(self, block_size: Size) -> Bool { @start + @size <= block_size }

pub fn read_header<E>(block_size: Size, load: fn(Int) -> u64 fails E) -> Header
    fails Unreadable | E {
  claim if succeeds { layout.slot_at(result.slot_count) <= block_size }

  if block_size < layout.header_size or load(layout.magic_at) != layout.magic {
    fail Unreadable.not_a_block
  }

  // The run comes first, so that the count can't be from an earlier one.
  run = load(layout.run_at)
  if load(layout.block_size_at) > u64(block_size) { fail Unreadable.truncated }
  slot_count = load(layout.slot_count_at)
  if slot_count > u64((block_size - layout.header_size) / layout.slot_size) {
    fail Unreadable.bad_slot_count
  }

  Header { run, slot_count: Int(slot_count) }
}

pub inline fn read_generation<E>(slot: Size, load: fn(Int) -> u64 fails E) -> u64 fails E {
  load(layout.slot_at(slot) + layout.generation_at)
}

// If this is true, all that was loaded since the generation was first seen belongs to that group.
// The run comes last, because a restarted server gives out the same generations again.
pub inline fn is_still_live<E>(id: GroupId, load: fn(Int) -> u64 fails E) -> Bool fails E {
  read_generation(id.slot, load) == id.generation and load(layout.run_at) == id.run
}

// Returns none if the slot doesn't lead to a possible record.
pub fn find_record<E>(slot: Size, block_size: Size, load: fn(Int) -> u64 fails E) -> Record?
    fails E {
  claim if succeeds and result is some(record) { record.fits_in(block_size) }

  start = try Size.of(load(layout.slot_at(slot) + layout.record_start_at))
  size = try Size.of(load(layout.slot_at(slot) + layout.record_size_at))
  if start % word_size != 0 or size % word_size != 0 { return none }
  if size <= layout.cells_at or size > block_size - start { return none }
  if load(start + layout.own_size_at) != u64(size) { return none }

  field_count = try Size.of(load(start + layout.field_count_at))
  if layout.description_at(field_count) >= size { return none }
  Record { start, size, field_count }
}

pub fn read_description<E>(record: Record, load: fn(Int) -> u64 fails E) -> Description? fails E {
  offset = layout.description_at(record.field_count)
  var bytes = List.filled(record.size - offset, u8(0))
  for at in 0..bytes.size by word_size { bytes.store_le64(at, load(record.start + offset + at)) }
  description.decode(bytes, record.field_count)
}

// Fills `words` from the group's last completed update, or returns false if it can't be sure of
// that.
pub inline fn read_values<E>(
  id: GroupId,
  record: Record,
  edit words: [u64],
  load: fn(Int) -> u64 fails E,
) -> Bool fails E {
  require words.size == record.field_count

  sequence = load(record.start + layout.sequence_at)
  stable_half = if layout.is_mid_update(sequence) { layout.backup_at } else { layout.value_at }
  for field in 0..words.size {
    words[field] = load(record.start + layout.cell_at(field) + stable_half)
  }

  load(record.start + layout.sequence_at) == sequence and is_still_live(id, load)
}
