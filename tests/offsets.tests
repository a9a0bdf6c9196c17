// Where things are in a block, for tests that look at its bytes or damage them. These are written
// out from FORMAT.md, and not taken from src/layout.stet, so that a slip there can't change both.

pub const block_size_at = 8
pub const run_at = 16
pub const slot_count_at = 24
pub const header_size = 32

pub const slot_size = 24
pub const kept_mark: u64 = 1 << 63  // The top bit of a slot's state.

pub fn slot_at(slot: Size) -> Size { header_size + slot_size * slot }
pub fn state_at(slot: Size) -> Size { slot_at(slot) }
pub fn record_start_at(slot: Size) -> Size { slot_at(slot) + 8 }
pub fn record_size_at(slot: Size) -> Size { slot_at(slot) + 16 }

// These take the start of a record.
pub fn cell_count_at(record: Size) -> Size { record + 8 }
pub fn sequence_at(record: Size) -> Size { record + 16 }
pub fn value_at(record: Size, cell: Size) -> Size { record + 24 + 16 * cell }
pub fn backup_at(record: Size, cell: Size) -> Size { value_at(record, cell) + 8 }
pub fn description_at(record: Size, cell_count: Size) -> Size { value_at(record, cell_count) }

pub fn record_start(block: [u8], slot: Size) -> Size { Int(block.load_le64(record_start_at(slot))) }
pub fn record_size(block: [u8], slot: Size) -> Size { Int(block.load_le64(record_size_at(slot))) }

// Whether an offset is in a slot, or in the record that it leads to.
pub fn is_part_of(at: Size, slot: Size, block: [u8]) -> Bool {
  0 <= at - slot_at(slot) < slot_size
    or 0 <= at - record_start(block, slot) < record_size(block, slot)
}

pub fn with_word(good: [u8], at: Size, word: u64) -> List<u8> {
  var block = copy good
  block.store_le64(at, word)
  block
}

pub fn with_flip(good: [u8], at: Size, bit: u8) -> List<u8> {
  var block = copy good
  block[at] ^= 1 << bit
  block
}
