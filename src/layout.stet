// Where everything is in a block. FORMAT.md describes the same layout for other readers.
//
//   | header | directory → |    free    | ← records |
//
// Offsets and sizes are in bytes, and every number is an aligned, little-endian 64-bit word.

must not panic

pub const word_size = 8
pub const magic: u64 = "statblk1".bytes.load_le64(0)

// The header, from the start of the block.
pub const magic_at = 0
pub const block_size_at = 8
pub const run_at = 16
pub const slot_count_at = 24
pub const header_size = 32

// A run that keeps retired groups adds this to its count of slots. It's set after the run's number
// and cleared before the next, so it can't be taken for another run's.
pub const keeping_tag: u64 = 'k' << 56

// A slot of the directory, from its start. The directory never shrinks, so no value or name can
// ever be mistaken for a generation.
pub const state_at = 0
pub const record_start_at = 8
pub const record_size_at = 16
pub const slot_size = 24

// A group's record, from its start. It has its cells, and then the description.
pub const own_size_at = 0
pub const cell_count_at = 8
pub const sequence_at = 16
pub const cells_at = 24

// A cell, from its start. Between updates, the backup equals the value.
pub const value_at = 0
pub const backup_at = 8
pub const cell_size = 16

// Tells a group from every other that has been in the block, even one that had the same name.
pub data GroupId { run: u64, slot: Size, generation: u64 }

pub fn slot_at(slot: Size) -> Int { header_size + slot * slot_size }
pub fn cell_at(cell: Size) -> Int { cells_at + cell * cell_size }
pub fn description_at(cell_count: Size) -> Int { cell_at(cell_count) }

// A record has a cell for each field. If its group can be cleared, those are followed by a cell for
// each field's base, which is the value that the field had when the group was last cleared.
pub fn cells_for(field_count: Size, is_clearable: Bool) -> Int {
  if is_clearable { 2 * field_count } else { field_count }
}

pub fn fields_in(cell_count: Size, is_clearable: Bool) -> Size {
  if is_clearable { cell_count / 2 } else { cell_count }
}

pub fn base_cell(field: Size, field_count: Size) -> Int { field_count + field }

// Whether two stretches of the block have no byte in common.
pub spec fn are_apart(start: Int, size: Int, other_start: Int, other_size: Int) -> Bool {
  start + size <= other_start or other_start + other_size <= start
}

// A slot's state is its generation, plus this while its group is retired but kept.
pub const kept_mark: u64 = 1 << 63

pub type Generation = u64 where it < kept_mark

pub fn generation_in(state: u64) -> Generation { state % kept_mark }
pub fn is_kept(state: u64) -> Bool { state >= kept_mark and is_occupied(state) }

// A slot's generation goes up by one when a group moves in, and again when that group is dropped.
pub fn is_occupied(generation: u64) -> Bool { generation % 2 == 1 }

// A group's sequence number goes up with each update, and is odd while several values are changing.
pub fn is_mid_update(sequence: u64) -> Bool { sequence % 2 == 1 }
