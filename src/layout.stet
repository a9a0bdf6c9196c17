// Where everything is in a block. FORMAT.md describes the same layout for other readers.
//
//   | header | directory → |    free    | ← records |
//
// Offsets and sizes are in bytes, and every number is an aligned, little-endian 64-bit word.

must not panic

pub const word_size = 8
pub const magic: u64 = "statblk1".bytes.load_le64(0)

// The header, from the start of the block.
pub const magic_at = 0
pub const block_size_at = 8
pub const run_at = 16
pub const slot_count_at = 24
pub const header_size = 32

// A slot of the directory, from its start. The directory never shrinks, so no value or name can
// ever be mistaken for a generation.
pub const generation_at = 0
pub const record_start_at = 8
pub const record_size_at = 16
pub const slot_size = 24

// A group's record, from its start. The values are followed by a backup of each, and then by the
// description.
pub const own_size_at = 0
pub const field_count_at = 8
pub const sequence_at = 16
pub const values_at = 24

// Tells a group from every other that has been in the block, even one that had the same name.
pub data GroupId { run: u64, slot: Size, generation: u64 }

pub fn slot_at(slot: Size) -> Int { header_size + slot * slot_size }
pub fn backups_at(field_count: Size) -> Int { values_at + field_count * word_size }
pub fn description_at(field_count: Size) -> Int { values_at + 2 * field_count * word_size }

// A slot's generation goes up by one when a group moves in, and again when that group is retired.
pub fn is_occupied(generation: u64) -> Bool { generation % 2 == 1 }
