// Clearing a group's counters.
//
// A counter's total is never set back, or what it had counted since a monitor's last reading would
// be lost. The total is copied to the counter's base, and a reading shows how far apart they are.
part of publisher

// Starts a group's counters again from zero, as one update. The group has to have been declared
// with `is_clearable`. Its gauges, its handles and its monitors' differences carry on as they were.
pub fn Publisher.clear(edit self, group: Group) fails Refusal {
  if not @is_live(group.owner()) { fail :retired }
  if not group.is_clearable { fail :not_clearable }

  write_bases(edit @memory, group.record, @slots[group.id.slot].field_count / 2)
}

// A gauge gets a base too, which monitors ignore.
fn write_bases<M: Memory>(edit memory: M, record: Size, own_count: Size) {
  // Monitors read the backups while the sequence number is odd.
  advance_sequence(edit memory, record, 1)
  for field in 0..own_count {
    total = memory.load(record + layout.cell_at(field) + layout.value_at)
    memory.store(record + layout.cell_at(own_count + field) + layout.value_at, total)
  }

  advance_sequence(edit memory, record, 1)
  for base in own_count..2 * own_count {
    cell = record + layout.cell_at(base)
    memory.store(cell + layout.backup_at, memory.load(cell + layout.value_at))
  }
}
