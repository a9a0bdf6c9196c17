// Clearing a group's counters.
//
// A counter's total is never set back, or what it had counted since a monitor's last reading would
// be lost. The total is copied to the counter's base, and a reading shows how far apart they are.
part of publisher

// Starts a group's counters again from zero, as one update. The group has to have been declared
// with `is_clearable`. Its gauges, its handles and its monitors' differences carry on as they were.
pub fn Publisher.clear(edit self, group: Group) fails Refusal {
  spec before = (old @memory).now()

  claim fails :replaced
    or if not (old self).is_live(group.owner) {
      fails :retired
    } else if group.is_clearable {
      succeeds
    } else {
      fails :not_clearable
    }

  claim if fails { identical(self, old self) }
  claim if succeeds and M.is_watched {
    before.has(group.id)
      and @memory.now().has(group.id)
      and @memory.now().is_live(group.id.slot)
      and before.shows_same_except(@memory.now(), group.id.slot)
      and has_cleared(before, @memory.now(), group.id.slot)
  }

  @check_not_replaced()
  if not @is_live(group.owner) { fail :retired }
  if not group.is_clearable { fail :not_clearable }

  Owner { id, record, .. } = group.owner
  job: ProofOnly<Job> = proof_only(@job_for(id.slot))
  proof if M.is_watched { start_job(job, @run, @slots, @space.end) }
  field_count = layout.fields_in(@slots[id.slot].cell_count, is_clearable: true)
  write_bases(edit @memory, record, field_count, job)
  proof if M.is_watched {
    end_job(job, @memory.now(), @run, @slots, @slots, @space.end)
  }
}

// A gauge gets a base too, which monitors ignore.
fn write_bases<M: Memory>(edit memory: M, record: Size, field_count: Size, job: ProofOnly<Job>) {
  proved require if M.is_watched {
    memory.now() == job.before
      and record == job.start
      and field_count == clearable_fields(job.before, job.slot)
      and is_updating(job, job.before)
      and is_at_rest(job.before, job.slot)
  }

  claim if M.is_watched {
    is_updating(job, memory.now())
      and is_at_rest(memory.now(), job.slot)
      and memory.now().changes <= job.before.changes + 1
      and has_cleared(job.before, memory.now(), job.slot)
  }

  // Monitors read the backups while the sequence number is odd, so they see none of these stores.
  advance_sequence(edit memory, record, 1)
  for field in 0..field_count {
    // Only the bases so far have new values.
    invariant if M.is_watched { is_writing_bases(job, memory.now(), layout.value_at, field) }

    total = memory.load(record + layout.cell_at(field) + layout.value_at)
    proof if M.is_watched {
      one_more_base(job, memory.now(), layout.value_at, field, total)
    }

    base = layout.base_cell(field, field_count)
    memory.store(record + layout.cell_at(base) + layout.value_at, total)
  }

  // This store shows every new base at once, and leaves the backups free to catch up.
  advance_sequence(edit memory, record, 1)
  for field in 0..field_count {
    // Only the bases so far have new backups.
    invariant if M.is_watched { is_writing_bases(job, memory.now(), layout.backup_at, field) }

    total = memory.load(record + layout.cell_at(field) + layout.value_at)
    proof if M.is_watched {
      one_more_base(job, memory.now(), layout.backup_at, field, total)
    }

    base = layout.base_cell(field, field_count)
    memory.store(record + layout.cell_at(base) + layout.backup_at, total)
  }
}

// How many fields a clearable group has. The proofs work out where the bases are for themselves,
// and not from layout.stet, so that a slip there can't change both sides.
spec fn clearable_fields(now: Snapshot, slot: Int) -> Int { now.cell_count(slot) / 2 }

// Whether each of a group's fields has the value that it had, and has that as its base too.
spec fn has_cleared(before: Snapshot, now: Snapshot, slot: Int) -> Bool {
  field_count = clearable_fields(before, slot)
  every field in 0..field_count {
    now.value(slot, field) == before.value(slot, field)
      and now.value(slot, field_count + field) == before.value(slot, field)
  }
}

// Some bases have been written to the half of their cells that monitors aren't reading. The values
// are written first, and then the backups.
spec fn is_writing_bases(job: Job, now: Snapshot, half: Int, done: Int) -> Bool {
  is_shown = half == layout.backup_at
  is_updating(job, now)
    and now.changes <= job.before.changes + (if is_shown { 1 } else { 0 })
    and half == 8 - now.sequence(job.slot) % 2 * 8
    and not now.has_just_changed(job.slot)
    and has_bases(job, now, half, done)
    and has_bases(
      job,
      now,
      8 - half,
      if is_shown { clearable_fields(job.before, job.slot) } else { 0 },
    )
}

// Whether one half of each cell is as it was, except that the first few bases have been written.
spec fn has_bases(job: Job, now: Snapshot, half: Int, done: Int) -> Bool {
  field_count = clearable_fields(job.before, job.slot)
  every field in 0..job.before.cell_count(job.slot) {
    source = if field_count <= field < field_count + done { field - field_count } else { field }
    now.word(job.before.cell(job.slot, field) + half)
      == job.before.word(job.before.cell(job.slot, source))
  }
}

proof fn one_more_base(job: Job, now: Snapshot, half: Int, field: Int, total: u64) {
  spec field_count = clearable_fields(job.before, job.slot)
  spec at = now.cell(job.slot, field_count + field) + half

  require is_updating(job, job.before), is_writing_bases(job, now, half, field)
  require 0 <= field < field_count, total == job.before.word(job.before.cell(job.slot, field))

  claim now.allows(at, total) and is_writing_bases(job, now.after(at, total), half, field + 1)
}
