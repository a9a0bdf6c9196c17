// The words that a publisher's claims use, and how its own account is tied to its block. It's only
// for proofs.
part of publisher

// How many bytes of its memory the publisher uses.
pub spec fn Publisher.size(self) -> Int { @space.end }

pub spec fn Publisher.has_run(self, run: u64) -> Bool { @run == run }

spec fn Publisher.has_retired(self, id: GroupId) -> Bool {
  claim every owner: Owner {
    if result and owner.id == id { not @is_live(owner) }
  }

  @slots.get(id.slot) is some(slot) and progress(slot.state) > 2 * id.generation
}

// This goes up with each change of a slot's state. Being kept is halfway to the next generation.
spec fn progress(state: Int) -> Int {
  if state >= layout.kept_mark { 2 * (state - layout.kept_mark) + 1 } else { 2 * state }
}

// Whether its first few kept groups are the newest of those that were kept earlier.
spec fn Publisher.still_keeps(self, earlier: Publisher<M>, count: Int) -> Bool {
  dropped = earlier.kept_slots.size - count
  dropped >= 0 and every i in 0..count {
    @kept_slots[i] == earlier.kept_slots[dropped + i]
      and @slots[@kept_slots[i]] == earlier.slots[@kept_slots[i]]
  }
}

// Whether some of the oldest kept groups have been dropped, and nothing else has happened.
spec fn Publisher.has_only_dropped(self, earlier: Publisher<M>) -> Bool {
  @is_same_run(earlier)
    and @changes() == earlier.changes()
    and (not M.is_watched or earlier.memory.now().shows_same(@memory.now()))
    and @still_keeps(earlier, @kept_slots.size)
    and every index, slot in earlier.slots {
      @slots[index] == slot
        or (slot.state >= layout.kept_mark
          and @slots[index].state < layout.kept_mark
          and progress(@slots[index].state) > progress(slot.state))
    }
}

// Whether one slot has been given this state, and nothing else has happened to any group.
spec fn Publisher.has_set_state(self, earlier: Publisher<M>, index: Int, state: Int) -> Bool {
  @is_same_run(earlier)
    and @changes() <= earlier.changes() + 1
    and (not M.is_watched or earlier.memory.now().shows_same_except(@memory.now(), index))
    and every other, slot in earlier.slots {
      if other == index { @slots[other].state == state } else { @slots[other] == slot }
    }
}

spec fn Publisher.is_same_run(self, earlier: Publisher<M>) -> Bool {
  @run == earlier.run
    and @keep == earlier.keep
    and @size() == earlier.size()
    and @slots.size == earlier.slots.size
}

// Nothing else writes to watched memory.
spec fn Publisher.is_alone(self) -> Bool { M.is_watched }

spec fn Publisher.changes(self) -> Int {
  if M.is_watched { @memory.now().changes } else { 0 }
}

// Whether the block has exactly these slots, with no update under way.
spec fn is_in_step(now: Snapshot, run: u64, slots: [Slot], size: Int) -> Bool {
  opaque

  claim if result {
    now.is_started()
      and now.run() == run
      and size <= now.words.size
      and now.slots == slots.size
      and now.count() == slots.size
  }

  now.is_started()
    and now.run() == run
    and size <= now.words.size
    and now.slots == slots.size
    and now.count() == slots.size
    and every index, slot in slots { slot.is_in_block(now, index) }
}

spec fn Slot.is_in_block(self, now: Snapshot, index: Int) -> Bool {
  now.state(index) == @state
    and (not now.is_occupied(index)
      or (now.record(index) == @record
        and now.record_size(index) == @size
        and now.cell_count(index) == @cell_count
        and is_at_rest(now, index)))
}

// Each call that stores anything begins its proof with this, and ends it with the next.
proof fn start_job(job: Job, run: u64, slots: [Slot], size: Int) {
  require is_in_step(job.before, run, slots, size), 0 <= job.slot <= slots.size
  require job.directory_end() <= job.start <= job.start + job.size <= size
  require every index, slot in slots {
    if index != job.slot and is_occupied(slot.state) {
      job.directory_end() <= slot.record and are_apart(job.start, job.size, slot.record, slot.size)
    }
  }

  claim job.is_obeyed(job.before)
  claim if job.slot < slots.size { slots[job.slot].is_in_block(job.before, job.slot) }
}

proof fn end_job(job: Job, now: Snapshot, run: u64, earlier: [Slot], slots: [Slot], size: Int) {
  require is_in_step(job.before, run, earlier, size), job.is_obeyed(now)
  require slots.size == max(earlier.size, job.slot + 1),
    now.slots == slots.size,
    now.count() == slots.size
  require every index, slot in earlier { index == job.slot or slots[index] == slot }
  require slots[job.slot].is_in_block(now, job.slot)
  claim is_in_step(now, run, slots, size) and job.before.shows_same_except(now, job.slot)
}

// Whether the job has left the directory as it was.
spec fn keeps_directory(job: Job, now: Snapshot) -> Bool {
  job.is_obeyed(now)
    and now.slots == job.before.slots
    and now.word(24) == job.before.word(24)
    and now.state(job.slot) == job.before.state(job.slot)
}

// A new record has been written up to some offset, and no monitor can see it yet.
spec fn is_drafting(job: Job, now: Snapshot, cell_count: Int, until: Int) -> Bool {
  keeps_directory(job, now)
    and not now.is_occupied(job.slot)
    and now.changes == job.before.changes
    and (until == job.start or now.word(job.start + 8) == cell_count)
    and every at in job.start + 16..until by 8 { now.word(at) == 0 }
}

// The job is to update a live group, whose place it has left as it was.
spec fn is_updating(job: Job, now: Snapshot) -> Bool {
  keeps_directory(job, now)
    and now.is_live(job.slot)
    and job.start % 8 == 0
    and now.record(job.slot) == job.start
    and now.record_size(job.slot) == job.size
    and now.cell_count(job.slot) == job.before.cell_count(job.slot)
    and now.description_at(job.slot) <= job.start + job.size
}

spec fn Publisher.job_for(self, index: Int) -> Job {
  (start, size) = if @slots.get(index) is some(slot) { (slot.record, slot.size) } else { (0, 0) }
  Job { before: @memory.now(), slot: index, start, size }
}

spec fn are_for(changes: [Change], job: Job) -> Bool {
  every change in changes {
    change.target.owner.record == job.start
      and change.target.field < job.before.cell_count(job.slot)
  }
}

// Whether only the fields that these changes are to can differ from their backups.
spec fn differs_only_by(now: Snapshot, slot: Int, changes: [Change]) -> Bool {
  every field in 0..now.cell_count(slot) {
    now.word(now.cell(slot, field)) == now.word(now.cell(slot, field) + 8)
      or any change in changes { change.target.field == field }
  }
}

// Some of an update's values have been stored, and the backups still show those from before it.
spec fn has_begun(job: Job, now: Snapshot, done: [Change]) -> Bool {
  is_updating(job, now)
    and now.changes == job.before.changes
    and now.sequence(job.slot) % 2 == 1
    and every field in 0..now.cell_count(job.slot) {
      now.word(now.cell(job.slot, field) + 8) == job.before.value(job.slot, field)
        and now.word(now.cell(job.slot, field))
          == after_changes(job.before.value(job.slot, field), field, done)
    }
}

// Whether the half of each cell that's being shown has stayed as it was.
spec fn is_copying(job: Job, earlier: Snapshot, now: Snapshot, from: Int) -> Bool {
  is_updating(job, now)
    and now.changes == earlier.changes
    and now.sequence(job.slot) == earlier.sequence(job.slot)
    and from == now.sequence(job.slot) % 2 * 8
    and (from == 8 or not now.is_value(job.slot, now.last_at))
    and every field in 0..now.cell_count(job.slot) {
      now.word(now.cell(job.slot, field) + from) == earlier.word(now.cell(job.slot, field) + from)
    }
}
