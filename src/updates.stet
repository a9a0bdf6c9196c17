// Changing values, through handles that have cached where those values are.
part of publisher

// Where a field's cell is, and which group that room belonged to when the handle was made.
type Target { owner: Owner, field: Size }

inline fn Target.cell(self) -> Int { @owner.record + layout.cell_at(@field) }

pub type Counter { target: Target }
pub type Gauge { target: Target }
pub type FloatGauge { target: Target }

// Something to do to one value. It has no effect until a publisher applies it.
pub type Change { target: Target, operation: Operation }

type Operation = count(u64) | adjust(Int) | replace(u64)

pub fn Group.counter(self, name: Str) -> Counter fails Refusal {
  Counter { target: @target(:counter, name) }
}

pub fn Group.gauge(self, name: Str) -> Gauge fails Refusal {
  Gauge { target: @target(:gauge, name) }
}

pub fn Group.float(self, name: Str) -> FloatGauge fails Refusal {
  FloatGauge { target: @target(:float, name) }
}

fn Group.target(self, kind: Kind, name: Str) -> Target {
  if @fields_by_name.get(name) is some((declared_kind, index)) and declared_kind == kind {
    return Target { owner: @owner, field: index }
  }

  fail Refusal.no_such_field(kind, name)
}

pub fn Counter.add(self, amount: u64) -> Change {
  Change { target: @target, operation: :count(amount) }
}

pub fn Gauge.add(self, amount: Int) -> Change {
  Change { target: @target, operation: :adjust(amount) }
}

pub fn Gauge.set(self, level: Int) -> Change {
  Change { target: @target, operation: :replace(u64.wrap(level)) }
}

pub fn FloatGauge.set(self, level: F64) -> Change {
  Change { target: @target, operation: :replace(level.bits()) }
}

// Makes one change, as an update of its own.
pub inline fn Publisher.apply(edit self, change: Change) fails Refusal {
  spec before = (old @memory).now()

  claim fails :replaced or (fails :retired) == not (old self).has_target(change.target)
  claim if fails {
    fails :replaced or fails :retired or (fails :gauge_overflow and change.operation is :adjust(_))
  }

  claim if succeeds and M.is_watched {
    shows_update(before, @memory.now(), change.target.owner.id, [change])
  }

  @check_not_replaced()
  if not @has_target(change.target) { fail :retired }
  spec job = @job_for(change.target.owner.id.slot)
  proof if M.is_watched { start_job(job, @run, @slots, @space.end) }

  (record, cell) = (change.target.owner.record, change.target.cell())
  word = change.operation.result_on(@memory.load(cell + layout.value_at)) else fail :gauge_overflow

  // One store can't be seen half done, so the sequence number needn't go odd. It still has to move,
  // or a monitor could pair a value from before this update with one from after the next.
  @memory.store(cell + layout.value_at, word)
  advance_sequence(edit @memory, record, 2)
  @memory.store(cell + layout.backup_at, word)
  proof if M.is_watched {
    end_job(job, @memory.now(), @run, @slots, @slots, @space.end)
  }
}

// Makes changes to one group, in order, as one update. A monitor sees all of them or none.
pub inline fn Publisher.apply_all(edit self, changes: [Change]) fails Refusal {
  spec before = (old @memory).now()

  // Live handles to one group are only refused if a gauge overflows, or the publisher is replaced.
  claim if (old self).has_targets(changes) {
    succeeds
      or fails :replaced
      or (fails :gauge_overflow and changes.any(change => change.operation is :adjust(_)))
  } else {
    fails
  }

  claim if succeeds and M.is_watched and changes.size > 0 {
    shows_update(before, @memory.now(), changes[0].target.owner.id, changes)
  }

  @check_not_replaced()
  owner = (changes.first() else return).target.owner
  if changes.any(change => change.target.owner != owner) { fail :mixed_groups }
  if not @is_live(owner) { fail :retired }
  cell_count = @slots[owner.id.slot].cell_count
  if changes.any(change => change.target.field >= cell_count) { fail :retired }

  job: ProofOnly<Job> = proof_only(@job_for(owner.id.slot))
  proof if M.is_watched { start_job(job, @run, @slots, @space.end) }
  is_made = write_update(edit @memory, owner.record, changes, job)
  proof if M.is_watched {
    end_job(job, @memory.now(), @run, @slots, @slots, @space.end)
  }

  if not is_made { fail :gauge_overflow }
}

// Returns false, with the values as they were, if a gauge would overflow.
inline fn write_update<M: Memory>(
  edit memory: M,
  record: Size,
  changes: [Change],
  job: ProofOnly<Job>,
) -> Bool {
  proved require if M.is_watched {
    memory.now() == job.before
      and record == job.start
      and are_for(changes, job)
      and is_updating(job, job.before)
      and is_at_rest(job.before, job.slot)
  }

  claim result or changes.any(change => change.operation is :adjust(_))
  claim if M.is_watched {
    is_updating(job, memory.now()) and is_at_rest(memory.now(), job.slot)
  }

  claim if M.is_watched {
    memory.now().changes <= job.before.changes + if result { 1 } else { 0 }
  }

  claim if M.is_watched and result { has_made(job.before, memory.now(), job.slot, changes) }

  // Monitors read the backups while the sequence number is odd.
  advance_sequence(edit memory, record, 1)
  for done, change in changes {
    invariant if M.is_watched { has_begun(job, memory.now(), changes[..done]) }
    invariant if M.is_watched { differs_only_by(memory.now(), job.slot, changes) }

    at = change.target.cell() + layout.value_at
    word = change.operation.result_on(memory.load(at)) else {
      copy_within_cells(edit memory, changes, from: layout.backup_at, to: layout.value_at, job)
      advance_sequence(edit memory, record, 1)
      return false
    }

    memory.store(at, word)
  }

  advance_sequence(edit memory, record, 1)
  copy_within_cells(edit memory, changes, from: layout.value_at, to: layout.backup_at, job)
  true
}

// The field is checked too, so that staying inside the record doesn't rest on a hash.
inline fn Publisher.has_target(self, target: Target) -> Bool {
  @is_live(target.owner) and target.field < @slots[target.owner.id.slot].cell_count
}

spec fn Publisher.has_targets(self, changes: [Change]) -> Bool {
  every change in changes {
    change.target.owner == changes[0].target.owner and @has_target(change.target)
  }
}

// Returns none if a gauge would overflow. A counter is meant to wrap, as differences survive that.
inline fn Operation.result_on(self, word: u64) -> u64? {
  match self {
    :count(amount) => word +% amount
    :adjust(amount) => u64.wrap(try Int.wrap(word).checked_add(amount))
    :replace(new_word) => new_word
  }
}

inline fn advance_sequence(edit memory: any Memory, record: Size, steps: u64) {
  at = record + layout.sequence_at
  memory.store(at, memory.load(at) +% steps)
}

inline fn copy_within_cells<M: Memory>(
  edit memory: M,
  changes: [Change],
  from: Size,
  to: Size,
  job: ProofOnly<Job>,
) {
  spec earlier = (old memory).now()

  proved require from + to == 8
  proved require if M.is_watched {
    are_for(changes, job)
      and is_copying(job, earlier, earlier, from)
      and differs_only_by(earlier, job.slot, changes)
  }

  claim if M.is_watched {
    is_copying(job, earlier, memory.now(), from) and differs_only_by(memory.now(), job.slot, [])
  }

  for done, change in changes {
    invariant if M.is_watched { is_copying(job, earlier, memory.now(), from) }
    invariant if M.is_watched { differs_only_by(memory.now(), job.slot, changes[done..]) }

    memory.store(change.target.cell() + to, memory.load(change.target.cell() + from))
  }
}

// Whether these changes were made to a live group, in order, and nothing else changed.
spec fn shows_update(before: Snapshot, now: Snapshot, id: GroupId, changes: [Change]) -> Bool {
  before.has(id)
    and now.has(id)
    and now.is_live(id.slot)
    and before.shows_same_except(now, id.slot)
    and has_made(before, now, id.slot, changes)
}

spec fn has_made(before: Snapshot, now: Snapshot, slot: Int, changes: [Change]) -> Bool {
  every field in 0..before.cell_count(slot) {
    now.value(slot, field) == after_changes(before.value(slot, field), field, changes)
  }
}

// A gauge is in two's complement, so adding to it is like adding to a counter.
spec fn after_changes(word: Int, field: Int, changes: [Change]) -> Int {
  last = changes.last() else return word
  earlier = after_changes(word, field, changes[..changes.size - 1])
  if last.target.field != field { return earlier }
  match last.operation {
    :count(amount) => (earlier + amount) % (1 << 64)
    :adjust(amount) => (earlier + amount + (1 << 64)) % (1 << 64)
    :replace(new_word) => new_word
  }
}
