// Changing values, through handles that have cached where those values are.
part of publisher

// Where a field's cell is, and which group that room belonged to when the handle was made.
type Target { owner: Owner, field: Size }

inline fn Target.cell(self) -> Int { @owner.record + layout.cell_at(@field) }

pub type Counter { target: Target }
pub type Gauge { target: Target }
pub type FloatGauge { target: Target }

// Something to do to one value. It has no effect until a publisher applies it.
pub type Change { target: Target, operation: Operation }

type Operation = count(u64) | adjust(Int) | replace(u64)

pub fn Group.counter(self, name: Str) -> Counter fails Refusal {
  Counter { target: @target(:counter, name) }
}

pub fn Group.gauge(self, name: Str) -> Gauge fails Refusal {
  Gauge { target: @target(:gauge, name) }
}

pub fn Group.float(self, name: Str) -> FloatGauge fails Refusal {
  FloatGauge { target: @target(:float, name) }
}

fn Group.target(self, kind: Kind, name: Str) -> Target {
  if @cells.get(name) is some((declared_kind, index)) and declared_kind == kind {
    return Target { owner: @owner(), field: index }
  }

  fail Refusal.no_such_field(kind, name)
}

pub fn Counter.add(self, amount: u64) -> Change {
  Change { target: @target, operation: :count(amount) }
}

pub fn Gauge.add(self, amount: Int) -> Change {
  Change { target: @target, operation: :adjust(amount) }
}

pub fn Gauge.set(self, level: Int) -> Change {
  Change { target: @target, operation: :replace(u64.wrap(level)) }
}

pub fn FloatGauge.set(self, level: F64) -> Change {
  Change { target: @target, operation: :replace(level.bits()) }
}

// Makes one change, as an update of its own.
pub inline fn Publisher.apply(edit self, change: Change) fails Refusal {
  if not @has_target(change.target) { fail :retired }
  (record, cell) = (change.target.owner.record, change.target.cell())
  word = change.operation.result_on(@memory.load(cell + layout.value_at)) else fail :gauge_overflow

  // One store can't be seen half done, so the sequence number needn't go odd. It still has to move,
  // or a monitor could pair a value from before this update with one from after the next.
  @memory.store(cell + layout.value_at, word)
  @advance_sequence(record, 2)
  @memory.store(cell + layout.backup_at, word)
}

// Makes changes to one group, in order, as one update. A monitor sees all of them or none.
pub inline fn Publisher.apply_all(edit self, changes: [Change]) fails Refusal {
  owner = (changes.first() else return).target.owner
  if changes.any(change => change.target.owner != owner) { fail :mixed_groups }
  if not @is_live(owner) { fail :retired }
  field_count = @slots[owner.id.slot].field_count
  if changes.any(change => change.target.field >= field_count) { fail :retired }
  record = owner.record

  // Monitors read the backups while the sequence number is odd.
  @advance_sequence(record, 1)
  for change in changes {
    at = change.target.cell() + layout.value_at
    word = change.operation.result_on(@memory.load(at)) else {
      @copy_within_cells(changes, from: layout.backup_at, to: layout.value_at)
      @advance_sequence(record, 1)
      fail :gauge_overflow
    }

    @memory.store(at, word)
  }

  @advance_sequence(record, 1)
  @copy_within_cells(changes, from: layout.value_at, to: layout.backup_at)
}

// The field is checked too, so that staying inside the record doesn't rest on a hash.
inline fn Publisher.has_target(self, target: Target) -> Bool {
  @is_live(target.owner) and target.field < @slots[target.owner.id.slot].field_count
}

// Returns none if a gauge would overflow. A counter is meant to wrap, as differences survive that.
inline fn Operation.result_on(self, word: u64) -> u64? {
  match self {
    :count(amount) => word +% amount
    :adjust(amount) => u64.wrap(try Int.wrap(word).checked_add(amount))
    :replace(new_word) => new_word
  }
}

inline fn Publisher.advance_sequence(edit self, record: Size, steps: u64) {
  at = record + layout.sequence_at
  @memory.store(at, @memory.load(at) +% steps)
}

inline fn Publisher.copy_within_cells(edit self, changes: [Change], from: Size, to: Size) {
  for change in changes {
    @memory.store(change.target.cell() + to, @memory.load(change.target.cell() + from))
  }
}
