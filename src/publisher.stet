// The server's side, which declares, updates, clears and retires groups.
//
// A monitor may read between any two stores, and the server may stop there for good. So the order
// of the stores in this module matters.
part updates, clearing, shown

import xxh
import ./description { Field, Kind }
import ./job { Job, is_at_rest }
import ./layout { GroupId, are_apart, is_occupied, word_size }
import ./memory { Memory }
import ./protocol { Snapshot }
import ./space { Space }

// A call that's refused has changed no group and no value.
pub type Refusal =
  | full
  | name_in_use(Text)
  | duplicate_field(Text)
  | zero_byte(Text)
  | no_such_field(Kind, Text)
  | retired  // Or the handle is another publisher's.
  | mixed_groups
  | gauge_overflow
  | not_clearable
  | replaced  // Another publisher has started on the block.

Refusal is Shown {
  fn text(self) -> Text {
    match self {
      :full => "the statistics block has no room"
      :name_in_use(name) => "there's already a group named {name}"
      :duplicate_field(name) => "the group has two fields named {name}"
      :zero_byte(_) => "a name or a unit has a zero byte in it"
      :no_such_field(kind, name) => "the group has no {kind.name} named {name}"
      :retired => "the group has been retired, or is another publisher's"
      :mixed_groups => "an update has changes to more than one group"
      :gauge_overflow => "a gauge would go outside the range of 64 bits"
      :not_clearable => "the group wasn't declared as one that can be cleared"
      :replaced => "the publisher has been replaced by another on the same block"
    }
  }
}

// The one writer of a block. It can't be copied, since two would give out the same room.
pub unique type Publisher<M: Memory + Owned> {
  pub readonly memory: M,
  run: u64,
  keep: Size,
  space: Space,
  slots: List<Slot> = [],
  vacant_slots: List<Size> = [],
  kept_slots: Deque<Size> = Deque(),  // In the order that their groups were retired.
  names: Set<Text> = Set(),
}
  // Live and kept records are inside the block, and overlap neither each other nor the directory.
  claim layout.slot_at(@slots.size) <= @space.gap_start and @space.is_aligned()
  claim every slot in @slots {
    if is_occupied(slot.state) { @space.is_taken(slot.record, slot.size) }
  }
  claim every i, a in @slots {
    every j, b in @slots {
      if i != j and is_occupied(a.state) and is_occupied(b.state) {
        are_apart(a.record, a.size, b.record, b.size)
      }
    }
  }
  // A slot is only given to one group at a time.
  claim every slot in @vacant_slots { slot < @slots.size and not is_occupied(@slots[slot].state) }
  claim every j in 0..@vacant_slots.size {
    every i in 0..j { @vacant_slots[i] != @vacant_slots[j] }
  }
  // No more groups are kept than were asked for, and each is waiting to be dropped just once.
  claim @kept_slots.size <= @keep
  claim every i in 0..@kept_slots.size {
    @kept_slots[i] < @slots.size and layout.is_kept(@slots[@kept_slots[i]].state)
  }
  claim every j in 0..@kept_slots.size {
    every i in 0..j { @kept_slots[i] != @kept_slots[j] }
  }
  claim every pub method { @size() == (old self).size() and @keep == old @keep }
  // A group's handles work until it's retired, and never after that.
  claim every pub method except [retire] {
    every owner: Owner {
      if (old self).is_live(owner) { @is_live(owner) }
    }
  }
  claim every pub method {
    every id: GroupId {
      if (old self).has_retired(id) { @has_retired(id) }
    }
  }
  // Neither an update nor a refused call drops a kept group.
  claim every pub method except [declare, retire] {
    identical(@slots, old @slots) and identical(@kept_slots, old @kept_slots)
  }
  claim every pub method {
    if fails {
      identical(@slots, old @slots) and identical(@kept_slots, old @kept_slots)
    }
  }
  // A publisher that has the block to itself is never refused as replaced.
  claim every pub method { not (@is_alone() and fails :replaced) }
  // Between calls, the block has exactly these slots, and no update is under way.
  claim if M.is_watched { is_in_step(@memory.now(), @run, @slots, @space.end) }
  // At most one of a call's stores changes the live groups, and none does if it's refused. So
  // wherever the server stops, they're as they were before the call, or will be after it.
  claim every pub method {
    @changes() <= (old self).changes() + if fails { 0 } else { 1 }
  }

// How many bytes of its memory the publisher uses.
pub spec fn Publisher.size(self) -> Int { @space.end }

pub spec fn Publisher.has_run(self, run: u64) -> Bool { @run == run }

spec fn Publisher.has_retired(self, id: GroupId) -> Bool {
  claim every owner: Owner {
    if result and owner.id == id { not @is_live(owner) }
  }

  @slots.get(id.slot) is some(slot) and progress(slot.state) > 2 * id.generation
}

// This goes up with each change of a slot's state. Being kept is halfway to the next generation.
spec fn progress(state: Int) -> Int {
  if state >= layout.kept_mark { 2 * (state - layout.kept_mark) + 1 } else { 2 * state }
}

// Whether its first few kept groups are the newest of those that were kept earlier.
spec fn Publisher.still_keeps(self, earlier: Publisher<M>, count: Int) -> Bool {
  dropped = earlier.kept_slots.size - count
  dropped >= 0 and every i in 0..count {
    @kept_slots[i] == earlier.kept_slots[dropped + i]
      and @slots[@kept_slots[i]] == earlier.slots[@kept_slots[i]]
  }
}

// Whether some of the oldest kept groups have been dropped, and nothing else has happened.
spec fn Publisher.has_only_dropped(self, earlier: Publisher<M>) -> Bool {
  @is_same_run(earlier)
    and @changes() == earlier.changes()
    and (not M.is_watched or earlier.memory.now().shows_same(@memory.now()))
    and @still_keeps(earlier, @kept_slots.size)
    and every index, slot in earlier.slots {
      @slots[index] == slot
        or (slot.state >= layout.kept_mark
          and @slots[index].state < layout.kept_mark
          and progress(@slots[index].state) > progress(slot.state))
    }
}

// Whether one slot has been given this state, and nothing else has happened to any group.
spec fn Publisher.has_set_state(self, earlier: Publisher<M>, index: Int, state: Int) -> Bool {
  @is_same_run(earlier)
    and @changes() <= earlier.changes() + 1
    and (not M.is_watched or earlier.memory.now().shows_same_except(@memory.now(), index))
    and every other, slot in earlier.slots {
      if other == index { @slots[other].state == state } else { @slots[other] == slot }
    }
}

spec fn Publisher.is_same_run(self, earlier: Publisher<M>) -> Bool {
  @run == earlier.run
    and @keep == earlier.keep
    and @size() == earlier.size()
    and @slots.size == earlier.slots.size
}

// Nothing else writes to watched memory.
spec fn Publisher.is_alone(self) -> Bool { M.is_watched }

spec fn Publisher.changes(self) -> Int {
  if M.is_watched { @memory.now().changes } else { 0 }
}

// The publisher's own copy of a slot, which it checks each handle against. What an update reads
// comes first, so that it's more often in one cache line.
data Slot { state: u64, fingerprint: u64, record: Size, cell_count: Size, size: Size }
  where record % word_size == 0, size % word_size == 0, layout.description_at(cell_count) < size

// Which group a handle is for. An id isn't enough, since two publishers that start at the same time
// give out the same ids. The fingerprint is a hash of the group's description.
type Owner { id: GroupId, fingerprint: u64, record: Size }
  claim is_occupied(@id.generation) and @id.generation < layout.kept_mark

// A handle to some values that are read together.
pub type Group {
  pub readonly id: GroupId,
  pub readonly name: Text,
  is_clearable: Bool,
  fingerprint: u64,
  record: Size,
  fields_by_name: Map<Text, (Kind, Size)>,  // Each one's kind and position.
}
  claim is_occupied(@id.generation) and @id.generation < layout.kept_mark

// Starts an empty directory in the memory, whatever that held before. Pass the current time, from
// which monitors tell this run of the server from an earlier one. Two blocks need different times.
// Any earlier publisher's later calls on this memory are refused.
//
// Up to `keep` retired groups stay in the block, so that monitors can give each a final reading.
pub fn Publisher.new(take memory: M, started: Moment, keep: Size = 0) -> Publisher<M>
    fails Refusal {
  claim if succeeds and M.is_watched { result.memory.now().slots == 0 }
  claim if succeeds { result.keep == keep }

  // A run that wrapped could come back. Whatever the clock says, that takes about 2^63 restarts.
  claim if succeeds and M.is_watched {
    result.memory.now().run() < 1 << 63
      or ((old memory).now().is_started()
        and result.memory.now().run() == (old memory).now().run() + 1)
  }

  size = memory.size() / word_size * word_size
  if size < layout.header_size { fail :full }

  var block = take memory
  run = next_run(block, started)

  // The old directory has to be gone first, or its groups would be taken for the new run's.
  block.store(layout.slot_count_at, 0)
  block.store(layout.block_size_at, u64(size))
  block.store(layout.run_at, run)
  block.store(layout.magic_at, layout.magic)
  if keep > 0 { block.store(layout.slot_count_at, layout.keeping_tag) }
  Publisher { memory: block, run, keep, space: Space(layout.header_size, size) }
}

// A run that takes over a block gets a new number even if the clock has stood still or gone back.
fn next_run(memory: any Memory, started: Moment) -> u64 {
  from_clock = u64.wrap(started.micros()) % (1 << 63)  // A time before 1970 is negative.
  previous = memory.load(layout.run_at)
  is_takeover = memory.load(layout.magic_at) == layout.magic
  if is_takeover and previous >= from_clock { previous +% 1 } else { from_clock }
}

// Every call begins with this, since its offsets mean nothing in a later run's block.
inline fn Publisher.check_not_replaced(self) fails Refusal {
  if @memory.load(layout.run_at) != @run { fail :replaced }
}

// Publishes a new group, whose values all start at zero. If it doesn't fit, kept groups are dropped
// until it does. A group that can be cleared takes more room.
pub fn Publisher.declare(edit self, name: Str, fields: [Field], is_clearable: Bool = false) -> Group
    fails Refusal {
  spec before = (old @memory).now()

  claim if succeeds {
    @is_live(result.owner()) and result.is_clearable == is_clearable
  }

  claim if succeeds and M.is_watched {
    not before.is_live(result.id.slot)
      and @memory.now().has(result.id)
      and @memory.now().is_live(result.id.slot)
      and @memory.now().describes(result.id.slot, name, fields, is_clearable)
      and every field in 0..protocol.with_bases(fields, is_clearable) {
        @memory.now().value(result.id.slot, field) == 0
      }
  }

  claim if succeeds and M.is_watched { before.shows_same_except(@memory.now(), result.id.slot) }

  // Any kept groups that it drops are the oldest.
  claim @still_keeps(old self, @kept_slots.size)

  @check_not_replaced()
  if description.find_unwritable(name, fields) is some(text) { fail :zero_byte(text) }
  if @names.has(name) { fail :name_in_use(name) }

  var fields_by_name = Map<Text, (Kind, Size)>()
  for index, field in fields {
    if fields_by_name.put(field.name, (field.kind, index)) is not none {
      fail :duplicate_field(field.name)
    }
  }

  encoded = description.encode(name, fields, is_clearable)
  cell_count = layout.cells_for(fields.size, is_clearable)
  size = layout.description_at(cell_count) + encoded.size
  record = @find_room(size)
  prove record % word_size == 0  // So each store to the record is aligned.
  spec earlier_slots = @slots
  needs_new_slot = @vacant_slots.is_empty()
  slot = @vacant_slots.pop() else @slots.size
  job: ProofOnly<Job> = proof_only(Job { before: @memory.now(), slot, start: record, size })
  proof if M.is_watched { start_job(job, @run, @slots, @space.end) }
  write_record(edit @memory, record, size, cell_count, encoded, job)

  slot_at = layout.slot_at(slot)
  generation = if needs_new_slot { 1 } else { next_generation(@slots[slot].state) }
  @memory.store(slot_at + layout.record_start_at, u64(record))
  @memory.store(slot_at + layout.record_size_at, u64(size))

  // A monitor finds the group from here on, or for a new slot, once the count includes it.
  @memory.store(slot_at + layout.state_at, generation)
  if needs_new_slot {
    @memory.store(layout.slot_count_at, count_word(slot + 1, @keep))
  }

  proof if M.is_watched {
    protocol.bytes_describe(@memory.now(), slot, encoded, name, fields, is_clearable)
  }

  fingerprint = xxh.xxh64(encoded)
  entry = Slot { state: generation, fingerprint, record, size, cell_count }
  if needs_new_slot { @slots.push(entry) } else { @slots[slot] = entry }
  @names.add(name)
  proof if M.is_watched {
    end_job(job, @memory.now(), @run, earlier_slots, @slots, @space.end)
    protocol.shows_same_adds_up(before, job.before, @memory.now(), slot)
  }

  id = GroupId { run: @run, slot, generation }
  Group { id, name, is_clearable, fingerprint, record, fields_by_name }
}

fn next_generation(state: u64) -> layout.Generation { layout.generation_in(state) + 1 }

fn count_word(slots: Size, keep: Size) -> u64 {
  u64(slots) + if keep > 0 { layout.keeping_tag } else { 0 }
}

// Reserves room for a record, and for a new slot unless one is vacant.
fn Publisher.find_room(edit self, size: Size) -> Size fails Refusal {
  proved require size > 0 and size % word_size == 0
  claim @has_only_dropped(old self)
  claim if fails { fails :full and identical(self, old self) }
  claim if succeeds {
    result % word_size == 0
      and @space.is_taken(result, size)
      and (@vacant_slots.size > 0 or layout.slot_at(@slots.size + 1) <= @space.gap_start)
      and every slot in @slots {
        not is_occupied(slot.state) or are_apart(result, size, slot.record, slot.size)
      }
  }

  directory_growth = if @vacant_slots.is_empty() { layout.slot_size } else { 0 }
  if @space.reserve(size, directory_growth) is some(record) { return record }
  if @kept_slots.is_empty() { fail :full }

  needed = @space.releases_needed(size, @kept_slots.size, n => {
    slot = @slots[@kept_slots[n]]
    (slot.record, slot.size)
  }) else fail :full

  // If there's room for the record already, it's a slot that's needed.
  for done in 0..max(needed, 1) {
    // No live group is touched.
    invariant @has_only_dropped(old self)

    // The directory stays inside the memory.
    invariant layout.slot_at(@slots.size) <= @size() and @size() == (old self).size()
    invariant @kept_slots.size == old @kept_slots.size - done and @vacant_slots.size >= done

    spec earlier = @memory.now()
    @drop_oldest()
    proof if M.is_watched {
      protocol.shows_same_adds_up((old @memory).now(), earlier, @memory.now(), 0)
    }
  }

  @space.reserve(size, 0) else panic("enough kept groups have been dropped")
}

// Withdraws a group and frees its name. Its handles are refused from now on. Its slot and its room
// are freed too, or if the publisher keeps retired groups, once it has been dropped.
pub fn Publisher.retire(edit self, group: Group) fails Refusal {
  spec before = (old @memory).now()

  claim fails :replaced or succeeds == (old self).is_live(group.owner())
  claim fails :replaced or not @is_live(group.owner())
  claim if succeeds { @has_retired(group.id) }
  claim every other: Owner {
    if (old self).is_live(other) and other != group.owner() { @is_live(other) }
  }

  claim if succeeds and M.is_watched {
    before.has(group.id)
      and before.is_live(group.id.slot)
      and not @memory.now().is_live(group.id.slot)
      and before.shows_same_except(@memory.now(), group.id.slot)
  }

  // It's kept with its last values, and only the oldest is dropped, if there'd be one too many.
  claim if succeeds { @kept_slots.size == min(old @kept_slots.size + 1, @keep) }
  claim if succeeds and @keep > 0 {
    @kept_slots[@kept_slots.size - 1] == group.id.slot
      and @still_keeps(old self, @kept_slots.size - 1)
  }

  claim if succeeds and M.is_watched and @keep > 0 {
    @memory.now().has(group.id)
      and @memory.now().is_kept(group.id.slot)
      and every field in 0..before.cell_count(group.id.slot) {
        @memory.now().value(group.id.slot, field) == before.value(group.id.slot, field)
      }
  }

  claim if succeeds and M.is_watched and @keep == 0 { not @memory.now().is_occupied(group.id.slot) }

  @check_not_replaced()
  if not @is_live(group.owner()) { fail :retired }

  if @keep == 0 {
    @vacate(group.id.slot)
  } else {
    if @kept_slots.size == @keep { @drop_oldest() }
    spec earlier = @memory.now()
    @mark_kept(group.id.slot)
    proof if M.is_watched {
      protocol.shows_same_adds_up(before, earlier, @memory.now(), group.id.slot)
    }
  }

  @names.swap_remove(group.name)
}

fn Publisher.mark_kept(edit self, index: Size) {
  spec before = (old @memory).now()

  proved require @kept_slots.size < @keep and index < @slots.size
  proved require is_occupied(@slots[index].state) and @slots[index].state < layout.kept_mark
  claim @has_set_state(old self, index, old @slots[index].state + layout.kept_mark)
  claim @kept_slots.size == old @kept_slots.size + 1 and @kept_slots[@kept_slots.size - 1] == index
  claim every i in 0..old @kept_slots.size { @kept_slots[i] == (old @kept_slots)[i] }
  claim if M.is_watched {
    every field in 0..before.cell_count(index) {
      @memory.now().value(index, field) == before.value(index, field)
    }
  }

  spec job = @job_for(index)
  proof if M.is_watched { start_job(job, @run, @slots, @space.end) }

  edit slot = @slots[index]
  slot.state += layout.kept_mark
  @memory.store(layout.slot_at(index) + layout.state_at, slot.state)
  @kept_slots.push_back(index)
  proof if M.is_watched {
    end_job(job, @memory.now(), @run, old @slots, @slots, @space.end)
  }
}

fn Publisher.drop_oldest(edit self) {
  proved require @kept_slots.size > 0
  claim @has_only_dropped(old self)
  claim @kept_slots.size == old @kept_slots.size - 1 and @vacant_slots.size > old @vacant_slots.size

  oldest = @kept_slots[0]
  @kept_slots.pop_front()
  prove every i in 0..@kept_slots.size { @kept_slots[i] == (old @kept_slots)[i + 1] }
  @vacate(oldest)
}

// Frees a slot, and the room of the group that's in it.
fn Publisher.vacate(edit self, index: Size) {
  proved require index < @slots.size and is_occupied(@slots[index].state)
  proved require every i in 0..@kept_slots.size { @kept_slots[i] != index }
  claim @has_set_state(old self, index, layout.generation_in(old @slots[index].state) + 1)
  claim identical(@kept_slots, old @kept_slots) and @vacant_slots.size > old @vacant_slots.size
  claim if M.is_watched and layout.is_kept(old @slots[index].state) {
    @changes() == (old self).changes() and (old @memory).now().shows_same(@memory.now())
  }

  spec job = @job_for(index)
  proof if M.is_watched { start_job(job, @run, @slots, @space.end) }

  prove layout.slot_at(index + 1) <= @size()  // So the store is inside the memory.
  edit slot = @slots[index]
  slot.state = next_generation(slot.state)
  @memory.store(layout.slot_at(index) + layout.state_at, slot.state)
  @vacant_slots.push(index)
  @space.release(slot.record, slot.size)
  proof if M.is_watched {
    end_job(job, @memory.now(), @run, old @slots, @slots, @space.end)
  }
}

fn Group.owner(self) -> Owner {
  Owner { id: @id, fingerprint: @fingerprint, record: @record }
}

inline fn Publisher.is_live(self, owner: Owner) -> Bool {
  owner.id.run == @run
    and @slots.get(owner.id.slot) is some(slot)
    and slot.state == owner.id.generation
    and slot.fingerprint == owner.fingerprint
    and slot.record == owner.record
}

fn write_record<M: Memory>(
  edit memory: M,
  record: Size,
  size: Size,
  cell_count: Size,
  encoded: [u8],
  job: ProofOnly<Job>,
) {
  spec cells_end = record + 24 + 16 * cell_count

  proved require record % word_size == 0 and encoded.size % word_size == 0
  proved require job.start == record
    and job.size == size
    and record + size == cells_end + encoded.size
  proved require if M.is_watched { is_drafting(job, memory.now(), cell_count, record) }
  claim if M.is_watched {
    is_drafting(job, memory.now(), cell_count, cells_end) and memory.now().holds(cells_end, encoded)
  }

  memory.store(record + layout.own_size_at, u64(size))
  memory.store(record + layout.cell_count_at, u64(cell_count))
  memory.store(record + layout.sequence_at, 0)

  description_at = record + layout.description_at(cell_count)
  for at in record + layout.cells_at..description_at by word_size {
    invariant if M.is_watched { is_drafting(job, memory.now(), cell_count, at) }

    memory.store(at, 0)
  }

  for at in 0..encoded.size by word_size {
    invariant if M.is_watched {
      is_drafting(job, memory.now(), cell_count, cells_end)
        and every i in 0..at by 8 { memory.now().word(cells_end + i) == encoded.load_le64(i) }
    }

    memory.store(description_at + at, encoded.load_le64(at))
  }
}
