// The server's side, which declares, updates, clears and retires groups.
//
// A monitor may read between any two stores, and the server may stop there for good. So the order
// of the stores in this module matters.
//
// This file starts a block, and declares and retires groups. The other calls are in updates.stet
// and clearing.stet, and the words that only claims use are in publisher_proofs.stet.
part updates, clearing, slots, publisher_proofs

import xxh
import ./description { Field, Kind }
import ./job { Job, is_at_rest }
import ./layout { GroupId, are_apart, is_occupied, word_size }
import ./memory { Memory }
import ./protocol { Snapshot }
import ./space { Space }

// A call that's refused has changed no group and no value.
pub type Refusal =
  | full
  | name_in_use(Text)
  | duplicate_field(Text)
  | zero_byte(Text)
  | no_such_field(Kind, Text)
  | retired  // Or the handle is another publisher's.
  | mixed_groups
  | gauge_overflow
  | not_clearable
  | replaced  // Another publisher has started on the block.

Refusal is Shown {
  fn text(self) -> Text {
    match self {
      :full => "the statistics block has no room"
      :name_in_use(name) => "there's already a group named {name}"
      :duplicate_field(name) => "the group has two fields named {name}"
      :zero_byte(_) => "a name or a unit has a zero byte in it"
      :no_such_field(kind, name) => "the group has no {kind.name} named {name}"
      :retired => "the group has been retired, or is another publisher's"
      :mixed_groups => "an update has changes to more than one group"
      :gauge_overflow => "a gauge would go outside the range of 64 bits"
      :not_clearable => "the group wasn't declared as one that can be cleared"
      :replaced => "the publisher has been replaced by another on the same block"
    }
  }
}

// The one writer of a block. It can't be copied, since two would give out the same room.
pub unique type Publisher<M: Memory + Owned> {
  pub readonly memory: M,
  run: u64,
  keep: Size,
  space: Space,
  slots: List<Slot> = [],
  vacant_slots: List<Size> = [],
  kept_slots: Deque<Size> = Deque(),  // In the order that their groups were retired.
  names: Set<Text> = Set(),
}
  // Live and kept records are inside the block, and overlap neither each other nor the directory.
  claim layout.slot_at(@slots.size) <= @space.gap_start and @space.is_aligned()
  claim every slot in @slots {
    if is_occupied(slot.state) { @space.is_taken(slot.record, slot.size) }
  }
  claim every i, a in @slots {
    every j, b in @slots {
      if i != j and is_occupied(a.state) and is_occupied(b.state) {
        are_apart(a.record, a.size, b.record, b.size)
      }
    }
  }
  // A slot is only given to one group at a time.
  claim every slot in @vacant_slots { slot < @slots.size and not is_occupied(@slots[slot].state) }
  claim every j in 0..@vacant_slots.size {
    every i in 0..j { @vacant_slots[i] != @vacant_slots[j] }
  }
  // No more groups are kept than were asked for, and each is waiting to be dropped just once.
  claim @kept_slots.size <= @keep
  claim every i in 0..@kept_slots.size {
    @kept_slots[i] < @slots.size and layout.is_kept(@slots[@kept_slots[i]].state)
  }
  claim every j in 0..@kept_slots.size {
    every i in 0..j { @kept_slots[i] != @kept_slots[j] }
  }
  claim every pub method { @size() == (old self).size() and @keep == old @keep }
  // A group's handles work until it's retired, and never after that.
  claim every pub method except [retire] {
    every owner: Owner {
      if (old self).is_live(owner) { @is_live(owner) }
    }
  }
  claim every pub method {
    every id: GroupId {
      if (old self).has_retired(id) { @has_retired(id) }
    }
  }
  // Neither an update nor a refused call drops a kept group.
  claim every pub method except [declare, retire] {
    identical(@slots, old @slots) and identical(@kept_slots, old @kept_slots)
  }
  claim every pub method {
    if fails {
      identical(@slots, old @slots) and identical(@kept_slots, old @kept_slots)
    }
  }
  // A publisher that has the block to itself is never refused as replaced.
  claim every pub method { not (@is_alone() and fails :replaced) }
  // Between calls, the block has exactly these slots, and no update is under way.
  claim if M.is_watched { is_in_step(@memory.now(), @run, @slots, @space.end) }
  // At most one of a call's stores changes the live groups, and none does if it's refused. So
  // wherever the server stops, they're as they were before the call, or will be after it.
  claim every pub method {
    @changes() <= (old self).changes() + if fails { 0 } else { 1 }
  }

// Which group a handle is for. An id isn't enough, since two publishers that start at the same time
// give out the same ids. The fingerprint is a hash of the group's description.
type Owner { id: GroupId, fingerprint: u64, record: Size }
  claim is_occupied(@id.generation) and @id.generation < layout.kept_mark

// A handle to some values that are read together.
pub type Group {
  pub readonly id: GroupId,
  pub readonly name: Text,
  owner: Owner,
  is_clearable: Bool,
  fields_by_name: Map<Text, (Kind, Size)>,  // Each one's kind and position.
}
  // Callers can't see the owner, so they have its id in a field of their own.
  claim @id == @owner.id

// Starts an empty directory in the memory, whatever that held before. Pass the current time, from
// which monitors tell this run of the server from an earlier one. Two blocks need different times.
// Any earlier publisher's later calls on this memory are refused.
//
// Up to `keep` retired groups stay in the block, so that monitors can give each a final reading.
pub fn Publisher.new(take memory: M, started: Moment, keep: Size = 0) -> Publisher<M>
    fails Refusal {
  claim if succeeds and M.is_watched { result.memory.now().slots == 0 }
  claim if succeeds { result.keep == keep }

  // A run that wrapped could come back. Whatever the clock says, that takes about 2^63 restarts.
  claim if succeeds and M.is_watched {
    result.memory.now().run() < 1 << 63
      or ((old memory).now().is_started()
        and result.memory.now().run() == (old memory).now().run() + 1)
  }

  size = memory.size() / word_size * word_size
  if size < layout.header_size { fail :full }

  var block = take memory
  run = next_run(block, started)

  // The old directory has to be gone first, or its groups would be taken for the new run's.
  block.store(layout.slot_count_at, 0)
  block.store(layout.block_size_at, u64(size))
  block.store(layout.run_at, run)
  block.store(layout.magic_at, layout.magic)
  if keep > 0 { block.store(layout.slot_count_at, layout.keeping_tag) }
  Publisher { memory: block, run, keep, space: Space(layout.header_size, size) }
}

// A run that takes over a block gets a new number even if the clock has stood still or gone back.
fn next_run(memory: any Memory, started: Moment) -> u64 {
  from_clock = u64.wrap(started.micros()) % (1 << 63)  // A time before 1970 is negative.
  previous = memory.load(layout.run_at)
  is_takeover = memory.load(layout.magic_at) == layout.magic
  if is_takeover and previous >= from_clock { previous +% 1 } else { from_clock }
}

// Every call begins with this, since its offsets mean nothing in a later run's block.
inline fn Publisher.check_not_replaced(self) fails Refusal {
  if @memory.load(layout.run_at) != @run { fail :replaced }
}

inline fn Publisher.is_live(self, owner: Owner) -> Bool {
  owner.id.run == @run
    and @slots.get(owner.id.slot) is some(slot)
    and slot.state == owner.id.generation
    and slot.fingerprint == owner.fingerprint
    and slot.record == owner.record
}

// Publishes a new group, whose values all start at zero. If it doesn't fit, kept groups are dropped
// until it does. A group that can be cleared takes more room.
pub fn Publisher.declare(edit self, name: Str, fields: [Field], is_clearable: Bool = false) -> Group
    fails Refusal {
  spec before = (old @memory).now()

  claim if succeeds {
    @is_live(result.owner) and result.is_clearable == is_clearable
  }

  claim if succeeds and M.is_watched {
    not before.is_live(result.id.slot)
      and @memory.now().has(result.id)
      and @memory.now().is_live(result.id.slot)
      and @memory.now().describes(result.id.slot, name, fields, is_clearable)
      and every field in 0..protocol.with_bases(fields, is_clearable) {
        @memory.now().value(result.id.slot, field) == 0
      }
  }

  claim if succeeds and M.is_watched { before.shows_same_except(@memory.now(), result.id.slot) }

  // Any kept groups that it drops are the oldest.
  claim @still_keeps(old self, @kept_slots.size)

  @check_not_replaced()
  if description.find_unwritable(name, fields) is some(text) { fail :zero_byte(text) }
  if @names.has(name) { fail :name_in_use(name) }

  var fields_by_name = Map<Text, (Kind, Size)>()
  fields_by_name.reserve(fields.size)
  for index, field in fields {
    if fields_by_name.put(field.name, (field.kind, index)) is not none {
      fail :duplicate_field(field.name)
    }
  }

  encoded = description.encode(name, fields, is_clearable)
  cell_count = layout.cells_for(fields.size, is_clearable)
  size = layout.description_at(cell_count) + encoded.size
  record = @find_room(size)
  prove record % word_size == 0  // So each store to the record is aligned.
  spec earlier_slots = @slots
  needs_new_slot = @vacant_slots.is_empty()
  slot = @vacant_slots.pop() else @slots.size
  job: ProofOnly<Job> = proof_only(Job { before: @memory.now(), slot, start: record, size })
  proof if M.is_watched { start_job(job, @run, @slots, @space.end) }
  write_record(edit @memory, record, size, cell_count, encoded, job)

  slot_at = layout.slot_at(slot)
  generation = if needs_new_slot { 1 } else { next_generation(@slots[slot].state) }
  @memory.store(slot_at + layout.record_start_at, u64(record))
  @memory.store(slot_at + layout.record_size_at, u64(size))

  // A monitor finds the group from here on, or for a new slot, once the count includes it.
  @memory.store(slot_at + layout.state_at, generation)
  if needs_new_slot {
    @memory.store(layout.slot_count_at, count_word(slot + 1, @keep))
  }

  proof if M.is_watched {
    protocol.bytes_describe(@memory.now(), slot, encoded, name, fields, is_clearable)
  }

  fingerprint = xxh.xxh64(encoded)
  entry = Slot { state: generation, fingerprint, record, size, cell_count }
  if needs_new_slot { @slots.push(entry) } else { @slots[slot] = entry }
  @names.add(name)
  proof if M.is_watched {
    end_job(job, @memory.now(), @run, earlier_slots, @slots, @space.end)
    protocol.shows_same_adds_up(before, job.before, @memory.now(), slot)
  }

  id = GroupId { run: @run, slot, generation }
  Group { id, name, owner: Owner { id, fingerprint, record }, is_clearable, fields_by_name }
}

fn count_word(slots: Size, keep: Size) -> u64 {
  u64(slots) + if keep > 0 { layout.keeping_tag } else { 0 }
}

fn write_record<M: Memory>(
  edit memory: M,
  record: Size,
  size: Size,
  cell_count: Size,
  encoded: [u8],
  job: ProofOnly<Job>,
) {
  spec cells_end = record + 24 + 16 * cell_count

  proved require record % word_size == 0 and encoded.size % word_size == 0
  proved require job.start == record
    and job.size == size
    and record + size == cells_end + encoded.size
  proved require if M.is_watched { is_drafting(job, memory.now(), cell_count, record) }
  claim if M.is_watched {
    is_drafting(job, memory.now(), cell_count, cells_end) and memory.now().holds(cells_end, encoded)
  }

  memory.store(record + layout.own_size_at, u64(size))
  memory.store(record + layout.cell_count_at, u64(cell_count))
  memory.store(record + layout.sequence_at, 0)

  description_at = record + layout.description_at(cell_count)
  for at in record + layout.cells_at..description_at by word_size {
    invariant if M.is_watched { is_drafting(job, memory.now(), cell_count, at) }

    memory.store(at, 0)
  }

  for at in 0..encoded.size by word_size {
    invariant if M.is_watched {
      is_drafting(job, memory.now(), cell_count, cells_end)
        and every i in 0..at by 8 { memory.now().word(cells_end + i) == encoded.load_le64(i) }
    }

    memory.store(description_at + at, encoded.load_le64(at))
  }
}

// Withdraws a group and frees its name. Its handles are refused from now on. Its slot and its room
// are freed too, or if the publisher keeps retired groups, once it has been dropped.
pub fn Publisher.retire(edit self, group: Group) fails Refusal {
  spec before = (old @memory).now()

  claim fails :replaced or succeeds == (old self).is_live(group.owner)
  claim fails :replaced or not @is_live(group.owner)
  claim if succeeds { @has_retired(group.id) }
  claim every other: Owner {
    if (old self).is_live(other) and other != group.owner { @is_live(other) }
  }

  claim if succeeds and M.is_watched {
    before.has(group.id)
      and before.is_live(group.id.slot)
      and not @memory.now().is_live(group.id.slot)
      and before.shows_same_except(@memory.now(), group.id.slot)
  }

  // It's kept with its last values, and only the oldest is dropped, if there'd be one too many.
  claim if succeeds { @kept_slots.size == min(old @kept_slots.size + 1, @keep) }
  claim if succeeds and @keep > 0 {
    @kept_slots[@kept_slots.size - 1] == group.id.slot
      and @still_keeps(old self, @kept_slots.size - 1)
  }

  claim if succeeds and M.is_watched and @keep > 0 {
    @memory.now().has(group.id)
      and @memory.now().is_kept(group.id.slot)
      and every field in 0..before.cell_count(group.id.slot) {
        @memory.now().value(group.id.slot, field) == before.value(group.id.slot, field)
      }
  }

  claim if succeeds and M.is_watched and @keep == 0 { not @memory.now().is_occupied(group.id.slot) }

  @check_not_replaced()
  if not @is_live(group.owner) { fail :retired }

  if @keep == 0 {
    @vacate(group.id.slot)
  } else {
    if @kept_slots.size == @keep { @drop_oldest() }
    spec earlier = @memory.now()
    @mark_kept(group.id.slot)
    proof if M.is_watched {
      protocol.shows_same_adds_up(before, earlier, @memory.now(), group.id.slot)
    }
  }

  @names.swap_remove(group.name)
}
