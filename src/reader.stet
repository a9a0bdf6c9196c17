// Reads a block a word at a time, while the server may be changing it.
//
// Anything that's loaded may be left over from one group or half written for the next. So each read
// ends by checking that the numbers which guard it haven't moved, and only then is it believed.
// Until then it's treated as hostile, and so is checked before it's used as an offset.
import ./description { Description }
import ./layout { GroupId, word_size }
import ./protocol { History, Snapshot }
import ./view { View, look_back, time_only_moves_on }

// Why nothing in a block can be read.
pub type Unreadable = not_a_block | truncated | bad_slot_count

Unreadable is Shown {
  fn text(self) -> Text {
    match self {
      :not_a_block => "this isn't a statistics block, or its server hasn't started it yet"
      :truncated => "the statistics block is shorter than its header says"
      :bad_slot_count => "the statistics block's directory is longer than the block"
    }
  }
}

pub data Header { run: u64, slot_count: Size, is_keeping: Bool = false }

// The room that a group takes in the block.
pub data Record { start: Size, size: Size, cell_count: Size }
  where layout.description_at(cell_count) < size,
    start % word_size == 0,
    size % word_size == 0,
    start >= layout.header_size

pub fn Record.fits_in(self, block_size: Size) -> Bool { @start + @size <= block_size }
pub fn Record.description_size(self) -> Size { @size - layout.description_at(@cell_count) }

// Whether this is where a snapshot has a slot's record.
pub spec fn Record.is_of(self, now: Snapshot, slot: Int) -> Bool {
  @start == now.record(slot)
    and @size == now.record_size(slot)
    and @cell_count == now.cell_count(slot)
}

// Whether this is a group's record for as long as that's there.
pub spec fn Record.belongs_to(self, history: History, id: GroupId) -> Bool {
  every time in 0..history.snapshots.size {
    not history.at(time).has(id) or @is_of(history.at(time), id.slot)
  }
}

// Every load goes through here, so that proofs can follow it.
inline fn fetch<E>(at: Int, load: fn(Int) -> u64 fails E, edit view: ProofOnly<View>) -> u64
    fails E {
  will_load(at)
  word = load(at)
  view = proof_only(view.after_load(at, word))
  word
}

// Claims can't ask about the calls of a closure, so they ask about this.
inline fn will_load(_at: Int) {}

pub fn read_header<E>(
  block_size: Size,
  load: fn(Int) -> u64 fails E,
  edit view: ProofOnly<View>,
) -> Header fails Unreadable | E {
  claim if succeeds { layout.slot_at(result.slot_count) <= block_size }
  claim view.follows(old view)
  claim if succeeds and view.is_sound() { view.has_counted(result.run, result.slot_count) }

  if block_size < layout.header_size or fetch(layout.magic_at, load, edit view) != layout.magic {
    fail Unreadable.not_a_block
  }

  // The run comes first, so that the count can't be from an earlier one.
  spec at_magic = view
  run = read_run(load, edit view)
  spec at_run = view
  if fetch(layout.block_size_at, load, edit view) > u64(block_size) { fail Unreadable.truncated }
  count_word = fetch(layout.slot_count_at, load, edit view)
  is_tagged = count_word >> 56 == layout.keeping_tag >> 56
  slot_count = if is_tagged { count_word - layout.keeping_tag } else { count_word }
  if slot_count > u64((block_size - layout.header_size) / layout.slot_size) {
    fail Unreadable.bad_slot_count
  }

  proof {
    time_only_moves_on(at_magic, at_run, 0)
    time_only_moves_on(at_run, view, 0)
  }

  // The tag could be a later run's.
  spec at_count = view
  is_keeping = is_tagged and read_run(load, edit view) == run
  proof time_only_moves_on(at_count, view, 0)
  Header { run, slot_count: Int(slot_count), is_keeping }
}

pub inline fn read_run<E>(load: fn(Int) -> u64 fails E, edit view: ProofOnly<View>) -> u64 fails E {
  fetch(layout.run_at, load, edit view)
}

pub inline fn read_state<E>(
  slot: Size,
  load: fn(Int) -> u64 fails E,
  edit view: ProofOnly<View>,
) -> u64 fails E {
  fetch(layout.slot_at(slot) + layout.state_at, load, edit view)
}

// Whether a group is still live or kept.
//
// If this is true, all that was loaded since the generation was first seen belongs to that group.
// The run comes last, because a restarted server gives out the same generations again.
pub inline fn is_still_there<E>(
  id: GroupId,
  load: fn(Int) -> u64 fails E,
  edit view: ProofOnly<View>,
) -> Bool fails E {
  claim view.follows(old view)
  claim if succeeds
      and result
      and view.is_sound()
      and (old view).has_reached(id)
      and layout.is_occupied(id.generation) {
    (old view).now().has(id)
  }

  if layout.generation_in(read_state(id.slot, load, edit view)) != id.generation { return false }
  spec at_generation = view
  run = read_run(load, edit view)
  proof {
    time_only_moves_on(old view, at_generation, id.slot)
    time_only_moves_on(at_generation, view, id.slot)
  }

  run == id.run
}

// Returns none if the group's slot doesn't lead to a possible record.
pub fn find_record<E>(
  id: GroupId,
  block_size: Size,
  load: fn(Int) -> u64 fails E,
  edit view: ProofOnly<View>,
) -> Record? fails E {
  claim if succeeds and result is some(record) { record.fits_in(block_size) }
  claim view.follows(old view)
  claim if succeeds and result is some(record) and view.is_within(old view, id) {
    record.is_of(view.now(), id.slot)
  }

  slot_at = layout.slot_at(id.slot)
  start = try Size.of(fetch(slot_at + layout.record_start_at, load, edit view))
  size = try Size.of(fetch(slot_at + layout.record_size_at, load, edit view))
  if start % word_size != 0 or size % word_size != 0 or start < layout.header_size { return none }
  if size <= layout.cells_at or size > block_size - start { return none }
  if fetch(start + layout.own_size_at, load, edit view) != u64(size) { return none }

  cell_count = try Size.of(fetch(start + layout.cell_count_at, load, edit view))
  if layout.description_at(cell_count) >= size { return none }
  Record { start, size, cell_count }
}

// Returns the description, and the bytes that it was decoded from.
pub fn read_description<E>(
  id: GroupId,
  record: Record,
  load: fn(Int) -> u64 fails E,
  edit view: ProofOnly<View>,
) -> (Description, List<u8>)? fails E {
  spec is_its_record = record.is_of((old view).now(), id.slot)

  claim view.follows(old view)
  claim if succeeds and result is some((_, encoded)) { encoded.size == record.description_size() }
  claim if succeeds
      and result is some((found, _))
      and view.is_within(old view, id)
      and is_its_record {
    view.now().describes(id.slot, found.name, found.fields, found.is_clearable)
  }

  offset = layout.description_at(record.cell_count)
  var bytes = List.filled(record.description_size(), u8(0))
  for at in 0..bytes.size by word_size {
    invariant view.follows(old view)
    invariant if view.is_within(old view, id) and is_its_record {
      every i in 0..at by 8 {
        (old view).now().word(record.start + offset + i) == bytes.load_le64(i)
      }
    }

    spec earlier = view
    spec loaded = bytes
    word = fetch(record.start + offset + at, load, edit view)
    bytes.store_le64(at, word)
    prove every i in 0..at by 8 { bytes.load_le64(i) == loaded.load_le64(i) }
    proof if view.is_within(old view, id) and is_its_record {
      look_back(old view, earlier, id)
      prove (old view).now().word(record.start + offset + at) == word
      prove every i in 0..at by 8 {
        (old view).now().word(record.start + offset + i) == bytes.load_le64(i)
      }

      prove at % 8 == 0
    }
  }

  found = try description.decode(bytes, record.cell_count)

  // The block holds these very bytes, so what they decode to is the group's description.
  proof if view.is_within(old view, id) and is_its_record {
    protocol.bytes_describe(
      view.now(),
      id.slot,
      bytes,
      found.name,
      found.fields,
      found.is_clearable,
    )
  }

  (found, bytes)
}

// Whether a slot still leads to this record, with this description. In an undamaged block, it does
// for as long as its group is there. But a wrong state can give an old record a later group's id.
pub inline fn has_record<E>(
  slot: Size,
  record: Record,
  encoded: [u8],
  load: fn(Int) -> u64 fails E,
  edit view: ProofOnly<View>,
) -> Bool fails E {
  require encoded.size == record.description_size()
  claim view.follows(old view)

  slot_at = layout.slot_at(slot)
  is_in_place = fetch(slot_at + layout.record_start_at, load, edit view) == u64(record.start)
    and fetch(slot_at + layout.record_size_at, load, edit view) == u64(record.size)
    and fetch(record.start + layout.cell_count_at, load, edit view) == u64(record.cell_count)
  if not is_in_place { return false }

  description_at = record.start + layout.description_at(record.cell_count)
  for at in 0..encoded.size by word_size {
    invariant view.follows(old view)

    if fetch(description_at + at, load, edit view) != encoded.load_le64(at) { return false }
  }

  true
}

// Fills `words` from the group's last completed update, or returns false if it can't be sure of
// that.
pub inline fn read_values<E>(
  id: GroupId,
  record: Record,
  encoded: [u8],
  edit words: [u64],
  load: fn(Int) -> u64 fails E,
  edit view: ProofOnly<View>,
) -> Bool fails E {
  spec is_known = (old view).has_reached(id)
    and layout.is_occupied(id.generation)
    and record.belongs_to((old view).history, id)

  require words.size == record.cell_count, encoded.size == record.description_size()
  claim view.follows(old view)
  claim if succeeds and result and view.is_sound() and is_known {
    view.history.has_shown(id, words, (old view).time, view.time)
  }

  sequence = fetch(record.start + layout.sequence_at, load, edit view)
  spec first = view
  stable_half = if layout.is_mid_update(sequence) { layout.backup_at } else { layout.value_at }
  for cell in 0..words.size {
    invariant view.follows(first)
    invariant if is_known and view.is_undisturbed(first, id) {
      are_from_one_moment(words[..cell], first.now(), view.now(), id.slot)
    }

    spec earlier = view
    spec done = words[..cell]
    words[cell] = fetch(record.start + layout.cell_at(cell) + stable_half, load, edit view)
    proof if is_known and view.is_undisturbed(first, id) {
      look_back(first, view, id)
      one_more_value(done, words[cell], first.now(), earlier.now(), view.now(), id.slot)
    }
  }

  spec last = view
  if fetch(record.start + layout.sequence_at, load, edit view) != sequence { return false }
  spec checked = view

  // This comes after the values, since a group may have moved in just before they were loaded.
  if not has_record(id.slot, record, encoded, load, edit view) { return false }
  spec compared = view
  is_there = is_still_there(id, load, edit view)
  proof if is_there and is_known and view.is_sound() {
    look_back(old view, first, id)
    look_back(first, last, id)
    look_back(last, checked, id)
    look_back(checked, compared, id)
    prove record.is_of(first.now(), id.slot)
    prove first.now().has_values(id.slot, words) or last.now().has_values(id.slot, words)
  }

  is_there
}

// The values are the first snapshot's, or else one has changed since, and they're the latest's.
spec fn are_from_one_moment(values: [u64], first: Snapshot, now: Snapshot, slot: Int) -> Bool {
  first.has_values(slot, values) or (now.has_just_changed(slot) and now.has_values(slot, values))
}

proof fn one_more_value(
  values: [u64],
  value: u64,
  first: Snapshot,
  earlier: Snapshot,
  now: Snapshot,
  slot: Int,
) {
  require first.group_leads_to(earlier, slot),
    earlier.group_leads_to(now, slot),
    first.group_leads_to(now, slot)
  require first.record(slot) >= 32,
    now.sequence(slot) == first.sequence(slot),
    values.size < first.cell_count(slot)
  require are_from_one_moment(values, first, earlier, slot), value == now.value(slot, values.size)
  claim are_from_one_moment(values + [value], first, now, slot)
}

// What a group shows from when it's kept are the values that it was kept with.
pub proof fn kept_values_are_last(id: GroupId, values: [u64], start: View, end: View) {
  require end.is_sound(), end.follows(start), start.has_reached(id)
  require not start.now().has(id) or start.now().is_kept(id.slot)
  require end.history.has_shown(id, values, start.time, end.time)
  claim end.history.has_kept(id, values)

  prove every time in start.time..=end.time {
    if end.history.at(time).has(id) { end.history.at(time).is_kept(id.slot) }
  } by {
    protocol.later_snapshots_follow(end.history, start.time, time, id.slot)
  }
}

pub proof fn record_stays(record: Record, view: View, id: GroupId) {
  require view.is_sound(), view.now().has(id), record.is_of(view.now(), id.slot)
  claim record.belongs_to(view.history, id)

  prove every time in 0..view.history.snapshots.size {
    if view.history.at(time).has(id) { record.is_of(view.history.at(time), id.slot) }
  } by {
    protocol.a_live_group_never_moves(view.history, id, view.time, time)
  }
}
