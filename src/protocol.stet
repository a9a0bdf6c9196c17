// FORMAT.md's rules, as proofs use them. None of this is compiled.
//
// A publisher is proved to make only the stores that `Snapshot.allows`. A monitor is proved to read
// correctly from any history of such stores. The offsets are written out from FORMAT.md, and not
// taken from layout.stet, so that a slip there can't change both sides.
import ./description { Field, spells }
import ./layout { GroupId }

// The block between two stores.
pub spec data Snapshot {
  words: List<u64> = [],  // By their offsets in bytes, so only every eighth is used.

  // The rest isn't in the block, but follows from the stores so far.
  slots: Int = 0,  // The most that this run has had. A restart zeroes the block's own count first.
  last_at: Int = 0,  // Where the last store beyond the header went.
  changes: Int = 0,  // How many stores have changed what the block shows.
}

pub spec fn Snapshot.word(self, at: Int) -> Int {
  opaque

  claim 0 <= result < 1 << 64
  claim 0 <= at < @words.size or result == 0

  if 0 <= at < @words.size { @words[at] } else { 0 }
}

pub spec fn Snapshot.has_word(self, at: Int) -> Bool { 0 <= at <= @words.size - 8 and at % 8 == 0 }
pub spec fn Snapshot.is_started(self) -> Bool { @word(0) == 0x316b_6c62_7461_7473 }
pub spec fn Snapshot.run(self) -> Int { @word(16) }

pub spec fn Snapshot.count(self) -> Int { count_in(@word(24)) }

pub spec fn count_in(word: Int) -> Int {
  if 0x6b << 56 <= word < 0x6c << 56 { word - (0x6b << 56) } else { word }
}

pub spec fn Snapshot.state(self, slot: Int) -> Int { @word(32 + 24 * slot) }

pub spec fn Snapshot.generation(self, slot: Int) -> Int {
  if @state(slot) >= 1 << 63 { @state(slot) - (1 << 63) } else { @state(slot) }
}

pub spec fn Snapshot.record(self, slot: Int) -> Int { @word(40 + 24 * slot) }
pub spec fn Snapshot.record_size(self, slot: Int) -> Int { @word(48 + 24 * slot) }
pub spec fn Snapshot.cell_count(self, slot: Int) -> Int { @word(@record(slot) + 8) }
pub spec fn Snapshot.sequence(self, slot: Int) -> Int { @word(@record(slot) + 16) }

pub spec fn Snapshot.cell(self, slot: Int, field: Int) -> Int { @record(slot) + 24 + 16 * field }

pub spec fn Snapshot.is_occupied(self, slot: Int) -> Bool {
  0 <= slot < @slots and @generation(slot) % 2 == 1
}

pub spec fn Snapshot.is_kept(self, slot: Int) -> Bool {
  @is_occupied(slot) and @state(slot) >= 1 << 63
}

pub spec fn Snapshot.is_live(self, slot: Int) -> Bool {
  @is_occupied(slot) and @state(slot) < 1 << 63
}

// Whether this very group is live or kept.
pub spec fn Snapshot.has(self, id: GroupId) -> Bool {
  @is_started()
    and @run() == id.run
    and @is_occupied(id.slot)
    and @generation(id.slot) == id.generation
}

// What the block shows for a field: its value, or its backup while several values are changing.
pub spec fn Snapshot.value(self, slot: Int, field: Int) -> Int {
  @word(@cell(slot, field) + if @sequence(slot) % 2 == 1 { 8 } else { 0 })
}

pub spec fn Snapshot.has_values(self, slot: Int, values: [u64]) -> Bool {
  every field, value in values { @value(slot, field) == value }
}

// Whether a slot shows the same live group with the same values in both, or has none in either.
pub spec fn Snapshot.shows_same_in(self, other: Snapshot, slot: Int) -> Bool {
  if not @is_live(slot) { return not other.is_live(slot) }
  other.is_live(slot)
    and other.run() == @run()
    and other.generation(slot) == @generation(slot)
    and other.record(slot) == @record(slot)
    and other.cell_count(slot) == @cell_count(slot)
    and every field in 0..@cell_count(slot) { other.value(slot, field) == @value(slot, field) }
}

pub spec fn Snapshot.shows_same(self, other: Snapshot) -> Bool {
  opaque

  every slot in 0..max(@slots, other.slots) { @shows_same_in(other, slot) }
}

pub spec fn Snapshot.shows_same_except(self, other: Snapshot, changed: Int) -> Bool {
  opaque

  every slot in 0..max(@slots, other.slots) { slot == changed or @shows_same_in(other, slot) }
}

pub proof fn shows_same_adds_up(first: Snapshot, second: Snapshot, third: Snapshot, changed: Int) {
  require first.shows_same(second)
  claim first.shows_same_in(second, changed)
  claim if second.shows_same(third) { first.shows_same(third) }
  claim if second.shows_same_except(third, changed) { first.shows_same_except(third, changed) }
}

// Whether these bytes are at this offset.
pub spec fn Snapshot.holds(self, at: Int, bytes: [u8]) -> Bool {
  every i in 0..bytes.size - 7 by 8 { @word(at + i) == bytes.load_le64(i) }
}

// Whether a slot's record has this name and these fields, and their bases if it can be cleared.
pub spec fn Snapshot.describes(
  self,
  slot: Int,
  name: [u8],
  fields: [Field],
  is_clearable: Bool,
) -> Bool {
  opaque

  any bytes: List<u8> {
    @has_description(slot, bytes)
      and @cell_count(slot) == with_bases(fields, is_clearable)
      and spells(bytes, name, fields, is_clearable)
  }
}

// How many cells these fields take. To the rest of the protocol, a base is a field like any other,
// and clearing is an update of the bases.
pub spec fn with_bases(fields: [Field], is_clearable: Bool) -> Int {
  if is_clearable { 2 * fields.size } else { fields.size }
}

pub spec fn Snapshot.has_description(self, slot: Int, bytes: [u8]) -> Bool {
  @record(slot) >= 32
    and bytes.size % 8 == 0
    and @description_at(slot) + bytes.size == @record(slot) + @record_size(slot)
    and @holds(@description_at(slot), bytes)
}

pub proof fn bytes_describe(
  now: Snapshot,
  slot: Int,
  bytes: [u8],
  name: [u8],
  fields: [Field],
  is_clearable: Bool,
) {
  require now.has_description(slot, bytes),
    now.cell_count(slot) == with_bases(fields, is_clearable),
    spells(bytes, name, fields, is_clearable)
  require bytes.size <= 1 << 48
  claim now.describes(slot, name, fields, is_clearable)
}

pub spec fn Snapshot.after(self, at: Int, word: u64) -> Snapshot {
  opaque

  claim result.words.size == @words.size
  claim if 0 <= at < @words.size { result.words == @words.with_item_at(at, word) }
  claim result.slots
    == if at == 16 { 0 } else if at == 24 { max(@slots, count_in(word)) } else { @slots }
  claim result.last_at == if at < 32 { @last_at } else { at }
  claim result.changes == @changes + if @shows_same(result) { 0 } else { 1 }

  next = Snapshot {
    words: if 0 <= at < @words.size { @words.with_item_at(at, word) } else { @words },
    slots: if at == 16 { 0 } else if at == 24 { max(@slots, count_in(word)) } else { @slots },
    last_at: if at < 32 { @last_at } else { at },
  }

  Snapshot { ..next, changes: @changes + if @shows_same(next) { 0 } else { 1 } }
}

pub proof fn a_store_changes_one_word(before: Snapshot, at: Int, word: u64, other: Int) {
  require 0 <= at < before.words.size

  about before.after(at, word).word(other)
  claim before.after(at, word).word(other)
    == if other == at { Int(word) } else { before.word(other) }
}

// Whether a publisher may make this store next.
pub spec fn Snapshot.allows(self, at: Int, word: u64) -> Bool {
  opaque

  claim if result { @has_word(at) }

  if not @has_word(at) { return false }
  if at == 0 { return word == 0x316b_6c62_7461_7473 }
  if at == 16 {
    return @word(24) == 0 and (goes_up(@run(), word) or not @is_started())
  }

  at < 32 or every slot in 0..@slots { @slot_allows(slot, at, word) }
}

pub spec fn Snapshot.slot_allows(self, slot: Int, at: Int, word: u64) -> Bool {
  (at != 32 + 24 * slot or @may_take_state(slot, word))
    and (not @is_occupied(slot) or @group_allows(slot, at, word))
}

// A slot goes on to its next generation, or its live group becomes a kept one.
pub spec fn Snapshot.may_take_state(self, slot: Int, state: Int) -> Bool {
  if state < 1 << 63 { return state == @generation(slot) + 1 }
  @is_live(slot) and state == @state(slot) + (1 << 63)
}

pub spec fn Snapshot.group_allows(self, slot: Int, at: Int, word: u64) -> Bool {
  // A group never moves, and once it's kept it's never updated.
  if at == 40 + 24 * slot or at == 48 + 24 * slot { return false }
  if @is_kept(slot) and (at == @record(slot) + 16 or @is_in_cells(slot, at)) { return false }
  if at == @record(slot) + 16 { return goes_up(@sequence(slot), word) }

  // Only one value may change under an even sequence number, and no backup under an odd one.
  if @has_just_changed(slot) { return false }
  if @is_in_cells(slot, at) { return @sequence(slot) % 2 == 0 or @is_value(slot, at) }

  // Nothing else in its record ever changes.
  at < @record(slot) or at >= max(@record(slot) + @record_size(slot), @description_at(slot))
}

// Whether the last store changed one of this group's values on its own, for monitors to see.
pub spec fn Snapshot.has_just_changed(self, slot: Int) -> Bool {
  @sequence(slot) % 2 == 0 and @is_value(slot, @last_at)
}

pub spec fn Snapshot.description_at(self, slot: Int) -> Int { @cell(slot, @cell_count(slot)) }

pub spec fn Snapshot.is_in_cells(self, slot: Int, at: Int) -> Bool {
  @cell(slot, 0) <= at < @description_at(slot)
}

pub spec fn Snapshot.is_value(self, slot: Int, at: Int) -> Bool {
  @is_in_cells(slot, at) and (at - @cell(slot, 0)) % 16 == 0
}

// A number may wrap at the very top of its range, which `History.never_wraps` rules out.
spec fn goes_up(from: Int, to: Int) -> Bool { to > from or is_at_top(from) }
spec fn is_at_top(number: Int) -> Bool { number >= (1 << 64) - 2 }

// Every snapshot of a block, oldest first. It may span restarts, and stop after any store.
pub spec data History { snapshots: List<Snapshot> = [] }

// It starts with any words at all, and each store since was allowed.
pub spec fn History.is_lawful(self) -> Bool {
  opaque

  @snapshots.size > 0
    and @snapshots[0].count() <= @snapshots[0].slots
    and every time in 1..@snapshots.size { @snapshots[time - 1].may_become(@snapshots[time]) }
}

pub spec fn Snapshot.may_become(self, next: Snapshot) -> Bool {
  any at: Int, word: u64 { @allows(at, word) and next == @after(at, word) }
}

// No run or sequence number has come within 2 of 2^64.
pub spec fn History.never_wraps(self) -> Bool {
  opaque

  every snapshot in @snapshots { snapshot.is_below_top() }
}

spec fn Snapshot.is_below_top(self) -> Bool {
  (not @is_started() or not is_at_top(@run()))
    and every slot in 0..@slots { not @is_occupied(slot) or not is_at_top(@sequence(slot)) }
}

pub spec fn History.at(self, time: Int) -> Snapshot {
  if 0 <= time < @snapshots.size { @snapshots[time] } else { Snapshot {} }
}

// Whether a group was in the block with this name and these fields.
pub spec fn History.has_declared(
  self,
  id: GroupId,
  name: [u8],
  fields: [Field],
  is_clearable: Bool,
) -> Bool {
  opaque

  any time in 0..@snapshots.size {
    @at(time).has(id) and @at(time).describes(id.slot, name, fields, is_clearable)
  }
}

// Whether a group had all of these values at once, at some time in a range.
pub spec fn History.has_shown(self, id: GroupId, values: [u64], from: Int, to: Int) -> Bool {
  any time in from..=to { @at(time).has(id) and @at(time).has_values(id.slot, values) }
}

// Whether a group was kept, with these values.
pub spec fn History.has_kept(self, id: GroupId, values: [u64]) -> Bool {
  opaque

  any time in 0..@snapshots.size {
    @at(time).has(id) and @at(time).is_kept(id.slot) and @at(time).has_values(id.slot, values)
  }
}

pub spec fn History.latest(self) -> Snapshot { @at(@snapshots.size - 1) }

// Whether the two have the same record for a slot, with the same description.
pub spec fn Snapshot.has_same_record(self, other: Snapshot, slot: Int) -> Bool {
  other.record(slot) == @record(slot)
    and other.record_size(slot) == @record_size(slot)
    and (@record(slot) < 32
      or (other.cell_count(slot) == @cell_count(slot)
        and every at in @description_at(slot)..@record(slot) + @record_size(slot) {
          other.word(at) == @word(at)
        }))
}

// What a later snapshot of the same group has to look like.
pub spec fn Snapshot.group_leads_to(self, later: Snapshot, slot: Int) -> Bool {
  if not @has_same_record(later, slot) or later.state(slot) < @state(slot) { return false }
  if @record(slot) < 32 { return true }
  if later.sequence(slot) != @sequence(slot) { return later.sequence(slot) > @sequence(slot) }

  // Under one sequence number, at most one value changes, and that's the last store.
  (not @has_just_changed(slot) or later.last_at == @last_at)
    and every field in 0..@cell_count(slot) {
      later.value(slot, field) == @value(slot, field)
        or (later.has_just_changed(slot)
          and not @has_just_changed(slot)
          and later.last_at == @cell(slot, field))
    }
}

// What any later snapshot has to look like, as far as one slot goes.
pub spec fn Snapshot.leads_to(self, later: Snapshot, slot: Int) -> Bool {
  if not @is_started() { return true }
  if not later.is_started() or later.run() < @run() { return false }
  if later.run() > @run() { return true }
  if later.slots < @slots { return false }
  if not 0 <= slot < @slots { return true }
  if later.generation(slot) != @generation(slot) {
    return later.generation(slot) > @generation(slot)
  }

  not @is_occupied(slot) or @group_leads_to(later, slot)
}

pub proof fn later_snapshots_follow(history: History, time: Int, later: Int, slot: Int) {
  require history.is_lawful(), history.never_wraps(), 0 <= time <= later < history.snapshots.size
  decreases later - time
  claim history.at(time).leads_to(history.at(later), slot)

  if time < later {
    later_snapshots_follow(history, time, later - 1, slot)
    (first, before, next) = (history.at(time), history.at(later - 1), history.at(later))
    prove before.may_become(next) and before.is_below_top()
    prove every at: Int, word: u64 {
      if before.allows(at, word) and next == before.after(at, word) { first.leads_to(next, slot) }
    } by {
      one_more_store(first, before, at, word, slot)
    }
  }
}

proof fn one_more_store(first: Snapshot, before: Snapshot, at: Int, word: u64, slot: Int) {
  require first.leads_to(before, slot), before.allows(at, word), before.is_below_top()
  claim first.leads_to(before.after(at, word), slot)
}

pub proof fn count_is_within_slots(history: History, time: Int) {
  require history.is_lawful(), 0 <= time < history.snapshots.size
  decreases time
  claim history.at(time).count() <= history.at(time).slots

  if time > 0 { count_is_within_slots(history, time - 1) }
}

// A live or kept group never moves, and its description never changes.
pub proof fn a_live_group_never_moves(history: History, id: GroupId, time: Int, other_time: Int) {
  require history.is_lawful(), history.never_wraps()
  require history.at(time).has(id), history.at(other_time).has(id)
  claim history.at(time).has_same_record(history.at(other_time), id.slot)

  later_snapshots_follow(history, min(time, other_time), max(time, other_time), id.slot)
}

// Once a group is kept, it's never live again and its values never change. So they're its last.
pub proof fn a_kept_group_never_changes(history: History, id: GroupId, time: Int, later: Int) {
  require history.is_lawful(), history.never_wraps(), time <= later
  require history.at(time).has(id), history.at(time).is_kept(id.slot), history.at(later).has(id)
  require history.at(time).record(id.slot) >= 32
  decreases later - time
  claim history.at(later).is_kept(id.slot)
  claim every field in 0..history.at(time).cell_count(id.slot) {
    history.at(later).value(id.slot, field) == history.at(time).value(id.slot, field)
  }

  if time < later {
    an_id_is_never_reused(history, id, time, later - 1, later)
    a_kept_group_never_changes(history, id, time, later - 1)
    a_live_group_never_moves(history, id, time, later - 1)
    (before, next) = (history.at(later - 1), history.at(later))
    prove before.may_become(next)
    prove every at: Int, word: u64 {
      if before.allows(at, word) and next == before.after(at, word) {
        next.is_kept(id.slot) and every field in 0..before.cell_count(id.slot) {
          next.value(id.slot, field) == before.value(id.slot, field)
        }
      }
    }
  }
}

// Once a group has gone, its id never comes back, even if its slot is reused or the server
// restarts.
pub proof fn an_id_is_never_reused(
  history: History,
  id: GroupId,
  first: Int,
  time: Int,
  last: Int,
) {
  require history.is_lawful(), history.never_wraps(), first <= time <= last
  require history.at(first).has(id), history.at(last).has(id)
  claim history.at(time).has(id)

  later_snapshots_follow(history, first, time, id.slot)
  later_snapshots_follow(history, time, last, id.slot)
}

// An id only ever stands for one name and one list of fields, which all have bases or don't.
pub proof fn an_id_has_one_description(
  history: History,
  id: GroupId,
  name: [u8],
  fields: [Field],
  is_clearable: Bool,
  other_name: [u8],
  other_fields: [Field],
  is_other_clearable: Bool,
) {
  require history.is_lawful(), history.never_wraps()
  require history.has_declared(id, name, fields, is_clearable),
    history.has_declared(id, other_name, other_fields, is_other_clearable)
  claim name == other_name
    and fields == other_fields
    and (is_clearable == is_other_clearable or fields.size == 0)

  prove every time in 0..history.snapshots.size {
    every other_time in 0..history.snapshots.size {
      (now, other) = (history.at(time), history.at(other_time))
      if now.has(id)
          and now.describes(id.slot, name, fields, is_clearable)
          and other.has(id)
          and other.describes(id.slot, other_name, other_fields, is_other_clearable) {
        name == other_name
          and fields == other_fields
          and (is_clearable == is_other_clearable or fields.size == 0)
      }
    }
  } by {
    if history.at(time).has(id) and history.at(other_time).has(id) {
      a_live_group_never_moves(history, id, time, other_time)
      same_description(
        history.at(time),
        history.at(other_time),
        id.slot,
        name,
        fields,
        is_clearable,
        other_name,
        other_fields,
        is_other_clearable,
      )
    }
  }
}

proof fn same_description(
  now: Snapshot,
  other: Snapshot,
  slot: Int,
  name: [u8],
  fields: [Field],
  is_clearable: Bool,
  other_name: [u8],
  other_fields: [Field],
  is_other_clearable: Bool,
) {
  require now.has_same_record(other, slot)
  claim if now.describes(slot, name, fields, is_clearable)
      and other.describes(slot, other_name, other_fields, is_other_clearable) {
    name == other_name
      and fields == other_fields
      and (is_clearable == is_other_clearable or fields.size == 0)
  }

  prove every a: List<u8>, b: List<u8> {
    if now.has_description(slot, a)
        and other.has_description(slot, b)
        and spells(a, name, fields, is_clearable)
        and spells(b, other_name, other_fields, is_other_clearable)
        and with_bases(fields, is_clearable) == with_bases(other_fields, is_other_clearable) {
      name == other_name
        and fields == other_fields
        and (is_clearable == is_other_clearable or fields.size == 0)
    }
  } by {
    same_bytes(a, b)
    description.bytes_spell_one_description(
      a, name, fields, is_clearable, other_name, other_fields, is_other_clearable,
    )
  }
}

proof fn same_bytes(a: [u8], b: [u8]) {
  require a.size == b.size, a.size % 8 == 0
  require every at in 0..a.size - 7 by 8 { a.load_le64(at) == b.load_le64(at) }
  claim a == b
}
