// What a monitor remembers of each group, and how it learns and forgets one.
part of monitor

// A group's place and description can't change while it's live, so they're only decoded once. Each
// reading compares them with the block, in case it was damage that gave them this id.
type Known {
  id: GroupId,
  record: Record,
  description: Description,
  encoded: List<u8>,
  stage: Stage = :unread,

  // The last reading that was delivered. It's dropped with the group, so a difference never spans
  // two owners of a slot.
  words: List<u64>,
}
  where words.size == record.cell_count,
    description.cell_count() == record.cell_count,
    encoded.size == record.description_size()

// What the caller has last been told of a group. An event that it fails to take changes nothing.
type Stage =
  | unread
  | live(Stamp)
  | final(Stamp)  // It has had its final reading, and the report of its retirement is still due.
  // Its retirement has been reported. While it's kept, it stays known, so that it isn't read again
  // and a later group can be told from it.
  | ended

// When a reading was given. The time can't tell polls apart, since the caller's clock may stand
// still.
data Stamp { poll_number: u64, time: MonotonicTime }

// When the group was last read, unless that hasn't happened or the caller has been told it's gone.
inline fn Stage.read_at(self) -> MonotonicTime? {
  match self {
    :live(stamp) | :final(stamp) => stamp.time
    :unread | :ended => none
  }
}

inline fn Stage.was_read_live_in(self, poll: Poll) -> Bool {
  self is :live(stamp) and stamp.poll_number == poll.stamp.poll_number
}

// The ledger keeps this fact too, and its Tally says why.
inline fn Stage.has_had_final(self) -> Bool { self is :final(_) | :ended }

inline fn Monitor.knows(self, id: GroupId, block_size: Size) -> Bool {
  @groups[id.slot] is some(known) and known.id == id and known.record.fits_in(block_size)
}

// Makes a group its slot's known one, in place of the last, unless it's that already.
inline fn Monitor.learn<E>(
  edit self,
  poll: Poll,
  id: GroupId,
  load: Load<E>,
  visit: Visit<E>,
) -> Outcome fails E {
  proved require @may_learn(poll, id)
  claim before reader.will_load(at) { poll.has_word(at) }
  claim if succeeds and result is :done { @knows(id, poll.block_size) }

  if @knows(id, poll.block_size) and @groups[id.slot] is some(known) {
    if reader.has_record(id.slot, known.record, known.encoded, load, edit @view) { return :done }

    // It may be the record that's damaged, so the known group stays until another has been found.
    return @learn_anew(poll, id, paid: known.record.size, load, visit)
  }

  @forget(id.slot, visit)
  @learn_anew(poll, id, paid: 0, load, visit)
}

// Reads a group's place and description. `paid` is how much of the allowance its slot has had.
fn Monitor.learn_anew<E>(
  edit self,
  poll: Poll,
  id: GroupId,
  paid: Size,
  load: Load<E>,
  visit: Visit<E>,
) -> Outcome fails E {
  proved require @may_learn(poll, id)
  claim before reader.will_load(at) { poll.has_word(at) }
  claim if succeeds and result is :done { @knows(id, poll.block_size) }

  var found: Known? = none
  if reader.find_record(id, poll.block_size, load, edit @view) is some(record) {
    cost = max(record.size - paid, 0)
    if cost > @allowance { return :postponed }
    @allowance -= cost
    found = describe(id, record, load, edit @view)
  }

  if not reader.is_still_there(id, load, edit @view) { return :interrupted }
  known = found else return :damaged
  proof all_stay_right(@groups, old @view, @view)  // Those loads have moved the view on.
  outcome = @remember(poll, known, load, visit)

  // These keep the proof short, since each user's closures have it searched for again.
  proof {
    prove if @view.is_sound() { are_right(@groups, @view) }
    prove are_names_of(@slots_by_name, @groups)
  }

  outcome
}

fn describe<E>(id: GroupId, record: Record, load: Load<E>, edit view: ProofOnly<View>) -> Known?
    fails E {
  claim view.follows(old view)
  claim if succeeds and result is some(known) {
    known.id == id and known.record == record and known.stage is :unread
  }

  claim if succeeds
      and result is some(known)
      and view.is_within(old view, id)
      and record.is_of((old view).now(), id.slot) {
    known.is_right(view)
  }

  (description, encoded) = try reader.read_description(id, record, load, edit view)
  known = Known { id, record, description, encoded, words: List.filled(record.cell_count, u64(0)) }
  proof if view.is_within(old view, id) and record.is_of((old view).now(), id.slot) {
    reader.record_stays(record, view, id)
  }

  known
}

// Gives a group its slot and its name. That's postponed if the end of the name's last owner is.
fn Monitor.remember<E>(
  edit self,
  poll: Poll,
  take known: Known,
  load: Load<E>,
  visit: Visit<E>,
) -> Outcome fails E {
  proved require known.id.slot < @groups.size
  proved require if @view.is_sound() { known.is_right(@view) }
  claim before reader.will_load(at) { poll.has_word(at) }
  claim if @view.is_sound() { are_right(@groups, @view) }
  claim are_names_of(@slots_by_name, @groups)
  claim if succeeds and result is :done { identical(@groups.get(known.id.slot), some(some(known))) }

  // A live group that was seen with this name earlier has been retired, unless this one is kept or
  // the block is damaged. Nothing then says which of the two is right, so both are read.
  if @slots_by_name.get(known.description.name) is some(slot) {
    if @end_if_retired(poll, slot, load, visit) is :postponed { return :postponed }
  }

  // Any group that's still known here was a false one, with the same id.
  @forget(known.id.slot, visit)
  if not @slots_by_name.has(known.description.name) {
    @slots_by_name[known.description.name] = known.id.slot
  }

  @groups[known.id.slot] = known
  :done
}

// Tells the caller that a slot's group has ended, if it has been read, and frees its name. Doing so
// again does nothing.
fn Monitor.report_retired<E>(edit self, slot: Size, visit: Visit<E>) fails E {
  proved require slot < @groups.size
  claim identical(@view, old @view)

  edit known = @groups[slot] else return
  if known.stage.read_at() is not none { visit(:retired(known.id, known.description.name)) }
  known.stage = :ended
  if @slots_by_name.get(known.description.name) == slot {
    @slots_by_name.swap_remove(known.description.name)
  }
}

fn Monitor.forget<E>(edit self, slot: Size, visit: Visit<E>) fails E {
  proved require slot < @groups.size
  claim identical(@view, old @view)
  claim if succeeds { @groups.get(slot) is some(none) }

  @report_retired(slot, visit)
  @groups[slot] = none
}

// The rest is only for proofs.

// Whether a group has been seen in one of the slots that a poll counted.
spec fn Monitor.may_learn(self, poll: Poll, id: GroupId) -> Bool {
  id.slot < poll.slot_count <= @groups.size
    and layout.is_occupied(id.generation)
    and (not @view.is_sound() or @view.has_reached(id))
}

// Whether all that's remembered of a group is true of that very group.
spec fn Known.is_right(self, view: View) -> Bool {
  opaque

  layout.is_occupied(@id.generation)
    and (not view.is_sound() or view.has_reached(@id))
    and @record.belongs_to(view.history, @id)
    and view.history.has_declared(
      @id, @description.name, @description.fields, @description.is_clearable,
    )
    and (@stage.read_at() is none or view.history.has_shown(@id, @words, 0, view.time))
}

proof fn what_was_right_stays_right(known: Known, earlier: View, later: View) {
  about known.is_right(earlier), later.follows(earlier)
  claim if known.is_right(earlier) and later.follows(earlier) { known.is_right(later) }
}

spec fn are_right(groups: [Known?], view: View) -> Bool {
  opaque

  every group in groups {
    if group is some(known) { known.is_right(view) }
  }
}

spec fn are_names_of(slots_by_name: Map<Text, Size>, groups: [Known?]) -> Bool {
  opaque

  every name, slot in slots_by_name {
    groups.get(slot) is some(some(known)) and known.description.name == name
  }
}

proof fn all_stay_right(groups: [Known?], earlier: View, later: View) {
  about are_right(groups, earlier), later.follows(earlier)
  claim if are_right(groups, earlier) and later.follows(earlier) { are_right(groups, later) }
}
