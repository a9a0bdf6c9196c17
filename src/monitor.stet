// The monitor's side, which follows a block's groups from one poll to the next. It never writes to
// the block, and the server never waits for it.
part known

import ./description { Description }
import ./layout { GroupId }
import ./ledger { Ledger }
import ./reader { Header, Record, Unreadable }
import ./reading { Earlier, Latest, Reading }
import ./view { View, look_back, time_only_moves_on }

pub type Event =
  | reading(Reading)
  // A group that had been read is gone. This follows its final reading, if it has one. If it was
  // read while it was live, this comes before any reading of its slot's or its name's next owner.
  | retired(GroupId, Str)
  // This slot couldn't be read because the server was changing it, or because its name's last owner
  // is waiting for its final reading. Poll again.
  | retry(Size)
  // This slot holds something that no publisher writes. The other slots are still read.
  | damaged(Size)
  // This many more retired groups were dropped before they could be given a final reading.
  | missed(Int)
  // A run that kept retired groups is over, and what it lost can't be counted. This comes before
  // any reading of the next run.
  | restarted

pub type Attempts = Int where it >= 1

pub type Monitor {
  attempts: Attempts,
  groups: List<Known?> = [],  // By slot.
  slots_by_name: Map<Text, Size> = Map(),
  scratch: List<u64> = [],
  ledger: Ledger? = none,  // Only while the block's run keeps retired groups.
  poll_number: u64 = 0,

  // How many more bytes of records this poll may take in, since a forged directory could lead to
  // one large record many times. It starts at two blocks' worth: one for the true records, which
  // never overlap, and one so that a damaged slot can't use up their share.
  allowance: Int = 0,

  view: ProofOnly<View>,  // For proofs, where its loads have got to in the block's history.
}
  claim if @view.is_sound() { are_right(@groups, @view) }
  // A name is only remembered for as long as its group is, so there's at most one for each slot.
  claim are_names_of(@slots_by_name, @groups)
  claim every slot, group in @groups {
    if group is some(known) { known.id.slot == slot }
  }
  claim every method { @view.follows(old @view) }
  claim every method except [poll, poll_live] { @groups.size == old @groups.size }

spec fn are_right(groups: [Known?], view: View) -> Bool {
  every group in groups {
    if group is some(known) { known.is_right(view) }
  }
}

spec fn are_names_of(slots_by_name: Map<Text, Size>, groups: [Known?]) -> Bool {
  opaque

  every name, slot in slots_by_name {
    groups.get(slot) is some(some(known)) and known.description.name == name
  }
}

proof fn all_stay_right(groups: [Known?], earlier: View, later: View) {
  require later.follows(earlier), not earlier.is_sound() or are_right(groups, earlier)
  claim if later.is_sound() { are_right(groups, later) }
}

// What stays the same throughout one poll.
type Poll {
  stamp: Stamp,
  block_size: Size,
  run: u64,
  slot_count: Size,
  is_keeping: Bool,
  counted: ProofOnly<View>,  // For proofs, where the monitor was once it had counted the slots.
}
  claim layout.slot_at(@slot_count) <= @block_size
  claim if @counted.is_sound() { @counted.has_counted(@run, @slot_count) }

// The caller's two closures. They can't be kept in a Poll, so each step is passed those it needs.
type Load<E> = fn(Int) -> u64 fails E
type Visit<E> = fn(Event) fails E

// A poll tries each group up to `attempts` times before it asks for a retry.
pub fn Monitor.new(attempts: Attempts = 4) -> Monitor {
  Monitor.with_view(attempts, proof_only(View {}))
}

// A new monitor meets its claims with any view, and no view can change what it does.
fn Monitor.with_view(attempts: Attempts, view: ProofOnly<View>) -> Monitor {
  Monitor { attempts, view }
}

// Reads a block that isn't changing, such as a stopped server's, and calls `visit` with each event.
// A plain copy of a running server's block isn't good enough, as it can hold half of an update.
pub fn Monitor.poll<E>(edit self, block: [u8], now: MonotonicTime, visit: fn(Event) fails E)
    fails Unreadable | E {
  @poll_live(block.size, at => block.load_le64(at), now, visit)
}

// Reads a block that the server may be changing. `load` returns the word at an offset, which is
// always aligned and inside the block. If the server is another thread or process, that has to be
// an atomic acquire load. If `visit` fails, the event that it was given counts as not delivered.
pub fn Monitor.poll_live<E>(
  edit self,
  block_size: Size,
  load: fn(Int) -> u64 fails E,
  now: MonotonicTime,
  visit: fn(Event) fails E,
) fails Unreadable | E {
  poll = @begin_poll(block_size, load, now)
  @follow_run(poll, visit)
  @forget_retired(poll, load, visit)
  @groups.grow_to(poll.slot_count, none)

  // Kept groups come first, since a live one may have the same name.
  if poll.is_keeping {
    for slot in 0..poll.slot_count {
      invariant @view.follows(poll.counted) and @groups.size >= poll.slot_count

      proof time_only_moves_on(poll.counted, @view, slot)
      @account_for(poll, slot, load, visit)
    }

    @report_missed(visit)
  }

  for slot in 0..poll.slot_count {
    invariant @view.follows(poll.counted) and @groups.size >= poll.slot_count

    var is_done = false
    for _ in 0..@attempts {
      invariant @view.follows(poll.counted) and @groups.size >= poll.slot_count

      proof time_only_moves_on(poll.counted, @view, slot)
      is_done = @try_slot(poll, slot, load, visit)

      // Nothing of this run can be read once it's over. The next poll starts on the new one.
      if is_done or reader.read_run(load, edit @view) != poll.run { break }
    }

    if not is_done { visit(:retry(slot)) }
  }
}

fn Monitor.begin_poll<E>(edit self, block_size: Size, load: Load<E>, now: MonotonicTime) -> Poll
    fails Unreadable | E {
  claim if succeeds {
    result.block_size == block_size and identical(result.counted, @view)
  }

  Header { run, slot_count, is_keeping } = reader.read_header(block_size, load, edit @view)
  @poll_number = @poll_number +% 1
  stamp = Stamp { poll_number: @poll_number, time: now }
  Poll { stamp, block_size, run, slot_count, is_keeping, counted: @view }
}

// Keeps a ledger for just as long as one keeping run lasts. A run only loses its tag as it ends.
fn Monitor.follow_run<E>(edit self, poll: Poll, visit: Visit<E>) fails E {
  claim identical(@view, old @view)

  if @ledger is some(ledger) and (ledger.run != poll.run or not poll.is_keeping) {
    @report_missed(visit)
    visit(:restarted)
    @ledger = none
  }

  if poll.is_keeping and @ledger is none { @ledger = Ledger(poll.run) }
}

// Forgets the groups that have gone, and takes the others' records out of a new allowance.
fn Monitor.forget_retired<E>(edit self, poll: Poll, load: Load<E>, visit: Visit<E>) fails E {
  @allowance = 2 * poll.block_size
  for slot in 0..@groups.size {
    Known { id, record, stage, .. } = @groups[slot] else continue

    // A damaged count of slots mustn't bring a final reading back.
    is_there = id.run == poll.run
      and (slot < poll.slot_count or (stage.has_had_final() and poll.is_keeping))
      and record.size <= @allowance
      and @check_on(poll, slot, load, visit) is not :gone
    if is_there { @allowance -= record.size } else { @forget(slot, visit) }
  }
}

type Standing =
  | there  // It's live or kept.
  // It's kept, but this poll has read it already, so its final reading is the next one's.
  | waiting
  | gone

// Gives a slot's known group its final reading if that's due, and forgets it if it has gone.
inline fn Monitor.check_on<E>(
  edit self,
  poll: Poll,
  slot: Size,
  load: Load<E>,
  visit: Visit<E>,
) -> Standing fails E {
  proved require slot < @groups.size

  is_in_block = layout.slot_at(slot + 1) <= poll.block_size
  is_waiting = is_in_block and poll.is_keeping and @finish_if_kept(poll, slot, load, visit)
  if is_waiting { return :waiting }

  is_there = is_in_block
    and @groups[slot] is some(Known { id, .. })
    and reader.is_still_there(id, load, edit @view)
  if is_there { return :there }
  @forget(slot, visit)
  :gone
}

// Gives a slot's known group its final reading and reports its retirement, if it's kept and that
// hasn't been done. Returns whether that has to wait for the next poll.
fn Monitor.finish_if_kept<E>(
  edit self,
  poll: Poll,
  slot: Size,
  load: Load<E>,
  visit: Visit<E>,
) -> Bool fails E {
  proved require slot < @groups.size and layout.slot_at(slot + 1) <= poll.block_size
  claim before reader.will_load(at) { 0 <= at <= poll.block_size - 8 and at % 8 == 0 }

  Known { id, record, stage, .. } = @groups[slot] else return false
  state = reader.read_state(slot, load, edit @view)
  if not layout.is_kept(state) or layout.generation_in(state) != id.generation {
    // No group is live again after its final reading, so whatever is here now is another.
    if stage.has_had_final() { @forget(slot, visit) }
    return false
  }

  if not stage.has_had_final() {
    if stage is :live(last) and last.poll_number == poll.stamp.poll_number { return true }

    // A kept group never changes, so the reading only fails if it has been dropped or is damaged.
    if not record.fits_in(poll.block_size)
        or not @deliver(poll, slot, is_final: true, load, visit) {
      return false
    }

    if edit @ledger is some(ledger) { ledger.note(slot, state, is_final: true) }
  }

  @report_retired(slot, visit)
  false
}

// Gives a slot's kept group its final reading, if that's due, and brings the ledger up to date.
fn Monitor.account_for<E>(edit self, poll: Poll, slot: Size, load: Load<E>, visit: Visit<E>)
    fails E {
  proved require if @view.is_sound() { @view.has_counted(poll.run, slot + 1) }
  proved require slot < @groups.size and layout.slot_at(slot + 1) <= poll.block_size
  claim before reader.will_load(at) { 0 <= at <= poll.block_size - 8 and at % 8 == 0 }

  var state = reader.read_state(slot, load, edit @view)
  if layout.is_kept(state) {
    id = GroupId { run: poll.run, slot, generation: layout.generation_in(state) }
    proof time_only_moves_on(old @view, @view, slot)
    if @learn(poll, id, load, visit) is :known { _ = @check_on(poll, slot, load, visit) }

    // The group may have been dropped before it could be read.
    state = reader.read_state(slot, load, edit @view)
  }

  if reader.read_run(load, edit @view) == poll.run and edit @ledger is some(ledger) {
    ledger.note(slot, state)
  }
}

fn Monitor.report_missed<E>(edit self, visit: Visit<E>) fails E {
  if edit @ledger is some(ledger) and ledger.missed > 0 {
    visit(:missed(ledger.missed))
    ledger.clear_missed()
  }
}

// Returns false if the server changed the slot while it was being read, so it's worth trying again.
inline fn Monitor.try_slot<E>(
  edit self,
  poll: Poll,
  slot: Size,
  load: Load<E>,
  visit: Visit<E>,
) -> Bool fails E {
  proved require if @view.is_sound() { @view.has_counted(poll.run, slot + 1) }
  proved require slot < @groups.size and layout.slot_at(slot + 1) <= poll.block_size
  claim before reader.will_load(at) { 0 <= at <= poll.block_size - 8 and at % 8 == 0 }

  state = reader.read_state(slot, load, edit @view)

  // If the group has only just been retired, the next poll reads it.
  if layout.is_kept(state) and poll.is_keeping { return true }

  id = GroupId { run: poll.run, slot, generation: layout.generation_in(state) }
  spec reached = @view
  prove if reached.is_sound() { reached.has_reached(id) } by {
    time_only_moves_on(old @view, reached, slot)
  }

  match @learn(poll, id, load, visit) {
    :known => @deliver(poll, slot, is_final: false, load, visit)
    :changed => false
    :vacant | :reported => true
  }
}

inline fn Monitor.knows(self, id: GroupId, block_size: Size) -> Bool {
  @groups[id.slot] is some(known) and known.id == id and known.record.fits_in(block_size)
}

type Learned =
  | known
  | vacant
  | changed   // The server got in the way.
  | reported  // The caller has been told why the slot can't be read.

// Reads the place and description of a group, unless it's known, in place of its slot's last one.
fn Monitor.learn<E>(edit self, poll: Poll, id: GroupId, load: Load<E>, visit: Visit<E>) -> Learned
    fails E {
  proved require id.slot < @groups.size
  proved require if @view.is_sound() { @view.has_reached(id) }
  proved require layout.slot_at(id.slot + 1) <= poll.block_size
  claim before reader.will_load(at) { 0 <= at <= poll.block_size - 8 and at % 8 == 0 }
  claim if succeeds and result is :known { @knows(id, poll.block_size) }

  is_occupied = layout.is_occupied(id.generation)
  if is_occupied and @knows(id, poll.block_size) and @groups[id.slot] is some(known) {
    if reader.has_record(id.slot, known.record, known.encoded, load, edit @view) { return :known }

    // It may be the record that's damaged, so the known group stays until another has been found.
    return @learn_anew(poll, id, paid: known.record.size, load, visit)
  }

  @forget(id.slot, visit)
  if not is_occupied { return :vacant }
  @learn_anew(poll, id, paid: 0, load, visit)
}

// `paid` is how much of this poll's allowance the slot has had already.
fn Monitor.learn_anew<E>(
  edit self,
  poll: Poll,
  id: GroupId,
  paid: Size,
  load: Load<E>,
  visit: Visit<E>,
) -> Learned fails E {
  proved require id.slot < @groups.size
  proved require if @view.is_sound() { @view.has_reached(id) }
  proved require layout.is_occupied(id.generation)
    and layout.slot_at(id.slot + 1) <= poll.block_size
  claim before reader.will_load(at) { 0 <= at <= poll.block_size - 8 and at % 8 == 0 }
  claim if succeeds and result is :known { @knows(id, poll.block_size) }

  spec reached = @view
  found = discover(id, paid, poll.block_size, edit @allowance, load, edit @view)
  proof all_stay_right(@groups, reached, @view)  // Its loads have moved the view on.
  match take found {
    :group(known) => {
      is_remembered = @remember(poll, known, load, visit)

      // These keep the proof short, since each user's closures have it searched for again.
      proof {
        prove if @view.is_sound() { are_right(@groups, @view) }
        prove are_names_of(@slots_by_name, @groups)
      }

      if is_remembered { return :known }
      visit(:retry(id.slot))
    }
    :changed => return :changed
    :too_large => visit(:retry(id.slot))  // Another attempt would have no more allowance.
    :damaged => visit(:damaged(id.slot))
  }

  :reported
}

// Gives a reading of a slot's known group, or returns false if the server got in the way.
inline fn Monitor.deliver<E>(
  edit self,
  poll: Poll,
  slot: Size,
  is_final: Bool,
  load: Load<E>,
  visit: Visit<E>,
) -> Bool fails E {
  proved require @groups.get(slot) is some(some(_))
  proved require if is_final and @view.is_sound() and @groups.get(slot) is some(some(known)) {
    not @view.now().has(known.id) or @view.now().is_kept(slot)
  }

  edit known = @groups[slot] else panic("the slot's group was just found or remembered")
  id = known.id
  @scratch.grow_to(known.record.cell_count, 0)
  edit words = @scratch[..known.record.cell_count]
  prove not @view.is_sound() or known.is_right(@view)
  start = @view
  if not reader.read_values(id, known.record, known.encoded, edit words, load, edit @view) {
    return false
  }

  proof if is_final and @view.is_sound() { reader.kept_values_are_last(id, words, start, @view) }
  latest = Latest { words, is_final, start, end: @view }
  earlier = Earlier {
    words: known.words,
    elapsed: known.stage.read_at().map(then => poll.stamp.time - then),
  }

  visit(:reading(Reading(id, known.description, latest, earlier, poll.is_keeping)))
  known.words.copy_from(words)
  known.stage = if is_final { :final(poll.stamp) } else { :live(poll.stamp) }
  prove if @view.is_sound() { known.is_right(@view) }
  true
}

type Discovery = group(Known) | changed | too_large | damaged

// Reads a group's place and description, and takes what isn't paid for out of the allowance.
fn discover<E>(
  id: GroupId,
  paid: Size,
  block_size: Size,
  edit allowance: Int,
  load: Load<E>,
  edit view: ProofOnly<View>,
) -> Discovery fails E {
  proved require layout.is_occupied(id.generation) and layout.slot_at(id.slot + 1) <= block_size
  proved require if view.is_sound() { view.has_reached(id) }
  claim before reader.will_load(at) { 0 <= at <= block_size - 8 and at % 8 == 0 }
  claim view.follows(old view)
  claim if succeeds and result is :group(known) {
    known.id == id
      and known.record.fits_in(block_size)
      and (not view.is_sound() or known.is_right(view))
  }

  var found: Known? = none
  if reader.find_record(id, block_size, load, edit view) is some(record) {
    cost = max(record.size - paid, 0)
    if cost > allowance { return :too_large }
    allowance -= cost
    found = describe(id, record, load, edit view)
  }

  if not reader.is_still_there(id, load, edit view) { return :changed }
  known = found else return :damaged
  :group(known)
}

// Returns false if the group can't be read yet, since its name's last owner has to end first.
fn Monitor.remember<E>(
  edit self,
  poll: Poll,
  take known: Known,
  load: Load<E>,
  visit: Visit<E>,
) -> Bool fails E {
  proved require known.id.slot < @groups.size
  proved require if @view.is_sound() { known.is_right(@view) }
  claim if @view.is_sound() { are_right(@groups, @view) }
  claim are_names_of(@slots_by_name, @groups)
  claim if succeeds and result { identical(@groups.get(known.id.slot), some(some(known))) }

  // A live group that was seen with this name earlier has been retired, unless this one is kept or
  // the block is damaged. Nothing then says which of the two is right, so both are read.
  if @slots_by_name.get(known.description.name) is some(slot) {
    if @check_on(poll, slot, load, visit) is :waiting { return false }
  }

  // Any group that's still known here was a false one, with the same id.
  @forget(known.id.slot, visit)
  if not @slots_by_name.has(known.description.name) {
    @slots_by_name[known.description.name] = known.id.slot
  }

  prove if @view.is_sound() { known.is_right(@view) and are_right(@groups, @view) }
  @groups[known.id.slot] = known
  true
}

// Tells the caller that a slot's group has ended, if it has been read, and frees its name. Doing so
// again does nothing.
fn Monitor.report_retired<E>(edit self, slot: Size, visit: Visit<E>) fails E {
  proved require slot < @groups.size
  claim identical(@view, old @view)

  edit known = @groups[slot] else return
  if known.stage.read_at() is not none { visit(:retired(known.id, known.description.name)) }
  known.stage = :ended
  if @slots_by_name.get(known.description.name) == slot {
    @slots_by_name.swap_remove(known.description.name)
  }
}

fn Monitor.forget<E>(edit self, slot: Size, visit: Visit<E>) fails E {
  proved require slot < @groups.size
  claim identical(@view, old @view)
  claim if succeeds { @groups.get(slot) is some(none) }

  @report_retired(slot, visit)
  @groups[slot] = none
}
