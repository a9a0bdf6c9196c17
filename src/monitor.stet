// The monitor's side, which follows a block's groups from one poll to the next. It never writes to
// the block, and the server never waits for it.
//
// This file has a poll's steps, and known.stet has what's remembered of each group between polls.
part known

import ./description { Description }
import ./layout { GroupId }
import ./ledger { Ledger }
import ./reader { Header, Record, Unreadable }
import ./reading { Earlier, Latest, Reading }
import ./view { View, look_back, time_only_moves_on }

pub type Event =
  | reading(Reading)
  // A group that had been read is gone. This follows its final reading, if it has one. If it was
  // read while it was live, this comes before any reading of its slot's or its name's next owner.
  | retired(GroupId, Str)
  // This slot couldn't be read because the server was changing it, or because its name's last owner
  // is waiting for its final reading. Poll again.
  | retry(Size)
  // This slot holds something that no publisher writes. The other slots are still read.
  | damaged(Size)
  // This many more retired groups were dropped before they could be given a final reading.
  | missed(Int)
  // A run that kept retired groups is over, and what it lost can't be counted. This comes before
  // any reading of the next run.
  | restarted

pub type Attempts = Int where it >= 1

pub type Monitor {
  attempts: Attempts,
  groups: List<Known?> = [],  // By slot.
  slots_by_name: Map<Text, Size> = Map(),
  scratch: List<u64> = [],
  ledger: Ledger? = none,  // Only while the block's run keeps retired groups.
  poll_number: u64 = 0,

  // How many more bytes of records this poll may take in, since a forged directory could lead to
  // one large record many times. It starts at two blocks' worth: one for the true records, which
  // never overlap, and one so that a damaged slot can't use up their share.
  allowance: Int = 0,

  view: ProofOnly<View>,  // For proofs, where its loads have got to in the block's history.
}
  claim if @view.is_sound() { are_right(@groups, @view) }
  // A name is only remembered for as long as its group is, so there's at most one for each slot.
  claim are_names_of(@slots_by_name, @groups)
  claim every slot, group in @groups {
    if group is some(known) { known.id.slot == slot }
  }
  // Its loads only move on through the block's history, and none of a poll's steps adds a slot.
  claim every method { @view.follows(old @view) }
  claim every method except [poll, poll_live] { @groups.size == old @groups.size }

// What stays the same throughout one poll.
type Poll {
  stamp: Stamp,
  block_size: Size,
  run: u64,
  slot_count: Size,
  is_keeping: Bool,
  counted: ProofOnly<View>,  // For proofs, where the monitor was once it had counted the slots.
}
  claim layout.slot_at(@slot_count) <= @block_size
  claim if @counted.is_sound() { @counted.has_counted(@run, @slot_count) }

// proved.stet claims this of all of a poll's loads. A few steps claim it too, to keep that proof
// short.
spec fn Poll.has_word(self, at: Int) -> Bool { 0 <= at <= @block_size - 8 and at % 8 == 0 }

// Whether a poll has begun, and the monitor has a place for each slot that it counted.
spec fn Monitor.is_in(self, poll: Poll) -> Bool {
  @view.follows(poll.counted) and @groups.size >= poll.slot_count
}

// How a step with one slot came out.
type Outcome =
  | done         // It did all that was due, which may be nothing.
  | interrupted  // The server changed the slot while it was being read.
  | postponed    // It has to wait for the next poll, so there's no point in another attempt.
  | damaged

// The caller's two closures. They can't be kept in a Poll, so each step is passed those it needs.
type Load<E> = fn(Int) -> u64 fails E
type Visit<E> = fn(Event) fails E

// A poll tries each group up to `attempts` times before it asks for a retry.
pub fn Monitor.new(attempts: Attempts = 4) -> Monitor {
  Monitor.with_view(attempts, proof_only(View {}))
}

// A new monitor meets its claims with any view, and no view can change what it does.
fn Monitor.with_view(attempts: Attempts, view: ProofOnly<View>) -> Monitor {
  Monitor { attempts, view }
}

// Reads a block that isn't changing, such as a stopped server's, and calls `visit` with each event.
// A plain copy of a running server's block isn't good enough, as it can hold half of an update.
pub fn Monitor.poll<E>(edit self, block: [u8], now: MonotonicTime, visit: fn(Event) fails E)
    fails Unreadable | E {
  @poll_live(block.size, at => block.load_le64(at), now, visit)
}

// Reads a block that the server may be changing. `load` returns the word at an offset, which is
// always aligned and inside the block. If the server is another thread or process, that has to be
// an atomic acquire load. If `visit` fails, the event that it was given counts as not delivered.
pub fn Monitor.poll_live<E>(
  edit self,
  block_size: Size,
  load: fn(Int) -> u64 fails E,
  now: MonotonicTime,
  visit: fn(Event) fails E,
) fails Unreadable | E {
  poll = @begin_poll(block_size, load, now)
  @follow_run(poll, visit)
  @review_known_groups(poll, load, visit)
  @groups.grow_to(poll.slot_count, none)

  // Kept groups come first, since a live one may have the same name.
  if poll.is_keeping {
    for slot in 0..poll.slot_count { @read_if_kept(poll, slot, load, visit) }
    @report_missed(visit)
  }

  for slot in 0..poll.slot_count { @read_if_live(poll, slot, load, visit) }
}

// Reads the block's header, and refills the allowance.
fn Monitor.begin_poll<E>(edit self, block_size: Size, load: Load<E>, now: MonotonicTime) -> Poll
    fails Unreadable | E {
  claim if succeeds {
    result.block_size == block_size and identical(result.counted, @view)
  }

  Header { run, slot_count, is_keeping } = reader.read_header(block_size, load, edit @view)
  @allowance = 2 * block_size
  @poll_number = @poll_number +% 1
  stamp = Stamp { poll_number: @poll_number, time: now }
  Poll { stamp, block_size, run, slot_count, is_keeping, counted: @view }
}

// Keeps a ledger for just as long as one keeping run lasts. A run only loses its tag as it ends.
fn Monitor.follow_run<E>(edit self, poll: Poll, visit: Visit<E>) fails E {
  claim identical(@view, old @view)

  if @ledger is some(ledger) and (ledger.run != poll.run or not poll.is_keeping) {
    @report_missed(visit)
    visit(:restarted)
    @ledger = none
  }

  if poll.is_keeping and @ledger is none { @ledger = Ledger(poll.run) }
}

fn Monitor.report_missed<E>(edit self, visit: Visit<E>) fails E {
  if edit @ledger is some(ledger) and ledger.missed > 0 {
    visit(:missed(ledger.missed))
    ledger.clear_missed()
  }
}

// Ends each group from an earlier poll that has been retired. Those that stay known are the first
// to be paid for out of the allowance.
fn Monitor.review_known_groups<E>(edit self, poll: Poll, load: Load<E>, visit: Visit<E>) fails E {
  for slot in 0..@groups.size {
    Known { id, record, stage, .. } = @groups[slot] else continue

    // A damaged count of slots mustn't bring a final reading back.
    is_counted = slot < poll.slot_count or (stage.has_had_final() and poll.is_keeping)
    if id.run == poll.run and is_counted and record.size <= @allowance {
      _ = @end_if_retired(poll, slot, load, visit)
      if @groups[slot] is not none { @allowance -= record.size }
    } else {
      @forget(slot, visit)
    }
  }
}

// Gives a slot's kept group its final reading, if that's due, and brings the ledger up to date.
fn Monitor.read_if_kept<E>(edit self, poll: Poll, slot: Size, load: Load<E>, visit: Visit<E>)
    fails E {
  proved require @is_in(poll) and slot < poll.slot_count

  var state = @load_state(poll, slot, load)
  if layout.is_kept(state) {
    match @learn(poll, poll.id_in(slot, state), load, visit) {
      :done => _ = @end_if_retired(poll, slot, load, visit)
      :interrupted => {}  // A kept group never changes, so it's gone.
      :postponed => visit(:retry(slot))
      :damaged => visit(:damaged(slot))
    }

    // The group may have been dropped before it could be read.
    state = reader.read_state(slot, load, edit @view)
  }

  if reader.read_run(load, edit @view) == poll.run and edit @ledger is some(ledger) {
    ledger.note(slot, state)
  }
}

// Gives a slot's live group a reading, or else tells the caller why it couldn't.
inline fn Monitor.read_if_live<E>(edit self, poll: Poll, slot: Size, load: Load<E>, visit: Visit<E>)
    fails E {
  proved require @is_in(poll) and slot < poll.slot_count

  var outcome = Outcome.interrupted
  for _ in 0..@attempts {
    outcome = @attempt_live_reading(poll, slot, load, visit)

    // Nothing of this run can be read once it's over. The next poll starts on the new one.
    if outcome is not :interrupted or reader.read_run(load, edit @view) != poll.run { break }
  }

  match outcome {
    :done => {}
    :interrupted | :postponed => visit(:retry(slot))
    :damaged => visit(:damaged(slot))
  }
}

inline fn Monitor.attempt_live_reading<E>(
  edit self,
  poll: Poll,
  slot: Size,
  load: Load<E>,
  visit: Visit<E>,
) -> Outcome fails E {
  proved require @is_in(poll) and slot < poll.slot_count

  state = @load_state(poll, slot, load)

  // If the group has only just been retired, the next poll reads it.
  if layout.is_kept(state) and poll.is_keeping { return :done }

  if not layout.is_occupied(state) {
    @forget(slot, visit)
    return :done
  }

  learned = @learn(poll, poll.id_in(slot, state), load, visit)
  if learned is not :done { return learned }
  @give_reading(poll, slot, is_final: false, load, visit)
}

// Loads a slot's state, and shows the proofs that the group which it names has been reached.
inline fn Monitor.load_state<E>(edit self, poll: Poll, slot: Size, load: Load<E>) -> u64 fails E {
  proved require @is_in(poll) and slot < poll.slot_count
  claim if succeeds and @view.is_sound() { @view.has_reached(poll.id_in(slot, result)) }

  state = reader.read_state(slot, load, edit @view)
  proof time_only_moves_on(poll.counted, @view, slot)
  state
}

inline fn Poll.id_in(self, slot: Size, state: u64) -> GroupId {
  GroupId { run: @run, slot, generation: layout.generation_in(state) }
}

// Ends a slot's known group if it's kept, and forgets it if it has left the block. That's only
// postponed if it's kept and this poll has read it already, since no poll reads a group twice.
inline fn Monitor.end_if_retired<E>(
  edit self,
  poll: Poll,
  slot: Size,
  load: Load<E>,
  visit: Visit<E>,
) -> Outcome fails E {
  proved require slot < @groups.size

  Known { id, stage, .. } = @groups[slot] else return :done
  var is_gone = layout.slot_at(slot + 1) > poll.block_size
  if poll.is_keeping and not is_gone {
    state = reader.read_state(slot, load, edit @view)
    if layout.is_kept(state) and layout.generation_in(state) == id.generation {
      if stage.was_read_live_in(poll) { return :postponed }
      if stage is not :ended { @end_kept_group(poll, slot, state, load, visit) }
    } else {
      // No group is live again after its final reading, so whatever is here now is another.
      is_gone = stage.has_had_final()
    }
  }

  if is_gone or not reader.is_still_there(id, load, edit @view) { @forget(slot, visit) }
  :done
}

// Gives a known group its final reading and then reports its retirement, as far as those are due.
fn Monitor.end_kept_group<E>(
  edit self,
  poll: Poll,
  slot: Size,
  state: u64,
  load: Load<E>,
  visit: Visit<E>,
) fails E {
  proved require @groups.get(slot) is some(some(known))
    and (not @view.is_sound() or not @view.now().has(known.id) or @view.now().is_kept(slot))
  proved require layout.slot_at(slot + 1) <= poll.block_size
  claim before reader.will_load(at) { poll.has_word(at) }

  Known { record, stage, .. } = @groups[slot] else panic("the slot's group was just found")
  if not stage.has_had_final() {
    // A kept group never changes, so the reading only fails if it has been dropped or is damaged.
    if not record.fits_in(poll.block_size) { return }
    if @give_reading(poll, slot, is_final: true, load, visit) is not :done { return }
    if edit @ledger is some(ledger) { ledger.note(slot, state, is_final: true) }
  }

  @report_retired(slot, visit)
}

// Gives the caller a reading of a slot's known group, unless that's interrupted.
inline fn Monitor.give_reading<E>(
  edit self,
  poll: Poll,
  slot: Size,
  is_final: Bool,
  load: Load<E>,
  visit: Visit<E>,
) -> Outcome fails E {
  proved require @groups.get(slot) is some(some(_))
  proved require if is_final and @view.is_sound() and @groups.get(slot) is some(some(known)) {
    not @view.now().has(known.id) or @view.now().is_kept(slot)
  }

  edit known = @groups[slot] else panic("the slot's group was just found or remembered")
  id = known.id
  @scratch.grow_to(known.record.cell_count, 0)
  edit words = @scratch[..known.record.cell_count]
  prove not @view.is_sound() or known.is_right(@view)
  start = @view
  if not reader.read_values(id, known.record, known.encoded, edit words, load, edit @view) {
    return :interrupted
  }

  proof if is_final and @view.is_sound() { reader.kept_values_are_last(id, words, start, @view) }
  elapsed = known.stage.read_at().map(then => poll.stamp.time - then)
  latest = Latest { words, is_final, start, end: @view }
  earlier = Earlier { words: known.words, elapsed }
  visit(:reading(Reading(id, known.description, latest, earlier, poll.is_keeping)))
  known.words.copy_from(words)
  known.stage = if is_final { :final(poll.stamp) } else { :live(poll.stamp) }
  prove if @view.is_sound() { known.is_right(@view) }
  :done
}
