// The monitor's side, which follows a block's groups from one poll to the next. It never writes to
// the block, and the server never waits for it.
import ./description { Description }
import ./layout { GroupId }
import ./reader { Header, Record, Unreadable }
import ./reading { Reading }

pub type Event =
  | reading(Reading)
  // A group that had been read is gone. This comes before any reading of its slot's or its name's
  // next owner.
  | retired(GroupId, Str)
  // This slot couldn't be read because the server was changing it. Poll again.
  | retry(Size)
  // This slot holds something that no publisher writes. The other slots are still read.
  | damaged(Size)

pub type Attempts = Int where it >= 1

pub type Monitor {
  attempts: Attempts,
  groups: List<Known?> = [],  // By slot.
  slots_by_name: Map<Text, Size> = Map(),
  scratch: List<u64> = [],

  // How many more bytes of records this poll may take in. Live records never overlap, so they add
  // up to less than the block, but a forged directory could lead to one large record many times.
  allowance: Size = 0,
}
  claim every _, slot in @slots_by_name { slot < @groups.size }
  claim every slot, group in @groups {
    if group is some(known) { known.id.slot == slot }
  }

// A group's place and description can't change while it's live, so they're only read once.
type Known {
  id: GroupId,
  record: Record,
  description: Description,

  // The last reading that was delivered. It's dropped with the group, so a difference never spans
  // two owners of a slot.
  words: List<u64>,
  read_at: MonotonicTime? = none,
} where words.size == record.field_count, description.fields.size == record.field_count

// A poll tries each group up to `attempts` times before it asks for a retry.
pub fn Monitor.new(attempts: Attempts = 4) -> Monitor { Monitor { attempts } }

// Reads a block that isn't changing, such as a stopped server's, and calls `visit` with each event.
// A plain copy of a running server's block isn't good enough, as it can hold half of an update.
pub fn Monitor.poll<E>(edit self, block: [u8], now: MonotonicTime, visit: fn(Event) fails E)
    fails Unreadable | E {
  @poll_live(block.size, at => block.load_le64(at), now, visit)
}

// Reads a block that the server may be changing. `load` returns the word at an offset, which is
// always aligned and inside the block. If the server is another thread or process, that has to be
// an atomic acquire load. If `visit` fails, the event that it was given counts as not delivered.
pub fn Monitor.poll_live<E>(
  edit self,
  block_size: Size,
  load: fn(Int) -> u64 fails E,
  now: MonotonicTime,
  visit: fn(Event) fails E,
) fails Unreadable | E {
  header = reader.read_header(block_size, load)
  @forget_retired(header, block_size, load, visit)
  @groups.grow_to(header.slot_count, none)

  for slot in 0..header.slot_count {
    var is_done = false
    for _ in 0..@attempts {
      is_done = @try_slot(header.run, slot, block_size, load, now, visit)
      if is_done { break }
    }

    if not is_done { visit(:retry(slot)) }
  }
}

// Forgets the groups that are gone, and takes the others' records out of a new allowance.
fn Monitor.forget_retired<E>(
  edit self,
  header: Header,
  block_size: Size,
  load: fn(Int) -> u64 fails E,
  visit: fn(Event) fails E,
) fails E {
  @allowance = block_size
  for slot in 0..@groups.size {
    Known { id, record, .. } = @groups[slot] else continue
    is_live = id.run == header.run
      and slot < header.slot_count
      and record.size <= @allowance
      and reader.is_still_live(id, load)
    if is_live { @allowance -= record.size } else { @forget(slot, visit) }
  }
}

// Returns false if the server changed the slot while it was being read.
inline fn Monitor.try_slot<E>(
  edit self,
  run: u64,
  slot: Size,
  block_size: Size,
  load: fn(Int) -> u64 fails E,
  now: MonotonicTime,
  visit: fn(Event) fails E,
) -> Bool fails E {
  id = GroupId { run, slot, generation: reader.read_generation(slot, load) }
  is_known = @groups[slot] is some(known) and known.id == id and known.record.fits_in(block_size)
  if not is_known {
    @forget(slot, visit)
    if not layout.is_occupied(id.generation) { return true }

    var found: Known? = none
    if reader.find_record(slot, block_size, load) is some(record) {
      if record.size > @allowance { return false }
      @allowance -= record.size
      found = describe(id, record, load)
    }

    if not reader.is_still_live(id, load) { return false }
    known = found else {
      visit(:damaged(slot))
      return true
    }

    @remember(known, visit)
  }

  edit known = @groups[slot] else panic("the slot's group was just found or remembered")
  @scratch.grow_to(known.record.field_count, 0)
  edit words = @scratch[..known.record.field_count]
  if not reader.read_values(id, known.record, edit words, load) { return false }

  elapsed = known.read_at.map(earlier => now - earlier)
  visit(:reading(Reading(id, known.description, words, known.words, elapsed)))
  known.words.copy_from(words)
  known.read_at = now
  true
}

fn describe<E>(id: GroupId, record: Record, load: fn(Int) -> u64 fails E) -> Known? fails E {
  description = try reader.read_description(record, load)
  Known { id, record, description, words: List.filled(record.field_count, u64(0)) }
}

fn Monitor.remember<E>(edit self, take known: Known, visit: fn(Event) fails E) fails E {
  // No two live groups share a name, so a group that was seen with this one earlier is gone.
  if @slots_by_name.get(known.description.name) is some(slot) { @forget(slot, visit) }
  @slots_by_name[known.description.name] = known.id.slot
  @groups[known.id.slot] = known
}

fn Monitor.forget<E>(edit self, slot: Size, visit: fn(Event) fails E) fails E {
  known = @groups[slot] else return
  if known.read_at is not none { visit(:retired(known.id, known.description.name)) }
  @slots_by_name.swap_remove(known.description.name)
  @groups[slot] = none
}
