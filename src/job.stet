// What a publisher's call may write to, and why that leaves the other groups alone. It's only for
// proofs, and lets each of them think about one slot.
import ./layout { are_apart }
import ./protocol { Snapshot }

// A call that starts from `before`, and only writes to one slot and some bytes of its record.
pub spec data Job { before: Snapshot, slot: Int, start: Int, size: Int }

pub spec fn Job.directory_end(self) -> Int { 32 + 24 * max(@before.slots, @slot + 1) }

pub spec fn Job.may_write(self, at: Int) -> Bool {
  32 + 24 * @slot <= at < 56 + 24 * @slot or @start <= at < @start + @size
}

// Whether those bytes are clear of the directory and of every other group.
pub spec fn Job.is_clear(self) -> Bool {
  0 <= @slot <= @before.slots
    and @directory_end() <= @start <= @start + @size <= @before.words.size
    and every other in 0..@before.slots { other == @slot or @is_clear_of(other) }
}

pub spec fn Job.is_clear_of(self, other: Int) -> Bool {
  (record, size) = (@before.record(other), @before.record_size(other))
  not @before.is_occupied(other)
    or (@directory_end() <= record
      and @before.description_at(other) <= record + size
      and are_apart(@start, @size, record, size)
      and not @before.is_value(other, @before.last_at))
}

// Whether the job is clear, and has kept to its own bytes and the count of slots so far.
pub spec fn Job.is_obeyed(self, now: Snapshot) -> Bool {
  opaque

  claim if result {
    now.words.size == @before.words.size
      and 0 <= @slot <= @before.slots
      and @directory_end() <= @start <= @start + @size <= now.words.size
      and now.run() == @before.run()
      and now.is_started() == @before.is_started()
  }

  @is_clear()
    and now.words.size == @before.words.size
    and @before.slots <= now.slots <= max(@before.slots, @slot + 1)
    and (now.last_at == @before.last_at or @may_write(now.last_at))
    and every at in 0..now.words.size {
      at == 24 or @may_write(at) or now.word(at) == @before.word(at)
    }
}

// Whether a group has no update under way.
pub spec fn is_at_rest(now: Snapshot, slot: Int) -> Bool {
  now.sequence(slot) % 2 == 0
    and not now.is_value(slot, now.last_at)
    and every field in 0..now.cell_count(slot) {
      now.word(now.cell(slot, field)) == now.word(now.cell(slot, field) + 8)
    }
}

pub proof fn only_its_own_slot_can_object(job: Job, now: Snapshot, at: Int, word: u64) {
  require job.is_obeyed(now), job.may_write(at), now.has_word(at)
  require job.slot >= now.slots or now.slot_allows(job.slot, at, word)

  about job.is_obeyed(now), now.allows(at, word)
  claim now.allows(at, word)
}

pub proof fn only_its_own_slot_can_change(job: Job, now: Snapshot, at: Int, word: u64) {
  require job.is_obeyed(now),
    job.may_write(at) or (at == 24 and protocol.count_in(word) == job.slot + 1)

  about job.is_obeyed(now), now.after(at, word)
  claim job.is_obeyed(now.after(at, word))
  claim if now.shows_same_in(now.after(at, word), job.slot) { now.shows_same(now.after(at, word)) }
}
