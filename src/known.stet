// What a monitor remembers of one group.
part of monitor

// A group's place and description can't change while it's live, so they're only decoded once. Each
// reading compares them with the block, in case it was damage that gave them this id.
type Known {
  id: GroupId,
  record: Record,
  description: Description,
  encoded: List<u8>,
  stage: Stage = :unread,

  // The last reading that was delivered. It's dropped with the group, so a difference never spans
  // two owners of a slot.
  words: List<u64>,
}
  where words.size == record.cell_count,
    description.cell_count() == record.cell_count,
    encoded.size == record.description_size()

// What the caller has last been told of a group. An event that it fails to take changes nothing.
type Stage =
  | unread
  | live(Stamp)
  | final(Stamp)  // It has had its final reading, and the report of its retirement is still due.
  // Its retirement has been reported. While it's kept, it stays known, so that it isn't read again
  // and a later group can be told from it.
  | ended

// When a reading was given. The time can't tell polls apart, since the caller's clock may stand
// still.
data Stamp { poll_number: u64, time: MonotonicTime }

// When the group was last read, unless that hasn't happened or the caller has been told it's gone.
inline fn Stage.read_at(self) -> MonotonicTime? {
  match self {
    :live(stamp) | :final(stamp) => stamp.time
    :unread | :ended => none
  }
}

// The ledger keeps this fact too, and its Tally says why.
inline fn Stage.has_had_final(self) -> Bool { self is :final(_) | :ended }

// Whether all that's remembered of a group is true of that very group.
spec fn Known.is_right(self, view: View) -> Bool {
  opaque

  layout.is_occupied(@id.generation)
    and (not view.is_sound() or view.has_reached(@id))
    and @record.belongs_to(view.history, @id)
    and view.history.has_declared(
      @id, @description.name, @description.fields, @description.is_clearable,
    )
    and (@stage.read_at() is none or view.history.has_shown(@id, @words, 0, view.time))
}

proof fn what_was_right_stays_right(known: Known, earlier: View, later: View) {
  about known.is_right(earlier), later.follows(earlier)
  claim if known.is_right(earlier) and later.follows(earlier) { known.is_right(later) }
}

fn describe<E>(id: GroupId, record: Record, load: Load<E>, edit view: ProofOnly<View>) -> Known?
    fails E {
  claim view.follows(old view)
  claim if succeeds and result is some(known) {
    known.id == id and known.record == record and known.stage is :unread
  }

  claim if succeeds
      and result is some(known)
      and view.is_within(old view, id)
      and record.is_of((old view).now(), id.slot) {
    known.is_right(view)
  }

  (description, encoded) = try reader.read_description(id, record, load, edit view)
  known = Known { id, record, description, encoded, words: List.filled(record.cell_count, u64(0)) }
  proof if view.is_within(old view, id) and record.is_of((old view).now(), id.slot) {
    reader.record_stays(record, view, id)
  }

  known
}
