// Where a monitor is in a block's history, for proofs. None of this is compiled.
//
// A monitor's claims hold for every View, and so for any history and any timing of its loads.
import ./layout { GroupId }
import ./protocol { History, Snapshot }

pub spec data View {
  history: History = History {},
  delays: List<Size> = [],   // How many stores the server makes before each load that's to come.
  time: Int = 0,             // When the latest load was made.
  is_faithful: Bool = true,  // Whether each load so far returned the word that was there just then.
}

pub spec fn View.now(self) -> Snapshot { @history.at(@time) }

// All that a monitor's claims assume.
pub spec fn View.is_sound(self) -> Bool {
  @is_faithful
    and @history.is_lawful()
    and @history.never_wraps()
    and 0 <= @time < @history.snapshots.size
}

pub spec fn View.after_load(self, at: Int, word: u64) -> View {
  opaque

  claim result.follows(self)
  claim if result.is_sound() { result.now().word(at) == word }

  time = @time + (@delays.first() else 0)
  View {
    history: @history,
    delays: @delays[min(1, @delays.size)..],
    time,
    is_faithful: @is_sound() and @history.at(time).word(at) == word,
  }
}

pub spec fn View.follows(self, earlier: View) -> Bool {
  identical(@history, earlier.history)
    and @time >= earlier.time
    and (not @is_sound() or earlier.is_sound())
}

// Whether a run has had this many slots, or is over.
pub spec fn View.has_counted(self, run: Int, slots: Int) -> Bool {
  @now().is_started() and (@now().run() > run or (@now().run() == run and @now().slots >= slots))
}

// Whether a group is there or gone, and not still to come.
pub spec fn View.has_reached(self, id: GroupId) -> Bool {
  @has_counted(id.run, id.slot + 1)
    and (@now().run() > id.run or @now().generation(id.slot) >= id.generation)
}

// Whether a group had been reached by some earlier time, and is still there.
pub spec fn View.is_within(self, earlier: View, id: GroupId) -> Bool {
  @is_sound() and earlier.has_reached(id) and @now().has(id)
}

// Whether a group is still there, with the sequence number that it had earlier.
pub spec fn View.is_undisturbed(self, earlier: View, id: GroupId) -> Bool {
  @is_sound() and @now().has(id) and @now().sequence(id.slot) == earlier.now().sequence(id.slot)
}

pub proof fn time_only_moves_on(earlier: View, later: View, slot: Int) {
  claim if later.follows(earlier) and later.is_sound() {
    earlier.now().leads_to(later.now(), slot) and later.now().count() <= later.now().slots
  }

  if later.follows(earlier) and later.is_sound() {
    protocol.later_snapshots_follow(later.history, earlier.time, later.time, slot)
    protocol.count_is_within_slots(later.history, later.time)
  }
}

// A group that had been reached, and is there now, has been there all along.
pub proof fn look_back(earlier: View, later: View, id: GroupId) {
  about later.follows(earlier), earlier.has_reached(id)
  claim if later.follows(earlier) and later.is_sound() and earlier.has_reached(id) {
    later.has_reached(id)
      and (not later.now().has(id)
        or (earlier.now().has(id) and earlier.now().group_leads_to(later.now(), id.slot)))
  }

  time_only_moves_on(earlier, later, id.slot)
}
