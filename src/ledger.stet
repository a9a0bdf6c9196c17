// A monitor's account of the groups that have been retired in a run that keeps them.
//
// A slot's generation says how many groups have been dropped from it, and those that had no final
// reading were missed.
import ./layout

pub type Ledger {
  pub readonly run: u64,
  pub readonly missed: Int = 0,  // Those that the caller hasn't been told of yet.
  tallies: List<Tally> = [],
}

// A slot's state when it was last noted, and whether a final reading was given in that state.
//
// A known group's stage also says whether it has had its final reading, but neither can stand in
// for the other. The monitor forgets a dropped group before the drop is noted here, maybe polls
// before, so only this can say that it wasn't missed. And damage can show two groups in one state,
// so only the stage can say that the second is still owed its own final reading.
data Tally { state: u64 = 0, has_final: Bool = false }

spec fn Ledger.tally(self, slot: Int) -> Tally { @tallies.get(slot) else Tally {} }

// How many of the slot's groups have been read or counted: all that were dropped, and maybe one
// more.
spec fn Tally.accounted(self) -> Int {
  @state % (1 << 63) / 2 + if @has_final { 1 } else { 0 }
}

// Whether an undamaged slot could have this state next, with a final reading only if that's due.
spec fn Tally.may_lead_to(self, state: u64, is_final: Bool) -> Bool {
  is_later = state % (1 << 63) > @state % (1 << 63)
  if not @has_final { return is_later or state % (1 << 63) == @state % (1 << 63) }
  @state % 2 == 1 and (is_later or (state == @state and not is_final))
}

pub fn Ledger.new(run: u64) -> Ledger { Ledger { run } }

// Notes a state that a slot has had in this run, and whether its final reading has just been given.
pub fn Ledger.note(edit self, slot: Size, state: u64, is_final: Bool = false) {
  spec before = (old self).tally(slot)

  // Each of a slot's groups is accounted for just once, by a final reading or else as a miss.
  claim if before.may_lead_to(state, is_final) and @missed < Int.max_value() {
    @missed + (if is_final { 1 } else { 0 })
        == old @missed + @tally(slot).accounted() - before.accounted()
      and @missed >= old @missed
  }

  claim @tally(slot).state == state and (not is_final or @tally(slot).has_final)
  claim every other: Size { other == slot or @tally(other) == (old self).tally(other) }

  @tallies.grow_to(slot + 1, Tally {})
  edit tally = @tallies[slot]
  dropped = dropped_by(state) - dropped_by(tally.state)

  // Only damage can make a generation go back, or the total overflow.
  if dropped > 0 {
    @missed = @missed.saturating_add(dropped - if tally.has_final { 1 } else { 0 })
  }

  tally = Tally { state, has_final: is_final or (tally.has_final and tally.state == state) }
}

pub fn Ledger.clear_missed(edit self) { @missed = 0 }

fn dropped_by(state: u64) -> Int { Int(layout.generation_in(state) / 2) }
