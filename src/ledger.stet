// A monitor's account of the groups that have been retired in a run that keeps them.
//
// A slot's generation says how many groups have been dropped from it, and those that had no final
// reading were missed. Each slot has an account of its own, so that a wrong word in one can't hide
// or repeat the final reading of a group in another.
import ./layout

pub type Ledger {
  pub readonly run: u64,
  pub readonly missed: Int = 0,  // Those that the caller hasn't been told of yet.
  tallies: List<Tally> = [],
}

// A slot's state when it was last noted, and whether the group that it kept has been read.
data Tally { state: u64 = 0, has_final: Bool = false }

pub fn Ledger.new(run: u64) -> Ledger { Ledger { run } }

// Whether the group that's kept in a slot with this state has had its final reading.
pub fn Ledger.has_final(self, slot: Size, state: u64) -> Bool {
  @tallies.get(slot) == Tally { state, has_final: true }
}

// Notes a state that a slot has had in this run, and whether its final reading has just been given.
pub fn Ledger.note(edit self, slot: Size, state: u64, is_final: Bool = false) {
  @tallies.grow_to(slot + 1, Tally {})
  edit tally = @tallies[slot]
  dropped = dropped_by(state) - dropped_by(tally.state)

  // Only damage can make a generation go back, or the total overflow.
  if dropped > 0 {
    @missed = @missed.saturating_add(dropped - if tally.has_final { 1 } else { 0 })
  }

  tally = Tally { state, has_final: is_final or (tally.has_final and tally.state == state) }
}

pub fn Ledger.clear_missed(edit self) { @missed = 0 }

fn dropped_by(state: u64) -> Int { Int(layout.generation_in(state) / 2) }
