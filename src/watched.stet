// A Block whose every store is on record. Only proofs use it.
import ./memory { Block, Memory }
import ./protocol { History, Snapshot }

pub type WatchedBlock { block: Block, pub readonly history: ProofOnly<History> }
  // Each store that has ever been made to it was one that the protocol allows.
  claim @history.is_lawful()
  claim @history.latest().words.size == @block.bytes.size
  claim every at in 0..@block.bytes.size - 7 by 8 {
    @history.latest().word(at) == @block.bytes.load_le64(at)
  }

// The block may hold anything.
pub fn WatchedBlock.new(take block: Block) -> WatchedBlock {
  history: ProofOnly<History> = proof_only(History { snapshots: [snapshot_of(block.bytes)] })
  WatchedBlock { block, history }
}

spec fn snapshot_of(bytes: [u8]) -> Snapshot {
  words = range_list(0, bytes.size)
    .map(at => if 0 <= at <= bytes.size - 8 { bytes.load_le64(at) } else { 0 })
  Snapshot { words, slots: protocol.count_in(words.get(24) else 0) }
}

pub WatchedBlock is Memory {
  fn size(self) -> Size { @block.size() }
  fn load(self, at: Int) -> u64 { @block.load(at) }

  fn store(edit self, at: Int, word: u64) {
    next: ProofOnly<Snapshot> = proof_only(@history.latest().after(at, word))
    @block.store(at, word)
    @history = proof_only(History { snapshots: @history.snapshots + [next] })
  }

  is_watched = true
  spec fn now(self) -> Snapshot { @history.latest() }
}
