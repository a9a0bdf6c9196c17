// The memory that a publisher writes to.
import ./protocol { Snapshot }

// Every offset that's passed in is a multiple of 8, and its word is inside the memory.
//
// If a monitor reads this memory from another thread or process, each store has to be an atomic
// release store, so that the monitor sees whole words, in the order that they were stored. If
// another publisher may start on it, each load has to be atomic too, so that this one sees that.
pub trait Memory {
  size(self) -> Size
    claim if Self.is_watched { result == @now().words.size }

  load(self, at: Int) -> u64
    claim if Self.is_watched and @now().has_word(at) { result == @now().word(at) }

  store(edit self, at: Int, word: u64)
    proved require if Self.is_watched { @now().allows(at, word) }
    claim if Self.is_watched { @now() == (old self).now().after(at, word) }

  // These are for the package's proofs, which watch each store to a memory of their own. Yours can
  // leave them out, and the clauses above then ask nothing of it.
  const is_watched: Bool = false
  spec now(self) -> Snapshot { Snapshot {} }
}

// Ordinary bytes, which nothing else can look at during a publisher's call.
pub type Block { pub readonly bytes: List<u8> }

pub fn Block.new(size: Size) -> Block { Block { bytes: List.filled(size, u8(0)) } }

pub Block is Memory {
  fn size(self) -> Size { @bytes.size }
  fn load(self, at: Int) -> u64 { @bytes.load_le64(at) }
  fn store(edit self, at: Int, word: u64) { @bytes.store_le64(at, word) }
}
