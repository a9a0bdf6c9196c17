// The memory that a publisher writes to.

// Every offset that's passed in is a multiple of 8, and its word is inside the memory.
//
// If a monitor reads this memory from another thread or process, each store has to be an atomic
// release store, so that the monitor sees whole words, in the order that they were stored.
pub trait Memory {
  size(self) -> Size
  load(self, at: Int) -> u64
  store(edit self, at: Int, word: u64)
}

// Ordinary bytes, which nothing else can look at during a publisher's call.
pub type Block { pub readonly bytes: List<u8> }

pub fn Block.new(size: Size) -> Block { Block { bytes: List.filled(size, u8(0)) } }

pub Block is Memory {
  fn size(self) -> Size { @bytes.size }
  fn load(self, at: Int) -> u64 { @bytes.load_le64(at) }
  fn store(edit self, at: Int, word: u64) { @bytes.store_le64(at, word) }
}
