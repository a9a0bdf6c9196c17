// Simulates a monitor that runs beside a server, on one thread and repeatably.
//
// The server writes to a Recording, which notes each store. The monitor reads a Replay, which gets
// those stores whenever the caller says, such as between two of the monitor's loads. Since a server
// never depends on its monitors, that can produce every way that the two could overlap.
import ./memory { Block, Memory }

pub data Store { at: Size, word: u64 }

// Memory that keeps every store that was ever made to it, so it doesn't suit a real server.
pub type Recording { pub readonly block: Block, pub readonly stores: List<Store> = [] }

pub fn Recording.new(size: Size) -> Recording { Recording { block: Block(size) } }

pub Recording is Memory {
  fn size(self) -> Size { @block.size() }
  fn load(self, at: Int) -> u64 { @block.load(at) }

  fn store(edit self, at: Int, word: u64) {
    @block.store(at, word)
    @stores.push(Store { at, word })
  }
}

// The block as it was after the first `position` stores of a recording.
pub type Replay { pub readonly block: Block, pub readonly position: Size }

// Starts from where the recording is now.
pub fn Replay.new(recording: Recording) -> Replay {
  Replay { block: recording.block, position: recording.stores.size }
}

// Lets the server make its next few stores, or as many as it has left. Pass the same recording
// that the replay started from.
pub fn Replay.advance(edit self, recording: Recording, stores: Size) {
  for store in recording.stores[@position..].first_items(stores) {
    @block.store(store.at, store.word)
    @position += 1
  }
}

pub fn Replay.load(self, at: Int) -> u64 { @block.load(at) }
