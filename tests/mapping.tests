// Memory that's shared, as a mapping is: several publishers can write to it, and so can a test.
import statblock { Block, Memory, Monitor, Publisher }
import ./helpers { poll_live, started }

pub port Mapping {
  load(at: Int) -> u64
  store(at: Int, word: u64)
}

pub data FakeMapping { block: Block = Block(mapping_size), stores: Size = 0 }

pub FakeMapping is Mapping {
  fn load(self, at: Int) -> u64 { @block.load(at) }

  fn store(edit self, at: Int, word: u64) {
    @block.store(at, word)
    @stores += 1
  }
}

pub const mapping_size = 64 * 1024

pub data Mapped {}

pub Mapped is Memory {
  fn size(self) -> Size { mapping_size }
  fn load(self, at: Int) -> u64 { Mapping.load(at) }
  fn store(edit self, at: Int, word: u64) { Mapping.store(at, word) }
}

pub fn start(keep: Size = 0) -> Publisher<Mapped> { Publisher.new(Mapped {}, started, keep) }

pub fn flip(at: Size, bit: u8) { Mapping.store(at, Mapping.load(at) ^ (1 << bit)) }

pub fn poll_mapping(edit monitor: Monitor) -> List<Text> {
  poll_live(edit monitor, mapping_size, Clock.monotonic(), at => Mapping.load(at))
}
