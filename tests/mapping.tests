// Memory that's shared, as a mapping is: several publishers can write to it, and so can a test.
import statblock { Block, Event, Field, Group, Memory, Monitor, Publisher }

pub port Mapping {
  load(at: Int) -> u64
  store(at: Int, word: u64)
}

pub data FakeMapping { block: Block = Block(mapping_size), stores: Size = 0 }

pub FakeMapping is Mapping {
  fn load(self, at: Int) -> u64 { @block.load(at) }

  fn store(edit self, at: Int, word: u64) {
    @block.store(at, word)
    @stores += 1
  }
}

pub const mapping_size = 64 * 1024

pub data Mapped {}

pub Mapped is Memory {
  fn size(self) -> Size { mapping_size }
  fn load(self, at: Int) -> u64 { Mapping.load(at) }
  fn store(edit self, at: Int, word: u64) { Mapping.store(at, word) }
}

pub const hits = Field { name: "hits", kind: :counter }

pub fn start(keep: Size = 0) -> Publisher<Mapped> { Publisher.new(Mapped {}, Moment.epoch(), keep) }

// Declares a group of one counter, and adds to that.
pub fn declare(
  edit stats: Publisher<Mapped>,
  name: Str,
  amount: u64 = 0,
  is_clearable: Bool = false,
) -> Group {
  group = stats.declare(name, [hits], is_clearable)
  stats.apply(group.counter("hits").add(amount))
  group
}

pub fn summary(event: Event) -> Text {
  match event {
    :reading(group) => {
      var line = "{if group.is_final { "final " } else { "" }}{group.name}"
      for field in 0..group.fields.size {
        line.add(" {group.value(field)}")
        if group.difference(field) is some(more) { line.add(" up {more}") }
      }

      line
    }
    :retired(_, name) => "retired {name}"
    :retry(slot) => "retry {slot}"
    :damaged(slot) => "damaged {slot}"
    :missed(count) => "missed {count}"
    :restarted => "restarted"
  }
}

pub fn poll(edit monitor: Monitor) -> List<Text> {
  var events = List<Text>()
  monitor.poll_live(
    mapping_size,
    at => Mapping.load(at),
    Clock.monotonic(),
    event => events.push(summary(event)),
  )

  events
}
