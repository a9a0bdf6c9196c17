// What most tests do: start a publisher, declare groups, and put a poll's events into words.
import statblock { Block, Event, Field, Group, GroupId, Memory, Monitor, Publisher }

pub const hits = Field { name: "hits", kind: :counter }
pub const counter_n = Field { name: "n", kind: :counter }
pub const two_fields: List<Field> = [hits, Field { name: "load", kind: :float, unit: "%" }]

// A first run that starts then has the number 1000.
pub const started = Moment.from_ms(1)

pub fn new_publisher(size: Size = 64 * 1024, keep: Size = 0) -> Publisher<Block> {
  Publisher.new(Block(size), started, keep)
}

// Groups a and b are kept.
pub fn publisher_with_two_kept() -> Publisher<Block> {
  var stats = new_publisher(512, keep: 2)
  for name in ["a", "b"] { stats.retire(stats.declare(name, two_fields)) }
  stats
}

// Declares a group of one counter, and adds to that.
pub fn declare<M: Memory + Owned>(
  edit stats: Publisher<M>,
  name: Str,
  amount: u64 = 0,
  is_clearable: Bool = false,
  field: Field = hits,
) -> Group {
  group = stats.declare(name, [field], is_clearable)
  stats.apply(group.counter(field.name).add(amount))
  group
}

// A reading looks like "final a: hits=8 up 3, load=0.5 up 0".
pub fn summary(event: Event) -> Text {
  match event {
    :reading(group) => {
      var line = "{if group.is_final { "final " } else { "" }}{group.name}:"
      for index, field in group.fields {
        line.add("{if index > 0 { "," } else { "" }} {field.name}={group.value(index)}")
        if group.difference(index) is some(more) { line.add(" up {more}") }
      }

      line
    }
    :retired(_, name) => "retired {name}"
    :retry(slot) => "retry {slot}"
    :damaged(slot) => "damaged {slot}"
    :missed(count) => "missed {count}"
    :restarted => "restarted"
  }
}

pub fn poll(edit monitor: Monitor, block: [u8]) -> List<Text> {
  var events = List<Text>()
  monitor.poll(block, Clock.monotonic(), event => events.push(summary(event)))
  events
}

pub fn poll_live(
  edit monitor: Monitor,
  size: Size,
  now: MonotonicTime,
  load: fn(Int) -> u64,
) -> List<Text> {
  var events = List<Text>()
  monitor.poll_live(size, load, now, event => events.push(summary(event)))
  events
}

// Cuts each reading short after its group's name, as in "final a".
pub fn poll_names(edit monitor: Monitor, block: [u8]) -> List<Text> {
  poll(edit monitor, block).map(event => copy event.cut(':').0)
}

// What a new monitor would say.
pub fn first_poll(block: [u8]) -> List<Text> {
  var monitor = Monitor()
  poll(edit monitor, block)
}

// The id and the elapsed time of each reading that a monitor would give.
pub fn ids_and_times(monitor: Monitor, block: [u8]) -> List<(GroupId, Duration?)> {
  var trial = copy monitor, found = List<(GroupId, Duration?)>()
  trial.poll(block, Clock.monotonic(), event => if event is :reading(group) {
    found.push((group.id, group.elapsed))
  })

  found
}

pub data Undelivered {}

// Polls with a caller that fails to take one of the events, and returns those that it took.
pub fn poll_until(edit monitor: Monitor, block: [u8], failing_at: Size) -> List<Text> {
  var events = List<Text>()
  monitor.poll(block, Clock.monotonic(), event => {
    if events.size == failing_at { fail Undelivered {} }
    events.push(summary(event))
  }) catch Undelivered {} {}

  events
}
