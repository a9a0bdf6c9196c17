import ./description { Field }
import ./memory { Block }
import ./publisher { Publisher }

const hits = Field { name: "hits", kind: :counter }

fn new_publisher() -> Publisher<Block> { Publisher.new(Block(1024), Moment.from_ms(1)) }

fn summary(event: Event) -> Text {
  match event {
    :reading(group) => {
      var line = "{group.name}:"
      for index, field in group.fields {
        line.add(" {field.name}={group.value(index)}{field.unit}")
      }

      line
    }
    :retired(_, name) => "retired {name}"
    :retry(slot) => "retry {slot}"
    :damaged(slot) => "damaged {slot}"
  }
}

fn Monitor.events(edit self, block: [u8]) -> List<Text> {
  var events = List<Text>()
  @poll(block, event => events.push(summary(event)))
  events
}

test "a monitor learns names, kinds, units and values from the block" {
  var stats = new_publisher(), monitor = Monitor()
  expect monitor.events(stats.memory.bytes) == []
  site = stats.declare("web", [
    Field { name: "sent", kind: :counter, unit: "B" },
    Field { name: "skew", kind: :gauge, unit: "ms" },
    Field { name: "load", kind: :float },
  ])

  _ = stats.declare("idle", [])
  stats.apply(site.counter("sent").add(u64.max_value()))
  stats.apply_all([site.gauge("skew").set(-4), site.float("load").set(0.25)])
  expect monitor.events(stats.memory.bytes)
    == ["web: sent=18446744073709551615B skew=-4ms load=0.25", "idle:"]
}

test "a slot that's reused between polls is reported under its new owner" {
  var stats = new_publisher(), monitor = Monitor()
  first = stats.declare("a", [hits])
  expect monitor.events(stats.memory.bytes) == ["a: hits=0"]
  stats.retire(first)
  second = stats.declare("b", [hits])
  stats.apply(second.counter("hits").add(9))
  expect monitor.events(stats.memory.bytes) == ["retired a", "b: hits=9"]
  stats.retire(second)
  expect monitor.events(stats.memory.bytes) == ["retired b"]
  expect monitor.events(stats.memory.bytes) == []
}

test "a restarted server's groups aren't taken for the earlier run's" {
  var earlier = new_publisher(), monitor = Monitor()
  for name in ["a", "b"] { _ = earlier.declare(name, [hits]) }
  _ = monitor.events(earlier.memory.bytes)
  var stats = if each(true, false) {
    Publisher.new(earlier.memory, Moment.from_ms(1))
  } else {
    Publisher.new(Block(200), Moment.from_ms(2))
  }

  _ = stats.declare("c", [hits])
  expect monitor.events(stats.memory.bytes) == ["retired a", "retired b", "c: hits=0"]
}

test "a group that never holds still asks for a retry, and doesn't hide the others" {
  var stats = new_publisher(), monitor = Monitor(), events = List<Text>()
  busy = stats.declare("busy", [hits]).counter("hits")
  _ = stats.declare("calm", [hits])
  monitor.poll_live(
    1024,
    at => {
      stats.apply(busy.add(1))
      stats.memory.bytes.load_le64(at)
    },
    event => events.push(summary(event)),
  )

  expect events == ["retry 0", "calm: hits=0"]
}
