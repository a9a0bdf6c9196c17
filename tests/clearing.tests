// Worked cases of groups that can be cleared.
import statblock { Block, Event, Field, Group, Memory, Monitor, Publisher }

const site_fields: List<Field> = [
  Field { name: "requests", kind: :counter },
  Field { name: "sent", kind: :counter },
  Field { name: "open", kind: :gauge },
  Field { name: "load", kind: :float },
]

fn new_publisher(keep: Size = 0) -> Publisher<Block> {
  Publisher.new(Block(64 * 1024), Clock.now(), keep)
}

fn declare<M: Memory + Owned>(edit stats: Publisher<M>, name: Str) -> Group {
  stats.declare(name, site_fields, is_clearable: true)
}

// Declares a site, and gives it these values.
fn declare_with<M: Memory + Owned>(
  edit stats: Publisher<M>,
  name: Str,
  values: (u64, u64, Int, F64),
) -> Group {
  site = declare(edit stats, name)
  stats.apply_all([
    site.counter("requests").add(values.0),
    site.counter("sent").add(values.1),
    site.gauge("open").set(values.2),
    site.float("load").set(values.3),
  ])

  site
}

fn summary(event: Event) -> Text {
  match event {
    :reading(group) => {
      var line = "{if group.is_final { "final " } else { "" }}{group.name}"
      for field in 0..group.fields.size {
        line.add(" {group.value(field)}")
        if group.difference(field) is some(more) { line.add(" (up {more})") }
      }

      line
    }
    :retired(_, name) => "retired {name}"
    :retry(slot) => "retry {slot}"
    :damaged(slot) => "damaged {slot}"
    :missed(count) => "missed {count}"
    :restarted => "restarted"
  }
}

fn poll(edit monitor: Monitor, block: Block) -> List<Text> {
  var events = List<Text>()
  monitor.poll(block.bytes, Clock.monotonic(), event => events.push(summary(event)))
  events
}

fn first_poll(block: Block) -> List<Text> {
  var monitor = Monitor()
  poll(edit monitor, block)
}

test "until it's cleared, a group that can be reads like any other" {
  var stats = new_publisher(keep: each(0, 4)), monitor = Monitor()
  a = declare_with(edit stats, "a", (5, 900, -2, 0.5))
  expect first_poll(stats.memory) == ["a 5 900 -2 0.5"]
  _ = poll(edit monitor, stats.memory)
  stats.apply(a.counter("requests").add(3))
  expect poll(edit monitor, stats.memory) == ["a 8 (up 3) 900 (up 0) -2 (up 0) 0.5 (up 0)"]
}
