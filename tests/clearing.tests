// Worked cases of groups that can be cleared.
import statblock {
  Block, Event, Field, Group, GroupId, Memory, Monitor, Publisher, Recording, Replay,
}

const site_fields: List<Field> = [
  Field { name: "requests", kind: :counter },
  Field { name: "sent", kind: :counter },
  Field { name: "open", kind: :gauge },
  Field { name: "load", kind: :float },
]

fn new_publisher(keep: Size = 0) -> Publisher<Block> {
  Publisher.new(Block(64 * 1024), Clock.now(), keep)
}

fn declare<M: Memory + Owned>(edit stats: Publisher<M>, name: Str) -> Group {
  stats.declare(name, site_fields, is_clearable: true)
}

// Declares a site, and gives it these values.
fn declare_with<M: Memory + Owned>(
  edit stats: Publisher<M>,
  name: Str,
  values: (u64, u64, Int, F64),
) -> Group {
  site = declare(edit stats, name)
  stats.apply_all([
    site.counter("requests").add(values.0),
    site.counter("sent").add(values.1),
    site.gauge("open").set(values.2),
    site.float("load").set(values.3),
  ])

  site
}

fn summary(event: Event) -> Text {
  match event {
    :reading(group) => {
      var line = "{if group.is_final { "final " } else { "" }}{group.name}"
      for field in 0..group.fields.size {
        line.add(" {group.value(field)}")
        if group.difference(field) is some(more) { line.add(" (up {more})") }
      }

      line
    }
    :retired(_, name) => "retired {name}"
    :retry(slot) => "retry {slot}"
    :damaged(slot) => "damaged {slot}"
    :missed(count) => "missed {count}"
    :restarted => "restarted"
  }
}

fn poll(edit monitor: Monitor, block: Block) -> List<Text> {
  var events = List<Text>()
  monitor.poll(block.bytes, Clock.monotonic(), event => events.push(summary(event)))
  events
}

fn first_poll(block: Block) -> List<Text> {
  var monitor = Monitor()
  poll(edit monitor, block)
}

// The id of each reading that a new monitor gives.
fn ids(block: Block) -> List<GroupId> {
  var monitor = Monitor(), found = List<GroupId>()
  monitor.poll(block.bytes, Clock.monotonic(), event => if event is :reading(group) {
    found.push(group.id)
  })

  found
}

test "until it's cleared, a group that can be reads like any other" {
  var stats = new_publisher(keep: each(0, 4)), monitor = Monitor()
  a = declare_with(edit stats, "a", (5, 900, -2, 0.5))
  expect first_poll(stats.memory) == ["a 5 900 -2 0.5"]
  _ = poll(edit monitor, stats.memory)
  stats.apply(a.counter("requests").add(3))
  expect poll(edit monitor, stats.memory) == ["a 8 (up 3) 900 (up 0) -2 (up 0) 0.5 (up 0)"]
}

test "counters start again from zero, and the gauges, the id and the handles stay" {
  var stats = new_publisher(), monitor = Monitor()
  a = declare_with(edit stats, "a", (5, 900, -2, 0.5))
  (requests, sent) = (a.counter("requests"), a.counter("sent"))
  stats.clear(a)
  expect poll(edit monitor, stats.memory) == ["a 0 0 -2 0.5"]
  expect ids(stats.memory) == [a.id]
  stats.apply(requests.add(3))
  stats.apply(sent.add(40))
  expect poll(edit monitor, stats.memory) == ["a 3 (up 3) 40 (up 40) -2 (up 0) 0.5 (up 0)"]
}

test "a group can be cleared again and again, even if its counter wraps" {
  var stats = new_publisher()
  a = declare(edit stats, "a")
  requests = a.counter("requests")
  stats.apply(requests.add(each(7, u64.max_value())))
  stats.clear(a)
  stats.apply(requests.add(2))
  expect first_poll(stats.memory) == ["a 2 0 0 0"]
  stats.clear(a)
  stats.clear(a)
  stats.apply(requests.add(1))
  expect first_poll(stats.memory) == ["a 1 0 0 0"]
}

test "clearing one group leaves another alone" {
  var stats = new_publisher()
  a = declare_with(edit stats, "a", (8, 64, 3, 1.5))
  _ = declare_with(edit stats, "b", (8, 64, 3, 1.5))
  stats.clear(a)
  expect first_poll(stats.memory) == ["a 0 0 3 1.5", "b 8 64 3 1.5"]
}

test "all of the counters are cleared or none, wherever the server stops" {
  var stats = Publisher.new(Recording(64 * 1024), Clock.now())
  a = declare_with(edit stats, "a", (5, 900, -2, 0.5))
  var replay = Replay(stats.memory), polls = [first_poll(replay.block)].list()
  stats.clear(a)
  while replay.position < stats.memory.stores.size {
    replay.advance(stats.memory, 1)
    polls.push(first_poll(replay.block))
  }

  polls.dedup()
  expect polls == [["a 5 900 -2 0.5"], ["a 0 0 -2 0.5"]]
}

test "a kept group can't be cleared, and nor can its name's next owner through it" {
  var stats = new_publisher(keep: 4)
  first = declare_with(edit stats, "a", (6, 0, 0, 0.0))
  stats.retire(first)
  expect stats.clear(first) fails :retired
  second = declare_with(edit stats, "a", (2, 0, 0, 0.0))
  expect stats.clear(first) fails :retired
  expect first_poll(stats.memory) == ["final a 6 0 0 0", "retired a", "a 2 0 0 0"]
  expect ids(stats.memory) == [first.id, second.id]
}

test "the group that takes a cleared one's slot and room inherits nothing from it" {
  var stats = new_publisher()
  first = declare_with(edit stats, "a", (6, 7, 0, 0.0))
  stats.clear(first)
  stats.retire(first)
  _ = declare_with(edit stats, "a", (2, 0, 0, 0.0))
  expect stats.clear(first) fails :retired
  expect first_poll(stats.memory) == ["a 2 0 0 0"]
}

test "clearing a group that has no counters changes no value" {
  var stats = new_publisher()
  g = stats.declare("g", [Field { name: "open", kind: :gauge }], is_clearable: true)
  stats.apply(g.gauge("open").set(4))
  e = stats.declare("e", [], is_clearable: true)
  stats.clear(g)
  stats.clear(e)
  expect first_poll(stats.memory) == ["g 4", "e"]
}

test "another publisher's group can't be cleared" {
  var first = new_publisher()
  _ = Timer.sleep(1s)
  var second = new_publisher()
  a = declare_with(edit first, "a", (9, 0, 0, 0.0))
  _ = declare_with(edit second, "a", (9, 0, 0, 0.0))
  expect second.clear(a) fails :retired
  expect first_poll(first.memory) == ["a 9 0 0 0"]
  expect first_poll(second.memory) == ["a 9 0 0 0"]
}

test "a group that wasn't declared as clearable is refused, and nothing changes" {
  var stats = new_publisher(keep: each(0, 4))
  a = stats.declare("a", site_fields[..each(0, 4)])
  before = copy stats.memory.bytes
  expect stats.clear(a) fails :not_clearable
  expect stats.memory.bytes == before
  stats.retire(a)
  expect stats.clear(a) fails :retired
}

test "a difference has all that was added, before a clearing and after it" {
  var stats = new_publisher(keep: each(0, 4)), monitor = Monitor()
  a = declare_with(edit stats, "a", (5, 900, -2, 0.5))
  _ = poll(edit monitor, stats.memory)
  stats.apply(a.counter("requests").add(10))
  stats.clear(a)
  stats.apply(a.counter("requests").add(3))
  expect poll(edit monitor, stats.memory) == ["a 3 (up 13) 0 (up 0) -2 (up 0) 0.5 (up 0)"]
}

test "a final reading shows a clearing, and its difference has what was cleared" {
  var stats = new_publisher(keep: 4), monitor = Monitor()
  a = declare_with(edit stats, "a", (5, 900, -2, 0.5))
  _ = poll(edit monitor, stats.memory)
  stats.apply(a.counter("requests").add(10))
  stats.clear(a)
  stats.retire(a)
  expect poll(edit monitor, stats.memory)
    == ["final a 0 (up 10) 0 (up 0) -2 (up 0) 0.5 (up 0)", "retired a"]
}

test "in a keeping run, a first value has what was cleared, so that it can be billed" {
  var stats = new_publisher(keep: 4), monitor = Monitor()
  a = declare_with(edit stats, "a", (6, 900, -2, 0.5))
  stats.clear(a)
  stats.apply(a.counter("requests").add(2))
  expect poll(edit monitor, stats.memory) == ["a 8 900 -2 0.5"]
  expect poll(edit monitor, stats.memory) == ["a 2 (up 0) 0 (up 0) -2 (up 0) 0.5 (up 0)"]
  stats.retire(a)
  expect first_poll(stats.memory) == ["final a 8 900 -2 0.5", "retired a"]
}

test "since_cleared shows a clearing even in a keeping run's first reading" {
  var stats = new_publisher(keep: 4), monitor = Monitor(), shown = List<Text>()
  a = declare_with(edit stats, "a", (6, 900, -2, 0.5))
  stats.clear(a)
  stats.apply(a.counter("requests").add(2))
  if each(true, false) { stats.retire(a) }
  monitor.poll(stats.memory.bytes, Clock.monotonic(), event => if event is :reading(group) {
    for field in 0..group.fields.size { shown.push("{group.since_cleared(field)}") }
  })

  expect shown == ["2", "0", "-2", "0.5"]
}
