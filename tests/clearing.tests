// Worked cases of groups that can be cleared.
import statblock { Block, Field, Group, Memory, Monitor, Publisher, Recording, Replay }
import ./helpers { first_poll, ids_and_times, new_publisher, poll, started }

const site_fields: List<Field> = [
  Field { name: "requests", kind: :counter },
  Field { name: "sent", kind: :counter },
  Field { name: "open", kind: :gauge },
  Field { name: "load", kind: :float },
]

// Declares a site that can be cleared, and gives it these values.
fn declare_site<M: Memory + Owned>(
  edit stats: Publisher<M>,
  name: Str,
  values: (u64, u64, Int, F64),
) -> Group {
  site = stats.declare(name, site_fields, is_clearable: true)
  stats.apply_all([
    site.counter("requests").add(values.0),
    site.counter("sent").add(values.1),
    site.gauge("open").set(values.2),
    site.float("load").set(values.3),
  ])

  site
}

test "until it's cleared, a group that can be reads like any other" {
  var stats = new_publisher(keep: each(0, 4)), monitor = Monitor()
  a = declare_site(edit stats, "a", (5, 900, -2, 0.5))
  expect first_poll(stats.memory.bytes) == ["a: requests=5, sent=900, open=-2, load=0.5"]
  _ = poll(edit monitor, stats.memory.bytes)
  stats.apply(a.counter("requests").add(3))
  expect poll(edit monitor, stats.memory.bytes)
    == ["a: requests=8 up 3, sent=900 up 0, open=-2 up 0, load=0.5 up 0"]
}

test "counters start again from zero, and the gauges, the id and the handles stay" {
  var stats = new_publisher(), monitor = Monitor()
  a = declare_site(edit stats, "a", (5, 900, -2, 0.5))
  (requests, sent) = (a.counter("requests"), a.counter("sent"))
  stats.clear(a)
  expect poll(edit monitor, stats.memory.bytes) == ["a: requests=0, sent=0, open=-2, load=0.5"]
  expect ids_and_times(Monitor(), stats.memory.bytes) == [(a.id, none)]
  stats.apply(requests.add(3))
  stats.apply(sent.add(40))
  expect poll(edit monitor, stats.memory.bytes)
    == ["a: requests=3 up 3, sent=40 up 40, open=-2 up 0, load=0.5 up 0"]
}

test "a group can be cleared again and again, even if its counter wraps" {
  var stats = new_publisher()
  a = stats.declare("a", site_fields, is_clearable: true)
  requests = a.counter("requests")
  stats.apply(requests.add(each(7, u64.max_value())))
  stats.clear(a)
  stats.apply(requests.add(2))
  expect first_poll(stats.memory.bytes) == ["a: requests=2, sent=0, open=0, load=0"]
  stats.clear(a)
  stats.clear(a)
  stats.apply(requests.add(1))
  expect first_poll(stats.memory.bytes) == ["a: requests=1, sent=0, open=0, load=0"]
}

test "clearing one group leaves another alone" {
  var stats = new_publisher()
  a = declare_site(edit stats, "a", (8, 64, 3, 1.5))
  _ = declare_site(edit stats, "b", (8, 64, 3, 1.5))
  stats.clear(a)
  expect first_poll(stats.memory.bytes)
    == ["a: requests=0, sent=0, open=3, load=1.5", "b: requests=8, sent=64, open=3, load=1.5"]
}

test "all of the counters are cleared or none, wherever the server stops" {
  var stats = Publisher.new(Recording(64 * 1024), Clock.now())
  a = declare_site(edit stats, "a", (5, 900, -2, 0.5))
  var replay = Replay(stats.memory), polls = [first_poll(replay.block.bytes)].list()
  stats.clear(a)
  while replay.position < stats.memory.stores.size {
    replay.advance(stats.memory, 1)
    polls.push(first_poll(replay.block.bytes))
  }

  polls.dedup()
  expect polls == [
    ["a: requests=5, sent=900, open=-2, load=0.5"],
    ["a: requests=0, sent=0, open=-2, load=0.5"],
  ]
}

test "a kept group can't be cleared, and nor can its name's next owner through it" {
  var stats = new_publisher(keep: 4)
  first = declare_site(edit stats, "a", (6, 0, 0, 0.0))
  stats.retire(first)
  expect stats.clear(first) fails :retired
  second = declare_site(edit stats, "a", (2, 0, 0, 0.0))
  expect stats.clear(first) fails :retired
  expect first_poll(stats.memory.bytes) == [
    "final a: requests=6, sent=0, open=0, load=0",
    "retired a",
    "a: requests=2, sent=0, open=0, load=0",
  ]
  expect ids_and_times(Monitor(), stats.memory.bytes) == [(first.id, none), (second.id, none)]
}

test "the group that takes a cleared one's slot and room inherits nothing from it" {
  var stats = new_publisher()
  first = declare_site(edit stats, "a", (6, 7, 0, 0.0))
  stats.clear(first)
  stats.retire(first)
  _ = declare_site(edit stats, "a", (2, 0, 0, 0.0))
  expect stats.clear(first) fails :retired
  expect first_poll(stats.memory.bytes) == ["a: requests=2, sent=0, open=0, load=0"]
}

test "clearing a group that has no counters changes no value" {
  var stats = new_publisher()
  g = stats.declare("g", [Field { name: "open", kind: :gauge }], is_clearable: true)
  stats.apply(g.gauge("open").set(4))
  e = stats.declare("e", [], is_clearable: true)
  stats.clear(g)
  stats.clear(e)
  expect first_poll(stats.memory.bytes) == ["g: open=4", "e:"]
}

test "another publisher's group can't be cleared" {
  var first = new_publisher(), second = Publisher.new(Block(64 * 1024), started + 1s)
  a = declare_site(edit first, "a", (9, 0, 0, 0.0))
  _ = declare_site(edit second, "a", (9, 0, 0, 0.0))
  expect second.clear(a) fails :retired
  expect first_poll(first.memory.bytes) == ["a: requests=9, sent=0, open=0, load=0"]
  expect first_poll(second.memory.bytes) == ["a: requests=9, sent=0, open=0, load=0"]
}

test "a group that wasn't declared as clearable is refused, and nothing changes" {
  var stats = new_publisher(keep: each(0, 4))
  a = stats.declare("a", site_fields[..each(0, 4)])
  before = copy stats.memory.bytes
  expect stats.clear(a) fails :not_clearable
  expect stats.memory.bytes == before
  stats.retire(a)
  expect stats.clear(a) fails :retired
}

test "a difference has all that was added, before a clearing and after it" {
  var stats = new_publisher(keep: each(0, 4)), monitor = Monitor()
  a = declare_site(edit stats, "a", (5, 900, -2, 0.5))
  _ = poll(edit monitor, stats.memory.bytes)
  stats.apply(a.counter("requests").add(10))
  stats.clear(a)
  stats.apply(a.counter("requests").add(3))
  expect poll(edit monitor, stats.memory.bytes)
    == ["a: requests=3 up 13, sent=0 up 0, open=-2 up 0, load=0.5 up 0"]
}

test "a final reading shows a clearing, and its difference has what was cleared" {
  var stats = new_publisher(keep: 4), monitor = Monitor()
  a = declare_site(edit stats, "a", (5, 900, -2, 0.5))
  _ = poll(edit monitor, stats.memory.bytes)
  stats.apply(a.counter("requests").add(10))
  stats.clear(a)
  stats.retire(a)
  expect poll(edit monitor, stats.memory.bytes)
    == ["final a: requests=0 up 10, sent=0 up 0, open=-2 up 0, load=0.5 up 0", "retired a"]
}

test "in a keeping run, a first value has what was cleared, so that it can be billed" {
  var stats = new_publisher(keep: 4), monitor = Monitor()
  a = declare_site(edit stats, "a", (6, 900, -2, 0.5))
  stats.clear(a)
  stats.apply(a.counter("requests").add(2))
  expect poll(edit monitor, stats.memory.bytes) == ["a: requests=8, sent=900, open=-2, load=0.5"]
  expect poll(edit monitor, stats.memory.bytes)
    == ["a: requests=2 up 0, sent=0 up 0, open=-2 up 0, load=0.5 up 0"]
  stats.retire(a)
  expect first_poll(stats.memory.bytes)
    == ["final a: requests=8, sent=900, open=-2, load=0.5", "retired a"]
}

test "since_cleared shows a clearing even in a keeping run's first reading" {
  var stats = new_publisher(keep: 4), monitor = Monitor(), shown = List<Text>()
  a = declare_site(edit stats, "a", (6, 900, -2, 0.5))
  stats.clear(a)
  stats.apply(a.counter("requests").add(2))
  if each(true, false) { stats.retire(a) }
  monitor.poll(stats.memory.bytes, Clock.monotonic(), event => if event is :reading(group) {
    for field in 0..group.fields.size { shown.push("{group.since_cleared(field)}") }
  })

  expect shown == ["2", "0", "-2", "0.5"]
}
