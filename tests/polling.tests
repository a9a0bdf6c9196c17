// What a poll finds in a block, when it asks for a retry, and the differences that it gives.
import statblock { Block, Change, Field, Memory, Monitor, Number, Publisher }
import ./helpers { Undelivered, hits, new_publisher, poll, poll_live }
import ./offsets { header_size, record_start, value_at }

test "a monitor learns names, kinds, units and values from the block" {
  var stats = new_publisher(1024), monitor = Monitor()
  expect poll(edit monitor, stats.memory.bytes) == []
  fields: List<Field> = [
    Field { name: "sent", kind: :counter, unit: "B" },
    Field { name: "skew", kind: :gauge, unit: "ms" },
    Field { name: "load", kind: :float },
  ]

  site = stats.declare("web", fields)
  _ = stats.declare("idle", [])
  stats.apply(site.counter("sent").add(u64.max_value()))
  stats.apply_all([site.gauge("skew").set(-4), site.float("load").set(0.25)])
  expect poll(edit monitor, stats.memory.bytes)
    == ["web: sent=18446744073709551615, skew=-4, load=0.25", "idle:"]

  var found = List<List<Field>>()
  monitor.poll(stats.memory.bytes, Clock.monotonic(), event => if event is :reading(group) {
    found.push(group.fields)
  })

  expect found == [fields, []]
}

test "a field is found by its name" {
  var stats = new_publisher(1024), monitor = Monitor(), found = List<Int?>()
  _ = stats.declare("web", [Field { name: "open", kind: :gauge }, hits])
  monitor.poll(stats.memory.bytes, Clock.monotonic(), event => if event is :reading(site) {
    found = [site.find("hits"), site.find("misses")]
  })

  expect found == [1, none]
}

test "a slot that's reused between polls is reported under its new owner" {
  var stats = new_publisher(1024), monitor = Monitor()
  first = stats.declare("a", [hits])
  expect poll(edit monitor, stats.memory.bytes) == ["a: hits=0"]
  stats.retire(first)
  second = stats.declare("b", [hits])
  stats.apply(second.counter("hits").add(9))
  expect poll(edit monitor, stats.memory.bytes) == ["retired a", "b: hits=9"]
  stats.retire(second)
  expect poll(edit monitor, stats.memory.bytes) == ["retired b"]
  expect poll(edit monitor, stats.memory.bytes) == []
}

test "a restarted server's groups aren't taken for the earlier run's" {
  var earlier = new_publisher(1024), monitor = Monitor()
  for name in ["a", "b"] { _ = earlier.declare(name, [hits]) }
  _ = poll(edit monitor, earlier.memory.bytes)
  var stats = if each(true, false) {
    Publisher.new(earlier.memory, Moment.from_ms(1))
  } else {
    Publisher.new(Block(200), Moment.from_ms(2))
  }

  _ = stats.declare("c", [hits])
  expect poll(edit monitor, stats.memory.bytes) == ["retired a", "retired b", "c: hits=0"]
}

test "a clock that's stuck just before 1970 doesn't bring an earlier run back" {
  stuck = Moment.epoch() - 1us
  var first = Publisher.new(Block(1024), stuck), monitor = Monitor()
  _ = first.declare("a", [hits])
  _ = poll(edit monitor, first.memory.bytes)
  second = Publisher.new(first.memory, stuck)
  var third = Publisher.new(second.memory, stuck)
  third.apply(third.declare("b", [hits]).counter("hits").add(3))
  expect poll(edit monitor, third.memory.bytes) == ["retired a", "b: hits=3"]
}

test "a group that never holds still asks for a retry, and doesn't hide the others" {
  var stats = new_publisher(1024), monitor = Monitor()
  busy = stats.declare("busy", [hits]).counter("hits")
  _ = stats.declare("calm", [hits])
  events = poll_live(edit monitor, 1024, Clock.monotonic(), at => {
    stats.apply(busy.add(1))
    stats.memory.load(at)
  })

  expect events == ["retry 0", "calm: hits=0"]
}

// Polls a group that's updated during each of the first few tries to read it.
fn poll_busy(
  edit monitor: Monitor,
  edit stats: Publisher<Block>,
  change: Change,
  spoiled_tries: Size,
  now: MonotonicTime,
) -> List<Text> {
  hits_at = value_at(record_start(stats.memory.bytes, 0), 0)
  var tries = 0
  poll_live(edit monitor, 1024, now, at => {
    if at == hits_at {
      tries += 1
      if tries <= spoiled_tries { stats.apply(change) }
    }

    stats.memory.load(at)
  })
}

test "a group is tried four times, or as often as the monitor was told" {
  var stats = new_publisher(1024)
  hit = stats.declare("web", [hits]).counter("hits").add(1)
  var (monitor, attempts) = each((Monitor(), 4), (Monitor(1), 1), (Monitor(7), 7))
  now = Clock.monotonic()
  expect poll_busy(edit monitor, edit stats, hit, attempts - 1, now) == ["web: hits={attempts - 1}"]
  expect poll_busy(edit monitor, edit stats, hit, attempts, now) == ["retry 0"]
}

// Polls a block of 1024 bytes, and fails the test if that would go on for ever.
fn poll_to_an_end(edit monitor: Monitor, load: fn(Int) -> u64) -> List<Text> {
  var loads = 0
  poll_live(edit monitor, 1024, Clock.monotonic(), at => {
    loads += 1
    expect loads < 1000
    load(at)
  })
}

test "a poll doesn't keep trying once the server has restarted" {
  var earlier = new_publisher(1024), monitor = Monitor(Int.max_value()), is_past_header = false
  _ = earlier.declare("a", [hits])
  var stats = Publisher.new(earlier.memory, Moment.from_ms(2))
  _ = stats.declare("b", [hits])
  events = poll_to_an_end(edit monitor, at => {
    if at >= header_size { is_past_header = true }
    if is_past_header { stats.memory.load(at) } else { earlier.memory.load(at) }
  })

  expect events == ["retry 0"]
  expect poll(edit monitor, stats.memory.bytes) == ["b: hits=0"]
}

test "a poll doesn't keep trying once it has taken in all the records that it may" {
  name = "x".repeat(600)
  var stats = new_publisher(1024), monitor = Monitor(Int.max_value())
  var group = stats.declare(name, []), replacements = 0
  last_word_of_name = 1024 - 8  // A block's first record is at its very end.
  events = poll_to_an_end(edit monitor, at => {
    if at == last_word_of_name and replacements < 3 {
      stats.retire(group) catch _ { panic("the group is live") }
      group = stats.declare(name, []) catch _ { panic("its room is free") }
      replacements += 1
    }

    stats.memory.load(at)
  })

  expect events == ["retry 0"]
  expect poll(edit monitor, stats.memory.bytes) == ["{name}:"]
}

// The differences of a block's only group, and the time that they cover.
fn poll_differences(
  edit monitor: Monitor,
  block: [u8],
  now: MonotonicTime,
) -> (List<Number>, Duration?) {
  var differences = List<Number>(), elapsed: Duration? = none
  monitor.poll(block, now, event => if event is :reading(group) {
    for index in 0..group.fields.size {
      if group.difference(index) is some(difference) { differences.push(difference) }
    }

    elapsed = group.elapsed
  })

  (differences, elapsed)
}

test "differences are since the last reading, for each kind" {
  var stats = new_publisher(1024), monitor = Monitor()
  start = Clock.monotonic()
  site = stats.declare("web", [
    hits,
    Field { name: "open", kind: :gauge },
    Field { name: "load", kind: :float },
  ])

  (requests, open, load) = (site.counter("hits"), site.gauge("open"), site.float("load"))
  stats.apply_all([requests.add(u64.max_value() - 1), open.set(5), load.set(1.5)])
  expect poll_differences(edit monitor, stats.memory.bytes, start) == ([], none)
  stats.apply_all([requests.add(7), open.set(2), load.set(1.0)])
  expect poll_differences(edit monitor, stats.memory.bytes, start + 2s)
    == ([:whole(7), :whole(-3), :real(-0.5)], 2s)
  expect poll_differences(edit monitor, stats.memory.bytes, start + 3s)
    == ([:whole(0), :whole(0), :real(0.0)], 1s)
}

test "a group that comes back under the same name, in the same slot, has no difference" {
  var stats = new_publisher(1024), monitor = Monitor()
  first = stats.declare("web", [hits])
  stats.apply(first.counter("hits").add(100))
  _ = poll(edit monitor, stats.memory.bytes)
  stats.retire(first)
  stats.apply(stats.declare("web", [hits]).counter("hits").add(3))
  expect poll_differences(edit monitor, stats.memory.bytes, Clock.monotonic()) == ([], none)
}

test "a difference that couldn't be delivered is part of the next one" {
  var stats = new_publisher(1024), monitor = Monitor()
  start = Clock.monotonic()
  requests = stats.declare("web", [hits]).counter("hits")
  _ = poll_differences(edit monitor, stats.memory.bytes, start)
  stats.apply(requests.add(1))
  expect monitor.poll(stats.memory.bytes, start + 1s, _ => fail Undelivered {}) fails Undelivered {}
  stats.apply(requests.add(2))
  expect poll_differences(edit monitor, stats.memory.bytes, start + 2s) == ([:whole(3)], 2s)
}

test "a poll that ends in a retry doesn't shorten the time that the next difference covers" {
  var stats = new_publisher(1024), monitor = Monitor(2)
  start = Clock.monotonic()
  hit = stats.declare("web", [hits]).counter("hits").add(1)
  _ = poll_differences(edit monitor, stats.memory.bytes, start)
  expect poll_busy(edit monitor, edit stats, hit, 2, start + 1s) == ["retry 0"]
  expect poll_differences(edit monitor, stats.memory.bytes, start + 3s) == ([:whole(2)], 3s)
}

test "a retirement that couldn't be delivered is reported by the next poll" {
  var stats = new_publisher(1024), monitor = Monitor()
  site = stats.declare("web", [hits])
  _ = poll(edit monitor, stats.memory.bytes)
  stats.retire(site)
  expect monitor.poll(
    stats.memory.bytes,
    Clock.monotonic(),
    _ => fail Undelivered {},
  ) fails Undelivered {}
  expect poll(edit monitor, stats.memory.bytes) == ["retired web"]
  expect poll(edit monitor, stats.memory.bytes) == []
}
