// Worked cases of a publisher that keeps retired groups.
import random
import statblock { Field, Monitor, Publisher, Recording, Replay }
import ./helpers {
  declare, first_poll, hits, ids_and_times, new_publisher, poll, poll_until, started, summary,
}
import ./mapping { FakeMapping, Mapping, mapping_size, poll_mapping, start }

with Mapping = FakeMapping {}

test "each monitor gets one final reading of a retired group, and then its retirement" {
  var stats = new_publisher(keep: 4), monitor = Monitor()
  a = declare(edit stats, "a", 5)
  expect poll(edit monitor, stats.memory.bytes) == ["a: hits=5"]
  stats.apply(a.counter("hits").add(3))
  stats.retire(a)
  _ = Timer.sleep(10s)
  expect ids_and_times(monitor, stats.memory.bytes) == [(a.id, 10s)]
  expect poll(edit monitor, stats.memory.bytes) == ["final a: hits=8 up 3", "retired a"]
  expect poll(edit monitor, stats.memory.bytes) == []
  expect ids_and_times(Monitor(), stats.memory.bytes) == [(a.id, none)]
  expect first_poll(stats.memory.bytes) == ["final a: hits=8", "retired a"]
}

test "a group that came and went between polls is read before its name's next owner" {
  var stats = new_publisher(keep: 4), monitor = Monitor()
  expect poll(edit monitor, stats.memory.bytes) == []
  first = declare(edit stats, "a", 7)
  stats.retire(first)
  second = declare(edit stats, "a", 2)
  expect stats.apply(first.counter("hits").add(1)) fails :retired
  expect first.id != second.id
  expect ids_and_times(monitor, stats.memory.bytes) == [(first.id, none), (second.id, none)]
  expect poll(edit monitor, stats.memory.bytes) == ["final a: hits=7", "retired a", "a: hits=2"]
}

test "a final reading comes first even if the name's next owner has an earlier slot" {
  var stats = new_publisher(keep: 1)
  stats.retire(declare(edit stats, "x"))
  stats.retire(declare(edit stats, "a", 7))
  expect declare(edit stats, "a", 2).id.slot == 0
  expect first_poll(stats.memory.bytes) == ["final a: hits=7", "retired a", "missed 1", "a: hits=2"]
}

test "groups that are dropped unread are counted once, by each monitor" {
  var stats = new_publisher(keep: 2), monitor = Monitor(), newcomer = Monitor()
  groups = ["a", "b", "c", "d", "e"].map(name => declare(edit stats, name))
  _ = poll(edit monitor, stats.memory.bytes)
  for n, group in groups { stats.apply(group.counter("hits").add(u64(n + 1))) }
  for which in [2, 0, 4, 1, 3] { stats.retire(groups[which]) }
  expect poll(edit monitor, stats.memory.bytes) == [
    "retired a",
    "final b: hits=2 up 2",
    "retired b",
    "retired c",
    "final d: hits=4 up 4",
    "retired d",
    "retired e",
    "missed 3",
  ]

  expect poll(edit newcomer, stats.memory.bytes)
    == ["final b: hits=2", "retired b", "final d: hits=4", "retired d", "missed 3"]
  stats.retire(declare(edit stats, "f"))
  expect poll(edit monitor, stats.memory.bytes) == ["final f: hits=0", "retired f"]
  expect poll(edit newcomer, stats.memory.bytes) == ["final f: hits=0", "retired f"]
}

test "a group that's dropped for its room is missed, and a refusal drops none" {
  var stats = new_publisher(4096, keep: 4)
  (x, y, z) = ("x".repeat(1500), "y".repeat(1500), "z".repeat(1500))
  for group in [x, y].map(name => declare(edit stats, name)) { stats.retire(group) }
  expect stats.declare("w".repeat(5000), [hits]) fails :full
  expect first_poll(stats.memory.bytes)
    == ["final {x}: hits=0", "retired {x}", "final {y}: hits=0", "retired {y}"]
  _ = declare(edit stats, z)
  expect first_poll(stats.memory.bytes)
    == ["final {y}: hits=0", "retired {y}", "missed 1", "{z}: hits=0"]
}

test "wherever the server stops in a retirement, each group is live, kept or dropped" {
  var stats = Publisher.new(Recording(64 * 1024), started, keep: 1)
  stats.retire(declare(edit stats, "k", 6))
  a = stats.declare("a", [
    hits,
    Field { name: "open", kind: :gauge },
    Field { name: "load", kind: :float },
  ])

  var replay = Replay(stats.memory), polls = List<List<Text>>()
  stats.apply_all([a.counter("hits").add(4), a.gauge("open").set(-2), a.float("load").set(0.5)])
  stats.retire(a)
  while replay.position < stats.memory.stores.size {
    replay.advance(stats.memory, 1)
    polls.push(first_poll(replay.block.bytes))
  }

  polls.dedup()
  expect polls == [
    ["final k: hits=6", "retired k", "a: hits=0, open=0, load=0"],
    ["final k: hits=6", "retired k", "a: hits=4, open=-2, load=0.5"],
    ["missed 1", "a: hits=4, open=-2, load=0.5"],
    ["final a: hits=4, open=-2, load=0.5", "retired a", "missed 1"],
  ]
}

// Serves 2,000 requests on 200 sites and replaces 10 of them, before each of 1,000 polls. Returns
// the requests that the monitor accounted for.
fn serve_changing_sites(keep: Size, finals_each_poll: Size, missed_each_poll: Size) -> i128 {
  var stats = new_publisher(1 << 20, keep), monitor = Monitor(), rng = random.new(1)
  var sites = List.filled_by(200, n => declare(edit stats, "site-{n}")), total = i128(0)
  var counters = sites.map(site => site.counter("hits"))
  for round in 0..1000 {
    for n in 0..10 {
      for _ in 0..200 { stats.apply(counters[rng.below(200)].add(1)) }
      leaving = rng.below(200)
      stats.retire(sites[leaving])
      sites[leaving] = declare(edit stats, "site-{round}-{n}")
      counters[leaving] = sites[leaving].counter("hits")
    }

    var live = 0, finals = 0, missed = 0
    monitor.poll(stats.memory.bytes, Clock.monotonic(), event => match event {
      :reading(site) => {
        if (site.difference(0) else site.value(0)) is :whole(more) { total += more }
        if site.is_final { finals += 1 } else { live += 1 }
      }
      :missed(count) => missed += count
      :retired(_, _) => {}
      else => panic("unexpected: {summary(event)}")
    })

    expect (live, finals, missed) == (200, finals_each_poll, missed_each_poll)
  }

  total
}

test "every request is accounted for, if enough retired sites are kept" {
  expect serve_changing_sites(keep: 10, finals_each_poll: 10, missed_each_poll: 0) == 2_000_000
}

test "if too few are kept the rest are missed, and if none are then nothing is said" {
  expect serve_changing_sites(keep: 4, finals_each_poll: 4, missed_each_poll: 6) < 2_000_000
  expect serve_changing_sites(keep: 0, finals_each_poll: 0, missed_each_poll: 0) < 2_000_000
}

test "a restart keeps nothing, and the monitor is told of it once" {
  var earlier = new_publisher(keep: 4), monitor = Monitor()
  a = declare(edit earlier, "a", 5)
  _ = poll(edit monitor, earlier.memory.bytes)
  earlier.apply(a.counter("hits").add(3))
  earlier.retire(a)
  var stats = Publisher.new(earlier.memory, started, keep: each(4, 0))
  _ = declare(edit stats, "a", 1)
  expect poll(edit monitor, stats.memory.bytes) == ["restarted", "retired a", "a: hits=1"]
  expect poll(edit monitor, stats.memory.bytes) == ["a: hits=1 up 0"]
  expect first_poll(stats.memory.bytes) == ["a: hits=1"]
}

test "a restart is only told to a monitor that has polled a keeping run, even an empty one" {
  var stats = new_publisher(keep: 0), monitor = Monitor(), told = List<Bool>()
  _ = poll(edit monitor, stats.memory.bytes)
  for keep in [1, 1, 0, 0] {
    stats = Publisher.new(stats.memory, started, keep)
    told.push(poll(edit monitor, stats.memory.bytes) == ["restarted"])
  }

  expect told == [false, true, true, false]
}

test "an event that the caller fails to take isn't lost, and none that it took is repeated" {
  var stats = new_publisher(keep: 2), monitor = Monitor()
  groups = ["a", "b"].map(name => declare(edit stats, name, 1))
  _ = poll(edit monitor, stats.memory.bytes)
  for group in groups + [declare(edit stats, "c", 3)] { stats.retire(group) }
  var events = poll_until(edit monitor, stats.memory.bytes, each(0..7))
  events += poll_until(edit monitor, stats.memory.bytes, each(0..7))
  expect events + poll(edit monitor, stats.memory.bytes) == [
    "retired a",
    "final b: hits=1 up 0",
    "retired b",
    "final c: hits=3",
    "retired c",
    "missed 1",
  ]
}

test "a group that's dropped is missed only if the caller failed to take its final reading" {
  var stats = new_publisher(keep: 1), monitor = Monitor()
  stats.retire(declare(edit stats, "a", 1))
  taken = poll_until(edit monitor, stats.memory.bytes, each(0, 1))
  stats.retire(declare(edit stats, "b", 2))
  expect taken + poll(edit monitor, stats.memory.bytes)
    == if taken.is_empty() {
      ["final b: hits=2", "retired b", "missed 1"]
    } else {
      ["final a: hits=1", "retired a", "final b: hits=2", "retired b"]
    }
}

test "a restart loses no event that the caller failed to take" {
  var earlier = new_publisher(keep: 1), monitor = Monitor()
  for name in ["a", "b"] { earlier.retire(declare(edit earlier, name)) }
  expect poll_until(edit monitor, earlier.memory.bytes, 2) == ["final b: hits=0", "retired b"]
  var stats = Publisher.new(earlier.memory, started, keep: 1)
  stats.retire(declare(edit stats, "c"))
  expect poll_until(edit monitor, stats.memory.bytes, each(0..5))
      + poll(edit monitor, stats.memory.bytes)
    == ["missed 1", "restarted", "final c: hits=0", "retired c"]
}

test "a block that's sized as README.md says keeps all that it's asked to" {
  (live, keep) = (200, 50)
  var stats = new_publisher(32 + (live + keep) * (56 + 19 + "site-0000".size + "hits".size), keep)
  var sites = List.filled_by(live, n => declare(edit stats, "site-{n.zero_pad(4)}"))
  for n in live..1000 {
    stats.retire(sites[n % live])
    sites[n % live] = declare(edit stats, "site-{n.zero_pad(4)}")
  }

  finals = first_poll(stats.memory.bytes).filter(event => event.starts_with("final site-"))
  expect finals.size == keep and finals.all(event => event.ends_with(": hits=0"))
}

test "wherever a restart stops, the monitor is told of it then and not again" {
  var earlier = Publisher.new(Recording(512), started, keep: 1), monitor = Monitor()
  _ = declare(edit earlier, "a")
  var replay = Replay(earlier.memory)
  _ = poll(edit monitor, replay.block.bytes)
  stats = Publisher.new(earlier.memory, started, keep: each(0, 1))
  replay.advance(stats.memory, each(1..=5))
  expect poll(edit monitor, replay.block.bytes) == ["restarted", "retired a"]
  expect poll(edit monitor, stats.memory.block.bytes) == []
}

// Calls `act` as soon as the poll has given its first event, so that a group can retire during it.
fn poll_and_then<E>(edit monitor: Monitor, act: fn() fails E) -> List<Text> {
  var events = List<Text>()
  monitor.poll_live(mapping_size, at => Mapping.load(at), Clock.monotonic(), event => {
    took = if event is :reading(site) and site.elapsed is some(time) { " in {time}" } else { "" }
    events.push(summary(event) + took)
    if events.size == 1 { act() }
  })

  events
}

test "a group that the poll has already read gets its final reading from the next" {
  var stats = start(keep: 1), monitor = Monitor(each(1, 4, Int.max_value()))
  a = declare(edit stats, "a")
  stats.retire(declare(edit stats, "x"))
  _ = poll_mapping(edit monitor)
  _ = Timer.sleep(1s)
  events = poll_and_then(edit monitor, () => {
    stats.apply(a.counter("hits").add(3))
    stats.retire(a)
    _ = declare(edit stats, "a")
  })

  expect events == ["a: hits=0 up 0 in 1s", "retry 1"]
  _ = Timer.sleep(1s)
  expect poll_and_then(edit monitor, () => {})
    == ["final a: hits=3 up 3 in 1s", "retired a", "a: hits=0"]
}

test "a group that the poll hasn't read yet gets its final reading before its name's next owner" {
  var stats = start(keep: 1), monitor = Monitor()
  _ = declare(edit stats, "first")
  stats.retire(declare(edit stats, "x"))
  a = declare(edit stats, "a")
  _ = poll_mapping(edit monitor)

  // The clock stands still, so it can't be what tells one poll from the next.
  events = poll_and_then(edit monitor, () => {
    stats.retire(a)
    _ = declare(edit stats, "a", 2)
  })

  expect events
    == ["first: hits=0 up 0 in 0s", "final a: hits=0 up 0 in 0s", "retired a", "a: hits=2"]
}
