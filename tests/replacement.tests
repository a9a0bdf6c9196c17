// A server that wakes up after another has started on its block.
import statblock { Group, Monitor, Publisher }
import ./helpers { counter_n, declare, hits }
import ./mapping { FakeMapping, Mapped, Mapping, flip, mapping_size, poll_mapping, start }
import ./offsets { run_at }

with Mapping = FakeMapping {}

fn expect_refused(edit stats: Publisher<Mapped>, group: Group) {
  before = Mapping.stores
  counter = group.counter("hits")
  expect stats.apply(counter.add(100)) fails :replaced
  expect stats.apply_all([counter.add(1), counter.add(2)]) fails :replaced
  expect stats.clear(group) fails :replaced
  expect stats.retire(group) fails :replaced
  expect stats.declare("c", [hits]) fails :replaced
  expect Mapping.stores == before
}

test "a publisher that has been replaced is refused, and its replacement carries on" {
  var first = start(keep: each(0, 4)), monitor = Monitor()
  a = declare(edit first, "a", 5, is_clearable: true)
  expect poll_mapping(edit monitor) == ["a: hits=5"]
  var second = start(keep: each(0, 4))
  b = declare(edit second, "b", 2)
  expect poll_mapping(edit monitor).last_items(2) == ["retired a", "b: hits=2"]
  expect_refused(edit first, a)
  expect poll_mapping(edit monitor) == ["b: hits=2 up 0"]
  second.apply(b.counter("hits").add(1))
  expect poll_mapping(edit monitor) == ["b: hits=3 up 1"]
  _ = start()
  expect_refused(edit first, a)
  expect_refused(edit second, b)
}

test "being replaced comes before any other reason, and before an update of nothing" {
  var first = start()
  (gone, live) = (declare(edit first, "gone"), declare(edit first, "live"))
  first.retire(gone)
  var second = start()
  theirs = declare(edit second, "theirs")
  for group in [gone, live, theirs] { expect_refused(edit first, group) }
  expect first.apply_all([]) fails :replaced
  expect first.apply_all([live, theirs].map(group => group.counter("hits").add(1))) fails :replaced
  expect first.declare(each("live", "\0", "x".repeat(mapping_size)), []) fails :replaced
}

test "a publisher is replaced whatever the clock says, and however often" {
  var publishers = List<Publisher<Mapped>>()
  for _ in 0..3 {
    var latest = Publisher.new(Mapped {}, Moment.from_ms(each(-1, 0, 1, 2)))
    a = declare(edit latest, "a", is_clearable: true)
    for edit earlier in publishers { expect_refused(edit earlier, a) }
    publishers.push(latest)
  }
}

test "a publisher is refused as replaced for just as long as the run number is wrong" {
  run = each(1000, 1001)
  var stats = Publisher.new(Mapped {}, Moment.epoch() + 1us * run), monitor = Monitor()
  a = declare(edit stats, "a", 5, field: counter_n)
  expect a.id.run == run
  _ = poll_mapping(edit monitor)
  flip(run_at, bit: 0)
  before = Mapping.stores
  expect stats.apply(a.counter("n").add(100)) fails :replaced
  expect Mapping.stores == before
  flip(run_at, bit: 0)
  stats.apply(a.counter("n").add(3))
  expect poll_mapping(edit monitor) == ["a: n=8 up 3"]
}
