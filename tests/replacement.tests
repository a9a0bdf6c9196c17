// A server that wakes up after another has started on its block.
import statblock { Group, Monitor, Publisher }
import ./mapping { FakeMapping, Mapped, Mapping, declare, hits, poll, start }

with Mapping = FakeMapping {}

fn expect_refused(edit stats: Publisher<Mapped>, group: Group) {
  before = copy Mapping.block.bytes
  counter = group.counter("hits")
  expect stats.apply(counter.add(100)) fails _
  expect stats.apply_all([counter.add(1), counter.add(2)]) fails _
  expect stats.clear(group) fails _
  expect stats.retire(group) fails _
  expect stats.declare("c", [hits]) fails _
  expect Mapping.block.bytes == before
}

test "a publisher that has been replaced is refused, and its replacement carries on" {
  var first = start(keep: each(0, 4)), monitor = Monitor()
  a = declare(edit first, "a", 5, is_clearable: true)
  expect poll(edit monitor) == ["a 5"]
  var second = start(keep: each(0, 4))
  b = declare(edit second, "b", 2)
  expect poll(edit monitor).last_items(2) == ["retired a", "b 2"]
  expect_refused(edit first, a)
  expect poll(edit monitor) == ["b 2 up 0"]
  second.apply(b.counter("hits").add(1))
  expect poll(edit monitor) == ["b 3 up 1"]
  _ = start()
  expect_refused(edit first, a)
  expect_refused(edit second, b)
}
