// A group that retires, and whose name is declared again, during a poll.
import statblock { Monitor }
import ./helpers { declare, summary }
import ./mapping { FakeMapping, Mapping, mapping_size, poll_mapping, start }

with Mapping = FakeMapping {}

// Calls `act` as soon as the poll has given its first event.
fn poll_and_then<E>(edit monitor: Monitor, act: fn() fails E) -> List<Text> {
  var events = List<Text>()
  monitor.poll_live(mapping_size, at => Mapping.load(at), Clock.monotonic(), event => {
    took = if event is :reading(site) and site.elapsed is some(time) { " in {time}" } else { "" }
    events.push(summary(event) + took)
    if events.size == 1 { act() }
  })

  events
}

test "a group that the poll has already read gets its final reading from the next" {
  var stats = start(keep: 1), monitor = Monitor(each(1, 4, Int.max_value()))
  a = declare(edit stats, "a")
  stats.retire(declare(edit stats, "x"))
  _ = poll_mapping(edit monitor)
  _ = Timer.sleep(1s)
  events = poll_and_then(edit monitor, () => {
    stats.apply(a.counter("hits").add(3))
    stats.retire(a)
    _ = declare(edit stats, "a")
  })

  expect events == ["a: hits=0 up 0 in 1s", "retry 1"]
  _ = Timer.sleep(1s)
  expect poll_and_then(edit monitor, () => {})
    == ["final a: hits=3 up 3 in 1s", "retired a", "a: hits=0"]
}

test "a group that the poll hasn't read yet gets its final reading before its name's next owner" {
  var stats = start(keep: 1), monitor = Monitor()
  _ = declare(edit stats, "first")
  stats.retire(declare(edit stats, "x"))
  a = declare(edit stats, "a")
  _ = poll_mapping(edit monitor)

  // The clock stands still, so it can't be what tells one poll from the next.
  events = poll_and_then(edit monitor, () => {
    stats.retire(a)
    _ = declare(edit stats, "a", 2)
  })

  expect events
    == ["first: hits=0 up 0 in 0s", "final a: hits=0 up 0 in 0s", "retired a", "a: hits=2"]
}
