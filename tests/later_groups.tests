// A wrong word in a slot can show a group that isn't there, under an id that a later group is
// given.
import statblock { Monitor }
import ./mapping { FakeMapping, Mapping, declare, poll, start }

with Mapping = FakeMapping {}

// Flips a bit of slot 0's state.
fn flip(bit: u8) { Mapping.store(32, Mapping.load(32) ^ (1 << bit)) }

// The count of misses doesn't matter here, and nor does the retirement of a false group named a.
fn poll_after_damage(edit monitor: Monitor) -> List<Text> {
  poll(edit monitor).filter(event => event != "retired a" and not event.starts_with("missed"))
}

test "a vacant slot that looked occupied doesn't misname its next group" {
  var stats = start(), monitor = Monitor(each(1, 4))
  a = declare(edit stats, "a", 5)
  _ = poll(edit monitor)
  stats.retire(a)
  _ = poll(edit monitor)
  flip(0)
  _ = poll(edit monitor)
  name = each("b", "a-much-longer-name.example")
  b = declare(edit stats, name, 900)
  expect poll_after_damage(edit monitor) == ["{name} 900"]
  expect poll(edit monitor) == ["{name} 900 up 0"]
  stats.retire(b)
  expect poll(edit monitor) == ["retired {name}"]
}

test "a live group that had a later generation doesn't misname the group that gets it" {
  var stats = start(), monitor = Monitor(each(1, 4))
  groups = [declare(edit stats, "a", 5), declare(edit stats, "x", 1)]
  _ = poll(edit monitor)
  flip(1)
  _ = poll(edit monitor)
  for group in groups { stats.retire(group) }
  _ = declare(edit stats, "y", 1)
  _ = declare(edit stats, "b", 900)
  expect poll_after_damage(edit monitor) == ["retired x", "b 900", "y 1"]
}

test "a vacant slot that looked occupied doesn't misname its next group's final reading" {
  var stats = start(keep: 1), monitor = Monitor(each(1, 4))
  for group in [declare(edit stats, "a", 5), declare(edit stats, "x", 1)] {
    stats.retire(group)
    _ = poll(edit monitor)
  }

  flip(0)
  _ = poll(edit monitor)
  stats.retire(declare(edit stats, "b", 900))
  expect poll_after_damage(edit monitor) == ["final b 900", "retired b"]
}
