// A wrong word in a slot can show a group that isn't there, under an id that a later group is
// given.
import random { Rng }
import statblock { Field, Group, Monitor, Number, Publisher, Recording, Replay }
import ./helpers { declare, hits, poll_names, publisher_with_two_kept, summary, two_fields }
import ./mapping { FakeMapping, Mapped, Mapping, flip, mapping_size, poll_mapping, start }
import ./offsets { kept_mark, record_size_at, record_start_at, slot_size, state_at, with_word }

with Mapping = FakeMapping {}

// The count of misses doesn't matter here, and nor does the retirement of a false group named a.
fn poll_after_damage(edit monitor: Monitor) -> List<Text> {
  poll_mapping(edit monitor)
    .filter(event => event != "retired a" and not event.starts_with("missed"))
}

test "a vacant slot that looked occupied doesn't misname its next group" {
  var stats = start(), monitor = Monitor(each(1, 4))
  a = declare(edit stats, "a", 5)
  _ = poll_mapping(edit monitor)
  stats.retire(a)
  _ = poll_mapping(edit monitor)
  flip(state_at(0), bit: 0)
  _ = poll_mapping(edit monitor)
  name = each("b", "a-much-longer-name.example")
  b = declare(edit stats, name, 900)
  expect poll_after_damage(edit monitor) == ["{name}: hits=900"]
  expect poll_mapping(edit monitor) == ["{name}: hits=900 up 0"]
  stats.retire(b)
  expect poll_mapping(edit monitor) == ["retired {name}"]
}

test "a live group that had a later generation doesn't misname the group that gets it" {
  var stats = start(), monitor = Monitor(each(1, 4))
  groups = [declare(edit stats, "a", 5), declare(edit stats, "x", 1)]
  _ = poll_mapping(edit monitor)
  flip(state_at(0), bit: 1)
  _ = poll_mapping(edit monitor)
  for group in groups { stats.retire(group) }
  _ = declare(edit stats, "y", 1)
  _ = declare(edit stats, "b", 900)
  expect poll_after_damage(edit monitor) == ["retired x", "b: hits=900", "y: hits=1"]
}

test "a vacant slot that looked occupied doesn't misname its next group's final reading" {
  var stats = start(keep: 1), monitor = Monitor(each(1, 4))
  for group in [declare(edit stats, "a", 5), declare(edit stats, "x", 1)] {
    stats.retire(group)
    _ = poll_mapping(edit monitor)
  }

  flip(state_at(0), bit: 0)
  _ = poll_mapping(edit monitor)
  stats.retire(declare(edit stats, "b", 900))
  expect poll_after_damage(edit monitor) == ["final b: hits=900", "retired b"]
}

test "a kept group that had a later generation doesn't take that group's final reading" {
  var stats = start(keep: 2), monitor = Monitor(each(1, 4))
  stats.retire(declare(edit stats, "a", 5))
  _ = poll_mapping(edit monitor)
  flip(state_at(0), bit: 1)
  _ = poll_mapping(edit monitor)
  for (name, amount) in [("x", u64(0)), ("y", 0), ("b", 900)] {
    stats.retire(declare(edit stats, name, amount))
  }

  expect poll_after_damage(edit monitor)
    == ["final b: hits=900", "retired b", "final y: hits=0", "retired y"]
  expect poll_mapping(edit monitor) == []
}

test "a later group with the false one's name and fields is told apart if it's in another place" {
  var stats = start(), monitor = Monitor()
  for group in [declare(edit stats, "a", 5), declare(edit stats, "x")] { stats.retire(group) }
  flip(state_at(0), bit: 0)
  expect poll_mapping(edit monitor) == ["a: hits=5"]
  _ = declare(edit stats, "y", 1)
  _ = declare(edit stats, "a", 900)
  expect poll_after_damage(edit monitor) == ["a: hits=900", "y: hits=1"]
}

test "a generation that was wrong doesn't hide the final readings of its slot's later groups" {
  var stats = publisher_with_two_kept(), monitor = Monitor()
  block = with_word(stats.memory.bytes, state_at(0), each(4, 1000, kept_mark + 5, u64.max_value()))
  _ = poll_names(edit monitor, block)
  for name in ["c", "d"] { stats.retire(stats.declare(name, two_fields)) }
  events = poll_names(edit monitor, stats.memory.bytes)
  expect events.filter(event => event.starts_with("final")) == ["final d", "final c"]
}

test "a vacant slot that looked kept doesn't hide the final reading of its next group" {
  var stats = publisher_with_two_kept(), monitor = Monitor()
  stats.retire(stats.declare("c", two_fields))
  block = with_word(stats.memory.bytes, state_at(0), kept_mark + 3)
  _ = poll_names(edit monitor, block)
  d = stats.declare("d", two_fields)
  expect poll_names(edit monitor, stats.memory.bytes) == ["d"]
  stats.retire(d)
  expect poll_names(edit monitor, stats.memory.bytes) == ["final d", "retired d"]
}

// A live or kept site, and what the monitor was last told of it.
type Site { group: Group, field: Field, total: u64 = 0, last_read: u64? = none, finals: Size = 0 }

type World {
  stats: Publisher<Mapped>,
  keep: Size,
  monitor: Monitor,
  live: List<Site> = [],
  kept: List<Site> = [],
  declared: Size = 0,
  slots: Size = 0,
  wrong_slot: Size? = none,  // Nothing is asked of it until it has been given to a later group.
}

// No two sites are quite the same, but most differ only in their name, or only in their unit.
fn World.declare(edit self, edit rng: Rng) {
  @declared += 1
  label = "{@declared.zero_pad(3)}{"x".repeat([0, 0, 0, 20][rng.below(4)])}"
  name = if rng.chance(0.5) { label } else { "sss" }
  field = Field { ..hits, unit: if name == label { "uuu" } else { label } }
  group = @stats.declare(name, [field], is_clearable: rng.chance(0.1)) catch :name_in_use(_) {
    return
  }

  if @wrong_slot == group.id.slot { @wrong_slot = none }
  @slots = max(@slots, group.id.slot + 1)
  @live.push(Site { group, field })
}

fn World.damage(edit self, edit rng: Rng) {
  slot = rng.below(@slots)
  state = state_at(slot)
  at = [state, state, state, record_start_at(slot), record_size_at(slot)][rng.below(5)]
  word = Mapping.load(at)
  choices = [
    word ^ (1 << [0, 1, 2, 63][rng.below(4)]),
    word + u64(rng.below(5)),
    (word + u64(rng.below(5))) ^ kept_mark,
    Mapping.load(at + slot_size),
  ]

  Mapping.store(at, choices[rng.below(choices.size)])
  @wrong_slot = slot
}

fn World.take_step(edit self, edit rng: Rng) {
  roll = rng.below(10)
  if @live.is_empty() or (roll < 4 and @live.size < 3) { return @declare(edit rng) }

  which = rng.below(@live.size)
  if roll < 6 {
    amount = u64(1 + rng.below(1000))
    @stats.apply(@live[which].group.counter("hits").add(amount))
    @live[which].total += amount
  } else {
    @stats.retire(@live[which].group)
    @kept.push(@live.remove(which))
    if @kept.size > @keep { _ = @kept.remove(0) }
  }
}

// Each reading is of the site that's really there. No live site is left out, and each kept one has
// had exactly one final reading.
fn World.poll(edit self) {
  var read_live = List<Size>()
  @monitor.poll_live(mapping_size, at => Mapping.load(at), Clock.monotonic(), event => match event {
    :reading(reading) => if reading.id.slot != @wrong_slot {
      edit sites = if reading.is_final { @kept } else { @live }
      edit site = sites.first_where(site => site.group.id == reading.id)
        else panic("{summary(event)} isn't in the block")
      expect reading.name == site.group.name and reading.fields == [site.field]
      expect reading.value(0) == :whole(site.total)
      expect reading.difference(0) == site.last_read.map(last => Number.whole(site.total - last))
      site.last_read = site.total
      if reading.is_final { site.finals += 1 } else { read_live.push(reading.id.slot) }
    }
    :retry(slot) | :damaged(slot) => expect slot == @wrong_slot
    :retired(_, _) | :missed(_) => {}
    :restarted => panic("the server hasn't restarted")
  })

  for site in @kept { expect site.group.id.slot == @wrong_slot or site.finals == 1 }
  expect read_live
    == @live.map(site => site.group.id.slot).filter(slot => slot != @wrong_slot).sorted()
}

test "a wrong word in a slot changes nothing that's read of its later groups" (seed: u32) {
  var rng = random.new(seed), keep = each(0, 1, 2)
  var world = World { stats: start(keep), keep, monitor: Monitor(1) }
  for _ in 0..60 {
    for _ in 0..1 + rng.below(8) { world.take_step(edit rng) }
    if world.wrong_slot is none and rng.chance(0.7) { world.damage(edit rng) }
    world.poll()
  }
}

test "a false group isn't given a later one's values, wherever in a poll that comes and goes" {
  var stats = Publisher.new(Recording(256), Moment.epoch(), keep: each(0, 1)), monitor = Monitor(1)
  for _ in 0..2 { stats.retire(stats.declare("a", [hits])) }
  var replay = Replay(stats.memory)
  (vacant, wrong) = (replay.load(state_at(0)), replay.load(state_at(0)) + 1 + each(0, kept_mark))
  b = stats.declare("b", [hits])
  stats.apply(b.counter("hits").add(900))
  arrived = stats.memory.stores.size

  // In the end, a real group has the false one's name, slot and room.
  stats.retire(b)
  stats.retire(stats.declare("a", [hits]))
  expect stats.declare("a", [hits]).id.slot == 0

  // The first poll is of the false group, and the server goes on at two moments in the second.
  for first in 0..50 {
    for second in first..50 {
      var block = copy replay, trial = copy monitor
      for is_moving in [false, true] {
        var loads = 0
        trial.poll_live(
          256,
          at => {
            if is_moving and loads == first {
              block.advance(stats.memory, arrived - block.position)
            }

            if is_moving and loads == second { block.advance(stats.memory, 1000) }
            loads += 1
            if at == state_at(0) and block.load(at) == vacant { wrong } else { block.load(at) }
          },
          Clock.monotonic(),
          event => if event is :reading(site) {
            expect site.name == "b" or site.value(0) == :whole(0)
          },
        )
      }
    }
  }
}
