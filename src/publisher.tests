import ./memory { Block }
import /tests/helpers { hits, new_publisher }
import /tests/offsets { backup_at, kept_mark, run_at, sequence_at, state_at, value_at }

fn words(numbers: [u64]) -> List<u8> { numbers.flat_map(n => n.le_bytes().list()) }

test "the layout, worked by hand" {
  var stats = new_publisher(120)
  _ = stats.declare("web", [hits])
  header = concat(["statblk1", words([120, 1000, 1])])
  slot = words([1, 64, 56])
  record = concat([words([56, 1, 0, 0, 0]), "web\0chits\0\0\0\0\0\0\0"])
  expect stats.memory.bytes == concat([header, slot, words([0]), record])
}

test "a block has to have room for its header" {
  expect Publisher.new(Block(each(0, 31)), Moment.epoch()) fails :full
  expect Publisher.new(Block(32), Moment.epoch()) succeeds
}

test "a group fits exactly, and an odd end of the memory isn't used" {
  var exact = new_publisher(112), short = new_publisher(111)
  expect exact.declare("web", [hits]) succeeds
  expect short.declare("web", [hits]) fails :full
}

test "a refused declaration changes nothing" {
  var stats = new_publisher(200)
  _ = stats.declare("web", [hits])
  before = copy stats.memory.bytes
  expect stats.declare("web", []) fails :name_in_use("web")
  expect stats.declare("db", [hits, hits]) fails :duplicate_field("hits")
  expect stats.declare("d\0b", [hits]) fails :zero_byte("d\0b")
  expect stats.declare("db", [Field { ..hits, unit: "x".repeat(99) }]) fails :full
  expect stats.memory.bytes == before
  expect stats.declare("db", [hits]).id.slot == 1
}

test "a retired group's slot, room and name are reused under a new generation" {
  var stats = new_publisher(112)
  first = stats.declare("web", [hits])
  stats.retire(first)
  second = stats.declare("web", [hits])
  expect second.owner.record == first.owner.record
  expect second.id == GroupId { ..first.id, generation: 3 }
  expect stats.retire(first) fails :retired
  expect stats.retire(second) succeeds
}

test "a restarted server refuses the earlier run's handles, whatever the clock says" {
  var earlier = new_publisher(112)
  old_group = earlier.declare("web", [hits])
  var stats = Publisher.new(earlier.memory, Moment.from_ms(each(0, 1, 2)))
  group = stats.declare("web", [hits])
  expect group.id.run > old_group.id.run
  expect stats.retire(old_group) fails :retired
}

test "a run is numbered by the clock, unless an earlier run's number is in the way" {
  var leftovers = Block(112)
  leftovers.store(run_at, 5000)
  expect Publisher.new(leftovers, Moment.from_ms(1)).run == 1000
  expect Publisher.new(new_publisher(112).memory, Moment.from_ms(7)).run == 7000
  expect Publisher.new(new_publisher(112).memory, Moment.from_ms(each(0, 1))).run == 1001
}

const site_fields: List<Field> = [
  hits,
  Field { name: "open", kind: :gauge },
  Field { name: "load", kind: :float },
]

// The three values, after checking that the group is at rest.
fn values(stats: Publisher<Block>, group: Group) -> (u64, Int, F64) {
  expect stats.memory.load(sequence_at(group.owner.record)) % 2 == 0
  found = List.filled_by(3, cell => stats.memory.load(value_at(group.owner.record, cell)))
  expect found == List.filled_by(3, cell => stats.memory.load(backup_at(group.owner.record, cell)))
  (found[0], Int.wrap(found[1]), F64.from_bits(found[2]))
}

test "changes are made one at a time or together, in order" {
  var stats = new_publisher(512)
  site = stats.declare("web", site_fields)
  (requests, open, load) = (site.counter("hits"), site.gauge("open"), site.float("load"))
  stats.apply(requests.add(2))
  stats.apply(open.add(-3))
  expect values(stats, site) == (2, -3, 0.0)
  stats.apply_all([requests.add(1), open.set(9), load.set(0.5), open.add(1), requests.add(4)])
  stats.apply_all([])
  expect values(stats, site) == (7, 10, 0.5)
}

test "a value that's set on its own has its backup set too" {
  var stats = new_publisher(512)
  site = stats.declare("web", site_fields)
  stats.apply(site.gauge("open").set(-9))
  stats.apply(site.float("load").set(0.5))
  expect values(stats, site) == (0, -9, 0.5)
}

fn ask_for_handle(group: Group, kind: Kind, name: Str) {
  match kind {
    :counter => _ = group.counter(name)
    :gauge => _ = group.gauge(name)
    :float => _ = group.float(name)
  }
}

test "a handle is only given for a field of that name and kind" {
  var stats = new_publisher(512)
  site = stats.declare("web", site_fields)
  (name, declared) =
    each(("hits", some(Kind.counter)), ("open", :gauge), ("load", :float), ("x", none))
  kind = each(Kind.all)
  if kind == declared {
    expect ask_for_handle(site, kind, name) succeeds
  } else {
    expect ask_for_handle(site, kind, name) fails :no_such_field(kind, name)
  }
}

test "a counter wraps, but an update that overflows a gauge is undone" {
  var stats = new_publisher(512)
  site = stats.declare("web", site_fields)
  (requests, open) = (site.counter("hits"), site.gauge("open"))
  (limit, step) = each((Int.max_value(), 1), (Int.min_value(), -1))
  stats.apply_all([requests.add(u64.max_value()), requests.add(3), open.set(limit - step)])
  expect stats.apply(open.add(2 * step)) fails :gauge_overflow
  expect stats.apply_all([requests.add(1), open.add(step), open.add(step)]) fails :gauge_overflow
  expect values(stats, site) == (2, limit - step, 0.0)
}

test "a retired group's handle can't write to the group that took its place" {
  var stats = new_publisher(512)
  gone = stats.declare("gone", site_fields)
  stale = gone.counter("hits")
  stats.apply(stale.add(5))
  stats.retire(gone)
  site = stats.declare("next", site_fields)
  expect site.owner.record == gone.owner.record and values(stats, site) == (0, 0, 0.0)
  before = copy stats.memory.bytes
  expect stats.apply(stale.add(1)) fails :retired
  expect stats.apply_all([stale.add(1)]) fails :retired
  expect stats.apply_all([site.counter("hits").add(1), stale.add(1)]) fails :mixed_groups
  expect stats.memory.bytes == before
}

test "an earlier run's change can't be mixed with the group that has its slot and generation" {
  var earlier = new_publisher(512)
  stale = earlier.declare("web", site_fields).counter("hits").add(1)
  var stats = Publisher.new(earlier.memory, Moment.from_ms(1))
  fresh = stats.declare("web", site_fields).counter("hits").add(1)
  before = copy stats.memory.bytes
  expect stats.apply_all(each([fresh, stale], [stale, fresh])) fails :mixed_groups
  expect stats.memory.bytes == before
}

test "two publishers that start at the same time refuse each other's handles" {
  var first = new_publisher(512), second = new_publisher(each(512, 256, 1024))
  (name, fields) = each(
    ("b.example", site_fields),
    ("a.example", [Field { ..hits, name: "miss" }] + site_fields[1..]),
    ("a.example", [Field { ..hits, kind: :gauge }] + site_fields[1..]),
  )

  theirs = first.declare("a.example", site_fields)
  ours = second.declare(name, fields)
  expect ours.id == theirs.id
  stray = theirs.counter("hits").add(77)
  before = copy second.memory.bytes
  expect second.apply(stray) fails :retired
  expect second.apply_all([stray]) fails :retired
  expect second.apply_all([ours.gauge("open").add(1), stray]) fails :mixed_groups
  expect second.retire(theirs) fails :retired
  expect second.clear(theirs) fails :retired
  expect second.memory.bytes == before
}

test "another publisher's handle is refused if its slot or its record is beyond this block" {
  var large = new_publisher(4096), small = new_publisher(112)
  _ = small.declare("0", [hits])
  for n in 0..20 {
    group = large.declare("{n}", [hits])
    expect small.apply(group.counter("hits").add(1)) fails :retired
    expect small.retire(group) fails :retired
  }
}

test "a refusal says what was wrong" {
  expect "{Refusal.name_in_use("web")}" == "there's already a group named web"
  expect "{Refusal.no_such_field(:gauge, "hits")}" == "the group has no gauge named hits"
  expect "{Refusal.not_clearable}" == "the group wasn't declared as one that can be cleared"
  expect "{Refusal.replaced}" == "the publisher has been replaced by another on the same block"
}

// What the block says is in each slot.
fn slot_states(stats: Publisher<Block>) -> List<Str> {
  List.filled_by(stats.slots.size, slot => {
    state = stats.memory.load(state_at(slot))
    if state % 2 == 0 { "vacant" } else if state >= kept_mark { "kept" } else { "live" }
  })
}

test "the layout of a keeping block, worked by hand" {
  var stats = new_publisher(120, keep: 1)
  group = stats.declare("web", [hits])
  stats.apply(group.counter("hits").add(7))
  stats.retire(group)
  header = concat(["statblk1", words([120, 1000]), "\u{1}\0\0\0\0\0\0k"])
  slot = words([(1 << 63) + 1, 64, 56])
  record = concat([words([56, 1, 2, 7, 7]), "web\0chits\0\0\0\0\0\0\0"])
  expect stats.memory.bytes == concat([header, slot, words([0]), record])
}

test "a kept group's name is free, and its handles are refused" {
  var stats = new_publisher(512, keep: 2)
  kept = stats.declare("web", [hits])
  stats.retire(kept)
  before = copy stats.memory.bytes
  expect stats.apply(kept.counter("hits").add(1)) fails :retired
  expect stats.apply_all([kept.counter("hits").add(1)]) fails :retired
  expect stats.retire(kept) fails :retired
  expect stats.memory.bytes == before
  _ = stats.declare("web", [hits])
  expect slot_states(stats) == ["kept", "live"]
}

test "one too many drops the group that was retired longest ago" {
  var stats = new_publisher(512, keep: 2)
  groups = ["a", "b", "c", "d"].map(name => stats.declare(name, []))
  for which in [2, 0] { stats.retire(groups[which]) }
  expect slot_states(stats) == ["kept", "live", "kept", "live"]
  stats.retire(groups[3])
  expect slot_states(stats) == ["kept", "live", "vacant", "kept"]
}

// Four records of 64 bytes fill the block, and all but the third are kept.
fn full_publisher() -> Publisher<Block> {
  var stats = new_publisher(32 + 4 * (24 + 64), keep: Size.max_items())
  groups = ["a", "b", "c", "d"].map(letter => stats.declare(letter.repeat(39), []))
  for which in [1, 3, 0] { stats.retire(groups[which]) }
  stats
}

test "a declaration drops kept groups, oldest first, until it fits" {
  var stats = full_publisher()
  if each(true, false) {
    _ = stats.declare("x".repeat(39), [])
    expect slot_states(stats) == ["kept", "live", "live", "kept"]
  } else {
    _ = stats.declare("x".repeat(each(40, 103)), [])
    expect slot_states(stats) == ["live", "vacant", "live", "vacant"]
  }
}

test "a refused declaration drops no kept group" {
  var stats = full_publisher()
  before = copy stats.memory.bytes
  expect stats.declare("x".repeat(104), []) fails :full
  expect stats.declare("c".repeat(39), []) fails :name_in_use(_)
  expect stats.declare("x", [hits, hits]) fails :duplicate_field("hits")
  expect stats.declare("x\0", []) fails :zero_byte("x\0")
  expect stats.memory.bytes == before
}

test "a kept group is dropped for its slot, if there's only room for the record" {
  var stats = new_publisher(32 + 24 + 32 + 32, keep: 1)
  stats.retire(stats.declare("a", []))
  _ = stats.declare("b", [])
  expect slot_states(stats) == ["live"]
}

test "the layout of a group that can be cleared, worked by hand" {
  var stats = new_publisher(128), short = new_publisher(127)
  expect short.declare("web", [hits], is_clearable: true) fails :full
  group = stats.declare("web", [hits], is_clearable: true)
  stats.apply(group.counter("hits").add(7))
  header = concat(["statblk1", words([128, 1000, 1])])
  record = concat([words([72, 2, 2, 7, 7, 0, 0]), "web\0zchits\0\0\0\0\0\0"])
  expect stats.memory.bytes == concat([header, words([1, 56, 72]), record])
  stats.clear(group)
  stats.apply(group.counter("hits").add(2))

  // The record's size, count and sequence number, and then the counter's cell and its base's.
  expect stats.memory.bytes[56..112] == words([72, 2, 6, 9, 9, 7, 7])
}
