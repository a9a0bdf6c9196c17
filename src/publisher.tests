import ./memory { Block }

const hits = Field { name: "hits", kind: :counter }

fn new_publisher(size: Size) -> Publisher<Block> { Publisher.new(Block(size), Moment.from_ms(1)) }

fn words(numbers: [u64]) -> List<u8> { numbers.flat_map(n => n.le_bytes().list()) }

test "the layout, worked by hand" {
  var stats = new_publisher(120)
  _ = stats.declare("web", [hits])
  header = concat(["statblk1", words([120, 1000, 1])])
  slot = words([1, 64, 56])
  record = concat([words([56, 1, 0, 0, 0]), "web\0chits\0\0\0\0\0\0\0"])
  expect stats.memory.bytes == concat([header, slot, words([0]), record])
}

test "a block has to have room for its header" {
  expect Publisher.new(Block(each(0, 31)), Moment.epoch()) fails :full
  expect Publisher.new(Block(32), Moment.epoch()) succeeds
}

test "a group fits exactly, and an odd end of the memory isn't used" {
  var exact = new_publisher(112), short = new_publisher(111)
  expect exact.declare("web", [hits]) succeeds
  expect short.declare("web", [hits]) fails :full
}

test "a refused declaration changes nothing" {
  var stats = new_publisher(200)
  _ = stats.declare("web", [hits])
  before = copy stats.memory.bytes
  expect stats.declare("web", []) fails :name_in_use("web")
  expect stats.declare("db", [hits, hits]) fails :duplicate_field("hits")
  expect stats.declare("d\0b", [hits]) fails :zero_byte("d\0b")
  expect stats.declare("db", [Field { ..hits, unit: "x".repeat(99) }]) fails :full
  expect stats.memory.bytes == before
  expect stats.declare("db", [hits]).id.slot == 1
}

test "a retired group's slot, room and name are reused under a new generation" {
  var stats = new_publisher(112)
  first = stats.declare("web", [hits])
  stats.retire(first)
  second = stats.declare("web", [hits])
  expect second.record == first.record
  expect second.id == GroupId { ..first.id, generation: 3 }
  expect stats.retire(first) fails :retired
  expect stats.retire(second) succeeds
}

test "a restarted server refuses the earlier run's handles, whatever the clock says" {
  var earlier = new_publisher(112)
  old_group = earlier.declare("web", [hits])
  var stats = Publisher.new(earlier.memory, Moment.from_ms(each(0, 1, 2)))
  group = stats.declare("web", [hits])
  expect group.id.run > old_group.id.run
  expect stats.retire(old_group) fails :retired
}
