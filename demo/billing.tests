import random { Rng }
import statblock { Block, Field, Group, Memory, Monitor, Publisher }
import /tests/helpers { counter_n, declare, new_publisher }
import /tests/offsets { description_at, record_start, state_at, with_flip }

const requests = Field { name: "requests", kind: :counter }

// An operator, whose bills and `saved` outlast a monitor.
type Operator {
  bills: Map<Text, u64> = Map(),
  saved: Text = json.encode(Billed { counter: "requests" }),
  monitor: Monitor = Monitor(),
  billed: Billed = Billed { counter: "requests" },
}

fn Operator.restart(edit self) {
  @monitor = Monitor()
  @billed = json.decode<Billed>(@saved)
}

fn add(edit totals: Map<Text, u64>, name: Str, amount: u64) {
  edit total = totals.get_or_insert(name, 0)
  total = total +% amount
}

fn Operator.poll_live(edit self, size: Size, load: fn(Int) -> u64) {
  @monitor.poll_live(size, load, Clock.monotonic(), event => if event is :reading(site) {
    add(edit @bills, site.name, @billed.charge(site))
  })

  @saved = json.encode(@billed)
}

fn Operator.poll(edit self, block: [u8]) { @poll_live(block.size, at => block.load_le64(at)) }

test "a monitor that's restarted doesn't bill again" {
  var stats = Publisher.new(Block(64 * 1024), Moment.epoch(), keep: 4), operator = Operator {}
  a = stats.declare("a", [requests], is_clearable: true)
  stats.apply(a.counter("requests").add(6))
  stats.clear(a)
  stats.apply(a.counter("requests").add(2))
  operator.poll(stats.memory.bytes)
  expect operator.bills["a"] == 8
  operator.restart()
  stats.apply(a.counter("requests").add(3))
  operator.poll(stats.memory.bytes)
  expect operator.bills["a"] == 11
  stats.retire(a)
  operator.poll(stats.memory.bytes)
  operator.restart()
  operator.poll(stats.memory.bytes)
  expect operator.bills["a"] == 11
  stats.apply(stats.declare("a", [requests]).counter("requests").add(4))
  operator.poll(stats.memory.bytes)
  expect operator.bills["a"] == 15
}

test "a later site is billed in full, though a false one was billed under its id" {
  var stats = Publisher.new(Block(1024), Moment.epoch(), keep: 1), operator = Operator {}
  a = stats.declare("a", [requests])
  stats.apply(a.counter("requests").add(5))
  for site in [a, stats.declare("x", [requests])] { stats.retire(site) }
  operator.poll(with_flip(stats.memory.bytes, state_at(0), 0))
  if each(false, true) { operator.restart() }
  stats.apply(stats.declare("b", [requests]).counter("requests").add(900))
  operator.poll(stats.memory.bytes)
  expect operator.bills["b"] == 900
}

test "a later site with the false one's name is billed in full, if its fields differ" {
  var stats = new_publisher(keep: 1), operator = Operator { billed: Billed { counter: "n" } }
  sites = [
    declare(edit stats, "a", 5, field: counter_n),
    declare(edit stats, "x", 0, field: counter_n),
  ]

  for site in sites { stats.retire(site) }
  operator.poll(with_flip(stats.memory.bytes, state_at(0), 0))
  expect operator.bills["a"] == 5
  _ = declare(edit stats, "a", 900, field: Field { ..counter_n, unit: "B" })
  operator.poll(stats.memory.bytes)
  expect operator.bills["a"] == 5 + 900
}

test "a wrong letter in a name has the whole total billed under it, and again once it's mended" {
  var stats = new_publisher(keep: 1), operator = Operator {}
  _ = declare(edit stats, "a", 5, field: requests)
  var block = copy stats.memory.bytes
  block[description_at(record_start(block, 0), cell_count: 1)] = 'c'
  for bytes in [stats.memory.bytes, block, stats.memory.bytes] { operator.poll(bytes) }
  expect operator.bills == Map.of_pairs([("a", 10), ("c", 5)])
}

test "a site that has no such counter is charged nothing, and no mark is saved" {
  var stats = new_publisher(keep: 1), operator = Operator { billed: Billed { counter: "n" } }
  stats.apply(stats.declare("g", [Field { name: "n", kind: :gauge }]).gauge("n").set(7))
  _ = declare(edit stats, "h", 9, field: Field { name: "other", kind: :counter })
  _ = stats.declare("e", [])
  operator.poll(stats.memory.bytes)
  expect operator.bills == Map.of_pairs([("g", 0), ("h", 0), ("e", 0)])
  expect operator.billed.marks.is_empty()
}

const keep = 3
const names: List<Text> = ["a", "b", "c", "d"]

// It retires no more sites than it keeps until they've been billed, so none is missed.
type Server {
  stats: Publisher<Block> = Publisher.new(Block(2048), Moment.epoch(), keep),
  live: List<Group> = [],
  served: Map<Text, u64> = Map(),
  unbilled_sites: Size = 0,
}

fn Server.take_step(edit self, edit rng: Rng) {
  name = names[rng.below(names.size)]
  which = @live.find_where(site => site.name == name) else {
    fields = [Field { name: "open", kind: :gauge }, requests][rng.below(2)..]
    @live.push(@stats.declare(name, fields, is_clearable: true))
    add(edit @served, name, 0)
    return
  }

  match rng.below(4) {
    0 => @stats.clear(@live[which])
    1 if @unbilled_sites < keep => {
      @stats.retire(@live.swap_remove(which))
      @unbilled_sites += 1
    }
    else => {
      amount = [u64(1), 7, 900, u64.max_value() / 3][rng.below(4)]
      @stats.apply(@live[which].counter("requests").add(amount))
      add(edit @served, name, amount)
    }
  }
}

test "each request is charged once, whenever the monitor is restarted" (seed: u32) {
  var rng = random.new(seed), server = Server {}, operator = Operator {}
  for _ in 0..60 {
    for _ in 0..rng.below(8) { server.take_step(edit rng) }
    if rng.chance(0.3) { operator.restart() }

    // The server goes on during this poll, and the monitor may die before anything is saved.
    (before, retired) = (copy operator, server.unbilled_sites)
    operator.poll_live(2048, at => {
      if rng.chance(0.02) {
        server.take_step(edit rng) catch _ { panic("the call was valid") }
      }

      server.stats.memory.bytes.load_le64(at)
    })

    if rng.chance(0.2) {
      operator = before
      operator.restart()
      continue
    }

    server.unbilled_sites -= retired
    if rng.chance(0.3) {
      operator.poll(server.stats.memory.bytes)
      expect operator.bills == server.served

      // The next run gives out the same slots and generations.
      if rng.chance(0.3) {
        server.stats = Publisher.new(server.stats.memory, Moment.epoch(), keep)
        server.live.clear()
      }
    }
  }

  operator.poll(server.stats.memory.bytes)
  expect operator.bills == server.served
}

test "what has to be saved doesn't grow as sites come and go" {
  var stats = Publisher.new(Block(2048), Moment.epoch(), keep), operator = Operator {}
  for n in 0..1000 {
    stats.retire(stats.declare("site-{n}", [requests]))
    operator.poll(stats.memory.bytes)
    expect operator.saved.size < 200 * (keep + 1)
  }
}

const readme: [u8] = embed "../README.md"
const example: [u8] = embed "billing.stet"

test "README.md has this very code" {
  expect readme.contains(example.utf8_lossy().replace("import statblock", "import local/statblock"))
}
