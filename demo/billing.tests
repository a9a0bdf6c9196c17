import statblock { Block, Field, Monitor, Publisher }

const requests = Field { name: "requests", kind: :counter }

// An operator, whose bills and `saved` outlast a monitor.
type Operator {
  bills: Map<Text, u64> = Map(),
  saved: Text = json.encode(Billed { counter: "requests" }),
  monitor: Monitor = Monitor(),
  billed: Billed = Billed { counter: "requests" },
}

fn Operator.restart(edit self) {
  @monitor = Monitor()
  @billed = json.decode<Billed>(@saved)
}

fn Operator.poll(edit self, block: Block) {
  @monitor.poll(block.bytes, Clock.monotonic(), event => if event is :reading(site) {
    @bills.get_or_insert(site.name, 0) += @billed.charge(site)
  })

  @saved = json.encode(@billed)
}

test "a monitor that's restarted doesn't bill again" {
  var stats = Publisher.new(Block(64 * 1024), Moment.epoch(), keep: 4), operator = Operator {}
  a = stats.declare("a", [requests], is_clearable: true)
  stats.apply(a.counter("requests").add(6))
  stats.clear(a)
  stats.apply(a.counter("requests").add(2))
  operator.poll(stats.memory)
  expect operator.bills["a"] == 8
  operator.restart()
  stats.apply(a.counter("requests").add(3))
  operator.poll(stats.memory)
  expect operator.bills["a"] == 11
  stats.retire(a)
  operator.poll(stats.memory)
  operator.restart()
  operator.poll(stats.memory)
  expect operator.bills["a"] == 11
  stats.apply(stats.declare("a", [requests]).counter("requests").add(4))
  operator.poll(stats.memory)
  expect operator.bills["a"] == 15
}
