// Worked cases of a publisher that keeps retired groups.
import statblock { Block, Event, Field, Group, GroupId, Memory, Monitor, Publisher }

const hits = Field { name: "hits", kind: :counter }

fn keeping(keep: Size, size: Size = 64 * 1024) -> Publisher<Block> {
  Publisher.new(Block(size), Moment.epoch(), keep)
}

// Declares a group of one counter, and adds to that.
fn declare<M: Memory + Owned>(edit stats: Publisher<M>, name: Str, amount: u64 = 0) -> Group {
  group = stats.declare(name, [hits])
  stats.apply(group.counter("hits").add(amount))
  group
}

// A long name is shown by its first letter.
fn summary(event: Event) -> Text {
  match event {
    :reading(group) => {
      var line = "{if group.is_final { "final " } else { "" }}{group.name[..1]}"
      for field in 0..group.fields.size {
        line.add(" {group.value(field)}")
        if group.difference(field) is some(more) { line.add(" up {more}") }
      }

      line
    }
    :retired(_, name) => "retired {name[..1]}"
    :retry(slot) => "retry {slot}"
    :damaged(slot) => "damaged {slot}"
  }
}

fn poll(edit monitor: Monitor, block: Block) -> List<Text> {
  var events = List<Text>()
  monitor.poll(block.bytes, Clock.monotonic(), event => events.push(summary(event)))
  events
}

fn first_poll(block: Block) -> List<Text> {
  var monitor = Monitor()
  poll(edit monitor, block)
}

// The id and the elapsed time of each reading that a monitor would give.
fn ids_and_times(monitor: Monitor, block: Block) -> List<(GroupId, Duration?)> {
  var trial = copy monitor, found = List<(GroupId, Duration?)>()
  trial.poll(block.bytes, Clock.monotonic(), event => if event is :reading(group) {
    found.push((group.id, group.elapsed))
  })

  found
}

test "each monitor gets one final reading of a retired group, and then its retirement" {
  var stats = keeping(4), monitor = Monitor()
  a = declare(edit stats, "a", 5)
  expect poll(edit monitor, stats.memory) == ["a 5"]
  stats.apply(a.counter("hits").add(3))
  stats.retire(a)
  _ = Timer.sleep(10s)
  expect ids_and_times(monitor, stats.memory) == [(a.id, 10s)]
  expect poll(edit monitor, stats.memory) == ["final a 8 up 3", "retired a"]
  expect poll(edit monitor, stats.memory) == []
  expect ids_and_times(Monitor(), stats.memory) == [(a.id, none)]
  expect first_poll(stats.memory) == ["final a 8", "retired a"]
}

test "a group that came and went between polls is read before its name's next owner" {
  var stats = keeping(4), monitor = Monitor()
  expect poll(edit monitor, stats.memory) == []
  first = declare(edit stats, "a", 7)
  stats.retire(first)
  second = declare(edit stats, "a", 2)
  expect stats.apply(first.counter("hits").add(1)) fails :retired
  expect first.id != second.id
  expect ids_and_times(monitor, stats.memory) == [(first.id, none), (second.id, none)]
  expect poll(edit monitor, stats.memory) == ["final a 7", "retired a", "a 2"]
}

test "a final reading comes first even if the name's next owner has an earlier slot" {
  var stats = keeping(1)
  stats.retire(declare(edit stats, "x"))
  stats.retire(declare(edit stats, "a", 7))
  expect declare(edit stats, "a", 2).id.slot == 0
  expect first_poll(stats.memory) == ["final a 7", "retired a", "a 2"]
}
