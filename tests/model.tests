// A server that keeps a plain account of what it did and when, and an observer that holds a
// monitor's events to that account. Time is counted in stores.
import statblock { Change, Field, Group, GroupId, Monitor, Publisher, Reading, Recording, Replay }

// Some values, and the times between which a monitor may see them, which includes both of the calls
// that began and ended them.
data State { values: List<Int>, after: Size, before: Size? = none }

// A group, from its declaration on. It can surely be seen from `declared` until `ending`.
type Life {
  group: Group,
  fields: List<Field>,
  states: List<State>,
  declared: Size,
  ending: Size? = none,
  room: (Int, Int),
}

pub type Server { pub stats: Publisher<Recording>, lives: List<Life> = [], next_amount: Int = 1 }

pub fn Server.new(size: Size) -> Server {
  Server { stats: Publisher.new(Recording(size), Moment.epoch()) }
}

pub fn Server.now(self) -> Size { @stats.memory.stores.size }
pub fn Server.ever_declared(self) -> Size { @lives.size }

// The groups that are live, each as its position among all that were ever declared.
pub fn Server.live(self) -> List<Int> {
  List.filled_by(@lives.size, i => i).filter(i => @lives[i].ending is none)
}

// Counters and gauges alternate, and their units differ from one group to the next.
pub fn Server.declare(edit self, name: Str, field_count: Size) {
  fields = List.filled_by(field_count, i => Field {
    name: "{i}",
    kind: if i % 2 == 0 { :counter } else { :gauge },
    unit: "{@lives.size}",
  })

  start = @now()
  is_taken = @live().any(i => @lives[i].group.name == name)
  group = @stats.declare(name, fields) catch refusal {
    expect refusal == if is_taken { :name_in_use(name) } else { :full }
    expect @now() == start
    return
  }

  expect not is_taken and @lives.all(life => life.group.id != group.id)
  state = State { values: List.filled(field_count, 0), after: start }
  @lives.push(Life { group, fields, states: [state], declared: @now(), room: @room_of(group) })
  @expect_others_untouched(@lives.size - 1, start)
}

pub fn Server.retire(edit self, which: Size) {
  start = @now()
  if @lives[which].ending is not none {
    expect @stats.retire(@lives[which].group) fails :retired
    return
  }

  @stats.retire(@lives[which].group)
  @end(which, start)
  @expect_others_untouched(which, start)
}

pub fn Server.restart(edit self) {
  start = @now()
  @stats = Publisher.new(@stats.memory, Moment.epoch())
  for which in @live() { @end(which, start) }
}

// Adds a different amount to each of these fields, so that no mixture of two states is a state.
// Every other time, a gauge is set to its new level instead.
pub fn Server.update(edit self, which: Size, fields: [Int]) {
  start = @now()
  var values = copy @latest(which).values, changes = List<Change>()
  for field in fields.filter(field => field < values.size) {
    values[field] += @next_amount
    changes.push(
      if field % 2 == 1 and @next_amount % 2 == 1 {
        @lives[which].group.gauge("{field}").set(values[field])
      } else {
        @change(which, field, @next_amount)
      }
    )

    @next_amount += 1
  }

  if changes.is_empty() { return }
  if @lives[which].ending is not none {
    expect @stats.apply(changes[0]) fails :retired
    expect @stats.apply_all(changes) fails :retired
    expect @now() == start
    return
  }

  if changes is [only] { @stats.apply(only) } else { @stats.apply_all(changes) }
  @latest(which).before = @now()
  @lives[which].states.push(State { values, after: start })
  @expect_others_untouched(which, start)
}

// An update that's refused after it has begun, none of which may ever be seen.
pub fn Server.overflow(edit self, which: Size) {
  if @lives[which].fields.size < 2 or @lives[which].ending is not none { return }
  too_much = @change(which, 1, Int.max_value())
  expect @stats.apply_all([@change(which, 0, 1000), too_much, too_much]) fails :gauge_overflow
}

// The start and size of a group's record, as the directory gives them.
fn Server.room_of(self, group: Group) -> (Int, Int) {
  slot = @stats.memory.block.bytes[32 + 24 * group.id.slot..]
  (Int(slot.load_le64(8)), Int(slot.load_le64(16)))
}

// No live group has moved, and the stores since `start` were to no record but this group's.
fn Server.expect_others_untouched(self, which: Size, start: Size) {
  for other in @live() {
    (record, size) = @lives[other].room
    expect @room_of(@lives[other].group) == (record, size)
    if other == which { continue }
    expect not @stats.memory.stores[start..].any(store => record <= store.at < record + size)
  }
}

fn Server.change(self, which: Size, field: Size, amount: Int) -> Change {
  group = @lives[which].group
  if field % 2 == 0 {
    group.counter("{field}").add(u64(amount))
  } else {
    group.gauge("{field}").add(amount)
  }
}

fn Server.latest(self, which: Size) -> edit State {
  @lives[which].states[@lives[which].states.size - 1]
}

fn Server.end(edit self, which: Size, start: Size) {
  @lives[which].ending = start
  @latest(which).before = @now()
}

fn Server.life_of(self, id: GroupId) -> read Life {
  @lives.first_where(life => life.group.id == id) else panic("{id} was never declared")
}

data Seen { name: Text, values: List<Int>, at: MonotonicTime }

pub type Observer {
  monitor: Monitor,
  seen: Map<GroupId, Seen> = Map(),
  clock: MonotonicTime,  // Each poll is a second after the one before.
  pub readonly retries: Size = 0,
}

pub fn Observer.new(attempts: Int) -> Observer {
  Observer { monitor: Monitor(attempts), clock: Clock.monotonic() }
}

// Polls once, starting at some time. `load` returns a word, and the time at which it was loaded.
pub fn Observer.poll(edit self, server: Server, start: Size, load: fn(Int) -> (u64, Size)) {
  var end = start, readings = List<(GroupId, List<Int>)>()
  var retried = List<Size>(), retired = List<GroupId>(), idle_loads = 0
  size = server.stats.memory.block.bytes.size
  @clock += 1s
  @monitor.poll_live(
    size,
    at => {
      expect at % 8 == 0
      (word, time) = load(at)

      // Whatever its attempts, a poll ends within a few passes over a block that has stood still.
      idle_loads = if time == end { idle_loads + 1 } else { 0 }
      expect idle_loads <= 3 * size / 8
      end = time
      word
    },
    @clock,
    event => match event {
      :reading(reading) => {
        readings.push((reading.id, note_reading(edit @seen, server, reading, @clock)))
      }
      :retired(id, name) => {
        expect @seen.swap_remove(id)?.name == name
        retired.push(id)
      }
      :retry(slot) => retried.push(slot)
      :damaged(slot) => panic("slot {slot} isn't damaged")
      :missed(_) | :restarted => panic("this server keeps nothing")
    },
  )

  // Each reading is of one completed update, which was the latest at some time during the poll.
  for (id, values) in readings {
    expect server.life_of(id).states.any(state => {
      state.values == values and state.after < end and not state.is_over_by(start)
    })
  }

  // Nothing is left out, and nothing is called retired too early or too late.
  for life in server.lives {
    id = life.group.id
    is_ending = life.ending is some(ending) and ending < end
    if life.declared <= start and not is_ending {
      expect readings.count(reading => reading.0 == id) + retried.count(slot => slot == id.slot)
        == 1
    }

    if retired.has(id) { expect is_ending }
    if life.states.all(state => state.is_over_by(start)) { expect not @seen.has(id) }
  }

  // A server that stands still is never the cause of a retry.
  if start == end { expect retried == [] }
  @retries += retried.size
}

fn State.is_over_by(self, time: Size) -> Bool { @before is some(before) and before <= time }

// Checks a reading's labels and differences, and returns its values.
fn note_reading(
  edit seen: Map<GroupId, Seen>,
  server: Server,
  reading: Reading,
  now: MonotonicTime,
) -> List<Int> {
  life = server.life_of(reading.id)
  expect reading.name == life.group.name and reading.fields == life.fields
  expect seen.all((id, other) => {
    id == reading.id or (id.slot != reading.id.slot and other.name != reading.name)
  })

  expect reading.elapsed == seen.get(reading.id).map(earlier => now - earlier.at)

  var values = List<Int>()
  for field in 0..life.fields.size {
    :whole(value) = reading.value(field) else panic("the model has no floats")
    values.push(Int(value))
    if seen.get(reading.id) is some(earlier) {
      expect reading.difference(field) == :whole(value - earlier.values[field])
    } else {
      expect reading.difference(field) is none
    }
  }

  seen[reading.id] = Seen { name: reading.name, values, at: now }
  values
}

// Polls a server that has stopped where the replay is.
pub fn Observer.poll_stopped(edit self, server: Server, replay: Replay) {
  @poll(server, replay.position, at => (replay.load(at), replay.position))
}
