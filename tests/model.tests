// A server that keeps a plain account of what it did and when, and an observer that holds a
// monitor's events to that account. Time is counted in stores.
import statblock { Change, Field, Group, GroupId, Monitor, Publisher, Reading, Recording, Replay }
import ./offsets { record_size, record_start, slot_at }

// Some values, and the times between which a monitor may see them, which includes both of the calls
// that began and ended them. The totals are what the values would be if nothing had been cleared.
data State { values: List<Int>, totals: List<Int>, after: Size, before: Size? = none }

// When a call began and ended.
data Call { start: Size, end: Size }

fn has_begun(call: Call?, time: Size) -> Bool { call is some(made) and made.start < time }
fn has_ended(call: Call?, time: Size) -> Bool { call is some(made) and made.end <= time }

data Run { keep: Size, started: Size, ended_by: Call? = none }

// A group, from its declaration on. It can surely be seen from `declared` until `ending`.
type Life {
  run: Size,
  group: Group,
  fields: List<Field>,
  is_clearable: Bool,
  states: List<State>,
  declared: Size,
  ending: Size? = none,
  room: (Int, Int),
  kept_by: Call? = none,
  dropped_by: Call? = none,
}

pub type Server {
  pub stats: Publisher<Recording>,
  runs: List<Run>,
  lives: List<Life> = [],
  kept: List<Int> = [],  // Positions among the lives, from the one that was retired longest ago.
  pub next_amount: Int = 1,
}

pub fn Server.new(size: Size, keep: Size = 0) -> Server {
  stats = Publisher.new(Recording(size), Moment.epoch(), keep)
  Server { runs: [Run { keep, started: stats.memory.stores.size }], stats }
}

fn Server.run(self) -> Size { @runs.size - 1 }
pub fn Server.keep(self) -> Size { @runs[@run()].keep }

pub fn Server.now(self) -> Size { @stats.memory.stores.size }
pub fn Server.ever_declared(self) -> Size { @lives.size }

// The groups that are live, each as its position among all that were ever declared.
pub fn Server.live(self) -> List<Int> {
  List.filled_by(@lives.size, i => i).filter(i => @lives[i].ending is none)
}

// Counters and gauges alternate, and their units differ from one group to the next.
pub fn Server.declare(edit self, name: Str, field_count: Size, is_clearable: Bool = false) {
  fields = List.filled_by(field_count, i => Field {
    name: "{i}",
    kind: if i % 2 == 0 { :counter } else { :gauge },
    unit: "{@lives.size}",
  })

  start = @now()
  is_taken = @live().any(i => @lives[i].group.name == name)
  text_size = name.size + 1 + fields.sum(field => 3 + field.name.size + field.unit.size)

  // A record has 24 bytes of its own, 16 for each field and each base, and then its description.
  size = if is_clearable {
    24 + 32 * field_count + (text_size + 1).round_up(8)
  } else {
    24 + 16 * field_count + text_size.round_up(8)
  }

  drops = List.filled_by(@kept.size + 1, n => n).first_where(n => @fits(size, @live() + @kept[n..]))
  group = @stats.declare(name, fields, is_clearable) catch refusal {
    expect refusal == if is_taken { :name_in_use(name) } else { :full }
    expect is_taken or drops is none
    expect @now() == start
    return
  }

  expect not is_taken and @lives.all(life => life.group.id != group.id)
  @drop(drops else panic("{name} shouldn't have fitted"), start)
  zeros = List.filled(field_count, 0)
  state = State { values: zeros, totals: zeros, after: start }
  @lives.push(Life {
    run: @run(),
    group,
    fields,
    is_clearable,
    states: [state],
    declared: @now(),
    room: @room_of(group),
  })

  @expect_others_untouched(@lives.size - 1, start)
}

// Whether there would be a slot and room for a record, if only these groups were in the block.
fn Server.fits(self, size: Size, present: [Int]) -> Bool {
  slots =
    @lives.map(life => if life.run == @run() { life.group.id.slot + 1 } else { 0 }).max() else 0
  var free_from = slot_at(max(slots, present.size + 1))
  rooms = present.map(which => @lives[which].room).sorted()
  if rooms.any(room => room.0 < free_from) { return false }
  for (record, taken) in rooms {
    if record - free_from >= size { return true }
    free_from = record + taken
  }

  @stats.memory.block.bytes.size - free_from >= size
}

fn Server.drop(edit self, count: Size, start: Size) {
  for _ in 0..count {
    @lives[@kept.remove(0)].dropped_by = Call { start, end: @now() }
  }
}

pub fn Server.retire(edit self, which: Size) {
  start = @now()
  if @lives[which].ending is not none {
    expect @stats.retire(@lives[which].group) fails :retired
    return
  }

  @stats.retire(@lives[which].group)
  @end(which, start)
  if @keep() > 0 {
    @lives[which].kept_by = Call { start, end: @now() }
    @kept.push(which)
    if @kept.size > @keep() { @drop(1, start) }
  }

  @expect_others_untouched(which, start)
}

pub fn Server.restart(edit self, keep: Size) {
  start = @now()
  @stats = Publisher.new(@stats.memory, Moment.epoch(), keep)
  @runs[@run()].ended_by = Call { start, end: @now() }
  @runs.push(Run { keep, started: @now() })
  @kept.clear()
  for which in @live() { @end(which, start) }
}

// Adds a different amount to each of these fields, so that no mixture of two states is a state.
// Every other time, a gauge is set to its new level instead.
pub fn Server.update(edit self, which: Size, fields: [Int]) {
  start = @now()
  var values = copy @latest(which).values, totals = copy @latest(which).totals
  var changes = List<Change>()
  for field in fields.filter(field => field < values.size) {
    values[field] += @next_amount
    totals[field] += @next_amount
    changes.push(
      if field % 2 == 1 and @next_amount % 2 == 1 {
        @lives[which].group.gauge("{field}").set(values[field])
      } else {
        @change(which, field, @next_amount)
      }
    )

    @next_amount += 1
  }

  if changes.is_empty() { return }
  if @lives[which].ending is not none {
    expect @stats.apply(changes[0]) fails :retired
    expect @stats.apply_all(changes) fails :retired
    expect @now() == start
    return
  }

  if changes is [only] { @stats.apply(only) } else { @stats.apply_all(changes) }
  @change_to(which, State { values, totals, after: start })
}

pub fn Server.clear(edit self, which: Size) {
  start = @now()
  is_live = @lives[which].ending is none
  @stats.clear(@lives[which].group) catch refusal {
    expect not (is_live and @lives[which].is_clearable)
    expect refusal == if is_live { :not_clearable } else { :retired }
    expect @now() == start
    return
  }

  expect is_live and @lives[which].is_clearable
  var values = copy @latest(which).values
  for counter in 0..values.size by 2 { values[counter] = 0 }
  @change_to(which, State { values, totals: @latest(which).totals, after: start })
}

fn Server.change_to(edit self, which: Size, state: State) {
  @latest(which).before = @now()
  @lives[which].states.push(state)
  @expect_others_untouched(which, state.after)
}

// An update that's refused after it has begun, none of which may ever be seen.
pub fn Server.overflow(edit self, which: Size) {
  if @lives[which].fields.size < 2 or @lives[which].ending is not none { return }
  too_much = @change(which, 1, Int.max_value())
  expect @stats.apply_all([@change(which, 0, 1000), too_much, too_much]) fails :gauge_overflow
}

// The start and size of a group's record, as the directory gives them.
fn Server.room_of(self, group: Group) -> (Int, Int) {
  block = @stats.memory.block.bytes
  (record_start(block, group.id.slot), record_size(block, group.id.slot))
}

// No live or kept group has moved, and the stores since `start` were to no record but this group's.
fn Server.expect_others_untouched(self, which: Size, start: Size) {
  for other in @live() + @kept {
    (record, size) = @lives[other].room
    expect @room_of(@lives[other].group) == (record, size)
    if other == which { continue }
    expect not @stats.memory.stores[start..].any(store => record <= store.at < record + size)
  }
}

fn Server.change(self, which: Size, field: Size, amount: Int) -> Change {
  group = @lives[which].group
  if field % 2 == 0 {
    group.counter("{field}").add(u64(amount))
  } else {
    group.gauge("{field}").add(amount)
  }
}

fn Server.latest(self, which: Size) -> edit State {
  @lives[which].states[@lives[which].states.size - 1]
}

fn Server.end(edit self, which: Size, start: Size) {
  @lives[which].ending = start
  @latest(which).before = @now()
}

fn Server.life_of(self, id: GroupId) -> read Life {
  @lives.first_where(life => life.group.id == id) else panic("{id} was never declared")
}

// A group's last reading, as the states that it could be of. Clearing can make two look alike.
data Seen { name: Text, states: List<State>, at: MonotonicTime }

pub type Observer {
  monitor: Monitor,
  seen: Map<GroupId, Seen> = Map(),
  clock: MonotonicTime,  // Each poll is a second after the one before.
  pub readonly retries: Size = 0,
  ends: Ends = Ends {},
}

pub fn Observer.new(attempts: Int) -> Observer {
  Observer { monitor: Monitor(attempts), clock: Clock.monotonic() }
}

// Polls once, starting at some time. `load` returns a word, and the time at which it was loaded.
pub fn Observer.poll(edit self, server: Server, start: Size, load: fn(Int) -> (u64, Size)) {
  var end = start, readings = List<(GroupId, List<State>)>()
  var read_groups = Set<GroupId>()
  var retried = List<Size>(), told = List<Told>(), idle_loads = 0
  size = server.stats.memory.block.bytes.size
  @clock += 1s
  @monitor.poll_live(
    size,
    at => {
      expect at % 8 == 0
      (word, time) = load(at)

      // Whatever its attempts, a poll ends within a few passes over a block that has stood still.
      idle_loads = if time == end { idle_loads + 1 } else { 0 }
      expect idle_loads <= 3 * size / 8
      end = time
      word
    },
    @clock,
    event => match event {
      :reading(reading) => {
        // A poll has only one time, so a second reading of a group would have no time for a rate.
        expect not read_groups.has(reading.id) and reading.elapsed != 0s
        read_groups.add(reading.id)
        states = note_reading(edit @seen, server, reading, @clock)
        if not reading.is_final { readings.push((reading.id, states)) }
        told.push(if reading.is_final { :final(reading.id, states) } else { :live(reading.id) })
      }
      :retired(id, name) => {
        expect @seen.swap_remove(id)?.name == name
        told.push(:retired(id))
      }
      :retry(slot) => retried.push(slot)
      :damaged(slot) => panic("slot {slot} isn't damaged")
      :missed(count) => told.push(:missed(count))
      :restarted => told.push(:restarted)
    },
  )

  @ends.check_events(server, told, start, end)
  @ends.check_count(server, start, end)

  // Each reading is of one completed update, which was the latest at some time during the poll.
  for (_, states) in readings {
    expect states.any(state => state.after < end and not state.is_over_by(start))
  }

  // Nothing is left out, and nothing is called retired too early or too late.
  for life in server.lives {
    id = life.group.id
    is_ending = life.ending is some(ending) and ending < end
    if life.declared <= start and not is_ending {
      expect readings.count(reading => reading.0 == id) + retried.count(slot => slot == id.slot)
        == 1
    }

    if told.has(:retired(id)) { expect is_ending }
    if life.states.all(state => state.is_over_by(start)) { expect not @seen.has(id) }
  }

  // A server that stands still is never the cause of a retry.
  if start == end { expect retried == [] }
  @retries += retried.size
}

type Told = live(GroupId) | final(GroupId, List<State>) | retired(GroupId) | missed(Int) | restarted

// What a monitor has been told of the ends of groups, and of runs that kept them.
type Ends {
  finals: Set<GroupId> = Set(),
  missed: Int = 0,  // Since the last restart that it was told of.
  ever_missed: Int = 0,
  following: Size? = none,  // A keeping run that it has surely polled, until it's told that's over.
  first_untold: Size = 0,   // The first run whose end it could still be told of.
}

fn Ends.check_events(edit self, server: Server, told: [Told], start: Size, end: Size) {
  for n, event in told {
    match event {
      :live(id) => @expect_readable(server, id)
      :final(id, states) => {
        @expect_readable(server, id)
        life = server.life_of(id)
        expect has_begun(life.kept_by, end) and states.last() == life.states.last()
        expect not has_ended(life.dropped_by, start)
        expect not has_ended(server.runs[life.run].ended_by, start)
        expect told.get(n + 1) == :retired(id)
        expect not has_ended(life.kept_by, start)
          or not told[..n].any(earlier => earlier is :live(_))
        @finals.add(id)
      }
      :retired(id) => {
        // A kept group that can still be read isn't retired without that.
        life = server.life_of(id)
        expect server.runs[life.run].keep == 0
          or @finals.has(id)
          or has_begun(life.dropped_by, end)
          or has_begun(server.runs[life.run].ended_by, end)
      }
      :missed(count) => {
        expect count > 0
        expect told.get(n + 1) == :restarted or not told[n + 1..].any(later => later is :missed(_))
        @missed += count
        @ever_missed += count
      }
      :restarted => {
        skipped = server.runs[@first_untold..].find_where(run => run.keep > 0)
          else panic("it has polled no keeping run since it was last told")
        expect has_begun(server.runs[@first_untold + skipped].ended_by, end)
        @first_untold += skipped + 1
        @following = none
        @missed = 0
      }
    }
  }
}

// No reading comes after a final one, or before the monitor is told that a keeping run is over.
fn Ends.expect_readable(self, server: Server, id: GroupId) {
  expect not @finals.has(id)
  if @following is some(run) { expect server.life_of(id).run == run }
}

fn Ends.check_count(edit self, server: Server, start: Size, end: Size) {
  unread = server.lives.filter(life => not @finals.has(life.group.id))
  expect @ever_missed <= unread.count(life => has_begun(life.dropped_by, end))

  // Unless the server restarts, each group that was retired earlier has been read or counted.
  run = server.runs.find_where(run => run.started <= start and not has_begun(run.ended_by, end))
    else return
  expect (@following else run) == run
  expect @missed >= unread.count(life => life.run == run and has_ended(life.kept_by, start))
  expect @missed <= unread.count(life => life.run == run and has_begun(life.dropped_by, end))
  if server.runs[run].keep > 0 { @following = run }
  @first_untold = run
}

fn State.is_over_by(self, time: Size) -> Bool { @before is some(before) and before <= time }

// Checks a reading's labels, and returns the states that have its values and its differences.
fn note_reading(
  edit seen: Map<GroupId, Seen>,
  server: Server,
  reading: Reading,
  now: MonotonicTime,
) -> List<State> {
  life = server.life_of(reading.id)
  expect reading.name == life.group.name and reading.fields == life.fields

  // A slot's or a name's earlier owner has been reported as retired. A later one needn't have been.
  expect seen.all((id, other) => {
    is_later = reading.is_final and server.life_of(id).declared > life.declared
    id == reading.id or (id.slot != reading.id.slot and (other.name != reading.name or is_later))
  })

  expect reading.elapsed == seen.get(reading.id).map(earlier => now - earlier.at)

  // A keeping run's first values are what a bill starts from.
  starts_bill = server.runs[life.run].keep > 0 and not seen.has(reading.id)
  states = life.states.filter(state => {
    shows(reading, state, starts_bill) and has_differences(reading, state, seen.get(reading.id))
  })

  expect not states.is_empty()
  seen[reading.id] = Seen { name: reading.name, states, at: now }
  states
}

fn shows(reading: Reading, state: State, starts_bill: Bool) -> Bool {
  for field, value in state.values {
    if reading.since_cleared(field) != :whole(value) { return false }
    if reading.value(field) != :whole(if starts_bill { state.totals[field] } else { value }) {
      return false
    }
  }

  true
}

fn has_differences(reading: Reading, state: State, earlier: read Seen?) -> Bool {
  fields = List.filled_by(state.totals.size, field => field)
  last = earlier else return fields.all(field => reading.difference(field) is none)
  last.states.any(from => fields.all(field => {
    reading.difference(field) == :whole(state.totals[field] - from.totals[field])
  }))
}

// Polls a server that has stopped where the replay is.
pub fn Observer.poll_stopped(edit self, server: Server, replay: Replay) {
  @poll(server, replay.position, at => (replay.load(at), replay.position))
}
