// Short runs, against a poll that overlaps them in every way that it could tell apart.
import statblock { Replay }
import ./model { Observer, Server }

type Step =
  | update_first
  | update_second
  | update_all
  | overflow
  | clear
  | retire
  | declare_alike
  | declare_different
  | declare_clearable
  | restart

fn take_step(edit server: Server, step: Step) {
  newest = server.ever_declared() - 1
  match step {
    :update_first => server.update(newest, [0])
    :update_second => server.update(newest, [1])
    :update_all => server.update(newest, [0, 1, 2])
    :overflow => server.overflow(newest)
    :clear => server.clear(newest)
    :retire => server.retire(newest)
    :declare_alike => server.declare("a", 2)
    :declare_different => server.declare("other.example", 1)
    // It has two counters, so that a reading could show one of them cleared and not the other.
    :declare_clearable => server.declare("a", 3, is_clearable: true)
    :restart => server.restart(server.keep())
  }
}

// The words that a load could return from some time on, each with the first time that it could.
// Loading the same word later would only leave the next load fewer choices.
fn possible_loads(server: Server, replay: Replay, at: Int) -> List<(u64, Size)> {
  var loads: List<(u64, Size)> = [(replay.load(at), replay.position)]
  for time in replay.position..server.now() {
    store = server.stats.memory.stores[time]
    if store.at == at and loads.all(load => load.0 != store.word) {
      loads.push((store.word, time + 1))
    }
  }

  loads
}

data Choice { taken: Size, of: Size }

// Polls once for each series of words that the loads could return, and counts the polls that asked
// for a retry. A second poll, once the server has stopped, shows that none left the monitor
// confused.
fn explore(server: Server, start: Replay, observer: Observer) -> Size {
  var path = List<Choice>(), retries = 0
  loop {
    var replay = copy start, trial = copy observer, depth = 0
    trial.poll(server, start.position, at => {
      loads = possible_loads(server, replay, at)
      if depth == path.size { path.push(Choice { taken: 0, of: loads.size }) }
      (word, time) = loads[path[depth].taken]
      depth += 1
      replay.advance(server.stats.memory, time - replay.position)
      (word, time)
    })

    if trial.retries > 0 { retries += 1 }
    replay.advance(server.stats.memory, server.now())
    trial.poll_stopped(server, replay)

    while path.last() is some(last) and last.taken + 1 == last.of { _ = path.pop() }
    if path.is_empty() { return retries }
    path[path.size - 1].taken += 1
  }
}

// Declares and updates a group, which the monitor may have read before the steps begin.
// The first `already_over` of them have ended when the poll starts.
fn explore_steps(
  take server: Server,
  steps: [Step],
  has_read_before: Bool,
  attempts: Int,
  already_over: Size = 0,
  declaration: Step = :declare_alike,
) -> Size {
  var running = take server, observer = Observer(attempts)
  for step in [declaration, :update_all] { take_step(edit running, step) }
  if has_read_before { observer.poll_stopped(running, Replay(running.stats.memory)) }
  for step in steps[..already_over] { take_step(edit running, step) }
  start = Replay(running.stats.memory)
  for step in steps[already_over..] { take_step(edit running, step) }
  explore(running, start, observer)
}

const plain_steps: List<Step> = [
  :update_first,
  :update_second,
  :update_all,
  :overflow,
  :retire,
  :declare_alike,
  :declare_different,
  :restart,
]

test "any four steps" {
  (first, second, has_read_before) = (each(plain_steps), each(plain_steps), each(true, false))
  for third in plain_steps {
    for fourth in plain_steps {
      _ = explore_steps(Server(512), [first, second, third, fourth], has_read_before, attempts: 1)
    }
  }
}

test "any four steps, of which some are over before the poll begins" {
  (first, second, has_read_before) = (each(plain_steps), each(plain_steps), each(true, false))
  for third in plain_steps {
    for fourth in plain_steps {
      for already_over in 1..=4 {
        steps = [first, second, third, fourth]
        _ = explore_steps(Server(512), steps, has_read_before, attempts: 1, already_over)
      }
    }
  }
}

test "any three steps, with a second attempt" {
  (steps, already_over) = ([each(plain_steps), each(plain_steps), each(plain_steps)], each(0..3))
  _ = explore_steps(Server(512), steps, each(true, false), attempts: 2, already_over)
}

test "any three steps, with no limit on attempts" {
  steps = [each(plain_steps), each(plain_steps), each(plain_steps)]
  _ = explore_steps(Server(512), steps, each(true, false), attempts: Int.max_value())
}

test "a retirement isn't put off by a restart that brings its generation back during the poll" {
  steps: List<Step> = [:retire, :restart, :declare_alike]
  expect explore_steps(Server(512), steps, has_read_before: true, attempts: 1, already_over: 1) > 0
}

test "after a torn read, the next owner brings the sequence number back to where it was" {
  steps: List<Step> = [:update_all, each(:retire, :restart), :declare_alike, :update_all]
  expect explore_steps(Server(512), steps, has_read_before: each(true, false), attempts: 1) > 0
}

test "after a slot is reused, a restart brings its generation back to where it was" {
  steps: List<Step> = [:retire, :declare_alike, :update_all, :restart, :declare_alike]
  expect explore_steps(Server(512), steps, has_read_before: each(true, false), attempts: 1) > 0
}

test "a name moves to a later slot" {
  // The first slot is the next to be reused, so that's where the group starts.
  var server = Server(512)
  for name in ["x", "y"] { server.declare(name, 0) }
  for which in [1, 0] { server.retire(which) }
  steps: List<Step> = [:retire, :declare_different, :declare_alike]
  expect explore_steps(server, steps, has_read_before: each(true, false), attempts: 1) > 0
}

// It starts with one group kept. In the smaller block, a third record only fits once one is
// dropped.
fn keeping_server(size: Size) -> Server {
  var server = Server(size, keep: 1)
  server.declare("a", 2)
  take_step(edit server, :update_all)
  take_step(edit server, :retire)
  server
}

// Updates of one value are left out, since keeping doesn't change them.
const keeping_steps: List<Step> = [
  :update_all,
  :retire,
  :declare_alike,
  :declare_different,
  :restart,
]

test "any four steps of a server that keeps a retired group" {
  (size, has_read_before) = (each(512, 256), each(true, false))
  (first, second) = (each(keeping_steps), each(keeping_steps))
  for third in keeping_steps {
    for fourth in keeping_steps {
      for already_over in 0..=4 {
        steps = [first, second, third, fourth]
        _ = explore_steps(keeping_server(size), steps, has_read_before, attempts: 1, already_over)
      }
    }
  }
}

test "any three steps of a server that keeps a retired group, with no limit on attempts" {
  steps = [each(keeping_steps), each(keeping_steps), each(keeping_steps)]
  server = keeping_server(each(512, 256))
  _ = explore_steps(server, steps, each(true, false), attempts: Int.max_value())
}

test "a kept group's slot and room are reused during a new monitor's poll" {
  var server = Server(64 * 1024, keep: 1), start = Replay(server.stats.memory)
  for which, (name, amount) in [("a", 9), ("b", 100), ("c", 200)] {
    server.declare(name, 1)
    server.next_amount = amount
    server.update(which, [0])
    if name != "c" { server.retire(which) }
    if name == "a" { start = Replay(server.stats.memory) }
  }

  _ = explore(server, start, Observer(each(1, 4)))
}

test "a restart during a poll changes whether retired groups are kept" {
  var server = Server(512, keep: each(0, 1)), observer = Observer(1)
  server.declare("a", 1)
  if each(true, false) { observer.poll_stopped(server, Replay(server.stats.memory)) }
  server.retire(0)
  start = Replay(server.stats.memory)
  server.restart(each(0, 1))
  for step in [Step.declare_alike, :retire, :declare_alike, :retire] {
    take_step(edit server, step)
  }

  _ = explore(server, start, observer)
}

// The first owner may then get its final reading while the second is known.
test "a name has a new owner during each of two polls" {
  var server = Server(1024, keep: 2), observer = Observer(1)
  for n in 0..5 { server.declare("{n}", 0) }
  for which in 0..5 { server.retire(which) }
  observer.poll_stopped(server, Replay(server.stats.memory))
  server.declare("a", 1)
  for _ in 0..2 {
    var replay = Replay(server.stats.memory), loads_before = each(0..60)
    for step in [Step.retire, :declare_alike] { take_step(edit server, step) }
    observer.poll(server, replay.position, at => {
      if loads_before == 0 { replay.advance(server.stats.memory, server.now()) }
      loads_before -= 1
      (replay.load(at), replay.position)
    })
  }

  observer.poll_stopped(server, Replay(server.stats.memory))
}

const clearing_steps: List<Step> = [:clear, :update_first, :update_all, :retire, :declare_clearable]

test "any three steps of a server that clears a group" {
  steps = [each(clearing_steps), each(clearing_steps), each(clearing_steps)]
  server = Server(512, keep: each(0, 1))
  (has_read_before, already_over) = (each(true, false), each(0..3))
  _ = explore_steps(
    server,
    steps,
    has_read_before,
    attempts: 1,
    already_over,
    declaration: :declare_clearable,
  )
}
