// Short runs, against a poll that overlaps them in every way that it could tell apart.
import statblock { Replay }
import ./model { Observer, Server }

type Step =
  | update_first
  | update_second
  | update_both
  | overflow
  | retire
  | declare_alike
  | declare_different
  | restart

fn take_step(edit server: Server, step: Step) {
  newest = server.ever_declared() - 1
  match step {
    :update_first => server.update(newest, [0])
    :update_second => server.update(newest, [1])
    :update_both => server.update(newest, [0, 1])
    :overflow => server.overflow(newest)
    :retire => server.retire(newest)
    :declare_alike => server.declare("a", 2)
    :declare_different => server.declare("other.example", 1)
    :restart => server.restart()
  }
}

// The words that a load could return from some time on, each with the first time that it could.
// Loading the same word later would only leave the next load fewer choices.
fn possible_loads(server: Server, replay: Replay, at: Int) -> List<(u64, Size)> {
  var loads: List<(u64, Size)> = [(replay.load(at), replay.position)]
  for time in replay.position..server.now() {
    store = server.stats.memory.stores[time]
    if store.at == at and loads.all(load => load.0 != store.word) {
      loads.push((store.word, time + 1))
    }
  }

  loads
}

data Choice { taken: Size, of: Size }

// Polls once for each series of words that the loads could return, and counts the polls that asked
// for a retry. A second poll, once the server has stopped, shows that none left the monitor
// confused.
fn explore(server: Server, start: Replay, observer: Observer) -> Size {
  var path = List<Choice>(), retries = 0
  loop {
    var replay = copy start, trial = copy observer, depth = 0
    trial.poll(server, start.position, at => {
      loads = possible_loads(server, replay, at)
      if depth == path.size { path.push(Choice { taken: 0, of: loads.size }) }
      (word, time) = loads[path[depth].taken]
      depth += 1
      replay.advance(server.stats.memory, time - replay.position)
      (word, time)
    })

    if trial.retries > 0 { retries += 1 }
    replay.advance(server.stats.memory, server.now())
    trial.poll_stopped(server, replay)

    while path.last() is some(last) and last.taken + 1 == last.of { _ = path.pop() }
    if path.is_empty() { return retries }
    path[path.size - 1].taken += 1
  }
}

// Starts with one group of two values, which the monitor may have read already.
fn explore_steps(steps: [Step], has_read_before: Bool, attempts: Int) -> Size {
  var server = Server(512), observer = Observer(attempts)
  server.declare("a", 2)
  server.update(0, [0, 1])
  start = Replay(server.stats.memory)
  if has_read_before { observer.poll_stopped(server, start) }
  for step in steps { take_step(edit server, step) }
  explore(server, start, observer)
}

test "any three steps" {
  steps = [each(Step.all), each(Step.all), each(Step.all)]
  _ = explore_steps(steps, has_read_before: each(true, false), attempts: 1)
}

test "any two steps, with a second attempt" {
  _ = explore_steps(
    [each(Step.all), each(Step.all)],
    has_read_before: each(true, false),
    attempts: 2,
  )
}

// Here the sequence number comes back to what the monitor first saw, in a record that's not the
// same.
test "a slot is reused and updated as often as before" {
  steps: List<Step> = [each(:retire, :restart), :declare_alike, :update_both, :update_first]
  expect explore_steps(steps, has_read_before: each(true, false), attempts: 1) > 0
}

test "a name moves to another slot" {
  steps: List<Step> = [:retire, :declare_different, :declare_alike]
  expect explore_steps(steps, has_read_before: true, attempts: 1) > 0

  // The first slot changes owner only once, so a second attempt finds it settled.
  expect explore_steps(steps, has_read_before: true, attempts: 2) == 0
}
