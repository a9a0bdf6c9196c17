// Long runs in a small block, so that slots and room are reused all the time.
import random { Rng }
import statblock { Replay }
import ./model { Observer, Server }

const names: List<Text> = ["a", "b", "c", "shop.example", "a.much.longer.name.example"]

// A server that keeps retired groups may keep another number of them after a restart, or none.
fn choose_keep(edit rng: Rng, may_keep: Bool) -> Size {
  if may_keep { [0, 1, 2, 3, 100][rng.below(5)] } else { 0 }
}

fn take_step(edit server: Server, edit rng: Rng, may_keep: Bool, may_clear: Bool) {
  live = server.live()
  roll = rng.below(100)
  if roll < 25 or live.is_empty() {
    server.declare(names[rng.below(names.size)], rng.below(5), may_clear and rng.chance(0.7))
    return
  }

  // Some calls use the handles of groups that are gone.
  which = if rng.chance(0.1) {
    rng.below(server.ever_declared())
  } else {
    live[rng.below(live.size)]
  }

  match roll {
    25..=42 => server.retire(which)
    43..=44 => server.restart(choose_keep(edit rng, may_keep))
    45..=49 => server.overflow(which)
    50..=64 if may_clear => server.clear(which)
    else => server.update(which, List.filled_by(1 + rng.below(3), _ => rng.below(4)))
  }
}

// Returns a server that has finished its run, and a replay from the start of that.
fn random_run(edit rng: Rng, steps: Size) -> (Server, Replay) {
  (may_keep, may_clear) = (each(false, true), each(false, true))
  var server = Server(480, choose_keep(edit rng, may_keep))
  replay = Replay(server.stats.memory)
  for _ in 0..steps { take_step(edit server, edit rng, may_keep, may_clear) }
  (server, replay)
}

test "three monitors read correctly while the server runs at an uneven pace" (seed: u32) {
  var rng = random.new(seed)
  (server, start) = random_run(edit rng, 120)
  var replay = start, observers = [Observer(1), Observer(3), Observer(Int.max_value())]
  while replay.position < server.now() {
    burst = [2, 10, 60][rng.below(3)]
    observers[rng.below(3)].poll(server, replay.position, at => {
      if rng.chance(0.1) { replay.advance(server.stats.memory, rng.below(burst)) }
      (replay.load(at), replay.position)
    })
  }

  for edit observer in observers { observer.poll_stopped(server, replay) }
}

test "every live group can be read, whichever store the server stops at" (seed: u32) {
  var rng = random.new(seed)
  (server, start) = random_run(edit rng, 30)
  var replay = start, follower = Observer(1)
  while replay.position < server.now() {
    replay.advance(server.stats.memory, 1)
    var newcomer = Observer(1)
    newcomer.poll_stopped(server, replay)
    follower.poll_stopped(server, replay)
  }
}
