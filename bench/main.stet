// Times the server's and the monitor's calls, with as many live and kept sites as its arguments
// say, and checks that the monitor accounts for what was served and for the sites that were
// retired.
import random
import statblock { Block, Counter, Field, Gauge, Group, Monitor, Publisher }

const updates = 10_000_000

const site_fields: List<Field> = [
  Field { name: "requests", kind: :counter },
  Field { name: "errors", kind: :counter },
  Field { name: "sent", kind: :counter, unit: "bytes" },
  Field { name: "connections", kind: :gauge },
]

type Site { requests: Counter, sent: Counter, connections: Gauge }

fn timed<E>(what: Str, count: Int, work: fn() fails E) fails E {
  start = Clock.monotonic()
  work()
  nanoseconds = (Clock.monotonic() - start).float_seconds() * 1e9 / F64(count)
  Console.print("{nanoseconds.to_fixed(1).pad_start(8)} ns  {what}")
}

// The groups that a poll read live, those that it read finally or missed, and their new requests.
data Totals { live: Int = 0, ended: Int = 0, requests: i128 = 0 }

fn poll(edit monitor: Monitor, block: [u8]) -> Totals {
  var totals = Totals {}
  monitor.poll(block, Clock.monotonic(), event => match event {
    :reading(site) => {
      if site.is_final { totals.ended += 1 } else { totals.live += 1 }
      if site.difference(0) is some(:whole(more)) { totals.requests += more }
    }
    :missed(count) => totals.ended += count
    else => {}
  })

  totals
}

fn main() -> u8 {
  match Env.args().map(arg => Size.of(try arg.to_int())) {
    [some(count)] if count > 0 => return run(count, 0)
    [some(count), some(keep)] if count > 0 => return run(count, keep)
    else => Log.line("usage: bench SITES [KEEP]")
  }

  2
}

fn run(count: Size, keep: Size) -> u8 {
  var stats = Publisher.new(Block(4096 + 256 * count), Clock.now(), keep), monitor = Monitor()
  var groups = List<Group>(), rng = random.new(1), seen = Totals {}
  timed("to declare a site", count, () => {
    for n in 0..count { groups.push(stats.declare("site-{n}.example", site_fields)) }
  })

  timed("for each site in a first poll", count, () => seen = poll(edit monitor, stats.memory.bytes))

  sites = groups.map(group => Site {
    requests: group.counter("requests"),
    sent: group.counter("sent"),
    connections: group.gauge("connections"),
  })

  picks = List.filled_by(updates, _ => u32(rng.below(count)))
  timed("to add to one counter", updates, () => {
    for pick in picks { stats.apply(sites[pick].requests.add(1)) }
  })

  timed("to change three values together", updates, () => {
    for pick in picks {
      site = sites[pick]
      stats.apply_all([site.requests.add(1), site.sent.add(500), site.connections.add(-1)])
    }
  })

  timed("for each site in a later poll", count, () => seen = poll(edit monitor, stats.memory.bytes))
  is_counted = seen == Totals { live: count, requests: 2 * updates }

  // These names have many lengths, so holes are split and merged.
  timed("to retire a site and declare another", count, () => {
    for n, pick in picks.first_items(count) {
      stats.retire(groups[pick])
      groups[pick] = stats.declare("{"w".repeat(n % 40)}.{n}.example", site_fields)
    }
  })

  expected = Totals { live: count, ended: if keep > 0 { count } else { 0 } }
  is_accounted = poll(edit monitor, stats.memory.bytes) == expected
  if is_counted and is_accounted and run_clearing(count, keep, picks) { return 0 }
  Log.line("the monitor's totals are wrong")
  1
}

// Returns whether the monitor's differences have every request, though each was cleared at once.
fn run_clearing(count: Size, keep: Size, picks: [u32]) -> Bool {
  var stats = Publisher.new(Block(4096 + 320 * count), Clock.now(), keep), monitor = Monitor()
  var groups = List<Group>(), seen = Totals {}
  for n in 0..count {
    groups.push(stats.declare("site-{n}.example", site_fields, is_clearable: true))
  }

  _ = poll(edit monitor, stats.memory.bytes)
  requests = groups.map(group => group.counter("requests"))
  timed("to add to a counter and clear its site", picks.size, () => {
    for pick in picks {
      stats.apply(requests[pick].add(1))
      stats.clear(groups[pick])
    }
  })

  timed("for each clearable site in a later poll", count, () => {
    seen = poll(edit monitor, stats.memory.bytes)
  })

  seen == Totals { live: count, requests: picks.size }
}
