// Times the server's and the monitor's calls, with as many sites as its argument says, and checks
// that the monitor's differences add up to what was served.
import random
import statblock { Block, Counter, Field, Gauge, Group, Monitor, Publisher }

const updates = 10_000_000

const site_fields: List<Field> = [
  Field { name: "requests", kind: :counter },
  Field { name: "errors", kind: :counter },
  Field { name: "sent", kind: :counter, unit: "bytes" },
  Field { name: "connections", kind: :gauge },
]

type Site { requests: Counter, sent: Counter, connections: Gauge }

fn timed<E>(what: Str, count: Int, work: fn() fails E) fails E {
  start = Clock.monotonic()
  work()
  nanoseconds = (Clock.monotonic() - start).float_seconds() * 1e9 / F64(count)
  Console.print("{nanoseconds.to_fixed(1).pad_start(8)} ns  {what}")
}

// Polls, and returns the number of groups that were read and the new requests among them.
fn poll(edit monitor: Monitor, block: [u8]) -> (Int, i128) {
  var groups = 0, requests = i128(0)
  monitor.poll(block, Clock.monotonic(), event => if event is :reading(site) {
    groups += 1
    if site.difference(0) is some(:whole(more)) { requests += more }
  })

  (groups, requests)
}

fn main() -> u8 {
  if Env.args() is [arg] and arg.to_int() is some(count) and count > 0 { return run(count) }
  Log.line("usage: bench SITES")
  2
}

fn run(count: Size) -> u8 {
  var stats = Publisher.new(Block(4096 + 256 * count), Clock.now()), monitor = Monitor()
  var groups = List<Group>(), rng = random.new(1), seen = (0, i128(0))
  timed("to declare a site", count, () => {
    for n in 0..count { groups.push(stats.declare("site-{n}.example", site_fields)) }
  })

  timed("for each site in a first poll", count, () => seen = poll(edit monitor, stats.memory.bytes))

  sites = groups.map(group => Site {
    requests: group.counter("requests"),
    sent: group.counter("sent"),
    connections: group.gauge("connections"),
  })

  picks = List.filled_by(updates, _ => u32(rng.below(count)))
  timed("to add to one counter", updates, () => {
    for pick in picks { stats.apply(sites[pick].requests.add(1)) }
  })

  timed("to change three values together", updates, () => {
    for pick in picks {
      site = sites[pick]
      stats.apply_all([site.requests.add(1), site.sent.add(500), site.connections.add(-1)])
    }
  })

  timed("for each site in a later poll", count, () => seen = poll(edit monitor, stats.memory.bytes))
  is_counted = seen == (count, 2 * updates)

  // These names have many lengths, so holes are split and merged.
  timed("to retire a site and declare another", count, () => {
    for n, pick in picks.first_items(count) {
      stats.retire(groups[pick])
      groups[pick] = stats.declare("{"w".repeat(n % 40)}.{n}.example", site_fields)
    }
  })

  if is_counted and poll(edit monitor, stats.memory.bytes) == (count, 0) { return 0 }
  Log.line("the monitor's totals are wrong")
  1
}
