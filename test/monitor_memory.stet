// A monitor's memory doesn't grow with the number of sites that have come and gone.
import statblock { Block, Field, Group, Monitor, Publisher }
import tasks

const sites = 2_000_000
const live_sites = 100

// It's less than a byte for each site, and has to hold the block and the publisher too.
const memory_limit = 1 << 20

// Replaces every site between one poll and the next, and returns how many were reported as retired.
fn replace_sites(keep: Size) -> Int {
  var stats = Publisher.new(Block(64 * 1024), Moment.epoch(), keep), monitor = Monitor()
  var groups = List<Group>(), retired = 0
  for first in 0..=sites by live_sites {
    while groups.pop() is some(group) { stats.retire(group) }
    for n in first..first + live_sites {
      groups.push(stats.declare("site-{n}.example", [Field { name: "hits", kind: :counter }]))
    }

    monitor.poll(stats.memory.bytes, Clock.monotonic(), event => if event is :retired(_, _) {
      retired += 1
    })
  }

  retired
}

fn main() -> u8 {
  // With half of each round's sites kept, the others are missed.
  for keep in [0, live_sites / 2] {
    retired =
      tasks.isolated(limits: tasks.Limits { memory: memory_limit }, () => replace_sites(keep))
    if retired != sites {
      Log.line("{retired} of {sites} sites were reported as retired")
      return 1
    }
  }

  0
}
