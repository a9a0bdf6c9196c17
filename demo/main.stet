// A small hosting server, and a simulated monitor that reads its block while it runs. One customer
// leaves and another takes the slot, and at last the server hangs halfway through an update.
import statblock { Counter, Event, Field, Group, Monitor, Publisher, Recording, Replay }

const block_size = 4096

const site_fields: List<Field> = [
  Field { name: "requests", kind: :counter },
  Field { name: "sent", kind: :counter, unit: "bytes" },
]

// The server looks each counter up once, and keeps the handle.
type Site { group: Group, requests: Counter, sent: Counter }

fn open_site(edit stats: Publisher<Recording>, name: Str) -> Site {
  group = stats.declare(name, site_fields)
  Site { requests: group.counter("requests"), sent: group.counter("sent"), group }
}

// Every page has 500 bytes, so a reading that mixed two updates would be plain to see.
fn serve(edit stats: Publisher<Recording>, site: Site, pages: Size) {
  for _ in 0..pages { stats.apply_all([site.requests.add(1), site.sent.add(500)]) }
}

fn print_event(event: Event) {
  match event {
    :reading(site) => {
      var line = "  slot {site.id.slot}  {site.name.pad_end(15)}"
      for index, field in site.fields {
        line.add("  {field.name} {site.value(index)}")
        if not field.unit.is_empty() { line.add(" {field.unit}") }
        if site.difference(index) is some(more) { line.add(" (+{more})") }
      }

      Console.print(line)
    }
    :retired(id, name) => Console.print("  slot {id.slot}  {name} has gone")
    :retry(slot) => Console.print("  slot {slot}  kept changing, so try again")
    :damaged(slot) => Console.print("  slot {slot}  is damaged")
    :missed(count) => Console.print("  {count} more have gone without a final reading")
    :restarted => Console.print("  the server has restarted")
  }
}

type Watcher { monitor: Monitor, replay: Replay }

// Lets the server get some way ahead, and then make `pace` more stores before each load of a poll.
fn Watcher.poll(edit self, title: Str, recording: Recording, until: Size, pace: Size = 0) {
  Console.print(title)
  @replay.advance(recording, until - @replay.position)
  @monitor.poll_live(block_size, at => {
    @replay.advance(recording, pace)
    @replay.load(at)
  }, Clock.monotonic(), print_event)
}

fn main() {
  var stats = Publisher.new(Recording(block_size), Clock.now())
  var watcher = Watcher { monitor: Monitor(), replay: Replay(stats.memory) }

  bakery = open_site(edit stats, "bakery.example")
  florist = open_site(edit stats, "florist.example")
  serve(edit stats, bakery, 3)
  serve(edit stats, florist, 8)
  watcher.poll("Two sites open.", stats.memory, until: stats.memory.stores.size)

  rush = stats.memory.stores.size
  serve(edit stats, bakery, 100)
  watcher.poll("The bakery is busy during a poll.", stats.memory, until: rush, pace: 2)
  watcher.poll("The rush ends.", stats.memory, until: stats.memory.stores.size)

  stats.retire(florist.group)
  cobbler = open_site(edit stats, "cobbler.example")
  serve(edit stats, cobbler, 1)
  watcher.poll("A cobbler replaces the florist.", stats.memory, until: stats.memory.stores.size)

  // Two stores into an update, the request has been counted but its bytes haven't.
  serve(edit stats, cobbler, 2)
  hang = stats.memory.stores.size + 2
  serve(edit stats, cobbler, 1)
  watcher.poll(
    "The server hangs while counting the cobbler's 4th request.",
    stats.memory,
    until: hang,
  )
}
