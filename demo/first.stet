// README.md's first example.
import statblock { Block, Field, Monitor, Publisher }

fn main() {
  // The server declares a group for each site, and keeps a handle to each value.
  var stats = Publisher.new(Block(64 * 1024), Clock.now())
  shop = stats.declare("shop.example", [
    Field { name: "requests", kind: :counter },
    Field { name: "sent", kind: :counter, unit: "bytes" },
  ])

  requests = shop.counter("requests")
  sent = shop.counter("sent")

  // The monitor needs nothing but the bytes.
  var monitor = Monitor()
  for page_size in [u64(512), 100] {
    stats.apply_all([requests.add(1), sent.add(page_size)])
    monitor.poll(stats.memory.bytes, Clock.monotonic(), event => match event {
      :reading(site) => for i, field in site.fields {
        growth = if site.difference(i) is some(more) { "up {more}" } else { "new" }
        Console.print("{site.name} {field.name}: {site.value(i)} ({growth})")
      }
      :retired(_, name) => Console.print("{name} has gone")
      :retry(slot) => Console.print("slot {slot} was busy")
      :damaged(slot) => Console.print("slot {slot} is damaged")
      :missed(count) => Console.print("{count} went without a final reading")
      :restarted => Console.print("the server has restarted")
    })
  }

  stats.retire(shop)
}
