# statblock

Publishes a server's changing set of counters in one self-describing block of bytes, which a separate monitor can read without asking the server. The server never waits for a monitor, and if it hangs or dies, even halfway through an update, its last completed update can still be read.

Add it with `stet add DIR local/statblock`.

```stet
import local/statblock { Block, Field, Monitor, Publisher }

fn main() {
  // The server declares a group for each site, and keeps a handle to each value.
  var stats = Publisher.new(Block(64 * 1024), Clock.now())
  shop = stats.declare("shop.example", [
    Field { name: "requests", kind: :counter },
    Field { name: "sent", kind: :counter, unit: "bytes" },
  ])

  requests = shop.counter("requests")
  sent = shop.counter("sent")

  // The monitor needs nothing but the bytes.
  var monitor = Monitor()
  for page_size in [u64(512), 100] {
    stats.apply_all([requests.add(1), sent.add(page_size)])
    monitor.poll(stats.memory.bytes, Clock.monotonic(), event => match event {
      :reading(site) => for i, field in site.fields {
        growth = if site.difference(i) is some(more) { "up {more}" } else { "new" }
        Console.print("{site.name} {field.name}: {site.value(i)} ({growth})")
      }
      :retired(_, name) => Console.print("{name} has gone")
      :retry(slot) => Console.print("slot {slot} was busy")
      :damaged(slot) => Console.print("slot {slot} is damaged")
    })
  }

  stats.retire(shop)
}
```
```text
shop.example requests: 1 (new)
shop.example sent: 512 (new)
shop.example requests: 2 (up 1)
shop.example sent: 612 (up 100)
```

demo/main.stet goes further, with a simulated monitor that reads during updates, a reused slot and a server that hangs. Build it with `stet build demo/main.stet -o tmp/demo`, and run `tmp/demo`.

| Call | What it does |
|-|-|
| `Publisher.new(memory, started)` | Starts an empty block. Pass the current time, which tells this run from earlier ones. |
| `declare(name, fields)` | Publishes a group of values that are read together. It fails with `:full` if there's no room. |
| `group.counter(name)`, `gauge`, `float` | Returns a handle that has cached a value's offset. |
| `counter.add(n)`, `gauge.add(n)`, `gauge.set(n)`, `float.set(x)` | Describes a change, for one of the next two calls. |
| `apply(change)` | Makes one change. |
| `apply_all(changes)` | Makes changes to one group, of which a monitor sees all or none. |
| `retire(group)` | Frees a group's slot, room and name. Its handles then fail with `:retired`. |
| `monitor.poll(bytes, now, visit)` | Reads a block that isn't changing. |
| `monitor.poll_live(size, load, now, visit)` | Reads a block that may be changing, a word at a time. |
| `reading.value(i)`, `difference(i)`, `elapsed` | A field's value, and its change and the time since the group's last reading. `find(name)` gives `i`. |

Another publisher's handle fails with `:retired` too, unless both started at the same time and have the very same group in the same place. Use a monitor for one server's block. A group takes 48 bytes, 16 for each field, and its names and units.

## Sharing the block
The package does no input or output, so where the bytes live is up to you.
- **To simulate a monitor,** give the publisher a `Recording`, and poll a `Replay` of it, which you can advance between any two loads.
- **For a monitor in another process,** give the publisher your own `Memory`, whose `store` is an atomic release store to a shared mapping, and give `poll_live` an atomic acquire load from it. Stet needs a foreign module for those, and none comes with this package. Don't poll a plain copy of a running server's block, since it can hold half of an update.

FORMAT.md has the layout, and the order of loads and stores.

## Speed
These are from one run of bench/main.stet, on a `Block` with four values for each site, and sites picked at random.

| Time for | 1,000 sites | 1,000,000 sites |
|-|-:|-:|
| Adding to one counter | 2 ns | 50 ns |
| Changing three values together | 11 ns | 110 ns |
| Polling, for each site that's been seen before | 55 ns | 60 ns |
| Retiring a site and declaring another | 0.8 µs | 2.6 µs |

## What's proved
- Whatever words a block gives, `poll_live` doesn't panic, and only asks for aligned words inside the block. Nor does asking a reading for its fields' values and differences panic. (Running out of memory isn't covered.)
- The subtraction behind a difference is exact, for a counter that wraps and for a gauge anywhere in its range. That it's given the right two readings is only tested.
- Updating a `Block` doesn't allocate.

## What's only tested
- No value is reported under another group's name, each reading is of one completed update, and each difference is from the same group's last reading. These are compared with a model, for every way that a poll can overlap any four of eight kinds of step on a small block, and in long random runs. The simulation assumes that words are seen whole and in order.
- Every live group can be read, whichever store the server stops at.
- A live group never moves, and no other group's calls write to its record.
- Freed room is merged and reused, a refused call changes no value, and names and units read back as they were declared.

Each update checks at run time that its group is still live. There's no checksum, so damage to a value or a name can go unnoticed.
