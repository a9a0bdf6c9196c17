# statblock

statblock lets you see a server's counters even when the server has stopped answering. The server keeps their names, kinds, units and values in one block of bytes, and a separate monitor reads that block without asking it. The server never waits for a monitor. If it hangs or dies, even halfway through an update, its last completed update can still be read.

It's meant for a server whose counters come and go, such as a host with a few for each customer's site.

## Publishing and reading counters
The server declares a *group* of values for each site, and retires it when the site leaves. Each value is a *field*, which is a counter that only grows, a gauge that goes up and down, or a float gauge. The monitor polls the block, and gets a *reading* of each group, with its values and how much they've changed since the last one.

Add the package to your program with `stet add DIR local/statblock`, where DIR is this folder. Then make this your src/main.stet, and run it with `stet run src/main.stet`.

```stet
import local/statblock { Block, Field, Monitor, Publisher }

fn main() {
  // The server declares a group for each site, and keeps a handle to each value.
  var stats = Publisher.new(Block(64 * 1024), Clock.now())
  shop = stats.declare("shop.example", [
    Field { name: "requests", kind: :counter },
    Field { name: "sent", kind: :counter, unit: "bytes" },
  ])

  requests = shop.counter("requests")
  sent = shop.counter("sent")

  // The monitor needs nothing but the bytes.
  var monitor = Monitor()
  for page_size in [u64(512), 100] {
    stats.apply_all([requests.add(1), sent.add(page_size)])
    monitor.poll(stats.memory.bytes, Clock.monotonic(), event => match event {
      :reading(site) => for i, field in site.fields {
        growth = if site.difference(i) is some(more) { "up {more}" } else { "new" }
        Console.print("{site.name} {field.name}: {site.value(i)} ({growth})")
      }
      :retired(_, name) => Console.print("{name} has gone")
      :retry(slot) => Console.print("slot {slot} was busy")
      :damaged(slot) => Console.print("slot {slot} is damaged")
      :missed(count) => Console.print("{count} went without a final reading")
      :restarted => Console.print("the server has restarted")
    })
  }

  stats.retire(shop)
}
```
```text
shop.example requests: 1 (new)
shop.example sent: 512 (new)
shop.example requests: 2 (up 1)
shop.example sent: 612 (up 100)
```

Here one program plays both parts. For a monitor in another process, see Sharing the block, below. demo/main.stet goes further, with a simulated monitor that reads during updates, a reused slot and a server that hangs. Run it from this folder with `stet run demo/main.stet`.

Each group has a numbered *slot* in the block's directory, which a later group may reuse. A *run* is the life of one publisher, so a server's restart begins a new one. A group's `id` tells it from every other that the block has held, even one with the same name.

| Call | What it does |
|-|-|
| `Publisher.new(memory, started, keep = 0)` | Starts an empty block, and replaces any publisher that had it. Pass the current time, which tells this run from earlier ones, and how many retired groups to keep. |
| `declare(name, fields, is_clearable = false)` | Publishes a group of values that are read together. It fails with `:full` if there's no room, even with every kept group dropped. |
| `group.counter(name)`, `gauge`, `float` | Returns a handle that has cached a value's offset. |
| `counter.add(n)`, `gauge.add(n)`, `gauge.set(n)`, `float.set(x)` | Describes a change, for one of the next two calls. |
| `apply(change)` | Makes one change. |
| `apply_all(changes)` | Makes changes to one group, of which a monitor sees all or none. |
| `clear(group)` | Starts a clearable group's counters again from zero, as one update. |
| `retire(group)` | Frees a group's name, and its slot and room unless it's kept. Its handles then fail with `:retired`. |
| `monitor.poll(bytes, now, visit)` | Reads a block that isn't changing. |
| `monitor.poll_live(size, load, now, visit)` | Reads a block that may be changing, a word at a time. |
| `reading.value(i)`, `difference(i)`, `elapsed` | Give a field's value, and its change and the time since the group's last reading, which an earlier poll gave. `find(name)` gives `i`. |
| `reading.since_cleared(i)` | Gives the same as `value(i)`, but for the one exception under Clearing. |
| `reading.is_final` | Says whether the group has been retired, so that these are its last values. |

To size a block, allow 32 bytes for its header, and for each group 56 bytes, 19 for each field, and the bytes of its names and units. A group that can be cleared takes 57 bytes, and 35 for each field, in place of 56 and 19. Leave some to spare, for the last reason under Limits.

## What's proved
The first four hold however the server's writes and the monitor's reads overlap, and wherever the server stops. Kept groups, final readings and clearing are explained further down.
- **A reading never has another group's values.** Its name, fields and values all belong to the group with its id, even if the slot is reused or the server restarts. A difference is from values that the same group had earlier.
- **A reading's values are from one completed update.** You see all of an `apply_all` or a `clear`, or none of it. An update changes no other group, and a clearing changes no gauge.
- **A live counter never moves** in the block.
- **A final reading has its group's last values.**

They rest on three assumptions.
- Only one publisher at a time writes to the block, and nothing else does, so they say nothing of a damaged block. The monitor stays with that one block.
- The memory keeps what's stored in it, and the monitor sees whole words in the order that they were stored. `Block` is proved to keep its words, but nothing checks your own `Memory` or `load`.
- The block's run and update numbers never come within 2 of 2^64. From a fresh block, that would take about 2^63 restarts, or as many updates of one group.

The following are proved without those assumptions.
- **No block can crash a monitor.** Whatever the block holds, `poll_live` doesn't panic and only asks for aligned words inside it, and reading a field's value or difference doesn't panic either. Running out of memory isn't covered.
- A publisher only uses aligned words inside its memory, and never gives two live or kept groups the same room.
- A publisher stores nothing until it has seen its own run's number in the block, and its call is refused as `:replaced` if it finds another.
- Apart from that, an update to one live group is only refused if a gauge would overflow, and a clearing only if the group wasn't declared as clearable. A retired group's handles are always refused, and so is an update that mixes groups.
- Kept groups are dropped oldest first, and never by an update or a refused call. A retirement only drops one if there would be too many.
- The arithmetic of a difference is exact, for a whole-number gauge anywhere in its range, and for a counter that gains less than 2^64 between readings, even if it wraps or is cleared. So is that of a cleared counter's value.
- Updating or clearing a group in a `Block` doesn't allocate.

`stet prove` in a program that uses the package proves some of these again, for that program's own `Memory` and closures. That takes up to about 20 seconds the first time, and asks nothing of you.

## What's only tested
The proofs say that a reading is right, and not that one arrives, or that a bill adds up. These four are compared with a simple model, in long random runs and for every way that a poll can overlap three or four steps of a small server, chosen from up to eight kinds.
- **Every live group gets one reading or a retry from each poll,** and a retry only if the server is writing. So a stopped server can always be read.
- **Differences add up to all that was counted.** Each is from the last reading that was delivered. If the publisher keeps retired groups, a first value has all that came before it, even what was cleared.
- **If the publisher keeps retired groups, each gets one final reading or is counted once as missed.** A poll does that for those that retired before it began, before it reads any live group.
- The retirement of each group that has been read is reported once, neither early nor late, and so is the end of a run that kept groups. An undamaged block is never called damaged.

The rest have tests of their own.
- **The example under Billing charges each request once,** however often the monitor restarts, if groups are kept and none is missed.
- One wrong word past the header changes nothing that's reported of the other groups, short of the limits under Damage. It may spoil the count of misses.
- A handle changes the field that you asked for, in the way that you asked, and `value(i)` and `difference(i)` read that field as its kind.
- Another publisher's handle is refused, short of the case under Limits. If the two started at the same time, that rests on a 64-bit hash. A publisher that has been replaced finds another run's number, whatever the clock says.
- An event that your `visit` fails to take isn't lost, and none that it took is repeated. A poll ends soon after the server stops writing.
- Neither a monitor's memory nor what the billing saves grows as sites come and go. Two million sites pass through a publisher and a monitor in 1 MiB.
- Freed room is reused, live groups have different names, and a publisher doesn't panic. Exactly when a declaration is refused, how many kept groups it drops, and when a gauge overflows are only tested too.

## Limits
- **A block has one writer at a time.** The parts of a server take turns at one publisher, so threads need a lock around it, or a block each.
- **Give each block its own monitor, and its own start time.** The time is all that tells two blocks apart, and two calls of `Clock.now()` in a row usually give the same one. If two blocks share it, a monitor that's moved from one to the other can show a site's values under another's name, with a false difference. So can a restart on new bytes, if the clock is stuck or has been reset. Each publisher also takes the other's handles to a group with the same name, fields, id and place, and so changes the right name in the wrong block. Any other publisher's handle fails with `:retired`. A restart on the same bytes is told apart, whatever the clock says.
- **A busy group may not be read.** A poll tries a live group four times, or as often as `Monitor(attempts)` says, and then gives a `:retry`. That goes on for as long as the group's updates come faster than a monitor can load its values. Smaller groups or more attempts help.
- **The package shares no memory itself.** Sharing the block, below, says what you have to supply.
- **A block can be full while it has free bytes,** since nothing in it moves. They may be in separate pieces, and the directory of groups can't grow past a live record. So a block that has once filled can hold no more groups than it did then, until those next to the directory are retired. A 64 KiB block that filled with 9 large groups and 48 small ones took only 10 more small ones after the large ones left, where a fresh block takes 818.

## Replacing a hung server
Once a new publisher has started on a block, an earlier one's `declare`, `apply`, `apply_all`, `clear` and `retire` all fail with `:replaced`, before any other reason, and store nothing. Each of them begins by loading the block's run number, so there are limits:
- **A call that was already under way may still finish,** and its stores can spoil the new run's sites. So can a call that begins while `Publisher.new` is still running. If you can, stop the old server first.
- **Damage to the header may look like a replacement.** A publisher is refused for as long as the run number is wrong. Damage can also hide a replacement, if the two publishers have the same start time.

## Final readings
By default, what a site counts after its last reading is lost when it retires, and a site that comes and goes between two polls is never reported. With `Publisher.new(memory, Clock.now(), keep: 10)`, the last ten retired groups are *kept* in the block, until later ones cause them to be *dropped*. A poll can then also give these events:

| Event | When |
|-|-|
| `:reading(site)` with `site.is_final` | This comes once for each kept group, even one that the monitor never saw alive, and is followed by `:retired`. It has differences if the monitor has read the group before. |
| `:missed(count)` | That many more groups were dropped before their final reading. A new monitor counts from the start of the server's run. |
| `:restarted` | This comes once, when a run that kept groups is over. Its kept groups are gone, and what that lost can't be counted. |

One poll gives at most one reading of a group, so `elapsed` is only zero if you pass two polls the same time. If a group retires during a poll that has read it, its final reading waits for the next poll, and its name's next owner may get a `:retry` until then.

Tell groups apart by `id`, since the final reading of one that was never seen alive can come after a reading of its name's next owner.

Keep at least as many groups as may retire between two polls of your slowest monitor. A kept group takes just the room that it did while it was live, so size the block as above for the most live groups plus `keep`. In a smaller or a fragmented block, a declaration drops kept groups early, oldest first, until it fits, and monitors may miss them.

## Billing
In a run that keeps retired groups, a counter's first `value(i)` and its differences add up to all that it counted. But a new monitor is given every live and kept group afresh, final readings included, so you have to remember what you've billed. Copy this example, which is demo/billing.stet:

```stet
// Bills from a counter, and survives the monitor's restarts. The publisher has to keep retired
// groups, or a first value would leave out what was cleared.
import json { Json }
import local/statblock { Field, GroupId, Reading }

// All that has to be saved: a mark for each slot, which that slot's next group replaces.
pub data Billed is Json { counter: Text, marks: Map<Size, Mark> = Map() }

// An id alone won't do, since damage can show a false group under a later one's id.
pub data Mark { id: GroupId, name: Text, fields: List<Field>, total: u64 }

// Call this with every reading, and add what it returns to that site's bill.
pub fn Billed.charge(edit self, site: Reading) -> u64 {
  field = site.fields.find_where(one => one.name == @counter and one.kind is :counter) else return 0
  number = site.difference(field) else site.value(field)
  :whole(count) = number else panic("a counter is a whole number")

  var billed = u64(0)
  if @marks.get(site.id.slot) is some(mark) and mark.id == site.id {
    if mark.name == site.name and mark.fields == site.fields { billed = mark.total }
  }

  // A monitor's first value is the whole total, some of which an earlier monitor may have billed.
  total = if site.elapsed is none { u64(count) } else { billed +% u64(count) }
  @marks[site.id.slot] = Mark { id: site.id, name: site.name, fields: site.fields, total }
  total -% billed
}
```

Start with `Billed { counter: "requests" }`, and use one for each counter and block that you bill from.
- **Save the `Billed` and its charges together,** in one transaction or one file, such as after each poll. `json.encode` writes it. It has an id, a name, the fields and a total for each slot, so it grows with the most groups that the block has held at once, and not with how many have come and gone.
- **When the monitor restarts, or a save fails,** go back to what was last saved, with a new `Monitor`.

Each request is then charged once, so long as no group is dropped before its final reading has been saved. So keep enough groups to cover the time that your monitor is down. A new monitor's `:missed` counts from the start of the server's run, and so includes groups that you had billed in full. A restart of the server loses whatever hadn't been read.

Don't bill this way if the publisher keeps none. After a clearing, a new monitor's first value would be too low, and would be charged as if the counter had wrapped.

## Clearing
Declare a group with `stats.declare(name, fields, is_clearable: true)`, and `stats.clear(group)` starts its counters again from zero, as often as you like. A monitor sees all of them cleared or none. It's still the same group, so its id, its handles and its gauges stay as they were, and no event tells of the clearing. Any other live group is refused with `:not_clearable`, and a retired one or another publisher's with `:retired`.

Clearing takes nothing off a rate or a bill:
- **A difference is all that was added,** even if some of that has been cleared. A counter that's read as 5, gains 10, is cleared and gains 3 is next read as 3, up 13.
- **If the publisher keeps retired groups, a monitor's first `value(i)` of a group includes what was cleared,** since a bill starts from it. A counter that gains 6, is cleared and gains 2 is first read as 8, and from then on as 2. `since_cleared(i)` is 2 every time, so use that for a display, above all one that only polls once.

If the publisher keeps none, `value(i)` always shows a clearing, so a monitor never learns what was cleared before it first read the group.

## Damage
The block has no checksum, so damage to a value, a name or the directory can go unnoticed. A wrong word in a slot can make a monitor report anything of that slot, even a group that isn't there. Once the word has been overwritten, the slot's later groups are read under their own names, with no difference at first, and each kept one gets its final reading. The count of misses may stay wrong.

**A wrong letter in a name makes a site look new.** A record that's damaged into another which still decodes can't be told from a later group. So the site is reported as retired, and then read as new under the same id, with a final reading of its own if it's kept. Its whole total is billed under the wrong name, and again under its own once that's mended.

**A later group can't be told from a false one** if it has the very same name and fields, as well as the same id and place in the block. It's then taken for that group. So its first reading has a difference from the false values, which can be nearly 2^64 and would be billed, and if the false group had a final reading, it may get none. The example under Billing can't see a group's place, so it confuses the two even if that differs.

## Sharing the block
The package does no input or output, so where the bytes live is up to you.
- **To simulate a monitor,** give the publisher a `Recording`, and poll a `Replay` of it, which you can advance between any two loads.
- **For a monitor in another process,** give the publisher your own `Memory`, whose `store` is an atomic release store to a shared mapping and whose `load` is an atomic acquire load from it, and give `poll_live` such a load too. Stet needs a foreign module for those, and none comes with this package. Don't poll a plain copy of a running server's block, since it can hold half of an update.

FORMAT.md has the layout, and the order of loads and stores.

## Speed
These are the best of several runs of bench/main.stet, on a `Block` with four values for each site, and sites picked at random.

| Time for | 1,000 sites | 1,000,000 sites |
|-|-:|-:|
| Adding to one counter | 4 ns | 60 ns |
| Changing three values together | 16 ns | 130 ns |
| Adding to one counter and clearing its site | 14 ns | 260 ns |
| Polling, for each site that's been seen before | 80 ns | 70 ns |
| Retiring a site and declaring another | 0.9 µs | 3 µs |

Keeping groups doesn't change the time for an update, or for retiring and declaring, however many are kept. It adds at most about 10 ns to a poll for each slot, and each poll compares every live or kept group's description with the block, so long names cost more. A declaration that's refused as full looks at every kept group.

## Older versions
Update your monitors before your servers. A monitor that's too old to know of kept groups refuses a block that keeps them, with `:bad_slot_count`. One that's too old to know of clearing reports each clearable group as `:damaged`, and reads the others as usual. A publisher that's too old to know of `:replaced` goes on writing after another has started on its block.
