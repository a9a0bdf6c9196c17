# statblock

Publishes a server's changing set of counters in one self-describing block of bytes, which a separate monitor can read without asking the server. The server never waits for a monitor, and if it hangs or dies, even halfway through an update, its last completed update can still be read.

Add it with `stet add DIR local/statblock`.

```stet
import local/statblock { Block, Field, Monitor, Publisher }

fn main() {
  // The server declares a group for each site, and keeps a handle to each value.
  var stats = Publisher.new(Block(64 * 1024), Clock.now())
  shop = stats.declare("shop.example", [
    Field { name: "requests", kind: :counter },
    Field { name: "sent", kind: :counter, unit: "bytes" },
  ])

  requests = shop.counter("requests")
  sent = shop.counter("sent")

  // The monitor needs nothing but the bytes.
  var monitor = Monitor()
  for page_size in [u64(512), 100] {
    stats.apply_all([requests.add(1), sent.add(page_size)])
    monitor.poll(stats.memory.bytes, Clock.monotonic(), event => match event {
      :reading(site) => for i, field in site.fields {
        growth = if site.difference(i) is some(more) { "up {more}" } else { "new" }
        Console.print("{site.name} {field.name}: {site.value(i)} ({growth})")
      }
      :retired(_, name) => Console.print("{name} has gone")
      :retry(slot) => Console.print("slot {slot} was busy")
      :damaged(slot) => Console.print("slot {slot} is damaged")
      :missed(count) => Console.print("{count} went without a final reading")
      :restarted => Console.print("the server has restarted")
    })
  }

  stats.retire(shop)
}
```
```text
shop.example requests: 1 (new)
shop.example sent: 512 (new)
shop.example requests: 2 (up 1)
shop.example sent: 612 (up 100)
```

demo/main.stet goes further, with a simulated monitor that reads during updates, a reused slot and a server that hangs. Build it with `stet build demo/main.stet -o tmp/demo`, and run `tmp/demo`.

| Call | What it does |
|-|-|
| `Publisher.new(memory, started, keep = 0)` | Starts an empty block, and replaces any publisher that had it. Pass the current time, which tells this run from earlier ones, and how many retired groups to keep. |
| `declare(name, fields, is_clearable = false)` | Publishes a group of values that are read together. It fails with `:full` if there's no room, even with every kept group dropped. |
| `group.counter(name)`, `gauge`, `float` | Returns a handle that has cached a value's offset. |
| `counter.add(n)`, `gauge.add(n)`, `gauge.set(n)`, `float.set(x)` | Describes a change, for one of the next two calls. |
| `apply(change)` | Makes one change. |
| `apply_all(changes)` | Makes changes to one group, of which a monitor sees all or none. |
| `clear(group)` | Starts a clearable group's counters again from zero, as one update. |
| `retire(group)` | Frees a group's name, and its slot and room unless it's kept. Its handles then fail with `:retired`. |
| `monitor.poll(bytes, now, visit)` | Reads a block that isn't changing. |
| `monitor.poll_live(size, load, now, visit)` | Reads a block that may be changing, a word at a time. |
| `reading.value(i)`, `difference(i)`, `elapsed` | A field's value, and its change and the time since the group's last reading, which an earlier poll gave. `find(name)` gives `i`. |
| `reading.since_cleared(i)` | The same as `value(i)`, but for the one exception under Clearing. |
| `reading.is_final` | Whether the group has been retired, so that these are its last values. |

To size a block, allow 32 bytes for its header, and for each group 56 bytes, 19 for each field, and the bytes of its names and units. A group that can be cleared takes 57 bytes, and 35 for each field, in place of 56 and 19. Leave some to spare, for the last reason below.

## Limits
- **A block has one writer at a time.** The parts of a server take turns at one publisher, so threads need a lock around it, or a block each.
- **Give each block its own monitor, and its own start time.** The time is all that tells two blocks apart, and two calls of `Clock.now()` in a row usually give the same one. If two blocks share it, a monitor that's moved from one to the other can show a site's values under another's name, with a false difference. So can a restart on new bytes, if the clock is stuck or has been reset. Each publisher also takes the other's handles to a group with the same name, fields, id and place, and so changes the right name in the wrong block. Any other publisher's handle fails with `:retired`. A restart on the same bytes is told apart, whatever the clock says.
- **A busy group may not be read.** A poll tries a live group four times, or as often as `Monitor(attempts)` says, and then gives a `:retry`. That goes on for as long as the group's updates come faster than a monitor can load its values. Smaller groups or more attempts help.
- **The package shares no memory itself.** Sharing the block, below, says what you have to supply.
- **A block can be full while it has free bytes,** since nothing in it moves. They may be in separate pieces, and the directory of groups can't grow past a live record. So a block that has once filled can hold no more groups than it did then, until those next to the directory are retired. A 64 KiB block that filled with 9 large groups and 48 small ones took only 10 more small ones after the large ones left, where a fresh block takes 818.

## Replacing a hung server
Once a new publisher has started on a block, an earlier one's `declare`, `apply`, `apply_all`, `clear` and `retire` all fail with `:replaced`, before any other reason, and store nothing. Each of them begins by loading the block's run number, so there are limits:
- **A call that was already under way may still finish,** and its stores can spoil the new run's sites. So can a call that begins while `Publisher.new` is still running. If you can, stop the old server first.
- **Damage to the header may look like a replacement.** A publisher is refused for as long as the run number is wrong. Damage can also hide a replacement, if the two publishers have the same start time.
- A publisher from before this feature doesn't check.

## Final readings
By default, what a site counts after its last reading is lost when it retires, and a site that comes and goes between two polls is never reported. With `Publisher.new(memory, Clock.now(), keep: 10)`, the last ten retired groups stay in the block, and a poll can also give these events:

| Event | When |
|-|-|
| `:reading(site)` with `site.is_final` | Once for each kept group, even one that the monitor never saw alive, and then `:retired`. It has differences if the monitor has read the group before. |
| `:missed(count)` | That many more groups were dropped before their final reading. A new monitor counts from the start of the server's run. |
| `:restarted` | Once, when a run that kept groups is over. Its kept groups are gone, and what that lost can't be counted. |

One poll gives at most one reading of a group, so `elapsed` is only zero if you pass two polls the same time. If a group retires during a poll that has read it, its final reading waits for the next poll, and its name's next owner may get a `:retry` until then.

Tell groups apart by `id`, since the final reading of one that was never seen alive can come after a reading of its name's next owner.

Keep at least as many groups as may retire between two polls of your slowest monitor. A kept group takes just the room that it did while it was live, so size the block as above for the most live groups plus `keep`. In a smaller or a fragmented block, a declaration drops kept groups early, oldest first, until it fits, and monitors may miss them. A monitor from before this feature refuses a keeping block with `:bad_slot_count`.

## Billing
In a run that keeps retired groups, a counter's first `value(i)` and its differences add up to all that it counted. But a new monitor is given every live and kept group afresh, final readings included, so you have to remember what you've billed. Copy this example, which is demo/billing.stet:

```stet
// Bills from a counter, and survives the monitor's restarts. The publisher has to keep retired
// groups, or a first value would leave out what was cleared.
import json { Json }
import local/statblock { Field, GroupId, Reading }

// All that has to be saved: a mark for each slot, which that slot's next group replaces.
pub data Billed is Json { counter: Text, marks: Map<Size, Mark> = Map() }

// An id alone won't do, since damage can show a false group under a later one's id.
pub data Mark { id: GroupId, name: Text, fields: List<Field>, total: u64 }

// Call this with every reading, and add what it returns to that site's bill.
pub fn Billed.charge(edit self, site: Reading) -> u64 {
  field = site.fields.find_where(one => one.name == @counter and one.kind is :counter) else return 0
  number = site.difference(field) else site.value(field)
  :whole(count) = number else panic("a counter is a whole number")

  var billed = u64(0)
  if @marks.get(site.id.slot) is some(mark) and mark.id == site.id {
    if mark.name == site.name and mark.fields == site.fields { billed = mark.total }
  }

  // A monitor's first value is the whole total, some of which an earlier monitor may have billed.
  total = if site.elapsed is none { u64(count) } else { billed +% u64(count) }
  @marks[site.id.slot] = Mark { id: site.id, name: site.name, fields: site.fields, total }
  total -% billed
}
```

Start with `Billed { counter: "requests" }`, and use one for each counter and block that you bill from.
- **Save the `Billed` and its charges together,** in one transaction or one file, such as after each poll. `json.encode` writes it. It has an id, a name, the fields and a total for each slot, so it grows with the most groups that the block has held at once, and not with how many have come and gone.
- **When the monitor restarts, or a save fails,** go back to what was last saved, with a new `Monitor`.

Each request is then charged once, so long as no group is dropped before its final reading has been saved. So keep enough groups to cover the time that your monitor is down. A new monitor's `:missed` counts from the start of the server's run, and so includes groups that you had billed in full. A restart of the server loses whatever hadn't been read.

Don't bill this way if the publisher keeps none. After a clearing, a new monitor's first value would be too low, and would be charged as if the counter had wrapped.

## Clearing
Declare a group with `stats.declare(name, fields, is_clearable: true)`, and `stats.clear(group)` starts its counters again from zero, as often as you like. A monitor sees all of them cleared or none. It's still the same group, so its id, its handles and its gauges stay as they were, and no event tells of the clearing. Any other live group is refused with `:not_clearable`, and a retired one or another publisher's with `:retired`.

Clearing takes nothing off a rate or a bill:
- **A difference is all that was added,** even if some of that has been cleared. A counter that's read as 5, gains 10, is cleared and gains 3 is next read as 3, up 13.
- **If the publisher keeps retired groups, a monitor's first `value(i)` of a group includes what was cleared,** since a bill starts from it. A counter that gains 6, is cleared and gains 2 is first read as 8, and from then on as 2. `since_cleared(i)` is 2 every time, so use that for a display, above all one that only polls once.

If the publisher keeps none, `value(i)` always shows a clearing, so a monitor never learns what was cleared before it first read the group.

Update your monitors first. One from before this feature reports each clearable group as `:damaged`, and reads the others as usual.

## Damage
A wrong word in a slot can make a monitor report anything of that slot, even a group that isn't there. Once the word has been overwritten, the slot's later groups are read under their own names, with no difference at first, and each kept one gets its final reading. The count of misses may stay wrong.

**A wrong letter in a name makes a site look new.** A record that's damaged into another which still decodes can't be told from a later group. So the site is reported as retired, and then read as new under the same id, with a final reading of its own if it's kept. Its whole total is billed under the wrong name, and again under its own once that's mended.

**A later group can't be told from a false one** if it has the very same name and fields, as well as the same id and place in the block. It's then taken for that group. So its first reading has a difference from the false values, which can be nearly 2^64 and would be billed, and if the false group had a final reading, it may get none. The example under Billing can't see a group's place, so it confuses the two even if that differs.

## Sharing the block
The package does no input or output, so where the bytes live is up to you.
- **To simulate a monitor,** give the publisher a `Recording`, and poll a `Replay` of it, which you can advance between any two loads.
- **For a monitor in another process,** give the publisher your own `Memory`, whose `store` is an atomic release store to a shared mapping and whose `load` is an atomic acquire load from it, and give `poll_live` such a load too. Stet needs a foreign module for those, and none comes with this package. Don't poll a plain copy of a running server's block, since it can hold half of an update.

FORMAT.md has the layout, and the order of loads and stores.

## Speed
These are the best of several runs of bench/main.stet, on a `Block` with four values for each site, and sites picked at random.

| Time for | 1,000 sites | 1,000,000 sites |
|-|-:|-:|
| Adding to one counter | 4 ns | 60 ns |
| Changing three values together | 16 ns | 130 ns |
| Adding to one counter and clearing its site | 14 ns | 260 ns |
| Polling, for each site that's been seen before | 80 ns | 70 ns |
| Retiring a site and declaring another | 0.9 µs | 3 µs |

Keeping groups doesn't change the time for an update, or for retiring and declaring, however many are kept. It adds about 10 ns to a poll for each slot, and each poll compares every live or kept group's description with the block, so long names cost more. A declaration that's refused as full looks at every kept group.

## What's proved
The publisher is proved to make only the stores that src/protocol.stet allows. The monitor is proved against every history of such stores, with its loads at any times, so that covers restarts and a server that stops at any store. Together they give the spec's three rules.
- **A value is never attributed to another group.** A reading has the name, fields, kinds and units that its id was declared with, and that group's values. An id never comes back, even if its slot is reused or the server restarts. A difference is from values that the same group had earlier.
- **A group's values are from one completed update.** The block showed all of a reading's values at one moment during the read. At most one store of a `declare`, a `retire` or an update changes the live groups that the block shows, and none does if the call is refused. An update makes its changes in order, to the fields that its handles point at, and every other live group stays as it was.
- **A live counter never moves.** A live or kept group's record keeps its place, its size and its description.

They also give the rule for final readings.
- **A final reading has exactly its group's name and last values,** even if its slot or room is reused during the poll. A publisher that keeps groups retires one with the values that it had. From then on it's never live again and its values never change, and a reading is only marked as final if it has those values.

And they give the rules for clearing. A counter's total never goes back: clearing saves it as the counter's hidden *base*.
- **A group's counters are all cleared or none is, wherever the server stops.** One update saves all of their bases.
- **Clearing changes no total, no gauge's level and no other group.** The group keeps its id, and its handles still work.
- **`since_cleared(i)` is what a counter has gained since its base,** even if it wraps. So is `value(i)`, except in a monitor's first reading of a group whose publisher keeps retired groups.
- **If the publisher keeps retired groups, clearing takes nothing off a bill.** A counter's first `value(i)` is its whole total, and a difference is between two totals, modulo 2^64.

For `value(i)` and for bills, just the arithmetic is proved. It's only tested that a monitor knows which reading is its first and whether the publisher keeps retired groups, and that it takes each difference from the reading just before.

The rules above rest on three assumptions.
- The memory keeps what's stored in it, as `Block` is proved to, and a monitor sees whole words in the order that they were stored. Nothing checks that of your own `Memory` or `load`.
- Only one publisher at a time writes to the block, and nothing else does. The monitor follows that one block, and not a new one that replaces it.
- No run or sequence number comes within 2 of 2^64. From a fresh block, that would take about 2^63 updates of one group, or as many restarts.

The following are proved without those assumptions.
- Live and kept records overlap neither each other nor the directory, and a publisher only gives its `Memory` aligned offsets inside it. That holds for any calls with any handles, even if the memory returns wrong words.
- A call stores nothing until it has loaded its own publisher's run number from the block, and it's refused as `:replaced` just when it finds another. The next two rules are about calls that find their own.
- A group is live from when it's declared until it's retired, and never after. An update to one live group can only be refused for a gauge's overflow. One that has a retired group's handle, or mixes groups, is always refused.
- A live group that was declared as clearable can always be cleared. Any other live group is refused with `:not_clearable`, and a retired one with `:retired`, and nothing changes then.
- A retirement drops a kept group only if there would be one too many. It's always the oldest that are dropped, and an update or a refused call drops none.
- A monitor remembers at most one name for each slot.
- Whatever words a block gives, `poll_live` doesn't panic, and only asks for aligned words inside the block. Nor does asking a reading for its fields' values and differences panic. (Running out of memory isn't covered.)
- The subtraction behind a difference is exact, for a gauge anywhere in its range, and for a counter that gains less than 2^64 between readings, even if it wraps.
- Updating a `Block`, or clearing a group in one, doesn't allocate.

`stet prove` in a program that uses the package proves some of these again, for that program's own `Memory` and closures. That takes about 20 seconds the first time, and asks nothing of you.

## What's only tested
The proofs say that a reading is right, and not that one arrives. The first six of these are compared with a model, for every way that a poll can overlap any four of eight kinds of step on a small block (five kinds on a keeping one, and any three of five for a clearable group), some of which may be over before it begins, and in long random runs.
- Each poll gives a reading or a retry for every live group, at most one reading of any group, and a retry only if the server is writing. So every live group can be read, whichever store the server stops at.
- Each retirement is reported once, neither early nor late, and a publisher's block is never called damaged.
- A difference and its `elapsed` are from the group's very last reading that was delivered.
- Each retired group of a keeping run gets exactly one final reading, or is counted once as missed. The arithmetic of that count is proved, but that a poll feeds it every slot's true state is only tested.
- A poll accounts for each group that was retired before it began, before it reads any live one.
- A monitor is told of the end of a keeping run once, before any reading of the next.
- Over a whole run with clearings, each reading shows what was added since the latest, and its differences and a keeping run's first values leave out nothing. This is compared with the same model.
- The example under Billing charges each request once in a keeping run with no misses, however often the monitor restarts, and what it saves doesn't grow as sites come and go.
- An event that the caller fails to take isn't lost, and none that it took is repeated.
- A monitor's memory doesn't grow as sites come and go. With or without keeping, 2,000,000 of them pass through a publisher and a monitor under a memory limit of 1 MiB.
- A poll ends soon after the server stops writing, however many attempts it's allowed.
- One wrong word past the header changes nothing that's reported of the groups that it's no part of, though it may spoil the count of misses. That includes a slot's later groups, short of the limit under Damage.
- A handle points at the field that was asked for by name and kind, and never at a base, and its `add` or `set` describes that change. `value(i)` and `difference(i)` read that field's words as its kind.
- A replaced publisher finds another run number than its own, whatever the clock says and however many have started since.
- Another publisher's handle doesn't pass for a live one. If the two started at the same time, that rests on a 64-bit hash.
- Exactly when a declaration is refused, how many kept groups it drops, when a gauge overflows, and that live groups have different names.
- Freed room is merged and reused, and a publisher doesn't panic.

Each update checks at run time that its publisher hasn't been replaced, and that its group is still live. There's no checksum, so damage to a value, a name or the directory can go unnoticed.
