# Notes

## Open questions about the spec
None.

## What must always hold
1. I never see one site's numbers under another site's name, even when a slot is reused, the server restarts or a handle is given to the wrong publisher. (A monitor relies on different blocks having different start times. See the limits.)
2. The values of a group come from one completed update, or I'm asked to retry.
3. A live counter never moves, and nothing but its own updates changes it.
4. Wherever the server stops, even halfway through an update, each group is just one of live, kept or dropped, and I can read every live or kept one.
5. A difference is between two readings of the same group, and a group's differences add up to all that happened between its first reading and its latest.
6. The room that a retired site took can be used again, and a refused call changes nothing, so it drops no kept group.
7. A damaged block can't crash my monitor, and one wrong word in a slot or a record doesn't affect what I'm told of the other groups. It may spoil the count of misses. A slot's later groups are other groups: short of README.md's limit, one wrong word in a slot never misnames a later site, or costs it its final reading.
8. A poll soon ends once the server stops writing, however many attempts I allow.
9. A publisher only uses aligned words inside its memory, and live and kept records overlap neither each other nor the directory.
10. Within a run that keeps retired groups, my monitor gets exactly one final reading of each, or counts it once as missed: never both, and never neither.
11. A final reading has exactly that group's name and last values, even if its slot or room is reused during the poll. So a counter's first value and its differences add up to all that it counted.
12. My monitor's memory doesn't grow with the number of sites that have come and gone.
13. I see all of a group's counters cleared or none of them, wherever the server stops.
14. Clearing changes no gauge and no other group, and the group's handles still work.
15. A call that a publisher begins after it has been replaced changes nothing in the block.
16. In a keeping run with no misses, README.md's billing charges each request once, however often my monitor restarts. What it saves doesn't grow with the number of sites that have come and gone.
17. One poll gives at most one reading of a group.

## Other rules
- Live groups have different names, and so do a group's fields. A name or a unit may be any text without a zero byte, even an empty one, and a group may have no fields.
- A group's fields are fixed when it's declared, and start at zero. To change them, retire it and declare it again, which makes it a new group with no earlier reading.
- A counter wraps at 2^64. An update that would take a gauge outside 64 signed bits is refused whole.
- Only a group that was declared with `is_clearable` can be cleared. Any other live group is refused as `:not_clearable`, even one with no counters. A retired group or another publisher's is refused as `:retired`, clearable or not.
- Clearing takes nothing from a difference, by rule 5. A counter that's read as 5, gains 10, is cleared and gains 3 is next read as 3, up 13. No event tells of a clearing.
- If the publisher keeps no retired groups, what was cleared before a monitor's first reading of a group is never reported to that monitor.
- If it keeps some, a monitor's first `value(i)` of a group includes what was cleared, by rule 11, and `since_cleared(i)` doesn't. The owner has settled this.
- An update can't span two groups, and a poll reads different groups at different moments.
- Since nothing moves, a block can be full while it has enough free bytes in separate pieces. A slot's 24 bytes stay in the directory until the server restarts.
- A poll tries a live group four times, or as often as `Monitor(attempts)` says, before it asks for a retry. It asks for one at once if the server has restarted since the poll began, or rather than take in more than two blocks' worth of records.
- A group that has been read, and is no longer live when a poll begins, is reported as retired by that poll, whatever else has to be retried, unless it's kept and damaged.
- If the publisher keeps no retired groups, what happens to a group between its last reading and its retirement is never reported, and nor is a group that comes and goes between two polls.
- If damage gives two live groups the same name, both are read, each under its own id.
- A publisher that's started on a used block retires all that was in it, and keeps none of it. The earlier one is replaced from the moment that the new run number is stored, and then even its update with no changes is refused.
- When one too many would be kept, the group that was retired longest ago is dropped, just before the new one is kept.
- A declaration that doesn't fit drops kept groups, oldest first, until it does. It's refused as full only if it wouldn't fit with all of them dropped.
- A final reading is followed by the report of that group's retirement. A group that's missed is only reported as retired if the monitor had read it.
- A poll reports its new misses as one count, before it reads the live groups. A new monitor counts from the start of the run.
- Unless the server restarts, a poll gives the final reading or counts the miss of every group that was retired before it began, and does so before it reads a live group. A group that's retired during a poll may be left to the next.
- Final readings come in no particular order. But the end of a group that was read while it was live is always reported before any reading of its name's next owner.
- A monitor that has polled a keeping run is told once of its restart, before any reading of the new run, whether or not that one keeps groups. Several restarts between two polls are told as one.
- A group whose record can't be found or decoded is reported as damaged by each poll, even if it has been read before. It isn't reported as retired until it has gone, and if the damage passes, its differences go on. A kept one is missed if it's dropped unread. If damage makes the count of misses overflow, it stops at the largest Int.
- If damage changes a known group's record into another that decodes, as a wrong letter in its name does, that can't be told from a later group. The known one is reported as retired, and the other is read as new, under the same id, with a final reading of its own.
- In a block that keeps nothing, the top bit of a slot's generation is ignored. Only damage can set it.

## Limits that the owner has chosen
- **The package shares no memory itself.** It reaches no file or mapping, and writes and reads the block a word at a time through memory that its caller supplies.
- **A block has one writer at a time.** The spec's "writers" are the parts of one server, which take turns at one publisher. Threads need a lock around it, or a block each.
- **There's no random run number,** so two blocks with the same start time can't be told apart. Short of damage, that's the one known way to break rule 1. A monitor that goes from one to the other shows the second's values under the first's names, with a false difference. That takes one monitor on two blocks, or a restart on a new block with a clock that's stuck or reset. Each publisher also takes the other's handles to a twin group, with the same name, fields, id and place, so the value or the clearing goes to the right name in the wrong block. Two publishers that are made one after the other with `Clock.now()` usually get the same time.
- **No room is reserved for the directory,** and it can't grow past a live record. So a block that has once filled can hold no more groups than it did then, until the records next to the directory are freed. A 64 KiB block that filled with 9 large groups and 48 small ones took only 10 more small ones after the large ones left, where a fresh block takes 818.
- **A busy group has no guarantee of being read.** It gets a retry for as long as its updates come faster than a monitor can load all of its values. Smaller groups or more attempts help.
- **The caller chooses the block's size,** and names and groups are limited only by the room in it.
