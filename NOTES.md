# Notes

## Open questions about the spec
None. The owner has chosen what README.md lists under Limits, and what it says under Clearing about a first `value(i)`.

## What must always hold
1. I never see one site's numbers under another site's name, even when a slot is reused, the server restarts or a handle is given to the wrong publisher. This relies on different blocks having different start times.
2. The values of a group come from one completed update, or I'm asked to retry. A clearing is one update, so I see all of a group's counters cleared or none, wherever the server stops.
3. A live counter never moves, and nothing but its own group's updates changes it. Clearing a group changes none of its gauges, and its handles still work.
4. Wherever the server stops, even halfway through an update, each group is just one of live, kept or dropped, and I can read every live or kept one.
5. A difference is between two readings of the same group, and a group's differences add up to all that happened between its first reading and its latest. In a run that keeps retired groups, a counter's first value and its differences add up to all that it counted.
6. Within such a run, my monitor gets exactly one final reading of each retired group, or counts it once as missed: never both, and never neither. A final reading has exactly that group's name and last values, even if its slot or room is reused during the poll.
7. In such a run with no misses, README.md's billing charges each request once, however often my monitor restarts.
8. One poll gives at most one reading of a group, and it soon ends once the server stops writing, however many attempts I allow.
9. A refused call changes nothing, so it drops no kept group. Every call that a publisher begins after it has been replaced is refused.
10. A publisher only uses aligned words inside its memory, and live and kept records overlap neither each other nor the directory.
11. The room that a retired site took can be used again. Neither my monitor's memory nor what the billing saves grows with the number of sites that have come and gone.
12. A damaged block can't crash my monitor, and one wrong word in a slot or a record doesn't affect what I'm told of the other groups, though it may spoil the count of misses. A slot's later groups are other groups: short of the limit that README.md gives under Damage, one wrong word in a slot never misnames a later site, or costs it its final reading.

## Other rules
- Live groups have different names, and so do a group's fields. A name or a unit may be any text without a zero byte, even an empty one, and a group may have no fields. Only the room in the block limits their sizes.
- A group's fields are fixed when it's declared, and start at zero. To change them, retire it and declare it again, which makes it a new group with no earlier reading.
- A counter wraps at 2^64. An update that would take a gauge outside 64 signed bits is refused whole.
- An update can't span two groups, and a poll reads different groups at different moments.
- A slot's 24 bytes stay in the directory until the server restarts.
- A publisher that's started on a used block retires all that was in it, and keeps none of it. The earlier one is replaced from the moment that the new run number is stored, and then even its update with no changes is refused.
- When one too many would be kept, the oldest is dropped just before the new one is kept.
- A poll asks for a retry at once, with no further attempts, if the server has restarted since the poll began, or rather than take in more than two blocks' worth of records.
- A group that has been read, and is no longer live when a poll begins, is reported as retired by that poll, whatever else has to be retried, unless it's kept and damaged. A group that's missed is only reported as retired if the monitor had read it.
- Unless the server restarts, a poll gives the final reading or counts the miss of every group that was retired before it began. It does so before it reads a live group, and reports its new misses as one count. A group that's retired during a poll may be left to the next.
- Final readings come in no particular order. But the end of a group that was read while it was live is always reported before any reading of its name's next owner.
- A monitor that has polled a keeping run is told of its restart before any reading of the new run, whether or not that one keeps groups. Several restarts between two polls are told as one.
- A group whose record can't be found or decoded is reported as damaged by each poll, even if it has been read before. It isn't reported as retired until it has gone, and if the damage passes, its differences go on. A kept one is missed if it's dropped unread.
- If damage gives two live groups the same name, both are read, each under its own id. If it makes the count of misses overflow, that stops at the largest Int.
