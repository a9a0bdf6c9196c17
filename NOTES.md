# Notes

## Open questions about the spec
- **Who shares the bytes?** The spec's monitor is simulated, and it names no way to share memory between processes. So the package reaches no file or mapping. It writes and reads the block a word at a time through memory that its caller supplies.
- **May several threads write one block?** The spec says "writers". They are taken to be the parts of one server, which take turns at one publisher. Threads need a lock around it, or a block each.
- **Must two blocks with the same start time be told apart?** They aren't, and short of damage, that's the one known way to break rule 1. A monitor that goes from one to the other shows the second's values under the first's names, with a false difference. That takes one monitor on two blocks, or a restart on a new block with a clock that's stuck or reset. Each publisher also takes the other's handles to a twin group, with the same name, fields, id and place, so the value goes to the right name in the wrong block. Two publishers that are made one after the other with `Clock.now()` usually get the same time. The cure is a random run number, for which every program that uses the package would have to grant `Random`, or pass a number in.
- **Should room be kept for the directory?** None is, and the directory can't grow past a live record. So a block that has once filled can hold no more groups than it did then, until the records next to the directory are retired. A 64 KiB block that filled with 9 large groups and 48 small ones took only 10 more small ones after the large ones left, where a fresh block takes 818. The alternative is a number of slots that the caller chooses at the start.
- **Must a very busy group be readable?** The spec allows a retry, and a group gets one for as long as its updates come faster than a monitor can load all of its values. Smaller groups or more attempts help. A guarantee would need more copies of each value, and so slower updates.
- **How large is a block?** The spec gives no size, so the caller chooses, and names and groups are limited only by the room in it.

## What must always hold
1. I never see one site's numbers under another site's name, even when a slot is reused, the server restarts or a handle is given to the wrong publisher. (A monitor relies on different blocks having different start times. See above.)
2. The values of a group come from one completed update, or I'm asked to retry.
3. A live counter never moves, and nothing but its own updates changes it.
4. Wherever the server stops, even halfway through an update, I can read every live group.
5. A difference is between two readings of the same group, and a group's differences add up to all that happened between its first reading and its latest.
6. The room that a retired site took can be used again, and a refused call changes nothing.
7. A damaged block can't crash my monitor, and one wrong word in a slot or a record doesn't affect what I'm told of the other groups.
8. A poll soon ends once the server stops writing, however many attempts I allow.
9. A publisher only uses aligned words inside its memory, and live records overlap neither each other nor the directory.

## Other rules
- Live groups have different names, and so do a group's fields. A name or a unit may be any text without a zero byte, even an empty one, and a group may have no fields.
- A group's fields are fixed when it's declared, and start at zero. To change them, retire it and declare it again, which makes it a new group with no earlier reading.
- A counter wraps at 2^64. An update that would take a gauge outside 64 signed bits is refused whole.
- An update can't span two groups, and a poll reads different groups at different moments.
- Since nothing moves, a block can be full while it has enough free bytes in separate pieces. A slot's 24 bytes stay in the directory until the server restarts.
- A poll tries a group four times, or as often as `Monitor(attempts)` says, before it asks for a retry. It asks for one at once if the server has restarted since the poll began, or rather than take in more than two blocks' worth of records.
- A group that's gone when a poll begins is reported as retired by that poll, whatever else has to be retried.
- What happens to a group between its last reading and its retirement is never reported, and nor is a group that comes and goes between two polls.
- If damage gives two live groups the same name, both are read, each under its own id.
- A publisher that's started on a used block retires all that was in it.
