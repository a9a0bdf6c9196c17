# Notes

## Open questions about the spec
- **Who shares the bytes?** The spec's monitor is simulated, and it names no way to share memory between processes. So the package reaches no file or mapping. It writes and reads the block a word at a time through memory that its caller supplies.
- **May several threads write one block?** The spec says "writers". They are taken to be the parts of one server, which take turns at one publisher. Threads need a lock around it, or a block each.
- **How large is a block?** The spec gives no size, so the caller chooses, and names and groups are limited only by the room in it.

## What must always hold
1. I never see one site's numbers under another site's name, even when a slot is reused or the server restarts.
2. The values of a group come from one completed update, or I'm asked to retry.
3. A live counter never moves, and nothing but its own updates changes it.
4. Wherever the server stops, even halfway through an update, I can read every live group.
5. A difference is between two readings of the same group, and a group's differences add up to all that happened since I first saw it.
6. The room that a retired site took can be used again, and a refused call changes nothing.
7. A damaged block can't crash my monitor.
