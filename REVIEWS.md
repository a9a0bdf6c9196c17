# Reviews

## 2027-01-09, at 563cbd7
**No bug was found.** The cases under "For the owner" were all seen, but each is either documented or something that an owner could have wanted.

### What was tried
I read all of the library's code and claims, and called it from a separate program that added it with `stet add`.
- 100,000 random runs of 200 calls against a new model, on blocks of 200 to 1,699 bytes that keep 0 to 1,000 groups. They mixed all three kinds, clearing, wrapping counters, and names that are empty, not ASCII or look like the format (`z`, `c`, `statblk1`). Three monitors read between the stores, and their `load` and `visit` failed at random. No reading was torn or misnamed. In the keeping runs, every bill added up, and each retired group was read finally or missed, just once.
- A clearable group with 2,000,000 counters and a 50 MB name, which was declared, updated, cleared and read in 0.8 s.
- README.md's example, the demo, and the benchmark at 1,000 and 1,000,000 sites, which is near README.md's times.
- A caller's own `Memory`, and `stet prove` of four callers, which passed in 7 to 20 s.
- The gaps that README.md and NOTES.md name, as below.

Real threads and shared mappings weren't tried, and nor was a monitor from an older version.

### For the owner
The likeliest to hurt come first.
1. **In a keeping run, a first `value(i)` ignores a clearing** (NOTES.md's open question). Keep 4, add 6, clear, and add 2. A new monitor shows 8, and at its next poll 2, up 0. After the site retires, that monitor's final reading says 2, and a new monitor's says 8. The ticket asks for 2 every time. A display that's copied from README.md's example uses `value(i)`, so if it polls once for each run, it never shows a clearing. Should billing have a call of its own instead?
2. **Two publishers made in a row with `Clock.now()` usually share a start time:** 935 pairs of 1,000 did. With a at 5 in one block and b at 2 in the other, a monitor that's moved between them showed "a: 2, up 18446744073709551613". If both have the same group a, one publisher accepts the other's handle, and clears its own a from 9 to 0. README.md warns of this, but its example passes `Clock.now()`, and NOTES.md suggests a block for each thread.
3. **A monitor that's restarted bills again.** In case 1, the new monitor is given the site's whole total and its final reading, though the first had billed both. So README.md's recipe gives 16 for 8 requests, unless the operator saves what was billed for each `id`. Neither README.md nor NOTES.md warns of that.
4. **A busy site may never be read.** With four counters, and one store of the server's for each load of the monitor's, 1,000 polls gave 1,000 retries and no reading. The busiest site may be the one that an operator most wants to see.
5. **A server's restart loses what a keeping block hadn't yet delivered.** Read a at 5, add 100, retire it, and restart. The monitor gets `:restarted` and `:retired`, and the 100 is never billed.
6. **A reading can have a difference and an `elapsed` of zero.** In a keeping run, let a poll read a as 0. While that poll goes on, add 3, retire a, and declare a again in a later slot. The same poll gives the first a's final reading as up 3 in 0s. The bill is right, but a caller that works out a rate divides by zero. This isn't documented.
7. **A block with room can be full.** NOTES.md's example holds: after the large groups left, 10 small ones fitted, where a fresh block takes 818. Also, a block sized exactly by README.md for 1,000 sites with 40-byte names stuck at 999, after sites with names of 8 to 40 bytes had come and gone. Sized for 100 kept sites too, and polled every 100 retirements, it missed 1,527 of 199,000. With 5% to spare, neither happened.
8. **One wrong word can show a site twice.** Point a's slot at b's record, which has the same size. A new monitor reads b's 900 under both ids, never reads a, and reports no damage. A bill by name would be doubled.
9. **A refused declaration is slow if very many groups are kept.** In a fragmented block it took 4 ms with 100,000 kept, and 130 ms with 1,000,000, during which the one writer can update nothing.
