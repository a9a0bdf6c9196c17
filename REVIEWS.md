# Reviews

## 2027-01-09, at 667df2a
**Two bugs were found, and neither is fixed.** Each takes one flipped bit in a slot's state, which a monitor polls once. It's then wrong about another site, though the block is sound again and a new monitor reads it correctly. No bug was found in an undamaged block.

### Bugs
Both use a 64 KiB block in a caller's own `Memory`, so that a bit can be flipped between calls. Each group has one counter, and one monitor makes all the polls. The word at 32 is slot 0's state.

1. **A new site's numbers are shown and billed under its slot's former owner, for as long as it lives.**
   - **Input:** Keep none. Declare a, add 5, poll, retire a, and poll. Flip bit 0 of the word at 32, from 2 to 3, and poll. Declare b, add 900, and poll twice. Retire b, and poll.
   - **Right answer:** b as 900 with no difference, then as 900, up 0, and then b's retirement. SPEC.md says that a monitor never attributes a reused slot's value to its former owner. Damage doesn't excuse it: by NOTES.md's rule 7, one wrong word doesn't affect what's told of the other groups, and b didn't exist while the word was wrong.
   - **What it did:** "a: 900, up 895", then "a: 900, up 0", and then a's retirement. It never named b, and reported no damage.
   - If b is named `a-much-longer-name.example`, it shows a as 8101238474430899565.
   - It happens when groups are kept, too. Keep 1, and make slot 0 vacant by declaring a and x and retiring both. After the same flip, b's 900 ends up in a final reading of a.
   - It also happens from a live slot. Keep none, declare a at 5 and x at 1, poll, flip bit 1 of the word at 32, and poll. Retire a and x, and declare y at 1 and b at 900. The monitor shows "a: 1, up 18446744073709551612", and never b.
2. **A later site's final reading is lost, so it's never billed.**
   - **Input:** Keep 2. Declare a, add 5, retire it, and poll. Flip bit 1 of the word at 32, and poll. Then declare and retire x, y and b in turn, with 900 added to b, and poll twice.
   - **Right answer:** Final readings of y and of b, which is 900, since both are still kept and undamaged. Rule 7 lets a wrong word spoil the count of misses, but not another group's reading, and rule 10 gives each kept group one.
   - **What it did:** It gave y's final reading and retirement, and 1 missed, which is right for x. Neither poll said anything of b.

### What was tried
I read the code that runs, though not all of the proofs, and tried what the last review hadn't, from callers that aren't committed.
- **Damage, after which the server goes on:** every bit past the header of a 512-byte block, keeping 0 or 1. Only the two lowest bits of a slot's state affected later sites there.
- **Real processes on a shared mapping,** on x86-64, in blocks of 2,504 bytes to 8 GiB that keep 0 to 50,000 groups. Up to 633,229 sites came, were cleared and went under two monitors. No reading was torn or misnamed, final readings and misses added up to the retirements, and with no misses the bill was exactly the 12,661,734 requests.
- **A server that was killed and restarted** 3,180 times with a stuck clock. Both monitors were told of each restart, and no reading was wrong.
- **A monitor in Python that follows FORMAT.md,** beside the first two. Its readings and counts were right too.
- **Three threads at one locked publisher,** with a monitor on a fourth. All 300,000 requests were billed.
- **The versions from before keeping and before clearing,** as monitors of today's blocks and as their publishers. They behave as README.md says.
- Gauges from end to end, infinite and NaN floats, and a `visit` that waits, saves a file or polls again. The package's claims were proved again in four callers.

### For the owner
- **A hung server that wakes after its replacement has started corrupts the new run, with no warning.** The old publisher has a at 5, and a new one on the same memory declares b at 2. The old one adds 100 to a, and the monitor shows "b: 102, up 100". When the old one retires a, the monitor reports that b has gone. README.md assumes one publisher at a time, but it also says that a restart on the same bytes is safe, and replacing a hung server is a likely use. Should the old publisher be refused, or should README.md say to kill it first?

## 2027-01-09, at 563cbd7
**No bug was found.** The cases under "For the owner" were all seen, but each is either documented or something that an owner could have wanted.

### What was tried
I read all of the library's code and claims, and called it from a separate program that added it with `stet add`.
- 100,000 random runs of 200 calls against a new model, on blocks of 200 to 1,699 bytes that keep 0 to 1,000 groups. They mixed all three kinds, clearing, wrapping counters, and names that are empty, not ASCII or look like the format (`z`, `c`, `statblk1`). Three monitors read between the stores, and their `load` and `visit` failed at random. No reading was torn or misnamed. In the keeping runs, every bill added up, and each retired group was read finally or missed, just once.
- A clearable group with 2,000,000 counters and a 50 MB name, which was declared, updated, cleared and read in 0.8 s.
- README.md's example, the demo, and the benchmark at 1,000 and 1,000,000 sites, which is near README.md's times.
- A caller's own `Memory`, and `stet prove` of four callers, which passed in 7 to 20 s.
- The gaps that README.md and NOTES.md name, as below.

Real threads and shared mappings weren't tried, and nor was a monitor from an older version.

### For the owner
The likeliest to hurt come first.
1. **In a keeping run, a first `value(i)` ignores a clearing** (NOTES.md's open question). Keep 4, add 6, clear, and add 2. A new monitor shows 8, and at its next poll 2, up 0. After the site retires, that monitor's final reading says 2, and a new monitor's says 8. The ticket asks for 2 every time. A display that's copied from README.md's example uses `value(i)`, so if it polls once for each run, it never shows a clearing. Should billing have a call of its own instead?
2. **Two publishers made in a row with `Clock.now()` usually share a start time:** 935 pairs of 1,000 did. With a at 5 in one block and b at 2 in the other, a monitor that's moved between them showed "a: 2, up 18446744073709551613". If both have the same group a, one publisher accepts the other's handle, and clears its own a from 9 to 0. README.md warns of this, but its example passes `Clock.now()`, and NOTES.md suggests a block for each thread.
3. **A monitor that's restarted bills again.** In case 1, the new monitor is given the site's whole total and its final reading, though the first had billed both. So README.md's recipe gives 16 for 8 requests, unless the operator saves what was billed for each `id`. Neither README.md nor NOTES.md warns of that.
4. **A busy site may never be read.** With four counters, and one store of the server's for each load of the monitor's, 1,000 polls gave 1,000 retries and no reading. The busiest site may be the one that an operator most wants to see.
5. **A server's restart loses what a keeping block hadn't yet delivered.** Read a at 5, add 100, retire it, and restart. The monitor gets `:restarted` and `:retired`, and the 100 is never billed.
6. **A reading can have a difference and an `elapsed` of zero.** In a keeping run, let a poll read a as 0. While that poll goes on, add 3, retire a, and declare a again in a later slot. The same poll gives the first a's final reading as up 3 in 0s. The bill is right, but a caller that works out a rate divides by zero. This isn't documented.
7. **A block with room can be full.** NOTES.md's example holds: after the large groups left, 10 small ones fitted, where a fresh block takes 818. Also, a block sized exactly by README.md for 1,000 sites with 40-byte names stuck at 999, after sites with names of 8 to 40 bytes had come and gone. Sized for 100 kept sites too, and polled every 100 retirements, it missed 1,527 of 199,000. With 5% to spare, neither happened.
8. **One wrong word can show a site twice.** Point a's slot at b's record, which has the same size. A new monitor reads b's 900 under both ids, never reads a, and reports no damage. A bill by name would be doubled.
9. **A refused declaration is slow if very many groups are kept.** In a fragmented block it took 4 ms with 100,000 kept, and 130 ms with 1,000,000, during which the one writer can update nothing.
