# The block's format
This is enough to write a monitor in another language. Offsets and sizes are in bytes. Every number is an aligned, little-endian 64-bit word.

    | header | directory → |    free    | ← records |

| Header | |
|-|-|
| 0 | The bytes `statblk1` |
| 8 | The size of the block |
| 16 | The run, which is different each time that a server starts |
| 24 | The number of slots, which only grows during a run. If the run keeps retired groups, the top byte is the letter `k`, which is no part of the number |

| Slot n, at 32 + 24n | |
|-|-|
| 0 | The state. Its low 63 bits are the generation: odd while a group is here, and one higher with each arrival and departure. Its top bit is set while that group is retired but kept |
| 8 | The start of the group's record |
| 16 | The size of that record |

| A record with n cells | |
|-|-|
| 0 | Its size again |
| 8 | n |
| 16 | The sequence number: it changes with each update, and is odd while several values are changing |
| 24 + 16i | The value in cell i |
| 32 + 16i | Its backup |
| 24 + 16n | The description |

Cell i holds field i. The description is the group's name, and then each field's kind, name and unit. A text is UTF-8 and ends with a zero byte. A kind is one letter: `c` for an unsigned counter, `g` for a signed gauge, or `f` for an IEEE 754 double. Zeros fill the last word.

A group that can be cleared has the letter `z` between its name's zero byte and its first field. It has twice as many cells as fields, where any other group has one for each. Cell n/2 + i holds the base of field i, which is the value that field i had when the group was last cleared, or zero if it never was.

## Reading
Use atomic acquire loads, in this order. Until the last step has passed, anything may be garbage, so check each offset before you follow it.

1. Load the magic word, the run and then the number of slots. If that has the `k`, load the run again, and start over if it has changed.
2. Load a slot's state, and skip the slot if its generation is even. Ignore the top bit unless the run is a keeping one.
3. Load its record's place and description. In an undamaged block, these stay the same for as long as the run and the generation do.
4. Load the sequence number. If it's even, load the values, and if it's odd, the backups.
5. Load the sequence number, then the generation, and then the run. If any has changed, try again, from step 1 if it's the run.

One wrong state can show a slot's old record under the generation that a later group is then given. So if you keep what step 3 loaded, compare it with the block each time, between the first two loads of step 5. If another record is there, it's a new group.

A group is identified by its run, slot and generation together. Being kept changes none of them, so step 5 compares generations without the top bit.

## Reading a keeping block
It has the same layout and sizes as any other, and a kept group takes the same slot and record as it did while it was live. README.md says how to size one.

- A reading is final if the state in step 2 had its top bit set. Read the kept groups first, and each of them once. Go on comparing a kept group's record after that, since another under the same generation is a new group.
- Half of a slot's generation, rounded down, is how many groups have been dropped from it in this run. Those that you gave no final reading were missed. Check the run after you load the state, and load it again if a kept group couldn't be read.
- The run is over once its number has changed or its `k` has gone.

## Reading a group that can be cleared
Load all n values together, as for any group. Clearing never changes a counter's own value, which is its total since it was declared.

- Show a counter as its total minus its base, modulo 2^64. Ignore the base of a gauge or a float gauge.
- Take differences between totals, so that they include what was cleared.
- In a keeping run, start a bill from the first total that you read.

## Writing
The server uses atomic release stores, and may stop after any of them. Before anything but a start, it loads the run, and stores nothing if that's no longer its own.

| To | It stores, in order |
|-|-|
| Start | Zero slots with no `k`, the size, a new run, the magic word, and for a keeping run zero slots with the `k` |
| Declare | Any drops that it needs, the record, the slot's start and size, an odd generation, and for a new slot the number of slots |
| Change one value | The value, the sequence number plus 2, the backup |
| Change several | An odd sequence number, the values, an even sequence number, the backups |
| Clear | The same as changing several, for every base |
| Retire | An even generation |
| Retire, in a keeping run | A drop if one too many would be kept, and then the same generation with the top bit set |
| Drop a kept group | An even generation, with the top bit clear |

So one word says whether a group is live, kept or dropped. A kept group stays in its slot, and nothing in its record changes.

src/protocol.stet says exactly which stores are allowed, and has the proofs' own copy of these offsets. A change to the format has to be made there too.
