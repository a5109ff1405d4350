# Notes

## Open questions about the spec
- **What does the memory promise, beyond eight bytes?** We assume the worst that persistent memory does. A store is only sure to last once it has been flushed and fenced. Until then a power cut keeps or loses each aligned word by itself, in any order.
- **Are the writers and readers threads?** We take "interleaved steps" at its word: the caller chooses who steps next, and one step runs at a time.
- **May recovery look at the map?** It reads the header, each writer's log, and the one map entry that each log names, since a log alone can't say whether its flip happened. We count that as examining only the logs.
- **Does the table have to survive damage, as well as power cuts?** We assume not. One flipped bit in a map entry or a log's spare can give one block two owners, so that a write silently overwrites another sector. One in the header's first word makes the device look unformatted, and a caller that then formats it loses everything. Check bits in each word, and a second header, would catch these, but change the format.
- **Should `format` wipe the whole memory?** It doesn't, so an earlier, larger device's sectors can still be read beyond the new one's end. Wiping would take time in proportion to the memory.
- **Should a caller be stopped from carrying on across a recovery?** It isn't. A writer whose write was lost says `done` if it's stepped, and an old `Reader` can name a new one and get its sector. The alternative is a ticket for each write and read, which a recovered device would refuse.
- **Do writers need fair turns?** We assume not. One that's stepped once for every seven steps of another, which keeps rewriting the same sector, can wait for as long as that goes on. The alternative is a queue for each sector that's being swapped.

## Rules that must always hold
1. After a power cut at any step, each sector is entirely old or entirely new.
2. A write that was reported done is never lost, and neither is anything that a reader was shown.
3. A block is never reused while a reader is still copying it, so a read gives one whole version of its sector.
4. After recovery, every physical block is either mapped once or is exactly one writer's spare.
5. Recovery examines only the small logs, however large the device is.
6. Nobody waits forever, so long as the others keep stepping and then finish.

## Other rules
- A sector's size is any positive multiple of 8. A device has at least one sector and one writer, and takes at most 2^56 bytes.
- A write that's cut off before `done` may come back as old or as new. Recovery finishes it if its commit was saved.
- Of two writes to one sector that overlap in time, the one that commits last wins.
- Writers don't queue, so one that's waiting can be overtaken by later writes to its sector.
- Each sector is atomic by itself. There's no transaction over several.
- A cut during a format leaves the earlier device, the new one, or a memory that isn't formatted.
- Readers aren't saved, so add them again after a recovery.
- A step of a writer or a reader that has nothing to do says `done`.
- There are no checksums. A number that's out of range in the header, a log or a map entry is reported as `damaged`, and so are two logs with one spare. A header that describes more than the memory holds gives `too_small`. Other corruption isn't noticed.
- A damaged map entry fails only the reads and writes of its own sector. A write that finds one at its commit is given up, and is never reported done: its steps fail until its writer begins another write.
