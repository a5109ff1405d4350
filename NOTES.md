# Notes

## Open questions about the spec
None.

## Rules that must always hold
A *write* here is a single write or a group.

1. After a power cut or a crash at any point, each sector is entirely old or entirely new, and a write has happened in all of its sectors or in none. That's still so if recovery is itself cut, any number of times.
2. A write that was reported done is never lost, and neither is one that a reader was shown any of.
3. All of a write's sectors change in the same step, so reads between two steps never find part of one.
4. A block is never reused while a reader is still copying it, so a read gives one whole version of its sector.
5. After recovery, every physical block is either mapped once or is exactly one writer's spare.
6. Recovery examines only the header, the logs and the one map entry that each log names, however large the device is. It stores only into those entries and the logs, a few words for each writer.
7. Nobody waits forever, so long as the others keep stepping and then finish.
8. A write that's reported canceled never takes effect in any of its sectors, even after a power cut or a crash.
9. Canceling disturbs no other write, and no read.

## Other rules
### The memory and the device
- A store is only sure to last once it has been flushed and fenced. Until then a power cut keeps or loses each aligned word by itself, in any order.
- A sector's size is any positive multiple of 8. A device has at least one sector and one writer, and takes at most 2^56 bytes.

### Writes and reads
- Writers and readers aren't threads: one step runs at a time.
- A single write takes six steps after it has copied its bytes.
- A step of a reader that has nothing to do says `done`.
- Recovery finishes a write if its commit was saved, and no cancel had begun to take that back.
- A group's sectors may be anywhere, in any order.
- An empty group is refused as `empty_group`. Otherwise each part is checked in turn: for whatever would refuse it as a single write, then for `repeated_writer`, then for `repeated_sector`. `would_wait` comes only when there's no fault.
- A writer whose steps fail, after a cancel or damage, goes on failing if its next write is refused.

### Damage
- A number that's out of range in the header, a log or a map entry is reported as `damaged`, and so are two logs with one spare. A header that describes more than the memory holds gives `too_small`, and one whose first word is damaged gives `not_formatted`. Other damage needn't be noticed or survived.
- A damaged map entry fails only the reads of its own sector, and the writes that name it. A write that finds one at its commit is given up, and none of its sectors changes. Its writers are free, and each one's steps fail as `damaged` until it begins another write.
- Only a format mends damage, and that loses every sector.
