# Notes

## Open questions about the spec
None.

## Rules that must always hold
A *write* here is a single write or a group.

1. After a power cut at any step, each sector is entirely old or entirely new.
2. After a power cut or a crash at any point, a group has happened in all of its sectors or in none. That's still so if recovery is itself cut, any number of times.
3. A write that was reported done is never lost, and neither is one that a reader was shown any of.
4. All of a group's sectors change in the same step, so reads between two steps never find part of one.
5. A block is never reused while a reader is still copying it, so a read gives one whole version of its sector.
6. After recovery, every physical block is either mapped once or is exactly one writer's spare.
7. Recovery examines only the header, the logs and the one map entry that each log names, however large the device is. It stores only into those entries and the logs, a few words for each writer.
8. Nobody waits forever, so long as the others keep stepping and then finish.
9. A write that's reported canceled never takes effect in any of its sectors, even after a power cut or a crash.
10. Canceling disturbs no other write, and no read.

## Other rules
### The memory and the device
- The memory promises nothing more than eight bytes. A store is only sure to last once it has been flushed and fenced. Until then a power cut keeps or loses each aligned word by itself, in any order.
- A sector's size is any positive multiple of 8. A device has at least one sector and one writer, and takes at most 2^56 bytes.
- A cut during a format leaves the earlier device, the new one, or a memory that isn't formatted.
- A format needn't wipe, so an earlier, larger device's sectors can still be read beyond the new one's end.
- A device from before there were groups opens, even if it was cut in the middle of a write, and takes groups without reformatting or more memory. Once it has taken one, the older version may refuse it as `damaged`.

### Steps
- Writers and readers aren't threads. The caller chooses who steps next, and one step runs at a time.
- A step of a writer or a reader that has nothing to do says `done`, unless the writer's last write was canceled or given up.
- A single write takes six steps after it has copied its bytes, and three fences.
- A write that's cut off before `done` may come back as old or as new. Recovery finishes it if its commit was saved, and no cancel had begun to take that back.
- Of two writes that share a sector and overlap in time, the one that commits last wins it.
- Writers don't queue, so one that's waiting can be overtaken by later writes to its sector, for as long as they go on. That's so for a group too, however often it's stepped.
- A caller starts afresh after a recovery, and nothing stops one that doesn't. Readers aren't saved, and an old `Reader` can name a new one. A writer whose write was lost says `done`.

### Groups
- A group has from one part up to as many as the device has writers. Its sectors may be anywhere, in any order.
- Stepping any of its writers moves the whole group on by one step, which copies no more bytes than the step allows.
- Its writers are all busy until it's done or canceled, and are freed together. None says `done` before the whole group is safe.
- It waits only while a reader is copying one of its spares, or another write is swapping one of its sectors. A step that waits changes nothing, and a waiting group makes no other writer wait. The one-call form is refused as `would_wait` instead.
- An empty group is refused as `empty_group`. Otherwise the parts are checked in order, and the first fault is reported: whatever would refuse that part as a single write, then `repeated_writer`, then `repeated_sector`. `would_wait` comes only when there's no fault.
- A refused group changes nothing, and makes no writer busy.

### Canceling
- A write can be canceled from when it's begun until its sectors read as new, even if its commit was saved. That point is one step before `done`, and undoing the write then would break rules 3 and 9. Naming any writer of a group cancels the whole group. It's one call, which never waits, and says whether it canceled anything.
- A canceled write's sectors are as they'd be without it. Its writers are free at once, and keep their spares.
- Each of those writers' steps fails as `canceled` until that writer begins another write, in one call or in steps. A refused write doesn't end that, but a recovery does.
- A call that cancels nothing changes nothing, and isn't an error. That's so for a writer with nothing to do, and for one whose write already reads as new, was already canceled or was given up as damaged. A writer that doesn't exist is refused.
- A cut or a crash in the middle of the call, before it has reported anything, may leave the write old or new, and a group whole or absent.

### Damage
- Damage needn't be survived, and there are no checksums. One flipped bit in a map entry or a log's spare can give one block two owners, and one in the header's first word makes the device look unformatted.
- A number that's out of range in the header, a log or a map entry is reported as `damaged`, and so are two logs with one spare. A header that describes more than the memory holds gives `too_small`. Other corruption isn't noticed.
- Only a format mends damage, and that loses every sector.
- A damaged map entry fails only the reads of its own sector, and the writes that name it. A write that finds one at its commit is given up whole, and none of its sectors changes. Its writers are free, and each one's steps fail until it begins another write.
