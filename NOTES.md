# Notes

## Open questions about the spec
- **What does the memory promise, beyond eight bytes?** We assume the worst that persistent memory does. A store is only sure to last once it has been flushed and fenced. Until then a power cut keeps or loses each aligned word by itself, in any order.
- **Are the writers and readers threads?** We take "interleaved steps" at its word: the caller chooses who steps next, and one step runs at a time.
- **May recovery look at the map?** It reads the header, each writer's log, and the one map entry that each log names, since a log alone can't say whether its flip happened. We count that as examining only the logs.

## Rules that must always hold
1. After a power cut at any step, each sector is entirely old or entirely new.
2. A write that was reported done is never lost, and neither is anything that a reader was shown.
3. A block is never reused while a reader is still copying it, so a read gives one whole version of its sector.
4. After recovery, every physical block is either mapped once or is exactly one writer's spare.
5. Recovery examines only the small logs, however large the device is.
6. Nobody waits forever, so long as the others keep stepping and then finish.
