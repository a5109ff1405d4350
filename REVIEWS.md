# Reviews
The bugs here have all been fixed, and the questions settled.

## 2027-01-08, at 73c2bee
One bug, which costs only time. I found no torn sector, split group, lost write or canceled write that came back.

### What I tried
All of it ran in a separate program that added the package as README.md says.
- README.md's two programs. I ran the demo too.
- 43 million random calls on 60,000 small devices, against a `Memory` and a referee of my own: single writes and groups in both forms, readers, and steps from one byte to the largest Int. They had 778,000 cancels that said yes, 107,000 of them after the commit. They had 720,000 cuts and crashes, at any operation of a call, with more of them during recovery. Every answer was right.
- A cancel after each step of a payment.
- Each one-bit flip in a small device's header, logs and map, that device cut short at each word, and 3,375 geometries made of extreme numbers. Nothing panicked, and no short memory opened.
- The same sectors written singly, as a group in steps and as a group in one call, for 64 to 16,384 parts, on plain RAM and on `SimulatedMemory`.

### Bugs
**1. A large `write_group` on `SimulatedMemory` takes minutes, where the same group in steps takes under a second.**

*Input:* In a program from `stet build`, format a `SimulatedMemory` with n sectors of 4,096 bytes and n writers. Call `write_group` with n parts, in which writer i changes every byte of sector i. Nothing else is under way.

*The right answer:* About the time of the other two ways below. README.md says that "a group in one call takes about as long as its parts would singly, or about twice that with very many writers", and gives times for up to 65,536 parts. That's roughly so on plain RAM, where 16,384 parts took 1.2 s. It warns that `SimulatedMemory`, the only memory that the package supplies, slows down with many writers partway through their steps, but this caller takes no steps.

*What it did:* It wrote the right bytes, in these times.

| Parts | `write` for each | `begin_group`, and steps of 4,096 bytes | `write_group` |
|-|-|-|-|
| 64 | 0.3 ms | 0.4 ms | 3 ms |
| 1,024 | 7 ms | 10 ms | 0.8 s |
| 8,192 | 0.09 s | 0.15 s | 101 s |
| 16,384 | 0.5 s | 0.7 s | 358 s |

### Questions that the owner has since settled as built
README.md or NOTES.md names each of these gaps, so I don't count them as bugs. I saw each one happen.

1. **Should a group be able to starve when it gets a fair turn?** *Yes: writers don't queue.* Four writers keep rewriting sectors 0 and 1, two for each, having started two rounds apart. A payment to both sectors is stepped once in each round, as they are. It wasn't done after 100,000 rounds, though with three such writers it took 13. Two writers whose swaps overlap also kept it waiting for 70,000 steps out of 70,000, when it was stepped after every one of theirs. You settled that writers don't queue before there were groups, when stepping a writer that often always got it through.
2. **Is it all right that a write can't be canceled in its last step?** *Yes: its sectors already read as new.* After nine of the payment's ten steps it isn't done, so the ticket would let it be canceled. The call says no, and the sectors hold 70 and 80.
3. **Is it all right that `done` doesn't say which write is done?** *Yes: it's about a writer.* Cancel the payment, and have writer 0 write sector 3 in one call. Whoever was stepping the payment by writer 0 is then told `done`, without ever seeing `canceled`, though the payment never happened. The ticket asks for this.

You've settled these before, and they're unchanged:
- After a recovery, the writer of a lost payment says `done`. An old `Reader` of sector 0 got the bytes of a new reader's sector 3.
- Of 2,816 one-bit flips, 11 silently gave or overwrote the wrong sector. The 64 in the first word made the device look unformatted.
- After a smaller format, the earlier device's last sector could still be read from the memory.

## 2027-01-08, again, at 0585967
Two more bugs, which also cost only time. I found no wrong answer or lost data. The code was the same as in the review above.

### What I tried
I looked where that review didn't, from a separate program made by `stet build`.
- `SimulatedMemory` itself, against a model of my own, in 900,000 short runs with unaligned writes, partial flushes and `lose_power_after`. It allowed the same outcomes of a cut as the model did, and consecutive seeds chose evenly among them.
- Upgrades and downgrades. I passed 30,000 devices among this version and the real ones from before groups (cd9e8ae) and before cancels (b8dbd83), with a cut or a crash at each handover. Only the oldest ever refused one, and only after a group, as README.md warns.
- That writes which nobody cancels keep their stores and fences. They matched each of those versions in 20,000 runs.
- Half a million formats to another shape, over a device with a group that was usually unfinished. Most were cut, and each was followed by another group and another cut.
- A ledger in a real file of an odd size, whose process was killed 6,000 times among payments and cancels, about 100 of them during its format. The money always added up.
- A device kept in the sectors of another, whose own sectors held the image of a third, with a cut after each operation of a group.
- Either of a payment's map entries damaged after each of its steps, and then a recovery. The other sectors stayed right and usable.
- bench/main.stet, whose times were within twice README.md's, and the time of waiting and of carrying on after a crash.

### Bugs
**1. After a crash and a recovery, every write on `SimulatedMemory` stays slow, though no other writer is busy.**

*Input:* Format a `SimulatedMemory` with n sectors of 4,096 bytes and n writers. Each writer i begins writing ones to sector i, and takes one step of 4,096 bytes. Crash with the power on, by `Device.recover(device.into_memory())`. Then writer 0 alone calls `write` on each sector in turn, over and over, with new bytes each time.

*The right answer:* About the time that it takes when `cut_power` comes before the recovery. README.md gives about 2.5 µs for such a write, and warns of more only with "writers partway through their steps". Here there are none, since "a recovery forgets all the writes and reads that were under way". It also says that recovery takes microseconds.

*What it did:*

| Writers | What's timed | After a cut | After a crash |
|-|-|-|-|
| 4 | 2,000 writes | 4 ms | 25 ms |
| 64 | 1,000,000 writes | 1.8 s | 121 s |
| 1,024 | 100,000 writes | 0.3 s | 235 s |
| 1,024 | `recover` | 0.1 ms | 0.8 s |

**2. A large group that waits for one single write takes minutes, even on plain RAM.**

*Input:* On the `Ram` of bench/main.stet, format n + 1 sectors of 512 bytes with n + 1 writers. Writer 0 begins a single write, and takes one step. Begin a group in which writer i + 1 writes sector i, for each i below n. Then step writers 0 to n in turn, by the default 64 bytes, until they all say `done`. Change only the single write's sector.

*The right answer:* Well under a second, whichever sector that is. With sector 0 or sector n - 1 the caller takes the same number of steps, 2n of which say `waiting`, and a step that waits "did nothing". README.md offers groups of up to 65,536 parts, and gives no warning that waiting is costly.

*What it did:* It wrote the right bytes, in these times. Groups of a few hundred parts or fewer don't suffer.

| Parts | Sector n, outside the group | Sector 0 | Sector n - 1 |
|-|-|-|-|
| 256 | 0.2 ms | 0.2 ms | 18 ms |
| 1,024 | 4 ms | 4 ms | 1.7 s |
| 4,096 | 42 ms | 49 ms | 62 s |
| 8,192 | 0.13 s | 0.13 s | 468 s |

With 65,536 parts, one step that said `waiting` took 12 s.

### Questions that the owner has since settled as built
These follow from rules in NOTES.md, so I don't count them as bugs. I saw each one happen.

1. **Should two payments from one account be able to overlap with no warning?** *They can overlap, and README.md now warns of it.* Sector 0 holds 500. Read the balances and begin a group that pays 300 to sector 1. Before stepping it, do the same for sector 2 with two other writers. Both say `done`, and the sectors hold 200, 300 and 300, so 500 has become 800. NOTES.md says that the last to commit wins, which leaves the locking to the caller. But README.md shows a payment and never says so, and its "a writer waits … while another writer is swapping the same sector" could be taken for a lock. By the same rule, a write begun earlier and stepped later overwrote a `write` that had already returned.
2. **Should a late cancel be able to hit someone else's payment?** *Yes: a cancel is about a writer, as README.md now warns.* A payment by writers 0 and 1 finishes, and another begins with writers 2 and 1. The first one's timeout then cancels writer 1. That says yes, though the first payment stands, and it's the second that's dropped. The ticket asks for canceling by writer, so this goes with question 3 above.
3. **Should there be a way to mend damage?** *Only a format does.* With a number out of range in its map entry, a sector can't be written again, even after a recovery. With one in the log of a writer that has never written, the whole device won't open. The only call that helps is `format`, which loses every sector.
