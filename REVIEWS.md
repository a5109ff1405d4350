# Reviews

## 2027-01-08, at 73c2bee
One bug, which costs only time. I found no torn sector, split group, lost write or canceled write that came back.

### What I tried
All of it ran in a separate program that added the package as README.md says.
- README.md's two programs. I ran the demo too.
- 43 million random calls on 60,000 small devices, against a `Memory` and a referee of my own: single writes and groups in both forms, readers, and steps from one byte to the largest Int. They had 778,000 cancels that said yes, 107,000 of them after the commit. They had 720,000 cuts and crashes, at any operation of a call, with more of them during recovery. Every answer was right.
- A cancel after each step of a payment.
- Each one-bit flip in a small device's header, logs and map, that device cut short at each word, and 3,375 geometries made of extreme numbers. Nothing panicked, and no short memory opened.
- The same sectors written singly, as a group in steps and as a group in one call, for 64 to 16,384 parts, on plain RAM and on `SimulatedMemory`.

### Bugs
**1. A large `write_group` on `SimulatedMemory` takes minutes, where the same group in steps takes under a second.**

*Input:* In a program from `stet build`, format a `SimulatedMemory` with n sectors of 4,096 bytes and n writers. Call `write_group` with n parts, in which writer i changes every byte of sector i. Nothing else is under way.

*The right answer:* About the time of the other two ways below. README.md says that "a group in one call takes about as long as its parts would singly, or about twice that with very many writers", and gives times for up to 65,536 parts. That's roughly so on plain RAM, where 16,384 parts took 1.2 s. It warns that `SimulatedMemory`, the only memory that the package supplies, slows down with many writers partway through their steps, but this caller takes no steps.

*What it did:* It wrote the right bytes, in these times.

| Parts | `write` for each | `begin_group`, and steps of 4,096 bytes | `write_group` |
|-|-|-|-|
| 64 | 0.3 ms | 0.4 ms | 3 ms |
| 1,024 | 7 ms | 10 ms | 0.8 s |
| 8,192 | 0.09 s | 0.15 s | 101 s |
| 16,384 | 0.5 s | 0.7 s | 358 s |

### For the owner to decide
README.md or NOTES.md names each of these gaps, so I don't count them as bugs. I saw each one happen.

1. **Should a group be able to starve when it gets a fair turn?** Four writers keep rewriting sectors 0 and 1, two for each, having started two rounds apart. A payment to both sectors is stepped once in each round, as they are. It wasn't done after 100,000 rounds, though with three such writers it took 13. Two writers whose swaps overlap also kept it waiting for 70,000 steps out of 70,000, when it was stepped after every one of theirs. You settled that writers don't queue before there were groups, when stepping a writer that often always got it through.
2. **Is it all right that a write can't be canceled in its last step?** This is the open question in NOTES.md. After nine of the payment's ten steps it isn't done, so the ticket would let it be canceled. The call says no, and the sectors hold 70 and 80.
3. **Is it all right that `done` doesn't say which write is done?** Cancel the payment, and have writer 0 write sector 3 in one call. Whoever was stepping the payment by writer 0 is then told `done`, without ever seeing `canceled`, though the payment never happened. The ticket asks for this.

You've settled these before, and they're unchanged:
- After a recovery, the writer of a lost payment says `done`. An old `Reader` of sector 0 got the bytes of a new reader's sector 3.
- Of 2,816 one-bit flips, 11 silently gave or overwrote the wrong sector. The 64 in the first word made the device look unformatted.
- After a smaller format, the earlier device's last sector could still be read from the memory.
