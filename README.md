# untearable

This package is for a program, such as a database, that needs each sector to be written completely or not at all, on persistent memory that promises that for only eight bytes. It turns such a memory into a *device* of sectors. After a power cut, each sector is entirely old or entirely new, and a group of sectors has changed together or not at all. Recovery reads only a small log for each writer, however many sectors there are.

Those promises are [proved](#whats-proved), on a model of the memory. The simulated memory, the handling of damage and the speed are [only tested](#whats-only-tested).

## Writing a sector
Add this folder to a Stet program with `stet add DIR acme/untearable`. Format a memory once, and open it with `Device.recover` from then on. Each write names one of the device's *writers*, which can have one write under way at a time. `write` does it all in one call, and `begin_write` lets you take it in steps.

```stet
import acme/untearable { Device, Geometry, SimulatedMemory, Writer }

fn main() {
  geometry = Geometry { sector_size: 512, sectors: 1000, writers: 2 }
  var device = Device.format(SimulatedMemory(geometry.memory_size()), geometry)
  device.write(Writer(0), 7, [u8(1); 512])

  // Another writer has copied half of a new version when the power goes.
  device.begin_write(Writer(1), 7, [u8(2); 512])
  _ = device.step_writer(Writer(1), max_bytes: 256)
  var memory = device.into_memory()
  memory.cut_power(seed: 42)

  device = Device.recover(memory)
  var sector = [u8(0); 512]
  device.read(7, edit sector)
  Console.print("{sector.count(byte => byte == 1)} of 512 bytes are old")  // All of them.
}
```

## Making a payment
A payment changes two sectors, so write it as a *group*, with a writer for each. `write_group` does that in one call. This program takes its payment in steps instead, so that it can cut the power partway through.

```stet
import acme/untearable { Device, Geometry, Part, SimulatedMemory, Writer }

// Each account's balance is in a sector of its own.
const ann = 3
const bo = 9

fn balance(device: Device<SimulatedMemory>, account: Int) -> u64 {
  var bytes = [u8(0); 8]
  device.read(account, edit bytes)
  bytes.load_le64(0)
}

fn main() {
  geometry = Geometry { sector_size: 8, sectors: 1000, writers: 2 }
  var device = Device.format(SimulatedMemory(geometry.memory_size()), geometry)

  // Once this returns, both balances will outlast any power cut.
  device.write_group([
    Part { writer: Writer(0), sector: ann, bytes: u64(500).le_bytes() },
    Part { writer: Writer(1), sector: bo, bytes: u64(100).le_bytes() },
  ])

  // Ann pays Bo 300, which takes ten steps. The power goes after six, and next time after eight.
  for steps in [6, 8] {
    // Nothing else may write to either account, from here until the payment has ended.
    (anns, bos) = (balance(device, ann) - 300, balance(device, bo) + 300)
    device.begin_group([
      Part { writer: Writer(0), sector: ann, bytes: anns.le_bytes() },
      Part { writer: Writer(1), sector: bo, bytes: bos.le_bytes() },
    ])

    for _ in 0..steps { _ = device.step_writer(Writer(0)) }
    var memory = device.into_memory()
    memory.cut_power(seed: 42)

    device = Device.recover(memory)
    Console.print("Cut after step {steps}: Ann {balance(device, ann)}, Bo {balance(device, bo)}")
  }
}
```

The first try is lost whole. The second had been committed, so recovery finishes it:

```text
Cut after step 6: Ann 500, Bo 100
Cut after step 8: Ann 200, Bo 400
```

**The device doesn't lock a payment's sectors, so you have to.** Of two writes that share a sector, the one that commits last wins it, and both say `done`. So two overlapping payments of 300 from an account of 500 both go through, and leave 800 in all. You must keep other writes off a payment's sectors, from reading the balances until the payment is done or canceled. That includes writes that were begun earlier, so let those end before you read.

**Steps and cancels go to whichever write has that writer now.** If your payment has ended and its writer has begun another, a late cancel can drop someone else's payment, and a late step moves theirs and reports on it. So keep a payment's writers to yourself until you've seen it done or canceled, and don't step or cancel it after that, as from a timeout.

demo/main.stet cuts the power at each step of a payment, within one sector and then as a group, and shows a slow reader holding a writer up. Build it with `stet build demo/main.stet -o tmp/demo`.

## Calls
| Call | What it does |
|-|-|
| `geometry.memory_size()`, `geometry.blocks()` | Say how many bytes and physical blocks a device needs. Both fail with `bad_geometry` if no device can have that shape. |
| `Device.format(memory, geometry)` | Makes a device of zeros, in place of any earlier one. It doesn't wipe the bytes that the new device has no use for, so a larger device's old sectors can still be read there. |
| `Device.recover(memory)` | Opens a device, however it was left. `is_formatted(memory)` says whether there is one, going by the first word alone. |
| `write(writer, sector, bytes)`, `read(sector, edit bytes)` | Write or read a sector in one call. |
| `begin_write(writer, sector, bytes)`, `step_writer(writer)` | Write in steps. Each says `working`, `waiting` or `done`, and the write is safe at `done`. |
| `write_group(parts)` | Writes several sectors as one, in one call. Each `Part` has its own writer and its own sector, so there can be as many as the device has writers. |
| `begin_group(parts)` | Starts a group, which a `step_writer` of any of its writers moves on. They're all busy until it says `done` or is canceled. |
| `cancel_write(writer)` | Cancels that writer's write, or its whole group, and says whether it did. It never waits. |
| `add_reader()`, `begin_read(reader, sector)`, `step_reader(reader)`, `bytes_read(reader)`, `cancel_read(reader)` | Read in steps. You get the sector as it was at `begin_read`. |
| `block_of(sector)`, `spare_of(writer)`, `geometry()`, `into_memory()` | Look at the table, or take the memory back. |

You choose who steps next, and a step copies at most `max_bytes`, which is 64 by default. Readers never wait. A writer waits while a reader is still copying its spare, or while another writer is swapping the same sector. `write` fails with `would_wait` instead. A group waits for the same reasons, at any of its parts, and holds nobody up meanwhile. Waiting isn't a lock: a write that has waited for another goes on to overwrite it.

All of a group's sectors change in one step. But each read is of one sector, so to see several as they were at one moment, read them or begin their reads with no write or writer's step in between.

If `cancel_write` says yes, the write never takes effect, even after a power cut. Its writers are free at once, and each one's steps fail with `canceled` until it begins another write or the device is recovered. If it says no, it has changed nothing: either no write was under way, or it's too late. That's so for just the last step, when the sectors already read as new, so take that step:

```stet
if not device.cancel_write(writer) {
  _ = device.step_writer(writer)  // This says `done`, unless it was canceled before or found damage.
}
```

A recovery forgets all the writes and reads that were under way. A writer with nothing to do says `done`, so don't step one afterward to learn whether its write survived: read the sector. Drop your old `Reader`s too, since their numbers are given out again. Otherwise reuse a reader, because none is ever removed.

`SimulatedMemory` keeps or loses each unsaved word by itself. `cut_power(seed)` chooses at random, `cut_power_keeping` lets you choose, and `lose_power_after(n)` cuts in the middle of a call. For other memory, implement the seven operations of `Memory`, in memory.stet.

## How it works
A map gives each sector's block. Each writer has one spare block, and a log of four words.

1. Copy the bytes into the spare, note the sector and that block in the log, and save both.
2. Store the sector's old block in the log as the new spare, and save it. That one word commits the write.
3. Flip the map entry, and save it.

Recovery asks one thing of each log: is its sector still mapped to its spare? If so, the flip was lost, and it's made again. layout.stet has the format.

A group's first writer is its *leader*. The others name it in their logs' fourth word, and commit before it does, with a mark that says the commit only counts if the leader's does. So the leader's one word commits the whole group, and nobody flips until that's saved. If recovery finds a marked commit whose leader has none, it takes that commit back. Each part takes three fences, as a single write does.

A cancel saves what each writer has stored, and takes back any commit by storing the writer's own spare in its log again. The leader goes first, so one word drops the whole group. That takes one fence for each part, or two if it had committed.

A device from before there were groups needs no conversion and no more memory, even if it was cut in the middle of a write. But once it has taken a group, an older version of this package may refuse it as `damaged`.

## What's proved
If your memory keeps the promises in memory.stet and isn't damaged, you can rely on these things. No power cut or crash tears a sector, splits a group, or takes back a write that was done or could be read. A write that was reported canceled never takes effect. A read gives one whole version of its sector. Once nobody begins more work, everyone who keeps stepping finishes.

The proofs run the real code on a model of the memory, for any geometry, any number of readers, and any order of writes, groups, steps and cancels. proofs/README.md says where to start reading them.

A *write* here is a single write or a group. A *stop* is a power cut, or a crash of the program with the power still on. It may come at any time once the device is formatted, even inside a step or a call. A write is *swapping* its sectors from its commit until it's done or canceled.

| What | Where, in proofs/ |
|-|-|
| After a stop, recovery succeeds, and each sector is entirely as it read before or entirely what a write under way had committed to it. That's still so if recovery is itself stopped, any number of times. | stops, recovering, group_steps |
| After any such stops, a group has happened in all of its sectors or in none. | whole_groups |
| Once a write can be read, no stop can take it back. That includes one that's done, and a `write` or `write_group` that has succeeded. | steps, whole_groups, whole_writes |
| All of a write's sectors change in one step, to exactly the bytes that it was given. Nothing else changes a sector of a running device. | steps, group_steps |
| A group's writers are busy until it's done or canceled, and are freed together. | group_steps, cancels |
| A step copies no more than `max_bytes`. | steps, group_steps |
| A call that names a writer, reader or sector that doesn't exist is refused, and changes nothing. | refusals, owners, group_starts |
| Otherwise a write is refused just when its bytes are the wrong size, a writer is busy, or it's a group that's empty or repeats a writer or a sector. `write` and `write_group` are also refused if they would have to wait, so they always return. A refusal changes nothing, and a group's names its first fault. | steps, whole_writes, group_starts, whole_groups |
| `cancel_write` always returns. It says yes just when the writer has a write under way whose sectors don't yet read as new. If it says no, nothing has changed. | cancels |
| A cancel frees all of the write's writers, with the spares that they had, and changes no sector, read or other write. Their steps then fail with `canceled`, and change nothing. | cancels, refusals |
| After a cancel has said yes, no stop brings back any of the write. A stop in the middle of a cancel leaves the write whole or absent, and every other write as safe as it was. | cancel_stops |
| A write waits only while a reader is copying one of its spares, or another write is swapping one of its sectors. It then changes nothing, and holds nobody up. A reader never waits. | steps, group_steps, progress |
| There's no deadlock. Once no more writes or reads are begun, everyone finishes if they all keep stepping. | steps, group_steps, progress |
| A block doesn't change while a reader is copying it. The reader gets its whole sector as it was at `begin_read`, and `cancel_read` lets the block go. | steps |
| `read` gives the sector as it is now. | steps |
| After recovery, and after each step, every block is either mapped to one sector or is one writer's spare, as `block_of` and `spare_of` report. | owners |
| Recovery touches only the header, the logs and the map entries that the logs name. It stores no more words than there are writers, and only to finish a write or to drop part of a group that wasn't committed. | recovering |
| `memory_size` and `blocks` never panic, whatever the numbers. Both refuse exactly the geometries that aren't valid, as `bad_geometry`. | ../layout.stet |
| `format` accepts exactly the geometries that are valid and fit. Whatever the memory held, it leaves a saved device of zeros. A power cut during it leaves what was there, the new device, or a memory that isn't formatted. | formatting |

### Where the proofs stop
- They assume two models of the memory, and what a cut can leave in each: flat_model.stet for `format`, and model.stet for the rest. They say nothing about your own `Memory`, or about one that's damaged.
- A write may never finish while others keep beginning writes to its sectors, since writers don't queue. A group needs all of its sectors free at once, so it can be held up however often you step it.
- `done` is about the writer, and not about one write. A write that was lost or canceled stays so, though its writer says `done` after a recovery, or after finishing another write.
- Each claim is about one call or one stop. They cover a whole run because each leaves what the next requires: `is_sound` for a running device, `is_consistent` inside a group's step, and `is_safe` for a stopped device's memory.
- `write`, `write_group`, `begin_group`, `step_writer`, `cancel_write`, `recover` and `format` are proved through copies, such as `write_on_the_model`. Each is proved to give the same result as its copy, by the same stores, writes, flushes and fences. If you change one, change its copy too, or that proof fails.

## What's only tested
- `SimulatedMemory`, which is compared with a plain version of it, and that both models allow whatever it does.
- That payments add up when the caller holds their sectors and writers, as described above.
- That a waiting step stays cheap, and that `SimulatedMemory` stays fast with many changes at risk. The scripts in test/ time both.
- A crash in the middle of `format` with the power still on, and opening a device whose format was cut off after its last store.
- The refusals of damaged headers, logs and map entries, that a damaged entry stops no write that doesn't name its sector, and that a group that finds one is given up whole, and then has nothing to cancel. There are no checksums, so damage that leaves a number in range usually goes unnoticed, and can give or overwrite the wrong sector.
- That recovery's own time and memory don't grow with the number of sectors or their size.
- Which error a refusal gives, unless it's a group's or a geometry's, or is for a writer, reader or sector that doesn't exist.
- That a device left by the version before groups opens and takes them, and how many fences a write or a cancel takes.

The tests also try every order of steps, with every outcome of a cut after each one, for two or three writers and a reader, for a group among single writes, and for two groups that share their sectors. They do so with a cancel at any point too, for a group among single writes and for two groups that share their writers.

## Speed
An ordinary write or read costs up to two or three times as much as copying its sector, and a small group about as much as its parts would singly. Cancels are cheap: even one of 65,536 parts takes under a millisecond.

| Sector | A copy that could tear | `write` | `read` | `recover` |
|-|-|-|-|-|
| 512 bytes | 0.05 µs | 0.13 µs | 0.12 µs | under 10 µs |
| 4,096 bytes | 0.35 µs | 0.4 µs | 0.6 µs | under 10 µs |

bench/main.stet timed these on random sectors of a 1 GiB device with four writers. It uses plain RAM on a noisy machine, so they're rough, and leave out the three fences that each write waits for on real memory.

### What to avoid
| Avoid | Why | For example |
|-|-|-|
| Far more writers or readers than you need | Each write looks at all of them. | With 1,024 writers, a write of 512 bytes takes 1.3 µs. |
| Groups of many thousands of parts | Each part needs a writer, and then takes up to twice as long as it would singly. So the time grows with the square of the group's size. | With sectors of 4,096 bytes, 1,024 parts take 1.2 ms, and 65,536 take 6 s. |
| Stepping all of a large group's writers in turn while it waits. Step it by just one. | Each step that waits looks at every writer and every part, which takes up to 8 µs with 4,096 of each. | Behind a single write of 512 bytes, 4,096 parts take up to 80 ms, and 65,536 take up to 35 s. |

### On `SimulatedMemory`
A write of 4,096 bytes takes about 1.4 µs, and is about as fast after a crash as after a cut. The memory has to remember each change that's at risk, so these are slower:

| What's slower | By how much |
|-|-|
| Many writers partway through their steps | With 1,024 of them, that write takes 18 µs, and recovering from their crash takes 2 ms. |
| A write or a group with more than half a megabyte at risk | Each byte takes two or three times as long. |
| A large group in one call, since all of it is at risk at once | 4,096 parts of 4,096 bytes take 90 ms, against 25 ms in steps. |
| Sectors that share a cache line, after many crashes with no cut, since a flush passes over the other unflushed changes in its lines | A write of 8 bytes takes 2 µs after 100 crashes of 64 writers. |
