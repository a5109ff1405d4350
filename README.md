# untearable

Makes whole-sector writes atomic on persistent memory that promises it for only eight bytes. After a power cut, each sector is entirely old or entirely new, a group of sectors has changed together or not at all, and recovery takes microseconds however large the device is.

Add this folder to a Stet program with `stet add DIR acme/untearable`, and then:

```stet
import acme/untearable { Device, Geometry, SimulatedMemory, Writer }

fn main() {
  geometry = Geometry { sector_size: 512, sectors: 1000, writers: 2 }
  var device = Device.format(SimulatedMemory(geometry.memory_size()), geometry)
  device.write(Writer(0), 7, [u8(1); 512])

  // Another writer has copied half of a new version when the power goes.
  device.begin_write(Writer(1), 7, [u8(2); 512])
  _ = device.step_writer(Writer(1), max_bytes: 256)
  var memory = device.into_memory()
  memory.cut_power(seed: 42)

  device = Device.recover(memory)
  var sector = [u8(0); 512]
  device.read(7, edit sector)
  Console.print("{sector.count(byte => byte == 1)} of 512 bytes are old")  // All of them.
}
```

A payment changes two sectors, so write it as a *group*, with a writer for each:

```stet
import acme/untearable { Device, Geometry, Part, SimulatedMemory, Writer }

fn main() {
  geometry = Geometry { sector_size: 8, sectors: 1000, writers: 2 }
  var device = Device.format(SimulatedMemory(geometry.memory_size()), geometry)
  device.write(Writer(0), 3, u64(500).le_bytes())

  // Move 300 from account 3 to account 9. No power cut can leave one change without the other.
  device.write_group([
    Part { writer: Writer(0), sector: 3, bytes: u64(200).le_bytes() },
    Part { writer: Writer(1), sector: 9, bytes: u64(300).le_bytes() },
  ])
}
```

demo/main.stet cuts the power at each step of a payment, within one sector and then as a group, and shows a slow reader holding a writer up. Build it with `stet build demo/main.stet -o tmp/demo`.

## Calls
| Call | What it does |
|-|-|
| `Device.format(memory, geometry)` | Makes a device of zeros, in place of any earlier one. It doesn't wipe the bytes that the new device has no use for. |
| `Device.recover(memory)` | Opens a device, however it was left. `is_formatted(memory)` says whether there is one, going by the first word alone. |
| `write(writer, sector, bytes)`, `read(sector, edit bytes)` | Write or read a sector in one call. |
| `begin_write(writer, sector, bytes)`, `step_writer(writer)` | Write in steps. Each says `working`, `waiting` or `done`, and the write is safe at `done`. |
| `write_group(parts)` | Writes several sectors as one, in one call. Each `Part` has its own writer and its own sector, so there can be as many as the device has writers. |
| `begin_group(parts)` | Starts a group, which a `step_writer` of any of its writers moves on. They're all busy until it says `done` or is canceled. |
| `cancel_write(writer)` | Cancels that writer's write, or its whole group, and says whether it did. It never waits. |
| `add_reader()`, `begin_read(reader, sector)`, `step_reader(reader)`, `bytes_read(reader)`, `cancel_read(reader)` | Read in steps. You get the sector as it was at `begin_read`. |
| `block_of(sector)`, `spare_of(writer)`, `geometry()`, `into_memory()` | Look at the table, or take the memory back. |

You choose who steps next, and a step copies at most `max_bytes`, which is 64 by default. Readers never wait. A writer waits while a reader is still copying its spare, or while another writer is swapping the same sector. `write` fails with `would_wait` instead. A group waits for the same reasons, at any of its parts, and holds nobody up meanwhile.

All of a group's sectors change in one step. But each read is of one sector, so to see several as they were at one moment, read them or begin their reads with no write or writer's step in between.

If `cancel_write` says yes, the write never takes effect, even after a power cut. Its writers are free at once, and each one's steps fail with `canceled` until it begins another write or the device is recovered. If it says no, it has changed nothing: either no write was under way, or it's too late. That's so for just the last step, when the sectors already read as new, so take that step:

```stet
if not device.cancel_write(writer) {
  _ = device.step_writer(writer)  // This says `done`, unless it was canceled before or found damage.
}
```

A recovery forgets all the writes and reads that were under way. A writer with nothing to do says `done`, so don't step one afterward to learn whether its write survived: read the sector. Drop your old `Reader`s too, since their numbers are given out again. Otherwise reuse a reader, because none is ever removed.

`SimulatedMemory` keeps or loses each unsaved word by itself. `cut_power(seed)` chooses at random, `cut_power_keeping` lets you choose, and `lose_power_after(n)` cuts in the middle of a call. For other memory, implement the seven operations of `Memory`, in memory.stet.

## How it works
A map gives each sector's block. Each writer has one spare block, and a log of four words.

1. Copy the bytes into the spare, note the sector and that block in the log, and save both.
2. Store the sector's old block in the log as the new spare, and save it. That one word commits the write.
3. Flip the map entry, and save it.

Recovery asks one thing of each log: is its sector still mapped to its spare? If so, the flip was lost, and it's made again. layout.stet has the format.

A group's first writer is its *leader*. The others name it in their logs' fourth word, and commit before it does, with a mark that says the commit only counts if the leader's does. So the leader's one word commits the whole group, and nobody flips until that's saved. If recovery finds a marked commit whose leader has none, it takes that commit back. Each part takes three fences, as a single write does.

A cancel saves what each writer has stored, and takes back any commit by storing the writer's own spare in its log again. The leader goes first, so one word drops the whole group. That takes one fence for each part, or two if it had committed.

A device from before there were groups needs no conversion. But once it has taken a group, an older version of this package may refuse it as `damaged`.

## What's proved
The proofs run the real code on a model of the memory, for any geometry, any number of readers, any groups among the single writes, and any order of steps and cancels. A *stop* is a power cut, or a crash of the program with the power still on. It may come between any two operations on the memory, even inside a step or a call.

| What | Where, in proofs/ |
|-|-|
| After a stop, recovery ends and succeeds. Each sector is entirely as it read before, or entirely what a writer had committed to it, and is the new one if that commit was saved and no cancel had begun to take it back. That's still so if recovery is itself stopped, any number of times. In a group, the commit that counts is the leader's. | cuts, recovering, group_steps |
| After any such stops, a group has happened in all of its sectors or in none. Unless it's canceled, it has happened if its commit was saved, which is before any of it can be read. | whole_groups |
| A sector changes only at a writer's flip, to exactly the bytes that it was given. A write isn't done until its flip is saved, so a stop can't undo one that's done. | steps |
| All of a group's sectors change in the same step. Its writers are busy until it's saved or canceled, and are freed together. A step copies no more than `max_bytes`. | group_steps |
| `write` ends, and once it has returned no cut can take it back. Given a real writer and sector, it's refused only if the size is wrong, the writer is busy, a reader is copying its spare or another writer is swapping that sector. It then changes nothing. | whole_writes |
| `write_group` ends, and once it has returned no cut can take back any part. In either form, a group is refused if it's empty, or else with the first fault of its parts. One that has no fault is refused only by `write_group`, and only if it would wait. A refusal changes nothing. | group_starts, whole_groups |
| `cancel_write` ends, and says yes just when the writer has a write under way that hasn't been flipped. All of that group's writers are then free, with the spares that they had, and no sector, read or other write has changed. If it says no, nothing has changed. A canceled writer's step fails with `canceled` and changes nothing. | cancels, refusals |
| After a cancel has said yes, no stop brings back any of the write. A stop in the middle of one leaves the write whole or absent, and every other write as safe as it was. | cancel_stops |
| A single write's step says `waiting` just when a reader is copying its spare or another writer is swapping its sector. A group's says it only when that's so of one of its parts, and it then holds no sector. A step that waits changes nothing, and a reader never waits. | steps, group_steps, progress |
| Until everyone has finished, someone can move, and each move leaves less to do. So they all finish if they keep stepping, once no more writes or reads are begun. | steps, group_steps, progress |
| A block doesn't change while a reader is copying it. The reader gets its whole sector as it was when it began, and canceling lets the block go. | steps |
| `read` gives the sector as it is now. | steps |
| A call that names a writer, reader or sector that doesn't exist is refused, and changes nothing. | refusals, owners |
| After recovery, and after each step, `block_of` and `spare_of` between them name every block exactly once. | owners |
| Recovery loads and flushes nothing but the header, the logs and the map entries that the logs name, and touches no block. It makes at most one store for each writer, and only to flip such an entry or to take back a marked commit in that writer's log. | recovering |
| `format` accepts exactly the geometries that are valid and fit. Whatever the memory held, it leaves a saved device of zeros, which is where the other proofs start, with anything at all in the logs' fourth words. A cut during it leaves what was there, the new device, or a memory that isn't formatted. | formatting |

### Where the proofs stop
- They assume two models of the memory, and what a cut can leave in each: flat_model.stet for `format`, and model.stet for the rest. They say nothing about your own `Memory`, or about one that's damaged.
- Each claim is about one call or one stop. They chain, since each leaves what the next requires: `is_sound` of a running device, and `is_safe` of a stopped one's memory. A group's step is several moves of single writers, and `is_consistent` holds between those.
- `write`, `cancel_write`, `recover`, `format` and the calls that begin, step and write a group are generic, so their loops can't have invariants about a model. Each has a copy that does, such as `write_on_the_model`, and is proved to give the same result by the same stores, writes, flushes and fences. If you change one, change its copy too, or that proof fails.
- Writers don't queue. One can be held up for as long as others keep beginning writes to its sector, and you step it only while they're swapping.

## What's only tested
- `SimulatedMemory`, and that both models allow whatever it does.
- A crash in the middle of `format` with the power still on, and opening a device whose format was cut off after its last store.
- The refusals of damaged headers, logs and map entries, that a damaged entry stops no write that doesn't name its sector, and that a group that finds one is given up whole, and then has nothing to cancel. There are no checksums, so damage that leaves a number in range usually goes unnoticed, and can give or overwrite the wrong sector.
- That recovery's own time and memory don't grow with the number of sectors or their size.
- Which error a refusal gives, unless it's a group's, or is for a writer, reader or sector that doesn't exist.
- That a device left by the version before groups opens and takes them, and how many fences a write or a cancel takes.

The tests also try every order of steps, with every outcome of a cut after each one, for two or three writers and a reader, for a group among single writes, and for two groups that share their sectors. They do so with a cancel at any point too, for a group among single writes and for two groups that share their writers.

## Speed
bench/main.stet times random sectors of a 1 GiB device with four writers. It uses plain RAM on a noisy machine, so these are rough, and leave out the three fences that each write waits for on real memory.

| Sector | A copy that could tear | `write` | `read` | `recover` |
|-|-|-|-|-|
| 512 bytes | 0.1 µs | 0.35 µs | 0.3 µs | under 10 µs |
| 4,096 bytes | 0.55 µs | 0.8 µs | 1 µs | under 10 µs |

A write looks at each writer and reader, so with 1,024 writers the smaller one takes about 1.4 µs. On `SimulatedMemory` the larger takes about 2.5 µs. But a flush there looks at every unsaved word, so it takes about 50 µs with 64 writers partway through their steps, and 1 ms with 1,024.

A group in one call takes about as long as its parts would singly, or about twice that with very many writers. With sectors of 4,096 bytes, one of 1,024 parts takes 2.5 ms, and one of 65,536 takes 16 s. Canceling the larger takes a millisecond or two.
