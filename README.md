# untearable

Makes whole-sector writes atomic on persistent memory that promises it for only eight bytes. After a power cut, each sector is entirely old or entirely new, and recovery takes microseconds however large the device is.

Add this folder to a Stet program with `stet add DIR acme/untearable`, and then:

```stet
import acme/untearable { Device, Geometry, SimulatedMemory, Writer }

fn main() {
  geometry = Geometry { sector_size: 512, sectors: 1000, writers: 2 }
  var device = Device.format(SimulatedMemory(geometry.memory_size()), geometry)
  device.write(Writer(0), 7, [u8(1); 512])

  // Another writer has copied half of a new version when the power goes.
  device.begin_write(Writer(1), 7, [u8(2); 512])
  _ = device.step_writer(Writer(1), max_bytes: 256)
  var memory = device.into_memory()
  memory.cut_power(seed: 42)

  device = Device.recover(memory)
  var sector = [u8(0); 512]
  device.read(7, edit sector)
  Console.print("{sector.count(byte => byte == 1)} of 512 bytes are old")  // All of them.
}
```

demo/main.stet cuts the power at each step of a payment, and shows a slow reader holding a writer up. Build it with `stet build demo/main.stet -o tmp/demo`.

## Calls
| Call | What it does |
|-|-|
| `Device.format(memory, geometry)` | Erases the memory, and makes a device of zeros. |
| `Device.recover(memory)` | Opens a device, however it was left. `is_formatted(memory)` says whether there is one. |
| `write(writer, sector, bytes)`, `read(sector, edit bytes)` | Write or read a sector in one call. |
| `begin_write(writer, sector, bytes)`, `step_writer(writer)` | Write in steps. Each says `working`, `waiting` or `done`, and the write is safe at `done`. |
| `add_reader()`, `begin_read(reader, sector)`, `step_reader(reader)`, `bytes_read(reader)`, `cancel_read(reader)` | Read in steps. You get the sector as it was at `begin_read`. |
| `block_of(sector)`, `spare_of(writer)`, `geometry()`, `into_memory()` | Look at the table, or take the memory back. |

You choose who steps next, and a step copies at most `max_bytes`, which is 64 by default. Readers never wait. A writer waits while a reader is still copying its spare, or while another writer is swapping the same sector. `write` fails with `would_wait` instead.

`SimulatedMemory` keeps or loses each unsaved word by itself. `cut_power(seed)` chooses at random, `cut_power_keeping` lets you choose, and `lose_power_after(n)` cuts in the middle of a call. For other memory, implement the seven operations of `Memory`, in memory.stet.

## How it works
A map gives each sector's block. Each writer has one spare block, and a log of three words.

1. Copy the bytes into the spare, note the sector and that block in the log, and save both.
2. Store the sector's old block in the log as the new spare, and save it. That one word commits the write.
3. Flip the map entry, and save it.

Recovery asks one thing of each log: is its sector still mapped to its spare? If so, the flip was lost, and it's made again. layout.stet has the format.

## What's proved
The proofs run the real code on a model of the memory, for any geometry, any number of readers and any order of steps. They assume that model (proofs/model.stet), and what a cut can leave in it (`could_leave` in proofs/cuts.stet). They cover the calls that return.
- After a power cut between any two steps, recovery doesn't fail. Each sector is entirely as it read before the cut, or entirely what a writer had committed to it. That holds for each later cut too.
- A sector changes only at a writer's flip, to exactly the bytes that it was given, and a write isn't done before its flip. So a cut can't undo a write that's done.
- A block doesn't change while a reader is copying it, and the reader gets its sector as it was when it began.
- After recovery, and after each step, every block is either mapped once or is exactly one writer's spare.
- Recovery reads nothing but the header, the logs and the map entries that the logs name, and touches no block.

## What's only tested
- That `format` leaves the state that the proofs start from, and that the model agrees with `SimulatedMemory`.
- A cut in the middle of `format`, `recover` or `write`, and a restart with the power still on. Each step of `write` is proved, but not the loop that takes them.
- That writers make progress, and nobody deadlocks.
- The refusals of bad numbers and of damaged headers, logs and map entries, which are checked at run time.

The tests also try every order of steps, with every outcome of a cut after each one, for two or three writers and a reader.

## Speed
bench/main.stet times random sectors of a 1 GiB device with four writers. It uses plain RAM on a noisy machine, so these are rough, and leave out the three fences that each write waits for on real memory.

| Sector | A copy that could tear | `write` | `read` | `recover` |
|-|-|-|-|-|
| 512 bytes | 0.1 µs | 0.35 µs | 0.3 µs | under 10 µs |
| 4,096 bytes | 0.55 µs | 0.8 µs | 1 µs | under 10 µs |

A write looks at each writer and reader, so with 1,024 writers the smaller one takes about 1.4 µs. On `SimulatedMemory` the larger takes about 2.5 µs.
