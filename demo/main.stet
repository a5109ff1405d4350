// Moves $300 from Ann to Bo, and cuts the power at every step. At first their balances share a
// sector, and then each has its own.

import untearable { Device, Geometry, Part, SimulatedMemory, Writer }

const before = "Ann $500Bo  $100"
const after = "Ann $200Bo  $400"
const geometry = Geometry { sector_size: 16, sectors: 4, writers: 2 }

fn show(bytes: [u8]) -> Text { "[{bytes[..8].utf8_lossy()}, {bytes[8..].utf8_lossy()}]" }

// What `look` finds after each of the power cuts that could happen now.
fn outcomes<E>(memory: SimulatedMemory, look: fn(SimulatedMemory, edit [u8]) fails E) -> Text
    fails E {
  var found = List<Text>(), bytes = [u8(0); 16]
  for kept in 0..1 << memory.changes_at_risk() {
    var cut = copy memory
    cut.cut_power_keeping(change => ((kept >> change) & 1) == 1)
    look(cut, edit bytes)
    found.push_unique(show(bytes))
  }

  found.join(" or ")
}

fn write_in_place() {
  var memory = SimulatedMemory(16)
  memory.write(0, before)
  memory.flush(0, 16)
  memory.fence()
  memory.write(0, after)

  Console.print("Written in place, a power cut can make or lose money:")
  Console.print("  {outcomes(memory, (cut, edit bytes) => cut.read(0, edit bytes))}")
}

fn new_ledger() -> Device<SimulatedMemory> {
  var device = Device.format(SimulatedMemory(geometry.memory_size()), geometry)
  device.write(Writer(1), 0, before)
  device
}

fn write_in_steps() {
  Console.print("Written through the table, it can't:")
  var device = new_ledger(), step = 0
  device.begin_write(Writer(0), 0, after)
  loop {
    progress = device.step_writer(Writer(0), max_bytes: 8)
    step += 1
    found = outcomes(device.memory, (cut, edit bytes) => Device.recover(cut).read(0, edit bytes))
    Console.print("  cut after step {step}: {found}")
    if progress == :done { break }
  }
}

fn read_slowly() {
  Console.print("A slow reader keeps its block:")
  var device = new_ledger()
  reader = device.add_reader()
  device.begin_read(reader, 0)
  _ = device.step_reader(reader, max_bytes: 8)
  Console.print("  the reader is halfway through block {device.block_of(0)}")

  device.write(Writer(0), 0, after)
  Console.print(
    "  the payment is written, and the writer's spare is now block {device.spare_of(Writer(0))}"
  )
  device.begin_write(Writer(0), 1, "Cy  $999Di  $999")
  Console.print("  its next write is {device.step_writer(Writer(0))}")

  while device.step_reader(reader) != :done {}
  Console.print("  the reader gets {show(device.bytes_read(reader))}")
  Console.print("  and now the write is {device.step_writer(Writer(0))}")
}

// Puts the balances from sectors 1 and 2 side by side.
fn read_both(memory: SimulatedMemory, edit bytes: [u8]) {
  device = Device.recover(memory)
  var sector = [u8(0); 16]
  for account in 0..2 {
    device.read(1 + account, edit sector)
    bytes[8 * account..8 * account + 8].copy_from(sector[..8])
  }
}

fn pay_as_a_group() {
  Console.print("With a sector each, the payment is a group:")
  var device = new_ledger(), step = 0
  device.write_group([
    Part { writer: Writer(0), sector: 1, bytes: "Ann $500        " },
    Part { writer: Writer(1), sector: 2, bytes: "Bo  $100        " },
  ])

  device.begin_group([
    Part { writer: Writer(0), sector: 1, bytes: "Ann $200        " },
    Part { writer: Writer(1), sector: 2, bytes: "Bo  $400        " },
  ])

  loop {
    progress = device.step_writer(Writer(0))
    step += 1
    Console.print("  cut after the group's step {step}: {outcomes(device.memory, read_both)}")
    if progress == :done { break }
  }
}

fn main() {
  write_in_place()
  write_in_steps()
  read_slowly()
  pay_as_a_group()
}
