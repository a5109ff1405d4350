import untearable { Device, Geometry, Part, SimulatedMemory, Writer }

// Each account's balance is in a sector of its own.
const ann = 3
const bo = 9

fn balance(device: Device<SimulatedMemory>, account: Int) -> u64 {
  var bytes = [u8(0); 8]
  device.read(account, edit bytes)
  bytes.load_le64(0)
}

fn main() {
  geometry = Geometry { sector_size: 8, sectors: 1000, writers: 2 }
  var device = Device.format(SimulatedMemory(geometry.memory_size()), geometry)

  // Once this returns, both balances will outlast any power cut.
  device.write_group([
    Part { writer: Writer(0), sector: ann, bytes: u64(500).le_bytes() },
    Part { writer: Writer(1), sector: bo, bytes: u64(100).le_bytes() },
  ])

  // Ann pays Bo 300, which takes ten steps. The power goes after six, and next time after eight.
  for steps in [6, 8] {
    // Nothing else may write to either account, from here until the payment has ended.
    (anns, bos) = (balance(device, ann) - 300, balance(device, bo) + 300)
    device.begin_group([
      Part { writer: Writer(0), sector: ann, bytes: anns.le_bytes() },
      Part { writer: Writer(1), sector: bo, bytes: bos.le_bytes() },
    ])

    for _ in 0..steps { _ = device.step_writer(Writer(0)) }
    var memory = device.into_memory()
    memory.cut_power(seed: 42)

    device = Device.recover(memory)
    Console.print("Cut after step {steps}: Ann {balance(device, ann)}, Bo {balance(device, bo)}")
  }
}
