import untearable { Device, Geometry, Memory, Part, Progress, SimulatedMemory, Writer }

pub type TestDevice = Device<SimulatedMemory>

// A sector of two words is the smallest that can tear.
pub const small = Geometry { sector_size: 16, sectors: 3, writers: 2 }

// This has room for two groups of two.
pub const four = Geometry { sector_size: 16, sectors: 4, writers: 4 }

pub const ann = Writer(0)
pub const bo = Writer(1)

// If each step may copy a whole sector, a single write stores its commit in its fourth step, and
// `payment` in its seventh. The next three steps save the commit, flip, and save the flip.
pub const steps_to_commit = 4
pub const steps_to_commit_payment = 7
pub const steps_in_a_write = steps_to_commit + 3

pub const seventy = [u8(70); 16]
pub const eighty = [u8(80); 16]

pub fn payment() -> List<Part> {
  [Part { writer: ann, sector: 0, bytes: seventy }, Part { writer: bo, sector: 1, bytes: eighty }]
}

pub fn formatted(geometry: Geometry = small) -> TestDevice {
  Device.format(SimulatedMemory(geometry.memory_size()), geometry)
}

pub fn contents(device: TestDevice, sector: Int) -> List<u8> {
  var bytes = List.filled(device.geometry().sector_size, u8(0xee))
  device.read(sector, edit bytes)
  bytes
}

pub fn all_contents(device: TestDevice) -> List<List<u8>> {
  List.filled_by(device.geometry().sectors, sector => contents(device, sector))
}

// A small sector that's filled with one byte.
pub fn all(byte: u8) -> List<u8> { List.filled(small.sector_size, byte) }

// Small sectors that are each filled with one of these bytes.
pub fn holding(bytes: [u8]) -> List<List<u8>> { bytes.map(byte => all(byte)) }

pub fn save_word(edit memory: SimulatedMemory, at: Int, word: u64) {
  memory.store(at, word)
  memory.flush(at, 8)
  memory.fence()
}

pub fn take_steps<M: Memory>(edit device: Device<M>, writer: Writer, steps: Int) {
  for _ in 0..steps { _ = device.step_writer(writer) }
}

pub fn expect_working(edit device: TestDevice, writer: Writer, steps: Int) {
  for _ in 0..steps { expect device.step_writer(writer) == :working }
}

// Steps a writer until it's done or has to wait, and says which.
pub fn run_writer(edit device: TestDevice, writer: Writer) -> Progress {
  loop {
    progress = device.step_writer(writer)
    if progress != :working { return progress }
  }
}

pub fn write_in_steps(edit device: TestDevice, writer: Writer, sector: Int, bytes: [u8]) {
  device.begin_write(writer, sector, bytes)
  expect run_writer(edit device, writer) == :done
}

pub fn mapped_blocks(device: TestDevice) -> List<Int> {
  List.filled_by(device.geometry().sectors, sector => Int(device.block_of(sector)))
}

pub fn spare_blocks(device: TestDevice) -> List<Int> {
  List.filled_by(device.geometry().writers, writer => Int(device.spare_of(Writer(writer))))
}

// Whether every physical block is either mapped once or is exactly one writer's spare.
pub fn owns_each_block_once(device: TestDevice) -> Bool {
  Geometry { sectors, writers, .. } = device.geometry()
  owned = mapped_blocks(device) + spare_blocks(device)
  owned.sorted() == List.filled_by(sectors + writers, block => block)
}

// Each memory that a power cut could leave now.
pub fn after_each_cut(memory: SimulatedMemory) -> List<SimulatedMemory> {
  List.filled_by(1 << memory.changes_at_risk(), kept => {
    var after = copy memory
    after.cut_power_keeping(number => ((kept >> number) & 1) == 1)
    after
  })
}

// The same, and the memory as it is, which is what a crash leaves.
pub fn after_each_stop(memory: SimulatedMemory) -> List<SimulatedMemory> {
  var memories = after_each_cut(memory)
  memories.push_unique(memory)
  memories
}
