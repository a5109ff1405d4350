part of device

// A call that names a writer, a reader or a sector that doesn't exist is refused, and changes
// nothing. The other claims are about those that do exist.

pub fn refusing_a_write(edit device: Modeled, writer: Int, sector: Int, bytes: [u8]) {
  proved require is_sound(device), not (has_writer(device, writer) and has_sector(device, sector))
  claim never panics
  claim if has_writer(old device, writer) { fails :no_such_sector } else { fails :no_such_writer }
  claim identical(device, old device)

  device.write(Writer(writer), sector, bytes)
}

pub fn refusing_to_begin_a_write(edit device: Modeled, writer: Int, sector: Int, bytes: [u8]) {
  proved require is_sound(device), not (has_writer(device, writer) and has_sector(device, sector))
  claim never panics
  claim if has_writer(old device, writer) { fails :no_such_sector } else { fails :no_such_writer }
  claim identical(device, old device)

  device.begin_write(Writer(writer), sector, bytes)
}

pub fn refusing_a_writers_step(edit device: Modeled, writer: Int, max_bytes: StepSize) -> Progress {
  proved require not has_writer(device, writer)
  claim never panics
  claim fails :no_such_writer, identical(device, old device)

  device.step_writer(Writer(writer), max_bytes)
}

// So is a step of a writer whose write was canceled.
pub fn refusing_a_canceled_step(
  edit device: Modeled,
  writer: Size,
  max_bytes: StepSize,
) -> Progress {
  proved require is_sound(device),
    has_writer(device, writer),
    device.writers[writer].stage == :canceled
  claim never panics
  claim fails :canceled, identical(device, old device)

  device.step_writer(Writer(writer), max_bytes)
}

pub fn refusing_to_cancel_a_write(edit device: Modeled, writer: Int) -> Bool {
  proved require not has_writer(device, writer)
  claim never panics
  claim fails :no_such_writer, identical(device, old device)

  device.cancel_write(Writer(writer))
}

pub fn refusing_a_read(device: Modeled, sector: Int, edit into: [u8]) {
  proved require is_sound(device), not has_sector(device, sector)
  claim never panics
  claim if into.size == device.layout.geometry.sector_size {
    fails :no_such_sector
  } else {
    fails :wrong_size
  }

  claim into == old into

  device.read(sector, edit into)
}

pub fn refusing_to_begin_a_read(edit device: Modeled, reader: Int, sector: Int) {
  proved require is_sound(device), not (has_reader(device, reader) and has_sector(device, sector))
  claim never panics
  claim if has_reader(old device, reader) { fails :no_such_sector } else { fails :no_such_reader }
  claim identical(device, old device)

  device.begin_read(Reader(reader), sector)
}

pub fn refusing_a_readers_step(edit device: Modeled, reader: Int, max_bytes: StepSize) -> Progress {
  proved require not has_reader(device, reader)
  claim never panics
  claim fails :no_such_reader, identical(device, old device)

  device.step_reader(Reader(reader), max_bytes)
}

pub fn refusing_the_bytes(device: Modeled, reader: Int) -> [u8] {
  proved require not has_reader(device, reader)
  claim never panics
  claim fails :no_such_reader

  device.bytes_read(Reader(reader))
}

pub fn refusing_to_cancel_a_read(edit device: Modeled, reader: Int) {
  proved require not has_reader(device, reader)
  claim never panics
  claim fails :no_such_reader, identical(device, old device)

  device.cancel_read(Reader(reader))
}
