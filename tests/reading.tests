import untearable { Reader, Writer }
import ./helpers { TestDevice, all, ann, bo, contents, formatted, four, run_writer, write_in_steps }

// Adds a reader, and has it copy the first half of sector 0.
fn halfway_reader(edit device: TestDevice) -> Reader {
  reader = device.add_reader()
  device.begin_read(reader, 0)
  expect device.step_reader(reader, 8) == :working
  reader
}

test "a read needs a real sector and room for exactly that" {
  device = formatted()
  var bytes = all(0), wrong = List.filled(each(0, 15, 17), u8(0))
  expect device.read(each(-1, 3), edit bytes) fails :no_such_sector
  expect device.read(0, edit wrong) fails :wrong_size
}

test "a read is refused for its size before its sector" {
  var short = [u8(0); 15]
  expect formatted(four).read(4, edit short) fails :wrong_size
}

test "a reader copies a sector in steps of any size, and shows it only when it's whole" {
  (max_bytes, steps) = each((1, 16), (3, 6), (8, 2), (16, 1), (Int.max_value(), 1))
  bytes = List.filled_by(16, i => u8(i + 1))
  var device = formatted()
  write_in_steps(edit device, ann, 2, bytes)

  reader = device.add_reader()
  expect device.bytes_read(reader) fails :not_read_yet
  for (sector, expected) in [(2, bytes), (1, all(0))] {
    device.begin_read(reader, sector)
    for step in 1..=steps {
      expect device.bytes_read(reader) fails :not_read_yet
      expect device.step_reader(reader, max_bytes) == if step < steps { :working } else { :done }
    }

    expect device.step_reader(reader) == :done and device.bytes_read(reader) == expected
  }
}

test "a block isn't reused until its last reader has finished" {
  var device = formatted()
  write_in_steps(edit device, ann, 0, all(1))
  first = halfway_reader(edit device)
  second = halfway_reader(edit device)

  // The readers don't hold up this write, which makes their block Ann's spare.
  write_in_steps(edit device, ann, 0, all(2))
  device.begin_write(ann, 1, all(3))
  expect device.step_writer(ann) == :waiting
  write_in_steps(edit device, bo, 0, all(4))

  expect device.step_reader(second) == :done and device.step_writer(ann) == :waiting
  expect device.step_reader(first) == :done and run_writer(edit device, ann) == :done
  expect device.bytes_read(first) == all(1) and device.bytes_read(second) == all(1)
  expect contents(device, 0) == all(4) and contents(device, 1) == all(3)
}

test "a finished read frees its block, and keeps its bytes until it's canceled" {
  var device = formatted(four)
  device.write(ann, 0, all(5))
  expect device.block_of(0) == 4
  reader = device.add_reader()
  device.begin_read(reader, 0)
  expect device.step_reader(reader) == :done

  device.write(ann, 0, all(6))
  device.write(ann, 1, all(7))
  expect device.block_of(1) == 4 and device.bytes_read(reader) == all(5)

  device.cancel_read(reader)
  expect device.bytes_read(reader) fails :not_read_yet
}

test "a canceled read frees its block, and gives no bytes" {
  var device = formatted()
  reader = halfway_reader(edit device)
  write_in_steps(edit device, ann, 0, all(1))
  device.begin_write(ann, 0, all(2))
  expect device.step_writer(ann) == :waiting

  device.cancel_read(reader)
  expect run_writer(edit device, ann) == :done and device.step_reader(reader) == :done
  expect device.bytes_read(reader) fails :not_read_yet
}

test "a read that's refused doesn't disturb the one under way" {
  var device = formatted()
  write_in_steps(edit device, ann, 0, all(1))
  reader = halfway_reader(edit device)
  expect device.begin_read(reader, 1) fails :busy
  expect device.begin_read(reader, each(-1, 3)) fails :no_such_sector

  stranger = Reader(each(-1, 1))
  expect device.begin_read(stranger, 0) fails :no_such_reader
  expect device.step_reader(stranger) fails :no_such_reader
  expect device.bytes_read(stranger) fails :no_such_reader
  expect device.cancel_read(stranger) fails :no_such_reader

  expect device.step_reader(reader) == :done and device.bytes_read(reader) == all(1)
}
