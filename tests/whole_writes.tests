import untearable { Device, Writer }
import ./helpers { after_each_cut, all, all_contents, ann, bo, contents, formatted }
import ./helpers { owns_each_block_once, run_writer, steps_in_a_write, steps_to_commit, take_steps }

test "a cut anywhere inside a write leaves the old sector or the new one" {
  var start = formatted()
  start.write(ann, 0, all(1))

  var operations = 0
  loop {
    var memory = copy start.memory
    memory.lose_power_after(operations)
    var device = Device.recover(memory)
    device.write(ann, 0, all(2))

    allowed = if device.memory.has_power { [all(2)].list() } else { [all(1), all(2)].list() }
    for after in after_each_cut(device.memory) {
      recovered = Device.recover(after)
      expect allowed.has(contents(recovered, 0)) and owns_each_block_once(recovered)
      expect all_contents(recovered)[1..] == [all(0), all(0)]
    }

    if device.memory.has_power { break }
    operations += 1
  }

  expect operations > 10
}

test "a write is refused while a reader has its spare" {
  var device = formatted()
  reader = device.add_reader()
  device.begin_read(reader, 0)
  device.write(ann, 0, all(1))
  expect device.write(ann, 1, all(2)) fails :would_wait

  expect device.step_reader(reader) == :done and device.bytes_read(reader) == all(0)
  device.write(ann, 1, all(2))
  expect all_contents(device) == [all(1), all(2), all(0)]
}

test "a write is refused while another writer is swapping its sector" {
  var device = formatted()
  device.begin_write(bo, 0, all(1))
  take_steps(edit device, bo, each(steps_to_commit..steps_in_a_write))
  expect device.write(ann, 0, all(2)) fails :would_wait
  expect device.write(bo, 1, all(2)) fails :busy
  device.write(ann, 1, all(3))

  expect run_writer(edit device, bo) == :done and owns_each_block_once(device)
  expect all_contents(device) == [all(1), all(3), all(0)]
}
