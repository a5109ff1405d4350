part of device

// Which groups are refused, and what the others start as.

// What's wrong with a part, given the ones before it.
spec fn fault_in(device: Modeled, parts: [Part], at: Int) -> Error? {
  require 0 <= at < parts.size

  part = parts[at]
  writer = Int(part.writer)
  if not has_writer(device, writer) { return :no_such_writer }
  if not has_sector(device, part.sector) { return :no_such_sector }
  if part.bytes.size != device.layout.geometry.sector_size { return :wrong_size }
  if not is_free(device.writers[writer]) { return :busy }
  if any i in 0..at { parts[i].writer == part.writer } { return :repeated_writer }
  if any i in 0..at { parts[i].sector == part.sector } { return :repeated_sector }
  none
}

spec fn is_faultless(device: Modeled, parts: [Part]) -> Bool {
  parts.size > 0 and every at in 0..parts.size { fault_in(device, parts, at) is none }
}

spec fn is_first_fault(device: Modeled, parts: [Part], error: Error) -> Bool {
  if parts.size == 0 { return error == :empty_group }
  any at in 0..parts.size {
    fault_in(device, parts, at) == error and every i in 0..at { fault_in(device, parts, i) is none }
  }
}

pub fn checking_a_group(device: Modeled, parts: [Part]) fails Error {
  proved require is_sound(device)
  claim never panics
  claim terminates
  claim succeeds == is_faultless(device, parts)
  claim if fails error { is_first_fault(device, parts, error) }

  device.check_group(parts)
}

// Whether the first `count` parts are a group at this stage, and nothing else has changed.
spec fn has_begun(start: Modeled, now: Modeled, parts: [Part], count: Int, stage: Stage) -> Bool {
  is_sound(now)
    and keeps_sectors(start, now, none)
    and 0 <= count <= parts.size
    and keeps_others(start, now, parts[..count])
    and every i in 0..count {
      w = Int(parts[i].writer)
      has_writer(now, w)
        and now.writers[w].stage == stage
        and now.writers[w].sector == parts[i].sector
        and now.writers[w].ready == 0
        and new_bytes(now, w) == parts[i].bytes
        and leader_of(now, w) == Int(parts[0].writer)
    }
}

// The real `begin_group` has all of the next function's claims, as `write` does in
// whole_writes.stet.
pub fn beginning_a_group(edit device: Modeled, parts: [Part]) {
  proved require is_sound(device)
  claim same as begin_group_on_the_model

  device.begin_group(parts)
}

pub fn begin_group_on_the_model(edit device: Modeled, parts: [Part]) fails Error {
  proved require is_sound(device)
  claim never panics
  claim terminates
  claim succeeds == is_faultless(old device, parts)
  claim if fails error {
    is_first_fault(old device, parts, error) and identical(device, old device)
  }

  claim if succeeds {
    has_begun(old device, device, parts, parts.size, :copy_bytes)
  }

  claim identical(device.memory, old device.memory)

  checking_a_group(device, parts)
  for at, part in parts {
    invariant has_begun(old device, device, parts, at, :copy_bytes)

    beginning_a_write(edit device, Int(part.writer), part.sector, part.bytes)
    joining(edit device, Int(parts[0].writer), Int(part.writer))
  }
}

spec fn is_alone(state: WriterState) -> Bool { state.leader is none and state.followers.is_empty() }

fn joining(edit device: Modeled, leader: Size, member: Size) {
  proved require is_sound(device), leader < device.writers.size, member < device.writers.size
  proved require is_preparing(device.writers[leader]), device.writers[leader].leader is none
  proved require is_alone(device.writers[member]),
    device.writers[member].stage is :copy_bytes | :note_swap
  proved require every w in 0..device.writers.size {
    w == member
      or leader_of(device, w) != leader
      or device.writers[w].sector != device.writers[member].sector
  }

  claim never panics
  claim is_sound(device), leader_of(device, member) == leader
  claim identical(device, Device { ..old device, writers: device.writers })
  claim device.writers.size == old device.writers.size and every w in 0..device.writers.size {
    (before, after) = ((old device).writers[w], device.writers[w])
    after == WriterState {
      ..before,
      leader: if w == member { after.leader } else { before.leader },
      followers: if w == leader { after.followers } else { before.followers },
    }
  }

  device.join(leader, member)
}

spec fn can_write_group_at_once(device: Modeled, parts: [Part]) -> Bool {
  is_faultless(device, parts) and every i in 0..parts.size {
    can_write_at_once(device, Int(parts[i].writer), parts[i].sector, parts[i].bytes)
  }
}

spec fn is_refusal(device: Modeled, parts: [Part], error: Error) -> Bool {
  if is_faultless(device, parts) {
    error == :would_wait
  } else {
    is_first_fault(device, parts, error)
  }
}

// `write_group` is this, and then the group's steps.
pub fn filling_spares(edit device: Modeled, parts: [Part]) fails Error {
  proved require is_sound(device)
  claim never panics
  claim terminates
  claim succeeds == can_write_group_at_once(old device, parts)
  claim if fails error {
    is_refusal(old device, parts, error) and identical(device, old device)
  }

  claim if succeeds { has_begun(old device, device, parts, parts.size, :note_swap) }

  // A cut in the middle finds a sound device, none of whose sectors has changed.
  claim before copying_to_a_spare(now, _, _, _) {
    is_sound(now) and keeps_sectors(old device, now, none)
  }

  checking_a_group(device, parts)
  if device.would_group_ever_wait(parts) { fail :would_wait }
  for at, part in parts {
    invariant has_begun(old device, device, parts, at, :note_swap)

    copying_to_a_spare(edit device, Int(part.writer), part.sector, part.bytes)
    joining(edit device, Int(parts[0].writer), Int(part.writer))
  }
}
