import random
import untearable { Device, Geometry, Part, Writer }
import ./helpers { after_each_cut }
import ./referee { Referee }

// What's left to begin: each writer's sectors, and the one reader's. They're taken from the end.
// Each group is its parts' writers and sectors, and can begin whenever its writers are free.
data Plan {
  writes: List<List<Int>>,
  reads: List<Int>,
  groups: List<List<(Int, Int)>> = [],
  cancels: Size = 0,
}

// Tries every order of the plan's steps, and every outcome of a power cut after each step. Orders
// that lead to the same state are followed once. Returns the number of states.
fn explore(plan: Plan) -> Size {
  geometry = Geometry { sector_size: 16, sectors: 2, writers: plan.writes.size }
  var seen = Set<(Referee, Plan)>(), to_visit = [(Referee(geometry, readers: 1), plan)].list()
  while to_visit.pop() is some((referee, left)) {
    for memory in after_each_cut(referee.device.memory) {
      var crashed = copy referee
      crashed.restart(memory)
    }

    for next in next_states(referee, left) + after_each_cancel(referee, left) {
      if seen.has(next) { continue }
      seen.add(next)
      to_visit.push(next)
    }
  }

  seen.size
}

fn next_states(referee: Referee, plan: Plan) -> List<(Referee, Plan)> {
  var states = List<(Referee, Plan)>(), is_anyone_waiting = false
  for writer in 0..plan.writes.size {
    var next = copy referee, left = copy plan
    if next.is_writing(writer) {
      if not next.step_writer(writer, 8) {
        is_anyone_waiting = true
        continue
      }
    } else {
      sector = left.writes[writer].pop() else continue
      next.begin_write(writer, sector, [u8(1 + 16 * writer + left.writes[writer].size); 16])
    }

    states.push((next, left))
  }

  for at, group in plan.groups {
    if group.any(((writer, _)) => referee.is_writing(writer)) { continue }
    var next = copy referee, left = copy plan
    _ = left.groups.remove(at)
    bytes = [u8(200 + left.groups.size); 16]
    next.begin_group(group.map(((writer, sector)) => Part {
      writer: Writer(writer),
      sector,
      bytes,
    }))

    states.push((next, left))
  }

  var next = copy referee, left = copy plan
  if next.is_reading(0) {
    next.step_reader(0, 8)
    states.push((next, left))
  } else if left.reads.pop() is some(sector) {
    next.begin_read(0, sector)
    states.push((next, left))
  }

  // There's no deadlock.
  expect not is_anyone_waiting or not states.is_empty()
  states
}

// These are kept apart from `next_states`, since a cancel mustn't be the only way out of a wait.
fn after_each_cancel(referee: Referee, plan: Plan) -> List<(Referee, Plan)> {
  var states = List<(Referee, Plan)>()
  for writer in 0..plan.writes.size {
    if plan.cancels == 0 or not referee.is_writing(writer) { continue }
    var next = copy referee
    next.cancel_write(writer)
    states.push((next, Plan { ..plan, cancels: plan.cancels - 1 }))
  }

  states
}

test "every order of two writers and a reader, with every power cut" {
  set_time_limit(120s)
  plan = Plan { writes: [[each(0, 1), 0], [each(0, 1), 0]], reads: [each(0, 1), 0] }
  expect explore(plan) > 5000
}

test "every order of three writers and a reader of one sector, with every power cut" {
  set_time_limit(120s)
  expect explore(Plan { writes: [[0], [0], [0]], reads: [0] }) > 5000
}

test "every order of two groups that cross, and a reader, with every power cut" {
  set_time_limit(120s)
  groups: List<List<(Int, Int)>> = [[(0, 0), (1, 1)], [(2, 1), (3, 0)]]
  expect explore(Plan { writes: [[], [], [], []], reads: [each(0, 1)], groups }) > 3000
}

test "every order of a group, single writes by its writers and another, and a reader" {
  set_time_limit(120s)
  writes: List<List<Int>> = each([[1], [], [0]], [[], [0], [1]])
  expect explore(Plan { writes, reads: [each(0, 1)], groups: [[(0, 0), (1, 1)]] }) > 3000
}

test "every order of two groups whose writers change places, and a reader" {
  set_time_limit(120s)
  sector = each(0, 1)
  groups: List<List<(Int, Int)>> = [[(0, 0), (1, 1)], [(1, sector), (0, 1 - sector)]]
  expect explore(Plan { writes: [[], []], reads: [1, 0], groups }) > 500
}

test "every order of a group, single writes and a reader, with a cancel at any point" {
  set_time_limit(120s)
  writes: List<List<Int>> = each([[1], [], [0]], [[], [0], [1]])
  expect explore(Plan { writes, reads: [1], groups: [[(0, 0), (1, 1)]], cancels: 1 }) > 10_000
}

test "every order of two groups whose writers change places, with either or both canceled" {
  set_time_limit(120s)
  groups: List<List<(Int, Int)>> = [[(0, 0), (1, 1)], [(1, 0), (0, 1)]]
  expect explore(Plan { writes: [[], []], reads: [0], groups, cancels: 2 }) > 1000
}

// Gives some of the free writers different sectors, in any order. `first` has to be free.
fn random_parts(referee: Referee, first: Int, bytes: [u8], edit rng: random.Rng) -> List<Part> {
  from bytes

  Geometry { sector_size, sectors, writers } = referee.device.geometry()
  var others = List.filled_by(writers, n => n).filter(n => n != first and not referee.is_writing(n))
  var places = List.filled_by(sectors, sector => sector)
  rng.shuffle(edit others)
  rng.shuffle(edit places)

  members = [first].list() + others
  List.filled_by(rng.between(1, min(members.size, sectors)), at => Part {
    writer: Writer(members[at]),
    sector: places[at],
    bytes: bytes[at * sector_size..(at + 1) * sector_size],
  })
}

test "a long random run, with cancels, cuts, crashes and cuts during recovery" (seed: u64) {
  var rng = random.new(seed)
  geometry = Geometry {
    sector_size: 8 * rng.between(2, 6),
    sectors: rng.between(1, 4),
    writers: rng.between(1, 4),
  }

  readers = rng.between(1, 3)
  (has_groups, has_cancels) = each((false, false), (true, false), (true, true))
  var referee = Referee(geometry, readers)
  for _ in 0..600 {
    sector = rng.below(geometry.sectors)
    max_bytes = rng.between(1, 32)
    writer = rng.below(geometry.writers)
    reader = rng.below(readers)
    referee.check_free_writers()
    match rng.below(100) {
      0..=5 if has_cancels => referee.cancel_write(writer)
      0..=69 if referee.is_writing(writer) => _ = referee.step_writer(writer, max_bytes)
      0..=69 if has_groups and rng.below(2) == 0 => {
        bytes = rng.bytes(geometry.sectors * geometry.sector_size)
        parts = random_parts(referee, writer, bytes, edit rng)
        if rng.below(4) == 0 { referee.write_group(parts) } else { referee.begin_group(parts) }
      }
      0..=9 => referee.write(writer, sector, rng.bytes(geometry.sector_size))
      10..=69 => referee.begin_write(writer, sector, rng.bytes(geometry.sector_size))
      70..=96 if referee.is_reading(reader) => referee.step_reader(reader, max_bytes)
      70..=96 => referee.begin_read(reader, sector)
      97 => referee.cancel_read(reader)
      98 => referee.restart(referee.device.memory)  // The program dies, but the power stays on.
      else => {
        var memory = copy referee.device.memory
        memory.cut_power(rng.next())
        memory.lose_power_after(rng.below(13))
        memory = Device.recover(memory).into_memory()
        memory.cut_power(rng.next())
        referee.restart(memory)
      }
    }
  }
}
