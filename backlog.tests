import random

// Changes reach a memory's backlog in batches, so its tests seldom add one to a run that has just
// been emptied.
test "a backlog agrees with a plain list" (seed: u64) {
  var rng = random.new(seed), backlog = Backlog(), plain = List<Change>()
  words = each(24, 200)
  for _ in 0..300 {
    at = 8 * rng.below(words)
    if rng.below(3) > 0 {
      change = Change { at, before: rng.next(), after: rng.next() }
      backlog.push(change)
      plain.push(change)
    } else {
      end = at + rng.between(1, if rng.below(10) == 0 { 8 * words } else { 24 })
      var moved = List<Change>()
      backlog.move_range(at, end, edit moved)
      expect moved == plain.filter(change => at <= change.at < end)
      plain.retain(change => not at <= change.at < end)
    }

    expect backlog.changes() == plain and backlog.size == plain.size
    expect backlog.runs.size <= 2 * plain.size
  }
}
