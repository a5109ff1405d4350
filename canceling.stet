part of device

// Cancels a writer's write, or its whole group, and says whether it did. It never waits. If it says
// yes, no power cut can bring the write back, and its writers are free. Each one's steps then fail
// with `canceled` until it begins another write.
//
// It says no, and changes nothing, if no write is under way or its sectors already read as new.
pub fn Device.cancel_write(edit self, writer: Writer) -> Bool fails Error {
  leader = @find_leader(writer)
  if @writers[leader].is_free() { return false }

  // Once it has flipped, a reader may have been shown it, so it mustn't be lost.
  if @writers[leader].stage == :save_flip { return false }

  // The leader goes first, since its one word drops the whole group. If a follower did, a cut could
  // leave the group committed without that part.
  @roll_back(leader)
  for at in 1..@group_size(leader) { @roll_back(@member(leader, at)) }
  @give_up(leader, :canceled)
  true
}

// Leaves a writer that hasn't flipped with no commit in its log, and with nothing unsaved.
fn Device.roll_back(edit self, number: Size) {
  state = @writers[number]

  // This comes first, so that no word of the log is ever stored twice without being saved.
  @memory.flush(@layout.block_at(state.spare), @layout.geometry.sector_size)
  save(edit @memory, log_sector_at(number), log_size)

  if state.is_swapping() {
    @memory.store(log_spare_at(number), u64(state.spare))
    save(edit @memory, log_spare_at(number), word_size)
  }
}
