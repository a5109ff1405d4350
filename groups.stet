part of device

// A group is several writers' writes, whose moves are put in an order that makes them one. The
// followers commit first, but that only counts once their leader has. So the leader's one word
// commits them all, and it's saved before any flip.

// What a group writes to one sector. Each part needs a writer of its own, for that writer's spare.
pub data Part { writer: Writer, sector: Int, bytes: [u8] }

// Writes several sectors as one, in one call. When it returns, the group will outlast any power
// cut. It can only fail with `would_wait` if someone else is partway through their steps.
pub fn Device.write_group(edit self, parts: [Part]) fails Error {
  @fill_spares(parts)
  loop {
    match @step_group(Int(parts[0].writer), line_size) {
      :working => {}
      :waiting => panic("nobody was in the way, and nobody else has moved")
      :done => return
    }
  }
}

// Begins a group that won't have to wait, and copies all of its bytes.
fn Device.fill_spares(edit self, parts: [Part]) fails Error {
  @check_group(parts)
  if @would_group_ever_wait(parts) { fail :would_wait }
  for part in parts {
    @copy_to_spare(part.writer, part.sector, part.bytes)
    @join(Int(parts[0].writer), Int(part.writer))
  }
}

// Starts writing several sectors as one, which `step_writer` carries out for any of the group's
// writers. The device keeps its own copy of the bytes.
pub fn Device.begin_group(edit self, parts: [Part]) fails Error {
  @check_group(parts)
  for part in parts {
    @begin_write(part.writer, part.sector, part.bytes)
    @join(Int(parts[0].writer), Int(part.writer))
  }
}

fn Device.check_group(self, parts: [Part]) fails Error {
  if parts.is_empty() { fail :empty_group }
  for at, part in parts {
    @check_write(part.writer, part.sector, part.bytes)
    if parts[..at].any(earlier => earlier.writer == part.writer) { fail :repeated_writer }
    if parts[..at].any(earlier => earlier.sector == part.sector) { fail :repeated_sector }
  }
}

fn Device.step_group(edit self, leader: Size, max_bytes: StepSize) -> Progress fails Error {
  // Up to the commit, one writer moves at a time, and the leader goes last.
  if @writers[leader].followers.get(@writers[leader].ready) is some(follower) {
    if @writers[follower].stage == :save_block { @writers[leader].ready += 1 }
    return @advance(follower, max_bytes)
  }

  match @writers[leader].stage {
    :commit => {
      if @must_wait_to_commit_group(leader) { return :waiting }
      @check_entries(leader) catch e {
        @give_up(leader, :failed)
        fail e
      }

      @advance_followers(leader)  // They store their commits,
      @advance_followers(leader)  // and save them.
    }
    :flip => @advance_followers(leader)
    :save_flip => {
      @advance_followers(leader)
      @disband(leader)
    }
    else => {}  // The leader moves alone.
  }

  @advance(leader, max_bytes)
}

// A group looks for damage before any of it commits, so that it can be given up whole.
fn Device.check_entries(self, leader: Size) fails Error {
  for at in 0..@group_size(leader) {
    _ = load_entry(@memory, @layout, @writers[@member(leader, at)].sector)
  }
}

// None of them will wait, since the group has its sectors, and they're all different.
fn Device.advance_followers(edit self, leader: Size) fails Error {
  for at in 1..@group_size(leader) { _ = @advance(@member(leader, at), line_size) }
}

// Frees a write's writers, none of whom may have a commit in its log.
fn Device.give_up(edit self, leader: Size, failure: Failure) {
  for at in 0..@group_size(leader) {
    member = @member(leader, at)
    @writers[member].stage = failure
    @writers[member].leader = none
  }

  @disband(leader)
}

fn Device.join(edit self, leader: Size, member: Size) {
  if member == leader { return }
  @writers[member].leader = leader
  @writers[leader].followers.push(member)
}

fn Device.disband(edit self, leader: Size) {
  @writers[leader].followers.clear()
  @writers[leader].ready = 0
}

// A single write counts as a group of one, whose writer is its leader.
fn Device.find_leader(self, writer: Writer) -> Size fails Error {
  number = @check_writer(writer)
  @writers[number].leader else number
}

fn Device.group_size(self, leader: Size) -> Int { 1 + @writers[leader].followers.size }

// The writer at a position in a group. The leader is at 0, and its followers come after it.
fn Device.member(self, leader: Size, at: Int) -> Size {
  if at == 0 { leader } else { @writers[leader].followers[at - 1] }
}
