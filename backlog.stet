// A simulated memory's changes that have gone unflushed for a while. They're indexed by line, so
// that a flush can find its own without looking at the others.

import ./memory { word_size }

// A line has a word for each bit of `Run.words`. It needn't match the lines of a device's layout.
const words_per_line = 8
const line_size = words_per_line * word_size

// A change to one word, which a power cut could still take back.
pub data Change { at: Int, before: u64, after: u64 }

// Changes that were made one after another, at rising addresses in one line.
type Run {
  line: Int,
  words: u8 = 0,  // This has a bit for each word that has a change here.
  before: [u64; words_per_line] = [0; words_per_line],
  after: [u64; words_per_line] = [0; words_per_line],
  next: Size? = none,  // The position of the next run in its chain, which is an older one.
}

// A hash table whose runs stay in the order that they were made, since a cut numbers the changes by
// that. So a run that's been emptied keeps its place until the table is rebuilt.
pub type Backlog {
  runs: List<Run> = [],
  chains: List<Size?> = [],  // The position of each chain's first run.
  empty_runs: Size = 0,
  pub readonly size: Size = 0,  // This counts changes.
}

pub fn Backlog.new() -> Backlog { Backlog {} }

// Adds a change that was made after all of those that it has.
pub fn Backlog.push(edit self, change: Change) {
  (line, word) = (change.at / line_size, change.at % line_size / word_size)
  if not (@runs.last() is some(last) and last.can_take(line, word)) {
    if @runs.size >= @chains.size { @rebuild() }
    @runs.push(Run { line })
    @link(@runs.size - 1)
  }

  edit run = @runs[@runs.size - 1]
  run.words |= bit(word)
  run.before[word] = change.before
  run.after[word] = change.after
  @size += 1
}

// Moves the changes that are in `start..end` to the end of a list, oldest first.
pub fn Backlog.move_range(edit self, start: Int, end: Int, edit into: List<Change>) {
  var found = List<Int>()
  first_line = start / line_size

  // Lines in a row go to the chains in turn, and a search finds all that its chain has in the whole
  // range. So after as many lines as there are chains, it would only find the same runs again.
  for line in first_line..min(end.ceil_div(line_size), first_line + @chains.size) {
    @search(line % @chains.size, start, end, edit found)
  }

  found.sort()
  for position in found {
    edit run = @runs[position]
    moved = run.words_in(start, end)
    run.list_changes(moved, edit into)
    run.words &= ~moved
    @size -= Int(moved.count_ones())
    if run.words == 0 { @empty_runs += 1 }
  }

  if 2 * @empty_runs > @runs.size { @rebuild() }
}

// All of its changes, oldest first.
pub fn Backlog.changes(self) -> List<Change> {
  var changes = List<Change>()
  for run in @runs { run.list_changes(run.words, edit changes) }
  changes
}

// Finds a chain's runs that have changes in `start..end`, and unlinks the empty ones on the way.
fn Backlog.search(edit self, chain: Int, start: Int, end: Int, edit found: List<Int>) {
  var previous: Size? = none, current = @chains[chain]
  while current is some(position) {
    current = @runs[position].next
    if @runs[position].words == 0 {
      if previous is some(kept) { @runs[kept].next = current } else { @chains[chain] = current }
      continue
    }

    if @runs[position].words_in(start, end) != 0 { found.push(position) }
    previous = position
  }
}

fn Backlog.link(edit self, position: Size) {
  edit run = @runs[position]
  run.next = replace(edit @chains[run.line % @chains.size], some(position))
}

// Drops the empty runs, and makes two chains for each of the others. The number of chains is odd,
// so that blocks that are a power of two apart are spread over all of them.
fn Backlog.rebuild(edit self) {
  @runs.retain(run => run.words != 0)
  @empty_runs = 0
  @chains = List.filled(2 * @runs.size + 1, none)
  for position in 0..@runs.size { @link(position) }
}

// A run lists its changes by address, so the newest has to be above all of the others. That's so if
// its bit alone is more than all of theirs. An empty run takes none, since it has been counted in
// `empty_runs`, and may have been unlinked.
fn Run.can_take(self, line: Int, word: Int) -> Bool {
  @line == line and @words != 0 and @words < bit(word)
}

fn Run.word_at(self, word: Int) -> Int { @line * line_size + word * word_size }

// Those of its words that begin in `start..end`.
fn Run.words_in(self, start: Int, end: Int) -> u8 { @words_before(end) & ~@words_before(start) }

fn Run.words_before(self, at: Int) -> u8 {
  count = (at - @word_at(0)).clamp(0, line_size).ceil_div(word_size)
  @words & u8((1 << count) - 1)
}

fn Run.list_changes(self, words: u8, edit into: List<Change>) {
  for word in 0..words_per_line {
    if (words & bit(word)) == 0 { continue }
    into.push(Change { at: @word_at(word), before: @before[word], after: @after[word] })
  }
}

fn bit(word: Int) -> u8 { u8(1) << word }
