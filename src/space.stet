// Keeps track of which of a volume's blocks are free.
//
// The last commit may still refer to a block that's released, so it isn't handed out again until
// `after_commit`. That's what lets a change be abandoned at any point.

// The blocks from `start` up to, but not including, `end`.
pub data Run { start: Size, end: Size }

pub type Space {
  pub readonly free: List<Run>,
  pub readonly end: Size,  // Every block from here on is free too.
  pub readonly released: List<Run> = [],

  // For each size that's been asked for, how many of the first runs are too short for it. Runs only
  // shrink between commits, so no search has to pass over them again.
  too_short: Map<Size, Size> = Map(),
}
  claim are_apart(@free, @end)

spec fn are_apart(runs: [Run], end: Int) -> Bool {
  (every run in runs { run.start <= run.end <= end }) and every j in 0..runs.size {
    every i in 0..j { runs[i].end <= runs[j].start }
  }
}

pub spec fn covers(runs: [Run], block: Int) -> Bool {
  any run in runs { run.start <= block < run.end }
}

pub spec fn Space.is_free(self, block: Int) -> Bool { block >= @end or covers(@free, block) }

// Returns none unless the runs are in order, don't overlap, and come before `end`.
pub fn Space.of(take free: List<Run>, end: Size) -> Space? {
  claim (result is not none) == are_apart(free, end)
  claim if result is some(space) {
    space.free == free and space.end == end and space.released.is_empty()
  }

  var reached: Size = 0
  for run in free {
    if not (reached <= run.start <= run.end <= end) { return none }
    reached = run.end
  }

  Space { free, end }
}

// Takes `count` blocks in a row, from the first place that has them, and returns the first one.
pub fn Space.allocate(edit self, count: Size) -> Size {
  require @end + count <= 1 << 56

  // No block is handed out while it's in use, and none is lost.
  claim every block in result..result + count { (old self).is_free(block) and not @is_free(block) }
  claim every block: Int {
    result <= block < result + count or @is_free(block) == (old self).is_free(block)
  }

  claim @released == old @released
  claim result + count <= @end <= old @end + count

  var at = @too_short.get(count) else 0
  while at < @free.size and @free[at].end - @free[at].start < count { at += 1 }
  @too_short[count] = at

  if at < @free.size {
    start = @free[at].start
    @free[at].start += count
    return start
  }

  start = @end
  @end += count
  start
}

pub fn Space.release(edit self, run: Run) {
  claim @released == old @released + [run]
  claim every block: Int { @is_free(block) == (old self).is_free(block) }

  @released.push(run)
}

// The space once the released blocks are free too.
pub fn Space.after_commit(self) -> Space? {
  // No block that's in use is freed, and none that was free or released is lost.
  claim if result is some(after) {
    every block: Int {
      after.is_free(block) == (@is_free(block) or covers(@released, block))
    }
  }

  claim if result is some(after) { after.released.is_empty() and after.end <= @end }

  // It's refused exactly if a block would be freed twice, or is past the end.
  claim (result is not none) == can_be_freed(@free + @released, @end)

  joined = join(in_order(@free + @released))
  _ = try Space.of(joined, @end)
  if joined.last() is some(last) and last.end == @end {
    return Space.of(joined[..joined.size - 1], last.start)
  }

  Space.of(joined, @end)
}

spec fn share_a_block(a: Run, b: Run) -> Bool { max(a.start, b.start) < min(a.end, b.end) }

spec fn can_be_freed(runs: [Run], end: Int) -> Bool {
  (every run in runs { run.start >= run.end or run.end <= end }) and every j in 0..runs.size {
    every i in 0..j { not share_a_block(runs[i], runs[j]) }
  }
}

// Sorts the runs, and leaves out the empty ones.
fn in_order(runs: [Run]) -> List<Run> {
  claim every run in result { run.start < run.end }
  claim every block: Int { covers(result, block) == covers(runs, block) }
  claim every end: Size { can_be_freed(runs, end) == are_apart(result, end) }

  var sorted = runs.filter(run => run.start < run.end)
  sorted.sort_by_int(run => run.start)
  sorted
}

// Makes one run of those that follow each other with no gap.
fn join(runs: [Run]) -> List<Run> {
  proved require every run in runs { run.start < run.end }
  claim every block: Int { covers(result, block) == covers(runs, block) }
  claim every end: Size { are_apart(result, end) == are_apart(runs, end) }

  var joined = List<Run>()
  for at, run in runs {
    // The joined runs have the same blocks as the runs so far.
    invariant every block: Int { covers(joined, block) == covers(runs[..at], block) }
    invariant every each in joined { each.start < each.end }
    invariant every end: Size { are_apart(joined, end) == are_apart(runs[..at], end) }

    if edit joined.last() is some(last) and last.end == run.start {
      last.end = run.end
    } else {
      joined.push(run)
    }
  }

  joined
}
