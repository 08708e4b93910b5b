// Keeps track of which of a volume's blocks are free.
//
// The last commit may still refer to a block that's released, so it isn't handed out again until
// `after_commit`. That's what lets a change be abandoned at any point.

// The blocks from `start` up to, but not including, `end`.
pub data Run { start: Size, end: Size }

pub type Space {
  pub readonly free: List<Run>,
  pub readonly end: Size,  // Every block from here on is free too.
  pub readonly released: List<Run> = [],

  // For each size that's been asked for, how many of the first runs are too short for it. Runs only
  // shrink between commits, so no search has to pass over them again.
  too_short: Map<Size, Size> = Map(),
}
  claim are_apart(@free, @end)

spec fn are_apart(runs: [Run], end: Int) -> Bool {
  (every run in runs { run.start <= run.end <= end }) and every j in 0..runs.size {
    every i in 0..j { runs[i].end <= runs[j].start }
  }
}

pub spec fn Space.is_free(self, block: Int) -> Bool {
  block >= @end or any run in @free { run.start <= block < run.end }
}

// Returns none unless the runs are in order, don't overlap, and come before `end`.
pub fn Space.of(take free: List<Run>, end: Size) -> Space? {
  claim (result is not none) == are_apart(free, end)

  var reached: Size = 0
  for run in free {
    if not (reached <= run.start <= run.end <= end) { return none }
    reached = run.end
  }

  Space { free, end }
}

// Takes `count` blocks in a row, from the first place that has them, and returns the first one.
pub fn Space.allocate(edit self, count: Size) -> Size {
  // No block is handed out while it's in use, and none is lost.
  claim every block in result..result + count { (old self).is_free(block) and not @is_free(block) }
  claim every block: Int {
    result <= block < result + count or @is_free(block) == (old self).is_free(block)
  }

  var at = @too_short.get(count) else 0
  while at < @free.size and @free[at].end - @free[at].start < count { at += 1 }
  @too_short[count] = at

  if at < @free.size {
    start = @free[at].start
    @free[at].start += count
    return start
  }

  start = @end
  @end += count
  start
}

pub fn Space.release(edit self, run: Run) {
  claim @released == old @released + [run]
  claim every block: Int { @is_free(block) == (old self).is_free(block) }

  @released.push(run)
}

// The space once the released blocks are free too. Returns none if one of them was free already.
pub fn Space.after_commit(self) -> Space? {
  var runs = (@free + @released).filter(run => run.start < run.end)
  runs.sort_by_int(run => run.start)

  var joined = List<Run>()
  for run in runs {
    if edit joined.last() is some(last) and last.end == run.start {
      last.end = run.end
    } else {
      joined.push(run)
    }
  }

  _ = try Space.of(joined, @end)
  if joined.last() is some(last) and last.end == @end {
    return Space.of(joined[..joined.size - 1], last.start)
  }

  Space.of(joined, @end)
}
