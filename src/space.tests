fn run(start: Size, end: Size) -> Run { Run { start, end } }

test "the first gap that's long enough is used, or else the end" {
  var space = try Space.of([run(1, 2), run(4, 7)], 10)
  expect space.allocate(2) == 4
  expect space.allocate(2) == 10
  expect space.allocate(1) == 1
  expect space.allocate(1) == 6
  expect space.end == 12
}

test "released blocks wait for the commit, and then join their neighbors" {
  var space = try Space.of([run(1, 2)], 10)
  space.release(run(2, 4))
  space.release(run(8, 10))
  expect space.after_commit()?.free == [run(1, 4)]
  expect space.after_commit()?.end == 8
  expect space.allocate(2) == 10
}

test "releasing a free block is noticed" {
  var space = try Space.of([run(1, 4)], 10)
  space.release(run(3, 5))
  expect space.after_commit() is none
}

test "releasing a block twice, or one past the end, is noticed" {
  var space = try Space.of([], 10)
  space.release(run(3, 5))
  space.release(each(run(3, 5), run(4, 6), run(9, 11)))
  expect space.after_commit() is none
}

type Count = Int where 1 <= it <= 4
type Step = allocate(Count) | release(u8) | commit

test "each block is free or has one owner" (steps: List<Step>) {
  var space = try Space.of([], 0), owned = List<Run>()
  for step in steps {
    match step {
      :allocate(count) => {
        start = space.allocate(count)
        owned.push(run(start, start + count))
      }
      :release(pick) => if not owned.is_empty() {
        space.release(owned.remove(Int(pick) % owned.size))
      }
      :commit => space = space.after_commit() else panic("a block was released twice")
    }

    runs = owned + space.released + space.free
    expect runs.sum(each => each.end - each.start) == space.end
    for block in 0..space.end {
      expect runs.count(each => each.start <= block < each.end) == 1
    }
  }
}
