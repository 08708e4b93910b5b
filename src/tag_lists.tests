import random
import system { FakeDisk }

with Fs, Disk, FileInfo, FileControl = FakeDisk.new()

data Fixture { index: Tree, disk: Volume }

fn fixture() -> Fixture {
  volume.create("v")
  Fixture { index: Tree(format.nothing, max_node_size: 4), disk: volume.open("v", :changing) }
}

fn Fixture.add(edit self, tag: Name, ids: [Int]) {
  update(edit @index, edit @disk, tag, ids.map(id => Change { id: u32(id), has_tag: true }))
}

fn Fixture.find(self, tags: [Name], left_out: [Name] = []) -> Intersection {
  needed = tags.map(tag => skip_table(@index, @disk, tag))
  unwanted = left_out.map(tag => skip_table(@index, @disk, tag))
  subtract(@disk, intersect(@disk, borrowed(needed)), borrowed(unwanted))
}

fn borrowed(tables: [SkipTable]) -> List<read SkipTable> {
  var list = List<read SkipTable>()
  for table in tables { list.push(table) }
  list
}

fn Fixture.block_sizes(self, tag: Name) -> List<Int> {
  skip_table(@index, @disk, tag).blocks.map(block => block.extent.size / 4)
}

fn numbers(from: Int, count: Size, step: Int = 1) -> List<Int> {
  List.filled_by(count, i => from + i * step)
}

fn reads(found: Intersection) -> List<Text> {
  found.efforts.map(effort => "{effort.step.text()} {effort.blocks_read}/{effort.block_count}")
}

test "a rare tag skips most of a common one" {
  var lists = fixture()
  lists.add("common", numbers(0, 1280))
  lists.add("rare", [127, 128, 1000])
  expect lists.find(["common", "rare"]).ids == [127, 128, 1000]

  // Only the entries of the skip table are needed to pass over a block.
  for at, block in skip_table(lists.index, lists.disk, "common").blocks {
    if at is not 0 | 1 | 7 {
      var value = List<u8>()
      value.put_le32(block.span.first)
      format.put_extent(edit value, format.Extent { ..block.extent, checksum: 0 })
      lists.index.put(edit lists.disk, block_key("common", block), value)
    }
  }

  expect reads(lists.find(["common", "rare"])) == ["rare 1/1", "common 3/10"]
  expect lists.find(["common"]) fails format.Damaged { .. }
}

test "the shortest list is skipped too, where the others have no block in common" {
  var lists = fixture()
  lists.add("short", [10, 900])
  lists.add("low", numbers(0, 200))
  lists.add("high", numbers(800, 300))
  expect reads(lists.find(["low", "high", "short"])) == ["short 0/1", "low 0/2", "high 0/3"]
}

test "a block is read only if one number is in range for all the lists at once" {
  var lists = fixture()
  lists.add("short", [0, 5000])
  lists.add("a", numbers(100, 128) + numbers(500, 128) + numbers(900, 128))
  lists.add("b", numbers(300, 128) + numbers(700, 128) + numbers(1100, 129))
  expect reads(lists.find(["a", "b", "short"])) == ["short 0/1", "a 0/3", "b 0/4"]

  // The ranges now meet at 1027, but 0 and 5000 are each outside one of them.
  lists.add("a", [5000])
  lists.add("b", [0, 1027])
  expect reads(lists.find(["a", "b", "short"])).first_items(2) == ["short 1/1", "a 0/4"]
}

test "a left-out list is read only where a file is still left" {
  var lists = fixture()
  lists.add("common", numbers(0, 1280))
  lists.add("rare", [127, 128, 1000, 2000])
  lists.add("one", [1000])
  expect lists.find(["rare"], left_out: ["common"]).ids == [2000]
  expect reads(lists.find(["rare"], left_out: ["common"])) == ["rare 1/1", "-common 3/10"]
  expect reads(lists.find(["rare"], left_out: ["common", "one"]))
    == ["rare 1/1", "-one 1/1", "-common 2/10"]
  expect reads(lists.find(["one"], left_out: ["common", "rare"]))
    == ["one 1/1", "-rare 1/1", "-common 0/10"]
}

test "blocks are split evenly, and a sparse one joins the next" {
  var lists = fixture()
  lists.add("a", numbers(0, 300, step: 2))
  expect lists.block_sizes("a") == [128, 128, 44]
  lists.add("a", [1])
  expect lists.block_sizes("a") == [64, 65, 128, 44]

  removals = numbers(0, 50, step: 2).map(id => Change { id: u32(id), has_tag: false })
  update(edit lists.index, edit lists.disk, "a", removals)
  expect lists.block_sizes("a") == [79, 128, 44]
}

test "the lowest and highest numbers are kept, and the later of two changes counts" {
  highest = Int(FileId.max_value())
  var lists = fixture()
  lists.add("a", numbers(highest - 199, 200))
  changes = [(highest, false), (0, false), (highest, true), (0, true), (7, true), (7, false)]
  update(edit lists.index, edit lists.disk, "a", changes.map(((id, has_tag)) => Change {
    id: u32(id),
    has_tag,
  }))

  expect lists.find(["a"]).ids.map(id => Int(id)) == [0] + numbers(highest - 199, 200)
}

test "a tag isn't confused with a longer one" {
  var lists = fixture()
  lists.add("ab", [1])
  expect skip_table(lists.index, lists.disk, "ab").file_count > 0
  expect skip_table(lists.index, lists.disk, "a").blocks.is_empty()
  expect lists.find(["a"]).ids.is_empty()
}

test "lists agree with plain sets, through changes that come in clumps" (seed: u64) {
  tags: List<Name> = ["a", "b", "c"]
  var lists = fixture(), rng = random.new(seed), model = Set<(Int, Int)>()
  for _ in 0..20 {
    which = rng.below(3)
    var changes = List<Change>()
    for _ in 0..1 + rng.below(3) {
      has_tag = rng.below(3) > 0
      for id in numbers(rng.below(600), rng.below(200), step: 1 + rng.below(2)) {
        changes.push(Change { id: u32(id), has_tag })
        if has_tag { model.add((which, id)) } else { _ = model.swap_remove((which, id)) }
      }
    }

    update(edit lists.index, edit lists.disk, tags[which], changes)
    chosen = [which] + [0, 1, 2].filter(other => other != which and rng.below(2) == 0)
    expected = numbers(0, 1000).filter(id => chosen.all(tag => model.has((tag, id))))
    expect lists.find(chosen.map(tag => tags[tag])).ids.map(id => Int(id)) == expected

    others = [0, 1, 2].filter(other => not chosen.has(other))
    remaining = lists.find(chosen.map(tag => tags[tag]), left_out: others.map(tag => tags[tag]))
    expect remaining.ids.map(id => Int(id))
      == expected.filter(id => not others.any(tag => model.has((tag, id))))
  }
}

test "a list that's changed in memory agrees with a plain set" (seed: u64) {
  var lists = fixture(), rng = random.new(seed)
  var model = Set.of(numbers(rng.below(300), rng.below(500), step: 1 + rng.below(2)))
  lists.add("a", model.keys())
  var table = skip_table(lists.index, lists.disk, "a")
  for _ in 0..20 {
    var changes = List<Change>()
    for _ in 0..1 + rng.below(3) {
      has_tag = rng.below(2) == 0
      for id in numbers(rng.below(900), [1, 2, 50, 400][rng.below(4)], step: 1 + rng.below(2)) {
        changes.push(Change { id: u32(id), has_tag })
        if has_tag { model.add(id) } else { _ = model.swap_remove(id) }
      }
    }

    table.apply(lists.disk, changes)
    expect read_blocks(lists.disk, table.blocks).map(id => Int(id)) == model.keys().sorted()
    expect table.file_count == model.size
  }
}

// Adds a block to the list of "a", with a right checksum but whatever span and contents it's given.
fn Fixture.forge(edit self, first: u32, last: [u8], contents: [u8]) {
  var value = List<u8>()
  value.put_le32(first)
  format.put_extent(edit value, @disk.write(contents))
  @index.put(edit @disk, concat([key_prefix("a"), last]), value)
}

fn packed(ids: [u32]) -> List<u8> { ids.flat_map(id => id.le_bytes().list()) }

table Forgery    | problem: Str {
  short_key      | "a skip table is malformed"
  long_key       | "a skip table is malformed"
  short_entry    | "a skip table is malformed"
  backward_span  | "a skip table is malformed"
  spans_overlap  | "the list of a is malformed"
  long_block     | "a skip table is malformed"
  empty_block    | "a list block is malformed"
  partial_number | "a list block is malformed"
  wrong_first    | "a list block is malformed"
  wrong_last     | "a list block is malformed"
  out_of_order   | "a list block is malformed"
  repeated       | "a list block is malformed"
}

test "a malformed list is reported, whether it's being read or changed" {
  var lists = fixture()
  forgery = each(Forgery.all)
  match forgery {
    :short_key => lists.forge(1, [0, 0, 9], packed([1, 9]))
    :long_key => lists.forge(1, [0, 0, 0, 9, 0], packed([1, 9]))
    :short_entry => lists.index.put(edit lists.disk, concat([key_prefix("a"), [0, 0, 0, 9]]), [1])
    :backward_span => lists.forge(10, [0, 0, 0, 9], packed([10, 9]))
    :spans_overlap => {
      lists.forge(5, [0, 0, 0, 6], packed([5, 6]))
      lists.forge(1, [0, 0, 0, 9], packed([1, 9]))
    }
    :long_block => lists.forge(1, [0, 0, 0, 129], packed(numbers(1, 129).map(id => u32(id))))
    :empty_block => lists.forge(1, [0, 0, 0, 9], [])
    :partial_number => lists.forge(1, [0, 0, 0, 9], concat([packed([1]), [0], packed([9])]))
    :wrong_first => lists.forge(1, [0, 0, 0, 9], packed([2, 9]))
    :wrong_last => lists.forge(1, [0, 0, 0, 9], packed([1, 8]))
    :out_of_order => lists.forge(1, [0, 0, 0, 9], packed([1, 12, 9]))
    :repeated => lists.forge(1, [0, 0, 0, 9], packed([1, 1, 9]))
  }

  if each(false, true) {
    expect lists.find(["a"]) fails Damaged { problem: forgery.problem }
  } else {
    expect lists.add("a", [5]) fails Damaged { problem: forgery.problem }
  }
}
