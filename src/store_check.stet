// Reads a whole volume, and checks that its parts agree.
part of store

pub data Totals { files: Int, tags: Int, blocks: Int, free_blocks: Int, has_damaged_header: Bool }

pub fn Store.check(edit self) -> Totals {
  for tag in @pending.keys() { @save_and_close_list(tag) }

  var owned = [volume.header_blocks, @disk.header.free_list.blocks()].list()
  @index.each_extent(@disk, extent => owned.push(extent.blocks()))

  var name_keys = List<List<u8>>(), lists = Map<Name, List<FileId>>()
  @each_record(record => {
    file = record.file
    if file.id > @last_id { fail too_high(file.id) }

    _ = @contents(record) catch Damaged(damage) {
      fail Damaged { problem: "in {file.name}~{file.id}, {damage.problem}" }
    }

    owned.push(record.contents.blocks())
    name_keys.push(name_key(file.name, file.id))
    for tag in file.tags { lists.get_or_insert(tag, []).push(file.id) }
  })

  files = name_keys.size
  @check_names(name_keys)
  owned.append(tag_lists.check(@index, @disk, lists))

  free = @disk.space.free + @disk.space.released
  check_owners(owned + free, @disk.space.end)
  Totals {
    files,
    tags: lists.size,
    blocks: @disk.space.end,
    free_blocks: Size.of(free.sum(run => i128(run.end - run.start)))
      else panic("runs with one owner fit in the volume"),
    has_damaged_header: @disk.found_damaged_copy,
  }
}

fn Store.check_names(self, take expected: List<List<u8>>) {
  expected.sort()
  var stored = List<List<u8>>()
  @index.each_with_prefix(@disk, "n", (rest, _) => stored.push(concat(["n", rest])))
  if stored != expected {
    fail Damaged { problem: "the index of names doesn't match the files" }
  }
}

// The runs have to cover the volume, with no gap or overlap.
fn check_owners(take runs: List<Run>, end: Size) {
  runs.retain(run => run.start < run.end)
  runs.sort_by_int(run => run.start)
  runs.push(Run { start: end, end })

  var reached: Size = 0
  for run in runs {
    if run.start < reached { fail Damaged { problem: "block {run.start} has two owners" } }
    if run.start > reached { fail Damaged { problem: "block {reached} has no owner" } }
    reached = run.end
  }
}
