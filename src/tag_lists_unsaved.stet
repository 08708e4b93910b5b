// Makes changes to a list in memory, so that a batch can look at it between its lines without
// writing it each time. What's saved comes from `update`, and never from here.
part of tag_lists

// It costs nothing for the blocks that no change falls in. Of two changes to a file, the later one
// counts.
pub fn SkipTable.apply(edit self, disk: Volume, take changes: List<Change>) {
  claim @tag == old @tag
  claim every stored: Map<Block, Ids> {
    if succeeds and reads_agree(stored) {
      every id: FileId {
        is_listed(stored, @blocks, id)
          == has_tag_after(old changes, id, had_tag: is_listed(stored, old @blocks, id))
      }
    }
  }

  latest = latest_of(changes)
  var done = 0
  while done < latest.size { done += @change_one_block(disk, latest[done..]) }
}

// Makes the first change, and the others that fall in its block. Returns how many that was.
fn SkipTable.change_one_block(edit self, disk: Volume, changes: [Change]) -> Size {
  // Each block takes the numbers in the gap before it, and the last one takes any higher ones too.
  earlier = @blocks.first_items(max(@blocks.size - 1, 0))
  at = earlier.partition_point(block => block.span.last < changes[0].id)
  count = if earlier.get(at) is some(block) {
    changes.partition_point(change => change.id <= block.span.last)
  } else {
    changes.size
  }

  had: Ids = if @blocks.get(at) is some(block) { read_block(disk, block) } else { [] }
  ids = merge(had, copy changes[..count])
  @blocks.replace_range(at, min(at + 1, @blocks.size), cut(ids, :even).map(unsaved_block))
  @file_count += ids.size - had.size
  count
}

fn unsaved_block(ids: Contents) -> Block {
  Block { span: span_of(ids), extent: format.nothing, unsaved: ids }
}
