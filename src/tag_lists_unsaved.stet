// Makes changes to a list in memory, so that a batch can look at it between its lines without
// writing it each time. What's saved comes from `update`, and never from here.
part of tag_lists

// It costs nothing for the blocks that no change falls in. Of two changes to a file, the later one
// counts.
pub fn SkipTable.apply(edit self, disk: Volume, take changes: List<Change>) {
  claim @tag == old @tag
  claim every stored: Map<Block, Ids> {
    if succeeds and reads_agree(stored) {
      every id: FileId {
        is_listed(stored, @blocks, id)
          == has_tag_after(old changes, id, had_tag: is_listed(stored, old @blocks, id))
      }
    }
  }

  latest = latest_of(changes)
  var done = 0
  while done < latest.size {
    invariant every stored: Map<Block, Ids> {
      if reads_agree(stored) {
        every id: FileId {
          is_listed(stored, @blocks, id)
            == is_kept_or_added(latest[..done], id, is_listed(stored, old @blocks, id))
        }
      }
    }

    at = @place_of(latest[done].id)
    end = count_before(@blocks, at + 1, latest)
    @change_block(disk, at, copy latest[done..end])
    done = end
  }
}

// Makes changes that belong in one block. An empty list is given its first.
fn SkipTable.change_block(edit self, disk: Volume, at: Size, changes: Changes) {
  proved require at < @blocks.size or (at == 0 and @blocks.is_empty())
  proved require every change in changes { is_between(@blocks, at, change.id) }
  claim @tag == old @tag
  claim every stored: Map<Block, Ids> {
    if succeeds and reads_agree(stored) {
      every id: FileId {
        is_listed(stored, @blocks, id)
          == is_kept_or_added(changes, id, is_listed(stored, old @blocks, id))
      }
    }
  }

  end = min(at + 1, @blocks.size)
  had: Ids = if at < end { read_block(disk, @blocks[at]) } else { [] }
  added = unsaved_blocks(merge(had, changes))
  @file_count -= file_count_of(@blocks[at..end])
  @file_count += file_count_of(added)

  // The changes are to the middle of the list, and leave the rest as it was.
  prove every change in changes {
    not has_block_for(@blocks[..at], change.id) and not has_block_for(@blocks[end..], change.id)
  }

  prove every stored: Map<Block, Ids> {
    if reads_agree(stored) {
      every id: FileId { had.has(id) == is_listed(stored, @blocks[at..end], id) }
    }
  }

  proof lists_in_parts(@blocks[..at], @blocks[at..end], @blocks[end..])
  proof lists_in_parts(@blocks[..at], added, @blocks[end..])
  @blocks.replace_range(at, end, added)
}

proof fn lists_in_parts(earlier: [Block], middle: [Block], later: [Block]) {
  claim every stored: Map<Block, Ids> {
    every id: FileId {
      is_listed(stored, earlier + middle + later, id)
        == (is_listed(stored, earlier, id)
          or is_listed(stored, middle, id)
          or is_listed(stored, later, id))
    }
  }
}

// Whether the number is clear of the blocks on each side of this one.
spec fn is_between(blocks: [Block], at: Size, id: FileId) -> Bool {
  (at == 0 or blocks[at - 1].span.last < id)
    and (at + 1 >= blocks.size or id < blocks[at + 1].span.first)
}

fn unsaved_blocks(ids: Ids) -> List<Block> {
  claim every i in 1..result.size { result[i - 1].span.last < result[i].span.first }
  claim every block in result { ids.has(block.span.first) and ids.has(block.span.last) }
  claim every stored: Map<Block, Ids> {
    every id: FileId { is_listed(stored, result, id) == ids.has(id) }
  }

  cut(ids, :even).map(unsaved_block)
}

fn unsaved_block(ids: Contents) -> Block {
  Block { span: span_of(ids), extent: format.nothing, unsaved: ids }
}
