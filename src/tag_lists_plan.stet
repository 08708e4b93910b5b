// Works out which blocks of a tag's list to replace, and with what. It reads, but never writes.
part of tag_lists

// A block with fewer numbers than this is joined to the next when it's rewritten.
const sparse_size = ids_per_block / 4

pub data Change { id: FileId, has_tag: Bool }

// At most one change to each file, in order.
type Changes = List<Change> where every i in 1..it.size { it[i - 1].id < it[i].id }

// The blocks to take out of a list, and the contents of those to put in.
data Rewrite { dropped: List<Block>, added: List<Contents> }

spec fn any_has(added: [Contents], id: FileId) -> Bool {
  any ids in added { ids.has(id) }
}

spec fn are_in_order(added: [Contents]) -> Bool {
  every j in 0..added.size {
    every i in 0..j {
      every id in added[i] { is_below(id, added[j]) }
    }
  }
}

spec fn is_below(limit: Int, ids: [FileId]) -> Bool {
  every id in ids { limit < id }
}

spec fn is_clear_of(ids: [FileId], block: Block) -> Bool {
  (every id in ids { id < block.span.first }) or (every id in ids { block.span.last < id })
}

spec fn all_clear_of(added: [Contents], block: Block) -> Bool {
  every ids in added { is_clear_of(ids, block) }
}

fn plan(disk: Volume, blocks: Blocks, changes: Changes) -> Rewrite {
  // The blocks that are added and those that are left have just the files that should have the tag.
  claim every stored: Map<Block, Ids> {
    if succeeds and reads_agree(stored) {
      every id: FileId {
        (any_has(result.added, id)
            or (is_listed(stored, blocks, id) and not has_block_for(result.dropped, id)))
          == is_kept_or_added(changes, id, had_tag: is_listed(stored, blocks, id))
      }
    }
  }

  // No two of them overlap.
  claim if succeeds { are_in_order(result.added) }
  claim if succeeds {
    every block in blocks {
      result.dropped.has(block) or all_clear_of(result.added, block)
    }
  }

  claim if succeeds {
    every block in result.dropped { blocks.has(block) }
  }

  if blocks.is_empty() {
    return Rewrite { dropped: [], added: cut(merge([], changes), :full) }
  }

  // `run` has the new contents of a row of neighboring blocks.
  var dropped = List<Block>(), added = List<Contents>(), run = List<FileId>()
  for at, block in blocks {
    // All that's been worked out comes before this block, and `added` comes before `run`.
    invariant every each in dropped { blocks[..at].has(each) }
    invariant every id in run { id < start_of(blocks, at) }
    invariant every i in 1..run.size { run[i - 1] < run[i] }
    invariant are_in_order(added)
    invariant every id: FileId {
      if any_has(added, id) {
        at > 0 and id < blocks[at - 1].span.first and is_below(id, run)
      }
    }

    invariant every each in blocks[..at] { dropped.has(each) or is_below(each.span.last, run) }
    invariant every each in blocks[..at] { dropped.has(each) or all_clear_of(added, each) }

    // The first claim, for the numbers that belong in the blocks so far.
    invariant every stored: Map<Block, Ids> {
      if reads_agree(stored) {
        every id: FileId {
          if id < start_of(blocks, at) {
            (any_has(added, id)
                or run.has(id)
                or (is_listed(stored, blocks, id) and not has_block_for(dropped, id)))
              == is_kept_or_added(changes, id, is_listed(stored, blocks, id))
          }
        }
      }
    }

    if changes_in(blocks, at, changes).is_empty() and not (0 < run.size < sparse_size) {
      proof clear_of_later(added, block)
      prove is_clear_of(run, block)

      // allow(slow-guard): Each number is in just one run, so it is checked once.
      if not run.is_empty() { added = with_blocks(added, replace(edit run, []), :even) }
    } else {
      run.append(revised(disk, blocks, at, changes))
      dropped.push(block)
    }
  }

  // New files have the highest numbers, so only the last block needs room to spare.
  Rewrite { dropped, added: with_blocks(added, run, :full) }
}

proof fn clear_of_later(added: [Contents], block: Block) {
  require every id: FileId {
    if any_has(added, id) { id < block.span.first }
  }

  claim all_clear_of(added, block)

  prove every ids in added {
    every id in ids { any_has(added, id) }
  }
}

// Adds the blocks that a run is cut into.
fn with_blocks(take added: List<Contents>, run: Ids, fill: Fill) -> List<Contents> {
  proved require are_in_order(added)
  proved require every id: FileId {
    if any_has(added, id) { is_below(id, run) }
  }

  claim are_in_order(result)
  claim every id: FileId {
    any_has(result, id) == (any_has(old added, id) or run.has(id))
  }

  claim every block: Block {
    if all_clear_of(old added, block) and is_clear_of(run, block) { all_clear_of(result, block) }
  }

  pieces = cut(run, fill)
  prove every ids in pieces {
    every id in ids { any_has(pieces, id) and run.has(id) }
  }

  prove every ids in added {
    every id in ids { any_has(added, id) and is_below(id, run) }
  }

  added.append(pieces)
  added
}

fn changes_in(blocks: Blocks, at: Size, changes: Changes) -> [Change] {
  from changes
  require at < blocks.size
  claim every i in 1..result.size { result[i - 1].id < result[i].id }
  claim every change: Change {
    result.has(change)
      == (changes.has(change) and start_of(blocks, at) <= change.id < start_of(blocks, at + 1))
  }

  changes[count_before(blocks, at, changes)..count_before(blocks, at + 1, changes)]
}

// What a block holds once its changes are made. That may be nothing, or more than fits.
fn revised(disk: Volume, blocks: Blocks, at: Size, changes: Changes) -> Ids {
  require at < blocks.size
  claim if succeeds {
    every id in result { start_of(blocks, at) <= id < start_of(blocks, at + 1) }
  }

  claim every stored: Map<Block, Ids> {
    if succeeds and reads_agree(stored) {
      every id: FileId {
        if start_of(blocks, at) <= id < start_of(blocks, at + 1) {
          result.has(id) == is_kept_or_added(changes, id, is_listed(stored, blocks, id))
        }
      }
    }
  }

  merge(read_block(disk, blocks[at]), changes_in(blocks, at, changes))
}

// Whether a file has the tag once the changes are made, one after another.
spec fn has_tag_after(changes: [Change], id: FileId, had_tag: Bool) -> Bool {
  if changes.last_where(change => change.id == id) is some(last) { last.has_tag } else { had_tag }
}

// The same, for changes that are each to a different file.
spec fn is_kept_or_added(changes: [Change], id: FileId, had_tag: Bool) -> Bool {
  changes.has(Change { id, has_tag: true })
    or (had_tag and not changes.has(Change { id, has_tag: false }))
}

// The last change to each file.
fn latest_of(take changes: List<Change>) -> Changes {
  claim every id: FileId {
    every had_tag: Bool {
      is_kept_or_added(result, id, had_tag) == has_tag_after(old changes, id, had_tag)
    }
  }

  changes.sort_by_int(change => Int(change.id))
  prove every id: FileId {
    changes.last_where(change => change.id == id)
      == (old changes).last_where(change => change.id == id)
  }

  var latest = List<Change>()
  for at, change in changes {
    invariant every each: Change {
      latest.has(each) == any i in 0..at {
        changes[i] == each and (i + 1 == changes.size or changes[i + 1].id != each.id)
      }
    }

    if changes.get(at + 1)?.id != change.id { latest.push(change) }
  }

  latest
}

fn merge(ids: Ids, changes: Changes) -> Ids {
  claim every id: FileId { result.has(id) == is_kept_or_added(changes, id, ids.has(id)) }

  var merged = List<FileId>(), i = 0, j = 0
  while j < changes.size {
    invariant every id: FileId {
      (merged.has(id) or is_kept_or_added(changes[j..], id, ids[i..].has(id)))
        == is_kept_or_added(changes, id, ids.has(id))
    }

    invariant if merged.last() is some(id) {
      (i >= ids.size or id < ids[i]) and (j >= changes.size or id < changes[j].id)
    }

    change = changes[j]
    if i < ids.size and ids[i] < change.id {
      merged.push(ids[i])
      i += 1
    } else {
      if ids.get(i) == change.id { i += 1 }
      if change.has_tag { merged.push(change.id) }
      j += 1
    }
  }

  merged.extend(ids[i..])
  merged
}

type Fill = even | full

// Cuts a list into as few blocks as will hold it.
fn cut(ids: Ids, fill: Fill) -> List<Contents> {
  claim every id: FileId { any_has(result, id) == ids.has(id) }
  claim are_in_order(result)

  var pieces = List<Contents>(), at = 0
  while at < ids.size {
    // The pieces so far have just the numbers before `at`.
    invariant every id: FileId { any_has(pieces, id) == ids[..at].has(id) }
    invariant every piece in pieces {
      at > 0 and every id in piece { id <= ids[at - 1] }
    }

    left = ids.size - at
    size = match fill {
      :even => left / left.ceil_div(ids_per_block)
      :full => min(left, ids_per_block)
    }

    pieces.push(ids[at..at + size])
    at += size
  }

  pieces
}
