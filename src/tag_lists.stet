// For each tag, the sorted list of the files that have it.
//
// A list is cut into blocks of up to 128 file numbers, of four bytes each, so each fills at most
// one block of the volume. The tree has an entry for each block, and a tag's entries are its skip
// table:
//
//   't', tag, 0, last number  =>  first number, extent
part tag_lists_plan, tag_lists_unsaved

import ./format { Damaged, block_size }
import ./names { FileId, Name, Step }
import ./skipping { Block, Blocks, Contents, Ids, Span, holds, ids_per_block }
import ./space { Run }
import ./tree { Tree }
import ./volume { Volume }

// How much of one tag's list an intersection had to read.
pub data Effort { step: Step, file_count: Int, block_count: Int, blocks_read: Int }

pub data Intersection { ids: Ids, efforts: List<Effort> }

pub type SkipTable {
  pub readonly tag: Name,
  pub readonly blocks: List<Block>,
  pub readonly file_count: Int,
}
  claim every i in 1..@blocks.size { @blocks[i - 1].span.last < @blocks[i].span.first }
  claim @file_count == file_count_of(@blocks)

fn file_count_of(blocks: [Block]) -> Int {
  claim 0 <= result <= blocks.size * ids_per_block

  blocks.sum(block => block.file_count())
}

fn SkipTable.effort(self, blocks_read: Int, is_left_out: Bool = false) -> Effort {
  Effort {
    step: Step { tag: @tag, is_left_out },
    file_count: @file_count,
    block_count: @blocks.size,
    blocks_read,
  }
}

// The first block that doesn't end before the number.
fn SkipTable.block_from(self, id: FileId) -> read Block? {
  claim match result {
    none => every other in @blocks { other.span.last < id }
    some(block) => @blocks.has(block) and id <= block.span.last and every other in @blocks {
      other == block
        or other.span.last < min(id, block.span.first)
        or block.span.last < other.span.first
    }
  }

  @blocks.get(@blocks.partition_point(block => block.span.last < id))
}

// The blocks that could have one of the numbers. It doesn't pass over the others, so a long list
// costs a small folder little.
fn SkipTable.blocks_for(self, ids: Ids) -> Blocks {
  claim every block: Block {
    result.has(block) == (@blocks.has(block) and any id in ids { holds(block.span, id) })
  }

  var wanted = List<Block>(), at = 0
  while at < ids.size {
    invariant every i in 1..wanted.size { wanted[i - 1].span.last < wanted[i].span.first }
    invariant every block in wanted { at >= ids.size or block.span.last < ids[at] }
    invariant every block: Block {
      wanted.has(block) == (@blocks.has(block) and any id in ids[..at] { holds(block.span, id) })
    }

    block = @block_from(ids[at]) else break
    if skipping.may_hold_any(block.span, ids) { wanted.push(block) }
    at = ids.partition_point(id => id <= block.span.last)
  }

  wanted
}

// The lowest number that belongs in a block, whether the list is changed in memory or saved. Each
// takes the numbers in the gap before it, and the last one takes any higher ones too.
fn start_of(blocks: [Block], at: Int) -> Int {
  if at <= 0 { 0 } else if at < blocks.size { Int(blocks[at - 1].span.last) + 1 } else { 1 << 32 }
}

// How many of the changes belong in the blocks before this one.
fn count_before(blocks: [Block], at: Int, changes: Changes) -> Size {
  start = start_of(blocks, at)
  changes.partition_point(change => change.id < start)
}

// The position of the block that a number belongs in. In an empty list, that's 0.
fn SkipTable.place_of(self, id: FileId) -> Size {
  claim start_of(@blocks, result) <= id < start_of(@blocks, result + 1)

  var low = 0, high = @blocks.size
  while high - low > 1 {
    invariant start_of(@blocks, low) <= id < start_of(@blocks, max(high, 1))

    middle = (low + high) / 2
    if id < start_of(@blocks, middle) { high = middle } else { low = middle }
  }

  low
}

spec fn has_block_for(blocks: [Block], id: FileId) -> Bool {
  any block in blocks { holds(block.span, id) }
}

// A proof can't see the volume, so claims are about any `stored` that the reads so far agree with.
spec fn reads_agree(stored: Map<Block, Ids>) -> Bool {
  every read_block(_, block) returned ids { held(stored, block) == ids }
}

spec fn held(stored: Map<Block, Ids>, block: Block) -> Ids? { block.unsaved else stored.get(block) }

spec fn is_listed(stored: Map<Block, Ids>, blocks: [Block], id: FileId) -> Bool {
  any block in blocks {
    holds(block.span, id) and held(stored, block) is some(ids) and ids.has(id)
  }
}

// Whether a block that would have had the file has been read, and didn't have it.
spec fn is_ruled_out(id: FileId) -> Bool {
  any read_block(_, block) returned ids { holds(block.span, id) and not ids.has(id) }
}

spec fn was_read(id: FileId) -> Bool {
  any read_block(_, _) returned ids { ids.has(id) }
}

spec fn could_hold_match(block: Block, tables: [read SkipTable]) -> Bool {
  any id: FileId {
    holds(block.span, id) and not is_ruled_out(id) and is_in_range(tables, id)
  }
}

spec fn is_in_range(tables: [read SkipTable], id: FileId) -> Bool {
  every table in tables { has_block_for(table.blocks, id) }
}

fn key_prefix(tag: Name) -> List<u8> { concat(["t", tag, [0]]) }

fn block_key(tag: Name, block: Block) -> List<u8> {
  concat([key_prefix(tag), block.span.last.be_bytes()])
}

pub fn skip_table(index: Tree, disk: Volume, tag: Name) -> SkipTable {
  claim if succeeds { result.tag == tag }

  var blocks = List<Block>()
  index.each_with_prefix(disk, key_prefix(tag), (last, value) => {
    blocks.push(decode_block(last, value))
  })

  SkipTable {
    tag,
    file_count: file_count_of(blocks),
    blocks: Blocks.of(blocks) else fail format.malformed(list_name(tag)),
  }
}

fn list_name(tag: Name) -> Text { "the list of {names.tag_text(tag)}" }

fn decode_block(last_bytes: [u8], value: [u8]) -> Block {
  format.decode(value, "a skip table", (edit from) => {
    first = from.le32()
    last = last_bytes.be32(0) else fail format.malformed("a skip table")
    extent = format.read_extent(edit from)
    if last_bytes.size > 4 or first > last or extent.size > block_size {
      fail format.malformed("a skip table")
    }

    Block { span: Span { first, last }, extent }
  })
}

fn read_block(disk: Volume, block: Block) -> Ids {
  claim if succeeds {
    every id in result { holds(block.span, id) }
  }

  claim if succeeds and block.unsaved is some(ids) { result == ids }

  ids = if block.unsaved is some(unsaved) { copy unsaved } else { load_ids(disk, block.extent) }
  if ids.first() == block.span.first and ids.last() == block.span.last { return ids }
  fail format.malformed("a list block")
}

fn load_ids(disk: Volume, extent: format.Extent) -> Ids {
  bytes = disk.read(extent)
  if bytes.size % 4 == 0 and Ids.of(bytes.load_le32s(id => id)) is some(ids) { return ids }
  fail format.malformed("a list block")
}

// Reads blocks of one list, and joins their numbers.
fn read_blocks(disk: Volume, blocks: Blocks) -> Ids {
  claim every stored: Map<Block, Ids> {
    if succeeds and reads_agree(stored) {
      every id: FileId { result.has(id) == is_listed(stored, blocks, id) }
    }
  }

  claim if succeeds {
    every id in result { not is_ruled_out(id) }
  }

  claim if succeeds {
    every id: FileId { result.has(id) == was_read(id) }
  }

  claim before read_block(_, block) { blocks.has(block) }
  claim never uses Volume.read except [read_block]

  var ids = List<FileId>()
  for at, block in blocks {
    invariant every read_block(_, earlier) returned _ { blocks[..at].has(earlier) }

    invariant every id in ids { at > 0 and id <= blocks[at - 1].span.last }

    ids.append(read_block(disk, block))
  }

  ids
}

// The files that are in all of these lists. The shortest list supplies candidates, and each of the
// others is read only where it could confirm one that's still left.
pub fn intersect(disk: Volume, take tables: List<read SkipTable>) -> Intersection {
  require not tables.is_empty()

  claim every stored: Map<Block, Ids> {
    if succeeds and reads_agree(stored) {
      every id: FileId {
        result.ids.has(id) == every table in old tables { is_listed(stored, table.blocks, id) }
      }
    }
  }

  // A block is read only for a file that, for all that's known so far, could be in every list.
  claim before read_blocks(_, wanted) {
    every block in wanted { could_hold_match(block, old tables) }
  }

  claim never uses Volume.read except [read_blocks]

  tables.sort_by_int(table => table.file_count)
  var found = read_in_range(disk, tables[0], tables)
  found.ids = in_range_of_all(found.ids, tables)
  for at in 1..tables.size {
    invariant every stored: Map<Block, Ids> {
      if reads_agree(stored) {
        every id: FileId {
          found.ids.has(id)
            == (is_in_range(tables, id)
              and every done in tables[..at] { is_listed(stored, done.blocks, id) })
        }
      }
    }

    invariant every id in found.ids { is_in_range(tables, id) and not is_ruled_out(id) }

    table = tables[at]
    wanted = table.blocks_for(found.ids)
    proof lists_the_same(table.blocks, wanted, found.ids)
    found.ids = skipping.intersect(found.ids, read_blocks(disk, wanted))
    found.efforts.push(table.effort(wanted.size))
  }

  found
}

// The blocks that could have one of the numbers say all that the list does about them.
proof fn lists_the_same(blocks: [Block], wanted: [Block], ids: [FileId]) {
  require every block: Block {
    wanted.has(block) == (blocks.has(block) and any id in ids { holds(block.span, id) })
  }

  claim every stored: Map<Block, Ids> {
    every id in ids {
      is_listed(stored, wanted, id) == is_listed(stored, blocks, id)
    }
  }
}

// The files in those of a list's blocks that could hold a match, going by the other skip tables.
pub fn read_in_range(disk: Volume, table: SkipTable, tables: [read SkipTable]) -> Intersection {
  claim every stored: Map<Block, Ids> {
    if succeeds and reads_agree(stored) {
      every id: FileId {
        if is_in_range(tables, id) { result.ids.has(id) == is_listed(stored, table.blocks, id) }
      }
    }
  }

  claim if succeeds {
    every id in result.ids { not is_ruled_out(id) }
  }

  claim before read_blocks(_, wanted) {
    every block in wanted { could_hold_match(block, tables) }
  }

  claim never uses Volume.read except [read_blocks]

  wanted = table.blocks.filter(block => has_any_in_range(block.span, tables))
  Intersection { ids: read_blocks(disk, wanted), efforts: [table.effort(wanted.size)] }
}

// Whether the span has a number that every list has a block for.
fn has_any_in_range(span: Span, tables: [read SkipTable]) -> Bool {
  claim result == any id: FileId { holds(span, id) and is_in_range(tables, id) }

  var id = span.first
  while id <= span.last {
    invariant every lower: FileId {
      not (span.first <= lower < id and is_in_range(tables, lower))
    }

    var next = id
    for at, table in tables {
      invariant id <= next and (next > id or is_in_range(tables[..at], id))
      invariant every lower: FileId { not (id <= lower < next and is_in_range(tables, lower)) }

      block = table.block_from(id) else return false
      next = max(next, block.span.first)
    }

    if next == id { return true }
    id = next
  }

  false
}

fn in_range_of_all(take ids: Ids, tables: [read SkipTable]) -> Ids {
  claim every id: FileId {
    result.has(id) == ((old ids).has(id) and is_in_range(tables, id))
  }

  for at, table in tables {
    invariant every id: FileId {
      ids.has(id) == ((old ids).has(id) and is_in_range(tables[..at], id))
    }

    ids = skipping.inside(ids, table.blocks_for(ids).map(block => block.span))
  }

  ids
}

// The intersection of lists that are already known to hold no match.
pub fn unread(take tables: List<read SkipTable>) -> Intersection {
  tables.sort_by_int(table => table.file_count)
  Intersection { ids: [], efforts: tables.map(table => table.effort(blocks_read: 0)) }
}

// The files that are in none of these lists. Each is read only where it could have one that's left.
pub fn subtract(
  disk: Volume,
  take found: Intersection,
  take tables: List<read SkipTable>,
) -> Intersection {
  claim every stored: Map<Block, Ids> {
    if succeeds and reads_agree(stored) {
      every id: FileId {
        result.ids.has(id)
          == ((old found).ids.has(id)
            and every table in old tables { not is_listed(stored, table.blocks, id) })
      }
    }
  }

  // A block is read only for one of the files, which no block that was read before has had.
  claim before read_blocks(_, wanted) {
    every block in wanted {
      any id in (old found).ids { holds(block.span, id) and not was_read(id) }
    }
  }

  claim never uses Volume.read except [read_blocks]

  tables.sort_by_int(table => table.file_count)
  for at, table in tables {
    invariant every stored: Map<Block, Ids> {
      if reads_agree(stored) {
        every id: FileId {
          found.ids.has(id)
            == ((old found).ids.has(id)
              and every done in tables[..at] { not is_listed(stored, done.blocks, id) })
        }
      }
    }

    invariant every id in found.ids { (old found).ids.has(id) and not was_read(id) }

    wanted = table.blocks_for(found.ids)
    found.ids = skipping.subtract(found.ids, read_blocks(disk, wanted))
    found.efforts.push(table.effort(wanted.size, is_left_out: true))
  }

  found
}

// Rewrites the blocks that the changes fall in. Of two changes to a file, the later one counts.
pub fn update(edit index: Tree, edit disk: Volume, tag: Name, take changes: List<Change>) {
  claim before plan(_, blocks, latest) {
    last skip_table(tag: tag) returned table
      and blocks == table.blocks
      and latest == latest_of(old changes)
  }

  // It carries out the whole plan, and no more.
  claim before drop_block(_, _, list, block) {
    list == tag and last plan returned rewrite and rewrite.dropped.has(block)
  }

  claim before write_block(_, _, list, ids) {
    list == tag and last plan returned rewrite and rewrite.added.has(ids)
  }

  claim if succeeds {
    last plan returned rewrite
      and (every block in rewrite.dropped { drop_block(block: block) returned _ })
      and every ids in rewrite.added { write_block(ids: ids) returned _ }
  }

  // A new block may have the same key as one that it replaces.
  claim before drop_block(_, _, _, _) { write_block never called }

  rewrite = plan(disk, skip_table(index, disk, tag).blocks, latest_of(changes))
  for block in rewrite.dropped { drop_block(edit index, edit disk, tag, block) }
  for ids in rewrite.added { write_block(edit index, edit disk, tag, ids) }
}

fn drop_block(edit index: Tree, edit disk: Volume, tag: Name, block: Block) {
  index.remove(edit disk, block_key(tag, block))
  disk.release(block.extent)
}

fn write_block(edit index: Tree, edit disk: Volume, tag: Name, ids: Contents) {
  var bytes = List<u8>()
  for id in ids { bytes.put_le32(id) }
  block = Block { span: span_of(ids), extent: disk.write(bytes) }

  var value = List<u8>()
  value.put_le32(block.span.first)
  format.put_extent(edit value, block.extent)
  index.put(edit disk, block_key(tag, block), value)
}

fn span_of(ids: Contents) -> Span { Span { first: ids[0], last: ids[ids.size - 1] } }

// Checks that these are the only lists, and what they hold. Returns the blocks that they're in.
pub fn check(index: Tree, disk: Volume, expected: Map<Name, List<FileId>>) -> List<Run> {
  var runs = List<Run>()
  for tag, ids in expected {
    blocks = skip_table(index, disk, tag).blocks
    if read_blocks(disk, blocks) != ids {
      fail Damaged { problem: "{list_name(tag)} doesn't match the files" }
    }

    for block in blocks { runs.push(block.extent.blocks()) }
  }

  var block_count = 0
  index.each_with_prefix(disk, "t", (_, _) => block_count += 1)
  if block_count != runs.size { fail Damaged { problem: "a tag that no file has is listed" } }
  runs
}
