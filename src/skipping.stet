// Intersects sorted lists of file numbers, and chooses which of their blocks are worth reading.
import ./format { Extent, block_size }
import ./names { FileId }

pub type Ids = List<FileId> where every i in 1..it.size { it[i - 1] < it[i] }

pub const ids_per_block = block_size / 4

// What one block holds.
pub type Contents = Ids where 1 <= it.size <= ids_per_block

pub data Span { first: FileId, last: FileId } where first <= last

pub type Spans = List<Span> where every i in 1..it.size { it[i - 1].last < it[i].first }

// What's known of a list's block without reading it: its lowest and highest numbers, and its place.
// One that has `unsaved` numbers is only in memory, and its extent is empty.
pub data Block { span: Span, extent: Extent, unsaved: Contents? = none }
  where extent.size <= block_size

pub fn Block.file_count(self) -> Size {
  claim result <= ids_per_block

  if @unsaved is some(ids) { ids.size } else { @extent.size / 4 }
}

pub type Blocks = List<Block> where every i in 1..it.size { it[i - 1].span.last < it[i].span.first }

pub spec fn holds(span: Span, id: Int) -> Bool { span.first <= id <= span.last }

pub spec fn covers(spans: [Span], id: Int) -> Bool {
  any span in spans { holds(span, id) }
}

// Whether a block with this span could have one of the numbers.
pub fn may_hold_any(span: Span, ids: Ids) -> Bool {
  claim result == any id in ids { holds(span, id) }

  ids.get(ids.partition_point(id => id < span.first)) is some(next) and next <= span.last
}

pub fn inside(ids: Ids, spans: Spans) -> Ids {
  claim every id: FileId { result.has(id) == (ids.has(id) and covers(spans, id)) }

  var kept = List<FileId>(), i = 0, j = 0
  while i < ids.size and j < spans.size {
    invariant every id: FileId {
      (kept.has(id) or (ids[i..].has(id) and covers(spans[j..], id)))
        == (ids.has(id) and covers(spans, id))
    }

    if spans[j].last < ids[i] {
      j += 1
    } else {
      if spans[j].first <= ids[i] { kept.push(ids[i]) }
      i += 1
    }
  }

  kept
}

pub fn intersect(a: Ids, b: Ids) -> Ids {
  claim every id: FileId { result.has(id) == (a.has(id) and b.has(id)) }

  var shared = List<FileId>(), i = 0, j = 0
  while i < a.size and j < b.size {
    invariant every id: FileId {
      (shared.has(id) or (a[i..].has(id) and b[j..].has(id))) == (a.has(id) and b.has(id))
    }

    (x, y) = (a[i], b[j])
    if x == y { shared.push(x) }
    i += Int(x <= y)
    j += Int(y <= x)
  }

  shared
}

pub fn subtract(a: Ids, b: Ids) -> Ids {
  claim every id: FileId { result.has(id) == (a.has(id) and not b.has(id)) }

  var kept = List<FileId>(), i = 0, j = 0
  while i < a.size {
    invariant every id: FileId {
      (kept.has(id) or (a[i..].has(id) and not b[j..].has(id))) == (a.has(id) and not b.has(id))
    }

    if j < b.size and b[j] < a[i] {
      j += 1
    } else {
      if b.get(j) != a[i] { kept.push(a[i]) }
      i += 1
    }
  }

  kept
}
