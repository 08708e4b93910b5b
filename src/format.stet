// The pieces that everything on a volume is built from. Numbers are varints unless they're
// checksums.
import crc
import cursor { Cursor }
import leb128
import ./space { Run }

pub const block_size = 512

// The blocks before this one are the header's.
pub const first_block = 16

// With these limits, the offset of any byte on a volume is a Size.
pub type BlockNumber = Int where 0 <= it <= 1 << 46
type ExtentSize = Int where 0 <= it < 1 << 55

// Where some bytes are kept: in consecutive blocks, from block `start`. Whatever refers to them
// keeps their checksum, so a block that's stale or misplaced is noticed, as a corrupt one is.
pub data Extent { start: BlockNumber, size: ExtentSize, checksum: u32 }
  where size == 0 or start >= first_block

// No bytes, which take no blocks.
pub const nothing = Extent { start: 0, size: 0, checksum: 0 }

pub data Damaged { problem: Text }

pub fn blocks_for(size: Size) -> Size { size.ceil_div(block_size) }

pub fn Extent.blocks(self) -> Run { Run { start: @start, end: @start + blocks_for(@size) } }

pub fn checksum(bytes: [u8]) -> u32 { crc.crc32c(0, bytes) }

pub fn put_size(edit out: List<u8>, size: Size) { leb128.put(edit out, u64(size)) }

pub spec fn extent_bytes(extent: Extent) -> List<u8> {
  leb128.encoding(extent.start) + leb128.encoding(extent.size) + extent.checksum.le_bytes()
}

pub fn put_extent(edit out: List<u8>, extent: Extent) {
  claim out == old out + extent_bytes(extent)

  put_size(edit out, extent.start)
  put_size(edit out, extent.size)
  out.put_le32(extent.checksum)
}

pub fn read_extent(edit from: Cursor) -> Extent {
  claim every extent: Extent {
    if (old from.rest).starts_with(extent_bytes(extent)) {
      succeeds and result == extent and old from.rest == extent_bytes(extent) + from.rest
    }
  }

  start = BlockNumber.of(from.varint_size()) else fail malformed("an extent")
  size = ExtentSize.of(from.varint_size()) else fail malformed("an extent")
  if size > 0 and start < first_block { fail malformed("an extent") }
  Extent { start, size, checksum: from.le32() }
}

pub fn malformed(what: Str) -> Damaged { Damaged { problem: "{what} is malformed" } }

// Reads a record, and fails if its bytes run out.
pub fn decode<T: Owned>(
  bytes: [u8],
  what: Str,
  read: fn(edit Cursor) -> T fails cursor.Error | Damaged,
) -> T {
  var from = cursor.new(bytes)
  read(edit from) catch cursor.Error(_) { fail malformed(what) }
}
