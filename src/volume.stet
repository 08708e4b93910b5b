// A simulated disk of 512-byte blocks, in one image file.
//
//   block 0       the header: where the root and the free list are, and where the volume ends
//   block 8       a copy of it, in another 4 KB page so that one torn write can't reach both
//   blocks 16...  extents
//
// A change never writes over a block that's in use. It writes to free ones, and takes effect all at
// once when `commit` replaces the header.
import io
import ./format { BlockNumber, Damaged, Extent, block_size }
import ./space { Run, Space }

const magic = "tagfs volume 1\n"
const header_offsets = [0, 8 * block_size]
pub const header_blocks = Run { start: 0, end: format.first_block }

// Neighboring extents are written together, in pieces of about this many bytes.
const write_size = 1 << 20

pub type NotAVolume {}

// The disk failed while the header was being replaced, so the change may have been made.
pub data Unconfirmed { cause: io.Error }

pub type Access = reading | changing

pub data Header { root: Extent, free_list: Extent, end: BlockNumber }

pub type Volume {
  image: io.File,
  pub readonly header: Header,
  pub readonly space: Space,

  // Whether a copy of the header was damaged when it was opened. One that's only older isn't.
  pub readonly found_damaged_copy: Bool,

  // Whole blocks that haven't reached the image yet, and the number of the first.
  unwritten: List<u8> = [],
  unwritten_start: BlockNumber = 0,

  // The space as the last commit left it.
  committed: ProofOnly<Space>,
}
  claim every block: Int {
    if @space.is_free(block) { @committed.is_free(block) }
  }
  claim every block in header_blocks.start..header_blocks.end { not @committed.is_free(block) }
  claim @unwritten.size % block_size == 0
  claim is_spare(@committed, @unwritten_start * block_size, @unwritten.size)
  claim every method { identical(@committed, old @committed) }

// Whether these bytes of the image are all in blocks that are free.
spec fn is_spare(space: Space, offset: Int, size: Int) -> Bool {
  every block: Int {
    if size > 0 and offset < (block + 1) * block_size and block * block_size < offset + size {
      space.is_free(block)
    }
  }
}

pub fn create(path: Path) {
  header = Header { root: format.nothing, free_list: format.nothing, end: header_blocks.end }
  var image = List.filled(header_blocks.end * block_size, u8(0))
  for at in header_offsets { image[at..at + block_size].copy_from(encode_header(header)) }
  io.save_new(path, image)
}

// Waits until nobody else is changing the volume. To change it, waits for readers too.
pub fn open(path: Path, access: Access) -> Volume {
  claim before io.File.read_exact(_, _, _) { io.File.lock(shared: access is :reading) returned _ }

  // It changes nothing for a reader, and for a writer it only tidies up after the newest header.
  claim before publish(_, header) {
    access is :changing and last decode_header returned found and header == found
  }

  claim before cut_at(_, end) {
    access is :changing and last decode_header returned header and end == header.end
  }

  // A lone header could be part of some other file, so it isn't copied until its root is found.
  claim before publish(_, header) { read_image(extent: header.root) returned _ }

  image = if access is :changing { io.open_to_write(path, create: false) } else { io.open(path) }
  image.lock(shared: access is :reading)

  // The first copy is written first, so it's the newer one unless it was torn.
  copies = header_offsets.filter_map(at => image.read_exact(at, block_size))
  if not copies.any(block => block.starts_with(magic)) { fail NotAVolume {} }
  newest = copies.first_where(is_intact) else fail format.malformed("the header")
  if copies.first() != newest and is_repeated(image, newest) { fail NotAVolume {} }
  header = decode_header(newest)
  if image.size() / block_size < header.end { fail Damaged { problem: "the image is cut short" } }

  if access is :changing {
    // After an interrupted commit, one copy may refer to blocks that are about to be reused.
    if copies.any(block => block != newest) {
      _ = read_image(image, header.root, header.end)
      publish(image, header)
    }

    // If a sync failed as the image grew, the system may never save what's written to that part.
    cut_at(image, header.end)
  }

  space = decode_space(read_image(image, header.free_list, header.end), header.end)
  found_damaged_copy = not copies.all(is_intact)
  Volume { image, header, space, found_damaged_copy, committed: proof_only(space) }
}

// Whether what seems to be the header's second copy is followed by a second copy of its own. Then
// it's the start of a volume that's inside some other file, such as an archive.
fn is_repeated(image: io.File, second_copy: [u8]) -> Bool {
  image.read_exact(2 * header_offsets[1], block_size) is some(block) and block == second_copy
}

pub fn Volume.read(self, extent: Extent) -> List<u8> {
  claim if succeeds {
    result.size == extent.size and format.checksum(result) == extent.checksum
  }

  at = (extent.start - @unwritten_start) * block_size
  if @unwritten.slice(at, at + extent.size) is some(bytes) { return verified(bytes, extent) }
  read_image(@image, extent, @space.end)
}

fn read_image(image: io.File, extent: Extent, end: Size) -> List<u8> {
  if extent.blocks().end > end { fail format.malformed("an extent") }
  bytes = image.read_exact(extent.start * block_size, extent.size)
    else fail Damaged { problem: "the image is cut short" }
  verified(bytes, extent)
}

fn verified(take bytes: List<u8>, extent: Extent) -> List<u8> {
  if format.checksum(bytes) != extent.checksum {
    fail Damaged { problem: "the data at block {extent.start} doesn't match its checksum" }
  }

  bytes
}

pub fn Volume.write(edit self, bytes: [u8]) -> Extent {
  claim if succeeds and not bytes.is_empty() {
    result.size == bytes.size and result.checksum == format.checksum(bytes)
  }

  // It doesn't go over anything that this change wrote earlier, and nothing later goes over it.
  claim if succeeds {
    every block in result.blocks().start..result.blocks().end {
      (old self).space.is_free(block) and not @space.is_free(block)
    }
  }

  if bytes.is_empty() { return format.nothing }
  @write_at(@allocate(bytes.size), bytes)
}

fn Volume.allocate(edit self, size: Size) -> BlockNumber {
  count = format.blocks_for(size)
  if BlockNumber.of(@space.end + count) is none { fail @image.error(:too_large) }
  @space.allocate(count)
}

fn Volume.write_at(edit self, start: BlockNumber, bytes: [u8]) -> Extent {
  proved require is_spare(@committed, start * block_size, bytes.size)

  if bytes.size > write_size {
    padding = List.filled(bytes.size.round_up(block_size) - bytes.size, u8(0))
    write_spare(@image, @committed, start * block_size, bytes)
    write_spare(@image, @committed, start * block_size + bytes.size, padding)
  } else {
    @gather(start, bytes)
  }

  prove bytes.is_empty() or @committed.is_free(start)
  Extent { start, size: bytes.size, checksum: format.checksum(bytes) }
}

fn Volume.gather(edit self, start: BlockNumber, bytes: [u8]) {
  proved require is_spare(@committed, start * block_size, bytes.size)

  if start != @unwritten_start + @unwritten.size / block_size or @unwritten.size >= write_size {
    @flush()
    @unwritten_start = start
  }

  @unwritten.extend(bytes)
  @unwritten.grow_to(@unwritten.size.round_up(block_size), 0)
}

fn Volume.flush(edit self) {
  claim if succeeds { @unwritten.is_empty() }

  if @unwritten.is_empty() { return }
  write_spare(@image, @committed, @unwritten_start * block_size, @unwritten)
  @unwritten.clear()
}

// Nothing that the last commit uses is written over, so a change can be abandoned at any point.
fn write_spare(image: io.File, committed: ProofOnly<Space>, offset: Size, bytes: [u8]) {
  proved require is_spare(committed, offset, bytes.size)

  image.write_at(offset, bytes)
}

// The extent can still be read until the commit, after which its blocks are free.
pub fn Volume.release(edit self, extent: Extent) { @space.release(extent.blocks()) }

// Makes all that's been written permanent, with `root` as the way to reach it.
pub fn Volume.commit(take self, root: Extent) {
  // The header is replaced only when all that was written is on the disk.
  claim before publish(_, header) {
    header.root == root
      and (after Volume.write_at returned _ { Volume.flush returned _ })
      and after io.File.write_at returned _ { io.File.sync returned _ }
  }

  claim before cut_at(_, end) { last publish(_, header) returned _ and end == header.end }
  claim if succeeds { publish returned _ }

  // A change that may have been made is never reported as one that wasn't.
  claim if fails and not fails Unconfirmed(_) { publish never called }

  // The new free list needs blocks of its own. Taking them can add one run to it.
  @release(@header.free_list)
  size = encode_space(@space_after_commit()).size + 32
  start = @allocate(size)
  space = @space_after_commit()
  var encoded = encode_space(space)
  if encoded.size > size { panic("the free list grew by more than one run") }
  encoded.grow_to(size, 0)
  free_list = @write_at(start, encoded)

  @flush()

  // The second copy has to stand in for the first while that's replaced. If its last sync failed,
  // it reads as it should, but the disk has an older header until it's written again.
  write_header(@image, header_offsets[1], @header)
  @image.sync()
  {
    publish(@image, Header { root, free_list, end: space.end })
    cut_at(@image, space.end)
  } catch cause {
    fail Unconfirmed { cause }
  }
}

fn Volume.space_after_commit(self) -> Space {
  @space.after_commit() else fail Damaged { problem: "a block has two owners" }
}

fn cut_at(image: io.File, end: BlockNumber) {
  if image.size() > end * block_size { image.resize(end * block_size) }
}

fn publish(image: io.File, header: Header) {
  // One copy is on the disk before the other is touched, so they can't both be torn.
  claim before write_header(_, _, _) {
    after write_header returned _ { io.File.sync returned _ }
  }

  claim if succeeds {
    write_header(at: header_offsets[0], header: header) returned _
      and write_header(at: header_offsets[1], header: header) returned _
      and after write_header returned _ { io.File.sync returned _ }
  }

  for at in header_offsets {
    write_header(image, at, header)
    image.sync()
  }
}

fn write_header(image: io.File, at: Size, header: Header) {
  image.write_at(at, encode_header(header))
}

fn encode_header(header: Header) -> List<u8> {
  var block = copy magic.bytes
  format.put_extent(edit block, header.root)
  format.put_extent(edit block, header.free_list)
  format.put_size(edit block, header.end)
  block.grow_to(block_size - 4, 0)
  block.put_le32(format.checksum(block))
  block
}

fn is_intact(block: [u8]) -> Bool {
  block.size == block_size
    and block.starts_with(magic)
    and block.le32(block_size - 4) == format.checksum(block[..block_size - 4])
}

fn decode_header(block: [u8]) -> Header {
  require block.starts_with(magic)

  format.decode(block[magic.size..], "the header", (edit from) => Header {
    root: format.read_extent(edit from),
    free_list: format.read_extent(edit from),
    end: BlockNumber.of(from.varint_size()) else fail format.malformed("the header"),
  })
}

// Each free run is its length and its first block. A length of 0 ends the list.
fn encode_space(space: Space) -> List<u8> {
  var out = List<u8>()
  for run in space.free {
    format.put_size(edit out, run.end - run.start)
    format.put_size(edit out, run.start)
  }

  out
}

fn decode_space(bytes: [u8], end: Size) -> Space {
  claim if succeeds {
    every block in header_blocks.start..header_blocks.end { not result.is_free(block) }
  }

  var runs = List<Run>()
  format.decode(
    bytes,
    "the free list",
    (edit from) => while not from.is_at_end() {
      length = from.varint_size()
      if length == 0 { break }
      start = from.varint_size()
      if start < header_blocks.end or start + length > end {
        fail format.malformed("the free list")
      }

      runs.push(Run { start, end: start + length })
    },
  )

  if end < header_blocks.end { fail format.malformed("the header") }
  Space.of(runs, end) else fail format.malformed("the free list")
}
