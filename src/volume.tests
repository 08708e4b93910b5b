import random
import system { FakeDisk }

with Fs, Disk, FileInfo, FileControl = FakeDisk.new()

// Replaces the root, as a whole change.
fn save(contents: [u8]) {
  var disk = open("v", :changing)
  disk.release(disk.header.root)
  root = disk.write(contents)
  expect disk.read(root) == contents
  disk.commit(root)
}

fn load() -> List<u8> {
  disk = open("v", :reading)
  disk.read(disk.header.root)
}

test "what's committed is read back, whatever its size" {
  create("v")
  expect load().is_empty()
  for size in [1, 511, 512, 513, 0, write_size + 1, 5] {
    contents = List.filled_by(size, i => u8.wrap(i + size))
    save(contents)
    expect load() == contents
  }
}

test "a change that isn't committed leaves the old contents" {
  create("v")
  save("old")
  {
    var disk = open("v", :changing)
    disk.release(disk.header.root)
    for _ in 0..3 { _ = disk.write(List.filled(write_size, u8(1))) }
  }

  expect load() == "old".bytes
}

test "blocks are reused, and a free tail is given back" {
  create("v")
  save(List.filled(100_000, u8(1)))
  for _ in 0..20 { save("small") }
  expect Fs.files["v"].size <= 20 * block_size
}

test "either copy of the header is enough" {
  create("v")
  save("kept")
  at = each(header_offsets) + each(0, 20, 511)
  Fs.files["v"][at] ^= 1
  expect load() == "kept".bytes
  save("next")
  expect Fs.files["v"][..block_size] == Fs.files["v"][8 * block_size..9 * block_size]
}

test "a copy of the header that an interrupted commit left behind is mended before any change" {
  create("v")
  save("old")
  stale = copy Fs.files["v"][..block_size]
  save("new")
  Fs.files["v"][8 * block_size..9 * block_size].copy_from(stale)
  _ = open("v", :changing)

  Fs.files["v"][20] ^= 1
  expect load() == "new".bytes
}

test "damage is reported" {
  create("v")
  save("contents")
  Fs.files["v"][16 * block_size] ^= 1
  expect load() fails Damaged { problem: "the data at block 16 doesn't match its checksum" }
  Fs.files["v"].truncate(17 * block_size)
  expect load() fails Damaged { problem: "the image is cut short" }
  for at in header_offsets { Fs.files["v"][at + 20] ^= 1 }
  expect load() fails Damaged { problem: "the header is malformed" }
}

test "another file is neither opened nor replaced" {
  Fs.files["v"] = List.filled(each(0, 3, 10_000), u8('x'))
  expect load() fails NotAVolume {}
  expect create("v") fails io.Error { reason: :exists, .. }
}

test "an archive with a volume where the header's second copy would be is left alone" {
  create("v")
  save("contents")
  archive = concat([List.filled(header_offsets[1], u8('x')), Fs.files["v"]])
  Fs.files["v"] = archive
  expect save("new") fails NotAVolume {}
  expect Fs.files["v"] == archive

  // If that volume has lost its own second copy, it's the missing root that gives it away.
  Fs.files["v"][2 * header_offsets[1]] ^= 1
  damaged = copy Fs.files["v"]
  expect save("new") fails Damaged { .. }
  expect Fs.files["v"] == damaged
}

test "a volume that stores an empty one still opens with either copy of its header" {
  create("v")
  empty = copy Fs.files["v"]
  save(empty)
  at = each(header_offsets)
  Fs.files["v"][at] ^= 1
  expect load() == empty
}

fn noise(edit rng: random.Rng, size: Size) -> List<u8> {
  if rng.below(2) == 0 { return List.filled(size, u8(0)) }
  List.filled_by(size, _ => u8(rng.below(256)))
}

test "a file that has any volume inside it, after other bytes, isn't one" (seed: u64) {
  var rng = random.new(seed)
  create("v")
  for _ in 0..rng.below(4) { save(noise(edit rng, rng.below(3) * 3500)) }
  inner = copy Fs.files["v"]

  for blocks in 1..=17 {
    other = concat([noise(edit rng, blocks * block_size), inner, noise(edit rng, rng.below(9000))])
    Fs.files["v"] = other
    expect load() fails NotAVolume {}
    expect save("new") fails NotAVolume {}
    expect Fs.files["v"] == other
  }
}

test "a volume opens if any change to it tears either header's whole page" (seed: u64) {
  var rng = random.new(seed), contents = List<u8>()
  create("v")
  for _ in 0..3 {
    // The change has written its blocks, and neither copy of the header has been replaced yet.
    {
      var disk = open("v", :changing)
      _ = disk.write(noise(edit rng, rng.below(9000)))
      disk.flush()
    }

    at = header_offsets[rng.below(2)]
    torn = noise(edit rng, (1 + rng.below(8)) * block_size)
    Fs.files["v"][at..][..torn.size].copy_from(torn)
    expect load() == contents

    contents = noise(edit rng, 1 + rng.below(9000))
    save(contents)
    expect load() == contents
  }
}

test "a power cut during the first change leaves an empty volume or the new one" {
  create("v")
  Disk.garbles_torn_writes = true
  Disk.power_loss_after = each(0..8)
  save("new") catch _ {}
  Disk.restart(each(0..40))
  expect load().is_empty() or load() == "new".bytes
  save("next")
  expect load() == "next".bytes
}

test "a power cut during a commit leaves the old contents or the new" {
  create("v")
  save("first")
  save("old")
  Disk.power_loss_after = each(0..8)
  was_saved = {
    save("new")
    true
  } catch _ {
    false
  }

  Disk.restart(each(0..10))
  expect load() == "new".bytes or (not was_saved and load() == "old".bytes)
}

test "a failed sync, and then a power cut in the next commit, leave a whole volume" {
  create("v")
  save("first")
  good_syncs = each(0..3)
  Disk.syncs_before_failure = good_syncs
  expect save("second") fails _
  Disk.syncs_before_failure = none
  before = load()

  Disk.garbles_torn_writes = true
  Disk.power_loss_after = each(0..14)
  save("third") catch _ {}
  Disk.restart(each(0..40))

  // The second change is safe once one copy of its header is. Before that, it may yet be lost.
  expect load() == before or load() == "third".bytes or (good_syncs < 2 and load() == "first".bytes)
}

// Replaces the header with one whose checksum is right. A free list, if any, goes in block 16.
fn forge(root: Extent = format.nothing, free_list: [u8] = [], end: BlockNumber = 20) {
  create("v")
  Fs.files["v"].grow_to(20 * block_size, 0)
  Fs.files["v"][16 * block_size..][..free_list.size].copy_from(free_list)
  start = if free_list.is_empty() { 0 } else { 16 }
  extent = Extent { start, size: free_list.size, checksum: format.checksum(free_list) }
  header = encode_header(Header { root, free_list: extent, end })
  for at in header_offsets { Fs.files["v"][at..at + block_size].copy_from(header) }
}

test "a free list that's malformed is reported" {
  // Each run is a length and a first block.
  lists: List<List<u8>> = [[1], [1, 15], [2, 19], [2, 17, 1, 18], [1, 19, 1, 17]]
  forge(free_list: each(lists))
  expect load() fails Damaged { problem: "the free list is malformed" }
}

test "an extent in the header is reported" {
  expect format.decode([each(u8(0), 15), 1, 0, 0, 0, 0], "it", format.read_extent) fails Damaged {
    problem: "an extent is malformed",
  }
}

test "a number that's too large for a volume is reported" {
  var huge_size: List<u8> = [16]
  format.put_size(edit huge_size, 1 << 55)
  huge_size.put_le32(0)
  expect format.decode(huge_size, "it", format.read_extent) fails Damaged {
    problem: "an extent is malformed",
  }

  var header = copy magic.bytes
  for _ in 0..2 { format.put_extent(edit header, format.nothing) }
  format.put_size(edit header, (1 << 46) + 1)
  expect decode_header(header) fails Damaged { problem: "the header is malformed" }
}

test "a volume with many gaps keeps its free list, even one of several blocks" {
  create("v")
  var disk = open("v", :changing)
  extents = List.filled_by(each(4, 300, 360, 400, 1000), _ => disk.write("x"))
  for at in 0..extents.size by 2 { disk.release(extents[at]) }
  disk.commit(extents[1])

  save("y")
  save("z")
  expect load() == "z".bytes
  reopened = open("v", :reading)
  for at in 3..extents.size by 2 { expect reopened.read(extents[at]) == "x".bytes }
}

test "an extent past the end is reported" {
  (start, size) = each((20, 1), (19, 513), (1 << 46, (1 << 55) - 1))
  forge(root: Extent { start, size, checksum: 0 })
  expect load() fails Damaged { problem: "an extent is malformed" }
}

test "a volume that ends inside its own header is reported" {
  forge(end: 15)
  expect load() fails Damaged { problem: "the header is malformed" }
}

test "a change that would free a block twice isn't committed" {
  forge(root: Extent { start: 19, size: 1, checksum: 0 }, free_list: [3, 17])
  before = copy Fs.files["v"]
  expect save("new") fails Damaged { problem: "a block has two owners" }
  expect Fs.files["v"] == before
}

test "a volume stops growing at its last block number" {
  create("v")
  var disk = open("v", :changing)
  disk.space = try Space.of([], 1 << 46)
  expect disk.write("one more") fails io.Error { reason: :too_large, .. }
}
