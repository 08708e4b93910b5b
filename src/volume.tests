import system { FakeDisk }

with Fs, Disk, FileInfo, FileControl = FakeDisk.new()

// Replaces the root, as a whole change.
fn save(contents: [u8]) {
  var disk = open("v", :changing)
  disk.release(disk.header.root)
  root = disk.write(contents)
  expect disk.read(root) == contents
  disk.commit(root)
}

fn load() -> List<u8> {
  disk = open("v", :reading)
  disk.read(disk.header.root)
}

test "what's committed is read back, whatever its size" {
  create("v")
  expect load().is_empty()
  for size in [1, 511, 512, 513, 0, write_size + 1, 5] {
    contents = List.filled_by(size, i => u8.wrap(i + size))
    save(contents)
    expect load() == contents
  }
}

test "a change that isn't committed leaves the old contents" {
  create("v")
  save("old")
  {
    var disk = open("v", :changing)
    disk.release(disk.header.root)
    for _ in 0..3 { _ = disk.write(List.filled(write_size, u8(1))) }
  }

  expect load() == "old".bytes
}

test "blocks are reused, and a free tail is given back" {
  create("v")
  save(List.filled(100_000, u8(1)))
  for _ in 0..20 { save("small") }
  expect Fs.files["v"].size <= 20 * block_size
}

test "either copy of the header is enough" {
  create("v")
  save("kept")
  at = each(header_offsets) + each(0, 20, 511)
  Fs.files["v"][at] ^= 1
  expect load() == "kept".bytes
  save("next")
  expect Fs.files["v"][..block_size] == Fs.files["v"][8 * block_size..9 * block_size]
}

test "a copy of the header that an interrupted commit left behind is mended before any change" {
  create("v")
  save("old")
  stale = copy Fs.files["v"][..block_size]
  save("new")
  Fs.files["v"][8 * block_size..9 * block_size].copy_from(stale)
  _ = open("v", :changing)

  Fs.files["v"][20] ^= 1
  expect load() == "new".bytes
}

test "damage is reported" {
  create("v")
  save("contents")
  Fs.files["v"][16 * block_size] ^= 1
  expect load() fails Damaged { problem: "the data at block 16 doesn't match its checksum" }
  Fs.files["v"].truncate(17 * block_size)
  expect load() fails Damaged { problem: "the image is cut short" }
  for at in header_offsets { Fs.files["v"][at + 20] ^= 1 }
  expect load() fails Damaged { problem: "the header is malformed" }
}

test "another file is neither opened nor replaced" {
  Fs.files["v"] = List.filled(each(0, 3, 10_000), u8('x'))
  expect load() fails NotAVolume {}
  expect create("v") fails io.Error { reason: :exists, .. }
}

test "a power cut during a commit leaves the old contents or the new" {
  create("v")
  save("first")
  save("old")
  Disk.power_loss_after = each(0..8)
  was_saved = {
    save("new")
    true
  } catch _ {
    false
  }

  Disk.restart(each(0..10))
  expect load() == "new".bytes or (not was_saved and load() == "old".bytes)
}
