// Runs commands on volumes whose checksums are right, but whose entries aren't.
import random
import system { FakeDisk }
import ./commands
import ./session_helpers { answer, first_column }
import ./tree { Tree }
import ./volume

with Fs, Disk, FileInfo, FileControl = FakeDisk.new()

fn garbled(edit rng: random.Rng, take bytes: List<u8>) -> List<u8> {
  if bytes.is_empty() { return [0] }
  at = rng.below(bytes.size)
  match rng.below(5) {
    0 => bytes.truncate(at)
    1 => bytes.insert(at, u8(rng.below(256)))
    2 => bytes[at] = u8(rng.below(256))
    else => bytes[at] ^= u8(1) << rng.below(3)
  }

  bytes
}

// Garbles or removes an entry of the tree, and saves it with the right checksums.
fn forge_an_entry(edit rng: random.Rng) {
  var disk = volume.open("v", :changing)
  var index = Tree(disk.header.root), entries = List<(List<u8>, List<u8>)>()
  index.each_with_prefix(disk, [], (key, value) => entries.push((copy key, copy value)))
  (key, value) = entries[rng.below(entries.size)]
  index.remove(edit disk, key)
  match rng.below(5) {
    0 => {}
    1 => index.put(edit disk, garbled(edit rng, key), value)
    2 => index.put(edit disk, key, entries[rng.below(entries.size)].1)
    else => index.put(edit disk, key, garbled(edit rng, value))
  }

  root = index.save(edit disk)
  disk.commit(root)
}

test "a forged volume never gives wrong bytes, and works if it passes its check" (seed: u64) {
  volume.create("v")
  for line in ["put a/b/n one", "put a/n two", "put b/c/m three", "put k four"] {
    expect answer(line).output == ""
  }

  var rng = random.new(seed)
  forge_an_entry(edit rng)

  changes = [
    "put a/c/new five", "mv a/n~2 c/", "write m six", "rename n~1 o", "rm k", "rm m",
    "all mv b/-c c/", "all rm a/-b 2",
  ]
  written = ["one", "two", "three", "four", "five", "six"].map(text => "{text}\n")
  for change in changes {
    is_sound = answer("check").output is not none
    for folder in ["", "a/", "b/", "b/a/", "c/", "-a/", "b/-c/"] {
      _ = answer("explain /{folder}").output
      for label in first_column(answer("ls /{folder}").output else "") {
        if label.ends_with("/") { continue }
        match answer("cat /{folder}{commands.escape(label)}").output {
          some(contents) => expect written.has(contents)
          none => expect not is_sound
        }
      }
    }

    _ = answer(change).output
    expect not is_sound or answer("check").output is not none
  }
}
