import random
import system { FakeDisk }

with Fs, Disk, FileInfo, FileControl = FakeDisk.new()

// Makes a change to the saved tree, and commits it.
fn change<E>(edit_tree: fn(edit Tree, edit Volume) fails E) {
  var disk = volume.open("v", :changing)
  var tree = Tree(disk.header.root, max_node_size: 3)
  edit_tree(edit tree, edit disk)
  root = tree.save(edit disk)
  disk.commit(root)
}

// Keys are numbers in decimal, so that some are prefixes of others.
fn expect_same(tree: Tree, disk: Volume, model: Map<Text, Text>, from: Str) {
  var scanned = List<Text>()
  tree.scan(disk, from, (key, value) => {
    scanned.push("{key.utf8_lossy()}={value.utf8_lossy()}")
    scanned.size < 40
  })

  expected = model.keys().sorted().filter(key => key >= from).map(key => "{key}={model[key]}")
  expect scanned == expected.first_items(40)

  wanted = List.filled_by(40, i => "{i * 3}").sorted()
  var found = List<Text>()
  tree.look_up(
    disk,
    wanted.map(key => copy key.bytes),
    (_, value) => found.push(value.utf8_lossy()),
  )
  expect found == wanted.filter(key => model.has(key)).map(key => model[key])
}

test "a tree agrees with a map as it grows and shrinks" (seed: u64) {
  volume.create("v")
  var rng = random.new(seed), model = Map<Text, Text>()
  for percent_puts in [90, 90, 50, 10, 0, 60] {
    change((edit tree, edit disk) => {
      expect_same(tree, disk, model, "")
      for step in 0..60 {
        key = "{rng.below(120)}"
        if rng.below(100) < percent_puts {
          tree.put(edit disk, key, "{step}")
          model[key] = "{step}"
        } else {
          tree.remove(edit disk, key)
          _ = model.swap_remove(key)
        }
      }

      expect_same(tree, disk, model, "{rng.below(120)}")
    })
  }
}

test "a tree that's emptied gives back all of its blocks" {
  volume.create("v")
  change((edit tree, edit disk) => for n in 0..200 { tree.put(edit disk, "{n}", "value") })
  change((edit tree, edit disk) => for n in 0..200 { tree.remove(edit disk, "{n}") })
  change((edit _, edit _) => {})
  disk = volume.open("v", :reading)
  expect disk.header.root == format.nothing
  expect disk.header.end == volume.header_blocks.end + 1
}
