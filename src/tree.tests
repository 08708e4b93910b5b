import random
import system { FakeDisk }

with Fs, Disk, FileInfo, FileControl = FakeDisk.new()

// Makes a change to the saved tree, and commits it.
fn change<E>(edit_tree: fn(edit Tree, edit Volume) fails E) {
  var disk = volume.open("v", :changing)
  var tree = Tree(disk.header.root, max_node_size: 3)
  edit_tree(edit tree, edit disk)
  root = tree.save(edit disk)
  disk.commit(root)
}

// Keys are numbers in decimal, so that some are prefixes of others.
fn expect_same(edit tree: Tree, disk: Volume, model: Map<Text, Text>, from: Str) {
  var scanned = List<Text>()
  tree.scan(disk, from, (key, value) => {
    scanned.push("{key.utf8_lossy()}={value.utf8_lossy()}")
    scanned.size < 40
  })

  var expected = model.keys().sorted().filter(key => key >= from).map(key => "{key}={model[key]}")
  expect scanned == expected.first_items(40)

  // After each key, this skips the others that have its first digit.
  var skimmed = List<Text>()
  tree.skim_and_keep(disk, copy from.bytes, (key, value, edit next) => {
    skimmed.push("{key.utf8_lossy()}={value.utf8_lossy()}")
    next = [key[0] + 1]
    true
  })

  expected.dedup_by(entry => entry[0])
  expect skimmed == expected

  wanted = List.filled_by(40, i => "{i * 3}").sorted()
  var found = List<Text>()
  tree.look_up(
    disk,
    wanted.map(key => copy key.bytes),
    (_, value) => found.push(value.utf8_lossy()),
  )
  expect found == wanted.filter(key => model.has(key)).map(key => model[key])
}

// This visits every saved node, so it also shows that a sound tree is never taken for a damaged
// one.
fn expect_no_block_lost(tree: Tree, disk: Volume) {
  var runs = disk.space.free + [volume.header_blocks, disk.header.free_list.blocks()]
  tree.each_extent(disk, extent => runs.push(extent.blocks()))
  expect runs.sum(run => run.end - run.start) == disk.header.end
}

test "a tree agrees with a map as it grows and shrinks" (seed: u64) {
  volume.create("v")
  var rng = random.new(seed), model = Map<Text, Text>()
  for percent_puts in [90, 90, 50, 10, 0, 60] {
    change((edit tree, edit disk) => {
      expect_same(edit tree, disk, model, "")
      expect_no_block_lost(tree, disk)
      for step in 0..60 {
        key = "{rng.below(120)}"
        if rng.below(100) < percent_puts {
          tree.put(edit disk, key, "{step}")
          model[key] = "{step}"
        } else {
          tree.remove(edit disk, key)
          _ = model.swap_remove(key)
        }
      }

      expect_same(edit tree, disk, model, "{rng.below(120)}")
    })
  }
}

test "a skim doesn't read the nodes that it skips" {
  volume.create("v")
  change((edit tree, edit disk) => for n in 1000..2000 { tree.put(edit disk, "{n}", "value") })
  disk = volume.open("v", :reading)
  reads = Disk.read_at.calls.size
  var keys = List<Text>()
  Tree(disk.header.root).skim_and_keep(disk, [], (key, _, edit from) => {
    keys.push(key.utf8_lossy())
    from = copy "1999".bytes
    true
  })

  // That's two ways down a tree of nine levels.
  expect keys == ["1000", "1999"] and Disk.read_at.calls.size - reads < 18
}

test "only a scan that keeps its nodes spares the next one from reading them" {
  volume.create("v")
  change((edit tree, edit disk) => for n in 10..30 { tree.put(edit disk, "{n}", "value") })
  disk = volume.open("v", :reading)
  var tree = Tree(disk.header.root), keys = List<Text>()
  keeps = each(false, true)
  if keeps {
    tree.scan_and_keep(disk, "27", (_, _) => true)
  } else {
    tree.scan(disk, "27", (_, _) => true)
  }

  reads = Disk.read_at.calls.size
  tree.scan_and_keep(disk, "27", (key, _) => {
    keys.push(key.utf8_lossy())
    keys.size < 2
  })

  expect keys == ["27", "28"] and (Disk.read_at.calls.size == reads) == keeps
}

test "a tree that's emptied gives back all of its blocks" {
  volume.create("v")
  change((edit tree, edit disk) => for n in 0..200 { tree.put(edit disk, "{n}", "value") })
  change((edit tree, edit disk) => for n in 0..200 { tree.remove(edit disk, "{n}") })
  change((edit _, edit _) => {})
  disk = volume.open("v", :reading)
  expect disk.header.root == format.nothing
  expect disk.header.end == volume.header_blocks.end + 1
}

// The trees below are forged: their checksums are right, but no puts could have made them.

fn leaf(keys: [Text]) -> Link {
  :changed(:leaf(keys.map(key => Entry { key: copy key.bytes, value: [] })))
}

fn branch(children: [(Text, Link)]) -> Link {
  :changed(:branch(children.map(((low, link)) => Child { low: copy low.bytes, link })))
}

fn empty_volume() -> Volume {
  volume.create("v")
  volume.open("v", :changing)
}

type Walk = scan | look_up | each_extent | put | remove

fn walk(edit disk: Volume, root: Extent, how: Walk) {
  var tree = Tree(root)
  match how {
    :scan => tree.scan(disk, [], (_, _) => true)
    :look_up => tree.look_up(disk, [['a'], ['z']], (_, _) => {})
    :each_extent => tree.each_extent(disk, _ => {})
    :put => tree.put(edit disk, "a", "value")
    :remove => tree.remove(edit disk, "a")
  }
}

test "a tree that's too tall is refused, and doesn't run the stack out" {
  var disk = empty_volume()
  height = each(64, 65, 1000)
  var root = save_below(edit disk, leaf(["a"]))
  for _ in 1..height { root = save_below(edit disk, branch([("", :saved(root))])) }

  how = each(Walk.all)
  if height <= 64 {
    expect walk(edit disk, root, how) succeeds
  } else {
    expect walk(edit disk, root, how) fails TooDeep {}
  }
}

test "a node that can't be read, or is out of order, is damage" {
  var disk = empty_volume()
  root = match each(0..8) {
    0 => disk.write("B")
    1 => disk.write(['X', 0, 0, 0, 0, 0, 0, 0])
    2 => disk.write(['L', 5, 'a'])
    3 => disk.write(['B', 0, 16, 1, 0])
    4 => save_below(edit disk, leaf(["b", "a"]))
    5 => save_below(edit disk, leaf(["a", "a"]))
    6 => save_below(edit disk, branch([("", leaf(["a"])), ("n", leaf(["n"])), ("m", leaf(["m"]))]))
    else => save_below(edit disk, branch([("", leaf(["a"])), ("m", leaf([])), ("m", leaf(["m"]))]))
  }

  expect walk(edit disk, root, each(Walk.all)) fails format.Damaged {
    problem: "a tree node is malformed",
  }
}

test "a key that a search wouldn't find is damage" {
  var disk = empty_volume()
  misplaced = match each(0..5) {
    0 => branch([("", leaf(["a", "m"])), ("m", leaf(["z"]))])
    1 => branch([("", leaf(["a"])), ("m", leaf(["l", "z"]))])
    2 => branch([("", branch([("", leaf(["a", "m"]))])), ("m", leaf(["z"]))])
    3 => branch([("", leaf(["a"])), ("m", branch([("", leaf(["l", "z"]))]))])
    else => branch([("", branch([("", leaf(["a"])), ("n", leaf(["n"]))])), ("m", leaf(["z"]))])
  }

  root = save_below(edit disk, misplaced)
  expect walk(edit disk, root, each(Walk.scan, :look_up, :each_extent)) fails format.Damaged {
    problem: "the tree is malformed",
  }
}

test "nodes that share their children can't keep a scan going" {
  var disk = empty_volume(), root = format.nothing
  for _ in 0..60 {
    root = save_below(edit disk, branch([("", :saved(root)), ("m", :saved(root))]))
  }

  expect walk(edit disk, root, each(Walk.scan, :each_extent)) fails format.Damaged {
    problem: "the tree is malformed",
  }
}
