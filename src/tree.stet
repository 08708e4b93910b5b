// A copy-on-write B+ tree that maps bytes to bytes, with a node in each extent.
//
// A node is read from the volume whenever it's needed. Once it's changed it stays in memory, along
// with the nodes above it, until `save`. Empty nodes are removed, but sparse ones aren't merged.
import cursor { Cursor }
import io
import ./format { Extent }
import ./volume { Volume }

data Entry { key: List<u8>, value: List<u8> }

// A child has the keys from its `low` up to the next child's. The first also has any lower ones.
data Child { low: List<u8>, link: Link }

type Node = leaf(List<Entry>) | branch(List<Child>)
type Link = saved(Extent) | changed(Node)

pub type Tree { root: Link, max_node_size: Size } where max_node_size >= 3

// `max_node_size` is how many entries or children a node may have. Tests make it small.
pub fn Tree.new(root: Extent, max_node_size: Size = 128) -> Tree {
  Tree { root: :saved(root), max_node_size }
}

// Visits the entries from the key `from` on, in order, until `visit` returns false.
pub fn Tree.scan<E>(self, disk: Volume, from: [u8], visit: fn([u8], [u8]) -> Bool fails E) {
  _ = scan_below(disk, @root, from, visit)
}

// Visits the entries whose keys begin with `prefix`, in order, and passes the rest of each key.
pub fn Tree.each_with_prefix<E>(self, disk: Volume, prefix: [u8], visit: fn([u8], [u8]) fails E) {
  @scan(disk, prefix, (key, value) => {
    rest = key.strip_prefix(prefix) else return false
    visit(rest, value)
    true
  })
}

fn scan_below<E>(
  disk: Volume,
  link: Link,
  from: [u8],
  visit: fn([u8], [u8]) -> Bool fails E,
) -> Bool {
  with_node(disk, link, node => match node {
    :leaf(entries) => entries[position(entries, from)..].all(entry => visit(entry.key, entry.value))
    :branch(children) =>
      children[child_for(children, from)..].all(child => scan_below(disk, child.link, from, visit))
  })
}

// Visits the entries that have these keys, which are in order. It reads each node at most once.
pub fn Tree.look_up<E>(self, disk: Volume, keys: [List<u8>], visit: fn([u8], [u8]) fails E) {
  look_up_below(disk, @root, keys, visit)
}

fn look_up_below<E>(disk: Volume, link: Link, keys: [List<u8>], visit: fn([u8], [u8]) fails E) {
  with_node(disk, link, node => match node {
    :leaf(entries) => for key in keys {
      if entries.get(position(entries, key)) is some(entry) and entry.key == key {
        visit(entry.key, entry.value)
      }
    }
    :branch(children) => {
      var rest = keys
      while rest.first() is some(first) {
        at = child_for(children, first)
        count = if children.get(at + 1) is some(next) {
          1 + rest[1..].partition_point(key => key.less(next.low))
        } else {
          rest.size
        }

        look_up_below(disk, children[at].link, rest[..count], visit)
        rest = rest[count..]
      }
    }
  })
}

// Visits the extent of each saved node.
pub fn Tree.each_extent(self, disk: Volume, visit: fn(Extent)) {
  each_extent_below(disk, @root, visit)
}

fn each_extent_below(disk: Volume, link: Link, visit: fn(Extent)) {
  if link is :saved(extent) { visit(extent) }
  with_node(disk, link, node => if node is :branch(children) {
    for child in children { each_extent_below(disk, child.link, visit) }
  })
}

fn with_node<T: Owned, E>(disk: Volume, link: Link, use: fn(Node) -> T fails E) -> T {
  match link {
    :saved(extent) => use(load(disk, extent))
    :changed(node) => use(node)
  }
}

fn position(entries: [Entry], key: [u8]) -> Int {
  entries.partition_point(entry => entry.key.less(key))
}

fn child_for(children: [Child], key: [u8]) -> Int {
  children[1..].partition_point(child => not key.less(child.low))
}

pub fn Tree.put(edit self, edit disk: Volume, key: [u8], value: [u8]) {
  sibling = put_below(edit disk, edit @root, key, value, @max_node_size) else return
  first = Child { low: [], link: replace(edit @root, :saved(format.nothing)) }
  @root = :changed(:branch([first, sibling]))
}

// If the node overflows, returns its upper half.
fn put_below(edit disk: Volume, edit link: Link, key: [u8], value: [u8], max_size: Size) -> Child? {
  match edit link.for_change(edit disk) {
    :leaf(entries) => {
      at = position(entries, key)
      if edit entries.get(at) is some(entry) and entry.key == key {
        entry.value = copy value
        return none
      }

      entries.insert(at, Entry { key: copy key, value: copy value })
      if entries.size <= max_size { return none }
      upper = entries.split_off(entries.size / 2)
      Child { low: upper[0].key, link: :changed(:leaf(upper)) }
    }
    :branch(children) => {
      at = child_for(children, key)
      sibling = try put_below(edit disk, edit children[at].link, key, value, max_size)
      children.insert(at + 1, sibling)
      if children.size <= max_size { return none }
      upper = children.split_off(children.size / 2)
      Child { low: upper[0].low, link: :changed(:branch(upper)) }
    }
  }
}

pub fn Tree.remove(edit self, edit disk: Volume, key: [u8]) {
  if remove_below(edit disk, edit @root, key) { @root = :saved(format.nothing) }
  while @root is :changed(:branch([only])) { @root = copy only.link }
}

// Returns true if the node is left empty.
fn remove_below(edit disk: Volume, edit link: Link, key: [u8]) -> Bool {
  match edit link.for_change(edit disk) {
    :leaf(entries) => {
      at = position(entries, key)
      if entries.get(at) is some(entry) and entry.key == key { entries.remove(at) }
      entries.is_empty()
    }
    :branch(children) => {
      at = child_for(children, key)
      if remove_below(edit disk, edit children[at].link, key) { children.remove(at) }
      children.is_empty()
    }
  }
}

// Brings the node into memory, and releases the blocks that it was in.
fn Link.for_change(edit self, edit disk: Volume) -> edit Node fails format.Damaged | io.Error {
  from self

  if self is :saved(extent) {
    node = load(disk, extent)
    disk.release(extent)
    self = :changed(node)
  }

  :changed(node) = edit self else panic("the node was just loaded")
  node
}

// Writes the changed nodes, and returns where the root is.
pub fn Tree.save(take self, edit disk: Volume) -> Extent { save_below(edit disk, @root) }

const leaf_mark = u8('L')
const branch_mark = u8('B')

// After its mark, a leaf has keys and values, and a branch has keys and extents.
fn save_below(edit disk: Volume, link: Link) -> Extent {
  var out = List<u8>()
  match link {
    :saved(extent) => return extent
    :changed(:leaf(entries)) => {
      out.push(leaf_mark)
      for entry in entries {
        cursor.put_length_prefixed(edit out, entry.key)
        cursor.put_length_prefixed(edit out, entry.value)
      }
    }
    :changed(:branch(children)) => {
      out.push(branch_mark)
      for child in children {
        cursor.put_length_prefixed(edit out, child.low)
        format.put_extent(edit out, save_below(edit disk, child.link))
      }
    }
  }

  disk.write(out)
}

fn load(disk: Volume, extent: Extent) -> Node {
  if extent.size == 0 { return :leaf([]) }
  format.decode(disk.read(extent), "a tree node", read_node)
}

fn read_node(edit from: Cursor) -> Node {
  mark = from.u8()
  if mark == leaf_mark {
    var entries = List<Entry>()
    while not from.is_at_end() {
      entries.push(Entry { key: from.length_prefixed(), value: from.length_prefixed() })
    }

    return :leaf(entries)
  }

  var children = List<Child>()
  while not from.is_at_end() {
    children.push(Child {
      low: from.length_prefixed(),
      link: :saved(format.read_extent(edit from)),
    })
  }

  if mark != branch_mark or children.is_empty() { fail format.malformed("a tree node") }
  :branch(children)
}
