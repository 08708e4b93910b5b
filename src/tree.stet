// A copy-on-write B+ tree that maps bytes to bytes, with a node in each extent.
//
// A node is read from the volume whenever it's needed, except by the searches that keep their
// nodes. Once it's changed it stays in memory, along with the nodes above it, until `save`. Empty
// nodes are removed, but sparse ones aren't merged.
import cursor { Cursor }
import io
import ./format { Extent }
import ./volume { Volume }

data Entry { key: List<u8>, value: List<u8> }

// A child has the keys from its `low` up to the next child's. The first also has any lower ones.
data Child { low: List<u8>, link: Link }

type Children = List<Child> where not it.is_empty()
type Node = leaf(List<Entry>) | branch(Children)
type Link = saved(Extent) | changed(Node)

// The keys that may be below a link: those from `low` up to, but not including, `high`.
data Bounds { low: [u8], high: [u8]? }

// Each level takes twice as many puts as the one before it, so only a damaged tree is taller.
const max_height = 64

type NodeSize = Size where it >= 3

pub type Tree {
  root: Link,
  max_node_size: NodeSize,

  // Saved nodes that needn't be read again. No block is reused before the commit, so none goes
  // stale.
  kept: Map<Extent, Frozen<Node>> = Map(),
}

// `max_node_size` is how many entries or children a node may have. Tests make it small.
pub fn Tree.new(root: Extent, max_node_size: NodeSize = 128) -> Tree {
  Tree { root: :saved(root), max_node_size }
}

// Visits the entries from the key `from` on, in order, until `visit` returns false.
pub fn Tree.scan<E>(self, disk: Volume, from: [u8], visit: fn([u8], [u8]) -> Bool fails E) {
  var start = copy from
  _ = skim_below(
    disk,
    @root,
    unbounded(),
    edit start,
    (key, value, edit _) => visit(key, value),
    recall: _ => none,
  )
}

// Like `scan`, for short searches that recur. It keeps the nodes that it reads, for the next one.
pub fn Tree.scan_and_keep<E>(
  edit self,
  disk: Volume,
  from: [u8],
  visit: fn([u8], [u8]) -> Bool fails E,
) {
  @skim_and_keep(disk, copy from, (key, value, edit _) => visit(key, value))
}

// Like `scan_and_keep`, but it can skip ahead, since `visit` may raise `from`.
pub fn Tree.skim_and_keep<E>(
  edit self,
  disk: Volume,
  take from: List<u8>,
  visit: fn([u8], [u8], edit List<u8>) -> Bool fails E,
) {
  _ = skim_below(disk, @root, unbounded(), edit from, visit, recall: extent => {
    @kept.get_or_insert_by(extent, () => Frozen.of(load(disk, extent)))
  })
}

// Visits the entries whose keys begin with `prefix`, in order, and passes the rest of each key.
pub fn Tree.each_with_prefix<E>(self, disk: Volume, prefix: [u8], visit: fn([u8], [u8]) fails E) {
  @scan(disk, prefix, (key, value) => {
    rest = key.strip_prefix(prefix) else return false
    visit(rest, value)
    true
  })
}

// To skim is to scan, skipping the keys below `from` as `visit` raises it. A node that has only
// those isn't read, and nor is one that `recall` supplies. Returns false once `visit` has.
fn skim_below<E>(
  disk: Volume,
  link: Link,
  bounds: Bounds,
  edit from: List<u8>,
  visit: fn([u8], [u8], edit List<u8>) -> Bool fails E,
  recall: fn(Extent) -> Frozen<Node>? fails format.Damaged | io.Error,
) -> Bool {
  max_depth max_height

  known = if link is :saved(extent) { recall(extent) } else { none }
  with_node(disk, link, bounds, known: known, use: node => match node {
    :leaf(entries) => {
      for entry in entries[position(entries, from)..] {
        if entry.key.less(from) { continue }
        if not visit(entry.key, entry.value, edit from) { return false }
      }

      true
    }
    :branch(children) => {
      for at in child_for(children, from)..children.size {
        inner = bounds.of_child(children, at)
        if inner.high is some(high) and not from.less(high) { continue }
        if not skim_below(disk, children[at].link, inner, edit from, visit, recall) { return false }
      }

      true
    }
  })
}

// Visits the entries that have these keys, which are in order. It reads each node at most once.
pub fn Tree.look_up<E>(self, disk: Volume, keys: [List<u8>], visit: fn([u8], [u8]) fails E) {
  look_up_below(disk, @root, unbounded(), keys, visit)
}

fn look_up_below<E>(
  disk: Volume,
  link: Link,
  bounds: Bounds,
  keys: [List<u8>],
  visit: fn([u8], [u8]) fails E,
) {
  max_depth max_height

  with_node(disk, link, bounds, node => match node {
    :leaf(entries) => for key in keys {
      if entries.get(position(entries, key)) is some(entry) and entry.key == key {
        visit(entry.key, entry.value)
      }
    }
    :branch(children) => {
      var rest = keys
      while rest.first() is some(first) {
        at = child_for(children, first)
        count = if children.get(at + 1) is some(next) {
          1 + rest[1..].partition_point(key => key.less(next.low))
        } else {
          rest.size
        }

        look_up_below(disk, children[at].link, bounds.of_child(children, at), rest[..count], visit)
        rest = rest[count..]
      }
    }
  })
}

// Visits the extent of each saved node.
pub fn Tree.each_extent(self, disk: Volume, visit: fn(Extent)) {
  each_extent_below(disk, @root, unbounded(), visit)
}

fn each_extent_below(disk: Volume, link: Link, bounds: Bounds, visit: fn(Extent)) {
  max_depth max_height

  if link is :saved(extent) { visit(extent) }
  with_node(disk, link, bounds, node => if node is :branch(children) {
    for at, child in children {
      each_extent_below(disk, child.link, bounds.of_child(children, at), visit)
    }
  })
}

// A node that's in the wrong place would hide keys from a search, and one that's in many places
// could keep a scan going forever. Its bounds rule out both.
fn with_node<T: Owned, E>(
  disk: Volume,
  link: Link,
  bounds: Bounds,
  known: Frozen<Node>? = none,
  use: fn(Node) -> T fails E,
) -> T {
  match link {
    :saved(extent) => {
      node = known else Frozen.of(load(disk, extent))
      if not bounds.fit(node.value) { fail format.malformed("the tree") }
      use(node.value)
    }
    :changed(node) => use(node)
  }
}

fn unbounded() -> Bounds { Bounds { low: [], high: none } }

fn Bounds.of_child(self, children: [Child], at: Size) -> Bounds {
  require at < children.size

  Bounds {
    low: if at == 0 { @low } else { children[at].low[..] },
    high: if at + 1 == children.size { @high } else { children[at + 1].low[..] },
  }
}

// A node's keys are in order, so it's enough to look at its ends.
fn Bounds.fit(self, node: Node) -> Bool {
  match node {
    :leaf(entries) => entries.is_empty() or @include(entries[0].key, entries[entries.size - 1].key)
    :branch(children) =>
      children.size < 2 or @include(children[1].low, children[children.size - 1].low)
  }
}

fn Bounds.include(self, first: [u8], last: [u8]) -> Bool {
  not first.less(@low) and (if @high is some(high) { last.less(high) } else { true })
}

fn position(entries: [Entry], key: [u8]) -> Int {
  entries.partition_point(entry => entry.key.less(key))
}

fn child_for(children: Children, key: [u8]) -> Int {
  children[1..].partition_point(child => not key.less(child.low))
}

pub fn Tree.put(edit self, edit disk: Volume, key: [u8], value: [u8]) {
  sibling = put_below(edit disk, edit @root, key, value, @max_node_size) else return
  first = Child { low: [], link: replace(edit @root, :saved(format.nothing)) }
  @root = :changed(:branch([first, sibling]))
}

// If the node overflows, returns its upper half.
fn put_below(
  edit disk: Volume,
  edit link: Link,
  key: [u8],
  value: [u8],
  max_size: NodeSize,
) -> Child? {
  max_depth max_height

  match edit link.for_change(edit disk) {
    :leaf(entries) => {
      at = position(entries, key)
      if edit entries.get(at) is some(entry) and entry.key == key {
        entry.value = copy value
        return none
      }

      entries.insert(at, Entry { key: copy key, value: copy value })
      if entries.size <= max_size { return none }
      upper = entries.split_off(entries.size / 2)
      Child { low: upper[0].key, link: :changed(:leaf(upper)) }
    }
    :branch(children) => {
      at = child_for(children, key)
      sibling = try put_below(edit disk, edit children[at].link, key, value, max_size)
      children.insert(at + 1, sibling)
      if children.size <= max_size { return none }
      upper = children.split_off(children.size / 2)
      Child { low: upper[0].low, link: :changed(:branch(upper)) }
    }
  }
}

pub fn Tree.remove(edit self, edit disk: Volume, key: [u8]) {
  if remove_below(edit disk, edit @root, key) { @root = :saved(format.nothing) }
  while @root is :changed(:branch([only])) { @root = copy only.link }
}

// Returns true if no key is left below the node, which the caller then drops.
fn remove_below(edit disk: Volume, edit link: Link, key: [u8]) -> Bool {
  max_depth max_height

  match edit link.for_change(edit disk) {
    :leaf(entries) => {
      at = position(entries, key)
      if entries.get(at) is some(entry) and entry.key == key { entries.remove(at) }
      entries.is_empty()
    }
    :branch(children) => {
      at = child_for(children, key)
      if not remove_below(edit disk, edit children[at].link, key) { return false }
      if children.size == 1 { return true }
      children.remove(at)
      false
    }
  }
}

// Brings the node into memory, and releases the blocks that it was in.
fn Link.for_change(edit self, edit disk: Volume) -> edit Node fails format.Damaged | io.Error {
  from self

  if self is :saved(extent) {
    node = load(disk, extent)
    disk.release(extent)
    self = :changed(node)
  }

  :changed(node) = edit self else panic("the node was just loaded")
  node
}

// Writes the changed nodes, and returns where the root is.
pub fn Tree.save(take self, edit disk: Volume) -> Extent { save_below(edit disk, @root) }

const leaf_mark = u8('L')
const branch_mark = u8('B')

// After its mark, a leaf has keys and values, and a branch has keys and extents.
fn save_below(edit disk: Volume, link: Link) -> Extent {
  var out = List<u8>()
  match link {
    :saved(extent) => return extent
    :changed(:leaf(entries)) => {
      out.push(leaf_mark)
      for entry in entries {
        cursor.put_length_prefixed(edit out, entry.key)
        cursor.put_length_prefixed(edit out, entry.value)
      }
    }
    :changed(:branch(children)) => {
      out.push(branch_mark)
      for child in children {
        cursor.put_length_prefixed(edit out, child.low)
        format.put_extent(edit out, save_below(edit disk, child.link))
      }
    }
  }

  disk.write(out)
}

fn load(disk: Volume, extent: Extent) -> Node {
  if extent.size == 0 { return :leaf([]) }
  node = format.decode(disk.read(extent), "a tree node", read_node)
  if not node.is_in_order() { fail format.malformed("a tree node") }
  node
}

// The first child's `low` isn't used, and may be out of date.
fn Node.is_in_order(self) -> Bool {
  match self {
    :leaf(entries) => every i in 1..entries.size { entries[i - 1].key.less(entries[i].key) }
    :branch(children) => every i in 2..children.size { children[i - 1].low.less(children[i].low) }
  }
}

fn read_node(edit from: Cursor) -> Node {
  mark = from.u8()
  if mark == leaf_mark {
    var entries = List<Entry>()
    while not from.is_at_end() {
      entries.push(Entry { key: from.length_prefixed(), value: from.length_prefixed() })
    }

    return :leaf(entries)
  }

  var children = List<Child>()
  while not from.is_at_end() {
    children.push(Child {
      low: from.length_prefixed(),
      link: :saved(format.read_extent(edit from)),
    })
  }

  if mark != branch_mark or children.is_empty() { fail format.malformed("a tree node") }
  :branch(children)
}
