// The files on a volume. Besides the skip tables of tag_lists, its tree has these entries:
//
//   '#'                     =>  the highest file number so far
//   'f', number             =>  contents' extent, name, tags
//   'n', name, 0, number    =>  nothing
//
// Numbers in keys are big-endian, so that they sort.
part store_check, store_stems

import ./folders { Query }
import ./format { Damaged }
import ./listing { File }
import ./names { FileId, Label, Name, Tags }
import ./records { Record }
import ./skipping { Ids }
import ./space { Run }
import ./tag_lists { Change, Intersection, SkipTable }
import ./tree { Tree }
import ./volume { Volume }

const last_id_key = "#"

pub data UnknownTag { tag: Name }

pub type OutOfNumbers {}

pub type Store {
  disk: Volume,
  index: Tree,
  last_id: FileId,

  // Changes wait here until the commit, so a block is rewritten once for all of them.
  pending: Map<Name, List<Change>> = Map(),

  // The lists that have been asked about, so that asking again doesn't load or write one.
  lists: Map<Name, OpenList> = Map(),
}

// A tag's list as it is now, once the `unseen` changes are made to it. Those are pending too.
data OpenList { table: SkipTable, unseen: List<Change> = [] }

pub fn open(path: Path, access: volume.Access) -> Store {
  disk = volume.open(path, access)
  index = Tree(disk.header.root)
  var last_id: FileId = 0
  index.look_up(disk, [copy last_id_key.bytes], (_, value) => {
    last_id = value.le32(0) else fail format.malformed("the last file number")
  })

  if access is :changing { expect_none_after(index, disk, last_id) }
  Store { disk, index, last_id }
}

// A new file would be given the number of such a file, and would replace it.
fn expect_none_after(index: Tree, disk: Volume, last_id: FileId) {
  next = last_id.checked_add(1) else return
  index.scan(disk, record_key(next), (key, _) => {
    rest = key.strip_prefix("f") else return false
    fail too_high(id_in(rest))
  })
}

fn too_high(id: FileId) -> Damaged { Damaged { problem: "file {id} has too high a number" } }

pub fn disagreement(id: FileId) -> Damaged {
  Damaged { problem: "the indexes disagree about file {id}" }
}

pub fn Store.commit(take self) {
  // No list is saved without its changes.
  claim before Volume.commit(_, _) {
    every tag, changes in (old self).pending {
      tag_lists.update(tag: tag, changes: changes) returned _
    }
  }

  for tag, changes in replace(edit @pending, Map()) {
    tag_lists.update(edit @index, edit @disk, tag, changes)
  }

  @index.put(edit @disk, last_id_key, @last_id.le_bytes())
  root = (take @index).save(edit @disk)
  (take @disk).commit(root)
}

// A folder's files, in order of their numbers.
pub fn Store.files_with(edit self, query: Query) -> List<File> {
  // So `ls` and `all` have the same files.
  claim if succeeds {
    last Store.records_with(query: query) returned found
      and result == found.map(record => record.file)
  }

  var files = List<File>()
  for record in take @records_with(query) { files.push(take record.file) }
  files
}

pub fn Store.records_with(edit self, query: Query) -> List<Record> {
  claim if succeeds {
    every record in result { listing.belongs(record.file.tags, query) }
  }

  // Every file of the intersection is there, however many it has.
  claim if succeeds and not query.is_root() {
    last Store.intersect(query: query) returned found
      and result.map(record => record.file.id) == found.ids
  }

  var found = List<Record>()
  if query.is_root() {
    @each_record(record => found.push(record))
  } else {
    found = @records_of(@intersect(query).ids)
  }

  if found.first_where(record => not record.file.is_in(query)) is some(stray) {
    fail disagreement(stray.file.id)
  }

  found
}

pub fn Store.intersect(edit self, query: Query) -> Intersection {
  // It intersects the lists of just the folder's tags, and subtracts just those that it leaves out.
  claim before tag_lists.intersect(_, tables) { are_up_to_date(tables, query.tags) }
  claim before tag_lists.subtract(_, found, tables) {
    are_up_to_date(tables, query.left_out)
      and if query.tags.is_empty() {
        Store.all_ids returned found.ids
      } else if query.tags.any(tag => query.left_out.has(tag)) {
        found.ids.is_empty() and tag_lists.intersect never called
      } else {
        tag_lists.intersect returned found
      }
  }

  claim if succeeds { tag_lists.subtract returned result }

  @expect_known(query.left_out)
  @expect_known(query.tags)
  left_out = @skip_tables(query.left_out)
  needed = @skip_tables(query.tags)
  found = if needed.is_empty() {
    Intersection { ids: @all_ids(), efforts: [] }
  } else if query.conflict() is not none {
    tag_lists.unread(needed)
  } else {
    tag_lists.intersect(@disk, needed)
  }

  tag_lists.subtract(@disk, found, left_out)
}

// Enters a folder through its lists as they're saved, so that the efforts are in real blocks.
pub fn Store.explain(edit self, query: Query) -> Intersection {
  for tag in query.tags + query.left_out { @update_list(tag) }
  @intersect(query)
}

spec fn are_up_to_date(tables: [read SkipTable], tags: Tags) -> Bool {
  Store.expect_known(tags: tags) returned _ and Store.skip_tables(tags: tags) returned tables
}

fn Store.skip_tables(self, tags: Tags) -> List<read SkipTable> {
  proved require every tag in tags { is_open(@lists, tag) }
  claim result.size == tags.size
  claim every i, tag in tags { @lists.get(tag)?.table == result[i] }

  tags.map(tag => @table(tag))
}

fn Store.table(self, tag: Name) -> read SkipTable {
  from self
  proved require is_open(@lists, tag)

  @lists[tag].table
}

// Whether a tag's list is in memory, with every change that's been made to it.
spec fn is_open(lists: Map<Name, OpenList>, tag: Name) -> Bool {
  lists.get(tag) is some(list) and list.unseen.is_empty()
}

// Loads a tag's skip table if this is the first time, and otherwise brings it up to date.
fn Store.open_list(edit self, tag: Name) {
  claim if succeeds { is_open(@lists, tag) }
  claim every other: Name { other == tag or @lists.get(other) == (old @lists).get(other) }

  // No change is missed, whether it came before the list was loaded or after.
  claim if succeeds {
    after Store.update_list returned _ { tag_lists.skip_table(tag: tag) returned _ }
  }

  claim if succeeds {
    match (old @lists).get(tag) {
      none => Store.update_list(tag: tag) returned _
        and last tag_lists.skip_table(tag: tag) returned table
        and table == @lists[tag].table
      some(list) if list.unseen.is_empty() => @lists[tag] == list
      some(list) => any SkipTable.apply(table, _, changes) returned _ {
        table == @lists[tag].table and changes == list.unseen
      }
    }
  }

  if edit @lists.get(tag) is some(list) {
    if not list.unseen.is_empty() { list.table.apply(@disk, replace(edit list.unseen, [])) }
  } else {
    @update_list(tag)
    @lists[tag] = OpenList { table: tag_lists.skip_table(@index, @disk, tag) }
  }
}

fn Store.all_ids(self) -> Ids {
  var ids = List<FileId>()
  @index.each_with_prefix(@disk, "f", (rest, _) => ids.push(id_in(rest)))
  Ids.of(ids) else fail format.malformed("the tree")
}

// A tag exists for as long as some file has it.
pub fn Store.is_tag(edit self, tag: Name) -> Bool { @file_count(tag) > 0 }

fn Store.file_count(edit self, tag: Name) -> Int {
  @open_list(tag)
  @table(tag).file_count
}

pub fn Store.expect_known(edit self, tags: [Name]) {
  claim if succeeds {
    every tag: Name {
      if tags.has(tag) or is_open(old @lists, tag) { is_open(@lists, tag) }
    }
  }

  for tag in tags {
    if not @is_tag(tag) { fail UnknownTag { tag } }
  }
}

// A folder's files that answer to the label.
pub fn Store.find(edit self, query: Query, label: Label) -> List<Record> {
  claim if succeeds {
    every record in result {
      listing.answers_to(record.file, label) and listing.belongs(record.file.tags, query)
    }
  }

  claim if succeeds { Store.expect_known(tags: query.left_out) returned _ }

  // It reads every file that could be meant, and keeps all of those that are.
  claim if succeeds and Name.of(label.name) is some(name) {
    if label.id is some(id) {
      last Store.numbered(id: id) returned loaded and result == fitting(loaded, query, label)
    } else {
      last Store.records_of(ids: ids) returned loaded
        and Store.candidates(name: name, query: query) returned ids
        and result == fitting(loaded, query, label)
    }
  }

  @expect_known(query.left_out)
  name = Name.of(label.name) else return []
  var found = if label.id is some(id) {
    @numbered(name, id)
  } else {
    @records_of(@candidates(name, query))
  }

  found.retain(record => listing.answers_to(record.file, label) and record.file.is_in(query))
  found
}

spec fn fitting(loaded: [Record], query: Query, label: Label) -> [Record] {
  loaded.filter(record => listing.answers_to(record.file, label) and record.file.is_in(query))
}

// The record with that number, if there is one. If not, the index of names says whether it's lost.
fn Store.numbered(edit self, name: Name, id: FileId) -> List<Record> {
  found = @existing_records([id])
  if found.is_empty() { @records_of(@named_among(name, [id])) } else { found }
}

// Whether any file's name begins with this one, which takes just one search to rule out.
pub fn Store.has_name_starting(edit self, start: Name) -> Bool {
  prefix = concat(["n", start])
  var is_found = false
  @index.skim(@disk, prefix, (key, _, edit _) => {
    is_found = key.starts_with(prefix)
    false
  })

  is_found
}

// Whether another file in the folder has this one's name.
pub fn Store.has_namesake(edit self, query: Query, file: File) -> Bool {
  // If many have it, the first few usually settle the question.
  first_few = @records_of(@first_named(file.name, few_records))
  if first_few.any(record => record.file.id != file.id and record.file.is_in(query)) { return true }
  @find(query, Label { name: file.name }).any(record => record.file.id != file.id)
}

// Reading this many records costs about as much as entering a small folder.
const few_records = 8

// Files that have the name, including all of those in the folder. Each will cost a record's read,
// so if they outnumber the blocks of the folder's shortest list, it's quicker to enter the folder.
fn Store.candidates(edit self, name: Name, query: Query) -> List<FileId> {
  // They're all the files of that name, or those of them in or around the whole folder, unless it's
  // empty.
  claim if succeeds {
    (any Store.first_named(_, named, limit) returned ids {
      named == name and ids == result and ids.size < limit
    })
      or (any Store.intersect(_, entered) returned folder {
        entered == query and Store.named_among(name: name, ids: folder.ids) returned result
      })
      or (any Store.around(_, entered) returned near {
        entered == query
          and near is some(ids)
          and Store.named_among(name: name, ids: ids) returned result
      })
      or any Store.file_count(_, tag) returned count { query.tags.has(tag) and count <= 0 }
  }

  if query.tags.is_empty() { return @first_named(name, Int.max_value()) }
  few = @first_named(name, few_records)
  if few.size < few_records { return few }

  shortest = @shortest_list(query.tags)
  if shortest <= 0 { return [] }

  block_count = shortest.ceil_div(skipping.ids_per_block)
  if block_count > few_records {
    named = @first_named(name, block_count)
    if named.size < block_count { return named }
  }

  if @around(query) is some(near) {
    named = @named_among(name, near)
    if named.size < few_records { return named }
  }

  @named_among(name, @intersect(query).ids)
}

// The files of the folder's shortest list that could be in it, if another list is far longer. That
// one could cost a block for each of them, so it's better to look for the name first.
fn Store.around(edit self, query: Query) -> Ids? {
  claim if succeeds and result is some(ids) {
    any tag_lists.read_in_range(_, table, tables) returned found {
      found.ids == ids and tables.has(table) and are_up_to_date(tables, query.tags)
    }
  }

  if query.conflict() is not none { return none }
  @expect_known(query.left_out)
  @expect_known(query.tags)
  needed = @skip_tables(query.tags)
  shortest = try needed.min_by(table => table.file_count)
  is_far_longer = (needed + @skip_tables(query.left_out)).any(
    table => table.blocks.size > few_records * shortest.blocks.size
  )
  if is_far_longer { tag_lists.read_in_range(@disk, shortest, needed).ids } else { none }
}

fn Store.shortest_list(edit self, tags: Tags) -> Int {
  var shortest = Int.max_value()
  for tag in tags { shortest = min(shortest, @file_count(tag)) }
  shortest
}

// The first `limit` files that have the name, or all of them if there are fewer.
fn Store.first_named(edit self, name: Name, limit: Int) -> List<FileId> {
  prefix = name_prefix(name)
  var ids = List<FileId>()
  @index.skim(@disk, prefix, (key, _, edit _) => {
    // It stops only at another name or at the limit.
    claim if succeeds { result == (key.starts_with(prefix) and ids.size < limit) }

    rest = key.strip_prefix(prefix) else return false
    ids.push(id_in(rest))
    ids.size < limit
  })

  ids
}

fn Store.named_among(edit self, name: Name, ids: Ids) -> List<FileId> {
  claim before Tree.skim(_, _, from, _) { from == name_key(name, ids[0]) }
  claim if succeeds { ids.is_empty() or Tree.skim returned _ }

  first = ids.first() else return []
  prefix = name_prefix(name)
  var named = List<FileId>()
  @index.skim(@disk, name_key(name, first), (key, _, edit next) => {
    // It takes each key of one of the files, and never stops or skips ahead past such a key.
    claim if succeeds and key.strip_prefix(prefix) is some(rest) {
      rest.be32(0) is some(number)
        and named == old named + if ids.has(number) { [number] } else { [] }
        and (result or every each in ids { each < number })
        and (next == old next or any to in ids {
          next == name_key(name, to) and every each in ids { each < number or to <= each }
        })
    }

    id = id_in(key.strip_prefix(prefix) else return false)
    nearest = ids.get(ids.partition_point(each => each < id)) else return false
    if nearest == id { named.push(id) } else { next = name_key(name, nearest) }
    true
  })

  named
}

pub fn Store.contents(self, record: Record) -> List<u8> { @disk.read(record.contents) }

pub fn Store.add(edit self, name: Name, tags: Tags, contents: [u8]) {
  // The file gets a number that no other has had, and joins the lists of just its tags.
  claim if succeeds {
    @last_id == old @last_id + 1 and every tag: Name {
      queued(@pending, tag) == queued(old @pending, tag) + change_to(tag, @last_id, [], tags)
    }
  }

  id = @last_id.checked_add(1) else fail OutOfNumbers {}
  @last_id = id
  @put_record(Record { file: File { id, name, tags }, contents: @disk.write(contents) })
  @index.put(edit @disk, name_key(name, id), [])
  @note_changes(id, from: [], to: tags)
}

// These take a record that was just found.
pub fn Store.set_contents(edit self, record: Record, contents: [u8]) {
  // The file keeps its name and its tags.
  claim before Store.put_record(_, saved) { saved.file == record.file }
  claim never uses Tree.put except [Store.put_record]
  claim never uses Tree.remove

  @disk.release(record.contents)
  @put_record(Record { ..record, contents: @disk.write(contents) })
}

pub fn Store.set_name(edit self, record: Record, name: Name) {
  @index.remove(edit @disk, name_key(record.file.name, record.file.id))
  @index.put(edit @disk, name_key(name, record.file.id), [])
  @put_record(Record { ..record, file: File { ..record.file, name } })
}

pub fn Store.set_tags(edit self, record: Record, tags: Tags) {
  // It saves just this file's record, with the same name and contents.
  claim before Tree.put(_, _, key, value) {
    key == record_key(record.file.id)
      and value == records.record_bytes(Record { ..record, file: File { ..record.file, tags } })
  }

  claim if succeeds { Tree.put returned _ }
  claim never uses Tree.remove
  claim never uses Volume.write
  claim never uses Volume.release except [Tree.put]
  claim @last_id == old @last_id

  claim every tag: Name {
    queued(@pending, tag)
      == queued(old @pending, tag) + change_to(tag, record.file.id, record.file.tags, tags)
  }

  @note_changes(record.file.id, from: record.file.tags, to: tags)
  @put_record(Record { ..record, file: File { ..record.file, tags } })
}

pub fn Store.remove(edit self, record: Record) {
  claim every tag: Name {
    queued(@pending, tag)
      == queued(old @pending, tag) + change_to(tag, record.file.id, record.file.tags, [])
  }

  id = record.file.id
  @note_changes(id, from: record.file.tags, to: [])
  @index.remove(edit @disk, name_key(record.file.name, id))
  @index.remove(edit @disk, record_key(id))
  @disk.release(record.contents)
}

spec fn queued(pending: Map<Name, List<Change>>, tag: Name) -> List<Change> {
  pending.get(tag) else []
}

// What a tag's list has to be told, when a file's tags change.
spec fn change_to(tag: Name, id: FileId, from: [Name], to: [Name]) -> List<Change> {
  if from.has(tag) == to.has(tag) { [] } else { [Change { id, has_tag: to.has(tag) }] }
}

fn Store.note_changes(edit self, id: FileId, from: Tags, to: Tags) {
  claim every tag: Name {
    queued(@pending, tag) == queued(old @pending, tag) + change_to(tag, id, from, to)
  }

  lost = names.tags_without(from, to)
  for at, tag in lost {
    invariant every each: Name {
      queued(@pending, each)
        == queued(old @pending, each)
          + if lost[..at].has(each) { change_to(each, id, from, to) } else { [] }
    }

    @note_change(tag, Change { id, has_tag: false })
  }

  gained = names.tags_without(to, from)
  for at, tag in gained {
    invariant every each: Name {
      queued(@pending, each)
        == queued(old @pending, each)
          + if lost.has(each) or gained[..at].has(each) {
            change_to(each, id, from, to)
          } else {
            []
          }
    }

    @note_change(tag, Change { id, has_tag: true })
  }
}

fn Store.note_change(edit self, tag: Name, change: Change) {
  claim queued(@pending, tag) == queued(old @pending, tag) + [change]
  claim every other: Name {
    other == tag or queued(@pending, other) == queued(old @pending, other)
  }

  // A list that's in memory is told too.
  claim if (old @lists).get(tag) is some(list) {
    @lists.get(tag) == OpenList { ..list, unseen: list.unseen + [change] }
  }

  @pending.get_or_insert(tag, []).push(change)
  if edit @lists.get(tag) is some(list) { list.unseen.push(change) }
}

fn Store.update_list(edit self, tag: Name) {
  claim if succeeds and (old @pending).get(tag) is some(waiting) {
    tag_lists.update(tag: tag, changes: waiting) returned _ and not @pending.has(tag)
  }

  claim every other: Name {
    other == tag or queued(@pending, other) == queued(old @pending, other)
  }

  claim every other: Name { other == tag or @lists.get(other) == (old @lists).get(other) }

  changes = @pending.swap_remove(tag) else return
  _ = @lists.swap_remove(tag)
  tag_lists.update(edit @index, edit @disk, tag, changes)
}

fn Store.each_record<E>(self, visit: fn(take Record) fails E) {
  @index.each_with_prefix(@disk, "f", (rest, value) => visit(records.decode(id_in(rest), value)))
}

fn Store.records_of(self, ids: [FileId]) -> List<Record> {
  claim if succeeds { result.map(record => record.file.id) == ids }

  found = @existing_records(ids)
  if found.map(record => record.file.id) != ids {
    fail Damaged { problem: "a file is indexed, but has no record" }
  }

  found
}

fn Store.existing_records(self, ids: [FileId]) -> List<Record> {
  if ids.is_empty() { return [] }  // Even a search for nothing reads the tree's root.

  var found = List<Record>()
  @index.look_up(@disk, ids.map(record_key), (key, value) => {
    found.push(records.decode(id_in(key.last_items(4)), value))
  })

  found
}

fn record_key(id: FileId) -> List<u8> { concat(["f", id.be_bytes()]) }

// So saving one file's record can't replace another's.
pub proof fn record_keys_differ(a: FileId, b: FileId) {
  claim (record_key(a) == record_key(b)) == (a == b)
}

// A Name has no NUL, so this is the start of just its own keys.
fn name_prefix(name: Name) -> List<u8> { concat(["n", name, [0]]) }

fn name_key(name: Name, id: FileId) -> List<u8> { concat([name_prefix(name), id.be_bytes()]) }

fn id_in(end_of_key: [u8]) -> FileId {
  if end_of_key.size == 4 and end_of_key.be32(0) is some(id) { return id }
  fail format.malformed("a key")
}

fn Store.put_record(edit self, record: Record) {
  @index.put(edit @disk, record_key(record.file.id), records.encode(record))
}
