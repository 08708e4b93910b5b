// The files on a volume. Besides the skip tables of tag_lists, its tree has these entries:
//
//   '#'                     =>  the highest file number so far
//   'f', number             =>  contents' extent, name, tags
//   'n', name, 0, number    =>  nothing
//
// Numbers in keys are big-endian, so that they sort.
part store_check, store_lists, store_names, store_search

import ./folders { Query }
import ./format { Damaged }
import ./listing { File }
import ./names { FileId, Label, Name, Tags }
import ./records { Record }
import ./skipping { Ids }
import ./space { Run }
import ./tag_lists { Change, Intersection, SkipTable }
import ./tree { Tree }
import ./volume { Volume }

const last_id_key = "#"

pub data UnknownTag { tag: Name }

pub type OutOfNumbers {}

pub type Store {
  disk: Volume,
  index: Tree,
  last_id: FileId,

  // Changes wait here until the commit, so a block is rewritten once for all of them.
  pending: Map<Name, List<Change>> = Map(),

  // The lists that have been asked about, so that asking again doesn't load or write one.
  lists: Map<Name, OpenList> = Map(),
}

pub fn open(path: Path, access: volume.Access) -> Store {
  disk = volume.open(path, access)
  index = Tree(disk.header.root)
  var last_id: FileId = 0
  index.look_up(disk, [copy last_id_key.bytes], (_, value) => {
    last_id = value.le32(0) else fail format.malformed("the last file number")
  })

  if access is :changing { expect_none_after(index, disk, last_id) }
  Store { disk, index, last_id }
}

// A new file would be given the number of such a file, and would replace it.
fn expect_none_after(index: Tree, disk: Volume, last_id: FileId) {
  next = last_id.checked_add(1) else return
  index.scan(disk, record_key(next), (key, _) => {
    rest = key.strip_prefix("f") else return false
    fail too_high(id_in(rest))
  })
}

fn too_high(id: FileId) -> Damaged { Damaged { problem: "file {id} has too high a number" } }

pub fn disagreement(id: FileId) -> Damaged {
  Damaged { problem: "the indexes disagree about file {id}" }
}

pub fn Store.commit(take self) {
  // No list is saved without its changes.
  claim before Volume.commit(_, _) {
    every tag, changes in (old self).pending {
      tag_lists.update(tag: tag, changes: changes) returned _
    }
  }

  for tag, changes in replace(edit @pending, Map()) {
    tag_lists.update(edit @index, edit @disk, tag, changes)
  }

  @index.put(edit @disk, last_id_key, @last_id.le_bytes())
  root = (take @index).save(edit @disk)
  (take @disk).commit(root)
}

// A folder's files, in order of their numbers.
pub fn Store.files_with(edit self, query: Query) -> List<File> {
  // So `ls` and `all` have the same files.
  claim if succeeds {
    last Store.records_with(query: query) returned found
      and result == found.map(record => record.file)
  }

  var files = List<File>()
  for record in take @records_with(query) { files.push(take record.file) }
  files
}

pub fn Store.records_with(edit self, query: Query) -> List<Record> {
  claim if succeeds {
    every record in result { listing.belongs(record.file.tags, query) }
  }

  // Every file of the intersection is there, however many it has.
  claim if succeeds and not query.is_root() {
    last Store.intersect(query: query) returned found
      and result.map(record => record.file.id) == found.ids
  }

  var found = List<Record>()
  if query.is_root() {
    @each_record(record => found.push(record))
  } else {
    found = @records_of(@intersect(query).ids)
  }

  if found.first_where(record => not record.file.is_in(query)) is some(stray) {
    fail disagreement(stray.file.id)
  }

  found
}

fn Store.all_ids(self) -> Ids {
  var ids = List<FileId>()
  @index.each_with_prefix(@disk, "f", (rest, _) => ids.push(id_in(rest)))
  Ids.of(ids) else fail format.malformed("the tree")
}

pub fn Store.contents(self, record: Record) -> List<u8> { @disk.read(record.contents) }

pub fn Store.add(edit self, name: Name, tags: Tags, contents: [u8]) {
  // The file gets a number that no other has had, and joins the lists of just its tags.
  claim if succeeds {
    @last_id == old @last_id + 1 and every tag: Name {
      queued(@pending, tag) == queued(old @pending, tag) + change_to(tag, @last_id, [], tags)
    }
  }

  id = @last_id.checked_add(1) else fail OutOfNumbers {}
  @last_id = id
  @put_record(Record { file: File { id, name, tags }, contents: @disk.write(contents) })
  @index.put(edit @disk, name_key(name, id), [])
  @note_changes(id, from: [], to: tags)
}

// These take a record that was just found.
pub fn Store.set_contents(edit self, record: Record, contents: [u8]) {
  // The file keeps its name and its tags.
  claim before Store.put_record(_, saved) { saved.file == record.file }
  claim never uses Tree.put except [Store.put_record]
  claim never uses Tree.remove

  @disk.release(record.contents)
  @put_record(Record { ..record, contents: @disk.write(contents) })
}

pub fn Store.set_name(edit self, record: Record, name: Name) {
  @index.remove(edit @disk, name_key(record.file.name, record.file.id))
  @index.put(edit @disk, name_key(name, record.file.id), [])
  @put_record(Record { ..record, file: File { ..record.file, name } })
}

pub fn Store.set_tags(edit self, record: Record, tags: Tags) {
  // It saves just this file's record, with the same name and contents.
  claim before Tree.put(_, _, key, value) {
    key == record_key(record.file.id)
      and value == records.record_bytes(Record { ..record, file: File { ..record.file, tags } })
  }

  claim if succeeds { Tree.put returned _ }
  claim never uses Tree.remove
  claim never uses Volume.write
  claim never uses Volume.release except [Tree.put]
  claim @last_id == old @last_id

  claim every tag: Name {
    queued(@pending, tag)
      == queued(old @pending, tag) + change_to(tag, record.file.id, record.file.tags, tags)
  }

  @note_changes(record.file.id, from: record.file.tags, to: tags)
  @put_record(Record { ..record, file: File { ..record.file, tags } })
}

pub fn Store.remove(edit self, record: Record) {
  claim every tag: Name {
    queued(@pending, tag)
      == queued(old @pending, tag) + change_to(tag, record.file.id, record.file.tags, [])
  }

  id = record.file.id
  @note_changes(id, from: record.file.tags, to: [])
  @index.remove(edit @disk, name_key(record.file.name, id))
  @index.remove(edit @disk, record_key(id))
  @disk.release(record.contents)
}

fn Store.each_record<E>(self, visit: fn(take Record) fails E) {
  @index.each_with_prefix(@disk, "f", (rest, value) => visit(records.decode(id_in(rest), value)))
}

fn Store.records_of(self, ids: [FileId]) -> List<Record> {
  claim if succeeds { result.map(record => record.file.id) == ids }

  found = @existing_records(ids)
  if found.map(record => record.file.id) != ids {
    fail Damaged { problem: "a file is indexed, but has no record" }
  }

  found
}

fn Store.existing_records(self, ids: [FileId]) -> List<Record> {
  if ids.is_empty() { return [] }  // Even a search for nothing reads the tree's root.

  var found = List<Record>()
  @index.look_up(@disk, ids.map(record_key), (key, value) => {
    found.push(records.decode(id_in(key.last_items(4)), value))
  })

  found
}

fn record_key(id: FileId) -> List<u8> { concat(["f", id.be_bytes()]) }

// So saving one file's record can't replace another's.
pub proof fn record_keys_differ(a: FileId, b: FileId) {
  claim (record_key(a) == record_key(b)) == (a == b)
}

fn id_in(end_of_key: [u8]) -> FileId {
  if end_of_key.size == 4 and end_of_key.be32(0) is some(id) { return id }
  fail format.malformed("a key")
}

fn Store.put_record(edit self, record: Record) {
  @index.put(edit @disk, record_key(record.file.id), records.encode(record))
}
