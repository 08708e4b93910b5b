// What's saved of a file: the extent of its contents, its name, and then its tags.
import cursor { Cursor }
import leb128
import ./format { Extent, extent_bytes }
import ./listing { File }
import ./names { FileId, Name, Tags }

pub data Record { file: File, contents: Extent }

pub proof fn reads_back(record: Record) { claim decode(record.file.id, encode(record)) == record }

pub spec fn record_bytes(record: Record) -> List<u8> {
  extent_bytes(record.contents)
    + name_bytes(record.file.name)
    + record.file.tags.flat_map(name_bytes)
}

spec fn name_bytes(name: Name) -> List<u8> { leb128.encoding(name.size) + name.bytes }

pub fn encode(record: Record) -> List<u8> {
  claim result == record_bytes(record)

  var value = List<u8>()
  format.put_extent(edit value, record.contents)
  cursor.put_length_prefixed(edit value, record.file.name)
  for at, tag in record.file.tags {
    invariant value
      == extent_bytes(record.contents)
        + name_bytes(record.file.name)
        + record.file.tags[..at].flat_map(name_bytes)

    cursor.put_length_prefixed(edit value, tag)
  }

  value
}

pub fn decode(id: FileId, value: [u8]) -> Record {
  claim every record: Record {
    if record.file.id == id and value == record_bytes(record) { succeeds and result == record }
  }

  format.decode(value, "a file's record", (edit from) => {
    contents = format.read_extent(edit from)
    name = read_name(edit from)
    Record { file: File { id, name, tags: read_tags(edit from) }, contents }
  })
}

fn read_tags(edit from: Cursor) -> Tags {
  claim every tags: Tags {
    if old from.rest == tags.flat_map(name_bytes) { succeeds and result == tags }
  }

  var listed = List<Name>()
  while not from.is_at_end() {
    invariant every tags: Tags {
      if old from.rest == tags.flat_map(name_bytes) {
        listed.is_prefix_of(tags) and from.rest == tags[listed.size..].flat_map(name_bytes)
      }
    }

    listed.push(read_name(edit from))
  }

  Tags.of(listed) else fail format.malformed("a file's list of tags")
}

fn read_name(edit from: Cursor) -> Name {
  claim every name: Name {
    if (old from.rest).starts_with(name_bytes(name)) {
      succeeds and result == name and old from.rest == name_bytes(name) + from.rest
    }
  }

  text = from.length_prefixed().utf8() else fail format.malformed("a name")
  Name.of(text) else fail format.malformed("a name")
}
