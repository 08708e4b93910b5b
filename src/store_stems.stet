// Finds files by their stems, which are their names without an extension. It needs no index of its
// own, since the names that begin with a stem and a dot are together in the index of names.
part of store

// A folder's files that answer to the label once their extensions are left off.
pub fn Store.find_by_stem(edit self, query: Query, label: Label) -> List<Record> {
  claim if succeeds {
    every record in result {
      listing.answers_to_stem(record.file, label) and listing.belongs(record.file.tags, query)
    }
  }

  claim if succeeds { Store.expect_known(tags: query.left_out) returned _ }

  // It reads every file that could be meant, and keeps all of those that are.
  claim if succeeds and not label.name.has(0) {
    if label.id is some(id) {
      last Store.numbered_by_stem(id: id) returned loaded
        and result == fitting_by_stem(loaded, query, label)
    } else {
      last Store.records_of(ids: ids) returned loaded
        and Store.stem_candidates(stem: label.name, query: query) returned ids
        and result == fitting_by_stem(loaded, query, label)
    }
  }

  @expect_known(query.left_out)
  if label.name.has(0) { return [] }  // No name has a NUL, and in a key it would end one.

  var found = if label.id is some(id) {
    @numbered_by_stem(label.name, id)
  } else {
    @records_of(@stem_candidates(label.name, query))
  }

  found.retain(record => listing.answers_to_stem(record.file, label) and record.file.is_in(query))
  found
}

spec fn fitting_by_stem(loaded: [Record], query: Query, label: Label) -> [Record] {
  loaded.filter(record => listing.answers_to_stem(record.file, label) and record.file.is_in(query))
}

// The record with that number, if there is one. If not, the index of names says whether it's lost.
fn Store.numbered_by_stem(edit self, stem: Str, id: FileId) -> List<Record> {
  found = @existing_records([id])
  if found.is_empty() { @records_of(@search_stem(stem, among: [id].list()).ids) } else { found }
}

// Reading a record costs about as much as looking at this many keys.
const keys_per_record = 8

// Files that include all of those in the folder that have the stem. As `candidates` does, it enters
// the folder if that's quicker than reading each of their records.
fn Store.stem_candidates(edit self, stem: Str, query: Query) -> Ids {
  // They're never from a search that was cut short, or that left out part of the folder.
  claim if succeeds {
    (any Store.search_stem(_, searched, among, _) returned search {
      searched == stem
        and search.is_complete
        and search.ids == result
        and (among is none
          or (any Store.intersect(_, entered) returned folder {
            entered == query and among == folder.ids[..]
          })
          or any Store.around(_, entered) returned near {
            entered == query and near is some(ids) and among == ids[..]
          })
    })
      or (any Store.intersect(_, entered) returned folder {
        entered == query and folder.ids == result
      })
      or any Store.file_count(_, tag) returned count { query.tags.has(tag) and count <= 0 }
  }

  if query.tags.is_empty() { return @search_stem(stem).ids }
  few = @search_stem(stem, max_keys: few_records)
  if few.is_complete { return few.ids }

  shortest = @shortest_list(query.tags)
  if shortest <= 0 { return [] }

  block_count = shortest.ceil_div(skipping.ids_per_block)
  if block_count > few_records {
    more = @search_stem(stem, max_keys: block_count)
    if more.is_complete { return more.ids }
  }

  if @around(query) is some(near) {
    found = @search_stem(stem, among: near, max_keys: near.size * keys_per_record)
    if found.is_complete and found.ids.size < few_records { return found.ids }
  }

  // A stem may have far more extensions than the folder has files, as with log.1, log.2 and so on.
  folder = @intersect(query).ids
  inside = @search_stem(stem, among: folder, max_keys: folder.size * keys_per_record)
  if inside.is_complete { inside.ids } else { folder }
}

data StemSearch { ids: Ids, is_complete: Bool }

// The files that have the stem, or those of them that are `among` some. It's complete unless the
// index has more than `max_keys` keys that it has to look at.
fn Store.search_stem(
  edit self,
  stem: Str,
  among: [FileId]? = none,
  max_keys: Int = Int.max_value(),
) -> StemSearch {
  claim if succeeds and max_keys == Int.max_value() { result.is_complete }

  prefix = concat(["n", stem, "."])
  var ids = List<FileId>(), key_count = 0

  // This starts after the name that ends at the dot.
  @index.skim(@disk, concat([prefix, [1]]), (key, _, edit next) => {
    rest = key.strip_prefix(prefix) else return false
    key_count += 1
    if key_count > max_keys { return false }

    (ending, some(number)) = rest.cut(0) else fail format.malformed("a key")
    id = id_in(number)
    if ending.find('.') is some(dot) {
      // This skips all the names that have a second dot there, since a slash sorts just after one.
      next = concat([prefix, ending[..dot], "/"])
    } else if among is some(wanted) {
      // This skips to the name's next file that's wanted, or else to the next name.
      match wanted.get(wanted.partition_point(each => each < id)) {
        some(nearest) if nearest == id => ids.push(id)
        some(nearest) => next = concat([prefix, ending, [0], nearest.be_bytes()])
        none => next = concat([prefix, ending, [1]])
      }
    } else {
      ids.push(id)
    }

    true
  })

  ids.sort()
  StemSearch {
    ids: Ids.of(ids) else fail format.malformed("the index of names"),
    is_complete: key_count <= max_keys,
  }
}
