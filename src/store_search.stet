// Finds a folder's files by their names or their stems.
part of store

// A folder's files that answer to the label.
pub fn Store.find(edit self, query: Query, label: Label) -> List<Record> {
  claim if succeeds {
    every record in result {
      listing.answers_to(record.file, label) and listing.belongs(record.file.tags, query)
    }
  }

  claim if succeeds { Store.expect_known(tags: query.left_out) returned _ }

  // It reads every file that could be meant, and keeps all of those that are.
  claim if succeeds and Name.of(label.name) is some(name) {
    if label.id is some(id) {
      last Store.numbered(id: id) returned loaded and result == fitting(loaded, query, label)
    } else {
      last Store.records_of(ids: ids) returned loaded
        and Store.candidates(name: name, query: query) returned ids
        and result == fitting(loaded, query, label)
    }
  }

  @expect_known(query.left_out)
  name = Name.of(label.name) else return []
  var found = if label.id is some(id) {
    @numbered(name, id)
  } else {
    @records_of(@candidates(name, query))
  }

  found.retain(record => listing.answers_to(record.file, label) and record.file.is_in(query))
  found
}

spec fn fitting(loaded: [Record], query: Query, label: Label) -> [Record] {
  loaded.filter(record => listing.answers_to(record.file, label) and record.file.is_in(query))
}

// The record with that number, if there is one. If not, the index of names says whether it's lost.
fn Store.numbered(edit self, name: Name, id: FileId) -> List<Record> {
  found = @existing_records([id])
  if found.is_empty() { @records_of(@named_among(name, [id])) } else { found }
}

// Whether another file in the folder has this one's name.
pub fn Store.has_namesake(edit self, query: Query, file: File) -> Bool {
  // If many have it, the first few usually settle the question.
  first_few = @records_of(@first_named(file.name, few_records))
  if first_few.any(record => record.file.id != file.id and record.file.is_in(query)) { return true }
  @find(query, Label { name: file.name }).any(record => record.file.id != file.id)
}

// Reading this many records costs about as much as entering a small folder.
const few_records = 8

// Files that have the name, including all of those in the folder. Each will cost a record's read,
// so if they outnumber the blocks of the folder's shortest list, it's quicker to enter the folder.
fn Store.candidates(edit self, name: Name, query: Query) -> List<FileId> {
  // They're all the files of that name, or those of them in or around the whole folder, unless it's
  // empty.
  claim if succeeds {
    (any Store.first_named(_, named, limit) returned ids {
      named == name and ids == result and ids.size < limit
    })
      or (any Store.intersect(_, entered) returned folder {
        entered == query and Store.named_among(name: name, ids: folder.ids) returned result
      })
      or (any Store.around(_, entered) returned near {
        entered == query
          and near is some(ids)
          and Store.named_among(name: name, ids: ids) returned result
      })
      or any Store.file_count(_, tag) returned count { query.tags.has(tag) and count <= 0 }
  }

  if query.tags.is_empty() { return @first_named(name, Int.max_value()) }
  few = @first_named(name, few_records)
  if few.size < few_records { return few }

  shortest = @shortest_list(query.tags)
  if shortest <= 0 { return [] }

  block_count = shortest.ceil_div(skipping.ids_per_block)
  if block_count > few_records {
    named = @first_named(name, block_count)
    if named.size < block_count { return named }
  }

  if @around(query) is some(near) {
    named = @named_among(name, near)
    if named.size < few_records { return named }
  }

  @named_among(name, @intersect(query).ids)
}

// The files of the folder's shortest list that could be in it, if another list is far longer. That
// one could cost a block for each of them, so it's better to look for the name first.
fn Store.around(edit self, query: Query) -> Ids? {
  claim if succeeds and result is some(ids) {
    any tag_lists.read_in_range(_, table, tables) returned found {
      found.ids == ids and tables.has(table) and are_up_to_date(tables, query.tags)
    }
  }

  if query.conflict() is not none { return none }
  @expect_known(query.left_out)
  @expect_known(query.tags)
  needed = @skip_tables(query.tags)
  shortest = try needed.min_by(table => table.file_count)
  is_far_longer = (needed + @skip_tables(query.left_out)).any(
    table => table.blocks.size > few_records * shortest.blocks.size
  )
  if is_far_longer { tag_lists.read_in_range(@disk, shortest, needed).ids } else { none }
}

fn Store.shortest_list(edit self, tags: Tags) -> Int {
  var shortest = Int.max_value()
  for tag in tags { shortest = min(shortest, @file_count(tag)) }
  shortest
}

// A folder's files that answer to the label once their extensions are left off.
pub fn Store.find_by_stem(edit self, query: Query, label: Label) -> List<Record> {
  claim if succeeds {
    every record in result {
      listing.answers_to_stem(record.file, label) and listing.belongs(record.file.tags, query)
    }
  }

  claim if succeeds { Store.expect_known(tags: query.left_out) returned _ }

  // It reads every file that could be meant, and keeps all of those that are.
  claim if succeeds and not label.name.has(0) {
    if label.id is some(id) {
      last Store.numbered_by_stem(id: id) returned loaded
        and result == fitting_by_stem(loaded, query, label)
    } else {
      last Store.records_of(ids: ids) returned loaded
        and Store.stem_candidates(stem: label.name, query: query) returned ids
        and result == fitting_by_stem(loaded, query, label)
    }
  }

  @expect_known(query.left_out)
  if label.name.has(0) { return [] }  // No name has a NUL, and in a key it would end one.

  var found = if label.id is some(id) {
    @numbered_by_stem(label.name, id)
  } else {
    @records_of(@stem_candidates(label.name, query))
  }

  found.retain(record => listing.answers_to_stem(record.file, label) and record.file.is_in(query))
  found
}

spec fn fitting_by_stem(loaded: [Record], query: Query, label: Label) -> [Record] {
  loaded.filter(record => listing.answers_to_stem(record.file, label) and record.file.is_in(query))
}

// The record with that number, if there is one. If not, the index of names says whether it's lost.
fn Store.numbered_by_stem(edit self, stem: Str, id: FileId) -> List<Record> {
  found = @existing_records([id])
  if found.is_empty() { @records_of(@search_stem(stem, among: [id].list()).ids) } else { found }
}

// Reading a record costs about as much as looking at this many keys.
const keys_per_record = 8

// Files that include all of those in the folder that have the stem. As `candidates` does, it enters
// the folder if that's quicker than reading each of their records.
fn Store.stem_candidates(edit self, stem: Str, query: Query) -> Ids {
  // They're never from a search that was cut short, or that left out part of the folder.
  claim if succeeds {
    (any Store.search_stem(_, searched, among, _) returned search {
      searched == stem
        and search.is_complete
        and search.ids == result
        and (among is none
          or (any Store.intersect(_, entered) returned folder {
            entered == query and among == folder.ids[..]
          })
          or any Store.around(_, entered) returned near {
            entered == query and near is some(ids) and among == ids[..]
          })
    })
      or (any Store.intersect(_, entered) returned folder {
        entered == query and folder.ids == result
      })
      or any Store.file_count(_, tag) returned count { query.tags.has(tag) and count <= 0 }
  }

  if query.tags.is_empty() { return @search_stem(stem).ids }
  few = @search_stem(stem, max_keys: few_records)
  if few.is_complete { return few.ids }

  shortest = @shortest_list(query.tags)
  if shortest <= 0 { return [] }

  block_count = shortest.ceil_div(skipping.ids_per_block)
  if block_count > few_records {
    more = @search_stem(stem, max_keys: block_count)
    if more.is_complete { return more.ids }
  }

  if @around(query) is some(near) {
    found = @search_stem(stem, among: near, max_keys: near.size * keys_per_record)
    if found.is_complete and found.ids.size < few_records { return found.ids }
  }

  // A stem may have far more extensions than the folder has files, as with log.1, log.2 and so on.
  folder = @intersect(query).ids
  inside = @search_stem(stem, among: folder, max_keys: folder.size * keys_per_record)
  if inside.is_complete { inside.ids } else { folder }
}
