// Finds a folder's files by name, in the cheapest way that's sure to miss none.
part of store

// How a label gives a file's name: in full, or as its stem, which leaves off the extension.
pub type Spelling = whole | stem

// A folder's files that answer to the label.
pub fn Store.find(
  edit self,
  query: Query,
  label: Label,
  spelling: Spelling = :whole,
) -> List<Record> {
  claim if succeeds {
    every record in result { fits(record.file, label, spelling) }
  }

  claim if succeeds {
    every record in result { listing.belongs(record.file.tags, query) }
  }

  claim if succeeds { Store.expect_known(tags: query.left_out) returned _ }

  // It reads every file that could be meant, and keeps all of those that are.
  claim if succeeds and could_be_indexed(label, spelling) {
    if label.id is some(id) {
      last Store.numbered(id: id) returned loaded
        and result == fitting(loaded, query, label, spelling)
    } else {
      last Store.records_of(ids: ids) returned loaded
        and result == fitting(loaded, query, label, spelling)
        and any Store.candidates(_, sought, folder) returned given {
          is_for(sought, label, spelling) and folder == query and given == ids
        }
    }
  }

  @expect_known(query.left_out)
  sought = sought_for(label.name, spelling) else return []
  var found = if label.id is some(id) {
    @numbered(sought, id)
  } else {
    @records_of(@candidates(sought, query))
  }

  found.retain(
    record => record.file.is_in(query) and match spelling {
      :whole => listing.answers_to(record.file, label)
      :stem => listing.answers_to_stem(record.file, label)
    }
  )

  found
}

spec fn fits(file: File, label: Label, spelling: Spelling) -> Bool {
  match spelling {
    :whole => listing.answers_to(file, label)
    :stem => listing.answers_to_stem(file, label)
  }
}

spec fn fitting(loaded: [Record], query: Query, label: Label, spelling: Spelling) -> [Record] {
  loaded.filter(record => record.file.is_in(query) and fits(record.file, label, spelling))
}

spec fn could_be_indexed(label: Label, spelling: Spelling) -> Bool {
  match spelling {
    :whole => Name.of(label.name) is not none
    :stem => not label.name.has(0)
  }
}

spec fn is_for(sought: Sought, label: Label, spelling: Spelling) -> Bool {
  match sought {
    :name(name) => spelling is :whole and name == label.name
    :stem(stem) => spelling is :stem and stem == label.name
  }
}

// Returns none if no file could answer to the word.
fn sought_for(word: Str, spelling: Spelling) -> Sought? {
  match spelling {
    :whole => :name(try Name.of(word))
    :stem if word.has(0) => none  // No name has a NUL, and in a key it would end one.
    :stem => :stem(word)
  }
}

// The record with that number, if there is one. If not, the index of names says whether it's lost.
fn Store.numbered(edit self, sought: Sought, id: FileId) -> List<Record> {
  found = @existing_records([id])
  if found.is_empty() { @records_of(@search_among(sought, [id]).ids) } else { found }
}

// Whether another file in the folder has this one's name.
pub fn Store.has_namesake(edit self, query: Query, file: File) -> Bool {
  // If many have it, the first few usually settle the question.
  first_few = @records_of(@first_named(file.name, few_records))
  if first_few.any(record => record.file.id != file.id and record.file.is_in(query)) { return true }
  @find(query, Label { name: file.name }).any(record => record.file.id != file.id)
}

// Reading this many records costs about as much as entering a small folder.
const few_records = 8

// Reading a record costs about as much as looking at this many keys.
const keys_per_record = 8

// Files that include all of those in the folder that have the name or the stem. Each will cost a
// record's read, so it tries ever dearer ways to leave only a few.
fn Store.candidates(edit self, sought: Sought, query: Query) -> List<FileId> {
  // They're never from a search that was cut short, or that left out part of the folder, unless the
  // folder is empty.
  claim if succeeds {
    (any Store.search(_, searched, _) returned found {
      searched == sought and found.is_complete and found.ids == result
    })
      or (any Store.search_among(_, searched, among, _) returned found {
        searched == sought
          and found.is_complete
          and found.ids == result
          and (is_folder(among, query) or is_superset(among, query))
      })
      or (sought is :stem(_) and is_folder(result, query))
      or any Store.file_count(_, tag) returned count { query.tags.has(tag) and count <= 0 }
  }

  // Without a tag, there's no list to narrow them by. With few of them, there's no need.
  if query.tags.is_empty() { return @search(sought).ids }
  few = @search(sought, max_keys: few_records)
  if few.is_complete { return few.ids }

  // Their records are still cheaper than the folder if its shortest list has more blocks.
  fewest = @fewest_files(query.tags)
  if fewest <= 0 { return [] }
  block_count = fewest.ceil_div(skipping.ids_per_block)
  if block_count > few_records {
    more = @search(sought, max_keys: block_count)
    if more.is_complete { return more.ids }
  }

  // The shortest list alone may leave few enough.
  if @superset_from_shortest_list(query) is some(superset) {
    near = @search_among(sought, superset, max_keys: superset.size * keys_per_record)
    if near.is_complete and near.ids.size < few_records { return near.ids }
  }

  // A stem may have far more extensions than the folder has files, as with log.1, log.2 and so on.
  folder = @intersect(query).ids
  inside = @search_among(sought, folder, max_keys: folder.size * keys_per_record)
  if inside.is_complete { inside.ids } else { folder }
}

spec fn is_folder(ids: [FileId], query: Query) -> Bool {
  any Store.intersect(_, entered) returned folder { entered == query and folder.ids == ids }
}

spec fn is_superset(ids: [FileId], query: Query) -> Bool {
  any Store.superset_from_shortest_list(_, entered) returned found {
    entered == query and found is some(superset) and superset == ids
  }
}

// How many files the rarest of these tags has.
fn Store.fewest_files(edit self, tags: Tags) -> Int {
  var fewest = Int.max_value()
  for tag in tags { fewest = min(fewest, @file_count(tag)) }
  fewest
}

// A list with more than this many times another's blocks is far longer.
const far_longer_ratio = 8

// All the files of the folder, and perhaps others, from just its shortest list. A far longer list
// could cost a block for each of them. If there's no such list, or the folder can have no file, it
// returns none, since it's as quick to enter the folder.
fn Store.superset_from_shortest_list(edit self, query: Query) -> Ids? {
  claim if succeeds and result is some(ids) {
    any tag_lists.read_in_range(_, table, tables) returned found {
      found.ids == ids and tables.has(table) and are_up_to_date(tables, query.tags)
    }
  }

  if query.conflict() is not none { return none }
  @open_lists(query.left_out)
  @open_lists(query.tags)
  needed = @skip_tables(query.tags)
  shortest = try needed.min_by(table => table.file_count)
  is_far_longer = (needed + @skip_tables(query.left_out)).any(
    table => table.blocks.size > far_longer_ratio * shortest.blocks.size
  )
  if is_far_longer { tag_lists.read_in_range(@disk, shortest, needed).ids } else { none }
}
