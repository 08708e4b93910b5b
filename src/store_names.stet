// Reads the index of names. Stems, which are names without their extensions, need no index of their
// own, since the names that begin with a stem and a dot are together in this one.
part of store

// A Name has no NUL, so this is the start of just its own keys.
fn name_prefix(name: Name) -> List<u8> { concat(["n", name, [0]]) }

fn name_key(name: Name, id: FileId) -> List<u8> { concat([name_prefix(name), id.be_bytes()]) }

// Whether any file's name begins with this one, which takes just one search to rule out.
pub fn Store.has_name_starting(edit self, start: Name) -> Bool {
  prefix = concat(["n", start])
  var is_found = false
  @index.scan_and_keep(@disk, prefix, (key, _) => {
    is_found = key.starts_with(prefix)
    false
  })

  is_found
}

type Sought = name(Name) | stem(Str)

// The files that a search found, in order. They're all that it was asked for only if it's complete.
data Search { ids: List<FileId>, is_complete: Bool }

// The files that have the name or the stem. It gives up at about `max_keys` keys.
fn Store.search(edit self, sought: Sought, max_keys: Int = Int.max_value()) -> Search {
  claim if succeeds and max_keys == Int.max_value() { result.is_complete }
  claim if succeeds and result.is_complete {
    match sought {
      :name(name) => any Store.first_named(_, named, limit) returned ids {
        named == name and ids == result.ids and ids.size < limit
      }
      :stem(stem) => Store.search_stem(stem: stem, among: none) returned result
    }
  }

  match sought {
    :name(name) => {
      ids = @first_named(name, limit: max_keys)
      Search { is_complete: ids.size < max_keys, ids }
    }
    :stem(stem) => @search_stem(stem, among: none, max_keys)
  }
}

// Those of these files that have the name or the stem. Only a stem can run past `max_keys`, since a
// name takes at most two keys for each file.
fn Store.search_among(
  edit self,
  sought: Sought,
  among: Ids,
  max_keys: Int = Int.max_value(),
) -> Search {
  claim if succeeds {
    match sought {
      :name(name) =>
        result.is_complete and Store.named_among(name: name, ids: among) returned result.ids
      :stem(stem) => any Store.search_stem(_, searched, wanted, _) returned found {
        searched == stem and wanted == among[..] and found == result
      }
    }
  }

  match sought {
    :name(name) => Search { ids: @named_among(name, among), is_complete: true }
    :stem(stem) => @search_stem(stem, among, max_keys)
  }
}

// The first `limit` files that have the name, or all of them if there are fewer.
fn Store.first_named(edit self, name: Name, limit: Int) -> List<FileId> {
  prefix = name_prefix(name)
  var ids = List<FileId>()
  @index.scan_and_keep(@disk, prefix, (key, _) => {
    // It stops only at another name or at the limit.
    claim if succeeds { result == (key.starts_with(prefix) and ids.size < limit) }

    rest = key.strip_prefix(prefix) else return false
    ids.push(id_in(rest))
    ids.size < limit
  })

  ids
}

fn Store.named_among(edit self, name: Name, ids: Ids) -> List<FileId> {
  claim before Tree.skim_and_keep(_, _, from, _) { from == name_key(name, ids[0]) }
  claim if succeeds { ids.is_empty() or Tree.skim_and_keep returned _ }

  first = ids.first() else return []
  prefix = name_prefix(name)
  var named = List<FileId>()
  @index.skim_and_keep(@disk, name_key(name, first), (key, _, edit next) => {
    // It takes each key of one of the files, and never stops or skips ahead past such a key.
    claim if succeeds and key.strip_prefix(prefix) is some(rest) {
      rest.be32(0) is some(number)
        and named == old named + if ids.has(number) { [number] } else { [] }
        and (result or every each in ids { each < number })
        and (next == old next or any to in ids {
          next == name_key(name, to) and every each in ids { each < number or to <= each }
        })
    }

    id = id_in(key.strip_prefix(prefix) else return false)
    nearest = ids.get(ids.partition_point(each => each < id)) else return false
    if nearest == id { named.push(id) } else { next = name_key(name, nearest) }
    true
  })

  named
}

// The files that have the stem, or those of them that are `among` some. It's complete unless the
// index has more than `max_keys` keys that it has to look at.
fn Store.search_stem(edit self, stem: Str, among: [FileId]?, max_keys: Int) -> Search {
  claim if succeeds and max_keys == Int.max_value() { result.is_complete }

  prefix = concat(["n", stem, "."])
  var ids = List<FileId>(), key_count = 0

  // This starts after the name that ends at the dot.
  @index.skim_and_keep(@disk, concat([prefix, [1]]), (key, _, edit next) => {
    rest = key.strip_prefix(prefix) else return false
    key_count += 1
    if key_count > max_keys { return false }

    (ending, some(number)) = rest.cut(0) else fail format.malformed("a key")
    id = id_in(number)
    if ending.find('.') is some(dot) {
      // This skips all the names that have a second dot there, since a slash sorts just after one.
      next = concat([prefix, ending[..dot], "/"])
    } else if among is some(wanted) {
      // This skips to the name's next file that's wanted, or else to the next name.
      match wanted.get(wanted.partition_point(each => each < id)) {
        some(nearest) if nearest == id => ids.push(id)
        some(nearest) => next = concat([prefix, ending, [0], nearest.be_bytes()])
        none => next = concat([prefix, ending, [1]])
      }
    } else {
      ids.push(id)
    }

    true
  })

  ids.sort()
  Search {
    ids: Ids.of(ids) else fail format.malformed("the index of names"),
    is_complete: key_count <= max_keys,
  }
}
