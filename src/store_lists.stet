// The tags' lists as a command sees them, and the folders that they make.
//
// A change to a list is pending until the list is saved, which is usually at the commit. A list is
// opened when it's first asked about, and is then kept up to date in memory. Saving it closes it,
// since its saved blocks aren't cut where those in memory are.
part of store

// A tag's list as it is now, once the `unseen` changes are made to it. Those are pending too.
data OpenList { table: SkipTable, unseen: List<Change> = [] }

pub fn Store.intersect(edit self, query: Query) -> Intersection {
  // It intersects the lists of just the folder's tags, and subtracts just those that it leaves out.
  claim before tag_lists.intersect(_, tables) { are_up_to_date(tables, query.tags) }
  claim before tag_lists.subtract(_, found, tables) {
    are_up_to_date(tables, query.left_out)
      and if query.tags.is_empty() {
        Store.all_ids returned found.ids
      } else if query.tags.any(tag => query.left_out.has(tag)) {
        found.ids.is_empty() and tag_lists.intersect never called
      } else {
        tag_lists.intersect returned found
      }
  }

  claim if succeeds { tag_lists.subtract returned result }

  @open_lists(query.left_out)
  @open_lists(query.tags)
  left_out = @skip_tables(query.left_out)
  needed = @skip_tables(query.tags)
  found = if needed.is_empty() {
    Intersection { ids: @all_ids(), efforts: [] }
  } else if query.conflict() is not none {
    tag_lists.unread(needed)
  } else {
    tag_lists.intersect(@disk, needed)
  }

  tag_lists.subtract(@disk, found, left_out)
}

// Enters a folder through its lists as they're saved, so that the efforts are in real blocks.
pub fn Store.explain(edit self, query: Query) -> Intersection {
  for tag in query.tags + query.left_out { @save_and_close_list(tag) }
  @intersect(query)
}

// Whether these are the skip tables of just those tags, which are known, and were taken from their
// open lists when no change was waiting for them.
spec fn are_up_to_date(tables: [read SkipTable], tags: Tags) -> Bool {
  Store.open_lists(tags: tags) returned _
    and any Store.skip_tables(store, _) returned given {
      given == tables and tables.size == tags.size and every i, tag in tags {
        is_open(store.lists, tag) and store.lists.get(tag)?.table == tables[i]
      }
    }
}

// Call `open_lists` first.
fn Store.skip_tables(self, tags: Tags) -> List<read SkipTable> {
  proved require every tag in tags { is_open(@lists, tag) }
  claim result.size == tags.size
  claim every i, tag in tags { @lists.get(tag)?.table == result[i] }

  tags.map(tag => @table(tag))
}

fn Store.table(self, tag: Name) -> read SkipTable {
  from self
  proved require is_open(@lists, tag)

  @lists[tag].table
}

// Whether a tag's list is in memory, with every change that's been made to it.
spec fn is_open(lists: Map<Name, OpenList>, tag: Name) -> Bool {
  lists.get(tag) is some(list) and list.unseen.is_empty()
}

// An unknown tag has no list, so it's refused.
fn Store.open_lists(edit self, tags: [Name]) {
  claim if succeeds {
    every tag: Name {
      if tags.has(tag) or is_open(old @lists, tag) { is_open(@lists, tag) }
    }
  }

  for tag in tags {
    @open_list(tag)
    if @table(tag).file_count <= 0 { fail UnknownTag { tag } }
  }
}

// Loads a tag's skip table if this is the first time, and otherwise brings it up to date.
fn Store.open_list(edit self, tag: Name) {
  claim if succeeds { is_open(@lists, tag) }
  claim every other: Name { other == tag or @lists.get(other) == (old @lists).get(other) }

  // No change is missed, whether it came before the list was loaded or after.
  claim if succeeds {
    after Store.save_and_close_list returned _ { tag_lists.skip_table(tag: tag) returned _ }
  }

  claim if succeeds {
    match (old @lists).get(tag) {
      none => Store.save_and_close_list(tag: tag) returned _
        and last tag_lists.skip_table(tag: tag) returned table
        and table == @lists[tag].table
      some(list) if list.unseen.is_empty() => @lists[tag] == list
      some(list) => any SkipTable.apply(table, _, changes) returned _ {
        table == @lists[tag].table and changes == list.unseen
      }
    }
  }

  if edit @lists.get(tag) is some(list) {
    if not list.unseen.is_empty() { list.table.apply(@disk, replace(edit list.unseen, [])) }
  } else {
    @save_and_close_list(tag)
    @lists[tag] = OpenList { table: tag_lists.skip_table(@index, @disk, tag) }
  }
}

// A list that has no pending change is already as it was saved, so it may stay open.
fn Store.save_and_close_list(edit self, tag: Name) {
  claim if succeeds and (old @pending).get(tag) is some(waiting) {
    tag_lists.update(tag: tag, changes: waiting) returned _ and not @pending.has(tag)
  }

  // So it's loaded again, with the blocks that were saved.
  claim if (old @pending).has(tag) { not @lists.has(tag) }

  claim every other: Name {
    other == tag or queued(@pending, other) == queued(old @pending, other)
  }

  claim every other: Name { other == tag or @lists.get(other) == (old @lists).get(other) }

  changes = @pending.swap_remove(tag) else return
  _ = @lists.swap_remove(tag)
  tag_lists.update(edit @index, edit @disk, tag, changes)
}

// A tag exists for as long as some file has it.
pub fn Store.is_tag(edit self, tag: Name) -> Bool { @file_count(tag) > 0 }

fn Store.file_count(edit self, tag: Name) -> Int {
  @open_list(tag)
  @table(tag).file_count
}

pub fn Store.expect_known(edit self, tags: [Name]) { @open_lists(tags) }

spec fn queued(pending: Map<Name, List<Change>>, tag: Name) -> List<Change> {
  pending.get(tag) else []
}

// What a tag's list has to be told, when a file's tags change.
spec fn change_to(tag: Name, id: FileId, from: [Name], to: [Name]) -> List<Change> {
  if from.has(tag) == to.has(tag) { [] } else { [Change { id, has_tag: to.has(tag) }] }
}

fn Store.note_changes(edit self, id: FileId, from: Tags, to: Tags) {
  claim every tag: Name {
    queued(@pending, tag) == queued(old @pending, tag) + change_to(tag, id, from, to)
  }

  lost = names.tags_without(from, to)
  for at, tag in lost {
    invariant every each: Name {
      queued(@pending, each)
        == queued(old @pending, each)
          + if lost[..at].has(each) { change_to(each, id, from, to) } else { [] }
    }

    @note_change(tag, Change { id, has_tag: false })
  }

  gained = names.tags_without(to, from)
  for at, tag in gained {
    invariant every each: Name {
      queued(@pending, each)
        == queued(old @pending, each)
          + if lost.has(each) or gained[..at].has(each) {
            change_to(each, id, from, to)
          } else {
            []
          }
    }

    @note_change(tag, Change { id, has_tag: true })
  }
}

fn Store.note_change(edit self, tag: Name, change: Change) {
  claim queued(@pending, tag) == queued(old @pending, tag) + [change]
  claim every other: Name {
    other == tag or queued(@pending, other) == queued(old @pending, other)
  }

  // A list that's in memory is told too.
  claim if (old @lists).get(tag) is some(list) {
    @lists.get(tag) == OpenList { ..list, unseen: list.unseen + [change] }
  }

  @pending.get_or_insert(tag, []).push(change)
  if edit @lists.get(tag) is some(list) { list.unseen.push(change) }
}
