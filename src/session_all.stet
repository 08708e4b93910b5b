// The `all` command, which does one thing to every file of a folder.
part of session

fn Session.run_all(edit self, edit files: Store, folder: Folder, action: Action) {
  // It's given the files that the folder has as it starts, and trades just the tags that were
  // named.
  claim before Store.records_with(_, query) {
    query == folder.query() and changes_only_tags() and Store.set_tags never called
  }

  claim before move_all(_, records, from, to) {
    Store.records_with returned records and move_all never called and match action {
      :mv(destination) =>
        from == folder.query().tags and to == (old @here).enter(destination).query()
      :tag(tags) => from.is_empty() and to == folder_of(tags)
      :untag(tags) => from == folders.tag_set(tags_of(tags)) and to.is_root()
      :rm(_) => false
    }
  }

  // Nothing is deleted unless there are exactly as many files as the user expected.
  claim before remove_all(_, records) {
    Store.records_with returned records and remove_all never called and action == :rm(records.size)
  }

  claim if action is :rm(_) {
    Store.set_tags never called and (fails or remove_all returned _)
  } else {
    changes_only_tags() and (fails or move_all returned _)
  }

  claim Store.add never called and Store.set_name never called and Store.set_contents never called
  claim never uses Store.set_tags except [move_all]
  claim never uses Store.remove except [remove_all]

  looked_up = folder.query()
  listed = files.records_with(looked_up)
  changed = match action {
    :mv(destination) => {
      move_all(edit files, listed, from: looked_up.tags, to: @destination(edit files, destination))
    }
    :tag(tags) => move_all(edit files, listed, from: [], to: folder_of(tags))
    :untag(tags) => {
      unwanted = tags_of(tags)
      files.expect_known(unwanted)
      move_all(edit files, listed, from: folders.tag_set(unwanted), to: Query {})
    }
    :rm(expected) => {
      if expected != listed.size { fail Refusal.wrong_count(folder.text(), listed.size) }
      remove_all(edit files, listed)
      return @print("deleted {count(listed.size, "file")}")
    }
  }

  @print("changed {changed.with_commas()} of {count(listed.size, "file")}")
}

// Returns how many files' tags now differ.
fn move_all(edit files: Store, records: [Record], from: Tags, to: Destination) -> Int {
  // No other file is changed.
  claim before Store.set_tags(_, record, tags) {
    records.has(record) and tags == folders.tags_after_move(record.file.tags, from, to)
  }

  // Each file is changed, unless its tags were right already.
  claim if succeeds {
    every record in records {
      Store.set_tags(record: record) returned _
        or record.file.tags == folders.tags_after_move(record.file.tags, from, to)
    }
  }

  claim before Store.set_tags(_, record, tags) { tags != record.file.tags }
  claim if succeeds { result == Store.set_tags.calls.size }

  var changed = 0
  for record in records {
    tags = folders.tags_after_move(record.file.tags, from, to)
    if tags != record.file.tags {
      files.set_tags(record, tags)
      changed += 1
    }
  }

  changed
}

fn remove_all(edit files: Store, records: [Record]) {
  claim before Store.remove(_, record) { records.has(record) }
  claim if succeeds {
    every record in records { Store.remove(record: record) returned _ }
  }

  for record in records { files.remove(record) }
}
