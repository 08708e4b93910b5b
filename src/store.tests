import system { FakeDisk }

with Fs, Disk, FileInfo, FileControl = FakeDisk.new()

fn sample() -> Store {
  volume.create("v")
  var files = open("v", :changing)
  files.add("notes", ["2026", "work"], "one")
  files.add("notes", ["home"], "two")
  files.add("plan", ["work"], "")

  // Everything has to look the same before and after a commit.
  if each(false, true) { return files }
  files.commit()
  open("v", :changing)
}

fn Store.ids_with(edit self, tags: Tags) -> List<FileId> { @files_with(tags).map(file => file.id) }

test "files are found by their tags" {
  var files = sample()
  expect files.ids_with([]) == [1, 2, 3]
  expect files.ids_with(["work"]) == [1, 3]
  expect files.files_with(["2026", "work"])
    == [File { id: 1, name: "notes", tags: ["2026", "work"] }]
  expect files.ids_with(["home", "work"]).is_empty()
  expect files.ids_with(["wor"]) fails UnknownTag { tag: "wor" }
}

test "files are found by their labels, within a folder" {
  files = sample()
  expect files.find([], Label { name: "notes" }).size == 2
  expect files.contents(files.find(["home"], Label { name: "notes" })[0]) == "two".bytes
  expect files.contents(files.find([], Label { name: "notes", id: 1 })[0]) == "one".bytes
  expect files.find(["home"], Label { name: "notes", id: 1 }).is_empty()
  expect files.find([], Label { name: "plan", id: 1 }).is_empty()
  expect files.find([], Label { name: "note" }).is_empty()
}

test "numbers carry on from the last one, until they run out" {
  var files = sample()
  files.add("next", ["new"], "")
  expect files.ids_with(["new"]) == [4]
  files.last_id = FileId.max_value() - 1
  files.add("last", ["new"], "")
  expect files.ids_with(["new"]) == [4, 4294967295]
  expect files.add("one too many", [], "") fails OutOfNumbers {}
}

test "a sound volume passes its check" {
  var files = sample()
  totals = files.check()
  expect (totals.files, totals.tags) == (3, 3)
}

table Slip          | problem: Str {
  missing_from_list | "the list of work doesn't match the files"
  stray_list        | "a tag that no file has is listed"
  missing_name      | "the index of names doesn't match the files"
  number_reused     | "file 3 has too high a number"
  leak              | "has no owner"
  early_release     | "has two owners"
}

test "the check finds parts that disagree" {
  var files = sample()
  slip = each(Slip.all)
  match slip {
    :missing_from_list => files.note_change("work", Change { id: 1, has_tag: false })
    :stray_list => files.note_change("stray", Change { id: 1, has_tag: true })
    :missing_name => files.index.remove(edit files.disk, name_key("plan", 3))
    :number_reused => files.last_id = 2
    :leak => _ = files.disk.write("lost")
    :early_release => files.disk.release(files.find(["home"], Label { name: "notes" })[0].contents)
  }

  problem = {
    _ = files.check()
    "none"
  } catch Damaged(damage) {
    damage.problem
  }

  expect problem.ends_with(slip.problem)
}
