import cursor
import random
import system { FakeDisk }

with Fs, Disk, FileInfo, FileControl = FakeDisk.new()

fn sample() -> Store {
  volume.create("v")
  var files = open("v", :changing)
  files.add("notes", ["2026", "work"], "one")
  files.add("notes", ["home"], "two")
  files.add("plan", ["work"], "")

  // Everything has to look the same before and after a commit.
  if each(false, true) { return files }
  files.commit()
  open("v", :changing)
}

const everywhere = Query {}

fn having(take tags: Tags) -> Query { Query { tags } }

fn Store.ids_with(edit self, tags: Tags, left_out: Tags = []) -> List<FileId> {
  @files_with(Query { tags, left_out }).map(file => file.id)
}

test "files are found by their tags" {
  var files = sample()
  expect files.ids_with([]) == [1, 2, 3]
  expect files.ids_with(["work"]) == [1, 3]
  expect files.files_with(having(["2026", "work"]))
    == [File { id: 1, name: "notes", tags: ["2026", "work"] }]
  expect files.ids_with(["home", "work"]).is_empty()
  expect files.ids_with(["wor"]) fails UnknownTag { tag: "wor" }
}

test "files are left out by their tags, which have to be known" {
  var files = sample()
  expect files.ids_with(["work"], left_out: ["2026"]) == [3]
  expect files.ids_with([], left_out: ["2026"]) == [2, 3]
  expect files.ids_with([], left_out: ["home", "work"]).is_empty()
  expect files.ids_with(["work"], left_out: ["work"]).is_empty()
  expect files.ids_with(["work"], left_out: ["wor"]) fails UnknownTag { tag: "wor" }
  expect files.find(Query { left_out: ["wor"] }, Label { name: "plan" }) fails UnknownTag {
    tag: "wor",
  }
}

test "files are found by their labels, within a folder" {
  var files = sample()
  expect files.find(everywhere, Label { name: "notes" }).size == 2
  expect files.contents(files.find(having(["home"]), Label { name: "notes" })[0]) == "two".bytes
  expect files.contents(files.find(everywhere, Label { name: "notes", id: 1 })[0]) == "one".bytes
  expect files.find(having(["home"]), Label { name: "notes", id: 1 }).is_empty()
  expect files.find(everywhere, Label { name: "plan", id: 1 }).is_empty()
  expect files.find(everywhere, Label { name: "note" }).is_empty()
}

fn Store.found_ids(
  edit self,
  query: Query,
  word: Str,
  spelling: Spelling,
  id: FileId? = none,
) -> List<Int> {
  @find(query, Label { name: word, id }, spelling).map(record => Int(record.file.id))
}

test "a name or a stem is found in just its folders, however many files and extensions share it" {
  volume.create("v")
  var files = open("v", :changing)
  for _ in 0..2000 { files.add("other", ["all"], "") }

  // These are on each side of `few_records`, and of the 16 blocks that the long list has.
  count = each(7, 8, 9, 15, 16, 17, 200)
  extensions = each(0, 1, 3, 200)
  spelling: Spelling = if extensions == 0 { :whole } else { :stem }
  for n in 0..count {
    name = folders.name_of(if extensions == 0 { "same" } else { "same.{n % extensions}" })
    files.add(name, if n == count - 1 { ["all", "last"] } else { ["early"] }, "")
  }

  early = List.filled_by(count - 1, n => 2001 + n)
  last: List<Int> = [2000 + count]
  cases: List<(Query, List<Int>)> = [
    (having(["all"]), last),
    (having(["last"]), last),
    (having(["all", "last"]), last),
    (everywhere, early + last),
    (having(["early"]), early),
    (having(["all", "early"]), []),
    (Query { left_out: ["early"] }, last),
    (Query { tags: ["all"], left_out: ["early"] }, last),
    (Query { tags: ["all"], left_out: ["last"] }, []),
    (having(["all", "unknown"]), []),
  ]

  for (query, ids) in cases { expect files.found_ids(query, "same", spelling) == ids }
  expect files.found_ids(Query { left_out: ["wor"] }, "same", spelling) fails UnknownTag {
    tag: "wor",
  }
}

test "files are found by their stems, and not by names that only begin alike" {
  volume.create("v")
  var files = open_with_small_nodes()
  all_names: List<Name> = [
    "a.z", "a", "a.", "a..", "a..b", "a.b", "a.b-c", "a.b.", "a.b.c", "a.b0", "a-b.c", "ab.c",
    ".a", "..a",
  ]

  for name in all_names { files.add(name, [], "") }
  expect files.found_ids(everywhere, "a", :stem) == [1, 6, 7, 10]
  expect files.found_ids(everywhere, "a.", :stem) == [5]
  expect files.found_ids(everywhere, "a.b", :stem) == [9]
  expect files.found_ids(everywhere, ".", :stem, id: 14) == [14]
  for id in 0..=15 {
    expect files.found_ids(everywhere, "a", :stem, FileId(id))
      == if id is 1 | 6 | 7 | 10 { [id].list() } else { [] }
    expect files.found_ids(everywhere, "", :stem, FileId(id)).is_empty()
  }
}

test "a NUL in a stem doesn't reach into a file's number" {
  var files = sample()
  files.last_id = FileId('.') << 24
  files.add("a", [], "")
  expect files.found_ids(everywhere, "a\u{0}", :stem).is_empty()
}

test "a search by stem agrees with a filter of the folder's files" (seed: u64) {
  volume.create("v")
  var files = open_with_small_nodes(), rng = random.new(seed)
  files.add("anchor", some_names, "")
  for _ in 0..rng.below(80) {
    ending = List.filled_by(rng.below(4), _ => [".", "b", "c", "-"][rng.below(4)]).join("")
    name = folders.name_of(["a", "a.", "a.", "a.b."][rng.below(4)] + ending)
    files.add(name, some_names.filter(_ => rng.below(3) == 0), "")
  }

  for _ in 0..8 {
    query = Query {
      tags: some_names.filter(_ => rng.below(2) == 0),
      left_out: some_names.filter(_ => rng.below(5) == 0),
    }

    for stem in ["a", "a.", "a.b"] {
      expect files.find(query, Label { name: stem }, :stem).map(record => record.file)
        == files.files_with(query).filter(file => {
          file.name.strip_prefix("{stem}.") is some(rest)
            and not rest.is_empty()
            and not rest.has('.')
        })
    }
  }
}

test "a name is found in a small folder of a long list, with or without its extension" {
  volume.create("v")
  var files = open("v", :changing)

  // The album's files are spread over the whole list, and some of those of that name aren't in it.
  strays = each(0, 6, 7, 8, 20)
  for n in 0..3000 {
    name: Name = if n < 100 or (n % 100 == 0 and n <= 100 * strays) { "a.jpg" } else { "other" }
    files.add(
      name,
      match n % 100 {
        0 if n < 100 * strays => ["album"]
        0 => ["album", "long"]
        else => ["long"]
      },
      "",
    )
  }

  files.commit()
  var reopened = open("v", :reading)
  reads = Disk.read_at.calls.size
  inside = having(["album", "long"])
  expect reopened.found_ids(inside, "a.jpg", :whole) == [100 * strays + 1]
  expect strays > 0 or Disk.read_at.calls.size - reads < 20
  expect reopened.found_ids(inside, "a", :stem) == [100 * strays + 1]

  outside = Query { tags: ["album"], left_out: ["long"] }
  expect reopened.found_ids(outside, "a.jpg", :whole).size == strays
  expect reopened.found_ids(outside, "a", :stem).size == strays
}

test "a namesake is found in just its folders, however many files come before it" {
  volume.create("v")
  var files = open("v", :changing)
  for _ in 0..each(0, 6, 7, 8, 50) { files.add("same", ["elsewhere"], "") }
  files.add("same", ["both", "one"], "")
  file = files.files_with(having(["one"]))[0]
  files.add("same", ["both"], "")
  expect files.has_namesake(everywhere, file) and files.has_namesake(having(["both"]), file)
  expect not files.has_namesake(having(["one"]), file)
  files.add("same", ["hidden", "one"], "")
  expect not files.has_namesake(Query { tags: ["one"], left_out: ["hidden"] }, file)
}

test "numbers carry on from the last one, until they run out" {
  var files = sample()
  files.add("next", ["new"], "")
  expect files.ids_with(["new"]) == [4]
  files.last_id = FileId.max_value() - 1
  files.add("last", ["new"], "")
  expect files.ids_with(["new"]) == [4, 4294967295]
  expect files.add("one too many", [], "") fails OutOfNumbers {}

  files.commit()
  var reopened = open("v", :changing)
  expect reopened.ids_with(["new"]) == [4, 4294967295]
  expect reopened.add("one too many", [], "") fails OutOfNumbers {}
}

test "a sound volume passes its check" {
  var files = sample()
  totals = files.check()
  expect (totals.files, totals.tags) == (3, 3)
}

data ModelFile { file: File, contents: List<u8> }

const some_names: List<Name> = ["a", "ab", "b"]

// With small nodes, even a few files make a tall tree.
fn open_with_small_nodes() -> Store {
  var files = open("v", :changing)
  files.index = Tree(files.disk.header.root, max_node_size: 3)
  files
}

fn change_something(edit files: Store, edit model: List<ModelFile>, edit rng: random.Rng) {
  name = some_names[rng.below(3)]
  tags: Tags = some_names.filter(_ => rng.below(2) == 0)
  contents = List.filled_by(rng.below(3) * 400, _ => u8(rng.below(256)))
  if model.is_empty() or rng.below(3) == 0 {
    files.add(name, tags, contents)
    model.push(ModelFile { file: File { id: files.last_id, name, tags }, contents })
    return
  }

  at = rng.below(model.size)
  record = files.find(everywhere, Label { name: model[at].file.name, id: model[at].file.id })[0]
  match rng.below(5) {
    0 | 1 => {
      files.set_tags(record, tags)
      model[at].file.tags = tags
    }
    2 => {
      files.set_name(record, name)
      model[at].file.name = name
    }
    3 => {
      files.set_contents(record, contents)
      model[at].contents = contents
    }
    else => {
      files.remove(record)
      model.remove(at)
    }
  }
}

fn expect_same(edit files: Store, model: [ModelFile], tags: Tags, left_out: Tags = []) {
  query = Query { tags, left_out }
  for tag in tags {
    count = model.count(each => each.file.tags.has(tag))
    expect (files.file_count(tag), files.is_tag(tag)) == (count, count > 0)
  }

  if not (tags + left_out).all(tag => model.any(each => each.file.tags.has(tag))) {
    expect files.files_with(query) fails UnknownTag { .. }
    return
  }

  inside = model
    .filter(each => tags.all(tag => each.file.tags.has(tag)))
    .filter(each => left_out.all(tag => not each.file.tags.has(tag)))
  expect files.files_with(query) == inside.map(each => each.file)
  for name in some_names {
    expect files.find(query, Label { name }).map(record => files.contents(record))
      == inside.filter(each => each.file.name == name).map(each => each.contents)
  }
}

test "changes pile up as in a batch, and are kept or abandoned together" (seed: u64) {
  volume.create("v")
  var rng = random.new(seed), saved = List<ModelFile>()
  for _ in 0..6 {
    var files = open_with_small_nodes(), model = copy saved
    expect files.check().files == model.size
    expect_same(edit files, model, [])
    for _ in 0..rng.below(25) {
      change_something(edit files, edit model, edit rng)
      if rng.below(4) == 0 {
        tags: Tags = some_names.filter(_ => rng.below(2) == 0)
        expect_same(edit files, model, tags, left_out: some_names.filter(_ => rng.below(3) == 0))
        expect_same(edit files, model, tags)
      }
    }

    if rng.below(4) > 0 {
      files.commit()
      saved = model
    }
  }
}

table Slip          | problem: Str {
  missing_from_list | "the list of work doesn't match the files"
  stray_list        | "a tag that no file has is listed"
  missing_name      | "the index of names doesn't match the files"
  number_reused     | "file 3 has too high a number"
  leak              | "has no owner"
  early_release     | "has two owners"
}

test "the check finds parts that disagree" {
  var files = sample()
  slip = each(Slip.all)
  match slip {
    :missing_from_list => files.note_change("work", Change { id: 1, has_tag: false })
    :stray_list => files.note_change("stray", Change { id: 1, has_tag: true })
    :missing_name => files.index.remove(edit files.disk, name_key("plan", 3))
    :number_reused => files.last_id = 2
    :leak => _ = files.disk.write("lost")
    :early_release =>
      files.disk.release(files.find(having(["home"]), Label { name: "notes" })[0].contents)
  }

  problem = {
    _ = files.check()
    "none"
  } catch Damaged(damage) {
    damage.problem
  }

  expect problem.ends_with(slip.problem)
}

// The record of a file with no contents, whose name and tags may be any bytes.
fn forged_record(name_and_tags: [Text]) -> List<u8> {
  var value = List<u8>()
  format.put_extent(edit value, format.nothing)
  for name in name_and_tags { cursor.put_length_prefixed(edit value, name) }
  value
}

table Forgery     | problem: Str {
  cut_short       | "a file's record is malformed"
  huge_extent     | "an extent is malformed"
  name_not_utf8   | "a name is malformed"
  name_with_slash | "a name is malformed"
  not_normalized  | "a name is malformed"
  tags_unsorted   | "a file's list of tags is malformed"
  tag_repeated    | "a file's list of tags is malformed"
  tag_missing     | "the indexes disagree about file 3"
}

test "a record that's malformed, or lacks the folder's tag, is reported and not listed" {
  var files = sample()
  forgery = each(Forgery.all)
  value: List<u8> = match forgery {
    :cut_short => forged_record([])
    :huge_extent => concat([List.filled(7, u8(0x80)), [1], forged_record(["plan", "work"])[1..]])
    :name_not_utf8 => concat([forged_record([]), [1, 0xff]])
    :name_with_slash => forged_record(["a/b", "work"])
    :not_normalized => forged_record(["cafe\u{301}", "work"])
    :tags_unsorted => forged_record(["plan", "work", "home"])
    :tag_repeated => forged_record(["plan", "work", "work"])
    :tag_missing => forged_record(["plan", "home"])
  }

  files.index.put(edit files.disk, record_key(3), value)
  expect files.files_with(having(["work"])) fails Damaged { problem: forgery.problem }
}

test "a file that's missing from a left-out tag's list is reported, and not listed" {
  var files = sample()
  files.note_change("work", Change { id: 3, has_tag: false })
  expect files.ids_with([], left_out: ["work"]) fails Damaged {
    problem: "the indexes disagree about file 3",
  }
}

test "a file that's indexed but has no record is reported" {
  var files = sample()
  files.index.remove(edit files.disk, record_key(3))
  problem = "a file is indexed, but has no record"
  expect files.files_with(having(["work"])) fails Damaged { problem }
  expect files.find(everywhere, Label { name: "plan" }) fails Damaged { problem }
  expect files.find(everywhere, Label { name: "plan", id: 3 }) fails Damaged { problem }
}

test "a search by stem reports a lost record, a bad key, or a file that's indexed twice" {
  var files = sample()
  files.add("new.txt", [], "")
  (key, id, problem): (List<u8>, FileId?, Text) = match each(0..5) {
    0 => (name_key("new.md", 9), none, "a file is indexed, but has no record")
    1 => (name_key("new.md", 9), 9, "a file is indexed, but has no record")
    2 => (concat(["nnew.md"]), none, "a key is malformed")
    3 => (concat([name_prefix("new.md"), [0, 0, 3]]), none, "a key is malformed")
    else => (name_key("new.md", 4), none, "the index of names is malformed")
  }

  files.index.put(edit files.disk, key, [])
  expect files.found_ids(everywhere, "new", :stem, id) fails Damaged { problem }
}

test "a key of the wrong length isn't taken for a file's" {
  var files = sample()
  number: List<u8> = if each(false, true) { [0, 0, 3] } else { [0, 0, 0, 3, 0] }
  files.index.put(edit files.disk, concat(["f", number]), forged_record(["plan"]))
  files.index.put(edit files.disk, concat([name_prefix("plan"), number]), [])
  expect files.files_with(everywhere) fails Damaged { problem: "a key is malformed" }
  expect files.find(everywhere, Label { name: "plan" }) fails Damaged {
    problem: "a key is malformed",
  }
}

// Saves the sample with other bytes for its last file number.
fn forge_last_id(value: [u8]) {
  sample().commit()
  var disk = volume.open("v", :changing)
  var index = Tree(disk.header.root)
  index.put(edit disk, last_id_key, value)
  root = index.save(edit disk)
  disk.commit(root)
}

test "a last file number that can't be read is reported" {
  forge_last_id([3])
  expect open("v", :reading) fails Damaged { problem: "the last file number is malformed" }
}

test "a new file never replaces an old one, even if the last file number is too low" {
  forge_last_id([2, 0, 0, 0])
  expect open("v", :changing) fails Damaged { problem: "file 3 has too high a number" }
  expect open("v", :reading).find(everywhere, Label { name: "plan" }).size == 1
}
