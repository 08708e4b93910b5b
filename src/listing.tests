fn file(id: FileId, name: Name, take tags: Tags = []) -> File { File { id, name, tags } }

test "only the tags that narrow are offered, and the most even split is first" {
  files = [
    file(1, "a", ["all", "half", "most"]),
    file(2, "b", ["all", "half", "most"]),
    file(3, "c", ["all", "most"]),
    file(4, "d", ["all", "few"]),
  ]

  expect subfolders(files).map(each => "{each.tag} {each.file_count}")
    == ["half 2", "few 1", "most 3"]
}

test "a folder with one file or none has no subfolders" {
  expect subfolders([]).is_empty()
  expect subfolders([file(1, "a", ["x", "y"])]).is_empty()
}

test "only equal names get numbers" {
  expect labels([file(1, "a"), file(2, "b"), file(5, "a")]) == ["a~1", "b", "a~5"]
}

test "a name can't pass for another file's label" {
  expect labels([file(1, "a"), file(2, "a"), file(3, "a~1")]) == ["a~1", "a~2", "a~1~3"]
}

test "files are listed by name, and equal names keep their order" {
  expect by_name([file(1, "b"), file(2, "a"), file(3, "b"), file(4, "B")]) == [3, 1, 0, 2]
  expect by_name([]).is_empty()
}
