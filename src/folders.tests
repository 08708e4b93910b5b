import random

fn folder(path: Str) -> Folder { Folder {}.enter(path) }

fn Folder.split(self, path: Str) -> (Folder, Name) {
  target = @target(path) else panic("the path is a folder's")
  (target.folder, target.name())
}

test "a path is followed from the current folder, or from the root" {
  here = folder("/work/2026")
  expect here.enter("tax").text() == "/work/2026/tax/"
  expect here.enter("/tax//./home/").text() == "/tax/home/"
  expect here.enter("../tax").text() == "/work/tax/"
  expect here.enter("../../..").text() == "/"
  expect here.enter("work/..") == here
  expect here.enter("a\nb") fails BadName { typed: "a\nb" }
}

test "a long path leads where its components do, one at a time" (seed: u64) {
  var rng = random.new(seed), path = "", stepped = folder("/here")
  for n in 0..rng.below(400) {
    component = ["..", ".", "tag{n}", "tag{n}", "again", "-tag{n}"][rng.below(6)]
    path.add("{component}/")
    stepped = stepped.enter(component)
  }

  expect folder("/here").enter(path) == stepped
  expect folder("/here").split("{path}name") == (stepped, "name")
}

test "a folder's tags are sorted, and have no repeats" {
  expect folder("b/a/b/c").query() == Query { tags: ["a", "b", "c"] }
  expect folder("-b/--c/-a/-b/---c").query() == Query { tags: ["-c"], left_out: ["-c", "a", "b"] }
}

test "a left-out tag is a step like any other" {
  expect folder("/trip").enter("-best/---old").text() == "/trip/-best/---old/"
  expect folder("/trip/-best").enter("..") == folder("/trip")
  expect folder("/trip").split("-best/-a") == (folder("/trip/-best"), "-a")
  dash = each("-", "-.", "-..")
  expect folder(dash) fails BadDash.alone(dash)
}

test "the last component may name a file" {
  here = folder("/work")
  expect here.split("a.txt") == (here, "a.txt")
  expect here.split("/a.txt") == (folder("/"), "a.txt")
  expect here.split("tax/a.txt") == (folder("/work/tax"), "a.txt")
  expect here.target("tax/") is none and here.enter("tax/") == folder("/work/tax")
  expect here.target("..") is none and here.enter("..") == folder("/")
}

test "the last component may be a file's label" {
  here = folder("/work")
  expect here.target("tax/a~7")
    == Target { path: "tax/a~7", folder: folder("/work/tax"), word: "a~7" }
  expect here.target("tax/a~7")?.label() == Label { name: "a", id: 7 }
  expect here.target("/a") == Target { path: "/a", folder: folder("/"), word: "a" }
  expect here.target("/a")?.label() == Label { name: "a" }
  expect here.target(each("", ".", "..", "a/", "a/..")) is none
}

test "a move swaps the tags that were named, and keeps the rest" {
  expect tags_after_move(["2026", "inbox"], ["inbox"], folder("done").query()) == ["2026", "done"]
  expect tags_after_move(["a"], [], folder("b/a").query()) == ["a", "b"]
  expect tags_after_move(["a", "b"], ["a"], folder("/").query()) == ["b"]
  expect tags_after_move(["a", "b"], [], folder("c/-a/-d").query()) == ["b", "c"]
}
