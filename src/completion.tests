import random
import system { FakeDisk }
import ./volume

with Fs, Disk, FileInfo, FileControl = FakeDisk.new()

// The lines that Tab could make of this one.
fn completed(line: Str, here: Str = "/") -> List<Text> {
  volume.create("v") catch _ {}  // Nothing is committed, so a volume that's there is still empty.
  var files = store.open("v", :changing)
  files.add("notes", ["all", "work"], "")
  files.add("notes", ["all", "old stuff"], "")
  files.add("it's here", ["all", "old stuff", "work"], "")
  found = offer(edit files, Folder {}.enter(here), line) else return []
  found.candidates.map(candidate => "{line[..found.start]}{candidate}")
}

test "Tab offers what a listing does" {
  expect completed("cat ")
    == [`cat old\ stuff/`, "cat work/", `cat it\'s\ here`, "cat notes~1", "cat notes~2"]
  expect completed("cat work/n") == ["cat work/notes"]
  expect completed(`cat old\ stuff/w`) == [`cat old\ stuff/work/`]
  expect completed("cat 'old stuff'/n") == ["cat 'old stuff'/notes"]
  expect completed("rm n", here: "work") == ["rm notes"]
  expect completed("rm ../n", here: "work") == ["rm ../notes~1", "rm ../notes~2"]
}

test "Tab completes a tag after a dash, and goes by the files that remain" {
  expect completed("ls -") == [`ls -old\ stuff/`, "ls -work/"]
  expect completed("cat all/-w") == ["cat all/-work/"]
  expect completed("mv notes~1 -w") == ["mv notes~1 -work/"]
  expect completed("cat -work/") == ["cat -work/notes"]
  expect completed("cat ", here: "-work") == ["cat notes"]
}

test "Tab doubles a tag's dashes, and not a file's" {
  volume.create("v")
  var files = store.open("v", :changing)
  files.add("-v", [], "")
  files.add("other", ["-old"], "")
  (typed, candidates) = each(
    ("cat ", "--old/ -v other"),
    ("cat -", "--old/ ---old/ -v"),
    ("cat -o", ""),
    ("cat --o", "--old/"),
    ("cat ---", "---old/"),
  )

  found = offer(edit files, Folder {}, typed) else panic("nothing is offered")
  expect found.candidates.join(" ") == candidates
}

test "a quoted slash ends a tag too" {
  expect completed("cat 'old stuff/'n").map(line => commands.split_line(line))
    == [["cat", "old stuff/notes"]]
}

// Cuts the text into pieces, and quotes each in one of the ways that a line may.
fn quoted_somehow(edit rng: random.Rng, text: Str) -> Text {
  var typed = "", rest = text
  while not rest.is_empty() {
    piece = rest[..1 + rng.below(rest.size)]
    rest = rest[piece.size..]
    typed.add(match rng.below(4) {
      0 => commands.escape(piece)
      1 => "\"{piece}\""
      2 => "'{piece.replace("'", `'\''`)}'"
      else => piece.char_list().map(c => "\\{c}").join("")
    })
  }

  typed
}

test "however a path is quoted, Tab leads to the same paths" (seed: u64) {
  var rng = random.new(seed)
  for whole in [
    "old stuff/notes",
    "/work/old stuff/it's here",
    "work/../work/old stuff/",
    "-old stuff/notes",
  ] {
    path = whole[..rng.below(whole.size + 1)]
    plain = completed("cat {commands.escape(path)}").map(line => commands.split_line(line))
    expect not plain.is_empty() or path.ends_with(".")
    expect completed("cat {quoted_somehow(edit rng, path)}").map(line => commands.split_line(line))
      == plain
  }
}

test "what's offered depends on the place in the command" {
  expect completed("a") == ["all "]
  expect completed("r") == ["rename ", "rm "]
  expect completed("cd work/") == [`cd work/old\ stuff/`]
  expect completed("mv notes~2 w") == ["mv notes~2 work/"]
  expect completed("rename notes~2 n").is_empty()
  expect completed("cat 'it").is_empty()
}

test "after all, Tab offers its verbs, and then only folders" {
  expect completed("all ") == ["all mv ", "all tag ", "all untag ", "all rm "]
  expect completed("all u") == ["all untag "]
  expect completed("all work/").is_empty()
  verb = each("mv", "tag", "untag", "rm")
  expect completed("all {verb} work/") == ["all {verb} work/old\\ stuff/"]
  expect completed("all {verb} -w") == ["all {verb} -work/"]
  expect completed("all {verb} work w").size == Int(verb == "mv")
}

test "an accent may be typed either way before Tab" {
  volume.create("v")
  var files = store.open("v", :changing)
  files.add("caf\u{e9}s", [], "")
  files.add("other", ["caf\u{e9} bills"], "")
  expect offer(edit files, Folder {}, each("cat caf\u{e9}", "cat cafe\u{301}"))
    == Offer { start: 4, candidates: ["caf\u{e9}\\ bills/", "caf\u{e9}s"] }
}
