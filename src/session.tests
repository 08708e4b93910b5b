// What the commands answer, mostly compared with a plain list of files that's written from the
// spec's words.
import random
import system { FakeDisk }
import ./lookup { PathRefusal }
import ./problems
import ./session_helpers { Batch, answer, first_column, pick, run }
import ./volume

with Fs, Disk, FileInfo, FileControl = FakeDisk.new()

// The names are few, and collide with each other, with labels, with tags and with left-out tags,
// with or without their extensions.
const some_names: List<Text> = [
  "n", "n", "m", "n~1", "n~2", "n~1~2", "n~02", "~3", "a", "two words", "-a", "--a", "-",
  "n.t", "n.u", "m.t", "n.t.u", "n~1.t", "a.t", "-a.t", "o.t", ".t", "n.",
]

// The model keeps tags as they're typed.
const some_tags: List<Text> = ["a", "ab", "b", "c", "--a"]

// No two files have the same contents, so those say which file was opened.
data ModelFile { name: Text, tags: Set<Text>, contents: Text }

data ModelFolder { tags: List<Text>, left_out: List<Text> = [] }

fn ModelFolder.has(self, file: ModelFile) -> Bool {
  @tags.all(tag => file.tags.has(tag)) and @left_out.all(tag => not file.tags.has(tag))
}

fn ModelFolder.components(self) -> List<Text> { @tags + @left_out.map(tag => "-{tag}") }

fn are_known(model: [ModelFile], tags: [Text]) -> Bool {
  tags.all(tag => model.any(file => file.tags.has(tag)))
}

fn ModelFolder.can_be_listed(self, model: [ModelFile]) -> Bool {
  are_known(model, @tags + @left_out)
}

fn ModelFolder.can_be_filled(self, model: [ModelFile]) -> Bool {
  are_known(model, @left_out) and not @tags.any(tag => @left_out.has(tag))
}

fn ModelFile.move(edit self, from: ModelFolder, to: ModelFolder) {
  @tags = @tags.difference(Set.of(from.tags + to.left_out)).union(Set.of(to.tags))
}

// The name, and then the name without its extension, if it has one.
fn ModelFile.spellings(self) -> List<Text> {
  parts = @name.split('.').list()
  before = parts[..parts.size - 1].join(".")
  if before.is_empty() or @name.ends_with(".") { [@name] } else { [@name, before] }
}

fn some_of(edit rng: random.Rng, tags: [Text]) -> List<Text> {
  var chosen = tags.filter(_ => rng.below(2) == 0)
  rng.shuffle(edit chosen)
  chosen
}

fn some_folder(edit rng: random.Rng) -> ModelFolder {
  tags = some_of(edit rng, some_tags)
  ModelFolder { tags, left_out: some_tags.filter(_ => rng.below(6) == 0) }
}

// One of the folders that the file is in.
fn folder_with(edit rng: random.Rng, model: [ModelFile], file: ModelFile) -> ModelFolder {
  lacked = some_tags.filter(tag => not file.tags.has(tag) and are_known(model, [tag]))
  ModelFolder { tags: some_of(edit rng, file.tags.keys()), left_out: some_of(edit rng, lacked) }
}

fn path(tags: [Text], label: Str = "") -> Text { "/" + tags.map(tag => "{tag}/").join("") + label }

fn labels_in(tags: [Text]) -> List<Text> {
  first_column(run(["ls", path(tags)])).filter(name => not name.ends_with("/"))
}

// Expects a command to be refused, and to change nothing.
fn expect_refused(words: [Text]) {
  before = run(["ls"])
  expect problems.explained(() => _ = run(words)) fails problems.Problem { exit_code: 1, .. }
  expect run(["ls"]) == before
}

fn expect_folder(model: [ModelFile], folder: ModelFolder, reordered: [Text]) {
  tags = folder.components()
  if not folder.can_be_listed(model) {
    expect run(["ls", path(tags)]) fails store.UnknownTag { .. }
    return
  }

  listed = run(["ls", path(tags)])
  expect run(["ls", path(reordered)]) == listed

  inside = model.filter(file => folder.has(file))
  narrowing = some_tags.filter(tag => {
    inside.any(file => file.tags.has(tag)) and inside.any(file => not file.tags.has(tag))
  })

  expect first_column(listed).filter(name => name.ends_with("/")).sorted()
    == narrowing.map(tag => "{tag}/").sorted()

  for tag in narrowing {
    expect labels_in(tags + [tag]).size == inside.count(file => file.tags.has(tag))
  }

  opened = labels_in(tags).map(label => run(["cat", path(reordered, label)]))
  expect opened.sorted() == inside.map(file => file.contents).sorted()
}

// Changes a file as a user would, by a label from the listing of one of its folders, or without its
// extension if nothing else there is spelled that way. That won't do for `rm` or `write`.
fn change_a_file(edit model: List<ModelFile>, edit rng: random.Rng, step: Int) {
  from = folder_with(edit rng, model, model[rng.below(model.size)])
  whole = path(from.components(), pick(edit rng, labels_in(from.components())))
  var file = copy whole
  contents = run(["cat", file])
  at = model.find_where(each => each.contents == contents) else panic("an unknown file is listed")
  if model[at].spellings() is [_, stem] and not stem.has('~') and rng.below(3) > 0 {
    if model.count(each => from.has(each) and each.spellings().has(stem)) == 1 {
      file = path(from.components(), stem)
    }
  }

  to = some_folder(edit rng)
  match rng.below(7) {
    0 | 1 => if to.can_be_filled(model) {
      _ = run(["mv", file, path(to.components())])
      model[at].move(from, to)
    } else {
      expect_refused(["mv", file, path(to.components())])
    }
    2 => {
      tag = pick(edit rng, some_tags)
      _ = run(["tag", file, tag])
      model[at].tags.add(tag)
    }
    3 => if from.tags.first() is some(tag) {
      _ = run(["untag", file, tag])
      _ = model[at].tags.swap_remove(tag)
    }
    4 => {
      model[at].name = pick(edit rng, some_names)
      _ = run(["rename", file, model[at].name])
    }
    5 => {
      text = "rewritten at {step}. ".repeat(1 + rng.below(80))
      if file != whole { expect_refused(["write", file, text]) }
      _ = run(["write", whole, text])
      model[at].contents = "{text}\n"
    }
    else => {
      if file != whole { expect_refused(["rm", file]) }
      _ = run(["rm", whole])
      model.remove(at)
    }
  }
}

// Runs `all` on a folder, which usually has files.
fn change_a_folder(edit model: List<ModelFile>, edit rng: random.Rng) {
  folder = if rng.below(4) == 0 {
    some_folder(edit rng)
  } else {
    folder_with(edit rng, model, model[rng.below(model.size)])
  }

  total = model.count(file => folder.has(file))
  to = some_folder(edit rng)
  tags = [pick(edit rng, some_tags)].list() + some_of(edit rng, some_tags).first_items(1)
  count = total + [0, 0, 1, -1][rng.below(4)]
  verb = pick(edit rng, ["mv", "mv", "tag", "untag", "rm"])
  (operands, is_allowed): (List<Text>, Bool) = match verb {
    "mv" => ([path(to.components())], to.can_be_filled(model))
    "tag" => (tags, true)
    "untag" => (tags, are_known(model, tags))
    else => (["{count}"], count == total)
  }

  command = ["all", verb, path(folder.components())].list() + operands
  if not is_allowed or not folder.can_be_listed(model) { return expect_refused(command) }

  files = total.with_noun("file", "files")
  if verb == "rm" {
    expect run(command) == "deleted {files}\n"
    return model.retain(file => not folder.has(file))
  }

  var changed = 0
  for edit file in model {
    if not folder.has(file) { continue }
    before = copy file.tags
    match verb {
      "mv" => file.move(from: folder, to)
      "tag" => file.tags.extend(tags)
      else => file.tags = file.tags.difference(Set.of(tags))
    }

    if file.tags != before { changed += 1 }
  }

  expect run(command) == "changed {changed} of {files}\n"
}

test "every folder agrees with a plain list of files, after any commands" (seed: u64) {
  volume.create("v")
  var rng = random.new(seed), model = List<ModelFile>()
  for step in 0..45 {
    if model.is_empty() or rng.below(2) == 0 {
      name = pick(edit rng, some_names)
      to = some_folder(edit rng)
      command: List<Text> = ["put", path(to.components(), name), "made at {step}"]
      if to.can_be_filled(model) {
        _ = run(command)
        model.push(ModelFile { name, tags: Set.of(to.tags), contents: "made at {step}\n" })
      } else {
        expect_refused(command)
      }
    } else if rng.below(3) == 0 {
      change_a_folder(edit model, edit rng)
    } else {
      change_a_file(edit model, edit rng, step)
    }

    var visited = [some_folder(edit rng)].list()
    if rng.choice(model) is some(file) { visited.push(folder_with(edit rng, model, file)) }
    for folder in visited {
      var reordered = folder.components() + some_of(edit rng, folder.components())
      rng.shuffle(edit reordered)
      expect_folder(model, folder, reordered)
    }

    expect run(["check"]).starts_with("ok: {model.size} file")
  }

  // Each file has just the name and tags that the model gave it.
  for label in labels_in([]) {
    contents = run(["cat", label])
    file = model.first_where(each => each.contents == contents) else panic("an unknown file")
    expect run(["stat", label]).cut_last('~').0 == path(file.tags.keys().sorted(), file.name)
  }
}

// Each command that looks for a file, with its other operands.
const file_commands: List<List<Text>> = [
  ["cat"],
  ["stat"],
  ["write", "text"],
  ["mv", "/"],
  ["tag", "b"],
  ["untag", "a"],
  ["rename", "o"],
  ["rm"],
]

// Whether the word is the file's name, with or without its extension, and perhaps its number.
fn could_mean(word: Str, file: ModelFile) -> Bool {
  typed = word.replace("e\u{301}", "\u{e9}")
  number = file.contents.trim()
  file.spellings().any(name => {
    ["", "~{number}", "~0{number}"].any(suffix => typed == name + suffix)
  })
}

test "a word opens the file that it's listed for, or else never one of two" (seed: u64) {
  volume.create("v")
  var rng = random.new(seed), model = List<ModelFile>()
  (name, typed_name) = if rng.below(2) == 0 { ("n", "n") } else { ("\u{e9}", "e\u{301}") }
  suffixes: List<Text> = ["", "", "", "~1", "~1", "~2", "~3", "~01", "~1~2", "~1~3", "~2~1"]
  endings: List<Text> = if each(false, true) {
    ["", "", ".t", ".t", ".u", ".t.u", "."]
  } else {
    [""]
  }

  for number in 1..=2 + rng.below(6) {
    (suffix, ending) = (pick(edit rng, suffixes), pick(edit rng, endings))
    file = ModelFile {
      name: name + if rng.below(4) == 0 { ending + suffix } else { suffix + ending },
      tags: Set.of(some_of(edit rng, ["a", "b"])),
      contents: "{number}\n",
    }

    _ = run(["put", path(file.tags.keys(), file.name), "{number}"])
    model.push(file)
  }

  folder = folder_with(edit rng, model, model[0])
  tags = folder.components()
  inside = model.filter(file => folder.has(file))
  listed = Map.of(labels_in(tags), label => (run(["cat", path(tags, label)]), label))
  expect listed.keys().sorted() == inside.map(file => file.contents)

  for suffix in Set.of(endings.flat_map(ending => suffixes.map(number => ending + number))) {
    word = typed_name + suffix
    typed = path(tags, word)
    var meant = inside.filter(file => could_mean(word, file))

    // With no number, whole names come first.
    if not suffix.has('~') and meant.any(file => file.name == name + suffix) {
      meant.retain(file => file.name == name + suffix)
    }

    // A name that ends like a label needs its own number, so by itself it's refused.
    finds_any = meant.any(file => file.name != name + suffix or not suffix.has('~'))
    if inside.first_where(file => listed[file.contents] == name + suffix) is some(file) {
      expect could_mean(word, file) and run(["cat", typed]) == file.contents
    } else if finds_any and meant.size > 1 {
      // The file with that number is first, and then those with that whole name.
      labels = meant
        .sorted_by(file => (file.name.starts_with(name + suffix), file.name != name + suffix))
        .map(file => listed[file.contents])
      for command in file_commands {
        expect run([command[0], typed] + command[1..]) fails PathRefusal.ambiguous(typed, labels)
      }
    } else if finds_any and meant is [only] {
      expect run(["cat", typed]) == only.contents
      if (name + suffix).starts_with(only.name) {
        _ = run(["write", typed, only.contents.trim()])
      } else {
        label = listed[only.contents]
        expect run(["rm", typed]) fails PathRefusal.needs_whole_name(typed, label)
        expect run(["write", typed, "text"]) fails PathRefusal.needs_whole_name(typed, label)
      }
    } else if not meant.is_empty() {
      labels = meant.map(file => listed[file.contents])
      for command in file_commands {
        expect run([command[0], typed] + command[1..]) fails PathRefusal.needs_number(typed, labels)
      }
    } else {
      expect run(["cat", typed]) fails PathRefusal.no_such_file(typed)
    }
  }
}

test "a tag never changes the answer for a word that's a file's name there" (seed: u64) {
  volume.create("v")
  var rng = random.new(seed), model = List<ModelFile>()
  for number in 1..=1 + rng.below(4) {
    file = ModelFile {
      name: pick(edit rng, some_names),
      tags: Set.of(some_of(edit rng, ["x", "y"])),
      contents: "{number}\n",
    }

    _ = run(["put", path(file.tags.keys(), file.name), "{number}"])
    model.push(file)
  }

  // Another file gets the word as a tag, or gets the tag that the word would leave out.
  folder = some_of(edit rng, model[0].tags.keys())
  for word in model[0].spellings() {
    step = names.parse_step(word) else continue
    tag = names.tag_text(step.tag)
    lines = ["cat", "stat"].map(verb => "{verb} {commands.escape(path(folder, word))}")
    before = lines.map(answer)
    _ = run(["put", path(if step.is_left_out { [tag] } else { folder + [tag] }, "other"), "text"])
    expect lines.map(answer) == before
    _ = run(["rm", "other"])
  }
}

// Characters that a line, a label, a terminal or the normalizing of accents treats specially.
const awkward: List<Text> = [
  "e",
  "~",
  "1",
  ".",
  " ",
  "'",
  "\"",
  "\\",
  "$",
  "#",
  "-",
  "\u{301}",
  "\u{338}",
  "\u{e9}",
  "\u{212a}",
  "\u{1112}",
  "\u{1161}",
  "\u{a0}",
  "\u{3000}",
  "\u{feff}",
  "\u{200b}",
  "\u{200e}",
  "\u{2028}",
]

test "whatever a file is called, typing what a terminal lists opens it" (seed: u64) {
  volume.create("v")
  var rng = random.new(seed), stored = List<Text>()
  for step in 0..12 {
    name = List.filled_by(1 + rng.below(4), _ => pick(edit rng, awkward)).join("")
    if names.parse_name(name) is none { continue }
    for n in 0..1 + rng.below(2) {
      _ = run(["put", name, "{step}.{n}"])
      stored.push("{step}.{n}\n")
    }
  }

  var batch = Batch(:reading, :columns)
  listed = batch.run(:ls("/"))
  labels = listed.split('\n').filter(line => not line.is_empty())
  expect labels.map(label => batch.run_line("cat {label}")).sorted() == stored.sorted()
}

test "a tag that was saved with a leading dash is kept, and is typed with two" {
  volume.create("v")
  var files = store.open("v", :changing)
  files.add("a", ["-old"], "")
  files.add("b", ["old"], "")
  files.commit()
  expect run(["ls"]) == "--old/\t1 file\nold/\t1 file\na\nb\n"
  expect run(["ls", "--old"]) == "a\n"
}
