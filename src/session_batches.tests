// Compares batches with separate commands, and measures the reads and the space that they take.
import io
import random
import system { FakeDisk }
import ./folders
import ./format
import ./problems
import ./session_helpers { Batch, answer, pick, run }
import ./store
import ./volume

with Fs, Disk, FileInfo, FileControl = FakeDisk.new()

// How much work a batch made for the disk.
data Work { reads: Int, added_blocks: Int }

fn work_of(lines: [Text]) -> Work {
  reads = Disk.read_at.calls.size
  size = Fs.files["v"].size
  var batch = Batch()
  for line in lines { _ = batch.run_line(line) }
  batch.commit()
  Work {
    reads: Disk.read_at.calls.size - reads,
    added_blocks: (Fs.files["v"].size - size) / format.block_size,
  }
}

fn start_over() {
  io.remove("v")
  volume.create("v")
}

// An album's files are stored together, or else the albums take turns.
fn make_inbox(is_mixed: Bool) {
  start_over()
  var files = store.open("v", :changing)
  for n in 0..1200 {
    (album, photo) = if is_mixed { (n % 12, n / 12) } else { (n / 100, n % 100) }
    tags = folders.tag_set([folders.name_of("album{album}"), "inbox"])
    files.add(folders.name_of("img{photo}.jpg"), tags, "")
  }

  files.commit()
}

// Each album has a file of the same name.
fn make_albums(albums: Size) {
  volume.create("v")
  _ = work_of(List.filled_by(albums, n => "put photos/album{n}/cover.jpg {n}"))
}

// A line about one of 12 albums of 100 photos. It may well be refused.
fn some_album_line(edit rng: random.Rng) -> Text {
  above = pick(edit rng, ["", "inbox/", "inbox/", "inbox/", "-done/", "-inbox/", "done/"])
  folder = "{above}album{rng.below(12)}/"
  file = "{folder}img{rng.below(12) * 9}{pick(edit rng, [".jpg", ".jpg", ""])}"
  pick(edit rng, [
    "mv {file} done/",
    "mv {file} done/album{rng.below(12)}/",
    "tag {file} inbox",
    "untag {file} inbox",
    "rm {file}",
    "stat {file}",
    "ls {folder}",
    "cat {folder}done/",
    "all tag {folder}done/ inbox",
    "put {folder}img0.jpg ''",
  ])
}

test "a batch answers as separate commands do, and writes each list just a few times" (
  seed: u64,
  is_mixed: Bool,
) {
  set_time_limit(120s)
  make_inbox(is_mixed)
  var rng = random.new(seed)
  lines = List.filled_by(150, _ => some_album_line(edit rng)) + ["ls inbox", "ls done"]
  separate = lines.map(line => answer(line).output)

  make_inbox(is_mixed)
  size = Fs.files["v"].size
  var batch = Batch()
  for at, line in lines {
    if separate[at] is some(output) {
      expect batch.run_line(line) == output
    } else {
      expect problems.explained(() => _ = batch.run_line(line)) fails problems.Problem {
        exit_code: 1,
        ..,
      }
    }
  }

  batch.commit()
  expect run(["check"]).starts_with("ok")

  // That's less than the tree and the lists took to begin with.
  expect Fs.files["v"].size - size < size
}

test "explain shows the same blocks in a batch as it does after it" {
  make_inbox(is_mixed: false)
  var batch = Batch()
  for line in ["ls inbox/album0", "all mv inbox/album0 done/", "ls inbox/album1"] {
    _ = batch.run_line(line)
  }

  explained = batch.run_line("explain inbox")
  batch.commit()
  expect explained == run(["explain", "inbox"])
}

test "a batch of moves doesn't rewrite the destination's list for each one" {
  volume.create("v")
  _ = work_of(["put done/first text"] + List.filled_by(200, n => "put inbox/{n} text"))
  slash = each("/", "")
  expect work_of(List.filled_by(200, n => "mv inbox/{n} done{slash}")).added_blocks < 30
}

test "a batch takes about as much space without its files' numbers as with them" {
  (verb, operand) = each(("mv", "done/"), ("rm", ""))
  paths = List.filled_by(400, n => "inbox/album{n / 20}/img{n % 20}.jpg")
  [by_number, by_name] = [true, false].map(has_number => {
    start_over()
    _ = work_of(paths.map(file => "put {file} x"))
    work_of(List.filled_by(400, n => {
      "{verb} {paths[n]}{if has_number { "~{n + 1}" } else { "" }} {operand}"
    }))
  }) else panic("there are two batches")

  expect by_name.added_blocks <= by_number.added_blocks + 5
}

test "a batch that lists nothing adds only a few blocks, however long it is" (seed: u64) {
  volume.create("v")
  _ = work_of(["put a/b/c/anchor text"] + List.filled_by(20, n => "put {n} text"))

  var rng = random.new(seed), lines = List<Text>()
  for _ in 0..100 {
    file = rng.below(20)
    from = pick(edit rng, ["a", "b", "c"])
    to = pick(edit rng, ["a", "b", "c"])
    lines.push("tag /{file} {from}")
    lines.append(match rng.below(3) {
      0 => ["mv /{from}/{file} /{to}"]
      1 => ["untag /{file} {from}", "cd /{to}", "cd /"]
      else => ["cd /{from}", "rename {file} {file}", "cd /"]
    })
  }

  expect work_of(lines).added_blocks < 15
}

test "a batch doesn't read the index of names again for each line" {
  make_inbox(is_mixed: each(false, true))
  extension = each(".jpg", "")
  lines = List.filled_by(300, n => "mv inbox/album{n / 100}/img{n % 100}{extension} done/")
  expect work_of(lines).reads < lines.size / 2
}

test "all makes no more work for the disk than a batch of the single commands" {
  (verb, single, operand) = each(
    ("mv", "done/", "done/"),
    ("tag", "seen", "seen"),
    ("untag", "inbox", "inbox"),
    ("rm", "", "1000"),
  )

  puts = List.filled_by(2000, n => "put inbox/{if n % 2 == 0 { "old" } else { "new" }}/{n} x")
  volume.create("v")
  _ = work_of(puts)
  one_by_one = work_of(List.filled_by(1000, n => "{verb} inbox/old/{2 * n} {single}"))

  start_over()
  _ = work_of(puts)
  together = work_of(["all {verb} inbox/old {operand}"])
  expect together.reads <= one_by_one.reads and together.added_blocks <= one_by_one.added_blocks
}

test "opening a file doesn't read all the others of its name" {
  make_albums(3000)
  expect work_of(["cat album1500/cover.jpg"]).reads < 30
}

test "opening a file doesn't read the others of its name that are left out" {
  volume.create("v")
  _ = work_of(
    List.filled_by(3000, n => "put photos/{if n == 1500 { "new" } else { "seen" }}/a {n}")
  )
  expect work_of(["cat photos/-seen/a"]).reads < 80
}

test "a command needs little more than its folder, whether or not it has the file's number" {
  make_albums(3000)
  (verb, operand) = each(
    ("cat", ""),
    ("stat", ""),
    ("write", "text"),
    ("mv", "photos"),
    ("tag", "new"),
    ("untag", "photos"),
    ("rename", "front.jpg"),
    ("rm", ""),
  )

  above = each("", "photos/")
  listing_reads = work_of(["ls {above}album1000"]).reads
  numbered_reads = work_of(["{verb} {above}album1000/cover.jpg~1001 {operand}"]).reads
  expect work_of(["{verb} {above}album2000/cover.jpg {operand}"]).reads
    < 2 * listing_reads + numbered_reads + 10
}

test "a label takes no more reads than a name does" {
  volume.create("v")
  _ = work_of(List.filled_by(3000, n => "put f{n + 1} text"))
  by_name = work_of(List.filled_by(20, n => "cat f{1500 + n}")).reads
  expect work_of(List.filled_by(20, n => "cat f{1500 + n}~{1500 + n}")).reads <= by_name + 5
}

test "a label that's also a name doesn't read all the files that share its own" {
  make_albums(3000)
  _ = work_of(["put cover.jpg~1500 rival"])
  expect work_of(["cat cover.jpg~1500"]).reads < 30
}

test "leaving off an extension takes few more reads than typing it, whatever the other names are" {
  volume.create("v")
  (other, wanted) = each(
    ("other#.txt", "notes"),
    ("notes.txt", "album/notes"),
    ("notes.txt", "odd/rare/notes"),
    ("notes.txt", "many/notes"),
    ("notes.#", "album/notes"),
    ("notes.#.txt", "album/notes"),
    ("notes.old.#", "notes"),
    ("notes.tar.gz", "notes"),
    ("notes-#.txt", "notes"),
    ("notes.", "notes"),
  )

  _ = work_of(List.filled_by(6000, n => match n % 3 {
    _ if n == 3000 => "put album/odd/rare/many/notes.txt found"
    0 => "put many/filler x"
    1 => "put odd/{other.replace("#", "{n}")} x"
    else => "put rare/{other.replace("#", "{n}")} x"
  }))

  expect run(["cat", wanted]) == "found\n"
  for number in ["", "~3001"] {
    whole = work_of(["cat {wanted}.txt{number}"]).reads
    expect work_of(["cat {wanted}{number}"]).reads <= whole + 25
  }
}
