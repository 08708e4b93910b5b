// These tests run the real main on a simulated machine.
import io
import random
import tasks
import extra/tui
import server/scenarios {
  HostProcess, becomes_true, start_command, CommandResult, check_all_or_nothing, check_concurrent,
  main_host, read_file_bytes, run_command, write_file,
}
import ./format

// Runs a command on the volume, expects it to succeed, and returns what it printed.
fn ok(command: Str, input: [u8] = []) -> Text {
  result = run_command("v {command}", input)
  expect (result.exit_code, result.stderr) == (0, "")
  result.stdout
}

fn expect_failure(command: Str, exit_code: u8, message: Str) {
  before = read_file_bytes("v")
  expect run_command("v {command}") == CommandResult { exit_code, stderr: "tagfs: {message}\n" }
  expect read_file_bytes("v") == before
}

fn with_empty_volume(scene: fn()) {
  scenarios.run(main, autostart: false, () => {
    _ = ok("init")
    scene()
  })
}

fn with_sample(scene: fn()) {
  with_empty_volume(() => {
    _ = ok("put work/2026/notes.txt 'work notes'")
    _ = ok("put home/2026/notes.txt 'home notes'")
    _ = ok("put 2026/tax/work/return.pdf", input: "no newline")
    _ = ok("put work/plan.md plan")
    scene()
  })
}

test "a listing offers the tags that narrow it, and tells equal names apart" with scenarios {
  with_sample(() => {
    expect ok("ls").lines() == [
      "2026/\t3 files",
      "home/\t1 file",
      "tax/\t1 file",
      "work/\t3 files",
      "notes.txt~1\tin 2026/work",
      "notes.txt~2\tin 2026/home",
      "plan.md",
      "return.pdf",
    ]
    expect ok("ls work/2026") == "tax/\t1 file\nnotes.txt\nreturn.pdf\n"
    expect ok("ls /2026/work/2026/") == ok("ls work/2026")
    expect ok("ls tax") == "return.pdf\n"
    expect ok("ls home/work") == ""
  })
}

test "a folder of ten tags doesn't show a file that has nine of them" with scenarios {
  with_empty_volume(() => {
    nine = "a/b/c/d/e/f/g/h/i"
    lines = ["put {nine}/nine 9", "put {nine}/j/ten 10", "ls {nine}/j", "ls {nine}", "stat ten"]
    expect ok("batch", input: lines.join("\n"))
      == "ten\nj/\t1 file\nnine\nten\n/{nine}/j/ten~2\t3 bytes\n"
  })
}

test "a file is reached by its name, its label or its tags alone" with scenarios {
  with_sample(() => {
    expect ok("cat home/notes.txt") == "home notes\n"
    expect ok("cat notes.txt~1") == "work notes\n"
    expect ok("cat return.pdf") == "no newline"
    expect ok("cat work/tax") == "no newline"
    expect ok("stat tax/") == "/2026/tax/work/return.pdf~3\t10 bytes\n"
  })
}

test "a file's name comes before a tag that's spelled the same" with scenarios {
  with_sample(() => {
    _ = ok("put tax 'a file'")
    _ = ok("put --help dashes")
    expect ok("cat tax") == "a file\n"
    expect ok("cat tax/") == "no newline"
    expect ok("cat --help") == "dashes\n"
  })
}

test "an accent may be typed either way, in a tag, a name or a label" with scenarios {
  with_empty_volume(() => {
    _ = ok("put e\u{301}te\u{301}/cafe\u{301} first")
    _ = ok("put \u{e9}t\u{e9}/caf\u{e9} second")
    expect ok("ls") == "caf\u{e9}~1\tin \u{e9}t\u{e9}\ncaf\u{e9}~2\tin \u{e9}t\u{e9}\n"
    expect ok("cat \u{e9}t\u{e9}/caf\u{e9}~1") == "first\n"
    expect ok("cat e\u{301}te\u{301}/cafe\u{301}~2") == "second\n"
  })
}

test "a tag's leading dashes are doubled, and a file's aren't" with scenarios {
  with_sample(() => {
    _ = ok("tag work/notes.txt --old")
    _ = ok("put ----/-v dashes")
    expect ok("ls 2026").lines() == [
      "--old/\t1 file",
      "home/\t1 file",
      "tax/\t1 file",
      "work/\t2 files",
      "notes.txt~1\tin --old/work",
      "notes.txt~2\tin home",
      "return.pdf",
    ]
    expect ok("stat --old") == "/--old/2026/work/notes.txt~1\t11 bytes\n"
    expect ok("explain --old") == "--old: 1 file, read 1 of 1 block\n1 file in /--old/\n"
    _ = ok("mv ----/-v --old")
    expect ok("stat -v") == "/--old/-v~5\t7 bytes\n"
    expect_failure("ls ----", 1, "no file has the tag '----'")
    expect_failure("untag plan.md --old", 1, "'plan.md' doesn't have the tag '--old'")
    expect_failure(
      "{each("tag", "untag")} plan.md -work",
      1,
      "'-work' leaves a tag out. A tag's own dashes are typed twice",
    )
  })
}

test "a path that doesn't pick out one file is refused" with scenarios {
  with_sample(() => {
    expect_failure("cat notes.txt", 1, "'notes.txt' matches 2 files: notes.txt~1, notes.txt~2")
    expect_failure("cat work/2026", 1, "'work/2026' matches 2 files: notes.txt, return.pdf")
    expect_failure("cat home/plan.md", 1, "there's no file 'home/plan.md'")
    expect_failure("cat home/notes.txt~1", 1, "there's no file 'home/notes.txt~1'")
    expect_failure("cat home/work", 1, "there's no file 'home/work'")
    expect_failure("ls wrok", 1, "no file has the tag 'wrok'")
    expect_failure("put work/ text", 1, "'work/' is a folder. Add a file's name")
    expect_failure("put 'a\tb' text", 1, "'a\tb' can't be a name or a tag")
  })
}

test "a NUL after a file's name is a bad name, and not damage" with scenarios {
  with_sample(() => {
    expect run_command("v batch", input: "{each("cat", "rm")} plan.md\u{0}\n") == CommandResult {
      exit_code: 1,
      stderr: "tagfs: line 1: 'plan.md\\x00' can't be a name or a tag\n",
    }
  })
}

test "wrong commands and wrong volumes are reported" with scenarios {
  with_sample(() => {
    expect_failure("dance", 2, "there's no command 'dance'. Try 'help'")
    expect_failure("cat", 2, "usage: cat FILE")
    expect_failure("init", 3, "\"v\": it already exists")
    expect run_command("w ls")
      == CommandResult { exit_code: 3, stderr: "tagfs: \"w\": no such file or folder\n" }
    expect ok("help").contains("ls [FOLDER]")

    write_file("v", "some other file")
    expect_failure("put a b", 3, "that isn't a volume. 'init' makes one")
  })
}

test "an archive that holds an empty volume is refused, and left alone" with scenarios {
  with_empty_volume(() => {
    // As in a tar whose first file has 3,000 bytes, the volume starts 4,096 bytes in.
    empty = read_file_bytes("v") else panic("the volume is missing")
    write_file("v", concat(["first".repeat(1000)[..4096], empty, "third".repeat(12_000)]))
    for command in ["rm nothing", "put a b", "ls", "cd", "explain", "check", "batch", ""] {
      expect_failure(command, 3, "that isn't a volume. 'init' makes one")
    }
  })
}

test "moving a file trades the tags in its path, and keeps its others" with scenarios {
  with_sample(() => {
    _ = ok("mv work/notes.txt home")
    expect ok("stat notes.txt~1") == "/2026/home/notes.txt~1\t11 bytes\n"
    _ = ok("mv tax/2026/return.pdf 2026/filed/")
    expect ok("stat return.pdf") == "/2026/filed/work/return.pdf~3\t10 bytes\n"
    expect_failure("ls tax", 1, "no file has the tag 'tax'")

    // A file that arrives beside another of the same name doesn't replace it.
    expect ok("ls home") == "notes.txt~1\tin 2026\nnotes.txt~2\tin 2026\n"
    expect ok("cat home/notes.txt~1") == "work notes\n"
  })
}

test "files are tagged, renamed, rewritten and deleted" with scenarios {
  with_sample(() => {
    _ = ok("tag plan.md urgent 2026 work")
    _ = ok("untag plan.md work")
    _ = ok("rename urgent/plan.md goals.md")
    _ = ok("write goals.md", input: "new")
    expect ok("stat urgent") == "/2026/urgent/goals.md~4\t3 bytes\n"
    _ = ok("rm home/notes.txt")
    expect ok("cat notes.txt") == "work notes\n"

    // A label that's out of date never leads to another file.
    _ = ok("rm goals.md")
    _ = ok("put goals.md again")
    expect_failure("rm goals.md~4", 1, "there's no file 'goals.md~4'")
  })
}

test "a change that may not be what was meant is refused" with scenarios {
  with_sample(() => {
    expect_failure("rm notes.txt", 1, "'notes.txt' matches 2 files: notes.txt~1, notes.txt~2")
    expect_failure("rm tax", 1, "there's no file 'tax'")
    expect_failure("rm tax/", 1, "'tax/' is a folder. Add a file's name")
    expect_failure("untag plan.md work home", 1, "'plan.md' doesn't have the tag 'home'")
    expect_failure("mv tax/ home/", 1, "'tax/' is a folder. Add a file's name")
    expect_failure("rm 'a\tb'", 1, "'a\tb' can't be a name or a tag")
    expect_failure("rename plan.md a/b", 1, "'a/b' can't be a name or a tag")
    expect_failure("tag plan.md", 2, "usage: tag FILE TAG...")
    expect_failure(
      "mv plan.md goals.md",
      1,
      "there's no folder 'goals.md'. End it with a slash to make a new tag, or use 'rename'",
    )
  })
}

test "a common name that's first and last in a large folder is refused" with scenarios {
  with_empty_volume(() => {
    lines =
      "put big/s 1\n" + "put big/o x\n".repeat(2047) + "put big/s 2\n" + "put s x\n".repeat(18)
    expect run_command("v batch", input: lines + "rm big/s\n") == CommandResult {
      exit_code: 1,
      stderr: "tagfs: line 2068: 'big/s' matches 2 files: s~1, s~2049\n",
    }
  })
}

test "a word that's one file's label and another's name is refused" with scenarios {
  with_empty_volume(() => {
    _ = ok("put work/report real")
    _ = ok("put work/report~1 backup")
    expect ok("ls work") == "report\nreport~1~2\n"
    expect_failure("rm work/report~1", 1, "'work/report~1' matches 2 files: report, report~1~2")

    // The root's listing now shows that word, but the listing of work still doesn't.
    _ = ok("put home/report other")
    expect ok("ls")
      == "home/\t1 file\nwork/\t2 files\n"
        + "report~1\tin work\nreport~3\tin home\nreport~1~2\tin work\n"
    expect ok("cat report~1") == "real\n"
    expect ok("cat work/report~1~2") == "backup\n"
    expect_failure("cat work/report~1", 1, "'work/report~1' matches 2 files: report, report~1~2")
  })
}

test "a name that ends like a label needs its number, and isn't taken for a tag" with scenarios {
  has_tag = each(true, false)
  with_empty_volume(() => {
    _ = ok("put draft~2 mine")
    if has_tag {
      _ = ok("put draft~2/other theirs")
      expect ok("cat draft~2/") == "theirs\n"
    }

    for command in ["cat", "stat", "rm"] {
      expect_failure("{command} draft~2", 1, "'draft~2' needs its own number: draft~2~1")
    }

    expect ok("cat draft~2~1") == "mine\n"
    _ = ok("put draft~2 again")
    second = if has_tag { "draft~2~3" } else { "draft~2~2" }
    expect_failure("cat draft~2", 1, "'draft~2' needs its own number: draft~2~1, {second}")
  })
}

test "an empty path is refused, but an empty TEXT and a dot aren't" with scenarios {
  with_sample(() => {
    expect_failure("mv work/plan.md ''", 1, "the path is empty")
    _ = ok("write work/plan.md ''")
    expect ok("stat plan.md") == "/work/plan.md~4\t1 byte\n"
    _ = ok("mv work/plan.md .")
    expect ok("stat plan.md") == "/plan.md~4\t1 byte\n"
  })
}

test "explain says which lists were read, shortest first" with scenarios {
  with_sample(() => {
    expect ok("explain work/home")
      == "home: 1 file, read 1 of 1 block\nwork: 3 files, read 1 of 1 block\n0 files in /work/home/\n"
    expect ok("explain") == "The root has every file, so it needs no list.\n"
  })
}

test "explain in a batch counts a list's blocks as they're saved" with scenarios {
  with_empty_volume(() => {
    // Each `ls` brings the list of big up to date in memory, where it's cut into other blocks.
    puts = "put big/rare/report real\nls big/rare\n"
      + "put big/f x\n".repeat(128)
      + "ls big/rare\n"
      + "put big/f x\n".repeat(126)
      + "put big/last/z x\n"
    explains = "explain big/rare\nexplain big/-last\nexplain rare/last\nexplain big/-big\nexplain\n"
    expect ok("batch", input: puts + explains).lines() == [
      "report",
      "report",
      "rare: 1 file, read 1 of 1 block",
      "big: 256 files, read 1 of 2 blocks",
      "1 file in /big/rare/",
      "big: 256 files, read 2 of 2 blocks",
      "-last: 1 file, read 1 of 1 block",
      "255 files in /big/-last/",
      "last: 1 file, read 0 of 1 block",
      "rare: 1 file, read 0 of 1 block",
      "0 files in /rare/last/",
      "big: 256 files, read 0 of 2 blocks",
      "-big: 256 files, read 0 of 2 blocks",
      "0 files in /big/-big/",
      "The root has every file, so it needs no list.",
    ]
  })
}

test "a word is settled the same way in a command, in piped lines and in a batch" with scenarios {
  with_empty_volume(() => {
    _ = ok("batch", input: "put big/rare/report real\n" + "put big/f x\n".repeat(255))
    expect ok("put e\u{301}te\u{301}/menu.txt", input: "no line break") == ""
    piped = [
      "put work/notes.txt one",
      "put work/notes.md two",
      "cat work/notes.md",
      "cat work/notes",
      "rm work/notes.md",
    ]

    expect run_command("v", input: piped.join("\n")) == CommandResult {
      exit_code: 1,
      stdout: "two\n",
      stderr: "tagfs: line 4: 'work/notes' matches 2 files: notes.txt, notes.md\n",
    }

    lines = [
      "stat \u{e9}t\u{e9}/menu",
      "ls work",
      "put work/notes bare",
      "cat work/notes",
      "stat notes~259",
      "put rare/report~1.txt backup",
      "cat rare/-big/report~1",
      "stat rare/report",
      "put inbox/a 1",
      "cd inbox",
      "mv a /done/",
      "cd /inbox",
      "cd ..",
      "stat a",
    ]

    expect ok("batch", input: lines.join("\n")).lines() == [
      "/\u{e9}t\u{e9}/menu.txt~257\t13 bytes",
      "notes.md",
      "notes.txt",
      "bare",
      "/work/notes.md~259\t4 bytes",
      "backup",
      "/big/rare/report~1\t5 bytes",
      "/done/a~262\t2 bytes",
    ]
    expect_failure(
      "cat /rare/report~1",
      1,
      "'/rare/report~1' matches 2 files: report, report~1.txt",
    )
    expect_failure(
      "mv work/notes.md plan.md",
      1,
      "there's no folder 'plan.md'. End it with a slash to make a new tag, or use 'rename'",
    )
  })
}

test "a path with two faults is always refused for the same one" with scenarios {
  with_sample(() => {
    bad_dash = "'-' has no tag after its dash. A tag's own dashes are typed twice"
    for command in ["rm -/", "put -/ text", "write -/ text", "tag -/ a", "mv -/a home"] {
      expect_failure(command, 1, bad_dash)
    }

    expect_failure("cat -/", 1, "there's no file '-/'")
    expect_failure("mv -/ home", 1, "'-/' is a folder. Add a file's name")
    expect_failure("{each("cat", "rm")} '-wrok/a\tb'", 1, "no file has the tag 'wrok'")
    expect_failure("put '-wrok/a\tb' text", 1, "'a\tb' can't be a name or a tag")
  })
}

test "a file that isn't a volume is refused, and left as it was" with scenarios {
  scenarios.run(main, autostart: false, () => {
    write_file("v", "This is not a volume.\n")
    expect_failure("put a b", 3, "that isn't a volume. 'init' makes one")
  })
}

const header_warning = "one copy of the header is damaged; the next change mends it\n"

test "a damaged block never changes an answer without notice" with scenarios {
  with_sample(() => {
    reads = ["ls", "ls work/2026", "cat home", "cat tax", "cat plan.md", "check"]
    answers = reads.map(command => ok(command))
    image = read_file_bytes("v") else panic("the volume is missing")
    var noticed = 0
    for at in 0..image.size by 512 {
      var damaged = copy image
      damaged[at + 1] ^= 4
      write_file("v", damaged)
      results = reads.map(command => run_command("v {command}"))
      if results[5].exit_code != 0 { noticed += 1 }
      for i, result in results {
        warning = if reads[i] == "check" and at is 0 | 4096 { header_warning } else { "" }
        if result != CommandResult { stdout: answers[i] + warning } {
          expect (result.exit_code, result.stdout, results[5].exit_code) == (3, "", 3)
          expect result.stderr.starts_with("tagfs: the volume is damaged: ")
        }
      }
    }

    // Four files, four lists, the tree's only node and the free list.
    expect noticed == 10
  })
}

test "check reports a damaged copy of the header, until a change mends it" with scenarios {
  at = each(0, 4096) + 20
  with_sample(() => {
    sound = ok("check")
    var image = read_file_bytes("v") else panic("the volume is missing")
    image[at] ^= 1
    write_file("v", image)
    expect ok("check") == sound + header_warning
    _ = ok("rm plan.md")
    expect ok("check").lines().size == 1
  })
}

test "check notices any changed byte of a header" (at: u16, flips: u8, is_empty: Bool)
    with scenarios {
  with_empty_volume(() => {
    if not is_empty { _ = ok("put a/b text") }
    sound = ok("check")
    image = read_file_bytes("v") else panic("the volume is missing")
    for copy_at in [0, 4096] {
      var damaged = copy image
      damaged[copy_at + Int(at) % 512] ^= flips
      for (command, input) in [("check", ""), ("", "check"), ("batch", "check")] {
        write_file("v", damaged)
        expect ok(command, input) == if flips == 0 { sound } else { sound + header_warning }
      }
    }
  })
}

test "a copy of the header that's only older isn't damage" with scenarios {
  with_sample(() => {
    older = read_file_bytes("v") else panic("the volume is missing")
    _ = ok("rm plan.md")
    sound = ok("check")
    var image = read_file_bytes("v") else panic("the volume is missing")
    image[4096..4608].copy_from(older[4096..4608])
    write_file("v", image)
    expect ok("check") == sound
  })
}

test "a tree that's too deep is reported as damage, by every kind of command" with scenarios {
  with_empty_volume(() => {
    // A chain of branches with one child each, in blocks 16 and up.
    var image = read_file_bytes("v") else panic("the volume is missing"), root = format.nothing
    for start in 16..116 {
      var node: List<u8> = ['B', 0]
      format.put_extent(edit node, root)
      root = format.Extent { start, size: node.size, checksum: format.checksum(node) }
      image.extend(node)
      image.grow_to((start + 1) * 512, 0)
    }

    var header = copy "tagfs volume 1\n".bytes
    format.put_extent(edit header, root)
    format.put_extent(edit header, format.nothing)
    format.put_size(edit header, 116)
    header.grow_to(508, 0)
    header.put_le32(format.checksum(header))
    for at in [0, 4096] { image[at..at + 512].copy_from(header) }
    write_file("v", image)

    for command in ["ls", "cat a", "put a b", "check"] {
      expect_failure(command, 3, "the volume is damaged: the tree is too deep")
    }
  })
}

// Between them, these show all that the sample's commands can change.
const views: List<Text> = ["v ls", "v ls 2026", "v cat plan.md", "v stat return.pdf"]

table Changing | arguments: Str {
  put          | "v put 2026/new/plan.txt fresh"
  write        | "v write plan.md rewritten"
  mv           | "v mv tax/return.pdf filed/"
  rm           | "v rm home/notes.txt"
  all_mv       | "v all mv work 2026/filed/"
  all_rm       | "v all rm work/-tax 2"
}

test "whatever fails, a change is made completely or not at all" with scenarios {
  set_time_limit(120s)
  change = each(Changing.all)
  with_sample(() => check_all_or_nothing(change.arguments, reads: views))
}

test "whatever fails, init leaves a whole volume or none" with scenarios {
  scenarios.run(main, autostart: false, () => check_all_or_nothing("v init", reads: ["v check"]))
}

test "two commands at once act as if one ran after the other" with scenarios {
  first = each(Changing.all).arguments
  second = each("v put 2026/other text", "v rm return.pdf", "v ls 2026")
  with_sample(() => check_concurrent(first, second, reads: views + ["v check"]))
}

test "a reader isn't disturbed by a change that comes while it reads" with scenarios {
  with_sample(() => check_concurrent("v cat plan.md", "v write plan.md new", reads: views))
}

test "each line of a batch sees the lines before it" with scenarios {
  with_sample(() => {
    lines = [
      "cd work",
      "put 'draft/to do.txt' 'call Ann'\r",
      "",
      "cd draft",
      "ls",
      "mv to\\ do.txt ../#done/",
      "cd ..",
      "cat #done",
      "cd",
      "rm home/notes.txt",
      "ls 2026",
    ]

    expect ok("batch", input: lines.join("\n"))
      == "to do.txt\ncall Ann\ntax/\t1 file\nnotes.txt\nreturn.pdf\n"
    expect ok("check").starts_with("ok: 4 files, 4 tags")
  })
}

test "TEXT is stored as it was given in a line" with scenarios {
  // The system's arguments use this private character to stand for a byte that isn't UTF-8.
  text = "a\u{10feff}b"
  with_empty_volume(() => {
    _ = ok(each("batch", ""), input: "put one {text}\nput two old\nwrite two '{text}'\n")
    expect ok("cat one") == "{text}\n"
    expect ok("cat two") == "{text}\n"
  })
}

test "a batch may begin with a byte-order mark" with scenarios {
  with_empty_volume(() => {
    lines = "\u{feff}put work/report real\nput work/report~1 backup\nput work/memo ''\nls work\n"
    expect ok("batch", input: lines) == "memo\nreport\nreport~1~2\n"
  })
}

table BadLine | line: Str    | exit_code: u8 | message: Str {
  unknown_tag | "cd nowhere" | 1             | "no file has the tag 'nowhere'"
  open_quote  | "put a 'b"   | 2             | "a quote isn't closed"
  no_text     | "put a"      | 2             | "usage here: put FILE TEXT"
  help        | "help"       | 2             | "'help' can't be used here"
}

test "a batch that fails changes nothing" with scenarios {
  bad = each(BadLine.all)
  with_sample(() => {
    before = ok("ls")
    expect run_command("v batch", input: "rm plan.md\nls work\n{bad.line}\n")
      == CommandResult { exit_code: bad.exit_code, stderr: "tagfs: line 3: {bad.message}\n" }
    expect ok("ls") == before
  })
}

test "whatever fails, a batch is made completely or not at all" with scenarios {
  input = "put a/one 1\nls a\nmv work/plan.md a\nrm home/notes.txt\n"
  with_sample(() => check_all_or_nothing("v batch", input, reads: views))
}

test "piped lines are separate changes, and stop at the first failure" with scenarios {
  with_sample(() => {
    expect run_command("v", input: "cd tax\nmv return.pdf /filed/\ncd ..\ncd tax\nrm plan.md\n")
      == CommandResult { exit_code: 1, stderr: "tagfs: line 4: no file has the tag 'tax'\n" }
    expect ok("", input: "ls filed\ncat plan.md\nexit\nls\n") == "return.pdf\nplan\n"
  })
}

test "cd doesn't check a tag that the current folder already has" with scenarios {
  with_empty_volume(() => {
    _ = ok("", input: "put inbox/a 1\ncd inbox\nmv a /done/\ncd /inbox\n")
    expect_failure("cd /inbox", 1, "no file has the tag 'inbox'")
  })
}

// The commands that a help text lists.
fn listed_commands(help: Str) -> List<Text> {
  help.lines().filter(line => line.starts_with("  ")).map(line => "{line.trim().cut(' ').0}")
}

test "a line never calls a command unknown if some help lists it" with scenarios {
  with_empty_volume(() => {
    for word in listed_commands(ok("help") + ok("", input: "help")) + ["help"] {
      if commands.verbs().has(word) { continue }
      misplaced = CommandResult {
        exit_code: 2,
        stderr: "tagfs: line 1: '{word}' can't be used here\n",
      }

      expect run_command("v batch", input: word) == misplaced
      expect run_command("v batch", input: "{word} more") == misplaced
      if word is "help" | "exit" {
        _ = ok("", input: word)
        expect run_command("v", input: "{word} more")
          == CommandResult { exit_code: 2, stderr: "tagfs: line 1: usage: {word}\n" }
      } else {
        expect run_command("v", input: word) == misplaced
        expect run_command("v", input: "{word} more") == misplaced
      }
    }
  })
}

fn screen(shell: HostProcess) -> Text {
  var pane = tui.Pane.new(80, 40, 0)
  _ = pane.push(shell.terminal_output().bytes)
  pane.frame(0).text()
}

// Types the keys, and waits for the screen to show the text.
fn press(shell: HostProcess, keys: Str, expected: Str) {
  shell.type_text(keys)
  expect becomes_true(1s, () => screen(shell).contains(expected))
}

test "the prompt shows the folder, outlives mistakes, and lets other commands in" with scenarios {
  with_sample(() => {
    shell = start_command("v", has_terminal: true)
    press(shell, "", "/>")
    press(shell, "cd work/2026\r", "/work/2026/>")
    press(shell, "cd nowhere\r", "no file has the tag 'nowhere'")
    _ = ok("put 2026/work/late.txt 'from elsewhere'")
    press(shell, "cat late.txt\r", "from elsewhere")
    shell.type_text("\u{4}")
    expect shell.wait_for_exit(1s) == 0
  })
}

fn marked(pasted: Str) -> Text { "\u{1b}[200~{pasted}\u{1b}[201~" }

// Pastes the text at the prompt, as a terminal does, and then presses Enter and leaves.
fn paste(text: Str) {
  shell = start_command("v", has_terminal: true)
  press(shell, "", "/>")
  shell.type_text("{marked(text)}\r")
  _ = tasks.sleep(1s)
  shell.type_text("\u{4}")
  expect shell.wait_for_exit(1s) == 0
}

test "lines that are pasted together are separate commands" with scenarios {
  with_sample(() => {
    paste("tag plan.md urgent\nrm return.pdf\n")
    expect ok("stat plan.md") == "/urgent/work/plan.md~4\t5 bytes\n"
    expect_failure("cat return.pdf", 1, "there's no file 'return.pdf'")
  })
}

// Types the keys while a command waits for the volume.
fn type_ahead(shell: HostProcess, keys: Str) {
  main_host().run_function(() => {
    _lock = io.lock("v")
    shell.type_text("ls\r")
    _ = tasks.sleep(1s)
    shell.type_text(keys)
    _ = tasks.sleep(1s)
  })
}

const dropped_notice = "the input that was waiting was dropped"

test "a line that's waiting isn't run after one that fails" with scenarios {
  (terminal, is_busy) = (each("xterm", "dumb"), each(false, true))
  with_sample(() => {
    shell = start_command("TERM={terminal} v", has_terminal: true)
    press(shell, "cat home\r", "home notes")
    keys = "cd wrok\rrm plan.md\r"
    if is_busy { type_ahead(shell, keys) } else { shell.type_text(keys) }
    press(shell, "", "no file has the tag 'wrok'")
    press(shell, "stat plan.md\r", "/work/plan.md~4")
    expect screen(shell).contains(dropped_notice)
    shell.type_text("exit\r")
    expect shell.wait_for_exit(1s) == 0
  })
}

table SampleLine | typed: Str {
  blank          | ""
  enter          | "cd work"
  lose_the_way   | "cd nowhere"
  make           | "put 'a b' \"it's\""
  tag            | "tag plan.md urgent"
  delete         | "rm plan.md"
  mistyped       | "cat"
  leave          | "exit"
}

type SampleLines = List<SampleLine> where it.size <= 5

test "pasting lines changes the volume as piping them does" (lines: SampleLines) with scenarios {
  with_sample(() => {
    text = lines.map(line => "{line.typed}\n").join("")
    write_file("piped", read_file_bytes("v") else panic("the volume is missing"))
    _ = run_command("piped", input: text)
    paste(text)
    expect ok("ls") == run_command("piped ls").stdout
    expect read_file_bytes("v") == read_file_bytes("piped")
  })
}

// The ways that several lines can reach the prompt at once.
table Arrival | terminal: Str {
  keys        | "xterm"
  ahead       | "xterm"
  paste       | "xterm"
  paste_first | "xterm"  // a marked paste of the first two lines, and then keys
  dumb_keys   | "dumb"
  dumb_ahead  | "dumb"
}

test "however lines arrive, they stop where piped ones do, and the next one runs" (
  drawn: SampleLines,
  arrival: Arrival,
  has_unfinished_line: Bool,
) with scenarios {
  lines = drawn.filter(line => line is not :leave).map(line => "{line.typed}\n")
  with_sample(() => {
    write_file("piped", read_file_bytes("v") else panic("the volume is missing"))
    piped = run_command("piped", input: lines.join(""))
    failed_line = piped.stderr.trim_prefix("tagfs: line ").cut(':').0.to_int()
    unfinished = if has_unfinished_line and failed_line is not none { "rm return.pdf " } else { "" }

    shell = start_command("TERM={arrival.terminal} v", has_terminal: true)
    press(shell, "cat home\r", "home notes")
    keys = lines.map(line => line.replace("\n", "\r")) + [unfinished]
    match arrival {
      :keys | :dumb_keys => shell.type_text(keys.join(""))
      :ahead | :dumb_ahead => type_ahead(shell, keys.join(""))
      :paste => shell.type_text("{marked(lines.join(""))}\r{unfinished}")
      :paste_first => {
        first = lines.first_items(2)
        shell.type_text("{marked(first.join(""))}\r{keys[first.size..].join("")}")
      }
    }

    _ = tasks.sleep(1s)
    expect read_file_bytes("v") == read_file_bytes("piped")
    was_waiting = failed_line is some(number) and (number < lines.size or has_unfinished_line)
    expect screen(shell).count(dropped_notice) == Int(was_waiting)

    press(shell, "cat /tax/\r", "no newline")
    shell.type_text("exit\r")
    expect shell.wait_for_exit(1s) == 0
  })
}

test "a batch reads its input as piped lines do" (lines: SampleLines, seed: u64) with scenarios {
  var rng = random.new(seed), text = ""
  for typed in lines.filter(line => line is not :leave).map(line => line.typed) + ["ls"] {
    marks = "\u{feff}".repeat(if text.is_empty() { rng.below(3) } else { rng.below(8) / 7 })
    text.add(marks + typed + if rng.below(2) == 0 { "\n" } else { "\r\n" })
  }

  if rng.below(2) == 0 { _ = text.pop() }
  with_sample(() => {
    write_file("piped", read_file_bytes("v") else panic("the volume is missing"))
    expect run_command("v batch", input: text) == run_command("piped", input: text)
  })
}

test "Tab completes tags and names" with scenarios {
  with_sample(() => {
    shell = start_command("v", has_terminal: true)
    press(shell, "", "/>")
    press(shell, "cat h\t", "cat home/")
    press(shell, "\t", "cat home/notes.txt")
    press(shell, "\r", "home notes")
    press(shell, "cd -w\t", "cd -work/")
    press(shell, "\r", "/-work/>")
    press(shell, "cat nowhere/\t\r", "there's no file 'nowhere/'")
    shell.type_text("exit\r")
    expect shell.wait_for_exit(1s) == 0
  })
}

test "all works at the prompt, with Tab" with scenarios {
  with_sample(() => {
    shell = start_command("v", has_terminal: true)
    press(shell, "", "/>")
    press(shell, "all m\t", "all mv")
    press(shell, "-w\t", "all mv -work/")
    press(shell, " t\t", "all mv -work/ tax/")
    press(shell, "\r", "changed 1 of 1 file")
    shell.type_text("exit\r")
    expect shell.wait_for_exit(1s) == 0
    expect ok("stat notes.txt~2") == "/2026/home/tax/notes.txt~2\t11 bytes\n"
  })
}

test "Tab completes after a quoted slash, even if it takes two steps" with scenarios {
  with_empty_volume(() => {
    _ = ok("put 'old stuff/notes' first")
    _ = ok("put 'old stuff/notice' second")
    shell = start_command("v", has_terminal: true)
    press(shell, "", "/>")
    folder = each("'old stuff'/", "'old stuff/'")
    press(shell, "cat {folder}n\t", "cat {folder}not")
    press(shell, "e\t", "cat {folder}notes")
    press(shell, "\r", "first")
    shell.type_text("exit\r")
    expect shell.wait_for_exit(1s) == 0
  })
}

test "on a terminal, a listing is in columns, with names as they're typed" with scenarios {
  with_sample(() => {
    _ = ok("put '2026/work/to do' text")
    command = start_command("v ls work/2026", has_terminal: true)
    expect command.wait_for_exit(1s) == 0
    expect screen(command).trim_end().lines()
      == ["tax/        1 file", "notes.txt", "return.pdf", `to\ do`]
  })
}

// A trip's photos, and two papers.
fn with_library(scene: fn()) {
  with_empty_volume(() => {
    lines = [
      "put trip/best/a.jpg 1",
      "put trip/a.jpg 2",
      "put trip/rome/b.jpg 3",
      "put trip/rome/best/c.jpg 4",
      "put paper/reciepts/d.pdf 5",
      "put paper/receipts/e.pdf 6",
    ]

    _ = ok("batch", input: lines.join("\n"))
    scene()
  })
}

test "a listing goes by the files that remain when a tag is left out" with scenarios {
  with_library(() => {
    expect ok("ls trip/-best") == "rome/\t1 file\na.jpg\nb.jpg\n"
    expect ok("ls -best/trip/") == ok("ls trip/-best")
    expect ok("ls -trip") == "receipts/\t1 file\nreciepts/\t1 file\nd.pdf\ne.pdf\n"
    expect ok("ls trip/-trip") == ""
    expect ok("cat trip/-best/a.jpg") == "2\n"
    expect ok("cat -rome/-best/trip") == "2\n"
    expect ok("ls -rome").lines() == [
      "paper/\t2 files",
      "trip/\t2 files",
      "best/\t1 file",
      "receipts/\t1 file",
      "reciepts/\t1 file",
      "a.jpg~1\tin best/trip",
      "a.jpg~2\tin trip",
      "d.pdf",
      "e.pdf",
    ]
    expect_failure("rm -best/a.jpg~1", 1, "there's no file '-best/a.jpg~1'")
  })
}

test "every command refuses a path that leaves out an unknown tag" with scenarios {
  with_library(() => {
    commands_with_typo = [
      "ls trip/-bset",
      "ls tirp/-bset",
      "cd -bset",
      "explain -bset",
      "cat -bset/b.jpg",
      "stat -bset/b.jpg~3",
      "put new/-bset/f.jpg text",
      "write -bset/b.jpg text",
      "mv -bset/b.jpg trip",
      "mv b.jpg -bset",
      "mv b.jpg -bset/new/",
      "tag -bset/b.jpg new",
      "untag -bset/b.jpg trip",
      "rename -bset/b.jpg f.jpg",
      "rm -bset/b.jpg",
    ]

    for command in commands_with_typo { expect_failure(command, 1, "no file has the tag 'bset'") }
    expect_failure(
      "cat receipts/-bset",
      1,
      "there's no file 'receipts/-bset', and no file has the tag 'bset'",
    )
  })
}

test "a file that's put or moved into a folder lacks what it leaves out" with scenarios {
  with_library(() => {
    lines = "cd trip/-best\nput f.jpg 7\nmv /c.jpg .\nstat c.jpg\nstat f.jpg\ncd ..\nls best\n"
    expect ok("batch", input: lines)
      == "/rome/trip/c.jpg~4\t2 bytes\n/trip/f.jpg~7\t2 bytes\na.jpg\n"
    _ = ok("mv -best/b.jpg -rome")
    expect ok("stat b.jpg") == "/trip/b.jpg~3\t2 bytes\n"

    impossible = "no file can be in a folder that has 'best' and leaves it out"
    expect_failure("put best/-best/g.jpg text", 1, impossible)
    expect_failure("mv b.jpg -best/best", 1, impossible)
  })
}

test "a folder can be left once a tag that it leaves out is gone" with scenarios {
  with_library(() => {
    lines = "cd -receipts/paper\nmv /e.pdf .\n"
    for line in ["ls", "put f.pdf text", "rm e.pdf", "cd /-receipts"] {
      expect run_command("v batch", input: lines + line)
        == CommandResult { exit_code: 1, stderr: "tagfs: line 3: no file has the tag 'receipts'\n" }
    }

    expect ok("batch", input: lines + "cd ..\ncd ..\nstat e.pdf") == "/paper/e.pdf~6\t2 bytes\n"
  })
}

test "a file's name comes before a left-out tag that's spelled the same" with scenarios {
  with_library(() => {
    _ = ok("tag d.pdf --old")
    expect ok("cat paper/-receipts") == "5\n"
    _ = ok("put paper/-receipts 8")
    expect ok("ls paper")
      == "--old/\t1 file\nreceipts/\t1 file\nreciepts/\t1 file\n-receipts\nd.pdf\ne.pdf\n"
    expect ok("ls paper/---old") == "receipts/\t1 file\n-receipts\ne.pdf\n"
    expect ok("cat paper/-receipts") == "8\n"
    expect ok("cat paper/-receipts/reciepts") == "5\n"

    expect_failure("cat -", 1, "there's no file '-'")
    _ = ok("put - dash")
    expect ok("cat -") == "dash\n"
    expect_failure("ls -", 1, "'-' has no tag after its dash. A tag's own dashes are typed twice")
  })
}

test "explain shows left-out tags last, and counts the files that remain" with scenarios {
  with_library(() => {
    expect ok("explain -best/trip/-receipts").lines() == [
      "trip: 4 files, read 1 of 1 block",
      "-receipts: 1 file, read 0 of 1 block",
      "-best: 2 files, read 1 of 1 block",
      "2 files in /-best/trip/-receipts/",
    ]
    expect ok("explain -best") == "-best: 2 files, read 1 of 1 block\n4 files in /-best/\n"
    expect ok("explain best/-best").lines() == [
      "best: 2 files, read 0 of 1 block",
      "-best: 2 files, read 0 of 1 block",
      "0 files in /best/-best/",
    ]
  })
}

test "all moves, tags and untags a folder's files, and counts those that changed" with scenarios {
  with_library(() => {
    expect ok("all mv reciepts receipts/") == "changed 1 of 1 file\n"
    expect ok("all tag trip rome") == "changed 2 of 4 files\n"
    expect ok("all untag -best rome") == "changed 2 of 4 files\n"
    expect ok("all tag trip/paper seen") == "changed 0 of 0 files\n"
    expect ok("all mv paper paper") == "changed 0 of 2 files\n"
    expect ok("batch", input: "cd trip/-best\nall mv . ../later/\ncd ..\nls\n").lines() == [
      "changed 2 of 2 files",
      "best/\t2 files",
      "later/\t2 files",
      "rome/\t2 files",
      "a.jpg~1\tin best/rome",
      "a.jpg~2\tin later",
      "b.jpg",
      "c.jpg",
    ]
    expect ok("ls receipts") == "d.pdf\ne.pdf\n"
  })
}

test "all goes by the files and tags that there are as it starts" with scenarios {
  with_library(() => {
    expect ok("all tag -best best") == "changed 4 of 4 files\n"
    expect ok("all mv / -best") == "changed 6 of 6 files\n"
    expect_failure("ls best", 1, "no file has the tag 'best'")
    expect ok("all untag / trip paper trip") == "changed 6 of 6 files\n"
    expect ok("check").starts_with("ok: 6 files, 3 tags")
  })
}

test "all refuses a wrong folder, destination or tag, even with no files to change" with scenarios {
  folder = each("trip", "trip/paper")
  with_library(() => {
    expect_failure("all tag {folder}/-bset seen", 1, "no file has the tag 'bset'")
    expect_failure("all tag {folder}/b.jpg seen", 1, "no file has the tag 'b.jpg'")
    expect_failure("all mv {folder} -bset/", 1, "no file has the tag 'bset'")
    expect_failure("all untag {folder} best bset", 1, "no file has the tag 'bset'")
    expect_failure("all tag {folder} a/b", 1, "'a/b' can't be a name or a tag")
    expect_failure(
      "all mv {folder} best/-best/",
      1,
      "no file can be in a folder that has 'best' and leaves it out",
    )
    expect_failure(
      "all mv {folder} later",
      1,
      "there's no folder 'later'. End it with a slash to make a new tag, or use 'rename'",
    )
    for verb in ["tag", "untag"] {
      expect_failure(
        "all {verb} {folder} -best",
        1,
        "'-best' leaves a tag out. A tag's own dashes are typed twice",
      )
    }
  })
}

test "all rm deletes a folder's files, and no others" with scenarios {
  with_library(() => {
    expect ok("all rm trip/paper 0") == "deleted 0 files\n"
    expect ok("all rm trip/-best 2") == "deleted 2 files\n"
    expect ok("ls trip") == "rome/\t1 file\na.jpg\nc.jpg\n"

    // The folder's last part isn't taken for this file.
    _ = ok("batch", input: "tag d.pdf --old\nput paper/--old 8")
    expect ok("all rm paper/--old 1") == "deleted 1 file\n"
    expect ok("ls paper") == "receipts/\t1 file\n--old\ne.pdf\n"

    expect ok("all rm / 4") == "deleted 4 files\n"
    expect ok("check").starts_with("ok: 0 files, 0 tags")
  })
}

test "all rm is refused without the right count, and says what it is" with scenarios {
  with_library(() => {
    // The last two are 4 more than 2^32 and 2^64.
    for count in [
      "", "''", "0", "3", "5", "+4", "-4", "4.0", "four", "4294967300", "18446744073709551620",
    ] {
      expect_failure("all rm trip {count}", 1, "'/trip/' has 4 files, so COUNT has to be 4")
    }

    expect_failure("all rm trip/paper", 1, "'/trip/paper/' has 0 files, so COUNT has to be 0")
    expect_failure("all rm trip/-bset 4", 1, "no file has the tag 'bset'")
    expect_failure("all rm b.jpg 1", 1, "no file has the tag 'b.jpg'")
    expect run_command("v batch", input: "all tag / seen\nall rm trip 3\n") == CommandResult {
      exit_code: 1,
      stderr: "tagfs: line 2: '/trip/' has 4 files, so COUNT has to be 4\n",
    }

    expect_failure("ls seen", 1, "no file has the tag 'seen'")
  })
}

test "all prints its counts with commas, but COUNT has none" with scenarios {
  with_empty_volume(() => {
    expect ok("batch", input: "put inbox/a x\n".repeat(1200) + "all tag inbox seen")
      == "changed 1,200 of 1,200 files\n"
    expect_failure("all rm seen 1,200", 1, "'/seen/' has 1,200 files, so COUNT has to be 1200")
    expect ok("all rm seen 1200") == "deleted 1,200 files\n"
  })
}

test "any other use of all is mistyped" with scenarios {
  with_library(() => {
    for command in ["all", "all trip", "all ls trip", "all all mv trip paper", "all '' trip"] {
      expect_failure(command, 2, "usage: all mv|tag|untag|rm FOLDER ...")
    }

    for command in ["all mv", "all mv trip", "all mv trip paper best"] {
      expect_failure(command, 2, "usage: all mv FOLDER DESTINATION")
    }

    expect_failure("all tag trip", 2, "usage: all tag FOLDER TAG...")
    expect_failure("all untag trip", 2, "usage: all untag FOLDER TAG...")
    expect_failure("all rm", 2, "usage: all rm FOLDER COUNT")
    expect_failure("all rm trip 4 4", 2, "usage: all rm FOLDER COUNT")
    expect ok("help").contains("all mv FOLDER DESTINATION")
    expect ok("", input: "help").contains("all untag FOLDER TAG...")
  })
}

// Files with and without extensions.
fn with_papers(scene: fn()) {
  with_empty_volume(() => {
    lines = [
      "put work/2026/notes.txt 'ship it'",
      "put home/2026/budget.ods 1200",
      "put work/backup.tar.gz zip",
      "put home/.profile dots",
      "put work/draft. unfinished",
      "put home/tax/return.pdf 42",
      "put home/tax.txt 'due in April'",
    ]

    _ = ok("batch", input: lines.join("\n"))
    scene()
  })
}

test "a file is opened without its extension, before a tag that's spelled the same" with scenarios {
  with_papers(() => {
    expect ok("cat notes") == "ship it\n"
    lines = [
      "cat 2026/work/notes",
      "stat budget",
      "cat -home/backup.tar",
      "stat notes~1",
      "cat home/tax",
      "cat home/tax/",
      "cat .profile",
      "cd work",
      "cat notes.txt",
      "cat notes",
    ]

    expect ok(each("batch", ""), input: lines.join("\n")).lines() == [
      "ship it",
      "/2026/home/budget.ods~2\t5 bytes",
      "zip",
      "/2026/work/notes.txt~1\t8 bytes",
      "due in April",
      "42",
      "dots",
      "ship it",
      "ship it",
    ]
  })
}

test "only a whole extension is left off, and only for a file of that folder" with scenarios {
  with_papers(() => {
    paths = [
      "backup", "backup.tar.g", "backup.tar.", "work/draft", "draft~5", "~4", "home/notes",
      "-work/notes", "home/notes~1", "notes~2", "notes~99", "notes/",
    ]

    for path in paths { expect_failure("cat {path}", 1, "there's no file '{path}'") }
    for path in ["home/notes", "notes~2"] {
      expect_failure("rm {path}", 1, "there's no file '{path}'")
    }

    for command in ["ls work/notes", "cd notes", "explain notes", "all rm notes 1"] {
      expect_failure(command, 1, "no file has the tag 'notes'")
    }

    expect_failure("cat -wrok/notes", 1, "no file has the tag 'wrok'")
  })
}

test "a file keeps the extension that was left off, but new names are as typed" with scenarios {
  with_papers(() => {
    lines = [
      "write notes.txt shipped",
      "mv work/notes done/",
      "tag notes best",
      "untag best/notes 2026",
      "stat notes",
      "rename home/budget costs",
      "stat costs",
      "rm backup.tar.gz~3",
      "put work/todo call",
      "ls work",
      "ls best",
    ]

    expect run_command("v batch", input: lines.join("\n").replace("write notes.txt", "write notes"))
      == CommandResult {
        exit_code: 1,
        stderr: "tagfs: line 1: {needs_whole_name("notes", "notes.txt")}\n",
      }

    expect ok("batch", input: lines.join("\n"))
      == "/best/done/notes.txt~1\t8 bytes\n/2026/home/costs~2\t5 bytes\ndraft.\ntodo\nnotes.txt\n"
    _ = ok("put best/notes new")
    expect ok("ls best") == "done/\t1 file\nnotes\nnotes.txt\n"
  })
}

fn needs_whole_name(path: Str, listed: Str) -> Text {
  "'{path}' leaves off an extension, but 'rm' and 'write' need the whole name: {listed}"
}

test "rm and write refuse a name without its extension, and give the whole one" with scenarios {
  with_empty_volume(() => {
    lines = [
      "put home/notes.txt.bak backup",
      "put home/notes.txt precious",
      "put home/tax.txt due",
      "put tax/return.pdf 42",
      "rm notes.txt",
      "cat notes.txt",
    ]

    expect ok("batch", input: lines.join("\n")) == "backup\n"
    expect_failure("rm notes.txt", 1, needs_whole_name("notes.txt", "notes.txt.bak"))
    expect_failure(
      "write home/notes.txt new",
      1,
      needs_whole_name("home/notes.txt", "notes.txt.bak"),
    )
    expect_failure("rm tax", 1, needs_whole_name("tax", "tax.txt"))
    expect run_command("v batch", input: "stat return~4\nrm return~4\n") == CommandResult {
      exit_code: 1,
      stderr: "tagfs: line 2: {needs_whole_name("return~4", "return.pdf")}\n",
    }

    // The name is given as the folder lists it, so that it can be typed.
    _ = ok("put old/return.pdf 41")
    expect_failure("rm return~4", 1, needs_whole_name("return~4", "return.pdf~4"))
    _ = ok("batch", input: "write tax.txt paid\nrm return.pdf~4")
    expect ok("batch", input: "cat tax\ncat return\ncat notes.txt.bak") == "paid\n41\nbackup\n"
  })
}

test "a stem that fits two files is refused, and a whole name comes first" with scenarios {
  with_papers(() => {
    _ = ok("batch", input: "put work/notes.md other\nput home/notes.md third\ntag budget notes")
    for command in ["cat", "rm"] {
      expect_failure("{command} work/notes", 1, "'work/notes' matches 2 files: notes.txt, notes.md")
    }

    expect_failure("cat notes", 1, "'notes' matches 3 files: notes.txt, notes.md~8, notes.md~9")
    expect ok("cat notes~8") == "other\n"

    _ = ok("put work/notes bare")
    expect ok("cat notes") == "bare\n"
    expect ok("cat home/notes") == "third\n"
    _ = ok("put work/notes again")
    expect_failure("rm notes", 1, "'notes' matches 2 files: notes~10, notes~11")
  })
}

test "a stem may end like a label, but is refused if it's one too" with scenarios {
  with_empty_volume(() => {
    _ = ok("batch", input: "put work/report real\nput work/old/report~1.txt backup")
    expect ok("cat old/report~1") == "backup\n"
    expect ok("cat report~1~2") == "backup\n"
    expect_failure("rm report~1", 1, "'report~1' matches 2 files: report, report~1.txt")

    // The root's listing now shows that word.
    _ = ok("put report other")
    expect ok("cat report~1") == "real\n"

    _ = ok("rename report~1 report.md")
    expect_failure("rm report~1", 1, "'report~1' matches 2 files: report.md, report~1.txt")
    _ = ok("put old/report~1 whole")
    expect_failure("rm old/report~1", 1, "'old/report~1' matches 2 files: report~1~4, report~1.txt")
  })
}

test "the prompt takes a name without its extension, and Tab adds it" with scenarios {
  with_papers(() => {
    shell = start_command("v", has_terminal: true)
    press(shell, "", "/>")
    press(shell, "cat work/notes\r", "ship it")
    press(shell, "cat budget\t", "cat budget.ods")
    shell.type_text("\rexit\r")
    expect shell.wait_for_exit(1s) == 0
  })
}
