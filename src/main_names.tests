// Which file a word means: by its name, its label, its stem or its tags.
import server/scenarios { CommandResult, run_command }
import ./main { expect_failure, ok, with_empty_volume, with_library, with_papers, with_sample }

test "a file is reached by its name, its label or its tags alone" with scenarios {
  with_sample(() => {
    expect ok("cat home/notes.txt") == "home notes\n"
    expect ok("cat notes.txt~1") == "work notes\n"
    expect ok("cat return.pdf") == "no newline"
    expect ok("cat work/tax") == "no newline"
    expect ok("stat tax/") == "/2026/tax/work/return.pdf~3\t10 bytes\n"
  })
}

test "a path that doesn't pick out one file is refused" with scenarios {
  with_sample(() => {
    expect_failure("cat notes.txt", 1, "'notes.txt' matches 2 files: notes.txt~1, notes.txt~2")
    expect_failure("cat work/2026", 1, "'work/2026' matches 2 files: notes.txt, return.pdf")
    expect_failure("cat home/plan.md", 1, "there's no file 'home/plan.md'")
    expect_failure("cat home/notes.txt~1", 1, "there's no file 'home/notes.txt~1'")
    expect_failure("cat home/work", 1, "there's no file 'home/work'")
    expect_failure("ls wrok", 1, "no file has the tag 'wrok'")
    expect_failure("put work/ text", 1, "'work/' is a folder. Add a file's name")
    expect_failure("put 'a\tb' text", 1, "'a\tb' can't be a name or a tag")
  })
}

test "a common name that's first and last in a large folder is refused" with scenarios {
  with_empty_volume(() => {
    lines =
      "put big/s 1\n" + "put big/o x\n".repeat(2047) + "put big/s 2\n" + "put s x\n".repeat(18)
    expect run_command("v batch", input: lines + "rm big/s\n") == CommandResult {
      exit_code: 1,
      stderr: "tagfs: line 2068: 'big/s' matches 2 files: s~1, s~2049\n",
    }
  })
}

test "an accent may be typed either way, in a tag, a name or a label" with scenarios {
  with_empty_volume(() => {
    _ = ok("put e\u{301}te\u{301}/cafe\u{301} first")
    _ = ok("put \u{e9}t\u{e9}/caf\u{e9} second")
    expect ok("ls") == "caf\u{e9}~1\tin \u{e9}t\u{e9}\ncaf\u{e9}~2\tin \u{e9}t\u{e9}\n"
    expect ok("cat \u{e9}t\u{e9}/caf\u{e9}~1") == "first\n"
    expect ok("cat e\u{301}te\u{301}/cafe\u{301}~2") == "second\n"
  })
}

test "a NUL after a file's name is a bad name, and not damage" with scenarios {
  with_sample(() => {
    expect run_command("v batch", input: "{each("cat", "rm")} plan.md\u{0}\n") == CommandResult {
      exit_code: 1,
      stderr: "tagfs: line 1: 'plan.md\\x00' can't be a name or a tag\n",
    }
  })
}

test "a path with two faults is always refused for the same one" with scenarios {
  with_sample(() => {
    bad_dash = "'-' has no tag after its dash. A tag's own dashes are typed twice"
    for command in ["rm -/", "put -/ text", "write -/ text", "tag -/ a", "mv -/a home"] {
      expect_failure(command, 1, bad_dash)
    }

    expect_failure("cat -/", 1, "there's no file '-/'")
    expect_failure("mv -/ home", 1, "'-/' is a folder. Add a file's name")
    expect_failure("{each("cat", "rm")} '-wrok/a\tb'", 1, "no file has the tag 'wrok'")
    expect_failure("put '-wrok/a\tb' text", 1, "'a\tb' can't be a name or a tag")
  })
}

test "a file's name comes before a tag that's spelled the same" with scenarios {
  with_sample(() => {
    _ = ok("put tax 'a file'")
    _ = ok("put --help dashes")
    expect ok("cat tax") == "a file\n"
    expect ok("cat tax/") == "no newline"
    expect ok("cat --help") == "dashes\n"
  })
}

test "a file's name comes before a left-out tag that's spelled the same" with scenarios {
  with_library(() => {
    _ = ok("tag d.pdf --old")
    expect ok("cat paper/-receipts") == "5\n"
    _ = ok("put paper/-receipts 8")
    expect ok("ls paper")
      == "--old/\t1 file\nreceipts/\t1 file\nreciepts/\t1 file\n-receipts\nd.pdf\ne.pdf\n"
    expect ok("ls paper/---old") == "receipts/\t1 file\n-receipts\ne.pdf\n"
    expect ok("cat paper/-receipts") == "8\n"
    expect ok("cat paper/-receipts/reciepts") == "5\n"

    expect_failure("cat -", 1, "there's no file '-'")
    _ = ok("put - dash")
    expect ok("cat -") == "dash\n"
    expect_failure("ls -", 1, "'-' has no tag after its dash. A tag's own dashes are typed twice")
  })
}

test "a word that's one file's label and another's name is refused" with scenarios {
  with_empty_volume(() => {
    _ = ok("put work/report real")
    _ = ok("put work/report~1 backup")
    expect ok("ls work") == "report\nreport~1~2\n"
    expect_failure("rm work/report~1", 1, "'work/report~1' matches 2 files: report, report~1~2")

    // The root's listing now shows that word, but the listing of work still doesn't.
    _ = ok("put home/report other")
    expect ok("ls")
      == "home/\t1 file\nwork/\t2 files\n"
        + "report~1\tin work\nreport~3\tin home\nreport~1~2\tin work\n"
    expect ok("cat report~1") == "real\n"
    expect ok("cat work/report~1~2") == "backup\n"
    expect_failure("cat work/report~1", 1, "'work/report~1' matches 2 files: report, report~1~2")
  })
}

test "a name that ends like a label needs its number, and isn't taken for a tag" with scenarios {
  has_tag = each(true, false)
  with_empty_volume(() => {
    _ = ok("put draft~2 mine")
    if has_tag {
      _ = ok("put draft~2/other theirs")
      expect ok("cat draft~2/") == "theirs\n"
    }

    for command in ["cat", "stat", "rm"] {
      expect_failure("{command} draft~2", 1, "'draft~2' needs its own number: draft~2~1")
    }

    expect ok("cat draft~2~1") == "mine\n"
    _ = ok("put draft~2 again")
    second = if has_tag { "draft~2~3" } else { "draft~2~2" }
    expect_failure("cat draft~2", 1, "'draft~2' needs its own number: draft~2~1, {second}")
  })
}

test "a file is opened without its extension, before a tag that's spelled the same" with scenarios {
  with_papers(() => {
    expect ok("cat notes") == "ship it\n"
    lines = [
      "cat 2026/work/notes",
      "stat budget",
      "cat -home/backup.tar",
      "stat notes~1",
      "cat home/tax",
      "cat home/tax/",
      "cat .profile",
      "cd work",
      "cat notes.txt",
      "cat notes",
    ]

    expect ok(each("batch", ""), input: lines.join("\n")).lines() == [
      "ship it",
      "/2026/home/budget.ods~2\t5 bytes",
      "zip",
      "/2026/work/notes.txt~1\t8 bytes",
      "due in April",
      "42",
      "dots",
      "ship it",
      "ship it",
    ]
  })
}

test "only a whole extension is left off, and only for a file of that folder" with scenarios {
  with_papers(() => {
    paths = [
      "backup", "backup.tar.g", "backup.tar.", "work/draft", "draft~5", "~4", "home/notes",
      "-work/notes", "home/notes~1", "notes~2", "notes~99", "notes/",
    ]

    for path in paths { expect_failure("cat {path}", 1, "there's no file '{path}'") }
    for path in ["home/notes", "notes~2"] {
      expect_failure("rm {path}", 1, "there's no file '{path}'")
    }

    for command in ["ls work/notes", "cd notes", "explain notes", "all rm notes 1"] {
      expect_failure(command, 1, "no file has the tag 'notes'")
    }

    expect_failure("cat -wrok/notes", 1, "no file has the tag 'wrok'")
  })
}

test "a stem that fits two files is refused, and a whole name comes first" with scenarios {
  with_papers(() => {
    _ = ok("batch", input: "put work/notes.md other\nput home/notes.md third\ntag budget notes")
    for command in ["cat", "rm"] {
      expect_failure("{command} work/notes", 1, "'work/notes' matches 2 files: notes.txt, notes.md")
    }

    expect_failure("cat notes", 1, "'notes' matches 3 files: notes.txt, notes.md~8, notes.md~9")
    expect ok("cat notes~8") == "other\n"

    _ = ok("put work/notes bare")
    expect ok("cat notes") == "bare\n"
    expect ok("cat home/notes") == "third\n"
    _ = ok("put work/notes again")
    expect_failure("rm notes", 1, "'notes' matches 2 files: notes~10, notes~11")
  })
}

test "a stem may end like a label, but is refused if it's one too" with scenarios {
  with_empty_volume(() => {
    _ = ok("batch", input: "put work/report real\nput work/old/report~1.txt backup")
    expect ok("cat old/report~1") == "backup\n"
    expect ok("cat report~1~2") == "backup\n"
    expect_failure("rm report~1", 1, "'report~1' matches 2 files: report, report~1.txt")

    // The root's listing now shows that word.
    _ = ok("put report other")
    expect ok("cat report~1") == "real\n"

    _ = ok("rename report~1 report.md")
    expect_failure("rm report~1", 1, "'report~1' matches 2 files: report.md, report~1.txt")
    _ = ok("put old/report~1 whole")
    expect_failure("rm old/report~1", 1, "'old/report~1' matches 2 files: report~1~4, report~1.txt")
  })
}

test "a word is settled the same way in a command, in piped lines and in a batch" with scenarios {
  with_empty_volume(() => {
    _ = ok("batch", input: "put big/rare/report real\n" + "put big/f x\n".repeat(255))
    expect ok("put e\u{301}te\u{301}/menu.txt", input: "no line break") == ""
    piped = [
      "put work/notes.txt one",
      "put work/notes.md two",
      "cat work/notes.md",
      "cat work/notes",
      "rm work/notes.md",
    ]

    expect run_command("v", input: piped.join("\n")) == CommandResult {
      exit_code: 1,
      stdout: "two\n",
      stderr: "tagfs: line 4: 'work/notes' matches 2 files: notes.txt, notes.md\n",
    }

    lines = [
      "stat \u{e9}t\u{e9}/menu",
      "ls work",
      "put work/notes bare",
      "cat work/notes",
      "stat notes~259",
      "put rare/report~1.txt backup",
      "cat rare/-big/report~1",
      "stat rare/report",
      "put inbox/a 1",
      "cd inbox",
      "mv a /done/",
      "cd /inbox",
      "cd ..",
      "stat a",
    ]

    expect ok("batch", input: lines.join("\n")).lines() == [
      "/\u{e9}t\u{e9}/menu.txt~257\t13 bytes",
      "notes.md",
      "notes.txt",
      "bare",
      "/work/notes.md~259\t4 bytes",
      "backup",
      "/big/rare/report~1\t5 bytes",
      "/done/a~262\t2 bytes",
    ]
    expect_failure(
      "cat /rare/report~1",
      1,
      "'/rare/report~1' matches 2 files: report, report~1.txt",
    )
    expect_failure(
      "mv work/notes.md plan.md",
      1,
      "there's no folder 'plan.md'. End it with a slash to make a new tag, or use 'rename'",
    )
  })
}

test "a file keeps the extension that was left off, but new names are as typed" with scenarios {
  with_papers(() => {
    lines = [
      "write notes.txt shipped",
      "mv work/notes done/",
      "tag notes best",
      "untag best/notes 2026",
      "stat notes",
      "rename home/budget costs",
      "stat costs",
      "rm backup.tar.gz~3",
      "put work/todo call",
      "ls work",
      "ls best",
    ]

    expect ok("batch", input: lines.join("\n"))
      == "/best/done/notes.txt~1\t8 bytes\n/2026/home/costs~2\t5 bytes\ndraft.\ntodo\nnotes.txt\n"
    _ = ok("put best/notes new")
    expect ok("ls best") == "done/\t1 file\nnotes\nnotes.txt\n"
  })
}

fn needs_whole_name(path: Str, listed: Str) -> Text {
  "'{path}' leaves off an extension, but 'rm' and 'write' need the whole name: {listed}"
}

test "rm and write refuse a name without its extension, and give the whole one" with scenarios {
  with_empty_volume(() => {
    lines = [
      "put home/notes.txt.bak backup",
      "put home/notes.txt precious",
      "put home/tax.txt due",
      "put tax/return.pdf 42",
      "rm notes.txt",
      "cat notes.txt",
    ]

    expect ok("batch", input: lines.join("\n")) == "backup\n"
    expect_failure("rm notes.txt", 1, needs_whole_name("notes.txt", "notes.txt.bak"))
    expect_failure(
      "write home/notes.txt new",
      1,
      needs_whole_name("home/notes.txt", "notes.txt.bak"),
    )
    expect_failure("rm tax", 1, needs_whole_name("tax", "tax.txt"))
    expect run_command("v batch", input: "stat return~4\nrm return~4\n") == CommandResult {
      exit_code: 1,
      stderr: "tagfs: line 2: {needs_whole_name("return~4", "return.pdf")}\n",
    }

    // The name is given as the folder lists it, so that it can be typed.
    _ = ok("put old/return.pdf 41")
    expect_failure("rm return~4", 1, needs_whole_name("return~4", "return.pdf~4"))
    _ = ok("batch", input: "write tax.txt paid\nrm return.pdf~4")
    expect ok("batch", input: "cat tax\ncat return\ncat notes.txt.bak") == "paid\n41\nbackup\n"
  })
}

test "a batch is refused if it writes to a name without its extension" with scenarios {
  with_papers(() => {
    expect run_command("v batch", input: "write notes shipped\nmv work/notes done/\n")
      == CommandResult {
        exit_code: 1,
        stderr: "tagfs: line 1: {needs_whole_name("notes", "notes.txt")}\n",
      }

    expect ok("cat work/notes") == "ship it\n"
  })
}
