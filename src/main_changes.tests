// The commands that change one file, and `all`, which changes a folder's.
import server/scenarios { CommandResult, run_command }
import ./main { expect_failure, ok, with_empty_volume, with_library, with_sample }

test "moving a file trades the tags in its path, and keeps its others" with scenarios {
  with_sample(() => {
    _ = ok("mv work/notes.txt home")
    expect ok("stat notes.txt~1") == "/2026/home/notes.txt~1\t11 bytes\n"
    _ = ok("mv tax/2026/return.pdf 2026/filed/")
    expect ok("stat return.pdf") == "/2026/filed/work/return.pdf~3\t10 bytes\n"
    expect_failure("ls tax", 1, "no file has the tag 'tax'")

    // A file that arrives beside another of the same name doesn't replace it.
    expect ok("ls home") == "notes.txt~1\tin 2026\nnotes.txt~2\tin 2026\n"
    expect ok("cat home/notes.txt~1") == "work notes\n"
  })
}

test "a file that's put or moved into a folder lacks what it leaves out" with scenarios {
  with_library(() => {
    lines = "cd trip/-best\nput f.jpg 7\nmv /c.jpg .\nstat c.jpg\nstat f.jpg\ncd ..\nls best\n"
    expect ok("batch", input: lines)
      == "/rome/trip/c.jpg~4\t2 bytes\n/trip/f.jpg~7\t2 bytes\na.jpg\n"
    _ = ok("mv -best/b.jpg -rome")
    expect ok("stat b.jpg") == "/trip/b.jpg~3\t2 bytes\n"

    impossible = "no file can be in a folder that has 'best' and leaves it out"
    expect_failure("put best/-best/g.jpg text", 1, impossible)
    expect_failure("mv b.jpg -best/best", 1, impossible)
  })
}

test "files are tagged, renamed, rewritten and deleted" with scenarios {
  with_sample(() => {
    _ = ok("tag plan.md urgent 2026 work")
    _ = ok("untag plan.md work")
    _ = ok("rename urgent/plan.md goals.md")
    _ = ok("write goals.md", input: "new")
    expect ok("stat urgent") == "/2026/urgent/goals.md~4\t3 bytes\n"
    _ = ok("rm home/notes.txt")
    expect ok("cat notes.txt") == "work notes\n"

    // A label that's out of date never leads to another file.
    _ = ok("rm goals.md")
    _ = ok("put goals.md again")
    expect_failure("rm goals.md~4", 1, "there's no file 'goals.md~4'")
  })
}

test "a change that may not be what was meant is refused" with scenarios {
  with_sample(() => {
    expect_failure("rm notes.txt", 1, "'notes.txt' matches 2 files: notes.txt~1, notes.txt~2")
    expect_failure("rm tax", 1, "there's no file 'tax'")
    expect_failure("rm tax/", 1, "'tax/' is a folder. Add a file's name")
    expect_failure("untag plan.md work home", 1, "'plan.md' doesn't have the tag 'home'")
    expect_failure("mv tax/ home/", 1, "'tax/' is a folder. Add a file's name")
    expect_failure("rm 'a\tb'", 1, "'a\tb' can't be a name or a tag")
    expect_failure("rename plan.md a/b", 1, "'a/b' can't be a name or a tag")
    expect_failure("tag plan.md", 2, "usage: tag FILE TAG...")
    expect_failure(
      "mv plan.md goals.md",
      1,
      "there's no folder 'goals.md'. End it with a slash to make a new tag, or use 'rename'",
    )
  })
}

test "an empty path is refused, but an empty TEXT and a dot aren't" with scenarios {
  with_sample(() => {
    expect_failure("mv work/plan.md ''", 1, "the path is empty")
    _ = ok("write work/plan.md ''")
    expect ok("stat plan.md") == "/work/plan.md~4\t1 byte\n"
    _ = ok("mv work/plan.md .")
    expect ok("stat plan.md") == "/plan.md~4\t1 byte\n"
  })
}

test "all moves, tags and untags a folder's files, and counts those that changed" with scenarios {
  with_library(() => {
    expect ok("all mv reciepts receipts/") == "changed 1 of 1 file\n"
    expect ok("all tag trip rome") == "changed 2 of 4 files\n"
    expect ok("all untag -best rome") == "changed 2 of 4 files\n"
    expect ok("all tag trip/paper seen") == "changed 0 of 0 files\n"
    expect ok("all mv paper paper") == "changed 0 of 2 files\n"
    expect ok("batch", input: "cd trip/-best\nall mv . ../later/\ncd ..\nls\n").lines() == [
      "changed 2 of 2 files",
      "best/\t2 files",
      "later/\t2 files",
      "rome/\t2 files",
      "a.jpg~1\tin best/rome",
      "a.jpg~2\tin later",
      "b.jpg",
      "c.jpg",
    ]
    expect ok("ls receipts") == "d.pdf\ne.pdf\n"
  })
}

test "all goes by the files and tags that there are as it starts" with scenarios {
  with_library(() => {
    expect ok("all tag -best best") == "changed 4 of 4 files\n"
    expect ok("all mv / -best") == "changed 6 of 6 files\n"
    expect_failure("ls best", 1, "no file has the tag 'best'")
    expect ok("all untag / trip paper trip") == "changed 6 of 6 files\n"
    expect ok("check").starts_with("ok: 6 files, 3 tags")
  })
}

test "all refuses a wrong folder, destination or tag, even with no files to change" with scenarios {
  folder = each("trip", "trip/paper")
  with_library(() => {
    expect_failure("all tag {folder}/-bset seen", 1, "no file has the tag 'bset'")
    expect_failure("all tag {folder}/b.jpg seen", 1, "no file has the tag 'b.jpg'")
    expect_failure("all mv {folder} -bset/", 1, "no file has the tag 'bset'")
    expect_failure("all untag {folder} best bset", 1, "no file has the tag 'bset'")
    expect_failure("all tag {folder} a/b", 1, "'a/b' can't be a name or a tag")
    expect_failure(
      "all mv {folder} best/-best/",
      1,
      "no file can be in a folder that has 'best' and leaves it out",
    )
    expect_failure(
      "all mv {folder} later",
      1,
      "there's no folder 'later'. End it with a slash to make a new tag, or use 'rename'",
    )
    for verb in ["tag", "untag"] {
      expect_failure(
        "all {verb} {folder} -best",
        1,
        "'-best' leaves a tag out. A tag's own dashes are typed twice",
      )
    }
  })
}

test "all rm deletes a folder's files, and no others" with scenarios {
  with_library(() => {
    expect ok("all rm trip/paper 0") == "deleted 0 files\n"
    expect ok("all rm trip/-best 2") == "deleted 2 files\n"
    expect ok("ls trip") == "rome/\t1 file\na.jpg\nc.jpg\n"

    // The folder's last part isn't taken for this file.
    _ = ok("batch", input: "tag d.pdf --old\nput paper/--old 8")
    expect ok("all rm paper/--old 1") == "deleted 1 file\n"
    expect ok("ls paper") == "receipts/\t1 file\n--old\ne.pdf\n"

    expect ok("all rm / 4") == "deleted 4 files\n"
    expect ok("check").starts_with("ok: 0 files, 0 tags")
  })
}

test "all rm is refused without the right count, and says what it is" with scenarios {
  with_library(() => {
    // The last two are 4 more than 2^32 and 2^64.
    for count in [
      "", "''", "0", "3", "5", "+4", "-4", "4.0", "four", "4294967300", "18446744073709551620",
    ] {
      expect_failure("all rm trip {count}", 1, "'/trip/' has 4 files, so COUNT has to be 4")
    }

    expect_failure("all rm trip/paper", 1, "'/trip/paper/' has 0 files, so COUNT has to be 0")
    expect_failure("all rm trip/-bset 4", 1, "no file has the tag 'bset'")
    expect_failure("all rm b.jpg 1", 1, "no file has the tag 'b.jpg'")
    expect run_command("v batch", input: "all tag / seen\nall rm trip 3\n") == CommandResult {
      exit_code: 1,
      stderr: "tagfs: line 2: '/trip/' has 4 files, so COUNT has to be 4\n",
    }

    expect_failure("ls seen", 1, "no file has the tag 'seen'")
  })
}

test "all prints its counts with commas, but COUNT has none" with scenarios {
  with_empty_volume(() => {
    expect ok("batch", input: "put inbox/a x\n".repeat(1200) + "all tag inbox seen")
      == "changed 1,200 of 1,200 files\n"
    expect_failure("all rm seen 1,200", 1, "'/seen/' has 1,200 files, so COUNT has to be 1200")
    expect ok("all rm seen 1200") == "deleted 1,200 files\n"
  })
}

test "any other use of all is mistyped" with scenarios {
  with_library(() => {
    for command in ["all", "all trip", "all ls trip", "all all mv trip paper", "all '' trip"] {
      expect_failure(command, 2, "usage: all mv|tag|untag|rm FOLDER ...")
    }

    for command in ["all mv", "all mv trip", "all mv trip paper best"] {
      expect_failure(command, 2, "usage: all mv FOLDER DESTINATION")
    }

    expect_failure("all tag trip", 2, "usage: all tag FOLDER TAG...")
    expect_failure("all untag trip", 2, "usage: all untag FOLDER TAG...")
    expect_failure("all rm", 2, "usage: all rm FOLDER COUNT")
    expect_failure("all rm trip 4 4", 2, "usage: all rm FOLDER COUNT")
    expect ok("help").contains("all mv FOLDER DESTINATION")
    expect ok("", input: "help").contains("all untag FOLDER TAG...")
  })
}
