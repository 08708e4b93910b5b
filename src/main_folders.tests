// Listing and entering folders, with tags that are needed or left out.
import server/scenarios { CommandResult, run_command }
import ./main { expect_failure, ok, with_empty_volume, with_library, with_sample }

test "a listing offers the tags that narrow it, and tells equal names apart" with scenarios {
  with_sample(() => {
    expect ok("ls").lines() == [
      "2026/\t3 files",
      "home/\t1 file",
      "tax/\t1 file",
      "work/\t3 files",
      "notes.txt~1\tin 2026/work",
      "notes.txt~2\tin 2026/home",
      "plan.md",
      "return.pdf",
    ]
    expect ok("ls work/2026") == "tax/\t1 file\nnotes.txt\nreturn.pdf\n"
    expect ok("ls /2026/work/2026/") == ok("ls work/2026")
    expect ok("ls tax") == "return.pdf\n"
    expect ok("ls home/work") == ""
  })
}

test "a folder of ten tags doesn't show a file that has nine of them" with scenarios {
  with_empty_volume(() => {
    nine = "a/b/c/d/e/f/g/h/i"
    lines = ["put {nine}/nine 9", "put {nine}/j/ten 10", "ls {nine}/j", "ls {nine}", "stat ten"]
    expect ok("batch", input: lines.join("\n"))
      == "ten\nj/\t1 file\nnine\nten\n/{nine}/j/ten~2\t3 bytes\n"
  })
}

test "a tag's leading dashes are doubled, and a file's aren't" with scenarios {
  with_sample(() => {
    _ = ok("tag work/notes.txt --old")
    _ = ok("put ----/-v dashes")
    expect ok("ls 2026").lines() == [
      "--old/\t1 file",
      "home/\t1 file",
      "tax/\t1 file",
      "work/\t2 files",
      "notes.txt~1\tin --old/work",
      "notes.txt~2\tin home",
      "return.pdf",
    ]
    expect ok("stat --old") == "/--old/2026/work/notes.txt~1\t11 bytes\n"
    expect ok("explain --old") == "--old: 1 file, read 1 of 1 block\n1 file in /--old/\n"
    _ = ok("mv ----/-v --old")
    expect ok("stat -v") == "/--old/-v~5\t7 bytes\n"
    expect_failure("ls ----", 1, "no file has the tag '----'")
    expect_failure("untag plan.md --old", 1, "'plan.md' doesn't have the tag '--old'")
    expect_failure(
      "{each("tag", "untag")} plan.md -work",
      1,
      "'-work' leaves a tag out. A tag's own dashes are typed twice",
    )
  })
}

test "a listing goes by the files that remain when a tag is left out" with scenarios {
  with_library(() => {
    expect ok("ls trip/-best") == "rome/\t1 file\na.jpg\nb.jpg\n"
    expect ok("ls -best/trip/") == ok("ls trip/-best")
    expect ok("ls -trip") == "receipts/\t1 file\nreciepts/\t1 file\nd.pdf\ne.pdf\n"
    expect ok("ls trip/-trip") == ""
    expect ok("cat trip/-best/a.jpg") == "2\n"
    expect ok("cat -rome/-best/trip") == "2\n"
    expect ok("ls -rome").lines() == [
      "paper/\t2 files",
      "trip/\t2 files",
      "best/\t1 file",
      "receipts/\t1 file",
      "reciepts/\t1 file",
      "a.jpg~1\tin best/trip",
      "a.jpg~2\tin trip",
      "d.pdf",
      "e.pdf",
    ]
    expect_failure("rm -best/a.jpg~1", 1, "there's no file '-best/a.jpg~1'")
  })
}

test "every command refuses a path that leaves out an unknown tag" with scenarios {
  with_library(() => {
    commands_with_typo = [
      "ls trip/-bset",
      "ls tirp/-bset",
      "cd -bset",
      "explain -bset",
      "cat -bset/b.jpg",
      "stat -bset/b.jpg~3",
      "put new/-bset/f.jpg text",
      "write -bset/b.jpg text",
      "mv -bset/b.jpg trip",
      "mv b.jpg -bset",
      "mv b.jpg -bset/new/",
      "tag -bset/b.jpg new",
      "untag -bset/b.jpg trip",
      "rename -bset/b.jpg f.jpg",
      "rm -bset/b.jpg",
    ]

    for command in commands_with_typo { expect_failure(command, 1, "no file has the tag 'bset'") }
    expect_failure(
      "cat receipts/-bset",
      1,
      "there's no file 'receipts/-bset', and no file has the tag 'bset'",
    )
  })
}

test "a folder can be left once a tag that it leaves out is gone" with scenarios {
  with_library(() => {
    lines = "cd -receipts/paper\nmv /e.pdf .\n"
    for line in ["ls", "put f.pdf text", "rm e.pdf", "cd /-receipts"] {
      expect run_command("v batch", input: lines + line)
        == CommandResult { exit_code: 1, stderr: "tagfs: line 3: no file has the tag 'receipts'\n" }
    }

    expect ok("batch", input: lines + "cd ..\ncd ..\nstat e.pdf") == "/paper/e.pdf~6\t2 bytes\n"
  })
}

test "cd doesn't check a tag that the current folder already has" with scenarios {
  with_empty_volume(() => {
    _ = ok("", input: "put inbox/a 1\ncd inbox\nmv a /done/\ncd /inbox\n")
    expect_failure("cd /inbox", 1, "no file has the tag 'inbox'")
  })
}

test "explain says which lists were read, shortest first" with scenarios {
  with_sample(() => {
    expect ok("explain work/home")
      == "home: 1 file, read 1 of 1 block\nwork: 3 files, read 1 of 1 block\n0 files in /work/home/\n"
    expect ok("explain") == "The root has every file, so it needs no list.\n"
  })
}

test "explain shows left-out tags last, and counts the files that remain" with scenarios {
  with_library(() => {
    expect ok("explain -best/trip/-receipts").lines() == [
      "trip: 4 files, read 1 of 1 block",
      "-receipts: 1 file, read 0 of 1 block",
      "-best: 2 files, read 1 of 1 block",
      "2 files in /-best/trip/-receipts/",
    ]
    expect ok("explain -best") == "-best: 2 files, read 1 of 1 block\n4 files in /-best/\n"
    expect ok("explain best/-best").lines() == [
      "best: 2 files, read 0 of 1 block",
      "-best: 2 files, read 0 of 1 block",
      "0 files in /best/-best/",
    ]
  })
}

test "explain in a batch counts a list's blocks as they're saved" with scenarios {
  with_empty_volume(() => {
    // Each `ls` brings the list of big up to date in memory, where it's cut into other blocks.
    puts = "put big/rare/report real\nls big/rare\n"
      + "put big/f x\n".repeat(128)
      + "ls big/rare\n"
      + "put big/f x\n".repeat(126)
      + "put big/last/z x\n"
    explains = "explain big/rare\nexplain big/-last\nexplain rare/last\nexplain big/-big\nexplain\n"
    expect ok("batch", input: puts + explains).lines() == [
      "report",
      "report",
      "rare: 1 file, read 1 of 1 block",
      "big: 256 files, read 1 of 2 blocks",
      "1 file in /big/rare/",
      "big: 256 files, read 2 of 2 blocks",
      "-last: 1 file, read 1 of 1 block",
      "255 files in /big/-last/",
      "last: 1 file, read 0 of 1 block",
      "rare: 1 file, read 0 of 1 block",
      "0 files in /rare/last/",
      "big: 256 files, read 0 of 2 blocks",
      "-big: 256 files, read 0 of 2 blocks",
      "0 files in /big/-big/",
      "The root has every file, so it needs no list.",
    ]
  })
}
