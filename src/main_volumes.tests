// Files that aren't volumes, damaged volumes, failures, and commands that run at once.
import server/scenarios {
  CommandResult, check_all_or_nothing, check_concurrent, run_command, write_file,
}
import ./format
import ./main { expect_failure, ok, volume_bytes, with_empty_volume, with_machine, with_sample }

test "a file that isn't a volume is refused, and left as it was" with scenarios {
  with_machine(() => {
    write_file("v", "This is not a volume.\n")
    expect_failure("put a b", 3, "that isn't a volume. 'init' makes one")
  })
}

test "an archive that holds an empty volume is refused, and left alone" with scenarios {
  with_empty_volume(() => {
    // As in a tar whose first file has 3,000 bytes, the volume starts 4,096 bytes in.
    empty = volume_bytes()
    write_file("v", concat(["first".repeat(1000)[..4096], empty, "third".repeat(12_000)]))
    for command in ["rm nothing", "put a b", "ls", "cd", "explain", "check", "batch", ""] {
      expect_failure(command, 3, "that isn't a volume. 'init' makes one")
    }
  })
}

const header_warning = "one copy of the header is damaged; the next change mends it\n"

test "a damaged block never changes an answer without notice" with scenarios {
  with_sample(() => {
    reads = ["ls", "ls work/2026", "cat home", "cat tax", "cat plan.md", "check"]
    answers = reads.map(command => ok(command))
    image = volume_bytes()
    var noticed = 0
    for at in 0..image.size by 512 {
      var damaged = copy image
      damaged[at + 1] ^= 4
      write_file("v", damaged)
      results = reads.map(command => run_command("v {command}"))
      if results[5].exit_code != 0 { noticed += 1 }
      for i, result in results {
        warning = if reads[i] == "check" and at is 0 | 4096 { header_warning } else { "" }
        if result != CommandResult { stdout: answers[i] + warning } {
          expect (result.exit_code, result.stdout, results[5].exit_code) == (3, "", 3)
          expect result.stderr.starts_with("tagfs: the volume is damaged: ")
        }
      }
    }

    // Four files, four lists, the tree's only node and the free list.
    expect noticed == 10
  })
}

test "check reports a damaged copy of the header, until a change mends it" with scenarios {
  at = each(0, 4096) + 20
  with_sample(() => {
    sound = ok("check")
    var image = volume_bytes()
    image[at] ^= 1
    write_file("v", image)
    expect ok("check") == sound + header_warning
    _ = ok("rm plan.md")
    expect ok("check").lines().size == 1
  })
}

test "check notices any changed byte of a header" (at: u16, flips: u8, is_empty: Bool)
    with scenarios {
  with_empty_volume(() => {
    if not is_empty { _ = ok("put a/b text") }
    sound = ok("check")
    image = volume_bytes()
    for copy_at in [0, 4096] {
      var damaged = copy image
      damaged[copy_at + Int(at) % 512] ^= flips
      for (command, input) in [("check", ""), ("", "check"), ("batch", "check")] {
        write_file("v", damaged)
        expect ok(command, input) == if flips == 0 { sound } else { sound + header_warning }
      }
    }
  })
}

test "a copy of the header that's only older isn't damage" with scenarios {
  with_sample(() => {
    older = volume_bytes()
    _ = ok("rm plan.md")
    sound = ok("check")
    var image = volume_bytes()
    image[4096..4608].copy_from(older[4096..4608])
    write_file("v", image)
    expect ok("check") == sound
  })
}

test "a tree that's too deep is reported as damage, by every kind of command" with scenarios {
  with_empty_volume(() => {
    // A chain of branches with one child each, in blocks 16 and up.
    var image = volume_bytes(), root = format.nothing
    for start in 16..116 {
      var node: List<u8> = ['B', 0]
      format.put_extent(edit node, root)
      root = format.Extent { start, size: node.size, checksum: format.checksum(node) }
      image.extend(node)
      image.grow_to((start + 1) * 512, 0)
    }

    var header = copy "tagfs volume 1\n".bytes
    format.put_extent(edit header, root)
    format.put_extent(edit header, format.nothing)
    format.put_size(edit header, 116)
    header.grow_to(508, 0)
    header.put_le32(format.checksum(header))
    for at in [0, 4096] { image[at..at + 512].copy_from(header) }
    write_file("v", image)

    for command in ["ls", "cat a", "put a b", "check"] {
      expect_failure(command, 3, "the volume is damaged: the tree is too deep")
    }
  })
}

// Between them, these show all that the sample's commands can change.
const views: List<Text> = ["v ls", "v ls 2026", "v cat plan.md", "v stat return.pdf"]

table Changing | arguments: Str {
  put          | "v put 2026/new/plan.txt fresh"
  write        | "v write plan.md rewritten"
  mv           | "v mv tax/return.pdf filed/"
  rm           | "v rm home/notes.txt"
  all_mv       | "v all mv work 2026/filed/"
  all_rm       | "v all rm work/-tax 2"
}

test "whatever fails, a change is made completely or not at all" with scenarios {
  set_time_limit(120s)
  change = each(Changing.all)
  with_sample(() => check_all_or_nothing(change.arguments, reads: views))
}

test "whatever fails, a batch is made completely or not at all" with scenarios {
  input = "put a/one 1\nls a\nmv work/plan.md a\nrm home/notes.txt\n"
  with_sample(() => check_all_or_nothing("v batch", input, reads: views))
}

test "whatever fails, init leaves a whole volume or none" with scenarios {
  with_machine(() => check_all_or_nothing("v init", reads: ["v check"]))
}

test "two commands at once act as if one ran after the other" with scenarios {
  first = each(Changing.all).arguments
  second = each("v put 2026/other text", "v rm return.pdf", "v ls 2026")
  with_sample(() => check_concurrent(first, second, reads: views + ["v check"]))
}

test "a reader isn't disturbed by a change that comes while it reads" with scenarios {
  with_sample(() => check_concurrent("v cat plan.md", "v write plan.md new", reads: views))
}
