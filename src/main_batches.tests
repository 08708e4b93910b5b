// Lines that come from standard input, as a batch or one at a time.
import random
import server/scenarios { CommandResult, run_command, write_file }
import ./main { SampleLines, ok, volume_bytes, with_empty_volume, with_sample }

test "each line of a batch sees the lines before it" with scenarios {
  with_sample(() => {
    lines = [
      "cd work",
      "put 'draft/to do.txt' 'call Ann'\r",
      "",
      "cd draft",
      "ls",
      "mv to\\ do.txt ../#done/",
      "cd ..",
      "cat #done",
      "cd",
      "rm home/notes.txt",
      "ls 2026",
    ]

    expect ok("batch", input: lines.join("\n"))
      == "to do.txt\ncall Ann\ntax/\t1 file\nnotes.txt\nreturn.pdf\n"
    expect ok("check").starts_with("ok: 4 files, 4 tags")
  })
}

test "TEXT is stored as it was given in a line" with scenarios {
  // The system's arguments use this private character to stand for a byte that isn't UTF-8.
  text = "a\u{10feff}b"
  with_empty_volume(() => {
    _ = ok(each("batch", ""), input: "put one {text}\nput two old\nwrite two '{text}'\n")
    expect ok("cat one") == "{text}\n"
    expect ok("cat two") == "{text}\n"
  })
}

test "a batch may begin with a byte-order mark" with scenarios {
  with_empty_volume(() => {
    lines = "\u{feff}put work/report real\nput work/report~1 backup\nput work/memo ''\nls work\n"
    expect ok("batch", input: lines) == "memo\nreport\nreport~1~2\n"
  })
}

table BadLine | line: Str    | exit_code: u8 | message: Str {
  unknown_tag | "cd nowhere" | 1             | "no file has the tag 'nowhere'"
  open_quote  | "put a 'b"   | 2             | "a quote isn't closed"
  no_text     | "put a"      | 2             | "usage here: put FILE TEXT"
  help        | "help"       | 2             | "'help' can't be used here"
}

test "a batch that fails changes nothing" with scenarios {
  bad = each(BadLine.all)
  with_sample(() => {
    before = ok("ls")
    expect run_command("v batch", input: "rm plan.md\nls work\n{bad.line}\n")
      == CommandResult { exit_code: bad.exit_code, stderr: "tagfs: line 3: {bad.message}\n" }
    expect ok("ls") == before
  })
}

test "piped lines are separate changes, and stop at the first failure" with scenarios {
  with_sample(() => {
    expect run_command("v", input: "cd tax\nmv return.pdf /filed/\ncd ..\ncd tax\nrm plan.md\n")
      == CommandResult { exit_code: 1, stderr: "tagfs: line 4: no file has the tag 'tax'\n" }
    expect ok("", input: "ls filed\ncat plan.md\nexit\nls\n") == "return.pdf\nplan\n"
  })
}

test "a batch reads its input as piped lines do" (lines: SampleLines, seed: u64) with scenarios {
  var rng = random.new(seed), text = ""
  for typed in lines.filter(line => line is not :leave).map(line => line.typed) + ["ls"] {
    marks = "\u{feff}".repeat(if text.is_empty() { rng.below(3) } else { rng.below(8) / 7 })
    text.add(marks + typed + if rng.below(2) == 0 { "\n" } else { "\r\n" })
  }

  if rng.below(2) == 0 { _ = text.pop() }
  with_sample(() => {
    write_file("piped", volume_bytes())
    expect run_command("v batch", input: text) == run_command("piped", input: text)
  })
}
