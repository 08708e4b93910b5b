// Runs the real main on a simulated machine. The main_*.tests files share these helpers, and each
// has the tests of one subject. Those here are of mistyped commands and help.
import server/scenarios { CommandResult, read_file_bytes, run_command, write_file }

// Runs a command on the volume, expects it to succeed, and returns what it printed.
pub fn ok(command: Str, input: [u8] = []) -> Text {
  result = run_command("v {command}", input)
  expect (result.exit_code, result.stderr) == (0, "")
  result.stdout
}

pub fn expect_failure(command: Str, exit_code: u8, message: Str) {
  before = read_file_bytes("v")
  expect run_command("v {command}") == CommandResult { exit_code, stderr: "tagfs: {message}\n" }
  expect read_file_bytes("v") == before
}

pub fn volume_bytes() -> List<u8> { read_file_bytes("v") else panic("the volume is missing") }

pub fn with_machine(scene: fn()) { scenarios.run(main, autostart: false, scene) }

pub fn with_empty_volume(scene: fn()) {
  with_machine(() => {
    _ = ok("init")
    scene()
  })
}

pub fn with_sample(scene: fn()) {
  with_empty_volume(() => {
    _ = ok("put work/2026/notes.txt 'work notes'")
    _ = ok("put home/2026/notes.txt 'home notes'")
    _ = ok("put 2026/tax/work/return.pdf", input: "no newline")
    _ = ok("put work/plan.md plan")
    scene()
  })
}

// A trip's photos, and two papers.
pub fn with_library(scene: fn()) {
  with_empty_volume(() => {
    lines = [
      "put trip/best/a.jpg 1",
      "put trip/a.jpg 2",
      "put trip/rome/b.jpg 3",
      "put trip/rome/best/c.jpg 4",
      "put paper/reciepts/d.pdf 5",
      "put paper/receipts/e.pdf 6",
    ]

    _ = ok("batch", input: lines.join("\n"))
    scene()
  })
}

// Files with and without extensions.
pub fn with_papers(scene: fn()) {
  with_empty_volume(() => {
    lines = [
      "put work/2026/notes.txt 'ship it'",
      "put home/2026/budget.ods 1200",
      "put work/backup.tar.gz zip",
      "put home/.profile dots",
      "put work/draft. unfinished",
      "put home/tax/return.pdf 42",
      "put home/tax.txt 'due in April'",
    ]

    _ = ok("batch", input: lines.join("\n"))
    scene()
  })
}

pub table SampleLine | typed: Str {
  blank              | ""
  enter              | "cd work"
  lose_the_way       | "cd nowhere"
  make               | "put 'a b' \"it's\""
  tag                | "tag plan.md urgent"
  delete             | "rm plan.md"
  mistyped           | "cat"
  leave              | "exit"
}

pub type SampleLines = List<SampleLine> where it.size <= 5

test "wrong commands and wrong volumes are reported" with scenarios {
  with_sample(() => {
    expect_failure("dance", 2, "there's no command 'dance'. Try 'help'")
    expect_failure("cat", 2, "usage: cat FILE")
    expect_failure("init", 3, "\"v\": it already exists")
    expect run_command("w ls")
      == CommandResult { exit_code: 3, stderr: "tagfs: \"w\": no such file or folder\n" }
    expect ok("help").contains("ls [FOLDER]")

    write_file("v", "some other file")
    expect_failure("put a b", 3, "that isn't a volume. 'init' makes one")
  })
}

// The commands that a help text lists.
fn listed_commands(help: Str) -> List<Text> {
  help.lines().filter(line => line.starts_with("  ")).map(line => "{line.trim().cut(' ').0}")
}

test "a line never calls a command unknown if some help lists it" with scenarios {
  with_empty_volume(() => {
    for word in listed_commands(ok("help") + ok("", input: "help")) + ["help"] {
      if commands.verbs().has(word) { continue }
      misplaced = CommandResult {
        exit_code: 2,
        stderr: "tagfs: line 1: '{word}' can't be used here\n",
      }

      expect run_command("v batch", input: word) == misplaced
      expect run_command("v batch", input: "{word} more") == misplaced
      if word is "help" | "exit" {
        _ = ok("", input: word)
        expect run_command("v", input: "{word} more")
          == CommandResult { exit_code: 2, stderr: "tagfs: line 1: usage: {word}\n" }
      } else {
        expect run_command("v", input: word) == misplaced
        expect run_command("v", input: "{word} more") == misplaced
      }
    }
  })
}
