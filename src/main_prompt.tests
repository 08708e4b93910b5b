// What happens on a terminal: the prompt, Tab, and lines that are pasted or typed ahead.
import io
import tasks
import extra/tui
import server/scenarios {
  HostProcess, becomes_true, main_host, read_file_bytes, run_command, start_command, write_file,
}
import ./main {
  SampleLines, expect_failure, ok, volume_bytes, with_empty_volume, with_papers, with_sample,
}

fn screen(shell: HostProcess) -> Text {
  var pane = tui.Pane.new(80, 40, 0)
  _ = pane.push(shell.terminal_output().bytes)
  pane.frame(0).text()
}

// Types the keys, and waits for the screen to show the text.
fn press(shell: HostProcess, keys: Str, expected: Str) {
  shell.type_text(keys)
  expect becomes_true(1s, () => screen(shell).contains(expected))
}

fn start_prompt() -> HostProcess {
  shell = start_command("v", has_terminal: true)
  press(shell, "", "/>")
  shell
}

// A dumb terminal shows no prompt, so this waits for one of the sample's files.
fn start_in_terminal(terminal: Str) -> HostProcess {
  shell = start_command("TERM={terminal} v", has_terminal: true)
  press(shell, "cat home\r", "home notes")
  shell
}

const ctrl_d = "\u{4}"

fn leave(shell: HostProcess, keys: Str = "exit\r") {
  shell.type_text(keys)
  expect shell.wait_for_exit(1s) == 0
}

test "on a terminal, a listing is in columns, with names as they're typed" with scenarios {
  with_sample(() => {
    _ = ok("put '2026/work/to do' text")
    command = start_command("v ls work/2026", has_terminal: true)
    expect command.wait_for_exit(1s) == 0
    expect screen(command).trim_end().lines()
      == ["tax/        1 file", "notes.txt", "return.pdf", `to\ do`]
  })
}

test "the prompt shows the folder, outlives mistakes, and lets other commands in" with scenarios {
  with_sample(() => {
    shell = start_prompt()
    press(shell, "cd work/2026\r", "/work/2026/>")
    press(shell, "cd nowhere\r", "no file has the tag 'nowhere'")
    _ = ok("put 2026/work/late.txt 'from elsewhere'")
    press(shell, "cat late.txt\r", "from elsewhere")
    leave(shell, ctrl_d)
  })
}

test "Tab completes tags and names" with scenarios {
  with_sample(() => {
    shell = start_prompt()
    press(shell, "cat h\t", "cat home/")
    press(shell, "\t", "cat home/notes.txt")
    press(shell, "\r", "home notes")
    press(shell, "cd -w\t", "cd -work/")
    press(shell, "\r", "/-work/>")
    press(shell, "cat nowhere/\t\r", "there's no file 'nowhere/'")
    leave(shell)
  })
}

test "Tab completes after a quoted slash, even if it takes two steps" with scenarios {
  with_empty_volume(() => {
    _ = ok("put 'old stuff/notes' first")
    _ = ok("put 'old stuff/notice' second")
    shell = start_prompt()
    folder = each("'old stuff'/", "'old stuff/'")
    press(shell, "cat {folder}n\t", "cat {folder}not")
    press(shell, "e\t", "cat {folder}notes")
    press(shell, "\r", "first")
    leave(shell)
  })
}

test "all works at the prompt, with Tab" with scenarios {
  with_sample(() => {
    shell = start_prompt()
    press(shell, "all m\t", "all mv")
    press(shell, "-w\t", "all mv -work/")
    press(shell, " t\t", "all mv -work/ tax/")
    press(shell, "\r", "changed 1 of 1 file")
    leave(shell)
    expect ok("stat notes.txt~2") == "/2026/home/tax/notes.txt~2\t11 bytes\n"
  })
}

test "the prompt takes a name without its extension, and Tab adds it" with scenarios {
  with_papers(() => {
    shell = start_prompt()
    press(shell, "cat work/notes\r", "ship it")
    press(shell, "cat budget\t", "cat budget.ods")
    leave(shell, "\rexit\r")
  })
}

fn marked(pasted: Str) -> Text { "\u{1b}[200~{pasted}\u{1b}[201~" }

test "lines that are pasted together are separate commands" with scenarios {
  with_sample(() => {
    shell = start_prompt()
    shell.type_text("{marked("tag plan.md urgent\nrm return.pdf\n")}\r")
    _ = tasks.sleep(1s)
    leave(shell, ctrl_d)
    expect ok("stat plan.md") == "/urgent/work/plan.md~4\t5 bytes\n"
    expect_failure("cat return.pdf", 1, "there's no file 'return.pdf'")
  })
}

test "exit in a paste leaves, and the lines after it aren't run" with scenarios {
  with_sample(() => {
    leave(start_prompt(), "{marked("tag plan.md urgent\nexit\nrm plan.md\n")}\r")
    expect ok("stat plan.md") == "/urgent/work/plan.md~4\t5 bytes\n"
  })
}

// Types the keys while a command waits for the volume.
fn type_ahead(shell: HostProcess, keys: Str) {
  main_host().run_function(() => {
    _lock = io.lock("v")
    shell.type_text("ls\r")
    _ = tasks.sleep(1s)
    shell.type_text(keys)
    _ = tasks.sleep(1s)
  })
}

const dropped_notice = "the input that was waiting was dropped"

test "a line that's waiting isn't run after one that fails" with scenarios {
  (terminal, is_busy) = (each("xterm", "dumb"), each(false, true))
  with_sample(() => {
    shell = start_in_terminal(terminal)
    keys = "cd wrok\rrm plan.md\r"
    if is_busy { type_ahead(shell, keys) } else { shell.type_text(keys) }
    press(shell, "", "no file has the tag 'wrok'")
    press(shell, "stat plan.md\r", "/work/plan.md~4")
    expect screen(shell).contains(dropped_notice)
    leave(shell)
  })
}

// The ways that several lines can reach the prompt at once.
table Arrival | terminal: Str {
  keys        | "xterm"
  ahead       | "xterm"
  paste       | "xterm"
  paste_first | "xterm"  // a marked paste of the first two lines, and then keys
  dumb_keys   | "dumb"
  dumb_ahead  | "dumb"
}

test "however lines arrive, they stop where piped ones do, and the next one runs" (
  drawn: SampleLines,
  arrival: Arrival,
  has_unfinished_line: Bool,
  leaves_by_ctrl_d: Bool,
) with scenarios {
  lines = drawn.map(line => "{line.typed}\n")
  with_sample(() => {
    write_file("piped", volume_bytes())
    piped = run_command("piped", input: lines.join(""))
    failed_line = piped.stderr.trim_prefix("tagfs: line ").cut(':').0.to_int()
    unfinished = if has_unfinished_line and failed_line is not none { "rm return.pdf " } else { "" }

    shell = start_in_terminal(arrival.terminal)
    keys = lines.map(line => line.replace("\n", "\r")) + [unfinished]
    match arrival {
      :keys | :dumb_keys => shell.type_text(keys.join(""))
      :ahead | :dumb_ahead => type_ahead(shell, keys.join(""))
      :paste => shell.type_text("{marked(lines.join(""))}\r{unfinished}")
      :paste_first => {
        first = lines.first_items(2)
        shell.type_text("{marked(first.join(""))}\r{keys[first.size..].join("")}")
      }
    }

    _ = tasks.sleep(1s)
    expect read_file_bytes("v") == read_file_bytes("piped")
    was_waiting = failed_line is some(number) and (number < lines.size or has_unfinished_line)
    expect screen(shell).count(dropped_notice) == Int(was_waiting)

    if failed_line is none and drawn.has(:leave) {
      expect shell.wait_for_exit(1s) == 0
    } else {
      press(shell, "cat /tax/\r", "no newline")

      // The prompt reads Ctrl-D itself. Elsewhere that's up to the terminal, which isn't simulated.
      leave(shell, if leaves_by_ctrl_d and arrival.terminal == "xterm" { ctrl_d } else { "exit\r" })
    }
  })
}
