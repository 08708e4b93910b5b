// Reads commands a line at a time, and keeps a current folder between them.
import io
import screen_io
import tasks
import terminal
import unix
import extra/prompt
import extra/term_ui { Completions }
import ./commands
import ./completion
import ./problems
import ./runner
import ./session { Session }
import ./store

// What follows a line: another one, or the end of the session.
type Next = go_on | stop

pub fn run(path: Path) {
  // After a line fails, no other is run until the waiting input has been dropped.
  claim before run_line(_, _, _) {
    after run_line failed _ { drop_waiting_input returned _ }
  }

  _ = store.open(path, :reading)  // A wrong path is reported before anything is typed.
  var current = runner.new_session(), keys = io.stdin()
  if not Terminal.is_terminal(:input) { return run_piped(path, edit current, edit keys) }
  run_prompt(path, edit current, edit keys) catch CannotEditLines(_) {
    run_plain_terminal(path, edit current, edit keys)
  }
}

// A script stops at its first failure, since the lines after a failed `cd` would reach other files.
fn run_piped(path: Path, edit current: Session, edit script: io.Reader) {
  var line_number = 0
  while script.read_line() is some(line) {
    line_number += 1
    next = run_line(path, edit current, line) catch problem { fail problem.on_line(line_number) }
    if next is :stop { return }
  }
}

// A terminal that can't edit lines has no prompt, history or Tab, but its lines are still typed.
fn run_plain_terminal(path: Path, edit current: Session, edit keys: io.Reader) {
  while keys.read_line() is some(line) {
    if run_typed(path, edit current, edit keys, [line]) is :stop { return }
  }
}

type CannotEditLines {}

fn run_prompt(path: Path, edit current: Session, edit keys: io.Reader) {
  var input = prompt.Input.new("", [])
  loop {
    answer = ask(path, edit input, current) catch e {
      match e {
        terminal.NoTerminal(_) => fail CannotEditLines {}
        screen_io.Interrupted(_) => return
        else => fail problems.terminal_failed()
      }
    }

    match answer {
      :text(entered) => {
        lines = commands.pasted_lines(entered)
        if run_typed(path, edit current, edit keys, lines) is :stop { return }
      }
      :interrupted => {}
      :eof => return
    }
  }
}

fn ask(path: Path, edit input: prompt.Input, current: Session) -> prompt.LineResult {
  input.label = prompt.Input.new("{current.here.text()}> ", []).label
  terminal.prompt(screen => with screen_io.ScreenIo = screen {
    input.read(complete: before_cursor => complete(path, current, before_cursor))
  })
}

// Tab offers nothing if the path can't be listed. Enter then says why.
fn complete(path: Path, current: Session, before_cursor: Str) -> Completions {
  found = {
    var files = store.open(path, :reading)
    completion.offer(edit files, current.here, before_cursor)
  } catch _ {
    none
  }

  offer = found else return term_ui.no_completions(before_cursor)
  Completions { start: offer.start, candidates: offer.candidates }
}

// A failure drops the rest of the lines and any other input, but doesn't end the session.
fn run_typed(path: Path, edit current: Session, edit keys: io.Reader, lines: [[u8]]) -> Next {
  claim before run_line(_, _, _) { run_line never failed }

  for at, line in lines {
    next = run_line(path, edit current, line) catch problem {
      // This comes first, so that whatever is typed in answer to the message is kept.
      was_waiting = drop_waiting_input(edit keys)
      _ = problem.report()
      if was_waiting or has_entered_line(lines[at + 1..]) {
        io.print_error("tagfs: the input that was waiting was dropped")
      }

      break
    }

    if next is :stop { return :stop }
  }

  :go_on
}

// A paste that ends in a line break is cut into an empty last line, which nobody entered.
fn has_entered_line(rest_of_paste: [[u8]]) -> Bool { rest_of_paste is not [] | [[]] }

// A terminal holds only so much, so a long paste comes in pieces. A pause this long ends it.
const longest_pause = 50ms

// Returns whether there was any.
fn drop_waiting_input(edit keys: io.Reader) -> Bool {
  // In its usual mode, a terminal holds back a line until it's finished.
  usual = set_input_mode(:raw)
  var was_waiting = false
  while is_input_waiting(edit keys) {
    keys.skip(keys.buffered().size)
    was_waiting = true
  }

  _ = set_input_mode(usual)
  was_waiting
}

fn is_input_waiting(edit keys: io.Reader) -> Bool {
  loop {
    buffered = tasks.limit_waits(longest_pause, () => keys.fill(1)) catch cause {
      if cause.reason is :busy { return false }

      // On a stalled machine, the time can run out before the read begins, which shows nothing.
      if cause.reason is :canceled and not tasks.is_canceled() { continue }
      fail cause
    }

    return buffered > 0
  }
}

fn set_input_mode(mode: unix.InputMode) -> unix.InputMode {
  :done(previous) = Terminal.set_input_mode(mode) else fail problems.terminal_failed()
  previous
}

fn run_line(path: Path, edit current: Session, line: [u8]) -> Next {
  var next = Next.go_on
  problems.explained(() => {
    words = commands.split_line(line)
    match words {
      [] => {}
      ["exit"] => next = :stop
      ["help"] => io.write_stdout(commands.help([("exit", "leave, as Ctrl-D does")]))
      ["exit" | "help", ..] => fail commands.Usage { message: "usage: {words[0]}" }
      else => runner.run(path, edit current, commands.parse_typed(words))
    }
  })

  next
}
