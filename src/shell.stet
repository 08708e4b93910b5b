// Reads commands a line at a time, and keeps a current folder between them.
import io
import screen_io
import terminal
import extra/prompt
import extra/term_ui { Completions }
import ./commands
import ./completion
import ./problems
import ./runner
import ./session { Session }
import ./store

type Next = go_on | stop

pub fn run(path: Path) {
  _ = store.open(path, :reading)  // A wrong path is reported before anything is typed.
  var current = runner.new_session()
  if Terminal.is_terminal(:input) and run_prompt(path, edit current) is :stop { return }
  run_plain_lines(path, edit current)
}

// Returns :go_on if the terminal can't edit lines.
fn run_prompt(path: Path, edit current: Session) -> Next {
  var input = prompt.Input.new("", [])
  loop {
    answer = ask(path, edit input, current) catch e {
      match e {
        terminal.NoTerminal(_) => return :go_on
        screen_io.Interrupted(_) => return :stop
        else => fail problems.terminal_failed()
      }
    }

    match answer {
      :text(entered) => {
        if run_typed(path, edit current, commands.pasted_lines(entered)) is :stop { return :stop }
      }
      :interrupted => {}
      :eof => return :stop
    }
  }
}

fn ask(path: Path, edit input: prompt.Input, current: Session) -> prompt.LineResult {
  input.label = prompt.Input.new("{current.here.text()}> ", []).label
  terminal.prompt(screen => with screen_io.ScreenIo = screen {
    input.read(complete: before_cursor => complete(path, current, before_cursor))
  })
}

// Tab offers nothing if the path can't be listed. Enter then says why.
fn complete(path: Path, current: Session, before_cursor: Str) -> Completions {
  found = {
    var files = store.open(path, :reading)
    completion.offer(edit files, current.here, before_cursor)
  } catch _ {
    none
  }

  offer = found else return term_ui.no_completions(before_cursor)
  Completions { start: offer.start, candidates: offer.candidates }
}

// A script stops at its first failure, since the lines after a failed `cd` would reach other files.
fn run_plain_lines(path: Path, edit current: Session) {
  var lines = io.stdin(), line_number = 0
  while lines.read_line() is some(line) {
    line_number += 1
    next = if Terminal.is_terminal(:input) {
      run_typed(path, edit current, [line])
    } else {
      run_line(path, edit current, line) catch problem { fail problem.on_line(line_number) }
    }

    if next is :stop { return }
  }
}

// A failure skips the rest of the lines that were entered together, but doesn't end the session.
fn run_typed(path: Path, edit current: Session, lines: [[u8]]) -> Next {
  for line in lines {
    next = run_line(path, edit current, line) catch problem {
      _ = problem.report()
      break
    }

    if next is :stop { return :stop }
  }

  :go_on
}

fn run_line(path: Path, edit current: Session, line: [u8]) -> Next {
  var next = Next.go_on
  problems.explained(() => {
    words = commands.split_line(line)
    match words {
      [] => {}
      ["exit"] => next = :stop
      ["help"] => io.write_stdout(commands.help([("exit", "leave, as Ctrl-D does")]))
      ["exit" | "help", ..] => fail commands.Usage { message: "usage: {words[0]}" }
      else => runner.run(path, edit current, commands.parse_typed(words))
    }
  })

  next
}
