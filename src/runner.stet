// Runs commands on a volume, which is locked only while they run.
import io
import ./commands { Command }
import ./problems
import ./session { Session }
import ./store

const byte_order_mark = "\u{feff}"

pub fn new_session() -> Session {
  Session(if Terminal.is_terminal(:output) { :columns } else { :tabs })
}

pub fn run(path: Path, edit current: Session, command: Command) {
  // A command that fails saves nothing, and one that's said to have worked has been saved.
  claim before store.Store.commit(_) { Session.run returned _ and Session.run never failed }
  claim if succeeds and command.access() is :changing { store.Store.commit returned _ }

  // A change that's been saved is never reported as a plain failure.
  claim if fails io.Error(_) { store.Store.commit never returned _ }

  {
    var files = store.open(path, command.access())
    current.run(edit files, command)
    if command.access() is :changing { files.commit() }
  }

  print_output(edit current) catch cause {
    if command.access() is :changing { fail problems.unprinted(cause) }
    fail cause
  }
}

// Runs a command from each line, as one change. If any of them fails, none has any effect.
pub fn run_batch(path: Path, lines: [u8]) {
  claim before store.Store.commit(_) {
    Session.run never failed and problems.explained never failed and store.Store.commit never called
  }

  claim before Session.run(_, _, _) { store.Store.commit never called }
  claim before print_output(_) { store.Store.commit returned _ }
  claim if succeeds { store.Store.commit returned _ }
  claim if fails io.Error(_) { store.Store.commit never returned _ }

  var files = store.open(path, :changing), current = new_session(), line_number = 0
  for line in (lines.strip_prefix(byte_order_mark) else lines).split('\n') {
    line_number += 1
    problems.explained(() => {
      words = commands.split_line(line)
      if not words.is_empty() { current.run(edit files, commands.parse_typed(words)) }
    }) catch problem {
      fail problem.on_line(line_number)
    }
  }

  files.commit()
  print_output(edit current) catch cause { fail problems.unprinted(cause) }
}

fn print_output(edit current: Session) {
  output = replace(edit current.output, [])
  io.with_stdout(add => add(output))
}
