// tagfs VOLUME COMMAND [OPERAND...]
import cli
import io
import system
import ./commands { Command, Usage }
import ./problems
import ./session { Session }
import ./store
import ./volume

// A file system whose folders are tags. For its commands, run: tagfs VOLUME help
data Options { volume: cli.File, command: cli.Rest }

Options is cli.Cli { volume as "VOLUME", command as "COMMAND" }

fn run(path: Path, words: [Text]) {
  match words {
    [] | ["help" | "--help" | "-h"] => io.write_stdout(help())
    ["init"] => volume.create(path)
    ["init" | "help", ..] => fail Usage { message: "usage: {words[0]}" }
    else => {
      // The input is read before the volume is locked, since another command may be producing it.
      command = commands.parse(words, () => io.read_stdin())
      var current = Session()
      transact(path, edit current, command)
      io.with_stdout(add => add(current.output))
    }
  }
}

fn transact(path: Path, edit current: Session, command: Command) {
  var files = store.open(path, command.access())
  current.run(edit files, command)
  if command.access() is :changing { files.commit() }
}

fn help() -> Text {
  "usage: tagfs VOLUME COMMAND\n\n" + commands.help([("init", "make an empty volume")])
}

fn main() -> u8 {
  options = cli.read<Options>("tagfs") catch e { return cli.report(e) }
  problems.explained(() => run(options.volume.path(), options.command.texts())) catch problem {
    return io.report(problem.exit_code, "tagfs: {system.unquoted_line(problem.message)}")
  }

  0
}
