// tagfs VOLUME [COMMAND OPERAND...]
must only panic explicitly

import cli
import io
import ./commands { Usage }
import ./problems
import ./runner
import ./shell
import ./volume

// The claims in volume.stet cover every way that an image is changed.
claim never uses files except [
  files.read,
  io.open_to_write,
  io.File.lock,
  io.File.sync,
  volume.create,
  volume.write_spare,
  volume.write_header,
  volume.cut_at,
]

claim never uses volume.write_header except [volume.open, volume.Volume.commit]
claim never uses volume.cut_at except [volume.open, volume.Volume.commit]
claim never uses volume.Volume.commit except [runner.run, runner.run_batch]

// A file system whose folders are tags. For its commands, run: tagfs VOLUME help
data Options { volume: cli.File, command: cli.Rest }

Options is cli.Cli { volume as "VOLUME", command as "COMMAND" }

// Standard input is read before the volume is locked, since another command may be producing it.
fn run(path: Path, words: [Text]) {
  match words {
    [] => shell.run(path)
    ["help" | "--help" | "-h"] => io.write_stdout(help())
    ["init"] => volume.create(path)
    ["batch"] => runner.run_batch(path, io.read_stdin())
    ["init" | "batch" | "help", ..] => fail Usage { message: "usage: {words[0]}" }
    else => {
      var current = runner.new_session()
      runner.run(path, edit current, commands.parse(words, () => io.read_stdin()))
    }
  }
}

fn help() -> Text {
  "usage: tagfs VOLUME [COMMAND]\n\nWith no command, it prompts for them.\n\n" + commands.help([
    ("init", "make an empty volume"),
    ("batch", "run the lines of standard input as one change"),
  ])
}

fn main() -> u8 {
  options = cli.read<Options>("tagfs") catch e { return cli.report(e) }
  problems.explained(() => run(options.volume.path(), options.command.texts())) catch problem {
    return problem.report()
  }

  0
}
