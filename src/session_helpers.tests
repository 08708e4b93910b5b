// Runs commands on the volume "v" of a fake disk, without main.
import random
import ./commands { Command }
import ./layout { Layout }
import ./problems
import ./session { Session }
import ./store { Store }
import ./volume { Access }

// A session whose store stays open between commands.
pub type Batch { files: Store, current: Session }

pub fn Batch.new(access: Access = :changing, style: Layout = :tabs) -> Batch {
  Batch { files: store.open("v", access), current: Session(style) }
}

// Returns what the command printed.
pub fn Batch.run(edit self, command: Command) -> Text {
  @current.run(edit @files, command)
  replace(edit @current.output, []).utf8_lossy()
}

pub fn Batch.run_line(edit self, line: Str) -> Text {
  @run(commands.parse_typed(commands.split_line(line)))
}

pub fn Batch.commit(take self) { (take @files).commit() }

// Runs a command by itself, and returns what it printed.
pub fn run(words: [Text]) -> Text {
  command = commands.parse(words, () => [])
  var batch = Batch(command.access())
  output = batch.run(command)
  if command.access() is :changing { batch.commit() }
  output
}

// What a line printed, or else the message that it failed with.
pub data Answer { output: Text? = none, message: Text? = none }

pub fn answer(line: Str) -> Answer {
  var output = ""
  problems.explained(() => output = run(commands.split_line(line))) catch problem {
    return Answer { message: problem.message }
  }

  Answer { output }
}

pub fn first_column(listed: Str) -> List<Text> { listed.lines().map(line => "{line.cut('\t').0}") }

pub fn pick(edit rng: random.Rng, choices: [Text]) -> Text { choices[rng.below(choices.size)] }
