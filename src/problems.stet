// What the user is told when a command fails.
import io
import system
import ./commands { EmptyPath, Usage }
import ./folders { BadDash, BadName }
import ./format { Damaged }
import ./layout
import ./lookup { PathRefusal }
import ./names { tag_text }
import ./session { Refusal }
import ./store { OutOfNumbers, UnknownTag }
import ./volume { NotAVolume, Unconfirmed }

pub data Problem { exit_code: u8, message: Text }

pub fn Problem.on_line(self, number: Int) -> Problem {
  Problem { ..self, message: "line {number}: {@message}" }
}

// Prints the message, and returns the exit code.
pub fn Problem.report(self) -> u8 {
  io.report(@exit_code, "tagfs: {system.unquoted_line(@message)}")
}

const refused = u8(1)
const misused = u8(2)
const faulty = u8(3)

// Runs `work`, and turns any failure into a Problem.
pub fn explained(
  work: fn() fails Problem | Usage | EmptyPath | BadName | BadDash | PathRefusal | Refusal | UnknownTag | OutOfNumbers | NotAVolume | Damaged | TooDeep | Unconfirmed | io.Error,
) {
  work() catch failure {
    fail match failure {
      Problem(known) => known
      Usage(usage) => problem(misused, usage.message)
      EmptyPath(_) => problem(refused, "the path is empty")
      BadName(bad) => problem(refused, "'{bad.typed}' can't be a name or a tag")
      BadDash(bad) => problem(refused, "{dash_text(bad)}. A tag's own dashes are typed twice")
      PathRefusal(refusal) => problem(refused, path_refusal_text(refusal))
      Refusal(refusal) => problem(refused, refusal_text(refusal))
      UnknownTag(unknown) => problem(refused, "no file has the tag '{tag_text(unknown.tag)}'")
      OutOfNumbers(_) => problem(refused, "this volume has used all of its file numbers")
      NotAVolume(_) => problem(faulty, "that isn't a volume. 'init' makes one")
      Damaged(damage) => problem(faulty, "the volume is damaged: {damage.problem}")
      TooDeep(_) => problem(faulty, "the volume is damaged: the tree is too deep")
      Unconfirmed(late) => problem(faulty, "{late.cause}. The change may have been saved")
      io.Error(error) => problem(faulty, "{error}")
    }
  }
}

// Output is printed after its change is committed, so the change mustn't be tried again.
pub fn unprinted(cause: io.Error) -> Problem { problem(faulty, "{cause}. Any changes were saved") }

pub fn terminal_failed() -> Problem { problem(faulty, "the terminal can't be used") }

fn problem(exit_code: u8, message: Str) -> Problem { Problem { exit_code, message } }

fn dash_text(bad: BadDash) -> Text {
  match bad {
    :alone(typed) => "'{typed}' has no tag after its dash"
    :leaves_out(typed) => "'{typed}' leaves a tag out"
  }
}

fn path_refusal_text(refusal: PathRefusal) -> Text {
  match refusal {
    :no_such_file(path) => "there's no file '{path}'"
    :no_such_file_or_tag(path, tag) => {
      "there's no file '{path}', and no file has the tag '{tag_text(tag)}'"
    }
    :not_a_file(path) => "'{path}' is a folder. Add a file's name"
    :ambiguous(path, labels) => "'{path}' matches {labels.size} files: {first_few(labels)}"
    :needs_number(path, labels) => "'{path}' needs its own number: {first_few(labels)}"
    :needs_whole_name(path, label) => {
      "'{path}' leaves off an extension, but 'rm' and 'write' need the whole name: {label}"
    }
  }
}

fn refusal_text(refusal: Refusal) -> Text {
  match refusal {
    :unclear_destination(path) => {
      "there's no folder '{path}'. End it with a slash to make a new tag, or use 'rename'"
    }
    :impossible_destination(tag) => {
      "no file can be in a folder that has '{tag_text(tag)}' and leaves it out"
    }
    :wrong_count(folder, actual) => {
      "'{folder}' has {layout.count(actual, "file")}, so COUNT has to be {actual}"
    }
    :lacks_tag(path, tag) => "'{path}' doesn't have the tag '{tag_text(tag)}'"
  }
}

fn first_few(labels: [Text]) -> Text {
  labels.first_items(5).join(", ") + if labels.size > 5 { ", ..." } else { "" }
}
