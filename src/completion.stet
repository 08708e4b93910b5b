// What Tab offers: the entries of a folder's listing that begin with what's been typed.
import shlex
import ./commands
import ./folders { Folder }
import ./listing
import ./names { normalized }
import ./store { Store }

// Each candidate would replace the text from byte `start` up to the cursor.
pub data Offer { start: Size, candidates: List<Text> }

// The word at the cursor, without its quotes, and split at its last slash.
data Word { earlier: List<Text>, folder: Text, prefix: Text, prefix_start: Size }

pub fn offer(edit files: Store, here: Folder, before_cursor: Str) -> Offer? {
  word = try last_word(before_cursor)
  entries = match word.earlier {
    [] => commands.verbs().map(verb => "{verb} ")
    ["ls" | "cd" | "explain" | "put"] | ["mv", _] => {
      subfolders(files.files_with(here.enter(word.folder).tags()))
    }
    [_] => {
      matches = files.files_with(here.enter(word.folder).tags())
      subfolders(matches) + listing.labels(matches).sorted()
    }
    else => return none
  }

  fitting = entries.filter(name => name.starts_with(word.prefix))
  Offer {
    start: word.prefix_start,
    candidates: if word.earlier.is_empty() { fitting } else { fitting.map(commands.escape) },
  }
}

fn subfolders(files: [listing.File]) -> List<Text> {
  listing.subfolders(files).map(offered => "{offered.tag}/")
}

// Returns none inside a quote. A space or a slash is outside one if the text up to it can be split.
fn last_word(line: Str) -> Word? {
  var word_start = 0, prefix_start = 0
  for at, byte in line.bytes {
    if byte is ' ' | '/' and shlex.split(line[..at]) is not none {
      prefix_start = at + 1
      if byte == ' ' { word_start = at + 1 }
    }
  }

  Word {
    earlier: try shlex.split(line[..word_start]),
    folder: (try shlex.split(line[word_start..prefix_start])).join(""),
    prefix: normalized((try shlex.split(line[prefix_start..])).join("")),
    prefix_start,
  }
}
