// What Tab offers: the entries of a folder's listing that begin with what's been typed.
import shlex
import ./commands
import ./folders { Folder }
import ./listing
import ./names { normalized }
import ./store { Store }

// Each candidate would replace the text from byte `start` up to the cursor.
pub data Offer { start: Size, candidates: List<Text> }

// The word at the cursor, without its quotes, and split at its last slash.
data Word {
  earlier: List<Text>,
  folder: Text,
  prefix: Text,
  start: Size,             // after its last slash that isn't quoted
  has_quoted_slash: Bool,  // after `start`
}

pub fn offer(edit files: Store, here: Folder, before_cursor: Str) -> Offer? {
  word = try last_word(before_cursor)
  entries = match word.earlier {
    [] if not word.has_quoted_slash => commands.verbs().map(verb => "{verb} ")
    ["all"] if word.folder.is_empty() => commands.all_verbs().map(verb => "{verb} ")
    ["all"] => return none
    ["ls" | "cd" | "explain" | "put"] | ["mv" | "all", _] | ["all", "mv", _] => {
      subfolders(files.files_with(here.enter(word.folder).query()), word.prefix)
    }
    [_] => {
      matches = files.files_with(here.enter(word.folder).query())
      subfolders(matches, word.prefix) + listing.labels(matches).sorted()
    }
    else => return none
  }

  fitting = entries.filter(name => name.starts_with(word.prefix))
  candidates = if word.earlier is [] | ["all"] {
    fitting
  } else if word.has_quoted_slash {
    // The prefix may begin inside a quote, so what's been typed is kept and added to.
    fitting.map(
      name => before_cursor[word.start..] + commands.escape(name.trim_prefix(word.prefix))
    )
  } else {
    fitting.map(commands.escape)
  }

  Offer { start: word.start, candidates }
}

// Once a dash is typed, each tag can also be left out.
fn subfolders(files: [listing.File], prefix: Str) -> List<Text> {
  listed = listing.subfolders(files).map(offered => offered.text())
  if prefix.starts_with("-") { listed + listed.map(text => "-{text}") } else { listed }
}

// Returns none inside a quote. A space or a slash is outside one if the text up to it can be split.
fn last_word(line: Str) -> Word? {
  claim if result is some(word) { word.start <= line.size and line.is_boundary(word.start) }

  var word_start = 0, start = 0
  for at, byte in line.bytes {
    if byte is ' ' | '/' and shlex.split(line[..at]) is not none {
      start = at + 1
      if byte == ' ' { word_start = at + 1 }
    }
  }

  path = (try shlex.split(line[word_start..])).join("")
  prefix = path.cut_last('/').1 else path
  Word {
    earlier: try shlex.split(line[..word_start]),
    folder: path[..path.size - prefix.size],
    prefix: normalized(prefix),
    start,
    has_quoted_slash: (try shlex.split(line[start..])).any(part => part.has('/')),
  }
}
