// The commands, as they're typed. They have no options, so a name may begin with a dash.
import shlex
import system
import unicode
import ./volume { Access }

// An empty path is most likely a variable that isn't set, so no command can be given one.
pub type TypedPath = Text where not it.is_empty()

pub type Command =
  | ls(folder: TypedPath)
  | cd(folder: TypedPath)
  | cat(file: TypedPath)
  | stat(file: TypedPath)
  | put(file: TypedPath, contents: List<u8>)
  | write(file: TypedPath, contents: List<u8>)
  | mv(file: TypedPath, folder: TypedPath)
  | tag(file: TypedPath, tags: List<Text>)
  | untag(file: TypedPath, tags: List<Text>)
  | rename(file: TypedPath, name: Text)
  | rm(file: TypedPath)
  | all(folder: TypedPath, action: Action)
  | explain(folder: TypedPath)
  | check

// What `all` does to each file.
pub type Action =
  | mv(destination: TypedPath)
  | tag(tags: List<Text>)
  | untag(tags: List<Text>)
  | rm(expected: Int?)  // none if COUNT is missing, or isn't plain digits

table Verb | operands: Str | summary: Str {
  ls       | "[FOLDER]"    | "list the tags that narrow a folder, and its files"
  cd       | "[FOLDER]"    | "choose the folder that later lines' paths start from"
  cat      | "FILE"        | "print a file, or the only file in a folder"
  stat     | "FILE"        | "show a file's number, size and tags"
  put      | "FILE [TEXT]" | "make a new file, from a line of text or standard input"
  write    | "FILE [TEXT]" | "replace a file's contents"
  mv       | "FILE FOLDER" | "trade the tags in a file's path for the folder's"
  tag      | "FILE TAG..." | "add tags to a file"
  untag    | "FILE TAG..." | "take tags from a file"
  rename   | "FILE NAME"   | "change a file's name"
  rm       | "FILE"        | "delete a file, from every folder"
  explain  | "[FOLDER]"    | "show how many list blocks it takes to enter a folder"
  check    | ""            | "read the whole volume, and look for damage"
}

// The words that can follow `all`.
table AllVerb | operands: Str        | summary: Str {
  mv          | "FOLDER DESTINATION" | "move every file that a folder lists"
  tag         | "FOLDER TAG..."      | "add tags to them all"
  untag       | "FOLDER TAG..."      | "take tags from them all"
  rm          | "FOLDER COUNT"       | "delete them all, if there are just that many"
}

pub data Usage { message: Text }

pub type EmptyPath {}

// The words are spelled as a program's arguments are, with an escape for each byte that isn't
// UTF-8. `input` supplies a file's contents, if the command has no TEXT.
pub fn parse<E>(words: [Text], input: fn() -> List<u8> fails E) -> Command {
  require not words.is_empty()

  if words[0] == "all" { return parse_all(words[1..]) }
  verb = Verb.from_name(words[0])
    else fail Usage { message: "there's no command '{words[0]}'. Try 'help'" }
  match (verb, words[1..]) {
    (:ls, []) => :ls(".")
    (:ls, [folder]) => :ls(path(folder))
    (:cd, []) => :cd("/")
    (:cd, [folder]) => :cd(path(folder))
    (:cat, [file]) => :cat(path(file))
    (:stat, [file]) => :stat(path(file))
    (:put, [file]) => :put(path(file), input())
    (:put, [file, text]) => :put(path(file), line_of(text))
    (:write, [file]) => :write(path(file), input())
    (:write, [file, text]) => :write(path(file), line_of(text))
    (:mv, [file, folder]) => :mv(path(file), path(folder))
    (:tag, [file, _, ..]) => :tag(path(file), words[2..])
    (:untag, [file, _, ..]) => :untag(path(file), words[2..])
    (:rename, [file, name]) => :rename(path(file), name)
    (:rm, [file]) => :rm(path(file))
    (:explain, []) => :explain(".")
    (:explain, [folder]) => :explain(path(folder))
    (:check, []) => :check
    else => fail Usage { message: "usage: {verb.name} {verb.operands}".trim_end() }
  }
}

fn parse_all(words: [Text]) -> Command {
  verb = AllVerb.from_name(words.first() else "")
    else fail Usage { message: "usage: all {all_verbs().join("|")} FOLDER ..." }
  match (verb, words[1..]) {
    (:mv, [folder, destination]) => :all(path(folder), :mv(path(destination)))
    (:tag, [folder, _, ..]) => :all(path(folder), :tag(words[2..]))
    (:untag, [folder, _, ..]) => :all(path(folder), :untag(words[2..]))
    (:rm, [folder]) => :all(path(folder), :rm(none))
    (:rm, [folder, count]) => :all(path(folder), :rm(count.parse_digits(10)))
    else => fail Usage { message: "usage: all {verb.name} {verb.operands}" }
  }
}

fn path(word: Text) -> TypedPath { TypedPath.of(word) else fail EmptyPath {} }

// Splits a line into words, which are quoted as in a Unix shell.
pub fn split_line(line: [u8]) -> List<Text> {
  text = line.utf8() else fail Usage { message: "the line isn't UTF-8" }
  shlex.split(text.trim_suffix("\r")) else fail Usage { message: "a quote isn't closed" }
}

// Cuts pasted text into lines. A line break that's quoted or escaped doesn't end one.
pub fn pasted_lines(text: Str) -> List<[u8]> {
  var lines = List<[u8]>(), start = 0
  for at, byte in text.bytes {
    if byte == '\n' and shlex.split(text[start..at]) is not none {
      lines.push(text[start..at])
      start = at + 1
    }
  }

  lines.push(text[start..])
  lines
}

// Writes a name as it has to be typed in a line.
pub fn escape(name: Str) -> Text {
  var escaped = ""
  for c in name.chars {
    if c is ' ' | '\\' | '\'' | '"' { escaped.push('\\') }
    escaped.push_char(c)
  }

  escaped
}

// Parses a command that came from standard input, which therefore can't supply a file's contents.
pub fn parse_typed(words: [Text]) -> Command {
  require not words.is_empty()

  // What's stored is the TEXT that was typed, and a line break.
  claim if succeeds and result is :put(_, contents) | :write(_, contents) {
    words.size == 3 and contents == concat([words[2], "\n"])
  }

  // Only main can run `init` and `batch`, and the shell has already taken its `help` and `exit`.
  if words[0] is "init" | "batch" | "help" | "exit" {
    fail Usage { message: "'{words[0]}' can't be used here" }
  }

  arguments = words.map(word => system.decode_file_name(word))
  parse(arguments, () => fail Usage { message: "usage here: {words[0]} FILE TEXT" })
}

fn line_of(text: Str) -> List<u8> { concat([system.raw_name_bytes(text), "\n"]) }

pub fn Command.access(self) -> Access {
  match self {
    :ls(_) | :cd(_) | :cat(_) | :stat(_) | :explain(_) | :check => :reading
    :put(_, _) | :write(_, _) | :rename(_, _) | :rm(_) => :changing
    :mv(_, _) | :tag(_, _) | :untag(_, _) | :all(_, _) => :changing
  }
}

pub fn verbs() -> List<Text> { Verb.all.map(verb => "{verb.name}") + ["all"] }

pub fn all_verbs() -> List<Text> { AllVerb.all.map(verb => "{verb.name}") }

// A table of the commands, after those that only the caller knows.
pub fn help(others: [(Str, Str)]) -> Text {
  var rows = List<List<Text>>()
  for (usage, summary) in others { rows.push(["  {usage}", summary]) }
  for verb in Verb.all { rows.push(["  {verb.name} {verb.operands}", verb.summary]) }
  for verb in AllVerb.all {
    rows.push(["  all {verb.name} {verb.operands}", verb.summary])
  }

  unicode.format_table(rows, [])
}
