// Carries out commands on a store, from a current folder.
import ./commands { Command }
import ./folders { Folder }
import ./format
import ./listing
import ./names
import ./store { Record, Store }

pub type Refusal =
  | no_such_file(path: Text)
  | not_a_file(path: Text)
  | ambiguous(path: Text, labels: List<Text>)

pub type Session {
  pub here: Folder = Folder {},

  // What the commands have printed. It's held until the volume is unlocked, so that whatever reads
  // it can run commands of its own.
  pub output: List<u8> = [],
}

pub fn Session.new() -> Session { Session {} }

pub fn Session.run(edit self, edit files: Store, command: Command) {
  match command {
    :ls(path) => @list(edit files, @here.enter(path))
    :cat(path) => {
      record = @file_to_open(edit files, path)
      @output.append(files.contents(record))
    }
    :stat(path) => @describe(@file_to_open(edit files, path))
    :put(path, contents) => {
      (folder, some(name)) = @here.locate(path) else fail Refusal.not_a_file(path)
      files.add(name, folder.tags(), contents)
    }
  }
}

fn Session.list(edit self, edit files: Store, folder: Folder) {
  tags = folder.tags()
  matches = files.files_with(tags)
  for offered in listing.subfolders(matches) {
    @output.extend("{offered.tag}/\t{offered.file_count.with_noun("file", "files")}\n")
  }

  // A number tells equal names apart, but it's the other tags that say which one is wanted.
  labels = listing.labels(matches)
  for at in listing.by_name(matches) {
    @output.extend(labels[at])
    if labels[at] != matches[at].name {
      others = matches[at].tags.filter(tag => not tags.has(tag))
      if not others.is_empty() { @output.extend("\tin {others.join("/")}") }
    }

    @output.push('\n')
  }
}

fn Session.describe(edit self, record: Record) {
  path = Folder { trail: record.file.tags }.text()
  label = names.Label { name: record.file.name, id: record.file.id }
  @output.extend("{path}{label.text()}\t{record.contents.size.with_noun("byte", "bytes")}\n")
}

// A command that only reads can also reach a file by its tags alone, if no other file has them all.
fn Session.file_to_open(self, edit files: Store, path: Str) -> Record {
  if @find_named(files, path) is some(record) { return record }

  tags = @here.enter(path).tags()
  matches = files.files_with(tags) catch store.UnknownTag(_) { fail Refusal.no_such_file(path) }
  [only] = matches else {
    if matches.is_empty() { fail Refusal.no_such_file(path) }
    fail Refusal.ambiguous(path, listing.labels(matches))
  }

  files.find(tags, names.Label { name: only.name, id: only.id }).first()
    else fail format.Damaged { problem: "the indexes disagree about file {only.id}" }
}

fn Session.find_named(self, files: Store, path: Str) -> Record? {
  (folder, last) = @here.locate(path)
  var found = files.find(folder.tags(), names.parse_label(try last))
  if found.size > 1 {
    fail Refusal.ambiguous(path, listing.labels(found.map(record => record.file)))
  }

  found.pop()
}
