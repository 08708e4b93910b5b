// Which file a path means. NOTES.md gives the rule in steps.
import ./folders { Folder, Query, Target }
import ./listing { File }
import ./names { Label, Name }
import ./records { Record }
import ./store { Store }

pub type PathRefusal =
  | not_a_file(path: Text)
  | no_such_file(path: Text)
  | no_such_file_or_tag(path: Text, tag: Name)
  | ambiguous(path: Text, labels: List<Text>)
  | needs_number(path: Text, labels: List<Text>)
  | needs_whole_name(path: Text, label: Text)

// Reads the path of a file that's to be made or changed. One that can only be a folder is refused,
// and if it `reports_bad_tags`, a bad tag in it is reported first.
pub fn target_of(here: Folder, path: Str, reports_bad_tags: Bool = true) -> Target {
  claim if succeeds { here.target(path) == result }

  if here.target(path) is some(target) { return target }
  if reports_bad_tags { _ = here.enter(path) }
  fail PathRefusal.not_a_file(path)
}

// A command that only reads can also reach a file by its tags alone, if no other file has them all.
pub fn file_to_open(edit files: Store, here: Folder, path: Str) -> Record {
  if here.target(path) is some(target) and named_file(edit files, target) is some(record) {
    return record
  }

  folder = here.enter(path) catch folders.BadDash(_) { fail PathRefusal.no_such_file(path) }
  only_file_in(edit files, folder.query(), path)
}

fn only_file_in(edit files: Store, query: Query, path: Str) -> Record {
  files.expect_known(query.left_out) catch store.UnknownTag(unknown) {
    fail PathRefusal.no_such_file_or_tag(path, unknown.tag)
  }

  matches = files.files_with(query) catch store.UnknownTag(_) {
    fail PathRefusal.no_such_file(path)
  }

  [only] = matches else {
    if matches.is_empty() { fail PathRefusal.no_such_file(path) }
    fail PathRefusal.ambiguous(path, listing.labels(matches))
  }

  files.find(query, Label { name: only.name, id: only.id }).first()
    else fail store.disagreement(only.id)
}

// A command that changes a file needs its name, with or without its extension.
pub fn file_to_change(edit files: Store, target: Target) -> Record {
  claim if succeeds {
    last named_file(target: named) returned found and named == target and found == result
  }

  if named_file(edit files, target) is some(record) { return record }
  _ = target.name()  // A word that can't be a name is reported as that.
  fail PathRefusal.no_such_file(target.path)
}

// There's no undo, so a file's contents are given up only for its whole name.
pub fn file_to_erase(edit files: Store, target: Target) -> Record {
  record = file_to_change(edit files, target)
  if listing.answers_to(record.file, target.label()) { return record }
  listed = listed_as(edit files, target.folder.query(), record.file)
  fail PathRefusal.needs_whole_name(target.path, listed)
}

// The one file that the target's word means, or none if it's no file's name there.
fn named_file(edit files: Store, target: Target) -> Record? {
  // With or without its extension, the file is in the folder that was typed.
  claim if succeeds and result is some(record) {
    every step in target.folder.trail { record.file.tags.has(step.tag) != step.is_left_out }
  }

  claim if succeeds and result is some(record) {
    listing.answers_to(record.file, target.label())
      or listing.answers_to_stem(record.file, target.label())
      or has_stem(record.file, target.word)
  }

  // A path that several files answer to opens none of them. If one file does, it's opened, and
  // stems count only if no whole name fits.
  claim if succeeds {
    any Store.find(_, query, label, first) returned whole {
      query == target.folder.query()
        and label == target.label()
        and first is :whole
        and match whole {
          [] => any Store.find(_, folder, stem, second) returned stemmed {
            folder == query and stem == label and second is :stem and match stemmed {
              [] => if result is some(record) {
                label.id is not none and has_stem(record.file, target.word)
              }
              [only] => result == only
              else => false
            }
          }
          [only] => result == only
          else => false
        }
    }
  }

  var found = meanings_of(edit files, target)
  match (found.labeled.size, found.whole.size, found.stemmed.size) {
    (0 | 1, 0, 0) => found.labeled.pop()
    (0, 0, 1) => found.stemmed.pop()

    // A whole name that ends like a label needs its own number. It still comes before a tag.
    (0, _, 0) => fail PathRefusal.needs_number(target.path, found.labels())
    else => fail PathRefusal.ambiguous(target.path, found.labels())
  }
}

spec fn has_stem(file: File, word: Str) -> Bool {
  names.stem_of(file.name) is some(stem) and names.parse_name(word) == stem
}

// The files of a folder that a word could mean. Only one with a number, such as "report~1", can be
// read in more than the first way.
data Meanings {
  labeled: List<Record>,       // file 1, if it's report or report.md
  whole: List<Record> = [],    // those that are called report~1
  stemmed: List<Record> = [],  // those like report~1.txt
  listed: Text? = none,        // how the folder lists the labeled file, if that was looked up
}

fn meanings_of(edit files: Store, target: Target) -> Meanings {
  query = target.folder.query()
  label = target.label()

  // A listing shows whole names, so those come first.
  var labeled = files.find(query, label, :whole)
  if labeled.is_empty() { labeled = files.find(query, label, :stem) }
  if label.id is none { return Meanings { labeled } }

  word = target.name()
  if not files.has_name_starting(word) { return Meanings { labeled } }

  // A word that the listing shows means just the file that it's listed for.
  var listed: Text? = none
  if labeled is [only] { listed = listed_as(edit files, query, only.file) }
  if listed == word { return Meanings { labeled } }

  stemmed = files.find(query, Label { name: word }, :stem)
  whole = files.find(query, Label { name: word }, :whole)
  Meanings { labeled, whole, stemmed, listed }
}

// The files' names, as their folder lists them.
fn Meanings.labels(self) -> List<Text> {
  first: List<Text> = if @listed is some(listed) { [listed] } else { labels_of(@labeled) }
  first + labels_of(@whole) + labels_of(@stemmed)
}

fn labels_of(records: [Record]) -> List<Text> { listing.labels(records.map(record => record.file)) }

fn listed_as(edit files: Store, query: Query, file: File) -> Text {
  listing.label(file, is_shared: files.has_namesake(query, file))
}
