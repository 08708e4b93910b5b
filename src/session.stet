// Carries out commands on a store, from a current folder.
part session_all

import ./commands { Action, Command }
import ./folders { Destination, Folder, Query }
import ./layout { Layout, count, rows_for }
import ./listing
import ./names { Name, Step, Tags, has_tag, tags_without }
import ./records { Record }
import ./store { Store }

pub type Refusal =
  | no_such_file(path: Text)
  | no_such_file_or_tag(path: Text, tag: Name)
  | not_a_file(path: Text)
  | ambiguous(path: Text, labels: List<Text>)
  | needs_number(path: Text, labels: List<Text>)
  | needs_whole_name(path: Text, label: Text)
  | unclear_destination(path: Text)
  | impossible_destination(tag: Name)
  | wrong_count(folder: Text, actual: Int)
  | lacks_tag(path: Text, tag: Name)

pub type Session {
  layout: Layout,
  pub readonly here: Folder = Folder {},

  // What the commands have printed. It's held until the volume is unlocked, so that whatever reads
  // it can run commands of its own.
  pub output: List<u8> = [],
}

pub fn Session.new(layout: Layout) -> Session { Session { layout } }

pub fn Session.run(edit self, edit files: Store, command: Command) {
  // A move changes the tags of at most one file, and nothing else.
  claim if command is :mv(_, _) | :tag(_, _) | :untag(_, _) {
    changes_only_tags() and Store.set_tags.calls.size <= 1 and (fails or move returned _)
  }

  // That's the file that was named, and it trades just the tags that were named.
  claim before move(_, record, from, to) {
    last Session.file_to_change(path: named) returned found and record == found and match command {
      :mv(path, destination) => named == path
        and (old @here).target(path) is some(target)
        and from == target.folder.query().tags
        and to == (old @here).enter(destination).query()
      :tag(path, tags) => named == path and from.is_empty() and to == folder_of(tags)
      :untag(path, tags) => named == path and from == folder_of(tags).tags and to.is_root()
      else => false
    }
  }

  claim never uses Store.set_tags except [move, Session.run_all]

  // However a file is named, only `rename` changes its name, and new names are as they were typed.
  claim before Store.set_name(_, record, name) {
    command is :rename(path, typed)
      and Session.file_to_change(path: path) returned record
      and name == names.parse_name(typed)
  }

  claim before Store.add(_, name, _, _) {
    command is :put(path, _) and name == (old @here).locate(path).1
  }

  // Contents are never lost unless their file's whole name was typed, or `all` was.
  claim before Store.set_contents(_, record, _) {
    command is :write(path, _)
      and Session.file_to_change(path: path) returned record
      and (old @here).target(path) is some(target)
      and listing.answers_to(record.file, target.label)
  }

  claim before Store.remove(_, record) {
    command is :all(_, _)
      or (command is :rm(path)
        and Session.file_to_change(path: path) returned record
        and (old @here).target(path) is some(target)
        and listing.answers_to(record.file, target.label))
  }

  // `all` acts on the whole path that was typed, as `ls` does.
  claim before Session.run_all(_, _, folder, action) {
    command is :all(path, typed) and folder == (old @here).enter(path) and action == typed
  }

  claim if succeeds and command is :all(_, _) { Session.run_all returned _ }

  // A new file is in the folder that it was put in, and has no other tag.
  claim before Store.add(_, _, tags, _) {
    command is :put(path, _)
      and tags == (old @here).locate(path).0.query().tags
      and listing.belongs(tags, (old @here).locate(path).0.query())
  }

  // A listing is of the whole path that was typed.
  claim before Session.list(_, _, folder) {
    command is :ls(path) and folder == (old @here).enter(path)
  }

  // A command that isn't committed has nothing to commit.
  claim if command.access() is :reading { changes_only_tags() and Store.set_tags never called }

  match command {
    :ls(path) => @list(edit files, @here.enter(path))
    :cd(path) => {
      // The user may have just moved the last file out of a tag here, and can still go up from it.
      folder = @here.enter(path)
      files.expect_known(Folder {}.enter(path).query().left_out)
      files.expect_known(tags_without(folder.query().tags, @here.query().tags))
      @here = folder
    }
    :cat(path) => {
      contents = files.contents(@file_to_open(edit files, path))
      if @output.is_empty() { @output = contents } else { @output.append(contents) }
    }
    :stat(path) => @describe(@file_to_open(edit files, path))
    :put(path, contents) => {
      (folder, some(name)) = @here.locate(path) else fail Refusal.not_a_file(path)
      files.add(name, as_destination(edit files, folder).tags, contents)
    }
    :write(path, contents) => files.set_contents(@file_to_erase(edit files, path), contents)
    :mv(path, destination) => {
      target = @here.target(path) else fail Refusal.not_a_file(path)
      record = @file_to_change(edit files, path)
      from = target.folder.query().tags
      move(edit files, record, from, to: @destination(edit files, destination))
    }
    :tag(path, tags) => {
      move(edit files, @file_to_change(edit files, path), from: [], to: folder_of(tags))
    }
    :untag(path, tags) => {
      record = @file_to_change(edit files, path)
      if tags_of(tags).first_where(tag => not has_tag(record.file.tags, tag)) is some(tag) {
        fail Refusal.lacks_tag(path, tag)
      }

      move(edit files, record, from: folder_of(tags).tags, to: Query {})
    }
    :rename(path, name) => files.set_name(@file_to_change(edit files, path), folders.name_of(name))
    :rm(path) => files.remove(@file_to_erase(edit files, path))
    :all(path, action) => @run_all(edit files, @here.enter(path), action)
    :explain(path) => @explain(edit files, @here.enter(path))
    :check => {
      totals = files.check()
      @print(
        "ok: {count(totals.files, "file")}, {count(totals.tags, "tag")}, "
          + "{count(totals.blocks, "block")}, {totals.free_blocks.with_commas()} free"
      )

      if totals.has_damaged_header {
        @print("one copy of the header is damaged; the next change mends it")
      }
    }
  }
}

spec fn changes_only_tags() -> Bool {
  Store.add never called
    and Store.remove never called
    and Store.set_name never called
    and Store.set_contents never called
}

fn Session.print(edit self, line: Str) {
  @output.extend(line)
  @output.push('\n')
}

fn Session.explain(edit self, edit files: Store, folder: Folder) {
  if folder.trail.is_empty() {
    return @print("The root has every file, so it needs no list.")
  }

  found = files.explain(folder.query())
  for effort in found.efforts {
    @print(
      "{effort.step.text()}: {count(effort.file_count, "file")}, "
        + "read {effort.blocks_read.with_commas()} of {count(effort.block_count, "block")}"
    )
  }

  @print("{count(found.ids.size, "file")} in {folder.text()}")
}

fn tags_of(typed: [Text]) -> List<Name> { typed.map(tag => folders.tag_of(tag)) }

fn folder_of(typed: [Text]) -> Destination { Query { tags: folders.tag_set(tags_of(typed)) } }

fn move(edit files: Store, record: Record, from: Tags, to: Destination) {
  claim before Store.set_tags(_, changed, tags) {
    changed == record and tags == folders.tags_after_move(record.file.tags, from, to)
  }

  claim if succeeds { Store.set_tags returned _ }

  files.set_tags(record, folders.tags_after_move(record.file.tags, from, to))
}

// Someone who types `mv a.txt b.txt` doesn't want a tag b.txt, so a new tag needs a slash after it.
fn Session.destination(self, edit files: Store, path: Str) -> Destination {
  to = as_destination(edit files, @here.enter(path))
  if @here.locate(path).1 is some(last) and not files.is_tag(folders.step_of(last).tag) {
    fail Refusal.unclear_destination(path)
  }

  to
}

// A destination's own tags may be new, but not those that it leaves out.
fn as_destination(edit files: Store, folder: Folder) -> Destination {
  query = folder.query()
  files.expect_known(query.left_out)
  if query.conflict() is some(tag) { fail Refusal.impossible_destination(tag) }
  query
}

fn Session.list(edit self, edit files: Store, folder: Folder) {
  claim before Layout.print(_, _, rows) {
    last Store.files_with(query: query) returned matches
      and query == folder.query()
      and rows == rows_for(matches, query.tags)
  }

  claim if succeeds { Layout.print returned _ }

  looked_up = folder.query()
  @layout.print(edit @output, rows_for(files.files_with(looked_up), looked_up.tags))
}

fn Session.describe(edit self, record: Record) {
  path = Folder { trail: record.file.tags.map(tag => Step { tag }) }.text()
  label = names.Label { name: record.file.name, id: record.file.id }
  @print("{path}{label.text()}\t{count(record.contents.size, "byte")}")
}

// A command that only reads can also reach a file by its tags alone, if no other file has them all.
fn Session.file_to_open(self, edit files: Store, path: Str) -> Record {
  if @find_named(edit files, path) is some(record) { return record }

  folder = @here.enter(path) catch folders.BadDash(_) { fail Refusal.no_such_file(path) }
  query = folder.query()
  files.expect_known(query.left_out) catch store.UnknownTag(unknown) {
    fail Refusal.no_such_file_or_tag(path, unknown.tag)
  }

  matches = files.files_with(query) catch store.UnknownTag(_) { fail Refusal.no_such_file(path) }
  [only] = matches else {
    if matches.is_empty() { fail Refusal.no_such_file(path) }
    fail Refusal.ambiguous(path, listing.labels(matches))
  }

  files.find(query, names.Label { name: only.name, id: only.id }).first()
    else fail store.disagreement(only.id)
}

// There's no undo, so a file's contents are given up only for its whole name.
fn Session.file_to_erase(self, edit files: Store, path: Str) -> Record {
  record = @file_to_change(edit files, path)
  target = @here.target(path) else fail Refusal.not_a_file(path)
  if listing.answers_to(record.file, target.label) { return record }
  fail Refusal.needs_whole_name(path, listed_as(edit files, target.folder.query(), record.file))
}

fn listed_as(edit files: Store, query: Query, file: listing.File) -> Text {
  listing.label(file, is_shared: files.has_namesake(query, file))
}

fn Session.file_to_change(self, edit files: Store, path: Str) -> Record {
  claim if succeeds {
    last Session.find_named(path: named) returned found and named == path and found == result
  }

  if @find_named(edit files, path) is some(record) { return record }
  if @here.locate(path).1 is none { fail Refusal.not_a_file(path) }
  fail Refusal.no_such_file(path)
}

fn Session.find_named(self, edit files: Store, path: Str) -> Record? {
  // With or without its extension, the file is in the folder that was typed.
  claim if succeeds and result is some(record) {
    @here.target(path) is some(target)
      and every step in target.folder.trail { record.file.tags.has(step.tag) != step.is_left_out }
  }

  claim if succeeds and result is some(record) {
    @here.target(path) is some(target)
      and (listing.answers_to(record.file, target.label)
        or listing.answers_to_stem(record.file, target.label)
        or names.stem_of(record.file.name) is some(stem) and @here.locate(path).1 == stem)
  }

  // A path that several files answer to opens none of them. If one file does, it's opened, and
  // stems count only if no whole name fits.
  claim if succeeds and @here.target(path) is some(target) {
    any Store.find(_, query, label, first) returned whole {
      query == target.folder.query() and label == target.label and first is :whole and match whole {
        [] => any Store.find(_, folder, stem, second) returned found {
          folder == query and stem == label and second is :stem and match found {
            [] => result is none or label.id is not none
            [only] => result == only
            else => false
          }
        }
        [only] => result == only
        else => false
      }
    }
  }

  target = try @here.target(path)
  query = target.folder.query()
  var found = files.find(query, target.label)

  // A listing shows whole names, so those come first.
  if found.is_empty() { found = files.find(query, target.label, :stem) }
  if found.size > 1 {
    fail Refusal.ambiguous(path, listing.labels(found.map(record => record.file)))
  }

  if target.label.id is not none and @here.locate(path).1 is some(word) {
    return one_meaning(edit files, path, query, word, labeled: found.pop())
  }

  found.pop()
}

// A word such as "report~1" can be one file's label, another's whole name, and the stem of a third,
// "report~1.txt". If it's several, it means none, unless the listing shows it for the first.
fn one_meaning(
  edit files: Store,
  path: Str,
  query: Query,
  word: Name,
  take labeled: Record?,
) -> Record? {
  claim if succeeds and old labeled is not none { result == old labeled }
  claim if succeeds and old labeled is none and result is some(record) {
    names.stem_of(record.file.name) == word and listing.belongs(record.file.tags, query)
  }

  if not files.has_name_starting(word) { return labeled }

  var meanings = List<Text>()
  if labeled is some(record) {
    listed = listed_as(edit files, query, record.file)
    if listed == word { return labeled }
    meanings.push(listed)
  }

  // A whole name that ends like a label needs its own number, so it's never what's meant. It still
  // comes before a tag.
  stemmed = files.find(query, names.Label { name: word }, :stem)
  rivals = files.find(query, names.Label { name: word }) + stemmed
  meanings.append(listing.labels(rivals.map(record => record.file)))
  if meanings.is_empty() { return none }
  meant = (labeled else stemmed.first()) else fail Refusal.needs_number(path, meanings)
  if meanings.size > 1 { fail Refusal.ambiguous(path, meanings) }
  meant
}
