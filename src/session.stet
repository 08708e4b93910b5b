// Carries out commands on a store, from a current folder.
part session_all

import ./commands { Action, Command }
import ./folders { Destination, Folder, Query }
import ./layout { Layout, count, rows_for }
import ./listing
import ./lookup { file_to_change, file_to_erase, file_to_open, target_of }
import ./names { Name, Step, Tags, has_tag, tags_without }
import ./records { Record }
import ./store { Store }

pub type Refusal =
  | unclear_destination(path: Text)
  | impossible_destination(tag: Name)
  | wrong_count(folder: Text, actual: Int)
  | lacks_tag(path: Text, tag: Name)

pub type Session {
  layout: Layout,
  pub readonly here: Folder = Folder {},

  // What the commands have printed. It's held until the volume is unlocked, so that whatever reads
  // it can run commands of its own.
  pub output: List<u8> = [],
}

pub fn Session.new(layout: Layout) -> Session { Session { layout } }

pub fn Session.run(edit self, edit files: Store, command: Command) {
  // A move changes the tags of at most one file, and nothing else.
  claim if command is :mv(_, _) | :tag(_, _) | :untag(_, _) {
    changes_only_tags() and Store.set_tags.calls.size <= 1 and (fails or move returned _)
  }

  // That's the file that was named, and it trades just the tags that were named.
  claim before move(_, record, from, to) {
    last file_to_change(target: target) returned found and record == found and match command {
      :mv(path, destination) => (old @here).target(path) == target
        and from == target.folder.query().tags
        and to == (old @here).enter(destination).query()
      :tag(path, tags) =>
        (old @here).target(path) == target and from.is_empty() and to == folder_of(tags)
      :untag(path, tags) => (old @here).target(path) == target
        and from == folders.tag_set(tags_of(tags))
        and to.is_root()
      else => false
    }
  }

  claim never uses Store.set_tags except [move, Session.run_all]

  // However a file is named, only `rename` changes its name, and new names are as they were typed.
  claim before Store.set_name(_, record, name) {
    command is :rename(path, typed)
      and (old @here).target(path) is some(target)
      and file_to_change(target: target) returned record
      and name == names.parse_name(typed)
  }

  claim before Store.add(_, name, _, _) {
    command is :put(path, _)
      and (old @here).target(path) is some(target)
      and name == names.parse_name(target.word)
  }

  // Contents are never lost unless their file's whole name was typed, or `all` was.
  claim before Store.set_contents(_, record, _) {
    command is :write(path, _)
      and (old @here).target(path) is some(target)
      and file_to_change(target: target) returned record
      and listing.answers_to(record.file, target.label())
  }

  claim before Store.remove(_, record) {
    command is :all(_, _)
      or (command is :rm(path)
        and (old @here).target(path) is some(target)
        and file_to_change(target: target) returned record
        and listing.answers_to(record.file, target.label()))
  }

  // `all` acts on the whole path that was typed, as `ls` does.
  claim before Session.run_all(_, _, folder, action) {
    command is :all(path, typed) and folder == (old @here).enter(path) and action == typed
  }

  claim if succeeds and command is :all(_, _) { Session.run_all returned _ }

  // A new file is in the folder that it was put in, and has no other tag.
  claim before Store.add(_, _, tags, _) {
    command is :put(path, _)
      and (old @here).target(path) is some(target)
      and tags == target.folder.query().tags
      and listing.belongs(tags, target.folder.query())
  }

  // A listing is of the whole path that was typed.
  claim before Session.list(_, _, folder) {
    command is :ls(path) and folder == (old @here).enter(path)
  }

  // A command that isn't committed has nothing to commit.
  claim if command.access() is :reading { changes_only_tags() and Store.set_tags never called }

  match command {
    :ls(path) => @list(edit files, @here.enter(path))
    :cd(path) => {
      // The user may have just moved the last file out of a tag here, and can still go up from it.
      folder = @here.enter(path)
      files.expect_known(Folder {}.enter(path).query().left_out)
      files.expect_known(tags_without(folder.query().tags, @here.query().tags))
      @here = folder
    }
    :cat(path) => {
      contents = files.contents(file_to_open(edit files, @here, path))
      if @output.is_empty() { @output = contents } else { @output.append(contents) }
    }
    :stat(path) => @describe(file_to_open(edit files, @here, path))
    :put(path, contents) => {
      target = target_of(@here, path)
      name = target.name()
      files.add(name, as_destination(edit files, target.folder).tags, contents)
    }
    :write(path, contents) => {
      files.set_contents(file_to_erase(edit files, target_of(@here, path)), contents)
    }
    :mv(path, destination) => {
      target = target_of(@here, path, reports_bad_tags: false)
      record = file_to_change(edit files, target)
      from = target.folder.query().tags
      move(edit files, record, from, to: @destination(edit files, destination))
    }
    :tag(path, tags) => {
      record = file_to_change(edit files, target_of(@here, path))
      move(edit files, record, from: [], to: folder_of(tags))
    }
    :untag(path, tags) => {
      record = file_to_change(edit files, target_of(@here, path))
      unwanted = tags_of(tags)
      if unwanted.first_where(tag => not has_tag(record.file.tags, tag)) is some(tag) {
        fail Refusal.lacks_tag(path, tag)
      }

      move(edit files, record, from: folders.tag_set(unwanted), to: Query {})
    }
    :rename(path, name) => {
      files.set_name(file_to_change(edit files, target_of(@here, path)), folders.name_of(name))
    }
    :rm(path) => files.remove(file_to_erase(edit files, target_of(@here, path)))
    :all(path, action) => @run_all(edit files, @here.enter(path), action)
    :explain(path) => @explain(edit files, @here.enter(path))
    :check => {
      totals = files.check()
      @print(
        "ok: {count(totals.files, "file")}, {count(totals.tags, "tag")}, "
          + "{count(totals.blocks, "block")}, {totals.free_blocks.with_commas()} free"
      )

      if totals.has_damaged_header {
        @print("one copy of the header is damaged; the next change mends it")
      }
    }
  }
}

spec fn changes_only_tags() -> Bool {
  Store.add never called
    and Store.remove never called
    and Store.set_name never called
    and Store.set_contents never called
}

fn Session.print(edit self, line: Str) {
  @output.extend(line)
  @output.push('\n')
}

fn Session.explain(edit self, edit files: Store, folder: Folder) {
  if folder.trail.is_empty() {
    return @print("The root has every file, so it needs no list.")
  }

  found = files.explain(folder.query())
  for effort in found.efforts {
    @print(
      "{effort.step.text()}: {count(effort.file_count, "file")}, "
        + "read {effort.blocks_read.with_commas()} of {count(effort.block_count, "block")}"
    )
  }

  @print("{count(found.ids.size, "file")} in {folder.text()}")
}

fn tags_of(typed: [Text]) -> List<Name> { typed.map(tag => folders.tag_of(tag)) }

fn folder_of(typed: [Text]) -> Destination { Query { tags: folders.tag_set(tags_of(typed)) } }

fn move(edit files: Store, record: Record, from: Tags, to: Destination) {
  claim before Store.set_tags(_, changed, tags) {
    changed == record and tags == folders.tags_after_move(record.file.tags, from, to)
  }

  claim if succeeds { Store.set_tags returned _ }

  files.set_tags(record, folders.tags_after_move(record.file.tags, from, to))
}

// Someone who types `mv a.txt b.txt` doesn't want a tag b.txt, so a new tag needs a slash after it.
fn Session.destination(self, edit files: Store, path: Str) -> Destination {
  to = as_destination(edit files, @here.enter(path))
  if folders.last_word(path) is some(last) and not files.is_tag(folders.step_of(last).tag) {
    fail Refusal.unclear_destination(path)
  }

  to
}

// A destination's own tags may be new, but not those that it leaves out.
fn as_destination(edit files: Store, folder: Folder) -> Destination {
  query = folder.query()
  files.expect_known(query.left_out)
  if query.conflict() is some(tag) { fail Refusal.impossible_destination(tag) }
  query
}

fn Session.list(edit self, edit files: Store, folder: Folder) {
  claim before Layout.print(_, _, rows) {
    last Store.files_with(query: query) returned matches
      and query == folder.query()
      and rows == rows_for(matches, query.tags)
  }

  claim if succeeds { Layout.print returned _ }

  looked_up = folder.query()
  @layout.print(edit @output, rows_for(files.files_with(looked_up), looked_up.tags))
}

fn Session.describe(edit self, record: Record) {
  path = Folder { trail: record.file.tags.map(tag => Step { tag }) }.text()
  label = names.Label { name: record.file.name, id: record.file.id }
  @print("{path}{label.text()}\t{count(record.contents.size, "byte")}")
}
