// Paths. Each component is a tag or leaves one out. A folder holds the files that have all of its
// tags, and none that it leaves out.
import ./names { Label, Name, Step, Tags, has_tag }

// The tags in the order that they were typed, which matters only to `..` and the prompt.
pub data Folder { trail: List<Step> = [] }

// What a folder's files are looked up by: they have all of `tags`, and none of `left_out`.
pub data Query { tags: Tags = [], left_out: Tags = [] }

pub fn Query.is_root(self) -> Bool { @tags.is_empty() and @left_out.is_empty() }

// A tag that's both needed and left out, so that no file can match.
pub fn Query.conflict(self) -> Name? {
  claim (result is none) == every tag in @tags { not @left_out.has(tag) }

  @tags.first_where(tag => has_tag(@left_out, tag))
}

// A folder that a file could be in. This is tested as it runs, so it mustn't compare every pair of
// tags.
pub type Destination = Query where it.conflict() is none

// A component that can't be a name.
pub data BadName { typed: Text }

pub fn name_of(typed: Str) -> Name { names.parse_name(typed) else fail BadName { typed } }

// A dash with no tag after it, or one that leaves a tag out where a tag is needed.
pub type BadDash = alone(typed: Text) | leaves_out(typed: Text)

pub fn step_of(typed: Str) -> Step {
  names.parse_step(typed) else fail BadDash.alone(name_of(typed))
}

pub fn tag_of(typed: Str) -> Name {
  step = step_of(typed)
  if step.is_left_out { fail BadDash.leaves_out(typed) }
  step.tag
}

// Follows a path from this folder, or from the root if it begins with a slash.
pub fn Folder.enter(self, path: Str) -> Folder {
  spec start = if path.starts_with("/") { @trail[..0] } else { @trail[..] }
  claim if succeeds {
    has_just_the_typed_tags(result.trail, start, path.split('/').list())
  }

  var trail: List<Step> = if path.starts_with("/") { [] } else { @trail }
  components = path.split('/').list()
  for at, component in components {
    invariant has_just_the_typed_tags(trail, start, components[..at])

    match component {
      "" | "." => {}
      ".." => _ = trail.pop()
      else => trail.push(step_of(component))
    }
  }

  Folder { trail }
}

// Every tag that was typed, left out or there at the start counts, unless a `..` follows it. No
// other does.
spec fn has_just_the_typed_tags(trail: [Step], start: [Step], components: [Str]) -> Bool {
  (components.has("..") or every step in start { trail.has(step) })
    and (every at, typed in components {
      if names.is_component(typed) and not components[at..].has("..") {
        any step in trail { step == names.parse_step(typed) }
      }
    })
    and every step in trail {
      start.has(step) or any typed in components { step == names.parse_step(typed) }
    }
}

// A path that may name a file: its last component, as it was typed, and the folder before that.
pub data Target { path: Str, folder: Folder, word: Str }

// The word as it picks out a file that exists.
pub fn Target.label(self) -> Label { names.parse_label(@word) }

// The word as a whole name, even if it ends like a label.
pub fn Target.name(self) -> Name { name_of(@word) }

// Returns none if the path can only be a folder.
pub fn Folder.target(self, path: Str) -> Target? {
  from path

  word = try last_word(path)
  Target { path, folder: @enter(path[..path.size - word.size]), word }
}

// A path's last component, unless that can't name a file.
pub fn last_word(path: Str) -> Str? {
  last = path.cut_last('/').1 else path
  if last is "" | "." | ".." { none } else { last }
}

// A label that's typed by itself is looked for in the current folder, and one that's typed after a
// folder's path is looked for there.
pub proof fn label_is_the_target(here: Folder, above: Str, label: Str, path: Str) {
  require above.is_empty() or above.ends_with("/")
  require names.is_component(label), path == above + label
  claim if here.enter(above) returns folder {
    here.target(path) is some(target)
      and target.folder == folder
      and target.label() == names.parse_label(label)
  }
}

// Files are looked up by this alone.
pub fn Folder.query(self) -> Query {
  claim every tag: Name { result.tags.has(tag) == @trail.has(Step { tag }) }
  claim every tag: Name {
    result.left_out.has(tag) == @trail.has(Step { tag, is_left_out: true })
  }

  Query {
    tags: tag_set(@trail.filter(step => not step.is_left_out).map(step => step.tag)),
    left_out: tag_set(@trail.filter(step => step.is_left_out).map(step => step.tag)),
  }
}

// The same tags, sorted and without repeats.
pub fn tag_set(take tags: List<Name>) -> Tags {
  claim every tag: Name { result.has(tag) == (old tags).has(tag) }
  claim result.strictly_sorted((a, b) => a < b)

  tags.sort()
  tags.dedup()
  tags
}

pub proof fn order_is_ignored(a: Folder, b: Folder) {
  require every step: Step { a.trail.has(step) == b.trail.has(step) }
  claim a.query() == b.query()

  same_members_sorted(a.query().tags, b.query().tags, (x, y) => x < y)
  same_members_sorted(a.query().left_out, b.query().left_out, (x, y) => x < y)
}

pub fn Folder.text(self) -> Text { "/" + @trail.map(step => "{step.text()}/").join("") }

// The tags of a file that had `tags`, once it's been moved from a folder with the tags `from`.
pub fn tags_after_move(tags: [Name], from: Tags, to: Destination) -> Tags {
  // The file arrives, and it leaves behind each tag of `from` that it doesn't need there.
  claim every tag in to.tags { result.has(tag) }
  claim every tag in to.left_out { not result.has(tag) }
  claim every tag in from { to.tags.has(tag) or not result.has(tag) }

  // No tag that the user didn't name is lost or gained.
  claim every tag: Name {
    from.has(tag) or to.tags.has(tag) or to.left_out.has(tag) or result.has(tag) == tags.has(tag)
  }

  kept = tags.filter(tag => not has_tag(from, tag) and not has_tag(to.left_out, tag))
  tag_set(kept + to.tags)
}
