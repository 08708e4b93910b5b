// Paths. Each component is a tag, and a folder holds the files that have all of its tags.
import ./names { Label, Name, Tags }

// The tags in the order that they were typed, which matters only to `..` and the prompt.
pub data Folder { trail: List<Name> = [] }

// What a folder's files are looked up by: they have all of `tags`, and none of `left_out`.
pub data Query { tags: Tags = [], left_out: Tags = [] }

pub fn Query.is_root(self) -> Bool { @tags.is_empty() and @left_out.is_empty() }

// A tag that's both needed and left out, so that no file can match.
pub fn Query.conflict(self) -> Name? { @tags.first_where(tag => @left_out.has(tag)) }

// A component that can't be a name.
pub data BadName { typed: Text }

pub fn name_of(typed: Str) -> Name { names.parse_name(typed) else fail BadName { typed } }

// A word that would leave a tag out, where a tag is needed.
pub data LeftOut { typed: Text }

pub fn tag_of(typed: Str) -> Name {
  step = names.parse_step(typed) else fail BadName { typed }
  if step.is_left_out { fail LeftOut { typed } }
  step.tag
}

// Follows a path from this folder, or from the root if it begins with a slash.
pub fn Folder.enter(self, path: Str) -> Folder {
  spec start = if path.starts_with("/") { @trail[..0] } else { @trail[..] }
  claim if succeeds {
    has_just_the_typed_tags(result.trail, start, path.split('/').list())
  }

  var trail: List<Name> = if path.starts_with("/") { [] } else { @trail }
  components = path.split('/').list()
  for at, component in components {
    invariant has_just_the_typed_tags(trail, start, components[..at])

    match component {
      "" | "." => {}
      ".." => _ = trail.pop()
      else => trail.push(tag_of(component))
    }
  }

  Folder { trail }
}

// Every tag that was typed or was there at the start counts, unless a `..` follows it. No other
// does.
spec fn has_just_the_typed_tags(trail: [Name], start: [Name], components: [Str]) -> Bool {
  (components.has("..") or every tag in start { trail.has(tag) })
    and (every at, typed in components {
      if names.is_component(typed) and not components[at..].has("..") {
        any tag in trail { tag == names.parse_step(typed)?.tag }
      }
    })
    and every tag in trail {
      start.has(tag) or any typed in components { tag == names.parse_step(typed)?.tag }
    }
}

// Splits a path into a folder and its last component, or none if the path can only be a folder.
pub fn Folder.locate(self, path: Str) -> (Folder, Name?) {
  (above, last) = split_last(path) else return (@enter(path), none)
  (@enter(above), name_of(last))
}

// A file, as a path names it.
pub data Target { folder: Folder, label: Label }

// Returns none if the path can only be a folder.
pub fn Folder.target(self, path: Str) -> Target? {
  (above, last) = try split_last(path)
  Target { folder: @enter(above), label: names.parse_label(last) }
}

fn split_last(path: Str) -> (Str, Str)? {
  last = path.cut_last('/').1 else path
  if last is "" | "." | ".." { return none }
  (path[..path.size - last.size], last)
}

// A label that's typed by itself is looked for in the current folder, and one that's typed after a
// folder's path is looked for there.
pub proof fn label_is_the_target(here: Folder, above: Str, label: Str, path: Str) {
  require above.is_empty() or above.ends_with("/")
  require names.is_component(label), path == above + label
  claim if here.enter(above) returns folder {
    here.target(path) == Target { folder, label: names.parse_label(label) }
  }
}

// The folder's tags, sorted and without repeats. Files are looked up by these alone.
pub fn Folder.tags(self) -> Tags {
  claim every tag: Name { result.has(tag) == @trail.has(tag) }
  claim result.strictly_sorted((a, b) => a < b)

  var tags = copy @trail
  tags.sort()
  tags.dedup()
  tags
}

pub fn Folder.query(self) -> Query { Query { tags: @tags() } }

pub proof fn order_is_ignored(a: Folder, b: Folder) {
  require every tag: Name { a.trail.has(tag) == b.trail.has(tag) }
  claim a.tags() == b.tags()

  same_members_sorted(a.tags(), b.tags(), (x, y) => x < y)
}

pub fn Folder.text(self) -> Text { "/" + @trail.map(tag => "{names.tag_text(tag)}/").join("") }

// The tags of a file that had `tags`, once it's been moved from one folder to another.
pub fn tags_after_move(tags: [Name], from: Folder, to: Folder) -> Tags {
  // The file arrives, and it leaves behind each tag of `from` that it doesn't need there.
  claim every tag in to.trail { result.has(tag) }
  claim every tag in from.trail { to.trail.has(tag) or not result.has(tag) }

  // No tag that the user didn't name is lost or gained.
  claim every tag: Name {
    from.trail.has(tag) or to.trail.has(tag) or result.has(tag) == tags.has(tag)
  }

  kept = tags.filter(tag => not from.trail.has(tag))
  Folder { trail: kept + to.trail }.tags()
}
