// The names of files and tags, and the labels by which a listing tells equal names apart.
import unicode

// Files are numbered as they're made, and a number is never used again.
pub type FileId = u32

pub type Name = Text where is_name(it)

// A name is stored normalized, since otherwise nothing that's typed would be equal to it.
pub fn is_name(text: Str) -> Bool {
  is_component(text)
    and not text.chars.any(c => c.is_unsafe_to_print())
    and (text.is_ascii() or text == unicode.nfc(text))
}

// Whether a path would take this as one step, and not as several or as none.
pub fn is_component(text: Str) -> Bool {
  not (text.is_empty() or text == "." or text == ".." or text.has('/'))
}

// A set of tags, in order.
pub type Tags = List<Name> where every i in 1..it.size { it[i - 1] < it[i] }

// A file may have thousands of tags, so use these in place of `has`, which looks at them all.
pub fn has_tag(tags: Tags, tag: Name) -> Bool {
  claim result == tags.has(tag)

  tags.get(tags.partition_point(each => each < tag)) is some(found) and found == tag
}

pub fn tags_without(tags: Tags, others: Tags) -> Tags {
  claim every tag: Name { result.has(tag) == (tags.has(tag) and not others.has(tag)) }
  claim terminates

  var kept = List<Name>(), i = 0, j = 0
  while i < tags.size {
    decreases tags.size - i + others.size - j
    invariant every tag: Name {
      (kept.has(tag) or (tags[i..].has(tag) and not others[j..].has(tag)))
        == (tags.has(tag) and not others.has(tag))
    }

    if j < others.size and others[j] == tags[i] {
      i += 1
      j += 1
    } else if j < others.size and others[j] < tags[i] {
      j += 1
    } else {
      kept.push(tags[i])
      i += 1
    }
  }

  kept
}

// Keyboards can send an accented letter in two ways that look the same, so only one is kept.
pub fn normalized(typed: Str) -> Text {
  if typed.is_ascii() { typed } else { unicode.nfc(typed) }
}

pub fn parse_name(typed: Str) -> Name? { Name.of(normalized(typed)) }

// A name without its extension, if it has one: its last dot and what follows, with something on
// each side.
pub fn stem_of(name: Str) -> Str? {
  claim every stem: Text { (result == stem) == is_stem(stem, name) }

  (stem, some(ending)) = name.cut_last('.') else return none
  if stem.is_empty() or ending.is_empty() { none } else { stem }
}

spec fn is_stem(stem: Str, name: Str) -> Bool {
  0 < stem.size < name.size - 1
    and name.bytes[..stem.size] == stem.bytes
    and name[stem.size] == '.'
    and every i in stem.size + 1..name.size { name[i] != '.' }
}

// One component of a folder's path: a tag that its files have, or one that they lack.
pub data Step { tag: Name, is_left_out: Bool = false }

// A tag's own leading dashes are doubled, so that an odd one can mean "leave it out".
pub fn tag_text(tag: Name) -> Text { tag[..leading_dashes(tag)] + tag }

pub fn Step.text(self) -> Text {
  if @is_left_out { "-" + tag_text(@tag) } else { tag_text(@tag) }
}

pub fn parse_step(typed: Str) -> Step? {
  dashes = leading_dashes(typed)
  Step { tag: try parse_name(typed[(dashes + 1) / 2..]), is_left_out: dashes % 2 == 1 }
}

fn leading_dashes(text: Str) -> Size { text.bytes.skip(0, "-") }

// However many dashes a tag begins with, it's never taken for another, or for one that's left out.
pub proof fn step_reads_back(step: Step) {
  claim parse_step(step.text()) == step
  claim is_component(step.text())
}

// What a listing calls a file: "notes.txt", or "notes.txt~7" to pick out file 7.
pub data Label { name: Text, id: FileId? = none }

pub fn Label.text(self) -> Text {
  if @id is some(id) { "{@name}~{id}" } else { @name }
}

pub fn parse_label(typed: Str) -> Label {
  (name, id) = split_number(typed)
  Label { name: normalized(name), id }
}

fn split_number(text: Str) -> (Str, FileId?) {
  (name, some(digits)) = text.cut_last('~') else return (text, none)
  number = digits.parse_digits(10) else return (text, none)
  id = FileId.of(number) else return (text, none)
  (name, id)
}

// A name such as "draft~2" would be read as the label of another file, so it needs a number too.
pub fn looks_numbered(name: Str) -> Bool { split_number(name).1 is not none }

pub proof fn label_reads_back(label: Label) {
  require is_name(label.name)
  require label.id is not none or not looks_numbered(label.name)
  claim parse_label(label.text()) == label
  claim is_component(label.text())
}
