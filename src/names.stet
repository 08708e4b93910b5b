// The names of files and tags, and the labels by which a listing tells equal names apart.
import unicode

// Files are numbered as they're made, and a number is never used again.
pub type FileId = u32

pub type Name = Text where is_name(it)

pub fn is_name(text: Str) -> Bool {
  if text.is_empty() or text == "." or text == ".." { return false }
  not text.chars.any(c => c == '/' or c.is_unsafe_to_print())
}

// A set of tags, in order.
pub type Tags = List<Name> where every i in 1..it.size { it[i - 1] < it[i] }

// Keyboards can send an accented letter in two ways that look the same, so only one is kept.
pub fn parse_name(typed: Str) -> Name? {
  if typed.is_ascii() { Name.of(typed) } else { Name.of(unicode.nfc(typed)) }
}

// What a listing calls a file: "notes.txt", or "notes.txt~7" to pick out file 7.
pub data Label { name: Text, id: FileId? = none }

pub fn Label.text(self) -> Text {
  if @id is some(id) { "{@name}~{id}" } else { @name }
}

pub fn parse_label(text: Str) -> Label {
  (name, some(digits)) = text.cut_last('~') else return Label { name: text }
  number = digits.parse_digits(10) else return Label { name: text }
  id = FileId.of(number) else return Label { name: text }
  Label { name, id }
}

// A name such as "draft~2" would be read as the label of another file, so it needs a number too.
pub fn looks_numbered(name: Str) -> Bool { parse_label(name).id is not none }

pub proof fn label_reads_back(label: Label) {
  require label.id is not none or not looks_numbered(label.name)
  claim parse_label(label.text()) == label
}
