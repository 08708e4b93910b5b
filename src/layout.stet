// How listings and counts are printed.
import unicode
import ./commands
import ./listing
import ./names { Step, Tags, tag_text, tags_without }

// For people, a listing is in columns, with names as they're typed. For programs, it has exact
// names, and a tab before any note.
pub type Layout = columns | tabs

pub fn count(number: Int, noun: Str) -> Text {
  "{number.with_commas()} {noun}{if number == 1 { "" } else { "s" }}"
}

pub data Row { name: Text, note: Text }

pub fn rows_for(matches: [listing.File], tags: Tags) -> List<Row> {
  // There's a row for each subfolder, and then one with each file's label.
  spec offered = listing.subfolders(matches)
  claim result.size == offered.size + matches.size
  claim every i, each in offered { result[i].name == "{Step { tag: each.tag }.text()}/" }
  claim every i, at in listing.by_name(matches) {
    result[offered.size + i].name == listing.labels(matches)[at]
  }

  var rows = listing.subfolders(matches)
    .map(each => Row { name: each.text(), note: count(each.file_count, "file") })

  // A number tells equal names apart, but it's the other tags that say which one is wanted.
  labels = listing.labels(matches)
  for at in listing.by_name(matches) {
    file = matches[at]
    var note = ""
    if labels[at] != file.name and file.tags.size > tags.size {
      note = "in {tags_without(file.tags, tags).map(tag_text).join("/")}"
    }

    rows.push(Row { name: labels[at], note })
  }

  rows
}

pub fn Layout.print(self, edit output: List<u8>, rows: [Row]) {
  match self {
    :columns => {
      cells: List<List<Text>> = rows.map(row => [commands.escape(row.name), row.note])
      output.extend(unicode.format_table(cells, []))
    }
    :tabs => for row in rows {
      output.extend(if row.note.is_empty() { row.name } else { "{row.name}\t{row.note}" })
      output.push('\n')
    }
  }
}
