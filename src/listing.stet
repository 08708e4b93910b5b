// What a folder shows: the tags that narrow it, and a label for each file that no other answers to.
import ./folders { Folder, Query }
import ./names { FileId, Label, Name, Tags, has_tag }

pub data File { id: FileId, name: Name, tags: Tags }

pub fn File.is_in(self, query: Query) -> Bool {
  claim result == belongs(@tags, query)

  query.tags.all(tag => has_tag(@tags, tag)) and not query.left_out.any(tag => has_tag(@tags, tag))
}

pub spec fn belongs(tags: [Name], query: Query) -> Bool {
  (every tag in query.tags { tags.has(tag) }) and every tag in query.left_out { not tags.has(tag) }
}

pub data Subfolder { tag: Name, file_count: Int }

pub fn Subfolder.text(self) -> Text { "{names.tag_text(@tag)}/" }

pub fn narrows(file_count: Int, total: Int) -> Bool { 0 < file_count < total }

// The most files that can be left, once it's known whether the wanted one has the tag.
spec fn larger_side(offered: Subfolder, total: Int) -> Int {
  max(offered.file_count, total - offered.file_count)
}

// The tags that some of the files have, but not all. Those that come closest to halving the files
// are first, since they leave the fewest to choose from whether or not the wanted file has them.
pub fn subfolders(files: [File]) -> List<Subfolder> {
  claim every offered in result {
    offered.file_count == files.count(file => file.tags.has(offered.tag))
      and 0 < offered.file_count < files.size
  }

  claim every tag: Name {
    if 0 < files.count(file => file.tags.has(tag)) < files.size {
      any offered in result { offered.tag == tag }
    }
  }

  // No tag is offered twice.
  claim every j in 0..result.size {
    every i in 0..j { result[i].tag != result[j].tag }
  }

  claim every i in 1..result.size {
    (larger_side(result[i - 1], files.size), result[i - 1].tag)
      < (larger_side(result[i], files.size), result[i].tag)
  }

  var offered = narrowing(count_tags(files), files.size)
  offered.sort_by(each => ((2 * each.file_count - files.size).abs(), each.tag[..]))
  offered
}

fn narrowing(counts: Map<Name, Int>, total: Size) -> List<Subfolder> {
  claim every offered in result {
    counts.get(offered.tag) == offered.file_count and 0 < offered.file_count < total
  }

  claim every tag, file_count in counts {
    if 0 < file_count < total { result.has(Subfolder { tag, file_count }) }
  }

  claim result.all_distinct(offered => offered.tag)

  var offered = List<Subfolder>()
  for tag, file_count in counts {
    if narrows(file_count, total) { offered.push(Subfolder { tag, file_count }) }
  }

  offered
}

fn count_tags(files: [File]) -> Map<Name, Int> {
  claim every tag: Name {
    (result.get(tag) else 0) == files.count(file => file.tags.has(tag))
  }

  var counts = Map<Name, Int>()
  for at, file in files {
    invariant every tag: Name {
      (counts.get(tag) else 0) == files[..at].count(each => each.tags.has(tag))
    }

    for i, tag in file.tags {
      invariant every other: Name {
        (counts.get(other) else 0)
          == files[..at].count(each => each.tags.has(other)) + Int(file.tags[..i].has(other))
      }

      counts.increment(tag)
    }
  }

  counts
}

pub fn answers_to(file: File, label: Label) -> Bool {
  file.name == label.name and (label.id is none or label.id == file.id)
}

// Whether this would be a label of the file, if its extension were left off.
pub fn answers_to_stem(file: File, label: Label) -> Bool {
  names.stem_of(file.name) == label.name and (label.id is none or label.id == file.id)
}

// A label for each of a folder's files. It has a number only if the bare name wouldn't do.
pub fn labels(files: [File]) -> List<Text> {
  // Each label, as it's read back when it's typed, picks out its own file and no other.
  claim result.size == files.size
  claim every i, file in files { answers_to(file, names.parse_label(result[i])) }
  claim every i in 0..files.size {
    every j in 0..files.size {
      if answers_to(files[j], names.parse_label(result[i])) { files[j].id == files[i].id }
    }
  }

  claim every text in result { names.is_component(text) }

  shared = shared_names(files)
  files.map(file => label(file, is_shared: shared.has(file.name)))
}

// The whole way from a listing to a typed path: each label leads to its own file, and to no other.
pub proof fn label_opens_one_file(files: [File], at: Size, here: Folder, above: Str, path: Str) {
  require every j in 0..files.size {
    every i in 0..j { files[i].id != files[j].id }
  }

  require at < files.size, above.is_empty() or above.ends_with("/")
  require path == above + labels(files)[at]
  claim if here.enter(above) returns folder {
    here.target(path) is some(target)
      and target.folder == folder
      and every i, file in files { answers_to(file, target.label()) == (i == at) }
  }

  // The path splits just before the label, and the claims of `labels` do the rest.
  folders.label_is_the_target(here, above, labels(files)[at], path)
}

fn shared_names(files: [File]) -> Set<Name> {
  claim every j in 0..files.size {
    every i in 0..j {
      if files[i].name == files[j].name { result.has(files[j].name) }
    }
  }

  var seen = Set<Str>(), shared = Set<Name>()
  for at, file in files {
    invariant every i in 0..at { seen.has(files[i].name) }

    if not seen.add(file.name) { shared.add(file.name) }
  }

  shared
}

pub fn label(file: File, is_shared: Bool) -> Text {
  claim names.parse_label(result).name == file.name
  claim names.parse_label(result).id == file.id
    or (not is_shared and names.parse_label(result).id is none)

  claim names.is_component(result)

  needs_number = is_shared or names.looks_numbered(file.name)
  chosen = Label { name: file.name, id: if needs_number { file.id } else { none } }
  proof names.label_reads_back(chosen)
  chosen.text()
}

// The positions of the files, in the order that they're listed. Equal names keep their order.
pub fn by_name(files: [File]) -> List<Int> {
  // Each file is listed once.
  claim is_permutation(result, range_list(0, files.size))
  claim every i in 1..result.size {
    (files[result[i - 1]].name, result[i - 1]) < (files[result[i]].name, result[i])
  }

  var order = List.filled_by(files.size, i => i)
  order.sort_by(i => files[i].name[..])
  order
}
