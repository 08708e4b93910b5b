import ./names { Name }

test "an escaped name is read back as one word" (name: Name) {
  expect split_line("cat {escape(name)}") == ["cat", name]
}

test "quotes, spaces and backslashes are escaped" {
  name = ` a\b $'c' "d" `
  expect escape(name) == `\ a\\b\ $\'c\'\ \"d\"\ `
  expect split_line(escape(name)) == [name]
}

test "a pasted line break ends a line, unless it's quoted or escaped" {
  lines = pasted_lines("ls\n\nput a 'b\nc'\nput \\\nd e\ncat 'f\nls")
  expect lines.map(line => line.utf8_lossy())
    == ["ls", "", "put a 'b\nc'", "put \\\nd e", "cat 'f\nls"]
}

test "every command refuses an empty path, and no other empty operand" {
  verb = each(Verb.all)
  operands = verb.operands.words().list()
  for at, operand in operands {
    var words = ["{verb.name}"].list() + operands.map(_ => "a")
    words[1 + at] = ""
    if operand is "FILE" | "FOLDER" | "[FOLDER]" {
      expect parse(words, () => []) fails EmptyPath {}
    } else {
      _ = parse(words, () => [])
    }
  }
}

test "all refuses an empty path, and no other empty operand" {
  verb = each(AllVerb.all)
  operands = verb.operands.words().list()
  for at, operand in operands {
    var words: List<Text> = ["all", "{verb.name}"].list() + operands.map(_ => "a")
    words[2 + at] = ""
    if operand is "FOLDER" | "DESTINATION" {
      expect parse(words, () => []) fails EmptyPath {}
    } else {
      _ = parse(words, () => [])
    }
  }
}
