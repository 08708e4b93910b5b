import ./names { Name }

test "an escaped name is read back as one word" (name: Name) {
  expect split_line("cat {escape(name)}") == ["cat", name]
}

test "quotes, spaces and backslashes are escaped" {
  name = ` a\b $'c' "d" `
  expect escape(name) == `\ a\\b\ $\'c\'\ \"d\"\ `
  expect split_line(escape(name)) == [name]
}

test "a pasted line break ends a line, unless it's quoted or escaped" {
  lines = pasted_lines("ls\n\nput a 'b\nc'\nput \\\nd e\ncat 'f\nls")
  expect lines.map(line => line.utf8_lossy())
    == ["ls", "", "put a 'b\nc'", "put \\\nd e", "cat 'f\nls"]
}
