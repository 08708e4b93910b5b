import ./names { Name }

test "an escaped name is read back as one word" (name: Name) {
  expect split_line("cat {escape(name)}") == ["cat", name]
}

test "quotes, spaces and backslashes are escaped" {
  name = ` a\b $'c' "d" `
  expect escape(name) == `\ a\\b\ $\'c\'\ \"d\"\ `
  expect split_line(escape(name)) == [name]
}
