test is_name {
  "notes.txt"   => true
  "two words"   => true
  "-v"          => true
  "..."         => true
  "日本"        => true
  ""            => false
  "."           => false
  ".."          => false
  "a/b"         => false
  "a\tb"        => false
  "a\u{0}"      => false
  "a\u{202e}"   => false
  "caf\u{e9}"   => true
  "cafe\u{301}" => false
}

test "both ways to type an accent give the same name" {
  expect parse_name("cafe\u{301}") == "caf\u{e9}"
  expect parse_name("caf\u{e9}") == "caf\u{e9}"
  expect parse_label("cafe\u{301}") == Label { name: "caf\u{e9}" }
  expect parse_label("cafe\u{301}~7") == Label { name: "caf\u{e9}", id: 7 }
}

test parse_label {
  "a"            => Label { name: "a", id: none }
  "a~7"          => Label { name: "a", id: 7 }
  "a~7~8"        => Label { name: "a~7", id: 8 }
  "a~"           => Label { name: "a~", id: none }
  "a~+7"         => Label { name: "a~+7", id: none }
  "a~7.txt"      => Label { name: "a~7.txt", id: none }
  "a~4294967295" => Label { name: "a", id: 4294967295 }
  "a~4294967296" => Label { name: "a~4294967296", id: none }
}
