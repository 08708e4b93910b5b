test is_name {
  "notes.txt"   => true
  "two words"   => true
  "-v"          => true
  "..."         => true
  "日本"        => true
  ""            => false
  "."           => false
  ".."          => false
  "a/b"         => false
  "a\tb"        => false
  "a\u{0}"      => false
  "a\u{202e}"   => false
  "\u{200e}a"   => false
  "\u{200f}a"   => false
  "a\u{2028}"   => false
  "a\u{2029}"   => false
  "caf\u{e9}"   => true
  "cafe\u{301}" => false
}

test "both ways to type an accent give the same name" {
  expect parse_name("cafe\u{301}") == "caf\u{e9}"
  expect parse_name("caf\u{e9}") == "caf\u{e9}"
  expect parse_label("cafe\u{301}") == Label { name: "caf\u{e9}" }
  expect parse_label("cafe\u{301}~7") == Label { name: "caf\u{e9}", id: 7 }
}

test stem_of {
  "notes.txt"     => "notes"
  "backup.tar.gz" => "backup.tar"
  ".profile.old"  => ".profile"
  "a..b"          => "a."
  "..a"           => "."
  "notes.txt~7"   => "notes"
  "notes"         => none
  ".profile"      => none
  "draft."        => none
  "draft.txt."    => none
}

test parse_label {
  "a"            => Label { name: "a", id: none }
  "a~7"          => Label { name: "a", id: 7 }
  "a~7~8"        => Label { name: "a~7", id: 8 }
  "a~"           => Label { name: "a~", id: none }
  "a~+7"         => Label { name: "a~+7", id: none }
  "a~7.txt"      => Label { name: "a~7.txt", id: none }
  "a~4294967295" => Label { name: "a", id: 4294967295 }
  "a~4294967296" => Label { name: "a~4294967296", id: none }
}

test parse_step {
  "best"         => Step { tag: "best", is_left_out: false }
  "a-b-"         => Step { tag: "a-b-", is_left_out: false }
  "-best"        => Step { tag: "best", is_left_out: true }
  "--old"        => Step { tag: "-old", is_left_out: false }
  "---old"       => Step { tag: "-old", is_left_out: true }
  "----old"      => Step { tag: "--old", is_left_out: false }
  "--"           => Step { tag: "-", is_left_out: false }
  "---"          => Step { tag: "-", is_left_out: true }
  "--."          => Step { tag: "-.", is_left_out: false }
  "-cafe\u{301}" => Step { tag: "caf\u{e9}", is_left_out: true }
  "-"            => none
  "-."           => none
  "-.."          => none
}

test "a tag is read back as it's shown" (name: Name, dashes: u8, is_left_out: Bool) {
  step = Step { tag: "-".repeat(dashes % 5) + name, is_left_out }
  expect parse_step(step.text()) == step
}
