// The proofs show that a record reads back. This keeps its layout as volumes already have it.
test "a record's bytes" {
  record = Record {
    file: File { id: 7, name: "a", tags: ["x", "yz"] },
    contents: Extent { start: 300, size: 5, checksum: 258 },
  }

  expect encode(record) == [0xac, 2, 5, 2, 1, 0, 0, 1, 'a', 1, 'x', 2, 'y', 'z']
  expect decode(7, encode(record)) == record
}
