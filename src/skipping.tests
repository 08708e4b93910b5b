fn spans(take pairs: List<(FileId, FileId)>) -> Spans {
  pairs.map(((first, last)) => Span { first, last })
}

test "a block is wanted only if a number is within its span" {
  span = Span { first: 10, last: 20 }
  expect may_hold_any(span, [10]) and may_hold_any(span, [3, 20])
  expect not may_hold_any(span, [9, 21]) and not may_hold_any(span, [])
}

test "numbers are narrowed by spans and by other numbers" {
  expect inside([1, 5, 6, 8, 30], spans([(5, 5), (8, 9)])) == [5, 8]
  expect intersect([1, 3, 5, 4294967295], [0, 3, 4, 4294967295]) == [3, 4294967295]
  expect subtract([1, 3, 5, 4294967295], [0, 3, 4]) == [1, 5, 4294967295]
  expect subtract([1, 2], []) == [1, 2] and subtract([], [1]).is_empty()
}
