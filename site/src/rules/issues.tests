import ./helpers { span }

test "a cover's numbers are read with a slash or a dash" {
  expect read_span(3, " 7 ") == span(3, 7, 7)
  expect read_span(3, "7/8") == span(3, 7, 8)
  expect read_span(3, "7 - 9") == span(3, 7, 9)
  expect read_span(3, "7–9") == span(3, 7, 9)
  expect read_span(3, "7/8/9") == span(3, 7, 9)
  expect read_span(3, "99999") == span(3, 99_999, 99_999)
}

test "anything else is refused" {
  typed = each("", "0", "-1", "7/", "8/7", "7/9/12", "7,8", "7.5", "seven", "100000")
  expect read_span(3, typed) is none
}

test "a cover's numbers read back as they're written" (carried: Span) {
  expect read_span(carried.volume, carried.cover_numbers()) == carried
}

test "a run stops at a gap and at the end of a volume" {
  issues = span(1, 1, 3).issues() + span(1, 5, 6).issues() + span(2, 7, 7).issues()
  expect runs(issues) == [span(1, 1, 3), span(1, 5, 6), span(2, 7, 7)]
  expect runs([]).is_empty()
}
