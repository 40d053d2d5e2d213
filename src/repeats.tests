import ./samples { with_clues }

test "an answer is repeated however it was typed, but Å isn't A" {
  var finder = Finder()
  finder.add_own("p", with_clues([("", "får"), ("", "God jul"), ("", "hål")]))
  finder.add_recent("1", with_clues([("", "FA\u{30A}R"), ("", "hal"), ("", "ny"), ("", "ny")]))
  finder.add_recent("1", with_clues([("", "får")]))
  finder.add_recent("2", with_clues([("", "godjul"), ("", "får")]))
  expect finder.found() == [
    Repeat { answer: "GODJUL", times: 1, puzzles: ["p"], other_issues: ["2"] },
    Repeat { answer: "FÅR", times: 1, puzzles: ["p"], other_issues: ["1", "2"] },
  ]
}

test "an answer can be repeated within an issue or a puzzle, unless it's one letter" {
  var finder = Finder()
  finder.add_own("p", with_clues([("", "ås"), ("", "ö"), ("", "räv"), ("", "räv")]))
  finder.add_own("q", with_clues([("", "ås"), ("", "ö")]))
  expect finder.found() == [
    Repeat { answer: "RÄV", times: 2, puzzles: ["p"] },
    Repeat { answer: "ÅS", times: 2, puzzles: ["p", "q"] },
  ]
}

test "issues are recent up to 90 days apart, either way" {
  (first, last) = (Moment.epoch(), Moment.epoch() + 24h * 90)
  expect is_recent(first, last) and is_recent(last, first)
  expect not is_recent(first, last + 1ms) and not is_recent(last + 1ms, first)
}
