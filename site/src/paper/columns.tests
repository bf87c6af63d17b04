test "a list without headings fills its sheets, and folds each in the middle" {
  plain = List.filled(37, false)
  expect in_sheets(plain, 18) == [Rows { first: 0, end: 36 }, Rows { first: 36, end: 37 }]
  expect [1, 5, 36].map(size => fold(plain[..size]))
    == [Fold { left: 1, lines: 1 }, Fold { left: 3, lines: 3 }, Fold { left: 18, lines: 18 }]
}

test "a heading that would end a column goes to the next one, with its row" {
  headed = [true, false, true, false, true]
  expect in_sheets(headed, 4) == [Rows { first: 0, end: 4 }, Rows { first: 4, end: 5 }]
  expect fold(headed[..4]) == Fold { left: 2, lines: 3 }
}

type Longest = Int where 2 <= it <= 18

test "no column is too long, and no sheet has room for the next one's first row" (
  headed: List<Bool>,
  longest: Longest,
) {
  for rows in in_sheets(headed, longest) {
    expect rows.first < rows.end and fold(headed[rows.first..rows.end]).lines <= longest
    expect rows.end == headed.size or fold(headed[rows.first..rows.end + 1]).lines > longest
  }
}
