test "a bracket is drawn with the top two seeds in opposite halves" {
  columns = Branch { stage: 0, root: 1, rounds: 3 }.columns()
  expect columns == [[7, 4, 6, 5], [3, 2], [1]]
}
