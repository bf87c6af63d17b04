fn sides(field: Size, id: Size) -> (Slot, Slot) {
  found = match_of(field, id)
  (found.upper, found.lower)
}

test "in a field of six, the top two seeds wait in the semifinals" {
  expect sides(6, 5) == (:seed(2), :seed(5))
  expect sides(6, 4) == (:seed(3), :seed(4))
  expect sides(6, 3) == (:seed(0), :winner(4))
  expect sides(6, 2) == (:seed(1), :winner(5))
  expect sides(6, final) == (:winner(3), :winner(2))
  expect sides(6, bronze) == (:loser(3), :loser(2))
}

expect sides(2, final) == (:seed(0), :seed(1))
expect sides(3, final) == (:seed(0), :winner(2))
expect has_bronze(4, true) and not has_bronze(3, true) and not has_bronze(4, false)

test "those who go out in the same round share a rank, unless they race for third" {
  expect List.filled_by(9, at => finisher(at, false).1) == [1, 2, 3, 3, 5, 5, 5, 5, 9]
  expect List.filled_by(6, at => finisher(at, true)) == [
    (:winner(final), 1), (:loser(final), 2), (:winner(bronze), 3), (:loser(bronze), 4),
    (:loser(4), 5), (:loser(5), 5),
  ]
}
