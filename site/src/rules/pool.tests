expect pairings(0).is_empty() and pairings(1).is_empty()

test "a pool of four has three rounds, and its top seeds meet in the last" {
  rounds = pairings(4).sorted_by(it => it.round).map(it => (it.round, it.red, it.blue))
  expect rounds == [(0, 2, 0), (0, 3, 1), (1, 1, 2), (1, 0, 3), (2, 0, 1), (2, 2, 3)]
}

test "nobody races twice in a round, or has two more races on one course than the other" {
  size = each(2..=12)
  for member in 0..size {
    own = pairings(size).filter(it => it.red == member or it.blue == member)
    expect Set.of(own.map(it => it.round)).size == size - 1
    expect (own.count(it => it.red == member) - own.count(it => it.blue == member)).abs() <= 1
  }
}

expect deal([1, 2, 3, 4, 5, 6, 7, 8, 9, 10], 4) == [[1, 6, 7], [2, 5, 8], [3, 4, 9, 10]]
expect deal(List<Int>(), 4).is_empty()

test "pools differ in size by one at most, and none is too large or has a lone member" {
  largest = each(3..=12)
  for field in 2..=60 {
    sizes = deal(List.filled(field, 0), largest).map(pool => pool.size).sorted()
    (least, most) = (sizes[0], sizes[sizes.size - 1])
    expect least >= 2 and most <= largest and most - least <= 1
  }
}
