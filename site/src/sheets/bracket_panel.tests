import test_tabs { css }
import ../helpers { open_with, plan_for }

with test_tabs

test "six dogs: the top two have byes, and every race says where its dogs go" {
  tab = open_with(plan_for(:knockout, 6))
  expect tab.texts(css(".bracket .summary")) == ["6 dogs · 6 races · 2 byes"]
  expect tab.texts(css(".round")) == ["Quarterfinal", "Semifinal", "Final", "Third place"]
  expect tab.texts(css(".bye text")) == ["D1", "#1", "Bye → race 3", "D2", "#2", "Bye → race 4"]
  expect tab.texts(css(".race-1 .course, .race-1 .who")) == ["R", "D4", "B", "D5"]
  expect tab.texts(css(".race-number")) == ["1", "2", "3", "4", "6", "5"]
  expect tab.texts(css(".race .who")).chunks(2).list().map(it => it.join(" v ")) == [
    "D4 v D5",
    "D3 v D6",
    "D1 v Winner of race 1",
    "D2 v Winner of race 2",
    "Winner of race 3 v Winner of race 4",
    "Loser of race 3 v Loser of race 4",
  ]
  expect tab.texts(css(".race-2 .signpost")) == ["Winner → race 4", "Loser: shared 5th place"]
  expect tab.texts(css(".race-3 .signpost")) == ["Winner → race 6", "Loser → race 5"]
  expect tab.texts(css(".race-5 .signpost"))
    == ["Winner → 3rd place, p. 2 (Podium)", "Loser: 4th place"]
}

test "twenty dogs take three sheets, which refer to each other" {
  tab = open_with(plan_for(:knockout, 20))
  expect tab.texts(css(".bracket .summary")) == ["part 1 of 2", "part 2 of 2", "last rounds"].map(
    it => "20 dogs · 20 races · 12 byes · {it}"
  )
  expect tab.texts(css(".bye .who")).sorted() == List.filled_by(12, n => "D{n + 1}").sorted()
  expect tab.texts(css(".race-17 .signpost")) == ["Winner → race 20, p. 3", "Loser → race 19, p. 3"]
  expect tab.texts(css(".race-20 .who")) == ["Winner of race 17, p. 1", "Winner of race 18, p. 2"]
}

test "no card overlaps another, and each line ends at the race that the signpost names" {
  tab = open_with(plan_for(:knockout, each(4, 6, 16)))
  cards = tab.bounding_boxes(css(".race, .bye"))
  for at, card in cards { expect not cards[..at].any(other => other.overlaps(card)) }

  lines = tab.bounding_boxes(css(".connector"))
  signs = tab.texts(css(".connector + g .signpost")).filter(it => not it.starts_with("Loser"))
  expect lines.size == signs.size and lines.size >= 2
  for at, line in lines {
    next = tab.bounding_box(css(".race-{signs[at].cut_last(' ').1 else ""} > rect"))
    middle = next.y + next.height / 2.0
    expect (line.x + line.width - next.x).abs() < 2.0
    expect min((line.y - middle).abs(), (line.y + line.height - middle).abs()) < 2.0
  }
}
