import test_tabs { css }
import ../helpers { open_with, plan_for }
import ../rules/blocks { Block, Feed }
import ../rules/formats { Format }
import ../rules/plan { Plan }

with test_tabs

test "each step says which race fills it" {
  tab = open_with(plan_for(:knockout, 6))
  expect tab.texts(css(".step")) == ["1", "2", "3"]
  expect tab.texts(css(".podium .who"))
    == ["Winner of race 6, p. 1", "Loser of race 6, p. 1", "Winner of race 5, p. 1"]
}

test "dogs that went out in the same round share a place" {
  var plan = plan_for(:knockout, 6)
  plan.blocks[0].kind = :knockout(false)
  plan.blocks[1].feeds[0].last = none
  tab = open_with(plan)
  expect tab.texts(css(".step")) == ["1", "2", "3", "3", "5", "5"]
  expect tab.texts(css(".race-3 .signpost"))[1] == "Loser → shared 3rd place, p. 2 (Podium)"
}

test "a podium for everyone runs on to another sheet" {
  var plan = plan_for(:knockout, 33)
  plan.blocks[1].feeds[0].last = none
  tab = open_with(plan)
  expect tab.count(css(".podium")) == 2 and Set.of(tab.texts(css(".podium .who"))).size == 33
}

test "the winner's box doesn't cover the podium's name" {
  var plan = plan_for(:knockout, 4)
  plan.blocks[0].kind = :knockout(false)
  plan.blocks[1].name = "Prispall för small och medium"
  tab = open_with(plan)
  title = tab.bounding_box(css(".podium .title"))
  expect not tab.bounding_boxes(css(".podium .box")).any(it => it.overlaps(title))
}

fn with_second_podium(format: Format, feed: Feed) -> Plan {
  plan = plan_for(format, 16)
  Plan {
    ..plan,
    blocks: plan.blocks + [Block { id: 9, name: "Rest", kind: :podium, feeds: [feed] }],
  }
}

test "a podium for 4th place and below counts from 4" {
  tab = open_with(with_second_podium(:one_cup, Feed { source: :block(2), first: 4 }))
  expect tab.texts(css(".step")) == ["1", "2", "3", "4", "5", "5", "5", "5"]
  expect tab.texts(css(".podium .who"))[3..]
    == [31, 26, 28, 27, 25].map(race => "Loser of race {race}, p. 3")
  expect tab.texts(css(".race-31 .signpost"))[1] == "Loser → 4th place, p. 5 (Rest)"
  for race in 25..=28 {
    expect tab.texts(css(".race-{race} .signpost"))[1] == "Loser → shared 5th place, p. 5 (Rest)"
  }
}

test "beaten quarterfinalists share 5th place on a podium of their own, with no warning" {
  tab = open_with(with_second_podium(:knockout, Feed { source: :block(1), first: 5, last: 8 }))
  expect tab.texts(css(".step")) == ["1", "2", "3", "5", "5", "5", "5"]
  expect tab.texts(css(".podium .who"))[3..]
    == [10, 12, 11, 9].map(race => "Loser of race {race}, p. 1")
  tab.click("Blocks")
  expect tab.count(css(".note")) == 0
}

test "a podium with two feeds counts on from the first" {
  var plan = plan_for(:two_cups, 16)
  plan.blocks[3].feeds = [Feed { source: :block(2), last: 2 }, Feed { source: :block(3), last: 1 }]
  tab = open_with(plan)
  expect tab.texts(css(".step")) == ["1", "2", "3"]
  expect tab.texts(css(".podium .who"))
    == ["Winner of race 39, p. 3", "Loser of race 39, p. 3", "Winner of race 37, p. 4"]
}
