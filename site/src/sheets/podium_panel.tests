import test_tabs { css }
import ../helpers { open_with, plan_for }

with test_tabs

test "each step says which race fills it" {
  tab = open_with(plan_for(:knockout, 6))
  expect tab.texts(css(".step")) == ["1", "2", "3"]
  expect tab.texts(css(".podium .who"))
    == ["Winner of race 6, p. 1", "Loser of race 6, p. 1", "Winner of race 5, p. 1"]
}

test "dogs that went out in the same round share a place" {
  var plan = plan_for(:knockout, 6)
  plan.blocks[0].kind = :knockout(false)
  plan.blocks[1].feeds[0].last = none
  tab = open_with(plan)
  expect tab.texts(css(".step")) == ["1", "2", "3", "3", "5", "5"]
  expect tab.texts(css(".race-3 .signpost"))[1] == "Loser → shared 3rd place, p. 2 (Podium)"
}

test "a podium for everyone runs on to another sheet" {
  var plan = plan_for(:knockout, 33)
  plan.blocks[1].feeds[0].last = none
  tab = open_with(plan)
  expect tab.count(css(".podium")) == 2 and Set.of(tab.texts(css(".podium .who"))).size == 33
}

test "the winner's box doesn't cover the podium's name" {
  var plan = plan_for(:knockout, 4)
  plan.blocks[0].kind = :knockout(false)
  plan.blocks[1].name = "Prispall för small och medium"
  tab = open_with(plan)
  title = tab.bounding_box(css(".podium .title"))
  expect not tab.bounding_boxes(css(".podium .box")).any(it => it.overlaps(title))
}
