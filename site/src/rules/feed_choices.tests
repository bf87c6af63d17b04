import ../helpers { plan_for, sized_plan }
import ./plan { Plan }

test "a new block is offered the places that are left" {
  day = Schedule(plan_for(:one_cup, 16))
  expect suggest_feed(day, 2, :knockout(false)) == Feed { source: :block(1), first: 3 }
  expect suggest_feed(Schedule(plan.example()), 4, :podium) == Feed { source: :block(3), last: 3 }
  expect suggest_feed(Schedule(Plan { ..plan_for(:league, 9), blocks: [] }), 0, :pools(4))
    == Feed { source: :entrants }
}

expect ranks_for(Schedule(plan.example()), Feed { source: :block(3), last: 9 }) == [1, 2, 3, 5, 9]

test "a feed is offered the places of every class, and a new block those left in the largest" {
  day = Schedule(sized_plan(:one_cup, [:xs, :s, :s, :s, :s, :l, :l, :l, :l, :l]))
  expect ranks_for(day, Feed { source: :entrants }) == [1, 2, 3, 4, 5]
  expect ranks_for(day, Feed { source: :block(1) }) == [1, 2, 3, 4]
  expect suggest_feed(day, 2, :knockout(false)) == Feed { source: :block(1), first: 3 }
  expect suggest_feed(Schedule(sized_plan(:one_cup, [])), 2, :podium) == Feed { source: :block(2) }
}
