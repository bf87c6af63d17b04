import ../helpers { block }

const pools = block(1, :pools(4), :entrants, name: "Pools")
const podium = block(5, :podium, :block(1), name: "Podium")

expect is_connected([]) and is_connected([pools, podium])
expect not is_connected([podium, pools]) and not is_connected([pools, pools])

test "a feed covers its range in its own source" {
  feed = Feed { source: :block(1), first: 2, last: 3 }
  expect [1, 2, 3, 4].filter(rank => feed.covers(:block(1), rank)) == [2, 3]
  expect not feed.covers(:entrants, 2)
  expect Feed { ..feed, last: none }.covers(:block(1), 99)
}

expect unused_id([]) == 1 and unused_id([pools, podium]) == 6
expect position_for([pools, podium], :knockout(true)) == 1
expect position_for([pools, podium], :podium) == 2 and position_for([], :pools(4)) == 0
expect without([pools, podium], 1) == [Block { ..podium, feeds: [] }]
