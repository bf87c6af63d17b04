// What the editor offers for a feed: one to start from, and the places to choose among.
import ./blocks { Feed, Kind, Rank, Source }
import ./schedule { Schedule }

// A likely feed for a block at `position`: the best places above it that go nowhere yet. Only a
// podium is offered a knockout's places before any others. It goes by the largest class, since a
// small one may have places left only because a block is too empty to print.
pub fn suggest_feed(day: Schedule, position: Size, kind: Kind) -> Feed {
  above = day.plan.blocks[..position]
  sources = above.reversed().map(it => Source.block(it.id)) + [Source.entrants]
  largest = day.divisions.max_by(it => it.positions.size) else return Feed { source: sources[0] }
  free = largest.draw.open.filter(it => sources.has(it.source))
  best = free.min_by(it => {
    is_knocked_out = it.runner is :winner(_) | :loser(_)
    (is_knocked_out != (kind is :podium), it.rank)
  }) else return Feed { source: sources[0] }

  feed = Feed { source: best.source, first: best.rank }
  match kind {
    _ if best.source == :entrants or best.rank > 1 => feed
    :podium => Feed { ..feed, last: 3 }
    :pools(_) | :knockout(_) => Feed { ..feed, last: 2 }
  }
}

// The places to offer for a feed: those that its source has in any class, and those that it's set
// to.
pub fn ranks_for(day: Schedule, feed: Feed) -> List<Rank> {
  var ranks = day.divisions.flat_map(
    division => division.draw.places.filter(it => it.source == feed.source).map(it => Rank(it.rank))
  )

  // Blocks can be arranged before there's anyone to put in them.
  if ranks.is_empty() { ranks = List.filled_by(8, at => Rank(at + 1)) }
  ranks.extend([feed.first, feed.last else feed.first])
  ranks.sort()
  ranks.dedup()
  ranks
}
