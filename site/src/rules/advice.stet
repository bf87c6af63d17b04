// Any plan can be drawn, but some are unlikely to be what was meant. This says which, and why.
import ./blocks { Feed, Kind, Rank, Source }
import ./draw { Draw }
import ./entrants
import ./plan { Plan }
import ./race { Runner }
import ./stage { Stage }

pub fn for_entrants(plan: Plan, day: Draw) -> List<Text> {
  var notes = entrants.repeated(plan.entrants).map(name => "“{name}” is listed more than once.")
  for _, own in clashes(plan, day).group_by(it => it.handler.person) {
    races = race_list(own.map(it => it.number))
    notes.push("{own[0].handler.name} has both dogs in {races}. Move one, or find a stand-in.")
  }

  notes
}

// `person` is the same however the name was typed.
data Handler { person: Text, name: Text }
data Clash { handler: Handler, number: Int }

// The races in which one handler is sure to have both dogs. Whoever comes out of such a race is
// hers too, and so is each place in a pool that has only her dogs.
fn clashes(plan: Plan, day: Draw) -> List<Clash> {
  var handlers = Map<Runner, Handler>(), found = List<Clash>()
  for at, entrant in plan.entrants {
    if entrant.handler.is_empty() { continue }
    handlers[:entrant(at)] = Handler {
      person: entrants.key_of(entrant.handler),
      name: entrant.handler,
    }
  }

  for at, race in day.races {
    handler = handlers.get(race.red) else continue
    if handlers.get(race.blue)?.person != handler.person { continue }
    found.push(Clash { handler, number: at + 1 })
    match race.fixture {
      :knockout(id) => {
        handlers[:winner(id)] = handler
        handlers[:loser(id)] = handler
      }
      :pool(id, _) => {
        members = day.stages[id.stage].pools[id.index]
        if members.all(it => handlers.get(it.runner)?.person == handler.person) {
          for rank in 1..=members.size { handlers[:placed(id, rank)] = handler }
        }
      }
    }
  }

  found
}

// Such as "race 5" or "races 1, 3 and 5".
fn race_list(numbers: [Int]) -> Text {
  require not numbers.is_empty()

  (others, last) = (numbers[..numbers.size - 1].map(it => "{it}"), numbers[numbers.size - 1])
  if others.is_empty() { "race {last}" } else { "races {others.join(", ")} and {last}" }
}

// What's amiss with the blocks as a whole.
pub fn for_day(day: Draw) -> List<Text> {
  // An entrant who's alone in a block is pointed out there.
  idle = day.open.count(
    it => it.source == :entrants and not day.stages.any(stage => stage.seeds.has(it))
  )
  if idle == 0 {
    []
  } else {
    ["{idle.with_noun("entrant feeds", "entrants feed")} no block."]
  }
}

pub fn for_block(plan: Plan, day: Draw, at: Size) -> List<Text> {
  if plan.entrants.is_empty() { return [] }
  stage = day.stages[at]
  var notes = taken_places(plan, day, at)
  if shortage(day, stage) is some(note) { notes.push(note) }
  if skipped_rank(day, stage) is some(rank) {
    notes.push("Place {rank} goes no further, though a lower place does.")
  }

  if stage.block.kind is :podium and stage.seeds.size > 1 and stage.step_of(1) == 1 {
    notes.push("Several dogs would share the top step. A knockout before it would settle that.")
  }

  notes
}

pub fn for_blocks(plan: Plan, day: Draw) -> List<Text> {
  var notes = for_day(day)
  for at, block in plan.blocks {
    notes.append(for_block(plan, day, at).map(note => "{block.title(plan.language)}: {note}"))
  }

  notes
}

fn taken_places(plan: Plan, day: Draw, at: Size) -> List<Text> {
  day.stages[..at].filter_map(earlier => {
    taken = earlier.seeds.count(it => it.qualifies_for(day.stages[at].block))
    if taken == 0 or not earlier.is_printed() { return none }
    some(
      "{taken.with_noun("of these places goes", "of these places go")} to {earlier.block.title(plan.language)} instead, which is higher in the list."
    )
  })
}

fn shortage(day: Draw, stage: Stage) -> Text? {
  if stage.seeds.is_empty() { return "No dog reaches this block, so it isn't printed." }
  if stage.seeds.size == 1 and stage.block.kind is not :podium {
    return "Only one dog reaches this block, so it isn't printed."
  }

  is_empty =
    stage.block.feeds.any(feed => not day.places.any(it => feed.covers(it.source, it.rank)))
  if is_empty { "One of its feeds asks for places that no dog has." } else { none }
}

// A knockout's early losers may well go on when its fourth doesn't, so this is only about pools.
fn skipped_rank(day: Draw, stage: Stage) -> Int? {
  if stage.pools.is_empty() { return none }
  best_left = try stage.places.filter(it => day.open.has(it)).map(it => it.rank).min()
  is_skipped = stage.places.any(it => it.rank > best_left and not day.open.has(it))
  if is_skipped { best_left } else { none }
}

// A likely feed for a block at `position`: the best places above it that go nowhere yet. Only a
// podium is offered a knockout's places before any others.
pub fn suggest_feed(day: Draw, position: Size, kind: Kind) -> Feed {
  above = day.stages[..position]
  sources = above.reversed().map(it => Source.block(it.block.id)) + [Source.entrants]
  free = day.open.filter(it => sources.has(it.source))
  best = free.min_by(it => {
    is_knocked_out = it.runner is :winner(_) | :loser(_)
    (is_knocked_out != (kind is :podium), it.rank)
  }) else return Feed { source: sources[0] }

  feed = Feed { source: best.source, first: best.rank }
  match kind {
    _ if best.source == :entrants or best.rank > 1 => feed
    :podium => Feed { ..feed, last: 3 }
    :pools(_) | :knockout(_) => Feed { ..feed, last: 2 }
  }
}

// The places to offer for a feed: those that its source has, and those that it's set to.
pub fn ranks_for(day: Draw, feed: Feed) -> List<Rank> {
  var ranks = day.places.filter(it => it.source == feed.source).map(it => Rank(it.rank))

  // Blocks can be arranged before there's anyone to put in them.
  if ranks.is_empty() { ranks = List.filled_by(8, at => Rank(at + 1)) }
  ranks.extend([feed.first, feed.last else feed.first])
  ranks.sort()
  ranks.dedup()
  ranks
}
