// Any plan can be drawn, but some are unlikely to be what was meant. This says which, and why.
import ./blocks { Feed, Kind, Rank, Source }
import ./classes { Class }
import ./draw { Draw }
import ./entrants
import ./plan { Plan }
import ./race { Runner }
import ./schedule { Division, Schedule }
import ./stage { Stage }

pub fn for_entrants(day: Schedule) -> List<Text> {
  var notes = entrants.repeated(day.plan.entrants).map(name => "“{name}” is listed more than once.")
  notes.append(day.divisions.flat_map(for_class))
  for _, own in day.divisions.flat_map(clashes).group_by(it => it.handler.person) {
    races = "{if own.size == 1 { "race" } else { "races" }} {listed(own.map(it => "{it.number}"))}"
    notes.push("{own[0].handler.name} has both dogs in {races}. Move one, or find a stand-in.")
  }

  notes
}

fn for_class(division: Division) -> List<Text> {
  class = division.class else return []
  dogs = division.plan.entrants.map(it => it.dog)
  var notes = List<Text>()
  if class == :no_size {
    notes.push("{listed(dogs)} {if dogs.size == 1 { "has" } else { "have" }} no size.")
  }

  if dogs is [only] { notes.push("{only} is alone in class {quoted(class)}.") }
  notes
}

// "No size" needs quotes to be read as a name.
fn quoted(class: Class) -> Text {
  if class == :no_size { "“{class.name(:english)}”" } else { class.name(:english) }
}

// `person` is the same however the name was typed.
data Handler { person: Text, name: Text }
data Clash { handler: Handler, number: Int }

// The races in which one handler is sure to have both dogs. Whoever comes out of such a race is
// hers too, and so is each place in a pool that has only her dogs.
fn clashes(division: Division) -> List<Clash> {
  draw = division.draw
  var handlers = Map<Runner, Handler>(), found = List<Clash>()
  for at, entrant in division.plan.entrants {
    if entrant.handler.is_empty() { continue }
    handlers[:entrant(at)] = Handler {
      person: entrants.key_of(entrant.handler),
      name: entrant.handler,
    }
  }

  for at, race in draw.races {
    handler = handlers.get(race.red) else continue
    if handlers.get(race.blue)?.person != handler.person { continue }
    found.push(Clash { handler, number: division.races_before + at + 1 })
    match race.fixture {
      :knockout(id) => {
        handlers[:winner(id)] = handler
        handlers[:loser(id)] = handler
      }
      :pool(id, _) => {
        members = draw.stages[id.stage].pools[id.index]
        if members.all(it => handlers.get(it.runner)?.person == handler.person) {
          for rank in 1..=members.size { handlers[:placed(id, rank)] = handler }
        }
      }
    }
  }

  found
}

// Such as "5" or "1, 3 and 5".
fn listed(names: [Text]) -> Text {
  require not names.is_empty()

  (others, last) = (names[..names.size - 1], names[names.size - 1])
  if others.is_empty() { last } else { "{others.join(", ")} and {last}" }
}

// Gives each note once, with the classes that it's true of.
fn in_classes(day: Schedule, notes_for: fn(Division) -> List<Text>) -> List<Text> {
  var found = Map<Text, List<Text>>()
  for division in day.divisions {
    // A day that doesn't race by size has only this division.
    class = division.class else return notes_for(division)
    for note in notes_for(division) { found.get_or_insert(note, []).push(quoted(class)) }
  }

  found.map((note, names) => {
    which = if names.size == 1 { "class" } else { "each of the classes" }
    "{note} This applies to {which} {listed(names)}."
  })
}

// What's amiss with the blocks as a whole.
pub fn for_day(day: Schedule) -> List<Text> { in_classes(day, it => idle_entrants(it.draw)) }

fn idle_entrants(draw: Draw) -> List<Text> {
  // An entrant who's alone in a block is pointed out there.
  idle = draw.open.count(
    it => it.source == :entrants and not draw.stages.any(stage => stage.seeds.has(it))
  )
  if idle == 0 {
    []
  } else {
    ["{idle.with_noun("entrant feeds", "entrants feed")} no block."]
  }
}

pub fn for_block(day: Schedule, at: Size) -> List<Text> {
  in_classes(day, it => for_stage(it.plan, it.draw, at))
}

fn for_stage(plan: Plan, draw: Draw, at: Size) -> List<Text> {
  stage = draw.stages[at]
  var notes = taken_places(plan, draw, at)
  if shortage(draw, stage) is some(note) { notes.push(note) }
  if skipped_rank(draw, stage) is some(rank) {
    notes.push("Place {rank} goes no further, though a lower place does.")
  }

  if stage.block.kind is :podium and stage.seeds.size > 1 and stage.step_of(1) == 1 {
    notes.push("Several dogs would share the top step. A knockout before it would settle that.")
  }

  notes
}

pub fn for_blocks(day: Schedule) -> List<Text> {
  var notes = for_day(day)
  for at, block in day.plan.blocks {
    notes.append(for_block(day, at).map(note => "{block.title(day.plan.language)}: {note}"))
  }

  notes
}

fn taken_places(plan: Plan, draw: Draw, at: Size) -> List<Text> {
  draw.stages[..at].filter_map(earlier => {
    taken = earlier.seeds.count(it => it.qualifies_for(draw.stages[at].block))
    if taken == 0 or not earlier.is_printed() { return none }
    some(
      "{taken.with_noun("of these places goes", "of these places go")} to {earlier.block.title(plan.language)} instead, which is higher in the list."
    )
  })
}

fn shortage(draw: Draw, stage: Stage) -> Text? {
  if stage.seeds.is_empty() { return "No dog reaches this block, so it isn't printed." }
  if stage.seeds.size == 1 and stage.block.kind is not :podium {
    return "Only one dog reaches this block, so it isn't printed."
  }

  is_empty =
    stage.block.feeds.any(feed => not draw.places.any(it => feed.covers(it.source, it.rank)))
  if is_empty { "One of its feeds asks for places that no dog has." } else { none }
}

// A knockout's early losers may well go on when its fourth doesn't, so this is only about pools.
fn skipped_rank(draw: Draw, stage: Stage) -> Int? {
  if stage.pools.is_empty() { return none }
  best_left = try stage.places.filter(it => draw.open.has(it)).map(it => it.rank).min()
  is_skipped = stage.places.any(it => it.rank > best_left and not draw.open.has(it))
  if is_skipped { best_left } else { none }
}

// A likely feed for a block at `position`: the best places above it that go nowhere yet. Only a
// podium is offered a knockout's places before any others. It goes by the largest class, since a
// small one may have places left only because a block is too empty to print.
pub fn suggest_feed(day: Schedule, position: Size, kind: Kind) -> Feed {
  above = day.plan.blocks[..position]
  sources = above.reversed().map(it => Source.block(it.id)) + [Source.entrants]
  largest = day.divisions.max_by(it => it.positions.size) else return Feed { source: sources[0] }
  free = largest.draw.open.filter(it => sources.has(it.source))
  best = free.min_by(it => {
    is_knocked_out = it.runner is :winner(_) | :loser(_)
    (is_knocked_out != (kind is :podium), it.rank)
  }) else return Feed { source: sources[0] }

  feed = Feed { source: best.source, first: best.rank }
  match kind {
    _ if best.source == :entrants or best.rank > 1 => feed
    :podium => Feed { ..feed, last: 3 }
    :pools(_) | :knockout(_) => Feed { ..feed, last: 2 }
  }
}

// The places to offer for a feed: those that its source has in any class, and those that it's set
// to.
pub fn ranks_for(day: Schedule, feed: Feed) -> List<Rank> {
  var ranks = day.divisions.flat_map(
    division => division.draw.places.filter(it => it.source == feed.source).map(it => Rank(it.rank))
  )

  // Blocks can be arranged before there's anyone to put in them.
  if ranks.is_empty() { ranks = List.filled_by(8, at => Rank(at + 1)) }
  ranks.extend([feed.first, feed.last else feed.first])
  ranks.sort()
  ranks.dedup()
  ranks
}
