// Any plan can be drawn, but some are unlikely to be what was meant. These warnings say which, and
// why.
import ./clashes
import ./classes { Class }
import ./draw { Draw }
import ./entrants
import ./plan { Plan }
import ./schedule { Division, Schedule }
import ./stage { Stage }

// These are shown above the list of entrants.
pub fn about_entrants(day: Schedule) -> List<Text> {
  repeats = entrants.repeated(day.plan.entrants).map(name => "“{name}” is listed more than once.")
  repeats + day.divisions.flat_map(odd_class) + busy_handlers(day)
}

// These are shown above the list of blocks.
pub fn about_idle_entrants(day: Schedule) -> List<Text> {
  in_classes(day, it => idle_entrants(it.draw))
}

// These are shown on a block's own card, so they don't name it.
pub fn about_one_block(day: Schedule, at: Size) -> List<Text> {
  in_classes(day, it => slips_in_stage(it.plan, it.draw, at))
}

// All that the Blocks tab warns of, with each block's name before its own.
pub fn about_all_blocks(day: Schedule) -> List<Text> {
  var notes = about_idle_entrants(day)
  for at, block in day.plan.blocks {
    notes.append(about_one_block(day, at).map(note => "{block.title(day.plan.language)}: {note}"))
  }

  notes
}

fn odd_class(division: Division) -> List<Text> {
  class = division.class else return []
  dogs = division.plan.entrants.map(it => it.dog)
  var notes = List<Text>()
  if class == :no_size {
    notes.push("{listed(dogs)} {if dogs.size == 1 { "has" } else { "have" }} no size.")
  }

  if dogs is [only] { notes.push("{only} is alone in class {quoted(class)}.") }
  notes
}

// A handler gets one warning for the whole day.
fn busy_handlers(day: Schedule) -> List<Text> {
  day.divisions.flat_map(clashes.in_division).group_by(it => it.handler.person).map((_, own) => {
    races = "{if own.size == 1 { "race" } else { "races" }} {listed(own.map(it => "{it.number}"))}"
    "{own[0].handler.name} has both dogs in {races}. Move one, or find a stand-in."
  })
}

fn idle_entrants(draw: Draw) -> List<Text> {
  // An entrant who's alone in a block is pointed out there.
  idle = draw.open.count(
    it => it.source == :entrants and not draw.stages.any(stage => stage.seeds.has(it))
  )
  if idle == 0 {
    []
  } else {
    ["{idle.with_noun("entrant feeds", "entrants feed")} no block."]
  }
}

fn slips_in_stage(plan: Plan, draw: Draw, at: Size) -> List<Text> {
  stage = draw.stages[at]
  var notes = taken_places(plan, draw, at)
  if shortage(draw, stage) is some(note) { notes.push(note) }
  if skipped_rank(draw, stage) is some(rank) {
    notes.push("Place {rank} goes no further, though a lower place does.")
  }

  if stage.block.kind is :podium and stage.seeds.size > 1 and stage.step_of(1) == 1 {
    notes.push("Several dogs would share the top step. A knockout before it would settle that.")
  }

  notes
}

fn taken_places(plan: Plan, draw: Draw, at: Size) -> List<Text> {
  draw.stages[..at].filter_map(earlier => {
    taken = earlier.seeds.count(it => it.qualifies_for(draw.stages[at].block))
    if taken == 0 or not earlier.is_printed() { return none }
    some(
      "{taken.with_noun("of these places goes", "of these places go")} to {earlier.block.title(plan.language)} instead, which is higher in the list."
    )
  })
}

fn shortage(draw: Draw, stage: Stage) -> Text? {
  if stage.seeds.is_empty() { return "No dog reaches this block, so it isn't printed." }
  if stage.seeds.size == 1 and stage.block.kind is not :podium {
    return "Only one dog reaches this block, so it isn't printed."
  }

  is_empty =
    stage.block.feeds.any(feed => not draw.places.any(it => feed.covers(it.source, it.rank)))
  if is_empty { "One of its feeds asks for places that no dog has." } else { none }
}

// A knockout's early losers may well go on when its fourth doesn't, so this is only about pools.
fn skipped_rank(draw: Draw, stage: Stage) -> Int? {
  if stage.pools.is_empty() { return none }
  best_left = try stage.places.filter(it => draw.open.has(it)).map(it => it.rank).min()
  is_skipped = stage.places.any(it => it.rank > best_left and not draw.open.has(it))
  if is_skipped { best_left } else { none }
}

// On a day that's raced by size, this gives each note once, with the classes that it's true of.
fn in_classes(day: Schedule, notes_for: fn(Division) -> List<Text>) -> List<Text> {
  if not day.plan.by_size.is_on { return day.divisions.flat_map(notes_for) }

  var found = Map<Text, List<Text>>()
  for division in day.divisions {
    class = division.class else panic("each division has a class while the switch is on")
    for note in notes_for(division) { found.get_or_insert(note, []).push(quoted(class)) }
  }

  found.map((note, names) => {
    which = if names.size == 1 { "class" } else { "each of the classes" }
    "{note} This applies to {which} {listed(names)}."
  })
}

// "No size" needs quotes to be read as a name.
fn quoted(class: Class) -> Text {
  if class == :no_size { "“{class.name(:english)}”" } else { class.name(:english) }
}

// Such as "5" or "1, 3 and 5".
fn listed(names: [Text]) -> Text {
  require not names.is_empty()

  (others, last) = (names[..names.size - 1], names[names.size - 1])
  if others.is_empty() { last } else { "{others.join(", ")} and {last}" }
}
