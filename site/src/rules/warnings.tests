import unicode
import ../helpers { numbered_dogs, sized_plan, the_six, the_twenty }
import ./blocks { Feed }
import ./formats { Format }
import ./list_reader
import ./race { Runner }
import ./sketches { Sketch, blocks_from }

fn notes(it: Plan) -> List<Text> { about_all_blocks(Schedule(it)) }

expect notes(plan.example()).is_empty() and notes(plan.example().emptied()).is_empty()

test "an overlap and a gap between two cups are both pointed out" {
  var changed = plan.example()
  changed.blocks[1].feeds[0].last = 3
  expect notes(changed)
    == ["Consolation cup: 4 of these places go to Main cup instead, which is higher in the list."]
  changed.blocks[1].feeds[0].last = 1
  expect notes(changed) == ["Pools: Place 2 goes no further, though a lower place does."]
}

test "dogs without a block, and blocks without dogs, are pointed out" {
  var changed = plan.example()
  changed.blocks[0].feeds[0].last = 5
  expect notes(changed) == [
    "9 entrants feed no block.",
    "Consolation cup: Only one dog reaches this block, so it isn't printed.",
  ]
}

test "a block that isn't printed isn't said to take a place" {
  var changed = plan.example()
  changed.blocks[0].feeds[0].last = 1
  changed.blocks[1].feeds[0] = Feed { source: :entrants, first: each(1, 2) }
  expect notes(changed) == [
    "Pools: Only one dog reaches this block, so it isn't printed.",
    "Consolation cup: No dog reaches this block, so it isn't printed.",
  ]
}

test "a league that has outgrown its one pool has no single winner" {
  league = Plan { ..plan.example(), blocks: Format.league.blocks(:english) }
  expect notes(league)
    == ["Podium: Several dogs would share the top step. A knockout before it would settle that."]
}

test "a handler can't run both courses at once" {
  dogs = list_reader.read("Rex, Åsa\nMolly\nSigge\nZorro, åsa")
  cup = Plan { entrants: dogs, blocks: Format.knockout.blocks(:english) }
  expect about_entrants(Schedule(cup))
    == ["Åsa has both dogs in race 1. Move one, or find a stand-in."]
}

test "a handler is the same person, however a name that looks the same was typed" {
  other = each("A\u{30a}sa Ek", "Åsa\u{a0}Ek", "Åsa  Ek")
  dogs = list_reader.read("Rex, Åsa Ek\nRex, {other}")
  cup = Plan { entrants: dogs, blocks: Format.knockout.blocks(:english) }
  expect about_entrants(Schedule(cup)) == [
    "“Rex, Åsa Ek” is listed more than once.",
    "Åsa Ek has both dogs in race 1. Move one, or find a stand-in.",
  ]
}

fn clashes_in(format: Format, listed: Str) -> List<Text> {
  plan = Plan { entrants: list_reader.read(listed), blocks: format.blocks(:english) }
  about_entrants(Schedule(plan))
}

test "one warning names every race in which a handler has both dogs" {
  expect clashes_in(:league, "D1, Åsa\nD2, Åsa\nD3, Åsa\nD4, Bo")
    == ["Åsa has both dogs in races 1, 3 and 5. Move one, or find a stand-in."]
  expect clashes_in(:league, "D1, Åsa\nD2, Åsa\nD3, Cia\nD4, Bo")
    == ["Åsa has both dogs in race 5. Move one, or find a stand-in."]
}

test "whichever of her two dogs wins a semifinal, it meets her third in the final" {
  expect clashes_in(:knockout, "D1, Åsa\nD2, Åsa\nD3, Åsa")
    == ["Åsa has both dogs in races 1 and 2. Move one, or find a stand-in."]
  expect clashes_in(:knockout, "D1, Åsa\nD2, Åsa\nD3, Bo") == []
}

test "two dogs that have a pool to themselves meet again in the cup" {
  expect clashes_in(:two_cups, "D1, Åsa\nD2, Åsa")
    == ["Åsa has both dogs in races 1 and 2. Move one, or find a stand-in."]
}

// Every dog that a runner could turn out to be.
fn candidates(draw: Draw, runner: Runner) -> List<Size> {
  if runner is :entrant(dog) { return [dog] }
  heats = draw.races.filter(it => runner.depends_on(it.fixture))
  Set.of(heats.flat_map(it => [it.red, it.blue])).keys().flat_map(it => candidates(draw, it))
}

type Owner = nobody | anna | bo

test "each handler is told of just the races that can have nobody else's dog" (
  handlers: List<Owner>,
  format: Format,
  sketched: List<Sketch>?,
) {
  var dogs = numbered_dogs(min(handlers.size, 12))
  for at in 0..dogs.size {
    if handlers[at] != :nobody { dogs[at].handler = handlers[at].name }
  }

  chosen = Plan {
    entrants: dogs,
    blocks: sketched.map(it => blocks_from(it.first_items(3))) else format.blocks(:english),
  }

  draw = Draw(dogs.size, chosen.blocks)
  for handler in Owner.all {
    hers = List.filled_by(draw.races.size, at => at + 1).filter(number => {
      heat = draw.races[number - 1]
      (candidates(draw, heat.red) + candidates(draw, heat.blue)).all(
        it => dogs[it].handler == handler.name
      )
    })

    told = about_entrants(Schedule(chosen)).filter(it => it.starts_with(handler.name))
    named = told.map(
      note => unicode.split_where(note, c => not c.is_digit()).filter_map(it => it.to_int())
    )
    expect named == if hers.is_empty() { [] } else { [hers] }
  }

  expect about_entrants(Schedule(chosen)).all(it => it.starts_with("anna") or it.starts_with("bo"))
}

test "a handler with dogs in two classes gets one warning, with the day's numbers" {
  var plan = the_twenty()
  for dog in [1, 2, 12] { plan.entrants[dog - 1].handler = "Åsa" }
  expect about_entrants(Schedule(plan))
    == ["Åsa has both dogs in race 29. Move one, or find a stand-in."]
  plan.entrants[6].handler = "Åsa"
  expect about_entrants(Schedule(plan))
    == ["Åsa has both dogs in races 9 and 29. Move one, or find a stand-in."]
}

test "dogs that have no size, or are alone in their class, are named" {
  expect about_entrants(Schedule(the_six()))
    == ["D1 is alone in class XS.", "D6 has no size.", "D6 is alone in class “No size”."]
  var plan = sized_plan(:league, [none, :xs, none, :s, none])
  plan.by_size.joins = [:xs_s]
  expect about_entrants(Schedule(plan)) == ["D1, D3 and D5 have no size."]
  plan.by_size.is_on = false
  expect about_entrants(Schedule(plan)) == []
}

test "a dog that's listed with two sizes is listed twice" {
  var plan = the_twenty()
  plan.entrants[1].dog = "D1"
  expect about_entrants(Schedule(plan)) == ["“D1” is listed more than once."]
}

test "a warning about the blocks names just the classes that it applies to" {
  expect notes(the_twenty()) == []
  both = "This applies to each of the classes XS and “No size”."
  expect notes(the_six()) == [
    "Pools: Only one dog reaches this block, so it isn't printed. {both}",
    "Podium: No dog reaches this block, so it isn't printed. {both}",
  ]
  var plan = the_twenty()
  plan.blocks[0].feeds[0].last = 8
  expect notes(plan) == ["4 entrants feed no block. This applies to class L."]
}
