// The whole day: each class has a draw of its own, and they run one after another.
import ./classes { Class, may_meet, may_run_before }
import ./draw { Draw }
import ./plan { Plan }
import ./seeding { has_runner }

part proofs/schedule

// A class as it's drawn. With "Race by size" off there's just one, which has no `class`.
pub data Division {
  class: Class?,
  positions: List<Size>,  // Where its dogs are in the day's list of entrants.
  plan: Plan,             // The day's plan, with only those dogs.
  draw: Draw,             // It counts its own dogs, races and pools, from 0.
  races_before: Int,
  pools_before: Int,
}

// A dog or a race, by its division and its position there.
pub data Line { division: Size, at: Size }

// In the code, a `day` is always one of these.
pub type Schedule {
  pub readonly plan: Plan,
  pub readonly divisions: List<Division>,
  pub readonly dogs: List<Line>,   // This is the start list.
  pub readonly races: List<Line>,  // A race's number is its position here, plus one.
}
  // Each class is drawn from the day's blocks, with its own dogs as the only entrants.
  claim every it in @divisions { has_its_dogs(it, @plan) and is_drawn_alone(it) }
  // Every dog is in exactly one class, and the classes run in the order that was chosen.
  claim every dog in @plan.entrants {
    @divisions.count(it => it.class == @plan.by_size.class_of(dog.size)) == 1
  }
  claim every at in 1..@divisions.size {
    may_run_before(@plan.by_size, @divisions[at - 1].class, @divisions[at].class)
  }
  // Race numbers and pool letters go on from where the class before left off.
  claim every at, it in @divisions { follows(it, @divisions[..at]) }
  // Each dog and each race has one line, and a class's lines are together and in its own order.
  claim lists(@dogs, @divisions.map(it => it.positions.size))
  claim lists(@races, @divisions.map(it => it.draw.races.size))
  claim @dogs.size == @plan.entrants.size

// It has all the dogs of its class and no others, in the order of the list.
spec fn has_its_dogs(division: Division, plan: Plan) -> Bool {
  not division.positions.is_empty()
    and division.plan.entrants
      == plan.entrants.filter(it => plan.by_size.class_of(it.size) == division.class)
    and (every n: Size {
      division.positions.has(n)
        == (n < plan.entrants.size
          and plan.by_size.class_of(plan.entrants[n].size) == division.class)
    })
    and (every at in 1..division.positions.size {
      division.positions[at - 1] < division.positions[at]
    })
    and division.plan.entrants.size == division.positions.size
    and (every at, n in division.positions { division.plan.entrants[at] == plan.entrants[n] })
    and division.plan == Plan { ..plan, entrants: division.plan.entrants }
}

spec fn is_drawn_alone(division: Division) -> Bool {
  division.draw.stages.size == division.plan.blocks.size
    and (every at, it in division.draw.stages { it.block == division.plan.blocks[at] })
    and every n: Size {
      has_runner(division.draw.places, :entrant(n)) == (n < division.plan.entrants.size)
    }
}

spec fn follows(division: Division, earlier: [Division]) -> Bool {
  division.races_before == earlier.sum(it => it.draw.races.size)
    and division.pools_before == earlier.sum(it => it.draw.stages.sum(stage => stage.pools.size))
}

// `counts` says how many lines each division has.
pub spec fn lists(lines: [Line], counts: [Size]) -> Bool {
  lines.size == counts.sum()
    and (every n, it in lines {
      it.division < counts.size
        and it.at < counts[it.division]
        and n == counts[..it.division].sum() + it.at
    })
}

// Two dogs are in one draw just if the secretary lets their sizes meet.
// Nothing calls this. It's here to prove a promise in README.md.
pub proof fn sizes_never_mix(day: Schedule, at: Size, one: Size, other: Size) {
  require at < day.divisions.size and day.divisions[at].positions.has(one)
  require other < day.plan.entrants.size
  claim day.divisions[at].positions.has(other)
    == may_meet(day.plan.by_size, day.plan.entrants[one].size, day.plan.entrants[other].size)

  classes.classes_follow_joins(
    day.plan.by_size,
    day.plan.entrants[one].size,
    day.plan.entrants[other].size,
  )
}

// With the switch off, there's one draw of the plan as it stands, whatever the sizes.
// Nothing calls this. It's here to prove a promise in README.md.
pub proof fn off_is_one_draw(day: Schedule) {
  require not day.plan.by_size.is_on and not day.plan.entrants.is_empty()
  claim day.divisions.size == 1 and day.divisions[0].plan == day.plan

  prove every it in day.divisions { it.class is none } by {
    prove it.positions.has(it.positions[0])
  }

  prove day.divisions.count(it => it.class == day.plan.by_size.class_of(day.plan.entrants[0].size))
    == 1
}

pub fn Schedule.new(plan: Plan) -> Schedule {
  claim result.plan == plan

  // Each class gets the pools, pairings, courses, byes and order that its dogs would get alone.
  claim every it in result.divisions { it.draw == Draw(it.positions.size, plan.blocks) }

  var divisions = List<Division>(), races_before = 0, pools_before = 0
  order = plan.by_size.classes_for(plan.entrants.map(it => it.size))
  for at, class in order {
    invariant divisions.map(it => it.class) == order[..at]
    invariant every it in divisions { has_its_dogs(it, plan) and is_drawn_alone(it) }
    invariant every n, it in divisions { follows(it, divisions[..n]) }
    invariant races_before == divisions.sum(it => it.draw.races.size)
    invariant pools_before == divisions.sum(it => it.draw.stages.sum(stage => stage.pools.size))
    invariant divisions.sum(it => it.positions.size) == dogs_in(plan, order[..at])

    division = divide(plan, class, races_before, pools_before)
    races_before += division.draw.races.size
    pools_before += division.draw.stages.sum(it => it.pools.size)
    divisions.push(division)
    proof one_more_class(plan, order, at)
  }

  prove every class: Class? {
    divisions.count(it => it.class == class) == order.count_of(class)
  }

  prove every n, dog in plan.entrants { order.count_of(plan.by_size.class_of(dog.size)) == 1 } by {
    prove plan.entrants.map(it => it.size)[n] == dog.size
  }

  Schedule {
    plan,
    dogs: lines_for(divisions.map(it => it.positions.size)),
    races: lines_for(divisions.map(it => it.draw.races.size)),
    divisions,
  }
}

fn divide(plan: Plan, class: Class?, races_before: Int, pools_before: Int) -> Division {
  proved require any dog in plan.entrants { plan.by_size.class_of(dog.size) == class }
  claim has_its_dogs(result, plan) and is_drawn_alone(result)

  var positions = List<Size>()
  for at, dog in plan.entrants {
    invariant positions.map(n => plan.entrants[n])
      == plan.entrants[..at].filter(it => plan.by_size.class_of(it.size) == class)

    if plan.by_size.class_of(dog.size) == class { positions.push(at) }
  }

  alone = Plan { ..plan, entrants: positions.map(at => plan.entrants[at]) }
  Division {
    class,
    positions,
    draw: Draw(alone.entrants.size, alone.blocks),
    plan: alone,
    races_before,
    pools_before,
  }
}

fn lines_for(counts: [Size]) -> List<Line> {
  claim lists(result, counts)

  var lines = List<Line>()
  for division, count in counts {
    for at in 0..count { lines.push(Line { division, at }) }
  }

  lines
}

// The start list's line for a position in the list of entrants.
pub fn Schedule.line_of(self, position: Size) -> Line {
  @dogs.first_where(it => @position_of(it) == position) else panic("there's no such entrant")
}

pub fn Schedule.position_of(self, dog: Line) -> Size { @divisions[dog.division].positions[dog.at] }

// The heights are changed once after each class that has races, if another race follows.
fn Schedule.minutes_before(self, number: Int) -> Int {
  changes = @divisions[..@races[number - 1].division].count(it => not it.draw.races.is_empty())
  @plan.minutes_per_race * (number - 1) + @plan.by_size.minutes_to_change * changes
}

// When a race is expected to start, such as "10:06", if the day has a starting time.
pub fn Schedule.start_of(self, number: Int) -> Text? {
  start = (try @plan.first_race).plus(1m * @minutes_before(number))
  "{Int(start.hour).zero_pad(2)}:{Int(start.minute).zero_pad(2)}"
}

// How long the day takes, to the end of its last race.
pub fn Schedule.minutes(self) -> Int {
  if @races.is_empty() { 0 } else { @minutes_before(@races.size) + @plan.minutes_per_race }
}
