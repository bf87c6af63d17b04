// How much running the day asks of a dog.
import ./draw { Draw }
import ./race { Runner }
import ./schedule { Schedule }

pub data Runs { fewest: Int, most: Int }

// The fewest and the most races that any dog could have, however the results fall.
pub fn runs_per_dog(day: Schedule) -> Runs { widest(day.divisions.map(it => runs_in(it.draw)), 0) }

fn runs_in(draw: Draw) -> Runs {
  var so_far = Map<Runner, Runs>()
  for race in draw.races {
    match race.fixture {
      :knockout(id) => {
        runs = after(so_far, [race.red, race.blue], 1)
        so_far[:winner(id)] = runs
        so_far[:loser(id)] = runs
      }
      // By a pool's last race, all of its members are known.
      :pool(id, _) => {
        members = draw.stages[id.stage].pools[id.index].map(it => it.runner)
        runs = after(so_far, members, members.size - 1)
        for rank in 1..=members.size { so_far[:placed(id, rank)] = runs }
      }
    }
  }

  finishers =
    draw.open + draw.stages.filter(it => it.block.kind is :podium).flat_map(it => it.seeds)
  after(so_far, finishers.map(it => it.runner), 0)
}

// What one of these runners will have done after `more` races. An entrant has done none so far.
fn after(so_far: Map<Runner, Runs>, runners: [Runner], more: Int) -> Runs {
  widest(runners.map(it => so_far.get(it) else Runs { fewest: 0, most: 0 }), more)
}

fn widest(before: [Runs], more: Int) -> Runs {
  Runs {
    fewest: (before.map(it => it.fewest).min() else 0) + more,
    most: (before.map(it => it.most).max() else 0) + more,
  }
}
