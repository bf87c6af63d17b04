// Finds the races that would need one handler on both courses at once.
import ./entrants
import ./race { Runner }
import ./schedule { Division }

// `person` is the same however the name was typed.
pub data Handler { person: Text, name: Text }
pub data Clash { handler: Handler, number: Int }

// The races in which one handler is sure to have both dogs. Whoever comes out of such a race is
// hers too, and so is each place in a pool that has only her dogs.
pub fn in_division(division: Division) -> List<Clash> {
  draw = division.draw
  var handlers = Map<Runner, Handler>(), found = List<Clash>()
  for at, entrant in division.plan.entrants {
    if entrant.handler.is_empty() { continue }
    handlers[:entrant(at)] = Handler {
      person: entrants.key_of(entrant.handler),
      name: entrant.handler,
    }
  }

  for at, race in draw.races {
    handler = handlers.get(race.red) else continue
    if handlers.get(race.blue)?.person != handler.person { continue }
    found.push(Clash { handler, number: division.races_before + at + 1 })
    match race.fixture {
      :knockout(id) => {
        handlers[:winner(id)] = handler
        handlers[:loser(id)] = handler
      }
      :pool(id, _) => {
        members = draw.stages[id.stage].pools[id.index]
        if members.all(it => handlers.get(it.runner)?.person == handler.person) {
          for rank in 1..=members.size { handlers[:placed(id, rank)] = handler }
        }
      }
    }
  }

  found
}
