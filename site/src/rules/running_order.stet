// Puts one class's races in the order in which they're run, which gives them their numbers.
import ./blocks { Block }
import ./bracket
import ./race { Race }

part proofs/running_order

// No race supplies a runner to itself, or to one that comes before it.
pub spec fn is_in_order(races: [Race]) -> Bool {
  every later in 0..races.size {
    every earlier in 0..=later { not races[later].supplies(races[earlier]) }
  }
}

// The claims use this, and the code has `is_saved`, so that one slip can't change both.
spec fn is_ticked(race: Race, blocks: [Block]) -> Bool {
  blocks.get(race.fixture.stage()) is some(block) and block.is_saved_for_last
}

// A class ends with only ticked races, and any ticked race before those supplies another that's
// before them too. So it's only early if an unticked race waits for it, directly or through others.
pub spec fn ticked_are_early_only_if_needed(races: [Race], blocks: [Block]) -> Bool {
  any end in 0..=races.size {
    are_needed(races[..end], blocks) and every race in races[end..] { is_ticked(race, blocks) }
  }
}

spec fn are_needed(races: [Race], blocks: [Block]) -> Bool {
  every race in races {
    if is_ticked(race, blocks) {
      any other in races { race.supplies(other) }
    }
  }
}

// Unless a ticked race supplies an unticked one, all the ticked races come after all the others.
// Nothing calls this. It's here to prove a promise in README.md.
pub proof fn ticked_are_last(races: [Race], blocks: [Block], at: Size, later: Size) {
  require is_in_order(races)
    and ticked_are_early_only_if_needed(races, blocks)
    and at <= later < races.size
    and is_ticked(races[at], blocks)
  require ticked_supply_only_ticked(races, blocks)
  claim is_ticked(races[later], blocks)

  prove every end in at + 1..=races.size { not are_needed(races[..end], blocks) } by {
    is_never_needed(races[..end], blocks, at)
  }
}

spec fn ticked_supply_only_ticked(races: [Race], blocks: [Block]) -> Bool {
  every race in races {
    every other in races {
      if is_ticked(race, blocks) and race.supplies(other) { is_ticked(other, blocks) }
    }
  }
}

// `draft` has one block's races after another's. A ticked race that can't be late is woven in like
// any other, since putting it off would only cost the dogs their rest.
pub fn arrange(draft: [Race], blocks: [Block]) -> List<Race> {
  proved require is_in_order(draft)
  claim is_in_order(result)
  claim is_permutation(result, draft)
  claim ticked_are_early_only_if_needed(result, blocks)

  (early, late) = split(draft, blocks)
  opening = weave(early, none)
  ending = weave(late, opening.last())
  prove are_needed((opening + ending)[..opening.size], blocks)
  prove every race in (opening + ending)[opening.size..] { is_ticked(race, blocks) }
  opening + ending
}

fn is_saved(race: Race, blocks: [Block]) -> Bool { blocks[race.fixture.stage()].is_saved_for_last }

// The late races are those that are saved for last, unless an early one waits for their runners.
fn split(draft: [Race], blocks: [Block]) -> (List<Race>, List<Race>) {
  proved require is_in_order(draft)
  claim is_in_order(result.0 + result.1) and is_permutation(result.0 + result.1, draft)
  claim are_needed(result.0, blocks) and every race in result.1 { is_ticked(race, blocks) }

  var early = List<Race>(), late = List<Race>()
  for race in reverse draft {
    if is_saved(race, blocks) and not early.any(it => race.supplies(it)) {
      late.insert(0, race)
    } else {
      early.insert(0, race)
    }
  }

  (early, late)
}

// Running one block after another would do, but would tire the dogs, so this weaves the pools and
// the brackets together. `previous` is the race before them all.
fn weave(draft: [Race], previous: Race?) -> List<Race> {
  proved require is_in_order(draft)
  claim is_in_order(result)
  claim is_permutation(result, draft)

  // `holdups` says how many of the waiting races each one is waiting for.
  var waiting = draft.list(), order = List<Race>()
  var holdups = List.filled_by(draft.size, at => draft[..at].count(it => it.supplies(draft[at])))
  while not waiting.is_empty() {
    // Both lists stay in order, and no race that's left supplies one that has been numbered.
    invariant is_in_order(order) and is_in_order(waiting)
    invariant every race in waiting {
      every numbered in order { not race.supplies(numbered) }
    }

    invariant is_permutation(order + waiting, draft)
    invariant counts_holdups(holdups, waiting)

    before = if order.is_empty() { previous } else { order.last() }
    next = choose_next(waiting, holdups, before)
    order.push(take_out(edit waiting, edit holdups, next))
  }

  order
}

spec fn counts_holdups(holdups: [Int], waiting: [Race]) -> Bool {
  holdups.size == waiting.size
    and every at, race in waiting { holdups[at] == waiting.count(it => it.supplies(race)) }
}

fn take_out(edit waiting: List<Race>, edit holdups: List<Int>, next: Size) -> Race {
  proved require next < waiting.size and is_in_order(waiting) and counts_holdups(holdups, waiting)
  claim result == (old waiting)[next]
    and waiting == (old waiting)[..next] + (old waiting)[next + 1..]
  claim counts_holdups(holdups, waiting)

  race = waiting.remove(next)
  holdups.remove(next)
  for at in next..waiting.size {
    if race.supplies(waiting[at]) { holdups[at] -= 1 }
  }

  race
}

// The position of the most urgent race that isn't waiting for another. The first never is.
fn choose_next(waiting: [Race], holdups: [Int], previous: Race?) -> Size {
  require not waiting.is_empty()
  proved require is_in_order(waiting) and counts_holdups(holdups, waiting)
  claim result < waiting.size
  claim every ahead in 0..result { not waiting[ahead].supplies(waiting[result]) }

  var best: Size = 0, best_priority = priority(waiting[0], previous)
  for at, race in waiting {
    if holdups[at] > 0 { continue }
    candidate = priority(race, previous)
    if candidate < best_priority {
      best = at
      best_priority = candidate
    }
  }

  best
}

// The lowest goes first, and each field only settles a tie in those before it.
type Priority { is_unrested: Bool, is_knockout: Bool, round: Int, stage: Int, turn: Int }

Priority is Ordered

// Brackets keep in step by how far they are from their finals. The first in the plan is taken to be
// the main one, so its final ends the class, unless running it sooner gives another dog a rest.
fn priority(race: Race, previous: Race?) -> Priority {
  is_unrested = previous is some(last) and last.may_share_a_dog(race)
  match race.fixture {
    :pool(pool, round) => Priority {
      is_unrested,
      is_knockout: false,
      round,
      stage: pool.stage,
      turn: pool.index,
    }
    :knockout(it) => Priority {
      is_unrested,
      is_knockout: true,
      round: -bracket.round_size(it.id),
      stage: -it.stage,
      turn: if it.id == bracket.bronze { -1 } else { bracket.row_of(it.id) },
    }
  }
}
