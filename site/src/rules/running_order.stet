// Puts the day's races in the order in which they're run, which gives them their numbers.
import ./blocks { Block }
import ./bracket
import ./race { Race }

// No race supplies a runner to itself, or to one that comes before it.
pub spec fn is_in_order(races: [Race]) -> Bool {
  every later in 0..races.size {
    every earlier in 0..=later { not races[later].supplies(races[earlier]) }
  }
}

// `draft` has one block's races after another's.
pub fn arrange(draft: [Race], blocks: [Block]) -> List<Race> {
  proved require is_in_order(draft)
  claim is_in_order(result)
  claim is_permutation(result, draft)

  (early, late) = split(draft, blocks)
  opening = weave(early, none, blocks)
  opening + weave(late, opening.last(), blocks)
}

fn is_saved(race: Race, blocks: [Block]) -> Bool { blocks[race.fixture.stage()].is_saved_for_last }

// The late races are those that are saved for last, unless an early one waits for their runners.
fn split(draft: [Race], blocks: [Block]) -> (List<Race>, List<Race>) {
  var early = List<Race>(), late = List<Race>()
  for race in reverse draft {
    if is_saved(race, blocks) and not early.any(it => race.supplies(it)) {
      late.insert(0, race)
    } else {
      early.insert(0, race)
    }
  }

  (early, late)
}

// Running one block after another would do, but would tire the dogs, so this weaves the pools and
// the brackets together. `previous` is the race before them all.
fn weave(draft: [Race], previous: Race?, blocks: [Block]) -> List<Race> {
  proved require is_in_order(draft)
  claim is_in_order(result)
  claim is_permutation(result, draft)

  // `holdups` says how many of the waiting races each one is waiting for.
  var waiting = draft.list(), order = List<Race>()
  var holdups = List.filled_by(draft.size, at => draft[..at].count(it => it.supplies(draft[at])))
  while not waiting.is_empty() {
    invariant is_in_order(order) and is_in_order(waiting)
    invariant every race in waiting {
      every numbered in order { not race.supplies(numbered) }
    }

    invariant is_permutation(order + waiting, draft)
    invariant counts_holdups(holdups, waiting)

    before = if order.is_empty() { previous } else { order.last() }
    next = choose_next(waiting, holdups, before, blocks)
    order.push(take_out(edit waiting, edit holdups, next))
  }

  order
}

spec fn counts_holdups(holdups: [Int], waiting: [Race]) -> Bool {
  holdups.size == waiting.size
    and every at, race in waiting { holdups[at] == waiting.count(it => it.supplies(race)) }
}

fn take_out(edit waiting: List<Race>, edit holdups: List<Int>, next: Size) -> Race {
  race = waiting.remove(next)
  holdups.remove(next)
  for at in next..waiting.size {
    if race.supplies(waiting[at]) { holdups[at] -= 1 }
  }

  race
}

// The position of the most urgent race that isn't waiting for another. The first never is.
fn choose_next(waiting: [Race], holdups: [Int], previous: Race?, blocks: [Block]) -> Size {
  require not waiting.is_empty()
  proved require is_in_order(waiting) and counts_holdups(holdups, waiting)
  claim result < waiting.size
  claim every ahead in 0..result { not waiting[ahead].supplies(waiting[result]) }

  var best: Size = 0, best_priority = priority(waiting[0], previous, blocks)
  for at, race in waiting {
    if holdups[at] > 0 { continue }
    candidate = priority(race, previous, blocks)
    if candidate < best_priority {
      best = at
      best_priority = candidate
    }
  }

  best
}

// The lowest goes first, and each field only settles a tie in those before it.
type Priority {
  is_put_off: Bool,
  is_unrested: Bool,
  is_knockout: Bool,
  round: Int,
  stage: Int,
  turn: Int,
}

Priority is Ordered

// Brackets keep in step by how far they are from their finals. The first in the plan is taken to be
// the main one, so its final ends the day, unless running it sooner gives another dog a rest.
fn priority(race: Race, previous: Race?, blocks: [Block]) -> Priority {
  is_put_off = is_saved(race, blocks)
  is_unrested = previous is some(last) and last.may_share_a_dog(race)
  match race.fixture {
    :pool(pool, round) => Priority {
      is_put_off,
      is_unrested,
      is_knockout: false,
      round,
      stage: pool.stage,
      turn: pool.index,
    }
    :knockout(it) => Priority {
      is_put_off,
      is_unrested,
      is_knockout: true,
      round: -bracket.round_size(it.id),
      stage: -it.stage,
      turn: if it.id == bracket.bronze { -1 } else { bracket.row_of(it.id) },
    }
  }
}
