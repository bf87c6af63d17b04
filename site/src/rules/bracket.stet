// Knockout brackets. Seeds are counted from 0, best first.
//
// If every race went by the seeding, each seed but the best would lose exactly one. So a match is
// named after that seed, its *underdog*. The final is match 1, the semifinals are 2 and 3, the
// quarterfinals are 4 to 7, and a field of n has just the matches from 1 to n - 1. A bye is what's
// left where a round has no such underdog.

// The race for third place, which takes the one name that no seed needs.
pub const bronze = 0
pub const final = 1

pub type Slot = seed(Int) | winner(Int) | loser(Int)
pub data Match { id: Int, upper: Slot, lower: Slot }

// How many runners a full round has, for the round that a match is in: 2, 4, 8 and so on.
pub fn round_size(id: Size) -> Int {
  claim result >= 2 and result % 2 == 0 and id < result
  claim result <= max(2, 2 * id)

  if id < 2 { 2 } else { 2 * round_size(id / 2) }
}

// The seed that the underdog is due to meet. The best in a round meets the worst.
pub fn favorite(id: Size) -> Size { round_size(id) - 1 - id }

// The match in the round before `id` in which `seed` is due to run. It may turn out to be a bye.
pub fn feeder(id: Size, seed: Size) -> Int { 2 * round_size(id) - 1 - seed }

// The match that the winner of this one goes on to.
pub fn next_match(id: Size) -> Size { max(favorite(id), round_size(id / 2) - 1 - favorite(id)) }

// How far down its round a match is drawn. A favorite's feeder is above an underdog's.
pub fn row_of(id: Size) -> Int {
  if id <= final { return 0 }
  next = next_match(id)
  2 * row_of(next) + Int(next == favorite(id))
}

// Who takes `seed`'s position in a match.
fn slot_for(field: Size, id: Size, seed: Size) -> Slot {
  if feeder(id, seed) < field { :winner(feeder(id, seed)) } else { :seed(seed) }
}

pub fn match_of(field: Size, id: Size) -> Match {
  if id == bronze { return Match { id, upper: :loser(3), lower: :loser(2) } }
  Match { id, upper: slot_for(field, id, favorite(id)), lower: slot_for(field, id, id) }
}

// A race for third place needs two beaten semifinalists.
pub fn has_bronze(field: Size, wants_bronze: Bool) -> Bool { wants_bronze and field >= 4 }

// Who finishes in a position, counted from 0, and their rank. Those who go out in the same round
// share a rank, unless they race for third place.
pub fn finisher(position: Size, with_bronze: Bool) -> (Slot, Int) {
  match position {
    0 => (:winner(final), 1)
    2 if with_bronze => (:winner(bronze), 3)
    3 if with_bronze => (:loser(bronze), 4)
    else => (:loser(position), round_size(position) / 2 + 1)
  }
}

pub spec fn runs_in(field: Size, slot: Slot, id: Int) -> Bool {
  1 <= id < field and (match_of(field, id).upper == slot or match_of(field, id).lower == slot)
}

pub spec fn runs_in_one_match(field: Size, slot: Slot) -> Bool {
  (any id in 1..field { runs_in(field, slot, id) }) and every a in 1..field {
    every b in 1..a { not (runs_in(field, slot, a) and runs_in(field, slot, b)) }
  }
}

// Every seed starts in exactly one match, and only on one side of it.
pub proof fn every_seed_starts_once(field: Size, seed: Size) {
  require field >= 2 and seed < field
  claim runs_in_one_match(field, :seed(seed))
  claim every id in 1..field { match_of(field, id).upper != match_of(field, id).lower }

  all_rounds_double(field)
  starts_somewhere(field, seed, max(seed, 1))
}

// The winner of every match but the final goes on to exactly one match.
pub proof fn every_winner_goes_on_once(field: Size, won: Size) {
  require 2 <= won < field
  claim runs_in_one_match(field, :winner(won))

  all_rounds_double(field)
  prove runs_in(field, :winner(won), next_match(won))
}

// Byes go to the highest seeds. Nobody starts in an earlier round than a lower seed does, and
// nobody skips more than the first round.
pub proof fn byes_go_to_the_highest_seeds(
  field: Size,
  higher: Size,
  lower: Size,
  a: Size,
  b: Size,
) {
  require higher < lower and runs_in(field, :seed(higher), a) and runs_in(field, :seed(lower), b)
  claim round_size(a) <= round_size(b)
  claim 2 * round_size(a) >= round_size(field - 1)

  all_rounds_double(field)
}

// A match is one of the two that feed the next.
pub proof fn next_match_is_fed(id: Size) {
  require id >= 2
  claim 1 <= next_match(id) < id and 2 * round_size(next_match(id)) == round_size(id)
  claim id == feeder(next_match(id), next_match(id))
    or id == feeder(next_match(id), favorite(next_match(id)))

  rounds_double(next_match(id), id / 2)
  rounds_double(id / 2, next_match(id))
}

// The two that feed a match feed no other.
pub proof fn feeders_lead_back(id: Size) {
  require id >= 1
  claim every from: Size {
    if from == feeder(id, id) or from == feeder(id, favorite(id)) {
      from >= 2 and next_match(from) == id
    }
  } by {
    rounds_double(from / 2, id)
    rounds_double(id, from / 2)
  }
}

// Following a seed back from any match that it's due to run in leads to the one where it starts.
proof fn starts_somewhere(field: Size, seed: Size, id: Size) {
  require 1 <= id < field and (seed == id or seed == favorite(id))
  decreases field - id
  claim any start in 1..field { runs_in(field, :seed(seed), start) }

  if feeder(id, seed) < field {
    all_rounds_double(field)
    starts_somewhere(field, seed, feeder(id, seed))
  }
}

pub proof fn all_rounds_double(field: Size) {
  claim every a in 0..field {
    every b in 0..field {
      round_size(a) <= round_size(b) or round_size(a) >= 2 * round_size(b)
    }
  } by {
    rounds_double(a, b)
  }
}

proof fn rounds_double(a: Size, b: Size) {
  claim round_size(a) <= round_size(b) or round_size(a) >= 2 * round_size(b)

  if a >= 2 and b >= 2 { rounds_double(a / 2, b / 2) }
}
