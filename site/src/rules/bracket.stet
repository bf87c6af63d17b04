// Knockout brackets. Seeds are counted from 0, best first.
//
// If every race went by the seeding, each seed but the best would lose exactly one. So a match is
// named after that seed, its *underdog*. The final is match 1, the semifinals are 2 and 3, the
// quarterfinals are 4 to 7, and a field of n has just the matches from 1 to n - 1. A bye is what's
// left where a round has no such underdog.

part proofs/bracket

// The race for third place, which takes the one name that no seed needs.
pub const bronze = 0
pub const final = 1

pub type Slot = seed(Int) | winner(Int) | loser(Int)
pub data Match { id: Int, upper: Slot, lower: Slot }

// How many runners a full round has, for the round that a match is in: 2, 4, 8 and so on.
pub fn round_size(id: Size) -> Int {
  claim result >= 2 and result % 2 == 0 and id < result
  claim result <= max(2, 2 * id)

  if id < 2 { 2 } else { 2 * round_size(id / 2) }
}

// The seed that the underdog is due to meet. The best in a round meets the worst.
pub fn favorite(id: Size) -> Size { round_size(id) - 1 - id }

// The match in the round before `id` in which `seed` is due to run. It may turn out to be a bye.
pub fn feeder(id: Size, seed: Size) -> Int { 2 * round_size(id) - 1 - seed }

// The match that the winner of this one goes on to.
pub fn next_match(id: Size) -> Size { max(favorite(id), round_size(id / 2) - 1 - favorite(id)) }

// How far down its round a match is drawn. A favorite's feeder is above an underdog's.
pub fn row_of(id: Size) -> Int {
  if id <= final { return 0 }
  next = next_match(id)
  2 * row_of(next) + Int(next == favorite(id))
}

// Who takes `seed`'s position in a match.
fn slot_for(field: Size, id: Size, seed: Size) -> Slot {
  if feeder(id, seed) < field { :winner(feeder(id, seed)) } else { :seed(seed) }
}

pub fn match_of(field: Size, id: Size) -> Match {
  if id == bronze { return Match { id, upper: :loser(3), lower: :loser(2) } }
  Match { id, upper: slot_for(field, id, favorite(id)), lower: slot_for(field, id, id) }
}

// A race for third place needs two beaten semifinalists.
pub fn has_bronze(field: Size, wants_bronze: Bool) -> Bool { wants_bronze and field >= 4 }

// Who finishes in a position, counted from 0, and their rank. Those who go out in the same round
// share a rank, unless they race for third place.
pub fn finisher(position: Size, with_bronze: Bool) -> (Slot, Int) {
  match position {
    0 => (:winner(final), 1)
    2 if with_bronze => (:winner(bronze), 3)
    3 if with_bronze => (:loser(bronze), 4)
    else => (:loser(position), round_size(position) / 2 + 1)
  }
}
