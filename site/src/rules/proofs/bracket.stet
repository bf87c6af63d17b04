// Why the matches form a tree that has each seed once. The claims on a knockout's real races rest
// on this.
part of bracket

pub spec fn runs_in(field: Size, slot: Slot, id: Int) -> Bool {
  1 <= id < field and (match_of(field, id).upper == slot or match_of(field, id).lower == slot)
}

pub spec fn runs_in_one_match(field: Size, slot: Slot) -> Bool {
  (any id in 1..field { runs_in(field, slot, id) }) and every a in 1..field {
    every b in 1..a { not (runs_in(field, slot, a) and runs_in(field, slot, b)) }
  }
}

// Every seed starts in exactly one match, and only on one side of it.
pub proof fn every_seed_starts_once(field: Size, seed: Size) {
  require field >= 2 and seed < field
  claim runs_in_one_match(field, :seed(seed))
  claim every id in 1..field { match_of(field, id).upper != match_of(field, id).lower }

  all_rounds_double(field)
  starts_somewhere(field, seed, max(seed, 1))
}

// A match is one of the two that feed the next.
pub proof fn next_match_is_fed(id: Size) {
  require id >= 2
  claim 1 <= next_match(id) < id and 2 * round_size(next_match(id)) == round_size(id)
  claim id == feeder(next_match(id), next_match(id))
    or id == feeder(next_match(id), favorite(next_match(id)))

  rounds_double(next_match(id), id / 2)
  rounds_double(id / 2, next_match(id))
}

// The two that feed a match feed no other.
pub proof fn feeders_lead_back(id: Size) {
  require id >= 1
  claim every from: Size {
    if from == feeder(id, id) or from == feeder(id, favorite(id)) {
      from >= 2 and next_match(from) == id
    }
  } by {
    rounds_double(from / 2, id)
    rounds_double(id, from / 2)
  }
}

// Following a seed back from any match that it's due to run in leads to the one where it starts.
proof fn starts_somewhere(field: Size, seed: Size, id: Size) {
  require 1 <= id < field and (seed == id or seed == favorite(id))
  decreases field - id
  claim any start in 1..field { runs_in(field, :seed(seed), start) }

  if feeder(id, seed) < field {
    all_rounds_double(field)
    starts_somewhere(field, seed, feeder(id, seed))
  }
}

pub proof fn all_rounds_double(field: Size) {
  claim every a in 0..field {
    every b in 0..field {
      round_size(a) <= round_size(b) or round_size(a) >= 2 * round_size(b)
    }
  } by {
    rounds_double(a, b)
  }
}

proof fn rounds_double(a: Size, b: Size) {
  claim round_size(a) <= round_size(b) or round_size(a) >= 2 * round_size(b)

  if a >= 2 and b >= 2 { rounds_double(a / 2, b / 2) }
}
