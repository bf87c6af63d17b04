// Round-robin pools: how a field is dealt into pools, and who meets whom in one. A pool's members
// are counted from 0, best seed first.

// Two members who race each other, one on each of the twin courses.
pub data Pairing { red: Int, blue: Int, round: Int }

pub spec fn meetings(races: [Pairing], a: Int, b: Int) -> Int {
  races.count(race => (race.red == a and race.blue == b) or (race.red == b and race.blue == a))
}

pub fn pairings(size: Size) -> List<Pairing> {
  // Every pair meets exactly once.
  claim every b in 0..size {
    every a in 0..b { meetings(result, a, b) == 1 }
  }

  // Nobody races alone, or against someone from outside the pool.
  claim every pairing in result {
    pairing.red != pairing.blue and 0 <= pairing.red < size and 0 <= pairing.blue < size
  }

  var found = List<Pairing>()
  for lower in 0..size {
    for higher in 0..lower {
      invariant every b in 0..size {
        every a in 0..b {
          meetings(found, a, b) == Int(b < lower or (b == lower and a < higher))
        }
      }

      found.push(pair(size, higher, lower))
    }
  }

  found
}

// The courses alternate like the squares of a chessboard, so each member gets both about equally.
fn pair(size: Size, higher: Size, lower: Size) -> Pairing {
  require higher < lower < size

  round = round_of(size, higher, lower)
  if (higher + lower) % 2 == 1 {
    Pairing { red: higher, blue: lower, round }
  } else {
    Pairing { red: lower, blue: higher, round }
  }
}

// This is the circle method. Members whose numbers have the same sum, round the circle, race in the
// same round. In a pool of even size, the last member meets whoever would have sat out. The rounds
// are shifted so that the top two seeds meet last.
fn round_of(size: Size, higher: Size, lower: Size) -> Int {
  require higher < lower < size

  circle = if size % 2 == 1 { size } else { size - 1 }
  sum: Int = if lower == circle { 2 * higher } else { higher + lower }
  (sum - 2).floor_mod(circle)
}

// The pool that a seed is dealt to, among as few as will hold the field. The deal goes back and
// forth, as in A B C C B A, so that the pools are about equally strong.
pub fn dealt_to(seed: Size, field: Size, largest: Size) -> Int {
  require seed < field and largest > 0

  count = field.ceil_div(largest)
  if (seed / count) % 2 == 0 { seed % count } else { count - 1 - seed % count }
}

pub fn deal<T: Copy + Equal>(seeds: [T], largest: Size) -> List<List<T>> {
  require largest > 0

  // Nobody is left out, and nobody is in two pools.
  claim every seed: T {
    result.sum(pool => pool.count_of(seed)) == seeds.count_of(seed)
  }

  // Each pool has its members in the order of their seeding.
  claim every pool in result { keeps_order(pool, seeds, seeds.size) }

  // Nobody is left alone in a pool.
  claim if largest >= 3 and seeds.size >= 2 {
    every pool in result { pool.size >= 2 }
  }

  count = seeds.size.ceil_div(largest)
  var pools = List.filled(count, List<T>())
  for at, seed in seeds {
    invariant every pool in pools { keeps_order(pool, seeds, at) }
    invariant every n, pool in pools { pool.size >= Int(n < at) + Int(2 * count - 1 - n < at) }

    pools[dealt_to(at, seeds.size, largest)].push(seed)
  }

  pools
}

// The members are some of the first `dealt` seeds, in the same order.
spec fn keeps_order<T: Exact>(members: [T], seeds: [T], dealt: Int) -> Bool {
  require dealt <= seeds.size

  every j in 0..members.size {
    any b in 0..dealt {
      identical(members[j], seeds[b]) and every i in 0..j {
        any a in 0..b { identical(members[i], seeds[a]) }
      }
    }
  }
}
