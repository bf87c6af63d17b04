// A bracket as a tree: the matches in each of its rounds, and how a large one is split into
// branches that fit on a sheet.
import ../rules/bracket
import ../rules/stage { Stage }

part proofs/branches

const rounds_per_sheet = 4

// The match `root` and the rounds that lead to it. In a bracket that's too large for one sheet, the
// early rounds have a `part` each, counted from 1, and the last rounds have none.
pub data Branch { stage: Size, root: Size, rounds: Size, part: Int? = none, parts: Int = 0 }
  where root >= 1 and rounds >= 1

// How many rounds a match comes before the final.
spec fn depth(id: Size) -> Int {
  claim 0 <= result <= id

  if id < 2 { 0 } else { 1 + depth(id / 2) }
}

// The match that the winner of this one would reach, `level` rounds before the final.
spec fn leads_to(id: Size, level: Int) -> Size {
  decreases id

  if id < 2 or depth(id) <= level { return id }
  proof bracket.next_match_is_fed(id)
  leads_to(bracket.next_match(id), level)
}

// Whether a match, or the bye in its place, is in one of a branch's rounds and leads to its root.
pub spec fn covers(branch: Branch, id: Size) -> Bool {
  id >= 1
    and 0 <= depth(id) - depth(branch.root) < branch.rounds
    and leads_to(id, depth(branch.root)) == branch.root
}

pub fn split(stage: Size, field: Size) -> List<Branch> {
  proved require field >= 2

  // Each match and each bye is in exactly one branch, and just one branch ends in the final.
  claim every id: Size {
    result.count(it => covers(it, id)) == Int(1 <= id < bracket.round_size(field - 1))
  }

  claim result.count(it => it.root == bracket.final) == 1
  claim every it in result { it.stage == stage }

  rounds = count_rounds(field)
  prove every id: Size { (depth(id) < rounds) == (id < bracket.round_size(field - 1)) } by {
    depth_goes_by_round(id, field - 1)
  }

  prove every id: Size {
    if id >= 1 { leads_to(id, 0) == bracket.final }
  } by {
    leads_to_every_round(id, 0)
  }

  if rounds <= rounds_per_sheet { return [Branch { stage, root: bracket.final, rounds }] }

  last = Branch { stage, root: bracket.final, rounds: rounds - rounds_per_sheet }
  roots = feeders(last.columns()[0])
  proof column_before(last.columns()[0], roots, bracket.final, last.rounds - 1)
  prove every root in roots { depth(root) == last.rounds }
  var all = List.filled_by(roots.size, at => Branch {
    stage,
    root: roots[at],
    rounds: rounds_per_sheet,
    part: at + 1,
    parts: roots.size,
  })

  prove every id: Size {
    all.count(it => covers(it, id)) == Int(last.rounds <= depth(id) < rounds)
  } by {
    parts_cover_once(all, roots, last.rounds, id)
  }

  all.push(Branch { ..last, parts: roots.size })
  all
}

fn count_rounds(field: Size) -> Size {
  claim result == if field <= 1 { 0 } else { depth(field - 1) + 1 }

  if field <= 1 { 0 } else { 1 + count_rounds(field.ceil_div(2)) }
}

spec fn are_feeders(earlier: [Size], round: [Size]) -> Bool {
  every id: Size {
    earlier.count_of(id) == if id < 2 { 0 } else { round.count_of(bracket.next_match(id)) }
  }
}

fn feeders(round: [Size]) -> List<Size> {
  proved require every id in round { id >= 1 }
  claim are_feeders(result, round)

  var earlier = List<Size>()
  for at, id in round {
    invariant are_feeders(earlier, round[..at])

    (upper, lower) = (Size(bracket.feeder(id, bracket.favorite(id))), Size(bracket.feeder(id, id)))
    proof bracket.feeders_lead_back(id)
    prove every from: Size {
      (from >= 2 and bracket.next_match(from) == id) == (from == upper or from == lower)
    } by {
      if from >= 2 { bracket.next_match_is_fed(from) }
    }

    earlier.extend([upper, lower])
  }

  earlier
}

// The matches and byes in each round, from left to right and from top to bottom.
pub fn Branch.columns(self) -> List<List<Size>> {
  claim every id: Size { result.sum(it => it.count_of(id)) == Int(covers(self, id)) }
  claim result.size == @rounds and is_column(result[0], @root, @rounds - 1)

  var columns: List<List<Size>> = [[@root]]
  while columns.size < @rounds {
    invariant every id: Size {
      columns.sum(it => it.count_of(id)) == Int(covers(Branch { ..self, rounds: columns.size }, id))
    }

    earlier = feeders(columns[0])
    proof column_before(columns[0], earlier, @root, columns.size - 1)
    columns.insert(0, earlier)
  }

  columns
}

pub fn Branch.has_bronze(self, stage: Stage) -> Bool {
  @root == bracket.final
    and stage.block.kind is :knockout(is_wanted)
    and bracket.has_bronze(stage.seeds.size, is_wanted)
}
