// Why a bracket's columns and branches have each of its matches once.
part of branches

// The ids are all the matches that come `back` rounds before `root` and lead to it, once each.
spec fn is_column(ids: [Size], root: Size, back: Int) -> Bool {
  every id: Size {
    ids.count_of(id)
      == Int(id >= 1 and depth(id) == depth(root) + back and leads_to(id, depth(root)) == root)
  }
}

proof fn depth_goes_by_round(a: Size, b: Size) {
  claim (depth(a) <= depth(b)) == (bracket.round_size(a) <= bracket.round_size(b))
  claim (depth(a) <= depth(b)) == (a < bracket.round_size(b))

  if a >= 2 and b >= 2 { depth_goes_by_round(a / 2, b / 2) }
}

proof fn next_is_one_round_on(id: Size) {
  require id >= 2
  claim 1 <= bracket.next_match(id) < id and depth(bracket.next_match(id)) == depth(id) - 1
}

proof fn leads_to_every_round(id: Size, level: Int) {
  require id >= 1 and 0 <= level <= depth(id)
  decreases id
  claim leads_to(id, level) >= 1 and depth(leads_to(id, level)) == level

  if depth(id) > level {
    next_is_one_round_on(id)
    leads_to_every_round(bracket.next_match(id), level)
  }
}

proof fn column_before(round: [Size], earlier: [Size], root: Size, back: Int) {
  require back >= 0 and is_column(round, root, back) and are_feeders(earlier, round)
  claim is_column(earlier, root, back + 1)

  prove every id: Size {
    earlier.count_of(id)
      == Int(id >= 1 and depth(id) == depth(root) + back + 1 and leads_to(id, depth(root)) == root)
  } by {
    if id >= 2 { next_is_one_round_on(id) }
  }
}

// A match in the early rounds leads to just one of the parts' roots.
proof fn parts_cover_once(parts: [Branch], roots: [Size], level: Int, id: Size) {
  require level >= 1 and is_column(roots, bracket.final, level) and parts.size == roots.size
  require every at, it in parts { it.root == roots[at] and it.rounds == rounds_per_sheet }
  claim parts.count(it => covers(it, id)) == Int(level <= depth(id) < level + rounds_per_sheet)

  prove every root in roots { roots.count_of(root) > 0 and depth(root) == level }

  if level <= depth(id) < level + rounds_per_sheet {
    root = leads_to(id, level)
    leads_to_every_round(root, 0)
    count_in_step(parts, it => covers(it, id), roots, it => it == root)
  }
}

proof fn count_in_step<A: Exact, B: Exact>(a: [A], f: fn(A) -> Bool, b: [B], g: fn(B) -> Bool) {
  require a.size == b.size and every at in 0..a.size { f(a[at]) == g(b[at]) }
  claim a.count(f) == b.count(g)
}
