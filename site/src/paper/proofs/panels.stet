// Why the panels show an item as often as their rows or their branches have it.
part of panels

proof fn rows_show_once(all: [Panel], runs: [Rows], stages: [Stage], item: Item, row: Size) {
  require all.size == runs.size
  require every at, it in all { shows(stages, it.content, item) == has_row(runs[at], row) }
  claim times_shown(stages, all, item) == runs.count(it => has_row(it, row))
}

proof fn branches_show_once(all: [Panel], parts: [Branch], stages: [Stage], at: Size, item: Item) {
  require at < stages.size and all.size == parts.size
  require every n, it in all { it.content == :bracket(parts[n]) and parts[n].stage == at }
  claim times_shown(stages, all, item)
    == if item is :card(card) and card.stage == at {
      if card.id != bracket.bronze {
        parts.count(it => branches.covers(it, card.id))
      } else if is_in_stage(item, stages[at], at) {
        parts.count(it => it.root == bracket.final)
      } else {
        0
      }
    } else {
      0
    }
}
