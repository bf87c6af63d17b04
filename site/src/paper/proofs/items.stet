// Why each race has somewhere to write its result.
part of items

pub proof fn races_are_drawn(draw: Draw) {
  claim every race in draw.races { is_drawn(item_for(race.fixture), draw.stages) } by {
    if draw.stages.find_where(it => it.races.has(race)) is some(at) {
      prove is_in_stage(item_for(race.fixture), draw.stages[at], at)
    }
  }
}
