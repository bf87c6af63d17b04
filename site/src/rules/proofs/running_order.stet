// Why no ticked race is early, if ticked races supply only each other.
part of running_order

// Each such race would supply a later one that's ticked too, and the races run out.
proof fn is_never_needed(races: [Race], blocks: [Block], at: Size) {
  require is_in_order(races) and ticked_supply_only_ticked(races, blocks)
  require at < races.size and is_ticked(races[at], blocks)
  claim not are_needed(races, blocks)
  decreases races.size - at

  prove every next in at + 1..races.size {
    if races[at].supplies(races[next]) { not are_needed(races, blocks) }
  } by {
    if races[at].supplies(races[next]) { is_never_needed(races, blocks, next) }
  }
}
