// Why the classes' dogs add up to the entrants: no class comes twice.
part of schedule

spec fn dogs_in(day: Plan, order: [Class?]) -> Int {
  day.entrants.count(it => order.has(day.by_size.class_of(it.size)))
}

proof fn one_more_class(day: Plan, order: [Class?], at: Size) {
  require at < order.size and order.count_of(order[at]) == 1
  claim dogs_in(day, order[..at + 1])
    == dogs_in(day, order[..at])
      + day.entrants.count(it => day.by_size.class_of(it.size) == order[at])

  prove not order[..at].has(order[at])
}
