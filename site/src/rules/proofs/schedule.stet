// Why the classes' dogs add up to the entrants: no class comes twice.
part of schedule

spec fn dogs_in(plan: Plan, order: [Class?]) -> Int {
  plan.entrants.count(it => order.has(plan.by_size.class_of(it.size)))
}

proof fn one_more_class(plan: Plan, order: [Class?], at: Size) {
  require at < order.size and order.count_of(order[at]) == 1
  claim dogs_in(plan, order[..at + 1])
    == dogs_in(plan, order[..at])
      + plan.entrants.count(it => plan.by_size.class_of(it.size) == order[at])

  prove not order[..at].has(order[at])
}
