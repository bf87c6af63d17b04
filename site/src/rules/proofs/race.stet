// Goes between counting races and pointing to the only one.
part of race

pub proof fn starts_once(races: [Race], runner: Runner, only: Size) {
  require only < races.size and races[only].red != races[only].blue
  require every n, it in races { it.has(runner) == (n == only) }
  claim starts(races, runner) == 1
}

pub proof fn match_is_run_once(races: [Race], id: MatchId, only: Size) {
  require has_distinct_matches(races) and only < races.size and races[only].fixture == :knockout(id)
  claim every at, it in races { (it.fixture == :knockout(id)) == (at == only) }
}
