// Why a runner is counted once at most, among places that have distinct runners.
part of seeding

pub proof fn runners_count_once(places: [Place]) {
  require places.all_distinct(it => it.runner)
  claim every runner: Runner {
    places.count(it => it.runner == runner) == Int(has_runner(places, runner))
  }
}
