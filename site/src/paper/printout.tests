import ../helpers { sized_plan, ticked }
import ../rules/blocks { Block }
import ../rules/formats { Format }
import ../rules/plan { Plan }
import ../rules/sizes { DogSize }
import ../rules/sketches { Field, Sketch, blocks_from }
import ../rules/stage { Stage }
import ../rules/workload

fn without_tick(stage: Stage) -> Stage {
  Stage { ..stage, block: Block { ..stage.block, is_saved_for_last: false } }
}

test "ticks change only when races are run, and not the draw, the pages or the day's figures" (
  field: Field,
  is_by_size: Bool,
  format: Format,
  sketched: List<Sketch>?,
  ticks: u8,
) {
  var plan = sized_plan(format, List.filled_by(field, n => some(DogSize.all[n % 3 / 2])))
  plan.by_size.is_on = is_by_size
  if sketched is some(it) { plan.blocks = blocks_from(it) }
  positions = [0, 1, 2, 3, 4, 5].filter(at => (Int(ticks) >> at) & 1 == 1)
  before = Printout(Schedule(Plan { ..plan, blocks: ticked(plan.blocks, []) }))
  after = Printout(Schedule(Plan { ..plan, blocks: ticked(plan.blocks, positions) }))

  expect after.pages == before.pages and after.day.races == before.day.races
  expect after.walls.map(it => it.division.draw.stages.map(without_tick))
    == before.walls.map(it => it.division.draw.stages)
  expect after.day.minutes() == before.day.minutes()
  expect workload.runs_per_dog(after.day) == workload.runs_per_dog(before.day)
}
