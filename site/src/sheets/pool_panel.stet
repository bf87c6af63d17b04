// A pool: a cross table with a box for each dog's time in each race, and the standings beside it.
import ../paper/fitting
import ../paper/measures { body_width, heading_height, pool_header_height }
import ../paper/references { Spot }
import ../paper/wall { Wall }
import ../rules/race { PoolId, Runner }
import ../rules/seeding { Place }
import ../rules/words
import ./marks { Course, CourseTab, Heading, Label, RunnerBox, Signpost }

const table_width = 194.0
const wins_width = 14.0
const standings_width = 77.0
const header_height = F64(pool_header_height)
const header_size = 3.2
const header_padding = 2.0

pub view PoolPanel(wall: Wall, id: PoolId, page: Int, height: F64) {
  members = wall.stage(id.stage).pools[id.index]
  spot = Spot { page, stage: id.stage }
  row = (height - header_height) / F64(members.size)

  <g class="pool tone-{marks.tone(wall, id.stage)}">
    <Heading
      title={words.capitalized(wall.pool_name(id))}
      summary={summary(wall, id)}
      summary_cut={:end}
      hint={wall.say(:pool_hint)}
    />
    <g transform="translate(0 {heading_height})">
      <CrossTable wall={wall} members={members} spot={spot} row={row}/>
    </g>
    <g transform="translate({body_width - standings_width} {heading_height})">
      <ColumnHeader text={wall.say(:standings)} x={0.0} width={standings_width}/>
      for rank in 1..=members.size {
        <g class="standing" transform="translate(0 {header_height + F64(rank - 1) * row})">
          <Standing wall={wall} id={id} rank={rank} spot={spot} row={row}/>
        </g>
      }
    </g>
  </g>
}

fn summary(wall: Wall, id: PoolId) -> Text {
  stage = wall.stage(id.stage)
  language = wall.language()
  dogs = language.count(stage.pools[id.index].size, :dog, :dogs)
  races = stage.races.count(race => race.fixture is :pool(it, _) and it == id)
  "{dogs} · {language.count(races, :race, :races)} · {wall.block_name(id.stage)}"
}

view CrossTable(wall: Wall, members: [Place], spot: Spot, row: F64) {
  name_width = if members.size <= 6 { 60.0 } else { 48.0 }
  cell = (table_width - name_width - wins_width) / F64(members.size)

  <ColumnHeader text={wall.say(:dog_and_handler)} x={0.0} width={name_width}/>
  for at, name in column_names(wall, members, cell) key at {
    <ColumnHeader text={name} x={name_width + F64(at) * cell} width={cell}/>
  }
  <ColumnHeader text={wall.say(:wins)} x={table_width - wins_width} width={wins_width}/>
  for line, member in members key line {
    <g class="member" transform="translate(0 {header_height + F64(line) * row})">
      <rect class="box" width={name_width} height={row}/>
      <Label
        text="{line + 1}"
        x={3.6}
        y={row / 2.0 + 1.1}
        size={3.0}
        width={6.0}
        look="bold solid centered"
      />
      <RunnerBox
        wall={wall}
        runner={member.runner}
        spot={spot}
        x={7.5}
        width={name_width - 9.0}
        height={row}
      />
      for at, rival in members key at {
        <g transform="translate({name_width + F64(at) * cell} 0)">
          <rect class="box" class.tinted={at == line} width={cell} height={row}/>
          if meeting(wall, member.runner, rival.runner) is some((number, course)) {
            <CourseTab course={course} text="{number} {course.letter}" width={9.5} height={4.4}/>
          }
        </g>
      }
      <rect class="box" x={table_width - wins_width} width={wins_width} height={row}/>
    </g>
  }
}

// Narrow columns have room only for the numbers of the rivals' rows. A dog's name can still be told
// if it's cut short, but "Loser of rac…" can't.
fn column_names(wall: Wall, members: [Place], width: F64) -> List<Text> {
  cuts_a_reference = members.any(it => {
    name = references.runner_name(wall, it.runner)
    it.runner is not :entrant(_)
      and fitting.fit(name, header_size, width - header_padding, :middle).text != name
  })

  if width < 17.0 or cuts_a_reference { return List.filled_by(members.size, at => "{at + 1}") }
  members.map(it => references.runner_name(wall, it.runner))
}

// The race in which a runner meets a rival, and the course that the runner has.
fn meeting(wall: Wall, runner: Runner, rival: Runner) -> (Int, Course)? {
  if wall.number_between(runner, rival) is some(number) { return (number, :red) }
  (try wall.number_between(rival, runner), :blue)
}

view ColumnHeader(text: Str, x: F64, width: F64) {
  <rect class="box tinted" x={x} width={width} height={header_height}/>
  <Label
    text={text}
    x={x + width / 2.0}
    y={4.7}
    size={header_size}
    width={width - header_padding}
    look="column-name bold centered"
    cut={:middle}
  />
}

view Standing(wall: Wall, id: PoolId, rank: Int, spot: Spot, row: F64) {
  <rect class="box" width={standings_width} height={row}/>
  <Label
    text={wall.language().ordinal(rank)}
    x={2.0}
    y={row - 5.5}
    size={4.2}
    width={9.5}
    look="bold"
  />
  <path class="write-here" d="M12.5 {row - 5.0}H{standings_width - 2.5}"/>
  <Signpost
    wall={wall}
    runner={:placed(id, rank)}
    spot={spot}
    x={12.5}
    y={row - 1.5}
    size={3.0}
    width={standings_width - 14.0}
  />
}
