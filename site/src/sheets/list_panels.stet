// The start list, where handlers look up their dogs, and the running order, which the starter ticks
// off.
import ../paper/columns
import ../paper/measures { body_width, heading_height }
import ../paper/panels { Rows }
import ../paper/printout { Printout }
import ../paper/references { Spot }
import ../paper/wall { Wall }
import ../rules/race { Runner }
import ../rules/schedule { Line, Schedule }
import ./marks { Course, CourseTab, Heading, Label, RunnerBox, Signpost }

const column_width = 135.0
const size_width = 5.4

// `row` is given a position in the list, and its height.
view TwoColumns(day: Schedule, list: [Line], rows: Rows, height: F64, row: view(Size, F64)) {
  headed = columns.headings(day, list[rows.first..rows.end])
  fold = columns.fold(headed)
  pitch = height / F64(fold.lines)

  for position in rows.first..rows.end {
    at = position - rows.first
    (x, top) = if at < fold.left { (0.0, 0) } else { (body_width - column_width, fold.left) }
    line = columns.lines_in(headed[top..at + 1]) - 1
    <g transform="translate({x} {F64(heading_height) + F64(line) * pitch})">
      if headed[at] and day.divisions[list[position].division].class is some(class) {
        <ClassHeading title={class.title(day.plan.language)} height={pitch}/>
      }
      <rect class="box line" width={column_width} height={pitch}/>
      <rect class="box tinted" width="12" height={pitch}/>
      row(position, pitch)
    </g>
  }
}

// It stands on the line y = 0, which is the top of its class's first row.
view ClassHeading(title: Str, height: F64) {
  <g class="class-heading">
    <rect class="box dark" y={-height} width={column_width} height={height}/>
    <Label
      text={title}
      x={3.0}
      y={1.8 - height / 2.0}
      size={5.0}
      width={column_width - 6.0}
      look="bold white"
    />
  </g>
}

pub view StartList(sheets: Printout, rows: Rows, page: Int, height: F64) {
  spot = Spot { page }

  <g class="start-list">
    <Heading
      title={sheets.say(:start_list)}
      summary={sheets.day.plan.language.count(sheets.day.dogs.size, :dog, :dogs)}
    />
    <TwoColumns day={sheets.day} list={sheets.day.dogs} rows={rows} height={height}>
      view row(at, pitch) {
        dog = sheets.day.dogs[at]
        wall = sheets.wall_of(dog)
        <Label
          text="{sheets.day.position_of(dog) + 1}"
          x={6.0}
          y={pitch / 2.0 + 1.5}
          size={4.2}
          width={10.0}
          look="start-number bold centered"
        />
        <SizedRunner
          wall={wall}
          runner={:entrant(dog.at)}
          spot={spot}
          x={14.5}
          width={55.0}
          height={pitch}
        />
        <Signpost
          wall={wall}
          runner={:entrant(dog.at)}
          spot={spot}
          x={72.0}
          y={pitch / 2.0 + 1.2}
          size={3.6}
          width={61.0}
        />
      }
    </TwoColumns>
  </g>
}

pub view RunningOrder(sheets: Printout, rows: Rows, page: Int, height: F64) {
  <g class="running-order">
    <Heading
      title={sheets.say(:running_order)}
      summary={sheets.day.plan.language.count(sheets.day.races.size, :race, :races)}
    />
    <TwoColumns day={sheets.day} list={sheets.day.races} rows={rows} height={height}>
      view row(at, pitch) {
        <RaceLine sheets={sheets} number={at + 1} spot={Spot { page }} height={pitch}/>
      }
    </TwoColumns>
  </g>
}

view RaceLine(sheets: Printout, number: Int, spot: Spot, height: F64) {
  wall = sheets.wall_of(sheets.day.races[number - 1])
  race = wall.race_numbered(number)
  middle = height / 2.0
  start = sheets.day.start_of(number)

  <Label
    text="{number}"
    x={6.0}
    y={middle + if start is none { 1.5 } else { 0.2 }}
    size={4.2}
    width={10.0}
    look="turn bold centered"
  />
  if start is some(clock) {
    <Label
      text={clock}
      x={6.0}
      y={middle + 3.2}
      size={2.6}
      width={10.0}
      look="clock soft centered"
    />
  }
  <g class="fixture tone-{marks.tone(wall, race.fixture.stage())}">
    <Label
      text={references.round_name(wall, race.fixture)}
      x={13.5}
      y={middle - 0.2}
      size={3.4}
      width={30.0}
      look="bold solid"
    />
    <Label
      text={references.sheet_name(wall, race.fixture)}
      x={13.5}
      y={middle + 3.0}
      size={2.6}
      width={30.0}
      look="soft"
      cut={:end}
    />
  </g>
  for at, course in Course.all key at {
    <g transform="translate({45 + 41 * at} 0)">
      <g transform="translate(0 {middle - 2.1})">
        <CourseTab course={course} text={course.letter} width={4.2} height={4.2}/>
      </g>
      <SizedRunner
        wall={wall}
        runner={if course == :red { race.red } else { race.blue }}
        spot={spot}
        x={5.6}
        width={34.0}
        height={height}
      />
    </g>
  }
  <rect class="box" x={column_width - 6.5} y={middle - 2.25} width="4.5" height="4.5"/>
}

// A runner, after its size if it's a dog that has one.
view SizedRunner(wall: Wall, runner: Runner, spot: Spot, x: F64, width: F64, height: F64) {
  size = if runner is :entrant(at) { wall.division.plan.entrants[at].size } else { none }
  indent = if size is none { 0.0 } else { size_width + 1.0 }

  if size is some(it) {
    <g class="dog-size" transform="translate({x} {height / 2.0 - 2.1})">
      <rect class="box" width={size_width} height="4.2" rx="2.1"/>
      <Label
        text={it.letters}
        x={size_width / 2.0}
        y={3.1}
        size={2.8}
        width={size_width - 1.0}
        look="bold centered"
      />
    </g>
  }
  <RunnerBox
    wall={wall}
    runner={runner}
    spot={spot}
    x={x + indent}
    width={width - indent}
    height={height}
  />
}
