// The boxes of a bracket. Each is drawn round the line y = 0, which is where its connectors meet
// it.
import ../paper/references { Spot }
import ../paper/wall { Wall }
import ../rules/race { MatchId, Runner }
import ../rules/words
import ./marks { Caption, Course, CourseTab, Label, RunnerBox, Signpost }

const number_width = 9.0
const course_width = 4.0
const name_left = course_width + 1.2

// A name needs a clear space of 6 by 25 mm. In a lane that's lower than this, there isn't that much
// under a caption, so the two go side by side.
const roomy_lane = 10.0
const caption_width = 27.8
const writing_width = 26.0

// `lane` is the height of one runner's line.
pub view RaceCard(wall: Wall, id: MatchId, spot: Spot, width: F64, lane: F64) {
  number = wall.number_of(id)
  heat = wall.race_numbered(number)
  size = min(lane * 0.38, 3.0)

  <g class="race race-{number}">
    <rect class="box tinted" y={-lane} width={number_width} height={2.0 * lane}/>
    <Label
      text={wall.say(:race)}
      x={number_width / 2.0}
      y={-2.0}
      size={2.4}
      width={8.0}
      look="solid centered"
    />
    <Label
      text="{number}"
      x={number_width / 2.0}
      y={3.0}
      size={5.2}
      width={8.0}
      look="race-number bold centered"
    />
    <g transform="translate({number_width} {-lane})">
      <Lane
        wall={wall}
        runner={heat.red}
        course={:red}
        spot={spot}
        width={width - number_width}
        height={lane}
      />
    </g>
    <g transform="translate({number_width} 0)">
      <Lane
        wall={wall}
        runner={heat.blue}
        course={:blue}
        spot={spot}
        width={width - number_width}
        height={lane}
      />
    </g>
    <Signpost
      wall={wall}
      runner={:winner(id)}
      spot={spot}
      who={wall.say(:winner)}
      x={0.0}
      y={lane + 1.1 * size}
      size={size}
      width={width}
    />
    <Signpost
      wall={wall}
      runner={:loser(id)}
      spot={spot}
      who={wall.say(:loser)}
      x={0.0}
      y={lane + 2.2 * size}
      size={size}
      width={width}
    />
  </g>
}

view Lane(wall: Wall, runner: Runner, course: Course, spot: Spot, width: F64, height: F64) {
  needed = if height < roomy_lane { name_left + caption_width + writing_width } else { 0.0 }
  time_at = max(width * 0.76, needed)

  <rect class="box" width={time_at} height={height}/>
  <rect class="box" x={time_at} width={width - time_at} height={height}/>
  <CourseTab course={course} text={course.letter} width={course_width} height={height}/>
  <Seeded
    wall={wall}
    runner={runner}
    spot={spot}
    from={name_left}
    to={time_at - 0.8}
    height={height}
  />
  <Label text={wall.say(:time)} x={time_at + 0.8} y={2.3} size={2.0} width={8.0} look="soft"/>
}

pub view ByeCard(wall: Wall, runner: Runner, spot: Spot, width: F64, lane: F64) {
  size = min(lane * 0.38, 3.0)

  <g class="bye">
    <g transform="translate(0 {-lane / 2.0})">
      <rect class="box dashed" width={width} height={lane} rx="1.5"/>
      <Seeded wall={wall} runner={runner} spot={spot} from={2.0} to={width - 1.5} height={lane}/>
    </g>
    <Signpost
      wall={wall}
      runner={runner}
      spot={spot}
      who={words.capitalized(wall.say(:bye))}
      x={0.0}
      y={lane / 2.0 + 1.1 * size}
      size={size}
      width={width}
    />
  </g>
}

// A runner, with their seed if this is where they enter the bracket.
view Seeded(wall: Wall, runner: Runner, spot: Spot, from: F64, to: F64, height: F64) {
  is_caption_beside = height < roomy_lane and runner is not :entrant(_)

  if is_caption_beside {
    <Caption wall={wall} runner={runner} spot={spot} x={from} size={2.6} width={caption_width}/>
  } else {
    <RunnerBox
      wall={wall}
      runner={runner}
      spot={spot}
      x={from}
      width={to - from - 5.0}
      height={height}
    />
  }
  if spot.stage is some(at)
      and wall.stage(at).seeds.find_where(it => it.runner == runner) is some(seed) {
    if is_caption_beside {
      <Label text="#{seed + 1}" x={from} y={5.6} size={2.4} width={5.0} look="seed bold solid"/>
    } else {
      <Label
        text="#{seed + 1}"
        x={to}
        y={2.6}
        size={2.4}
        width={5.0}
        look="seed bold solid to-end"
      />
    }
  }
}
