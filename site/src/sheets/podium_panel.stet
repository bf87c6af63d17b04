// A podium: steps with rosettes for the first few places, and a list for any others.
import ../paper/measures { body_width, heading_height, list_row, podium_columns, podium_steps }
import ../paper/panels { Rows }
import ../paper/references { Spot }
import ../paper/wall { Wall }
import ./marks { Heading, Label, RunnerBox }

const step_width = 68.0
const name_height = 18.0

// The room under the steps, and between a step and the box for its name.
const floor_gap = 3.0
const name_gap = 2.0

pub view PodiumPanel(wall: Wall, stage: Size, rows: Rows, page: Int, height: F64) {
  podium = wall.stage(stage)
  spot = Spot { page, stage }
  steps = if rows.first == 0 { min(rows.end, podium_steps) } else { 0 }
  first_listed = rows.first + steps
  list_height = list_row * (rows.end - first_listed).ceil_div(podium_columns)
  floor = height + F64(heading_height - list_height)
  left = (body_width - F64(steps) * step_width) / 2.0
  column = body_width / F64(podium_columns)

  <g class="podium tone-{marks.tone(wall, stage)}">
    <Heading title={wall.block_name(stage)} summary=""/>
    for position in 0..steps {
      // The top dog stands between the second and the third.
      from_left = if position < 2 and steps > 1 { 1 - position } else { position }
      <g transform="translate({left + F64(from_left) * step_width} {floor - floor_gap})">
        <Step
          wall={wall}
          stage={stage}
          position={position}
          spot={spot}
          tallest={floor - floor_gap - name_gap - name_height - F64(heading_height)}
        />
      </g>
    }
    for position in first_listed..rows.end {
      at = position - first_listed
      <g transform="translate({F64(at % podium_columns) * column} {floor + F64(at / podium_columns * list_row)})">
        <rect class="box" width={column} height={list_row}/>
        <Label
          text="{podium.step_of(position)}"
          x={5.0}
          y={6.0}
          size={4.2}
          width={8.0}
          look="step bold solid centered"
        />
        <RunnerBox
          wall={wall}
          runner={podium.seeds[position].runner}
          spot={spot}
          x={10.5}
          width={column - 12.0}
          height={F64(list_row)}
        />
      </g>
    }
  </g>
}

table step_height(places_below_top: Int) -> F64 {
  0    => 1.0
  1    => 0.82
  2    => 0.68
  else => 0.56
}

// A step stands on the line y = 0.
view Step(wall: Wall, stage: Size, position: Size, spot: Spot, tallest: F64) {
  podium = wall.stage(stage)
  rank = podium.step_of(position)
  height = tallest * step_height(rank - podium.step_of(0))

  <rect class="box tinted" y={-height} width={step_width} height={height}/>
  <g transform="translate({step_width / 2.0} {tallest * 0.21 - height}) scale({tallest / 70.0})">
    <Rosette rank={rank}/>
  </g>
  <g transform="translate(2 {-height - name_height - name_gap})">
    <rect class="box" width={step_width - 4.0} height={name_height} rx="1.5"/>
    <RunnerBox
      wall={wall}
      runner={podium.seeds[position].runner}
      spot={spot}
      x={2.0}
      width={step_width - 8.0}
      height={name_height}
    />
  </g>
}

view Rosette(rank: Int) {
  <g class="rosette rosette-{rank}">
    <path class="ribbon" d="M-7 5l-4 15l4.5-2l3 4l4-15zM7 5l4 15l-4.5-2l-3 4l-4-15z"/>
    for petal in 0..16 {
      <circle class="solid" cy="-9" r="2.4" transform="rotate({F64(petal) * 22.5})"/>
    }
    <circle class="solid" r="9"/>
    <circle class="white" r="6.8"/>
    <Label text="{rank}" x={0.0} y={3.2} size={9.0} width={11.0} look="step bold centered"/>
  </g>
}
