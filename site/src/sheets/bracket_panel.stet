// A knockout, or a part of one, as a tree that runs from left to right.
import ../paper/branches { Branch }
import ../paper/measures {
  body_width, bronze_drop, heading_height, lanes_per_card, round_title_height, signposts_height,
  tallest_lane,
}
import ../paper/references { Spot }
import ../paper/wall { Wall }
import ../rules/bracket
import ../rules/race { MatchId }
import ./marks { Heading, Label }
import ./race_card { ByeCard, RaceCard }

const widest_gutter = 10.0

// Only a panel's first round can have lanes so low that a caption has to go beside the name.
const narrowest_first_round = 80.0

pub view BracketPanel(wall: Wall, branch: Branch, page: Int, height: F64) {
  spot = Spot { page, stage: branch.stage }
  width = min((body_width + widest_gutter) / F64(branch.rounds) - widest_gutter, 130.0)

  // If the first round has to be wider than the others, it takes that from the gutters.
  extra = max(narrowest_first_round - width, 0.0)
  gutter = widest_gutter - extra / F64(max(branch.rounds - 1, 1))

  <g class="bracket tone-{marks.tone(wall, branch.stage)}">
    <Heading title={wall.block_name(branch.stage)} summary={summary(wall, branch)}/>
    for at, ids in branch.columns() key at {
      left = if at == 0 { 0.0 } else { extra + F64(at) * (width + gutter) }
      <g transform="translate({left} {F64(heading_height + round_title_height)})">
        <Round
          wall={wall}
          branch={branch}
          ids={ids}
          spot={spot}
          width={if at == 0 { width + extra } else { width }}
          gutter={gutter}
          height={height - F64(round_title_height)}
        />
      </g>
    }
  </g>
}

fn summary(wall: Wall, branch: Branch) -> Text {
  stage = wall.stage(branch.stage)
  language = wall.language()
  var facts: List<Text> = [
    language.count(stage.seeds.size, :dog, :dogs),
    language.count(stage.races.size, :race, :races),
  ]
  if stage.byes() > 0 { facts.push(language.count(stage.byes(), :bye, :byes)) }
  if branch.part is some(part) {
    facts.push("{wall.say(:part)} {part} {wall.say(:out_of)} {branch.parts}")
  } else if branch.parts > 0 {
    facts.push(wall.say(:last_rounds))
  }

  facts.join(" · ")
}

view Round(
  wall: Wall,
  branch: Branch,
  ids: [Size],
  spot: Spot,
  width: F64,
  gutter: F64,
  height: F64,
) {
  stage = wall.stage(branch.stage)
  pitch = height / F64(ids.size)
  lane = min(pitch / F64(lanes_per_card), tallest_lane)

  // The signposts hang below a card, so the whole tree is lifted by half their height.
  first_middle = (pitch - signposts_height) / 2.0

  <RoundTitle
    wall={wall}
    id={MatchId { stage: branch.stage, id: ids[0] }}
    y={first_middle - lane - 1.8}
    width={width}
  />
  for row, id in ids key id {
    <g transform="translate(0 {first_middle + F64(row) * pitch})">
      if id != branch.root {
        turn = if row % 2 == 0 { pitch / 2.0 } else { -pitch / 2.0 }
        <path class="connector" d="M{width} 0h{gutter / 2.0}v{turn}h{gutter / 2.0}"/>
      }
      if id < stage.seeds.size {
        <RaceCard
          wall={wall}
          id={MatchId { stage: branch.stage, id }}
          spot={spot}
          width={width}
          lane={lane}
        />
      } else {
        <ByeCard
          wall={wall}
          runner={stage.seeds[bracket.favorite(id)].runner}
          spot={spot}
          width={width}
          lane={lane}
        />
      }
    </g>
  }
  if ids[0] == bracket.final and branch.has_bronze(stage) {
    bronze = MatchId { stage: branch.stage, id: bracket.bronze }
    <g transform="translate(0 {first_middle + bronze_drop})">
      <RoundTitle wall={wall} id={bronze} y={-lane - 1.8} width={width}/>
      <RaceCard wall={wall} id={bronze} spot={spot} width={width} lane={lane}/>
    </g>
  }
}

view RoundTitle(wall: Wall, id: MatchId, y: F64, width: F64) {
  <Label
    text={references.round_name(wall, :knockout(id))}
    x={0.0}
    y={y}
    size={3.8}
    width={width}
    look="round bold"
  />
}
