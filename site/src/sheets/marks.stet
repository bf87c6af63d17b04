// The small pieces that every panel is drawn from. Their styles are in site/sheets.css.
import ../paper/fitting { Cut }
import ../paper/measures { body_width }
import ../paper/references { Spot }
import ../paper/wall { Wall }
import ../rules/blocks { Block }
import ../rules/race { Runner }
import ../rules/words { Word }

// The letters are the same in both languages, and tell the courses apart on a black and white
// print.
pub table Course | letter: Str | word: Word {
  red            | "R"         | :red_course
  blue           | "B"         | :blue_course
}

// Each block has a color, and so does every reference that points to it.
pub fn tone(wall: Wall, stage: Size?) -> Int {
  at = stage else return 0
  block_tone(wall.stage(at).block)
}

pub fn block_tone(block: Block) -> Int { (block.id % 6 - 1).floor_mod(6) + 1 }

// `cut` is for text that ends in something that the secretary typed, which can be of any length.
pub view Label(
  text: Str,
  x: F64,
  y: F64,
  size: F64,
  width: F64,
  look: Literal = "",
  cut: Cut = :nothing,
) {
  live fitted = fitting.fit(text, size, width, cut)

  <text class={look} x={x} y={y} font-size={@fitted.size}>{@fitted.text}</text>
}

pub view Heading(title: Str, summary: Str, summary_cut: Cut = :nothing, hint: Str = "") {
  live end = min(fitting.ems(title) * 5.0, 100.0) + 7.0

  <g class="heading">
    <path class="solid" d="M0 0H{@end}l3 3.9l-3 3.9H0z"/>
    <Label
      text={title}
      x={3.0}
      y={5.7}
      size={5.0}
      width={100.0}
      look="title bold white"
      cut={:end}
    />
    <Label
      text={summary}
      x={@end + 6.0}
      y={5.3}
      size={3.6}
      width={165.0 - @end}
      look="summary"
      cut={summary_cut}
    />
    <Label text={hint} x={body_width} y={5.3} size={2.9} width={100.0} look="soft to-end"/>
  </g>
}

// An entrant's name, or a caption over a space in which to write the name of whoever qualifies.
pub view RunnerBox(wall: Wall, runner: Runner, spot: Spot, x: F64, width: F64, height: F64) {
  <g class="runner">
    if runner is :entrant(at) and wall.division.plan.entrants.get(at) is some(entrant) {
      size = min(height * 0.48, 4.8)
      if entrant.handler.is_empty() {
        <Label
          text={entrant.dog}
          x={x}
          y={height / 2.0 + size * 0.36}
          size={size}
          width={width}
          look="who bold"
          cut={:middle}
        />
      } else {
        <Label
          text={entrant.dog}
          x={x}
          y={height / 2.0 - 0.1}
          size={size}
          width={width}
          look="who bold"
          cut={:middle}
        />
        <Label
          text={entrant.handler}
          x={x}
          y={height / 2.0 + size * 0.76}
          size={size * 0.66}
          width={width}
          look="soft"
          cut={:end}
        />
      }
    } else {
      size = (height * 0.26).clamp(2.1, 3.6)
      <Caption wall={wall} runner={runner} spot={spot} x={x} size={size} width={width}/>
    }
  </g>
}

// Such as "2nd in pool B, p. 1", along the top of a box.
pub view Caption(wall: Wall, runner: Runner, spot: Spot, x: F64, size: F64, width: F64) {
  <Label
    text={references.comes_from(wall, runner, spot)}
    x={x}
    y={size + 0.2}
    size={size}
    width={width}
    look="who soft"
  />
}

// Such as "Winner → race 21, p. 3".
pub view Signpost(
  wall: Wall,
  runner: Runner,
  spot: Spot,
  who: Str = "",
  x: F64,
  y: F64,
  size: F64,
  width: F64,
) {
  live onward = references.goes_to(wall, runner, spot)
  live lead = if @onward.stage is not none {
    "{who} →"
  } else if who.is_empty() {
    ""
  } else {
    "{who}:"
  }

  <g class="signpost tone-{tone(wall, @onward.stage)}" class.bold={@onward.stage is not none}>
    <Label
      text={"{@lead} {@onward.text}".trim()}
      x={x}
      y={y}
      size={size}
      width={width}
      look="solid"
      cut={:end}
    />
  </g>
}

pub view CourseTab(course: Course, text: Str, width: F64, height: F64) {
  <g class="course course-{course.name}">
    <rect class="solid" width={width} height={height}/>
    <Label
      text={text}
      x={width / 2.0}
      y={height / 2.0 + 1.05}
      size={3.0}
      width={width - 0.8}
      look="bold white centered"
    />
  </g>
}
