// One printed page. It's a drawing, so that it looks the same at any size, on a screen or on paper.
import ../paper/paging { Placed }
import ../paper/panels { body_width, heading_height }
import ../paper/wall { Wall }
import ./bracket_panel { BracketPanel }
import ./list_panels { RunningOrder, StartList }
import ./marks { Course, CourseTab, Label }
import ./podium_panel { PodiumPanel }
import ./pool_panel { PoolPanel }

pub view Sheet(wall: Wall, number: Int) {
  page = wall.pages.get(number - 1) else return

  <svg class="wall-sheet" viewBox="0 0 297 210" lang={wall.plan.language.code}>
    <g transform="translate(10 0)">
      <Margins wall={wall} number={number}/>
      for panel in page.panels key panel.content {
        <g transform="translate(0 {24 + panel.top})">
          <Panel wall={wall} panel={panel} page={number}/>
        </g>
      }
    </g>
  </svg>
}

view Margins(wall: Wall, number: Int) {
  folio = "{wall.say(:page)} {number} {wall.say(:out_of)} {wall.pages.size}"

  <Label
    text={wall.plan.title}
    x={0.0}
    y={17.0}
    size={8.5}
    width={215.0}
    look="event bold"
    cut={:end}
  />
  <Label text={folio} x={body_width} y={17.0} size={6.0} width={55.0} look="folio bold to-end"/>
  <path class="rule" d="M0 20.2H{body_width}"/>
  <Label
    text={wall.plan.details}
    x={62.0}
    y={203.2}
    size={3.1}
    width={200.0}
    look="details soft"
    cut={:end}
  />
  for at, course in Course.all key at {
    <g transform="translate({28 * at} 200)">
      <CourseTab course={course} text={course.letter} width={4.2} height={4.2}/>
      <Label text={wall.say(course.word)} x={5.6} y={3.2} size={3.1} width={21.0} look="soft"/>
    </g>
  }
}

view Panel(wall: Wall, panel: Placed, page: Int) {
  height = F64(panel.height - heading_height)

  match panel.content {
    :pool(id) => <PoolPanel wall={wall} id={id} page={page} height={height}/>
    :bracket(branch) => <BracketPanel wall={wall} branch={branch} page={page} height={height}/>
    :podium(stage, rows) => <PodiumPanel
      wall={wall}
      stage={stage}
      rows={rows}
      page={page}
      height={height}
    />
    :start_list(rows) => <StartList wall={wall} rows={rows} page={page} height={height}/>
    :running_order(rows) => <RunningOrder wall={wall} rows={rows} page={page} height={height}/>
  }
}
