// One printed page. It's a drawing, so that it looks the same at any size, on a screen or on paper.
import ../paper/measures { body_width, heading_height }
import ../paper/paging { Placed }
import ../paper/printout { Printout }
import ./bracket_panel { BracketPanel }
import ./list_panels { RunningOrder, StartList }
import ./marks { Course, CourseTab, Label }
import ./podium_panel { PodiumPanel }
import ./pool_panel { PoolPanel }

// A class's name goes between the event's and the page number.
const class_left = 155.0
const class_width = 66.0

pub view Sheet(sheets: Printout, number: Int) {
  page = sheets.pages.get(number - 1) else return

  <svg class="wall-sheet" viewBox="0 0 297 210" lang={sheets.day.plan.language.code}>
    <g transform="translate(10 0)">
      <Margins sheets={sheets} number={number}/>
      for panel in page.panels key panel.content {
        <g transform="translate(0 {24 + panel.top})">
          <Panel sheets={sheets} panel={panel} page={number}/>
        </g>
      }
    </g>
  </svg>
}

view Margins(sheets: Printout, number: Int) {
  folio = "{sheets.say(:page)} {number} {sheets.say(:out_of)} {sheets.pages.size}"
  class = sheets.class_on(number)

  <Label
    text={sheets.day.plan.title}
    x={0.0}
    y={17.0}
    size={8.5}
    width={if class is none { 215.0 } else { class_left - 4.0 }}
    look="event bold"
    cut={:end}
  />
  if class is some(it) {
    <g class="class-name" transform="translate({class_left} 6.6)">
      <rect class="dark" width={class_width} height="12" rx="1.5"/>
      <Label
        text={it.title(sheets.day.plan.language)}
        x={class_width / 2.0}
        y={9.3}
        size={9.0}
        width={class_width - 4.0}
        look="bold white centered"
      />
    </g>
  }
  <Label text={folio} x={body_width} y={17.0} size={6.0} width={55.0} look="folio bold to-end"/>
  <path class="rule" d="M0 20.2H{body_width}"/>
  <Label
    text={sheets.day.plan.details}
    x={62.0}
    y={203.2}
    size={3.1}
    width={200.0}
    look="details soft"
    cut={:end}
  />
  for at, course in Course.all key at {
    <g transform="translate({28 * at} 200)">
      <CourseTab course={course} text={course.letter} width={4.2} height={4.2}/>
      <Label text={sheets.say(course.word)} x={5.6} y={3.2} size={3.1} width={21.0} look="soft"/>
    </g>
  }
}

view Panel(sheets: Printout, panel: Placed, page: Int) {
  height = F64(panel.height - heading_height)

  match panel.content {
    :pool(id) => <PoolPanel wall={sheets.wall_on(page)} id={id} page={page} height={height}/>
    :bracket(branch) => <BracketPanel
      wall={sheets.wall_on(page)}
      branch={branch}
      page={page}
      height={height}
    />
    :podium(stage, rows) => <PodiumPanel
      wall={sheets.wall_on(page)}
      stage={stage}
      rows={rows}
      page={page}
      height={height}
    />
    :start_list(rows) => <StartList sheets={sheets} rows={rows} page={page} height={height}/>
    :running_order(rows) => <RunningOrder sheets={sheets} rows={rows} page={page} height={height}/>
  }
}
