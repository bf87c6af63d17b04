// Stacks the panels on sheets, in order, and shares out the room that's left on each.
import ../rules/stage { Stage }
import ./items { Item, shows }
import ./measures { body_height }
import ./panels { Content, Panel }

part proofs/paging

const gap = 6

pub data Placed { content: Content, top: Int, height: Int }
pub data Page { panels: List<Placed> }

pub fn paginate(all: [Panel]) -> List<Page> {
  // No panel runs off its sheet, or into another.
  claim every page in result { fits(page.panels) }

  // No panel is lost, repeated or put out of order.
  claim contents(result) == all.map(it => it.content)

  sheets = group(all)
  var pages = List<Page>()
  for at, sheet in sheets {
    invariant contents(pages) == sheets[..at].flat_map(it => it).map(it => it.content)

    placed = stack(sheet)
    pages.push(Page { panels: placed })
  }

  pages
}

spec fn contents(pages: [Page]) -> [Content] {
  pages.flat_map(page => page.panels.map(it => it.content))
}

spec fn fits(placed: [Placed]) -> Bool {
  (every it in placed { 0 <= it.top and it.top + it.height <= body_height })
    and every at in 1..placed.size { placed[at - 1].top + placed[at - 1].height < placed[at].top }
}

fn need(panel: Panel) -> Int { panel.least + gap }

fn group(all: [Panel]) -> List<List<Panel>> {
  claim result.flat_map(sheet => sheet) == all
  claim every sheet in result { sheet.sum(need) <= body_height + gap }

  var sheets = List<List<Panel>>(), current = List<Panel>()
  for at, panel in all {
    invariant sheets.flat_map(sheet => sheet) + current == all[..at]

    if current.sum(need) + panel.least > body_height { sheets.push(current.take()) }
    current.push(panel)
  }

  if not current.is_empty() { sheets.push(current) }
  sheets
}

fn stack(sheet: [Panel]) -> List<Placed> {
  require sheet.sum(need) <= body_height + gap
  claim fits(result) and result.size == sheet.size
  claim every at, it in result {
    it.content == sheet[at].content and it.height >= sheet[at].least
  }

  var placed = List<Placed>(), top = 0, spare = body_height + gap - sheet.sum(need)
  for at, panel in sheet {
    invariant spare >= 0 and top + spare + sheet[at..].sum(need) == body_height + gap

    growth = min(spare / (sheet.size - at), panel.most - panel.least)
    placed.push(Placed { content: panel.content, top, height: panel.least + growth })
    top += need(panel) + growth
    spare -= growth
  }

  placed
}

pub spec fn times_printed(stages: [Stage], pages: [Page], item: Item) -> Int {
  pages.sum(page => page.panels.count(it => shows(stages, it.content, item)))
}

// Pages are numbered from 1.
pub spec fn is_on_page(stages: [Stage], pages: [Page], item: Item, number: Int) -> Bool {
  1 <= number <= pages.size
    and any it in pages[number - 1].panels { shows(stages, it.content, item) }
}
