// Why the pages print what the panels show, and an item that's printed once has one page.
part of paging

pub proof fn prints_every_panel(stages: [Stage], pages: [Page], all: [Panel]) {
  require contents(pages) == all.map(it => it.content)
  claim every item: Item {
    times_printed(stages, pages, item) == panels.times_shown(stages, all, item)
  } by {
    prove every n in 0..=pages.size {
      times_printed(stages, pages[..n], item)
        == contents(pages[..n]).count(it => shows(stages, it, item))
    }
  }
}

pub proof fn is_on_one_page(stages: [Stage], pages: [Page], item: Item, only: Int) {
  require times_printed(stages, pages, item) <= 1 and is_on_page(stages, pages, item, only)
  claim every number: Int { is_on_page(stages, pages, item, number) == (number == only) }
}
