// All the day's sheets: each class's wall in turn, and then the lists that they share.
import ../rules/classes { Class }
import ../rules/schedule { Line, Schedule }
import ../rules/words
import ./columns { headings }
import ./items { Item, is_listed }
import ./paging { Page, times_printed }
import ./panels
import ./wall { Wall }

pub type Printout {
  pub readonly day: Schedule,
  pub readonly walls: List<Wall>,  // There's one for each division.
  pub readonly pages: List<Page>,  // A page's number is its position here, plus one.
  lists: List<Page>,
}
  claim @walls.size == @day.divisions.size
  claim every at, it in @walls { it.division == @day.divisions[at] }
  // No sheet has two classes on it, and a wall's pages are where its references say that they are.
  claim @pages == @walls.flat_map(it => it.pages) + @lists
  claim every at, it in @walls {
    it.pages_before == @walls[..at].sum(earlier => earlier.pages.size)
  }
  claim every it in @walls { hangs_in(it, @pages) }
  // Each line of the start list and the running order is printed once, if those are wanted.
  claim has_lists(@lists, @day)

spec fn hangs_in(it: Wall, pages: [Page]) -> Bool {
  0 <= it.pages_before
    and it.pages_before + it.pages.size <= pages.size
    and every n, page in it.pages { pages[it.pages_before + n] == page }
}

spec fn has_lists(pages: [Page], day: Schedule) -> Bool {
  every item: Item {
    times_printed([], pages, item)
      == Int(day.plan.has_lists and is_listed(item, day.plan.entrants.size, day.races.size))
  }
}

pub fn Printout.new(day: Schedule) -> Printout {
  claim result.day == day

  var walls = List<Wall>(), pages = List<Page>()
  for division in day.divisions {
    // The prover can find these itself, but only by a long search.
    invariant pages.size == walls.sum(it => it.pages.size)
    invariant every at, it in walls {
      it.pages_before == walls[..at].sum(earlier => earlier.pages.size)
    }

    next = Wall(division, pages.size)
    pages.extend(next.pages)
    walls.push(next)
  }

  lists = list_pages(day)
  pages.extend(lists)
  Printout { day, walls, pages, lists }
}

fn list_pages(day: Schedule) -> List<Page> {
  claim has_lists(result, day)

  if not day.plan.has_lists { return [] }
  all = panels.lists_for(headings(day, day.dogs), headings(day, day.races))
  pages = paging.paginate(all)
  proof paging.prints_every_panel([], pages, all)
  pages
}

// The wall of a dog's class, or a race's.
pub fn Printout.wall_of(self, line: Line) -> read Wall { @walls[line.division] }

// The wall that a sheet of pools, brackets or podiums belongs to.
pub fn Printout.wall_on(self, page: Int) -> read Wall {
  claim result.pages[page - result.pages_before - 1] == @pages[page - 1]

  @walls.first_where(it => it.has_page(page)) else panic("this page is one of the lists")
}

pub fn Printout.class_on(self, page: Int) -> Class? {
  (try @walls.first_where(it => it.has_page(page))).division.class
}

pub fn Printout.say(self, word: words.Word) -> Text { @day.plan.language.say(word) }
