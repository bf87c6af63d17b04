import test_tabs { BrowserTab, css, open_tab, wait }
import ../helpers { open_with, plan_for, sized_plan, ticked }
import ../rules/list_reader

with test_tabs

test "a handler's races can be found, and their sheet opened" {
  tab = open_tab("/")
  tab.click("Find a race")
  tab.type("Dog, handler or round", "malin")
  wait(1s)
  (hers, pool) = ("Båtsman, Malin Åkesson", "Pool C · Pools")
  expect tab.texts(css("td")).chunks(6).list().map(row => row.join(" | ")) == [
    "3 | 10:06 | {pool} | Doris, Linnéa Wall | {hers} | Page 2",
    "10 | 10:27 | {pool} | {hers} | Pippi, Gustav Hedlund | Page 2",
    "15 | 10:42 | {pool} | {hers} | Vilda, Oskar Holm | Page 2",
  ]
  tab.click("Page 2, for race 10")
  expect tab.texts(css("dialog .title")) == ["Pool C", "Pool D"]
}

test "a race is marked if a dog may come straight from the one before" {
  tab = open_with(plan_for(:knockout, 4))
  tab.click("Find a race")
  expect tab.texts(css("td:first-child")) == ["1", "2", "3 No rest", "4"]
}

test "each race has its class, and no dog is hurried by another class's race" {
  tab = open_with(sized_plan(:league, [none, :l, :s, :l, :s, none]))
  tab.click("Find a race")
  expect tab.texts(css("td")).chunks(7).list().map(row => row.join(" | ")) == [
    "1 | 10:00 | S | Pool A · Pools | D3 | D5 | Page 1",
    "2 | 10:08 | L | Pool B · Pools | D2 | D4 | Page 2",
    "3 | 10:16 | No size | Pool C · Pools | D1 | D6 | Page 3",
  ]
}

test "a race's time and class are shown whole" {
  var plan = sized_plan(:league, [none, none])
  plan.set_language(:swedish)
  tab = open_with(plan)
  tab.resize(1300, 800)
  tab.click("Find a race")
  for text in ["10:00", "Utan storlek"] {
    expect not tab.overflows_horizontally(css("td", text: text))
  }
}

test "litter mates' names and handlers are shown whole" {
  (ella, nova) = ("Björkhagas Eternal Flame Ella, Erik", "Björkhagas Eternal Flame Nova, Malin")
  var plan = sized_plan(:knockout, [])
  plan.entrants = list_reader.read("{ella}, L\n{nova}, L")
  tab = open_with(plan)
  tab.resize(1400, 800)
  tab.click("Find a race")
  for name in [ella, nova] { expect not tab.overflows_horizontally(css("td", text: name)) }
}

// The row of a race.
fn row_of(number: Int) -> Text { "tr:has([aria-label$='for race {number}'])" }

fn expect_mark_is_clear(tab: BrowserTab, number: Int) {
  digits = tab.bounding_box(css("{row_of(number)} .race-number"))
  expect not tab.bounding_box(css("{row_of(number)} .badge")).overlaps(digits)
  expect not tab.overflows_horizontally(css("{row_of(number)} td:first-child"))
}

test "“No rest” is clear of the race's number" {
  set_time_limit(2m)
  var plan = plan_for(:two_cups, 16)
  plan.blocks = ticked(plan.blocks, [1])
  tab = open_with(plan)
  tab.resize(1400, 1600)
  tab.click("Find a race")
  for number in [31, 38] { expect_mark_is_clear(tab, number) }
}

const widths = [390, 480, 600, 700, 760, 780, 800, 830, 835, 850, 900, 1024, 1100, 1400, 1920]

test "every cell is whole and in sight, in any window from a phone's to a wide screen's" {
  set_time_limit(4m)
  var plan = sized_plan(:league, [none, none, none])
  plan.set_language(:swedish)
  plan.by_size.is_on = each(true, false)
  if not plan.by_size.is_on { plan.first_race = none }
  plan.blocks[0].name = "Björkhagaklubbensjubileumsgruppspel för alla åldrar"
  plan.entrants[0].dog = "Lilla Skogsgläntans Allra Finaste Midsommar Dröm"
  plan.entrants[1].dog = "W".repeat(70)
  plan.entrants[2].handler = "Anna-Karin Margareta Lindqvist Sjöberg af Björkhaga"
  tab = open_with(plan)
  tab.click("Find a race")
  for width in widths {
    tab.resize(width, 2400)
    frame = tab.bounding_box(css("dialog"))
    expect 0.0 <= frame.x and frame.x + frame.width <= F64(width)
    for cell in tab.bounding_boxes(css("td")) {
      expect frame.x < cell.x and cell.x + cell.width < frame.x + frame.width
    }

    expect not tab.overflows_horizontally(css("div:has(> table)"))

    // Races 2 and 3 have every dog between them, and both are marked.
    for number in [2, 3] {
      for column in 1..=tab.count(css("{row_of(number)} td")) {
        expect not tab.overflows_horizontally(css("{row_of(number)} td:nth-child({column})"))
      }
    }
  }

  for width in widths {
    tab.resize(width, 2400)
    expect_mark_is_clear(tab, 3)
  }
}
