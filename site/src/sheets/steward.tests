// Reads the wall as a steward would, and follows every reference. It knows only what's printed.
import test_tabs { BrowserTab, css }
import ../helpers { block, mixed_plan, open_with, plan_for, ticked }
import ../rules/blocks { Block, Feed }
import ../rules/classes { Join }
import ../rules/entrants { max_entrants }
import ../rules/formats { Format }
import ../rules/plan { Plan }
import ../rules/sketches { tangled_blocks }
import ../rules/words { Language }

with test_tabs

// `class` is empty on a sheet that names none.
data Location { page: Int, class: Text, block: Text }

// A box for a runner in what's called `name`, such as "race 3", "pool B" or "2nd place".
data Position { at: Location, name: Text, caption: Text }

// `who` is what a caption would call the dog that the sign is for.
data Sign { at: Location, who: Text, text: Text, is_bye: Bool = false }

data Heat { number: Int, at: Location, red: Text, blue: Text }

data Reading {
  positions: List<Position> = [],
  signs: List<Sign> = [],
  heats: List<Heat> = [],
  last_heading: Text = "",
}

data Reader { tab: BrowserTab, language: Language, page: Int, class: Text = "" }

fn Reader.texts(self, selector: Str) -> List<Text> {
  @tab.texts(css(selector.split(',').list().map(it => ".pinned:nth-child({@page}) {it}").join(",")))
}

// Each number that the selector finds in a kind of panel, with the block whose title it's under.
fn Reader.numbers(self, panel: Str, selector: Str) -> List<(Int, Location)> {
  var found = List<(Int, Location)>(), block = ""
  for text in @texts("{panel} .title, {panel} {selector}") {
    if text.to_int() is some(n) {
      found.push((n, Location { page: @page, class: @class, block }))
    } else {
      block = text
    }
  }

  found
}

// A caption without its page.
fn named(caption: Str) -> Text { caption.cut(',').0 }

fn Reader.read_brackets(self, edit wall: Reading) {
  cards = @numbers(".bracket", ".race-number")
  if cards.is_empty() { return }
  (captions, signs) = (@texts(".race .who"), @texts(".race .signpost"))
  expect captions.size == 2 * cards.size and signs.size == 2 * cards.size
  for n, (number, at) in cards {
    name = "{@language.say(:race)} {number}"
    wall.heats.push(Heat {
      number,
      at,
      red: named(captions[2 * n]),
      blue: named(captions[2 * n + 1]),
    })

    for side, outcome in [@language.say(:winner_of), @language.say(:loser_of)] {
      wall.positions.push(Position { at, name, caption: captions[2 * n + side] })
      wall.signs.push(Sign { at, who: "{outcome} {name}", text: signs[2 * n + side] })
      expect signs[2 * n + side].starts_with(outcome.cut(' ').0)
    }
  }

  // A bye has the same caption as the lane that it leads to, which is always on the same sheet.
  passes = @texts(".bye .signpost")
  for n, caption in @texts(".bye .who") {
    lane = captions.find(caption) else panic("{caption} has a bye that leads nowhere")
    wall.signs.push(Sign {
      at: cards[lane / 2].1,
      who: named(caption),
      text: passes[n],
      is_bye: true,
    })
  }
}

fn Reader.read_pools(self, edit wall: Reading) {
  titles = @texts(".pool .title")
  if titles.is_empty() { return }
  var captions = @texts(".pool .who")
  var cells = @texts(".pool .course")
  var headers = @texts(".pool .column-name")
  var ranks = @texts(".standing > text"), signs = @texts(".standing .signpost")
  for n, summary in @texts(".pool .summary") {
    size = summary.cut(' ').0.to_int() else panic("a pool's summary begins with its size")
    at = Location { page: @page, class: @class, block: summary.split_text(" · ").list()[2] }
    name = "{@language.say(:pool)} {titles[n].cut(' ').1 else ""}"
    var members = List<Text>()
    for _ in 0..size {
      members.push(named(captions[0]))
      wall.positions.push(Position { at, name, caption: captions.remove(0) })
      wall.signs.push(Sign {
        at,
        who: "{ranks.remove(0)} {@language.say(:within)} {name}",
        text: signs.remove(0),
      })
    }

    for column, member in members { expect [member, "{column + 1}"].has(headers[column + 1]) }
    headers.remove_range(0, size + 3)
    wall.heats.append(cross_table(members, cells, at))
    cells.remove_range(0, size * (size - 1))
  }

  expect captions.is_empty() and cells.is_empty() and signs.is_empty()
}

// Each pair's two cells have the same number, and a course each. The diagonal has no cells.
fn cross_table(members: [Text], cells: [Text], at: Location) -> List<Heat> {
  var heats = List<Heat>()
  for b in 0..members.size {
    for a in 0..b {
      (above, below) = (cells[a * (members.size - 1) + b - 1], cells[b * (members.size - 1) + a])
      number = above.cut(' ').0.to_int() else panic("a cell begins with its race's number")
      expect [above, below].sorted() == ["{number} B", "{number} R"]
      (red, blue) = if above.ends_with("R") { (a, b) } else { (b, a) }
      heats.push(Heat { number, at, red: members[red], blue: members[blue] })
    }
  }

  heats
}

fn Reader.read_podiums(self, edit wall: Reading) {
  steps = @numbers(".podium", ".step")
  if steps.is_empty() { return }
  captions = @texts(".podium .who")
  expect captions.size == steps.size
  for n, (rank, at) in steps {
    wall.positions.push(Position {
      at,
      name: "{@language.ordinal(rank)} {@language.say(:place)}",
      caption: captions[n],
    })
  }
}

fn Reader.read_start_list(self, edit wall: Reading) {
  headings = @texts(".start-list .class-heading")
  var lines = @texts(".start-list .class-heading, .start-list .who, .start-list .signpost")
  while not lines.is_empty() {
    if headings.has(lines[0]) { wall.last_heading = lines.remove(0) }
    at = Location { page: @page, class: wall.last_heading, block: "" }
    wall.signs.push(Sign { at, who: lines.remove(0), text: lines.remove(0) })
  }
}

fn read_wall(tab: BrowserTab, language: Language) -> Reading {
  var wall = Reading {}
  folios = tab.texts(css(".folio"))
  for n, folio in folios {
    expect folio == "{language.say(:page)} {n + 1} {language.say(:out_of)} {folios.size}"
    var reader = Reader { tab, language, page: n + 1 }
    reader.class = reader.texts(".class-name").join("")
    reader.read_brackets(edit wall)
    reader.read_pools(edit wall)
    reader.read_podiums(edit wall)
    reader.read_start_list(edit wall)
  }

  wall
}

fn page_note(language: Language, from: Location, to: Location) -> Text {
  if from.page == to.page { "" } else { ", {language.say(:short_page)} {to.page}" }
}

// An arrow leads to the one box that waits for its dog, whose caption points back. No box waits for
// a dog that has no arrow.
fn follow(wall: Reading, sign: Sign, plan: Plan) {
  waiting = wall.positions.filter(it => named(it.caption) == sign.who)
  target = sign.text.cut_text("→ ").1 else {
    expect waiting == []
    return
  }

  [box] = waiting else panic("{waiting.size} boxes wait for {sign.who}")

  // No arrow leads out of a class, so its dogs never meet another's.
  expect box.at.class == sign.at.class
  language = plan.language
  is_shared = box.name.ends_with(language.say(:place))
    and wall.positions.count(
      it => it.at.class == box.at.class and it.at.block == box.at.block and it.name == box.name
    ) > 1
  name = if is_shared { "{language.say(:shared)} {box.name}" } else { box.name }
  block = if sign.at.block == box.at.block { "" } else { " ({box.at.block})" }
  expect target == name + page_note(language, sign.at, box.at) + block

  // After a bye, the caption still points to where the dog qualified, which has a sign of its own.
  if sign.is_bye { return }
  is_entrant = plan.entrants.any(it => it.dog == sign.who)
  expect box.caption
    == sign.who + if is_entrant { "" } else { page_note(language, box.at, sign.at) }
}

// The races on the sheets are numbered from 1 with no gap or repeat, and agree with the running
// order.
fn check_running_order(tab: BrowserTab, wall: Reading, language: Language) {
  heats = wall.heats.sorted_by(it => it.number)
  expect heats.map(it => it.number) == List.filled_by(heats.size, n => n + 1)
  expect tab.texts(css(".turn")) == heats.map(it => "{it.number}")

  // Each class's races are together, under one heading.
  classes = heats.chunks_by(it => it.at.class)
  expect Set.of(classes.map(it => it[0].at.class)).size == classes.size
  expect tab.texts(css(".running-order .class-heading, .turn"))
    == classes
      .flat_map(own => [own[0].at.class] + own.map(it => "{it.number}"))
      .filter(it => it != "")
  expect tab.texts(css(".fixture .soft"))
    == heats.map(it => "{language.say(:short_page)} {it.at.page} ({it.at.block})")

  results = Map.of(
    wall.signs.filter(it => not it.is_bye and not it.at.block.is_empty()),
    it => (it.who, it.at.page),
  )
  expect tab.texts(css(".running-order .who"))
    == heats.flat_map(it => [it.red, it.blue]).map(who => if results.get(who) is some(page) {
      "{who}, {language.say(:short_page)} {page}"
    } else {
      who
    })
}

fn check_wall(plan: Plan) {
  tab = open_with(plan)
  wall = read_wall(tab, plan.language)
  for sign in wall.signs { follow(wall, sign, plan) }

  // Each entrant and each result has one sign, and every box is at the end of one.
  sent = wall.signs.filter(it => not it.is_bye).map(it => it.who)
  expect Set.of(sent).size == sent.size
  expect plan.entrants.all(it => sent.has(it.dog))
  expect wall.positions.filter(it => not sent.has(named(it.caption))) == []

  check_running_order(tab, wall, plan.language)
  tab.close()
}

test "in each format, every reference leads to its box, and back" {
  set_time_limit(3m)
  check_wall(plan_for(Format.all[each(0..Format.all.size)], each(3, 18)))
}

// A page takes seconds to read, so this tries a few busy plans and not many small ones.
test "in a tangled plan, every reference leads to its box, and back" {
  set_time_limit(3m)
  seed = each(0..12)
  check_wall(Plan {
    ..plan_for(:league, 4 + 2 * seed),
    blocks: tangled_blocks(seed),
    language: Language.all[seed % 2],
  })
}

test "from a knockout to pools and on to a podium of two sheets, every reference leads to its box, and back" {
  set_time_limit(3m)
  var plan = plan_for(:knockout, 35)
  plan.language = each(Language.english, Language.swedish)
  plan.blocks = [
    plan.blocks[0],
    block(2, :pools(7), :block(1), first: 17, name: "Rest"),
    Block {
      id: 3,
      name: "All",
      kind: :podium,
      feeds: [Feed { source: :block(1) }, Feed { source: :block(2) }],
    },
  ]
  check_wall(plan)
}

test "in the largest field, whose numbers are the longest, every reference leads to its box, and back" {
  set_time_limit(5m)
  check_wall(Plan { ..plan_for(:second_chance, max_entrants), language: :swedish })
}

test "on a day that's raced by size, every reference leads to its box in its own class, and back" {
  set_time_limit(3m)
  seed = each(0..4)
  var plan = mixed_plan(:two_cups, 9 + 7 * seed, [:l, :s, none, :l, :xs, :m, :l])
  plan.by_size.is_largest_first = seed % 2 == 1
  plan.by_size.joins = [Join.all[seed]]
  plan.set_language(Language.all[seed % 2])
  if seed >= 2 { plan.blocks = tangled_blocks(seed) }
  check_wall(plan)
}

test "with the largest field in six classes, every reference leads to its box, and back" {
  set_time_limit(5m)
  check_wall(mixed_plan(:knockout, max_entrants, [:xl, :l, :m, :s, :xs, none]))
}

test "with a block that's saved for last, even one that feeds another, every reference leads to its box, and back" {
  set_time_limit(3m)
  (format, position) = each((Format.two_cups, 1), (Format.second_chance, 0), (Format.final_pool, 0))
  var plan = mixed_plan(format, 16, [:l, :s, :l, :l])
  plan.blocks = ticked(plan.blocks, [position])
  check_wall(plan)
}
