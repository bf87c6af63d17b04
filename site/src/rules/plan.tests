import ./draw { Draw }

test "each format fills its blocks" {
  sizes = Format.all.map(it => Draw(12, it.blocks(:english)).stages.map(stage => stage.seeds.size))
  expect sizes == [[12, 6, 6, 3], [12, 6, 3], [12, 3], [12, 8, 3], [12, 3], [12, 3, 3]]
  expect Format.all.all(it => blocks.is_connected(it.blocks(:swedish)))
}

test "suggested names follow the language, and typed ones stay" {
  var plan = example()
  plan.blocks[2].name = "Korvcupen"
  plan.set_language(:swedish)
  expect plan.blocks.map(it => it.name) == ["Gruppspel", "A-slutspel", "Korvcupen", "Prispall"]
}

test "a second podium's suggested name follows the language" {
  var plan = example()
  plan.blocks[2].name = blocks.unused_name(plan.blocks, "Podium")
  plan.set_language(:swedish)
  expect plan.blocks[2].name == "Prispall 2"
}

// A format with blocks added to it, named as the page names them.
fn built_in(language: Language, format: Format, added: [blocks.Kind]) -> Plan {
  var list = format.blocks(language)
  for kind in added {
    name = blocks.unused_name(list, language.say(kind.word()))
    list.push(blocks.Block { id: blocks.unused_id(list), name, kind, feeds: [] })
  }

  Plan { entrants: [], blocks: list, language }
}

test "the blocks get the same names whether the language is chosen first or last" (
  from: Language,
  to: Language,
  format: Format,
  added: List<blocks.Kind>,
) {
  var plan = built_in(from, format, added)
  plan.set_language(to)
  expect plan == built_in(to, format, added)
}

test "a plan reads back from JSON, unless its blocks have come apart" {
  text = json.encode(example())
  expect json.try_decode<Plan>(text) == example()
  expect json.try_decode<Plan>(text.replace(`{"block":2}`, `{"block":9}`)) is none
  expect json.try_decode<Plan>("\{}") is none
}

test "a new event doesn't race by size" {
  expect not example().by_size.is_on
  expect not Plan { ..example(), by_size: BySize { is_on: true } }.emptied().by_size.is_on
}

test "the example is still the example once its dogs have sizes" {
  var plan = example()
  plan.entrants = plan.entrants.map(it => Entrant { ..it, size: :m })
  expect plan.is_example()
}

test "no format saves a block for last" (format: Format, language: Language) {
  expect not format.blocks(language).any(it => it.is_saved_for_last)
}
