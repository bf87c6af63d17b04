fn pairs(text: Str) -> List<Text> { read(text).map(it => "{it.dog}|{it.handler}") }

expect pairs("Zorro, Anna Lind\r\n\n  Båtsman  \n") == ["Zorro|Anna Lind", "Båtsman|"]
expect pairs("Hund;Förare\nZorro;Lind, Anna;Large") == ["Zorro|Lind, Anna"]
expect pairs("Nr\tHund\tFörare\n1\tZorro\tAnna\n2\tMolly\t\tSmall") == ["Zorro|Anna", "Molly|"]
expect pairs("1. Zorro, Anna\n2) Molly\n50 Cent") == ["Zorro|Anna", "Molly|", "50 Cent|"]
expect pairs(" \n,,\n\t\n\u{a0}").is_empty()
expect pairs("Zorro - Anna-Lena\nMolly – Bo") == ["Zorro|Anna-Lena", "Molly|Bo"]

test "a list that's written out reads back the same" {
  listed = read("Zorro\tLind, Anna\nMolly\nRex; the Bold\t\nSigge, Åke")
  expect listed.size == 4 and read(write(listed)) == listed
}

expect write(read("Anna, Zorro\nMolly").map(it => it.swapped())) == "Zorro, Anna\nMolly"
expect repeated(read("Molly, Åsa\nMolly, Bo\nmolly, åsa\nMOLLY, ÅSA")) == ["Molly, Åsa"]

test "a dog whose name looks like numbering is still there after an edit" {
  expect pairs(write(read("1. 007, Anna\n2. 101\n3. 2.Pac"))) == ["007|Anna", "101|", "2.Pac|"]
}

// Whatever means something to the reader, and a name that doesn't.
const pieces: List<Text> = [
  "Rex",
  "7",
  ".",
  ")",
  "Hund",
  "#",
  " ",
  "-",
  "–",
  ",",
  ";",
  "\u{200b}",
  "M",
]

type Piece = Int where 0 <= it < 13

fn spell(name: [Piece]) -> Text { name.first_items(4).map(it => pieces[it]).join("") }

test "any list that could have been pasted is the same after an edit" (
  lines: List<(List<Piece>, List<Piece>, DogSize?)>,
  is_handler_first: Bool,
) {
  pasted = lines
    .map(((dog, handler, size)) => "1. {spell(dog)}\t{spell(handler)}\t{size?.word else ""}")
    .join("\n")
  listed = read(pasted, is_handler_first: is_handler_first)
  expect read(write(listed)) == listed
}

expect pairs("Hund\nZorro\nMolly") == ["Zorro|", "Molly|"]
expect pairs("Zorro, Anna\n\u{200b}\nMolly") == ["Zorro|Anna", "Molly|"]

test "a list has the same dogs, whatever headings and blank-looking lines come with it" {
  heading = each("", "Hund", "Dog\t", "Nr\tHund", "#,Dog,Handler", "\u{200b}Hund;Förare")
  blank = each("", "\u{a0}", "\u{200b}", " \u{200e}\u{2060} ", "\u{ad}\t\u{200c}", "3.\u{200b}")
  expect pairs([blank, heading, blank, "Zorro", blank, "No, Bo", "Rex ❤\u{fe0f}", blank].join("\n"))
    == ["Zorro|", "No|Bo", "Rex ❤\u{fe0f}|"]
}

test "newcomers get ids of their own, whatever ids the list has" (ids: Set<Int>, count: u8) {
  listed = ids.keys().map(id => Entrant { id, dog: "Rex" })
  all = joined(listed, read("Molly\n".repeat(count)))
  expect all.size == listed.size + count and all[..listed.size] == listed and has_distinct_ids(all)
}

fn sizes_in(text: Str) -> List<DogSize?> { read(text).map(it => it.size) }

test "a size is read from its letters or its word, in any case, after any separator" {
  separator = separators[each(0..separators.size)]
  cells = ["xs", "X-SMALL", "S", "small", "m", "Medium", "L", "lArGe", "Xl", "x-large"]
  expect sizes_in(cells.map(it => "Rex{separator}Åsa{separator} {it}").join("\n"))
    == [:xs, :xs, :s, :s, :m, :m, :l, :l, :xl, :xl]
}

test "the size is the first cell after the handler's that is one" {
  expect sizes_in("1\tRex\tS\tKelpie\t\tL\tM") == [:l]
  expect sizes_in("Small\nS, M\nRex, Åsa, XXL, Small dog, 1") == [none, none, none]
}

test "a list that has the handlers first keeps its sizes" {
  expect write(read("Åsa, Small, L\nSigge,, XS").map(it => it.swapped()))
    == "Small, Åsa, L\nSigge, , XS"
}

// Each dog as "name|handler|size".
fn dogs_in(text: Str) -> List<Text> {
  read(text).map(it => "{it.dog}|{it.handler}|{it.size?.letters else ""}")
}

expect dogs_in(`"Rex ""Junior""","Ek, Åsa",M`) == [`Rex "Junior"|Ek, Åsa|M`]
expect dogs_in(`"Bamse" av Ek, Erik`) == [`"Bamse" av Ek|Erik|`]
expect dogs_in("\"Rex, Anna\nMolly, Bo") == [`"Rex|Anna|`, "Molly|Bo|"]
