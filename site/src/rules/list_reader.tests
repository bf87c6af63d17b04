import unicode
import ./cells { Separator }
import ./sizes { DogSize }

// Each dog as "name|handler|size".
fn dogs_in(text: Str) -> List<Text> {
  read(text).map(it => "{it.dog}|{it.handler}|{it.size?.letters else ""}")
}

fn each_separator() -> Str { Separator.all[each(0..Separator.all.size)].text }

// What a spreadsheet has to quote, and some text that it doesn't.
const marks: List<Text> = ["\"", "\n", "\r\n", "\t", ";", ",", " - ", " – ", " ", "S", "Ek"]

type Mark = Int where 0 <= it < 11
data Filling { before: List<Mark>, after: List<Mark> }

fn Filling.around(self, word: Str) -> Text {
  [@before, @after].map(side => side.first_items(3).map(it => marks[it]).join("")).join(word)
}

fn as_exported(cell: Str) -> Text {
  if cell.chars.all(unicode.is_letter) { cell } else { `"` + cell.replace(`"`, `""`) + `"` }
}

fn on_one_line(cell: Str) -> Text { cell.replace("\r\n", " ").replace("\n", " ").trim() }

// Lines, numbering and separators

expect dogs_in("Zorro, Anna Lind\r\n\n  Båtsman  \n") == ["Zorro|Anna Lind|", "Båtsman||"]
expect dogs_in(" \n,,\n\t\n\u{a0}").is_empty()
expect dogs_in("Zorro, Anna\n\u{200b}\nMolly") == ["Zorro|Anna|", "Molly||"]
expect dogs_in("1. Zorro, Anna\n2) Molly\n50 Cent") == ["Zorro|Anna|", "Molly||", "50 Cent||"]
expect dogs_in("Zorro - Anna-Lena\nMolly – Bo") == ["Zorro|Anna-Lena|", "Molly|Bo|"]

test dogs_in {
  "Rex, the Great\tÅsa"                            => ["Rex, the Great|Åsa|"]
  "Rex\tAnna\tklass A, B, L"                       => ["Rex|Anna|"]
  "Zorro;Lind, Anna"                               => ["Zorro|Lind, Anna|"]
  "Rex;Anna;S;rädd för barn, cyklar, bilar, skott" => ["Rex|Anna|S"]
  "\tZorro\tAnna\tL"                               => ["Zorro|Anna|L"]
  "1\t101\tZorro\tAnna"                            => ["Zorro|Anna|"]
  "50 Cent, Cia"                                   => ["50 Cent|Cia|"]
  "Loke, M"                                        => ["Loke|M|"]
  "10,000 Maniacs\tCia"                            => ["10,000 Maniacs|Cia|"]
  "1 - Zorro - Anna - "                            => ["Zorro|Anna|"]
  "1 - Zorro, Anna"                                => ["1 - Zorro|Anna|"]
  ",Rex - the Great,"                              => ["Rex - the Great||"]
  "*Star*, Cia\n-"                                 => ["*Star*|Cia|", "-||"]
}

type Edge = nothing | space | tab | semicolon

fn spell_edge(edge: [Edge]) -> Text {
  edge.first_items(3).map(it => ["", " ", "\t", ";"][Int(it)]).join("")
}

test "a line's dog doesn't depend on its numbering, on what's at its ends, or on a note" (
  before: List<Edge>,
  after: List<Edge>,
  size: DogSize?,
  note: Filling,
) {
  separator = each_separator()
  numbering = each("", "2. ", "2)", "2\t", "2.\t", "2{separator}", "• ", "•\t", "* ", "- ", "-\t")
  var line = "Tindra{separator}Anna"
  if size is some(it) {
    // A tab in a note would split the line, and its own words are kept from being sizes.
    remark = on_one_line(note.around("sent")).replace("\t", " ").replace("S", "ca 11")
    line += "{separator}{it.letters}{separator}{remark}"
  }

  expect read(spell_edge(before) + numbering + line + spell_edge(after))
    == [Entrant { id: 0, dog: "Tindra", handler: "Anna", size }]
}

// Headings

expect dogs_in("Hund\nZorro\nMolly") == ["Zorro||", "Molly||"]
expect dogs_in("Hund;Förare\nZorro;Lind, Anna;Large") == ["Zorro|Lind, Anna|L"]
expect dogs_in("Nr\tHund\tFörare\n1\tZorro\tAnna\n2\tMolly\t\tSmall") == ["Zorro|Anna|", "Molly||S"]
expect dogs_in("No, Bo") == ["No|Bo|"]
expect dogs_in("1. Hund, Anna") == ["Hund|Anna|"]
expect dogs_in("Rex, Anna, L, Dog") == ["Rex|Anna|L"]

test "there may be several rows of headings, but none below the first dog" {
  expect dogs_in("Startnr\n#, Dog, Handler\nRex, Bo\nHund, Förare") == ["Rex|Bo|", "Hund|Förare|"]
}

test "a list has the same dogs, whatever headings and blank-looking lines come with it" {
  heading = each("", "Hund", "Dog\t", "Nr\tHund", "#,Dog,Handler", "\u{200b}Hund;Förare")
  blank = each("", "\u{a0}", "\u{200b}", " \u{200e}\u{2060} ", "\u{ad}\t\u{200c}", "3.\u{200b}")
  lines = [blank, heading, blank, "Zorro", blank, "No, Bo", "Rex ❤\u{fe0f}", blank]
  expect dogs_in(lines.join("\n")) == ["Zorro||", "No|Bo|", "Rex ❤\u{fe0f}||"]
}

const column_names: List<Text> = [
  "Hund", "Hundnamn", "Hundens namn", "Namn", "Förare", "Ägare",
  "Dog", "Dog name", "Name", "Handler", "Owner",
]

test "a column's name in either of two cells makes headings, but only of an unnumbered first row" (
  beside: Filling,
  is_handler_first: Bool,
) {
  name = column_names[each(0..column_names.size)]
  separator = each_separator()
  (word, other) =
    (each(name, unicode.upper(name), unicode.lower(name)), as_exported(beside.around("Ras")))
  row = each([word, other], [other, word]).join(separator)
  for (text, count) in [
    ("{row}\nRex", 1),
    ("\n\t{row};\nRex", 1),
    ("1. {row}\nRex", 2),
    ("\t1\t{row}\nRex", 2),
    ("• {row}\nRex", 2),
    ("Molly{separator}Bo{separator}{row}\nRex", 2),
    ("Molly\n{row}\nRex", 3),
    ("Hund\n{row}\nRex", 2),
  ] {
    expect read(text, is_handler_first: is_handler_first).size == count
  }
}

// Quotes

expect dogs_in(`"Rex ""Junior""","Ek, Åsa",M`) == [`Rex "Junior"|Ek, Åsa|M`]
expect dogs_in(`"Bamse" av Ek, Erik`) == [`"Bamse" av Ek|Erik|`]
expect dogs_in("\"Rex, Anna\nMolly, Bo") == [`"Rex|Anna|`, "Molly|Bo|"]
expect dogs_in("\"Rex, Jr\";\t\n;\"Molly;\"\t\"Ek;\nBo\" ;") == ["Rex, Jr||", "Molly;|Ek; Bo|"]

test "only a whole cell is quoted, by the separator that its row uses" {
  expect dogs_in("\"Bamse\", the Great\tÅsa, \"Å\"") == [`"Bamse", the Great|Åsa, "Å"|`]
  expect dogs_in("Rex\tAnna\tL\tsa, \"hej\nMolly\tBo\tS\t12\"") == ["Rex|Anna|L", "Molly|Bo|S"]
  expect dogs_in("\"Rex, Anna\n\"Bamse\" av Ek, Erik \"E\"")
    == [`"Rex|Anna|`, `"Bamse" av Ek|Erik "E"|`]
}

test "a size inside a quoted cell doesn't choose a separator that would cut that cell" {
  expect dogs_in(`Rex;Lind, Anna;"klass A, B, L, osv"`) == ["Rex|Lind, Anna|"]
  expect dogs_in(`Rex, Anna, S, "A; B; L; osv", kommer sent; ring`) == ["Rex|Anna|S"]
}

data SheetRow { dog: Filling, handler: Filling, size: DogSize?, note: Filling }

test "each row of a spreadsheet is one dog, with its own cells, whatever they hold" (
  table: List<SheetRow>,
) {
  separator = each("\t", ";", ",", ", ", " - ")
  numbering = each("", "7{separator}", "\"7\"{separator}", "7. ")
  text = table.map(row => {
    cells = [
      row.dog.around("Rex"),
      row.handler.around("Åsa"),
      row.size?.word else "",
      row.note.around("?"),
    ]
    numbering + cells.map(it => as_exported(it)).join(separator)
  })

  expect read(text.join(each("\n", "\r\n"))) == List.filled_by(table.size, id => Entrant {
    id,
    dog: on_one_line(table[id].dog.around("Rex")),
    handler: on_one_line(table[id].handler.around("Åsa")),
    size: table[id].size,
  })
}

// Sizes

test "a size is read from its letters or its word, in any case, after any separator" {
  separator = each_separator()
  cells = ["xs", "X-SMALL", "S", "small", "m", "Medium", "L", "lArGe", "Xl", "x-large"]
  expect dogs_in(cells.map(it => "Rex{separator}Åsa{separator} {it}").join("\n"))
    == ["XS", "XS", "S", "S", "M", "M", "L", "L", "XL", "XL"].map(it => "Rex|Åsa|{it}")
}

test "the size is the first cell after the handler's that is one" {
  expect dogs_in("1\tRex\tS\tKelpie\t\tL\tM") == ["Rex|S|L"]
  expect dogs_in("Small\nS, M\nRex, Åsa, XXL, Small dog, 1") == ["Small||", "S|M|", "Rex|Åsa|"]
}

// Rows with no dog

test "a row has no dog only if its first name is between a blank cell and a size" {
  for line in ["\tBo\tS\t", "2. , Bo, S", ",Bo,S,kommer sent; ring", `"2","","Bo","Small"`] {
    expect read_list(line, false) == Reading { rows_without_dog: 1 }
  }

  for line in [
    "\tLoke, M", "2\tLoke\tM", "2. \tLoke\tM", "2.,Loke,M", "\t2\tLoke\tM", "- Loke - M",
  ] {
    expect dogs_in(line) == ["Loke|M|"]
  }
}

data Entry { has_first: Bool, has_second: Bool, size: DogSize, note: Filling }

test "nobody is entered from the wrong column, whichever names a table with sizes lacks" (
  table: List<Entry>,
  is_handler_first: Bool,
) {
  separator = each("\t", ";", ",", ", ")
  numbering = each("", separator, "7{separator}", "7.{separator}", "•\t")
  var lines = List<Text>(), expected = List<Entrant>()
  for at, row in table.filter(it => it.has_first or it.has_second) {
    first = if row.has_first { "A{at}" } else { "" }
    second = if row.has_second { "B{at}" } else { "" }
    note = as_exported(row.note.around("?"))
    lines.push(numbering + [first, second, row.size.letters, note].join(separator))

    // A lone name in the first column is taken for the dog's, even if the handlers come first.
    (dog, handler) = if is_handler_first and row.has_second {
      (second, first)
    } else {
      (first, second)
    }

    if not dog.is_empty() {
      expected.push(Entrant { id: expected.size, dog, handler, size: row.size })
    }
  }

  expect read(lines.join("\n"), is_handler_first: is_handler_first) == expected
}

// What can be misread

test "the lines that README.md warns of are read as it says" {
  expect dogs_in("2\t007\tErik") == ["Erik||"]
  expect dogs_in("2. 007\tErik") == ["007|Erik|"]
  expect dogs_in(`"Bamse" och "Lillen"`) == [`Bamse" och "Lillen||`]
  expect dogs_in("Rex;Anna;klass A, B, L") == ["Rex;Anna;klass A|B|L"]
  expect dogs_in("Rex, the Great\t") == ["Rex|the Great|"]
  expect dogs_in("\tBo") == ["Bo||"]
  expect read("Bo\t\tS", is_handler_first: true) == [Entrant { id: 0, dog: "Bo", size: :s }]
}
