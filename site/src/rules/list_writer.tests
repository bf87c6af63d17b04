import ./list_reader { read }
import ./sizes { DogSize }

test "a list that's written out reads back the same" {
  listed = read("Zorro\tLind, Anna\nMolly\n\"Rex; the Bold\"\nSigge, Åke")
  expect listed.size == 4 and read(write(listed)) == listed
}

expect write(read(`Rex "Junior", Åsa`)) == `Rex "Junior", Åsa`

test "a dog whose name looks like numbering is still there after an edit" {
  listed = read("1. 007, Anna\n2. 101\n3. 2.Pac")
  expect listed.map(it => (it.dog, it.handler)) == [("007", "Anna"), ("101", ""), ("2.Pac", "")]
  expect read(write(listed)) == listed
}

test "a list that had the handlers first is written with the dogs first, and keeps its sizes" {
  expect write(read("Anna, Zorro\nMolly", is_handler_first: true)) == "Zorro, Anna\nMolly"
  expect write(read("Åsa, Small, L\nSigge,, XS", is_handler_first: true))
    == "Small, Åsa, L\nSigge, , XS"
}

expect write([Entrant { id: 0, dog: "1. Rex; Jr" }]) == `1. "1. Rex; Jr"`

test "a quote in one name isn't closed by a quote in another, after an edit" {
  listed = entrants.joined([], [`"Rex`, "Molly", `Sigge"`].map(dog => Entrant { id: 0, dog }))
  expect read(write(listed)) == listed
}

// Whatever means something to the reader, and a name that doesn't.
const pieces: List<Text> = [
  "Rex",
  "7",
  ".",
  ")",
  "Hund",
  "#",
  " ",
  "-",
  "–",
  ",",
  ";",
  "\u{200b}",
  "M",
  "\"",
  "\t",
  " - ",
]

type Piece = Int where 0 <= it < 16

fn spell(name: [Piece]) -> Text { name.first_items(4).map(it => pieces[it]).join("") }

test "any list that could have been pasted is the same after an edit" (
  lines: List<(List<Piece>, List<Piece>, DogSize?)>,
  is_handler_first: Bool,
) {
  pasted = lines
    .map(((dog, handler, size)) => "1. {spell(dog)}\t{spell(handler)}\t{size?.word else ""}")
    .join("\n")
  listed = read(pasted, is_handler_first: is_handler_first)
  expect read(write(listed)) == listed
}

test "any list of names that fit on a line is the same after an edit, however they got there" (
  names: List<(List<Piece>, List<Piece>, DogSize?)>,
) {
  named = names.map(((dog, handler, size)) => Entrant {
    id: 0,
    dog: cells.trimmed(spell(dog)),
    handler: cells.trimmed(spell(handler)),
    size,
  })

  listed = entrants.joined([], named.filter(it => not it.dog.is_empty()))
  expect read(write(listed)) == listed
}
