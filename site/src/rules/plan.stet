// All that the secretary decides. Everything on the sheets is worked out from this.
import json { Json }
import time
import ./blocks { Blocks }
import ./classes { BySize }
import ./entrants { Entrant, Entrants }
import ./formats { Format }
import ./list_reader
import ./words { Language }

pub type Paper = a4 | a3
pub type Minutes = Int where 1 <= it <= 60, "Give from 1 to 60 minutes."

pub data Plan {
  title: Text = "",
  details: Text = "",
  entrants: Entrants,
  blocks: Blocks,
  language: Language = :english,
  paper: Paper = :a4,
  has_lists: Bool = true,
  first_race: time.TimeOfDay? = none,
  minutes_per_race: Minutes = 3,
  by_size: BySize = BySize {},
}

pub Paper is Json
pub Plan is Json

pub fn Plan.set_language(edit self, language: Language) {
  // allow(slow-guard): a plan has only a handful of blocks.
  @blocks =
    @blocks.map(it => blocks.Block { ..it, name: words.translate(it.name, @language, language) })
  @language = language
}

// The next event is likely to be printed in the same way.
pub fn Plan.emptied(self) -> Plan {
  Plan {
    entrants: [],
    blocks: Format.one_cup.blocks(@language),
    language: @language,
    paper: @paper,
    by_size: BySize {},
  }
}

// The first visit opens on this, to show what the page makes.
pub fn example() -> Plan {
  Plan {
    title: "Vårduellen",
    details: "Björkhaga Agilityklubb · 15 May 2027",
    entrants: list_reader.read(example_entrants),
    blocks: Format.two_cups.blocks(:english),
    first_race: time.TimeOfDay.of(10, 0, 0),
  }
}

// It's still the example after some playing about, until it gets another name or other dogs.
pub fn Plan.is_example(self) -> Bool {
  original = example()
  @title == original.title
    and @entrants.any(it => original.entrants.has(Entrant { ..it, size: none }))
}

const example_entrants = """
  Zorro, Anna Lindqvist
  Tindra, Erik Sjöberg
  Båtsman, Malin Åkesson
  Ronja, Johan Ek
  Sigge, Sara Nyström
  Vilda, Oskar Holm
  Loke, Elin Bergström
  Smilla, Amir Haddad
  Kanel, Karin Öberg
  Blixten, Nils Forsberg
  Doris, Linnéa Wall
  Frasse, Mikko Laine
  Lakrits, Ingrid Dahl
  Pippi, Gustav Hedlund
  """
