// The list of entrants. list_reader.stet reads one from text, and list_writer.stet writes it back.
import json { Json }
import unicode
import ./sizes { DogSize }

// A bracket of this many takes seventeen sheets, which is as far as one can be split.
pub const max_entrants = 256

pub data Entrant { key id: Int, dog: Text, handler: Text = "", size: DogSize? = none }
pub Entrant is Json

// The order is the seeding, best first.
pub type Entrants = List<Entrant> where it.size <= max_entrants and has_distinct_ids(it)

fn has_distinct_ids(entrants: [Entrant]) -> Bool {
  Set.of(entrants.map(it => it.id)).size == entrants.size
}

pub fn Entrant.label(self) -> Text {
  if @handler.is_empty() { @dog } else { "{@dog}, {@handler}" }
}

// Names have the same key if they differ only in case, in spacing or in how an accent was typed.
pub fn key_of(name: Str) -> Text { unicode.words(unicode.name_key(name)).join(" ") }

// Those who seem to be listed more than once. Two dogs may well share a name, but hardly a handler
// too.
pub fn repeated(entrants: [Entrant]) -> List<Text> {
  groups = entrants.group_by(it => key_of(it.label()))
  groups.values().filter(group => group.size > 1).map(group => group[0].label())
}

// The newcomers are seeded last, and get ids that aren't in use.
pub fn joined(listed: [Entrant], newcomers: [Entrant]) -> List<Entrant> {
  used = Set.of(listed.map(it => it.id))
  var all = listed.list(), id = 0
  for newcomer in newcomers {
    while used.has(id) { id += 1 }
    all.push(Entrant { ..newcomer, id })
    id += 1
  }

  all
}
