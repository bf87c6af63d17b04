// Writes the entrants as text for "Edit", in a way that list_reader.stet reads back.
import ./cells { Separator }
import ./entrants { Entrant }
import ./list_reader

pub fn write(listed: [Entrant]) -> Text {
  List.filled_by(listed.size, at => write_line(listed[at], at + 1)).join("\n")
}

// The plainest of four spellings that reads back.
fn write_line(entrant: Entrant, number: Int) -> Text {
  // Most dogs need no more than this.
  plain = plain_line(entrant)
  if is_safe_unquoted(plain, entrant) { return plain }

  // A number keeps "007" from being taken for numbering, and "Namn" for a heading.
  numbered = "{number}. {plain}"
  if is_safe_unquoted(numbered, entrant) { return numbered }

  // Quotes keep whole a name that has quotes of its own, a bullet as in "- Molly", or a separator
  // with no tab after it as in a lone "Rex, Jr".
  quoted = quoted_line(entrant)
  if reads_back(quoted, entrant) { return quoted }

  // A name such as "1. Rex; Jr" needs both, since quotes don't stop numbering or headings.
  "{number}. {quoted}"
}

// A name may hold any other separator if its line uses tabs.
fn plain_line(entrant: Entrant) -> Text {
  has_separator =
    Separator.all.any(it => entrant.dog.contains(it.text) or entrant.handler.contains(it.text))
  join_cells(entrant, if has_separator { "\t" } else { ", " })
}

fn quoted_line(entrant: Entrant) -> Text {
  handler = if entrant.handler.is_empty() { "" } else { cells.quoted(entrant.handler) }
  join_cells(Entrant { ..entrant, dog: cells.quoted(entrant.dog), handler }, ", ")
}

fn join_cells(entrant: Entrant, separator: Str) -> Text {
  if entrant.size is some(size) {
    return [entrant.dog, entrant.handler, size.letters].join(separator)
  }

  if entrant.handler.is_empty() { entrant.dog } else { entrant.dog + separator + entrant.handler }
}

// A line that reads back alone could still swallow the next ones, by a quote in a name.
fn is_safe_unquoted(line: Str, entrant: Entrant) -> Bool {
  reads_back(line, entrant) and not cells.may_leave_a_quote_open(line)
}

fn reads_back(line: Str, entrant: Entrant) -> Bool {
  list_reader.read(line) == [Entrant { ..entrant, id: 0 }]
}
