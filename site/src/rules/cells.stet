// Cuts pasted text into cells. One that's in double quotes may hold separators and line breaks.
//
// Two kinds of character are passed over. *Padding* can't be seen, and is left out round any cell.
// A *stray* is a tab or a semicolon, and is left out at either end of a line.
import unicode

// The strongest is first. A name may hold any that are weaker than its row's.
pub table Separator | text: Str {
  tab               | "\t"
  semicolon         | ";"
  comma             | ","
  dash              | " – "
  hyphen            | " - "
}

pub fn Separator.and_stronger(self) -> [Separator] { Separator.all[..=Int(self)] }

// A cell as it's written, and what follows it. The last cell in a row has no separator.
pub data Cell { written: Str, separator: Separator?, rest: Str }

// The cell that `text` begins with, which may end at any of the separators.
pub fn first(text: Str, separators: [Separator]) -> Cell {
  from text

  if quoted_size(text) is some(size) {
    cell = cut(text, size, separators)
    if trimmed(cell.written[size..]).is_empty() or ends_its_line(text[size..]) { return cell }
  }

  cut(text, 0, separators)
}

// The cells in the row that `text` begins with. There's always at least one. Strays at the row's
// end make no cell, and aren't part of one.
pub fn first_row(text: Str, separators: [Separator]) -> List<Cell> {
  from text

  var row = List<Cell>(), rest = text
  loop {
    cell = first(rest, separators)
    row.push(cell)
    rest = cell.rest
    if cell.separator is none { break }
  }

  while row is [.., before, last]
      and before.separator is some(separator)
      and separator.may_be_stray()
      and ends_its_line(last.written) {
    row.pop()
  }

  written = unicode.split_suffix_where(row[row.size - 1].written, is_stray_or_padding).0
  row[row.size - 1] = Cell { written, separator: none, rest }
  row
}

fn cut(text: Str, start: Size, separators: [Separator]) -> Cell {
  from text

  for at in start..text.size {
    if text[at] == '\n' {
      return Cell { written: text[..at], separator: none, rest: text[at + 1..] }
    }

    for separator in separators {
      // Most bytes begin no separator, and looking at just the one is far quicker.
      if text[at] == separator.text[0] and text.bytes[at..].starts_with(separator.text) {
        return Cell { written: text[..at], separator, rest: text[at + separator.text.size..] }
      }
    }
  }

  Cell { written: text, separator: none, rest: "" }
}

// If `text` opens with a quote, the size up to and including the next one that isn't doubled.
fn quoted_size(text: Str) -> Size? {
  var rest = try skip_padding(text).strip_prefix(`"`)
  loop {
    after = try rest.cut('"').1
    rest = after.strip_prefix(`"`) else return text.size - after.size
  }
}

pub fn Cell.text(self) -> Text {
  whole = trimmed(@written)
  inner = whole.strip_prefix(`"`)?.strip_suffix(`"`) else return whole
  trimmed(inner.replace(`""`, `"`).replace("\r\n", " ").replace("\n", " "))
}

pub fn quoted(text: Str) -> Text { `"` + text.replace(`"`, `""`) + `"` }

// A quote that's left open could be closed on a later line, and swallow the rows between. One that
// follows a letter can't open a cell, and ends the search for any that did.
pub fn may_leave_a_quote_open(line: Str) -> Bool {
  (before, some(_)) = line.cut_last('"') else return false
  unicode.split_suffix_where(before, unicode.is_letter).1.is_empty()
}

// Emails leave zero-width spaces and marks of direction about, which `unicode.trim` would keep. A
// tab or a line break isn't padding, since it ends a cell.
fn is_padding(c: Char) -> Bool {
  c is not '\t' | '\n' and (c.is_space() or unicode.category(c) == :format)
}

fn is_stray(c: Char) -> Bool { c is '\t' | ';' }

fn is_stray_or_padding(c: Char) -> Bool { is_stray(c) or is_padding(c) }

pub fn Separator.may_be_stray(self) -> Bool { @text.chars.all(is_stray) }

pub fn skip_padding(text: Str) -> Str { unicode.split_prefix_where(text, is_padding).1 }

// A quoted cell may have tabs and line breaks at its ends, as well as padding.
pub fn trimmed(text: Str) -> Str {
  unicode.trim_where(text, c => c is '\t' | '\n' or is_padding(c))
}

fn ends_its_line(text: Str) -> Bool {
  rest = unicode.split_prefix_where(text, is_stray_or_padding).1
  rest.is_empty() or rest.starts_with("\n")
}

// The last of the strays that a line begins with, and the text after it. That keeps its padding,
// since a space there may be part of a separator.
pub fn skip_strays(line: Str) -> (Separator?, Str) {
  start = unicode.split_prefix_where(line, is_stray_or_padding).0
  strays = unicode.split_suffix_where(start, is_padding).0
  (Separator.all.first_where(it => strays.ends_with(it.text)), line[strays.size..])
}
