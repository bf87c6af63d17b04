// SVG text neither wraps nor clips, so a long name has to be made to fit before it's drawn.
import unicode

pub data Fitted { text: Text, size: F64 }

// What text may lose if it's too long. A dog's name loses its middle, since litter mates share the
// beginning.
pub type Cut = nothing | end | middle

// Text shrinks to this share of its size before any of it is cut off.
const smallest = 0.7

// Text that may not be cut shrinks as far as it has to.
pub fn fit(text: Str, size: F64, width: F64, cut: Cut) -> Fitted {
  claim cut != :nothing or result.text == text

  needed = ems(text)
  if needed * size <= width { return Fitted { text, size } }
  if cut == :nothing or needed * size * smallest <= width {
    return Fitted { text, size: width / needed }
  }

  room = width / (size * smallest) - ems("…")
  tail = if cut == :middle { ending(unicode.trim(text), room) } else { "" }
  head = letters_within(unicode.graphemes(text).list(), room - ems(tail))
  Fitted { text: "{head.join("").trim()}…{tail}", size: size * smallest }
}

// The last word, or if that doesn't fit, as much of it as takes half the room.
fn ending(text: Str, room: F64) -> Text {
  (_, word) = unicode.split_suffix_where(text, c => not c.is_space())
  if ems(word) <= room { return word }
  letters_within(unicode.graphemes(word).list().reversed(), room / 2.0).reversed().join("")
}

// As many as fit, from the first.
fn letters_within(letters: [Str], room: F64) -> [Str] {
  var left = room
  for at, letter in letters {
    left -= ems(letter)
    if left < 0.0 { return letters[..at] }
  }

  letters
}

// How wide text is at a size of 1.
pub fn ems(text: Str) -> F64 {
  var total = 0.0
  for letter in text.chars { total += letter_width(letter) }
  total
}

// These are a little over the widths of bold Arial, which is the widest type on the sheets.
fn letter_width(letter: Char) -> F64 {
  match letter {
    ' ' | 'i' | 'j' | 'l' | 'I' | '.' | ',' => 0.28
    'f' | 't' | 'r' | '(' | ')' | '-' | ':' | '·' => 0.39
    '0'..='9' | 'a' | 'c' | 'e' | 'k' | 's' | 'v' | 'x' | 'y' | 'z' | 'å' | 'ä' => 0.56
    'm' | 'w' | 'M' | 'W' | 'æ' | '@' | '%' => 0.95
    'a'..='z' | 'à'..='ÿ' => 0.62
    '!'..='ß' => 0.78
    else => 1.2
  }
}

expect fit("Zorro", 4.0, 40.0, :end) == Fitted { text: "Zorro", size: 4.0 }
expect fit("Zorro", 4.0, 10.0, :end).text == "Zorro"
expect 3.5 < fit("Zorro", 4.0, 10.0, :end).size < 3.6
expect fit("Zorro the Magnificent", 4.0, 12.0, :end).text == "Zorro…"
expect 3.5 < fit("1057", 5.2, 8.0, :nothing).size < 3.6
