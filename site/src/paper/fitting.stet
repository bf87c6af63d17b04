// SVG text neither wraps nor clips, so a long name has to be made to fit before it's drawn.
import unicode

pub data Fitted { text: Text, size: F64 }

// Text shrinks to this share of its size before any of it is cut off.
const smallest = 0.7

// Text that may not be cut shrinks as far as it has to.
pub fn fit(text: Str, size: F64, width: F64, may_cut: Bool) -> Fitted {
  claim may_cut or result.text == text

  needed = ems(text)
  if needed * size <= width { return Fitted { text, size } }
  if not may_cut or needed * size * smallest <= width {
    return Fitted { text, size: width / needed }
  }

  var kept = "", room = width / (size * smallest) - ems("…")
  for letter in unicode.graphemes(text) {
    room -= ems(letter)
    if room < 0.0 { break }
    kept.add(letter)
  }

  Fitted { text: "{kept.trim()}…", size: size * smallest }
}

// How wide text is at a size of 1.
pub fn ems(text: Str) -> F64 {
  var total = 0.0
  for letter in text.chars { total += letter_width(letter) }
  total
}

// These are a little over the widths of bold Arial, which is the widest type on the sheets.
fn letter_width(letter: Char) -> F64 {
  match letter {
    ' ' | 'i' | 'j' | 'l' | 'I' | '.' | ',' => 0.28
    'f' | 't' | 'r' | '(' | ')' | '-' | ':' | '·' => 0.39
    '0'..='9' | 'a' | 'c' | 'e' | 'k' | 's' | 'v' | 'x' | 'y' | 'z' | 'å' | 'ä' => 0.56
    'm' | 'w' | 'M' | 'W' | 'æ' | '@' | '%' => 0.95
    'a'..='z' | 'à'..='ÿ' => 0.62
    '!'..='ß' => 0.78
    else => 1.2
  }
}

expect fit("Zorro", 4.0, 40.0, may_cut: true) == Fitted { text: "Zorro", size: 4.0 }
expect fit("Zorro", 4.0, 10.0, may_cut: true).text == "Zorro"
expect 3.5 < fit("Zorro", 4.0, 10.0, may_cut: true).size < 3.6
expect fit("Zorro the Magnificent", 4.0, 12.0, may_cut: true).text == "Zorro…"
expect 3.5 < fit("1057", 5.2, 8.0, may_cut: false).size < 3.6
