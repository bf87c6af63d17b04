// What the sheets say. Their language belongs to the plan and not to the reader's browser, since
// they're printed for other people.
import json { Json }
import unicode

pub table Language | label: Str | code: Literal {
  english          | "English"  | "en"
  swedish          | "Svenska"  | "sv"
}

pub Language is Json

pub table Word    | english: Str           | swedish: Str {
  pools           | "Pools"                | "Gruppspel"
  knockout        | "Knockout"             | "Slutspel"
  main_cup        | "Main cup"             | "A-slutspel"
  consolation_cup | "Consolation cup"      | "B-slutspel"
  second_chance   | "Second chance"        | "Andra chansen"
  final_pool      | "Final pool"           | "Finalgrupp"
  podium          | "Podium"               | "Prispall"
  start_list      | "Start list"           | "Startlista"
  running_order   | "Running order"        | "Körschema"
  pool            | "pool"                 | "grupp"
  race            | "race"                 | "lopp"
  races           | "races"                | "lopp"
  dog             | "dog"                  | "hund"
  dogs            | "dogs"                 | "hundar"
  bye             | "bye"                  | "frirond"
  byes            | "byes"                 | "frironder"
  page            | "Page"                 | "Sida"
  short_page      | "p."                   | "s."
  part            | "part"                 | "del"
  out_of          | "of"                   | "av"
  within          | "in"                   | "i"
  place           | "place"                | "plats"
  shared          | "shared"               | "delad"
  winner          | "Winner"               | "Vinnare"
  loser           | "Loser"                | "Förlorare"
  winner_of       | "Winner of"            | "Vinnare i"
  loser_of        | "Loser of"             | "Förlorare i"
  final           | "Final"                | "Final"
  semifinal       | "Semifinal"            | "Semifinal"
  quarterfinal    | "Quarterfinal"         | "Kvartsfinal"
  bronze          | "Third place"          | "Bronslopp"
  last_rounds     | "last rounds"          | "avgörandet"
  wins            | "Wins"                 | "Segrar"
  time            | "time"                 | "tid"
  standings       | "Standings"            | "Slutställning"
  finished        | "Finished for the day" | "Klar för dagen"
  red_course      | "Red course"           | "Röd bana"
  blue_course     | "Blue course"          | "Blå bana"
  dog_and_handler | "Dog and handler"      | "Hund och förare"
  not_racing      | "Not in any race"      | "Ej med i något lopp"
  size_class      | "class"                | "klass"
  no_size         | "No size"              | "Utan storlek"
  pool_hint       | "Write each dog's time in its own row, and ring the wins." | "Skriv varje hunds tid på dess egen rad och ringa in segrarna."
}

pub fn Language.say(self, word: Word) -> Text {
  match self {
    :english => word.english
    :swedish => word.swedish
  }
}

pub fn Language.count(self, number: Int, one: Word, many: Word) -> Text {
  "{number} {@say(if number == 1 { one } else { many })}"
}

pub fn Language.ordinal(self, number: Int) -> Text {
  last_digit = if number % 100 is 11..=13 { 0 } else { number % 10 }
  "{number}{ordinal_ending(self, last_digit)}"
}

table ordinal_ending(language: Language, last_digit: Int) -> Str {
  :english | 1      => "st"
  :english | 2      => "nd"
  :english | 3      => "rd"
  :english | _      => "th"
  :swedish | 1 or 2 => ":a"
  :swedish | _      => ":e"
}

pub fn Language.round_name(self, round_size: Int) -> Text {
  match round_size {
    2 => @say(:final)
    4 => @say(:semifinal)
    8 => @say(:quarterfinal)
    _ if self == :english => "Round of {round_size}"
    16 => "Åttondelsfinal"
    else => "{round_size / 2}-delsfinal"
  }
}

// A name that's one of the sheets' own words follows the language, even with a number after it, as
// in "Podium 2". Any other stays as it is.
pub fn translate(name: Str, from: Language, to: Language) -> Text {
  (stem, number) = unicode.split_suffix_where(name, c => c == ' ' or c.is_digit())
  word = Word.all.first_where(it => from.say(it) == stem) else return name
  to.say(word) + number
}

pub fn capitalized(text: Str) -> Text {
  first = unicode.first_graphemes(text, 1)
  unicode.upper(first) + text[first.size..]
}

// A to Z, and then AA, AB and so on.
pub fn letters(index: Int) -> Text {
  last = "{Char('A' + u8(index % 26))}"
  if index < 26 { last } else { letters(index / 26 - 1) + last }
}
