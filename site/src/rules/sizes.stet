// A dog's size, which sets the height of its jumps.
import json { Json }

// The letters are the same in both languages.
pub table DogSize | letters: Str | word: Str {
  xs              | "XS"         | "X-Small"
  s               | "S"          | "Small"
  m               | "M"          | "Medium"
  l               | "L"          | "Large"
  xl              | "XL"         | "X-Large"
}

pub DogSize is Json

pub fn read(cell: Str) -> DogSize? {
  DogSize.all.first_where(
    it => cell.equals_no_case_ascii(it.letters) or cell.equals_no_case_ascii(it.word)
  )
}
