const litter_mate = "Lilla Skogsgläntans Midsommar Dröm"

expect fit(litter_mate, 4.0, 30.0, :middle).text == "Lilla Skogsgl…Dröm"
expect fit(litter_mate, 4.0, 11.5, :middle).text == "…Dröm"
expect fit(litter_mate, 4.0, 10.0, :middle).text == "Lil…m"
expect fit("Skogsgläntansmidsommardröm", 4.0, 20.0, :middle).text == "Skog…rdröm"

expect fit("Lilla Skogsgläntans\u{a0}Dro\u{308}m ", 4.0, 30.0, :middle).text
  .ends_with("…Dro\u{308}m")

const pieces: List<Text> = ["Lilla", "i", "WWW", "ö", "o\u{308}", "🐕", " ", "  ", "-"]

type Piece = Int where 0 <= it < 9
type Width = Int where 10 <= it <= 60

test "a dog's name that's cut fits, keeps both ends, and keeps its last word if there's room" (
  name: List<Piece>,
  width: Width,
) {
  whole: Text = name.map(it => pieces[it]).join("").trim()
  fitted = fit(whole, 4.0, F64(width), :middle)
  expect ems(fitted.text) * fitted.size <= F64(width) + 0.001 and fitted.size >= 2.799
  (head, some(tail)) = fitted.text.cut_text("…") else {
    expect fitted.text == whole
    return
  }

  expect whole.starts_with(head) and whole.ends_with(tail) and head.size + tail.size < whole.size
  last_word = whole.split(' ').list().last() else panic("a name that's cut has a word")
  if ems("…{last_word}") * fitted.size < F64(width) - 0.001 { expect tail == last_word }
}
