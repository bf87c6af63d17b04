expect [1, 2, 3, 4, 11, 12, 13, 21, 112].map(n => Language.english.ordinal(n)).join(" ")
  == "1st 2nd 3rd 4th 11th 12th 13th 21st 112th"

expect [1, 2, 3, 11, 12, 22].map(n => Language.swedish.ordinal(n)).join(" ")
  == "1:a 2:a 3:e 11:e 12:e 22:a"

expect [2, 8, 16].map(n => Language.english.round_name(n))
  == ["Final", "Quarterfinal", "Round of 16"]

expect [16, 32].map(n => Language.swedish.round_name(n)) == ["Åttondelsfinal", "16-delsfinal"]
expect [0, 25, 26, 27, 52].map(letters) == ["A", "Z", "AA", "AB", "BA"]
expect capitalized("åtta") == "Åtta" and capitalized("") == ""
