import ./list_reader { read }

expect repeated(read("Molly, Åsa\nMolly, Bo\nmolly, åsa\nMOLLY, ÅSA")) == ["Molly, Åsa"]

test "newcomers get ids of their own, whatever ids the list has" (ids: Set<Int>, count: u8) {
  listed = ids.keys().map(id => Entrant { id, dog: "Rex" })
  all = joined(listed, read("Molly\n".repeat(count)))
  expect all.size == listed.size + count and all[..listed.size] == listed and has_distinct_ids(all)
}
