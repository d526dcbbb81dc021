fn covering_in(listed: [Text], part: Str, style: Capitals) -> List<Text> {
  var entries = Entries<Bool>.new()
  for text in listed { entries.add(text, true) }
  entries.covering_part(part, style).map(entry => entry.text)
}

test covering_in {
  ["ga"], "ga", :lower             => ["ga"]
  ["ga"], "ga", :first             => ["ga"]
  ["Ga", "GA"], "ga", :lower       => []
  ["ga", "Ga"], "ga", :first       => ["Ga"]
  ["GA", "gA"], "ga", :first       => []
  ["ga", "Ga", "gA"], "ga", :upper => ["ga", "Ga", "gA"]
  ["ga", "GA"], "ga", :upper       => ["GA"]
  ["g", "G"], "g", :first          => ["G"]
  ["g", "G"], "g", :upper          => ["g", "G"]
}

test "an entry that's removed covers nothing, and the others stay" {
  var entries = Entries<Bool>.new()
  for text in ["ga", "Ga"] { entries.add(text, true) }
  entries.remove("Ga")
  expect entries.covering_part("ga", each(Capitals.all)).map(entry => entry.text) == ["ga"]
}
