test "endings are found in any number and order" {
  var endings = Endings.new()
  endings.add(["n", "e"])
  endings.add(["e", "k", "a"])
  endings.add(["k", "a"])
  expect endings.offsets_in("gonekane") == [6, 4, 3, 2]
  expect endings.offsets_in("nekat") == []
}
