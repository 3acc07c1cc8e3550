// The calls after each of these lists of parties in turn, with no seat certain any more.
fn after(lists: [List<Text>]) -> Text {
  var calls = Calls.new(["Red", "Blue", "Green", "Gold"], [3, 2, 1, 0])
  for parties in lists { calls.update(parties, List.filled(parties.size, 0)) }
  present = calls.present.map(call => "{call.party} {call.seats}").join(", ")
  "{present} |{calls.gone.map(call => " {call.party} {call.seats}").join(",")}"
}

test "a new name is a renaming only in the column of a name that goes in the same change" {
  expect after([["Rose", "Green", "Pink"]]) == "Rose 3, Green 1, Pink 0 | Blue 2"
  expect after([["Red", "Blue"], ["Red", "Blue", "Pink"]]) == "Red 3, Blue 2, Pink 0 | Green 1"
  expect after([["Rose", "Blue"], ["Red", "Blue"]]) == "Red 3, Blue 2 | Green 1"
}

test "a name that's being warned of isn't new, and takes its own calls to another's column" {
  expect after([["Red", "Blue"], ["Red", "GREEN"]]) == "Red 3, GREEN 1 | Blue 2"
  expect after([["Red", "Blue"], ["Red", "Gold"]]) == "Red 3, Gold 2 | Green 1"
}
