type Piece = letter | space | semicolon | backslash | comma
type Name = List<Piece> where it.size <= 4

table spelling(piece: Piece) -> Str {
  :letter    => "é"
  :space     => " "
  :semicolon => ";"
  :backslash => `\`
  :comma     => ","
}

fn written(name: Name) -> Text { name.map(piece => spelling(piece)).join("").trim() }

test "a contest form that's left alone gives back its contest" (
  title: Name,
  seats: Seats,
  parties: [Name; 3],
) {
  contest = Contest { title: written(title), seats, parties: parties.map(name => written(name)) }
  expect ContestForm.from_contest(contest).contest() == contest
}

test "a precinct form that's left alone gives back its voters" (registered: Size) {
  form = PrecinctForm.from_precinct(0, Precinct { name: "North", registered })
  expect form.registered() == registered
}
