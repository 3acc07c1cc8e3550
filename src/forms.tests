type Piece = letter | space | semicolon | backslash | comma
type Name = List<Piece> where it.size <= 4

table spelling(piece: Piece) -> Str {
  :letter    => "é"
  :space     => " "
  :semicolon => ";"
  :backslash => `\`
  :comma     => ","
}

fn written(name: Name) -> Text { name.map(piece => spelling(piece)).join("").trim() }

test "a contest form that's left alone gives back its contest" (
  title: Name,
  seats: Seats,
  parties: [Name; 3],
  threshold: Threshold,
) {
  contest = Contest {
    title: written(title),
    seats,
    parties: parties.map(name => written(name)),
    threshold,
  }

  expect ContestForm.from_contest(contest).contest() == contest
}

test "a precinct form that's left alone gives back its voters" (registered: Size) {
  form = PrecinctForm.from_precinct(0, Precinct { name: "North", registered })
  expect form.registered() == registered
}

test "a threshold has at most two decimals, after a point or a comma" {
  expect parse_threshold(each("", " ", "0", "0,00%")) == 0
  expect parse_threshold(each("4.5", "4,5%", " 04.50 % ")) == 4.5
  expect parse_threshold(each("50", "50.00")) == 50
  expect parse_threshold(each("0.01", ",01")) == 0.01
}

test "anything else is refused as a threshold" {
  expect parse_threshold(each("50.01", "5.125", "5,000", "-1", "-0", "+5", "five", "1e1")) is none
  expect parse_threshold(each("%", "5%%", "%5", ".", "5.", "5,.1", "1 0", "9".repeat(30))) is none
}
