import ./model

fn seats_of(votes: [Size], seats: Seats) -> List<Size> {
  allocate(votes, seats).map(award => award.seats)
}

test "seats go to the highest quotients" {
  expect seats_of([100_000, 80_000, 30_000, 20_000], 8) == [4, 3, 1, 0]
  expect seats_of([0, 1], 5) == [0, 5]
}

test "nobody has a seat before there are votes" {
  expect allocate([0, 0], 3) == [Award { seats: 0 }, Award { seats: 0 }]
}

test "a tied seat goes to nobody" {
  expect allocate([200, 100, 99], 2)
    == [Award { seats: 1, is_tied: true }, Award { seats: 0, is_tied: true }, Award { seats: 0 }]
}

test "equal quotients aren't a tie if there's a seat for each" {
  expect allocate([200, 100], 3) == [Award { seats: 2 }, Award { seats: 1 }]
}

test "one vote decides, even where a float couldn't tell" {
  expect allocate([1 << 54, (1 << 54) + 1], 1) == [Award { seats: 0 }, Award { seats: 1 }]
}

fn check_against_model(votes: [Size], seats: Seats) {
  outcomes = model.outcomes(votes, seats)
  for party, award in allocate(votes, seats) {
    possible = outcomes.map(won => won[party])
    expect possible.min() == some(award.seats)
    expect possible.max() == some(award.seats + if award.is_tied { 1 } else { 0 })
  }
}

test "every small election agrees with the model" {
  for code in 1..1000 {
    for seats in 1..=6 {
      check_against_model([code % 10, code / 10 % 10, code / 100], seats)
    }
  }
}

type Multiple = Size where 1 <= it <= 12
type FewSeats = Seats where it <= 15

// Multiples of one number often tie.
test "six parties with large counts agree with the model" (
  multiples: [Multiple; 6],
  unit: u32,
  seats: FewSeats,
) {
  check_against_model(multiples.map(multiple => Size(multiple * (Int(unit) + 1))), seats)
}
