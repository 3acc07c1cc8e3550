// The share of the votes that a party needs to get any seat.

pub type Percent = Decimal(2)

// 0 means that there's no threshold.
pub type Threshold = Percent where 0 <= it <= 50

// 100%, in a Threshold's units.
const whole = 10_000

pub fn Threshold.is_set(self) -> Bool { self > 0 }

// As it would be typed, such as 4.5.
pub fn Threshold.percentage(self) -> Text { @text().without_trailing_zeros() }

// The rule: a party has votes, and at least this share of all parties' votes.
pub spec fn reaches(threshold: Threshold, count: Int, total: Int) -> Bool {
  count > 0 and count * 100 * 100 >= threshold.units * total
}

// The votes that seats are shared by. A party that's below the threshold has none.
pub spec fn qualifying(threshold: Threshold, votes: [Size]) -> [Size] {
  votes.map(count => if reaches(threshold, count, votes.sum()) { count } else { Size(0) })
}

// The threshold's share of so many votes, rounded up.
pub spec fn bar_at(threshold: Threshold, total: Int) -> Int {
  claim (result - 1) * 10_000 < threshold.units * total <= result * 10_000

  (threshold.units * total).ceil_div(10_000)
}

pub fn Threshold.bar(self, total: Int) -> Int {
  require total >= 0

  claim result == bar_at(self, total)

  Int((i128(total) * @units + whole - 1) / whole)
}

// The most votes that there can be in all without the bar rising above this one.
pub fn Threshold.largest_total(self, bar: Int) -> Int {
  require self > 0, bar >= 0

  claim @units * result <= bar * 10_000 < @units * (result + 1)

  Int(i128(bar) * whole / @units)
}

pub fn Threshold.is_reached(self, count: Int, total: Int) -> Bool {
  claim result == reaches(self, count, total)

  count > 0 and i128(count) * whole >= i128(total) * @units
}

pub fn Threshold.apply(self, votes: [Size]) -> List<Size> {
  claim result == qualifying(self, votes)

  total = votes.sum()
  votes.map(count => if @is_reached(count, total) { count } else { Size(0) })
}
