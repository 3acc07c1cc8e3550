// A report that's being typed, a digit at a time.

// A cell that's none is blank, which isn't the same as a party with no votes.
pub type Entry {
  pub readonly cells: List<Size?>,
  // The first digit in a cell replaces what was there, as in a spreadsheet.
  is_fresh: Bool = true,
}

pub fn Entry.blank(parties: Size) -> Entry { Entry { cells: List.filled(parties, none) } }
pub fn Entry.from_votes(votes: [Size]) -> Entry { Entry { cells: votes.map(count => some(count)) } }

// Returns false if the number would be too large to hold.
pub fn Entry.type_digit(edit self, column: Size, digit: Size) -> Bool {
  before = if @is_fresh { 0 } else { @cells[column] else 0 }
  @cells[column] = Size.of(before * 10 + digit) else return false
  @is_fresh = false
  true
}

pub fn Entry.erase_digit(edit self, column: Size) {
  @cells[column] = if @cells[column] is some(count) and count >= 10 { count / 10 } else { none }
  @is_fresh = false
}

pub fn Entry.leave_cell(edit self) { @is_fresh = true }
