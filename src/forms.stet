// The forms for the contest and for a precinct: what's been typed, its fields, and what it means.
import unicode
import extra/term_ui as ui
import ./allocation { Seats, max_seats }
import ./election { Contest, Precinct }
import ./styles
import ./threshold { Percent, Threshold }

pub type BadNumber = seats | threshold | voters

pub BadNumber is Shown {
  fn text(self) -> Text {
    match self {
      :seats => "The seats have to be a number from 1 to {max_seats.with_commas()}."
      :threshold => "The threshold has to be a percentage from 0 to 50, with at most two decimals."
      :voters => "The voters have to be a whole number, from 0 up."
    }
  }
}

// Commas are allowed only between thousands, so that "12,5" isn't taken for 125.
fn parse_count(typed: Str) -> Size? {
  text = typed.trim()
  count = try Size.of(try text.replace(",", "").parse_digits(10))
  if text.contains(",") and text != count.with_commas() { none } else { count }
}

expect parse_count(each("1250", " 1,250 ")) == 1250
expect parse_count(each("", "-1", "12,5", "1.5", "99999999999999999999")) is none

// A blank means none. A third decimal is refused even if it's 0, so that "5,000" isn't taken for 5.
fn parse_threshold(typed: Str) -> Threshold? {
  if typed.is_blank() { return 0 }
  number = typed.trim().trim_suffix("%").trim_end().replace(",", ".")
  if not number.bytes.all(byte => byte.is_digit() or byte == '.') { return none }
  if number.cut('.').1 is some(decimals) and not 1 <= decimals.size <= 2 { return none }
  Threshold.of(try Percent.read(number))
}

// Names are typed with semicolons between them, and `\;` stands for a semicolon inside one.
fn split_names(typed: Str) -> List<Text> {
  var names = List<Text>()
  for piece in typed.split(';') {
    if edit names.last() is some(name) and name.ends_with(`\`) {
      _ = name.pop()
      name.add(";{piece}")
    } else {
      names.push(piece)
    }
  }

  names.map(name => copy unicode.trim(name))
}

fn join_names(names: [Text]) -> Text {
  escaped = names.map(name => name.replace(";", `\;`))
  escaped.map(name => if name.ends_with(`\`) { "{name} " } else { name }).join("; ")
}

expect split_names(`Red;Peace\; Bread ; Blue`) == ["Red", "Peace; Bread", "Blue"]

// An input that shows each tab as one space, and keeps the tabs until it's edited. Returns true at
// Enter.
pub fn input(name: Str, edit value: Text, hint: Str) -> Bool {
  shown = value.replace("\t", " ")
  var typed = copy shown
  is_entered = ui.text_input(name, edit typed, placeholder: hint)
  if typed != shown { value = typed }
  is_entered
}

// Returns true at Enter.
fn field(name: Str, edit value: Text, hint: Str) -> Bool {
  var is_entered = false
  ui.row(() => {
    ui.label(name, width: :fixed(10))
    is_entered = input(name, edit value, hint)
  })

  is_entered
}

// The fields take Enter themselves, so `ui.key_help` wouldn't list it.
pub fn help(escape_action: Str) {
  ui.label("Enter goes on, and Escape {escape_action}.", style: styles.muted)
}

pub data ContestForm {
  title: Text = "",
  seats: Text = "",
  parties: Text = "",
  threshold: Text = "",
}

pub fn ContestForm.from_contest(contest: Contest) -> ContestForm {
  ContestForm {
    title: contest.title,
    seats: "{contest.seats}",
    parties: join_names(contest.parties),
    threshold: if contest.threshold.is_set() { contest.threshold.percentage() } else { "" },
  }
}

// Returns true when Enter is pressed in the last field.
pub fn ContestForm.show(edit self) -> Bool {
  if field("Title", edit @title, "Riverton council") { ui.focus("Seats") }
  if field("Seats", edit @seats, "how many are being filled") { ui.focus("Parties") }
  if field("Parties", edit @parties, "in ballot order, as in Red; Blue; Green") {
    ui.focus("Threshold")
  }

  field("Threshold", edit @threshold, "as in 5%, or blank for none")
}

pub fn ContestForm.contest(self) -> Contest {
  count = parse_count(@seats) else fail BadNumber.seats
  seats = Seats.of(count) else fail BadNumber.seats
  threshold = parse_threshold(@threshold) else fail BadNumber.threshold
  Contest { title: unicode.trim(@title), seats, parties: split_names(@parties), threshold }
}

// `row` is the precinct that's being changed, or none for a new one.
pub data PrecinctForm { row: Size? = none, name: Text = "", voters: Text = "" }

pub fn PrecinctForm.from_precinct(row: Size, precinct: Precinct) -> PrecinctForm {
  PrecinctForm { row, name: precinct.name, voters: "{precinct.registered}" }
}

// Returns true when Enter is pressed in the last field.
pub fn PrecinctForm.show(edit self) -> Bool {
  if field("Name", edit @name, "the precinct's name") { ui.focus("Voters") }
  field("Voters", edit @voters, "how many are registered there")
}

pub fn PrecinctForm.registered(self) -> Size { parse_count(@voters) else fail BadNumber.voters }
