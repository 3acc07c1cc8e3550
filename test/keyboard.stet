// What a terminal sends for each key, for the tests and the script to type. Enter is "\r".

pub const up = "\x1b[A"
pub const down = "\x1b[B"
pub const right = "\x1b[C"
pub const left = "\x1b[D"
pub const home = "\x1b[H"
pub const end = "\x1b[F"
pub const page_up = "\x1b[5~"
pub const page_down = "\x1b[6~"
pub const escape = "\x1b"
pub const backspace = "\x7f"
pub const clear_field = "\x15"  // Ctrl-U
pub const ctrl_c = "\x03"

// Pastes this text, so that a tab in it doesn't go to the next field.
pub fn pasted(text: Str) -> Text { "\x1b[200~{text}\x1b[201~" }

// Selects this row's first cell, in a table of up to three parties.
pub fn to_row(row: Size) -> Text { "{home}{left}{left}{down.repeat(row)}" }

// These each change one field of the contest's form, and submit it.
pub fn set_parties(names: Str) -> Text { "c\r\r{clear_field}{names}\r\r" }
pub fn set_threshold(typed: Str) -> Text { "c\r\r\r{clear_field}{typed}\r" }
