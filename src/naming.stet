// How the names of precincts and parties are compared, and how they're shown.
import unicode

const dot_above: Char = '\u{307}'

// Two names are the same if their keys are. A key ignores case, and white space at either end. It
// has one letter for I, ı, İ and i, and one space for any run of white space. Other accents count.
pub fn key(name: Str) -> Text {
  folded = unicode.words(unicode.name_key(name)).join(" ")
  if folded.is_ascii() { return folded }

  // İ has been folded to an i and a dot above. That's all, unless an accent is left on its own.
  plain = folded.replace("ı", "i").replace("i\u{307}", "i")
  if plain.chars.any(char => char is '\u{300}'..='\u{36f}') {
    with_accents_joined(plain)
  } else {
    plain
  }
}

// An accent may now join its i, and one that's below may have come between an i and its dot.
fn with_accents_joined(folded: Str) -> Text {
  var plain = "", is_on_i = false
  for char in unicode.nfd(folded).chars {
    if unicode.category(char) is not :nonspacing_mark { is_on_i = char == 'i' }
    if not (is_on_i and char == dot_above) { plain.push_char(char) }
  }

  // Composed again, an ö doesn't contain an o.
  unicode.nfc(plain)
}

expect key(each("Kadıköy", "KADIKÖY", "KADİKO\u{308}Y", " kadiköy\u{a0}")) == "kadiköy"
expect key("Old \t\u{a0}Town") == "old town"

// A name, or a sentence that has names in it, as one line whose width can be measured. A tab is a
// space, a direction mark is left out, and any other control character is �, as in a table's cell.
pub fn one_line(text: Str) -> Text {
  unicode.format_table([[text.replace("\t", " ")]], []).trim_end()
}

expect one_line("7\t\tHar\nbor\u{200f}") == "7  Har�bor"
