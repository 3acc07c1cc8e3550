// How the tests read a screen, and the sentences that several of them look for.

// The screen with each run of spaces and line breaks as one space.
pub fn squeezed(screen: Str) -> Text { screen.words().list().join(" ") }

// A squeezed screen without its borders, so that a sentence reads on where it has wrapped.
pub fn unwrapped(screen: Str) -> Text { screen.replace("│ ", "") }

pub const changed_outside = "returns.json was changed outside this desk."
pub const reloaded = "Reloaded the election."

pub fn retraction(names: Str) -> Text { "A seat that was certain for {names} no longer is." }

// The parts that the screen doesn't have.
pub fn missing(screen: Str, parts: [Str]) -> List<Text> {
  parts.filter(part => not screen.contains(part)).map(part => copy part)
}
