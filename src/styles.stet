// Color only adds emphasis. Whatever it marks is also told by a word or a symbol.
import extra/tui { Style }

pub const plain = Style {}
pub const strong = Style { bold: true }
pub const muted = Style { dim: true }
pub const selected = Style { reverse: true }
pub const settled = Style { color: :green }
pub const unsettled = Style { color: :yellow }
pub const warning = Style { color: :red, bold: true }
