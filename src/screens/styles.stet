// The colors and other styles that the screens share.
import extra/tui { Style }

pub const plain = Style {}
pub const muted = Style { dim: true }
pub const selected = Style { reverse: true }
pub const picked = Style { color: :cyan, bold: true }
pub const repeated_partners = Style { color: :yellow, bold: true }
pub const repeated_opponents = Style { color: :magenta }
pub const good = Style { color: :green }
pub const bad = Style { color: :red, bold: true }
