// The styles and small widgets that the screens share.
import extra/term_ui as ui
import extra/tui { Style }
import ../app { Notice }

pub const plain = Style {}
pub const muted = Style { dim: true }
pub const selected = Style { reverse: true }
pub const picked = Style { color: :cyan, bold: true }
pub const repeated_partners = Style { color: :yellow, bold: true }
pub const repeated_opponents = Style { color: :magenta }
pub const good = Style { color: :green }
pub const bad = Style { color: :red, bold: true }

// It takes a row even when there's nothing to say, so that the screen doesn't jump.
pub fn notice_line(notice: Notice?) {
  shown = notice else return ui.label(" ")
  ui.text(shown.text, style: if shown.is_problem { bad } else { good })
}
