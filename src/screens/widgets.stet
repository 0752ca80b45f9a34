// The small widgets that the screens share.
import extra/term_ui as ui
import extra/tui { Style }
import ../app { App, Notice }
import ./styles

// What's left of a dialog's 50 columns, after its corners and a space on each side of the title.
pub const dialog_title_width = 46

// A label that fills its share of a row, and whose text depends on how wide that is.
pub fn fitted_label(
  style: Style = styles.plain,
  align: ui.Align = :left,
  text_for: fn(Size) -> Text,
) {
  ui.with_size(height: :fixed(1), (width, _) => {
    ui.label(text_for(width), style: style, align: align)
  })
}

// It takes a row even when there's nothing to say, so that the screen doesn't jump.
pub fn notice_line(notice: Notice?) {
  shown = notice else return ui.label(" ")
  ui.text(shown.text, style: if shown.is_problem { styles.bad } else { styles.good })
}

// Ends a dialog with the notice and a hint about its keys, and lets Esc close it.
pub fn dialog_footer(edit app: App, hint: Str) {
  notice_line(app.notice)
  ui.label(hint, style: styles.muted)
  if ui.is_pressed(:escape) { app.dialog = :closed }
}
