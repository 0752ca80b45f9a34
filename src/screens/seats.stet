// The next round's tables, where the organizer changes the seats.
import extra/term_ui as ui
import extra/tui { Style }
import ../app { App }
import ../lineups
import ./styles

pub fn show(edit app: App) {
  ui.panel("Next: round {app.club.rounds.size + 1}", height: :fill, padding: (1, 0), () => {
    if app.club.next.is_empty() {
      return ui.text("Nobody is here. Press 1 to mark the players.")
    }

    // The rows that are shown are the page that has the cursor.
    ui.with_size((_, height) => {
      page_size = max(height, 1)
      first = app.place / 4 / page_size * page_size
      for row in first..min(first + page_size, app.club.next.size.ceil_div(4)) {
        lineup_row(app, row)
      }
    })
  })

  if app.club.next.is_empty() { return }
  if ui.is_pressed(:left) { app.move_cursor(-1) }
  if ui.is_pressed(:right) { app.move_cursor(1) }
  if ui.is_pressed(:up) { app.move_cursor(-4) }
  if ui.is_pressed(:down) { app.move_cursor(4) }

  pick_help = if app.picked is none { "pick to swap" } else { "swap here" }
  if ui.is_pressed(:char(' '), help: pick_help) { app.pick_or_swap() }
  if app.picked is not none and ui.is_pressed(:escape, help: "cancel") { app.picked = none }
  if ui.is_pressed(:char('g'), help: "go: start the round") { app.start_round() }
}

// A table, or in the last row, those who rest.
fn lineup_row(app: App, row: Size) {
  is_table = row < lineups.table_count(app.club.next)
  joiners = if is_table { ["", "&", "vs", "&"] } else { ["", " ", "  ", " "] }
  ui.row(gap: 1, () => {
    ui.label(if is_table { "Table {row + 1}" } else { "Resting" }, width: :fixed(9))
    for column, joiner in joiners {
      if column > 0 { ui.label(joiner, style: styles.muted) }
      place_cell(app, row * 4 + column)
    }
  })
}

fn place_cell(app: App, place: Size) {
  player = app.club.next.get(place) else return ui.label("", width: :fill)
  is_picked = app.picked == some(place)
  style = Style {
    color: if is_picked { :cyan } else { :usual },
    bold: is_picked,
    reverse: place == app.place,
  }

  ui.label("{if is_picked { "»" } else { " " }}{app.club.name(player)}", style: style, width: :fill)
}
