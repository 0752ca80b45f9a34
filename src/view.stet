// The frame around the screens, and the keys that work on all of them.
import extra/term_ui as ui
import ./app { App, Screen }
import ./screens/players
import ./screens/rounds
import ./screens/scores
import ./screens/seats
import ./screens/standings
import ./screens/styles
import ./screens/widgets
import ./storage { SaveWarnings }

// This runs again after every key or timer, so change the state only inside a handler, such as
// `if ui.is_pressed(…)`.
pub fn show(edit app: App, warnings: SaveWarnings) {
  ui.intercept_keys(_ => {
    app.notice = none
    false
  })

  screen_bar(edit app)
  if warnings.problem is some(problem) { ui.label("NOT SAVED: {problem}", style: styles.bad) }
  if warnings.kept_copy is some(file) {
    ui.text(
      "Something else changed club.json. Its version is kept in {file.display()}",
      style: styles.bad,
    )
  }

  match app.screen {
    :players => players.show(edit app)
    :seats => seats.show(edit app)
    :scores => scores.show(edit app)
    :standings => standings.show(edit app)
    :rounds => rounds.show(edit app)
  }

  if ui.is_pressed(:char('u'), help: "undo") { app.undo() }
  if ui.is_pressed(:char('q'), help: "quit") { ui.quit() }

  // An open dialog shows the notice itself.
  widgets.notice_line(if app.dialog is :closed { app.notice } else { none })
  ui.key_help()

  match app.dialog {
    :closed => {}
    :add_player => players.add_dialog(edit app)
    :rename(player) => players.rename_dialog(edit app, player)
    :new_night => players.new_night_dialog(edit app)
    :limit => seats.limit_dialog(edit app)
    :score => scores.score_dialog(edit app)
    :leaver => scores.leaver_dialog(edit app)
    :substitute(seat) => scores.substitute_dialog(edit app, seat)
  }
}

fn screen_bar(edit app: App) {
  ui.row(gap: 1, () => {
    for screen in Screen.all {
      style = if screen == app.screen { styles.selected } else { styles.plain }
      ui.label(" {screen.key} {screen.title} ", style: style)
      if ui.is_pressed(:char(screen.key)) { app.go_to(screen) }
    }
  })
}
