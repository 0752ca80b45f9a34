// The roster, where the organizer adds players and marks who is here.
import extra/term_ui as ui
import ../app { App }
import ../lineups { PlayerId }
import ../rests
import ../short_names
import ./styles
import ./widgets

const name_width = 30

pub fn show(edit app: App) {
  roster = app.club.roster()
  present = app.club.players.count(player => player.is_present)
  title = "Night {app.club.earlier_nights.size + 1}: {present} of {roster.size} here"
  ui.panel(title, height: :fill, padding: (1, 0), () => {
    if roster.is_empty() {
      return ui.text("Nobody is on the list yet. Press a to add players.")
    }

    app.players.row = ui.list("roster", roster.size, app.players.row, row => {
      player = app.club.players[roster[row]]
      ui.row(gap: 2, style: if player.is_present { styles.plain } else { styles.muted }, () => {
        name = short_names.of(app.club, roster[row], name_width)
        ui.label(
          "[{if player.is_present { "x" } else { " " }}] {name}",
          width: :fixed(name_width + 4),
        )
        ui.label(rests.taken(app.club.rounds, roster[row]).with_noun("rest", "rests"))
      })
    })
  })

  if ui.is_pressed(:char('a'), help: "add") { app.ask_for_new_player() }

  selected = roster.get(app.players.row) else return
  if ui.is_pressed(:char(' '), help: "here/away") { app.toggle_present(selected) }
  if ui.is_pressed(:char('r'), help: "rename") { app.ask_to_rename(selected) }
  if ui.is_pressed(:char('n'), help: "new night") { app.ask_for_new_night() }
}

pub fn add_dialog(edit app: App) {
  ui.dialog("add", "Add players", () => {
    if ui.text_input("name", edit app.players.typed_name, placeholder: "Name") { app.add_player() }
    widgets.dialog_footer(edit app, "Enter adds each one. Esc when you're done.")
  })
}

pub fn rename_dialog(edit app: App, player: PlayerId) {
  title = short_names.between(app.club, "Rename ", player, "", widgets.dialog_title_width)
  ui.dialog("rename", title, () => {
    if ui.text_input("name", edit app.players.typed_name) { app.rename(player) }
    widgets.dialog_footer(edit app, "Enter renames. Esc cancels.")
  })
}

pub fn new_night_dialog(edit app: App) {
  unscored = app.club.rounds.sum(round => round.scores.size - round.scored_count())
  ui.dialog("night", "Begin a new night?", gap: 1, () => {
    ui.text(
      "Everyone will be marked away, and rests and repeats will start from nothing. "
        + "Tonight's scores stay in the standings for all nights, and can't be changed."
    )
    if unscored > 0 {
      ui.text("{unscored.with_noun("game has", "games have")} no score yet.", style: styles.bad)
    }

    if ui.is_pressed(:char('y'), help: "begin") { app.start_night() }
    if ui.is_pressed(:escape, help: "cancel") { app.dialog = :closed }
    ui.key_help()
  })
}
