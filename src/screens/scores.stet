// The rounds that have been started, where the organizer enters each table's score.
import extra/term_ui as ui
import extra/tui
import ../app { App }
import ../lineups { PlayerId, Side }
import ../rounds { Round, Score }
import ../short_names
import ./styles
import ./widgets

pub fn show(edit app: App) {
  shown = app.scores.game.round
  round = app.club.rounds.get(shown)
    else return ui.panel("Scores", height: :fill, padding: (1, 0), () => {
      ui.text("No round has started. Press 2 for the seats, and then g.")
    })

  is_last = shown == app.club.rounds.size - 1
  title = "Round {shown + 1} of {app.club.rounds.size}: "
    + "{round.scored_count()} of {round.scores.size} scored"
    + if app.club.rounds.size > 1 { " (← → for the others)" } else { "" }
  ui.panel(title, height: :fill, padding: (1, 0), () => ui.with_size((width, height) => {
    app.scores.game.table = ui.list(
      "tables",
      round.scores.size,
      app.scores.game.table,
      table => game_row(app, round, table),
    )
    rested_text(app, round, width, max(height - round.scores.size, 1))
  }))

  if ui.is_pressed(:enter, help: "score") { app.ask_for_score() }
  if ui.is_pressed(:char('x'), help: "erase") { app.erase_score() }
  if ui.is_pressed(:char('s'), help: "sit in") { app.ask_who_leaves() }
  if ui.is_pressed(:char('p'), help: "print") { app.print_shown_round() }
  if ui.is_pressed(:left) { app.show_round(shown - 1) }
  if ui.is_pressed(:right) { app.show_round(shown + 1) }
  if is_last and ui.is_pressed(:char('b'), help: "take back") { app.take_back_round() }
}

// Names those who rested if that fits in so many rows, and otherwise gives their number.
fn rested_text(app: App, round: Round, width: Size, rows: Int) {
  resting = round.resting()
  if resting.is_empty() { return }

  names = "Rested: {app.club.names(resting)}"
  if tui.wrap([tui.Run { text: names, style: styles.plain }], width).size <= rows {
    ui.text(names)
  } else {
    ui.label("Rested: {resting.size.with_noun("player", "players")}")
  }
}

fn game_row(app: App, round: Round, table: Size) {
  score = round.scores[table]
  ui.row(gap: 2, () => {
    ui.label("Table {table + 1}", width: :fixed(9))
    pair_label(app, round, table, 0, :right)
    ui.label(score_text(score))
    pair_label(app, round, table, 1, :left)
  })
}

fn pair_label(app: App, round: Round, table: Size, side: Side, align: ui.Align) {
  has_won = round.margin_at(table * 4 + side * 2) is some(margin) and margin > 0
  style = if has_won { styles.good } else { styles.plain }
  widgets.fitted_label(style, align, width => pair_text(app, round, table, side, width))
}

fn pair_text(app: App, round: Round, table: Size, side: Side, width: Size) -> Text {
  [first, second] = lineups.pair_at(round.lineup, table, side)
  short_names.of_two(app.club, first, " & ", second, width)
}

fn score_text(score: Score?) -> Text {
  [first, second] = score else return "    -    "
  "{"{first}".pad_start(3)} - {"{second}".pad_end(3)}"
}

pub fn score_dialog(edit app: App) {
  game = app.scores.game
  ui.dialog("score", "Round {game.round + 1}, table {game.table + 1}", () => {
    for side in 0..2 {
      if points_input(edit app, side) and app.enter_points(side) is some(next) {
        ui.focus("points {next}")
      }
    }

    widgets.dialog_footer(edit app, "Enter after each pair's points. Esc cancels.")
  })
}

// Returns true when Enter is pressed in it.
fn points_input(edit app: App, side: Side) -> Bool {
  var is_entered = false
  ui.row(gap: 2, () => {
    round = app.club.rounds[app.scores.game.round]
    widgets.fitted_label(width => pair_text(app, round, app.scores.game.table, side, width))
    is_entered = ui.text_input(
      "points {side}",
      edit app.scores.typed_points[side],
      placeholder: if app.shown_score() is some(points) { "{points[side]}" } else { "points" },
      width: :fixed(11),
    )
  })

  is_entered
}

pub fn leaver_dialog(edit app: App) {
  table = app.scores.game.table
  ui.dialog("leaver", "Who is leaving table {table + 1}?", () => {
    seated = lineups.table_at(app.club.last_round().lineup, table)
    if player_choice(edit app, seated) is some(row) { app.ask_who_sits_in(table * 4 + row) }
  })
}

pub fn substitute_dialog(edit app: App, seat: Size) {
  leaver = app.club.last_round().lineup[seat]
  title = short_names.between(app.club, "Who sits in for ", leaver, "?", widgets.dialog_title_width)
  ui.dialog("substitute", title, () => {
    offered = app.club.substitutes()
    if player_choice(edit app, offered) is some(row) { app.sit_in(seat, offered[row]) }
  })
}

// Returns the selected row when Enter is pressed.
fn player_choice(edit app: App, players: [PlayerId]) -> Size? {
  app.scores.choice_row = ui.list(
    "players",
    players.size,
    app.scores.choice_row,
    height: :at_most(10),
    row => {
      widgets.fitted_label(width => short_names.of(app.club, players[row], width))
    },
  )

  widgets.dialog_footer(edit app, "Choose with the arrows and Enter. Esc cancels.")
  if ui.is_pressed(:enter) { app.scores.choice_row } else { none }
}
