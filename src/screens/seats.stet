// The next round's tables, where the organizer changes the seats.
import extra/term_ui as ui
import extra/tui { Style }
import ../app { App }
import ../lineups { PlayerId }
import ../repeats { History, Repeats }
import ../rests
import ../short_names
import ../swaps { Suggestion }
import ./styles
import ./widgets

const suggestion_keys: [Char; 3] = ['a', 'b', 'c']

pub fn show(edit app: App) {
  suggestions = swaps.suggest(app.club.rounds, app.club.next, app.club.limit, suggestion_keys.size)
  var title = "Next: round {app.club.rounds.size + 1}"
  if app.club.limit is some(most) { title.add(" (up to {most.with_noun("table", "tables")})") }
  ui.panel(title, height: :fill, padding: (1, 0), () => {
    if app.club.next.is_empty() {
      return ui.text("Nobody is here. Press 1 to mark the players.")
    }

    history = History.of(app.club.rounds)
    lineup_rows(app, history)
    widgets.fitted_label(styles.muted, width => describe_place(app, history, width))
    ui.separator()
    repeats = history.repeats_in(app.club.next, app.club.limit)
    totals(repeats)
    ui.column(height: :fixed(suggestion_keys.size), () => {
      for rank, swap in suggestions {
        widgets.fitted_label(width => describe_swap(app, suggestion_keys[rank], swap, width))
      }

      if suggestions.is_empty() and repeats != Repeats {} {
        ui.text(why_no_suggestion(app), style: styles.muted)
      }
    })
  })

  if ui.is_pressed(:char('t'), help: "limit") { app.ask_for_limit() }
  if app.club.next.is_empty() { return }
  if ui.is_pressed(:left) { app.move_cursor(-1) }
  if ui.is_pressed(:right) { app.move_cursor(1) }
  if ui.is_pressed(:up) { app.move_cursor(-4) }
  if ui.is_pressed(:down) { app.move_cursor(4) }

  pick_help = if app.seats.picked is none { "pick" } else { "swap" }
  if ui.is_pressed(:char(' '), help: pick_help) { app.pick_or_swap() }
  if app.seats.picked is not none and ui.is_pressed(:escape) { app.seats.picked = none }
  for rank, swap in suggestions {
    if ui.is_pressed(:char(suggestion_keys[rank])) { app.take_suggestion(swap) }
  }

  if not suggestions.is_empty() and ui.is_pressed(:char('s'), help: "all swaps") {
    app.take_all_suggestions()
  }

  if ui.is_pressed(:char('d'), help: "draw") { app.draw_seats() }
  if ui.is_pressed(:char('p'), help: "print") { app.print_next_round() }
  if ui.is_pressed(:char('g'), help: "start round") { app.start_round() }
}

pub fn limit_dialog(edit app: App) {
  ui.dialog("limit", "How many tables does the club have?", () => {
    if ui.text_input("tables", edit app.seats.typed_limit, placeholder: "1 to 99") {
      app.enter_limit()
    }

    widgets.dialog_footer(edit app, "Leave it empty for no limit. Esc cancels.")
  })
}

// Shows the page of rows that has the cursor, if there's room to tell which row that is.
fn lineup_rows(app: App, history: History) {
  ui.with_size((width, height) => {
    if height == 0 or width <= row_title(app, app.seats.place / 4).size {
      return too_small_warning()
    }

    row_count = app.club.next.size.ceil_div(4)
    page_size = max(if row_count <= height { height } else { height - 1 }, 1)
    page = app.seats.place / 4 / page_size
    for row in page * page_size..min((page + 1) * page_size, row_count) {
      if row < app.club.table_count() { table_row(app, history, row) } else { rest_row(app, row) }
    }

    if row_count > page_size {
      ui.label("Page {page + 1} of {row_count.ceil_div(page_size)}", style: styles.muted)
    }
  })
}

// It floats over the screen bar, since that's the one row that every window has.
fn too_small_warning() {
  ui.overlay(:top_right, () => ui.text("Window too small", style: styles.bad))
}

fn row_title(app: App, row: Size) -> Text {
  if row < app.club.table_count() { "Table {row + 1}" } else { "Resting" }
}

fn table_row(app: App, history: History, table: Size) {
  have_met = history.repeats_at(lineups.table_at(app.club.next, table)).opponents > 0
  ui.row(gap: 1, () => {
    ui.label(row_title(app, table), width: :fixed(9))
    pair_cells(app, history, table * 4)
    if have_met { joiner("vs*", styles.repeated_opponents) } else { joiner("vs", styles.muted) }
    pair_cells(app, history, table * 4 + 2)
  })
}

// A repeated pair lights up, and its & says which game of theirs this would be, for terminals that
// have no color.
fn pair_cells(app: App, history: History, first: Size) {
  times = history.times_partnered(app.club.next[first], app.club.next[first + 1])
  style = if times > 0 { styles.repeated_partners } else { styles.plain }
  place_cell(app, first, style)
  if times > 0 { joiner("×{times + 1}", style) } else { joiner("&", styles.muted) }
  place_cell(app, first + 1, style)
}

fn rest_row(app: App, row: Size) {
  ui.row(gap: 1, () => {
    ui.label(row_title(app, row), width: :fixed(9))
    for column in 0..4 {
      if column > 0 { joiner("", styles.plain) }
      place_cell(app, row * 4 + column, styles.plain)
    }
  })
}

fn joiner(text: Str, style: Style) { ui.label(text.pad_end(3), style: style) }

fn place_cell(app: App, place: Size, base: Style) {
  player = app.club.next.get(place) else return ui.label("", width: :fill)
  is_picked = app.seats.picked == some(place)
  style = Style {
    ..if is_picked { styles.picked } else { base },
    reverse: place == app.seats.place,
  }

  mark = if is_picked { "»" } else { " " }
  widgets.fitted_label(style, width => "{mark}{short_names.of(app.club, player, width - 1)}")
}

// What the player at the cursor has done so far.
fn describe_place(app: App, history: History, width: Size) -> Text {
  player = app.club.next[app.seats.place]
  var rested = ": {rests.taken(app.club.rounds, player).with_noun("rest", "rests")}"
  wait = rests.wait(app.club.rounds, player)
  if wait >= 2 { rested.add(", waiting {wait} rounds") }
  text = short_names.between(app.club, "", player, rested, width)
  if app.seats.place >= app.club.seated().size { return text }

  var meetings = List<(Text, PlayerId)>()
  for seat, other in lineups.table_at(app.club.next, app.seats.place / 4) {
    is_partner = seat / 2 == app.seats.place % 4 / 2
    times = if is_partner {
      history.times_partnered(player, other)
    } else {
      history.times_opposed(player, other)
    }

    if times == 0 { continue }
    games = times.with_noun("game", "games")
    meetings.push((", {games} {if is_partner { "with" } else { "against" }} ", other))
  }

  short_names.in_line(app.club, text, meetings, width)
}

fn totals(repeats: Repeats) {
  ui.row(gap: 3, () => {
    ui.label(
      "Repeated partnerships: {repeats.partners}",
      style: if repeats.partners > 0 { styles.repeated_partners } else { styles.good },
    )
    ui.label(
      "Repeated opponents (*): {repeats.opponents}",
      style: if repeats.opponents > 0 { styles.repeated_opponents } else { styles.good },
    )
  })
}

fn why_no_suggestion(app: App) -> Str {
  if swaps.is_any_held_back(app.club.rounds, app.club.next, app.club.limit) {
    "Only a swap that rests someone twice running would help."
  } else {
    "No single swap would help."
  }
}

fn describe_swap(app: App, key: Char, swap: Suggestion, width: Size) -> Text {
  change = swap.change
  var effects = List<Text>()
  if change.partners != 0 {
    effects.push("partnerships {signed(change.partners)}")
  } else if change.partner_games < 0 {
    effects.push("less frequent partners")
  }

  if change.opponents != 0 { effects.push("opponents {signed(change.opponents)}") }
  if effects.is_empty() { effects.push("less frequent opponents") }

  (before, after) = ("{key}  Swap ", ": {effects.join(", ")}")
  (a, b) = (app.club.next[swap.a], app.club.next[swap.b])
  before + short_names.of_two(app.club, a, " and ", b, width - before.size - after.size) + after
}

fn signed(number: Int) -> Text {
  if number > 0 { "+{number}" } else { "{number}" }
}
