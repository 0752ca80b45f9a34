// A desk lets a test type into the whole interface, with no terminal.
import unicode
import extra/term_ui as ui
import extra/tui
import ./app { App }
import ./club { Club }
import ./rounds { Score }
import ./samples { at_tables, keys_to_add, left_over }
import ./storage { SaveWarnings }
import ./view

pub const up = "\x1b[A"
pub const down = "\x1b[B"
pub const left = "\x1b[D"
pub const right = "\x1b[C"
pub const home = "\x1b[H"
pub const escape = "\x1b"

// The widths of window that the screens are meant for.
pub type Columns = Int where 60 <= it <= 140

pub data Desk { app: App, session: ui.Session, warnings: SaveWarnings = SaveWarnings {} }

pub fn Desk.new(take club: Club, columns: Int = 80) -> Desk {
  Desk { app: App.new(club, 1), session: ui.Session.new((columns, 24)) }
}

// Ana and Beto face Caridad and Dani, Elena and Fela face Goyo and Hilda, and Iván and Juana rest.
pub fn desk_of_ten() -> Desk {
  var desk = Desk(Club.new())
  desk.press("{keys_to_add(10)}2")
  desk
}

// Twelve have played round 1. Ana and Beto won, and so did Goyo and Hilda. Table 3 was a tie.
pub fn desk_of_three_scores() -> Desk {
  var desk = Desk(Club.new())
  desk.press("{keys_to_add(12)}2g\r150\r87\r\r60\r150\r\r90\r90\r")
  desk
}

pub fn Desk.frame_after(edit self, keys: Str) -> tui.Frame {
  @session.send_keys(keys)
  edit app = @app
  warnings = @warnings
  @session.render((edit provider) => with ui.View = edit provider { view.show(edit app, warnings) })
}

// Returns the text on the screen after these keys are typed, with single spaces between its words.
pub fn Desk.press(edit self, keys: Str) -> ignorable Text {
  @frame_after(keys).text().lines().map(line => unicode.words(line).join(" ")).join("\n")
}

// The screen's rows after these keys, without the spaces and borders at their ends.
pub fn Desk.rows_after(edit self, keys: Str) -> List<Text> {
  @frame_after(keys).text().lines().map(row => Text(row.replace("│", "").trim()))
}

// Returns the words that have such a style after these keys are typed, for each row that has any.
pub fn Desk.words_where(edit self, keys: Str, is_wanted: fn(tui.Style) -> Bool) -> List<Text> {
  @frame_after(keys)
    .runs()
    .map(row => row.filter(run => is_wanted(run.style)).map(run => run.text).join(" "))
    .map(line => unicode.words(line).join(" "))
    .filter(line => not line.is_empty())
}

pub fn Desk.words_in(edit self, color: tui.Color, keys: Str) -> List<Text> {
  @words_where(keys, style => style.color == color)
}

// The notice in red after these keys, on one line. It's empty if there's none.
pub fn Desk.refusal_after(edit self, keys: Str) -> Text { @words_in(:red, keys).join(" ") }

// The name that's selected in a dialog, after these keys.
pub fn Desk.choice_after(edit self, keys: Str) -> Text {
  ui.highlighted_text(@frame_after(keys)).replace("3 Scores", "").trim()
}

// The scores screen is at this round, with the cursor on this table. Both count from 1.
pub fn Desk.is_at_game(edit self, round: Int, table: Int) -> Bool {
  frame = @frame_after("")
  frame.text().contains("Round {round} of ")
    and ui.highlighted_text(frame).contains("Table {table} ")
}

pub fn Desk.seated(self) -> List<Text> {
  at_tables(@app.club.next, @app.club.limit).map(player => Text(@app.club.name(player)))
}

pub fn Desk.resting(self) -> List<Text> {
  left_over(@app.club.next, @app.club.limit).map(player => Text(@app.club.name(player))).sorted()
}

pub fn Desk.scores(self) -> List<List<Score?>> { @app.club.rounds.map(round => copy round.scores) }

// The keys that take the cursor from wherever it is to this player, on the seats screen.
pub fn Desk.way_to(self, name: Str) -> Text {
  place = @app.club.next.find_where(player => @app.club.name(player) == name) else panic("away")
  "{left.repeat(@app.seats.place)}{right.repeat(place)}"
}

pub fn Desk.swap(edit self, a: Str, b: Str) -> ignorable Text {
  @press("{@way_to(a)} ")
  @press("{@way_to(b)} ")
}

// Swaps by hand until these players have the first seats. A swap is refused while its seat holds
// someone who has rested more, who has moved on by the second pass.
pub fn Desk.seat(edit self, names: Str) {
  for _ in 0..2 {
    for seat, name in names.words().list() { @swap(name, @seated()[seat]) }
  }

  expect @seated().join(" ").starts_with(names)
}

// Marks a player here or away, and goes to the scores screen.
pub fn Desk.toggle(edit self, name: Str) {
  row = @app.club.roster().find_where(player => @app.club.name(player) == name)
    else panic("unknown")
  @press("1{home}{down.repeat(row)} 3")
}
