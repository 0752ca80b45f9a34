// The night at a glance: a row for each player, and a column for each round with their partner.
import extra/term_ui as ui
import extra/tui { Style }
import ../app { App }
import ../club { Club }
import ../lineups { Limit, PlayerId }
import ../repeats { History }
import ../short_names
import ./styles

const name_width = 14
const round_width = 11

// The column after the last round is the next one.
type Column { title: Text, lineup: List<PlayerId>, limit: Limit?, index: Size, earlier: History }

fn Column.new(club: Club, index: Size) -> Column {
  earlier = History.of(club.rounds[..index])
  round = club.rounds.get(index)
    else return Column { title: "Next", lineup: club.next, limit: club.limit, index, earlier }
  Column { title: "Round {index + 1}", lineup: round.lineup, limit: round.limit, index, earlier }
}

pub fn show(edit app: App) {
  ui.panel("Partners, round by round", height: :fill, padding: (1, 0), () => {
    ui.with_size((width, _) => grid(edit app, max((width - name_width - 2) / (round_width + 1), 1)))
    ui.label("W won, L lost, T tied. × marks a repeated partnership.", style: styles.muted)
  })
}

// Shows the latest rounds that fit, unless the organizer has scrolled back.
fn grid(edit app: App, room: Size) {
  column_count = app.club.rounds.size + 1
  shown = min(room, column_count)
  first = max(column_count - shown - app.rounds.columns_back, 0)
  columns = List.filled_by(shown, offset => Column(app.club, first + offset))
  roster = app.club.attendees()

  ui.row(gap: 1, style: Style { bold: true }, () => {
    ui.label("Player", width: :fixed(name_width))
    for column in columns { ui.label(column.title, width: :fixed(round_width)) }
  })

  app.rounds.row = ui.list("rounds", roster.size, app.rounds.row, row => {
    player = roster[row]
    ui.row(gap: 1, () => {
      ui.label(short_names.of(app.club, player, name_width), width: :fixed(name_width))
      for column in columns {
        (text, style) = cell(app.club, column, player)
        ui.label(text, style: style, width: :fixed(round_width))
      }
    })
  })

  if first > 0 and ui.is_pressed(:left, help: "earlier") { app.rounds.columns_back += 1 }
  if app.rounds.columns_back > 0 and ui.is_pressed(:right, help: "later") {
    app.rounds.columns_back -= 1
  }
}

fn cell(club: Club, column: Column, player: PlayerId) -> (Text, Style) {
  place = column.lineup.find(player) else return ("  ·", styles.muted)
  if place >= lineups.seat_count(column.lineup, column.limit) { return ("  (rest)", styles.muted) }

  margin = if column.index < club.rounds.size {
    club.rounds[column.index].margin_at(place)
  } else {
    none
  }

  partner = column.lineup[place ^ 1]
  name = short_names.of(club, partner, round_width - 2)
  if column.earlier.times_partnered(player, partner) > 0 {
    ("{result_letter(margin)}×{name}", styles.repeated_partners)
  } else {
    ("{result_letter(margin)} {name}", styles.plain)
  }
}

fn result_letter(margin: Int?) -> Str {
  points = margin else return " "
  if points > 0 { "W" } else if points < 0 { "L" } else { "T" }
}
