// The table of standings, for tonight or for all nights.
import extra/term_ui as ui
import ../app { App }
import ../short_names
import ../standings { Standing }
import ./styles
import ./widgets

const columns = [
  ui.TableColumn { title: "#", width: :fixed(4), align: :right },
  ui.TableColumn { title: "Player" },
  ui.TableColumn { title: "Games", width: :fixed(5), align: :right },
  ui.TableColumn { title: "Won", width: :fixed(4), align: :right },
  ui.TableColumn { title: "Tied", width: :fixed(4), align: :right },
  ui.TableColumn { title: "Lost", width: :fixed(4), align: :right },
  ui.TableColumn { title: "Rating", width: :fixed(7), align: :right },
  ui.TableColumn { title: "Margin/game", width: :fixed(12), align: :right },
]

pub fn show(edit app: App) {
  (title, table) = if app.standings.shows_all_nights {
    ("Standings for all nights", standings.of(app.club.roster(), app.club.rounds_of_all_nights()))
  } else {
    ("Tonight's standings", standings.of(app.club.attendees(), app.club.rounds))
  }

  ui.panel(title, height: :fill, padding: (1, 0), () => {
    app.standings.row = ui.table_list(
      "standings",
      columns,
      table.size,
      app.standings.row,
      (row, column) => {
        standing = table[row]
        style = if app.club.players[standing.player].is_present {
          styles.plain
        } else {
          styles.muted
        }

        widgets.fitted_label(
          style,
          columns[column].align,
          width => cell_text(app, standing, column, width),
        )
      },
    )
    ui.label(
      "Rating = (won + half of tied + 1) / (games + 2). Those who are away are dim.",
      style: styles.muted,
    )
  })

  switch_help = if app.standings.shows_all_nights { "tonight" } else { "all nights" }
  if ui.is_pressed(:char('t'), help: switch_help) {
    app.standings.shows_all_nights = not app.standings.shows_all_nights
  }
}

fn cell_text(app: App, standing: Standing, column: Size, width: Size) -> Text {
  record = standing.record
  match column {
    0 => if standing.rank is some(rank) { "{rank}" } else { "-" }
    1 => short_names.of(app.club, standing.player, width)
    2 => "{record.games()}"
    3 => "{record.wins}"
    4 => "{record.ties}"
    5 => "{record.losses}"
    6 => if record.games() > 0 { "{record.rating_percent().to_fixed(1)}%" } else { "-" }
    else => {
      margin = record.margin_per_game() else return "-"
      "{if margin > 0.0 { "+" } else { "" }}{margin.to_fixed(1)}"
    }
  }
}
