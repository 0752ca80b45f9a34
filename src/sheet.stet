// A round's table list as plain text, to print and pin up.
import printf
import unicode
import ./club { Club }
import ./lineups { Limit, PlayerId }

// Each table has blanks for its score.
fn table_list(club: Club, number: Size, lineup: [PlayerId], limit: Limit?) -> Text {
  rows = List.filled_by(lineups.table_count(lineup, limit), table => {
    row: List<Text> = [
      "Table {table + 1}",
      club.pair_name(lineup, table, 0),
      "____ - ____",
      club.pair_name(lineup, table, 1),
    ]
    row
  })

  var text = "Domino night {club.earlier_nights.size + 1}, round {number}\n\n"
  text.add(unicode.format_table(rows, []))

  resting = lineups.resting(lineup, limit)
  if not resting.is_empty() {
    text.add("\nResting: {printf.replace_control_chars(club.names(resting))}\n")
  }

  text
}

// It's none if there are too few players for a table.
pub fn of_next_round(club: Club) -> Text? {
  if club.table_count() == 0 { return none }
  table_list(club, club.rounds.size + 1, club.next, club.limit)
}

pub fn of_started_round(club: Club, index: Size) -> Text {
  round = club.rounds[index]
  table_list(club, index + 1, round.lineup, round.limit)
}
