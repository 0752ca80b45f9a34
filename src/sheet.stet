// A round's table list as plain text, to print and pin up.
import printf
import unicode
import ./club { Club }
import ./lineups { Limit, PlayerId }

const page_width = 80

// Breaks only between names, so one that's too long for the page has a line to itself.
fn resting_lines(club: Club, resting: [PlayerId]) -> Text {
  var text = "", line = "Resting:"
  for index, player in resting {
    name = printf.replace_control_chars(club.name(player))
    entry = "{name}{if index < resting.size - 1 { "," } else { "" }}"
    if unicode.display_width("{line} {entry}") <= page_width {
      line.add(" {entry}")
    } else {
      text.add("{line}\n")
      line = entry
    }
  }

  "{text}{line}\n"
}

// Each table has blanks for its score.
fn table_list(club: Club, number: Size, lineup: [PlayerId], limit: Limit?) -> Text {
  rows = List.filled_by(lineups.table_count(lineup, limit), table => {
    row: List<Text> = [
      "Table {table + 1}",
      club.pair_name(lineup, table, 0),
      "____ - ____",
      club.pair_name(lineup, table, 1),
    ]
    row
  })

  var text = "Domino night {club.earlier_nights.size + 1}, round {number}\n\n"
  text.add(unicode.format_table(rows, []))

  resting = lineups.resting(lineup, limit)
  if not resting.is_empty() { text.add("\n{resting_lines(club, resting)}") }

  text
}

// It's none if there are too few players for a table.
pub fn of_next_round(club: Club) -> Text? {
  if club.table_count() == 0 { return none }
  table_list(club, club.rounds.size + 1, club.next, club.limit)
}

pub fn of_started_round(club: Club, index: Size) -> Text {
  round = club.rounds[index]
  table_list(club, index + 1, round.lineup, round.limit)
}
