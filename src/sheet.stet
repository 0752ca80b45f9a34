// A round's table list as plain text, to print and pin up.
//
// A saved name may have control characters, which mustn't reach the printer. `format_table`
// replaces them at the tables, and `printable_name` does so for a name that's outside a table.
import printf
import unicode
import ./club { Club }
import ./lineups { Limit, Pair, PlayerId }

const page_width = 80

fn printable_name(club: Club, player: PlayerId) -> Text {
  printf.replace_control_chars(club.name(player))
}

// Breaks only between names, so one that's too long for the page has a line to itself.
fn resting_lines(club: Club, resting: [PlayerId]) -> Text {
  var text = "", line = "Resting:"
  for index, player in resting {
    entry = "{printable_name(club, player)}{if index < resting.size - 1 { "," } else { "" }}"
    if unicode.display_width("{line} {entry}") <= page_width {
      line.add(" {entry}")
    } else {
      text.add("{line}\n")
      line = entry
    }
  }

  "{text}{line}\n"
}

fn fits_page(text: Str) -> Bool {
  text.lines().all(line => unicode.display_width(line) <= page_width)
}

fn line_per_table(club: Club, seated: [PlayerId]) -> Text {
  rows = List.filled_by(seated.size / 4, table => {
    row: List<Text> = [
      "Table {table + 1}",
      club.pair_name(lineups.pair_at(seated, table, 0)),
      "____ - ____",
      club.pair_name(lineups.pair_at(seated, table, 1)),
    ]
    row
  })

  unicode.format_table(rows, [])
}

// A pair that's too wide for the page breaks after its &.
fn pair_lines(club: Club, title: Str, pair: Pair) -> Text {
  // Even one row goes through `format_table`, so that it's measured as it will be printed.
  whole = unicode.format_table([[title, "____", club.pair_name(pair)]], [])
  if fits_page(whole) { return whole }

  (first, second) = (club.name(pair[0]), club.name(pair[1]))
  unicode.format_table([[title, "____", "{first} &"], ["", "", second]], [])
}

fn line_per_pair(club: Club, seated: [PlayerId]) -> Text {
  tables = seated.size / 4
  title_width = "Table {tables}".size
  var text = ""
  for table in 0..tables {
    for side in 0..2 {
      title = if side == 0 { "Table {table + 1}" } else { "" }
      text.add(pair_lines(club, title.pad_end(title_width), lineups.pair_at(seated, table, side)))
    }
  }

  text
}

// Each table has blanks for its score.
fn table_list(club: Club, number: Size, lineup: [PlayerId], limit: Limit?) -> Text {
  var text = "Domino night {club.earlier_nights.size + 1}, round {number}\n\n"
  seated = lineups.seated(lineup, limit)
  compact = line_per_table(club, seated)
  text.add(if fits_page(compact) { compact } else { line_per_pair(club, seated) })

  resting = lineups.resting(lineup, limit)
  if not resting.is_empty() { text.add("\n{resting_lines(club, resting)}") }

  text
}

// It's none if there are too few players for a table.
pub fn of_next_round(club: Club) -> Text? {
  if club.table_count() == 0 { return none }
  table_list(club, club.rounds.size + 1, club.next, club.limit)
}

pub fn of_started_round(club: Club, index: Size) -> Text {
  round = club.rounds[index]
  table_list(club, index + 1, round.lineup, round.limit)
}
