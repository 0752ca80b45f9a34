// A round's table list as plain text, to print and pin up.
import printf
import unicode
import ./club { Club }
import ./lineups { Limit, PlayerId }

const page_width = 80

// Breaks only between names, so one that's too long for the page has a line to itself.
fn resting_lines(club: Club, resting: [PlayerId]) -> Text {
  var text = "", line = "Resting:"
  for index, player in resting {
    name = printf.replace_control_chars(club.name(player))
    entry = "{name}{if index < resting.size - 1 { "," } else { "" }}"
    if unicode.display_width("{line} {entry}") <= page_width {
      line.add(" {entry}")
    } else {
      text.add("{line}\n")
      line = entry
    }
  }

  "{text}{line}\n"
}

fn fits_page(text: Str) -> Bool {
  text.lines().all(line => unicode.display_width(line) <= page_width)
}

fn line_per_table(club: Club, seated: [PlayerId]) -> Text {
  rows = List.filled_by(seated.size / 4, table => {
    row: List<Text> = [
      "Table {table + 1}",
      club.pair_name(seated, table, 0),
      "____ - ____",
      club.pair_name(seated, table, 1),
    ]
    row
  })

  unicode.format_table(rows, [])
}

// A pair that's too wide for the page breaks after its &.
fn line_per_pair(club: Club, seated: [PlayerId]) -> Text {
  title_width = "Table {seated.size / 4}".size
  var text = ""
  for pair in 0..seated.size / 2 {
    title = (if pair % 2 == 0 { "Table {pair / 2 + 1}" } else { "" }).pad_end(title_width)
    (first, second) = (club.name(seated[pair * 2]), club.name(seated[pair * 2 + 1]))
    whole = unicode.format_table([[title, "____", "{first} & {second}"]], [])
    if fits_page(whole) {
      text.add(whole)
    } else {
      text.add(unicode.format_table([[title, "____", "{first} &"], ["", "", second]], []))
    }
  }

  text
}

// Each table has blanks for its score.
fn table_list(club: Club, number: Size, lineup: [PlayerId], limit: Limit?) -> Text {
  var text = "Domino night {club.earlier_nights.size + 1}, round {number}\n\n"
  seated = lineups.seated(lineup, limit)
  compact = line_per_table(club, seated)
  text.add(if fits_page(compact) { compact } else { line_per_pair(club, seated) })

  resting = lineups.resting(lineup, limit)
  if not resting.is_empty() { text.add("\n{resting_lines(club, resting)}") }

  text
}

// It's none if there are too few players for a table.
pub fn of_next_round(club: Club) -> Text? {
  if club.table_count() == 0 { return none }
  table_list(club, club.rounds.size + 1, club.next, club.limit)
}

pub fn of_started_round(club: Club, index: Size) -> Text {
  round = club.rounds[index]
  table_list(club, index + 1, round.lineup, round.limit)
}
