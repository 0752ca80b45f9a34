// The scores screen, and the question that takes a table's points.
import ../club { Club }
import ../desks { Columns, Desk, desk_of_three_scores, left, right, up }
import ../samples { club_after, club_of, keys_to_add }

test "scores are entered table after table, corrected and erased" {
  var desk = Desk(club_of(9))
  expect desk.press("3").contains("No round has started")
  expect desk.press("2g").contains("Rested: Iván")

  screen = desk.press("\r150\r87\r\r0\r163\r")
  expect screen.contains("Round 1 of 1: 2 of 2 scored")
  expect screen.contains("Table 1 Ana & Beto 150 - 87 Caridad & Dani")
  expect screen.contains("Table 2 Elena & Fela 0 - 163 Goyo & Hilda")

  expect desk.press("\r\r153\r").contains("Fela 0 - 153 Goyo")
  expect desk.press("x").contains("Fela - Goyo")
}

test "the pairs who won are green, and those who lost or tied aren't" {
  var desk = desk_of_three_scores()
  expect desk.words_in(:green, "3") == ["Ana & Beto", "Goyo & Hilda"]
}

type Throng = Int where 13 <= it <= 70

test "the scores screen has every table, and then all who rested or else their number" (
  here: Throng,
  columns: Columns,
) {
  var club = club_of(here)
  club.set_limit(3)
  club.start_round()
  names = "Rested: {club.names(club.rounds[0].resting())}"
  number = "Rested: {(here - 12).with_noun("player", "players")}"

  // The frame takes five rows, so the first of these leaves one row below the tables. The window
  // gets one more if it's so narrow that the key help wraps.
  var desk = Desk(club), has_named = false
  for rows in 9..=24 {
    desk.session.resize((columns, rows + Int(columns < 68)))
    lines = desk.rows_after("3")[2..rows - 3]
    expect lines[..3].all(line => line.starts_with("Table "))
    below = lines[3..].filter(line => not line.is_empty())
    if below.join(" ") == number {
      expect not has_named
      continue
    }

    // The names appear as soon as there's room, and so at first they fill it.
    expect below.join(" ") == names
    if not has_named { expect below.size == rows - 8 }
    has_named = true
  }

  expect has_named
}

test "those who rested are named below more tables than the screen holds" {
  var desk = Desk(club_after(122, 1))
  expect desk.press("3").contains("Rested: Player 121, Player 122")
}

test "points that aren't a whole number are asked for again" {
  var desk = Desk(club_of(4))
  typed = each("", "-1", "1.5", "ten", "4294967296", "99999999999999999999999")
  expect desk.press("2g\r{typed}\r").contains("as a whole number")
  expect desk.app.club.rounds[0].scores == [none]
  expect desk.press("150\r87\r").contains("150 - 87")
}

// Round 1 of the first eight, with the question for table 1's score open.
fn desk_at_first_score() -> Desk {
  var desk = Desk(Club.new())
  desk.press("{keys_to_add(8)}2g\r")
  desk
}

test "a refused score that's typed again is saved as it was typed" {
  (mistake, pair, again) = each(
    ("15o\t87\r", "Ana & Beto", "150\r87\r"),
    ("15o\r", "Ana & Beto", "150\r87\r"),
    ("\r", "Ana & Beto", "150\r87\r"),
    ("150\r8y\r", "Caridad & Dani", "87\r"),
  )
  var desk = desk_at_first_score()
  refusal = desk.refusal_after(mistake)
  desk.press(again)
  expect desk.scores() == [[[150, 87], none]]
  expect refusal.contains(pair)

  desk.press("{up}\r\r90\r")
  expect desk.scores() == [[[150, 90], none]]
}

// What the organizer might type for a pair, and the points that it stands for.
table Entry | typed: Str   | points: u32? {
  winning   | "150"        | 150
  padded    | " 9 "        | 9
  nothing   | ""           | none
  spaces    | "  "         | none
  slip      | "15o"        | none
  too_many  | "4294967296" | none
}

// It ends with Enter, or else with Tab.
data Attempt { entry: Entry, is_entered: Bool }

test "after any refusal, typing from the pair that it names saves just what was typed" (
  attempts: List<Attempt>,
  is_correction: Bool,
) {
  var desk = desk_at_first_score()
  if is_correction { desk.press("1\r2\r{up}\r") }

  var fields = [Entry.nothing, Entry.nothing], side = 0
  for attempt in attempts.first_items(8) {
    Attempt { entry, is_entered } = attempt
    refusal = desk.refusal_after("\x15{entry.typed}{if is_entered { "\r" } else { "\t" }}")
    fields[side] = entry
    first_wrong = fields[..side + 1].find_where(
      field => field.points is none and not (is_correction and field.typed.is_blank())
    )
    if is_entered and first_wrong is some(wrong) {
      expect refusal.contains("Ana & Beto") == (wrong == 0)
      expect refusal.contains("Caridad & Dani") == (wrong == 1)

      // A blank that was accepted keeps the old points.
      first = if wrong == 0 { 163 } else { fields[0].points else 1 }
      screen = desk.press(if wrong == 0 { "163\r87\r" } else { "87\r" })
      expect screen.contains("Table 1 Ana & Beto {first} - 87 Caridad & Dani")
      return
    }

    expect refusal.is_empty()
    if is_entered and side == 1 { return }
    side = 1 - side
  }
}

test "an earlier round can be scored, and only an unscored last one taken back" {
  var desk = Desk(club_of(4))
  expect desk.press("2g2g{left}{left}\r1\r2\r").contains("Round 1 of 2: 1 of 1 scored")
  expect desk.press("b").contains("Round 1 of 2")
  expect desk.press("{right}b").contains("Next: round 2")
  expect desk.press("3b").contains("can't be taken back")
}
