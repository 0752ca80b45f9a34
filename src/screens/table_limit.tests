// The limit on tables, which is set on the seats screen.
import random
import unicode
import extra/term_ui as ui
import ../club { Club }
import ../desks { Desk, desk_of_ten, down, escape, home, right }
import ../samples { club_named, club_of, rest_counts, two_hundred }

test "a limit closes the last table, and u brings it back" {
  var desk = desk_of_ten()
  before = copy desk.app.club
  screen = desk.press("t1\r")
  expect screen.contains("(up to 1 table)") and not screen.contains("Table 2")
  expect screen.contains("Table 1 Ana & Beto vs Caridad & Dani")
  expect screen.contains("Resting Elena Fela Goyo Hilda │\n│ Resting Iván Juana │")

  expect not desk.press("u").contains("up to") and desk.app.club == before
  expect desk.press("t5\r").contains("(up to 5 tables)") and desk.app.club.next == before.next
}

test "a limit that isn't a whole number from 1 to 99 is refused, and Esc changes nothing" {
  var desk = desk_of_ten()
  desk.press("t1\r")
  before = copy desk.app
  typed = each("0", "100", "two", "-1", "1.5", "1 2", "99999999999999999999999")
  expect desk.press("t{typed}\r").contains("Type a whole number from 1 to 99.")
  expect desk.app.club == before.club

  expect not desk.press("2{escape}").contains("How many tables")
  expect desk.app.club == before.club and desk.app.versions == before.versions
}

test "the limit can be set with nobody here, and an empty answer removes it" {
  var desk = Desk(Club.new())
  expect desk.press("2t 99 \r").contains("(up to 99 tables)")
  expect not desk.press("t\r").contains("up to") and desk.app.club == Club.new()
  expect desk.press("u").contains("(up to 99 tables)")
}

test "a new limit puts a picked player back" {
  var desk = desk_of_ten()
  expect desk.press(" t{escape}").contains("»Ana")
  expect not desk.press("t1\r").contains("»")
}

test "18 players at three tables each sit four times in six rounds" (seed: u32) {
  var desk = Desk(club_of(18))
  desk.app.rng = random.new(seed)
  desk.press("2t3\r2g2g2g")
  expect rest_counts(desk.app.club) == List.filled(18, 1)
  desk.press("2g2g2g")
  expect rest_counts(desk.app.club) == List.filled(18, 2)

  rounds = desk.app.club.rounds
  expect rounds.size == 6
  expect rounds.all(round => round.scores.size == 3 and round.resting().size == 6)
  for index in 1..6 {
    expect not rounds[index].resting().any(player => rounds[index - 1].resting().has(player))
  }
}

test "a crowd of exactly twice the seats plays in two shifts, until a swap by hand" {
  var desk = Desk(club_of(8))
  desk.press("2t1\r")
  for _ in 0..4 {
    expect desk.resting().join(" ") == "Elena Fela Goyo Hilda"
    desk.press("g2ds")
    expect desk.resting().join(" ") == "Ana Beto Caridad Dani"
    desk.press("g2ds")
  }

  desk.swap("Ana", "Elena")
  expect desk.resting().join(" ") == "Ana Fela Goyo Hilda"
}

test "any crowd that's a whole multiple of the seats plays in fixed shifts" {
  (tables, shifts) = (each(1, 2), each(2, 3, 4))
  var desk = Desk(club_of(tables * 4 * shifts))
  desk.press("2t{tables}\r{"2dsg".repeat(3 * shifts)}")
  seated = desk.app.club.rounds.map(round => round.seated().sorted())
  for index in shifts..3 * shifts { expect seated[index] == seated[index - shifts] }
}

// Ana and Beto have one rest each, and the others two. Caridad and Dani have waited longest.
fn desk_after_three_short_rounds() -> Desk {
  var desk = desk_of_ten()
  desk.press("t1\r")
  for names in ["Ana Beto Caridad Dani", "Elena Fela Goyo Hilda", "Iván Juana Ana Beto"] {
    desk.seat(names)
    desk.press("g2")
  }

  desk
}

test "every draw seats the longest waits, and any two with equal rests can swap by hand" {
  var desk = desk_after_three_short_rounds()
  expect rest_counts(desk.app.club) == [1, 1, 2, 2, 2, 2, 2, 2, 2, 2]
  for _ in 0..20 {
    seated = desk.seated().sorted()
    expect seated.size == 4 and seated[..2].join(" ") == "Caridad Dani"
    expect seated[2..].all(name => "Elena Fela Goyo Hilda".contains(name))
    desk.press("d")
  }

  expect desk.press(desk.way_to("Caridad")).contains("Caridad: 2 rests, waiting 2 rounds")
  expect desk.swap("Caridad", "Ana").contains("Caridad has rested more than Ana")
  expect desk.swap("Caridad", "Iván").contains("Swapped Caridad and Iván.")
}

test "a seat that comes free goes to the most rests, and then to the longest wait" {
  var desk = desk_after_three_short_rounds()
  desk.seat("Caridad Elena Dani Fela")
  desk.press("1{home}{down}{down} 2")
  expect desk.seated().join(" ") is "Goyo Elena Dani Fela" | "Hilda Elena Dani Fela"

  desk.press("ut2\r")
  expect desk.seated()[..4].join(" ") == "Caridad Elena Dani Fela"
  expect desk.seated()[4..].sorted().join(" ") == "Goyo Hilda Iván Juana"
  expect desk.resting().join(" ") == "Ana Beto"
  expect desk.app.club.rounds.map(round => round.scores.size) == [1, 1, 1]
  expect desk.press("5").contains("Goyo (rest) Hilda (rest) ×Hilda")
}

test "a lower limit keeps the rests in turn, and leaves a started round as it was" {
  var desk = desk_of_ten()
  desk.press("g\r150\r87\r\r60\r150\r2")
  desk.seat("Ana Elena Beto Fela Iván Caridad Juana Goyo")
  (scores, standings) = (desk.press("3"), desk.press("4"))
  desk.press("3p")
  sheet = desk.app.sheet_to_print.take()

  desk.press("2t1\r")
  seated = desk.seated()
  expect seated.has("Iván") and seated.has("Juana") and desk.resting().size == 6
  before = ["Ana", "Elena", "Beto", "Fela"]
  expect [0, 1, 2, 3].count(seat => seated[seat] == before[seat]) == 2

  expect desk.press("3") == scores and desk.press("4") == standings
  desk.press("3p")
  expect sheet is not none and desk.app.sheet_to_print == sheet
  expect desk.press("5").contains("Goyo W Hilda (rest)")
}

test "a round that's taken back is fitted to the limit now in force" {
  var desk = desk_of_ten()
  desk.press("g2t1\r3b")
  expect desk.seated().join(" ") == "Ana Beto Caridad Dani" and desk.resting().size == 6

  desk.press("g2t\r3b")
  expect desk.seated().join(" ").starts_with("Ana Beto Caridad Dani")
  expect desk.seated().size == 8 and desk.resting().size == 2
}

test "those who arrive rest if the limit allows no other table" {
  var desk = desk_of_ten()
  before = desk.seated()
  desk.press("t2\r1aKiko\rLázaro\r\r")
  expect desk.seated() == before and desk.resting().join(" ") == "Iván Juana Kiko Lázaro"
}

test "200 players at five tables each sit twice in 20 rounds, and all are shown" {
  set_time_limit(120s)
  var desk = Desk(club_named(two_hundred))
  scores = desk.press("2t5\r{"2g".repeat(20)}")
  expect desk.app.club.rounds.size == 20 and rest_counts(desk.app.club) == List.filled(200, 18)
  expect ["1", "2", "3", "4", "5"].all(table => scores.contains("│ Table {table} "))
  expect scores.contains("Rested: 180 players")

  desk.press("2{down.repeat(5)}")
  var reached = List<Text>()
  for _ in 0..180 {
    reached.push(ui.highlighted_text(desk.frame_after("")).replace("2 Seats", "").trim())
    desk.press(right)
  }

  expect reached.sorted() == desk.resting()

  desk.press("p")
  sheet = desk.app.sheet_to_print else panic("p prints")
  expect two_hundred.all(name => sheet.count(name) == 1)
  expect sheet.lines().all(line => unicode.display_width(line) <= 80)
}
