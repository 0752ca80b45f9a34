// The seats screen: its rows and its cursor, the draw, and who moves when someone leaves.
import random
import ../club { Club }
import ../desks { Desk, down, escape, right, up }
import ../samples {
  Crowd, at_tables, club_after, club_named, club_of, keys_to_add, left_over, play_busy_round,
  random_limit, rest_counts, turns,
}

test "those who are here are seated in fours, and two of them can swap places" {
  var desk = Desk(club_of(6))
  screen = desk.press("2")
  expect screen.contains("Table 1 Ana & Beto vs Caridad & Dani")
  expect screen.contains("Resting Elena Fela")

  expect desk.press("{right}{right} ").contains("»Caridad")
  swapped = desk.press("{down} ")
  expect swapped.contains("Table 1 Ana & Beto vs Fela & Dani")
  expect swapped.contains("Resting Elena Caridad")
}

test "Esc puts a picked player back" {
  var desk = Desk(club_of(4))
  desk.press("2 {right}{escape}")
  expect desk.press(" ").contains("Ana & »Beto")
}

test "a second Space puts a picked player back, and the cursor stops at the last who rests" {
  var desk = Desk(Club.new())
  without_notice = desk.press("{keys_to_add(5)}2")
  expect desk.press(" ").contains("»Ana")
  expect desk.press(" ") == without_notice and desk.rows_after("")[22].is_empty()

  expect desk.press("{right.repeat(3)}{down}").contains("│ Elena: 0 rests │")
  for key in [down, right] { expect desk.press(key).contains("│ Elena: 0 rests │") }
  expect desk.press(up).contains("│ Ana: 0 rests │")
  expect desk.press("u").contains("Undone: Added Elena.")
}

// The numbers of the tables on the screen.
fn tables_in(screen: Str) -> List<Int> {
  screen.lines().filter_map(line => (try line.strip_prefix("│ Table ")).cut(' ').0.to_int())
}

test "the page of tables turns when the cursor leaves it" {
  var desk = Desk(club_named(List.filled_by(60, id => "P{(id + 1).zero_pad(2)}")))
  for screen in [desk.press("2"), desk.press(down.repeat(11))] {
    expect tables_in(screen) == List.filled_by(12, row => row + 1)
    expect screen.contains("Page 1 of 2")
  }

  turned = desk.press(down)
  expect tables_in(turned) == [13, 14, 15]
  expect turned.contains("Page 2 of 2") and turned.contains("P49: 0 rests")
}

test "the seats scroll to the cursor" {
  var desk = Desk(club_of(121))
  expect desk.press("2{down.repeat(40)}").contains("Resting Player 121")
}

const too_small = "Window too small"

fn seats_at_size(size: (Int, Int)) -> Text {
  var desk = Desk(club_of(8))
  desk.session.resize(size)
  desk.press("2")
}

test "a window that has no room for a table says so" {
  expect seats_at_size(each((80, 11), (40, 10))).contains(too_small)
}

test "a window that has room for a table shows it" {
  short = seats_at_size((80, 12))
  expect short.contains("Table 1 Ana & Beto vs Caridad & Dani") and not short.contains(too_small)
  tall = seats_at_size((80, 24))
  expect tall.contains("Table 1 Ana") and tall.contains("Table 2 Elena")
  expect not tall.contains(too_small)
}

// The longest of the words needs six columns, and they need three rows if each has its own.
type Narrow = Int where 6 <= it <= 100
type Company = Int where 1 <= it <= 45

test "the seats screen shows either the cursor's row or that the window is too small" (
  here: Company,
  columns: Narrow,
  seed: u32,
) {
  var club = club_of(here), rng = random.new(seed)
  if here >= 4 and rng.below(2) == 0 { club.start_round() }
  club.set_limit(random_limit(edit rng))

  // Warnings and notices take rows too.
  var desk = Desk(club)
  if rng.below(3) == 0 { desk.warnings.problem = "the disk is full" }
  if rng.below(3) == 0 { desk.warnings.kept_copy = "club/replaced-1.json" }
  desk.press("2")

  keys = [down, down.repeat(9), up, right, " ", "a", "u"]
  for rows in (if columns < too_small.size { 3 } else { 1 })..=24 {
    desk.session.resize((columns, rows))
    screen = desk.press(keys[rng.below(keys.size)])
    row = desk.app.seats.place / 4
    title = if row * 4 < desk.seated().size { "Table {row + 1}" } else { "Resting" }
    shows_row = screen.contains("│ {title} ") or screen.contains("│ {title}…")
    says_so = too_small.words().all(word => screen.contains(word))
    expect shows_row != says_so
    if says_so and columns >= too_small.size { expect screen.contains(too_small) }
  }
}

test "starting a round passes the rest on, and it can't be handed back" {
  var desk = Desk(club_after(5, 1))
  screen = desk.press("2")
  expect screen.contains("Next: round 2") and screen.contains("Resting Ana")
  expect desk.press(" {down} ").contains("Elena has rested more than Ana, so Ana rests first.")
  expect desk.press("1").contains("[x] Elena 1 rest")
}

test "three players can't start a round" {
  var desk = Desk(club_of(3))
  expect desk.press("2g").contains("needs at least four")
}

test "the seats are drawn when a round starts, and again on request" {
  var desk = Desk(club_of(8))
  expect desk.press("2g2").contains("Repeated partnerships: 0 Repeated opponents (*): 0")

  first = copy desk.app.club.next
  expect desk.press("d").contains("Repeated partnerships: 0 Repeated opponents (*): 0")
  expect desk.app.club.next != first
}

// Whoever rests again could only hand the rest to someone who has rested more, or has just rested.
fn expect_second_rests_are_forced(club: Club) {
  last = club.rounds.last() else return
  just_rested = left_over(last.lineup, last.limit)
  counts = rest_counts(club)
  for again in left_over(club.next, club.limit).filter(player => just_rested.has(player)) {
    for seated in at_tables(club.next, club.limit) {
      expect just_rested.has(seated) or counts[seated] > counts[again]
    }
  }
}

test "a draw rests someone two rounds running only if it must, as people come and go" (
  crowd: Crowd,
  seed: u32,
) {
  var club = club_of(crowd), rng = random.new(seed)
  for _ in 0..8 {
    play_busy_round(edit club, edit rng)
    club.set_present(rng.below(crowd), rng.below(2) == 0)

    var desk = Desk(club)
    for keys in ["2d", "g"] {
      desk.press(keys)
      expect_second_rests_are_forced(desk.app.club)
    }
  }
}

fn expect_seats_in_turn(club: Club) {
  turn = turns(club)
  expect left_over(club.next, club.limit).all(resting => {
    at_tables(club.next, club.limit).all(seated => turn[resting] <= turn[seated])
  })
}

test "a draw seats those who have rested most, and among equals the longest waits" (
  crowd: Crowd,
  seed: u32,
) {
  var club = club_of(crowd), rng = random.new(seed)
  for _ in 0..8 {
    play_busy_round(edit club, edit rng)
    var desk = Desk(club)
    for keys in ["2d", "g"] {
      desk.press(keys)
      expect_seats_in_turn(desk.app.club)
    }
  }
}

test "the line about a player gives a wait of two or more" {
  var club = club_after(5, 15)
  club.set_present(0, false)
  club.set_present(club.add_player("Late"), true)
  var desk = Desk(club)
  once = desk.press("2g2{down}")
  expect once.contains("Late: 1 rest") and not once.contains("waiting")
  expect desk.press("g2{down}").contains("Late: 2 rests, waiting 2 rounds")
}

test "a latecomer rests until level, and then isn't drawn to rest again" {
  var club = club_after(6, 6)
  club.set_present(5, false)
  late = club.add_player("Late")
  club.set_present(late, true)
  expect rest_counts(club) == [2, 2, 2, 2, 2, 2, 0]

  var desk = Desk(club)
  for _ in 0..2 { desk.press("2g") }
  expect desk.app.club.rounds.last_items(2)
    .all(round => left_over(round.lineup, round.limit).has(late))
  for _ in 0..10 {
    expect not left_over(desk.app.club.next, desk.app.club.limit).has(late)
    desk.press("2d")
  }
}

test "when a departure breaks up the last table, the free seat goes to whoever has rested most" {
  var desk = Desk(club_of(13))
  desk.press("2g")
  desk.toggle("Ana")
  desk.press("2")
  desk.seat("Beto Elena Hilda Kiko Caridad Fela Iván Lázaro Mirta Dani Goyo Juana")
  desk.toggle("Fela")
  expect desk.seated().join(" ") == "Beto Elena Hilda Kiko Caridad Mirta Iván Lázaro"
  expect desk.resting().join(" ") == "Dani Goyo Juana"
}

test "if all at a table that breaks up are equal, the last of them takes the free seat" {
  var desk = Desk(club_of(8))
  desk.toggle("Ana")
  expect desk.seated().join(" ") == "Hilda Beto Caridad Dani"
}

// Iván rested in round 1, and is at table 2 in round 2, in which Ana rests.
fn desk_of_nine_in_round_two() -> Desk {
  var desk = Desk(club_of(9))
  desk.press("2g2")
  desk.seat("Beto Caridad Dani Elena Iván Fela Goyo Hilda")
  desk.press("g")
  desk
}

test "a round that's taken back with a table too many unseats nobody at the other" {
  var desk = desk_of_nine_in_round_two()
  desk.toggle("Ana")
  desk.toggle("Elena")
  desk.press("b")
  expect desk.seated().join(" ") == "Beto Caridad Dani Iván"
  expect desk.resting().join(" ") == "Fela Goyo Hilda"
}

test "sitting in that breaks up the next round's last table unseats nobody at the other" {
  var desk = desk_of_nine_in_round_two()
  desk.toggle("Hilda")
  desk.press("2")
  desk.seat("Beto Caridad Dani Elena Iván Fela Goyo Ana")
  expect desk.press("3s{down.repeat(3)}\r\r").contains("Ana sits in for Elena")
  expect desk.seated().join(" ") == "Beto Caridad Dani Iván"
  expect desk.resting().join(" ") == "Ana Fela Goyo"
}
