// These tests type into the whole interface, with no terminal.
import random { Rng }
import unicode
import ./club { Club, NameProblem }
import ./desks { Columns, Desk, down, escape, left, right, up }
import ./rounds { Round }
import ./samples {
  Crowd, are_all_different, at_tables, club_after, club_named, club_of, left_over, play_busy_round,
}
import ./short_names

test "players are added one after another, and marked here or away" {
  var desk = Desk(Club.new())
  expect desk.press("").contains("Press a to add players")
  expect desk.press("aQuique\rAna\r\r").contains("2 of 2 here")

  screen = desk.press("{down} ")
  expect screen.contains("1 of 2 here")
  expect screen.contains("[x] Ana") and screen.contains("[ ] Quique")
}

test "a name that's taken is refused, and can be corrected" {
  var desk = Desk(Club.new())
  expect desk.press("aAna\rana\r").contains("already has that name")
  expect not desk.press(" B").contains("already has that name")
  expect desk.press("\r{escape}").contains("[x] ana B")
}

test "the selection follows a renamed player" {
  var desk = Desk(Club.new())
  expect desk.press("aBeto\rAna\r\rr\x15Zoe\r ").contains("[ ] Zoe")
}

test "a partnership is yellow on the rounds screen from its second game on" {
  var club = club_after(5, 2)
  club.set_score(1, 0, [150, 87])
  club.swap_places(0, 2)
  var desk = Desk(club)
  expect desk.press("5").contains("Caridad Dani L×Dani Ana")

  // Caridad and Dani repeat in round 2, and are parted in the next until they're swapped back.
  expect desk.words_in(:yellow, "") == ["L×Dani", "L×Caridad"]
  expect desk.words_in(:yellow, "2 {right}{right} 5") == ["L×Dani ×Dani", "L×Caridad ×Caridad"]
  expect desk.words_in(:yellow, down.repeat(2)) == ["L×Dani ×Dani", "L×Caridad ×Caridad"]
}

test "someone who leaves keeps their standing, and someone who hasn't played has none" {
  var desk = Desk(club_after(5, 1))
  screen = desk.press("3\r150\r87\r1 4")
  expect screen.contains("1 Ana 1 1 0 0 66.7% +63.0") and screen.contains("1 Beto 1 1 0 0")
  expect screen.contains("3 Caridad 1 0 0 1 33.3% -63.0")
  expect screen.contains("- Elena 0 0 0 0 - -")
}

// A player's results, added up from the scores alone.
data Tally { name: Text, won: Int = 0, tied: Int = 0, lost: Int = 0, margin: Int = 0 }

fn Tally.of(club: Club, player: Size, rounds: [Round]) -> Tally {
  var tally = Tally { name: club.name(player) }
  for round in rounds {
    place = at_tables(round.lineup, round.limit).find(player) else continue
    [first, second] = round.scores[place / 4] else continue
    margin = if place % 4 < 2 { Int(first) - second } else { Int(second) - first }
    tally.margin += margin
    if margin > 0 { tally.won += 1 } else if margin < 0 { tally.lost += 1 } else { tally.tied += 1 }
  }

  tally
}

fn Tally.games(self) -> Int { @won + @tied + @lost }

// The rating as a percentage, and the margin per game.
fn Tally.figures(self) -> (F64, F64) {
  if @games() == 0 { return (-1.0, 0.0) }
  (F64(100 * @won + 50 * @tied + 100) / F64(@games() + 2), F64(@margin) / F64(@games()))
}

fn plain_standings(tallies: [Tally]) -> List<Text> {
  tallies
    .sorted_by(tally => (-tally.figures().0, -tally.figures().1, tally.name[..]))
    .map(tally => {
      if tally.games() == 0 { return "- {tally.name} 0 0 0 0 - -" }
      (rating, margin) = tally.figures()
      rank = tallies.count(other => other.figures() > tally.figures()) + 1
      "{rank} {tally.name} {tally.games()} {tally.won} {tally.tied} {tally.lost} "
        + "{rating.to_fixed(1)}% {if margin > 0.0 { "+" } else { "" }}{margin.to_fixed(1)}"
    })
}

// The rows between the table's heading and the note below it.
fn standings_rows(screen: Str) -> List<Text> {
  rows = screen.lines()
    .map(line => unicode.words(line.replace("│", "")).join(" "))
    .filter(row => not row.is_empty())
  heading = rows.find("# Player Games Won Tied Lost Rating Margin/game") else panic("no heading")
  note = rows.find_where(row => row.starts_with("Rating =")) else panic("no note")
  copy rows[heading + 1..note]
}

test "the standings on the screen are those of a plain count, tonight and over all nights" (
  crowd: Crowd,
  seed: u32,
) {
  var club = club_of(crowd), rng = random.new(seed), earlier = List<Round>()
  for _ in 0..rng.below(3) {
    for _ in 0..3 { play_busy_round(edit club, edit rng) }
    earlier.extend(club.rounds)
    if not club.rounds.is_empty() { club.start_night() }
  }

  for _ in 0..=rng.below(5) { play_busy_round(edit club, edit rng) }
  club.set_present(rng.below(crowd), rng.below(2) == 0)

  var tonight = List<Tally>(), overall = List<Tally>()
  for id, player in club.players {
    overall.push(Tally.of(club, id, earlier + club.rounds))
    if player.is_present or club.rounds.any(round => round.lineup.has(id)) {
      tonight.push(Tally.of(club, id, club.rounds))
    }
  }

  var desk = Desk(club)
  expect standings_rows(desk.press("4")) == plain_standings(tonight)
  expect standings_rows(desk.press("t")) == plain_standings(overall)
}

test "the overview has each player's partners, results, rests and absences" {
  var club = club_after(5, 2)
  club.set_score(0, 0, [150, 87])
  club.set_score(1, 0, [90, 90])
  club.set_present(1, false)
  var desk = Desk(club)
  screen = desk.press("5")
  expect screen.contains("Player Round 1 Round 2 Next")
  expect screen.contains("Ana W Beto (rest) Elena")
  expect screen.contains("Beto W Ana T Elena ·")
  expect screen.contains("Caridad L Dani T×Dani ×Dani")
}

test "the overview scrolls back to the first round" {
  var desk = Desk(club_after(4, 7))
  expect desk.press("5").contains("Player Round 4 Round 5 Round 6 Round 7 Next")
  expect desk.press(left.repeat(9)).contains("Player Round 1 Round 2")
  expect desk.press(right).contains("Player Round 2 Round 3")
}

test "a new night keeps the players and the overall standings, and forgets rests and repeats" {
  var desk = Desk(club_after(5, 2))
  expect desk.press("3\r150\r87\r1n").contains("1 game has no score yet")
  expect desk.press(escape).contains("Night 1: 5 of 5 here")

  screen = desk.press("ny")
  expect screen.contains("Night 2: 0 of 5 here") and screen.contains("[ ] Elena 0 rests")
  expect desk.press("n").contains("No round has started tonight")

  seats = desk.press(" {down} {down} {down} 2")
  expect seats.contains("Next: round 1") and seats.contains("Repeated partnerships: 0")

  tonight = desk.press("g\r150\r0\r4")
  expect tonight.contains("1 Beto 1 1 0 0") and not tonight.contains("Elena")
  overall = desk.press("t")
  expect overall.contains("1 Beto 2 2 0 0") and overall.contains("Elena 1 1 0 0")
}

// The four names at table 1, as the scores screen shows them while it has no score.
fn shown_at_first_table(edit desk: Desk) -> List<Text> {
  row = unicode.words(desk.rows_after("3")[2].trim_prefix("Table 1")).join(" ")
  row.replace(" - ", " & ").split_text(" & ").map(name => Text(name))
}

test "a game counts for exactly the four who are shown at its table, whoever has sat in" (
  crowd: Crowd,
  seed: u32,
) {
  var club = club_of(crowd), rng = random.new(seed)
  for _ in 0..rng.below(5) { play_busy_round(edit club, edit rng) }
  var tallies = List.filled_by(crowd, id => Tally.of(club, id, club.rounds))
  for player in 0..crowd { club.set_present(player, true) }
  club.start_round()

  var desk = Desk(club)
  for _ in 0..3 {
    desk.press("3s")
    if desk.app.dialog is :closed { break }
    desk.press("{down.repeat(rng.below(4))}\r{down.repeat(rng.below(3))}\r{escape}")
  }

  shown = shown_at_first_table(edit desk)
  expect shown.size == 4 and are_all_different(shown)
  for edit tally in tallies {
    seat = shown.find(tally.name) else continue
    if seat < 2 { tally.won += 1 } else { tally.lost += 1 }
    tally.margin += if seat < 2 { 63 } else { -63 }
  }

  expect standings_rows(desk.press("\r150\r87\r4t")) == plain_standings(tallies)
}

// Each single key, and a few whole actions that random keys would seldom finish.
const some_keys = "12345 \rabcdgnrstuxy".char_list().map(key => "{key}")
  + [up, down, left, right, escape]
  + ["1 ", "2g", "3\r150\r87\r", "2 {down} ", "1aZoe\r\r", "1ny"]
  + ["2t1\r", "2t2\r", "2t\r", "3b", "3s\r\r", "3s{down}\r{down}\r"]

// Unlike a Crowd, it may be too few for a round.
type ClubSize = Int where 0 <= it <= 14

// The rules are worded afresh here, from the places alone.
fn expect_rules_hold(club: Club) {
  expect club.next.sorted()
    == List.filled_by(club.players.size, id => id).filter(id => club.players[id].is_present)

  tables = club.table_count()
  expect tables <= (club.limit else tables) and tables * 4 <= club.next.size
  expect club.next.size - tables * 4 < 4 or club.limit == tables

  var rested = List.filled(club.players.size, 0)
  for round in club.rounds {
    for player in left_over(round.lineup, round.limit) { rested[player] += 1 }
  }

  for resting in left_over(club.next, club.limit) {
    for seated in at_tables(club.next, club.limit) { expect rested[resting] <= rested[seated] }
  }
}

test "any keys on any screen keep the rules, and can all be undone" (
  crowd: ClubSize,
  choices: List<u8>,
  columns: u8,
  rows: u8,
) {
  var desk = Desk(club_of(crowd))
  desk.session.resize((columns, rows % 40))
  for choice in choices.first_items(60) {
    desk.press(some_keys[choice % some_keys.size])
    expect_rules_hold(desk.app.club)
    expect desk.app.versions[desk.app.versions.size - 1].club.value == desk.app.club
  }

  desk.press(escape)
  desk.press("u".repeat(desk.app.versions.size))
  expect desk.app.club == club_of(crowd)
}

test "every screen's keys fit on one row" {
  var desk = Desk(club_after(9, 7))
  help = desk.press(each("1", "2", "2 ", "3", "4", "5{left}")).lines()[23]
  expect help.ends_with(" u undo q quit")
}

test "two players whose names differ only in an initial can be told apart" {
  var desk = Desk(Club.new())
  desk.press("aJuan Carlos P\rAna\rJuan Carlos G\rBeto\r\r")
  seats = desk.press("2")
  expect seats.contains(" P & Ana vs ") and seats.contains(" G & Beto")
}

test "a namesake keeps their initial in every column of names" {
  var club = club_named(["Juan Carlos", "Juan Carlos P", "José Luis", "José Luis G", "Ana"])
  club.start_round()
  var desk = Desk(club, each(60..=140))

  // The rounds screen has each of them at the left, and as a partner in two rounds.
  for (key, rows, times) in [("1", 5, 1), ("2", 2, 1), ("3", 1, 1), ("4", 6, 1), ("5", 6, 3)] {
    shown = desk.rows_after(key)[2..2 + rows].join(" ")
    for initial in ["P", "G"] {
      expect shown.words().list().count(word => word == initial) == times
    }
  }
}

test "a name isn't cut down to another player's" {
  club = club_named(["Alejandro", "Alejandro Rodríguez", "Ana", "Beto"])
  var desk = Desk(club, each(60..=140))
  for keys in ["2", "g", "1", "2", "4", "5"] {
    expect not desk.press(keys).replace(" ", "").contains("Alejandro…")
  }
}

// Four players whose names are long, and mostly the same.
fn club_of_near_namesakes(edit rng: Rng) -> Club {
  given = ["José Luis", "Juan Luis", "María de los Ángeles", "Maximiliano", "Maximiliana"]
  family = ["P", "G", "Rodríguez", "Rodrigo", "Fernández de la Concepción", "李"]
  var club = Club.new(), start = given[rng.below(given.size)]
  while club.players.size < 4 {
    if rng.below(4) == 0 { start = given[rng.below(given.size)] }
    surnames = List.filled_by(rng.below(4), _ => family[rng.below(family.size)])
    player = club.add_player("{start} {surnames.join(" ")}") catch NameProblem.taken { continue }
    club.set_present(player, true)
  }

  club
}

test "no two players look the same in a list" (seed: u32, columns: Columns) {
  var rng = random.new(seed)
  var desk = Desk(club_of_near_namesakes(edit rng), columns)
  expect are_all_different(desk.rows_after("1")[2..6])
  expect are_all_different(desk.rows_after("4")[3..7])

  // The rounds screen has each player once at the left, and once as a partner.
  cells = desk.rows_after("5")[3..7].map(row => row.cut_text("   "))
  expect are_all_different(cells.map(cell => cell.0))
  expect are_all_different(cells.map(cell => (cell.1 else panic("no partner")).trim()))
}

test "a table looks different if any two of its players trade places" (
  seed: u32,
  columns: Columns,
) {
  var rng = random.new(seed), seats = List<Text>(), scores = List<Text>(), dialogs = List<Text>()
  club = club_of_near_namesakes(edit rng)
  for (a, b) in [(0, 0), (0, 1), (0, 2), (0, 3), (1, 2), (1, 3), (2, 3)] {
    var traded = copy club
    traded.swap_places(a, b)
    var desk = Desk(traded, columns)
    seats.push(desk.rows_after("2")[2])
    scores.push(desk.rows_after("g")[2])
    dialogs.push(desk.rows_after("\r").filter(row => row.ends_with(" points")).join("\n"))
  }

  expect are_all_different(seats)
  expect are_all_different(scores)
  expect are_all_different(dialogs)
}

test "a line or a title that's too long never cuts a name off" (seed: u32, columns: Columns) {
  var rng = random.new(seed)
  var club = club_of_near_namesakes(edit rng)
  club.set_present(club.add_player("Ana"), true)
  club.start_round()
  forms = club.roster()
    .flat_map(player => List.filled_by(110, width => short_names.of(club, player, width)))

  var desk = Desk(club, columns)
  line = desk.rows_after("2{right}{right}").first_where(row => row.contains(": 0 rest"))
    else panic("no line")
  expect forms.has(line.cut(':').0)
  for clause in line.split(',') {
    name = clause.cut_text(" with ").1 else clause.cut_text(" against ").1
    if name is some(text) and text != "…" { expect forms.has(text) }
  }

  for (keys, start) in [("1r", "Rename "), ("3s\r", "Who sits in for ")] {
    title = desk.press(keys).cut_text(start).1 else panic("no title")
    expect forms.has(title.cut_text("╮").0.replace("─", "").trim().trim_suffix("?"))
    desk.press(escape)
  }
}

test "no two suggestions look the same, and none is cut short" (seed: u32, columns: Columns) {
  var rng = random.new(seed)
  var club = club_of_near_namesakes(edit rng)
  club.start_round()
  var desk = Desk(club, columns + 20)
  swaps = desk.rows_after("2").filter_map(row => row.cut_text("  Swap ").1)
  expect swaps.size == 2 and swaps[0] != swaps[1]
  expect swaps.all(swap => swap.ends_with(": partnerships -2, opponents -2"))
}
