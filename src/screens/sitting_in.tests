// Letting someone sit in, from the scores screen.
import ../desks { Desk, desk_of_ten, down, escape, home, left, up }
import ../samples { club_after, club_named, club_of, two_hundred }

// The keys for the ten, from table 1 of their first round.
const juana_for_ana = "s\r{down}\r"

test "a substitute takes the leaver's seat on every screen, and in the printed list" {
  var desk = desk_of_ten()
  expect desk.press("g").contains(" s sit in ")
  screen = desk.press(juana_for_ana)
  expect screen.contains("Juana sits in for Ana at table 1.")
  expect screen.contains("Table 1 Juana & Beto - Caridad & Dani")
  expect screen.contains("Table 2 Elena & Fela - Goyo & Hilda")
  expect screen.contains("Rested: Iván │")

  desk.press("p")
  sheet = desk.app.sheet_to_print else panic("p prints")
  expect sheet.ends_with("""
    round 1

    Table 1  Juana & Beto  ____ - ____  Caridad & Dani
    Table 2  Elena & Fela  ____ - ____  Goyo & Hilda

    Resting: Iván

    """)

  expect desk.press("1").contains("[ ] Ana 0 rests")
  expect desk.seated().size == 8 and desk.resting().size == 1
  expect desk.press("2{desk.way_to("Juana")}").contains("Juana: 0 rests")
  expect desk.press(desk.way_to("Iván")).contains("Iván: 1 rest")
  rounds = desk.press("5")
  expect rounds.contains("│ Juana Beto ") and not rounds.contains("Ana")
}

test "the whole game is the substitute's, and the leaver has neither a game nor a rest" {
  var desk = desk_of_ten()
  expect desk.press("g{juana_for_ana}\r150\r87\r1{home} ").contains("[x] Ana 0 rests")
  standings = desk.press("4")
  expect standings.contains("1 Juana 1 1 0 0 66.7% +63.0")
  expect standings.contains("1 Beto 1 1 0 0 66.7% +63.0")
  expect standings.contains("- Ana 0 0 0 0 - -")

  desk.press("2")
  desk.seat("Juana Beto Caridad Elena")
  again = desk.press("2")
  expect again.contains("Juana ×2 Beto vs*")
  expect again.contains("Juana: 0 rests, 1 game with Beto, 1 game against Caridad")
  desk.seat("Ana Beto Caridad Elena")
  fresh = desk.press("2")
  expect fresh.contains("Ana & Beto") and fresh.contains("Ana: 0 rests │")
}

test "Esc at either question about sitting in changes nothing, and one u undoes all of it" {
  var desk = desk_of_ten()
  screen = desk.press("g3")
  before = copy desk.app
  expect desk.press("s").contains("Who is leaving table 1?") and desk.press(escape) == screen
  expect desk.press("s\r").contains("Who sits in for Ana?") and desk.press(escape) == screen
  expect desk.app.club == before.club and desk.app.versions == before.versions

  undone = desk.press("{juana_for_ana}u")
  expect undone.contains("Undone: Juana sits in for Ana at table 1.")
  expect undone.contains("Table 1 Ana & Beto") and undone.contains("Rested: Iván, Juana")
  expect desk.app.club == before.club
}

test "nobody sits in at a scored table, but someone can for a player who is marked away" {
  var desk = desk_of_ten()
  desk.press("g{down}\r60\r150\r")
  desk.toggle("Caridad")
  before = copy desk.app.club
  expect desk.press("{down}s").contains("Table 2 has a score")
  expect desk.app.dialog is :closed and desk.app.club == before

  screen = desk.press("3s{down}{down}\r\r")
  expect screen.contains("Table 1 Ana & Beto - Iván & Dani")
  expect screen.contains("Table 2 Elena & Fela 60 - 150 Goyo & Hilda")
  expect desk.press("1").contains("[ ] Caridad")
}

test "only those who rest in the last round and are still here can sit in" {
  var desk = desk_of_ten()
  expect desk.press("3s").contains("No round has started") and desk.app.dialog is :closed
  desk.press("2g1aKiko\r\r")
  desk.toggle("Iván")
  expect desk.choice_after("s\r") == "Juana" and desk.choice_after(down) == "Juana"

  desk.press(escape)
  desk.toggle("Juana")
  expect desk.press("s").contains("Nobody can sit in") and desk.app.dialog is :closed
  expect desk.press("2g{left}s").contains("only in the last round") and desk.app.dialog is :closed
}

test "a round that's taken back keeps its substitutes" {
  var desk = desk_of_ten()
  desk.press("t2\r1aKiko\rLázaro\r\r2g")
  expect desk.press("s{down.repeat(3)}\r{down}{down}\r").contains("Kiko sits in for Dani")
  expect desk.press("{down}s\r{down}{down}\r").contains("Lázaro sits in for Elena at table 2.")
  expect desk.is_at_game(1, 2)

  players = desk.press("b1")
  expect desk.seated().join(" ") == "Ana Beto Caridad Kiko Lázaro Fela Goyo Hilda"
  expect desk.resting().join(" ") == "Iván Juana"
  expect players.contains("[ ] Dani") and players.contains("[ ] Elena")
}

// The last round rests Late, for the first time, and Ana, for the second.
fn desk_with_latecomer_resting() -> Desk {
  var club = club_after(5, 5)
  club.set_present(club.add_player("Late"), true)
  club.swap_places(4, club.next.find(0) else panic("Ana is here"))
  club.start_round()
  Desk(club)
}

test "a substitute who is out of turn is refused, and another can be chosen" {
  var desk = desk_with_latecomer_resting()
  before = copy desk.app
  expect desk.press("3s\r{down}\r").contains("Ana has rested more than Late, so Ana sits in")
  expect desk.app.club == before.club and desk.app.versions == before.versions
  expect desk.press("{up}\r").contains("Ana sits in for ")
}

test "it says so if the one who is first in turn to sit in has left" {
  var desk = desk_with_latecomer_resting()
  desk.toggle("Ana")
  before = copy desk.app.club
  expect desk.press("s\r\r").contains("Late can't sit in. Ana has left")
  expect desk.app.club == before
}

test "the arrows reach each of 180 who could sit in, and the one selected is on the screen" {
  set_time_limit(120s)
  var desk = Desk(club_named(two_hundred))
  desk.press("2t5\rg")
  before = copy desk.app.club
  expect desk.choice_after("s") == "P001" and desk.choice_after("\r") == "P021"
  for name in two_hundred[21..] { expect desk.choice_after(down) == name }
  for name in reverse two_hundred[20..199] { expect desk.choice_after(up) == name }

  desk.press(escape)
  expect desk.app.dialog is :closed and desk.app.club == before
}

test "the one selected to leave or to sit in is on the screen in a short window too" {
  var club = club_of(20)
  club.set_limit(1)
  club.start_round()
  var desk = Desk(club)
  desk.session.resize((80, each(6..=24)))
  desk.press("3s")
  for players in [copy club.rounds[0].seated(), club.substitutes()] {
    for player in players {
      expect desk.choice_after("").ends_with(club.name(player))
      desk.press(down)
    }

    desk.press("\r")
  }
}
