// Names that are too long for their places, on every screen.
import random { Rng }
import ../club { Club }
import ../desks { Columns, Desk, escape, right }
import ../names { NameProblem }
import ../samples { are_all_different, club_named }
import ../short_names

test "two players whose names differ only in an initial can be told apart" {
  var desk = Desk(Club.new())
  desk.press("aJuan Carlos P\rAna\rJuan Carlos G\rBeto\r\r")
  seats = desk.press("2")
  expect seats.contains(" P & Ana vs ") and seats.contains(" G & Beto")
}

test "a namesake keeps their initial in every column of names" {
  var club = club_named(["Juan Carlos", "Juan Carlos P", "José Luis", "José Luis G", "Ana"])
  club.start_round()
  var desk = Desk(club, each(60..=140))

  // The rounds screen has each of them at the left, and as a partner in two rounds.
  for (key, rows, times) in [("1", 5, 1), ("2", 2, 1), ("3", 1, 1), ("4", 6, 1), ("5", 6, 3)] {
    shown = desk.rows_after(key)[2..2 + rows].join(" ")
    for initial in ["P", "G"] {
      expect shown.words().list().count(word => word == initial) == times
    }
  }
}

test "a name isn't cut down to another player's" {
  club = club_named(["Alejandro", "Alejandro Rodríguez", "Ana", "Beto"])
  var desk = Desk(club, each(60..=140))
  for keys in ["2", "g", "1", "2", "4", "5"] {
    expect not desk.press(keys).replace(" ", "").contains("Alejandro…")
  }
}

// Four players whose names are long, and mostly the same.
fn club_of_near_namesakes(edit rng: Rng) -> Club {
  given = ["José Luis", "Juan Luis", "María de los Ángeles", "Maximiliano", "Maximiliana"]
  family = ["P", "G", "Rodríguez", "Rodrigo", "Fernández de la Concepción", "李"]
  var club = Club.new(), start = given[rng.below(given.size)]
  while club.players.size < 4 {
    if rng.below(4) == 0 { start = given[rng.below(given.size)] }
    surnames = List.filled_by(rng.below(4), _ => family[rng.below(family.size)])
    player = club.add_player("{start} {surnames.join(" ")}") catch NameProblem.taken { continue }
    club.set_present(player, true)
  }

  club
}

test "no two players look the same in a list" (seed: u32, columns: Columns) {
  var rng = random.new(seed)
  var desk = Desk(club_of_near_namesakes(edit rng), columns)
  expect are_all_different(desk.rows_after("1")[2..6])
  expect are_all_different(desk.rows_after("4")[3..7])

  // The rounds screen has each player once at the left, and once as a partner.
  cells = desk.rows_after("5")[3..7].map(row => row.cut_text("   "))
  expect are_all_different(cells.map(cell => cell.0))
  expect are_all_different(cells.map(cell => (cell.1 else panic("no partner")).trim()))
}

test "a table looks different if any two of its players trade places" (
  seed: u32,
  columns: Columns,
) {
  var rng = random.new(seed), seats = List<Text>(), scores = List<Text>(), dialogs = List<Text>()
  club = club_of_near_namesakes(edit rng)
  for (a, b) in [(0, 0), (0, 1), (0, 2), (0, 3), (1, 2), (1, 3), (2, 3)] {
    var traded = copy club
    traded.swap_places(a, b)
    var desk = Desk(traded, columns)
    seats.push(desk.rows_after("2")[2])
    scores.push(desk.rows_after("g")[2])
    dialogs.push(desk.rows_after("\r").filter(row => row.ends_with(" points")).join("\n"))
  }

  expect are_all_different(seats)
  expect are_all_different(scores)
  expect are_all_different(dialogs)
}

test "a line or a title that's too long never cuts a name off" (seed: u32, columns: Columns) {
  var rng = random.new(seed)
  var club = club_of_near_namesakes(edit rng)
  club.set_present(club.add_player("Ana"), true)
  club.start_round()
  forms = club.roster()
    .flat_map(player => List.filled_by(110, width => short_names.of(club, player, width)))

  var desk = Desk(club, columns)
  line = desk.rows_after("2{right}{right}").first_where(row => row.contains(": 0 rest"))
    else panic("no line")
  expect forms.has(line.cut(':').0)
  for clause in line.split(',') {
    name = clause.cut_text(" with ").1 else clause.cut_text(" against ").1
    if name is some(text) and text != "…" { expect forms.has(text) }
  }

  for (keys, start) in [("1r", "Rename "), ("3s\r", "Who sits in for ")] {
    title = desk.press(keys).cut_text(start).1 else panic("no title")
    expect forms.has(title.cut_text("╮").0.replace("─", "").trim().trim_suffix("?"))
    desk.press(escape)
  }
}

test "no two suggestions look the same, and none is cut short" (seed: u32, columns: Columns) {
  var rng = random.new(seed)
  var club = club_of_near_namesakes(edit rng)
  club.start_round()
  var desk = Desk(club, columns + 20)
  swaps = desk.rows_after("2").filter_map(row => row.cut_text("  Swap ").1)
  expect swaps.size == 2 and swaps[0] != swaps[1]
  expect swaps.all(swap => swap.ends_with(": partnerships -2, opponents -2"))
}
