// The players screen, and its questions.
import ../club { Club }
import ../desks { Desk, down, escape }
import ../samples { club_after }

test "players are added one after another, and marked here or away" {
  var desk = Desk(Club.new())
  expect desk.press("").contains("Press a to add players")
  expect desk.press("aQuique\rAna\r\r").contains("2 of 2 here")

  screen = desk.press("{down} ")
  expect screen.contains("1 of 2 here")
  expect screen.contains("[x] Ana") and screen.contains("[ ] Quique")
}

test "a name that's taken is refused, and can be corrected" {
  var desk = Desk(Club.new())
  expect desk.press("aAna\rana\r").contains("already has that name")
  expect not desk.press(" B").contains("already has that name")
  expect desk.press("\r{escape}").contains("[x] ana B")
}

test "the selection follows a renamed player" {
  var desk = Desk(Club.new())
  expect desk.press("aBeto\rAna\r\rr\x15Zoe\r ").contains("[ ] Zoe")
}

test "a new night keeps the players and the overall standings, and forgets rests and repeats" {
  var desk = Desk(club_after(5, 2))
  expect desk.press("3\r150\r87\r1n").contains("1 game has no score yet")
  expect desk.press(escape).contains("Night 1: 5 of 5 here")

  screen = desk.press("ny")
  expect screen.contains("Night 2: 0 of 5 here") and screen.contains("[ ] Elena 0 rests")
  expect desk.press("n").contains("No round has started tonight")

  seats = desk.press(" {down} {down} {down} 2")
  expect seats.contains("Next: round 1") and seats.contains("Repeated partnerships: 0")

  tonight = desk.press("g\r150\r0\r4")
  expect tonight.contains("1 Beto 1 1 0 0") and not tonight.contains("Elena")
  overall = desk.press("t")
  expect overall.contains("1 Beto 2 2 0 0") and overall.contains("Elena 1 1 0 0")
}
