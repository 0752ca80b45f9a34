// The rounds screen.
import ../desks { Desk, down, left, right }
import ../samples { club_after }

test "the rounds screen has each player's partners, results, rests and absences" {
  var club = club_after(5, 2)
  club.set_score(0, 0, [150, 87])
  club.set_score(1, 0, [90, 90])
  club.set_present(1, false)
  var desk = Desk(club)
  screen = desk.press("5")
  expect screen.contains("Player Round 1 Round 2 Next")
  expect screen.contains("Ana W Beto (rest) Elena")
  expect screen.contains("Beto W Ana T Elena ·")
  expect screen.contains("Caridad L Dani T×Dani ×Dani")
}

test "the rounds screen scrolls back to the first round" {
  var desk = Desk(club_after(4, 7))
  expect desk.press("5").contains("Player Round 4 Round 5 Round 6 Round 7 Next")
  expect desk.press(left.repeat(9)).contains("Player Round 1 Round 2")
  expect desk.press(right).contains("Player Round 2 Round 3")
}

test "a partnership is yellow on the rounds screen from its second game on" {
  var club = club_after(5, 2)
  club.set_score(1, 0, [150, 87])
  club.swap_places(0, 2)
  var desk = Desk(club)
  expect desk.press("5").contains("Caridad Dani L×Dani Ana")

  // Caridad and Dani repeat in round 2, and are parted in the next until they're swapped back.
  expect desk.words_in(:yellow, "") == ["L×Dani", "L×Caridad"]
  expect desk.words_in(:yellow, "2 {right}{right} 5") == ["L×Dani ×Dani", "L×Caridad ×Caridad"]
  expect desk.words_in(:yellow, down.repeat(2)) == ["L×Dani ×Dani", "L×Caridad ×Caridad"]
}
