// Plays a night of 200 players at five tables in the built program, and opens it again.
import ./driver

fn main() {
  var night = driver.start()
  night.press("a", "Add players")
  for number in 1..=200 {
    night.press("P{number.zero_pad(3)}\r", "{number} of {number} here")
  }

  night.press("\r2t5\r", "up to 5 tables")

  night.press("gs\r{"\x1b[B".repeat(179)}\r", "P200 sits in for P001 at table 1.")
  night.press("", "Rested: 179 players")
  night.press("uu", "No round has started")

  for round in 1..=20 {
    night.press("2", "Next: round {round} ")
    night.press("g", "Round {round} of {round}: 0 of 5")
    night.press("", "Rested: 180 players")
  }

  night.press("2t99\r", "Table 11")
  night.press("t25\r", "up to 25 tables")
  night.press("g", "Round 21 of 21: 0 of 25")
  night.press("2t1\r3b", "Next: round 21 (up to 1 table)")
  night.press("p", "tables.txt")
  night.quit()

  var later = driver.start()
  later.press("2", "Next: round 21 (up to 1 table)")
  later.press("", ": 18 rests")
  later.quit()
}
