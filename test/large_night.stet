// Plays a night far larger than a club's in the built program, and visits every screen.
import ./driver

const crowd = 203
const round_count = 20

fn main() {
  var night = driver.start()
  night.press("a", "Add players")
  for number in 1..=crowd {
    night.press("Player {number}\r", "{number} of {number} here")
  }

  night.press("\r", "a add")

  for round in 1..=round_count {
    night.press("2", "Next: round {round} ")
    night.press("", "Repeated partnerships: 0")
    night.press("g", "Round {round} of {round}: 0 of")
    for table in 1..=crowd / 4 {
      night.press("\r150\r{table}\r", ": {table} of {crowd / 4} scored")
    }
  }

  night.press("5", "Round {round_count} ")
  night.press("4", "Tonight's standings")
  night.press("u", "Undone: Scored round {round_count}, table {crowd / 4} as 150 - {crowd / 4}.")
  night.press("u\r", "Round {round_count}, table {crowd / 4 - 1}")
  night.press("150\r87\r", "Table {crowd / 4 - 1} is scored 150 - 87.")
  night.press("2p", "tables.txt")
  night.press("1ny", "Night 2: 0 of {crowd} here")
  night.quit()

  var later = driver.start()
  later.press("4t", "%")
  later.quit()
}
