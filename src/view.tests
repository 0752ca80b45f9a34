// What holds on every screen. The tests of each screen are in screens/.
import ./club { Club }
import ./desks { Desk, down, escape, left, right, up }
import ./samples { at_tables, club_after, club_of, left_over }

// Each single key, and a few whole actions that random keys would seldom finish.
const some_keys = "12345 \rabcdgnrstuxy".char_list().map(key => "{key}")
  + [up, down, left, right, escape]
  + ["1 ", "2g", "3\r150\r87\r", "2 {down} ", "1aZoe\r\r", "1ny"]
  + ["2t1\r", "2t2\r", "2t\r", "3b", "3s\r\r", "3s{down}\r{down}\r"]

// Unlike a Crowd, it may be too few for a round.
type ClubSize = Int where 0 <= it <= 14

// The rules are worded afresh here, from the places alone.
fn expect_rules_hold(club: Club) {
  expect club.next.sorted()
    == List.filled_by(club.players.size, id => id).filter(id => club.players[id].is_present)

  tables = club.table_count()
  expect tables <= (club.limit else tables) and tables * 4 <= club.next.size
  expect club.next.size - tables * 4 < 4 or club.limit == tables

  var rested = List.filled(club.players.size, 0)
  for round in club.rounds {
    for player in left_over(round.lineup, round.limit) { rested[player] += 1 }
  }

  for resting in left_over(club.next, club.limit) {
    for seated in at_tables(club.next, club.limit) { expect rested[resting] <= rested[seated] }
  }
}

test "any keys on any screen keep the rules, and can all be undone" (
  crowd: ClubSize,
  choices: List<u8>,
  columns: u8,
  rows: u8,
) {
  var desk = Desk(club_of(crowd))
  desk.session.resize((columns, rows % 40))
  for choice in choices.first_items(60) {
    desk.press(some_keys[choice % some_keys.size])
    expect_rules_hold(desk.app.club)
    expect desk.app.versions[desk.app.versions.size - 1].club.value == desk.app.club
  }

  desk.press(escape)
  desk.press("u".repeat(desk.app.versions.size))
  expect desk.app.club == club_of(crowd)
}

test "every screen's keys fit on one row" {
  var desk = Desk(club_after(9, 7))
  help = desk.press(each("1", "2", "2 ", "3", "4", "5{left}")).lines()[23]
  expect help.ends_with(" u undo q quit")
}
