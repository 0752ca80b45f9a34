// Undo, which works on every screen.
import random { Rng }
import ../club { Club }
import ../desks { Desk, down, left, right }
import ../samples { Crowd, club_after, club_of, keys_to_add, play_busy_round }

test "u undoes one change at a time" {
  var desk = Desk(club_of(5))
  expect desk.press("u").contains("nothing to undo")
  desk.press("2g\r150\r87\r")
  expect desk.press("u").contains("Undone: Scored round 1, table 1 as 150 - 87.")
  expect desk.press("u").contains("No round has started")
  expect desk.app.club == club_of(5)
}

test "erasing where there's no score says nothing, and leaves nothing to undo" {
  var desk = Desk(Club.new())
  without_notice = desk.press("{keys_to_add(5)}2g3")
  expect desk.press("x") == without_notice and desk.rows_after("")[22].is_empty()
  expect desk.press("u").contains("Undone: Round 1 has started, so its seats are fixed.")
}

// Eight players, with two rounds started and no scores. The scores screen shows round 2.
fn desk_after_two_rounds() -> Desk {
  var desk = Desk(Club.new())
  desk.press("{keys_to_add(8)}2g2g")
  desk
}

test "a score that's retyped after undo goes to the same game" {
  var desk = desk_after_two_rounds()
  screen = desk.press("{left}{down}\r1500\r87\ru")
  expect desk.is_at_game(1, 2) and screen.contains("Table 2 Elena & Fela - Goyo & Hilda")
  expect screen.contains("Undone: Scored round 1, table 2 as 1500 - 87.")

  desk.press("\r150\r87\r")
  expect desk.scores() == [[none, [150, 87]], [none, none]]
}

test "each undo of a score goes to its own game, from any screen" {
  var desk = desk_after_two_rounds()
  desk.press("{left}{down}\r150\r87\r{right}\r60\r150\r{left}{down}\r150\r78\r4")

  expect desk.press("u").contains("Undone: Scored round 1, table 2 as 150 - 78.")
  expect desk.is_at_game(1, 2) and desk.scores() == [[none, [150, 87]], [[60, 150], none]]
  desk.press("u")
  expect desk.is_at_game(2, 1) and desk.scores() == [[none, [150, 87]], [none, none]]
  desk.press("u")
  expect desk.is_at_game(1, 2) and desk.scores() == [[none, none], [none, none]]
}

test "undoing an erasure goes to its game, and undoing an absence stays on the screen" {
  var desk = desk_after_two_rounds()
  desk.press("{left}{down}\r150\r87\r{down}x")
  expect desk.press("1 ").contains("[ ] Hilda")
  expect desk.press("u").contains("[x] Hilda")

  screen = desk.press("u")
  expect desk.is_at_game(1, 2) and screen.contains("Table 2 Elena & Fela 150 - 87 Goyo & Hilda")
  expect screen.contains("Undone: Erased 150 - 87 from round 1, table 2.")
}

test "undo scrolls to its game, even after a correction that changed nothing" {
  var desk = Desk(club_after(121, 2))
  desk.press("3{left}{down.repeat(29)}\r150\r87\r{down.repeat(29)}\r\r\r{right}")
  for _ in 0..2 {
    expect desk.press("u").contains("Undone: Scored round 1, table 30 as 150 - 87.")
    expect desk.is_at_game(1, 30)
  }
}

// The round and the table whose score differs, if the two clubs have as many rounds.
fn game_that_differs(a: Club, b: Club) -> (Size, Size)? {
  if a.rounds.size != b.rounds.size { return none }
  for index, round in a.rounds {
    for table, score in round.scores {
      if score != b.rounds[index].scores[table] { return (index, table) }
    }
  }

  none
}

// Moves to any game, and enters, corrects or erases its score, or else changes something else.
fn make_random_change(edit desk: Desk, points: Int, edit rng: Rng) {
  if desk.app.club.rounds.is_empty() { return }
  to_game = "3{left.repeat(rng.below(3))}{down.repeat(rng.below(3))}"
  desk.press(match rng.below(10) {
    0..=4 => "{to_game}\r{points}\r87\r"
    5..=7 => "{to_game}x"
    8 => "1{down} "
    else => "3b"
  })
}

test "after undoing a score, Enter types that game's, and any other undo stays on its screen" (
  crowd: Crowd,
  seed: u32,
) {
  var club = club_after(crowd, 1), rng = random.new(seed)
  for _ in 0..2 { play_busy_round(edit club, edit rng) }
  var desk = Desk(club)
  for points in 100..108 { make_random_change(edit desk, points, edit rng) }

  while desk.app.versions.size > 1 {
    desk.press("{1 + rng.below(5)}")
    before = copy desk.app
    screen = desk.press("u")
    (round, table) = game_that_differs(before.club, desk.app.club) else {
      expect desk.app.screen == before.screen
      continue
    }

    expect desk.is_at_game(round + 1, table + 1)
    undone = before.club.rounds[round].scores[table] else desk.scores()[round][table]
    [first, second] = undone else panic("it was either entered or erased")
    notice = screen.lines().first_where(line => line.starts_with("Undone:")) else panic("no notice")
    expect notice.contains("round {round + 1}, table {table + 1}")
    expect notice.contains(" {first} - {second}")

    var retyped = copy desk.app.club
    retyped.set_score(round, table, [200, 0])
    desk.press("\r200\r0\r")
    expect desk.app.club == retyped
    desk.press("u")
  }

  expect desk.app.club == club
}
