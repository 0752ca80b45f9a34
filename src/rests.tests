// One round for each of these players, in which only that one rests.
pub fn rounds_resting(players: [PlayerId]) -> List<Round> {
  require every player in players { player < 10 }

  players.map(player => Round.new([10, 11, 12, 13, player]))
}

test "a wait is the rests in a row up to the last round, and playing or being away ends it" {
  expect wait([], 0) == 0
  expect wait(rounds_resting([0, 0, 0]), 0) == 3
  expect wait(rounds_resting([0, 1, 0, 0]), 0) == 2
  expect wait(rounds_resting([0, 0, 1]), 0) == 0

  played = Round.new([0, 11, 12, 13])
  expect wait(rounds_resting([0, 0]) + [played] + rounds_resting([0]), 0) == 1
}
