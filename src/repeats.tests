test "partners and opponents are counted in either order, and those who rest meet nobody" {
  history = History.of([Round.new([0, 1, 2, 3, 4, 5]), Round.new([4, 2, 1, 0, 3, 5])])
  expect history.times_partnered(0, 1) == 2 and history.times_partnered(1, 0) == 2
  expect history.times_partnered(3, 2) == 1 and history.times_partnered(0, 2) == 0
  expect history.times_opposed(2, 0) == 2 and history.times_opposed(3, 1) == 1
  expect history.times_opposed(0, 1) == 0
  expect history.times_partnered(4, 5) == 0 and history.times_opposed(3, 5) == 0

  expect history.repeats_in([1, 0, 2, 5, 3, 4], none)
    == Repeats { partners: 1, partner_games: 2, opponents: 2, opponent_games: 4 }
}

test "four who rest under a limit aren't a table" {
  lineup: List<PlayerId> = [0, 1, 2, 3, 4, 5, 6, 7]
  expect History.of([Round.new(lineup, 1)]).times_partnered(4, 5) == 0
  expect History.of([Round.new(lineup)]).repeats_in(lineup, 1).partners == 2
}

test "one repeated partnership is worse than any number of repeated opponents" {
  expect Repeats { opponents: 99, opponent_games: 999 } < Repeats { partners: 1, partner_games: 1 }
}
