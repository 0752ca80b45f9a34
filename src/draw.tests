fn drawn_rounds(crowd: Size, count: Size, seed: Int) -> List<Round> {
  require crowd >= 4

  var rng = random.new(seed), rounds = List<Round>()
  players = List.filled_by(crowd, id => PlayerId(id))
  for _ in 0..count {
    rounds.push(Round.new(best_lineup(rounds, players, none, edit rng)))
  }

  rounds
}

fn total_repeats(rounds: [Round]) -> Repeats {
  var total = Repeats {}
  for index, round in rounds {
    total = total.plus(History.of(rounds[..index]).repeats_in(round.lineup, round.limit))
  }

  total
}

test "nobody has the same partner twice in an ordinary night" {
  (crowd, count) = each((4, 3), (5, 3), (6, 4), (7, 5), (8, 5), (11, 7), (14, 8), (21, 8))
  expect total_repeats(drawn_rounds(crowd, count, each(1, 2))).partners == 0
}

test "a large crowd meets no opponent twice either" {
  expect total_repeats(drawn_rounds(40, 5, 1)) == Repeats {}
}

test "nobody rests two rounds running, when there are enough others to rest" {
  rounds = drawn_rounds(each(5, 6, 7, 11), 12, 1)
  for index in 1..rounds.size {
    earlier = rounds[index - 1].resting()
    expect not rounds[index].resting().any(player => earlier.has(player))
  }
}

test "the longer wait gets the last seat, even at the cost of a repeated partnership" {
  // Players 0, 1 and 2 have rested three times and have all been partners of 3. Players 3 and 4
  // have rested twice, and 3 has waited two rounds to 4's one.
  rounds = [
    Round.new([3, 0, 10, 11, 1, 2, 4]),
    Round.new([3, 1, 10, 11, 0, 2]),
    Round.new([3, 2, 10, 11, 0, 1]),
    Round.new([10, 11, 12, 13, 0, 1, 2]),
    Round.new([10, 11, 12, 13, 3]),
    Round.new([10, 11, 12, 13, 3, 4]),
  ]
  var rng = random.new(each(1..6))
  lineup = best_lineup(rounds, [0, 1, 2, 3, 4], none, edit rng)
  expect lineup[4] == 4 and History.of(rounds).repeats_in(lineup, none).partners == 1
}

test "too few for a table can still be drawn" {
  var rng = random.new(1)
  expect best_lineup([], [], none, edit rng).is_empty()
  expect best_lineup([], [2, 0, 1], none, edit rng).sorted() == [0, 1, 2]
}
