import ./rests { rounds_resting }

test "one swap is made where one puts the rests in turn" {
  // Player 1 hasn't rested, 0 and 4 have once, and the others twice.
  rounds = rounds_resting([0, 4, 2, 2, 3, 3, 5, 5])
  var lineup: List<PlayerId> = [0, 1, 2, 3, 4, 5]
  make_fair(rounds, edit lineup, none)
  expect lineup == [0, 5, 2, 3, 4, 1]
}

test "of two who have rested equally, the one who has just rested gets the seat or keeps it" {
  var seated: List<PlayerId> = [0, 1, 2, 3, 4, 5]
  make_fair(rounds_resting([1, 2, 3, 4, 5]), edit seated, none)
  expect seated == [5, 1, 2, 3, 4, 0]

  var kept: List<PlayerId> = [0, 1, 2, 3, 4]
  make_fair(rounds_resting([4, 4, 1, 2, 3, 0]), edit kept, none)
  expect kept == [0, 4, 2, 3, 1]
}

test "of two who have both just rested, and as often, the longer wait gets the seat" {
  // Players 4 and 5 have each rested twice, but 4 was away in between.
  rounds = rounds_resting([4, 5]) + [Round.new([10, 11, 12, 13, 4, 5])]
  var lineup: List<PlayerId> = [0, 1, 2, 3, 4, 5]
  make_fair(rounds, edit lineup, none)
  expect lineup == [5, 4, 2, 3, 1, 0]
}
