import random
import ./rounds { Score }

fn played(take lineup: List<PlayerId>, score: Score?) -> Round {
  require lineup.size >= 4, Set.of(lineup).size == lineup.size

  var round = Round.new(lineup)
  round.set_score(0, score)
  round
}

fn ranks(table: [Standing]) -> List<(PlayerId, Size?)> { table.map(row => (row.player, row.rank)) }

test "both partners get the result, and rests and unscored games count for nothing" {
  rounds = [
    played([0, 1, 2, 3, 4], [150, 100]),
    played([2, 0, 1, 3, 4], [70, 70]),
    played([4, 0, 1, 2, 3], none),
  ]
  table = of([4, 3, 2, 1, 0], rounds)
  expect ranks(table) == [(1, 1), (0, 1), (3, 3), (2, 3), (4, none)]
  expect table[0].record == Record { wins: 1, ties: 1, margin: 50 }
  expect table[2].record == Record { ties: 1, losses: 1, margin: -50 }
  expect table[0].record.rating_percent() == 62.5 and table[0].record.margin_per_game() == 25.0
}

test "the share of wins counts, and so does how well it's shown" {
  expect Record { wins: 3 }.outranks(Record { wins: 5, losses: 4, margin: 999 })
  expect Record { wins: 5, losses: 1 }.outranks(Record { wins: 1, margin: 150 })
  expect Record { losses: 9 }.outranks(Record {})
}

test "equal ratings go by the margin per game, and not the total" {
  expect Record { wins: 1, margin: 60 }.outranks(Record { wins: 3, losses: 1, margin: 200 })
}

test "a rank is one more than the number of players who did better" (
  scores: List<[u8; 2]?>,
  seed: u32,
) {
  var rng = random.new(seed), rounds = List<Round>()
  var halves = [0; 7], games = [0; 7], margins = [0; 7]
  for score in scores {
    lineup = rng.sample<PlayerId>([0, 1, 2, 3, 4, 5, 6], 5)
    [first, second] = score else {
      rounds.push(played(lineup, none))
      continue
    }

    rounds.push(played(lineup, [first, second]))
    for seat, player in lineup[..4] {
      margin = if seat < 2 { Int(first) - second } else { Int(second) - first }
      halves[player] += margin.sign() + 1
      games[player] += 1
      margins[player] += margin
    }
  }

  keys = List.filled_by(
    7,
    player => (
      F64(halves[player] + 2) / F64(games[player] + 2),
      F64(margins[player]) / F64(max(games[player], 1)),
    ),
  )
  table = of([0, 1, 2, 3, 4, 5, 6], rounds)
  expect table.size == 7 and table.map(row => row.rank else 8).is_sorted()
  for row in table {
    better = table.count(other => games[other.player] > 0 and keys[other.player] > keys[row.player])
    expect row.rank == if games[row.player] == 0 { none } else { some(better + 1) }
  }
}
