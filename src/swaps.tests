import random
import ./reseating
import ./samples { plain_repeats }

fn after_swap(lineup: [PlayerId], a: Size, b: Size) -> List<PlayerId> {
  var after = copy lineup
  after.swap(a, b)
  after
}

type LineupSize = Int where 4 <= it <= 15
type FewTables = Int where 1 <= it <= 3
type RoundCount = Int where 0 <= it <= 12

// Some rounds and a next one, with random seats and up to three players away from each.
fn random_night(
  size: LineupSize,
  round_count: RoundCount,
  limit: FewTables?,
  seed: u32,
) -> (List<Round>, List<PlayerId>) {
  var rng = random.new(seed), rounds = List<Round>()
  loop {
    var lineup = List.filled_by(size, id => PlayerId(id))
    rng.shuffle(edit lineup)
    lineup.truncate(max(4, size - rng.below(4)))
    reseating.make_fair(rounds, edit lineup, limit)
    if rounds.size == round_count { return (rounds, lineup) }
    rounds.push(Round.new(lineup, limit))
  }
}

test "the first suggestion is the best of all swaps, and each says what it changes" (
  size: LineupSize,
  round_count: RoundCount,
  limit: FewTables?,
  seed: u32,
) {
  (rounds, lineup) = random_night(size, round_count, limit, seed)
  before = plain_repeats(rounds, lineup, limit)
  expect History.of(rounds).repeats_in(lineup, limit) == before

  var best = before
  for a in 0..seat_count(lineup, limit) {
    for b in a + 1..lineup.size {
      candidate = after_swap(lineup, a, b)
      rests_again = b >= seat_count(lineup, limit)
        and rounds.last() is some(last)
        and last.resting().has(lineup[a])
      if rests_again or not rests.are_fair(rounds, candidate, limit) { continue }
      after = plain_repeats(rounds, candidate, limit)
      if after < best and after.partner_games <= before.partner_games { best = after }
    }
  }

  suggestions = suggest(rounds, lineup, limit, 3)
  expect before.plus(suggestions.first()?.change else Repeats {}) == best
  expect suggestions.size <= 3 and suggestions.map(swap => swap.change).is_sorted()
  for swap in suggestions {
    after = plain_repeats(rounds, after_swap(lineup, swap.a, swap.b), limit)
    expect after == before.plus(swap.change) and after < before
    expect after.partners <= before.partners and after.partner_games <= before.partner_games
  }
}

test "improving leaves nothing to suggest" (
  size: LineupSize,
  round_count: RoundCount,
  limit: FewTables?,
  seed: u32,
) {
  (rounds, lineup) = random_night(size, round_count, limit, seed)
  var improved = copy lineup
  improve(rounds, History.of(rounds), edit improved, limit)
  expect suggest(rounds, improved, limit, 3).is_empty()
  expect plain_repeats(rounds, improved, limit).partner_games
    <= plain_repeats(rounds, lineup, limit).partner_games
}

test "a new partner is suggested even at the cost of old opponents" {
  // 0 and 1 have been partners, and have faced each other twice as well.
  rounds = [Round.new([0, 1, 4, 5]), Round.new([0, 4, 1, 5]), Round.new([0, 5, 1, 4])]
  [best, ..] = suggest(rounds, [0, 1, 2, 3], none, 3) else panic("0 and 1 can be parted")
  expect best.change == Repeats { partners: -1, partner_games: -1, opponents: 1, opponent_games: 2 }
}
