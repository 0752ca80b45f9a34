// Draws a round's seats from scratch. Single swaps can get stuck short of the best lineup, so it
// improves many shuffles and keeps the best.
import random { Rng }
import ./lineups { Limit, PlayerId }
import ./repeats { History, Repeats }
import ./rests
import ./rounds { Round }
import ./swaps

// A shuffle takes time by the square of the crowd to improve, and a large crowd has so much choice
// that it needs few. This keeps a draw to a fraction of a second.
fn shuffles_for(crowd: Size) -> Int { (200_000 / max(crowd * crowd, 1)).clamp(1, 300) }

pub fn best_lineup(
  rounds: [Round],
  players: [PlayerId],
  limit: Limit?,
  edit rng: Rng,
) -> List<PlayerId> {
  claim is_permutation(result, players) and rests.are_fair(rounds, result, limit)
  claim rests.longest_waits_sit(rounds, result, limit)
  claim rests.second_rest_only_if_forced(rounds, result, limit)

  history = History.of(rounds)
  var best = improved_shuffle(rounds, history, players, limit, edit rng)
  for _ in 1..shuffles_for(players.size) {
    fewest = history.repeats_in(best, limit)
    if fewest == Repeats {} { break }
    candidate = improved_shuffle(rounds, history, players, limit, edit rng)
    if history.repeats_in(candidate, limit) < fewest { best = candidate }
  }

  best
}

fn improved_shuffle(
  rounds: [Round],
  history: History,
  players: [PlayerId],
  limit: Limit?,
  edit rng: Rng,
) -> List<PlayerId> {
  proved require history.is_of(rounds)
  claim is_permutation(result, players) and rests.are_fair(rounds, result, limit)
  claim rests.longest_waits_sit(rounds, result, limit)
  claim rests.second_rest_only_if_forced(rounds, result, limit)

  var lineup = copy players
  rng.shuffle(edit lineup)

  // The rests are at the end. Among equals, the longest wait is the last to get one.
  lineup.sort_by(player => (-rests.taken(rounds, player), -rests.wait(rounds, player)))
  swaps.improve(rounds, history, edit lineup, limit)
  lineup
}
