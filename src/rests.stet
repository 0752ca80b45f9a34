// Rests go first to those who have rested least.
import ./lineups { PlayerId, seat_count }
import ./rounds { Round }

spec fn is_left_over(lineup: [PlayerId], player: PlayerId) -> Bool {
  any place in lineup.size - lineup.size % 4..lineup.size { lineup[place] == player }
}

// Being away for a round isn't a rest.
pub fn taken(rounds: [Round], player: PlayerId) -> Size {
  // The rules about rests all rely on this count, so it's stated again from the places alone.
  claim result == rounds.count(round => is_left_over(round.lineup, player))

  rounds.count(round => lineups.resting(round.lineup).has(player))
}

pub fn has_just_rested(rounds: [Round], player: PlayerId) -> Bool {
  rounds.last() is some(round) and lineups.resting(round.lineup).has(player)
}

// The lowest is the first to rest. Among equals, whoever has just rested is the last.
fn turn_of(rounds: [Round], player: PlayerId) -> (Size, Bool) {
  (taken(rounds, player), has_just_rested(rounds, player))
}

// Nobody rests while someone who has rested less has a seat.
pub fn are_fair(rounds: [Round], lineup: [PlayerId]) -> Bool {
  every rest in seat_count(lineup)..lineup.size {
    every seat in 0..seat_count(lineup) {
      taken(rounds, lineup[rest]) <= taken(rounds, lineup[seat])
    }
  }
}

// Whether a fair lineup stays fair when the players in these two places trade them.
pub fn allow_swap(rounds: [Round], lineup: [PlayerId], a: Size, b: Size) -> Bool {
  require a < lineup.size, b < lineup.size

  (a < seat_count(lineup)) == (b < seat_count(lineup))
    or taken(rounds, lineup[a]) == taken(rounds, lineup[b])
}

// Gives the seat of whoever has rested least to the resting player who has rested most, until the
// rests are in turn. In any other order, someone might get a seat and then have to give it up.
pub fn make_fair(rounds: [Round], edit lineup: List<PlayerId>) {
  claim are_fair(rounds, lineup)
  claim is_permutation(lineup, old lineup)
  claim if are_fair(rounds, old lineup) { lineup == old lineup }

  seats = seat_count(lineup)
  loop {
    least = lineup[..seats].find_min_by(player => turn_of(rounds, player)) else return
    most = seats + (lineup[seats..].find_max_by(player => turn_of(rounds, player)) else return)
    if taken(rounds, lineup[least]) >= taken(rounds, lineup[most]) { return }
    lineup.swap(least, most)
  }
}
