// Rests go first to those who have rested least, and among equals, seats to the longest waits.
part proofs/rests

import ./lineups { Limit, PlayerId, seat_count, seats_for }
import ./rounds { Round }

spec fn is_left_over(round: Round, player: PlayerId) -> Bool {
  any place in round.scores.size * 4..round.lineup.size { round.lineup[place] == player }
}

// Being away for a round isn't a rest.
pub fn taken(rounds: [Round], player: PlayerId) -> Size {
  // The rules about rests all rely on this count, so it's stated again from the places alone.
  claim result == rounds.count(round => is_left_over(round, player))

  rounds.count(round => round.resting().has(player))
}

pub fn has_just_rested(rounds: [Round], player: PlayerId) -> Bool {
  claim result == (rounds.size > 0 and is_left_over(rounds[rounds.size - 1], player))

  rounds.last() is some(round) and round.resting().has(player)
}

// How many rounds running the player has rested, up to the last. Playing or being away ends it.
pub fn wait(rounds: [Round], player: PlayerId) -> Size {
  claim result <= rounds.size
  claim every index in rounds.size - result..rounds.size { is_left_over(rounds[index], player) }

  claim result == rounds.size or not is_left_over(rounds[rounds.size - result - 1], player)

  ended = rounds.find_last_where(round => not round.resting().has(player)) else return rounds.size
  rounds.size - 1 - ended
}

// Nobody rests while someone who has rested less has a seat. This is code and not a spec, since it
// runs when a saved club is read.
pub fn are_fair(rounds: [Round], lineup: [PlayerId], limit: Limit?) -> Bool {
  every rest in seat_count(lineup, limit)..lineup.size {
    every seat in 0..seat_count(lineup, limit) {
      taken(rounds, lineup[rest]) <= taken(rounds, lineup[seat])
    }
  }
}

// Each of a night's rounds was fair, given the ones before it.
pub fn were_fair(rounds: [Round]) -> Bool {
  every index, round in rounds { are_fair(rounds[..index], round.lineup, round.limit) }
}

// Nobody rests while someone who has rested as often, and waited less, has a seat.
pub spec fn longest_waits_sit(rounds: [Round], lineup: [PlayerId], limit: Limit?) -> Bool {
  every rest in seats_for(lineup.size, limit)..lineup.size {
    every seat in 0..seats_for(lineup.size, limit) {
      if taken(rounds, lineup[rest]) == taken(rounds, lineup[seat]) {
        wait(rounds, lineup[rest]) <= wait(rounds, lineup[seat])
      }
    }
  }
}

// Whoever rests a second round running has rested less than every seated player who wouldn't be
// doing so, and so none of those could take the rest instead.
pub spec fn second_rest_only_if_forced(rounds: [Round], lineup: [PlayerId], limit: Limit?) -> Bool {
  every rest in seats_for(lineup.size, limit)..lineup.size {
    every seat in 0..seats_for(lineup.size, limit) {
      if has_just_rested(rounds, lineup[rest]) and not has_just_rested(rounds, lineup[seat]) {
        taken(rounds, lineup[rest]) < taken(rounds, lineup[seat])
      }
    }
  }
}

// Nobody who rested in the last round is given a rest in `after` that they didn't have in `before`.
pub spec fn adds_no_second_rest(
  rounds: [Round],
  before: [PlayerId],
  after: [PlayerId],
  limit: Limit?,
) -> Bool {
  after.size == before.size and every rest in seats_for(before.size, limit)..before.size {
    after[rest] == before[rest] or not has_just_rested(rounds, after[rest])
  }
}

// Whether a fair lineup stays fair when the players in these two places trade them.
pub fn allow_swap(rounds: [Round], lineup: [PlayerId], limit: Limit?, a: Size, b: Size) -> Bool {
  require a < lineup.size, b < lineup.size

  (a < seat_count(lineup, limit)) == (b < seat_count(lineup, limit))
    or taken(rounds, lineup[a]) == taken(rounds, lineup[b])
}
