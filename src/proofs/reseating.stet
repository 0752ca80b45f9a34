// Steps toward `unseats_only_if_forced`. They aren't rules that a user relies on.
part of reseating

// Each seat has the player who had it, or else was free and has the first in turn.
pub spec fn only_free_seats_changed(
  rounds: [Round],
  seated_before: [PlayerId],
  lineup: [PlayerId],
  limit: Limit?,
) -> Bool {
  every seat in 0..seats_for(lineup.size, limit) {
    if seat < seated_before.size and lineup.has(seated_before[seat]) {
      lineup[seat] == seated_before[seat]
    } else {
      is_first_in_turn(rounds, lineup, limit, seat)
    }
  }
}

// Whoever has lost a seat in `after` has rested less than whoever has been given one.
pub spec fn unseated_rested_less(
  rounds: [Round],
  before: [PlayerId],
  after: [PlayerId],
  limit: Limit?,
) -> Bool {
  seats = seats_for(before.size, limit)
  after.size == before.size and every lost in 0..seats {
    every given in 0..seats {
      after[lost] == before[lost]
        or after[given] == before[given]
        or taken(rounds, before[lost]) < taken(rounds, after[given])
    }
  }
}

// If the free seats are filled first, putting the rests in turn unseats nobody who could have
// stayed.
pub proof fn filling_first_spares_seats(
  rounds: [Round],
  seated_before: [PlayerId],
  filled: [PlayerId],
  after: [PlayerId],
  limit: Limit?,
) {
  require only_free_seats_changed(rounds, seated_before, filled, limit)
  require moved_only_for_turns(rounds, filled, after, limit)
  require unseated_rested_less(rounds, filled, after, limit)
  claim unseats_only_if_forced(rounds, seated_before, after, limit)
}
