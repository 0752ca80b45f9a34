// Steps toward `unseats_only_if_forced`. They aren't rules that a user relies on.
part of reseating

// Whoever had a seat is in it, if they and their table are still here.
pub spec fn are_in_their_seats(
  seated_before: [PlayerId],
  lineup: [PlayerId],
  limit: Limit?,
) -> Bool {
  every seat in 0..min(seated_before.size, seats_for(lineup.size, limit)) {
    lineup[seat] == seated_before[seat] or not lineup.has(seated_before[seat])
  }
}

// Each seat has the player who had it, or else was free and has the first in turn.
pub spec fn only_free_seats_changed(
  rounds: [Round],
  seated_before: [PlayerId],
  lineup: [PlayerId],
  limit: Limit?,
) -> Bool {
  every seat in 0..seats_for(lineup.size, limit) {
    if seat < seated_before.size and lineup.has(seated_before[seat]) {
      lineup[seat] == seated_before[seat]
    } else {
      is_first_in_turn(rounds, lineup, limit, seat)
    }
  }
}

// Whoever has lost a seat in `after` has rested less than whoever has been given one.
pub spec fn unseated_rested_less(
  rounds: [Round],
  before: [PlayerId],
  after: [PlayerId],
  limit: Limit?,
) -> Bool {
  seats = seats_for(before.size, limit)
  after.size == before.size and every lost in 0..seats {
    every given in 0..seats {
      after[lost] == before[lost]
        or after[given] == before[given]
        or taken(rounds, before[lost]) < taken(rounds, after[given])
    }
  }
}

// If the free seats are filled first, putting the rests in turn unseats nobody who could have
// stayed.
proof fn filling_first_spares_seats(
  rounds: [Round],
  seated_before: [PlayerId],
  filled: [PlayerId],
  after: [PlayerId],
  limit: Limit?,
) {
  require only_free_seats_changed(rounds, seated_before, filled, limit)
  require moved_only_for_turns(rounds, filled, after, limit)
  require unseated_rested_less(rounds, filled, after, limit)
  claim unseats_only_if_forced(rounds, seated_before, after, limit)
}

// What filling the free seats does, once the player in this place has gone.
pub proof fn leaving_frees_one_seat(
  rounds: [Round],
  lineup: [PlayerId],
  limit: Limit?,
  place: Size,
) {
  require place < lineup.size, lineup.count(each => each == lineup[place]) == 1

  spec seated_before = lineups.seated(lineup, limit)
  spec filled = with_free_seats_filled(rounds, lineup.swap_removed(place), limit, seated_before)
  claim every player in filled { lineup.has(player) }
  claim every player: PlayerId {
    filled.count_of(player) == lineup.count_of(player) - Int(player == lineup[place])
  }

  // No other seat changes hands at the tables that remain. Any other place goes to whoever has the
  // last.
  spec seats = seats_for(lineup.size - 1, limit)
  claim if place < seats {
    is_first_in_turn(rounds, filled, limit, place)
      and every seat in 0..seats { seat == place or filled[seat] == lineup[seat] }
  } else {
    filled == lineup.swap_removed(place)
  }

  claim only_free_seats_changed(rounds, seated_before, filled, limit)

  // The rests stay in turn, unless a table breaks up.
  claim if seats == seats_for(lineup.size, limit) and are_fair(rounds, lineup, limit) {
    are_fair(rounds, filled, limit)
  }
}
